fn filled(byte: u8) -> Page { [byte; page_capacity] }

fn Pages.first_bytes(self) -> List<u8> { @current.map(page => page[0]) }

test "a rollback restores just the pages that changed after its savepoint" {
  var pages = Pages([filled(1), filled(2), filled(3)])
  pages.write(0, filled(10))
  pages.write(1, filled(20))
  pages.set_savepoint("outer")
  pages.write(1, filled(21))
  pages.set_savepoint("inner")
  pages.write(1, filled(22))
  pages.write(2, filled(32))
  pages.append(filled(4))

  expect pages.roll_back_to(1) == [1, 2]
  expect pages.first_bytes() == [10, 20, 3]
  expect pages.find_savepoint("outer") == 1 and pages.find_savepoint("inner") is none
  expect pages.roll_back_to(1).is_empty()
  expect pages.roll_back_to(0) == [0, 1]
  expect pages.first_bytes() == [1, 2, 3]
}

test "a page that was changed and changed back isn't restored" {
  var pages = Pages([filled(1), filled(2)])
  pages.write(0, filled(10))
  pages.write(0, filled(1))
  pages.write(1, filled(20))
  expect pages.roll_back_to(0) == [1]
  expect not pages.has_edits()
}

test "a name finds its newest savepoint, and never the start of the transaction" {
  var pages = Pages([])
  expect pages.find_savepoint("") is none
  pages.set_savepoint("try")
  pages.set_savepoint("try")
  expect pages.find_savepoint("try") == 2
  pages.release_after(1)
  expect pages.find_savepoint("try") == 1
}

type Step = write(u8, u8) | append(u8) | mark | release(u8) | roll_back(u8)

test "savepoints agree with keeping a whole copy at each mark" (steps: List<Step>) {
  var pages = Pages([filled(0), filled(0)])
  var model: List<u8> = [0, 0]
  var copies: List<List<u8>> = [model]
  for step in steps {
    match step {
      :write(choice, byte) => {
        number = Int(choice) % model.size
        pages.write(number, filled(byte))
        model[number] = byte
      }
      :append(byte) => {
        pages.append(filled(byte))
        model.push(byte)
      }
      :mark => {
        pages.set_savepoint("mark")
        copies.push(model)
      }
      :release(choice) => {
        depth = Int(choice) % copies.size
        pages.release_after(depth)
        copies.truncate(depth + 1)
      }
      :roll_back(choice) => {
        depth = Int(choice) % copies.size
        var changed = List<Size>()
        for number, byte in copies[depth] {
          if model[number] != byte { changed.push(number) }
        }

        expect pages.roll_back_to(depth) == changed
        copies.truncate(depth + 1)
        model = copies[depth]
      }
    }

    expect pages.current == model.map(byte => filled(byte))
  }
}
