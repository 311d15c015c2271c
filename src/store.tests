import bytes
import crc
import system { FakeDisk }
import ./pages { page_capacity }

with Fs, Disk, FileInfo, FileControl = FakeDisk.new()

fn filled(fills: [u8]) -> List<Page> { fills.map(byte => [byte; page_capacity]) }

// These tests fill each page with one byte, but a commit puts a seal with a random stamp at the end
// of page 0. This fills that in again, so that the pages can be compared with `filled`.
fn refilled(take pages: List<Page>) -> List<Page> {
  if not pages.is_empty() {
    fill = pages[0][0]
    pages[0][seal.seal_at..].fill(fill)
  }

  pages
}

fn expect_committed(path: Path, fills: [u8]) {
  expect refilled(read_committed(path)) == filled(fills)
}

fn sealed(take pages: List<Page>) -> List<Page> {
  pages[0] = sealed_header(pages)
  pages
}

fn first_commit() {
  create("draw")
  var store = Store.open("draw")
  for page in filled([1, 2, 3]) { store.pages.append(page) }
  store.commit()
}

// Writes a page file as the builds from before seals did.
fn write_unsealed(fills: [u8]) {
  create("draw")
  file = io.open_to_write("draw/pages")
  for number, page in filled(fills) { write_page(file, number, page, :unsealed) }
  file.sync()
}

// Turns the pages 1 2 3 into 4 2 5 6, with savepoints on the way.
fn second_commit() {
  var store = Store.open("draw")
  store.pages.write(0, [9; page_capacity])
  store.pages.set_savepoint("kept")
  store.pages.write(0, [4; page_capacity])
  store.pages.write(2, [5; page_capacity])
  store.pages.append([6; page_capacity])
  store.pages.set_savepoint("undone")
  store.pages.write(1, [9; page_capacity])
  _ = store.pages.roll_back_to(2)
  store.commit()
}

fn second_commit_succeeds() -> Bool {
  second_commit() catch _ { return false }
  true
}

// Saves the journal of a commit that overwrites just page 0, and returns what it would put there.
fn save_journal(fills: [u8]) -> Page {
  undo = Undo { page_count: 3, originals: Map.of_pairs([(0, read_committed("draw")[0])]) }
  after = sealed(filled(fills))
  io.save("draw/journal", journal.encode(undo, :sealed, after))
  after[0]
}

// Saves a journal as the first builds did. It puts one of three pages back, filled with this byte.
fn save_first_version_journal(number: Size, fill: u8) {
  undo = Undo { page_count: 3, originals: Map.of_pairs([(number, [fill; page_capacity])]) }
  var saved = bytes.encode(undo)
  saved.put_le32(crc.crc32c(0, saved))
  io.save("draw/journal", saved)
}

// Leaves a journal, and a page file that's partly overwritten.
fn leave_interrupted_commit() {
  header = save_journal([4, 2, 3, 6])
  file = io.open_to_write("draw/pages")
  write_page(file, 0, header, :sealed)
  file.add("half a page")
}

test "a commit is read back, and leaves no journal" {
  first_commit()
  second_commit()
  expect_committed("draw", [4, 2, 5, 6])
  expect io.list_names("draw") == ["pages"]
}

test "a commit doesn't write a page whose change was rolled back" {
  first_commit()
  var store = Store.open("draw")
  store.pages.write(0, [4; page_capacity])
  store.pages.set_savepoint("undone")
  store.pages.write(1, [9; page_capacity])
  _ = store.pages.roll_back_to(1)

  earlier = Disk.write_at.calls.size
  store.commit()
  page_writes = Disk.write_at.calls[earlier..].filter(call => call.args.data.size == page_size)
  expect page_writes.map(call => call.args.at) == [0]
  expect_committed("draw", [4, 2, 3])
}

test "a reader doesn't see an open transaction, and a second editor is kept out" {
  first_commit()
  var store = Store.open("draw")
  store.pages.write(0, [9; page_capacity])
  expect_committed("draw", [1, 2, 3])
  expect Store.open("draw") fails Busy {}
  store.commit()
  expect_committed("draw", [9, 2, 3])
}

test "a crash at any step of a commit, and again of its recovery, leaves one whole version" {
  set_time_limit(120s)
  if each(true, false) { first_commit() } else { write_unsealed([1, 2, 3]) }
  Disk.garbles_torn_writes = true

  steps = each(0..=16)
  Disk.power_loss_after = steps
  is_acknowledged = second_commit_succeeds()
  if steps == 16 { expect is_acknowledged }  // So no step was left out.
  Disk.restart(each(0..4))

  recovery_steps = each(0..=10)
  Disk.power_loss_after = recovery_steps
  seen: List<Page>? = read_committed("draw") catch _ { none }
  if recovery_steps == 10 { expect seen is not none }
  Disk.restart(each(0..3))

  found = read_committed("draw")
  expect refilled(found) == filled([4, 2, 5, 6])
    or (not is_acknowledged and refilled(found) == filled([1, 2, 3]))
  expect seen is none or seen == found
  expect not Fs.files.has("draw/journal")
}

test "recovery puts back a page that was overwritten" {
  first_commit()
  before = copy Fs.files["draw/pages"]
  leave_interrupted_commit()
  expect_committed("draw", [1, 2, 3])
  expect Fs.files["draw/pages"] == before
}

// A run is killed after it removes its journal, and before it syncs that. `recover` meets this if
// it happens during the wait for its lock.
test "a power cut can't take back a commit that a reader has seen" {
  first_commit()
  header = save_journal([4, 2, 3])
  folder = io.Folder.open_to_edit("draw")
  file = lock_to_write(folder)
  write_page(file, 0, header, :sealed)
  file.sync()
  folder.remove("journal", durable: false)

  seen = if each(true, false) {
    recover(folder, file)
    read_pages(file)
  } else {
    file.unlock()
    load(folder)
  }

  expect refilled(seen) == filled([4, 2, 3])
  Disk.restart(each(0..4))
  expect read_committed("draw") == seen
}

test "recovery cuts off an added page that shows what the disk held earlier" {
  first_commit()
  leave_interrupted_commit()
  write_page(io.open_to_write("draw/pages"), 3, [7; page_capacity], :sealed)
  expect_committed("draw", [1, 2, 3])
}

test "a page that the disk can't read isn't taken for another copy's" {
  first_commit()
  leave_interrupted_commit()
  folder = io.Folder.open_to_edit("draw")
  found = journal.decode(folder.read("journal")) else panic("it has just been saved")
  Disk.read_at.answer_next(:failed(:other))
  expect not is_another_copy(lock_to_write(folder), found)
  expect_committed("draw", [1, 2, 3])
}

test "a journal of the first version, which was just an Undo, is still recovered" {
  write_unsealed([4, 2, 3])
  io.open_to_write("draw/pages").add("half a page")
  save_first_version_journal(0, fill: 1)
  expect_committed("draw", [1, 2, 3])
}

test "a journal of the first version isn't applied to pages that were committed with a seal" {
  first_commit()
  save_first_version_journal(1, fill: 7)
  before = copy Fs.files
  expect read_committed("draw") fails Damaged {
    problem: "the journal belongs to another copy of the draw",
  }

  expect Fs.files == before
}

test "a damaged journal is reported, and kept" {
  first_commit()
  leave_interrupted_commit()
  Fs.files["draw/journal"][100] ^= 1
  expect read_committed("draw") fails Damaged { problem: "the journal can't be read" }
  expect Fs.files.has("draw/journal")
}

test "a journal isn't applied to a page file that has lost pages" {
  first_commit()
  leave_interrupted_commit()
  io.open_to_write("draw/pages").resize(page_size)
  expect read_committed("draw") fails Damaged {
    problem: "the journal is for more pages than there are",
  }
}

test "a commit is refused if an identical store has taken its name" {
  first_commit()
  var store = Store.open("draw")
  store.pages.write(1, [9; page_capacity])
  io.rename("draw", "moved")
  first_commit()
  expect store.commit() fails Replaced {}
  expect_committed("draw", [1, 2, 3])
  expect_committed("moved", [1, 2, 3])
}

table Spot | path: Path {
  given    | "draw"
  aside    | "aside"
  spare    | "spare"
}

// A step is skipped if there's no folder at `from`, or if `to` is taken.
type Shuffle = move(from: Spot, to: Spot) | duplicate(from: Spot, to: Spot) | delete(Spot)

test "wherever folders are moved, a commit goes to the one that was opened, by its name, or to none" (
  steps: List<Shuffle>,
  has_edit: Bool,
) {
  first_commit()
  var store = Store.open("draw"), opened_at: Spot? = :given
  if has_edit { store.pages.write(1, [9; page_capacity]) }
  for step in steps {
    match step {
      :move(from, to) => if io.exists(from.path) and not io.exists(to.path) {
        io.rename(from.path, to.path)
        if opened_at == from { opened_at = to }
      }
      :duplicate(from, to) => if io.exists(from.path) and not io.exists(to.path) {
        io.make_folders(to.path)
        io.copy_file("{from.path}/pages", "{to.path}/pages")
      }
      :delete(spot) => {
        io.remove_tree(spot.path)
        if opened_at == spot { opened_at = none }
      }
    }
  }

  var expected = copy Fs.files
  if not has_edit {
    store.commit()
  } else if opened_at == :given {
    store.commit()
    expect_committed("draw", [1, 9, 3])
    expected["draw/pages"] = Fs.files["draw/pages"]
  } else {
    expect store.commit() fails Replaced {}
  }

  expect Fs.files == expected
}

test "a commit leaves alone a file that has been cut short or damaged since it was read" {
  first_commit()
  var store = Store.open("draw")
  store.pages.write(1, [9; page_capacity])
  var damaged = copy Fs.files["draw/pages"]
  match each(0..3) {
    0 => damaged.truncate(each(0..3) * page_size)
    1 => damaged.truncate(each(0..3) * page_size + 100)
    else => damaged[each(0..3) * page_size] ^= 1
  }

  io.save("draw/pages", damaged)
  if damaged.is_empty() {
    expect store.commit() fails Replaced {}
  } else {
    expect store.commit() fails Damaged { .. }
  }

  expect Fs.files["draw/pages"] == damaged and io.list_names("draw") == ["pages"]
}

// There are few of each, so that two files often have pages in common.
type Fill = u8 where it < 3
type Fills = List<Fill> where 1 <= it.size <= 3

fn commit_pages(path: Path, wanted: [Page]) {
  create(path)
  var store = Store.open(path)
  for number, page in wanted {
    if number == store.pages.current.size {
      store.pages.append(page)
    } else if page != store.pages.current[number] {
      store.pages.write(number, page)
    }
  }

  store.commit()
}

fn blocks_in(path: Path) -> List<List<u8>> {
  io.read("{path}/pages").chunks(page_size).map(block => copy block)
}

type Source = other | before | after

// The file is another store's, with some pages from before or after the commit in place of its own.
test "recovery only changes a file that the interrupted commit could have left" (
  start: Fills?,
  changes: Fills,
  other: Fills,
  sources: [Source; 3],
) {
  first = filled(start else [])
  second = filled(changes) + first[min(changes.size, first.size)..]
  if second == first { return }
  commit_pages("draw", first)
  before = blocks_in("draw")
  FileControl.remove_in.answer_next(:failed(:denied))
  expect commit_pages("draw", second) fails io.Error { .. }
  after = blocks_in("draw")

  commit_pages("other", filled(other))
  var copied = blocks_in("other")
  for number in 0..copied.size {
    match sources[number] {
      :before if number < before.size => copied[number] = before[number]
      :after if number < after.size => copied[number] = after[number]
      else => {}
    }
  }

  file = copied.flat_map(block => block)
  io.save("draw/pages", file)

  // A crash may leave anything in the pages that a commit adds, so those only count in the first.
  telling = if before.is_empty() { copied.size } else { before.size }
  var could_be_left = copied.size >= before.size
  for number, block in copied.first_items(telling) {
    if before.get(number) != block and after.get(number) != block { could_be_left = false }
  }

  if could_be_left {
    expect_committed("draw", start else [])
    expect blocks_in("draw") == before
  } else {
    expect read_committed("draw") fails Damaged { .. }
    expect Fs.files["draw/pages"] == file and Fs.files.has("draw/journal")
  }
}
