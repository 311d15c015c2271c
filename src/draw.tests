import system { FakeDisk }
import ./page_file
import ./player_list

with Fs, Disk, FileInfo, FileControl = FakeDisk.new()

// Makes the next commit fail just before it would have taken effect, and so leave its journal.
fn interrupt_next_commit() { FileControl.remove_in.answer_next(:failed(:denied)) }

fn commit_edit(folder: Path, change: fn(edit Draw) -> Report fails Refused) {
  var draw = Draw.open(folder)
  _ = change(edit draw)
  draw.commit()
}

fn commit_result(folder: Path, winner: Str, loser: Str, score: Str) {
  commit_edit(folder, (edit draw) => draw.enter_result(winner, loser, score))
}

fn create_four(folder: Path) { create(folder, player_list.parse("Ann\nBo\nCy\nDi")) }

const foreign_journal = "the journal belongs to another copy of the draw"

// Expects that the draw can't be shown, edited or replaced, and that trying changes no file.
fn expect_damaged(folder: Path, problem: Str) {
  before = copy Fs.files
  for attempt in ["show", "edit", "new"] {
    reported: Text? = {
      match attempt {
        "show" => _ = describe_committed(folder)
        "edit" => _ = Draw.open(folder)
        else => create_four(folder)
      }

      none
    } catch page_file.Damaged(damage) {
      damage.problem
    }

    expect reported == problem
  }

  expect Fs.files == before
}

test "a journal that a crash left isn't applied to a backup that's copied over the draw" {
  create_four("backup")
  commit_result("backup", "Bo", "Ann", "7-5 7-5")
  create_four("cup")
  commit_result("cup", "Ann", "Bo", "6-0 6-0")
  interrupt_next_commit()
  expect commit_edit("cup", (edit draw) => draw.withdraw("Cy")) fails io.Error { .. }
  expect io.exists("cup/journal")

  io.copy_file("backup/pages", "cup/pages")
  expect_damaged("cup", foreign_journal)
}

test "a journal that's left in a backup doesn't undo the same result, entered again" {
  create_four("cup")
  interrupt_next_commit()
  expect commit_result("cup", "Ann", "Bo", "6-4 6-3") fails io.Error { .. }
  io.make_folders("backup")
  io.copy_file("cup/journal", "backup/journal")
  commit_result("cup", "Ann", "Bo", "6-4 6-3")
  io.copy_file("cup/pages", "backup/pages")
  expect_damaged("backup", foreign_journal)
}

test "a journal isn't applied to a backup that has the entries which its commit would have left" {
  create_four("cup")
  backup = io.read("cup/pages")
  commit_edit("cup", (edit draw) => draw.withdraw("Bo"))
  interrupt_next_commit()
  expect commit_edit("cup", (edit draw) => draw.reinstate("Bo")) fails io.Error { .. }
  io.save("cup/pages", backup)
  expect_damaged("cup", foreign_journal)
}

test "the journal of a new draw doesn't empty another that has the same list" {
  create_four("backup")
  interrupt_next_commit()
  expect create_four("cup") fails io.Error { .. }
  io.copy_file("backup/pages", "cup/pages")
  expect_damaged("cup", foreign_journal)
}

const mixed_pages = "its pages aren't those of one commit"

test "half of another copy doesn't pass as a sound draw" {
  create_four("cup")
  io.make_folders("other")
  io.copy_file("cup/pages", "other/pages")
  commit_result("cup", "Ann", "Bo", "6-0 6-0")
  commit_result("other", "Di", "Cy", "7-6 7-6")
  io.open_to_write("cup/pages").write_at(0, io.read("other/pages")[..2 * page_file.page_size])
  expect_damaged("cup", mixed_pages)
}

// The last build before seals wrote these. In the pages, Di beat Cy 7-6 7-6. Bo then withdrew, and
// the journal is from a `reinstate Bo` that was killed, and would have left those pages again.
const older_pages: [u8] = embed "older/pages"
const older_journal: [u8] = embed "older/journal"

fn copy_older_draw(folder: Path, has_journal: Bool = false) {
  io.make_folders(folder)
  io.save("{folder}/pages", older_pages)
  if has_journal { io.save("{folder}/journal", older_journal) }
}

test "an older draw recovers and can be edited, and then its journal no longer applies" {
  copy_older_draw("cup", has_journal: true)
  expect describe_committed("cup").contains("against Bo (withdrawn)\n  Di beat Cy 7-6 7-6\n")
  commit_edit("cup", (edit draw) => draw.reinstate("Bo"))
  expect describe_committed("cup").contains("Ann v Bo\n  Di beat Cy 7-6 7-6\n")

  io.save("cup/journal", older_journal)
  expect_damaged("cup", foreign_journal)
}

test "half of an older backup doesn't pass as a sound draw" {
  create_four("cup")
  commit_result("cup", "Ann", "Bo", "6-0 6-0")
  io.open_to_write("cup/pages").write_at(0, older_pages[..2 * page_file.page_size])
  expect_damaged("cup", mixed_pages)
}

table Twin | path: Path {
  cup      | "cup"
  other    | "other"
}

// There are few, and some take back others, so that many commits leave the same entries.
type Change = withdraw | reinstate | win | erase | other_win | long_score | rename | rename_back

fn apply(edit draw: Draw, change: Change) -> Report {
  match change {
    :withdraw => draw.withdraw("Bo")
    :reinstate => draw.reinstate("Bo")
    :win => draw.enter_result("Ann", "Bo", "6-0 6-0")
    :erase => draw.erase("Ann", "Bo")
    :other_win => draw.enter_result("Di", "Cy", "7-6 7-6")
    :long_score => draw.enter_result("Ann", "Bo", "6".repeat(5000))
    :rename => draw.rename("Cy", "CY")
    :rename_back => draw.rename("Cy", "Cy")
  }
}

// A change that's refused, or has nothing to do, is skipped.
type Step = commit(Twin, Change) | duplicate(from: Twin, to: Twin)
type Steps = List<Step> where it.size <= 8

// What one commit left.
data Version { file: List<u8>, shown: Text }

fn version_in(folder: Path) -> Version {
  shown = describe_committed(folder)  // This comes first, since it may recover the file.
  Version { file: io.read("{folder}/pages"), shown }
}

// Starts the twins as new draws or older ones, and takes the steps. Returns a version for each
// commit, and the position of the one that "cup" ends with.
fn make_history(steps: Steps) -> (List<Version>, Int) {
  are_older = each(false, true)
  for twin in Twin.all {
    if are_older {
      copy_older_draw(twin.path, has_journal: twin is :cup)
    } else {
      create_four(twin.path)
    }
  }

  var versions = Twin.all.map(twin => version_in(twin.path)), latest = [0, 1]
  for step in steps {
    match step {
      :commit(twin, change) => {
        var draw = Draw.open(twin.path)
        _ = apply(edit draw, change) catch Refused(_) { continue }
        if not draw.store.pages.has_edits() { continue }
        draw.commit()
        latest[Int(twin)] = versions.size
        versions.push(version_in(twin.path))
      }
      :duplicate(from, to) => {
        io.save("{to.path}/pages", io.read("{from.path}/pages"))
        latest[Int(to)] = latest[Int(from)]
      }
    }
  }

  (versions, latest[0])
}

test "of all the commits that any copy has made, a journal only goes back to the one before its own" (
  steps: Steps,
) {
  (versions, start) = make_history(steps)
  for change in Change.all {
    var draw = Draw.open("cup")
    _ = apply(edit draw, change) catch Refused(_) { continue }
    if not draw.store.pages.has_edits() { continue }
    interrupt_next_commit()
    expect draw.commit() fails io.Error { .. }

    io.make_folders("backup")
    for at, version in versions {
      io.copy_file("cup/journal", "backup/journal")
      io.save("backup/pages", version.file)
      if at == start {
        expect describe_committed("backup") == version.shown
        expect io.read("backup/pages") == version.file
      } else {
        expect_damaged("backup", foreign_journal)
      }
    }
  }
}

// Each page is from one of two commits, and the file ends where that commit has none.
test "a file that's pieced together from commits opens only if all of it is one commit's" (
  steps: Steps,
) {
  (versions, last) = make_history(steps)
  io.make_folders("mix")
  for other in versions {
    for choices in 0..16 {
      var file = List<u8>()
      for number in 0..4 {
        source = if ((choices >> number) & 1) == 0 { versions[last] } else { other }
        file.extend(source.file.slice(file.size, file.size + page_file.page_size) else break)
      }

      io.save("mix/pages", file)
      if versions.first_where(version => version.file == file) is some(whole) {
        expect describe_committed("mix") == whole.shown
      } else {
        expect_damaged("mix", mixed_pages)
      }
    }
  }
}

// In each of these, the first four count as the same, and the last only looks like them.
const apostrophes: List<Text> = ["'", "\u{2018}", "\u{2019}", "\u{2bc}", "\u{2032}"]
const hyphens: List<Text> = ["-", "\u{2010}", "\u{2011}", "\u{2013}", "\u{2014}"]
const gaps: List<Text> = [" ", "   ", "\u{a0}", "\u{2009} \u{3000}", "\u{200b}"]

type Choice = Int where 0 <= it <= 4
type Spelling = [Choice; 3]

fn spelled(spelling: Spelling) -> Text {
  "Zoé{gaps[spelling[0]]}O{apostrophes[spelling[1]]}Hara{hyphens[spelling[2]]}Li"
}

fn are_alike(one: Spelling, other: Spelling) -> Bool {
  one.map(choice => choice == 4) == other.map(choice => choice == 4)
}

test "a name means its own player, or else the only one like it, and is never a guess" (
  listed: [Spelling?; 4],
  typed: Spelling,
) {
  var names = List<Text>(), alike = List<Text>()
  for line, entrant in listed {
    if entrant is some(spelling) and not names.has(spelled(spelling)) {
      names.push(spelled(spelling))
      if are_alike(spelling, typed) { alike.push(spelled(spelling)) }
    } else {
      names.push("P{line}")
    }
  }

  create("cup", player_list.parse(names.join("\n")))
  draw = Draw.open("cup")
  expect draw.roster.names == names
  for line, name in names { expect draw.player(name) == line }

  own = spelled(typed)
  meant = if names.has(own) { [own] } else { alike }
  for name in [own, own.replace("Zoé", "zOE\u{301}")] {
    found = names[draw.player(name)] catch Refused(refused) { refused.reason }
    expect found == match meant {
      [] => "nobody in the draw is named {name}"
      [only] => only
      else => "that could be several players: {meant.join(", ")}"
    }
  }

  // Accents still count, and Turkish İ and ı aren't i.
  for name in [own.replace("é", "e"), own.replace("i", "İ"), own.replace("i", "ı")] {
    expect draw.player(name) fails Refused { .. }
  }
}
