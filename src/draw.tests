import system { FakeDisk }
import ./page_file

with Fs, Disk, FileInfo, FileControl = FakeDisk.new()

fn enter(folder: Path, winner: Str, loser: Str, score: Str) {
  var draw = Draw.open(folder)
  _ = draw.enter_result(winner, loser, score)
  draw.commit()
}

test "a journal that a crash left isn't applied to a backup that's copied over the draw" {
  entrants = rosters.parse("Ann\nBo\nCy\nDi")
  create("backup", entrants)
  enter("backup", "Bo", "Ann", "7-5 7-5")
  create("cup", entrants)
  enter("cup", "Ann", "Bo", "6-0 6-0")

  var draw = Draw.open("cup")
  _ = draw.withdraw("Cy")
  FileControl.remove_in.answer_next(:failed(:denied))
  expect draw.commit() fails io.Error { .. }
  expect io.exists("cup/journal")

  io.copy_file("backup/pages", "cup/pages")
  expect describe_committed("cup") fails page_file.Damaged {
    problem: "the journal belongs to another copy of the draw",
  }

  expect Fs.files["cup/pages"] == Fs.files["backup/pages"]
}

// In each of these, the first four count as the same, and the last only looks like them.
const apostrophes: List<Text> = ["'", "\u{2018}", "\u{2019}", "\u{2019}", "\u{2bc}"]
const hyphens: List<Text> = ["-", "\u{2010}", "\u{2011}", "\u{2013}", "\u{2014}"]
const gaps: List<Text> = [" ", "   ", "\u{a0}", "\u{2009} \u{3000}", "\u{200b}"]

type Choice = Int where 0 <= it <= 4
type Spelling = [Choice; 3]

fn spelled(spelling: Spelling) -> Text {
  "Zoé{gaps[spelling[0]]}O{apostrophes[spelling[1]]}Hara{hyphens[spelling[2]]}Li"
}

fn are_alike(one: Spelling, other: Spelling) -> Bool {
  one.map(choice => choice == 4) == other.map(choice => choice == 4)
}

test "a name means its own player, or else the only one like it, and is never a guess" (
  listed: [Spelling?; 4],
  typed: Spelling,
) {
  var names = List<Text>(), alike = List<Text>()
  for line, entrant in listed {
    if entrant is some(spelling) and not names.has(spelled(spelling)) {
      names.push(spelled(spelling))
      if are_alike(spelling, typed) { alike.push(spelled(spelling)) }
    } else {
      names.push("P{line}")
    }
  }

  create("cup", rosters.parse(names.join("\n")))
  draw = Draw.open("cup")
  expect draw.roster.names == names
  for line, name in names { expect draw.player(name) == line }

  own = spelled(typed)
  meant = if names.has(own) { [own] } else { alike }
  for name in [own, own.replace("Zoé", "zOE\u{301}")] {
    found = names[draw.player(name)] catch Refused(refused) { refused.reason }
    expect found == match meant {
      [] => "nobody in the draw is named {name}"
      [only] => only
      else => "that could be several players: {meant.join(", ")}"
    }
  }

  // Accents still count, and Turkish İ and ı aren't i.
  for name in [own.replace("é", "e"), own.replace("i", "İ"), own.replace("i", "ı")] {
    expect draw.player(name) fails Refused { .. }
  }
}
