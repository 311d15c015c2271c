import system { FakeDisk }
import ./page_file

with Fs, Disk, FileInfo, FileControl = FakeDisk.new()

fn enter(folder: Path, winner: Str, loser: Str, score: Str) {
  var draw = Draw.open(folder)
  _ = draw.enter_result(winner, loser, score)
  draw.commit()
}

test "a journal that a crash left isn't applied to a backup that's copied over the draw" {
  entrants = rosters.parse("Ann\nBo\nCy\nDi")
  create("backup", entrants)
  enter("backup", "Bo", "Ann", "7-5 7-5")
  create("cup", entrants)
  enter("cup", "Ann", "Bo", "6-0 6-0")

  var draw = Draw.open("cup")
  _ = draw.withdraw("Cy")
  FileControl.remove_in.answer_next(:failed(:denied))
  expect draw.commit() fails io.Error { .. }
  expect io.exists("cup/journal")

  io.copy_file("backup/pages", "cup/pages")
  expect describe_committed("cup") fails page_file.Damaged {
    problem: "the journal belongs to another copy of the draw",
  }

  expect Fs.files["cup/pages"] == Fs.files["backup/pages"]
}
