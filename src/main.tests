// These tests run the real main on a simulated machine.
import server/scenarios {
  CommandResult, check_all_or_nothing, read_file_bytes, run_command, write_file,
}

const entrants = "Ann\nbye\nBo\nCy\nDi\nEd\nFlo Ray\nGus\n"

fn with_machine(scene: fn()) { scenarios.run(main, autostart: false, scene) }

// Runs the scene on a machine that has a new draw in the folder "cup".
fn with_draw(scene: fn()) {
  with_machine(() => {
    expect run_command("cup new", input: entrants) == printed("made a draw of 8 lines")
    scene()
  })
}

fn printed(text: Str) -> CommandResult { CommandResult { stdout: "{text}\n" } }

fn failed(exit_code: Int, message: Str) -> CommandResult {
  CommandResult { exit_code, stderr: "draw: {message}\n" }
}

fn stored_pages() -> List<u8> {
  read_file_bytes("cup/pages") else panic("the draw has been made")
}

test "a new draw is shown round by round" with scenarios {
  with_draw(() => {
    expect run_command("cup show") == printed("""
      quarterfinals:
        Ann has a bye
        Bo v Cy
        Di v Ed
        Flo Ray v Gus
      semifinals:
        Ann v ?
        ? v ?
      final:
        ? v ?
      champion: ?
      """)
  })
}

test "new never replaces a draw, and makes none from a bad list" with scenarios {
  with_draw(() => {
    before = stored_pages()
    expect run_command("cup new", input: "Ann\nBo") == failed(1, "there's a draw there already")
    expect stored_pages() == before
    expect run_command("plate new", input: "Ann\nann") == failed(1, "ann is in the draw twice")
    expect run_command("plate new", input: [0xff]) == failed(1, "the list isn't UTF-8")
    expect run_command("plate show") == failed(2, "there's no draw in that folder")
  })
}

test "a damaged draw isn't shown" with scenarios {
  with_draw(() => {
    var pages = stored_pages()
    pages[5000] ^= 1
    write_file("cup/pages", pages)
    expect run_command("cup show")
      == failed(3, "the draw is damaged: page 1 doesn't match its checksum")
  })
}

test "whatever fails, a draw is made whole or not at all" with scenarios {
  with_machine(() => check_all_or_nothing("cup new", input: entrants, reads: ["cup show"]))
}

test "results carry a player to the title" with scenarios {
  with_draw(() => {
    expect run_command("cup result cy BO 6-4 '7-6(5)'")
      == printed("Cy beat Bo 6-4 7-6(5)\nCy is in the semifinals")
    for result in ["Di Ed", "'Flo Ray' Gus", "Cy Ann", "'Flo Ray' Di"] {
      expect run_command("cup result {result}").exit_code == 0
    }

    expect run_command("cup result 'Flo Ray' Cy")
      == printed("Flo Ray beat Cy\nFlo Ray is the champion")
    expect run_command("cup show").stdout.contains("  Cy beat Bo 6-4 7-6(5)\n")
    expect run_command("cup show").stdout.ends_with("champion: Flo Ray\n")
  })
}

test "a result is refused unless both players are in that match" with scenarios {
  with_draw(() => {
    expect run_command("cup result Di Ed").exit_code == 0
    before = stored_pages()
    (result, reason) = each(
      (
        "Ann Bo",
        "they have no match to play: Ann is in the semifinals, and Bo is in the quarterfinals",
      ),
      (
        "Ann Di",
        "they have no match to play: Ann is in the semifinals, and Di is in the semifinals",
      ),
      (
        "Ed Di",
        "they have no match to play: Ed lost in the quarterfinals, and Di is in the semifinals",
      ),
      ("Bo bo", "a match takes two different players"),
      ("Ann bye", "nobody in the draw is named bye"),
      ("Bo Cy '6-4\n6-3'", "the score has a control character"),
    )
    expect run_command("cup result {result}") == failed(1, reason)
    expect stored_pages() == before
    expect run_command("plate result Ann Bo") == failed(2, "there's no draw in that folder")
  })
}

test "whatever fails, a result and its score are stored together or not at all" with scenarios {
  with_draw(() => check_all_or_nothing("cup result Bo Cy 6-4 6-3", reads: ["cup show"]))
}

test "a withdrawal advances the opponent" with scenarios {
  with_draw(() => {
    expect run_command("cup withdraw Bo")
      == printed("Cy has a walkover against Bo (withdrawn)\nCy is in the semifinals")
    expect run_command("cup withdraw Bo")
      == failed(1, "there's no match to withdraw from: Bo withdrew in the quarterfinals")
    expect run_command("cup result Bo Cy").exit_code == 1
  })
}

test "walkovers wait for an opponent who isn't known yet" with scenarios {
  with_draw(() => {
    for edit_made in ["result Bo Cy", "result Ann Bo", "result Di Ed", "withdraw Di"] {
      expect run_command("cup {edit_made}").exit_code == 0
    }

    expect run_command("cup withdraw Ann") == printed("Ann (withdrawn) v ?")
    expect run_command("cup result Gus 'Flo Ray'") == printed("""
      Gus beat Flo Ray
      Gus has a walkover against Di (withdrawn)
      Gus has a walkover against Ann (withdrawn)
      Gus is the champion
      """)
    expect run_command("cup withdraw Gus")
      == failed(1, "there's no match to withdraw from: Gus is the champion")
    expect run_command("cup withdraw Cy")
      == failed(1, "there's no match to withdraw from: Cy lost in the quarterfinals")
  })
}

test "whatever fails, a withdrawal and its walkover are stored together or not at all"
    with scenarios {
  with_draw(() => check_all_or_nothing("cup withdraw Bo", reads: ["cup show"]))
}
