// Making a draw, and playing it with `result` and `withdraw`.
import server/scenarios { run_command }
import ../main { with_machine }
import ./helpers { failed, printed, stored_pages, with_draw }

test "a new draw is shown round by round" with scenarios {
  with_draw(() => {
    expect run_command("cup show") == printed("""
      quarterfinals:
        Ann has a bye
        Bo v Cy
        Di v Ed
        Flo Ray v Gus
      semifinals:
        Ann v ?
        ? v ?
      final:
        ? v ?
      champion: ?
      """)
  })
}

test "new never replaces a draw, and makes none from a bad list" with scenarios {
  with_draw(() => {
    before = stored_pages()
    expect run_command("cup new", input: "Ann\nBo") == failed(1, "there's a draw there already")
    expect stored_pages() == before
    expect run_command("plate new", input: "Ann\nann") == failed(1, "ann is in the draw twice")
    expect run_command("plate new", input: [0xff]) == failed(1, "the list isn't UTF-8")
    expect run_command("plate show") == failed(2, "there's no draw in that folder")
  })
}

test "new counts blank lines when it points at one that it refuses" with scenarios {
  with_machine(() => {
    expect run_command("cup new", input: "Ann\n\nBo\n\nCy\n\nD\ti\n")
      == failed(1, "line 7 has a control character")
    expect run_command("cup new", input: "Ann\nBo\n\nbye\n  \nbye\n")
      == failed(1, "lines 4 and 6 put a bye against a bye")
  })
}

test "results carry a player to the title" with scenarios {
  with_draw(() => {
    expect run_command("cup result cy BO 6-4 '7-6(5)'")
      == printed("Cy beat Bo 6-4 7-6(5)\nCy is in the semifinals")
    for result in ["Di Ed", "'Flo Ray' Gus", "Cy Ann", "'Flo Ray' Di"] {
      expect run_command("cup result {result}").exit_code == 0
    }

    expect run_command("cup result 'Flo Ray' Cy")
      == printed("Flo Ray beat Cy\nFlo Ray is the champion")
    expect run_command("cup show").stdout.contains("  Cy beat Bo 6-4 7-6(5)\n")
    expect run_command("cup show").stdout.ends_with("champion: Flo Ray\n")
  })
}

test "a result is refused unless both players are in that match" with scenarios {
  with_draw(() => {
    expect run_command("cup result Di Ed").exit_code == 0
    before = stored_pages()
    (result, reason) = each(
      (
        "Ann Bo",
        "they have no match to play: Ann is in the semifinals, and Bo is in the quarterfinals",
      ),
      (
        "Ann Di",
        "they have no match to play: Ann is in the semifinals, and Di is in the semifinals",
      ),
      (
        "Ed Di",
        "they have no match to play: Ed lost in the quarterfinals, and Di is in the semifinals",
      ),
      ("Bo bo", "a match takes two different players"),
      ("Ann bye", "nobody in the draw is named bye"),
      ("Bo Cy '6-4\n6-3'", "the score has a control character"),
    )
    expect run_command("cup result {result}") == failed(1, reason)
    expect stored_pages() == before
    expect run_command("plate result Ann Bo") == failed(2, "there's no draw in that folder")
  })
}

test "the result command keeps the quotes and spaces that its arguments have" with scenarios {
  with_draw(() => {
    expect run_command(`cup result Bo Cy '"6-4  6-3"'`)
      == printed("Bo beat Cy \"6-4  6-3\"\nBo is in the semifinals")
  })
}

test "a withdrawal advances the opponent" with scenarios {
  with_draw(() => {
    expect run_command("cup withdraw Bo")
      == printed("Cy has a walkover against Bo (withdrawn)\nCy is in the semifinals")
    expect run_command("cup withdraw Bo")
      == failed(1, "there's no match to withdraw from: Bo withdrew in the quarterfinals")
    expect run_command("cup result Bo Cy").exit_code == 1
  })
}

test "walkovers wait for an opponent who isn't known yet" with scenarios {
  with_draw(() => {
    for edit_made in ["result Bo Cy", "result Ann Bo", "result Di Ed", "withdraw Di"] {
      expect run_command("cup {edit_made}").exit_code == 0
    }

    expect run_command("cup withdraw Ann") == printed("Ann (withdrawn) v ?")
    expect run_command("cup result Gus 'Flo Ray'") == printed("""
      Gus beat Flo Ray
      Gus has a walkover against Di (withdrawn)
      Gus has a walkover against Ann (withdrawn)
      Gus is the champion
      """)
    expect run_command("cup withdraw Gus")
      == failed(1, "there's no match to withdraw from: Gus is the champion")
    expect run_command("cup withdraw Cy")
      == failed(1, "there's no match to withdraw from: Cy lost in the quarterfinals")
  })
}
