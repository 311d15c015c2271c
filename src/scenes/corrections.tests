// Putting a mistake right with `erase`, `reinstate` and `correct`.
import server/scenarios { run_command }
import ../main { with_machine }
import ./helpers {
  enter_all, enter_title_by_walkovers, failed, printed, run_session_of, stopped, stored_pages,
  unsealed_file, with_draw,
}

test "an erased winner loses the walkovers, which wait for whoever comes through" with scenarios {
  with_draw(() => {
    enter_title_by_walkovers()
    expect run_command("cup erase {each("gus 'flo ray'", "'Flo Ray' Gus")}") == printed("""
      quarterfinals: Gus beat Flo Ray 6-4 -> Flo Ray v Gus
      semifinals: Gus has a walkover against Di (withdrawn) -> Di (withdrawn) v ?
      final: Gus has a walkover against Ann (withdrawn) -> Ann (withdrawn) v ?
      champion: Gus -> ?
      """)
    expect run_command("cup result 'Flo Ray' Gus").stdout.ends_with("Flo Ray is the champion\n")
  })
}

test "erase is refused if there's no result, or an entry rests on it" with scenarios {
  with_draw(() => {
    enter_title_by_walkovers()
    before = stored_pages()
    (players, reason) = each(
      ("Gus Di", "there's no result between them"),
      ("Bo Ed", "there's no result between them"),
      ("Gus gus", "there's no result between them"),
      ("Ann bye", "nobody in the draw is named bye"),
      ("Di Ed", "first take back: Di withdrew in the semifinals"),
      ("Bo Cy", "first take back: Ann withdrew in the final; Ann beat Bo in the semifinals"),
    )
    expect run_command("cup erase {players}") == failed(1, reason)
    expect run_session_of("erase {players}\ncommit\n") == failed(1, "line 1: {reason}")
    expect stored_pages() == before
  })
}

test "a reinstated player is back in the match, and the opponent loses the walkovers"
    with scenarios {
  with_draw(() => {
    enter_title_by_walkovers()
    expect run_command("cup reinstate di") == printed("""
      semifinals: Gus has a walkover against Di (withdrawn) -> Di v Gus
      final: Gus has a walkover against Ann (withdrawn) -> Ann (withdrawn) v ?
      champion: Gus -> ?
      """)
    expect run_command("cup reinstate Ann") == printed("final: Ann (withdrawn) v ? -> Ann v ?")
    expect run_command("cup reinstate 'flo  ray'") == failed(1, "Flo Ray hasn't withdrawn")
  })
}

test "if both players of a match dropped out, the second is reinstated first" with scenarios {
  with_draw(() => {
    before = unsealed_file("cup")
    enter_all(["withdraw Bo", "withdraw Cy"])
    expect run_command("cup reinstate Bo")
      == failed(1, "first take back: Cy withdrew in the semifinals")
    enter_all(["reinstate Cy", "reinstate Bo"])
    expect unsealed_file("cup") == before
  })
}

test "a new winner gets the old one's walkovers, and the title" with scenarios {
  with_draw(() => {
    enter_title_by_walkovers()
    expect run_command(`cup correct 'flo ray' gus '"7-5  7-5"' 6-0`) == printed("""
      quarterfinals: Gus beat Flo Ray 6-4 -> Flo Ray beat Gus "7-5  7-5" 6-0
      semifinals: Gus has a walkover against Di (withdrawn) -> Flo Ray has a walkover against Di (withdrawn)
      final: Gus has a walkover against Ann (withdrawn) -> Flo Ray has a walkover against Ann (withdrawn)
      champion: Gus -> Flo Ray
      """)
  })
}

test "a new score changes nothing else, though the winner has since withdrawn" with scenarios {
  with_draw(() => {
    enter_title_by_walkovers()
    before = run_command("cup show").stdout
    expect run_command("cup correct Di Ed 6-1")
      == printed("quarterfinals: Di beat Ed -> Di beat Ed 6-1")
    expect run_command("cup show").stdout == before.replace("Di beat Ed", "Di beat Ed 6-1")
  })
}

test "a correct that's refused, or has nothing to correct, stores nothing" with scenarios {
  with_draw(() => {
    enter_title_by_walkovers()
    before = stored_pages()
    (words, outcome) = each(
      ("Gus 'Flo Ray' 6-4", printed("nothing to correct")),
      ("Bo Cy", printed("nothing to correct")),
      ("Gus Di", failed(1, "there's no result between them")),
      ("Bo Bo", failed(1, "there's no result between them")),
      ("Bo Cy '6-4\n6-3'", failed(1, "the score has a control character")),
      ("Bo Ann", failed(1, "first take back: Ann withdrew in the final")),
    )
    expect run_command("cup correct {words}") == outcome
    expect stored_pages() == before
  })
}

test "a referee puts right a wrong winner, wrong scores and a wrong withdrawal" with scenarios {
  with_machine(() => {
    expect run_command("cup new", input: "Ann\nBo\nCy\nDi\nEd\nFlo\nGus\nHal\n").exit_code == 0
    enter_all([
      "result Ann Bo 6-4 6-3",
      "result Cy Di 7-5 7-5",
      "withdraw Cy",
      "result Ed Flo 6-0 6-0",
      "result Gus Hal 6-1 6-1",
      "result Ed Gus 6-2 6-2",
    ])

    expect run_command("cup correct bo ann 6-4 6-3") == printed("""
      quarterfinals: Ann beat Bo 6-4 6-3 -> Bo beat Ann 6-4 6-3
      semifinals: Ann has a walkover against Cy (withdrawn) -> Bo has a walkover against Cy (withdrawn)
      final: Ann v Ed -> Bo v Ed
      """)

    expect run_session_of("""
      result Bo Ed 7-6 7-6
      correct Ed Flo 6-0  2-0 ret'd
      correct Gus Hal
      commit
      correct Ed Flo 6-0 2-0 ret'd
      status
      correct Flo Ed 6-0 6-0
      """)
      == stopped(
        """
          Bo beat Ed 7-6 7-6
          Bo is the champion
          quarterfinals: Ed beat Flo 6-0 6-0 -> Ed beat Flo 6-0 2-0 ret'd
          quarterfinals: Gus beat Hal 6-1 6-1 -> Gus beat Hal
          committed
          nothing to correct
          no savepoints
          nothing to commit
          """,
        "line 7: first take back: Bo beat Ed in the final; Ed beat Gus in the semifinals",
      )

    expect run_command("cup erase Di Cy")
      == failed(1, "first take back: Bo beat Ed in the final; Cy withdrew in the semifinals")

    expect run_session_of("""
      erase Ed Bo
      savepoint s
      reinstate Cy
      rollback to s
      erase Ann Bo
      commit
      result Ann Bo
      erase Ann Cy
      """)
      == stopped(
        """
          final: Bo beat Ed 7-6 7-6 -> Bo v Ed
          champion: Bo -> ?
          set savepoint s
          semifinals: Bo has a walkover against Cy (withdrawn) -> Bo v Cy
          final: Bo v Ed -> ? v Ed
          back at savepoint s: restored page 1
          quarterfinals: Bo beat Ann 6-4 6-3 -> Ann v Bo
          semifinals: Bo has a walkover against Cy (withdrawn) -> ? v Cy (withdrawn)
          final: Bo v Ed -> ? v Ed
          committed
          Ann beat Bo
          Ann has a walkover against Cy (withdrawn)
          Ann is in the final
          """,
        "line 8: there's no result between them",
      )

    expect run_command("cup reinstate Cy") == printed("semifinals: ? v Cy (withdrawn) -> ? v Cy")

    expect run_session_of("""
      show
      reinstate cy
      """)
      == stopped(
        """
          quarterfinals:
            Ann v Bo
            Cy beat Di 7-5 7-5
            Ed beat Flo 6-0 2-0 ret'd
            Gus beat Hal
          semifinals:
            ? v Cy
            Ed beat Gus 6-2 6-2
          final:
            ? v Ed
          champion: ?
          """,
        "line 2: Cy hasn't withdrawn",
      )
  })
}
