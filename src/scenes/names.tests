// Finding a player by a name that's typed, and giving them a new one.
import server/scenarios { run_command, write_file }
import ../main { with_machine }
import ./helpers {
  contents_of, enter_all, enter_title_by_walkovers, entrants, failed, printed, run_session_of,
  stopped, stored_pages, unsealed, unsealed_file, with_draw,
}

test "names that were pasted in can be typed, and are printed as the list had them" with scenarios {
  (chris, alex, flo) = ("Chris O’Connell", "Alex de\u{a0}Minaur", "Flo  Ray")
  felix = "Félix Auger\u{2011}Aliassime"
  with_machine(() => {
    expect run_command("cup new", input: "{chris}\n{alex}\n{flo}\n{felix}\nAnn\nBo\nCy\nDi\n")
      == printed("made a draw of 8 lines")
    expect run_command(`cup result "chris o'connell" "Alex de Minaur" 6-4 6-3`)
      == printed("{chris} beat {alex} 6-4 6-3\n{chris} is in the semifinals")
    expect run_session_of("""
      withdraw "Flo Ray"
      result Cy Di 6-4 2-0 ret'd (Di's knee)
      result Ann Bo "7-5  7-5"
      result "Félix Auger-Aliassime" "Chris O'Connell"  6-1 \t 3-0 ret'd\u{20}
      result Ann Cy '6-2 6-2'
      result Ann "félix auger\u{2013}aliassime" "7-6" 6-0 court 1\\2 "rain"
      commit
      """)
      == printed("""
        {felix} has a walkover against {flo} (withdrawn)
        {felix} is in the semifinals
        Cy beat Di 6-4 2-0 ret'd (Di's knee)
        Cy is in the semifinals
        Ann beat Bo 7-5  7-5
        Ann is in the semifinals
        {felix} beat {chris} 6-1 3-0 ret'd
        {felix} is in the final
        Ann beat Cy 6-2 6-2
        Ann is in the final
        Ann beat {felix} "7-6" 6-0 court 1\\2 "rain"
        Ann is the champion
        committed
        """)
    expect run_command("cup show") == printed("""
      quarterfinals:
        {chris} beat {alex} 6-4 6-3
        {felix} has a walkover against {flo} (withdrawn)
        Ann beat Bo 7-5  7-5
        Cy beat Di 6-4 2-0 ret'd (Di's knee)
      semifinals:
        {felix} beat {chris} 6-1 3-0 ret'd
        Ann beat Cy 6-2 6-2
      final:
        Ann beat {felix} "7-6" 6-0 court 1\\2 "rain"
      champion: Ann
      """)
  })
}

test "a name that could be several players is refused, unless it's one's own" with scenarios {
  with_machine(() => {
    expect run_command("cup new", input: "D’Arcy\nD‘Arcy\nO'Hara\nO’Hara\n")
      == printed("made a draw of 4 lines")
    reason = "that could be several players: D’Arcy, D‘Arcy"
    command = each(`withdraw "D'Arcy"`, `result "D'Arcy" D’Arcy`, `result D’Arcy "D'Arcy"`)
    expect run_command("cup {command}") == failed(1, reason)
    expect run_session_of(command) == failed(1, "line 1: {reason}")
    expect run_command(`cup result O’Hara "o'hara" 6-0 6-0`)
      == printed("O’Hara beat O'Hara 6-0 6-0\nO’Hara is in the final")
    expect run_command("cup show") == printed("""
      semifinals:
        D’Arcy v D‘Arcy
        O’Hara beat O'Hara 6-0 6-0
      final:
        ? v O’Hara
      champion: ?
      """)
  })
}

test "a name that has unseen characters can be typed as it looks" with scenarios {
  with_machine(() => {
    expect run_command(
      "cup new",
      input: "Kasat\u{ad}kina\nBo\u{200b}\n\u{200b}\nO\u{2bc}Neil\nDi\n",
    ) == printed("made a draw of 4 lines")
    expect run_command("cup result kasatkina Bo 6-4 6-3")
      == printed("Kasat\u{ad}kina beat Bo\u{200b} 6-4 6-3\nKasat\u{ad}kina is in the final")
    expect run_session_of(
      "rename Bo Bo\nwithdraw \"O'Neil\"\ncommit\nrename Di \"\u{200b} \u{ad}\"\n"
    )
      == stopped(
        """
          Bo\u{200b} is now Bo
          Di has a walkover against O\u{2bc}Neil (withdrawn)
          Di is in the final
          committed
          """,
        "line 4: the new name is empty",
      )
  })
}

test "names that differ just in unseen characters are told apart, and never guessed"
    with scenarios {
  with_machine(() => {
    expect run_command("cup new", input: "Ann\u{200b}\nA\u{ad}nn\nCy \u{2060}\nbye\u{200b}\n")
      == printed("made a draw of 4 lines")
    expect run_session_of("rename cy Cy\nshow\nresult A\u{ad}nn Ann\u{200b}\nwithdraw Ann\n")
      == stopped(
        """
          Cy \u{2060} is now Cy
          semifinals:
            Ann\u{200b} v A\u{ad}nn
            Cy has a bye
          final:
            ? v Cy
          champion: ?
          A\u{ad}nn beat Ann\u{200b}
          A\u{ad}nn is in the final
          """,
        "line 4: that could be several players: Ann\u{200b}, A\u{ad}nn",
      )
  })
}

test "anyone can be renamed, and only that name changes in any round" with scenarios {
  with_draw(() => {
    enter_title_by_walkovers()
    before = run_command("cup show").stdout

    // They're a player who had a bye, one who lost, one who withdrew and the champion.
    former = each("Ann", "Flo Ray", "Di", "Gus")
    name = each("X", "Xavière de la Tour", former.upper_ascii())
    expect run_command("cup rename '{former.lower_ascii()}' '\u{feff} {name}\u{a0}\t\r\n'")
      == printed("{former} is now {name}")
    expect run_command("cup show").stdout == before.replace(former, name)
    expect run_command("cup rename '{name}' '{former}'") == printed("{name} is now {former}")
    expect run_command("cup show").stdout == before
  })
}

test "a rename that's refused, or has nothing to rename, stores nothing" with scenarios {
  with_draw(() => {
    before = stored_pages()
    (words, outcome) = each(
      ("bo ' Bo '", printed("nothing to rename")),
      ("Hal {each("''", "'H\tal'")}", failed(1, "nobody in the draw is named Hal")),
      ("bye Hal", failed(1, "nobody in the draw is named bye")),
      ("Bo {each("''", "' \t\u{feff} '")}", failed(1, "the new name is empty")),
      ("Bo 'B{each("\t", "\n", "\u{1b}")}o'", failed(1, "the new name has a control character")),
      ("Bo ' BYE'", failed(1, "nobody can be named bye")),
      ("Bo 'flo ray '", failed(1, "flo ray is in the draw already")),
    )
    expect run_command("cup rename {words}") == outcome
    expect stored_pages() == before
  })
}

test "a new name may look like another player's, and each still reaches its own" with scenarios {
  with_machine(() => {
    expect run_command("cup new", input: "D’Arcy\nBo\n").exit_code == 0
    expect run_command("cup rename Bo D‘Arcy") == printed("Bo is now D‘Arcy")
    expect run_command(`cup rename "D'Arcy" Bo`)
      == failed(1, "that could be several players: D’Arcy, D‘Arcy")
    expect run_command("cup rename d’arcy Bo") == printed("D’Arcy is now Bo")
    expect run_command(`cup result "D'Arcy" Bo`)
      == printed("D‘Arcy beat Bo\nD‘Arcy is the champion")
  })
}

test "a player whom an older draw has as a blank or a bye can be renamed" with scenarios {
  (name, reason) =
    each(("\u{200b}\u{2060}", "the new name is empty"), ("bye\u{200b}", "nobody can be named bye"))
  with_machine(() => {
    // The name goes over one of the same size.
    expect run_command("cup new", input: "Anyone\nBo\n").exit_code == 0
    var contents = contents_of("cup")
    contents[2][..name.size].copy_from(name)
    write_file("cup/pages", unsealed(contents))

    expect run_command("cup show") == printed("final:\n  {name} v Bo\nchampion: ?")
    expect run_command("cup rename {each("Bo", name)} {name}") == failed(1, reason)
    expect run_command("cup rename {name} Ann") == printed("{name} is now Ann")
  })
}

test "a rollback gives back the names that it undoes, even two that were swapped" with scenarios {
  with_draw(() => {
    expect run_session_of("""
      rename Bo Bob
      savepoint swap
      rename Bob spare
      rename Cy Bob
      savepoint halfway
      rename spare Cy
      release halfway
      rollback to swap
      result Bob Cy
      commit
      rename Ann Anne
      rollback
      withdraw Anne
      """)
      == stopped(
        """
          Bo is now Bob
          set savepoint swap
          Bob is now spare
          Cy is now Bob
          set savepoint halfway
          spare is now Cy
          released savepoint halfway
          back at savepoint swap: restored pages 1, 2
          Bob beat Cy
          Bob is in the semifinals
          committed
          Ann is now Anne
          back at the last commit: restored pages 1, 2
          """,
        "line 13: nobody in the draw is named Anne",
      )

    // But for its seal, the file is that of a draw in which the others were never renamed.
    expect run_command("plate new", input: entrants).exit_code == 0
    expect run_command("plate rename Bo Bob").exit_code == 0
    expect run_command("plate result Bob Cy").exit_code == 0
    expect unsealed_file("plate") == unsealed_file("cup")
  })
}

test "a referee mends misspelt names, in a draw that's under way" with scenarios {
  with_machine(() => {
    list = "Jon Smyth\nMcenroe\nCy\nbye\nDi\nEdward Longname\nFlo\nGus\n"
    expect run_command("cup new", input: list).exit_code == 0
    enter_all([
      `result "Jon Smyth" Mcenroe 6-4 2-0 Mcenroe retired`,
      `withdraw "Edward Longname"`,
      "result Flo Gus 7-5 7-5",
    ])

    expect run_command("cup rename 'jon smyth' '  John Smith '")
      == printed("Jon Smyth is now John Smith")

    expect run_session_of("""
      rename mcenroe McEnroe
      rename "Edward Longname" Ed
      rename Cy "Cy O'Neil"
      result "john smith" "Cy O'Neil" 6-1 6-1
      commit
      rename ED Ed
      status
      """)
      == printed("""
        Mcenroe is now McEnroe
        Edward Longname is now Ed
        Cy is now Cy O'Neil
        John Smith beat Cy O'Neil 6-1 6-1
        John Smith is in the final
        committed
        nothing to rename
        no savepoints
        nothing to commit
        """)

    expect run_command("cup show") == printed("""
      quarterfinals:
        John Smith beat McEnroe 6-4 2-0 Mcenroe retired
        Cy O'Neil has a bye
        Di has a walkover against Ed (withdrawn)
        Flo beat Gus 7-5 7-5
      semifinals:
        John Smith beat Cy O'Neil 6-1 6-1
        Di v Flo
      final:
        John Smith v ?
      champion: ?
      """)

    expect run_command("cup rename 'Jon Smyth' ''")
      == failed(1, "nobody in the draw is named Jon Smyth")
    expect run_command("cup rename Di '  '") == failed(1, "the new name is empty")

    expect run_session_of("rename Ed Eddie\nreinstate Eddie\ncommit\nrename Di \"D\ti\"\n")
      == stopped(
        """
          Ed is now Eddie
          quarterfinals: Di has a walkover against Eddie (withdrawn) -> Di v Eddie
          semifinals: Di v Flo -> ? v Flo
          committed
          """,
        "line 4: the new name has a control character",
      )
  })
}
