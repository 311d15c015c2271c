// A kill, a power cut or a failing disk, at each file operation of a command.
import server/scenarios { check_all_or_nothing, power_loss, run_command, write_file }
import ../main { with_machine }
import ./helpers {
  enter_all, enter_title_by_walkovers, entrants, growing_session, run_session_of, unsealed_file,
  with_draw,
}

test "whatever fails, a draw is made whole or not at all" with scenarios {
  with_machine(() => check_all_or_nothing("cup new", input: entrants, reads: ["cup show"]))
}

test "whatever fails, a result and its score are stored together or not at all" with scenarios {
  with_draw(() => check_all_or_nothing("cup result Bo Cy 6-4 6-3", reads: ["cup show"]))
}

test "whatever fails, a withdrawal and its walkover are stored together or not at all"
    with scenarios {
  with_draw(() => check_all_or_nothing("cup withdraw Bo", reads: ["cup show"]))
}

test "whatever fails, a correction and its walkovers are stored together or not at all"
    with scenarios {
  with_draw(() => {
    enter_title_by_walkovers()
    correction = each("correct 'Flo Ray' Gus 7-5", "erase Gus 'Flo Ray'", "reinstate Di")
    check_all_or_nothing("cup {correction}", reads: ["cup show"])
  })
}

test "whatever fails, a rename is stored whole or not at all" with scenarios {
  with_draw(() => {
    enter_all(["result Bo Cy 6-4"])

    // The second name adds a page.
    check_all_or_nothing("cup rename Bo {each("Bob", "B".repeat(5000))}", reads: ["cup show"])
  })
}

test "whatever fails, even in recovery, a session is stored whole or not at all" with scenarios {
  with_draw(() => check_all_or_nothing("cup session", input: growing_session(), reads: [
    "cup show",
  ]))
}

test "whatever fails, an older draw's first commit is stored whole or not at all" with scenarios {
  with_draw(() => {
    write_file("cup/pages", unsealed_file("cup"))
    check_all_or_nothing("cup session", input: growing_session(), reads: ["cup show"])
  })
}

test "whatever fails, a session keeps each commit that it reported" with scenarios {
  with_draw(() => {
    ended =
      simulate(() => run_session_of("withdraw Bo\ncommit\nwithdraw Di\ncommit\nwithdraw Gus\n"))
    shown = run_command("cup show")
    expect shown.exit_code == 0
    withdrawn = ["Bo", "Di", "Gus"].filter(name => shown.stdout.contains("{name} (withdrawn)"))
    expect withdrawn.size <= 2 and withdrawn == ["Bo", "Di"][..withdrawn.size]
    expect withdrawn.size >= ended.stdout.count("committed")

    power_loss()
    expect run_command("cup show") == shown
  })
}

// The journal then has a page that the commit writes again as it was.
test "whatever fails, edits that cancel out leave the draw as it was" with scenarios {
  with_draw(() => {
    before = unsealed_file("cup")
    _ = simulate(() => run_session_of("withdraw Bo\nreinstate Bo\ncommit\n"))
    expect run_command("cup show").exit_code == 0
    expect unsealed_file("cup") == before
  })
}
