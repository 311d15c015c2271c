// Sessions, first those that are piped in and then those at a terminal.
import server/scenarios { becomes_true, run_command, start_command }
import ../main { with_machine }
import ./helpers {
  entrants, failed, printed, run_session_of, stopped, stored_pages, unsealed_file, with_draw,
}

test "undoing a withdrawal keeps the edits before its savepoint" with scenarios {
  with_draw(() => {
    expect run_session_of("""
      result Bo Cy 6-4 6-3
      savepoint injury
      withdraw "Flo Ray"

      savepoint upset
      result Ed Di 7-5 7-5
      status
      rollback to upset
      rollback to injury
      rollback to injury
      release injury
      commit
      status
      quit
      this line is never read
      """)
      == printed("""
        Bo beat Cy 6-4 6-3
        Bo is in the semifinals
        set savepoint injury
        Gus has a walkover against Flo Ray (withdrawn)
        Gus is in the semifinals
        set savepoint upset
        Ed beat Di 7-5 7-5
        Ed is in the semifinals
        savepoints: injury > upset
        there are edits to commit
        back at savepoint upset: restored pages 1, 2
        back at savepoint injury: restored page 1
        back at savepoint injury: no page to restore
        released savepoint injury
        committed
        no savepoints
        nothing to commit
        """)

    // But for its seal, the file is that of a draw in which only the first result was entered.
    expect run_command("plate new", input: entrants).exit_code == 0
    expect run_command("plate result Bo Cy 6-4 6-3").exit_code == 0
    expect unsealed_file("plate") == unsealed_file("cup")
  })
}

test "of several sessions, only what was committed counts for later commands" with scenarios {
  with_machine(() => {
    expect run_command("cup new", input: "Ann\nBo\nCy\nDi\n") == printed("made a draw of 4 lines")
    expect run_session_of("""
      result Ann Bo 6-4 6-3
      savepoint injury
      withdraw Ann
      savepoint upset
      result Di Cy 7-5 7-5
      status
      release upset
      rollback to injury
      rollback to injury
      commit
      rename Cy Cyd
      rollback
      quit
      withdraw Di
      """)
      == printed("""
        Ann beat Bo 6-4 6-3
        Ann is in the final
        set savepoint injury
        Ann (withdrawn) v ?
        set savepoint upset
        Di beat Cy 7-5 7-5
        Di has a walkover against Ann (withdrawn)
        Di is the champion
        savepoints: injury > upset
        there are edits to commit
        released savepoint upset
        back at savepoint injury: restored pages 1, 2
        back at savepoint injury: no page to restore
        committed
        Cy is now Cyd
        back at the last commit: restored pages 1, 2
        """)

    expect run_session_of("withdraw Di\n") == stopped(
      "Cy has a walkover against Di (withdrawn)\nCy is in the final",
      "the session ended without a commit, so its last edits were dropped",
    )

    expect run_command("cup new", input: "Ed\nFlo\n") == failed(1, "there's a draw there already")
    expect run_command("cup result Ann Cy 6-0 6-0")
      == failed(1, "they have no match to play: Ann is in the final, and Cy is in the semifinals")
    expect run_command("cup rename Cy di") == failed(1, "di is in the draw already")
    expect run_command("nowhere show") == failed(2, "there's no draw in that folder")
  })
}

test "a session stores a score as it was typed" with scenarios {
  with_draw(() => {
    (typed, stored) = each(
      ("6-4 2-0 ret'd (Di's knee)", "6-4 2-0 ret'd (Di's knee)"),
      (" 6-1 \t 3-0 ret'd ", "6-1 3-0 ret'd"),
      (`"7-5  7-5"`, "7-5  7-5"),
      ("'6-2 6-2'", "6-2 6-2"),
      (`"7-6" 6-0 court 1\2 "rain"`, `"7-6" 6-0 court 1\2 "rain"`),
      (`" ret'd "`, " ret'd "),
      (`"6-4'`, `"6-4'`),
      ("'", "'"),
      (`6-4\`, `6-4\`),
    )
    expect run_session_of("result Bo Cy {typed}\ncommit\n")
      == printed("Bo beat Cy {stored}\nBo is in the semifinals\ncommitted")
    expect run_command("cup show").stdout.contains("  Bo beat Cy {stored}\n")
  })
}

test "a script stops at its first refusal, and commits nothing more" with scenarios {
  with_draw(() => {
    before = stored_pages()
    (line, reason) = each(
      ("rollback to typo", "there's no savepoint named typo"),
      ("release typo", "there's no savepoint named typo"),
      ("rollback mark", "that isn't a command, or has the wrong words (try help)"),
      ("withdraw Flo Ray", "that isn't a command, or has the wrong words (try help)"),
      ("savepoint ''", "a savepoint needs a name that can be printed"),
      ("result Di Ed '6-4\t6-3'", "the score has a control character"),
      (
        "withdraw O'Neil",
        "a quote is left open (put double quotes around a name that has an apostrophe)",
      ),
    )
    ended = run_session_of("savepoint mark\nwithdraw Bo\n{line}\ncommit\n")
    expect ended.exit_code == 1 and ended.stderr == "draw: line 3: {reason}\n"
    expect stored_pages() == before
  })
}

test "a line that isn't text is refused" with scenarios {
  with_draw(() => {
    expect run_command("cup session", input: [0xff, '\n'])
      == failed(1, "line 1: the line isn't UTF-8")
  })
}

test "edits that aren't committed are dropped, with a warning" with scenarios {
  with_draw(() => {
    before = stored_pages()
    expect run_session_of("withdraw Bo\nrollback").exit_code == 0
    ended = run_session_of("withdraw Bo\nsavepoint mark")
    expect ended.exit_code == 1
    expect ended.stderr
      == "draw: the session ended without a commit, so its last edits were dropped\n"
    expect stored_pages() == before
  })
}

test "at a terminal, a session goes on after a refusal, and others see only its commits"
    with scenarios {
  with_draw(() => {
    before = run_command("cup show")
    referee = start_command("cup session", has_terminal: true)
    referee.type_text("withdraw Bo\nwithdraw Nobody\nstatus\n")
    expect becomes_true(1s, () => referee.terminal_output().contains("there are edits to commit"))
    expect run_command("cup show") == before
    expect run_command("cup withdraw Di")
      == failed(3, "the draw is busy: someone else is editing it")

    referee.type_text("commit\nquit\n")
    expect referee.wait_for_exit(1m) == 0
    expect run_command("cup show").stdout.contains("Cy has a walkover against Bo")
  })
}

const rollback_warning = "draw: a rollback was refused: check with show, then commit again"

// Pastes the lines into a session at a terminal, and quits. Returns all that the terminal showed.
fn paste(lines: Str, exit_code: Int) -> Text {
  referee = start_command("cup session", has_terminal: true)
  referee.type_text("{lines}quit\n")
  expect referee.wait_for_exit(1m) == exit_code
  referee.terminal_output()
}

test "a pasted trial isn't committed after its rollback was refused" with scenarios {
  with_draw(() => {
    before = stored_pages()
    shown =
      paste("savepoint injury\nwithdraw Cy\nrollback to Injury\ncommit\nstatus\n", exit_code: 1)
    expect shown.contains(rollback_warning) and shown.contains("savepoints: injury")
    expect stored_pages() == before
  })
}

table BadRollback | line: Str {
  unknown_mark    | "rollback to Mark"
  missing_word    | "rollback mark"
  open_quote      | "  rollback to Cy's"
  quoted          | `"rollback" to`
}

// None of these is a commit, or has `rollback` as its first word. All but the last are refused.
table Aside        | line: Str {
  misspelt         | "Rollback to mark"
  joined           | "rollbackto mark"
  edit_of_nobody   | "withdraw rollback"
  release          | "release Mark"
  commit_with_more | "commit now"
  status           | "status"
}

type Pasted = change | savepoint | rollback | rollback_to | commit | bad(BadRollback) | aside(Aside)
type Paste = List<Pasted> where it.size <= 20

test "at a terminal, a commit is held back once after a refused rollback, and at no other time" (
  steps: Paste,
) with scenarios {
  // Each change gives Ann a new name, so her name tells which of them are in effect.
  var lines = "", now = "Ann", stored = "Ann", marked: Text? = none
  var is_in_doubt = false, warnings = 0
  for at, step in steps + [:commit] {
    match step {
      :change => {
        lines.add("rename {now} Ann{at}\n")
        now = "Ann{at}"
      }
      :savepoint => {
        lines.add("savepoint mark\n")
        marked = now
      }
      :rollback => {
        lines.add("rollback\n")
        (now, marked, is_in_doubt) = (stored, none, false)
      }
      :rollback_to => {
        lines.add("rollback to mark\n")
        (now, is_in_doubt) = (marked else now, marked is none)
      }
      :commit => {
        lines.add("commit\n")
        if is_in_doubt { warnings += 1 } else { (stored, marked) = (now, none) }
        is_in_doubt = false
      }
      :bad(rollback) => {
        lines.add("{rollback.line}\n")
        is_in_doubt = true
      }
      :aside(other) => lines.add("{other.line}\n")
    }
  }

  with_draw(() => {
    shown = paste(lines, exit_code: if now == stored { 0 } else { 1 })
    expect shown.count(rollback_warning) == warnings
    expect run_command("cup show").stdout.contains("  {stored} has a bye\n")
  })
}
