// The page file: its layout and its seal, and what happens when it's damaged or replaced.
import codec
import sha256
import server/scenarios { becomes_true, run_command, start_command, write_file }
import ../main { with_machine }
import ../page_file
import ./helpers {
  entrants, failed, growing_session, printed, run_session_of, stored_pages, unsealed_file,
  with_draw,
}

// Where things start in the page file. Page 0 ends with the seal's stamp and digest, and then its
// own checksum. These are spelled out, so that they don't follow a change to the code.
const stamp_at = 4068
const digest_at = 4084
const checksum_at = 4092
const page_1_at = 4096

// The claims read a sheet with the code's own layout, so they'd all hold if that changed. The draws
// that people have already made would not.
test "the layout of the page file stays the same" with scenarios {
  with_draw(() => {
    expect run_session_of("result Bo Cy 6-4 6-3\nwithdraw Ed\ncommit\n").exit_code == 0
    expect codec.hex(sha256.sha256(unsealed_file("cup")))
      == "f8b6f492ec2ec097dc68ab1c947306ad827749345f3b2e91b9f18353ede11038"

    expect run_session_of("rename Ed Eddie\nrename Ann Anne\ncommit\n").exit_code == 0
    expect codec.hex(sha256.sha256(unsealed_file("cup")))
      == "3323a6a33f98f0c63e509bad11144b56617c210aeead9ba0cea3e28618ee935f"

    // This leaves out just the seal's random stamp, and the checksum that depends on it.
    file = stored_pages()
    repeatable = concat([file[..stamp_at], file[digest_at..checksum_at], file[page_1_at..]])
    expect codec.hex(sha256.sha256(repeatable))
      == "e2b0255e7fa4b9e823402437d7263ad5b2fe926ded1e2728c0955760349e8d2e"
  })
}

test "a seal is never an edit to commit, or a page to restore" with scenarios {
  with_draw(() => {
    if each(false, true) { write_file("cup/pages", unsealed_file("cup")) }
    before = stored_pages()
    trial = "withdraw Bo\nrollback\nstatus\ncommit\n"
    ending = "restored page 1\nno savepoints\nnothing to commit\ncommitted\n"
    expect run_session_of(trial).stdout.ends_with(ending) and stored_pages() == before
    expect run_session_of("withdraw Di\ncommit\n{trial}").stdout.ends_with(ending)
  })
}

test "a damaged draw isn't shown, edited or replaced" with scenarios {
  with_draw(() => {
    var damaged = stored_pages(), problem = "page 1 doesn't match its checksum"
    if each(true, false) {
      damaged[5000] ^= 1
    } else {
      // It's being copied back over a later draw, and has got as far as the page of text.
      expect run_command("cup result Di Ed 6-0 6-0").exit_code == 0
      damaged[2 * page_file.page_size..].copy_from(stored_pages()[2 * page_file.page_size..])
      problem = "its pages aren't those of one commit"
    }

    write_file("cup/pages", damaged)
    command = each(
      "show",
      "result Bo Cy",
      "withdraw Bo",
      "correct Bo Cy",
      "erase Bo Cy",
      "reinstate Bo",
      "rename Bo Bob",
      "session",
      "new",
    )
    expect run_command("cup {command}", input: entrants)
      == failed(3, "the draw is damaged: {problem}")
    expect stored_pages() == damaged
  })
}

test "a draw that has lost a whole page is reported, though its checksums match" with scenarios {
  with_draw(() => {
    expect run_session_of(growing_session()).exit_code == 0
    (file, problem) = each(
      (stored_pages(), "its pages aren't those of one commit"),
      (unsealed_file("cup"), "a score can't be read"),
    )
    damaged = file[..3 * page_file.page_size]
    write_file("cup/pages", damaged)
    expect run_command("cup {each("show", "withdraw Gus")}")
      == failed(3, "the draw is damaged: {problem}")
    expect stored_pages() == damaged
  })
}

test "new doesn't take a page file that's cut inside its first page" with scenarios {
  with_machine(() => {
    write_file("cup/pages", "tennis draw 1\n")
    expect run_command("cup new", input: "Ann\nBo\nCy\nDi\n")
      == failed(3, "the draw is damaged: page 0 is cut short")
  })
}

test "a folder whose first commit never happened has no draw" with scenarios {
  with_machine(() => {
    write_file("cup/pages", "")
    expect run_command("cup {each("show", "withdraw Bo", "session")}")
      == failed(2, "there's no draw in that folder")
    expect run_command("cup new", input: entrants) == printed("made a draw of 8 lines")
  })
}

test "a session doesn't commit into a backup that was restored meanwhile" with scenarios {
  with_draw(() => {
    backup = stored_pages()
    expect run_command("cup result Bo Cy 6-4 6-3").exit_code == 0
    referee = start_command("cup session", has_terminal: true)
    referee.type_text("result Ann Bo\n")
    expect becomes_true(1s, () => referee.terminal_output().contains("Ann is in the final"))

    write_file("cup/pages", backup)
    referee.type_text("commit\nquit\n")
    expect referee.wait_for_exit(1m) == 3
    expect referee.terminal_output()
      .contains("draw: the draw was replaced while it was open, so these edits weren't stored")
    expect stored_pages() == backup
  })
}
