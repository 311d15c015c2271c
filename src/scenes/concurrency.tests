// Commands that run at the same time.
import server/scenarios { check_concurrent, run_command, write_file }
import ../journal
import ../main { with_machine }
import ../pages { Undo }
import ./helpers { contents_of, enter_all, entrants, growing_session, with_draw }

table Concurrent | arguments: Str {
  show           | "cup show"
  win            | "cup result Bo Cy 6-4"
  loss           | "cup result Cy Bo 7-5"
  withdrawal     | "cup withdraw Bo"
  other_match    | "cup withdraw Di"
}

test "two commands at once act as if one ran after the other" (
  first: Concurrent,
  second: Concurrent,
) with scenarios {
  with_draw(() => check_concurrent(first.arguments, second.arguments, reads: ["cup show"], busy: [
    "is busy",
  ]))
}

table Contested       | arguments: Str {
  show                | "cup show"
  overturn            | "cup correct Cy Bo 7-5"
  rescore             | "cup correct Bo Cy 6-0"
  erase               | "cup erase Bo Cy"
  next_result         | "cup result Bo Ann"
  next_withdrawal     | "cup withdraw Bo"
  reinstate           | "cup reinstate Ed"
  opponent_withdrawal | "cup withdraw Di"
}

test "a correction and another command at once act as if one ran after the other" (
  first: Contested,
  second: Contested,
) with scenarios {
  with_draw(() => {
    enter_all(["result Bo Cy 6-4", "withdraw Ed"])
    check_concurrent(first.arguments, second.arguments, reads: ["cup show"], busy: ["is busy"])
  })
}

table Renaming | arguments: Str {
  show         | "cup show"
  rename       | "cup rename Bo Bob"
  same_name    | "cup rename Cy bob"
  freed_name   | "cup rename Di Bo"
  by_old_name  | "cup result Bo Cy 6-4"
  by_new_name  | "cup withdraw Bob"
}

test "a rename and another command at once act as if one ran after the other" (other: Renaming)
    with scenarios {
  with_draw(
    () => check_concurrent("cup rename Bo Bob", other.arguments, reads: ["cup show"], busy: [
      "is busy",
    ])
  )
}

test "a command can run while another is recovering" (first: Concurrent, second: Concurrent)
    with scenarios {
  with_draw(() => {
    // This is what a crash leaves just before a commit would have removed its journal.
    before = contents_of("cup")
    expect run_command("cup withdraw Gus").exit_code == 0
    undo = Undo {
      page_count: before.size,
      originals: Map.of_pairs([(0, before[0]), (1, before[1])]),
    }

    write_file("cup/journal", journal.encode(undo, :sealed, contents_of("cup")))

    check_concurrent(first.arguments, second.arguments, reads: ["cup show"], busy: ["is busy"])
  })
}

// Pages from before this commit and after it don't make a sound draw, since its score adds a page.
test "show never reads half of a commit" with scenarios {
  with_draw(
    () => check_concurrent(
      "cup show",
      "cup session",
      reads: ["cup show"],
      second_input: growing_session(),
    )
  )
}

test "show waits for a commit that's under way, and doesn't undo it" with scenarios {
  with_draw(
    () => check_concurrent(
      "cup session",
      "cup show",
      reads: ["cup show"],
      first_input: growing_session(),
    )
  )
}

test "of two runs that make the same draw at once, one wins" with scenarios {
  with_machine(
    () => check_concurrent(
      "cup new",
      "cup new",
      reads: ["cup show"],
      busy: ["is busy"],
      first_input: entrants,
      second_input: "Hal\nIda",
    )
  )
}
