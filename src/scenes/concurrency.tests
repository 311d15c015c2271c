// Commands that run at the same time.
import server/scenarios { check_concurrent, run_command, write_file }
import ../journal
import ../main { with_machine }
import ../pages { Undo }
import ./helpers { contents_of, enter_all, entrants, growing_session, with_draw }

// In each of these lists, most commands bear on one match or on one name.
const deciding_a_match: List<Text> = [
  "show",
  "result Bo Cy 6-4",
  "result Cy Bo 7-5",
  "withdraw Bo",
  "withdraw Di",
]

const correcting_a_match: List<Text> = [
  "show",
  "correct Cy Bo 7-5",
  "correct Bo Cy 6-0",
  "erase Bo Cy",
  "result Bo Ann",
  "withdraw Bo",
  "reinstate Ed",
  "withdraw Di",
]

const using_a_name: List<Text> = [
  "show",
  "rename Bo Bob",
  "rename Cy bob",
  "rename Di Bo",
  "result Bo Cy 6-4",
  "withdraw Bob",
]

fn expect_to_take_turns(first: Str, second: Str) {
  check_concurrent("cup {first}", "cup {second}", reads: ["cup show"], busy: ["is busy"])
}

test "two commands at once act as if one ran after the other" with scenarios {
  (entered, first, second) = each<(List<Str>, Text, Text)>(
    ([], each(deciding_a_match), each(deciding_a_match)),
    (["result Bo Cy 6-4", "withdraw Ed"], each(correcting_a_match), each(correcting_a_match)),
    ([], "rename Bo Bob", each(using_a_name)),
  )
  with_draw(() => {
    if not entered.is_empty() { enter_all(entered) }
    expect_to_take_turns(first, second)
  })
}

test "a command can run while another is recovering" with scenarios {
  with_draw(() => {
    // This is what a crash leaves just before a commit would have removed its journal.
    before = contents_of("cup")
    expect run_command("cup withdraw Gus").exit_code == 0
    undo = Undo {
      page_count: before.size,
      originals: Map.of_pairs([(0, before[0]), (1, before[1])]),
    }

    write_file("cup/journal", journal.encode(undo, :sealed, contents_of("cup")))

    expect_to_take_turns(each(deciding_a_match), each(deciding_a_match))
  })
}

// Pages from before this commit and after it don't make a sound draw, since its score adds a page.
test "show never reads half of a commit" with scenarios {
  with_draw(
    () => check_concurrent(
      "cup show",
      "cup session",
      reads: ["cup show"],
      second_input: growing_session(),
    )
  )
}

test "show waits for a commit that's under way, and doesn't undo it" with scenarios {
  with_draw(
    () => check_concurrent(
      "cup session",
      "cup show",
      reads: ["cup show"],
      first_input: growing_session(),
    )
  )
}

test "of two runs that make the same draw at once, one wins" with scenarios {
  with_machine(
    () => check_concurrent(
      "cup new",
      "cup new",
      reads: ["cup show"],
      busy: ["is busy"],
      first_input: entrants,
      second_input: "Hal\nIda",
    )
  )
}
