import ./player_list { parse }

test "a roster that fills several pages reads back" {
  roster = parse(
    List.filled_by(1024, line => if line % 8 == 0 { "bye" } else { "Player {line}" }).join("\n")
  )
  var pages = Pages([])
  write(edit pages, roster)
  expect read(pages.current) == roster
  expect read(pages.current[..pages.current.size - 1]) fails Damaged { .. }
}
