import ./player_list

fn new_draw(list: Str) -> Pages {
  var pages = Pages([])
  create(edit pages, player_list.parse(list))
  pages
}

test "a new draw is sound, and a player with a bye is in the second round" {
  pages = new_draw("Ann\nbye\nbye\nBo\nCy\nDi\nEd\nFlo")
  expect load(pages.current).line_count == 8
  expect place(pages.current, 4) == :playing(Contender { player: 0, arrival: :bye })
  expect place(pages.current, 5) == :playing(Contender { player: 3, arrival: :bye })
  expect place(pages.current, each(1, 2, 3, 6, 7)) == :open
}

test "a sheet that the rules couldn't have made is reported" {
  var pages = new_draw("Ann\nBo\nCy\nbye")
  (at, value) = each(
    (1, Place.playing(Contender { player: 2, arrival: :win })),       // Cy has no opponent yet.
    (2, Place.playing(Contender { player: 2, arrival: :win })),       // That isn't Cy's match.
    (2, Place.playing(Contender { player: 0, arrival: :walkover })),  // Bo hasn't withdrawn.
    (2, Place.bye),
    (3, Place.open),                                                 // Cy has a bye.
    (4, Place.withdrawn(Contender { player: 0, arrival: :drawn })),  // Bo is owed a walkover.
    (4, Place.playing(Contender { player: 99, arrival: :drawn })),
    (5, Place.open),
  )
  set_place(edit pages, 4, at, value)
  expect load(pages.current) fails Damaged { .. }
}

test "a final can't go to a bye, or to a player who's drawn into it" {
  var pages = new_draw("Ann\nBo")
  set_place(edit pages, 2, 1, each(Place.bye, Place.playing(Contender {
    player: 0,
    arrival: :drawn,
  })))

  expect load(pages.current) fails Damaged {
    problem: "a match doesn't follow from the round before it",
  }
}

test "stored names that no list could have given are reported" {
  var pages = copy new_draw("Ann\nAnd").current
  pages[first_text_page(2)][6] = 'n'
  expect load(pages) fails Damaged { problem: "Ann is in the draw twice" }
}

test "a score that isn't among the texts is reported" {
  var pages = new_draw("Ann\nBo")
  set_place(edit pages, 2, 1, :playing(Contender { player: 0, arrival: :win, text_position: 100 }))
  expect load(pages.current) fails Damaged { problem: "a score can't be read" }
}

test "two players meet in the first match that both can reach" {
  for first in 0..16 {
    for second in 0..16 {
      if first == second { continue }

      // The highest bit in which their lines differ gives the round.
      expect meeting_match(16, u32(first), u32(second))
        == (16 + first) >> (first ^ second).bit_width()
    }
  }
}

type Pairing = players | bye_above | bye_below

test "any new draw loads, with the names that it was made from" (pairings: [Pairing; 8]) {
  var lines = List.filled_by(each(2, 4, 16), line => "P{line}")
  for pair, pairing in pairings[..lines.size / 2] {
    if pairing != :players {
      lines[2 * pair + if pairing == :bye_above { 0 } else { 1 }] = "bye"
    }
  }

  list = lines.join("\n")
  expect load(new_draw(list).current) == player_list.parse(list)
}

test "a line's latest name is loaded in place of the list's, and no score or withdrawal is lost" {
  var pages = new_draw("Ann\nBo\nCy\nDi")
  expect record_result(edit pages, 4, 0, 1, "6-4 Bo retired") and withdraw(edit pages, 4, 2)
  before = pages.current

  name = each("A", "Annabel", "é".repeat(5000))
  player = each(0..4)
  sheet.set_name(edit pages, 4, u32(player), "Somebody")
  sheet.set_name(edit pages, 4, u32(player), name)

  var names: List<Text> = ["Ann", "Bo", "Cy", "Di"]
  names[player] = name
  expect load(pages.current).names == names
  for at in 1..4 { expect place(pages.current, at) == place(before, at) }
  expect place(pages.current, 6) is :withdrawn(_)
  expect place(pages.current, 2) is :playing(contender)
    and sheet.text_at(pages.current, 4, contender.text_position) == "6-4 Bo retired"
}

test "a new name that no rename could have given is reported" {
  var pages = new_draw("Ann\nBo")
  (name, problem) = each(
    ("ANN", "ANN is in the draw twice"),
    ("", "line 2 doesn't match its name"),
    ("B\to", "line 2 has a control character"),
  )
  sheet.set_name(edit pages, 2, 1, name)
  expect load(pages.current) fails Damaged { problem }
}

test "a new name that isn't among the texts is reported" {
  var pages = new_draw("Ann\nBo")
  set_place(edit pages, 2, 3, :playing(Contender {
    player: 1,
    arrival: :drawn,
    text_position: 100,
  }))

  expect load(pages.current) fails Damaged { problem: "line 2 has no name" }
}
