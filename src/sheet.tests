fn empty_sheet(line_count: LineCount) -> Pages {
  var pages = Pages([])
  lay_out(edit pages, line_count)
  pages
}

test "a draw of 128 starts as four pages, with every place open" {
  pages = empty_sheet(128)
  expect read_line_count(pages.current) == 128
  for at in 1..256 { expect place(pages.current, at) == :open }
  expect pages.current.size == 4
}

test "places on several pages read back" (changes: List<(u16, Place)>) {
  var pages = empty_sheet(512), model = List.filled(1024, Place.open)
  for (choice, value) in changes {
    at = Int(choice) % 1024
    set_place(edit pages, 512, at, value)
    model[at] = value
  }

  for at, expected in model { expect place(pages.current, at) == expected }
}

test "texts read back, wherever the pages end" {
  var pages = empty_sheet(2)
  texts = ["a".repeat(each(0, 4088, 4089, 4090, 4091, 4092, 9000)), "é", "", "6-4 6-3"]
  positions = texts.map(text => add_text(edit pages, 2, text))
  for index, position in positions {
    expect text_at(pages.current, 2, u64(position)) == texts[index]
  }

  expect text_at(pages.current, 2, u64(positions[3] + 8)) is none
  expect text_at(pages.current, 2, u64.max_value()) is none
}

test "a bad header is reported" {
  var pages = copy empty_sheet(4).current
  expect read_line_count(pages[..2]) fails Damaged { problem: "pages are missing" }
  pages[0][line_count_at] = 6
  expect read_line_count(pages) fails Damaged { problem: "its header gives it 6 lines" }
  expect read_line_count([blank_page]) fails Damaged { problem: "it has no draw's header" }
}

test "a new text goes after the last one, even if there's a gap before that" {
  var pages = empty_sheet(2), page = blank_page
  page[..8].copy_from("Ann\n\u{0}Bo\n")
  pages.write(first_text_page(2), page)
  expect add_text(edit pages, 2, "6-4") == 8
  expect text_at(pages.current, 2, 5) == "Bo"
}
