import ./roster { InvalidRoster }

test "a list gives each line a name or a bye" {
  roster = parse("\u{feff} Ann Lee \r\nBYE\n\nZoé\nCy")
  expect roster.names == ["Ann Lee", "", "Zoé", "Cy"]
  expect roster.find("ann lee") == 0 and roster.find("ZOE\u{301}") == 2
  expect roster.find("Ann") is none and roster.find("") is none and roster.find("bye") is none
}

test "two halves of a list can be joined, though each file starts with a byte-order mark" {
  roster = parse("\u{feff}Ann\r\nBo\r\n" + "\u{feff}{each("Cy\r\nbye", "bye\r\nCy")}\r\n")
  expect roster.find("Cy") is not none and roster.names.has("")
}

table Padding     | text: Str {
  space           | " "
  tab             | "\t"
  no_break_space  | "\u{a0}"
  line_feed       | "\n"
  windows_line    | "\r\n"
  byte_order_mark | "\u{feff}"
}

test "whatever pads the lines of a list, it gives the same draw" (gaps: [List<Padding>; 8]) {
  padding = gaps.map(gap => gap.map(piece => piece.text).join(""))
  var list = ""
  for line, name in ["Ann Lee", "bye", "Zoé", "Cy"] {
    list.add("{padding[2 * line]}{name}{padding[2 * line + 1]}\n")
  }

  expect parse(list).names == ["Ann Lee", "", "Zoé", "Cy"]
}

table Unseen       | char: Char {
  soft_hyphen      | '\u{ad}'
  zero_width_space | '\u{200b}'
  non_joiner       | '\u{200c}'
  joiner           | '\u{200d}'
  word_joiner      | '\u{2060}'
  byte_order_mark  | '\u{feff}'
}

// Each is an unseen character, and where it goes.
type Specks = List<(Unseen, u8)>

fn speckled(text: Str, specks: Specks) -> Text {
  var chars = text.char_list()
  for (unseen, choice) in specks { chars.insert(Int(choice) % (chars.size + 1), unseen.char) }
  chars.map(char => "{char}").join("")
}

test "wherever unseen characters are, lines and typed names mean what they look like" (
  listed: Specks,
  typed: Specks,
) {
  lines = [" Zoe\u{301}  O\u{2bc}Neil ", "", " ", " Bye ", "Cy", "byes"]
  roster = parse(lines.map(line => speckled(line, listed)).join("\n"))
  expect roster.line_count == 4 and roster.names[1] == ""
  expect roster.names[2] == speckled("Cy", listed).replace("\u{feff}", "")
  expect roster.find(speckled("zoé o'neil", typed)) == 0
  expect roster.find(speckled(" CY ", typed)) == 2
  expect roster.find(speckled("byes", typed)) == 3
  for name in ["", "bye", "C y", "ZoéO'Neil"] { expect roster.find(speckled(name, typed)) is none }
}

test "a list that can't be a draw is refused" {
  expect parse(each("", "Ann")) fails InvalidRoster { problem: "a draw needs at least two players" }
  expect parse("Ann\nBo\nCy") fails InvalidRoster {
    problem: "a draw has 2, 4, 8, 16 … lines, not 3: fill it with lines that say bye",
  }

  expect parse("Ann\nBo\nbye\nbye") fails InvalidRoster {
    problem: "lines 3 and 4 put a bye against a bye",
  }

  expect parse("Ann\nANN") fails InvalidRoster { problem: "ANN is in the draw twice" }
  expect parse(
    each("Ann\nB\u{0}o", "Ann\n\u{1b}[2JBo", "Ann\n\u{200e}", "Ann\nbye\u{200f}")
  ) fails InvalidRoster { problem: "line 2 has a control character" }
}

test "whatever pads a list, a refusal gives the numbers of the lines that are at fault" (
  gaps: [List<Padding>; 4],
  specks: Specks,
) {
  var names: List<Text> = ["Ann", "Bo", "Cy", "Di"], list = "", numbers = List<Int>()
  (fault, at) = (each("D\ti", "bye"), each(0..4))
  names[at] = fault
  if fault == "bye" { names[at ^ 1] = fault }
  for line, name in names {
    for piece in gaps[line] { list.add(piece.text) }
    if not specks.is_empty() { list.add("{speckled("", specks)}\n") }
    if name == fault { numbers.push(list.count("\n") + 1) }
    list.add("{name}\n")
  }

  problem = match numbers {
    [top, bottom] => "lines {top} and {bottom} put a bye against a bye"
    else => "line {numbers[0]} has a control character"
  }

  refusal: Text? = {
    _ = parse(list)
    none
  } catch e {
    e.problem
  }

  expect refusal == problem
}
