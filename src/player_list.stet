// The list of players that a new draw is made from.
import unicode
import ./roster { Roster }
import ./spelling

// Reads a list that has a name, or the word bye, on each line that isn't blank.
pub fn parse(list: Str) -> Roster {
  var names = List<Text>(), numbers = List<Int>()
  for index, line in list.lines() {
    name = trim_line(line)
    if name.is_empty() { continue }
    names.push(stored_name(name))
    numbers.push(index + 1)
  }

  Roster.of(names, line => numbers[line])
}

// Takes the padding off a line of the list. One that looks blank, or like a bye, is cut down to
// just that.
pub fn trim_line(line: Str) -> Text {
  // A list that was joined from several files can have a byte-order mark from each.
  unmarked = line.replace("\u{feff}", "")
  plain = spelling.make_plain(line)
  seen = unicode.trim(plain)
  if seen.is_empty() or is_bye(seen) { seen } else { unicode.trim(unmarked) }
}

pub fn is_bye(line: Str) -> Bool { line.equals_no_case_ascii("bye") }

fn stored_name(line: Str) -> Text {
  if is_bye(line) { "" } else { line }
}
