// Who is on each line of the draw. It's fixed when the draw is made.
import unicode
import ./page_file { Damaged }
import ./pages { Page, Pages, same_marks }
import ./sheet { LineCount, Player }

// `names` has a name for each line, which is empty for a bye.
pub type Roster {
  pub readonly line_count: LineCount,
  pub readonly names: List<Text>,
  players: Map<Text, Player>,
}
  claim @names.size == @line_count and @line_count % 2 == 0
  // `players` has each line that isn't a bye, by the key of its name.
  claim every key, player in @players {
    player < @line_count
      and not @names[player].is_empty()
      and unicode.name_key(@names[player]) == key
  }
  claim every line, name in @names {
    name.is_empty() or @players.get(unicode.name_key(name)) == u32(line)
  }
  // A bye never meets a bye.
  claim every pair in 0..@line_count / 2 {
    not @names[2 * pair].is_empty() or not @names[2 * pair + 1].is_empty()
  }

pub data InvalidRoster { problem: Text }

// Whether a name or a score can be stored, and shown on a terminal.
pub fn is_printable(text: Str) -> Bool { text.chars.all(char => not char.is_unsafe_to_print()) }

fn Roster.of(take names: List<Text>) -> Roster {
  claim if succeeds { result.line_count == old names.size }

  if names.size < 2 {
    fail InvalidRoster { problem: "a draw needs at least two players" }
  }

  if not names.size.is_power_of_two() {
    fail InvalidRoster {
      problem: "a draw has 2, 4, 8, 16 … lines, not {names.size}: fill it with lines that say bye",
    }
  }

  line_count = LineCount.of(names.size) else fail InvalidRoster { problem: "too many lines" }
  var players = Map<Text, Player>()
  for line, name in names {
    invariant every pair in 0..line / 2 {
      not names[2 * pair].is_empty() or not names[2 * pair + 1].is_empty()
    }

    if name.is_empty() {
      if names[line ^ 1].is_empty() {
        fail InvalidRoster { problem: "lines {line + 1} and {line + 2} put a bye against a bye" }
      }

      continue
    }

    if not is_printable(name) {
      fail InvalidRoster { problem: "line {line + 1} has a control character" }
    }

    key = unicode.name_key(name)
    if players.has(key) {
      fail InvalidRoster { problem: "{name} is in the draw twice" }
    }

    players[key] = u32(line)
  }

  Roster { line_count, names, players }
}

// Reads a list that has a name, or the word bye, on each line. Blank lines don't count.
pub fn parse(list: Str) -> Roster {
  // A list that was joined from several files can have a byte-order mark from each.
  unmarked = list.replace("\u{feff}", "")
  lines = unmarked.lines().map(line => unicode.trim(line))
  Roster.of(lines.filter(line => not line.is_empty()).map(line => stored_name(line)))
}

fn stored_name(line: Str) -> Text {
  if line.equals_no_case_ascii("bye") { "" } else { line }
}

// Whether this is the player's name, whatever its case, and however its accents were typed.
pub spec fn Roster.is_named(self, player: Player, name: Str) -> Bool {
  @names.get(player) is some(own)
    and not own.is_empty()
    and unicode.name_key(own) == unicode.name_key(name)
}

pub fn Roster.find(self, name: Str) -> Player? {
  claim every player: Player { (result == player) == @is_named(player, name) }

  @players.get(unicode.name_key(name))
}

// Starts a sheet that has these names, on pages that have nothing yet.
pub fn Roster.write(self, edit pages: Pages) {
  claim sheet.has_any_text(pages.current, @line_count) and same_marks(pages, old pages)
  claim every at in 0..2 * @line_count { sheet.place(pages.current, at) is :open }

  sheet.lay_out(edit pages, @line_count)
  for name in @names { _ = sheet.add_text(edit pages, @line_count, name) }
}

pub fn read(pages: [Page]) -> Roster {
  require not pages.is_empty()
  claim if succeeds { sheet.has_any_text(pages, result.line_count) }

  line_count = sheet.read_line_count(pages)
  var names = List<Text>(), position = u64(0)
  for line in 0..line_count {
    invariant line == 0 or sheet.has_any_text(pages, line_count)

    name = sheet.text_at(pages, line_count, position)
      else fail Damaged { problem: "line {line + 1} has no name" }
    position += u64(name.size + 1)
    names.push(name)
  }

  Roster.of(names) catch e { fail Damaged { problem: e.problem } }
}
