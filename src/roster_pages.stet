// Writes a roster's names to a sheet's pages, and reads them back.
import ./page_file { Damaged }
import ./pages { Page, Pages, same_marks }
import ./roster { Roster }
import ./sheet { LineCount }

// Starts a sheet that has these names, on pages that have nothing yet.
pub fn write(edit pages: Pages, roster: Roster) {
  claim sheet.has_any_text(pages.current, roster.line_count) and same_marks(pages, old pages)
  claim every at in 0..2 * roster.line_count { sheet.place(pages.current, at) is :open }

  sheet.lay_out(edit pages, roster.line_count)
  for name in roster.names { _ = sheet.add_text(edit pages, roster.line_count, name) }
}

pub fn read(pages: [Page]) -> Roster {
  require not pages.is_empty()
  claim if succeeds { sheet.has_any_text(pages, result.line_count) }
  claim if succeeds {
    sheet.has_names(pages, result.line_count, result.names, result.names)
  }

  line_count = sheet.read_line_count(pages)
  var names = List<Text>(), position = u64(0)
  for line in 0..line_count {
    invariant line == 0 or sheet.has_any_text(pages, line_count)
    invariant names.size == line
    invariant every done, name in names { sheet.has_name(pages, line_count, done, name, name) }

    listed = read_name(pages, line_count, line, position)
    position += u64(listed.size + 1)
    new_position = sheet.new_name_position(pages, line_count, line)
    names.push(
      if new_position == 0 { listed } else { read_name(pages, line_count, line, new_position) }
    )
  }

  Roster.of(names, line => line + 1) catch e { fail Damaged { problem: e.problem } }
}

fn read_name(pages: [Page], line_count: LineCount, line: Size, position: u64) -> Text {
  sheet.text_at(pages, line_count, position)
    else fail Damaged { problem: "line {line + 1} has no name" }
}
