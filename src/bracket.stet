// The rules of the draw. They read and write the sheet in a transaction's pages, and keep no state
// of their own, so going back to a savepoint undoes all that they did.
import ./page_file { Damaged }
import ./pages { Page, Pages }
import ./roster as rosters { Roster }
import ./sheet { Arrival, Entry, LineCount, Place, Player, first_text_page, place, set_place }

// Whether a match's outcome follows from the two places that feed it.
fn follows(top: Place, bottom: Place, outcome: Place) -> Bool {
  match outcome {
    :open => can_stay_open(top, bottom)
    :bye => false
    :playing(entry) | :withdrawn(entry) =>
      came_from(top, bottom, entry) or came_from(bottom, top, entry)
  }
}

// A bye or a walkover is given as soon as it's due.
table can_stay_open(top: Place, bottom: Place) -> Bool {
  :bye        | _           => false
  _           | :bye        => false
  :open       | _           => true
  _           | :open       => true
  :playing(_) | :playing(_) => true
  _           | _           => false
}

fn came_from(own: Place, opponent: Place, entry: Entry) -> Bool {
  :playing(earlier) = own else return false
  earlier.player == entry.player and match entry.arrival {
    :drawn => false
    :win => opponent is :playing(_)
    :walkover => opponent is :withdrawn(_)
    :bye => opponent is :bye
  }
}

fn is_sound_at(pages: [Page], match_at: Size) -> Bool {
  follows(place(pages, 2 * match_at), place(pages, 2 * match_at + 1), place(pages, match_at))
}

pub spec fn is_sound(pages: [Page], line_count: LineCount) -> Bool {
  first_text_page(line_count) < pages.size
    and every match_at in 1..line_count { is_sound_at(pages, match_at) }
}

// Makes a new draw on pages that have nothing yet. A player who has a bye advances at once.
pub fn create(edit pages: Pages, roster: Roster) {
  roster.write(edit pages)
  for line, name in roster.names {
    at = roster.line_count + line
    if name.is_empty() {
      set_place(edit pages, roster.line_count, at, :bye)
      advanced = Entry { player: u32(line ^ 1), arrival: :bye }
      set_place(edit pages, roster.line_count, at / 2, :playing(advanced))
    } else {
      drawn = Entry { player: u32(line), arrival: :drawn }
      set_place(edit pages, roster.line_count, at, :playing(drawn))
    }
  }
}

// Checks all of a stored draw, and returns its roster.
pub fn load(pages: [Page]) -> Roster {
  require not pages.is_empty()
  claim if succeeds { is_sound(pages, result.line_count) }

  roster = rosters.read(pages)
  check_lines(pages, roster)
  for match_at in 1..roster.line_count {
    if not is_sound_at(pages, match_at) {
      fail Damaged { problem: "a match doesn't follow from the round before it" }
    }
  }

  roster
}

fn check_lines(pages: [Page], roster: Roster) {
  for line, name in roster.names {
    is_right = match place(pages, roster.line_count + line) {
      :open => false
      :bye => name.is_empty()
      :playing(entry) | :withdrawn(entry) => not name.is_empty()
        and entry == Entry { player: u32(line), arrival: :drawn }
    }

    if not is_right {
      fail Damaged { problem: "line {line + 1} doesn't match its name" }
    }
  }
}
