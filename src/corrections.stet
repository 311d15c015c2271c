// The rules for putting right a result or a withdrawal, without losing any that came after it.
part of bracket

// Something that the referee entered: the result of a match, or the withdrawal of the player who's
// at a place. Byes and walkovers only follow from these.
pub type Entered = result(Size) | withdrawal(Size)

// Finds the match in which one of these players beat the other.
pub fn find_result(pages: [Page], line_count: LineCount, first: Player, second: Player) -> Size? {
  require first < line_count, second < line_count, first_text_page(line_count) < pages.size

  match_at = meeting_match(line_count, first, second)
  if have_met(pages, match_at, first, second) and place(pages, match_at).is_won() {
    match_at
  } else {
    none
  }
}

// Lists the entries that rest on a match, latest round first. They're all on its way to the final,
// where a withdrawal by the player who comes from the other side isn't.
pub fn entries_resting_on(pages: [Page], match_at: Size) -> List<Entered> {
  var entries = List<Entered>(), at = match_at
  while at > 1 and place(pages, at) is not :open {
    if place(pages, at) is :withdrawn(_) { entries.push(:withdrawal(at)) }
    if place(pages, at / 2).is_won() { entries.push(:result(at / 2)) }
    at /= 2
  }

  entries.reversed()
}

// Takes a match's winner out of every later round. No entry may rest on the match, so all that they
// lose there is walkovers.
fn retreat(edit pages: Pages, line_count: LineCount, match_at: Size) {
  require 1 <= match_at < line_count, first_text_page(line_count) < pages.current.size

  var at = match_at
  while at >= 1 and place(pages.current, at) is not :open {
    set_place(edit pages, line_count, at, :open)
    at /= 2
  }
}

// Takes back the result of a match that no entry rests on.
pub fn erase(edit pages: Pages, line_count: LineCount, match_at: Size) {
  require 1 <= match_at < line_count, first_text_page(line_count) < pages.current.size

  retreat(edit pages, line_count, match_at)
}

// Gives a match that no entry rests on to the player who had lost it.
pub fn overturn(
  edit pages: Pages,
  line_count: LineCount,
  winner: Player,
  loser: Player,
  score: Str,
) {
  require winner < line_count, loser < line_count, first_text_page(line_count) < pages.current.size

  erase(edit pages, line_count, meeting_match(line_count, winner, loser))
  _ = record_result(edit pages, line_count, winner, loser, score)
}

// Replaces the score of a match that has a result. Returns false if it has that score already.
pub fn rescore(edit pages: Pages, line_count: LineCount, match_at: Size, score: Str) -> Bool {
  require 1 <= match_at < line_count, first_text_page(line_count) < pages.current.size

  occupant = place(pages.current, match_at)
  entry = occupant.entry() else panic("the match has a result")
  is_stored = if score.is_empty() {
    entry.score_at == 0
  } else {
    entry.score_at != 0 and sheet.text_at(pages.current, line_count, entry.score_at) == score
  }

  if is_stored { return false }
  scored = Entry { ..entry, score_at: add_score(edit pages, line_count, score) }

  // The winner may have withdrawn from the next round.
  value = if occupant is :withdrawn(_) { Place.withdrawn(scored) } else { Place.playing(scored) }
  set_place(edit pages, line_count, match_at, value)
  true
}

// Finds the place from which a player withdrew.
pub fn find_withdrawal(pages: [Page], line_count: LineCount, player: Player) -> Size? {
  require player < line_count, first_text_page(line_count) < pages.size

  at = furthest_place(pages, line_count, player)
  if place(pages, at) is :withdrawn(_) { at } else { none }
}

// Takes back the withdrawal of the player at `own`, whose match no entry rests on.
pub fn reinstate(edit pages: Pages, line_count: LineCount, own: Size) {
  require 2 <= own < 2 * line_count, first_text_page(line_count) < pages.current.size

  :withdrawn(entry) = place(pages.current, own) else panic("the player has withdrawn")
  retreat(edit pages, line_count, own / 2)
  set_place(edit pages, line_count, own, :playing(entry))
}
