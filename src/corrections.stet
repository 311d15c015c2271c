// The rules for putting right a result or a withdrawal, without losing any that came after it.
part of bracket

// Something that the referee entered: the result of a match, or the withdrawal of the player who's
// at a place. Byes and walkovers only follow from these.
pub type Entry = result(Size) | withdrawal(Size)

// Whether the sheet has a result between these two players in this match, whoever won it.
pub spec fn has_played(pages: [Page], match_at: Size, first: Player, second: Player) -> Bool {
  first != second
    and is_in_match(pages, match_at, first)
    and is_in_match(pages, match_at, second)
    and result_at(pages, match_at) is not none
}

// The winner and the score of a match that was played.
spec fn result_at(pages: [Page], at: Size) -> Contender? {
  if place(pages, at).contender() is some(contender) and contender.arrival is :win {
    contender
  } else {
    none
  }
}

pub spec fn withdrawn_at(pages: [Page], at: Size) -> Player? {
  if place(pages, at) is :withdrawn(contender) { contender.player } else { none }
}

pub spec fn player_at(pages: [Page], at: Size) -> Player? { place(pages, at).contender()?.player }

// Whether the player at this place withdrew from their next match, or played it.
spec fn has_entry_from(pages: [Page], at: Size) -> Bool {
  withdrawn_at(pages, at) is not none or result_at(pages, at / 2) is not none
}

// Whether a match's winner later played or withdrew. Any entry that rests on it goes back to that.
pub spec fn is_built_on(pages: [Page], match_at: Size) -> Bool {
  player_at(pages, match_at) is some(winner)
    and any at in 2..=match_at { is_at(pages, at, winner) and has_entry_from(pages, at) }
}

// Whether a match has the same result, score and players in both, or has a result in neither.
spec fn keeps_result(before: [Page], after: [Page], match_at: Size) -> Bool {
  result_at(after, match_at) == result_at(before, match_at)
    and (result_at(before, match_at) is none
      or (player_at(after, 2 * match_at) == player_at(before, 2 * match_at)
        and player_at(after, 2 * match_at + 1) == player_at(before, 2 * match_at + 1)))
}

// Whether both have the same lines, results and withdrawals, apart from the entry `but`. Between
// sound draws, that leaves nothing else to differ, as `entries_decide_the_draw` shows.
spec fn keeps_entries(before: [Page], after: [Page], line_count: LineCount, but: Entry?) -> Bool {
  (every at in line_count..2 * line_count { player_at(after, at) == player_at(before, at) })
    and (every at in 1..line_count { but == :result(at) or keeps_result(before, after, at) })
    and every at in 2..2 * line_count {
      but == :withdrawal(at) or withdrawn_at(after, at) == withdrawn_at(before, at)
    }
}

// Whether `after` is `before` without the result of this match.
pub spec fn is_erasure(
  before: [Page],
  after: [Page],
  line_count: LineCount,
  match_at: Size,
) -> Bool {
  place(after, match_at) is :open
    and keeps_entries(before, after, line_count, but: :result(match_at))
    and same_texts(before, after, line_count)
}

// Whether `after` is `before` with this winner and this score in place of the match's result.
pub spec fn is_correction(
  before: [Page],
  after: [Page],
  line_count: LineCount,
  match_at: Size,
  winner: Player,
  score: Str,
) -> Bool {
  has_result(after, line_count, match_at, winner, score)
    and keeps_entries(before, after, line_count, but: :result(match_at))
    and keeps_texts(before, after, line_count)
}

// Whether this player won this match with this score, even if they've since withdrawn.
pub spec fn has_result(
  pages: [Page],
  line_count: LineCount,
  match_at: Size,
  winner: Player,
  score: Str,
) -> Bool {
  result_at(pages, match_at) is some(contender)
    and contender.player == winner
    and is_score(pages, line_count, contender.text_position, score)
}

// Whether `after` is `before` without the withdrawal at `own`, and its match is undecided.
pub spec fn is_reinstatement(
  before: [Page],
  after: [Page],
  line_count: LineCount,
  own: Size,
) -> Bool {
  withdrawn_at(before, own) is some(player)
    and is_waiting(after, own, player)
    and keeps_entries(before, after, line_count, but: :withdrawal(own))
    and same_texts(before, after, line_count)
}

// Finds the match in which one of these players beat the other.
pub fn find_result(pages: [Page], line_count: LineCount, first: Player, second: Player) -> Size? {
  require first < line_count, second < line_count, first_text_page(line_count) < pages.size
  proved require is_sound(pages, line_count)
  claim if result is some(at) {
    at == meeting_match(line_count, first, second) and has_played(pages, at, first, second)
  }

  claim every at in 1..line_count {
    if has_played(pages, at, first, second) { result == at }
  } by {
    if has_played(pages, at, first, second) {
      meet_where_paths_join(
        pages,
        line_count,
        first,
        second,
        at,
        meeting_match(line_count, first, second),
      )
    }
  }

  match_at = meeting_match(line_count, first, second)
  if have_met(pages, match_at, first, second) and place(pages, match_at).is_won() {
    match_at
  } else {
    none
  }
}

// Lists the entries that rest on a match, latest round first. They're all on its way to the final,
// where a withdrawal by the player who comes from the other side isn't.
pub fn entries_resting_on(pages: [Page], line_count: LineCount, match_at: Size) -> List<Entry> {
  require 1 <= match_at < line_count, first_text_page(line_count) < pages.size
  proved require is_sound(pages, line_count)
  claim result.is_empty() == not is_built_on(pages, match_at) by {
    built_on_along_the_way(pages, line_count, match_at)
  }

  var entries = List<Entry>(), at = match_at
  while at > 1 and place(pages, at) is not :open {
    invariant 1 <= at <= match_at
    invariant is_way_clear(pages, line_count, match_at)
      == (entries.is_empty() and is_way_clear(pages, line_count, at))

    if place(pages, at) is :withdrawn(_) { entries.push(:withdrawal(at)) }
    if place(pages, at / 2).is_won() { entries.push(:result(at / 2)) }
    at /= 2
  }

  entries.reversed()
}

// Takes a match's winner out of every later round. No entry may rest on the match, so all that they
// lose there is walkovers.
fn retreat(edit pages: Pages, line_count: LineCount, match_at: Size) {
  require 1 <= match_at < line_count, first_text_page(line_count) < pages.current.size
  proved require is_sound(pages.current, line_count)
  spec before = old pages.current
  claim is_retreat(before, pages.current, line_count, match_at)
  claim same_texts(before, pages.current, line_count) and same_marks(pages, old pages)

  var at = match_at
  while at >= 1 and place(pages.current, at) is not :open {
    invariant every other in 1..2 * line_count {
      place(pages.current, other)
        == if other > at and leads_to(match_at, other) { :open } else { place(before, other) }
    }

    set_place(edit pages, line_count, at, :open)
    proof next_on_the_way(match_at, at)
    at /= 2
  }

  proof if at >= 1 { open_from_there_on(before, line_count, match_at, at) }
}

// Takes back the result of a match that no entry rests on.
pub fn erase(edit pages: Pages, line_count: LineCount, match_at: Size) {
  require 1 <= match_at < line_count, first_text_page(line_count) < pages.current.size
  proved require is_sound(pages.current, line_count) and line_count % 2 == 0
  proved require result_at(pages.current, match_at) is not none
    and not is_built_on(pages.current, match_at)
  spec before = old pages.current
  claim is_erasure(before, pages.current, line_count, match_at)
  claim is_sound(pages.current, line_count) and same_marks(pages, old pages)
  claim sheet.keeps_names(before, pages.current, line_count)
  claim is_retreat(before, pages.current, line_count, match_at)

  retreat(edit pages, line_count, match_at)
  proof retreat_stays_sound(before, pages.current, line_count, match_at)
  proof retreat_keeps_entries(before, pages.current, line_count, match_at)
}

// Gives a match that no entry rests on to the player who had lost it.
pub fn overturn(
  edit pages: Pages,
  line_count: LineCount,
  winner: Player,
  loser: Player,
  score: Str,
) {
  require winner < line_count, loser < line_count, first_text_page(line_count) < pages.current.size
  proved require is_sound(pages.current, line_count) and line_count % 2 == 0
  proved require has_played(pages.current, meeting_match(line_count, winner, loser), winner, loser)
  proved require not is_built_on(pages.current, meeting_match(line_count, winner, loser))
  spec before = old pages.current
  spec meeting = meeting_match(line_count, winner, loser)
  claim is_correction(before, pages.current, line_count, meeting, winner, score)
  claim is_sound(pages.current, line_count) and same_marks(pages, old pages)
  claim sheet.keeps_names(before, pages.current, line_count)

  erase(edit pages, line_count, meeting_match(line_count, winner, loser))
  spec erased = pages.current
  prove is_ready(erased, meeting, winner, loser)
  _ = record_result(edit pages, line_count, winner, loser, score)
  proof result_keeps_entries(erased, pages.current, line_count, meeting, winner)
}

// Replaces the score of a match that has a result. Returns false if it has that score already.
pub fn rescore(edit pages: Pages, line_count: LineCount, match_at: Size, score: Str) -> Bool {
  require 1 <= match_at < line_count, first_text_page(line_count) < pages.current.size
  proved require is_sound(pages.current, line_count)
  proved require result_at(pages.current, match_at) is not none and not score.bytes.has('\n')
  spec before = old pages.current
  claim player_at(before, match_at) is some(winner)
    and is_correction(before, pages.current, line_count, match_at, winner, score)
    and result == not has_result(before, line_count, match_at, winner, score)
  claim result or identical(pages, old pages)
  claim is_sound(pages.current, line_count) and same_marks(pages, old pages)
  claim sheet.keeps_names(before, pages.current, line_count)

  occupant = place(pages.current, match_at)
  contender = occupant.contender() else panic("the match has a result")
  is_stored = if score.is_empty() {
    contender.text_position == 0
  } else {
    contender.text_position != 0
      and sheet.text_at(pages.current, line_count, contender.text_position) == score
  }

  if is_stored { return false }
  scored = Contender { ..contender, text_position: add_score(edit pages, line_count, score) }

  // The winner may have withdrawn from the next round.
  set_place(edit pages, line_count, match_at, occupant.with_contender(scored))
  true
}

// Finds the place from which a player withdrew.
pub fn find_withdrawal(pages: [Page], line_count: LineCount, player: Player) -> Size? {
  require player < line_count, first_text_page(line_count) < pages.size
  proved require is_sound(pages, line_count)
  claim if result is some(own) {
    2 <= own < 2 * line_count and withdrawn_at(pages, own) == player
  }

  claim every own in 2..2 * line_count {
    if withdrawn_at(pages, own) == player { result == own }
  } by {
    if withdrawn_at(pages, own) == player { goes_no_further(pages, line_count, player, own) }
  }

  at = furthest_place(pages, line_count, player)
  if at > 1 and place(pages, at) is :withdrawn(_) { at } else { none }
}

// Takes back the withdrawal of the player at `own`, whose match no entry rests on.
pub fn reinstate(edit pages: Pages, line_count: LineCount, own: Size) {
  require 2 <= own < 2 * line_count, first_text_page(line_count) < pages.current.size
  proved require is_sound(pages.current, line_count) and line_count % 2 == 0
  proved require withdrawn_at(pages.current, own) is not none
    and not is_built_on(pages.current, own / 2)
  spec before = old pages.current
  claim is_reinstatement(before, pages.current, line_count, own)
  claim is_sound(pages.current, line_count) and same_marks(pages, old pages)
  claim sheet.keeps_names(before, pages.current, line_count)

  :withdrawn(contender) = place(pages.current, own) else panic("the player has withdrawn")
  retreat(edit pages, line_count, own / 2)
  proof retreat_stays_sound(before, pages.current, line_count, own / 2)
  proof retreat_keeps_entries(before, pages.current, line_count, own / 2)
  set_place(edit pages, line_count, own, :playing(contender))
}
