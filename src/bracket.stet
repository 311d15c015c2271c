// The rules of the draw. They read and write the sheet in a transaction's pages, and keep no state
// of their own, so going back to a savepoint undoes all that they did.
import ./page_file { Damaged }
import ./pages { Page, Pages, same_marks }
import ./roster { Roster }
import ./roster_pages
import ./sheet {
  Arrival, Contender, LineCount, Place, Player, first_text_page, has_any_text, has_text,
  keeps_texts, place, same_texts, set_place,
}
import ./spelling

part corrections, proofs/bracket, proofs/retreat

// Whether a match's outcome follows from the two places that feed it.
fn follows(top: Place, bottom: Place, outcome: Place) -> Bool {
  match outcome {
    :open => can_stay_open(top, bottom)
    :bye => false
    :playing(contender) | :withdrawn(contender) =>
      came_from(top, bottom, contender) or came_from(bottom, top, contender)
  }
}

// A bye or a walkover is given as soon as it's due.
table can_stay_open(top: Place, bottom: Place) -> Bool {
  :bye        | _           => false
  _           | :bye        => false
  :open       | _           => true
  _           | :open       => true
  :playing(_) | :playing(_) => true
  _           | _           => false
}

fn came_from(own: Place, opponent: Place, contender: Contender) -> Bool {
  :playing(earlier) = own else return false
  earlier.player == contender.player and match contender.arrival {
    :drawn => false
    :win => opponent is :playing(_)
    :walkover => opponent is :withdrawn(_)
    :bye => opponent is :bye
  }
}

fn is_sound_at(pages: [Page], match_at: Size) -> Bool {
  follows(place(pages, 2 * match_at), place(pages, 2 * match_at + 1), place(pages, match_at))
}

// Whether a line of the draw has a bye, or the player who's known by that line.
spec fn is_sound_line(pages: [Page], line_count: LineCount, line: Size) -> Bool {
  match place(pages, line_count + line) {
    :open => false
    :bye => true
    :playing(contender) | :withdrawn(contender) =>
      contender.player == line and contender.arrival is :drawn
  }
}

spec fn has_sound_lines(pages: [Page], line_count: LineCount) -> Bool {
  every line in 0..line_count { is_sound_line(pages, line_count, line) }
}

pub spec fn is_sound(pages: [Page], line_count: LineCount) -> Bool {
  has_any_text(pages, line_count)
    and has_sound_lines(pages, line_count)
    and every match_at in 1..line_count { is_sound_at(pages, match_at) }
}

// What a place holds before any match is played, if just the first `count` lines have been filled
// in.
spec fn first_occupant(roster: Roster, count: Size, at: Size) -> Place {
  line = at - roster.line_count
  top = 2 * at - roster.line_count
  if 0 <= line < min(count, roster.line_count) {
    if roster.names[line].is_empty() {
      :bye
    } else {
      :playing(Contender { player: u32(line), arrival: :drawn })
    }
  } else if line < 0 and 0 <= top < count and roster.names[top].is_empty() {
    :playing(Contender { player: u32(top + 1), arrival: :bye })
  } else if line < 0 and 0 <= top < count - 1 and roster.names[top + 1].is_empty() {
    :playing(Contender { player: u32(top), arrival: :bye })
  } else {
    :open
  }
}

// Makes a new draw on pages that have nothing yet. A player who has a bye advances at once.
pub fn create(edit pages: Pages, roster: Roster) {
  claim same_marks(pages, old pages)
  claim every at in 1..2 * roster.line_count {
    place(pages.current, at) == first_occupant(roster, roster.line_count, at)
  }

  claim is_sound(pages.current, roster.line_count) by { new_draw_is_sound(pages.current, roster) }

  roster_pages.write(edit pages, roster)
  for line, name in roster.names {
    invariant every other in 1..2 * roster.line_count {
      place(pages.current, other) == first_occupant(roster, line, other)
    }

    at = roster.line_count + line
    proof filling_a_line(roster, line)
    if name.is_empty() {
      set_place(edit pages, roster.line_count, at, :bye)
      advanced = Contender { player: u32(line ^ 1), arrival: :bye }
      set_place(edit pages, roster.line_count, at / 2, :playing(advanced))
    } else {
      drawn = Contender { player: u32(line), arrival: :drawn }
      set_place(edit pages, roster.line_count, at, :playing(drawn))
    }
  }
}

// Checks all of a stored draw, and returns its roster.
pub fn load(pages: [Page]) -> Roster {
  require not pages.is_empty()
  claim if succeeds { is_sound(pages, result.line_count) }
  claim if succeeds {
    sheet.has_names(pages, result.line_count, result.names, result.names)
  }

  roster = roster_pages.read(pages)
  check_lines(pages, roster)
  check_scores(pages, roster.line_count)
  for match_at in 1..roster.line_count {
    if not is_sound_at(pages, match_at) {
      fail Damaged { problem: "a match doesn't follow from the round before it" }
    }
  }

  roster
}

fn check_lines(pages: [Page], roster: Roster) {
  require first_text_page(roster.line_count) < pages.size
  claim if succeeds { has_sound_lines(pages, roster.line_count) }

  for line, name in roster.names {
    is_right = match place(pages, roster.line_count + line) {
      :open => false
      :bye => name.is_empty()
      :playing(contender) | :withdrawn(contender) =>
        not name.is_empty() and contender.player == line and contender.arrival is :drawn
    }

    if not is_right {
      fail Damaged { problem: "line {line + 1} doesn't match its name" }
    }
  }
}

fn check_scores(pages: [Page], line_count: LineCount) {
  for match_at in 1..line_count {
    contender = place(pages, match_at).contender() else continue
    if contender.text_position == 0 { continue }
    if not (sheet.text_at(pages, line_count, contender.text_position) is some(score)
        and spelling.is_printable(score)) {
      fail Damaged { problem: "a score can't be read" }
    }
  }
}

// Whether a player who's at `from`, and keeps winning, comes to `to`.
pub spec fn leads_to(from: Size, to: Size) -> Bool {
  claim if result { to == from or to <= from / 2 }

  from == to or (from > to and leads_to(from / 2, to))
}

// Whether `joint` is the first place that both of the others lead to.
spec fn paths_join_at(one: Size, other: Size, joint: Size) -> Bool {
  leads_to(one, joint) and leads_to(other, joint) and every at: Size {
    if leads_to(one, at) and leads_to(other, at) { at <= joint }
  }
}

spec fn is_at(pages: [Page], at: Size, player: Player) -> Bool {
  place(pages, at).contender() is some(contender) and contender.player == player
}

// The only match in which two different players can meet.
pub fn meeting_match(line_count: LineCount, first: Player, second: Player) -> Size {
  require first < line_count, second < line_count
  claim never panics
  claim terminates
  claim 1 <= result < line_count
  claim if first != second {
    paths_join_at(line_count + first, line_count + second, result)
  }

  var (one, other) = ((line_count + first) / 2, (line_count + second) / 2)
  while one != other {
    decreases one + other
    invariant 1 <= one < line_count and 1 <= other < line_count
    invariant if first != second {
      every at: Size {
        (leads_to(one, at) and leads_to(other, at))
          == (leads_to(line_count + first, at) and leads_to(line_count + second, at))
      }
    }

    if one > other { one /= 2 } else { other /= 2 }
  }

  one
}

// The furthest place that a player has come to.
pub fn furthest_place(pages: [Page], line_count: LineCount, player: Player) -> Size {
  require player < line_count, first_text_page(line_count) < pages.size
  claim 1 <= result < 2 * line_count
  claim is_at(pages, result, player) or result == line_count + player
  claim if is_sound(pages, line_count) {
    every later in 1..result { not is_at(pages, later, player) }
  } by {
    if is_at(pages, result, player) {
      if result > 1 { goes_no_further(pages, line_count, player, result) }
    } else {
      prove leads_to(line_count + player, result)
      prove every later in 1..result { not is_at(pages, later, player) } by {
        if is_at(pages, later, player) { came_all_the_way(pages, line_count, player, later) }
      }
    }
  }

  var at = line_count + player
  while at > 1 and place(pages, at / 2).contender()?.player == player { at /= 2 }
  at
}

spec fn is_in_match(pages: [Page], match_at: Size, player: Player) -> Bool {
  any at in 2 * match_at..2 * match_at + 2 {
    place(pages, at) is :playing(contender) and contender.player == player
  }
}

// Whether the sheet shows two players in a match that hasn't been decided.
pub spec fn is_ready(pages: [Page], match_at: Size, first: Player, second: Player) -> Bool {
  first != second
    and is_in_match(pages, match_at, first)
    and is_in_match(pages, match_at, second)
    and place(pages, match_at) is :open
}

// Whether the sheet shows a player at this place, with a match still to play.
pub spec fn is_waiting(pages: [Page], at: Size, player: Player) -> Bool {
  place(pages, at).has_playing(player) and place(pages, at / 2) is :open
}

spec fn has_advanced(pages: [Page], match_at: Size, player: Player, arrival: Arrival) -> Bool {
  place(pages, match_at) is :playing(contender)
    and contender.player == player
    and contender.arrival == arrival
}

// Whether the winner of this match has this score, where "" is none.
spec fn has_score(pages: [Page], line_count: LineCount, match_at: Size, score: Str) -> Bool {
  place(pages, match_at) is :playing(contender)
    and is_score(pages, line_count, contender.text_position, score)
}

spec fn is_score(pages: [Page], line_count: LineCount, score_position: u64, score: Str) -> Bool {
  if score.is_empty() {
    score_position == 0
  } else {
    score_position != 0 and has_text(pages, line_count, score_position, score)
  }
}

// Whether every place that was taken is still as it was, apart from the one at `but`.
spec fn keeps_taken_places(
  before: [Page],
  after: [Page],
  line_count: LineCount,
  but: Size?,
) -> Bool {
  every at in 1..2 * line_count {
    at == but or place(before, at) is :open or place(after, at) == place(before, at)
  }
}

// Whether `player` came to this place by a walkover, in a later round than the match at `match_at`.
spec fn has_walked_on(pages: [Page], match_at: Size, at: Size, player: Player) -> Bool {
  leads_to(match_at / 2, at)
    and place(pages, at) == :playing(Contender { player, arrival: :walkover })
}

// Whether every other open match stays open, unless this one's winner has a walkover in it.
spec fn decides_only(
  before: [Page],
  after: [Page],
  line_count: LineCount,
  match_at: Size,
  winner: Player,
) -> Bool {
  every at in 1..2 * line_count {
    if at != match_at and place(before, at) is :open {
      place(after, at) is :open or has_walked_on(after, match_at, at, winner)
    }
  }
}

// Whether `after` is `before` with this result, the walkovers that follow from it, and nothing
// else.
pub spec fn is_result(
  before: [Page],
  after: [Page],
  line_count: LineCount,
  winner: Player,
  loser: Player,
  score: Str,
) -> Bool {
  (any match_at in 1..line_count {
    is_ready(before, match_at, winner, loser)
      and has_advanced(after, match_at, winner, :win)
      and (has_score(after, line_count, match_at, score) or not is_sound(before, line_count))
      and decides_only(before, after, line_count, match_at, winner)
  })
    and keeps_taken_places(before, after, line_count, but: none)
    and keeps_texts(before, after, line_count)
}

// Whether `after` is `before` with the player at `own` withdrawn, the walkovers that follow from
// that, and nothing else.
pub spec fn is_withdrawal(before: [Page], after: [Page], line_count: LineCount, own: Size) -> Bool {
  place(after, own) is :withdrawn(contender)
    and place(before, own) == :playing(contender)
    and keeps_taken_places(before, after, line_count, but: own)
    and same_texts(before, after, line_count)
    and if place(before, opponent_place(own)) is :playing(opponent) {
      place(after, own / 2) == :playing(Contender { player: opponent.player, arrival: :walkover })
        and decides_only(before, after, line_count, own / 2, opponent.player)
    } else {
      every at in 1..2 * line_count { at == own or place(after, at) == place(before, at) }
    }
}

// Whether this winner follows from the round before, and every other match is sound.
spec fn only_awaits(
  pages: [Page],
  line_count: LineCount,
  match_at: Size,
  winner: Contender,
) -> Bool {
  follows(place(pages, 2 * match_at), place(pages, 2 * match_at + 1), :playing(winner))
    and has_any_text(pages, line_count)
    and has_sound_lines(pages, line_count)
    and every other in 1..line_count { other == match_at or is_sound_at(pages, other) }
}

fn opponent_place(at: Size) -> Int {
  if at % 2 == 0 { at + 1 } else { at - 1 }
}

// Puts the winner of an open match in its place. If the next opponent has already withdrawn, the
// winner goes on by a walkover, as often as that happens.
fn advance(edit pages: Pages, line_count: LineCount, match_at: Size, winner: Contender) {
  require 1 <= match_at < line_count, first_text_page(line_count) < pages.current.size
  proved require place(pages.current, match_at) is :open
  spec before = old pages.current
  spec was_due = only_awaits(before, line_count, match_at, winner)
  claim place(pages.current, match_at) == :playing(winner)
  claim keeps_taken_places(before, pages.current, line_count, but: none)
  claim decides_only(before, pages.current, line_count, match_at, winner.player)
  claim same_texts(before, pages.current, line_count) and same_marks(pages, old pages)
  claim if was_due { is_sound(pages.current, line_count) }

  var at = match_at, contender = winner
  loop {
    invariant 1 <= at <= match_at
      and same_texts(before, pages.current, line_count)
      and same_marks(pages, old pages)
    invariant place(pages.current, at) is :open
    invariant if at == match_at {
      contender == winner
    } else {
      place(pages.current, match_at) == :playing(winner)
        and contender == Contender { player: winner.player, arrival: :walkover }
        and leads_to(match_at / 2, at)
    }

    invariant keeps_taken_places(before, pages.current, line_count, but: none)
    invariant if was_due { only_awaits(pages.current, line_count, at, contender) }

    set_place(edit pages, line_count, at, :playing(contender))
    if at == 1 or place(pages.current, at / 2) is not :open { return }
    if place(pages.current, opponent_place(at)) is not :withdrawn(_) { return }
    proof if at != match_at { path_goes_on(match_at / 2, at) }
    at /= 2
    contender = Contender { player: winner.player, arrival: :walkover }
  }
}

// Whether these are the two players of a match, and neither has withdrawn from it.
fn have_met(pages: [Page], match_at: Size, first: Player, second: Player) -> Bool {
  (top, bottom) = (place(pages, 2 * match_at), place(pages, 2 * match_at + 1))
  first != second
    and ((top.has_playing(first) and bottom.has_playing(second))
      or (top.has_playing(second) and bottom.has_playing(first)))
}

// Stores a score, if there is one, and returns the `text_position` of a Contender that has it.
fn add_score(edit pages: Pages, line_count: LineCount, score: Str) -> u64 {
  require first_text_page(line_count) < pages.current.size

  if score.is_empty() { 0 } else { u64(sheet.add_text(edit pages, line_count, score)) }
}

// Enters the result of the match between two players. Returns false if they have none to play.
pub fn record_result(
  edit pages: Pages,
  line_count: LineCount,
  winner: Player,
  loser: Player,
  score: Str,
) -> Bool {
  require winner < line_count, loser < line_count, first_text_page(line_count) < pages.current.size
  spec before = old pages.current
  spec meeting = meeting_match(line_count, winner, loser)
  claim result == is_ready(before, meeting, winner, loser)

  // No fair result is refused, whichever match it's for.
  claim every at in 1..line_count {
    if is_sound(before, line_count) and is_ready(before, at, winner, loser) {
      result and at == meeting
    }
  } by {
    if is_sound(before, line_count) and is_ready(before, at, winner, loser) {
      meet_where_paths_join(before, line_count, winner, loser, at, meeting)
    }
  }

  claim if result {
    has_advanced(pages.current, meeting, winner, :win)
      and is_result(before, pages.current, line_count, winner, loser, score)
  } else {
    pages.current == before
  }

  claim if is_sound(before, line_count) { is_sound(pages.current, line_count) }
  claim same_marks(pages, old pages)

  match_at = meeting_match(line_count, winner, loser)
  if not have_met(pages.current, match_at, winner, loser) { return false }
  if place(pages.current, match_at) is not :open { return false }

  contender = Contender {
    player: winner,
    arrival: :win,
    text_position: add_score(edit pages, line_count, score),
  }

  advance(edit pages, line_count, match_at, contender)
  true
}

// Withdraws a player. The opponent advances now, or else on reaching that match. Returns false if
// the player has no match left to play.
pub fn withdraw(edit pages: Pages, line_count: LineCount, player: Player) -> Bool {
  require player < line_count, first_text_page(line_count) < pages.current.size
  spec before = old pages.current
  spec own = furthest_place(before, line_count, player)
  claim result
    == (own > 1 and place(before, own) is :playing(_) and place(before, own / 2) is :open)

  // Just the players who have a match to play can withdraw, and it's from that match.
  claim if result and is_sound(before, line_count) { is_waiting(before, own, player) }
  claim every at in 2..2 * line_count {
    if is_sound(before, line_count) and is_waiting(before, at, player) { result and at == own }
  } by {
    if is_sound(before, line_count) and is_waiting(before, at, player) {
      goes_no_further(before, line_count, player, at)
      came_all_the_way(before, line_count, player, at)
    }
  }

  claim if result {
    is_withdrawal(before, pages.current, line_count, own)
  } else {
    pages.current == before
  }

  claim if is_sound(before, line_count) { is_sound(pages.current, line_count) }
  claim same_marks(pages, old pages)

  at = furthest_place(pages.current, line_count, player)
  if at == 1 or place(pages.current, at / 2) is not :open { return false }
  :playing(contender) = place(pages.current, at) else return false
  set_place(edit pages, line_count, at, :withdrawn(contender))
  if place(pages.current, opponent_place(at)) is :playing(opponent) {
    advance(edit pages, line_count, at / 2, Contender {
      player: opponent.player,
      arrival: :walkover,
    })
  }

  true
}
