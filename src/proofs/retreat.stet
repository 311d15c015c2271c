// Why a match's winner can leave the later rounds, and no entry is lost.
part of bracket

// Whether the match and all those on its way to the final are open, and the rest is as it was.
spec fn is_retreat(before: [Page], after: [Page], line_count: LineCount, match_at: Size) -> Bool {
  every at in 1..2 * line_count {
    place(after, at) == if leads_to(match_at, at) { :open } else { place(before, at) }
  }
}

// Whether nobody has played or withdrawn on the way from this place to the final.
spec fn is_way_clear(pages: [Page], line_count: LineCount, from: Size) -> Bool {
  if from <= 1 or from >= line_count or pages.size <= first_text_page(line_count) { return true }
  place(pages, from) is :open
    or (not has_entry_from(pages, from) and is_way_clear(pages, line_count, from / 2))
}

proof fn next_on_the_way(from: Size, at: Size) {
  require leads_to(from, at)
  claim leads_to(from, at / 2)
  claim every between in at / 2 + 1..at { not leads_to(from, between) }
}

// No match is decided while one that leads to it is open.
proof fn open_from_there_on(pages: [Page], line_count: LineCount, from: Size, at: Size) {
  require is_sound(pages, line_count), 1 <= at < line_count
  require leads_to(from, at), place(pages, at) is :open
  decreases at
  claim every later in 1..=at {
    if leads_to(from, later) { place(pages, later) is :open }
  }

  if at > 1 {
    next_on_the_way(from, at)
    open_from_there_on(pages, line_count, from, at / 2)
  }
}

// The first entry on a match's way to the final is always its winner's.
proof fn built_on_along_the_way(pages: [Page], line_count: LineCount, match_at: Size) {
  require is_sound(pages, line_count), 1 <= match_at < line_count
  decreases match_at
  claim is_built_on(pages, match_at) == not is_way_clear(pages, line_count, match_at)

  if match_at > 1 and player_at(pages, match_at) is some(winner) {
    if has_entry_from(pages, match_at) {
      prove is_at(pages, match_at, winner)
    } else {
      prove is_sound_at(pages, match_at / 2)
      prove is_sound_at(pages, opponent_place(match_at)) or opponent_place(match_at) >= line_count
      built_on_along_the_way(pages, line_count, match_at / 2)
      if place(pages, match_at / 2) is :open {
        goes_no_further(pages, line_count, winner, match_at)
      } else {
        prove is_at(pages, match_at / 2, winner)
        came_all_the_way(pages, line_count, winner, match_at)
        next_on_the_way(line_count + winner, match_at)
        prove every at in match_at / 2 + 1..match_at { not is_at(pages, at, winner) } by {
          if is_at(pages, at, winner) { came_all_the_way(pages, line_count, winner, at) }
        }
      }
    }
  }
}

proof fn clear_all_the_way(pages: [Page], line_count: LineCount, from: Size, at: Size) {
  require is_sound(pages, line_count), 2 <= at <= from < line_count
  require is_way_clear(pages, line_count, from), leads_to(from, at)
  decreases from
  claim not has_entry_from(pages, at)

  if place(pages, from) is :open {
    open_from_there_on(pages, line_count, from, from)
  } else if from != at {
    clear_all_the_way(pages, line_count, from / 2, at)
  }
}

// A place on the way, other than the first, is reached from one that's on it too.
proof fn comes_from_the_way(from: Size, at: Size) {
  require leads_to(from, at), from != at
  decreases from
  claim leads_to(from, 2 * at) or leads_to(from, 2 * at + 1)

  if from / 2 != at { comes_from_the_way(from / 2, at) }
}

proof fn retreat_stays_sound(before: [Page], after: [Page], line_count: LineCount, match_at: Size) {
  require is_sound(before, line_count), 1 <= match_at < line_count, line_count % 2 == 0
  require same_texts(before, after, line_count), is_retreat(before, after, line_count, match_at)
  claim has_any_text(after, line_count) and has_sound_lines(after, line_count)
  claim every at in 1..line_count { at == match_at or is_sound_at(after, at) } by {
    if at != match_at and leads_to(match_at, at) {
      comes_from_the_way(match_at, at)
    } else if at != match_at {
      // A match that's off the way isn't fed by a place on it, from either side.
      if leads_to(match_at, 2 * at) { path_goes_on(match_at, 2 * at) }
      if leads_to(match_at, 2 * at + 1) { path_goes_on(match_at, 2 * at + 1) }
    }
  }
}

proof fn retreat_keeps_entries(
  before: [Page],
  after: [Page],
  line_count: LineCount,
  match_at: Size,
) {
  require is_sound(before, line_count), 1 <= match_at < line_count
  require same_texts(before, after, line_count), is_retreat(before, after, line_count, match_at)
  require not is_built_on(before, match_at)
  claim keeps_entries(before, after, line_count, but: :result(match_at))

  built_on_along_the_way(before, line_count, match_at)
  prove every at in 2..line_count {
    not leads_to(match_at, at) or not has_entry_from(before, at)
  } by {
    if leads_to(match_at, at) { clear_all_the_way(before, line_count, match_at, at) }
  }

  prove every at in 1..line_count { at == match_at or keeps_result(before, after, at) } by {
    if at != match_at and leads_to(match_at, at) { comes_from_the_way(match_at, at) }

    // Neither player of a later result came along the way.
    prove not leads_to(match_at, 2 * at) or not has_entry_from(before, 2 * at)
    prove not leads_to(match_at, 2 * at + 1) or not has_entry_from(before, 2 * at + 1)
  }
}

proof fn result_keeps_entries(
  before: [Page],
  after: [Page],
  line_count: LineCount,
  match_at: Size,
  winner: Player,
) {
  require is_sound(before, line_count), is_sound(after, line_count), 1 <= match_at < line_count
  require keeps_taken_places(before, after, line_count, but: none)
  require decides_only(before, after, line_count, match_at, winner)
  require place(before, match_at) is :open, place(after, match_at) is :playing(_)
  claim keeps_entries(before, after, line_count, but: :result(match_at))

  prove every at in line_count..2 * line_count { place(before, at) is not :open }

  prove every at in 1..line_count { at == match_at or keeps_result(before, after, at) } by {
    prove is_sound_at(before, at)
  }
}

// Sound draws that have the same lines, results and withdrawals have the same players in the same
// places, for the same reasons. So it can't matter how the entries came to be made.
pub proof fn entries_decide_the_draw(one: [Page], other: [Page], line_count: LineCount, at: Size) {
  require is_sound(one, line_count), is_sound(other, line_count), 1 <= at < 2 * line_count
  require keeps_entries(one, other, line_count, but: none)
  decreases 2 * line_count - at
  claim player_at(one, at) == player_at(other, at)
  claim place(one, at).contender()?.arrival == place(other, at).contender()?.arrival
  claim (place(one, at) is :bye) == (place(other, at) is :bye)

  if at < line_count {
    entries_decide_the_draw(one, other, line_count, 2 * at)
    entries_decide_the_draw(one, other, line_count, 2 * at + 1)
    prove is_sound_at(one, at) and is_sound_at(other, at) and keeps_result(one, other, at)
    prove withdrawn_at(one, 2 * at) == withdrawn_at(other, 2 * at)
    prove withdrawn_at(one, 2 * at + 1) == withdrawn_at(other, 2 * at + 1)
  }
}
