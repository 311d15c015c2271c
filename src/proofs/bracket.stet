// What follows from a draw's being sound.
part of bracket

// There's only one way to the final.
proof fn paths_dont_fork(from: Size, nearer: Size, further: Size) {
  require leads_to(from, nearer), leads_to(from, further), further <= nearer
  decreases from
  claim leads_to(nearer, further)

  if from != nearer { paths_dont_fork(from / 2, nearer, further) }
}

proof fn path_goes_on(from: Size, at: Size) {
  require leads_to(from, at)
  decreases from
  claim leads_to(from, at / 2)

  if from != at { path_goes_on(from / 2, at) }
}

// A player is only ever on the way from their own line to the final, and was still playing at each
// earlier place on it.
proof fn came_all_the_way(pages: [Page], line_count: LineCount, player: Player, at: Size) {
  require is_sound(pages, line_count), 1 <= at < 2 * line_count, is_at(pages, at, player)
  decreases 2 * line_count - at
  claim player < line_count and leads_to(line_count + player, at)
  claim every earlier in at + 1..2 * line_count {
    if leads_to(line_count + player, earlier) { place(pages, earlier).has_playing(player) }
  }

  if at < line_count {
    prove is_sound_at(pages, at)
    from = if place(pages, 2 * at).has_playing(player) { 2 * at } else { 2 * at + 1 }
    came_all_the_way(pages, line_count, player, from)
    path_goes_on(line_count + player, from)
    prove every earlier in at + 1..from { not leads_to(line_count + player, earlier) } by {
      if leads_to(line_count + player, earlier) {
        paths_dont_fork(line_count + player, from, earlier)
      }
    }
  }
}

// A player who has withdrawn, has lost or is still waiting is in no later round.
pub proof fn goes_no_further(pages: [Page], line_count: LineCount, player: Player, at: Size) {
  require is_sound(pages, line_count), 1 <= at < 2 * line_count, is_at(pages, at, player)
  require place(pages, at) is :withdrawn(_) or not is_at(pages, at / 2, player)
  claim every later in 1..at { not is_at(pages, later, player) } by {
    if is_at(pages, later, player) {
      came_all_the_way(pages, line_count, player, at)
      came_all_the_way(pages, line_count, player, later)
      path_goes_on(line_count + player, at)
      paths_dont_fork(line_count + player, at, later)
    }
  }
}

// A player whose opponent has withdrawn has gone on, whichever of them got there first. Nobody gets
// a walkover otherwise, or a win over someone who isn't there.
pub proof fn walkovers_are_fair(pages: [Page], line_count: LineCount, player: Player, at: Size) {
  require is_sound(pages, line_count),
    2 <= at < 2 * line_count,
    place(pages, at).has_playing(player)

  spec opponent = place(pages, opponent_place(at))
  spec outcome = place(pages, at / 2)
  claim if opponent is :withdrawn(_) { is_at(pages, at / 2, player) }
  claim if outcome.contender() is some(contender) {
    (contender.arrival is :walkover) == (opponent is :withdrawn(_))
      and (contender.arrival is :win) == (opponent is :playing(_))
  }
}

// Two players can only face each other where their paths join.
proof fn meet_where_paths_join(
  pages: [Page],
  line_count: LineCount,
  first: Player,
  second: Player,
  match_at: Size,
  joint: Size,
) {
  require is_sound(pages, line_count), 1 <= match_at < line_count
  require first != second, is_in_match(pages, match_at, first), is_in_match(pages, match_at, second)
  require paths_join_at(line_count + first, line_count + second, joint)
  claim match_at == joint

  one = if place(pages, 2 * match_at).has_playing(first) { 2 * match_at } else { 2 * match_at + 1 }
  other = opponent_place(one)
  came_all_the_way(pages, line_count, first, one)
  came_all_the_way(pages, line_count, second, other)
  path_goes_on(line_count + first, one)
  path_goes_on(line_count + second, other)
  if joint > match_at {
    paths_dont_fork(line_count + first, max(one, joint), min(one, joint))
    paths_dont_fork(line_count + second, max(other, joint), min(other, joint))
    if joint > 2 * match_at { paths_dont_fork(joint, 2 * match_at + 1, 2 * match_at) }
  }
}

// Filling in a line changes its own place, and its match's if it's a bye.
proof fn filling_a_line(roster: Roster, line: Size) {
  require line < roster.line_count

  spec own = roster.line_count + line
  claim (line ^ 1) == opponent_place(line) and (line ^ 1) < roster.line_count
  claim every at in 1..2 * roster.line_count {
    first_occupant(roster, line + 1, at)
      == if at == own {
        if roster.names[line].is_empty() {
          :bye
        } else {
          :playing(Contender { player: u32(line), arrival: :drawn })
        }
      } else if at == own / 2 and roster.names[line].is_empty() {
        :playing(Contender { player: u32(opponent_place(line)), arrival: :bye })
      } else {
        first_occupant(roster, line, at)
      }
  }
}

proof fn new_draw_is_sound(pages: [Page], roster: Roster) {
  require has_any_text(pages, roster.line_count)
  require every at in 1..2 * roster.line_count {
    place(pages, at) == first_occupant(roster, roster.line_count, at)
  }

  claim is_sound(pages, roster.line_count)

  line_count = roster.line_count
  prove every at in line_count / 2..line_count { is_sound_at(pages, at) } by {
    pair = at - line_count / 2
    prove not roster.names[2 * pair].is_empty() or not roster.names[2 * pair + 1].is_empty()
  }
}
