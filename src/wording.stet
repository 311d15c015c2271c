// Describes a sound draw in a referee's words.
import ./bracket
import ./pages { Page }
import ./roster { Roster }
import ./sheet { Entry, Place, Player, place }

table round_name(matches_in_round: Size) -> Text {
  1    => "final"
  2    => "semifinals"
  4    => "quarterfinals"
  else => "round of {2 * matches_in_round}"
}

fn label(roster: Roster, occupant: Place) -> Text {
  match occupant {
    :open => "?"
    :bye => "bye"
    :playing(entry) => roster.names[entry.player]
    :withdrawn(entry) => "{roster.names[entry.player]} (withdrawn)"
  }
}

fn describe_match(pages: [Page], roster: Roster, match_at: Size) -> Text {
  (top, bottom) = (place(pages, 2 * match_at), place(pages, 2 * match_at + 1))
  winner =
    place(pages, match_at).entry() else return "{label(roster, top)} v {label(roster, bottom)}"
  name = roster.names[winner.player]
  opponent = label(roster, if top.has_playing(winner.player) { bottom } else { top })
  match winner.arrival {
    :drawn => panic("in a sound draw, nobody is drawn into a later round")
    :bye => "{name} has a bye"
    :walkover => "{name} has a walkover against {opponent}"
    :win => "{name} beat {opponent}{score_suffix(pages, roster, winner)}"
  }
}

fn score_suffix(pages: [Page], roster: Roster, winner: Entry) -> Text {
  if winner.score_at == 0 { return "" }
  score = sheet.text_at(pages, roster.line_count, winner.score_at)
    else panic("scores are checked as a draw is loaded")
  " {score}"
}

// Says how far a player has come, as in "Ann lost in the semifinals".
pub fn describe_player(pages: [Page], roster: Roster, player: Player) -> Text {
  name = roster.names[player]
  at = bracket.furthest_place(pages, roster.line_count, player)
  if at == 1 { return "{name} is the champion" }
  round = round_name(1 << ((at / 2).bit_width() - 1))
  if place(pages, at) is :withdrawn(_) { return "{name} withdrew in the {round}" }
  if place(pages, at / 2) is :open {
    "{name} is in the {round}"
  } else {
    "{name} lost in the {round}"
  }
}

// Describes a match that an edit has touched, the walkovers that followed from it, and where that
// leaves its winner.
pub fn describe_outcome(pages: [Page], roster: Roster, match_at: Size) -> Text {
  var text = describe_match(pages, roster, match_at), at = match_at / 2
  winner = place(pages, match_at).entry() else return text
  while at >= 1 and place(pages, at).has_playing(winner.player) {
    text.add("\n{describe_match(pages, roster, at)}")
    at /= 2
  }

  "{text}\n{describe_player(pages, roster, winner.player)}"
}

// Lists every match, a round at a time, from the top of the draw to the bottom.
pub fn describe_draw(pages: [Page], roster: Roster) -> Text {
  var text = "", matches_in_round = roster.line_count / 2
  while matches_in_round > 0 {
    text.add("{round_name(matches_in_round)}:\n")
    for match_at in matches_in_round..2 * matches_in_round {
      text.add("  {describe_match(pages, roster, match_at)}\n")
    }

    matches_in_round /= 2
  }

  text + "champion: {label(roster, place(pages, 1))}"
}
