// Describes a sound draw in a referee's words.
import ./bracket { Entry }
import ./pages { Page }
import ./roster { Roster }
import ./sheet { Contender, Place, Player, place }

// A session's answer once its edits are stored. A script can rely on it, since no edit gives it.
pub const committed = "committed"

// What an edit says that it did, whatever the players' names and the scores are.
pub type Report { text: Text }
  claim @text != committed

pub fn Report.into_text(take self) -> Text { take @text }

pub fn nothing_to(verb: Str) -> Report { Report { text: "nothing to {verb}" } }

table round_name(matches_in_round: Size) -> Text {
  1    => "final"
  2    => "semifinals"
  4    => "quarterfinals"
  else => "round of {2 * matches_in_round}"
}

fn round_of(match_at: Size) -> Text { round_name(1 << (match_at.bit_width() - 1)) }

fn label(roster: Roster, occupant: Place) -> Text {
  match occupant {
    :open => "?"
    :bye => "bye"
    :playing(contender) => roster.names[contender.player]
    :withdrawn(contender) => "{roster.names[contender.player]} (withdrawn)"
  }
}

fn describe_match(pages: [Page], roster: Roster, match_at: Size) -> Text {
  (top, bottom) = (place(pages, 2 * match_at), place(pages, 2 * match_at + 1))
  winner =
    place(pages, match_at).contender() else return "{label(roster, top)} v {label(roster, bottom)}"
  name = roster.names[winner.player]
  opponent = label(roster, if top.has_playing(winner.player) { bottom } else { top })
  match winner.arrival {
    :drawn => panic("in a sound draw, nobody is drawn into a later round")
    :bye => "{name} has a bye"
    :walkover => "{name} has a walkover against {opponent}"
    :win => "{name} beat {opponent}{score_suffix(pages, roster, winner)}"
  }
}

fn score_suffix(pages: [Page], roster: Roster, winner: Contender) -> Text {
  if winner.text_position == 0 { return "" }
  score = sheet.text_at(pages, roster.line_count, winner.text_position)
    else panic("scores are checked as a draw is loaded")
  " {score}"
}

// Says how far a player has come, as in "Ann lost in the semifinals".
pub fn describe_player(pages: [Page], roster: Roster, player: Player) -> Text {
  name = roster.names[player]
  at = bracket.furthest_place(pages, roster.line_count, player)
  if at == 1 { return "{name} is the champion" }
  round = round_of(at / 2)
  if place(pages, at) is :withdrawn(_) { return "{name} withdrew in the {round}" }
  if place(pages, at / 2) is :open {
    "{name} is in the {round}"
  } else {
    "{name} lost in the {round}"
  }
}

// Describes a match that an edit has touched, the walkovers that followed from it, and where that
// leaves its winner.
pub fn describe_outcome(pages: [Page], roster: Roster, match_at: Size) -> Report {
  var text = describe_match(pages, roster, match_at), at = match_at / 2
  winner = place(pages, match_at).contender() else return Report { text }
  while at >= 1 and place(pages, at).has_playing(winner.player) {
    text.add("\n{describe_match(pages, roster, at)}")
    at /= 2
  }

  Report { text: "{text}\n{describe_player(pages, roster, winner.player)}" }
}

pub fn describe_rename(former: Str, name: Str) -> Report {
  Report { text: "{former} is now {name}" }
}

// Names an entry without its score, as in "Bo beat Ed in the final".
pub fn describe_entry(pages: [Page], roster: Roster, entry: Entry) -> Text {
  match entry {
    :withdrawal(at) => "{name_at(pages, roster, at)} withdrew in the {round_of(at / 2)}"
    :result(at) => {
      winner = name_at(pages, roster, at)
      (top, bottom) = (name_at(pages, roster, 2 * at), name_at(pages, roster, 2 * at + 1))
      "{winner} beat {if winner == top { bottom } else { top }} in the {round_of(at)}"
    }
  }
}

fn name_at(pages: [Page], roster: Roster, at: Size) -> Text {
  contender = place(pages, at).contender() else panic("results and withdrawals have players")
  roster.names[contender.player]
}

// All that `show` says which a correction of one match can change: the lines of that match and of
// those on its way to the final, by their numbers, and the champion.
pub type Excerpt { lines: List<(Size, Text)>, champion: Place }

pub fn excerpt(pages: [Page], roster: Roster, match_at: Size) -> Excerpt {
  var lines = List<(Size, Text)>(), at = match_at
  while at >= 1 {
    lines.push((at, describe_match(pages, roster, at)))
    at /= 2
  }

  Excerpt { lines, champion: place(pages, 1) }
}

// Lists what has changed since an excerpt was taken, earliest round first.
pub fn describe_changes(pages: [Page], roster: Roster, earlier: Excerpt) -> Report {
  var changes = List<Text>()
  for (match_at, was) in earlier.lines {
    now = describe_match(pages, roster, match_at)
    if now != was { changes.push("{round_of(match_at)}: {was} -> {now}") }
  }

  champion = place(pages, 1)
  if champion.contender()?.player != earlier.champion.contender()?.player {
    changes.push("champion: {label(roster, earlier.champion)} -> {label(roster, champion)}")
  }

  Report { text: changes.join("\n") }
}

// Lists every match, a round at a time, from the top of the draw to the bottom.
pub fn describe_draw(pages: [Page], roster: Roster) -> Text {
  var text = "", matches_in_round = roster.line_count / 2
  while matches_in_round > 0 {
    text.add("{round_name(matches_in_round)}:\n")
    for match_at in matches_in_round..2 * matches_in_round {
      text.add("  {describe_match(pages, roster, match_at)}\n")
    }

    matches_in_round /= 2
  }

  text + "champion: {label(roster, place(pages, 1))}"
}
