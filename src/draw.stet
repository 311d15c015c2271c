// A draw in its folder: the rules and the store put together.
import io
import ./bracket
import ./roster as rosters { Roster }
import ./sheet { Player }
import ./store { Store, starts_from_file }
import ./wording

// The referee asked for something that can't be done, and nothing has changed.
pub data Refused { reason: Text }

pub data NoDraw {}

// A draw that's open for editing, in a transaction.
pub type Draw { pub readonly roster: Roster, pub readonly store: Store }
  claim starts_from_file(@store)

pub fn create(folder: Path, roster: Roster) {
  store.create(folder)
  var opened = Store.open(folder)

  // A store has no pages if the run that made it didn't get as far as its commit.
  if not opened.pages.current.is_empty() { fail Refused { reason: "there's a draw there already" } }
  bracket.create(edit opened.pages, roster)
  opened.commit()
}

pub fn describe_committed(folder: Path) -> Text {
  pages = store.read_committed(folder) catch io.Error { reason: :missing, .. } { fail NoDraw {} }
  if pages.is_empty() { fail NoDraw {} }
  wording.describe_draw(pages, bracket.load(pages))
}

pub fn Draw.open(folder: Path) -> Draw {
  opened = Store.open(folder) catch io.Error { reason: :missing, .. } { fail NoDraw {} }
  if opened.pages.current.is_empty() { fail NoDraw {} }
  Draw { roster: bracket.load(opened.pages.current), store: opened }
}

fn Draw.player(self, name: Str) -> Player {
  @roster.find(name) else fail Refused { reason: "nobody in the draw is named {name}" }
}

fn Draw.standing(self, player: Player) -> Text {
  wording.describe_player(@store.pages.current, @roster, player)
}

// Enters a result, and says what came of it.
pub fn Draw.enter_result(edit self, winner_name: Str, loser_name: Str, score: Str) -> Text {
  claim if fails { @store.pages.current == old @store.pages.current }

  (winner, loser) = (@player(winner_name), @player(loser_name))
  if winner == loser {
    fail Refused { reason: "a match takes two different players" }
  }

  if not rosters.is_printable(score) {
    fail Refused { reason: "the score has a control character" }
  }

  if not bracket.record_result(edit @store.pages, @roster.line_count, winner, loser, score) {
    fail Refused {
      reason: "they have no match to play: {@standing(winner)}, and {@standing(loser)}",
    }
  }

  match_at = bracket.meeting_match(@roster.line_count, winner, loser)
  wording.describe_outcome(@store.pages.current, @roster, match_at)
}

// Withdraws a player, and says what came of it.
pub fn Draw.withdraw(edit self, name: Str) -> Text {
  claim if fails { @store.pages.current == old @store.pages.current }

  player = @player(name)
  if not bracket.withdraw(edit @store.pages, @roster.line_count, player) {
    fail Refused { reason: "there's no match to withdraw from: {@standing(player)}" }
  }

  at = bracket.furthest_place(@store.pages.current, @roster.line_count, player)
  wording.describe_outcome(@store.pages.current, @roster, at / 2)
}

pub fn Draw.set_savepoint(edit self, name: Str) { @store.pages.set_savepoint(name) }

pub fn Draw.release_after(edit self, depth: Size) {
  require depth < @store.pages.marks.size

  @store.pages.release_after(depth)
}

pub fn Draw.roll_back_to(edit self, depth: Size) -> List<Size> {
  require depth < @store.pages.marks.size

  @store.pages.roll_back_to(depth)
}

pub fn Draw.commit(edit self) {
  claim if succeeds {
    Store.commit returned _ and @store.stored == old @store.pages.current
  }

  @store.commit()
}
