// A draw in its folder: the rules and the store put together.
import io
import ./bracket {
  has_played, has_result, is_built_on, is_correction, is_erasure, is_ready, is_reinstatement,
  is_result, is_sound, is_waiting, is_withdrawal, player_at, withdrawn_at,
}
import ./pages { Page, same_marks }
import ./player_list
import ./renames { Renames }
import ./roster { Roster, is_free, is_replacement }
import ./seal { same_contents }
import ./sheet { LineCount, Player, has_names, is_renaming, keeps_names }
import ./spelling
import ./store { Store, starts_from_file }
import ./wording { Report }

// The referee asked for something that can't be done, and nothing has changed.
pub data Refused { reason: Text }

pub data NoDraw {}

// A draw that's open for editing, in a transaction. `loaded` is the names that it was opened with.
pub type Draw {
  pub readonly roster: Roster,
  pub readonly store: Store,
  renames: Renames,
  loaded: ProofOnly<List<Text>>,
}
  claim starts_from_file(@store)
  // No edit or rollback can leave a draw that isn't sound, so none is committed.
  claim is_sound(@store.pages.current, @roster.line_count)
  claim every mark in @store.pages.marks { is_sound(mark.snapshot, @roster.line_count) }
  // The names that are printed and matched are those in the pages, after any rollback too.
  claim has_names(@store.pages.current, @roster.line_count, @roster.names, @loaded)
  claim @renames.names_now() == @roster.names and @renames.counts.size == @store.pages.marks.size
  claim every depth, mark in @store.pages.marks {
    has_names(mark.snapshot, @roster.line_count, @renames.names_at(depth), @loaded)
  }
  // The other methods edit matches. They leave the names and the savepoints alone, and change no
  // page if they're refused.
  claim every method except [rename, set_savepoint, release_after, roll_back_to, commit] {
    identical(@roster, old @roster)
      and keeps_names(old @store.pages.current, @store.pages.current, @roster.line_count)
      and same_marks(@store.pages, old @store.pages)
      and (succeeds or @store.pages.current == old @store.pages.current)
  }

pub fn create(folder: Path, roster: Roster) {
  // It never replaces a draw.
  claim before Store.commit(made) {
    made.stored.is_empty() and is_sound(made.pages.current, roster.line_count)
  }

  store.create(folder)
  var opened = Store.open(folder)

  // A store has no pages if the run that made it didn't get as far as its commit.
  if not opened.pages.current.is_empty() { fail Refused { reason: "there's a draw there already" } }
  bracket.create(edit opened.pages, roster)
  opened.commit()
}

pub fn describe_committed(folder: Path) -> Text {
  claim before wording.describe_draw(pages, roster) {
    is_sound(pages, roster.line_count)
      and last store.read_committed returned found
      and found == pages
  }

  pages = store.read_committed(folder) catch io.Error { reason: :missing, .. } { fail NoDraw {} }
  if pages.is_empty() { fail NoDraw {} }
  wording.describe_draw(pages, bracket.load(pages))
}

pub fn Draw.open(folder: Path) -> Draw {
  opened = Store.open(folder) catch io.Error { reason: :missing, .. } { fail NoDraw {} }
  if opened.pages.current.is_empty() { fail NoDraw {} }
  roster = bracket.load(opened.pages.current)
  spec names = roster.names
  Draw { roster, store: opened, renames: Renames(proof_only(names)), loaded: proof_only(names) }
}

fn Draw.player(self, name: Str) -> Player {
  if @roster.find(name) is some(player) { return player }
  names = @roster.lookalikes(name).map(player => @roster.names[player])
  if names.is_empty() {
    fail Refused { reason: "nobody in the draw is named {name}" }
  }

  fail Refused { reason: "that could be several players: {names.join(", ")}" }
}

fn Draw.standing(self, player: Player) -> Text {
  wording.describe_player(@store.pages.current, @roster, player)
}

fn check_printable(score: Str) {
  if not spelling.is_printable(score) {
    fail Refused { reason: "the score has a control character" }
  }
}

// Enters a result, and says what came of it.
pub fn Draw.enter_result(edit self, winner_name: Str, loser_name: Str, score: Str) -> Report {
  spec before = old @store.pages.current
  claim if succeeds {
    @roster.find(winner_name) is some(winner)
      and @roster.find(loser_name) is some(loser)
      and is_result(before, @store.pages.current, @roster.line_count, winner, loser, score)
  }

  // No fair result is refused.
  claim if @roster.find(winner_name) is some(winner) and @roster.find(loser_name) is some(loser) {
    every at in 1..@roster.line_count {
      if is_ready(before, at, winner, loser) and spelling.is_printable(score) { succeeds }
    }
  }

  (winner, loser) = (@player(winner_name), @player(loser_name))
  if winner == loser {
    fail Refused { reason: "a match takes two different players" }
  }

  check_printable(score)
  if not bracket.record_result(edit @store.pages, @roster.line_count, winner, loser, score) {
    fail Refused {
      reason: "they have no match to play: {@standing(winner)}, and {@standing(loser)}",
    }
  }

  match_at = bracket.meeting_match(@roster.line_count, winner, loser)
  wording.describe_outcome(@store.pages.current, @roster, match_at)
}

// Withdraws a player, and says what came of it.
pub fn Draw.withdraw(edit self, name: Str) -> Report {
  spec before = old @store.pages.current
  claim if succeeds {
    @roster.find(name) is some(player)
      and any at in 2..2 * @roster.line_count { is_waiting(before, at, player) }
  }

  claim if @roster.find(name) is some(player) {
    every at in 2..2 * @roster.line_count {
      if is_waiting(before, at, player) {
        succeeds and is_withdrawal(before, @store.pages.current, @roster.line_count, at)
      }
    }
  }

  player = @player(name)
  if not bracket.withdraw(edit @store.pages, @roster.line_count, player) {
    fail Refused { reason: "there's no match to withdraw from: {@standing(player)}" }
  }

  at = bracket.furthest_place(@store.pages.current, @roster.line_count, player)
  wording.describe_outcome(@store.pages.current, @roster, at / 2)
}

fn Draw.match_played(self, first: Player, second: Player) -> Size {
  bracket.find_result(@store.pages.current, @roster.line_count, first, second)
    else fail Refused { reason: "there's no result between them" }
}

fn Draw.check_nothing_rests_on(self, match_at: Size) {
  require 1 <= match_at < @roster.line_count
  claim fails == is_built_on(@store.pages.current, match_at)

  entries = bracket.entries_resting_on(@store.pages.current, @roster.line_count, match_at)
  if entries.is_empty() { return }
  listed = entries.map(entry => wording.describe_entry(@store.pages.current, @roster, entry))
  fail Refused { reason: "first take back: {listed.join("; ")}" }
}

// Replaces the result between two players, and says which matches that changed.
pub fn Draw.correct(edit self, winner_name: Str, loser_name: Str, score: Str) -> Report {
  spec before = old @store.pages.current
  claim if succeeds {
    @roster.find(winner_name) is some(winner)
      and @roster.find(loser_name) is some(loser)
      and any at in 1..@roster.line_count { has_played(before, at, winner, loser) }
  }

  claim if @roster.find(winner_name) is some(winner) and @roster.find(loser_name) is some(loser) {
    every at in 1..@roster.line_count {
      if has_played(before, at, winner, loser) {
        succeeds
            == (spelling.is_printable(score)
              and (player_at(before, at) == winner or not is_built_on(before, at)))
          and (fails
            or is_correction(before, @store.pages.current, @roster.line_count, at, winner, score))
          and (not has_result(before, @roster.line_count, at, winner, score)
            or identical(@store.pages, old @store.pages))
      }
    }
  }

  (winner, loser) = (@player(winner_name), @player(loser_name))
  check_printable(score)
  match_at = @match_played(winner, loser)
  earlier = wording.excerpt(@store.pages.current, @roster, match_at)
  if sheet.place(@store.pages.current, match_at).contender()?.player != winner {
    @check_nothing_rests_on(match_at)
    bracket.overturn(edit @store.pages, @roster.line_count, winner, loser, score)
  } else if not bracket.rescore(edit @store.pages, @roster.line_count, match_at, score) {
    return wording.nothing_to("correct")
  }

  wording.describe_changes(@store.pages.current, @roster, earlier)
}

// Takes back the result between two players, and says which matches that changed.
pub fn Draw.erase(edit self, first_name: Str, second_name: Str) -> Report {
  spec before = old @store.pages.current
  claim if succeeds {
    @roster.find(first_name) is some(first)
      and @roster.find(second_name) is some(second)
      and any at in 1..@roster.line_count { has_played(before, at, first, second) }
  }

  claim if @roster.find(first_name) is some(first) and @roster.find(second_name) is some(second) {
    every at in 1..@roster.line_count {
      if has_played(before, at, first, second) {
        fails == is_built_on(before, at)
          and (fails or is_erasure(before, @store.pages.current, @roster.line_count, at))
      }
    }
  }

  match_at = @match_played(@player(first_name), @player(second_name))
  @check_nothing_rests_on(match_at)
  earlier = wording.excerpt(@store.pages.current, @roster, match_at)
  bracket.erase(edit @store.pages, @roster.line_count, match_at)
  wording.describe_changes(@store.pages.current, @roster, earlier)
}

// Takes back a player's withdrawal, and says which matches that changed.
pub fn Draw.reinstate(edit self, name: Str) -> Report {
  spec before = old @store.pages.current
  claim if succeeds {
    @roster.find(name) is some(player)
      and any at in 2..2 * @roster.line_count { withdrawn_at(before, at) == player }
  }

  claim if @roster.find(name) is some(player) {
    every at in 2..2 * @roster.line_count {
      if withdrawn_at(before, at) == player {
        fails == is_built_on(before, at / 2)
          and (fails or is_reinstatement(before, @store.pages.current, @roster.line_count, at))
      }
    }
  }

  player = @player(name)
  own = bracket.find_withdrawal(@store.pages.current, @roster.line_count, player)
    else fail Refused { reason: "{@roster.names[player]} hasn't withdrawn" }
  @check_nothing_rests_on(own / 2)
  earlier = wording.excerpt(@store.pages.current, @roster, own / 2)
  bracket.reinstate(edit @store.pages, @roster.line_count, own)
  wording.describe_changes(@store.pages.current, @roster, earlier)
}

// Gives a player the name that's typed, which is read as a line of the list is.
pub fn Draw.rename(edit self, player_name: Str, typed: Str) -> Report {
  spec before = old @store.pages.current
  spec names = old @roster.names
  spec wanted = player_list.trim_line(typed)
  claim same_marks(@store.pages, old @store.pages)
  claim if fails {
    @store.pages.current == before and identical(@roster, old @roster)
  }

  claim if succeeds { (old @roster).find(player_name) is not none }
  claim if (old @roster).find(player_name) is some(player) {
    if wanted == names[player] {
      succeeds and identical(self, old self)
    } else {
      succeeds
          == (not wanted.is_empty()
            and spelling.is_printable(wanted)
            and not player_list.is_bye(wanted)
            and is_free(names, wanted, but: player))
        and (fails
          or (is_replacement(names, @roster.names, player, wanted)
            and is_renaming(before, @store.pages.current, @roster.line_count, player, wanted)))
    }
  }

  // Nobody is left without a name that reaches them, and no bye comes or goes.
  claim every line, name in @roster.names {
    if @roster.find(name) returns found { name.is_empty() or found == u32(line) }
  }

  claim every line, name in @roster.names { name.is_empty() == names[line].is_empty() }

  player = @player(player_name)
  (former, name) = (@roster.names[player], player_list.trim_line(typed))
  if name == former { return wording.nothing_to("rename") }
  if name.is_empty() { fail Refused { reason: "the new name is empty" } }
  if not spelling.is_printable(name) {
    fail Refused { reason: "the new name has a control character" }
  }

  if player_list.is_bye(name) { fail Refused { reason: "nobody can be named bye" } }
  if @roster.is_taken(name, but: player) {
    fail Refused { reason: "{name} is in the draw already" }
  }

  sheet.set_name(edit @store.pages, @roster.line_count, player, name)
  @renames.make(edit @roster, player, name)
  wording.describe_rename(former, name)
}

pub fn Draw.set_savepoint(edit self, name: Str) {
  @store.pages.set_savepoint(name)
  @renames.set_savepoint()
}

pub fn Draw.release_after(edit self, depth: Size) {
  require depth < @store.pages.marks.size

  @store.pages.release_after(depth)
  @renames.release_after(depth)
}

pub fn Draw.roll_back_to(edit self, depth: Size) -> List<Size> {
  require depth < @store.pages.marks.size

  @renames.roll_back_to(edit @roster, depth)
  @store.pages.roll_back_to(depth)
}

proof fn seal_changes_nothing_else(
  pages: [Page],
  line_count: LineCount,
  names: [Text],
  listed: [Text],
) {
  require is_sound(pages, line_count), has_names(pages, line_count, names, listed)
  claim every sealed: List<Page> {
    if same_contents(sealed, pages) {
      is_sound(sealed, line_count) and has_names(sealed, line_count, names, listed)
    }
  } by {
    if same_contents(sealed, pages) {
      prove every at in 0..2 * line_count { sheet.place(sealed, at) == sheet.place(pages, at) }
    }
  }
}

pub fn Draw.commit(edit self) {
  claim if succeeds {
    Store.commit returned _ and same_contents(@store.stored, old @store.pages.current)
  }

  // Even a commit that fails forgets the savepoints.
  @release_after(0)
  proof seal_changes_nothing_else(@store.pages.current, @roster.line_count, @roster.names, @loaded)
  @store.commit()
  @renames = Renames(proof_only(@roster.names))
}
