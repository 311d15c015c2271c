// The renames of one transaction. A rollback undoes them in the roster, which would otherwise have
// to read every name from the pages again.
import ./roster { Roster }
import ./sheet { Player }

data Rename { player: Player, former: Text }

// `counts` says how many had been made at each of the transaction's marks.
pub type Renames { made: List<Rename>, counts: List<Size> }

pub fn Renames.new() -> Renames { Renames { made: [], counts: [0] } }

pub fn Renames.make(edit self, edit roster: Roster, player: Player, name: Str) {
  @made.push(Rename { player, former: roster.names[player] })
  roster.rename(player, name)
}

pub fn Renames.set_savepoint(edit self) { @counts.push(@made.size) }

pub fn Renames.release_after(edit self, depth: Size) { @counts.truncate(depth + 1) }

// The newest is undone first, so each former name is free again when its turn comes.
pub fn Renames.roll_back_to(edit self, edit roster: Roster, depth: Size) {
  @release_after(depth)
  while @made.size > @counts[depth] {
    newest = @made.remove(@made.size - 1)
    roster.rename(newest.player, newest.former)
  }
}
