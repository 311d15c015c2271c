// The renames of one transaction. A rollback undoes them in the roster, which would otherwise have
// to read every name from the pages again.
import ./roster { Roster, is_free, is_replacement }
import ./sheet { Player }

data Rename { player: Player, former: Text }

// Whether the player can be given their former name again, and that turns `later` into `earlier`.
spec fn Rename.leads_back(self, later: [Text], earlier: [Text]) -> Bool {
  is_replacement(later, earlier, @player, @former)
    and not later[@player].is_empty()
    and not @former.is_empty()
    and is_free(later, @former, but: @player)
}

// `counts` says how many had been made at each of the transaction's marks. `versions` has the
// roster's names before each rename, and then as they are now.
pub type Renames {
  made: List<Rename>,
  pub readonly counts: List<Size>,
  versions: ProofOnly<List<List<Text>>>,
}
  claim @versions.size == @made.size + 1
  claim every at, rename in @made { rename.leads_back(@versions[at + 1], @versions[at]) }
  claim @counts.is_sorted() and every count in @counts { count <= @made.size }

pub spec fn Renames.names_now(self) -> [Text] { @versions[@made.size] }

pub spec fn Renames.names_at(self, depth: Size) -> [Text] {
  if depth < @counts.size { @versions[@counts[depth]] } else { [] }
}

// Whether the first `count` marks stand for the same names in both.
pub spec fn share_names(a: Renames, b: Renames, count: Int) -> Bool {
  every depth in 0..count { a.names_at(depth) == b.names_at(depth) }
}

pub fn Renames.new(names: ProofOnly<List<Text>>) -> Renames {
  claim result.counts.size == 1 and result.names_now() == names and result.names_at(0) == names

  Renames { made: [], counts: [0], versions: proof_only([names]) }
}

pub fn Renames.make(edit self, edit roster: Roster, player: Player, name: Str) {
  require player < roster.line_count, not roster.names[player].is_empty(), not name.is_empty()
  proved require @names_now() == roster.names and is_free(roster.names, name, but: player)
  claim is_replacement(old roster.names, roster.names, player, name)
  claim @names_now() == roster.names
  claim @counts == old @counts and share_names(self, old self, @counts.size)

  rename = Rename { player, former: roster.names[player] }
  roster.rename(player, name)
  @made.push(rename)
  @versions = proof_only(@versions + [roster.names])
}

pub fn Renames.set_savepoint(edit self) {
  claim @names_now() == old @names_now() and @names_at(old @counts.size) == @names_now()
  claim @counts.size == old @counts.size + 1 and share_names(self, old self, old @counts.size)

  @counts.push(@made.size)
}

pub fn Renames.release_after(edit self, depth: Size) {
  require depth < @counts.size
  claim @names_now() == old @names_now()
  claim @counts.size == depth + 1 and share_names(self, old self, depth + 1)

  @counts.truncate(depth + 1)
}

// The newest is undone first, so each former name is free again when its turn comes.
pub fn Renames.roll_back_to(edit self, edit roster: Roster, depth: Size) {
  require depth < @counts.size
  proved require @names_now() == roster.names
  claim roster.names == old @names_at(depth) and @names_now() == roster.names
  claim roster.line_count == old roster.line_count
  claim @counts.size == depth + 1 and share_names(self, old self, depth + 1)

  @release_after(depth)
  while @made.size > @counts[depth] {
    invariant @names_now() == roster.names and roster.line_count == old roster.line_count
    invariant @counts.size == depth + 1 and share_names(self, old self, depth + 1)

    newest = @made.remove(@made.size - 1)
    @versions = proof_only(@versions[..@made.size + 1])
    roster.rename(newest.player, newest.former)
  }
}
