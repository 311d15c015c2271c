// Who is on each line of the draw. The lines are fixed when it's made, but a name can be replaced.
import unicode
import ./lookalike_index { LookalikeIndex, insert_player }
import ./sheet { LineCount, Player }
import ./spelling { is_plain, is_printable, plain_key }

// `names` has a name for each line, which is empty for a bye.
pub type Roster {
  pub readonly line_count: LineCount,
  pub readonly names: List<Text>,
  players: Map<Text, Player>,
  index: LookalikeIndex,
}
  claim @names.size == @line_count and @line_count % 2 == 0
  // `players` has each line that isn't a bye, by the key of its name.
  claim every key, player in @players {
    player < @line_count
      and not @names[player].is_empty()
      and unicode.name_key(@names[player]) == key
  }
  claim every line, name in @names {
    name.is_empty() or @players.get(unicode.name_key(name)) == u32(line)
  }
  claim @index.covers(@names, @line_count)
  // A bye never meets a bye.
  claim every pair in 0..@line_count / 2 {
    not @names[2 * pair].is_empty() or not @names[2 * pair + 1].is_empty()
  }

pub data InvalidRoster { problem: Text }

// `number_of` says what a refusal should call each line of the draw.
pub fn Roster.of(take names: List<Text>, number_of: fn(Size) -> Int) -> Roster {
  claim if succeeds {
    result.line_count == old names.size and result.names == old names
  }

  if names.size < 2 {
    fail InvalidRoster { problem: "a draw needs at least two players" }
  }

  if not names.size.is_power_of_two() {
    fail InvalidRoster {
      problem: "a draw has 2, 4, 8, 16 … lines, not {names.size}: fill it with lines that say bye",
    }
  }

  line_count = LineCount.of(names.size) else fail InvalidRoster { problem: "too many lines" }
  var players = Map<Text, Player>(), index = LookalikeIndex()
  for line, name in names {
    invariant index.covers(names, line)
    invariant every pair in 0..line / 2 {
      not names[2 * pair].is_empty() or not names[2 * pair + 1].is_empty()
    }

    if name.is_empty() {
      if names[line ^ 1].is_empty() {
        fail InvalidRoster {
          problem: "lines {number_of(line)} and {number_of(line + 1)} put a bye against a bye",
        }
      }

      continue
    }

    if not is_printable(name) {
      fail InvalidRoster { problem: "line {number_of(line)} has a control character" }
    }

    key = unicode.name_key(name)
    if players.has(key) {
      fail InvalidRoster { problem: "{name} is in the draw twice" }
    }

    index.add(key, u32(line))
    players[key] = u32(line)
  }

  Roster { line_count, names, players, index }
}

// Whether this is the player's name, whatever its case, and however its accents were typed.
pub spec fn Roster.is_named(self, player: Player, name: Str) -> Bool {
  @names.get(player) is some(own)
    and not own.is_empty()
    and unicode.name_key(own) == unicode.name_key(name)
}

// The same, but whatever its kinds of apostrophe, hyphen and space, and its unseen characters.
spec fn Roster.is_like(self, player: Player, name: Str) -> Bool {
  @names.get(player) is some(own)
    and not own.is_empty()
    and plain_key(unicode.name_key(own)) == plain_key(unicode.name_key(name))
}

spec fn Roster.is_only_one_like(self, player: Player, name: Str) -> Bool {
  @is_like(player, name) and every other: Player { other == player or not @is_like(other, name) }
}

// Finds the player who has this name, or else the only one who has a name like it.
pub fn Roster.find(self, name: Str) -> Player? {
  claim every player: Player {
    (result == player) == (@is_named(player, name) or @is_only_one_like(player, name))
  }

  if @players.get(unicode.name_key(name)) is some(player) { return player }
  [only] = @lookalikes(name) else return none
  only
}

// Lists the players who have a name like this one, in the order of the draw.
pub fn Roster.lookalikes(self, name: Str) -> List<Player> {
  claim every player: Player { result.has(player) == @is_like(player, name) }
  claim every at in 1..result.size { result[at - 1] < result[at] }

  plain = plain_key(unicode.name_key(name))
  var found = @index.find(plain)

  // The index leaves out a player whose own key is plain.
  if is_plain(plain) and @players.get(plain) is some(player) { insert_player(edit found, player) }

  found
}

// Whether no line but this player's has the name, whatever its case and its accents.
pub spec fn is_free(names: [Text], name: Str, but: Player) -> Bool {
  every line, own in names {
    line == but
      or own.is_empty()
      // Only a proof's texts can be longer than this.
      or (own.size <= Size.max_items() and unicode.name_key(own) != unicode.name_key(name))
  }
}

// Whether `after` is `before` with this name for this player.
pub spec fn is_replacement(before: [Text], after: [Text], player: Player, name: Str) -> Bool {
  player < before.size
    and after.size == before.size
    and after[player] == name
    and every line in 0..before.size { line == player or after[line] == before[line] }
}

// Whether a player other than this one has the name. One who only has a name like it doesn't count.
pub fn Roster.is_taken(self, name: Str, but: Player) -> Bool {
  claim result == not is_free(@names, name, but)

  @players.get(unicode.name_key(name)) is some(holder) and holder != but
}

pub fn Roster.rename(edit self, player: Player, name: Str) {
  require player < @line_count, not @names[player].is_empty(), not name.is_empty()
  proved require is_free(@names, name, but: player)
  claim is_replacement(old @names, @names, player, name)

  (former_key, key) = (unicode.name_key(@names[player]), unicode.name_key(name))
  @players.swap_remove(former_key)
  @index.remove(former_key, player)
  @names[player] = name
  @index.add(key, player)
  @players[key] = player
}
