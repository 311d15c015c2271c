// Who is on each line of the draw. The lines are fixed when it's made, but a name can be replaced.
import unicode
import ./sheet { LineCount, Player }
import ./spelling { is_plain, is_printable, plain_key }

// `names` has a name for each line, which is empty for a bye.
pub type Roster {
  pub readonly line_count: LineCount,
  pub readonly names: List<Text>,
  players: Map<Text, Player>,
  typographic: Map<Text, List<Player>>,
}
  claim @names.size == @line_count and @line_count % 2 == 0
  // `players` has each line that isn't a bye, by the key of its name.
  claim every key, player in @players {
    player < @line_count
      and not @names[player].is_empty()
      and unicode.name_key(@names[player]) == key
  }
  claim every line, name in @names {
    name.is_empty() or @players.get(unicode.name_key(name)) == u32(line)
  }
  // `typographic` has the players whose key isn't plain, by its plain key. A key that's plain
  // already is found in `players`, so a load spends no time on indexing it twice.
  claim is_typographic_index(@typographic, @names, @line_count)
  // A bye never meets a bye.
  claim every pair in 0..@line_count / 2 {
    not @names[2 * pair].is_empty() or not @names[2 * pair + 1].is_empty()
  }

pub data InvalidRoster { problem: Text }

// Whether the index has just those of the first `count` lines that it should, each list in order.
spec fn is_typographic_index(index: Map<Text, List<Player>>, names: [Text], count: Int) -> Bool {
  opaque

  (every plain, players in index {
    every at, player in players {
      player < count <= names.size
        and (at == 0 or players[at - 1] < player)
        and not names[player].is_empty()
        and not is_plain(unicode.name_key(names[player]))
        and plain_key(unicode.name_key(names[player])) == plain
    }
  })
    and every line, name in names {
      line >= count
        or name.is_empty()
        or is_plain(unicode.name_key(name))
        or (index.get(plain_key(unicode.name_key(name))) is some(players)
          and players.has(u32(line)))
    }
}

// `number_of` says what a refusal should call each line of the draw.
pub fn Roster.of(take names: List<Text>, number_of: fn(Size) -> Int) -> Roster {
  claim if succeeds {
    result.line_count == old names.size and result.names == old names
  }

  if names.size < 2 {
    fail InvalidRoster { problem: "a draw needs at least two players" }
  }

  if not names.size.is_power_of_two() {
    fail InvalidRoster {
      problem: "a draw has 2, 4, 8, 16 … lines, not {names.size}: fill it with lines that say bye",
    }
  }

  line_count = LineCount.of(names.size) else fail InvalidRoster { problem: "too many lines" }
  var players = Map<Text, Player>(), typographic = Map<Text, List<Player>>()
  for line, name in names {
    invariant is_typographic_index(typographic, names, line)
    invariant every pair in 0..line / 2 {
      not names[2 * pair].is_empty() or not names[2 * pair + 1].is_empty()
    }

    if name.is_empty() {
      if names[line ^ 1].is_empty() {
        fail InvalidRoster {
          problem: "lines {number_of(line)} and {number_of(line + 1)} put a bye against a bye",
        }
      }

      continue
    }

    if not is_printable(name) {
      fail InvalidRoster { problem: "line {number_of(line)} has a control character" }
    }

    key = unicode.name_key(name)
    if players.has(key) {
      fail InvalidRoster { problem: "{name} is in the draw twice" }
    }

    if not is_plain(key) {
      typographic.get_or_insert(plain_key(key), []).push(u32(line))
    }

    players[key] = u32(line)
  }

  Roster { line_count, names, players, typographic }
}

// Whether this is the player's name, whatever its case, and however its accents were typed.
pub spec fn Roster.is_named(self, player: Player, name: Str) -> Bool {
  @names.get(player) is some(own)
    and not own.is_empty()
    and unicode.name_key(own) == unicode.name_key(name)
}

// The same, but whatever its kinds of apostrophe, hyphen and space, and its unseen characters.
spec fn Roster.is_like(self, player: Player, name: Str) -> Bool {
  @names.get(player) is some(own)
    and not own.is_empty()
    and plain_key(unicode.name_key(own)) == plain_key(unicode.name_key(name))
}

spec fn Roster.is_only_one_like(self, player: Player, name: Str) -> Bool {
  @is_like(player, name) and every other: Player { other == player or not @is_like(other, name) }
}

// Finds the player who has this name, or else the only one who has a name like it.
pub fn Roster.find(self, name: Str) -> Player? {
  claim every player: Player {
    (result == player) == (@is_named(player, name) or @is_only_one_like(player, name))
  }

  if @players.get(unicode.name_key(name)) is some(player) { return player }
  [only] = @lookalikes(name) else return none
  only
}

// Lists the players who have a name like this one, in the order of the draw.
pub fn Roster.lookalikes(self, name: Str) -> List<Player> {
  claim every player: Player { result.has(player) == @is_like(player, name) }
  claim every at in 1..result.size { result[at - 1] < result[at] }

  plain = plain_key(unicode.name_key(name))
  var found = List<Player>()
  if @typographic.get(plain) is some(players) { found.extend(players) }
  if is_plain(plain) and @players.get(plain) is some(player) {
    found.insert(found.partition_point(other => other < player), player)
  }

  found
}

// Whether no line but this player's has the name, whatever its case and its accents.
pub spec fn is_free(names: [Text], name: Str, but: Player) -> Bool {
  every line, own in names {
    line == but
      or own.is_empty()
      // Only a proof's texts can be longer than this.
      or (own.size <= Size.max_items() and unicode.name_key(own) != unicode.name_key(name))
  }
}

// Whether `after` is `before` with this name for this player.
pub spec fn is_replacement(before: [Text], after: [Text], player: Player, name: Str) -> Bool {
  player < before.size
    and after.size == before.size
    and after[player] == name
    and every line in 0..before.size { line == player or after[line] == before[line] }
}

// Whether a player other than this one has the name. One who only has a name like it doesn't count.
pub fn Roster.is_taken(self, name: Str, but: Player) -> Bool {
  claim result == not is_free(@names, name, but)

  @players.get(unicode.name_key(name)) is some(holder) and holder != but
}

pub fn Roster.rename(edit self, player: Player, name: Str) {
  require player < @line_count, not @names[player].is_empty(), not name.is_empty()
  proved require is_free(@names, name, but: player)
  claim is_replacement(old @names, @names, player, name)

  @players.swap_remove(unicode.name_key(@names[player]))
  clear_name(edit @typographic, edit @names, player)
  fill_name(edit @typographic, edit @names, player, name)
  @players[unicode.name_key(name)] = player
}

// Takes a player's name off its line, and out of the typographic index.
fn clear_name(edit index: Map<Text, List<Player>>, edit names: List<Text>, player: Player) {
  require player < names.size
  proved require is_typographic_index(index, names, names.size)
  claim is_replacement(old names, names, player, "")
  claim is_typographic_index(index, names, names.size)

  if edit index.get(plain_key(unicode.name_key(names[player]))) is some(alike) {
    remove_player(edit alike, player)
  }

  names[player] = ""
}

fn fill_name(
  edit index: Map<Text, List<Player>>,
  edit names: List<Text>,
  player: Player,
  name: Str,
) {
  require player < names.size, names[player].is_empty(), not name.is_empty()
  proved require is_typographic_index(index, names, names.size)
  claim is_replacement(old names, names, player, name)
  claim is_typographic_index(index, names, names.size)

  key = unicode.name_key(name)
  if not is_plain(key) {
    insert_player(edit index.get_or_insert(plain_key(key), []), player)
  }

  names[player] = name
}

spec fn is_in_order(players: [Player]) -> Bool {
  every at in 1..players.size { players[at - 1] < players[at] }
}

fn remove_player(edit players: List<Player>, player: Player) {
  proved require is_in_order(players)
  claim is_in_order(players)
  claim every other: Player {
    players.has(other) == (other != player and (old players).has(other))
  }

  players.retain(other => other != player)
}

fn insert_player(edit players: List<Player>, player: Player) {
  proved require is_in_order(players) and not players.has(player)
  claim is_in_order(players)
  claim every other: Player {
    players.has(other) == (other == player or (old players).has(other))
  }

  players.insert(players.partition_point(other => other < player), player)
}
