// Finds players by the plain keys of their names. It leaves out a key that's plain already, which
// the roster can find by itself, so that a load spends no time on indexing most names twice.
import unicode
import ./sheet { Player }
import ./spelling { is_plain, plain_key }

pub type LookalikeIndex { players: Map<Text, List<Player>> }
  claim every _, alike in @players { is_in_order(alike) }

pub spec fn LookalikeIndex.has(self, plain: Str, player: Player) -> Bool {
  @players.get(plain) is some(alike) and alike.has(player)
}

// Whether a name that has this key belongs under this plain key.
spec fn belongs_under(key: Str, plain: Str) -> Bool {
  not is_plain(key) and plain_key(key) == plain
}

// Whether the index has just those of the first `count` lines that it should.
pub spec fn LookalikeIndex.covers(self, names: [Text], count: Int) -> Bool {
  every plain: Text {
    every player: Player {
      @has(plain, player)
        == (player < count
          and names.get(player) is some(name)
          and not name.is_empty()
          and belongs_under(unicode.name_key(name), plain))
    }
  }
}

pub fn LookalikeIndex.new() -> LookalikeIndex { LookalikeIndex { players: Map() } }

// Lists the players who have this plain key, in the order of the draw.
pub fn LookalikeIndex.find(self, plain: Str) -> List<Player> {
  claim is_in_order(result)
  claim every player: Player { result.has(player) == @has(plain, player) }

  @players.get(plain) else []
}

// This is inline, since a load calls it for every name, and it has nothing to do for most.
pub inline fn LookalikeIndex.add(edit self, key: Str, player: Player) {
  proved require every plain: Text { not @has(plain, player) }
  claim every plain: Text {
    every other: Player {
      @has(plain, other)
        == ((old self).has(plain, other) or (other == player and belongs_under(key, plain)))
    }
  }

  if not is_plain(key) {
    insert_player(edit @players.get_or_insert(plain_key(key), []), player)
  }
}

pub fn LookalikeIndex.remove(edit self, key: Str, player: Player) {
  claim every plain: Text {
    every other: Player {
      @has(plain, other)
        == ((old self).has(plain, other) and not (other == player and plain_key(key) == plain))
    }
  }

  if edit @players.get(plain_key(key)) is some(alike) { remove_player(edit alike, player) }
}

pub spec fn is_in_order(players: [Player]) -> Bool {
  every at in 1..players.size { players[at - 1] < players[at] }
}

fn remove_player(edit players: List<Player>, player: Player) {
  proved require is_in_order(players)
  claim is_in_order(players)
  claim every other: Player {
    players.has(other) == (other != player and (old players).has(other))
  }

  players.retain(other => other != player)
}

pub fn insert_player(edit players: List<Player>, player: Player) {
  proved require is_in_order(players) and not players.has(player)
  claim is_in_order(players)
  claim every other: Player {
    players.has(other) == (other == player or (old players).has(other))
  }

  players.insert(players.partition_point(other => other < player), player)
}
