// Compares whole sessions with a model that's written from SPEC.md, and calls none of the code. It
// keeps only who beat whom and who withdrew, and works out the bracket from those each time.
import random
import system { FakeDisk }
import ./draw as draws
import ./roster

with Fs, Disk, FileInfo, FileControl = FakeDisk.new()

// `scores` is by winner and loser, and `withdrawals` has the round in which each player withdrew.
data Facts { scores: Map<(Text, Text), Text> = Map(), withdrawals: Map<Text, Int> = Map() }

// A player who isn't known yet is "?".
data Fixture { round: Int, top: Text, bottom: Text, winner: Text, shown: Text }

fn Facts.label(self, name: Str, round: Int) -> Text {
  if @withdrawals.get(name) == round { "{name} (withdrawn)" } else { name }
}

// Says how `one` got past `other`, if they did.
fn Facts.victory(self, one: Text, other: Text, round: Int) -> Text? {
  if one == "?" { return none }
  if other == "bye" { return "{one} has a bye" }
  if @withdrawals.get(other) == round { return "{one} has a walkover against {other} (withdrawn)" }
  "{one} beat {other} {try @scores.get((one, other))}"
}

fn Facts.fixtures(self, lines: [Text]) -> List<Fixture> {
  var fixtures = List<Fixture>(), players = copy lines, round = 0
  while players.size > 1 {
    var winners = List<Text>()
    for pair in players.chunks(2) {
      (top, bottom) = (pair[0], pair[1])
      var winner = "?", shown = "{@label(top, round)} v {@label(bottom, round)}"
      if @victory(top, bottom, round) is some(text) { (winner, shown) = (top, text) }
      if @victory(bottom, top, round) is some(text) { (winner, shown) = (bottom, text) }
      fixtures.push(Fixture { round, top, bottom, winner, shown })
      winners.push(winner)
    }

    (players, round) = (winners, round + 1)
  }

  fixtures
}

data Model {
  lines: List<Text>,
  now: Facts = Facts {},
  committed: Facts = Facts {},
  marks: List<(Text, Facts)> = [],
}

fn Model.undecided(self) -> List<Fixture> {
  @now.fixtures(@lines).filter(fixture => fixture.winner == "?")
}

// Returns whether the command is accepted.
fn Model.run(edit self, words: [Text]) -> Bool {
  match words {
    ["result", winner, loser, score] => {
      are_opponents = @undecided()
        .any(fixture => [fixture.top, fixture.bottom].sorted() == [winner, loser].sorted())
      if not are_opponents or winner == "?" or loser == "?" { return false }
      @now.scores[(winner, loser)] = score
    }
    ["withdraw", player] => {
      if player == "?" or @now.withdrawals.has(player) { return false }
      fixture = @undecided().first_where(each => each.top == player or each.bottom == player)
        else return false
      @now.withdrawals[player] = fixture.round
    }
    ["savepoint", name] => @marks.push((name, @now))
    ["rollback", "to", name] => {
      depth = @marks.find_last_where(mark => mark.0 == name) else return false
      @marks.truncate(depth + 1)
      @now = @marks[depth].1
    }
    ["release", name] => {
      depth = @marks.find_last_where(mark => mark.0 == name) else return false
      @marks.truncate(depth)
    }
    ["rollback"] => (@now, @marks) = (@committed, [])
    ["commit"] => (@committed, @marks) = (@now, [])
    else => panic("the test makes no other command")
  }

  true
}

fn expect_shows(shown: Str, facts: Facts, lines: [Text]) {
  fixtures = facts.fixtures(lines)
  rows = shown.lines().filter(row => not row.ends_with(":"))
  expect rows.join("\n")
    == fixtures.map(fixture => "  {fixture.shown}\n").join("")
      + "champion: {fixtures[fixtures.size - 1].winner}"
}

fn pick(edit rng: random.Rng, choices: [Text]) -> Text { choices[rng.below(choices.size)] }

// Most edits name the players of an undecided match, so that draws get played to the end.
fn next_command(edit rng: random.Rng, model: Model) -> List<Text> {
  var names = copy model.lines
  if rng.below(4) > 0 and rng.choice(model.undecided()) is some(fixture) {
    names = [fixture.top, fixture.bottom]
  }

  rng.shuffle(edit names)
  mark = pick(edit rng, ["a", "b", "c"])
  match rng.below(20) {
    // Some scores are long enough to add a page to the file.
    0..=7 => ["result", names[0], names[1], pick(edit rng, ["6-4", "7-5", "6".repeat(3000)])]
    8..=11 => ["withdraw", names[0]]
    12..=14 => ["savepoint", mark]
    15..=16 => ["rollback", "to", mark]
    17 => ["release", mark]
    18 => ["rollback"]
    else => ["commit"]
  }
}

fn play(seed: u64, line_count: Int, command_count: Int) {
  var rng = random.new(seed)
  var lines = List.filled_by(line_count, line => "P{line}")
  for top in 0..line_count by 2 {
    if line_count > 2 and rng.below(4) == 0 { lines[top + rng.below(2)] = "bye" }
  }

  draws.create("cup", roster.parse(lines.join("\n")))
  var draw = Draw.open("cup"), model = Model { lines }
  for _ in 0..command_count {
    words = next_command(edit rng, model)
    is_accepted = {
      _ = run_line(edit draw, words.join(" "))
      true
    } catch Refused(_) {
      false
    }

    expect is_accepted == model.run(words)
    :say(shown) = run_line(edit draw, "show") else panic("show prints the draw")
    expect_shows(shown, model.now, lines)
    if words == ["commit"] {
      expect_shows(draws.describe_committed("cup"), model.committed, lines)
    }
  }

  expect_shows(draws.describe_committed("cup"), model.committed, lines)
}

type Rounds = Int where 1 <= it <= 4

test "sessions on small draws agree with the model" (seed: u64, rounds: Rounds) {
  play(seed, 1 << rounds, 60)
}

test "a long session on a draw whose places fill several pages agrees with the model" {
  play(each(1, 2), 256, 1000)
}

// These are the characters that mean something to a shell, and a few that don't.
table Symbol   | text: Str {
  digit        | "6"
  accented     | "é"
  space        | " "
  tab          | "\t"
  no_break     | "\u{a0}"
  single_quote | "'"
  double_quote | "\""
  backslash    | "\\"
  dollar       | "$"
  hash         | "#"
  control      | "\r"
}

fn spell(symbols: [Symbol]) -> Text { symbols.map(symbol => symbol.text).join("") }

// The score that the rest of a line stands for, or none if it's to be refused.
fn expected_score(rest: [Symbol]) -> Text? {
  first = rest.find_where(symbol => symbol is not :space | :tab) else return ""
  last = rest.find_last_where(symbol => symbol is not :space | :tab) else first
  var kept = List<Symbol>()
  if rest[first] is :single_quote | :double_quote
      and rest[last] == rest[first]
      and rest.count(symbol => symbol == rest[first]) == 2
      and first < last {
    kept.extend(rest[first + 1..last])
  } else {
    for at in first..=last {
      if rest[at] is not :space | :tab {
        kept.push(rest[at])
      } else if rest[at - 1] is not :space | :tab {
        kept.push(:space)
      }
    }
  }

  if kept.has(:tab) or kept.has(:control) { none } else { spell(kept) }
}

// Each is a way to type the name O'Neil "Red" Jr.
table Quoting | word: Str {
  double      | `"O'Neil \"Red\" Jr"`
  single      | `'O'\''Neil "Red" Jr'`
  backslashes | `O\'Neil\ \"Red\"\ Jr`
  dollar      | `$'O\'Neil "Red" Jr'`
}

test "whatever follows the names is stored as typed, but for spacing and one pair of quotes" (
  quoting: Quoting,
  ends: [Symbol?; 2],
  middle: List<Symbol>,
) {
  name = `O'Neil "Red" Jr`
  draws.create("cup", roster.parse("Ann\n{name}"))
  var draw = Draw.open("cup")

  // Both ends are often the same, so that many scores are enclosed.
  opening = ends[..1].filter_map(end => end)
  rest = opening + middle + (if ends[1] is some(closing) { [closing] } else { opening })
  line = " result\tAnn  {quoting.word} {spell(rest)}"
  score = expected_score(rest) else {
    expect run_line(edit draw, line) fails Refused { reason: "the score has a control character" }
    return
  }

  _ = run_line(edit draw, line)
  _ = run_line(edit draw, "commit")
  suffix = if score.is_empty() { "" } else { " {score}" }
  expect draws.describe_committed("cup") == "final:\n  Ann beat {name}{suffix}\nchampion: Ann"
}
