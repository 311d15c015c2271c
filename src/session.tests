// Compares whole sessions with a model that's written from SPEC.md and the tickets, and calls none
// of the code. It keeps only who beat whom and who withdrew, and works out the bracket from those
// each time.
import random
import system { FakeDisk }
import ./draw as draws
import ./player_list

with Fs, Disk, FileInfo, FileControl = FakeDisk.new()

// `scores` is by winner and loser, and `withdrawals` has the round in which each player withdrew.
// Both go by the names that players have now, which `new_names` has by those in the list.
data Facts {
  scores: Map<(Text, Text), Text> = Map(),
  withdrawals: Map<Text, Int> = Map(),
  new_names: Map<Text, Text> = Map(),
}

fn Facts.names(self, lines: [Text]) -> List<Text> {
  lines.map(listed => @new_names.get(listed) else listed)
}

// A player who isn't known yet is "?".
data Fixture { round: Int, top: Text, bottom: Text, winner: Text, shown: Text }

fn Facts.label(self, name: Str, round: Int) -> Text {
  if @withdrawals.get(name) == round { "{name} (withdrawn)" } else { name }
}

// Says how `one` got past `other`, if they did.
fn Facts.victory(self, one: Text, other: Text, round: Int) -> Text? {
  if one == "?" { return none }
  if other == "bye" { return "{one} has a bye" }
  if @withdrawals.get(other) == round { return "{one} has a walkover against {other} (withdrawn)" }
  score = try @scores.get((one, other))
  if score.is_empty() { "{one} beat {other}" } else { "{one} beat {other} {score}" }
}

fn Facts.fixtures(self, lines: [Text]) -> List<Fixture> {
  var fixtures = List<Fixture>(), players = @names(lines), round = 0
  while players.size > 1 {
    var winners = List<Text>()
    for pair in players.chunks(2) {
      (top, bottom) = (pair[0], pair[1])
      var winner = "?", shown = "{@label(top, round)} v {@label(bottom, round)}"
      if @victory(top, bottom, round) is some(text) { (winner, shown) = (top, text) }
      if @victory(bottom, top, round) is some(text) { (winner, shown) = (bottom, text) }
      fixtures.push(Fixture { round, top, bottom, winner, shown })
      winners.push(winner)
    }

    (players, round) = (winners, round + 1)
  }

  fixtures
}

data Model {
  lines: List<Text>,
  now: Facts = Facts {},
  committed: Facts = Facts {},
  marks: List<(Text, Facts)> = [],
}

fn Model.undecided(self) -> List<Fixture> {
  @now.fixtures(@lines).filter(fixture => fixture.winner == "?")
}

// Returns whether the command is accepted.
fn Model.run(edit self, words: [Text]) -> Bool {
  match words {
    ["result", winner, loser, score] => {
      are_opponents = @undecided()
        .any(fixture => [fixture.top, fixture.bottom].sorted() == [winner, loser].sorted())
      if not are_opponents or winner == "?" or loser == "?" { return false }
      @now.scores[(winner, loser)] = score
    }
    ["withdraw", player] => {
      if player == "?" or @now.withdrawals.has(player) { return false }
      fixture = @undecided().first_where(each => each.top == player or each.bottom == player)
        else return false
      @now.withdrawals[player] = fixture.round
    }
    ["savepoint", name] => @marks.push((name, @now))
    ["rollback", "to", name] => {
      depth = @marks.find_last_where(mark => mark.0 == name) else return false
      @marks.truncate(depth + 1)
      @now = @marks[depth].1
    }
    ["release", name] => {
      depth = @marks.find_last_where(mark => mark.0 == name) else return false
      @marks.truncate(depth)
    }
    ["rollback"] => (@now, @marks) = (@committed, [])
    ["commit"] => (@committed, @marks) = (@now, [])
    else => panic("the test makes no other command")
  }

  true
}

// A result, or a withdrawal if there's no loser.
data Record { round: Int, player: Text, loser: Text? }

fn Facts.records(self, lines: [Text]) -> List<Record> {
  var records = List<Record>()
  for fixture in @fixtures(lines) {
    round = fixture.round
    for (player, other) in [(fixture.top, fixture.bottom), (fixture.bottom, fixture.top)] {
      if @scores.has((player, other)) { records.push(Record { round, player, loser: other }) }
      if @withdrawals.get(player) == round { records.push(Record { round, player, loser: none }) }
    }
  }

  // No correction may strand an entry in a match that its players are no longer in.
  expect records.size == @scores.size + @withdrawals.size
  records
}

// What the winner of a record's match later did, and all that rests on that, latest round first.
fn Model.resting_on(self, record: Record) -> List<Record> {
  (fixtures, records) = (@now.fixtures(@lines), @now.records(@lines))
  var resting = List<Record>(), bases: List<Record> = [record]
  while bases.pop() is some(base) {
    fixture = fixtures.first_where(
      each => each.round == base.round and [each.top, each.bottom].has(base.player)
    ) else panic("a record is in a match")
    for later in records {
      is_winners = later.player == fixture.winner or later.loser == fixture.winner
      if later.round > base.round and is_winners and not resting.has(later) {
        resting.push(later)
        bases.push(later)
      }
    }
  }

  resting.sorted_by(later => -later.round)
}

fn Model.round_name(self, round: Int) -> Text {
  match @lines.size >> round {
    2 => "final"
    4 => "semifinals"
    8 => "quarterfinals"
    else => "round of {@lines.size >> round}"
  }
}

fn Model.refuse_if_built_on(self, record: Record) {
  listed = @resting_on(record).map(later => {
    deed = if later.loser is some(loser) { "beat {loser}" } else { "withdrew" }
    "{later.player} {deed} in the {@round_name(later.round)}"
  })

  if not listed.is_empty() {
    fail Refused { reason: "first take back: {listed.join("; ")}" }
  }
}

// Forgets the result between two players.
fn Model.erase(edit self, one: Text, other: Text) {
  record = @now.records(@lines).first_where(
    each => each.loser is some(loser) and [each.player, loser].sorted() == [one, other].sorted()
  ) else fail Refused { reason: "there's no result between them" }
  @refuse_if_built_on(record)
  @now.scores.retain((pair, _) => pair != (one, other) and pair != (other, one))
}

fn Model.reinstate(edit self, player: Text) {
  round = @now.withdrawals.get(player) else fail Refused { reason: "{player} hasn't withdrawn" }
  @refuse_if_built_on(Record { round, player, loser: none })
  _ = @now.withdrawals.swap_remove(player)
}

// Makes a correction, and returns what it should print, by comparing every match of the draw.
fn Model.put_right(edit self, words: [Text]) -> Text {
  earlier = @now.fixtures(@lines)
  match words {
    ["correct", winner, loser, score] => {
      if @now.scores.get((winner, loser)) == score { return "nothing to correct" }
      if not @now.scores.has((winner, loser)) { @erase(winner, loser) }
      @now.scores[(winner, loser)] = score
    }
    ["erase", one, other] => @erase(one, other)
    ["reinstate", player] => @reinstate(player)
    else => panic("the test makes no other correction")
  }

  var changes = List<Text>()
  for at, fixture in @now.fixtures(@lines) {
    was = earlier[at]
    if fixture.shown != was.shown {
      changes.push("{@round_name(fixture.round)}: {was.shown} -> {fixture.shown}")
    }

    if at == earlier.size - 1 and fixture.winner != was.winner {
      changes.push("champion: {was.winner} -> {fixture.winner}")
    }
  }

  changes.join("\n")
}

// Returns what it should print. No two names in these tests differ just in their case.
fn Model.rename(edit self, former: Text, name: Text) -> Text {
  names = @now.names(@lines)
  line = names.find_where(each => each == former and each != "bye")
    else fail Refused { reason: "nobody in the draw is named {former}" }
  if name == former { return "nothing to rename" }
  if name == "bye" { fail Refused { reason: "nobody can be named bye" } }
  if names.has(name) { fail Refused { reason: "{name} is in the draw already" } }

  var renamed = Facts { new_names: @now.new_names }
  renamed.new_names[@lines[line]] = name
  for (winner, loser), score in @now.scores {
    pair = [winner, loser].map(each => if each == former { name } else { each })
    renamed.scores[(pair[0], pair[1])] = score
  }

  for player, round in @now.withdrawals {
    renamed.withdrawals[if player == former { name } else { player }] = round
  }

  @now = renamed
  "{former} is now {name}"
}

fn expect_shows(shown: Str, facts: Facts, lines: [Text]) {
  fixtures = facts.fixtures(lines)
  rows = shown.lines().filter(row => not row.ends_with(":"))
  expect rows.join("\n")
    == fixtures.map(fixture => "  {fixture.shown}\n").join("")
      + "champion: {fixtures[fixtures.size - 1].winner}"
}

fn run_line(edit draw: Draw, line: Str) -> Reply {
  carry_out(edit draw, Line.split(line).request())
}

fn expect_session_shows(edit draw: Draw, model: Model) {
  :say(shown) = run_line(edit draw, "show") else panic("show prints the draw")
  expect_shows(shown, model.now, model.lines)
}

fn pick(edit rng: random.Rng, choices: [Text]) -> Text { choices[rng.below(choices.size)] }

// Most edits name the players of an undecided match, so that draws get played to the end.
fn next_command(edit rng: random.Rng, model: Model) -> List<Text> {
  var names = model.now.names(model.lines)
  if rng.below(4) > 0 and rng.choice(model.undecided()) is some(fixture) {
    names = [fixture.top, fixture.bottom]
  }

  rng.shuffle(edit names)
  mark = pick(edit rng, ["a", "b", "c"])
  match rng.below(20) {
    // Some scores are long enough to add a page to the file.
    0..=7 => ["result", names[0], names[1], pick(edit rng, ["6-4", "7-5", "6".repeat(3000)])]
    8..=11 => ["withdraw", names[0]]
    12..=14 => ["savepoint", mark]
    15..=16 => ["rollback", "to", mark]
    17 => ["release", mark]
    18 => ["rollback"]
    else => ["commit"]
  }
}

fn taking_back(record: Record) -> List<Text> {
  if record.loser is some(loser) {
    ["erase", record.player, loser]
  } else {
    ["reinstate", record.player]
  }
}

// Most corrections name the players of an entry.
fn next_correction(edit rng: random.Rng, model: Model) -> List<Text> {
  players = model.now.names(model.lines).filter(name => name != "bye")
  var record = Record { round: 0, player: pick(edit rng, players), loser: none }
  if rng.below(3) > 0 { record.loser = pick(edit rng, players) }
  if rng.below(4) > 0 and rng.choice(model.now.records(model.lines)) is some(entered) {
    record = entered
  }

  var words = taking_back(record)
  rng.shuffle(edit words[1..])
  if words is ["erase", one, other] and rng.below(3) > 0 {
    return ["correct", one, other, pick(edit rng, ["", "6-4", "7-5", "6".repeat(3000)])]
  }

  words
}

// Compares all that a correction prints, or why it's refused. Returns whether it was accepted.
fn check_correction(edit draw: Draw, edit model: Model, words: [Text]) -> Bool {
  expected = model.put_right(words) catch Refused(refused) {
    expect run_line(edit draw, words.join(" ")) fails Refused { reason: refused.reason }
    return false
  }

  expect run_line(edit draw, words.join(" ")) == :say(expected)
  true
}

// There are few names to choose from, so many are taken, or were until lately.
fn check_rename(edit draw: Draw, edit model: Model, edit rng: random.Rng) {
  choices = model.lines + ["Ann", "Bo", "bye", "L".repeat(3000)]
  former = pick(edit rng, if rng.below(4) > 0 { model.now.names(model.lines) } else { choices })
  name = if rng.below(3) > 0 { pick(edit rng, choices) } else { "N{rng.below(1000)}" }
  expected = model.rename(former, name) catch Refused(refused) {
    expect run_line(edit draw, "rename {former} {name}") fails Refused { reason: refused.reason }
    return
  }

  expect run_line(edit draw, "rename {former} {name}") == :say(expected)
}

// Makes a draw in the folder "cup", with some byes, and returns its lines.
fn create_draw(edit rng: random.Rng, line_count: Int) -> List<Text> {
  var lines = List.filled_by(line_count, line => "P{line}")
  for top in 0..line_count by 2 {
    if line_count > 2 and rng.below(4) == 0 { lines[top + rng.below(2)] = "bye" }
  }

  draws.create("cup", player_list.parse(lines.join("\n")))
  lines
}

fn play(
  seed: u64,
  line_count: Int,
  command_count: Int,
  has_corrections: Bool,
  has_renames: Bool = false,
) {
  var rng = random.new(seed)
  lines = create_draw(edit rng, line_count)
  var draw = Draw.open("cup"), model = Model { lines }
  for _ in 0..command_count {
    if has_corrections and rng.below(3) == 0 {
      _ = check_correction(edit draw, edit model, next_correction(edit rng, model))
      expect_session_shows(edit draw, model)
    }

    if has_renames and rng.below(2) == 0 {
      check_rename(edit draw, edit model, edit rng)
      expect_session_shows(edit draw, model)
    }

    words = next_command(edit rng, model)
    is_accepted = {
      _ = run_line(edit draw, words.join(" "))
      true
    } catch Refused(_) {
      false
    }

    expect is_accepted == model.run(words)
    expect_session_shows(edit draw, model)
    if words == ["commit"] {
      expect_shows(draws.describe_committed("cup"), model.committed, lines)
    }
  }

  expect_shows(draws.describe_committed("cup"), model.committed, lines)
}

type Rounds = Int where 1 <= it <= 4

test "sessions on small draws agree with the model" (seed: u64, rounds: Rounds) {
  play(seed, 1 << rounds, 60, has_corrections: each(false, true))
}

test "a long session on a draw whose places fill several pages agrees with the model" {
  play(each(1, 2), 256, 1000, has_corrections: each(false, true))
}

test "sessions that rename players agree with the model" (seed: u64, rounds: Rounds) {
  play(seed, 1 << rounds, 60, has_corrections: true, has_renames: true)
}

test "a long session that renames players on several pages agrees with the model" {
  play(3, 256, 500, has_corrections: true, has_renames: true)
}

test "taking back what a refusal lists, in that order, clears the way" (seed: u64, rounds: Rounds) {
  var rng = random.new(seed)
  lines = create_draw(edit rng, 2 << rounds)
  var draw = Draw.open("cup"), model = Model { lines }
  for _ in 0..4 * lines.size {
    words = next_command(edit rng, model)
    if words[0] is "result" | "withdraw" and model.run(words) {
      _ = run_line(edit draw, words.join(" "))
    }
  }

  while rng.choice(model.now.records(lines)) is some(record) {
    resting = model.resting_on(record)
    if not resting.is_empty() {
      expect not check_correction(edit draw, edit model, taking_back(record))
    }

    for entered in resting + [record] {
      expect check_correction(edit draw, edit model, taking_back(entered))
    }

    expect_session_shows(edit draw, model)
  }

  expect run_line(edit draw, "show") == :say(draws.describe_committed("cup"))
}

test "a rollback that isn't UTF-8 holds back one commit too" {
  draws.create("cup", player_list.parse("Ann\nBo"))
  var opened = Session.open("cup")
  expect opened.answer(concat(["rollback to ", [0xff]])) fails Refused {
    reason: "the line isn't UTF-8",
  }

  expect opened.answer(" 'commit' ") fails Refused {
    reason: "a rollback was refused: check with show, then commit again",
  }

  expect opened.answer("commit") == :say("committed")
}

// These are the characters that mean something to a shell, and a few that don't.
table Symbol   | text: Str {
  digit        | "6"
  accented     | "é"
  space        | " "
  tab          | "\t"
  no_break     | "\u{a0}"
  single_quote | "'"
  double_quote | "\""
  backslash    | "\\"
  dollar       | "$"
  hash         | "#"
  control      | "\r"
}

fn spell(symbols: [Symbol]) -> Text { symbols.map(symbol => symbol.text).join("") }

// The score that the rest of a line stands for, or none if it's to be refused.
fn expected_score(rest: [Symbol]) -> Text? {
  first = rest.find_where(symbol => symbol is not :space | :tab) else return ""
  last = rest.find_last_where(symbol => symbol is not :space | :tab) else first
  var kept = List<Symbol>()
  if rest[first] is :single_quote | :double_quote
      and rest[last] == rest[first]
      and rest.count(symbol => symbol == rest[first]) == 2
      and first < last {
    kept.extend(rest[first + 1..last])
  } else {
    for at in first..=last {
      if rest[at] is not :space | :tab {
        kept.push(rest[at])
      } else if rest[at - 1] is not :space | :tab {
        kept.push(:space)
      }
    }
  }

  if kept.has(:tab) or kept.has(:control) { none } else { spell(kept) }
}

// Each is a way to type the name O'Neil "Red" Jr.
table Quoting | word: Str {
  double      | `"O'Neil \"Red\" Jr"`
  single      | `'O'\''Neil "Red" Jr'`
  backslashes | `O\'Neil\ \"Red\"\ Jr`
  dollar      | `$'O\'Neil "Red" Jr'`
}

test "whatever follows the names is stored as typed, but for spacing and one pair of quotes" (
  quoting: Quoting,
  ends: [Symbol?; 2],
  middle: List<Symbol>,
) {
  name = `O'Neil "Red" Jr`
  draws.create("cup", player_list.parse("Ann\n{name}"))
  var draw = Draw.open("cup")

  // Both ends are often the same, so that many scores are enclosed.
  opening = ends[..1].filter_map(end => end)
  rest = opening + middle + (if ends[1] is some(closing) { [closing] } else { opening })
  command = each("result", "correct")
  if command == "correct" { _ = draw.enter_result(name, "Ann", "6-0") }
  line = " {command}\tAnn  {quoting.word} {spell(rest)}"
  score = expected_score(rest) else {
    expect run_line(edit draw, line) fails Refused { reason: "the score has a control character" }
    return
  }

  _ = run_line(edit draw, line)
  _ = run_line(edit draw, "commit")
  suffix = if score.is_empty() { "" } else { " {score}" }
  expect draws.describe_committed("cup") == "final:\n  Ann beat {name}{suffix}\nchampion: Ann"
}
