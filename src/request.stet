// What a line of a session asks for. Nothing else looks at the line.
import ./words

pub type Edit =
  | result(winner: Text, loser: Text, score: Text)
  | withdraw(player: Text)
  | correct(winner: Text, loser: Text, score: Text)
  | erase(player: Text, opponent: Text)
  | reinstate(player: Text)
  | rename(player: Text, name: Text)

// Why a line isn't a command.
pub table Mistake | reason: Str {
  not_utf8        | "the line isn't UTF-8"
  open_quote      | "a quote is left open (put double quotes around a name that has an apostrophe)"
  wrong_words     | "that isn't a command, or has the wrong words (try help)"
}

pub type Request =
  | change(Edit)
  | savepoint(name: Text)
  | rollback_to(name: Text)
  | release(name: Text)
  | rollback
  | commit
  | show
  | status
  | help
  | quit
  | nothing
  | invalid(mistake: Mistake, first_word: Text?)

// This counts a rollback that was mistyped after its first word.
pub fn Request.is_rollback(self) -> Bool {
  self is :rollback | :rollback_to(_) | :invalid(_, some("rollback"))
}

pub fn Request.parse(line: [u8]) -> Request {
  claim (result is :commit)
    == (line.utf8() is some(typed) and words.split(typed) is some(["commit"]))

  text = line.utf8() else return invalid(line, :not_utf8)
  command = words.split(text) else return invalid(line, :open_quote)
  match take command {
    ["result", winner, loser, score] => :change(:result(winner, loser, score))
    ["withdraw", player] => :change(:withdraw(player))
    ["correct", winner, loser, score] => :change(:correct(winner, loser, score))
    ["erase", first, second] => :change(:erase(first, second))
    ["reinstate", player] => :change(:reinstate(player))
    ["rename", player, name] => :change(:rename(player, name))
    ["savepoint", name] => :savepoint(name)
    ["rollback", "to", name] => :rollback_to(name)
    ["release", name] => :release(name)
    ["rollback"] => :rollback
    ["commit"] => :commit
    ["show"] => :show
    ["status"] => :status
    ["help"] => :help
    ["quit"] => :quit
    [] => :nothing
    else => invalid(line, :wrong_words)
  }
}

fn invalid(line: [u8], mistake: Mistake) -> Request {
  :invalid(mistake, words.first(line.utf8_lossy()))
}
