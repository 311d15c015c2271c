// What a line of a session asks for. Nothing else looks at the line.
import ./words

pub type Edit =
  | result(winner: Str, loser: Str, score: Str)
  | withdraw(player: Str)
  | correct(winner: Str, loser: Str, score: Str)
  | erase(player: Str, opponent: Str)
  | reinstate(player: Str)
  | rename(player: Str, name: Str)

// Why a line isn't a command.
pub table Mistake | reason: Str {
  not_utf8        | "the line isn't UTF-8"
  open_quote      | "a quote is left open (put double quotes around a name that has an apostrophe)"
  wrong_words     | "that isn't a command, or has the wrong words (try help)"
}

pub type Request =
  | change(Edit)
  | savepoint(name: Str)
  | rollback_to(name: Str)
  | release(name: Str)
  | rollback
  | commit
  | show
  | status
  | help
  | quit
  | nothing
  | invalid(mistake: Mistake, first_word: Str?)

// This counts a rollback that was mistyped after its first word.
pub fn Request.is_rollback(self) -> Bool {
  self is :rollback | :rollback_to(_) | :invalid(_, some("rollback"))
}

// A line's words, which its Request borrows. If it can't be split, this has just the first word.
pub type Line { words: List<Text>, mistake: Mistake? = none }

pub fn Line.split(typed: [u8]) -> Line {
  claim (result.request() is :commit)
    == (typed.utf8() is some(decoded) and words.split(decoded) is some(["commit"]))

  text = typed.utf8() else return unreadable(typed, :not_utf8)
  Line { words: words.split(text) else return unreadable(typed, :open_quote) }
}

fn unreadable(typed: [u8], mistake: Mistake) -> Line {
  Line { words: if words.first(typed.utf8_lossy()) is some(word) { [word] } else { [] }, mistake }
}

pub fn Line.request(self) -> Request {
  if @mistake is some(mistake) { return :invalid(mistake, @words.first()) }
  match @words {
    ["result", winner, loser, score] => :change(:result(winner, loser, score))
    ["withdraw", player] => :change(:withdraw(player))
    ["correct", winner, loser, score] => :change(:correct(winner, loser, score))
    ["erase", first, second] => :change(:erase(first, second))
    ["reinstate", player] => :change(:reinstate(player))
    ["rename", player, name] => :change(:rename(player, name))
    ["savepoint", name] => :savepoint(name)
    ["rollback", "to", name] => :rollback_to(name)
    ["release", name] => :release(name)
    ["rollback"] => :rollback
    ["commit"] => :commit
    ["show"] => :show
    ["status"] => :status
    ["help"] => :help
    ["quit"] => :quit
    [] => :nothing
    [first_word, ..] => :invalid(:wrong_words, first_word)
  }
}
