// Splits a session's line into words. They're quoted as in a shell, but a score is free text.
import shlex

const blanks = ascii_set(" \t")
const separators = ascii_set(" \t\r\n")  // This is where shlex ends a word.

// The fourth and last word of `result` or `correct` is its score, which may be empty. Returns none
// if a quote is left open in any other word.
pub fn split(line: Str) -> List<Text>? {
  var end = 0
  for _ in 0..3 { end = end_of_word(line, end) }
  var words = try shlex.split(line[..end])
  if words is ["result" | "correct", _, _] {
    words.push(read_score(line[end..]))
  } else {
    words.append(try shlex.split(line[end..]))
  }

  words
}

// Returns the first word, even if a quote is left open in a later one.
pub fn first(line: Str) -> Text? {
  some([word]) = shlex.split(line[..end_of_word(line, 0)]) else return none
  word
}

// `dollar` is between $' and ', where a backslash escapes as it does between double quotes.
type Quoting = bare | single | double | dollar

// Finds where the next word ends, which shlex doesn't tell.
fn end_of_word(line: Str, from: Int) -> Int {
  var at = line.bytes.skip(from, separators), quoting = Quoting.bare
  while at < line.size {
    match (quoting, line[at]) {
      (:bare, byte) if separators.has(byte) => return at
      (:bare | :double | :dollar, '\\') => at += 1
      (:bare, '\'') => quoting = :single
      (:bare, '"') => quoting = :double
      (:bare, '$') if line.get(at + 1) == '\'' => (quoting, at) = (:dollar, at + 1)
      (:single | :dollar, '\'') | (:double, '"') => quoting = :bare
      else => {}
    }

    at += 1
  }

  line.size
}

fn read_score(rest: Str) -> Text {
  typed = rest.trim_chars(blanks)
  for mark in ["'", "\""] {
    if typed.strip_prefix(mark)?.strip_suffix(mark) is some(inside) and not inside.contains(mark) {
      return inside
    }
  }

  typed.split_in(blanks).filter(piece => not piece.is_empty()).join(" ")
}
