table Piece    | text: Str {
  letter       | "é"
  space        | " "
  tab          | "\t"
  line_break   | "\r"
  single_quote | "'"
  double_quote | "\""
  dollar_quote | "$'"
  dollar       | "$"
  backslash    | "\\"
}

fn spell(pieces: [Piece]) -> Text { pieces.map(piece => piece.text).join("") }

test "any line that has no score is split as a shell would split it" (pieces: List<Piece>) {
  line = each("", "savepoint ", "rollback to ") + spell(pieces)
  expect split(line) == shlex.split(line)
}

test "a score starts at the first gap that a shell would see after both names" (
  pieces: List<Piece>,
) {
  line = "{each("result", "correct")} {spell(pieces)}"
  for end in 0..=line.size {
    if end < line.size and line[end] is not ' ' | '\t' | '\r' { continue }
    if shlex.split(line[..end]) is some(start) and start.size == 3 {
      expect split(line) == start + [read_score(line[end..])]
      return
    }
  }

  expect split(line) == shlex.split(line)
}
