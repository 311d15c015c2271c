table Piece       | bytes: List<u8> {
  rollback        | concat(["rollback"])
  commit          | concat(["commit"])
  to              | concat([" to "])
  space           | [' ']
  carriage_return | ['\r']
  single_quote    | ['\'']
  double_quote    | ['"']
  dollar          | ['$']
  backslash       | ['\\']
  not_utf8        | [0xff]
}

test "a line is a rollback if that's its first word, whether or not the rest can be read" (
  pieces: List<Piece>,
) {
  line = concat([each("", "rollback", " 'rollback' to "), pieces.flat_map(piece => piece.bytes)])
  expect Line.split(line).request().is_rollback() == (words.first(line.utf8_lossy()) == "rollback")
}
