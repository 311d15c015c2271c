import ./player_list { parse }

// Some of these are one name, and some only look alike.
const spellings: List<Text> = [
  "O'Hara",
  "o'hara",
  "O’Hara",
  "O‘Hara",
  "Zoé",
  "ZOE\u{301}",
  "Flo Ray",
  "Flo  Ray",
  "P0",
  "P\u{ad}0",
  "O\u{2bc}Hara \u{200b}",
]

type Line = Int where 0 <= it <= 3
type Spelling = Int where 0 <= it <= 10

test "after any renames, names are found as if the list had given them" (
  renames: List<(Line, Spelling)>,
) {
  var roster = parse("P0\nP1\nO’Hara\nP3"), names = copy roster.names
  for (line, spelling) in renames {
    var next = copy names
    next[line] = spellings[spelling]
    if roster.is_taken(next[line], but: u32(line)) {
      expect parse(next.join("\n")) fails InvalidRoster { .. }
      continue
    }

    roster.rename(u32(line), next[line])
    names = next
    listed = parse(names.join("\n"))
    expect roster.names == names
    for typed in spellings + ["P1", "P3", "Flo\u{a0}Ray"] {
      expect roster.find(typed) == listed.find(typed)
      expect roster.lookalikes(typed) == listed.lookalikes(typed)
    }
  }
}
