// Which characters a text may have, and which of them a referee can't tell apart. A text is plain
// if it's as a keyboard would give it. A key is what `unicode.name_key` makes of a name.
import unicode

// Whether a name or a score can be stored, and shown on a terminal.
pub fn is_printable(text: Str) -> Bool {
  // A line feed would end the text early in the pages.
  claim if result { not text.bytes.has('\n') }

  text.chars.all(char => not char.is_unsafe_to_print())
}

// Returns none for a character that's unseen.
fn plain_char(char: Char) -> Char? {
  match char {
    '\u{ad}' | '\u{200b}'..='\u{200d}' | '\u{2060}' | '\u{feff}' => none
    '\u{2bc}' | '\u{2018}' | '\u{2019}' => '\''
    '\u{2010}' | '\u{2011}' | '\u{2013}' => '-'
    else => if char.is_space() { ' ' } else { char }
  }
}

pub fn is_plain(key: Str) -> Bool {
  key.chars.all(char => plain_char(char) == char) and not key.contains("  ")
}

// Gives a text a keyboard's apostrophes and hyphens, one space for each gap, and nothing unseen.
pub fn make_plain(text: Str) -> Text {
  claim never panics
  claim terminates
  claim is_plain(result)

  if is_plain(text) { return text }
  var plain = ""
  for char in text.chars {
    next = plain_char(char) else continue
    if next != ' ' or not plain.ends_with(" ") { plain.push_char(next) }
  }

  plain
}

// Returns the key that all lookalikes of this one share.
//
// The key is made again, since an unseen character may have kept a space from being trimmed, or an
// accent from its letter.
pub fn plain_key(key: Str) -> Text {
  claim if is_plain(key) { result == key }

  if is_plain(key) { key } else { unicode.name_key(make_plain(key)) }
}
