// How a draw sheet is laid out in pages.
//
// Page 0 is the header, whose end is left free for the store's seal. After it come the places, and
// then the texts: the list's name for each line of the draw, followed by the scores and new names
// as they were entered. A text ends with a line feed, and may run on into the next page.
//
// Places are numbered as in a binary heap. Match m is between places 2m and 2m + 1, and its winner
// goes in place m. So place 1 is the champion's, and line i of the draw is place line_count + i.
import ./page_file { Damaged }
import ./pages { Page, Pages, blank_page, page_capacity, same_marks }

const signature = "tennis draw 1\n"
const line_count_at = 16
const place_size = 16
const places_per_page = page_capacity / place_size

// A player is known by their line of the draw, counting from 0.
pub type Player = u32

pub type LineCount = Int where 2 <= it <= 1 << 32

// How a player came to a place.
pub type Arrival = drawn | win | walkover | bye

// A player at a place. `text_position` is that of a win's score, or on a line of the draw, of the
// name that replaces the list's. It's 0, where the list's first name is, if there's none.
pub data Contender { player: Player, arrival: Arrival, text_position: u64 = 0 }

pub type Place = open | bye | playing(Contender) | withdrawn(Contender)

pub fn Place.contender(self) -> Contender? {
  match self {
    :open | :bye => none
    :playing(contender) | :withdrawn(contender) => contender
  }
}

// Replaces the contender of a place that has one. A player who has withdrawn stays withdrawn.
pub fn Place.with_contender(self, contender: Contender) -> Place {
  if self is :withdrawn(_) { :withdrawn(contender) } else { :playing(contender) }
}

pub fn Place.has_playing(self, player: Player) -> Bool {
  self is :playing(contender) and contender.player == player
}

// Whether a player came to this place by a result, even if they've since withdrawn.
pub fn Place.is_won(self) -> Bool {
  @contender() is some(contender) and contender.arrival is :win
}

fn page_of(at: Size) -> Size { 1 + at / places_per_page }

fn offset_of(at: Size) -> Size { at % places_per_page * place_size }

pub fn first_text_page(line_count: LineCount) -> Size { page_of(2 * line_count - 1) + 1 }

// A place is two 64-bit words. The first has its state in two bits, the arrival in the next two and
// the player above them. The second is its text's position.
fn encode_place(place: Place) -> (u64, u64) {
  claim decode_place(result.0, result.1) == place

  match place {
    :open => (0, 0)
    :bye => (1, 0)
    :playing(contender) => (2 + contender_bits(contender), contender.text_position)
    :withdrawn(contender) => (3 + contender_bits(contender), contender.text_position)
  }
}

fn contender_bits(contender: Contender) -> u64 {
  u64(contender.player) * 16 + u64(Int(contender.arrival)) * 4
}

fn decode_place(bits: u64, position: u64) -> Place {
  arrival = Arrival.all[Int(bits / 4 % 4)]
  contender = Contender { player: u32.wrap(bits / 16), arrival, text_position: position }
  match bits % 4 {
    0 => :open
    1 => :bye
    2 => :playing(contender)
    else => :withdrawn(contender)
  }
}

pub fn place(pages: [Page], at: Size) -> Place {
  require page_of(at) < pages.size

  page = pages[page_of(at)]
  decode_place(page.load_le64(offset_of(at)), page.load_le64(offset_of(at) + 8))
}

// The position of the name that replaces the list's on this line, or 0.
pub fn new_name_position(pages: [Page], line_count: LineCount, line: Size) -> u64 {
  place(pages, line_count + line).contender()?.text_position else 0
}

// Whether the header and the pages of text are just as they were.
pub spec fn same_texts(before: [Page], after: [Page], line_count: LineCount) -> Bool {
  after.size == before.size and every number in 0..before.size {
    0 < number < first_text_page(line_count) or after[number] == before[number]
  }
}

pub fn set_place(edit pages: Pages, line_count: LineCount, at: Size, value: Place) {
  require at < 2 * line_count, first_text_page(line_count) <= pages.current.size
  claim pages.current.size == old pages.current.size and same_marks(pages, old pages)
  claim same_texts(old pages.current, pages.current, line_count)
  claim place(pages.current, at) == value
  claim every other in 0..2 * line_count {
    other == at or place(pages.current, other) == place(old pages.current, other)
  }

  var page = copy pages.current[page_of(at)]
  (bits, position) = encode_place(value)
  page.store_le64(offset_of(at), bits)
  page.store_le64(offset_of(at) + 8, position)
  pages.write(page_of(at), page)
}

// Adds the header, open places and an empty page of text to pages that have nothing yet.
pub fn lay_out(edit pages: Pages, line_count: LineCount) {
  require pages.current.is_empty()
  claim pages.current.size == first_text_page(line_count) + 1 and same_marks(pages, old pages)
  claim every at in 0..2 * line_count { place(pages.current, at) is :open }

  var header = blank_page
  header[..signature.size].copy_from(signature)
  header.store_le64(line_count_at, u64(line_count))
  pages.append(header)
  for _ in 1..=first_text_page(line_count) { pages.append(blank_page) }
}

// Checks the header, and that the pages it calls for are there.
pub fn read_line_count(pages: [Page]) -> LineCount {
  require not pages.is_empty()
  claim if succeeds { first_text_page(result) < pages.size }

  header = pages[0]
  if not header.starts_with(signature) { fail Damaged { problem: "it has no draw's header" } }
  stated = header.load_le64(line_count_at)
  if stated < 2 or stated > 1 << 32 or not stated.is_power_of_two() {
    fail Damaged { problem: "its header gives it {stated} lines" }
  }

  line_count = LineCount(Int(stated))
  if pages.size <= first_text_page(line_count) { fail Damaged { problem: "pages are missing" } }
  line_count
}

// The texts count as one run of bytes, across their pages.
spec fn text_byte(pages: [Page], line_count: LineCount, position: Int) -> u8? {
  number = first_text_page(line_count) + position / page_capacity
  if position >= 0 and number < pages.size { pages[number][position % page_capacity] } else { none }
}

// Whether these bytes, and then a line feed, are at this position.
pub spec fn has_text(pages: [Page], line_count: LineCount, position: Int, text: [u8]) -> Bool {
  text_byte(pages, line_count, position + text.size) == '\n'
    and every at in position..position + text.size {
      text_byte(pages, line_count, at) == text[at - position]
    }
}

// Whether some text has been stored, so that the next won't be at position 0.
pub spec fn has_any_text(pages: [Page], line_count: LineCount) -> Bool {
  first = first_text_page(line_count)
  first + 1 < pages.size or (first < pages.size and pages[first].has('\n'))
}

// Whether the header is as it was, and so is every byte up to the end of any text.
pub spec fn keeps_texts(before: [Page], after: [Page], line_count: LineCount) -> Bool {
  after.get(0) == before.get(0) and every end in 0..before.size * page_capacity {
    if text_byte(before, line_count, end) == '\n' {
      every at in 0..=end {
        text_byte(after, line_count, at) == text_byte(before, line_count, at)
      }
    }
  }
}

// Every name and score that could be read before still reads the same.
pub proof fn texts_read_the_same(
  before: [Page],
  after: [Page],
  line_count: LineCount,
  position: u64,
) {
  require keeps_texts(before, after, line_count)
  claim if text_at(before, line_count, position) is some(text) {
    text_at(after, line_count, position) == text
  }
}

// Whether a line has this name. `listed` stands for the list's, which counts until it's replaced.
pub spec fn has_name(
  pages: [Page],
  line_count: LineCount,
  line: Size,
  name: Str,
  listed: Str,
) -> Bool {
  position = new_name_position(pages, line_count, line)
  if position == 0 { name == listed } else { has_text(pages, line_count, position, name) }
}

pub spec fn has_names(pages: [Page], line_count: LineCount, names: [Text], listed: [Text]) -> Bool {
  opaque

  first_text_page(line_count) < pages.size
    and names.size == line_count
    and listed.size == line_count
    and every line, name in names { has_name(pages, line_count, line, name, listed[line]) }
}

// Whether every line's name is where it was, and no text has changed.
pub spec fn keeps_names(before: [Page], after: [Page], line_count: LineCount) -> Bool {
  keeps_texts(before, after, line_count) and every line in 0..line_count {
    new_name_position(after, line_count, line) == new_name_position(before, line_count, line)
  }
}

// Whether `after` is `before` with this name on this player's line, and nothing else.
pub spec fn is_renaming(
  before: [Page],
  after: [Page],
  line_count: LineCount,
  player: Player,
  name: Str,
) -> Bool {
  own = line_count + player
  position = new_name_position(after, line_count, player)
  position != 0
    and has_text(after, line_count, position, name)
    and match place(before, own) {
      :open | :bye => false
      :playing(contender) =>
        place(after, own) == :playing(Contender { ..contender, text_position: position })
      :withdrawn(contender) =>
        place(after, own) == :withdrawn(Contender { ..contender, text_position: position })
    }
    and (every at in 1..2 * line_count { at == own or place(after, at) == place(before, at) })
    and keeps_texts(before, after, line_count)
}

// Adds a text that has no control characters, and returns its position.
pub fn add_text(edit pages: Pages, line_count: LineCount, text: Str) -> Size {
  require first_text_page(line_count) < pages.current.size
  claim pages.current.size >= old pages.current.size and same_marks(pages, old pages)
  claim every at in 0..2 * line_count { place(pages.current, at) == place(old pages.current, at) }
  claim has_text(pages.current, line_count, result, text)
    and has_any_text(pages.current, line_count)
  claim keeps_texts(old pages.current, pages.current, line_count)
  claim if has_any_text(old pages.current, line_count) { result > 0 }

  last = pages.current.size - 1
  var page = copy pages.current[last]
  used = (page.find_last('\n') else -1) + 1
  start = (last - first_text_page(line_count)) * page_capacity + used
  line = concat([text, "\n"])
  fitting = min(line.size, page_capacity - used)
  if fitting > 0 {
    page[used..used + fitting].copy_from(line[..fitting])
    pages.write(last, page)
  }

  var done = fitting
  while done < line.size {
    invariant done == line.size or (pages.current.size - last) * page_capacity == used + done
    invariant every at in start..start + done {
      text_byte(pages.current, line_count, at) == line[at - start]
    }

    piece = line[done..].first_items(page_capacity)
    page = blank_page
    page[..piece.size].copy_from(piece)
    pages.append(page)
    done += piece.size
  }

  start
}

// Gives the player on a line a new name. The old one stays among the texts, so no score moves.
pub fn set_name(edit pages: Pages, line_count: LineCount, player: Player, name: Str) {
  require player < line_count, first_text_page(line_count) < pages.current.size
  proved require has_any_text(pages.current, line_count)
  claim is_renaming(old pages.current, pages.current, line_count, player, name)
  claim has_any_text(pages.current, line_count) and same_marks(pages, old pages)

  occupant = place(pages.current, line_count + player)
  contender = occupant.contender() else panic("a player's line is never open or a bye")
  named = Contender { ..contender, text_position: u64(add_text(edit pages, line_count, name)) }
  set_place(edit pages, line_count, line_count + player, occupant.with_contender(named))
}

// Returns none if there's no whole text at that position.
pub fn text_at(pages: [Page], line_count: LineCount, position: u64) -> Text? {
  claim result is none or has_any_text(pages, line_count)
  claim if result is some(found) {
    has_text(pages, line_count, position, found) and not found.bytes.has('\n')
  }

  claim every stored: Text {
    if has_text(pages, line_count, position, stored) and not stored.bytes.has('\n') {
      result == stored
    }
  }

  first = first_text_page(line_count) + Int(position / page_capacity)
  var text = List<u8>(), from = Int(position % page_capacity)
  for number in first..pages.size {
    invariant position + text.size == (number - first_text_page(line_count)) * page_capacity + from
    invariant every at in position..position + text.size {
      text_byte(pages, line_count, at) == text[at - position]
    }

    (piece, rest) = pages[number][from..].cut('\n')
    text.extend(piece)
    if rest is not none {
      prove has_text(pages, line_count, position, text) and not text.has('\n')
      return text.into_text()
    }

    from = 0
  }

  none
}
