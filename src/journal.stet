// The rollback journal's format: a Journal in Stet's binary encoding, and then its checksum.
import bytes { Bytes }
import crc
import ./page_file { checksum }
import ./pages { Page, Undo }

// `checksums` has one for each page as the commit leaves it, to tell its file from another copy of
// the draw. The first version of the journal had none.
pub data Journal { undo: Undo, checksums: List<u32>? }

pub Journal is Bytes {
  is_saved = true
  version = 2
  fn upgrade(take old: Undo) -> Journal { Journal { undo: old, checksums: none } }
}

// Whether the file may have had this page at this position, either before the commit or after it.
pub fn Journal.knows(self, number: Size, page: Page) -> Bool {
  checksums = @checksums else return true
  checksums.get(number) == checksum(number, page) or @undo.originals.get(number) == page
}

// Makes the journal of a commit that leaves the pages `after`.
pub fn encode(undo: Undo, after: [Page]) -> List<u8> {
  claim if undo.originals.all((number, _) => number < undo.page_count) {
    decode(result) is some(decoded)
      and decoded.undo == undo
      and (every number, page in after { decoded.knows(number, page) })
      and (every number, page in undo.originals { decoded.knows(number, page) })
  }

  checksums = List.filled_by(after.size, number => checksum(number, after[number]))
  var encoded = bytes.encode(Journal { undo, checksums })
  encoded.put_le32(crc.crc32c(0, encoded))
  encoded
}

// Returns none if the journal is damaged.
pub fn decode(encoded: [u8]) -> Journal? {
  if encoded.size < 4 { return none }
  body = encoded[..encoded.size - 4]
  if encoded.load_le32(body.size) != crc.crc32c(0, body) { return none }
  journal = try bytes.try_decode<Journal>(body)
  if journal.undo.originals.any((number, _) => number >= journal.undo.page_count) { return none }
  journal
}
