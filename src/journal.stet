// The rollback journal's format: a Journal in Stet's binary encoding, and then its checksum.
import bytes { Bytes }
import crc
import ./page_file { checksum }
import ./pages { Page, Undo }
import ./seal { Format }

// `format` is the file's as the commit found it. `checksums` has one for each page as the commit
// leaves it, to tell its file from another copy of the draw. The first version had none.
pub data Journal { undo: Undo, format: Format, checksums: List<u32>? }

pub Journal is Bytes {
  is_saved = true
  version = 3
  fn upgrade(take old: JournalV2) -> Journal {
    Journal { undo: old.undo, format: :unsealed, checksums: old.checksums }
  }
}

data JournalV2 { undo: Undo, checksums: List<u32>? }

pub JournalV2 is Bytes {
  version = 2
  fn upgrade(take old: Undo) -> JournalV2 { JournalV2 { undo: old, checksums: none } }
}

// Whether the file may have had this page at this position, either before the commit or after it.
pub fn Journal.knows(self, number: Size, page: Page, format: Format) -> Bool {
  checksums = @checksums else return format == @format
  checksums.get(number) == checksum(number, page, format)
    or (format == @format and @undo.originals.get(number) == page)
}

// Makes the journal of a commit that finds a file in this format, and leaves the pages `after`.
pub fn encode(undo: Undo, format: Format, after: [Page]) -> List<u8> {
  claim if undo.originals.all((number, _) => number < undo.page_count) {
    decode(result) is some(decoded)
      and decoded.undo == undo
      and decoded.format == format
      and (every number, page in after { decoded.knows(number, page, :sealed) })
      and (every number, page in undo.originals { decoded.knows(number, page, format) })
  }

  checksums = List.filled_by(after.size, number => checksum(number, after[number], :sealed))
  var encoded = bytes.encode(Journal { undo, format, checksums })
  encoded.put_le32(crc.crc32c(0, encoded))
  encoded
}

// Returns none if the journal is damaged.
pub fn decode(encoded: [u8]) -> Journal? {
  if encoded.size < 4 { return none }
  body = encoded[..encoded.size - 4]
  if encoded.load_le32(body.size) != crc.crc32c(0, body) { return none }
  journal = try bytes.try_decode<Journal>(body)
  if journal.undo.originals.any((number, _) => number >= journal.undo.page_count) { return none }
  journal
}
