// The rollback journal's format: an Undo in Stet's binary encoding, and then its checksum.
import bytes
import crc
import ./pages { Undo }

pub fn encode(undo: Undo) -> List<u8> {
  claim if undo.originals.all((number, _) => number < undo.page_count) { decode(result) == undo }

  var journal = bytes.encode(undo)
  journal.put_le32(crc.crc32c(0, journal))
  journal
}

// Returns none if the journal is damaged.
pub fn decode(journal: [u8]) -> Undo? {
  if journal.size < 4 { return none }
  body = journal[..journal.size - 4]
  if journal.load_le32(body.size) != crc.crc32c(0, body) { return none }
  undo = try bytes.try_decode<Undo>(body)
  if undo.originals.any((number, _) => number >= undo.page_count) { return none }
  undo
}
