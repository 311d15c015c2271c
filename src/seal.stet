// Each commit puts a seal at the end of page 0. Earlier builds left zeros there. A seal has:
// - a tag, which is one byte that shows that there is a seal
// - a random stamp, so that no two commits leave the same page 0, even if they make the same
//   entries. That's how a journal knows its own file.
// - a digest of all the other pages, so that they can't be mixed with another commit's
import crc
import ./pages { Page, Pages, page_capacity, same_marks }

const tag: u8 = 'S'
const stamp_size = 16
const digest_at = page_capacity - 8
const stamp_at = digest_at - stamp_size

// Whoever fills the pages has to leave page 0 free from here on.
pub const seal_at = stamp_at - 1

pub type Format = unsealed | sealed

pub fn format_of(pages: [Page]) -> Format {
  if not pages.is_empty() and pages[0][seal_at] == tag { :sealed } else { :unsealed }
}

fn digest(pages: [Page]) -> u64 {
  var sum = u64(0)
  for page in pages { sum = crc.crc64(sum, page) }
  sum
}

// Whether the pages match their seal, if they have one.
pub fn is_intact(pages: [Page]) -> Bool {
  format_of(pages) is :unsealed or pages[0].load_le64(digest_at) == digest(pages[1..])
}

// Returns page 0 with a new seal.
pub fn sealed_header(pages: [Page]) -> Page {
  require not pages.is_empty()
  claim result[..seal_at] == pages[0][..seal_at]

  var header = copy pages[0]
  header[seal_at] = tag
  header[stamp_at..digest_at].copy_from(Random.bytes(stamp_size))
  header.store_le64(digest_at, digest(pages[1..]))
  header
}

// Seals a transaction's pages for a commit to a file that's in this format.
pub fn renew(edit pages: Pages, format: Format) {
  require not pages.current.is_empty()
  claim same_contents(pages.current, old pages.current) and same_marks(pages, old pages)
  claim format_of(pages.current) is :sealed and is_intact(pages.current)

  // A file's first seal changes the checksum of every page, so they all have to be written.
  if format is :unsealed {
    for number in 1..pages.current.size {
      invariant pages.current == old pages.current and same_marks(pages, old pages)

      pages.write(number, pages.current[number])
    }
  }

  pages.write(0, sealed_header(pages.current))
}

// Whether these are the same pages, but for their seals.
pub spec fn same_contents(a: [Page], b: [Page]) -> Bool {
  a.size == b.size
    and (a.is_empty() or a[0][..seal_at] == b[0][..seal_at])
    and every number in 1..a.size { a[number] == b[number] }
}
