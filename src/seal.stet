// Each commit puts a seal at the end of page 0. It has a random stamp, so no two commits leave the
// same page there, even if they make the same entries. That's how a journal knows its own file.
import ./pages { Page, page_capacity }

const stamp_size = 16

// Whoever fills the pages has to leave page 0 free from here on.
pub const seal_at = page_capacity - stamp_size

// Returns page 0 with a new seal.
pub fn sealed_header(pages: [Page]) -> Page {
  require not pages.is_empty()
  claim result[..seal_at] == pages[0][..seal_at]

  var header = copy pages[0]
  header[seal_at..].copy_from(Random.bytes(stamp_size))
  header
}

// Whether these are the same pages, but for their seals.
pub spec fn same_contents(a: [Page], b: [Page]) -> Bool {
  a.size == b.size
    and (a.is_empty() or a[0][..seal_at] == b[0][..seal_at])
    and every number in 1..a.size { a[number] == b[number] }
}
