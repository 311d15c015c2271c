// The file of fixed-size pages. Each page ends with a checksum of its contents and its number, so a
// page that's damaged, or that's in the wrong place, is noticed.
import crc
import io
import ./pages { Page, blank_page, page_capacity }

pub const page_size = page_capacity + 4

// What's on disk isn't something that this program could have left there.
pub data Damaged { problem: Text }

fn checksum(number: Size, contents: [u8]) -> u32 {
  crc.crc32c(crc.crc32c(0, u64(number).le_bytes()), contents)
}

pub fn write_page(file: io.File, number: Size, page: Page) {
  var block = [u8(0); page_size]
  block[..page_capacity].copy_from(page)
  block.store_le32(page_capacity, checksum(number, page))
  file.write_at(number * page_size, block)
}

fn read_page(file: io.File, number: Size) -> Page {
  block = file.read_exact(number * page_size, page_size)
    else fail Damaged { problem: "page {number} is cut short" }
  if block.load_le32(page_capacity) != checksum(number, block[..page_capacity]) {
    fail Damaged { problem: "page {number} doesn't match its checksum" }
  }

  var page = blank_page
  page.copy_from(block[..page_capacity])
  page
}

pub fn read_pages(file: io.File) -> List<Page> {
  var all_pages = List<Page>()
  for number in 0..file.size().ceil_div(page_size) { all_pages.push(read_page(file, number)) }
  all_pages
}
