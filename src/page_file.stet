// The file of fixed-size pages. Each page ends with a checksum of its contents and its number, so a
// page that's damaged, or that's in the wrong place, is noticed.
import crc
import io
import ./pages { Page, blank_page, page_capacity }
import ./seal { Format, format_of, is_intact }

pub const page_size = page_capacity + 4

// What's on disk isn't something that this program could have left there.
pub data Damaged { problem: Text }

// A sealed file's are inverted, so that an older copy's page 0 can't make it pass for unsealed.
pub fn checksum(number: Size, contents: [u8], format: Format) -> u32 {
  sum = crc.crc32c(crc.crc32c(0, u64(number).le_bytes()), contents)
  if format is :sealed { ~sum } else { sum }
}

// Whether `block` is what the file has for a page of this number.
spec fn is_block_of(block: [u8], number: Size, page: Page, format: Format) -> Bool {
  block.size == page_size
    and block[..page_capacity] == page
    and block.load_le32(page_capacity) == checksum(number, page, format)
}

spec fn has_page(contents: [u8], number: Size, page: Page, format: Format) -> Bool {
  (number + 1) * page_size <= contents.size
    and is_block_of(contents[number * page_size..(number + 1) * page_size], number, page, format)
}

// Whether a file's contents are these pages, each with its checksum, and nothing more.
spec fn has_pages(contents: [u8], pages: [Page]) -> Bool {
  contents.size == pages.size * page_size
    and every number, page in pages { has_page(contents, number, page, format_of(pages)) }
}

pub fn write_page(file: io.File, number: Size, page: Page, format: Format) {
  claim before io.File.write_at(target, at, block) {
    target.handle == file.handle
      and at == number * page_size
      and is_block_of(block, number, page, format)
  }

  claim if succeeds { io.File.write_at returned _ }

  var block = [u8(0); page_size]
  block[..page_capacity].copy_from(page)
  block.store_le32(page_capacity, checksum(number, page, format))
  file.write_at(number * page_size, block)
}

pub fn read_page(file: io.File, number: Size) -> (Page, Format) {
  claim every contents: List<u8> {
    if succeeds and io.holds(file.name, contents) { has_page(contents, number, result.0, result.1) }
  }

  block = file.read_exact(number * page_size, page_size)
    else fail Damaged { problem: "page {number} is cut short" }
  var page = blank_page
  page.copy_from(block[..page_capacity])

  stated = block.load_le32(page_capacity)
  if stated == checksum(number, page, :sealed) { return (page, :sealed) }
  if stated == checksum(number, page, :unsealed) { return (page, :unsealed) }
  fail Damaged { problem: "page {number} doesn't match its checksum" }
}

pub fn read_pages(file: io.File) -> List<Page> {
  claim never uses files except [files.read]
  claim if succeeds { is_intact(result) }
  claim every contents: List<u8> {
    if succeeds and io.holds(file.name, contents) { has_pages(contents, result) }
  }

  var all_pages = List<Page>(), formats = List<Format>()
  size = file.size()
  for number in 0..size.ceil_div(page_size) {
    invariant all_pages.size == number and formats.size == number
    invariant every contents: List<u8> {
      if io.holds(file.name, contents) {
        contents.size == size
          and every done, page in all_pages { has_page(contents, done, page, formats[done]) }
      }
    }

    (page, format) = read_page(file, number)
    all_pages.push(page)
    formats.push(format)
  }

  if formats.any(format => format != format_of(all_pages)) or not is_intact(all_pages) {
    fail Damaged { problem: "its pages aren't those of one commit" }
  }

  all_pages
}
