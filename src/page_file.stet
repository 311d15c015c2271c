// The file of fixed-size pages. Each page ends with a checksum of its contents and its number, so a
// page that's damaged, or that's in the wrong place, is noticed.
import crc
import io
import ./pages { Page, blank_page, page_capacity }
import ./seal

pub const page_size = page_capacity + 4

// What's on disk isn't something that this program could have left there.
pub data Damaged { problem: Text }

pub fn checksum(number: Size, contents: [u8]) -> u32 {
  crc.crc32c(crc.crc32c(0, u64(number).le_bytes()), contents)
}

// Whether `block` is what the file has for a page of this number.
spec fn is_block_of(block: [u8], number: Size, page: Page) -> Bool {
  block.size == page_size
    and block[..page_capacity] == page
    and block.load_le32(page_capacity) == checksum(number, page)
}

spec fn has_page(contents: [u8], number: Size, page: Page) -> Bool {
  (number + 1) * page_size <= contents.size
    and is_block_of(contents[number * page_size..(number + 1) * page_size], number, page)
}

// Whether a file's contents are these pages, each with its checksum, and nothing more.
spec fn has_pages(contents: [u8], pages: [Page]) -> Bool {
  contents.size == pages.size * page_size
    and every number, page in pages { has_page(contents, number, page) }
}

pub fn write_page(file: io.File, number: Size, page: Page) {
  claim before io.File.write_at(target, at, block) {
    target.handle == file.handle and at == number * page_size and is_block_of(block, number, page)
  }

  claim if succeeds { io.File.write_at returned _ }

  var block = [u8(0); page_size]
  block[..page_capacity].copy_from(page)
  block.store_le32(page_capacity, checksum(number, page))
  file.write_at(number * page_size, block)
}

pub fn read_page(file: io.File, number: Size) -> Page {
  claim every contents: List<u8> {
    if succeeds and io.holds(file.name, contents) { has_page(contents, number, result) }
  }

  block = file.read_exact(number * page_size, page_size)
    else fail Damaged { problem: "page {number} is cut short" }
  if block.load_le32(page_capacity) != checksum(number, block[..page_capacity]) {
    fail Damaged { problem: "page {number} doesn't match its checksum" }
  }

  var page = blank_page
  page.copy_from(block[..page_capacity])
  page
}

pub fn read_pages(file: io.File) -> List<Page> {
  claim never uses files except [files.read]
  claim every contents: List<u8> {
    if succeeds and io.holds(file.name, contents) { has_pages(contents, result) }
  }

  var all_pages = List<Page>()
  size = file.size()
  for number in 0..size.ceil_div(page_size) {
    invariant all_pages.size == number
    invariant every contents: List<u8> {
      if io.holds(file.name, contents) {
        contents.size == size and every done, page in all_pages { has_page(contents, done, page) }
      }
    }

    all_pages.push(read_page(file, number))
  }

  if not seal.is_intact(all_pages) {
    fail Damaged { problem: "its pages aren't those of one commit" }
  }

  all_pages
}
