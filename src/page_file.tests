import system { FakeDisk }

with Fs, Disk, FileInfo, FileControl = FakeDisk.new()

fn two_pages() -> io.File {
  file = io.open_to_write("pages")
  write_page(file, 1, [7; page_capacity], :unsealed)
  write_page(file, 0, blank_page, :unsealed)
  file
}

test "pages read back as they were written" {
  expect read_pages(two_pages()) == [blank_page, [7; page_capacity]]
  expect Fs.files["pages"].size == 8192
}

test "a flipped bit is noticed" (position: u16, bit: u8) {
  file = two_pages()
  at = Int(position) % 8192
  file.write_at(at, [Fs.files["pages"][at] ^ (u8(1) << (bit % 8))])
  expect read_pages(file) fails Damaged { problem: "page {at / 4096} doesn't match its checksum" }
}

test "a page that's misplaced, zeroed or cut short is noticed" {
  file = two_pages()
  file.resize(8191)
  expect read_pages(file) fails Damaged { problem: "page 1 is cut short" }
  file.write_at(4096, each(copy Fs.files["pages"][..4096], List.filled(4096, u8(0))))
  expect read_pages(file) fails Damaged { problem: "page 1 doesn't match its checksum" }
}
