import ./pages { page_capacity }

fn sample() -> Undo {
  Undo { page_count: 5, originals: Map.of_pairs([(3, [9; page_capacity])]) }
}

const committed: List<Page> = List.filled(5, [1; page_capacity])

test "a journal reads back, and is little more than its pages" {
  expect decode(encode(sample(), :sealed, committed))?.undo == sample()
  expect encode(sample(), :sealed, committed).size < page_capacity + 64
}

test "a journal that's changed or cut short is refused" (position: u16, bit: u8) {
  var journal = encode(sample(), :sealed, committed)
  at = Int(position) % journal.size
  expect decode(journal[..at]) is none
  journal[at] ^= u8(1) << (bit % 8)
  expect decode(journal) is none
}

test "a journal can't restore a page that the file didn't have" {
  expect decode(encode(Undo { ..sample(), page_count: 3 }, :sealed, committed)) is none
}
