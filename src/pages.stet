// The pages of one transaction, in memory, with its nested savepoints. Nothing here touches a file,
// or knows what a page holds.
import bytes { Bytes }

// On disk a page takes 4,096 bytes, of which the last four are its checksum.
pub const page_capacity = 4092

pub type Page = [u8; page_capacity]

pub const blank_page: Page = [0; page_capacity]

// What it takes to get back to an earlier state: how many pages there were, and the old contents of
// those that have changed since.
pub data Undo { page_count: Size, originals: Map<Size, Page> = Map() }

pub Undo is Bytes { is_saved = true }  // The rollback journal holds one.

// Whether `undo` turns `later` back into `earlier`.
pub spec fn undoes(undo: Undo, later: [Page], earlier: [Page]) -> Bool {
  undo.page_count == earlier.size
    and earlier.size <= later.size
    and (every number, page in undo.originals { number < earlier.size and page == earlier[number] })
    and (every number in 0..earlier.size {
      undo.originals.has(number) or later[number] == earlier[number]
    })
}

// Whether this turns `later` back into `earlier`, for pages that come from outside the transaction.
pub fn Undo.leads_back(self, later: [Page], earlier: [Page]) -> Bool {
  claim result == undoes(self, later, earlier)

  if earlier.size != @page_count or later.size < @page_count { return false }
  for number, page in earlier {
    if page != (@originals.get(number) else later[number]) { return false }
  }

  @originals.all((number, _) => number < @page_count)
}

// Whether `numbers` has just those pages of `earlier` that are different in `later`, each once.
pub spec fn lists_changes(numbers: [Size], earlier: [Page], later: [Page]) -> Bool {
  (every number: Size {
    numbers.has(number) == (number < earlier.size and later.get(number) != earlier[number])
  }) and every number in numbers { numbers.count_of(number) == 1 }
}

// A point that the transaction can return to. Its `undo` covers the changes up to the next mark.
pub type Mark { pub readonly name: Text, pub readonly snapshot: ProofOnly<List<Page>>, undo: Undo }

// Mark 0 is the start of the transaction, and the rest are savepoints, oldest first.
pub type Pages { pub readonly current: List<Page>, pub readonly marks: List<Mark> }
  claim @marks.size > 0
  claim undoes(@marks[@marks.size - 1].undo, @current, @marks[@marks.size - 1].snapshot)
  claim every depth in 1..@marks.size {
    undoes(@marks[depth - 1].undo, @marks[depth].snapshot, @marks[depth - 1].snapshot)
  }

// Whether the first `count` marks have the same names in both, and stand for the same pages.
pub spec fn share_marks(a: Pages, b: Pages, count: Int) -> Bool {
  count <= a.marks.size and count <= b.marks.size and every depth in 0..count {
    a.marks[depth].name == b.marks[depth].name
      and a.marks[depth].snapshot == b.marks[depth].snapshot
  }
}

pub spec fn same_marks(a: Pages, b: Pages) -> Bool {
  a.marks.size == b.marks.size and share_marks(a, b, a.marks.size)
}

fn mark_at(name: Str, pages: [Page]) -> Mark {
  Mark { name, snapshot: proof_only(pages), undo: Undo { page_count: pages.size } }
}

// Starts a transaction on these pages.
pub fn Pages.new(take committed: List<Page>) -> Pages {
  claim result.current == old committed
  claim result.marks.size == 1 and result.marks[0].snapshot == old committed

  start = mark_at("", committed)
  Pages { current: committed, marks: [start] }
}

pub fn Pages.write(edit self, number: Size, page: Page) {
  require number < @current.size
  claim @current.size == old @current.size and @current[number] == page
  claim every other in 0..@current.size {
    other == number or @current[other] == old @current[other]
  }

  claim same_marks(self, old self)

  edit undo = @marks[@marks.size - 1].undo
  if number < undo.page_count and not undo.originals.has(number) {
    undo.originals[number] = @current[number]
  }

  @current[number] = page
}

pub fn Pages.append(edit self, page: Page) {
  claim @current == old @current + [page]
  claim same_marks(self, old self)

  @current.push(page)
}

pub fn Pages.set_savepoint(edit self, name: Str) {
  claim @current == old @current
  claim @marks.size == old @marks.size + 1 and share_marks(self, old self, old @marks.size)
  claim @marks[@marks.size - 1].name == name and @marks[@marks.size - 1].snapshot == @current

  @marks.push(mark_at(name, @current))
}

// Returns the depth of the newest savepoint that has this name.
pub fn Pages.find_savepoint(self, name: Str) -> Size? {
  claim if result is some(depth) { 0 < depth < @marks.size and @marks[depth].name == name }
  claim every newer in (result else 0) + 1..@marks.size { @marks[newer].name != name }

  for depth in reverse 1..@marks.size {
    if @marks[depth].name == name { return depth }
  }

  none
}

// Adds a later undo to the one before it. Where both have a page, the earlier contents win.
fn Undo.absorb(edit self, take later: Undo) {
  proved require every number, _ in later.originals { number < later.page_count }
  claim @page_count == old @page_count
  claim every number: Size {
    @originals.get(number)
      == if (old @originals).has(number) or number >= @page_count {
        (old @originals).get(number)
      } else {
        (old later).originals.get(number)
      }
  }

  // Only the smaller is copied, or a page would be copied again for each savepoint before it.
  if later.originals.size <= @originals.size {
    for number, page in later.originals {
      if number < @page_count and not @originals.has(number) { @originals[number] = page }
    }
  } else {
    var merged = take later.originals
    for added in @page_count..later.page_count {
      invariant every number: Size {
        merged.get(number)
          == if @page_count <= number < added { none } else { (old later).originals.get(number) }
      }

      _ = merged.swap_remove(added)
    }

    for number, page in @originals { merged[number] = page }
    @originals = merged
  }
}

// Returns the pages that it put back. One that was written, but is as it was, is left alone.
fn Undo.apply(self, edit pages: List<Page>, earlier: ProofOnly<List<Page>>) -> List<Size> {
  proved require undoes(self, pages, earlier)
  claim pages == earlier
  claim lists_changes(result, earlier, old pages)

  var restored = List<Size>()
  pages.truncate(@page_count)
  for number, page in @originals {
    invariant every other in 0..earlier.size {
      pages[other] == if _rest.has(other) { (old pages)[other] } else { earlier[other] }
    }

    invariant every other: Size {
      restored.count_of(other)
        == if other < pages.size and pages[other] != (old pages)[other] { 1 } else { 0 }
    }

    if pages[number] != page {
      pages[number] = page
      restored.push(number)
    }
  }

  restored
}

// Forgets the savepoints that came after the mark at `depth`, and keeps their edits.
pub fn Pages.release_after(edit self, depth: Size) {
  require depth < @marks.size
  claim @current == old @current
  claim @marks.size == depth + 1 and share_marks(self, old self, depth + 1)

  while @marks.size > depth + 1 {
    newest = @marks.remove(@marks.size - 1)
    @marks[@marks.size - 1].undo.absorb(newest.undo)
  }
}

// Returns to the mark at `depth`, which stays set, and forgets the later ones. The result lists the
// pages that were put back. Pages that were added after the mark are dropped.
pub fn Pages.roll_back_to(edit self, depth: Size) -> List<Size> {
  require depth < @marks.size
  claim @current == (old @marks)[depth].snapshot
  claim lists_changes(result, (old @marks)[depth].snapshot, old @current) and result.is_sorted()
  claim @marks.size == depth + 1 and share_marks(self, old self, depth + 1)

  @release_after(depth)
  undo = replace(edit @marks[depth].undo, Undo { page_count: @marks[depth].undo.page_count })
  undo.apply(edit @current, @marks[depth].snapshot).sorted()
}

// Whether the transaction has written or added a page, and not rolled that back.
pub fn Pages.has_edits(self) -> Bool {
  claim result or @current == @marks[0].snapshot

  for depth in reverse 0..@marks.size {
    undo = @marks[depth].undo
    if undo.page_count < @current.size or not undo.originals.is_empty() { return true }
  }

  false
}

// Forgets every savepoint, and returns what would undo the whole transaction.
pub fn Pages.prepare_commit(edit self) -> Undo {
  claim @current == old @current
  claim undoes(result, @current, (old @marks)[0].snapshot)
  claim @marks.size == 1 and share_marks(self, old self, 1)

  @release_after(0)
  @marks[0].undo
}

// Starts the next transaction from the pages as they stand.
pub fn Pages.finish_commit(edit self) {
  claim @current == old @current
  claim @marks.size == 1 and @marks[0].snapshot == @current

  @marks = [mark_at("", @current)]
}
