// Keeps pages in a folder, and commits a transaction's changes to them all or not at all.
//
// A commit saves the old contents of the pages in the file `journal`, overwrites them in the file
// `pages`, and removes the journal, which is the moment when it takes effect. Whoever finds a
// journal puts those contents back. That can be repeated, so a crash during it does no harm.
//
// Each commit also renews the seal in page 0 (see seal.stet). Its digest shows whether all the
// pages are one commit's. Its stamp makes page 0 unlike any other commit's, so recovery can tell
// its own file from another copy, and leaves that alone. A file from an older build is unsealed,
// and has other checksums, so the journal records the format in which to put the pages back.
//
// There are two locks. An editor holds the folder's for as long as it runs. The page file's is held
// only to load or to commit, so others can read while a transaction is open.
import io
import ./journal { Journal }
import ./page_file { Damaged, page_size, read_page, read_pages, write_page }
import ./pages { Page, Pages, Undo, undoes }
import ./seal { Format, format_of, is_intact, same_contents, sealed_header }

// This is long enough for a queue of single commands, but not for a referee's open session.
const editor_wait = 5s

// The folder is held open, so that a commit can't land in another that has since taken its name.
// `path` is the name that it was opened by. `stored` is the pages as they were last read from the
// file, or committed to it, and `format` is theirs.
pub type Store {
  pub pages: Pages,
  pub readonly stored: ProofOnly<List<Page>>,
  format: Format,
  path: Path,
  folder: io.Folder,
  editor_lock: io.Lock,
}
  claim @format == format_of(@stored)

// Whether the transaction's first mark stands for what's in the file.
pub spec fn starts_from_file(store: Store) -> Bool { store.pages.marks[0].snapshot == store.stored }

// Another editor has the store open.
pub data Busy {}

// The folder or its page file is no longer the one that the transaction started from.
pub data Replaced {}

// Makes an empty store, unless the folder has one already.
pub fn create(path: Path) {
  io.make_folders(path)
  _ = io.Folder.open_to_edit(path).open_to_write("pages")
}

// Returns the pages as of the last commit, after recovering from a crash if there was one.
pub fn read_committed(path: Path) -> List<Page> {
  claim if succeeds { last read_pages returned found and found == result }

  load(io.Folder.open_to_edit(path))
}

// Whether the latest lock was taken on this file, keeps out those it has to, and is still held.
spec fn is_locked(file: io.File, to_write: Bool) -> Bool {
  io.File.unlock never called
    and last io.File.lock(locked, _, shared) returned _
    and locked.handle == file.handle
    and not (to_write and shared)
}

// Whether the folder has been synced since the latest lock, so that its journal can't come or go.
spec fn is_settled() -> Bool {
  io.File.lock returned _ and after io.File.lock(_) returned _ { io.Folder.sync returned _ }
}

fn load(folder: io.Folder) -> List<Page> {
  // Pages are read under the same lock as was held to see that there's no journal, or to undo it.
  claim before read_pages(file) {
    is_locked(file, to_write: false) and after io.File.lock(_) returned _ {
      io.Folder.exists(_, "journal") returned false or recover returned _
    }
  }

  claim before write_page(file, _, _) { is_locked(file, to_write: true) }
  claim before io.File.resize(file, _) { is_locked(file, to_write: true) }
  claim before io.Folder.exists(_, _) { is_settled() }
  claim before io.Folder.read(_, _, _) { is_settled() }
  claim if succeeds { last read_pages returned found and found == result }

  file = folder.open("pages")
  file.lock(shared: true)

  // A run that was killed may have added or removed the journal without syncing that. We're about
  // to rely on whether it's there, so a power cut mustn't change that afterward.
  folder.sync()
  if not folder.exists("journal") { return read_pages(file) }

  file.close()
  writable = lock_to_write(folder)
  recover(folder, writable)
  read_pages(writable)
}

fn lock_to_write(folder: io.Folder) -> io.File {
  file = folder.open_to_write("pages", create: false)
  file.lock()
  file
}

fn recover(folder: io.Folder, file: io.File) {
  claim before restore(_, undo, format) {
    any io.Folder.read(_, name, _) returned saved {
      name == "journal"
        and journal.decode(saved) is some(found)
        and found.undo == undo
        and found.format == format
    }
  }

  claim before io.Folder.remove(_, name, durable) {
    name == "journal" and durable and restore returned _
  }

  // It only leaves the pages alone if there's no journal.
  claim if succeeds {
    io.Folder.remove returned _ or io.Folder.read failed io.Error { reason: :missing, .. }
  }

  // Others may have recovered, or even committed and crashed, while we waited for the lock.
  folder.sync()
  saved = folder.read("journal") catch io.Error { reason: :missing, .. } { return }

  // The journal only gets its name once it's whole, so a crash can't explain a bad one.
  found = journal.decode(saved) else fail Damaged { problem: "the journal can't be read" }
  if is_another_copy(file, found) {
    fail Damaged { problem: "the journal belongs to another copy of the draw" }
  }

  restore(file, found.undo, found.format)
  folder.remove("journal")
}

// Whether the file has a whole page that the journal's commit neither found there nor wrote.
fn is_another_copy(file: io.File, found: Journal) -> Bool {
  // After a power cut, a page that was being added can show what the disk held earlier. So those
  // only count in the first commit, which has no other pages to go by, and no draw to lose.
  count = if found.undo.page_count > 0 { found.undo.page_count } else { file.size() / page_size }
  for number in 0..count {
    // The crash may have torn it, or left it unreadable until it's written again.
    (page, format) = read_page(file, number) catch _ { continue }
    if not found.knows(number, page, format) { return true }
  }

  false
}

spec fn is_written(number: Size) -> Bool { write_page(number: number) returned _ }

fn restore(file: io.File, undo: Undo, format: Format) {
  claim before write_page(_, number, page, used) {
    undo.originals.get(number) == page and used == format
  }

  claim before write_page(_, _, _) { io.File.sync never called }
  claim before io.File.resize(_, size) {
    size == undo.page_count * page_size and io.File.sync never called
  }

  // Every page in the journal is put back.
  claim if succeeds {
    every number, _ in undo.originals { is_written(number) }
  }

  claim if succeeds { io.File.resize returned _ and io.File.sync returned _ }

  // A commit never shrinks the file.
  if file.size() / page_size < undo.page_count {
    fail Damaged { problem: "the journal is for more pages than there are" }
  }

  for number, page in undo.originals { write_page(file, number, page, format) }
  file.resize(undo.page_count * page_size)
  file.sync()
}

// Opens the store for editing, and starts a transaction.
pub fn Store.open(path: Path) -> Store {
  // No other editor can commit once the pages have been read.
  claim before load(_) { io.Folder.lock(shared: false) returned _ }
  claim if succeeds { last read_pages returned found and found == result.stored }
  claim if succeeds { result.path.bytes == path.bytes }
  claim if succeeds {
    result.pages.current == result.stored
      and result.pages.marks.size == 1
      and starts_from_file(result)
  }

  folder = io.Folder.open_to_edit(path)
  editor_lock = folder.lock(editor_wait) catch io.Error { reason: :busy, .. } { fail Busy {} }

  pages = Pages(load(folder))
  format = format_of(pages.current)
  Store { stored: proof_only(pages.current), pages, format, path, folder, editor_lock }
}

// Whether this file has been read since the latest lock, and had just these pages.
spec fn is_seen_to_hold(file: io.File, pages: [Page]) -> Bool {
  (after io.File.lock(_) returned _ { read_pages returned _ })
    and last read_pages(seen) returned found
    and seen.handle == file.handle
    and found == pages
}

// Whether this path has been looked up, and led to this open folder.
spec fn is_seen_at(path: Path, folder: io.Folder) -> Bool {
  (last io.stat(asked) returned some(named)
    and asked.bytes == path.bytes
    and last io.Folder.stat(held, within) returned some(opened)
    and held.handle == folder.handle
    and within.is_empty()
    and named.is_same_file(opened))
}

fn is_name_of(path: Path, folder: io.Folder) -> Bool {
  // A path that was opened can only turn invalid by running into a loop of links.
  found = io.stat(path) catch io.Error { reason: :invalid, .. } { none }
  found is some(named) and folder.stat() is some(opened) and named.is_same_file(opened)
}

// Makes the transaction durable, and starts the next. After a failure the store has to be opened
// again, since only recovery can tell whether the commit took effect.
pub fn Store.commit(edit self) {
  proved require starts_from_file(self)
  claim same_contents(@pages.current, old @pages.current)
  claim @pages.marks.size == 1 and starts_from_file(self)
  claim @stored == if succeeds { @pages.current } else { old @stored }

  claim if succeeds { write_changes returned _ or @pages.current == old @stored }

  // Edits only go to the folder that has the store's name as the commit begins.
  claim before write_changes(folder, _, _, _) { is_seen_at(old @path, folder) }
  claim @path.bytes == old @path.bytes

  // No lock stops a copy from being put in the file's place, and a page only makes sense among
  // those that the transaction started from.
  claim before write_page(file, _, _) { is_seen_to_hold(file, old @stored) }
  claim if fails Replaced(_) {
    not is_seen_at(old @path, @folder) or (last read_pages returned found and found != old @stored)
  }

  // Every page that's new or different is written, with what the transaction has for it.
  claim before write_page(_, number, page) {
    if number == 0 {
      last sealed_header(edited) returned header and edited == old @pages.current and header == page
    } else {
      (old @pages.current).get(number) == page
    }
  }

  claim if succeeds {
    every number, page in @pages.current { (old @stored).get(number) == page or is_written(number) }
  }

  // The pages that it leaves have a seal, and match it.
  claim before write_changes(_, _, _, current) {
    format_of(current) is :sealed and is_intact(current)
  }

  // What goes into the journal leads back to the last commit, in the format that it had.
  claim before write_changes(_, undo, format, current) {
    same_contents(current, old @pages.current)
      and undoes(undo, current, old @stored)
      and format == format_of(old @stored)
  }

  if @pages.has_edits() {
    seal.renew(edit @pages, @format)
    undo = @pages.prepare_commit()
    if not is_name_of(@path, @folder) { fail Replaced {} }
    write_changes(@folder, undo, @format, @pages.current)
    @format = :sealed
  }

  @pages.finish_commit()
  @stored = proof_only(@pages.current)
}

// Whether a transaction has written this page, or added it.
spec fn is_due(undo: Undo, number: Size) -> Bool {
  undo.originals.has(number) or number >= undo.page_count
}

// `format` is the one that the file has now. It's always left sealed.
fn write_changes(folder: io.Folder, undo: Undo, format: Format, current: [Page]) {
  // A page is only overwritten once a saved journal can put it back, or cut it off.
  claim before write_page(_, number, page, used) {
    (any io.Folder.save(_, name, saved, _, durable) returned _ {
      name == "journal" and durable and saved == journal.encode(undo, format, current)
    })
      and is_due(undo, number)
      and page == current[number]
      and used is :sealed
  }

  // Readers are kept out from before the journal appears until it's gone.
  claim before io.Folder.save(_, _, _, _, _) { io.File.lock(shared: false) returned _ }
  claim before write_page(file, _, _) { is_locked(file, to_write: true) }
  claim io.File.unlock never called and io.File.close never called

  // The journal stays until the last page has been synced.
  claim before write_page(_, _, _) { io.File.sync never called }
  claim before io.File.sync(_) {
    every number in 0..current.size {
      if is_due(undo, number) { is_written(number) }
    }
  }

  claim before io.Folder.remove(_, name, durable) {
    name == "journal" and durable and io.File.sync returned _
  }

  claim if succeeds { io.Folder.remove returned _ }
  claim if succeeds {
    every number in 0..current.size {
      if is_due(undo, number) { is_written(number) }
    }
  }

  file = lock_to_write(folder)
  if not undo.leads_back(current, read_pages(file)) { fail Replaced {} }
  folder.save("journal", journal.encode(undo, format, current))
  for number, _ in undo.originals { write_page(file, number, current[number], :sealed) }

  for number in undo.page_count..current.size {
    invariant every other in 0..number {
      if is_due(undo, other) { is_written(other) }
    }

    write_page(file, number, current[number], :sealed)
  }

  file.sync()
  folder.remove("journal")
}
