// The commands of a session. A session is always in a transaction, and a commit starts the next.
import ./draw { Draw, Refused }
import ./pages { Pages, lists_changes, same_marks }
import ./request { Edit, Line, Request }
import ./seal { same_contents }
import ./spelling
import ./store { Store }
import ./wording { Report }

const help = """
  result WINNER LOSER [SCORE]   enter a result
  withdraw PLAYER               withdraw a player, so that the opponent advances
  correct WINNER LOSER [SCORE]  replace the result between two players
  erase PLAYER PLAYER           take back the result between two players
  reinstate PLAYER              take back a withdrawal
  rename PLAYER NAME            give a player a new name
  savepoint NAME                set a mark
  rollback to NAME              undo all that came after the mark, which stays set
  release NAME                  forget the mark and later ones, but keep the edits
  rollback                      undo all that came after the last commit
  commit                        store the edits, and forget every mark
  show                          print the draw, with the edits so far
  status                        list the marks, and say whether there's anything to commit
  quit                          leave, and drop what isn't committed
  Put double quotes around a name that has a space or an apostrophe.
  """

pub type Reply = say(Text) | nothing | quit

// `is_in_doubt` says that a rollback was refused, so the edits may include some that were meant to
// be undone.
pub type Session { pub readonly draw: Draw, is_in_doubt: Bool = false }

pub fn Session.open(folder: Path) -> Session { Session { draw: Draw.open(folder) } }

// Lines that were pasted at a terminal run before anyone has read the answers. So after a rollback
// is refused, the next commit is too.
pub fn Session.answer(edit self, typed: [u8]) -> Reply {
  spec asked = Line.split(typed).request()
  claim before Store.commit(_) { not old @is_in_doubt }
  claim if old @is_in_doubt and asked is :commit {
    fails Refused(_) and identical(@draw, old @draw) and not @is_in_doubt
  } else if succeeds or fails Refused(_) {
    @is_in_doubt == if asked.is_rollback() { fails } else { old @is_in_doubt }
  }

  claim before Store.commit(_) { Store.commit never failed }
  claim if succeeds or fails Refused(_) { Store.commit never failed }
  claim if succeeds { last carry_out returned reply and reply == result }

  line = Line.split(typed)
  request = line.request()
  reply = {
    if @is_in_doubt and request is :commit {
      fail Refused { reason: "a rollback was refused: check with show, then commit again" }
    }

    carry_out(edit @draw, request)
  } catch Refused(refused) {
    @note_outcome(request, is_refused: true)
    fail refused
  }

  @note_outcome(request, is_refused: false)
  reply
}

fn Session.note_outcome(edit self, request: Request, is_refused: Bool) {
  @is_in_doubt = match request {
    :commit => false  // Only one commit is held back.
    _ if request.is_rollback() => is_refused
    else => @is_in_doubt
  }
}

fn carry_out(edit draw: Draw, request: Request) -> Reply {
  claim before Store.commit(_) { request is :commit }
  claim before Store.commit(_) { Store.commit never failed }
  claim if succeeds or fails Refused(_) { Store.commit never failed }
  claim if fails Refused(_) {
    draw.store.pages.current == old draw.store.pages.current
      and same_marks(draw.store.pages, old draw.store.pages)
      and draw.roster.names == old draw.roster.names
  }

  // It says "committed" when it has stored every edit, and at no other time.
  claim if succeeds {
    (result is :say(said) and said == "committed") == (Store.commit returned _)
  }

  claim if succeeds and Store.commit returned _ {
    same_contents(draw.store.stored, old draw.store.pages.current)
  }

  :say(match request {
    :change(wanted) => make_edit(edit draw, wanted).into_text()
    :savepoint(name) => set_savepoint(edit draw, name)
    :rollback_to(name) => roll_back_to(edit draw, name)
    :release(name) => release(edit draw, name)
    :rollback => roll_back(edit draw)
    :commit => commit(edit draw)
    :show => wording.describe_draw(draw.store.pages.current, draw.roster)
    :status => status(draw.store.pages)
    :help => help
    :quit => return :quit
    :nothing => return :nothing
    :invalid(mistake, _) => fail Refused { reason: mistake.reason }
  })
}

fn make_edit(edit draw: Draw, wanted: Edit) -> Report {
  match wanted {
    :result(winner, loser, score) => draw.enter_result(winner, loser, score)
    :withdraw(player) => draw.withdraw(player)
    :correct(winner, loser, score) => draw.correct(winner, loser, score)
    :erase(first, second) => draw.erase(first, second)
    :reinstate(player) => draw.reinstate(player)
    :rename(player, name) => draw.rename(player, name)
  }
}

fn commit(edit draw: Draw) -> Text {
  draw.commit()
  wording.committed
}

fn set_savepoint(edit draw: Draw, name: Str) -> Text {
  if name.is_empty() or not spelling.is_printable(name) {
    fail Refused { reason: "a savepoint needs a name that can be printed" }
  }

  draw.set_savepoint(name)
  "set savepoint {name}"
}

fn savepoint_depth(pages: Pages, name: Str) -> Size {
  pages.find_savepoint(name) else fail Refused { reason: "there's no savepoint named {name}" }
}

fn roll_back_to(edit draw: Draw, name: Str) -> Text {
  spec was = old draw.store.pages
  claim if was.find_savepoint(name) is some(depth) {
    succeeds and draw.store.pages.current == was.marks[depth].snapshot
  } else {
    fails
  }

  claim before describe_restored(numbers) {
    was.find_savepoint(name) is some(depth)
      and lists_changes(numbers, was.marks[depth].snapshot, was.current)
  }

  depth = savepoint_depth(draw.store.pages, name)
  "back at savepoint {name}: {describe_restored(draw.roll_back_to(depth))}"
}

fn roll_back(edit draw: Draw) -> Text {
  claim draw.store.pages.current == old draw.store.stored
  claim before describe_restored(numbers) {
    lists_changes(numbers, old draw.store.stored, old draw.store.pages.current)
  }

  "back at the last commit: {describe_restored(draw.roll_back_to(0))}"
}

fn release(edit draw: Draw, name: Str) -> Text {
  draw.release_after(savepoint_depth(draw.store.pages, name) - 1)
  "released savepoint {name}"
}

fn describe_restored(numbers: [Size]) -> Text {
  match numbers {
    [] => "no page to restore"
    [number] => "restored page {number}"
    else => "restored pages {numbers.map(number => "{number}").join(", ")}"
  }
}

fn status(pages: Pages) -> Text {
  names = pages.marks[1..].map(mark => mark.name)
  marks = if names.is_empty() { "no savepoints" } else { "savepoints: {names.join(" > ")}" }
  "{marks}\n{if pages.has_edits() { "there are edits to commit" } else { "nothing to commit" }}"
}
