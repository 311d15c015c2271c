// A draw in its folder: the rules and the store put together.
import io
import ./bracket
import ./roster { Roster }
import ./store { Store }
import ./wording

// The referee asked for something that can't be done, and nothing has changed.
pub data Refused { reason: Text }

pub data NoDraw {}

pub fn create(folder: Path, roster: Roster) {
  store.create(folder)
  var opened = Store.open(folder)

  // A store has no pages if the run that made it didn't get as far as its commit.
  if not opened.pages.current.is_empty() { fail Refused { reason: "there's a draw there already" } }
  bracket.create(edit opened.pages, roster)
  opened.commit()
}

pub fn describe_committed(folder: Path) -> Text {
  pages = store.read_committed(folder) catch io.Error { reason: :missing, .. } { fail NoDraw {} }
  if pages.is_empty() { fail NoDraw {} }
  wording.describe_draw(pages, bracket.load(pages))
}
