// What the scenes share: a draw to start from, some edits, and ways to look at the outcome.
import server/scenarios { CommandResult, read_file_bytes, run_command }
import ../main { with_machine }
import ../page_file
import ../pages { Page, blank_page }
import ../seal

pub const entrants = "Ann\nbye\nBo\nCy\nDi\nEd\nFlo Ray\nGus\n"

// Runs the scene on a machine that has a new draw in the folder "cup".
pub fn with_draw(scene: fn()) {
  with_machine(() => {
    expect run_command("cup new", input: entrants) == printed("made a draw of 8 lines")
    scene()
  })
}

pub fn printed(text: Str) -> CommandResult { CommandResult { stdout: "{text}\n" } }

pub fn failed(exit_code: Int, message: Str) -> CommandResult {
  CommandResult { exit_code, stderr: "draw: {message}\n" }
}

// A script that printed some answers before a line was refused.
pub fn stopped(answers: Str, message: Str) -> CommandResult {
  CommandResult { ..failed(1, message), stdout: "{answers}\n" }
}

pub fn run_session_of(lines: Str) -> CommandResult { run_command("cup session", input: lines) }

pub fn enter_all(edits: [Str]) {
  expect run_session_of("{edits.join("\n")}\ncommit\n").exit_code == 0
}

// Gus beats Flo Ray, and is the champion by two walkovers.
pub fn enter_title_by_walkovers() {
  enter_all([
    "result Bo Cy",
    "result Ann Bo",
    "result Di Ed",
    "withdraw Di",
    "withdraw Ann",
    "result Gus 'Flo Ray' 6-4",
  ])
}

// This overwrites two pages and adds a third.
pub fn growing_session() -> Text {
  "withdraw Di\nsavepoint mark\nwithdraw Gus\nrollback to mark\nresult Bo Cy {"6".repeat(5000)}\ncommit\n"
}

pub fn stored_pages() -> List<u8> {
  read_file_bytes("cup/pages") else panic("the draw has been made")
}

// A draw's pages, without their checksums.
pub fn contents_of(folder: Str) -> List<Page> {
  file = read_file_bytes("{folder}/pages") else panic("the draw has been made")
  file.chunks(page_file.page_size).map(block => {
    var page = blank_page
    page.copy_from(block[..page.size])
    page
  })
}

// A page file, as a build from before seals would have written it.
pub fn unsealed(take contents: List<Page>) -> List<u8> {
  var file = List<u8>()
  contents[0][seal.seal_at..].fill(0)
  for number, page in contents {
    file.extend(page)
    file.put_le32(page_file.checksum(number, page, :unsealed))
  }

  file
}

pub fn unsealed_file(folder: Str) -> List<u8> { unsealed(contents_of(folder)) }
