// The command line, and the exit code for each way that a run can fail.
import cli
import io
import system
import ./draw { Draw, NoDraw, Refused }
import ./page_file { Damaged }
import ./player_list
import ./roster { InvalidRoster }
import ./session { Session }
import ./store { Busy, Replaced, Store }
import ./wording { Report }

// Only the store changes files, and it isn't used again after a commit has failed.
claim never uses files except [
  files.read,
  store.create,
  store.read_committed,
  Store.open,
  Store.commit,
]

claim before Store.commit(_) { Store.commit never failed }

// These two only commit a sound draw.
claim never uses Store.commit except [draw.create, Draw.commit]

// Keeps a tennis draw in FOLDER, safe from crashes.
data Options { folder: cli.File, command: Command }

Options is cli.Cli { folder as "FOLDER", command as "COMMAND" }

type Command =
  | new  // make a draw from standard input, which has a name or "bye" for each line
  | show  // print the draw as it was last committed
  | result(winner: Text, loser: Text, score: List<Text>)  // enter a result, and commit it
  | withdraw(player: Text)  // withdraw a player, and commit that
  | correct(winner: Text, loser: Text, score: List<Text>)  // replace a result, and commit it
  | erase(player: Text, opponent: Text)  // take back the result between them, and commit that
  | reinstate(player: Text)  // take back a withdrawal, and commit that
  | rename(player: Text, name: Text)  // give a player a new name, and commit that
  | session  // read edits, savepoints and commits from standard input (try help there)

fn print(text: Str) { io.write_stdout("{text}\n") }

// Makes one edit in a transaction of its own, and reports it once it's safe.
fn edit_once(folder: Path, change: fn(edit Draw) -> Report fails Refused) {
  claim before print(_) { Store.commit returned _ }

  var opened = Draw.open(folder)
  outcome = change(edit opened)
  opened.commit()
  print(outcome.into_text())
}

// A person at a terminal can answer a refusal. A script can't, and might go on to commit an edit
// that it meant to undo, so it's stopped.
fn run_session(folder: Path) {
  // An answer is printed only once its command is done, so "committed" follows the commit.
  claim before print(text) { last Session.answer returned :say(said) and said == text }

  var opened = Session.open(folder), input = io.stdin(), line_number = 0
  is_interactive = Terminal.is_terminal(:input)
  loop {
    if is_interactive { io.write_stdout("draw> ") }
    line = input.read_line() else break
    line_number += 1
    reply = opened.answer(line) catch Refused(refused) {
      if not is_interactive {
        fail Refused { reason: "line {line_number}: {refused.reason}" }
      }

      _ = report(1, refused.reason)
      continue
    }

    match reply {
      :say(text) => print(text)
      :nothing => {}
      :quit => break
    }
  }

  if opened.draw.store.pages.has_edits() {
    fail Refused { reason: "the session ended without a commit, so its last edits were dropped" }
  }
}

fn run(folder: Path, command: Command) {
  // These report nothing until it's stored.
  claim before print(_) { command is :show | :session or Store.commit returned _ }

  match command {
    :new => {
      list = io.read_stdin().into_text() else fail InvalidRoster { problem: "the list isn't UTF-8" }
      entrants = player_list.parse(list)
      draw.create(folder, entrants)
      print("made a draw of {entrants.line_count} lines")
    }
    :show => print(draw.describe_committed(folder))
    :result(winner, loser, score) =>
      edit_once(folder, (edit opened) => opened.enter_result(winner, loser, score.join(" ")))
    :withdraw(player) => edit_once(folder, (edit opened) => opened.withdraw(player))
    :correct(winner, loser, score) =>
      edit_once(folder, (edit opened) => opened.correct(winner, loser, score.join(" ")))
    :erase(first, second) => edit_once(folder, (edit opened) => opened.erase(first, second))
    :reinstate(player) => edit_once(folder, (edit opened) => opened.reinstate(player))
    :rename(player, name) => edit_once(folder, (edit opened) => opened.rename(player, name))
    :session => run_session(folder)
  }
}

fn report(exit_code: u8, message: Str) -> u8 {
  io.report(exit_code, "draw: {system.unquoted_line(message)}")
}

fn main() -> u8 {
  options = cli.read<Options>("draw") catch e { return cli.report(e) }
  run(options.folder.path(), options.command) catch failure {
    return match failure {
      Refused(refused) => report(1, refused.reason)
      InvalidRoster(invalid) => report(1, invalid.problem)
      NoDraw(_) => report(2, "there's no draw in that folder")
      Busy(_) => report(3, "the draw is busy: someone else is editing it")
      Replaced(_) =>
        report(3, "the draw was replaced while it was open, so these edits weren't stored")
      Damaged(damage) => report(3, "the draw is damaged: {damage.problem}")
      io.Error(error) => report(3, error.unquoted())
    }
  }

  0
}
