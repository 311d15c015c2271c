// The command line, and the exit code for each way that a run can fail.
import cli
import io
import system
import ./draw { Draw, NoDraw, Refused }
import ./page_file { Damaged }
import ./roster { InvalidRoster }
import ./store { Busy, Store }

// Keeps a tennis draw in FOLDER, safe from crashes.
data Options { folder: cli.File, command: Command }

Options is cli.Cli { folder as "FOLDER", command as "COMMAND" }

type Command =
  | new  // make a draw from standard input, which has a name or "bye" for each line
  | show  // print the draw as it was last committed
  | result(winner: Text, loser: Text, score: List<Text>)  // enter a result, and commit it
  | withdraw(player: Text)  // withdraw a player, and commit that

fn print(text: Str) { io.write_stdout("{text}\n") }

// Makes one edit in a transaction of its own, and reports it once it's safe.
fn edit_once(folder: Path, change: fn(edit Draw) -> Text fails Refused) {
  claim before print(_) { Store.commit returned _ }

  var opened = Draw.open(folder)
  outcome = change(edit opened)
  opened.store.commit()
  print(outcome)
}

fn run(folder: Path, command: Command) {
  match command {
    :new => {
      list = io.read_stdin().into_text() else fail InvalidRoster { problem: "the list isn't UTF-8" }
      entrants = roster.parse(list)
      draw.create(folder, entrants)
      print("made a draw of {entrants.line_count} lines")
    }
    :show => print(draw.describe_committed(folder))
    :result(winner, loser, score) =>
      edit_once(folder, (edit opened) => opened.enter_result(winner, loser, score.join(" ")))
    :withdraw(player) => edit_once(folder, (edit opened) => opened.withdraw(player))
  }
}

fn report(exit_code: u8, message: Str) -> u8 {
  io.report(exit_code, "draw: {system.unquoted_line(message)}")
}

fn main() -> u8 {
  options = cli.read<Options>("draw") catch e { return cli.report(e) }
  run(options.folder.path(), options.command) catch failure {
    return match failure {
      Refused(refused) => report(1, refused.reason)
      InvalidRoster(invalid) => report(1, invalid.problem)
      NoDraw(_) => report(2, "there's no draw in that folder")
      Busy(_) => report(3, "the draw is busy: someone else is editing it")
      Damaged(damage) => report(3, "the draw is damaged: {damage.problem}")
      io.Error(error) => report(3, error.unquoted())
    }
  }

  0
}
