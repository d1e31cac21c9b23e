import cli
import io
import system
import ./board
import ./habits { Habits }
import ./holders
import ./session { Look, Patience }
import ./tracker { News, Tracker }
import ./tree { Tree }

// Tells waiting colleagues, in turn, when a shared document is free.
type Command =
  | look(share: cli.File, LookOptions)  // list the documents that have companions now
  | habits                              // print the built-in table of naming habits

Command is cli.Cli

type Wait = Duration where it > 0s, "has to be more than 0s"

const usual_stale = 12h

data LookOptions {
  habits: cli.File?,          // a table to use in place of the built-in one
  stale: Wait = usual_stale,  // how long a session can be idle before it's a likely leftover
}

LookOptions is cli.Cli { habits as "--habits FILE" }

fn load_habits(file: Path?) -> Habits {
  path = file else return Habits.built_in()
  Habits.parse(io.read_text(path))
}

fn look(share: Path, habits: Habits, stale: Duration) -> u8 {
  var tree = Tree.new(share)
  tree.refresh_all(habits)

  // A single look has no time to wait for quiet, or to see a program let go.
  var tracker = Tracker.new(habits, Patience { quiet: 0s, crash: stale, stale }, Clock.now())
  top = io.Folder.open_to_read(share)
  now = Clock.monotonic()
  instant = Look { began: now, ended: now }
  _ = tracker.observe(tree, News.none(), Set(), instant, path => holders.is_held(top, path))
  for line in board.lines(tracker) { Console.print(board.printable(line)) }

  problems = board.unreadable_folders(tree)
  for problem in problems { Log.line("whenfree: {system.unquoted_line(problem)}") }
  if problems.is_empty() { 0 } else { 1 }
}

fn main() -> u8 {
  command = cli.read<Command>("whenfree") catch e { return cli.report(e) }
  match command {
    :look(share, options) => {
      habits = load_habits(options.habits?.path()) catch e {
        return io.report(2, "whenfree: --habits: {e}")
      }

      look(share.path(), habits, options.stale) catch e { io.report(1, "whenfree: {e}") }
    }
    :habits => {
      Console.print(habits.built_in_table().trim_end())
      0
    }
  }
}
