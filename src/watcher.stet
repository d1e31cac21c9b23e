// The watcher's loop.
import system
import tasks
import ./board
import ./desk { Desk }
import ./inbox { Inbox }
import ./line { Line }
import ./survey { Survey }

// `problems` has the last round's, so that each is logged once however long it lasts.
type Watcher { survey: Survey, inbox: Inbox, line: Line, problems: Set<Text> = Set() }

// Watches until the task is canceled. A round that fails is logged, and the next one tries again.
pub fn run(desk: Desk, take survey: Survey, take inbox: Inbox) {
  var watcher = Watcher { survey, inbox, line: Line.new() }
  while not tasks.is_canceled() {
    problems = watcher.round(desk) catch e {
      if tasks.is_canceled() { return }
      watcher.survey.note_gap()
      ["{e}"]
    }

    for problem in problems {
      if not watcher.problems.has(problem) { log(problem) }
    }

    watcher.problems = Set.of(problems)
  }
}

fn log(line: Str) { Log.line(system.unquoted_line(line)) }

// Returns the problems that it met and carried on from.
fn Watcher.round(edit self, desk: Desk) -> List<Text> {
  @survey.catch_up()
  var problems = @inbox.update(desk.requests(), @survey, edit @line)
  for event in @survey.conclude(@line.wanted()) {
    match event {
      :renamed(from, to) => {
        log("{from}: renamed to {to}")
        @line.follow_rename(from, to)
      }
      :changed(_, :busy) => {}
      :changed(document, standing) => log("{document}: {board.describe(standing)}")
    }
  }

  problems.append(board.unreadable_folders(@survey.tree))
  desk.show_board(board.page(@survey.tracker, @line, problems))
  problems
}
