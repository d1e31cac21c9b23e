// The watcher's loop.
import system
import tasks
import ./board
import ./survey { Survey }

// `problems` has the last round's, so that each is logged once however long it lasts.
type Watcher { survey: Survey, problems: Set<Text> = Set() }

// Watches until the task is canceled. A round that fails is logged, and the next one tries again.
pub fn run(take survey: Survey) {
  var watcher = Watcher { survey }
  while not tasks.is_canceled() {
    problems = watcher.round() catch e {
      if tasks.is_canceled() { return }
      watcher.survey.note_gap()
      ["{e}"]
    }

    for problem in problems {
      if not watcher.problems.has(problem) { log(problem) }
    }

    watcher.problems = Set.of(problems)
  }
}

fn log(line: Str) { Log.line(system.unquoted_line(line)) }

// Returns the problems that it met and carried on from.
fn Watcher.round(edit self) -> List<Text> {
  @survey.catch_up()
  for event in @survey.conclude(Set()) {
    match event {
      :renamed(from, to) => log("{from}: renamed to {to}")
      :changed(_, :busy) => {}
      :changed(document, standing) => log("{document}: {board.describe(standing)}")
    }
  }

  board.unreadable_folders(@survey.tree)
}
