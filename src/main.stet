import cli
import io
import sockets
import system
import zone
import ./board
import ./closers { Closers }
import ./desk { Desk }
import ./editors
import ./feed
import ./habits { Habits }
import ./holders
import ./inbox { Inbox }
import ./leases
import ./line { Line }
import ./news { News }
import ./notices
import ./scope { NoSuchFolder, Scope }
import ./session { Look, Patience }
import ./survey { Pace, Survey }
import ./tracker { Memory, Tracker }
import ./tree { Tree, changed_at }
import ./watcher

// The only file that's ever removed is in the desk's folder of notices, has a notice's name, and
// has been found not to be a companion.
claim before io.Folder.remove(folder, name, _) {
  desk.is_notices_folder(folder)
    and notices.has_heading(name)
    and last Habits.is_companion(_, name) returned false
}

// The only files that are ever written are the board, the state and the notices.
claim before io.Folder.save(folder, name, _, _, _) {
  (desk.is_top_folder(folder) and name is "status.txt" | "state.json")
    or (desk.is_notices_folder(folder) and notices.has_heading(name))
}

// The only folders that are ever made are the desk and its own two.
claim before io.Folder.make_folders(folder, name, _, _) {
  desk.is_top_folder(folder) and name is "requests" | "notices"
}

claim never uses io.Folder.open_or_create except [desk.Desk.open]

// Only a round tells anyone that it's their turn.
claim never uses notices.your_turn except [watcher.Watcher.round]

// There's no other way in which it removes, renames or writes a file.
claim never uses files except [
  files.read,
  io.Folder.open_or_create,
  io.Folder.lock,
  io.Folder.make_folders,
  io.Folder.save,
  io.Folder.sync,
  io.File.sync,
  io.Folder.remove,
]

// Opening a file waits for any lease on it. So outside leases.stet only folders are
// opened, apart from the habits and the state, which are read once at the start.
claim never uses Disk.open except [
  leases.open,
  leases.is_open_for_writing,
  leases.save,
  leases.sync_names,
  io.Folder.open_to_read,
  io.Folder.open_or_create,
  io.Folder.subfolder,
  io.Folder.make_folders,
  io.Folder.list,
  io.Folder.list_names,
  io.Folder.exists,
  io.Folder.remove,
  io.is_within,
  tree.changed_at,
  feed.Feed.start,
  feed.Feed.listen,
  desk.Desk.load,
  load_habits,
]

claim never uses FileInfo.has_writer_in except [leases.is_open_for_writing]

// Tells waiting colleagues, in turn, when a shared document is free.
type Command =
  | watch(share: cli.File, WatchOptions)  // follow the sessions and serve the waiting line
  | look(share: cli.File, LookOptions)    // list the documents that have companions now
  | habits                                // print the built-in table of naming habits

Command is cli.Cli

type Wait = Duration where it > 0s, "has to be more than 0s"

const usual_stale = 12h

data LookOptions {
  skip: List<Text>,           // a folder to leave out, by its path from the share's top
  habits: cli.File?,          // a table to use in place of the built-in one
  stale: Wait = usual_stale,  // how long a session can be idle before it's a likely leftover
}

LookOptions is cli.Cli { skip as "--skip FOLDER", habits as "--habits FILE" }

data WatchOptions {
  desk: cli.File,  // the folder for requests and notices, which may be inside the share
  skip: List<Text>,  // a folder to leave out, by its path from the share's top
  habits: cli.File?,  // a table to use in place of the built-in one
  turn: Wait = 5m,  // how long someone has to open the document before the next person is told
  quiet: Wait = 10s,  // how long a companion has to stay away before its session is over
  crash: Wait = 2m,  // how long after its program lets go a session is a likely leftover
  stale: Wait = usual_stale,  // how long any session can be idle before it's a likely leftover
  poll: Wait = 1s,  // the time between looks at what has changed or is waited for
  rescan: Wait = 1m,  // the time between listings of the whole share
}

WatchOptions is cli.Cli {
  desk as "--desk FOLDER", skip as "--skip FOLDER", habits as "--habits FILE"
}

data UnusableHabits { why: LogLine }

fn load_habits(file: Path?) -> Habits {
  path = file else return Habits.built_in()
  Habits.parse(io.read_text(path)) catch e { fail UnusableHabits { why: "{e}" } }
}

fn watch(share: Path, habits: Habits, options: WatchOptions) -> u8 {
  // This also stops it now if the share's path is wrong.
  scope = Scope.skipping(share, options.skip)
  desk_path = options.desk.path()
  if io.exists(desk_path) and io.is_within(share, desk_path) {
    return io.report(2, "whenfree: --desk can't be the share, or a folder above it")
  }

  turns = watcher.Turns {
    length: options.turn,
    quiet: options.quiet,
    local: zone.local(system.time_zone()),
  }

  desk = Desk.open(desk_path)
  desk_stat = io.stat(desk_path)
  var state = desk.load()
  state.vet(scope)
  patience = Patience { quiet: options.quiet, crash: options.crash, stale: options.stale }
  pace = Pace { poll: options.poll, rescan: options.rescan }
  _ = sockets.until_signal([:int, :term, :hup], 10s, () => {
    inbox = Inbox.new(desk.requests_path(), habits, options.quiet)
    survey =
      Survey.new(share, scope, desk_stat, habits, patience, pace, state.memory, state.sightings)
    watcher.run(desk, survey, inbox, state.line(), turns)
  })

  0
}

fn look(share: Path, habits: Habits, options: LookOptions) -> u8 {
  var tree = Tree.new(share, Scope.skipping(share, options.skip))
  tree.refresh_all(habits)

  // A single look has no time to wait for quiet, or to see a program let go.
  patience = Patience { quiet: 0s, crash: options.stale, stale: options.stale }
  now = Clock.monotonic()
  var tracker = Tracker.new(habits, patience, Memory {}, Clock.now(), now)
  top = io.Folder.open_to_read(share)
  instant = Look { began: now, ended: now }
  _ = tracker.observe(
    tree,
    News.none(),
    Set(),
    instant,
    path => holders.is_held(top, path),
    path => changed_at(top, path),
    path => editors.read_start(top, path),
  )
  for line in board.lines(tracker, Closers.new(habits, patience.quiet), Line.new()) {
    Console.print(board.printable(line))
  }

  problems = board.unreadable_folders(tree)
  for problem in problems { Log.line("whenfree: {system.unquoted_line(problem)}") }
  if problems.is_empty() { 0 } else { 1 }
}

fn run(command: Command) -> u8 {
  match command {
    :watch(share, options) => watch(share.path(), load_habits(options.habits?.path()), options)
    :look(share, options) => look(share.path(), load_habits(options.habits?.path()), options)
    :habits => {
      Console.print(habits.built_in_table().trim_end())
      0
    }
  }
}

fn main() -> u8 {
  command = cli.read<Command>("whenfree") catch e { return cli.report(e) }
  run(command) catch e {
    match e {
      UnusableHabits(table) => io.report(2, "whenfree: --habits: {table.why}")
      NoSuchFolder(skip) =>
        io.report(2, "whenfree: --skip: there's no folder {skip.path} below the share's top")
      else => io.report(1, "whenfree: {e}")
    }
  }
}
