// The changes that the kernel reports below one folder. The watcher also lists the folders, so it
// carries on without these, as it has to for other computers' changes to a network disk.
import file_watch
import system
import tasks
import unix { Change }
import ./scope { Scope }

pub type Feed {
  top: Path,
  scope: Scope,
  watch: file_watch.TreeWatch? = none,
  has_complained: Bool = false,
}

pub fn Feed.new(top: Path, take scope: Scope) -> Feed { Feed { top, scope } }

// Nothing is reported from a left-out folder, so a move to or from one is like one from outside.
fn is_left_out(scope: Scope, name: [u8], is_folder: Bool) -> Bool {
  path = system.decode_file_name(name)
  if is_folder { scope.leaves_out_folder(path) } else { scope.leaves_out(path) }
}

// Starts the watch, unless it's running. Call it before a listing, so that no change is missed.
pub fn Feed.start(edit self) {
  if @watch is not none { return }
  @watch = file_watch.watch_tree_filtered(
    @top,
    [],
    (name, is_folder) => is_left_out(@scope, name, is_folder),
  ) catch e {
    return @complain("{e}")
  }

  @has_complained = false
}

fn Feed.complain(edit self, why: LogLine) {
  if @has_complained or tasks.is_canceled() { return }
  Log.line("no reports of changes, so relying on listings: {why}")
  @has_complained = true
}

// Waits for `time`, and returns the changes since the last call, in order. If the watch breaks, the
// last of them is :events_lost.
pub fn Feed.listen(edit self, time: Duration) -> List<Change> {
  var changes = List<Change>()
  tasks.limit_waits(time, () => {
    @collect(edit changes) catch e {
      @watch = none
      @complain("{e}")
      changes.push(Change { id: -1, kind: :events_lost })
    }

    _ = tasks.sleep(forever)
  })

  changes
}

// Once the folder has been removed or moved, the watch fails.
fn Feed.collect(edit self, edit changes: List<Change>) {
  edit watch = @watch else return
  while watch.next_skipping((name, is_folder) => is_left_out(@scope, name, is_folder))
      is some(batch) {
    changes.append(batch)
  }
}
