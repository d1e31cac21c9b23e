// The changes that the kernel reports below one folder. The watcher also lists the folders, so it
// carries on without these, as it has to for other computers' changes to a network disk.
import file_watch
import tasks
import unix { Change }

pub type Feed { top: Path, watch: file_watch.TreeWatch? = none, has_complained: Bool = false }

pub fn Feed.new(top: Path) -> Feed { Feed { top } }

// Starts the watch, unless it's running. Call it before a listing, so that no change is missed.
pub fn Feed.start(edit self) {
  if @watch is not none { return }
  @watch = file_watch.watch_tree(@top, []) catch e { return @complain("{e}") }
  @has_complained = false
}

fn Feed.complain(edit self, why: LogLine) {
  if @has_complained or tasks.is_canceled() { return }
  Log.line("no reports of changes, so relying on listings: {why}")
  @has_complained = true
}

// Waits for `time`, and returns the changes since the last call, in order. If the watch breaks, the
// last of them is :events_lost.
pub fn Feed.listen(edit self, time: Duration) -> List<Change> {
  var changes = List<Change>()
  tasks.limit_waits(time, () => {
    @collect(edit changes) catch e {
      @watch = none
      @complain("{e}")
      changes.push(Change { id: -1, kind: :events_lost })
    }

    _ = tasks.sleep(forever)
  })

  changes
}

// Once the folder has been removed or moved, `next` fails.
fn Feed.collect(edit self, edit changes: List<Change>) {
  edit watch = @watch else return
  while watch.next() is some(batch) { changes.append(batch) }
}
