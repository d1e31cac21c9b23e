// Reads the requests folder, which it never changes, and finds which requests have come, changed or
// gone. placing.stet decides which document's line each of them is in.
import file_details
import io
import system
import ./asking
import ./feed { Feed }
import ./habits { Habits }
import ./leases
import ./line { Line, Request }
import ./names
import ./placing
import ./scope { Scope }
import ./survey { Survey }

// Linux allows 255 bytes, and a notice's name puts a heading before its request's.
const max_name_bytes = 240

// This has room for the longest path, in UTF-16. The rest of a request is ignored.
const bytes_to_read = 16_384

pub type Inbox {
  habits: Habits,
  quiet: Duration,
  feed: Feed,
  absent_since: Map<Text, MonotonicTime> = Map(),
  late: List<Text> = [],        // the changes that came while the last round was reading
  put_off: List<Request> = [],  // those that the last round left for a second look, in order
}

pub fn Inbox.new(folder: Path, take habits: Habits, quiet: Duration) -> Inbox {
  var feed = Feed.new(folder, Scope.usual())
  feed.start()
  Inbox { habits, quiet, feed }
}

// Returns what's wrong with any files that it couldn't take as requests.
pub fn Inbox.update(
  edit self,
  folder: io.Folder,
  edit survey: Survey,
  edit line: Line,
) -> List<Text> {
  var arrivals = Map<Text, Int>()
  earlier = @put_off.map(request => request.name) + replace(edit @late, [])
  for at, name in earlier + @changed_names() { arrivals[name] = at }

  var requests = List<Request>(), present = Set<Text>(), problems = List<Text>()
  for name in folder.list_names() {
    if @is_clutter(name) { continue }
    request = read_request(folder, name) catch e {
      if e.reason is :canceled { fail e }
      problems.push("can't read the request {name}: {e.reason}")
      present.add(name)  // Whoever already has a place keeps it.
      continue
    }

    requests.push(request else continue)
    present.add(name)
  }

  // One that came during the reading waits a round, as one from just before may have been missed.
  @late = @changed_names()
  late = Set.of(@late)
  known = Set.of(line.tickets.map(ticket => ticket.request))
  requests.retain(request => not late.has(request.name) and not known.has(request))

  @drop_withdrawn(present, edit line)
  @make_durable(folder, requests) catch e {
    if e.reason is :canceled { fail e }
    problems.push("the requests may not survive a power failure: {e.reason}")
  }

  // A copy can keep an old modification time, but nobody can choose a ctime. It only ticks every
  // few milliseconds, so the kernel's reports break ties.
  requests.sort_by(request => (request.dropped, arrivals.get(request.name) else Int.max_value()))
  @put_off = placing.place(requests, @put_off, edit survey, edit line)
  problems
}

// Returns the name of each change since the last call, in order.
fn Inbox.changed_names(edit self) -> List<Text> {
  changes = @feed.listen(5ms)
  @feed.start()
  changes.map(change => system.decode_file_name(change.name))
}

// People write their requests in editors, which leave files here too.
fn Inbox.is_clutter(self, name: Str) -> Bool {
  names.is_scratch(name)
    or @habits.is_companion(name)
    or name.lower_ascii() is "thumbs.db" | "desktop.ini"
}

// Returns none if the file has gone, or has nothing in it yet. One that isn't text asks for "".
fn read_request(folder: io.Folder, name: Str) -> Request? {
  if name.size > max_name_bytes { fail folder.error(name, :invalid) }
  file = leases.open(folder, name) catch io.Error { reason: :missing, .. } { return none }
  var buffer = List.filled(bytes_to_read, u8(0))
  size = file.read_at(0, edit buffer)
  asked = match asking.read_content(buffer[..size]) {
    :blank => return none
    :not_text => ""
    :line(text) => text
  }

  Request { name, asked, dropped: file_details.metadata_of(file).changed }
}

// Saving a request can hide it for a moment too, so it isn't withdrawn until it has stayed away.
fn Inbox.drop_withdrawn(edit self, present: Set<Text>, edit line: Line) {
  now = Clock.monotonic()
  before = replace(edit @absent_since, Map())
  for at in reverse 0..line.tickets.size {
    name = line.tickets[at].request.name
    if present.has(name) { continue }
    since = before.get(name) else now
    if now - since >= @quiet { line.leave(at) } else { @absent_since[name] = since }
  }
}

// A place lasts only as long as its file, and the programs that write or delete those don't wait
// for the disk. A leased request can't be synced, but that only fails once the rest have been.
fn Inbox.make_durable(self, folder: io.Folder, changed: [Request]) {
  var leased: io.Error? = none
  for request in changed {
    file = leases.open(folder, request.name) catch e {
      if e.reason is not :missing | :busy { fail e }
      if e.reason is :busy { leased = e }
      continue
    }

    file.sync()
  }

  if not changed.is_empty() or not @absent_since.is_empty() { leases.sync_names(folder) }
  if leased is some(e) { fail e }
}
