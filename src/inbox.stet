// Brings the line up to date with the requests folder. It never changes that folder.
import file_details
import io
import system
import ./asking { Candidates }
import ./feed { Feed }
import ./habits { Habits }
import ./leases
import ./line { Line, Request, Stage, Ticket }
import ./names
import ./refusals
import ./scope { Scope }
import ./survey { Survey }

// Linux allows 255 bytes, and a notice's name puts a heading before its request's.
const max_name_bytes = 240

// This has room for the longest path, in UTF-16. The rest of a request is ignored.
const bytes_to_read = 16_384

pub type Inbox {
  habits: Habits,
  quiet: Duration,
  feed: Feed,
  absent_since: Map<Text, MonotonicTime> = Map(),
  late: List<Text> = [],        // the changes that came while the last round was reading
  put_off: List<Request> = [],  // those that the last round left for a second look, in order
}

pub fn Inbox.new(folder: Path, take habits: Habits, quiet: Duration) -> Inbox {
  var feed = Feed.new(folder, Scope.usual())
  feed.start()
  Inbox { habits, quiet, feed }
}

// Returns what's wrong with any files that it couldn't take as requests.
pub fn Inbox.update(
  edit self,
  folder: io.Folder,
  edit survey: Survey,
  edit line: Line,
) -> List<Text> {
  var arrivals = Map<Text, Int>()
  earlier = @put_off.map(request => request.name) + replace(edit @late, [])
  for at, name in earlier + @changed_names() { arrivals[name] = at }

  var requests = List<Request>(), present = Set<Text>(), problems = List<Text>()
  for name in folder.list_names() {
    if @is_clutter(name) { continue }
    request = read_request(folder, name) catch e {
      if e.reason is :canceled { fail e }
      problems.push("can't read the request {name}: {e.reason}")
      present.add(name)  // Whoever already has a place keeps it.
      continue
    }

    requests.push(request else continue)
    present.add(name)
  }

  // One that came during the reading waits a round, as one from just before may have been missed.
  @late = @changed_names()
  late = Set.of(@late)
  known = Set.of(line.tickets.map(ticket => ticket.request))
  requests.retain(request => not late.has(request.name) and not known.has(request))

  @drop_withdrawn(present, edit line)
  @make_durable(folder, requests) catch e {
    if e.reason is :canceled { fail e }
    problems.push("the requests may not survive a power failure: {e.reason}")
  }

  survey.look_along(requests.map(request => asking.path_of(request.asked)))
  find_newcomers(requests, survey, edit line)

  // A copy can keep an old modification time, but nobody can choose a ctime. It only ticks every
  // few milliseconds, so the kernel's reports break ties.
  requests.sort_by(request => (request.dropped, arrivals.get(request.name) else Int.max_value()))
  @admit(requests, survey, edit line)
  problems
}

// Returns the name of each change since the last call, in order.
fn Inbox.changed_names(edit self) -> List<Text> {
  changes = @feed.listen(5ms)
  @feed.start()
  changes.map(change => system.decode_file_name(change.name))
}

// People write their requests in editors, which leave files here too.
fn Inbox.is_clutter(self, name: Str) -> Bool {
  names.is_scratch(name)
    or @habits.is_companion(name)
    or name.lower_ascii() is "thumbs.db" | "desktop.ini"
}

// Returns none if the file has gone, or has nothing in it yet. One that isn't text asks for "".
fn read_request(folder: io.Folder, name: Str) -> Request? {
  if name.size > max_name_bytes { fail folder.error(name, :invalid) }
  file = leases.open(folder, name) catch io.Error { reason: :missing, .. } { return none }
  var buffer = List.filled(bytes_to_read, u8(0))
  size = file.read_at(0, edit buffer)
  asked = match asking.read_content(buffer[..size]) {
    :blank => return none
    :not_text => ""
    :line(text) => text
  }

  Request { name, asked, dropped: file_details.metadata_of(file).changed }
}

// Saving a request can hide it for a moment too, so it isn't withdrawn until it has stayed away.
fn Inbox.drop_withdrawn(edit self, present: Set<Text>, edit line: Line) {
  now = Clock.monotonic()
  before = replace(edit @absent_since, Map())
  for at in reverse 0..line.tickets.size {
    name = line.tickets[at].request.name
    if present.has(name) { continue }
    since = before.get(name) else now
    if now - since >= @quiet { line.leave(at) } else { @absent_since[name] = since }
  }
}

// A place lasts only as long as its file, and the programs that write or delete those don't wait
// for the disk. A leased request can't be synced, but that only fails once the rest have been.
fn Inbox.make_durable(self, folder: io.Folder, changed: [Request]) {
  var leased: io.Error? = none
  for request in changed {
    file = leases.open(folder, request.name) catch e {
      if e.reason is not :missing | :busy { fail e }
      if e.reason is :busy { leased = e }
      continue
    }

    file.sync()
  }

  if not changed.is_empty() or not @absent_since.is_empty() { leases.sync_names(folder) }
  if leased is some(e) { fail e }
}

// Someone who asked for a document before it was listed may not have spelled it as the tree does,
// and one that has gone may return under another path. They have to be in its line before anyone
// who asks later is told, and before their own request is taken in again, if it's among `changed`.
fn find_newcomers(changed: [Request], survey: Survey, edit line: Line) {
  saved_again = Set.of(changed.map(request => request.name))
  var unplaced = List<Size>()
  for at, ticket in line.tickets {
    if ticket.stage is not :waiting or survey.tree.stamp_of(ticket.document) is not none {
      continue
    }

    may_have_returned = survey.tracker.is_missing_by(ticket.document, survey.began)
      and (survey.namesakes.has_newcomer(ticket) or saved_again.has(ticket.request.name))
    if may_have_returned or not survey.tracker.has_seen(ticket.document) { unplaced.push(at) }
  }

  if unplaced.is_empty() { return }
  hidden = survey.namesakes.hidden(survey.began)
  candidates = candidates_for(unplaced.map(at => line.tickets[at].request), survey, hidden)
  for at in unplaced {
    ticket = line.tickets[at]
    :found(document) =
      candidates.resolve(ticket.request.asked, path => survey.destination(path)) else continue
    is_new = not survey.tracker.has_seen(ticket.document)
      or survey.namesakes.is_newcomer(document, ticket, survey.tree)
    if is_new and document != ticket.document { line.redirect(at, document) }
  }
}

// Puts each new request at the back. One that's been saved again is new, unless it's still in line
// and is for the same document.
fn Inbox.admit(edit self, changed: [Request], survey: Survey, edit line: Line) {
  had_a_look = Set.of(replace(edit @put_off, []))
  if changed.is_empty() { return }
  candidates = candidates_for(changed, survey)
  for position, request in changed {
    answer = candidates.resolve(request.asked, path => survey.destination(path))
    if line.tickets.find_where(ticket => ticket.request.name == request.name) is some(at) {
      if keeps_place(line.tickets[at], request, answer, survey) {
        line.renew(at, request)
        continue
      }

      // The tree can be older than the request, and lack its document's new name. Those that came
      // after it wait too, or they'd get ahead.
      if line.tickets[at].stage.is_in_line()
          and answer is not :found(_)
          and not had_a_look.has(request) {
        @put_off = copy changed[position..]
        return
      }

      line.leave(at)
    }

    line.join(new_ticket(request, answer))
  }
}

fn candidates_for(requests: [Request], survey: Survey, also_hidden: [Text] = []) -> Candidates {
  var hidden = survey.recent_names()
  hidden.extend(also_hidden)
  for request in requests {
    path = asking.path_of(request.asked)

    // Its folder may just have been renamed.
    now = survey.destination(path)
    if survey.tree.stamp_of(now) is not none or hidden.has(now) { hidden.add(path) }
  }

  Candidates.new(requests.map(request => request.asked), survey.tree, hidden.keys())
}

// The same words may no longer find the document, if it has been renamed or deleted meanwhile.
fn keeps_place(ticket: Ticket, request: Request, answer: asking.Answer, survey: Survey) -> Bool {
  own = survey.destination(ticket.document)
  has_same_words =
    names.key(asking.path_of(request.asked)) == names.key(asking.path_of(ticket.request.asked))
  still_fits = has_same_words
    or (survey.tracker.has_seen(ticket.document)
      and asking.could_mean(request.asked, ticket.document))
  ticket.stage.is_in_line() and match answer {
    :found(document) => survey.destination(document) == own
    :unclear(namesakes) => still_fits or namesakes.all(path => survey.destination(path) == own)
    :nothing => still_fits
    :scratch => false
  }
}

// Someone can wait for a document that isn't there yet, under the path that they gave.
fn new_ticket(request: Request, answer: asking.Answer) -> Ticket {
  path = asking.path_of(request.asked)
  stage: Stage = match answer {
    :unclear(paths) => :done(:refused(refusals.unclear(paths)))
    :scratch => :done(:refused(refusals.scratch(names.name_of(path))))
    :nothing if path == "" => :done(:refused(refusals.names_nothing))
    :found(_) | :nothing => :waiting
  }

  Ticket { request, document: if answer is :found(document) { document } else { path }, stage }
}
