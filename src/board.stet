// The report of how the share's documents stand.
import printf
import ./closers { Closers }
import ./line { Line }
import ./names
import ./session { Evidence, Standing }
import ./tracker { Tracker }
import ./tree { Tree }

// Returns words that can follow the document's name and a colon.
pub fn describe(standing: Standing, closer: Str? = none) -> Text {
  match standing {
    :free => if closer is some(name) { "free (last closed by {name})" } else { "free" }
    :leftover(found) =>
      "probably free, as {names.name_of(found.companion)} is likely left over from a crash"
        + opened_by(found)
    :open(found) => open_in(found.program, found.editor)
    :uncertain(found) => {
      is_one_folder =
        found.fits.all(path => names.folder_of(path) == names.folder_of(found.companion))
      fits = found.fits.map(path => shown(path, is_one_folder)).join(" or ")
      age = if found.phase is :live { "" } else { ", and is likely left over from a crash" }
      "uncertain, as {shown(found.companion, is_one_folder)} could belong to {fits}{age}"
        + opened_by(found)
    }
    :busy | :held | :moving => "busy, or not yet seen to be quiet"
    :missing => "not found"
  }
}

pub fn open_in(program: Str, editor: Str?) -> Text {
  if editor is some(name) { "open in {program} by {name}" } else { "open in {program}" }
}

fn opened_by(found: Evidence) -> Text {
  if found.editor is some(name) { " (opened by {name})" } else { "" }
}

fn shown(path: Str, is_folder_known: Bool) -> Str {
  if is_folder_known { names.name_of(path) } else { path }
}

// Has a line for each document, with its queue below it.
pub fn lines(tracker: Tracker, closers: Closers, line: Line) -> List<Text> {
  queues =
    line.tickets.filter(ticket => ticket.stage.is_in_line()).group_by(ticket => ticket.document)
  var report = List<Text>()
  for path in tracker.documents() {
    report.push("{path}: {describe(tracker.standing(path), closers.name_of(path))}")
    for at, ticket in queues.get(path) else continue {
      turn = if ticket.stage is :told(_) { " has the turn" } else { "" }
      report.push("  {at + 1}. {ticket.request.person()}{turn}")
    }
  }

  report + tracker.strays().map(path => "{path}: a companion that fits no document")
}

// The text of the status file.
pub fn page(tracker: Tracker, closers: Closers, line: Line, problems: [Text]) -> Text {
  var report = lines(tracker, closers, line)
  if report.is_empty() { report.push("No document is open, and nobody is waiting.") }
  if not problems.is_empty() { report.push("") }
  report.extend(problems)
  report.push("")
  report.push("To wait for a document, put its name in a text file, and save that in the requests")
  report.push("folder under your own name. To leave the line, delete your request.")
  report.map(each => "{printable(each)}\n").join("")
}

pub fn unreadable_folders(tree: Tree) -> List<Text> {
  var problems = List<Text>()
  for folder, listing in tree.folders {
    if listing.failure is some(reason) { problems.push("can't read ./{folder}: {reason}") }
  }

  problems.sorted()
}

// Colleagues choose the names, so one mustn't be able to add a line or steer a terminal.
pub fn printable(line: Str) -> Text { printf.replace_control_chars(line) }
