// The report of how the share's documents stand.
import printf
import ./names
import ./session { Standing }
import ./tracker { Tracker }
import ./tree { Tree }

// Returns words that can follow the document's name and a colon.
pub fn describe(standing: Standing) -> Text {
  match standing {
    :free => "free"
    :leftover(found) =>
      "probably free, as {names.name_of(found.companion)} is likely left over from a crash"
    :open(found) => "open in {found.program}"
    :uncertain(found) => {
      fits = found.fits.map(path => names.name_of(path)).join(" or ")
      age = if found.phase is :live { "" } else { ", and is likely left over from a crash" }
      "uncertain, as {names.name_of(found.companion)} could belong to {fits}{age}"
    }
    :busy => "busy, or not yet seen to be quiet"
    :missing => "not found"
  }
}

pub fn lines(tracker: Tracker) -> List<Text> {
  tracker.documents().map(path => "{path}: {describe(tracker.standing(path))}")
    + tracker.strays().map(path => "{path}: a companion that fits no document")
}

pub fn unreadable_folders(tree: Tree) -> List<Text> {
  var problems = List<Text>()
  for folder, listing in tree.folders {
    if listing.failure is some(reason) { problems.push("can't read ./{folder}: {reason}") }
  }

  problems.sorted()
}

// Colleagues choose the names, so one mustn't be able to add a line or steer a terminal.
pub fn printable(line: Str) -> Text { printf.replace_control_chars(line) }
