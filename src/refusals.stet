// Why a request isn't in line. Each reason goes in a notice after "as", and is saved in the desk
// just as it's worded here.
import ./scope { Scope }

pub const names_nothing = "it has to be a text file with a document's name in it"

pub fn scratch(name: Str) -> Text { "{name} is a hidden, temporary or backup name" }

// `may_name_left_out` finds the paths by these, in reasons that earlier runs have saved. So a
// change to either could leave a private folder's names in the desk.
const before_paths = ": "
const between_paths = " or "

pub fn unclear(paths: [Text]) -> Text {
  "it doesn't say which document it's for{before_paths}{paths.join(between_paths)}"
}

// Whether a saved reason may list a path that's now left out. A path can have `between_paths` in it
// too, so this tries all the rest of the reason from each place where one could begin.
pub fn may_name_left_out(reason: Str, scope: Scope) -> Bool {
  var rest = reason.cut_text(before_paths).1
  while rest is some(paths) {
    if scope.leaves_out(paths) { return true }
    rest = paths.cut_text(between_paths).1
  }

  false
}
