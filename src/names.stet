// File names, and paths below the top of the share, such as Finance/Budget.xlsx. The top is "".
import unicode
import ./accents

// The computers that use a share ignore case, and differ in how they encode an accent. Two names
// that they take for the same have the same key.
pub fn key(name: Str) -> Text { unicode.name_key(name) }

pub fn join(folder: Str, name: Str) -> Text {
  if folder == "" { name } else { "{folder}/{name}" }
}

pub fn folder_of(path: Str) -> Str {
  (before, after) = path.cut_last('/')
  if after is none { "" } else { before }
}

pub fn name_of(path: Str) -> Str { path.cut_last('/').1 else path }

// Only the file's name is keyed, as folders whose names differ are listed apart.
pub fn path_key(path: Str) -> Text { join(folder_of(path), key(name_of(path))) }

pub fn stem(name: Str) -> Str {
  (before, after) = name.cut_last('.')
  if after is none { name } else { before }
}

// It's `folded`, and is empty if the name has no dot.
pub fn extension(name: Str) -> Text { accents.folded(name.cut_last('.').1 else "") }

// Whether it's the kind of name that a program gives to a draft or a backup while it saves.
pub fn is_scratch(name: Str) -> Bool {
  name.starts_with("~")
    or name.starts_with(".")
    or (name.starts_with("#") and name.ends_with("#"))
    or name.ends_with("~")
    or extension(name) is "tmp" | "temp" | "bak" | "wbk" | "xlk"
}

// Returns the path's new name, if it or a folder above it is what was renamed.
pub fn after_rename(path: Str, from: Str, to: Str) -> Text? {
  rest = try path.strip_prefix(from)
  if rest == "" or rest.starts_with("/") { "{to}{rest}" } else { none }
}

expect after_rename("a/b/c", "a/b", "x") == "x/c" and after_rename("a/bc", "a/b", "x") is none
expect is_scratch("~WRL0001.tmp") and is_scratch("Rota.ods~") and not is_scratch("Rota.ods")
expect is_scratch("#notes.org#") and not is_scratch("#2 Rota.ods")
expect stem("a.b.XLSX") == "a.b" and extension("a.b.XLSX") == "xlsx"
expect stem("minutes") == "minutes" and extension("minutes") == ""
expect folder_of("a/b/c") == "a/b" and name_of("a/b/c") == "c"
expect folder_of("c") == "" and name_of("c") == "c"
