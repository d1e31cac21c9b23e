// File names, and paths below the top of the share, such as Finance/Budget.xlsx. The top is "".
import unicode

// The computers that use a share ignore case, and differ in how they encode an accent. Two names
// that they take for the same have the same key.
pub fn key(name: Str) -> Text { unicode.name_key(name) }

pub fn join(folder: Str, name: Str) -> Text {
  if folder == "" { name } else { "{folder}/{name}" }
}

pub fn folder_of(path: Str) -> Str {
  (before, after) = path.cut_last('/')
  if after is none { "" } else { before }
}

pub fn name_of(path: Str) -> Str { path.cut_last('/').1 else path }

pub fn stem(name: Str) -> Str {
  (before, after) = name.cut_last('.')
  if after is none { name } else { before }
}

// It's in lower case, and is empty if the name has no dot.
pub fn extension(name: Str) -> Text { (name.cut_last('.').1 else "").lower_ascii() }

expect stem("a.b.XLSX") == "a.b" and extension("a.b.XLSX") == "xlsx"
expect stem("minutes") == "minutes" and extension("minutes") == ""
expect folder_of("a/b/c") == "a/b" and name_of("a/b/c") == "c"
expect folder_of("c") == "" and name_of("c") == "c"
