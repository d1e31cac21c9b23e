// File names, and paths below the top of the share, such as Finance/Budget.xlsx. The top is "".
import unicode

// The computers that use a share ignore case, and differ in how they encode an accent. Two names
// that they take for the same have the same key.
pub fn key(name: Str) -> Text { unicode.name_key(name) }

// Splits each accent from its letter, and puts ASCII's letters in lower case. Unlike a key, it
// keeps any spaces, so a part of it can be compared with a part of a name.
pub fn folded(text: Str) -> Text {
  if text.is_ascii() { text.lower_ascii() } else { unicode.nfd(text).lower_ascii() }
}

// Some letters, as in Hindi and Hebrew, have a joined form that keyboards type but normalizing
// never gives. This has each by its split form.
const unusual_joins: Map<Text, Char> = find_unusual_joins()

fn find_unusual_joins() -> Map<Text, Char> {
  var joins = Map<Text, Char>()
  for code in 0x80..0x10000 {
    c = Char.of(u32(code)) else continue
    if unicode.nfc("{c}").char_count() > 1 { joins[unicode.nfd("{c}")] = c }
  }

  joins
}

fn with_accent(letter: Char, accent: Char) -> Char? {
  if Int(accent) < 0x80 { return none }
  unicode.compose_chars(letter, accent) else unusual_joins.get(unicode.nfd("{letter}{accent}"))
}

// Joins each accent to its letter, if there's a character for that.
pub fn joined(text: Str) -> Text {
  var chars = List<Char>()
  for c in unicode.nfc(text).chars {
    if chars.last() is some(letter) and with_accent(letter, c) is some(both) {
      chars[chars.size - 1] = both
    } else {
      chars.push(c)
    }
  }

  Text.from_chars(chars)
}

// Returns each character that the text can begin with, in some encoding of its accents, and what's
// left after it. So "été" gives an e, which leaves its accent behind, and an é.
pub fn beginnings(text: Str) -> List<(Char, Text)> {
  split = unicode.nfd(text)
  parts = unicode.first_graphemes(split, 1).char_list()
  var firsts = Set.of(parts)
  for part in parts {
    firsts.extend(firsts.filter_map(first => with_accent(first, part)))
  }

  firsts.filter_map(first => {
    var rest = copy split
    for part in unicode.nfd("{first}").chars {
      (before, after) = rest.cut_text("{part}")
      rest = "{before}{try after}"
    }

    if unicode.nfd("{first}{rest}") == split { (first, rest) } else { none }
  })
}

pub fn join(folder: Str, name: Str) -> Text {
  if folder == "" { name } else { "{folder}/{name}" }
}

pub fn folder_of(path: Str) -> Str {
  (before, after) = path.cut_last('/')
  if after is none { "" } else { before }
}

pub fn name_of(path: Str) -> Str { path.cut_last('/').1 else path }

pub fn stem(name: Str) -> Str {
  (before, after) = name.cut_last('.')
  if after is none { name } else { before }
}

// It's `folded`, and is empty if the name has no dot.
pub fn extension(name: Str) -> Text { folded(name.cut_last('.').1 else "") }

// Whether it's the kind of name that a program gives to a draft or a backup while it saves.
pub fn is_scratch(name: Str) -> Bool {
  name.starts_with("~")
    or name.starts_with(".")
    or (name.starts_with("#") and name.ends_with("#"))
    or name.ends_with("~")
    or extension(name) is "tmp" | "temp" | "bak" | "wbk" | "xlk"
}

// Returns the path's new name, if it or a folder above it is what was renamed.
pub fn after_rename(path: Str, from: Str, to: Str) -> Text? {
  rest = try path.strip_prefix(from)
  if rest == "" or rest.starts_with("/") { "{to}{rest}" } else { none }
}

expect beginnings("\u{e9}t") == [('e', "\u{301}t"), ('\u{e9}', "t")] and beginnings("").is_empty()
expect after_rename("a/b/c", "a/b", "x") == "x/c" and after_rename("a/bc", "a/b", "x") is none
expect is_scratch("~WRL0001.tmp") and is_scratch("Rota.ods~") and not is_scratch("Rota.ods")
expect is_scratch("#notes.org#") and not is_scratch("#2 Rota.ods")
expect stem("a.b.XLSX") == "a.b" and extension("a.b.XLSX") == "xlsx"
expect stem("minutes") == "minutes" and extension("minutes") == ""
expect folder_of("a/b/c") == "a/b" and name_of("a/b/c") == "c"
expect folder_of("c") == "" and name_of("c") == "c"
