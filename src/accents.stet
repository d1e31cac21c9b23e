// An accented letter can be one character, with its accent joined, or several, with it split off.
// The disk and an editor may each use either.
import unicode

// Splits each accent from its letter, and puts ASCII's letters in lower case. Unlike a key, it
// keeps any spaces, so a part of it can be compared with a part of a name.
pub fn folded(text: Str) -> Text {
  if text.is_ascii() { text.lower_ascii() } else { unicode.nfd(text).lower_ascii() }
}

// Some letters, as in Hindi and Hebrew, have a joined form that keyboards type but normalizing
// never gives. This has each by its split form.
const unusual_joins: Map<Text, Char> = find_unusual_joins()

fn find_unusual_joins() -> Map<Text, Char> {
  var joins = Map<Text, Char>()
  for code in 0x80..0x10000 {
    c = Char.of(u32(code)) else continue
    if unicode.nfc("{c}").char_count() > 1 { joins[unicode.nfd("{c}")] = c }
  }

  joins
}

fn with_accent(letter: Char, accent: Char) -> Char? {
  if Int(accent) < 0x80 { return none }
  unicode.compose_chars(letter, accent) else unusual_joins.get(unicode.nfd("{letter}{accent}"))
}

// Joins each accent to its letter, if there's a character for that.
pub fn composed(text: Str) -> Text {
  var chars = List<Char>()
  for c in unicode.nfc(text).chars {
    if chars.last() is some(letter) and with_accent(letter, c) is some(both) {
      chars[chars.size - 1] = both
    } else {
      chars.push(c)
    }
  }

  Text.from_chars(chars)
}

// Returns each character that the text can begin with, in some encoding of its accents, and what's
// left after it. So "été" gives an e, which leaves its accent behind, and an é.
pub fn beginnings(text: Str) -> List<(Char, Text)> {
  split = unicode.nfd(text)
  parts = unicode.first_graphemes(split, 1).char_list()
  var firsts = Set.of(parts)
  for part in parts {
    firsts.extend(firsts.filter_map(first => with_accent(first, part)))
  }

  firsts.filter_map(first => {
    var rest = copy split
    for part in unicode.nfd("{first}").chars {
      (before, after) = rest.cut_text("{part}")
      rest = "{before}{try after}"
    }

    if unicode.nfd("{first}{rest}") == split { (first, rest) } else { none }
  })
}

expect beginnings("\u{e9}t") == [('e', "\u{301}t"), ('\u{e9}', "t")] and beginnings("").is_empty()
