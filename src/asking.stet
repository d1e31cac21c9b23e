// What a request says, and which document that is.
import unicode
import ./names
import ./tree { Tree }

pub type Content = blank | not_text | line(Text)

// Returns the first line that isn't blank, in any encoding that Notepad or PowerShell would use.
pub fn read_content(bytes: [u8]) -> Content {
  units = match bytes {
    [0xff, 0xfe, ..] => bytes[2..].chunks(2).filter_map(pair => pair.le16(0))
    [0xfe, 0xff, ..] => bytes[2..].chunks(2).filter_map(pair => pair.be16(0))
    else => return first_line(bytes)
  }

  first_line(Text.from_utf16(units))
}

// Windows-1252, which Notepad calls ANSI, is Latin-1 but for these, from 0x80 on. Five are unused.
const ansi_signs: List<Char> = "€�‚ƒ„…†‡ˆ‰Š‹Œ�Ž��‘’“”•–—˜™š›œ�žŸ".char_list()

fn from_ansi(bytes: [u8]) -> Text {
  var text = ""
  for byte in bytes {
    text.push_char(if byte is 0x80..=0x9f { ansi_signs[byte - 0x80] } else { Char(byte) })
  }

  text
}

fn first_line(bytes: [u8]) -> Content {
  if bytes.has(0) { return :not_text }
  for raw in bytes.replace("\r", "\n").split('\n') {
    text: Text = if raw.utf8() is some(valid) { copy valid } else { from_ansi(raw) }
    line = unicode.trim_where(text, c => c == '\u{feff}' or c.is_space())
    if not line.is_empty() { return :line(copy line) }
  }

  :blank
}

// Returns the path as the tree spells paths.
pub fn path_of(asked: Str) -> Text {
  asked.trim_chars("\"")
    .replace("\\", "/")
    .split('/')
    .filter(name => name != "" and name != ".")
    .join("/")
}

pub type Answer =
  | found(Text)
  | unclear(List<Text>)  // These have that file name, but the request doesn't single one out.
  | scratch  // It's a name that no rename is followed to, so its session can't be known.
  | nothing

// The documents that some requests could mean, by the key of their file name.
pub type Candidates { by_name: Map<Text, List<Text>> }

// `hidden` has documents that a save or a rename may be keeping out of the tree just now.
pub fn Candidates.new(requests: [Text], tree: Tree, hidden: [Text]) -> Candidates {
  var candidates = Candidates { by_name: Map() }
  for asked in requests {
    candidates.by_name[names.key(names.name_of(path_of(asked)))] = []
  }

  for folder, listing in tree.folders {
    for name, _ in listing.documents { candidates.consider(folder, name) }
  }

  for path in hidden {
    if tree.stamp_of(path) is none {
      candidates.consider(names.folder_of(path), names.name_of(path))
    }
  }

  candidates
}

fn Candidates.consider(edit self, folder: Str, name: Str) {
  if edit @by_name.get(names.key(name)) is some(paths) { paths.push(names.join(folder, name)) }
}

// A request can give the path from the top of the share, or any ending of it that only one document
// has. Where the share is on a colleague's own computer isn't known, so a full path from there only
// counts for its file name. Names that have the same `destination` are one document's.
pub fn Candidates.resolve(self, asked: Str, destination: fn(Str) -> Text) -> Answer {
  path = path_of(asked)
  name_key = names.key(names.name_of(path))
  if names.is_scratch(name_key) { return :scratch }
  namesakes = @by_name.get(name_key) else return :nothing
  if namesakes.is_empty() { return :nothing }
  if namesakes.has(path) { return :found(path) }

  key = names.key(path)
  whole = namesakes.filter(each => names.key(each) == key)
  endings = namesakes.filter(each => could_mean(asked, each))
  for fits in [whole, endings] {
    // One that keeps the name comes before one that's giving it up.
    keepers = fits.filter(each => names.name_of(destination(each)) == names.name_of(each))
    best = if keepers.is_empty() { fits } else { keepers }
    if Set.of(best.map(each => destination(each))).size == 1 { return :found(best[0]) }
  }

  :unclear(namesakes.sorted())
}

// Whether the request fits this document, whatever others it fits too.
pub fn could_mean(asked: Str, document: Str) -> Bool {
  "/{names.key(document)}".ends_with("/{ending_of(asked)}")
}

// Returns the key that a document's path has to end with, for the request to fit it.
pub fn ending_of(asked: Str) -> Text {
  path = path_of(asked)
  names.key(if is_full_path(asked) { names.name_of(path) } else { path })
}

pub fn endings_that_fit(document: Str) -> List<Text> {
  key = names.key(document)
  steps = key.split('/').list()
  List.filled_by(steps.size, at => steps[at..].join("/"))
}

fn is_full_path(asked: Str) -> Bool {
  asked.trim_chars("\"").bytes is ['/' | '\\', ..] | [_, ':', '/' | '\\', ..]
}
