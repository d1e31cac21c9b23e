// The table of how editing programs name their companion files.
import csv
import unicode
import ./editors { Layout }
import ./names
import ./accents

const built_in_bytes: [u8] = embed "../habits.csv"

// The part of a document's name that a program puts in the companion's.
table Part | placeholder: Str {
  whole    | `{name}`
  stem     | `{stem}`
  short    | `{short}`
}

// An empty list of extensions stands for every document.
type Habit {
  program: Text,
  prefix: Text,
  part: Part,
  suffix: Text,
  extensions: List<Text>,
  layout: Layout?,
}

pub type Habits { rows: List<Habit> }

data Row { program: Text, companion: Text, documents: Text, editor: Text = "" }
Row is csv.Csv

pub data BadHabit { companion: Text, problem: LogLine }

pub BadHabit is Shown {
  fn text(self) -> LogLine { "the habit {@companion} {@problem}" }
}

pub data NoHabits {}

pub NoHabits is Shown {
  fn text(self) -> LogLine { "the table has no habits" }
}

pub fn built_in_table() -> Str { built_in_bytes.utf8() else panic("habits.csv is UTF-8") }

pub fn Habits.built_in() -> Habits {
  Habits.parse(built_in_table()) catch e { panic("habits.csv is valid: {e}") }
}

pub fn Habits.parse(text: Str) -> Habits {
  var rows = List<Habit>()
  options = csv.Options { header_rules: csv.HeaderRules { allow_short_rows: true } }
  records = csv.RecordOptions { trim_cells: true, allow_missing: ["editor"] }
  for row in csv.decode_with<Row>(text, options, records: records) { rows.push(parse_habit(row)) }

  // With no habits, every document would look free.
  if rows.is_empty() { fail NoHabits {} }
  Habits { rows }
}

// A row with one of these would match no name, and leave its program's documents looking free.
const wildcards = ascii_set(`*?`)
const separators = ascii_set(`.,;|/\`)

fn parse_habit(row: Row) -> Habit {
  companion = row.companion
  part = Part.all.first_where(each => companion.contains(each.placeholder))
    else fail BadHabit { companion, problem: "needs \{name}, \{stem} or \{short}" }

  (prefix, some(suffix)) = companion.cut_text(part.placeholder) else panic("it was just found")
  fixed = "{prefix}{suffix}"
  if fixed.is_blank() or fixed.contains("/") or fixed.contains("\\") or fixed.contains("\{") {
    fail BadHabit { companion, problem: "needs one placeholder, some fixed text and no slash" }
  }

  if fixed.find_in(wildcards) is not none {
    fail BadHabit { companion, problem: "can't have a wildcard" }
  }

  extensions = row.documents.words().map(word => accents.folded(word.trim_prefix(".")))
  if extensions.is_empty() or not extensions.all(word => word == "*" or is_extension(word)) {
    fail BadHabit { companion, problem: "needs plain extensions with spaces between them, or *" }
  }

  layout = Layout.from_name(row.editor)
  if layout is none and row.editor != "" {
    fail BadHabit { companion, problem: "needs word, excel, libreoffice or a blank as its editor" }
  }

  Habit {
    program: row.program,
    prefix: accents.folded(prefix),
    part,
    suffix: accents.folded(suffix),
    extensions: if extensions.has("*") { [] } else { extensions },
    layout,
  }
}

fn is_extension(word: Str) -> Bool {
  word.find_in(wildcards) is none and word.find_in(separators) is none
}

// Word drops one character from a name that has seven before its extension, and two from a longer
// one.
fn shortened(document: Str) -> Str { without_start(document, dropped_from(document)) }

fn dropped_from(document: Str) -> Int {
  var length = 0
  for c in names.stem(document).chars { length += utf16_size(c) }
  (length - 6).clamp(0, 2)
}

fn without_start(document: Str, count: Int) -> Str {
  var to_drop = count, start = 0
  for c in document.chars {
    if to_drop <= 0 { break }
    to_drop -= utf16_size(c)
    start += c.utf8_size()
  }

  document[start..]
}

// Word counts characters as Windows does, so an emoji is two.
fn utf16_size(c: Char) -> Int {
  if Int(c) > 0xffff { 2 } else { 1 }
}

// Word may be given the name with any of its accents joined or split, whatever the disk has. That
// changes how many characters it drops, and which the first two are.
fn shortenings(document: Str) -> List<Text> {
  var found: List<Text> = [shortened(document)]
  if document.is_ascii() { return found }
  for (first, after_first) in accents.beginnings(document) {
    for (second, rest) in accents.beginnings(after_first) {
      (joined, split) = ("{first}{second}{accents.composed(rest)}", "{first}{second}{rest}")
      for count in dropped_from(joined)..=dropped_from(split) {
        found.push_unique(unicode.nfd(without_start(split, count)))
      }
    }
  }

  found
}

fn Habit.covers(self, document: Str) -> Bool {
  @extensions.is_empty() or @extensions.has(names.extension(document))
}

fn Habit.key_around(self, middle: Str) -> Text { names.key("{@prefix}{middle}{@suffix}") }

fn Habit.could_name(self, folded_name: Str) -> Bool {
  middle = folded_name.strip_prefix(@prefix)?.strip_suffix(@suffix) else return false
  not middle.is_empty() and (@part is :stem or @covers(middle))
}

// A name that fits several rows is the first one's.
fn Habits.habit_of(self, companion: Str) -> read Habit? {
  folded_name = accents.folded(companion)
  @rows.first_where(habit => habit.could_name(folded_name))
}

// Returns the program that would leave a file of this name, or none if it isn't a companion's.
pub fn Habits.program_of(self, name: Str) -> Text? { @habit_of(name)?.program }

// Returns how a companion of this name gives its editor's, if it does.
pub fn Habits.layout_of(self, name: Str) -> Layout? { @habit_of(name)?.layout }

pub fn Habits.is_companion(self, name: Str) -> Bool { @program_of(name) is not none }

// Returns the names of the documents that would have this companion. An ellipsis stands for what
// Word may have dropped.
pub fn Habits.documents_of(self, companion: Str) -> List<Text> {
  habit = @habit_of(companion) else return []
  split = unicode.nfd(companion)
  middle = unicode.nfc(split[habit.prefix.size..split.size - habit.suffix.size])
  match habit.part {
    :stem if not habit.extensions.is_empty() => habit.extensions.map(each => "{middle}.{each}")
    :short if shortened("x{middle}") == middle or shortened("xx{middle}") == middle => ["…{middle}"]
    :whole | :stem | :short => [copy middle]
  }
}

// Returns the `names.key` of each companion that this document could have.
pub fn Habits.companion_keys(self, document: Str) -> List<Text> {
  var keys = List<Text>()
  for habit in @rows {
    if not habit.covers(document) { continue }
    match habit.part {
      :whole => keys.push(habit.key_around(document))
      :stem => keys.push(habit.key_around(names.stem(document)))
      :short => for middle in shortenings(document) { keys.push(habit.key_around(middle)) }
    }
  }

  keys
}

// Returns the `names.path_key` of each companion that the document at this path could have.
pub fn Habits.companion_path_keys(self, path: Str) -> List<Text> {
  @companion_keys(names.name_of(path)).map(key => names.join(names.folder_of(path), key))
}
