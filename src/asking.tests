import system { FakeDisk }
import ./habits { Habits }

with Fs, Disk, FileInfo, FileControl = FakeDisk.new()

test "a request is read as office computers write it" {
  expect read_content("\u{feff}\r\n  Café.ods \r\nThanks!\r\n") == :line("Café.ods")
  expect read_content([0x43, 0xe9]) == :line("Cé")
  expect read_content([0xff, 0xfe, 0xe9, 0, 0x3d, 0xd8, 0xca, 0xdc, 0x0d, 0]) == :line("é📊")
  expect read_content(each("", " \r\n", "\u{feff}", "\t\u{feff}")) == :blank
  expect read_content(concat([[0xef], "\u{feff}", [0xbb, 0xbf]])) == :line("ïï»¿»¿")
  expect read_content("PK\u{3}\u{4}\u{0}") == :not_text
}

test "a request is read in Notepad's ANSI and UTF-16 BE" {
  expect read_content(concat(["Q1 ", [0x96], " Ann", [0x92], "s ", [0x80]]))
    == :line("Q1 – Ann’s €")
  expect read_content([0xfe, 0xff, 0, 0xe9, 0xd8, 0x3d, 0xdc, 0xca, 0, 0x0d]) == :line("é📊")
}

test "a request means the same in each form of Unicode" (text: Text) {
  units = text.to_utf16()
  low_first = concat([[0xff, 0xfe], units.flat_map(unit => copy unit.le_bytes()[..])])
  high_first = concat([[0xfe, 0xff], units.flat_map(unit => copy unit.be_bytes()[..])])
  expect read_content(each(low_first, high_first)) == read_content(text)
}

test "each letter and sign of ANSI is read as one" {
  byte = u8(each(0x80..0x100))
  if byte is 0x81 | 0x8d | 0x8f | 0x90 | 0x9d { return }  // These aren't assigned.
  expect read_content([0x61, byte, 0x61]) is :line(text)
    and text.char_count() == 3
    and text.chars.all(c => Int(c) is not 0x80..=0x9f)
}

test "any bytes give at most one line" (bytes: List<u8>, is_wide: Bool) {
  mark: List<u8> = if is_wide { [0xff, 0xfe] } else { [] }
  if read_content(mark + bytes) is :line(text) { expect text.lines().size == 1 }
}

fn answer(asked: Str, hidden: [Text] = [], moved_to: Text? = none) -> Answer {
  for path in ["Rota.ods", "hr/Rota.ods", "hr/Pay.xlsx", "hr/2027/Plan.docx", "it/2027/Plan.docx"] {
    Fs.files["share/{path}"] = []
  }

  var tree = Tree.new("share")
  tree.refresh_all(Habits.built_in())
  Candidates.new([copy asked], tree, hidden)
    .resolve(asked, path => if hidden.has(path) { moved_to else path } else { path })
}

test "a request finds a document by its path, or by an ending that no other has" {
  expect answer(each("Rota.ods", "rota.ODS", "./Rota.ods", "/Rota.ods")) == :found("Rota.ods")
  expect answer(each(`HR\rota.ods`, `"hr/Rota.ods"`)) == :found("hr/Rota.ods")
  expect answer(each("pay.xlsx", `"S:\hr\Pay.xlsx"`, `\\nas\all\hr\Pay.xlsx`))
    == :found("hr/Pay.xlsx")
}

test "a request's document isn't guessed at" {
  plans: List<Text> = ["hr/2027/Plan.docx", "it/2027/Plan.docx"]
  expect answer(each("Plan.docx", "2027/Plan.docx", `S:\Plan.docx`)) == :unclear(plans)
  expect answer(each("it/Pay.xlsx", "r/Pay.xlsx", "../hr/Pay.xlsx")) == :unclear(["hr/Pay.xlsx"])
  expect answer(each("Other.xlsx", "hr", "/", "../../etc/passwd")) == :nothing
}

test "a document that a save has hidden still counts" {
  expect answer("Pay.xlsx", ["hr/Pay.xlsx"]) == :found("hr/Pay.xlsx")
  expect answer("Pay.xlsx", ["Pay.xlsx"]) == :found("Pay.xlsx")
  expect answer("Pay.xlsx", ["it/Pay.xlsx"]) == :unclear(["hr/Pay.xlsx", "it/Pay.xlsx"])
}

test "a document that's being renamed doesn't make a name unclear" {
  moved_to: Text = each("hr/Pay.xlsx", "it/Old pay.xlsx")
  expect answer("Pay.xlsx", ["it/Pay.xlsx"], moved_to) == :found("hr/Pay.xlsx")
  expect answer("it/Pay.xlsx", ["it/Pay.xlsx"], moved_to) == :found("it/Pay.xlsx")
  expect answer("Old.xlsx", ["it/Old.xlsx"], moved_to) == :found("it/Old.xlsx")
}
