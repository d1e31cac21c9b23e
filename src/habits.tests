import unicode

fn fits(companion: Str, document: Str) -> Bool {
  habits = Habits.built_in()
  habits.is_companion(companion) and habits.companion_keys(document).has(names.key(companion))
}

test "each program's companion fits its document" {
  for (program, companion, document) in [
    ("Excel", "~$Budget 2027.xlsx", "Budget 2027.xlsx"),
    ("PowerPoint", "~$Quarterly.pptx", "Quarterly.pptx"),
    ("Word", "~$cument.docx", "Document.docx"),
    ("Access", "Stock.laccdb", "Stock.accdb"),
    ("LibreOffice", ".~lock.Rota.ods#", "Rota.ods"),
    ("AutoCAD", "Floor.2.dwl2", "Floor.2.dwg"),
    ("Vim", ".todo.swp", "todo"),
    ("Emacs", ".#notes.org", "notes.org"),
  ] {
    expect fits(companion, document)
    expect Habits.built_in().program_of(companion) == program
    expect not Habits.built_in().is_companion(document)
  }
}

test "Word shortens a name by its length, and Excel doesn't" {
  expect fits("~$Report.docx", "Report.docx")
  expect fits("~$inutes.docx", "Minutes.docx")
  expect fits("~$port2027.docx", "Report2027.docx") and fits("~$port2027.docx", "Export2027.docx")
  expect fits("~$ersicht.docx", "Übersicht.docx")
  expect fits("~$ Figures.docx", "📊 Figures.docx")
  expect not fits("~$port2027.xlsx", "Report2027.xlsx")
  expect not fits("~$port.docx", "Report.docx")
}

test "case and the encoding of an accent don't matter" {
  expect fits("~$budget.xlsx", "BUDGET.XLSX")
  expect fits("STOCK.LACCDB", "Stock.accdb")
  expect fits("~$Caf\u{e9}.xlsx", "Cafe\u{301}.xlsx")
}

test "any name has the companions that the table gives" (stem: Text) {
  name = "a{stem}.xlsx"
  expect fits("~${name}", name) and fits(".~lock.{name}#", name)
  expect "{stem}.docx".ends_with(shortened("{stem}.docx"))
}

fn table_of(row: Str) -> Habits { Habits.parse("program,companion,documents\n{row}") }

test "a table of one's own" {
  habits = table_of(`Ledger, {stem}.LCK, .Book`)
  expect habits.program_of("May.lck") == "Ledger"
  expect habits.companion_keys("May.book") == ["may.lck"]
  expect habits.companion_keys("May.xlsx").is_empty()
}

test "a table that would hide documents or sessions is refused" {
  expect table_of("") fails NoHabits {}
  for row in [`A,lock,*`, `A,{name},*`, `A,locks/{name},*`, `A,{name}.{stem},*`, `A,~{name},`] {
    expect table_of(row) fails BadHabit { .. }
  }
}

test "a table that's written with wildcards or commas, which would match nothing, is refused" {
  expect table_of(
    each(`A,{stem}.lck,*.book`, `A,{stem}.lck,"book,sums"`, `A,{stem}.lc?,book`)
  ) fails BadHabit { .. }
}

test "however a row is written, it's either refused or finds what its author meant" {
  companion = each(`{stem}.lck`, `{stem}.l*`, `{stem}.lc?`, `.\{stem}.lck`)
  (before, between) = (each("", ".", "*", "*.", "*.*."), each(" ", ",", ", ", ";", "/", "|"))
  habits = table_of("A,{companion},\"{before}book{between}{before}sums\"") catch BadHabit(_) {
    expect companion != `{stem}.lck` or before.contains("*") or between != " "
    return
  }

  expect ["May.book", "May.sums"].all(name => habits.companion_keys(name).has("may.lck"))
}

fn documents_of(companion: Str) -> Text { Habits.built_in().documents_of(companion).join(" ") }

test "a companion's name says what its document is called" {
  expect documents_of(each(".~lock.Café.ODS#", "~$Café.ODS", ".#Café.ODS")) == "Café.ODS"
  expect documents_of("Stock.LDB") == "Stock.mdb Stock.mde"
  expect documents_of("~$Plan.docx") == "Plan.docx"
  expect documents_of("~$port2027.docx") == "…port2027.docx"
  expect documents_of("Plan.docx") == ""
}

test "the built-in table says which companions have their editor's name" {
  habits = Habits.built_in()
  expect habits.layout_of("~$Plan.DOCX") == :word
  expect habits.layout_of(each("~$Plan.xlsx", "~$Plan.pptx")) == :excel
  expect habits.layout_of(".~lock.Plan.docx#") == :libreoffice
  expect habits.layout_of(each(".Plan.swp", "Plan.ldb", "Plan.docx")) is none
}

fn table_with_editors(row: Str) -> Habits {
  Habits.parse("program,companion,documents,editor\n{row}")
}

test "the editor can be blank or left off, but not misspelled" {
  expect table_with_editors(`A,{stem}.lck,book, word `).layout_of("May.lck") == :word
  expect table_with_editors(`A,{stem}.lck,book` + each("", ",", ", ")).layout_of("May.lck") is none
  expect table_of(`A,{stem}.lck,book`).layout_of("May.lck") is none
  expect table_with_editors(`A,{stem}.lck,book,` + each("exel", "Word")) fails BadHabit { .. }
  expect table_with_editors(`A,{stem}.lck`) fails csv.RecordError { .. }
}

// Each row has every way to encode one letter.
const letters: List<List<Text>> = [
  ["a"],
  ["📊"],
  ["\u{e9}", "e\u{301}"],
  ["\u{c5}", "\u{212b}", "A\u{30a}"],
  ["\u{1d6}", "\u{fc}\u{304}", "u\u{308}\u{304}"],
  ["\u{1ec7}", "\u{ea}\u{323}", "\u{1eb9}\u{302}", "e\u{323}\u{302}", "e\u{302}\u{323}"],
  ["\u{95b}", "\u{91c}\u{93c}"],
  ["\u{304c}", "\u{304b}\u{3099}"],
  ["\u{d55c}", "\u{d558}\u{11ab}", "\u{1112}\u{1161}\u{11ab}"],
]

data Letter { row: u8, on_disk: u8, in_editor: u8 }
type Letters = List<Letter> where 1 <= it.size <= 9

fn Letter.spelled(self, way: u8) -> Text {
  ways = letters[Int(@row) % letters.size]
  ways[Int(way) % ways.size]
}

test "a companion fits however the disk and the editor each encode every accent" (name: Letters) {
  stored = name.map(letter => letter.spelled(letter.on_disk)).join("")
  seen = name.map(letter => letter.spelled(letter.in_editor)).join("")
  (units, characters) = (seen.to_utf16().size, seen.char_list())
  dropped = if units < 7 { 0 } else if units == 7 or characters[0] == '📊' { 1 } else { 2 }
  left = characters[dropped..].map(c => "{c}").join("")
  for (companion, extension) in [
    ("~${left}.docx", "docx"),
    ("~${seen}.xlsx", "xlsx"),
    ("{seen}.ldb", "mdb"),
  ] {
    for written in [companion, unicode.nfc(companion), unicode.nfd(companion)] {
      expect fits(written, "{stored}.{extension}")
    }
  }
}

test "a companion fits however an accent is encoded in a habit's fixed text or extension" {
  [habit, listed, companion, document] =
    List.filled_by(4, _ => copy each("\u{e9}", "e\u{301}")) else panic("there are four")
  habits = table_of("A,\{name}.bloqu{habit},donn{listed}es")
  name = "May.donn{companion}es.bloqu{companion}"
  expect habits.is_companion(name)
  expect habits.companion_keys("May.donn{document}es") == [names.key(name)]
  expect habits.documents_of(name) == ["May.donn\u{e9}es"]
}
