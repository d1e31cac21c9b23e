import ./companions { counted, in_excel, in_libreoffice, in_word }

fn Layout.companion_for(self, name: Str) -> List<u8> {
  match self {
    :word => in_word(name)
    :excel => in_excel(name)
    :libreoffice => in_libreoffice(name)
  }
}

fn Layout.read_back(self, name: Str) -> Text? { @name_in(@companion_for(name)) }

test "a name is read as it was written, without the spaces round it" {
  name = each("Dee Smith", "Zoë Łuk", `Roy, Cy; PC\cy`, "📊 \u{fffd}", "x")
  space = each("", "  ", "\u{a0}")
  expect each(Layout.all).read_back("{space}{name}{space}") == name
}

test "a blank name is none, and so is one with a control character" {
  name = each("", "   ", "Dee\nSmith", "Dee\n", "\tDee", "Dee\u{0}", "D\u{7f}", "D\u{85}")
  expect each(Layout.all).read_back(name) is none
}

test "a name has at most 52 units, or 100 characters" {
  (layout, most) = each((Layout.word, 52), (Layout.excel, 52), (Layout.libreoffice, 100))
  expect layout.read_back("Ł".repeat(most)) == "Ł".repeat(most)
  expect layout.read_back("Ł".repeat(most + 1)) is none
}

test "a companion that's cut short anywhere has no name" {
  for size in 0..62 { expect Layout.word.name_in(in_word("Dee")[..size]) is none }
  expect Layout.word.name_in(in_word("Dee")[..62]) == "Dee"

  whole = in_libreoffice("Dee; Zoë")
  for size in 0..whole.size { expect Layout.libreoffice.name_in(whole[..size]) is none }
}

test "a companion that's badly encoded has no name" {
  expect Layout.excel.name_in(counted(55, [0x44, each(0xd83d, 0xdcca)])) is none
  (before, after) = each(("D", "e,dee;"), ("Dee,dee,pc", ";"))
  expect Layout.libreoffice.name_in(concat([before, [0xff], after])) is none
  expect Layout.libreoffice.name_in([0xc3, '\\', 0xab, ';']) is none
}

test "LibreOffice's second field only stands in for a blank first one" {
  expect Layout.libreoffice.name_in(each(",eve,pc2;", " , eve;", `\e\ve;`, "eve,x;\n")) == "eve"
  expect Layout.libreoffice.name_in(each(",,pc2;", ";eve;", "E\nve,eve;")) is none
}

test "whatever a companion holds, any name is one short line" (
  layout: Layout,
  written: Text,
  at: u8,
  damage: List<u8>,
) {
  whole = layout.companion_for(written)
  for bytes in [whole, damage, concat([whole.first_items(at), damage, whole.last_items(at)])] {
    name = layout.name_in(bytes) else continue
    expect 1 <= name.char_count() <= 100 and name == name.trim()
    expect name.bytes.all(byte => byte >= ' ')
  }
}
