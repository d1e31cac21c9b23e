import ./session { Evidence }

test "each file in a doubt can be found from the document that it's about" {
  folders: List<Text> = ["", "a", "b"]
  (own, other, beside) = (folders[each(0..3)], folders[each(0..3)], folders[each(0..3)])
  (document, rival) = (names.join(own, "One.xlsx"), names.join(other, "Two.xlsx"))
  companion = names.join(beside, "~$One.xlsx")
  doubt = Evidence { companion, program: "Excel", phase: :live, fits: [document, rival] }
  words = describe(:uncertain(doubt)).words().list()

  // A file in another folder needs its whole path.
  for path in [rival, companion] {
    expect words.has(path) or (names.folder_of(path) == own and words.has(names.name_of(path)))
  }
}
