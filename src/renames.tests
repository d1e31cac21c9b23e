import io
import system { FakeDisk }
import ./fake_share { remove_file, set_age, write_files }
import ./rig { rig }

with Fs, Disk, FileInfo, FileControl = FakeDisk.new()

test "a session follows its document to a new name, though the companion keeps the old one" {
  write_files(["a.xlsx", "~$a.xlsx"])
  var watch = rig(["b.xlsx"])
  _ = watch.looks(1, "a.xlsx")
  watch.rename("a.xlsx", "b.xlsx", each(true, false))
  expect watch.looks(6, "b.xlsx") == "mmmooo" and watch.renames == ["a.xlsx -> b.xlsx"]

  remove_file("~$a.xlsx")
  expect watch.looks(2, "b.xlsx") == "oo"
  write_files(["~$a.xlsx"], "again")
  expect watch.looks(4, "b.xlsx") == "oooo"
  remove_file("~$a.xlsx")
  expect watch.looks(4, "b.xlsx") == "oooF"
}

test "a session follows its document to any name that isn't marked as hidden or temporary" {
  mark = Char(u8(each(32..127)))
  name = each("{mark}b.xlsx", "b{mark}.xlsx")
  if mark == '/' or name is ".b.xlsx" | "~b.xlsx" { return }
  write_files(["a.xlsx", "~$a.xlsx"])
  var watch = rig([name])
  _ = watch.looks(1, "a.xlsx")
  watch.rename("a.xlsx", name, true)
  expect watch.looks(5, name) == "mmmoo"
}

test "a document that's opened and renamed between two looks is still open" {
  write_files(["a.xlsx"])
  var watch = rig(["a.xlsx"])
  _ = watch.looks(4, "a.xlsx")
  write_files(["~$a.xlsx"])
  watch.rename("a.xlsx", "b.xlsx", each(true, false))
  expect watch.looks(6, "b.xlsx") == "bbbooo"
}

test "a reported rename is followed through a save and a second rename" {
  write_files(["a.xlsx"])
  var watch = rig(["a.xlsx"])
  _ = watch.looks(1, "a.xlsx")
  watch.rename("a.xlsx", "b.xlsx", true)
  watch.rename("b.xlsx", "b.tmp", true)
  write_files(["b.xlsx"], "saved")
  watch.rename("b.xlsx", "c.xlsx", true)
  expect watch.looks(7, "c.xlsx") == "bbbbbbF" and watch.renames == ["a.xlsx -> c.xlsx"]
}

test "a reported rename is followed through a save and a rename of its old folder" {
  write_files(["d/a.xlsx", "d/~$a.xlsx", "other/x"])
  var watch = rig([])
  _ = watch.looks(1, "d/a.xlsx")
  (first, last) = each(("d/b.xlsx", "e/b.xlsx"), ("other/b.xlsx", "other/b.xlsx"))
  watch.rename("d/a.xlsx", first, true)
  write_files([first], "saved")
  watch.rename("d", "e", true)
  expect watch.looks(6, last) == "bbbooo"
}

test "a save isn't taken for a rename because its folder is renamed too" {
  write_files(["d/a.xlsx"])
  var watch = rig(["d/a.xlsx"])
  _ = watch.looks(1, "d/a.xlsx")
  watch.rename("d/a.xlsx", "d/Copy of a.xlsx", true)
  write_files(["d/a.xlsx"], "saved")
  watch.rename("d", "e", true)
  _ = watch.looks(6, "e/a.xlsx")
  expect watch.renames == ["d/a.xlsx -> e/a.xlsx"]
}

test "a save that renames the old version away isn't a rename, however slow it is" {
  write_files(["a.xlsx", "~$a.xlsx"])
  var watch = rig(["a.xlsx"])
  _ = watch.looks(1, "a.xlsx")
  (backup, looks) = each(("Copy of a.xlsx", 3), ("1F2E.tmp", 9), ("a.xlsx~", 9))
  watch.rename("a.xlsx", backup, each(true, false))
  expect watch.looks(looks, "a.xlsx") == "o".repeat(looks)
  write_files(["a.xlsx"], "saved")
  expect watch.looks(5, "a.xlsx") == "ooooo" and watch.renames.is_empty()
}

test "however a save respells a name, it's still one document, and open" {
  (before, after) =
    each(("Plan.xlsx", "plan.xlsx"), ("a.XLSX", "a.xlsx"), ("\u{e9}.ods", "e\u{301}.ods"))
  write_files([before, "~${before}"])
  var watch = rig([copy before])
  _ = watch.looks(1, before)
  (aside, is_reported) = (each("1F2E.tmp", "1F2E3D4C"), each(true, false))
  watch.rename(before, aside, is_reported)
  _ = watch.looks(each(0, 2), before)
  write_files([after], "saved")
  remove_file(aside)
  expect watch.looks(6, after) == "oooooo" and watch.renames == ["{before} -> {after}"]
  remove_file("~${before}")
  expect watch.looks(4, after) == "oooF"
}

test "a document and its companion that are renamed together are one session" {
  write_files(["a.xlsx", "~$a.xlsx"])
  var watch = rig(["a.xlsx"])
  _ = watch.looks(1, "a.xlsx")
  is_reported = each(true, false)
  watch.rename("a.xlsx", "b.xlsx", is_reported)
  watch.rename("~$a.xlsx", "~$b.xlsx", is_reported)
  expect watch.looks(6, "b.xlsx") == "oooooo" and watch.tracker.documents() == ["b.xlsx"]
}

test "Save As frees the document that's left behind" {
  write_files(["a.txt", ".a.txt.swp"])
  var watch = rig(["a.txt"])
  _ = watch.looks(1, "a.txt")
  write_files(["b.txt"])
  watch.rename(".a.txt.swp", ".b.txt.swp", true)
  expect watch.looks(4, "a.txt") == "oooF" and watch.looks(1, "b.txt") == "o"
}

test "Save As to another folder, under the same name, frees the document that's left behind" {
  write_files(["a.txt", ".a.txt.swp", "d/a.txt"])
  var watch = rig(["a.txt"])
  _ = watch.looks(1, "a.txt")
  watch.rename(".a.txt.swp", "d/.a.txt.swp", each(true, false))
  expect watch.looks(4, "a.txt") == "oooF" and watch.looks(1, "d/a.txt") == "o"
}

test "a companion that's put in a recycle bin has gone" {
  bin = each(".recycle", "Trash")  // Only the first is left out of the share.
  write_files(["a.xlsx", "~$a.xlsx", "{bin}/other"])
  var watch = rig(["a.xlsx"])
  _ = watch.looks(1, "a.xlsx")
  if each(true, false) { watch = rig(["a.xlsx"], watch.tracker.memory()) }
  watch.rename("~$a.xlsx", "{bin}/~$a.xlsx", each(true, false))
  expect watch.looks(4, "a.xlsx") == "oooF"
}

test "a companion that's moved along with its renamed document still holds it" {
  write_files(["a.xlsx", "~$a.xlsx", "d/other"])
  var watch = rig(["d/b.xlsx"])
  _ = watch.looks(1, "a.xlsx")
  is_reported = each(true, false)
  watch.rename("a.xlsx", "b.xlsx", is_reported)
  _ = watch.looks(each(0, 1, 5), "b.xlsx")
  for name in ["b.xlsx", "~$a.xlsx"] { watch.rename(name, "d/{name}", is_reported) }
  expect watch.looks(3, "d/b.xlsx").trim_start_chars("m").trim_chars("o") == ""
  expect watch.looks(6, "d/b.xlsx") == "oooooo"
}

test "a companion whose folder is renamed still holds a document that has gone elsewhere" {
  write_files(["d/a.xlsx", "d/~$a.xlsx"])
  var watch = rig(["b.xlsx"])
  _ = watch.looks(1, "d/a.xlsx")
  watch.rename("d/a.xlsx", "b.xlsx", true)
  _ = watch.looks(5, "b.xlsx")
  if each(true, false) { watch = rig(["b.xlsx"], watch.tracker.memory()) }
  watch.rename("d", "e", each(true, false))
  if each(true, false) { write_files(["d/other"]) }
  expect watch.looks(9, "b.xlsx") == "ooooooooo"
}

test "a renamed folder keeps its sessions, their documents and their ages" {
  write_files(["d/a.xlsx", "d/~$a.xlsx", "d/old.xlsx", "d/~$old.xlsx"])
  for path in ["d/old.xlsx", "d/~$old.xlsx"] { set_age(path, 2h) }
  var watch = rig([])
  _ = watch.looks(1, "d/a.xlsx")
  is_reported = each(true, false)
  watch.rename("d/a.xlsx", "d/b.xlsx", is_reported)
  _ = watch.looks(each(0, 1, 5), "d/b.xlsx")
  watch.rename("d", "e", is_reported)
  _ = watch.looks(8, "e/b.xlsx")
  expect watch.looks(1, "e/b.xlsx") == "o" and watch.looks(1, "e/old.xlsx") == "L"
  expect watch.tracker.documents() == ["e/b.xlsx", "e/old.xlsx"]
}

test "a rename is followed even if a save hides the new name when it's due to settle" {
  write_files(["a.xlsx", "~$a.xlsx"])
  var watch = rig(["b.xlsx"])
  _ = watch.looks(1, "a.xlsx")
  watch.rename("a.xlsx", "b.xlsx", true)
  _ = watch.looks(3, "b.xlsx")
  remove_file("b.xlsx")
  _ = watch.looks(1, "b.xlsx")
  write_files(["b.xlsx"], "saved")
  expect watch.looks(6, "b.xlsx") == "oooooo"
}

test "a companion that's made afresh as its folder moves stays with its renamed document" {
  write_files(["d/a.xlsx"])
  was_seen_open = each(true, false)
  if was_seen_open { write_files(["d/~$a.xlsx"]) }
  var watch = rig(["d/a.xlsx", "e/b.xlsx"])
  _ = watch.looks(1, "d/a.xlsx")
  is_reported = each(true, false)
  watch.rename("d/a.xlsx", "d/b.xlsx", is_reported)
  if was_seen_open { _ = watch.looks(each(0, 1, 5), "d/b.xlsx") }
  write_files(["d/~$a.xlsx"], "again")
  watch.rename("d", "e", is_reported)
  expect watch.looks(12, "e/b.xlsx").trim_start_chars("m").trim_chars("o") == ""
  expect watch.looks(1, "e/b.xlsx") == "o"
}

test "a rename pairs a companion with a document that was never seen beside it" {
  write_files(["d/a.xlsx"])
  folder = each("d", "e")
  var watch = rig(["{folder}/b.xlsx"])
  _ = watch.looks(1, "d/a.xlsx")
  write_files(["d/~$a.xlsx"])
  watch.rename("d/a.xlsx", "d/b.xlsx", each(true, false))
  if folder == "e" { watch.rename("d", "e", each(true, false)) }
  expect watch.looks(6, "{folder}/b.xlsx") == "mmmooo"
}

test "a rename pairs a document with a companion that a save was hiding at the first look" {
  write_files(["a.xlsx"])
  var watch = rig(["b.xlsx"])
  _ = watch.looks(1, "a.xlsx")
  watch.news.touch("~$a.xlsx")
  watch.rename("a.xlsx", "b.xlsx", true)
  _ = watch.looks(1, "b.xlsx")
  write_files(["~$a.xlsx"])
  expect watch.looks(6, "b.xlsx") == "mmoooo"
}

test "a renamed document isn't free while it's edited, though a new file soon takes its name" {
  write_files(["a.xlsx", "~$a.xlsx"])
  var watch = rig(["a.xlsx", "b.xlsx"])
  _ = watch.looks(1, "a.xlsx")
  is_reported = each(true, false)
  watch.rename("a.xlsx", "b.xlsx", is_reported)
  _ = watch.looks(each(0, 2), "a.xlsx")
  write_files(["a.xlsx"], "new")
  expect watch.looks(6, "b.xlsx") == "??????" and watch.looks(1, "a.xlsx") == "o"

  if each(true, false) { watch = rig(["c.xlsx"], watch.tracker.memory()) }
  watch.rename("b.xlsx", "c.xlsx", is_reported)
  _ = watch.looks(4, "c.xlsx")
  expect watch.looks(6, "c.xlsx") == "??????"
  remove_file("~$a.xlsx")
  expect watch.looks(4, "c.xlsx") == "???F"
}

test "a renamed document isn't free though a new file takes its name while the watcher is down" {
  write_files(["a.xlsx", "~$a.xlsx"])
  var first = rig([])
  _ = first.looks(1, "a.xlsx")
  first.rename("a.xlsx", "b.xlsx", false)
  write_files(["a.xlsx"], "new")
  var second = rig(["b.xlsx"], first.tracker.memory())
  expect second.looks(6, "b.xlsx") == "??????"
}

test "a temporary name that a save gives the old version is soon forgotten" {
  write_files(["a.xlsx", "~$a.xlsx"])
  var watch = rig([])
  _ = watch.looks(1, "a.xlsx")
  watch.rename("a.xlsx", "1F2E3D4C", true)
  write_files(["a.xlsx"], "saved")
  remove_file("1F2E3D4C")
  expect watch.looks(6, "a.xlsx") == "oooooo" and watch.tracker.documents() == ["a.xlsx"]
}

test "a program that still holds a renamed document isn't taken to have let go" {
  write_files(["0.xlsx", "~$0.xlsx"])
  var watch = rig([])
  watch.held.add("0.xlsx")
  _ = watch.looks(5, "0.xlsx")
  for version in 1..=3 {
    watch.rename("{version - 1}.xlsx", "{version}.xlsx", true)
    watch.news.touch("~$0.xlsx")  // This keeps the rename from settling.
    watch.held = Set.of(["{version}.xlsx"])
    expect watch.looks(2, "0.xlsx") == "oo"
  }
}

test "a companion that only comes and goes in its folder's new place keeps its session open" {
  write_files(["d/a.xlsx", "d/~$a.xlsx"])
  var watch = rig(["e/b.xlsx"])
  _ = watch.looks(1, "d/a.xlsx")
  watch.rename("d/a.xlsx", "d/b.xlsx", true)
  _ = watch.looks(5, "d/b.xlsx")
  watch.rename("d", "e", true)
  remove_file("e/~$a.xlsx")
  for _ in 0..4 {
    expect not watch.looks(2, "e/b.xlsx").contains("F")
    watch.news.touch("e/~$a.xlsx")
  }

  write_files(["e/~$a.xlsx"], "again")
  expect watch.looks(6, "e/b.xlsx") == "oooooo"
}

test "a file stays set aside when a save remakes the companion as their folder moves" {
  write_files(["d/a.xlsx", "d/~$a.xlsx"])
  var watch = rig(["e/b.xlsx"])
  _ = watch.looks(1, "d/a.xlsx")
  watch.rename("d/a.xlsx", "d/b.xlsx", true)
  write_files(["d/a.xlsx"], "new")
  _ = watch.looks(5, "d/b.xlsx")
  write_files(["d/~$a.xlsx"], "again")
  watch.rename("d", "e", true)
  expect watch.looks(9, "e/b.xlsx") == "mmm??????"
}

test "a crash still leaves a leftover if a look falls in the middle of its folder's rename" {
  write_files(["d/a.xlsx", "d/~$a.xlsx"])
  var watch = rig([])
  watch.held.add("d/a.xlsx")
  _ = watch.looks(4, "d/a.xlsx")
  watch.held.clear()
  io.rename("share/d", "between")
  _ = watch.looks(1, "d/a.xlsx")
  io.rename("between", "share/e")
  expect watch.looks(9, "e/a.xlsx").ends_with("L")
}
