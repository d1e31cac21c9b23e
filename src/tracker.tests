import system { FakeDisk }
import ./fake_share { remove_file, set_age, write_files }
import ./rig { rig }

with Fs, Disk, FileInfo, FileControl = FakeDisk.new()

test "a document is free once it has been quiet, and not during a save" {
  write_files(["a.xlsx"])
  var watch = rig(["a.xlsx"])
  expect watch.looks(4, "a.xlsx") == "bbbF"
  write_files(["~$a.xlsx"])
  expect watch.looks(1, "a.xlsx") == "o"
  for path in ["~$a.xlsx", "a.xlsx"] { remove_file(path) }
  expect watch.looks(3, "a.xlsx") == "ooo"
  write_files(["~$a.xlsx", "a.xlsx"], "saved")
  expect watch.looks(5, "a.xlsx") == "ooooo"
  remove_file("~$a.xlsx")
  expect watch.looks(4, "a.xlsx") == "oooF"
  remove_file("a.xlsx")
  expect watch.looks(4, "a.xlsx") == "mmmM"
}

test "whatever stirs a document starts the quiet time again" {
  write_files(["d/a.xlsx"])
  var watch = rig(["d/a.xlsx"])
  expect watch.looks(3, "d/a.xlsx") == "bbb"
  match each(0..5) {
    0 => watch.news.touch("d/~$A.xlsx")
    1 => watch.news.note_gap()
    2 => write_files(["d/a.xlsx"], "saved")
    3 => { watch.held.add("d/a.xlsx") }
    else => Fs.denied = ["share/d"]
  }

  expect watch.looks(1, "d/a.xlsx") == "b"
  watch.held.clear()
  Fs.denied = []
  expect watch.looks(3, "d/a.xlsx") == "bbF"
}

test "a shortened name stays uncertain while one of its documents is being saved" {
  write_files(["Report2027.docx", "Export2027.docx", "~$port2027.docx"])
  var watch = rig(["Report2027.docx"])
  expect watch.looks(1, "Export2027.docx") == "?"
  remove_file("Export2027.docx")
  expect watch.looks(2, "Report2027.docx") == "??"
  remove_file("~$port2027.docx")
  expect watch.looks(4, "Report2027.docx") == "???F"
}

test "a save revives a leftover, unless another session explains it" {
  write_files(["a.xlsx", "~$a.xlsx"])
  for path in ["a.xlsx", "~$a.xlsx"] { set_age(path, 2h) }
  var watch = rig([])
  expect watch.looks(4, "a.xlsx") == "bbbL"
  write_files([".~lock.a.xlsx#", "a.xlsx"], "saved")
  expect watch.looks(1, "a.xlsx") == "o"
  remove_file(".~lock.a.xlsx#")
  expect watch.looks(4, "a.xlsx") == "oooL"
  write_files(["a.xlsx"], "saved again")
  expect watch.looks(5, "a.xlsx") == "ooooo"
}

test "a program that dies with the document open leaves a leftover" {
  write_files(["a.xlsx", "~$a.xlsx"])
  var watch = rig([])
  watch.held.add(each("a.xlsx", "~$a.xlsx"))
  expect watch.looks(4, "a.xlsx") == "oooo"
  watch.held.clear()
  expect watch.looks(5, "a.xlsx") == "ooooL"
}

test "a document that nobody waits for is forgotten after its session" {
  write_files(["a.xlsx", "~$a.xlsx", "~$gone.xlsx"])
  var watch = rig([])
  expect watch.looks(1, "a.xlsx") == "o" and watch.tracker.strays() == ["~$gone.xlsx"]
  remove_file("~$a.xlsx")
  _ = watch.looks(4, "a.xlsx")
  expect watch.tracker.documents().is_empty()
}

test "a hold only lasts the quiet time if it's seen at every look" {
  write_files(["a.xlsx"])
  var watch = rig(["a.xlsx"])
  watch.held.add("a.xlsx")
  expect watch.looks(3, "a.xlsx") == "bbb"
  watch.news.note_gap()
  expect watch.looks(5, "a.xlsx") == "bbbhh"
  watch.held.clear()
  expect watch.looks(3, "a.xlsx") == "bbF"
}

test "a hold revives a leftover at once, or after the quiet time if someone may have the turn" {
  write_files(["a.xlsx", "~$a.xlsx"])
  for path in ["a.xlsx", "~$a.xlsx"] { set_age(path, 2h) }
  is_wanted = each(true, false)
  var watch = rig(if is_wanted { ["a.xlsx"] } else { [] })
  expect watch.looks(4, "a.xlsx") == "bbbL"
  watch.held.add("a.xlsx")
  expect watch.looks(4, "a.xlsx") == if is_wanted { "bbbo" } else { "oooo" }
}

test "the tracker foresees the very look at which a deleted document is first not found" {
  write_files(if each(true, false) { ["a.xlsx", "~$a.xlsx"] } else { ["a.xlsx"] })
  var watch = rig(["a.xlsx"])
  _ = watch.looks(each(1, 5), "a.xlsx")
  remove_file("a.xlsx")
  _ = watch.looks(each(0, 1, 5), "a.xlsx")
  remove_file("~$a.xlsx")
  for _ in 0..6 {
    is_foreseen = watch.tracker.is_missing_by("a.xlsx", Clock.monotonic() + 1s)
    expect is_foreseen == (watch.looks(1, "a.xlsx") == "M")
  }

  expect watch.tracker.standing("a.xlsx") is :missing
}
