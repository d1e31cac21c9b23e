import system { FakeDisk }
import tasks
import ./fake_share { set_age, write_files }
import ./rig { rig }

with Fs, Disk, FileInfo, FileControl = FakeDisk.new()

test "old files are a leftover at the start, but an old date on a new companion isn't" {
  write_files(["a.xlsx", "~$a.xlsx", "b.xlsx", "c.xlsx", "~$c.xlsx"])
  for path in ["a.xlsx", "~$a.xlsx", "b.xlsx", "~$c.xlsx"] { set_age(path, 2h) }
  var watch = rig([])
  expect watch.looks(4, "a.xlsx") == "bbbL"
  expect watch.looks(1, "c.xlsx") == "o"
  write_files(["~$b.xlsx"])
  set_age("~$b.xlsx", 2h)
  expect watch.looks(5, "b.xlsx") == "ooooo"
}

test "a date far in the future doesn't put off a leftover for ever" {
  write_files(["a.xlsx", "~$a.xlsx"])
  set_age("~$a.xlsx", -24h * 36500)
  var watch = rig([])
  expect watch.looks(1, "a.xlsx") == "o"
  _ = tasks.sleep(1h)
  expect watch.looks(1, "a.xlsx") == "L"
}

test "the next run dates a session by its files, though they changed while it was down" {
  write_files(["a.xlsx", "~$a.xlsx"])
  var first = rig([])
  _ = first.looks(1, "a.xlsx")
  write_files(["a.xlsx", "~$a.xlsx"], "saved")
  _ = tasks.sleep(2h)
  var second = rig([], first.tracker.memory())
  expect second.looks(4, "a.xlsx") == "bbbL"
}

test "a companion that fits no document only holds others up if it came while the watcher was down" {
  write_files(["old.xlsx", "~$known.xlsx"])
  var watch = rig(["old.xlsx", "b.xlsx"])
  _ = tasks.sleep(1s)
  write_files(["b.xlsx"])
  expect watch.looks(4, "b.xlsx") == "bbbF"
  watch = rig(["old.xlsx", "b.xlsx"], watch.tracker.memory())
  expect watch.looks(4, "b.xlsx").ends_with("F")

  write_files(["~$a.xlsx", "~$a.pptx", "c.xlsx"])
  watch = rig(["old.xlsx", "b.xlsx"], watch.tracker.memory())
  expect watch.looks(5, "c.xlsx") == "bbb??" and watch.looks(1, each("old.xlsx", "b.xlsx")) == "F"
  expect watch.tracker.strays() == ["~$a.pptx", "~$known.xlsx"]
}
