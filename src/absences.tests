import io
import system { FakeDisk }
import tasks
import ./companions { in_excel }
import ./fake_share { write_files }
import ./rig { Rig, rig, rig_with_dee_editing }

with Fs, Disk, FileInfo, FileControl = FakeDisk.new()

// Dee's d/a.xlsx has become d/b.xlsx, and then d has been away for five seconds.
fn rig_with_folder_away() -> Rig {
  var watch = rig_with_dee_editing()
  watch.wanted.add("d/b.xlsx")
  watch.rename("d/a.xlsx", "d/b.xlsx", true)
  _ = watch.looks(5, "d/b.xlsx")
  io.rename("share/d", "away")
  expect watch.looks(5, "d/b.xlsx") == "oooMM"
  watch
}

test "a session that's out of sight is remembered for the stale time, across restarts" {
  var watch = rig_with_folder_away()
  (rest, letters) = each((30m - 10s, "oooo"), (30m, "bbbF"))
  _ = tasks.sleep(30m)
  if each(true, false) { watch = rig(["d/b.xlsx"], watch.tracker.memory()) }
  _ = tasks.sleep(rest)
  _ = watch.looks(1, "d/b.xlsx")
  io.rename("away", "share/d")
  expect watch.looks(4, "d/b.xlsx") == letters and watch.tracker.memory().absences.is_empty()
}

test "a later companion of the same name doesn't hold up the renamed document" {
  var watch = rig_with_folder_away()
  io.remove("away/~$a.xlsx")
  io.rename("away", "share/d")
  _ = watch.looks(each(0, 1), "d/b.xlsx")
  write_files(["d/a.xlsx", "d/~$a.xlsx"], in_excel("Eve"))
  expect watch.looks(4, "d/b.xlsx").ends_with("F") and watch.looks(1, "d/a.xlsx") == "o"
}

test "a session that's out of sight is forgotten once its folder is left out" {
  var memory = rig_with_folder_away().tracker.memory()
  io.rename("away", "share/d")
  memory.forget(Scope.skipping("share", ["d"]))
  expect memory == Memory { has_looked: true }
}
