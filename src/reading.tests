import file_details
import system { FakeDisk }
import ./companions { in_excel, in_libreoffice }
import ./fake_share { in_share, remove_file, set_age, write_files }
import ./rig { rig, rig_with_dee_editing }

with Fs, Disk, FileInfo, FileControl = FakeDisk.new()

test "a name lasts through a save, but not in a companion that stays nameless" {
  var watch = rig_with_dee_editing()
  remove_file("d/~$a.xlsx")
  expect watch.initials(3, "d/a.xlsx") == "DDD"
  write_files(["d/a.xlsx", "d/~$a.xlsx"])
  expect watch.initials(3, "d/a.xlsx") == "DDD"
  write_files(["d/~$a.xlsx"], in_excel("Eve"))
  expect watch.initials(5, "d/a.xlsx") == "EEEEE"
  write_files(["d/~$a.xlsx"], "damaged")
  expect watch.initials(5, "d/a.xlsx") == "EEE--"
}

test "a name lasts through a rename, and a restart at which its companion is away" {
  var watch = rig_with_dee_editing()
  is_reported = each(true, false)
  watch.rename("d/a.xlsx", "d/b.xlsx", is_reported)
  watch.rename("d", "e", is_reported)
  expect watch.initials(6, "e/b.xlsx") == "   DDD"
  remove_file("e/~$a.xlsx")
  watch = rig([], watch.tracker.memory())
  expect watch.initials(3, "e/b.xlsx") == "DDD"
}

test "a reported rewrite is read, though its size and date are the same" {
  var watch = rig_with_dee_editing()
  write_files(["d/~$a.xlsx"], in_excel("Eve"))
  date = (try watch.tree.companion_at("d/~$a.xlsx")).stamp.modified
  file_details.set_times(in_share("d/~$a.xlsx"), date, date)
  expect watch.initials(1, "d/a.xlsx") == "D"
  watch.news.touch("d/~$a.xlsx")
  expect watch.initials(1, "d/a.xlsx") == "E"
}

test "a companion that couldn't be read is tried again" {
  write_files(["a.xlsx", "~$a.xlsx"], in_excel("Dee"))
  file_details.chmod(in_share("~$a.xlsx"), 0)
  var watch = rig([])
  expect watch.initials(2, "a.xlsx") == "--"
  file_details.chmod(in_share("~$a.xlsx"), 0o644)
  expect watch.initials(1, "a.xlsx") == "D"
}

test "only a companion's first 4,096 bytes are read" {
  (size, initial) = each((4096, "D"), (4097, "-"))
  write_files(["a.ods", ".~lock.a.ods#"], "Dee,".pad_end(size - 1, 'x') + ";")
  var watch = rig([])
  expect watch.initials(1, "a.ods") == initial
}

test "a leftover that's emptied loses its name at once" {
  write_files(["a.ods", ".~lock.a.ods#"], in_libreoffice("Dee"))
  for path in ["a.ods", ".~lock.a.ods#"] { set_age(path, 2h) }
  var watch = rig([])
  expect watch.initials(4, "a.ods") == "   D"
  write_files([".~lock.a.ods#"])
  expect watch.initials(1, "a.ods") == "-"
}
