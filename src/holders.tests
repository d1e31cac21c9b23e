import system { FakeDisk }

with Fs, Disk, FileInfo, FileControl = FakeDisk.new()

test "a file is held while it's locked" {
  Fs.files["share/a.xlsx"] = []
  top = io.Folder.open_to_read("share")
  expect not is_held(top, "a.xlsx") and not is_held(top, "gone.xlsx")

  file = io.open_to_write("share/a.xlsx")
  expect Disk.lock(file.handle, 2_147_483_539, 1, :exclusive) == :done
  expect is_held(top, "a.xlsx")
  file.close()
  expect not is_held(top, "a.xlsx")
}

test "a failing disk doesn't make a file look free" {
  Fs.files["share/a.xlsx"] = []
  Disk.is_locked.answer_next(:failed(:other))
  expect is_held(io.Folder.open_to_read("share"), "a.xlsx")
}
