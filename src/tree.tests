import file_details
import system { FakeDisk }
import ./fake_share { write_files }

with Fs, Disk, FileInfo, FileControl = FakeDisk.new()

fn listed() -> Tree {
  var tree = Tree.new("share")
  tree.refresh_all(Habits.built_in())
  tree
}

fn Tree.fits(self, companion: Str) -> List<Text> {
  @folders[names.folder_of(companion)].companions[names.name_of(companion)].fits
}

test "a companion is paired with every document beside it that it fits" {
  write_files(["a/~$port2027.docx", "a/Report2027.docx", "a/Export2027.docx", "Import2027.docx"])
  write_files(["~$Budget.xlsx", "Budget.xlsx", "a/Budget.xlsx", "~$Gone.xlsx"])
  tree = listed()
  expect tree.fits("a/~$port2027.docx") == ["a/Export2027.docx", "a/Report2027.docx"]
  expect tree.fits("~$Budget.xlsx") == ["Budget.xlsx"]
  expect tree.fits("~$Gone.xlsx").is_empty()
  expect tree.stamp_of("Budget.xlsx") is not none and tree.stamp_of("~$Budget.xlsx") is none
}

test "a link can be a companion, but isn't followed" {
  write_files(["a/notes.org"])
  file_details.make_symlink("ann@desk.12", "share/a/.#notes.org")
  file_details.make_symlink("a", "share/b")
  tree = listed()
  expect tree.fits("a/.#notes.org") == ["a/notes.org"]
  expect tree.folders.keys() == ["", "a"]
}

test "listing one folder finds the folders that have come, gone or been replaced" {
  write_files(["a/deep/one", "b/deep/two"])
  var tree = listed()
  io.rename("share/a", "share/c")
  io.rename("share/b", "share/a")
  tree.refresh(Habits.built_in(), ["", "b/deep"])
  expect tree.folders.keys().sorted() == ["", "a", "a/deep", "c", "c/deep"]
  expect tree.stamp_of("a/deep/two") is not none and tree.stamp_of("a/deep/one") is none
  expect tree.folder_above("b/deep/two") == ""
}

test "a folder that can't be read isn't taken for an empty one" {
  write_files(["a/Budget.xlsx", "a/~$Budget.xlsx"])
  var tree = listed()
  Fs.denied = ["share/a"]
  tree.refresh(Habits.built_in(), ["a"])
  expect not tree.is_readable("a/Budget.xlsx") and tree.fits("a/~$Budget.xlsx").size == 1

  Fs.denied = []
  tree.refresh_all(Habits.built_in())
  expect tree.is_readable("a/Budget.xlsx")
}
