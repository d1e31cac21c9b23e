import io
import system { FakeDisk }
import ./fake_share { in_share, remove_file, set_age, write_files }
import ./rig { rig }

with Fs, Disk, FileInfo, FileControl = FakeDisk.new()

test "a lost document's suspects wait for the quiet time, and then until its companion goes" {
  write_files(["a.xlsx", "~$a.xlsx", "b.xlsx"])
  var watch = rig(["a.xlsx", "b.xlsx"])
  expect watch.looks(4, "b.xlsx") == "bbbF"
  watch.lose("a.xlsx", "b.xlsx")
  expect watch.looks(5, "b.xlsx") == "mmm??" and watch.looks(1, "a.xlsx") == "o"
  if each(true, false) { write_files(["a.xlsx"], "new") }
  expect watch.looks(5, "b.xlsx") == "?????"
  remove_file("~$a.xlsx")
  expect watch.looks(4, "b.xlsx") == "???F" and watch.renames.is_empty()
}

test "a document that changes during another's save isn't held up by it" {
  write_files(["a.xlsx", "~$a.xlsx"])
  var watch = rig(["b.xlsx"])
  _ = watch.looks(1, "a.xlsx")
  remove_file("a.xlsx")
  write_files(["b.xlsx"])
  expect watch.looks(3, "b.xlsx") == "mmm"
  write_files(["a.xlsx"], "saved")
  expect watch.looks(2, "b.xlsx") == "FF"
}

test "a lost document with no companion holds nothing up, and nor does a save's temporary file" {
  write_files(["a.xlsx", "c.xlsx", "~$c.xlsx"])
  var watch = rig(["a.xlsx", "b.xlsx", "README"])
  _ = watch.looks(1, "a.xlsx")
  watch.rename("c.xlsx", "1F2E3D4C", true)
  write_files(["c.xlsx"], "saved")
  _ = watch.looks(1, "a.xlsx")
  for path in ["a.xlsx", "1F2E3D4C"] { remove_file(path) }
  _ = watch.looks(5, "a.xlsx")
  write_files(["b.xlsx", "README"])
  expect watch.looks(4, each("b.xlsx", "README")) == "bbbF"
}

test "a suspect is still held up when it's renamed again, traced or not" {
  write_files(["a.xlsx", "~$a.xlsx", "d/other"])
  is_reported = each(true, false)
  last = if is_reported { "d/c.xlsx" } else { "c.xlsx" }
  var watch = rig([copy last])
  _ = watch.looks(1, "a.xlsx")
  watch.lose("a.xlsx", "b.xlsx")
  _ = watch.looks(each(1, 5), "b.xlsx")
  if is_reported { watch.rename("b.xlsx", last, true) } else { watch.lose("b.xlsx", last) }
  expect watch.looks(9, last).trim_start_chars("m").trim_chars("?") == ""
  expect watch.looks(1, last) == "?"
}

test "a document can be lost after it was traced, set aside, or taken for a leftover's" {
  write_files(["a.xlsx", "~$a.xlsx", "d/other"])
  (place, last) = each(("d/b.xlsx", "d/c.xlsx"), ("b.xlsx", "c.xlsx"), ("a.xlsx", "c.xlsx"))
  if place == "a.xlsx" {
    for path in ["a.xlsx", "~$a.xlsx"] { set_age(path, 2h) }
  }

  var watch = rig([copy last])
  _ = watch.looks(1, "a.xlsx")
  if place != "a.xlsx" { watch.rename("a.xlsx", place, true) }
  if place == "b.xlsx" { write_files(["a.xlsx"], "new") }
  _ = watch.looks(each(1, 5), place)
  watch.lose(place, last)
  expect watch.looks(6, last) == "mmm???"
}

// What happens to all the exports, or to the one that's being edited.
type Turnover =
  | delete_others
  | add_more
  | rename_all(is_reported: Bool)
  | borrow_edited  // It's out of the share for longer than the quiet time.
  | borrow_all
  | make_or_delete_first
  | restart

type Turnovers = List<Turnover> where it.size <= 10

test "however exports come and go, just those that exist are kept, and the edited one isn't free" (
  turnovers: Turnovers,
) {
  write_files(["a.csv", "~$a.csv"])
  var watch = rig([]), exports: List<Text> = ["edited.csv"]
  _ = watch.looks(1, "a.csv")
  watch.lose("a.csv", exports[0])
  _ = watch.looks(5, "a.csv")
  for at, turnover in turnovers {
    match turnover {
      :delete_others => for name in exports.split_off(1) { remove_file(name) }
      :add_more => for name in ["{at}-1.csv", "{at}-2.csv"] {
        write_files([name])
        exports.push(name)
      }
      :rename_all(is_reported) => for edit name in exports {
        watch.rename(name, "{at} {name}", is_reported)
        name = "{at} {name}"
      }
      :borrow_edited | :borrow_all => {
        borrowed = exports.first_items(if turnover is :borrow_all { exports.size } else { 1 })
        for name in borrowed { io.rename(in_share(name), "./{name}") }
        for name in borrowed.reversed() {
          _ = watch.looks(5, name)
          io.rename("./{name}", in_share(name))
        }
      }
      :make_or_delete_first => if io.exists("share/a.csv") {
        remove_file("a.csv")
      } else {
        write_files(["a.csv"])
      }
      :restart => watch = rig([], watch.tracker.memory())
    }

    expect watch.looks(5, exports[0]).ends_with("?")
    kept = watch.tracker.documents() + watch.tracker.memory().stamps.keys()
    expect kept.all(name => name == "a.csv" or exports.has(name))
    if not io.exists("share/a.csv") {
      expect exports.all(name => watch.tracker.standing(name) is :uncertain(_))
        or turnovers[..at].has(:make_or_delete_first)
    }
  }
}

test "a forgotten neighbor that turns up unchanged in another folder is still held up" {
  write_files(["a.xlsx", "~$a.xlsx", "d/other"])
  var watch = rig(["d/c.xlsx"])
  _ = watch.looks(1, "a.xlsx")
  watch.lose("a.xlsx", "b.xlsx")
  _ = watch.looks(5, "b.xlsx")
  io.rename("share/b.xlsx", "away")
  _ = watch.looks(5, "b.xlsx")
  expect watch.tracker.documents() == ["a.xlsx", "d/c.xlsx"]
  if each(true, false) { watch = rig(["d/c.xlsx"], watch.tracker.memory()) }
  io.rename("away", "share/d/c.xlsx")
  expect watch.looks(5, "d/c.xlsx") == "?????"
}
