import io
import system { FakeDisk }
import tasks
import ./companions { in_excel, in_libreoffice, in_word }
import ./fake_share { in_share, remove_file, write_files }
import ./rig { Rig, rig, rig_with_dee_editing }

with Fs, Disk, FileInfo, FileControl = FakeDisk.new()

// Asks for the document, and returns who last closed it as of the first look at which it's free.
fn Rig.closer(edit self, document: Str) -> Text? {
  @wanted.add(document)
  for _ in 0..12 {
    if @looks(1, document) == "F" { break }
  }

  expect @tracker.standing(document) is :free
  @closers.name_of(document)
}

test "the last session to end counts, and those that end together have to agree" {
  var watch = rig_with_dee_editing()
  other = each("Cy", "Dee", "")
  write_files(["d/.~lock.a.xlsx#"], in_libreoffice(other))
  _ = watch.looks(1, "d/a.xlsx")
  (first, last, name) =
    each(("d/~$a.xlsx", "d/.~lock.a.xlsx#", other), ("d/.~lock.a.xlsx#", "d/~$a.xlsx", "Dee"))
  gap = each(0, 1, 5)
  remove_file(first)
  _ = watch.looks(gap, "d/a.xlsx")
  remove_file(last)
  expect (watch.closer("d/a.xlsx") else "") == if gap > 0 or other == "Dee" { name } else { "" }
}

test "a nameless session leaves no closer, however soon it follows a named one" {
  var watch = rig_with_dee_editing()
  remove_file("d/~$a.xlsx")
  _ = watch.looks(each(0, 1, 5), "d/a.xlsx")
  companion = each("d/~$a.xlsx", "d/.a.xlsx.swp")
  write_files([companion])
  _ = watch.looks(each(1, 5), "d/a.xlsx")
  remove_file(companion)
  expect watch.closer("d/a.xlsx") is none
}

test "a leftover that goes leaves no closer, even if it had come back to life" {
  var watch = rig_with_dee_editing()
  remove_file("d/~$a.xlsx")
  expect watch.closer("d/a.xlsx") == "Dee"
  write_files(["d/~$a.xlsx"], in_excel("Eve"))
  _ = watch.looks(1, "d/a.xlsx")
  _ = tasks.sleep(1h)
  expect watch.looks(1, "d/a.xlsx") == "L"
  is_revived = each(true, false)
  if is_revived { write_files(["d/a.xlsx"], "saved") }
  _ = watch.looks(1, "d/a.xlsx")
  remove_file("d/~$a.xlsx")
  expect watch.closer("d/a.xlsx") is none
}

test "a session that's closed just before the stale time leaves its name" {
  var watch = rig_with_dee_editing()
  _ = tasks.sleep(1h - 3s)
  expect watch.looks(1, "d/a.xlsx") == "o"
  remove_file("d/~$a.xlsx")
  expect watch.closer("d/a.xlsx") == "Dee"
}

test "a session that fits several documents leaves no closer, unless a sure one outlasts it" {
  write_files(
    ["Report2027.docx", "Export2027.docx", ".~lock.Report2027.docx#"],
    in_libreoffice("Cy"),
  )
  write_files(["~$port2027.docx"], in_word("Dee"))
  var watch = rig([]), order = ["~$port2027.docx", ".~lock.Report2027.docx#"]
  is_cy_last = each(true, false)
  if not is_cy_last { order.reverse() }
  for companion in order {
    _ = watch.looks(1, "Report2027.docx")
    remove_file(companion)
  }

  expect (watch.closer("Report2027.docx") else "") == if is_cy_last { "Cy" } else { "" }
  expect watch.closer("Export2027.docx") is none
}

fn Rig.open_and_close(edit self, document: Str, editor: Str) {
  companion = names.join(names.folder_of(document), "~${names.name_of(document)}")
  write_files([companion], in_excel(editor))
  _ = @looks(1, document)
  remove_file(companion)
  _ = @looks(1, document)
}

fn rig_after_dee() -> Rig {
  write_files(["d/a.xlsx"], "Dee's work")
  write_files(["d/other.xlsx"])
  var watch = rig([])
  watch.open_and_close("d/a.xlsx", "Dee")
  _ = watch.looks(3, "d/a.xlsx")
  expect watch.tracker.documents().is_empty()
  watch
}

test "a closer follows a rename, whenever the document is closed" {
  var watch = rig_with_dee_editing()
  (from, to, place, companion) =
    each(("d/a.xlsx", "b.xlsx", "b.xlsx", "d/~$a.xlsx"), ("d", "e", "e/a.xlsx", "e/~$a.xlsx"))
  (gap, is_reported) = (each(0, 1, 3, 5), each(true, false))
  if each(true, false) {
    remove_file("d/~$a.xlsx")
    _ = watch.looks(gap, place)
    watch.rename(from, to, is_reported)
  } else {
    watch.rename(from, to, is_reported)
    _ = watch.looks(gap, place)
    remove_file(companion)
    if is_reported { watch.news.touch(companion) }
  }

  expect watch.closer(place) == "Dee"
  write_files(["d/a.xlsx"], "new")
  expect watch.closer("d/a.xlsx") is none
}

test "a closer follows a second rename, even back to the first name" {
  var watch = rig_after_dee()
  (last, is_reported) = (each("d/a.xlsx", "d/c.xlsx"), each(true, false))
  watch.rename("d/a.xlsx", "d/b.xlsx", is_reported)
  _ = watch.looks(each(0, 1, 3, 5), last)
  watch.rename("d/b.xlsx", last, is_reported)
  expect watch.closer(last) == "Dee"
}

test "a rename doesn't bring a closer back over a session under the new name" {
  var watch = rig_after_dee()
  editor = each("Eve", "")
  watch.rename("d/a.xlsx", "d/b.xlsx", each(true, false))
  watch.open_and_close("d/b.xlsx", editor)
  last = each("d/a.xlsx", "d/b.xlsx", "d/c.xlsx")
  if last != "d/b.xlsx" { watch.rename("d/b.xlsx", last, true) }
  expect watch.closer(last) != "Dee"
}

test "a closer is forgotten once the document has been gone for the quiet time, and no sooner" {
  var watch = rig_after_dee()
  place = each("d/a.xlsx", "d/b.xlsx")
  if place != "d/a.xlsx" { watch.rename("d/a.xlsx", place, true) }
  _ = watch.looks(each(0, 1, 3, 5), place)
  remove_file(place)
  watch.news.touch(place)
  gap = each(1, 3, 4)
  _ = watch.looks(gap, place)
  write_files([place], "new")
  watch.news.touch(place)
  expect (watch.closer(place) else "") == if gap < 4 { "Dee" } else { "" }
}

test "a companion that outlasts its document leaves no closer for the next of that name" {
  var watch = rig_with_dee_editing()
  remove_file("d/a.xlsx")
  _ = watch.looks(each(4, 6), "d/a.xlsx")
  remove_file("d/~$a.xlsx")
  write_files(["d/a.xlsx"], "new")
  expect watch.closer("d/a.xlsx") is none
}

test "a closer stays with the name if a save renames the old version away" {
  var watch = rig_after_dee()
  watch.rename("d/a.xlsx", "d/b.xlsx", true)
  _ = watch.looks(each(0, 3), "d/a.xlsx")
  write_files(["d/a.xlsx"], "saved")
  expect watch.closer("d/a.xlsx") == "Dee" and watch.closer("d/b.xlsx") is none
}

test "a document that's renamed over another brings its own closer, or none" {
  var watch = rig_after_dee()
  other = each("Eve", "", "never opened")
  if other != "never opened" { watch.open_and_close("d/other.xlsx", other) }
  (from, to, name) = each(
    ("d/a.xlsx", "d/other.xlsx", "Dee"),
    ("d/other.xlsx", "d/a.xlsx", if other == "Eve" { "Eve" } else { "" }),
  )
  (is_wanted, is_reported) = (each(true, false), each(true, false))
  if is_wanted { watch.wanted.add(to) }
  _ = watch.looks(5, to)
  watch.rename(from, to, is_reported)

  // With neither a report nor a session, nothing tells it from a save.
  is_save = is_wanted and not is_reported and other == "never opened"
  expect (watch.closer(to) else "") == if is_save { "Dee" } else { name }
}

test "a document that's renamed over one that has only just moved there brings its own closer" {
  var watch = rig_after_dee()
  other = each("Eve", "")
  if other != "" { watch.open_and_close("d/other.xlsx", other) }
  (is_first_reported, gap, is_reported) = (each(true, false), each(0, 1, 3), each(true, false))
  watch.rename("d/a.xlsx", "d/b.xlsx", is_first_reported)
  _ = watch.looks(gap, "d/b.xlsx")
  watch.rename("d/other.xlsx", "d/b.xlsx", is_reported)

  // If one look takes in both, and only the first is reported, the second may have been a save.
  is_unclear = is_first_reported and gap == 0 and not is_reported
  expect (watch.closer("d/b.xlsx") else "")
    == if is_unclear and other == "" { "Dee" } else { other }
}

test "a save with no companion leaves the closer, unless nothing was watching the document" {
  var watch = rig_after_dee()
  (is_wanted, is_reported) = (each(true, false), each(true, false))
  if is_wanted { watch.wanted.add("d/a.xlsx") }
  draft = each("d/a.tmp", "d/1F2E3D4C")
  write_files([draft], "saved")
  _ = watch.looks(1, "d/a.xlsx")
  watch.rename(draft, "d/a.xlsx", is_reported)
  expect (watch.closer("d/a.xlsx") else "") == if is_wanted or is_reported { "Dee" } else { "" }
}

test "a session that's only reported leaves no closer, unless a known one outlasts it" {
  var watch = rig_with_dee_editing()
  is_dee_last = each(true, false)
  if not is_dee_last { remove_file("d/~$a.xlsx") }
  _ = watch.looks(each(0, 1, 5), "d/a.xlsx")
  opened = each("A.xlsx", "other.xlsx")
  watch.news.touch("d/.~lock.{opened}#")
  _ = watch.looks(1, "d/a.xlsx")
  remove_file("d/~$a.xlsx")
  expect (watch.closer("d/a.xlsx") else "")
    == if is_dee_last or opened != "A.xlsx" { "Dee" } else { "" }
}

test "a session that's only reported, under either name of a moving document, leaves no closer" {
  var watch = rig_after_dee()
  watch.rename("d/a.xlsx", "d/b.xlsx", true)
  _ = watch.looks(each(0, 1, 3), "d/b.xlsx")
  watch.news.touch(each("d/~$a.xlsx", "d/~$b.xlsx"))
  expect watch.closer("d/b.xlsx") is none
}

test "a document that a closing session may have moved to loses its closer" {
  var watch = rig_after_dee()
  write_files(["d/~$other.xlsx"], in_excel("Eve"))
  _ = watch.looks(1, "d/other.xlsx")
  watch.lose("d/other.xlsx", "d/a.xlsx")
  remove_file("d/~$other.xlsx")
  watch.news.touch("d/a.xlsx")
  expect watch.closer("d/a.xlsx") is none
}

// What happens to a leftover and its document before it's deleted.
type Afterlife =
  | save
  | hold(is_companion: Bool)
  | hide_companion
  | rename_document
  | rename_folder
  | borrow_folder
  | restart
  | go_stale
  | rewrite(is_dee: Bool, is_watched: Bool)

type Afterlives = List<Afterlife> where it.size <= 8

test "whatever revives a leftover, it only names a closer if it has been rewritten since" (
  events: Afterlives,
) {
  var watch = rig_with_dee_editing(), folder = "d", name = "a.xlsx", closer: Text? = none
  for at, event in [Afterlife.go_stale] + events {
    (document, companion) = ("{folder}/{name}", "{folder}/~$a.xlsx")
    match event {
      :save => write_files([document], "saved")
      :hold(is_companion) => {
        watch.held.add(if is_companion { companion } else { document })
      }
      :hide_companion | :borrow_folder => {
        (path, looks) = if event is :borrow_folder { (folder, 5) } else { (companion, 1) }
        io.rename(in_share(path), "away")
        _ = watch.looks(looks, document)
        io.rename("away", in_share(path))
      }
      :rename_document => {
        name = "{at}.xlsx"
        watch.rename(document, "{folder}/{name}", true)
      }
      :rename_folder => watch.rename(replace(edit folder, "d{at}"), "d{at}", true)
      :restart => watch = rig([], watch.tracker.memory())
      :go_stale => {
        _ = tasks.sleep(1h)
        closer = none
      }
      :rewrite(is_dee, is_watched) => {
        editor = if is_dee { "Dee" } else { "Eve" }
        write_files([companion], in_excel(editor))
        closer = editor
        if not is_watched { watch = rig([], watch.tracker.memory()) }
      }
    }

    _ = watch.looks(1, document)
    watch.held.clear()
    _ = watch.looks(4, document)
  }

  remove_file("{folder}/~$a.xlsx")
  expect watch.closer("{folder}/{name}") == closer
}
