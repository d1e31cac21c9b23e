import file_details
import io
import system { FakeDisk, FileTime }
import tasks

with Fs, Disk, FileInfo, FileControl = FakeDisk.new()

// A tracker that looks at a share each second. It gets no news unless a test gives it some, as on a
// network disk.
type Rig {
  tree: Tree,
  tracker: Tracker,
  wanted: Set<Text>,
  news: News = News.none(),
  held: Set<Text> = Set(),
}

fn rig(wanted: [Text]) -> Rig {
  patience = Patience { quiet: 3s, crash: 5s, stale: 1h }
  tracker = Tracker.new(Habits.built_in(), patience, Clock.now())
  Rig { tree: Tree.new("share"), tracker, wanted: Set.of(wanted) }
}

fn put(paths: [Str], contents: Str = "") {
  for path in paths {
    io.make_folders("share")
    Fs.write_file("share/{path}", contents)
  }
}

fn remove(path: Str) { io.remove(in_share(path)) }
fn in_share(path: Str) -> Path { system.any_path("share/{path}") }

fn set_age(path: Str, age: Duration) {
  time = FileTime.of(Clock.now() - age)
  file_details.set_times(in_share(path), time, time)
}

// Returns a letter for how the document stands after each look.
fn Rig.looks(edit self, count: Int, document: Str) -> Text {
  var letters = ""
  for _ in 0..count {
    _ = tasks.sleep(1s)
    @tree.refresh_all(Habits.built_in())
    look = Look { began: Clock.monotonic(), ended: Clock.monotonic() }
    news = replace(edit @news, News.none())
    _ = @tracker.observe(@tree, news, @wanted, look, path => @held.has(path))
    letters.add(match @tracker.standing(document) {
      :free => "F"
      :leftover(_) => "L"
      :open(_) => "o"
      :uncertain(_) => "?"
      :busy => "b"
      :missing => "M"
    })
  }

  letters
}

test "a document is free once it has been quiet, and not during a save" {
  put(["a.xlsx"])
  var watch = rig(["a.xlsx"])
  expect watch.looks(4, "a.xlsx") == "bbbF"
  put(["~$a.xlsx"])
  expect watch.looks(1, "a.xlsx") == "o"
  for path in ["~$a.xlsx", "a.xlsx"] { remove(path) }
  expect watch.looks(3, "a.xlsx") == "ooo"
  put(["~$a.xlsx", "a.xlsx"], "saved")
  expect watch.looks(5, "a.xlsx") == "ooooo"
  remove("~$a.xlsx")
  expect watch.looks(4, "a.xlsx") == "oooF"
  remove("a.xlsx")
  expect watch.looks(4, "a.xlsx") == "bbbM"
}

test "whatever stirs a document starts the quiet time again" {
  put(["d/a.xlsx"])
  var watch = rig(["d/a.xlsx"])
  expect watch.looks(3, "d/a.xlsx") == "bbb"
  match each(0..5) {
    0 => watch.news.touch("d/~$A.xlsx")
    1 => watch.news.note_gap()
    2 => put(["d/a.xlsx"], "saved")
    3 => { watch.held.add("d/a.xlsx") }
    else => Fs.denied = ["share/d"]
  }

  expect watch.looks(1, "d/a.xlsx") == "b"
  watch.held.clear()
  Fs.denied = []
  expect watch.looks(3, "d/a.xlsx") == "bbF"
}

test "a shortened name stays uncertain while one of its documents is being saved" {
  put(["Report2027.docx", "Export2027.docx", "~$port2027.docx"])
  var watch = rig(["Report2027.docx"])
  expect watch.looks(1, "Export2027.docx") == "?"
  remove("Export2027.docx")
  expect watch.looks(2, "Report2027.docx") == "??"
  remove("~$port2027.docx")
  expect watch.looks(4, "Report2027.docx") == "???F"
}

test "old files are a leftover at the start, but an old date on a new companion isn't" {
  put(["a.xlsx", "~$a.xlsx", "b.xlsx", "c.xlsx", "~$c.xlsx"])
  for path in ["a.xlsx", "~$a.xlsx", "b.xlsx", "~$c.xlsx"] { set_age(path, 2h) }
  var watch = rig([])
  expect watch.looks(4, "a.xlsx") == "bbbL"
  expect watch.looks(1, "c.xlsx") == "o"
  put(["~$b.xlsx"])
  set_age("~$b.xlsx", 2h)
  expect watch.looks(5, "b.xlsx") == "ooooo"
}

test "a date far in the future doesn't put off a leftover for ever" {
  put(["a.xlsx", "~$a.xlsx"])
  set_age("~$a.xlsx", -24h * 36500)
  var watch = rig([])
  expect watch.looks(1, "a.xlsx") == "o"
  _ = tasks.sleep(1h)
  expect watch.looks(1, "a.xlsx") == "L"
}

test "a program that dies with the document open leaves a leftover" {
  put(["a.xlsx", "~$a.xlsx"])
  var watch = rig([])
  watch.held.add(each("a.xlsx", "~$a.xlsx"))
  expect watch.looks(4, "a.xlsx") == "oooo"
  watch.held.clear()
  expect watch.looks(5, "a.xlsx") == "ooooL"
}

test "a document that nobody waits for is forgotten after its session" {
  put(["a.xlsx", "~$a.xlsx", "~$gone.xlsx"])
  var watch = rig([])
  expect watch.looks(1, "a.xlsx") == "o" and watch.tracker.strays() == ["~$gone.xlsx"]
  remove("~$a.xlsx")
  _ = watch.looks(4, "a.xlsx")
  expect watch.tracker.documents().is_empty()
}
