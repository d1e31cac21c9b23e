// The tests' stand-in for a survey, which lets each of them choose the news and the holds.
import io
import tasks
import ./closers { Closers }
import ./companions { in_excel }
import ./editors
import ./fake_share { in_share, write_files }
import ./habits { Habits }
import ./news { News }
import ./session { Look, Patience }
import ./tracker { Memory, Tracker }
import ./tree { Tree, changed_at }

// A tracker that looks at a share each second. It gets no news unless a test gives it some, as on a
// network disk.
pub data Rig {
  tree: Tree,
  tracker: Tracker,
  closers: Closers,
  wanted: Set<Text>,
  news: News = News.none(),
  held: Set<Text> = Set(),
  renames: List<Text> = [],
}

pub fn rig(wanted: [Text], memory: Memory = Memory {}) -> Rig {
  patience = Patience { quiet: 3s, crash: 5s, stale: 1h }
  tracker = Tracker.new(Habits.built_in(), patience, memory, Clock.now(), Clock.monotonic())
  closers = Closers.new(Habits.built_in(), patience.quiet)
  Rig { tree: Tree.new("share"), tracker, closers, wanted: Set.of(wanted) }
}

// Returns a letter for how the document stands after each look.
pub fn Rig.looks(edit self, count: Int, document: Str) -> Text {
  var letters = ""
  for _ in 0..count {
    _ = tasks.sleep(1s)
    @tree.refresh_all(Habits.built_in())
    look = Look { began: Clock.monotonic(), ended: Clock.monotonic() }
    news = replace(edit @news, News.none())
    top = io.Folder.open_to_read("share")
    events = @tracker.observe(
      @tree,
      news,
      @wanted,
      look,
      path => @held.has(path),
      path => changed_at(top, path),
      path => editors.read_start(top, path),
    )
    for event in events {
      :renamed(from, to) = event else continue
      @renames.push("{from} -> {to}")
      if @wanted.swap_remove(from) { @wanted.add(to) }
    }

    @closers.observe(@tracker, @tree, news, look)
    @tree.forget_changes()
    letters.add(match @tracker.standing(document) {
      :free => "F"
      :leftover(_) => "L"
      :open(_) => "o"
      :uncertain(_) => "?"
      :busy => "b"
      :held => "h"
      :moving => "m"
      :missing => "M"
    })
  }

  letters
}

pub fn Rig.rename(edit self, from: Str, to: Str, is_reported: Bool) {
  io.rename(in_share(from), in_share(to))
  if not is_reported { return }
  @news.note_rename(from, to)
  for path in [from, to] { @news.touch(path) }
}

// Saves an open document and renames it, with no report.
pub fn Rig.lose(edit self, from: Str, to: Str) {
  write_files([from], "saved as {to}")
  @rename(from, to, false)
}

// Returns the initial of the document's editor after each look, or a dash for none.
pub fn Rig.initials(edit self, count: Int, document: Str) -> Text {
  var letters = ""
  for _ in 0..count {
    _ = @looks(1, document)
    letters.add(match @tracker.standing(document) {
      :open(found) | :leftover(found) | :uncertain(found) => (found.editor else "-").first_bytes(1)
      :free | :busy | :held | :moving | :missing => " "
    })
  }

  letters
}

pub fn rig_with_dee_editing() -> Rig {
  write_files(["d/a.xlsx", "d/~$a.xlsx"], in_excel("Dee"))
  var watch = rig([])
  expect watch.initials(1, "d/a.xlsx") == "D"
  watch
}
