// Keeps the tree and the tracker up to date with the share, a round at a time.
import io
import system
import unix { Change }
import ./asking
import ./closers { Closers }
import ./editors
import ./feed { Feed }
import ./habits { Habits }
import ./holders
import ./line { Line }
import ./names
import ./namesakes { Namesakes, Sightings }
import ./news { News }
import ./scope { Scope }
import ./session { Look, Patience }
import ./tracker { Event, Memory, Tracker }
import ./tree { Tree, changed_at }

pub data Pace {
  poll: Duration,    // the time between rounds
  rescan: Duration,  // the time between listings of the whole share
}

pub type Survey {
  pub readonly tree: Tree,
  pub readonly tracker: Tracker,
  pub readonly closers: Closers,
  pub readonly namesakes: Namesakes,
  share: Path,
  pub readonly habits: Habits,
  pace: Pace,
  feed: Feed,
  rescan_at: MonotonicTime = MonotonicTime.distant_past(),
  // These two are about the round that's under way.
  pub readonly began: MonotonicTime = MonotonicTime.distant_past(),
  news: News = News.none(),
}

pub fn Survey.new(
  share: Path,
  scope: Scope,
  desk: system.Stat?,
  habits: Habits,
  patience: Patience,
  pace: Pace,
  memory: Memory,
  sightings: Sightings,
) -> Survey {
  tracker = Tracker.new(habits, patience, memory, Clock.now(), Clock.monotonic())
  (tree, feed) = (Tree.new(share, scope, desk), Feed.new(share, scope))
  namesakes = Namesakes.new(sightings, patience.quiet)
  closers = Closers.new(habits, patience.quiet)
  Survey { tree, tracker, closers, namesakes, share, habits, pace, feed }
}

// Begins a round. It waits for changes, and lists the folders that they were in.
pub fn Survey.catch_up(edit self) {
  @began = Clock.monotonic()
  changed_folders = @take_in(@feed.listen(@pace.poll))
  if @news.has_gaps or @began >= @rescan_at {
    @feed.start()
    @tree.refresh_all(@habits)
    @rescan_at = Clock.monotonic() + @pace.rescan
  } else {
    @tree.refresh(@habits, changed_folders.keys())
  }
}

fn Survey.take_in(edit self, changes: [Change]) -> Set<Text> {
  var folders = Set<Text>(), moved_away = Map<Int, Text>()
  for change in changes {
    if change.kind is :events_lost | :watch_ended {
      @news.note_gap()
      continue
    }

    path = system.decode_file_name(change.name)
    folders.add(@tree.folder_above(path))
    if change.is_folder { folders.add(path) }

    if change.kind is :moved_away { moved_away[change.move_id] = path }
    if change.kind is :moved_here and moved_away.get(change.move_id) is some(from) {
      @news.note_rename(from, path)
    }

    // A new mode or date isn't a sign of editing.
    if change.kind is not :metadata_changed { @news.touch(path) }
  }

  folders
}

// Lists the top, and every folder whose name is in one of these paths, in case a document has come
// there unreported.
pub fn Survey.look_along(edit self, paths: [Text]) {
  steps = paths.flat_map(path => names.folder_of(path).split('/').filter(name => name != ""))
  if steps.is_empty() { return }
  keys = Set.of(steps.map(name => names.key(name)))
  named = @tree.folders.keys().filter(folder => keys.has(names.key(names.name_of(folder))))
  @tree.refresh(@habits, [""] + named)
}

// Ends the round. It lists the folders that a decision depends on, even if no change was reported
// there, and returns what has changed.
pub fn Survey.conclude(edit self, line: Line) -> List<Event> {
  wanted = line.wanted()
  folders = Set.of(@tracker.paths_to_check(wanted).map(path => @tree.folder_above(path)))
  @tree.refresh(@habits, folders.keys())

  // A wanted document may have come, unreported, from a folder that still has its companion.
  origins = @tree.folders_with(@tracker.new_stamps(wanted, @tree))
  @tree.refresh(@habits, origins.filter(folder => not folders.has(folder)))

  top = io.Folder.open_to_read(@share)
  look = Look { began: @began, ended: Clock.monotonic() }
  news = replace(edit @news, News.none())
  events = @tracker.observe(
    @tree,
    news,
    wanted,
    look,
    path => holders.is_held(top, path),
    path => changed_at(top, path),
    path => editors.read_start(top, path),
  )
  @closers.observe(@tracker, @tree, news, look)
  endings = Set.of(line.tickets.filter_map(ticket => {
    if ticket.stage.is_in_line() { asking.ending_of(ticket.request.asked) } else { none }
  }))

  @namesakes.observe(endings, wanted.filter(path => @tracker.has_lost(path)), @tree, look)
  @tree.forget_changes()
  events
}

// These two take in the news of the round that's under way.
pub fn Survey.destination(self, path: Str) -> Text { @tracker.destination(path, @tree, @news) }
pub fn Survey.recent_names(self) -> Set<Text> { @tracker.recent_names(@news, @began) }

// Call it after a round that failed, so that the time isn't taken for quiet.
pub fn Survey.note_gap(edit self) { @news.note_gap() }
