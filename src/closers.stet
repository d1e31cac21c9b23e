// Who last closed each document. This is kept apart from the tracker, which it only asks questions,
// since tracking a document for longer would change when it's free.
part closer_promises

import ./habits { Habits }
import ./names { path_key }
import ./news { News }
import ./searches { Search }
import ./session { Evidence, Look }
import ./tracker { Tracker }
import ./tree { Stamp, Tree }
import ./whereabouts { Leads, Whereabouts }

// Who had a document open at the last look that found it open. Once it's free, they're the last to
// have closed it.
type Closer { name: Text?, seen_at: MonotonicTime }

// A document with a closer that has left its name within the quiet time.
type Departure { file: Whereabouts, left_at: MonotonicTime }

fn Closer.predates(self, departure: Departure) -> Bool { @seen_at < departure.left_at }

pub type Closers {
  habits: Habits,
  quiet: Duration,
  by_document: Map<Text, Closer> = Map(),
  missing: Map<Text, Departure> = Map(),
  suspects: Map<Search, Set<Text>> = Map(),  // those of the tracker's that have a name to lose
}

pub fn Closers.new(take habits: Habits, quiet: Duration) -> Closers { Closers { habits, quiet } }

pub fn Closers.name_of(self, document: Str) -> Text? { @by_document.get(document)?.name }

// Takes in the look that the tracker has just observed.
pub fn Closers.observe(edit self, tracker: Tracker, tree: Tree, news: News, look: Look) {
  // Each session whose companion is there leaves its documents with its own name or none, whoever
  // came before.
  claim every path, sessions in tracker.all_sessions() {
    every each in sessions {
      tree.companion_at(each.companion) is none or may_leave(each, @name_of(path))
    }
  }

  fresh = tree.fresh_documents()
  @forget_replaced(fresh, tracker, news)
  @follow_missing(fresh, tree, news, look)
  @note_doubts(@opened_between_looks(tracker, tree, news), tracker, tree, look)
  suspects = @take_suspects(tracker, look)
  @settle_missing(look)
  @note_doubts(suspects + @used_by_others(tracker), tracker, tree, look)
  @note_sessions(tracker, tree, look)
}

// A changed document keeps its closer, unless it may be another document by now.
fn Closers.forget_replaced(edit self, fresh: Set<Text>, tracker: Tracker, news: News) {
  // A closer stays under a document's old name until its rename has settled.
  var old_names = Map<Text, Text>(), replaced = List<Text>()
  for path, departure in @missing { old_names[departure.file.moved_to else continue] = path }

  for path in fresh {
    was_watched = news.touched.has(path_key(path)) or @missing.has(path) or tracker.was_saved(path)
    if not was_watched { replaced.extend([path, old_names.get(path) else path]) }
  }

  for (from, to) in news.renames {
    // Each save may put the old version aside under the same name.
    if names.is_scratch(names.name_of(to)) or old_names.get(to) == from { continue }
    if fresh.has(to) and not @may_be_save(from, to) {
      replaced.extend([to, old_names.get(to) else to])
    }

    old_names[to] = old_names.swap_remove(from) else from
  }

  for path in replaced { @by_document.swap_remove(path) }
}

// Whether a rename may only bring a document's new version into place, or its old one back.
fn Closers.may_be_save(self, from: Text, to: Text) -> Bool {
  if @by_document.has(from) { return false }
  names.is_scratch(names.name_of(from))
    or names.extension(names.name_of(from)) != names.extension(names.name_of(to))
    or @missing.get(to)?.file.moved_to == from
}

// Every document may have a closer, so this only visits those that have gone.
fn Closers.follow_missing(edit self, fresh: Set<Text>, tree: Tree, news: News, look: Look) {
  for folder, documents in tree.gone {
    for name, stamp in documents {
      path = names.join(folder, name)
      if not @by_document.has(path) { continue }
      @missing[path] = Departure {
        file: Whereabouts { stamp, is_there: false },
        left_at: look.ended,
      }
    }
  }

  @missing.retain((path, _) => tree.stamp_of(path) is none)
  var lost = Map<Text, Stamp>()
  for path, edit departure in @missing {
    if departure.file.follow_reports(path, tree, news) is some(stamp) { lost[path] = stamp }
  }

  leads = Leads.new(lost, tree)
  for path, edit departure in @missing {
    departure.file.follow_leads(path, leads)

    // It may have been back between two looks.
    if news.touched.has(path_key(departure.file.moved_to else path)) {
      departure.file.lost_since = none
      if departure.file.moved_to is none { departure.left_at = look.ended }
    }

    is_found = departure.file.moved_to is some(place) and tree.stamp_of(place) is not none
    departure.file.lost_since = if is_found {
      none
    } else {
      departure.file.lost_since else look.ended
    }

    if is_found { departure.file.search = none }

    // It has just replaced whatever had its new name.
    place = departure.file.moved_to else continue
    if fresh.has(place) and @by_document.get(place) is some(there) and there.predates(departure) {
      @by_document.swap_remove(place)
    }
  }
}

// Nobody is named for a document that has been opened with no companion left to say by whom.
fn Closers.note_doubts(edit self, paths: [Text], tracker: Tracker, tree: Tree, look: Look) {
  for path in paths {
    if @by_document.get(path) is some(closer) and closer.name is none { continue }
    is_open = tracker.sessions(path).any(each => tree.companion_at(each.companion) is not none)
    if not is_open { @note(path, none, tree, look) }
  }
}

// Returns the documents that have a long hold, or sessions of which none is surely their closer's.
// A session can set a file aside after its companion has gone.
fn Closers.used_by_others(self, tracker: Tracker) -> List<Text> {
  doubted = tracker.all_sessions().filter_map((path, sessions) => {
    name = @name_of(path)  // If there's none, it may still be on its way from an old name.
    is_sure = sessions.any(each => each.fits.size <= 1 and (name is none or each.editor == name))
    if is_sure { none } else { copy path }
  })

  doubted + tracker.held_without_session()
}

// Returns the documents that an open one may have replaced, once it has been lost for the quiet
// time. The tracker has dropped them by then if the session has closed.
fn Closers.take_suspects(edit self, tracker: Tracker, look: Look) -> List<Text> {
  var pending = Set<Search>(), left_at = Map<Search, MonotonicTime>()
  for path, edit departure in @missing {
    if departure.file.lost_since is none { continue }
    if tracker.all_sessions().has(path) {
      departure.file.search = tracker.search_for(path) else departure.file.search
    }

    search = departure.file.search else continue
    if departure.file.is_long_lost(look, @quiet) {
      left_at[search] = max(left_at.get(search) else departure.left_at, departure.left_at)
    } else {
      pending.add(search)
    }
  }

  for search, files in tracker.all_suspects() {
    @suspects.get_or_insert(search, Set()).add_all(files.filter(file => @name_of(file) is not none))
  }

  var due = List<Text>()
  for search, time in left_at {
    for file in @suspects.get(search) else continue {
      if @by_document.get(file) is some(closer) and closer.seen_at < time { due.push(file) }
    }
  }

  @suspects.retain((search, _) => pending.has(search))
  due
}

// Returns the documents with a companion that was reported, and isn't their closer's.
fn Closers.opened_between_looks(self, tracker: Tracker, tree: Tree, news: News) -> List<Text> {
  reported = news.touched.filter(key => @habits.is_companion(names.name_of(key)))
  if reported.is_empty() { return [] }
  var paths = @missing.keys()
  for folder in Set.of(reported.map(key => copy names.folder_of(key))) {
    listing = tree.folders.get(folder) else continue
    paths.extend(listing.documents.map((name, _) => names.join(folder, name)))
  }

  // The closer's own companion is reported as it goes, perhaps in a folder that has just moved.
  closing = Set.of(tracker.closing_editors(tree)
    .map(((companion, editor)) => { (names.key(names.name_of(companion)), editor) }))

  paths.filter(path => {
    name = @name_of(path) else return false
    var keys = @habits.companion_path_keys(path)
    if @missing.get(path)?.file.moved_to is some(place) {
      keys.append(@habits.companion_path_keys(place))
    }

    keys.any(key => reported.has(key) and not closing.has((copy names.name_of(key), name)))
  })
}

// Once a name has stayed empty for the quiet time, its closer moves on or is forgotten.
fn Closers.settle_missing(edit self, look: Look) {
  for path in @missing.keys() {
    if not look.has_waited(@missing[path].left_at, @quiet) { continue }
    departure = @missing.swap_remove(path) else panic("it was just there")
    closer = @by_document.swap_remove(path) else continue
    place = departure.file.moved_to else continue

    // A save may be hiding it under its new name.
    if departure.file.lost_since is some(since) {
      if look.has_waited(since, @quiet) { continue }
      @missing[place] = Departure {
        file: Whereabouts { ..departure.file, moved_to: none },
        left_at: since,
      }
    }

    // A later session under the new name is only sure to be this document's if it came after the
    // move.
    edit there = @by_document.get_or_insert(place, closer)
    if there.seen_at < closer.seen_at {
      there = closer
    } else if there.predates(departure) and there.name != closer.name {
      there.name = none
    }
  }
}

fn Closers.note_sessions(edit self, tracker: Tracker, tree: Tree, look: Look) {
  claim every path, sessions in tracker.all_sessions() {
    every each in sessions { @has_noted(path, each, tree, look) }
  }

  all_sessions = tracker.all_sessions()
  for path, sessions in all_sessions {
    invariant every done, noted in all_sessions {
      _rest.has(done) or every each in noted { @has_noted(done, each, tree, look) }
    }

    spec before = self
    for at, each in sessions {
      invariant @keeps_notes(before, tree, look)
      invariant every noted in sessions[..at] { @has_noted(path, noted, tree, look) }

      if tree.companion_at(each.companion) is none { continue }
      name = tracker.closing_name(each)
      @note(path, name, tree, look)
      if tracker.moved_to(path) is some(place) { @note(place, name, tree, look) }
    }
  }
}

fn Closers.note(edit self, path: Text, name: Text?, tree: Tree, look: Look) {
  claim @keeps_notes(old self, tree, look)
  claim @is_noted(path, tree, look) and (@name_of(path) is none or @name_of(path) == name)

  before = @by_document.get(path)
  if before is none and tree.stamp_of(path) is none { return }
  is_disputed = before is some(other) and other.seen_at == look.ended and other.name != name
  @by_document[path] = Closer { name: if is_disputed { none } else { name }, seen_at: look.ended }
}
