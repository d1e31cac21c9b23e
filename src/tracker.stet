// Follows the share's sessions and documents from one look to the next. It uses no ports. To see
// how its parts fit together, begin at `Tracker.observe`.
part absences, promises, reading, renames, restarts, untraced

import format { Flat }
import system { FileTime }
import ./byline { Byline, Reading }
import ./editors { Contents }
import ./habits { Habits }
import ./names { path_key }
import ./news { News }
import ./scope { Scope }
import ./searches { Search, add_search }
import ./session { Evidence, Look, Patience, Phase, Session, Signs, Standing }
import ./session_files { SavedFiles, SessionFiles }
import ./tree { Companion, Listing, Stamp, Tree }
import ./whereabouts { Leads, Whereabouts }

// A companion's session. `folder_inode` tells a companion that moves with its folder from one that
// leaves it.
type Pairing {
  program: Text,
  stamp: Stamp,
  folder_inode: Int,
  files: SessionFiles = SessionFiles {},
  session: Session,
  phase: Phase = :live,
  was_live: Bool = true,      // before the last look
  was_touched: Bool = false,  // as that look's `Signs` had it

  // reading.stet keeps these three up to date.
  byline: Byline,
  was_leftover: Bool = false,  // at some look since its companion was last written
  opened_at: MonotonicTime,    // when it first could be read, or was written anew as a leftover
}

fn Pairing.new(companion: Companion, folder_inode: Int, look: Look) -> Pairing {
  Pairing {
    program: companion.program,
    stamp: companion.stamp,
    folder_inode,
    session: Session.new(look.ended),
    byline: Byline.new(),
    opened_at: look.ended,
  }
}

// A document that has a session, is settling down after one, or is waited for. `seen_at` is the
// date of the last listing that had it.
type Document {
  file: Whereabouts,
  seen_at: FileTime?,
  stirred_at: MonotonicTime,
  held_since: MonotonicTime? = none,  // It has been held at every look since then.
  was_saved: Bool = false,
  standing: Standing = :busy,
}

fn Document.new(stamp: Stamp?, seen_at: FileTime?, now: MonotonicTime) -> Document {
  Document { file: Whereabouts { stamp }, seen_at, stirred_at: now }
}

fn Document.is_held(self) -> Bool { @held_since is not none }

fn Document.is_long_held(self, look: Look, quiet: Duration) -> Bool {
  @held_since is some(since) and look.has_waited(since, quiet)
}

pub type Event =
  | changed(document: Text, before: Standing, after: Standing)
  | renamed(from: Text, to: Text)

pub type Tracker {
  habits: Habits,
  patience: Patience,
  last_run: Memory?,  // until the first look has been made
  started_on: Moment,
  started_at: MonotonicTime,
  pairings: Map<Text, Pairing> = Map(),
  absences: Map<Stamp, Absence> = Map(),  // by the companion's stamp
  documents: Map<Text, Document> = Map(),
  suspects: Map<Search, Set<Text>> = Map(),  // until the sessions have set them aside
  sessions_by_document: Map<Text, List<Evidence>> = Map(),  // as of the last look
}

pub fn Tracker.new(
  take habits: Habits,
  patience: Patience,
  memory: Memory,
  date: Moment,
  now: MonotonicTime,
) -> Tracker {
  var tracker = Tracker { habits, patience, last_run: memory, started_on: date, started_at: now }
  tracker.restore(memory)
  tracker
}

// Nothing is known of a document until it has been watched for a while, so until then it's busy.
pub fn Tracker.standing(self, document: Str) -> Standing {
  @documents.get(document)?.standing else :busy
}

// Returns all the sessions from which the document's standing was judged.
pub fn Tracker.sessions(self, document: Str) -> List<Evidence> {
  @sessions_by_document.get(document) else []
}

// Returns the same for every document that has a session.
pub fn Tracker.all_sessions(self) -> read Map<Text, List<Evidence>> { @sessions_by_document }

pub fn Tracker.held_without_session(self) -> List<Text> {
  @documents.filter_map((path, document) => {
    if document.standing is :held and not @sessions_by_document.has(path) {
      copy path
    } else {
      none
    }
  })
}

// Whether the last look found a tracked document written or replaced.
pub fn Tracker.was_saved(self, document: Str) -> Bool {
  @documents.get(document)?.was_saved else false
}

pub fn Tracker.documents(self) -> List<Text> { @documents.keys().sorted() }

pub fn Tracker.has_seen(self, document: Str) -> Bool {
  @documents.get(document)?.file.stamp is not none
}

// Whether the last look found the document neither under its name nor where it was traced to.
pub fn Tracker.has_lost(self, document: Str) -> Bool {
  @documents.get(document)?.file.lost_since is not none
}

// Whether the document is "not found", or will be at a look that begins then and finds no change.
// A round takes in the requests before its look, which needs to know what's wanted. That look may
// find this document missing, and the one that has replaced it free. Waiting for its verdict would
// move the first in line a round late, after someone who asked later had been told. So this has to
// foresee `judge_documents`, and must change whenever that does.
pub fn Tracker.is_missing_by(self, path: Str, time: MonotonicTime) -> Bool {
  if not @has_lost(path) or time - @documents[path].stirred_at < @patience.quiet { return false }
  @standing(path) is :missing or @sessions(path).all(each => {
    pairing = @pairings[each.companion]
    match pairing.session.missing_since {
      some(since) => time - since >= @patience.quiet
      none => not pairing.files.documents.has(path)
    }
  })
}

// Returns the companions that fit no document.
pub fn Tracker.strays(self) -> List<Text> {
  @pairings.keys().filter(companion => @pairings[companion].files.documents.is_empty()).sorted()
}

// Returns the files whose folders have to be listed for the next look to be trusted.
pub fn Tracker.paths_to_check(self, wanted: Set<Text>) -> List<Text> {
  var paths = wanted.keys() + @documents.filter_map((_, document) => document.file.moved_to)
  for companion, pairing in @pairings {
    if pairing.session.missing_since is not none
        or pairing.files.all().any(path => wanted.has(path)) {
      paths.push(companion)
    }
  }

  paths
}

// Returns the stamps of the wanted documents that aren't as the last look found them.
pub fn Tracker.new_stamps(self, wanted: Set<Text>, tree: Tree) -> Set<Stamp> {
  Set.of(wanted.filter_map(path => {
    stamp = try tree.stamp_of(path)
    if @documents.get(path)?.file.stamp == stamp { none } else { stamp }
  }))
}

// Takes in one look at the share, and returns what has changed. `is_held` says whether a program
// has a file locked or open for writing, `changed_at` gives a file's ctime, and `read_start` its
// first bytes.
pub fn Tracker.observe(
  edit self,
  tree: Tree,
  news: News,
  wanted: Set<Text>,
  look: Look,
  is_held: fn(Str) -> Bool,
  changed_at: fn(Str) -> FileTime?,
  read_start: fn(Str) -> Contents,
) -> List<Event> {
  // Every session counts toward the standing of each of its documents.
  claim every _, pairing in @pairings {
    every path in pairing.files.documents + pairing.files.set_aside.keys() {
      pairing.allows(@standing(path))
    }
  }

  // Every companion that's in the tree has a session, with each document there that it fits.
  claim every folder, listing in tree.folders {
    every name, companion in listing.companions {
      tree.companion_at(names.join(folder, name)) is none
        or has_session(@pairings, names.join(folder, name), companion.fits, tree)
    }
  }

  // No session is dropped before it closes, and it only gives up a document for its new name.
  claim every companion, before in old @pairings {
    match @pairings.get(companion) {
      some(now) => every path in before.files.documents { now.follows(path, result, tree) }
      none => tree.companion_at(companion) is none and before.may_close(look, @patience.quiet)
    }
  }

  // Each session goes by whether its own companion is there, and by its own idle time.
  claim every companion, pairing in @pairings {
    pairing.is_up_to_date(companion, tree, look, @patience)
  }

  // A companion that fits two documents that are both there makes neither available.
  claim every _, pairing in @pairings {
    every path in pairing.files.documents {
      every other in pairing.files.documents {
        other == path
          or tree.stamp_of(path) is none
          or tree.stamp_of(other) is none
          or not @standing(path).is_available()
      }
    }
  }

  @match_up(tree, news, wanted, look, is_held, changed_at)
  spec paired = @pairings
  @update_sessions(tree, news, wanted, look, is_held, read_start)
  spec observed = @pairings
  renames = @settle_renames(tree, look)
  prove every companion, before in paired {
    match @pairings.get(companion) {
      some(now) => every path in before.files.documents { now.follows(path, renames, tree) }
      none => tree.companion_at(companion) is none and before.may_close(look, @patience.quiet)
    }
  }

  changes = @judge_documents(wanted, look)
  prove every event in renames { (renames + changes).has(event) }
  renames + changes
}

// Works out where the documents are, and which of them each companion belongs to.
fn Tracker.match_up(
  edit self,
  tree: Tree,
  news: News,
  wanted: Set<Text>,
  look: Look,
  is_held: fn(Str) -> Bool,
  changed_at: fn(Str) -> FileTime?,
) {
  claim pairs_all(@pairings, tree)
  claim only_adds(old @pairings, @pairings)
  claim moves_fit(@documents, tree)

  // Each stage works on what the one before it has found.
  @track_listed(tree, news, wanted, look)
  @trace_documents(tree, news, look, is_held)
  @pair_traced(tree, look)
  match @last_run.take() {
    some(memory) => @take_over(memory, tree, news, look, changed_at)
    none => @search_for_lost(tree, news, look, changed_at)
  }
}

// Gives each listed companion a session, and tracks every document that this look has to follow.
fn Tracker.track_listed(edit self, tree: Tree, news: News, wanted: Set<Text>, look: Look) {
  claim pairs_all(@pairings, tree)
  claim only_adds(old @pairings, @pairings)

  // A companion that has returned would no longer be recognized once it had a new session.
  @end_absences(tree, look)
  @pair_companions(tree, look)
  for path in wanted { @track(path, tree, look) }

  // This goes by which companions have just been left with no document.
  @track_renamed_with_companions(tree, news, look)
}

// Finds which tracked documents are there, and then where the rest have gone. Their old files come
// last, as one of those may be a tracked document that has moved on again.
fn Tracker.trace_documents(
  edit self,
  tree: Tree,
  news: News,
  look: Look,
  is_held: fn(Str) -> Bool,
) {
  claim identical(@pairings, old @pairings)
  claim moves_fit(@documents, tree)

  replaced = @observe_documents(tree, news, look, is_held)
  @trace_missing(tree, news)
  @trace_old_files(tree, news, replaced)
}

// Gives the sessions the files that only tracing shows to be theirs. A remade companion inherits
// the missing documents, and a session only claims the old files of the documents that it has by
// then.
fn Tracker.pair_traced(edit self, tree: Tree, look: Look) {
  claim only_adds(old @pairings, @pairings)
  claim if moves_fit(old @documents, tree) { moves_fit(@documents, tree) }

  @pair_missing_documents(tree)
  @pair_remade_companions(tree)
  @set_aside_old_files(tree, look)
}

fn Tracker.track(edit self, path: Str, tree: Tree, look: Look) {
  claim if moves_fit(old @documents, tree) { moves_fit(@documents, tree) }

  if @documents.has(path) { return }
  @documents[path] = Document.new(tree.last_stamp_of(path), tree.last_date_of(path), look.ended)
}

fn Tracker.pair_companions(edit self, tree: Tree, look: Look) {
  claim pairs_all(@pairings, tree)
  claim only_adds(old @pairings, @pairings)

  var vanished = Map<Stamp, Text>()
  for path, pairing in @pairings {
    if tree.companion_at(path) is none { vanished[pairing.stamp] = path }
  }

  for folder, listing in tree.folders {
    invariant only_adds(old @pairings, @pairings)
    invariant every done, listed in tree.folders {
      _rest.has(done) or pairs_folder(@pairings, done, listed)
    }

    @pair_folder(folder, listing, vanished, tree, look)
  }
}

fn Tracker.pair_folder(
  edit self,
  folder: Text,
  listing: Listing,
  vanished: Map<Stamp, Text>,
  tree: Tree,
  look: Look,
) {
  claim pairs_folder(@pairings, folder, listing)
  claim only_adds(old @pairings, @pairings)

  for name, companion in listing.companions {
    invariant only_adds(old @pairings, @pairings)
    invariant every done, listed in listing.companions {
      _rest.has(done) or is_paired(@pairings, names.join(folder, done), listed)
    }

    path = names.join(folder, name)
    if not @pairings.has(path) {
      @pairings[path] = if vanished.get(companion.stamp) is some(before) {
        @moved_pairing(before, path, tree)
      } else {
        Pairing.new(companion, tree.inode_above(path), look)
      }
    }

    pair(edit @pairings, path, companion.fits)
    for document in companion.fits { @track(document, tree, look) }
  }
}

fn pair(edit pairings: Map<Text, Pairing>, companion: Text, documents: [Text]) {
  claim only_adds(old pairings, pairings)
  claim pairings.get(companion) is some(pairing)
    and every path in documents { pairing.files.documents.has(path) }

  edit pairing = pairings[companion]
  for path in documents { pairing.files.documents.push_unique(path) }
}

// Returns the earlier stamp of each document that's now another file.
fn Tracker.observe_documents(
  edit self,
  tree: Tree,
  news: News,
  look: Look,
  is_held: fn(Str) -> Bool,
) -> Map<Text, Stamp> {
  claim every path, document in @documents {
    document.file.is_there == (tree.stamp_of(path) is not none)
  }

  var replaced = Map<Text, Stamp>()
  for path, edit document in @documents {
    stamp = tree.stamp_of(path)
    if document.file.stamp is some(before) and stamp is some(now) and now.inode != before.inode {
      replaced[path] = before
    }

    has_come_or_gone = document.file.is_there != (stamp is not none)
    document.file.is_there = stamp is not none
    held_before = if news.has_gaps { none } else { document.held_since }
    document.held_since = if document.file.is_there and is_held(path) {
      held_before else look.ended
    } else {
      none
    }

    document.was_saved = document.file.is_there and stamp != document.file.stamp
    document.file.stamp = stamp else document.file.stamp

    companion_keys = @habits.companion_path_keys(path)
    was_touched = news.may_touch(path_key(path)) or companion_keys.any(key => news.may_touch(key))
    is_unknown = not tree.is_readable(path)
    if has_come_or_gone or document.was_saved or document.is_held() or was_touched or is_unknown {
      document.stirred_at = look.ended
    }
  }

  replaced
}

// Moves each session on by this look, and ends those that have closed.
fn Tracker.update_sessions(
  edit self,
  tree: Tree,
  news: News,
  wanted: Set<Text>,
  look: Look,
  is_held: fn(Str) -> Bool,
  read_start: fn(Str) -> Contents,
) {
  claim every companion, before in old @pairings {
    match @pairings.get(companion) {
      some(now) => now.files.documents == before.files.documents
      none => tree.companion_at(companion) is none and before.may_close(look, @patience.quiet)
    }
  }

  claim every companion, pairing in @pairings {
    pairing.is_up_to_date(companion, tree, look, @patience)
  }

  // A session's signs compare its companion with the stamp that reading then replaces. One that has
  // closed is only dropped once all that's known of it has been put in its absence.
  @observe_sessions(tree, news, wanted, look, is_held)
  @read_companions(tree, look, read_start)
  @name_moved_companions(tree)
  @note_absences(tree)
  @pairings.retain((_, pairing) => pairing.phase is not :closed)
}

fn Tracker.observe_sessions(
  edit self,
  tree: Tree,
  news: News,
  wanted: Set<Text>,
  look: Look,
  is_held: fn(Str) -> Bool,
) {
  claim every companion, before in old @pairings {
    @pairings.get(companion) is some(now)
      and now.files.documents == before.files.documents
      and (now.phase is not :closed
        or (tree.companion_at(companion) is none and before.may_close(look, @patience.quiet)))
  }

  claim every companion, pairing in @pairings {
    pairing.is_up_to_date(companion, tree, look, @patience)
  }

  var in_session = Set<Text>()
  for _, pairing in @pairings {
    if pairing.phase is :live { in_session.extend(pairing.files.all()) }
  }

  // A short hold leaves a turn running, so it mustn't bring that document's leftover back to life.
  glanced_at = wanted.filter(path => {
    @documents.get(path) is some(document)
      and document.is_held()
      and not document.is_long_held(look, @patience.quiet)
  })

  for companion, edit pairing in @pairings {
    invariant every done, before in old @pairings {
      @pairings.get(done) is some(now)
        and now.files.documents == before.files.documents
        and if _rest.has(done) {
          now.session == before.session
        } else {
          now.is_up_to_date(done, tree, look, @patience)
            and (now.phase is not :closed
              or (tree.companion_at(done) is none and before.may_close(look, @patience.quiet)))
        }
    }

    signs = pairing.signs(companion, @documents, in_session, glanced_at, tree, news, is_held)
    (pairing.was_live, pairing.was_touched) = (pairing.phase is :live, signs.was_touched)
    pairing.phase = pairing.session.observe(signs, look, @patience)
  }
}

// `in_session` has the documents of the sessions that were live before this look, and `glanced_at`
// those whose hold doesn't count for a leftover.
fn Pairing.signs(
  self,
  companion: Text,
  documents: Map<Text, Document>,
  in_session: Set<Text>,
  glanced_at: Set<Text>,
  tree: Tree,
  news: News,
  is_held: fn(Str) -> Bool,
) -> Signs {
  claim result.is_there == (tree.companion_at(companion) is not none)

  // Someone else's session doesn't bring a leftover back to life, and nor does an old file.
  own = if @phase is :live {
    @files.all()
  } else {
    @files.documents.filter(path => not in_session.has(path))
  }

  held = own.filter(path => documents[path].is_held())
  stamp = tree.companion_at(companion)?.stamp

  // If its folder has moved, a save may be remaking it there.
  is_remade = stamp is none and @files.documents.any(path => {
    folder = names.folder_of(documents[path].file.moved_to else path)
    news.may_touch(path_key(names.join(folder, names.name_of(companion))))
  })

  Signs {
    is_there: stamp is not none,
    was_touched: is_remade
      or news.may_touch(path_key(companion))
      or not tree.is_readable(companion),
    has_changed: (stamp is some(latest) and latest != @stamp)
      or own.any(path => documents[path].was_saved),
    is_held: held.any(path => @phase is :live or not glanced_at.has(path))
      or own.any(path => documents[path].file.moved_to is some(place) and is_held(place))
      or (stamp is not none and is_held(companion)),
  }
}

fn Tracker.evidence_by_document(self) -> Map<Text, List<Evidence>> {
  claim every _, pairing in @pairings {
    every path in pairing.files.documents + pairing.files.set_aside.keys() {
      result.get(path) is some(sessions)
        and any each in sessions { pairing.is_shown_by(each, path, @documents) }
    }
  }

  var found = Map<Text, List<Evidence>>()
  for companion, pairing in @pairings {
    for path in pairing.files.all() {
      found.get_or_insert(path, []).push(@evidence(companion, pairing, path))
    }
  }

  found
}

// A file that's set aside is in doubt itself, but casts none on the documents.
fn Tracker.evidence(self, companion: Str, pairing: Pairing, path: Str) -> Evidence {
  claim pairing.is_shown_by(result, path, @documents)

  // A document that's being renamed is there under both names, but is only one.
  fits = Set.of(
    (pairing.files.documents + [copy path]).map(each => @documents[each].file.moved_to else each)
  )
  Evidence {
    companion,
    program: pairing.program,
    phase: pairing.phase,
    fits: fits.keys().sorted(),
    editor: pairing.byline.name,
    opened_at: pairing.opened_at,
  }
}

fn Tracker.judge_documents(edit self, wanted: Set<Text>, look: Look) -> List<Event> {
  claim identical(@pairings, old @pairings)
  claim every _, pairing in @pairings {
    every path in pairing.files.documents + pairing.files.set_aside.keys() {
      pairing.allows(@standing(path))
        and not (pairing.has_rival(path, old @documents) and @standing(path).is_available())
    }
  }

  var events = List<Event>()
  evidence = @evidence_by_document()
  arriving = @possible_new_names(evidence)
  for path, edit document in @documents {
    invariant every other, judged in @documents {
      _rest.has(other)
        or not judged.standing.is_available()
        or evidence.get(other) is not some(sessions)
        or (every each in sessions {
          each.phase is :leftover and each.fits.size <= 1 and judged.standing is not :free
        })
    }

    // A new name isn't free until the old name's sessions and line have caught up with it.
    is_arriving = document.file.is_there and arriving.has(path)
    is_calm = look.has_waited(document.stirred_at, @patience.quiet) and not is_arriving
    is_there = document.file.is_there and not is_arriving
    is_long_held = document.is_long_held(look, @patience.quiet)
    standing = session.judge(evidence.get(path) else [], is_there, is_calm, is_long_held)
    if standing != document.standing { events.push(:changed(path, document.standing, standing)) }
    document.standing = standing
  }

  @documents.retain((path, document) => {
    wanted.has(path) or evidence.has(path) or document.standing is :busy | :held | :moving
  })

  @sessions_by_document = evidence
  events
}
