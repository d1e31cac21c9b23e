// What the tracker leaves for the next run, and how that one takes over at its first look.
part of tracker

// What a listing can't tell the next run: which file each document was and when, in case it's
// renamed meanwhile, and which documents each companion belongs to, in case they already have been.
pub data Memory {
  stamps: Map<Text, Stamp> = Map(),
  sessions: List<KnownSession> = [],
  seen_at: Map<Text, FileTime> = Map(),
  has_looked: Bool = false,  // If so, a companion that isn't among the sessions has come since.
  absences: List<Absence> = [],
}

pub data KnownSession {
  companion: Text,
  program: Text,
  stamp: Stamp,
  files: Flat<SavedFiles<Text>>,  // In state.json, its fields are among these.
  folder_inode: Int = 0,
  is_leftover: Bool = false,
  keeps_files_open: Bool = false,  // It's only saved for a leftover.
  editor: Text? = none,
  was_leftover: Bool = false,
}

fn KnownSession.of(companion: Text, pairing: Pairing) -> KnownSession {
  is_leftover = pairing.phase is :leftover
  KnownSession {
    companion,
    program: pairing.program,
    stamp: pairing.stamp,
    files: Flat(pairing.files.saved(path => path)),
    folder_inode: pairing.folder_inode,
    is_leftover,
    keeps_files_open: is_leftover and pairing.session.keeps_files_open,
    editor: pairing.byline.name,
    was_leftover: pairing.was_leftover,
  }
}

// It's live until the first look has dated it.
fn KnownSession.pairing(self, habits: Habits, now: MonotonicTime) -> Pairing {
  has_names = habits.layout_of(names.name_of(@companion)) is not none
  Pairing {
    program: @program,
    stamp: @stamp,
    folder_inode: @folder_inode,
    files: @files.value.restored(path => path),
    session: Session.new(now),
    was_leftover: @was_leftover or @is_leftover,
    byline: Byline.new(if has_names { @editor } else { none }),
    opened_at: now,
  }
}

// Forgets every file that's left out.
pub fn Memory.forget(edit self, scope: Scope) {
  @stamps.retain((path, _) => not scope.leaves_out(path))
  @seen_at.retain((path, _) => not scope.leaves_out(path))
  @sessions.retain(known => not scope.leaves_out(known.companion))
  @absences.retain(absence => not scope.leaves_out(absence.companion))
  for edit known in @sessions { known.files.value.forget(scope, path => path) }
  for edit absence in @absences { absence.files.value.forget(scope, file => file.path) }
}

pub fn Tracker.memory(self) -> Memory {
  var memory = Memory { has_looked: true, absences: @absences.values() }
  for path, document in @documents {
    if document.file.stamp is some(stamp) { memory.stamps[path] = stamp }
    if document.seen_at is some(date) { memory.seen_at[path] = date }
  }

  memory.sessions = @pairings.map((companion, pairing) => KnownSession.of(companion, pairing))
  memory
}

fn Tracker.restore(edit self, memory: Memory) {
  for absence in memory.absences { @absences[absence.stamp] = absence }
  for path in memory.stamps.keys() + memory.sessions.flat_map(known => known.files.value.all()) {
    @documents[path] = Document.new(memory.stamps.get(path), memory.seen_at.get(path), @started_at)
  }

  for known in memory.sessions {
    // Older desks don't say when a document was seen, but it was there with its companion.
    for path in known.files.value.documents {
      @documents[path].seen_at = memory.seen_at.get(path) else known.stamp.modified
    }

    @pairings[known.companion] = known.pairing(@habits, @started_at)
  }
}

// Matching up ends this way at the first look. Only that look can find the suspects of a document
// that went while the watcher was down, so any such document is paired before the search. Its
// suspects' dates then count toward a session's age, and a known leftover overrides that.
fn Tracker.take_over(
  edit self,
  memory: Memory,
  tree: Tree,
  news: News,
  look: Look,
  changed_at: fn(Str) -> FileTime?,
) {
  claim only_adds(old @pairings, @pairings)
  claim if moves_fit(old @documents, tree) { moves_fit(@documents, tree) }

  @pair_unseen_documents(memory, tree, look, changed_at)
  @search_for_lost(tree, news, look, changed_at)
  @backdate_sessions(tree, look)
  @restore_leftovers(memory, tree, look)
}

// A document can be opened and renamed while the watcher is down, which leaves only a new companion
// that fits nothing. If there's a file that it may have become, it's lost like any other.
fn Tracker.pair_unseen_documents(
  edit self,
  memory: Memory,
  tree: Tree,
  look: Look,
  changed_at: fn(Str) -> FileTime?,
) {
  claim only_adds(old @pairings, @pairings)
  claim if moves_fit(old @documents, tree) { moves_fit(@documents, tree) }

  if not memory.has_looked { return }
  known = Set.of(memory.sessions.map(each => each.stamp))
  for companion in @strays() {
    stamp = tree.companion_at(companion)?.stamp else continue
    opened_at = (changed_at(companion) else stamp.modified).moment()
    if known.has(stamp) or @started_on - opened_at >= @patience.stale { continue }

    // The rename may have come in the same tick of the disk's clock.
    seen_at = FileTime.of(opened_at - 1us)
    folder = names.folder_of(companion)
    for name in @habits.documents_of(names.name_of(companion)) {
      if tree.fresh_in(folder, names.extension(name), seen_at, changed_at).is_empty() { continue }
      path = names.join(folder, name)
      file = Whereabouts { stamp: none, is_there: false }
      @documents[path] = Document { file, seen_at, stirred_at: look.ended }
      pair(edit @pairings, companion, [path])
    }
  }
}

// The files' dates are all there is to say how long the first look's sessions have been idle. After
// that they're ignored, since they can come from a colleague's computer whose clock is wrong.
fn Tracker.backdate_sessions(edit self, tree: Tree, look: Look) {
  claim only_adds(old @pairings, @pairings)
  claim if moves_fit(old @documents, tree) { moves_fit(@documents, tree) }

  // What has changed since the last run's memory didn't happen just now.
  for _, edit document in @documents { document.was_saved = false }
  for companion, edit pairing in @pairings {
    if tree.companion_at(companion) is some(found) and found.stamp != pairing.stamp {
      (pairing.stamp, pairing.was_leftover) = (found.stamp, false)
    }

    var latest = pairing.stamp.modified
    for path in pairing.files.all() {
      if @documents[path].file.stamp is some(stamp) and stamp.modified > latest {
        latest = stamp.modified
      }
    }

    pairing.session = Session.new(look.ended - max(@started_on - latest.moment(), 0s))
  }
}

// The dates can't show that a program let go, so the last run's leftovers stay leftovers, unless
// their files have changed or are held. They're known by their stamps, as they may have moved.
fn Tracker.restore_leftovers(edit self, memory: Memory, tree: Tree, look: Look) {
  claim only_adds(old @pairings, @pairings)
  claim identical(@documents, old @documents)

  leftovers = Map.of(memory.sessions.filter(each => each.is_leftover), each => (each.stamp, each))
  for _, edit pairing in @pairings {
    known = leftovers.get(pairing.stamp) else continue
    stamps = known.files.value.documents.filter_map(path => memory.stamps.get(path))
    is_used = pairing.files.documents.any(path => {
      @documents[path].is_held() or (tree.stamp_of(path) is some(stamp) and not stamps.has(stamp))
    })

    if is_used { continue }
    pairing.session = Session.left_over(known.keeps_files_open, look.began, @patience)
    pairing.phase = :leftover
  }
}
