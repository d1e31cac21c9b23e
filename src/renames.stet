// How the tracker keeps documents and companions together when either of them moves.
part of tracker

// A document can be opened and renamed before any listing shows it beside its companion. That may
// have moved with its folder, or be away for a save.
fn Tracker.track_renamed_with_companions(edit self, tree: Tree, news: News, look: Look) {
  if news.renames.is_empty() and tree.gone.is_empty() { return }
  present = Set.of(@pairings.keys().map(companion => path_key(companion)))
  strays = Set.of(@strays().map(companion => names.key(names.name_of(companion))))
  var left = news.renames.map(((from, _)) => from)
  for folder, documents in tree.gone {
    for name, _ in documents { left.push(names.join(folder, name)) }
  }

  for path in left {
    has_companion = @habits.companion_keys(names.name_of(path)).any(key => {
      beside = names.join(names.folder_of(path), key)
      present.has(beside) or news.touched.has(beside) or strays.has(key)
    })

    if has_companion { @track(path, tree, look) }
  }
}

fn Tracker.trace_missing(edit self, tree: Tree, news: News) {
  proved require every path, document in @documents {
    document.file.is_there == (tree.stamp_of(path) is not none)
  }

  claim moves_fit(@documents, tree)

  var lost = Map<Text, Stamp>()
  for path, edit document in @documents {
    if document.file.follow_reports(path, tree, news) is some(stamp) { lost[path] = stamp }
  }

  leads = Leads.new(lost, tree)
  for path, edit document in @documents { document.file.follow_leads(path, leads) }
}

// Returns where the last look traced a missing document to.
pub fn Tracker.moved_to(self, document: Str) -> Text? { @documents.get(document)?.file.moved_to }

// Returns the name that a file has now, though its rename hasn't settled or has yet to be observed.
pub fn Tracker.destination(self, path: Str, tree: Tree, news: News) -> Text {
  if tree.stamp_of(path) is not none { return path }
  trail = news.follow(path, @documents.get(path)?.file.moved_to, tree)
  reported = trail.moved_to else path
  if tree.stamp_of(reported) is not none { return reported }
  stamp = @documents.get(path)?.file.stamp else return reported
  if trail.has_left_behind(stamp, tree) { return reported }
  tree.locate(Set.of([stamp])).get(stamp) else reported
}

// Returns names that are known to have been in use, and may only be empty for a save or a rename.
pub fn Tracker.recent_names(self, news: News, now: MonotonicTime) -> Set<Text> {
  var paths = Set.of(news.renames.map(((from, _)) => from))
  for path, document in @documents {
    if document.standing is :missing or @is_missing_by(path, now) { continue }
    if document.file.stamp is not none { paths.add(path) }
    if document.file.moved_to is some(target) { paths.add(target) }
  }

  paths
}

// Finds where the files have gone that new ones have replaced under a document's name.
fn Tracker.trace_old_files(edit self, tree: Tree, news: News, replaced: Map<Text, Stamp>) {
  claim if moves_fit(old @documents, tree) { moves_fit(@documents, tree) }

  unreported = replaced.filter_map((path, stamp) => {
    if news.has_gaps or not news.touched.has(path_key(path)) { stamp } else { none }
  })

  found = tree.locate(Set.of(unreported))
  for path in @documents.keys() {
    var places = copy @documents[path].file.old_files
    if replaced.get(path) is some(stamp) and found.get(stamp) is some(place) { places.push(place) }
    if places.is_empty() { continue }
    own = @documents[path].file.moved_to else path
    old_files = Set.of(places.map(place => {
      // One that's tracked has just been traced.
      if @documents.get(place) is some(tracked) {
        tracked.file.moved_to else place
      } else {
        @destination(place, tree, news)
      }
    })).keys()

    @documents[path].file.old_files =
      old_files.filter(file => file != own and not names.is_scratch(names.name_of(file)))
  }
}

// A new file that takes a document's name before its rename has settled is taken for a save. But
// the editor may still have the file that was renamed, so the session holds that one up too.
fn Tracker.set_aside_old_files(edit self, tree: Tree, look: Look) {
  claim only_adds(old @pairings, @pairings)
  claim if moves_fit(old @documents, tree) { moves_fit(@documents, tree) }

  var claimed = List<Text>()
  for _, edit pairing in @pairings {
    // A save's temporary name may never be listed.
    pairing.files.set_aside.retain(path => {
      @documents[path].file.stamp is not none
        or not look.has_waited(@documents[path].stirred_at, @patience.quiet)
    })

    for path in pairing.files.all() {
      for file in @documents[path].file.old_files {
        pairing.files.set_aside.add(file)
        claimed.push(file)
      }
    }
  }

  // Until the document is quiet, a companion that a save is hiding may yet come back for them.
  for _, edit document in @documents {
    is_quiet = look.has_waited(document.stirred_at, @patience.quiet)
    document.file.old_files.retain(file => not is_quiet and not claimed.has(file))
  }

  for file in claimed { @track(file, tree, look) }
}

// A companion that has moved takes its session along. If its own name has changed, as after Save
// As, it leaves behind any document that's still in place. The old pairing closes in the usual way.
fn Tracker.moved_pairing(self, before: Str, after: Str, tree: Tree) -> Pairing {
  pairing = @pairings[before]

  // It has left its folder, as for a recycle bin. A document that went too is paired with it anew.
  if tree.inode_above(after) != pairing.folder_inode {
    return Pairing { ..pairing, files: SessionFiles {} }
  }

  has_same_name = names.name_of(before) == names.name_of(after)
  documents = pairing.files.documents.filter(path => has_same_name or tree.stamp_of(path) is none)

  // A look that falls during a folder's rename can find the companion under neither path.
  var session = pairing.session
  if has_same_name { session.forget_absence() }
  Pairing { ..pairing, files: SessionFiles { ..pairing.files, documents }, session }
}

// A listing can't pair a companion with a document that a save or a rename has taken away. If their
// folder has moved too, the companion is beside the document's new place, under its old name.
fn Tracker.pair_missing_documents(edit self, tree: Tree) {
  claim only_adds(old @pairings, @pairings)

  by_key = @pairings.keys().group_by(companion => path_key(companion))
  for path, document in @documents {
    invariant only_adds(old @pairings, @pairings)

    if document.file.is_there or (document.file.stamp is none and document.file.moved_to is none) {
      continue
    }

    new_path = document.file.moved_to else path
    for key in @habits.companion_keys(names.name_of(path)) {
      beside_old = by_key.get(names.join(names.folder_of(path), key)) else []
      beside_new = by_key.get(names.join(names.folder_of(new_path), key)) else []
      own = beside_new.filter(companion => {
        tree.companion_at(companion) is some(found)
          and (found.fits.is_empty() or found.fits.has(new_path))
      })

      for companion in beside_old + own { pair(edit @pairings, companion, [copy path]) }
    }
  }
}

// A save can remake a companion just as its folder moves, so that its stamp doesn't show the move.
fn Tracker.pair_remade_companions(edit self, tree: Tree) {
  claim only_adds(old @pairings, @pairings)

  for before in @pairings.keys() {
    if tree.companion_at(before) is not none { continue }

    // Each document goes to the companion that's beside it, and takes all the other files along.
    var others = copy @pairings[before].files
    for path in replace(edit others.documents, []) {
      new_path = @documents[path].file.moved_to else path
      after = names.join(names.folder_of(new_path), names.name_of(before))
      edit pairing = @pairings.get(after) else continue
      pairing.files.documents.push_unique(path)
      pairing.files.add_all(others)
    }
  }
}

// A save often renames the old version away and then puts a new one in its place. So a document has
// only been renamed once its old name has stayed empty for the quiet time.
fn Tracker.settle_renames(edit self, tree: Tree, look: Look) -> List<Event> {
  proved require moves_fit(@documents, tree)
  claim moves_fit(@documents, tree)
  claim follows_all(old @pairings, @pairings, result, tree)

  var events = List<Event>()
  for from in @documents.keys() {
    invariant moves_fit(@documents, tree)
    invariant follows_all(old @pairings, @pairings, events, tree)

    if not look.has_waited(@documents[from].stirred_at, @patience.quiet) { continue }
    to = @documents[from].file.moved_to else continue
    if tree.stamp_of(to) is none { continue }

    @documents.swap_remove(from)
    @track(to, tree, look)
    rename_in_sessions(edit @pairings, from, to)
    events.push(:renamed(from, to))
  }

  events
}

fn rename_in_sessions(edit pairings: Map<Text, Pairing>, from: Text, to: Text) {
  claim every companion, _ in pairings { (old pairings).has(companion) }
  claim every companion, before in old pairings {
    pairings.get(companion) is some(now)
      and (now.session, now.phase) == (before.session, before.phase)
      and every path in before.files.documents {
        now.files.documents.has(if path == from { to } else { path })
      }
  }

  for _, edit pairing in pairings {
    replace_path(edit pairing.files.documents, from, to)
    if pairing.files.set_aside.swap_remove(from) { pairing.files.set_aside.add(to) }
  }
}

fn replace_path(edit paths: List<Text>, from: Text, to: Text) {
  claim every path in old paths {
    paths.has(if path == from { to } else { path })
  }

  paths.remove(paths.find(from) else return)
  paths.push_unique(to)
}
