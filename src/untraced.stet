// What the tracker does when an open document has gone, and no rename can be traced. It doesn't
// guess which file that has become, but holds up each one that it could be.
part of tracker

// A document has been neither under its name nor where it was traced to since then. `suspects` are
// the documents that it may have become, until its sessions have set them aside.
type Loss { since: MonotonicTime, suspects: Set<Text> = Set() }

// A document can be opened and renamed while the watcher is down, which leaves only a new companion
// that fits nothing. If there's a file that it may have become, it's lost like any other.
fn Tracker.pair_unseen_documents(
  edit self,
  start: Start,
  tree: Tree,
  look: Look,
  changed_at: fn(Str) -> FileTime?,
) {
  claim only_adds(old @pairings, @pairings)
  claim if moves_fit(old @documents, tree) { moves_fit(@documents, tree) }

  if not start.memory.has_looked { return }
  known = Set.of(start.memory.sessions.map(each => each.stamp))
  for companion in @strays() {
    stamp = tree.companion_at(companion)?.stamp else continue
    opened_at = (changed_at(companion) else stamp.modified).moment()
    if known.has(stamp) or start.date - opened_at >= @patience.stale { continue }

    // The rename may have come in the same tick of the disk's clock.
    seen_at = FileTime.of(opened_at - 1us)
    folder = names.folder_of(companion)
    for name in @habits.documents_of(names.name_of(companion)) {
      if tree.fresh_in(folder, names.extension(name), seen_at, changed_at).is_empty() { continue }
      path = names.join(folder, name)
      @documents[path] = Document { stamp: none, seen_at, stirred_at: look.ended, is_there: false }
      pair(edit @pairings, companion, [path])
    }
  }
}

// Gathers suspects from the first look at which a document is lost, since each look only shows what
// has changed since the last. They follow any renames that are reported meanwhile.
fn Tracker.note_losses(
  edit self,
  tree: Tree,
  news: News,
  look: Look,
  changed_at: fn(Str) -> FileTime?,
) {
  claim identical(@pairings, old @pairings)
  claim if moves_fit(old @documents, tree) { moves_fit(@documents, tree) }

  companion_folders = @companion_folders(tree)
  for path, edit document in @documents {
    place = document.moved_to else path
    if tree.stamp_of(place) is not none {
      (document.loss, document.seen_at) = (none, tree.last_date_of(place) else document.seen_at)
      continue
    }

    seen_at = document.seen_at else document.stamp?.modified else continue
    before = document.loss.take() else Loss { since: look.ended }
    var suspects =
      Set.of(before.suspects.map(file => news.follow(file, none, tree).moved_to else file))

    // If its folder has gone too, the companion shows where to.
    var folder = copy names.folder_of(place)
    if not tree.folders.has(folder) { folder = companion_folders.get(path) else folder }
    suspects.extend(
      tree.fresh_in(folder, names.extension(names.name_of(place)), seen_at, changed_at)
    )

    has_come_and_gone = news.touched.has(path_key(place))
    document.loss = Loss {
      since: if has_come_and_gone { look.ended } else { before.since },
      suspects,
    }
  }
}

// Returns the folder that has each missing document's companion.
fn Tracker.companion_folders(self, tree: Tree) -> Map<Text, Text> {
  var folders = Map<Text, Text>()
  for companion, pairing in @pairings {
    if tree.companion_at(companion) is none { continue }
    for path in pairing.all_documents() {
      if not @documents[path].is_there { folders[path] = names.folder_of(companion) }
    }
  }

  folders
}

// Once a document has been lost for the quiet time, its sessions hold up the suspects.
fn Tracker.set_aside_suspects(edit self, tree: Tree, look: Look) {
  claim only_adds(old @pairings, @pairings)
  claim if moves_fit(old @documents, tree) { moves_fit(@documents, tree) }

  var due = Map<Text, Set<Text>>()
  for path, edit document in @documents {
    edit loss = document.loss else continue
    if loss.suspects.is_empty() or not look.has_waited(loss.since, @patience.quiet) { continue }
    due[path] = replace(edit loss.suspects, Set()).filter(file => tree.stamp_of(file) is not none)
  }

  if due.is_empty() { return }
  var claimed = List<Text>()
  for _, edit pairing in @pairings {
    var known = Set.of(pairing.all_documents())

    // A save's temporary file can be set aside and then deleted, but it has another extension.
    extensions = pairing.documents.map(path => names.extension(names.name_of(path)))
    for path in pairing.all_documents() {
      for file in due.get(path) else continue {
        if extensions.has(names.extension(names.name_of(file))) and known.add(file) {
          pairing.set_aside.push(file)
          claimed.push(file)
        }
      }
    }
  }

  for file in claimed { @track(file, tree, look) }
}

// Returns the names that documents are being renamed to, and those that open ones may be.
fn Tracker.possible_new_names(self, evidence: Map<Text, List<Evidence>>) -> Set<Text> {
  var paths = Set<Text>()
  for path, document in @documents {
    if document.moved_to is some(target) { paths.add(target) }
    if document.loss is some(loss) and evidence.has(path) { paths.add_all(loss.suspects) }
  }

  paths
}
