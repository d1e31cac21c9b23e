// What the tracker does when an open document has gone, and no rename can be traced. It doesn't
// guess which file that has become, but holds up each one that it could be.
part of tracker

// Finds what each document that couldn't be traced may have become, and has its sessions hold that
// up.
fn Tracker.search_for_lost(
  edit self,
  tree: Tree,
  news: News,
  look: Look,
  changed_at: fn(Str) -> FileTime?,
) {
  claim only_adds(old @pairings, @pairings)
  claim if moves_fit(old @documents, tree) { moves_fit(@documents, tree) }

  @note_losses(tree, news, look, changed_at)
  @set_aside_suspects(tree, news, look, changed_at)
}

// Gathers suspects from the first look at which a document is lost, since each look only shows what
// has changed since the last. They follow any renames that are reported meanwhile.
fn Tracker.note_losses(
  edit self,
  tree: Tree,
  news: News,
  look: Look,
  changed_at: fn(Str) -> FileTime?,
) {
  claim identical(@pairings, old @pairings)
  claim if moves_fit(old @documents, tree) { moves_fit(@documents, tree) }

  companion_folders = @companion_folders(tree)
  earlier = replace(edit @suspects, Map())
  var carried = Set<(Search, Search)>()
  for path, edit document in @documents {
    (place, before) = (document.file.moved_to else path, document.file.search.take())
    if tree.stamp_of(place) is not none {
      document.file.lost_since = none
      document.seen_at = tree.last_date_of(place) else document.seen_at
      continue
    }

    since = document.seen_at else document.file.stamp?.modified else continue
    extension = names.extension(names.name_of(place))
    search = Search { folder: names.folder_of(place), extension, since }.or_beside(
      companion_folders.get(path),
      tree,
    )
    edit suspects = @suspects.get_or_insert_by(search, () => Set.of(search.run(tree, changed_at)))
    if before is some(last) and carried.add((last, search)) and earlier.get(last) is some(files) {
      for file in files {
        suspects.add(news.follow(file, none, tree).moved_to else file)
      }
    }

    has_come_and_gone = news.touched.has(path_key(place))
    if has_come_and_gone or document.file.lost_since is none {
      document.file.lost_since = look.ended
    }

    document.file.search = search
  }
}

pub fn Tracker.search_for(self, document: Str) -> Search? { @documents.get(document)?.file.search }

// Returns what each search has found, for the documents that haven't been lost for the quiet time.
pub fn Tracker.all_suspects(self) -> read Map<Search, Set<Text>> { @suspects }

// Returns the folder that has each missing document's companion.
fn Tracker.companion_folders(self, tree: Tree) -> Map<Text, Text> {
  var folders = Map<Text, Text>()
  for companion, pairing in @pairings {
    if tree.companion_at(companion) is none { continue }
    for path in pairing.files.all() {
      if not @documents[path].file.is_there { folders[path] = names.folder_of(companion) }
    }
  }

  folders
}

// Once a document has been lost for the quiet time, its sessions hold up the suspects.
fn Tracker.set_aside_suspects(
  edit self,
  tree: Tree,
  news: News,
  look: Look,
  changed_at: fn(Str) -> FileTime?,
) {
  claim only_adds(old @pairings, @pairings)
  claim if moves_fit(old @documents, tree) { moves_fit(@documents, tree) }

  found =
    tree.locate(Set.of(@pairings.map((_, pairing) => pairing.files.lost_stamps.keys()).join([])))
  var claimed = List<Text>()
  for companion, edit pairing in @pairings {
    lost =
      pairing.files.all().filter(path => @documents[path].file.is_long_lost(look, @patience.quiet))
    var suspects = List<Text>()
    for search in Set.of(lost.filter_map(path => @documents[path].file.search)) {
      suspects.append(@suspects[search].keys())
    }

    var searches = List<Search>()
    for edit search in pairing.files.searches {
      search.folder = news.follow_folder(search.folder, tree)
      add_search(edit searches, search.or_beside(names.folder_of(companion), tree))
    }

    for search in searches { suspects.append(search.run(tree, changed_at)) }
    suspects.append(pairing.files.lost_stamps.filter_map(stamp => found.get(stamp)))
    pairing.files.lost_stamps.retain(stamp => not found.has(stamp))
    claimed.append(pairing.hold_up(suspects, tree))

    // If the companion is away too, they may all come back together.
    if tree.companion_at(companion) is none { continue }
    room = pairing.files.set_aside.size + tree.folders[names.folder_of(companion)].documents.size
    for path in lost { pairing.let_go(path, @documents[path].file, room) }
  }

  pending = Set.of(@documents.filter_map((_, document) => {
    if document.file.is_long_lost(look, @patience.quiet) { none } else { document.file.search }
  }))

  @suspects.retain((search, _) => pending.has(search))
  for file in claimed { @track(file, tree, look) }
}

// A save's temporary file can be set aside and then deleted, but it has another extension.
fn Pairing.has_extension(self, extension: Str) -> Bool {
  @files.documents.any(path => names.extension(names.name_of(path)) == extension)
}

// Returns the suspects that it hadn't set aside before.
fn Pairing.hold_up(edit self, suspects: [Text], tree: Tree) -> List<Text> {
  claim @files.documents == old @files.documents and @session == old @session

  var added = List<Text>()
  for file in suspects {
    if tree.stamp_of(file) is none or @files.documents.has(file) { continue }
    if @has_extension(names.extension(names.name_of(file))) and @files.set_aside.add(file) {
      added.push(file)
    }
  }

  added
}

// Forgets a lost file that was set aside. It may yet return, so the search for it goes on. Its
// stamp is kept if there are fewer than `room`, which stops replaced files from piling up.
fn Pairing.let_go(edit self, path: Text, file: Whereabouts, room: Int) {
  claim @files.documents == old @files.documents and @session == old @session

  search = file.search else return
  if not @files.set_aside.swap_remove(path) or not @has_extension(search.extension) { return }
  add_search(edit @files.searches, Search {
    ..search,
    folder: names.folder_of(file.moved_to else path),
  })

  if file.stamp is some(stamp) and @files.lost_stamps.size < room { @files.lost_stamps.add(stamp) }
}

// Returns the names that documents are being renamed to, and those that open ones may be.
fn Tracker.possible_new_names(self, evidence: Map<Text, List<Evidence>>) -> Set<Text> {
  var paths = Set<Text>(), searches = Set<Search>()
  for path, document in @documents {
    if document.file.moved_to is some(target) { paths.add(target) }
    if document.file.search is some(search) and evidence.has(path) { searches.add(search) }
  }

  for search, suspects in @suspects {
    if searches.has(search) { paths.add_all(suspects) }
  }

  paths
}
