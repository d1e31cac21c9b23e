// A session ends when its companion goes, but that may only be out of sight, as in a recycle bin.
// A listing can't tell that it belongs to a renamed document, so that's kept for the stale time.
part of tracker

pub data AbsentFile { path: Text, stamp: Stamp?, seen_at: FileTime? }

pub data Absence {
  companion: Text,
  stamp: Stamp,
  folder_inode: Int,
  files: Flat<SavedFiles<AbsentFile>>,
  was_leftover: Bool,
  left_at: FileTime,
  is_all_away: Bool = true,  // None of its documents has been seen since.
}

// Returns where one of its files should be, now that the companion is at this path.
fn Absence.place_of(self, file: AbsentFile, companion: Str) -> Text {
  if names.folder_of(file.path) != names.folder_of(@companion) { return file.path }
  names.join(names.folder_of(companion), names.name_of(file.path))
}

fn Absence.is_own_folder(self, path: Str, tree: Tree) -> Bool {
  path == @companion or tree.inode_above(path) == @folder_inode
}

fn Absence.is_there(self, file: AbsentFile, companion: Str, tree: Tree) -> Bool {
  tree.stamp_of(@place_of(file, companion)) is not none
}

// Whether one of its files is where it should be, or is beside the companion under another name.
fn Absence.has_file(self, companion: Str, tree: Tree) -> Bool {
  files = @files.value.all()
  stamps = Set.of(files.filter_map(file => file.stamp))
  files.any(file => @is_there(file, companion, tree))
    or tree.folders[names.folder_of(companion)].documents.any((_, stamp) => stamps.has(stamp))
}

// Whether this is the same companion, back in its folder or beside its document.
fn Absence.is_back_at(self, path: Str, found: Companion, tree: Tree) -> Bool {
  // A disk that's mounted again can have new inodes.
  if found.stamp != @stamp {
    return path == @companion and found.stamp.modified == @stamp.modified
  }

  @is_own_folder(path, tree) or @has_file(path, tree)
}

// Whether a save may have changed the companion into this one while its whole folder was away.
fn Absence.is_remade_at(self, path: Str, found: Companion, tree: Tree) -> Bool {
  @is_all_away
    and @is_own_folder(path, tree)
    and @has_file(path, tree)
    and found.fits.all(each => @files.value.documents.any(file => @place_of(file, path) == each))
}

fn Tracker.date_of(self, time: MonotonicTime) -> Moment { @started_on + (time - @started_at) }

// Remembers each session that has just closed with a document that's lost, or isn't where the
// companion's name says.
fn Tracker.note_absences(edit self, tree: Tree) {
  claim identical(@pairings, old @pairings) and identical(@documents, old @documents)

  if @pairings.all((_, pairing) => pairing.phase is not :closed) { return }
  present = Set.of(@pairings.filter_map((companion, _) => tree.companion_at(companion)?.stamp))
  for companion, pairing in @pairings {
    if pairing.phase is not :closed or present.has(pairing.stamp) { continue }
    is_plain = pairing.files.documents.all(path => {
      @documents[path].file.is_there and @habits.companion_path_keys(path).has(path_key(companion))
    })

    if is_plain { continue }
    since = pairing.session.missing_since else panic("a closed session's companion is missing")
    @absences[pairing.stamp] = Absence {
      companion,
      stamp: pairing.stamp,
      folder_inode: pairing.folder_inode,
      files: Flat(@absent_files(pairing.files)),
      was_leftover: pairing.was_leftover,
      left_at: FileTime.of(@date_of(since)),
    }
  }
}

// Of the files that were set aside, only those that went with the companion are remembered. The
// lost stamps are dropped, so once it's back, only its searches can find those files. That's a gap,
// which README.md lists among the limits, and not something that the tracker relies on.
fn Tracker.absent_files(self, files: SessionFiles) -> SavedFiles<AbsentFile> {
  gone = files.set_aside.filter(path => not @documents[path].file.is_there)
  SessionFiles { ..files, set_aside: gone, lost_stamps: Set() }.saved(path => @absent_file(path))
}

fn Tracker.absent_file(self, path: Text) -> AbsentFile {
  Document { file, seen_at, .. } = @documents[path]
  AbsentFile { path: file.moved_to else path, stamp: file.stamp, seen_at }
}

// Gives each companion that has returned the files that it had. Any that have changed or moved
// meanwhile are then traced as usual.
fn Tracker.end_absences(edit self, tree: Tree, look: Look) {
  claim only_adds(old @pairings, @pairings)

  if @absences.is_empty() { return }
  for (path, absence) in @take_returns(tree) { @resume(absence, path, tree, look) }

  now = @date_of(look.began)
  @absences.retain((_, absence) => now - absence.left_at.moment() < @patience.stale)
  for _, edit absence in @absences {
    if absence.files.value.documents.any(file => tree.stamp_of(file.path) is not none) {
      absence.is_all_away = false
    }
  }
}

// Returns the path of each companion that has returned, and what it had.
fn Tracker.take_returns(edit self, tree: Tree) -> List<(Text, Absence)> {
  claim identical(@pairings, old @pairings)

  by_name = @absences.keys().group_by(stamp => copy names.name_of(@absences[stamp].companion))
  var returns = List<(Text, Absence)>()
  for folder, listing in tree.folders {
    for name, found in listing.companions {
      stamps = by_name.get(name) else continue
      path = names.join(folder, name)
      if @pairings.get(path)?.stamp == found.stamp { continue }
      for stamp in stamps {
        edit absence = @absences.get(stamp) else continue
        if absence.is_back_at(path, found, tree) {
          returns.push((path, @absences.swap_remove(stamp) else panic("it was just there")))
        } else if absence.is_remade_at(path, found, tree) {
          // It may be someone else's, so it only takes what's there, and the first may yet return.
          absence.is_all_away = false
          returns.push((path, absence.without_missing(path, tree)))
        }
      }
    }
  }

  returns
}

// It keeps its lost documents if it has no other, since those are why it set files aside.
fn Absence.without_missing(self, companion: Str, tree: Tree) -> Absence {
  before = @files.value
  found = before.documents.filter(file => @is_there(file, companion, tree))
  files = SavedFiles {
    documents: if found.is_empty() { before.documents } else { found },
    set_aside: before.set_aside.filter(file => @is_there(file, companion, tree)),
    searches: [],
    lost_stamps: [],
  }

  Absence { ..self, files: Flat(files) }
}

fn Tracker.resume(edit self, absence: Absence, companion: Text, tree: Tree, look: Look) {
  claim only_adds(old @pairings, @pairings)

  for file in absence.files.value.all() {
    path = absence.place_of(file, companion)
    if @documents.has(path) { continue }
    @documents[path] = Document.new(file.stamp, file.seen_at, look.ended)
  }

  if not @pairings.has(companion) {
    found = tree.companion_at(companion) else panic("it has just returned")
    @pairings[companion] = Pairing.new(found, tree.inode_above(companion), look)
  }

  edit pairing = @pairings[companion]
  pairing.files.add_all(absence.files.value.restored(file => absence.place_of(file, companion)))
  if pairing.stamp.modified == absence.stamp.modified {
    pairing.was_leftover = absence.was_leftover
  }
}
