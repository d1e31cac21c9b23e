// What each folder of the share held when it was last listed. It only reads, and follows no link.
import file_details
import io
import system { FileTime, FsError, Stat }
import ./habits { Habits }
import ./names
import ./scope { Scope }

// A save changes a file's stamp, and a rename doesn't.
pub data Stamp { inode: Int, size: Int, modified: FileTime }

// `fits` has the paths of the documents beside it that it could belong to.
pub data Companion { program: Text, stamp: Stamp, fits: List<Text> = [] }

// Its maps are by name, and `subfolders` gives each one's inode. If the folder couldn't be listed,
// `failure` says why, and the rest is what it held before. `date` is from the disk's own clock, and
// any document that's made, changed or moved there after the listing has a later ctime.
pub data Listing {
  documents: Map<Text, Stamp> = Map(),
  companions: Map<Text, Companion> = Map(),
  subfolders: Map<Text, Int> = Map(),
  date: FileTime? = none,
  failure: FsError? = none,
}

// How a folder has changed since its listing of `before`: `fresh` has the names of its new and
// changed documents. Nothing is known if there was no such listing.
data Update { before: FileTime?, fresh: Set<Text> = Set() }

pub type Tree {
  top: Path,
  desk: Stat?,  // This folder is left out, wherever it is.
  pub readonly scope: Scope,
  pub readonly folders: Map<Text, Listing> = Map(),
  // The documents that listings have lost since `forget_changes`, by folder and then by name.
  pub readonly gone: Map<Text, Map<Text, Stamp>> = Map(),
  updates: Map<Text, Update> = Map(),  // for each folder that has been listed since then
}

pub fn Tree.new(top: Path, take scope: Scope = Scope.usual(), desk: Stat? = none) -> Tree {
  Tree { top, desk, scope }
}

pub fn Tree.stamp_of(self, document: Str) -> Stamp? {
  listing = try @folders.get(names.folder_of(document))
  listing.documents.get(names.name_of(document))
}

// Returns the stamp that a document has, or had if it has only just gone.
pub fn Tree.last_stamp_of(self, document: Str) -> Stamp? {
  @stamp_of(document) else @gone.get(names.folder_of(document))?.get(names.name_of(document))
}

// Returns the date of the last listing that had this document, if it's there or has only just gone.
pub fn Tree.last_date_of(self, document: Str) -> FileTime? {
  folder = names.folder_of(document)
  if @stamp_of(document) is not none { return @folders[folder].date }
  if @last_stamp_of(document) is none { none } else { @updates.get(folder)?.before }
}

// Returns the folder's documents with this extension that may have been made, changed or moved
// since `forget_changes`. With no earlier listing to compare, it's those changed after `since`.
pub fn Tree.fresh_in(
  self,
  folder: Str,
  extension: Str,
  since: FileTime,
  changed_at: fn(Str) -> FileTime?,
) -> List<Text> {
  update = @updates.get(folder) else return []
  listing = @folders.get(folder) else return []
  is_first = update.before is none
  paths = (if is_first { listing.documents.keys() } else { update.fresh.keys() })
    .filter(name => names.extension(name) == extension and not names.is_scratch(name))
    .map(name => names.join(folder, name))
  paths.filter(path => not is_first or changed_at(path) is not some(date) or date > since)
}

// Returns the documents that are new or changed since `forget_changes`, in folders listed before.
pub fn Tree.fresh_documents(self) -> Set<Text> {
  var paths = Set<Text>()
  for folder, update in @updates {
    for name in update.fresh { paths.add(names.join(folder, name)) }
  }

  paths
}

// Returns the documents whose names have these keys. `only_fresh` leaves out those that are known
// not to have changed since `forget_changes`.
pub fn Tree.documents_named(self, keys: Set<Text>, only_fresh: Bool) -> Map<Text, Stamp> {
  var found = Map<Text, Stamp>()
  if keys.is_empty() { return found }
  for folder in if only_fresh { @updates.keys() } else { @folders.keys() } {
    listing = @folders.get(folder) else continue
    is_compared = only_fresh and @updates[folder].before is not none
    for name in if is_compared { @updates[folder].fresh.keys() } else { listing.documents.keys() } {
      if not keys.has(names.key(name)) { continue }
      found[names.join(folder, name)] = listing.documents.get(name) else continue
    }
  }

  found
}

pub fn Tree.forget_changes(edit self) {
  @gone.clear()
  @updates.clear()
}

pub fn Tree.companion_at(self, path: Str) -> read Companion? {
  listing = try @folders.get(names.folder_of(path))
  listing.companions.get(names.name_of(path))
}

// Looks for documents with these stamps under any name but a scratch one.
pub fn Tree.locate(self, stamps: Set<Stamp>) -> Map<Stamp, Text> {
  var found = Map<Stamp, Text>()
  if stamps.is_empty() { return found }
  for folder, listing in @folders {
    for name, stamp in listing.documents {
      if stamps.has(stamp) and not names.is_scratch(name) {
        found[stamp] = names.join(folder, name)
      }
    }
  }

  found
}

// Looks beside each path for a document whose name office computers would take for the same.
pub fn Tree.respellings(self, paths: [Text]) -> Map<Text, Text> {
  var found = Map<Text, Text>()
  for folder, beside in paths.group_by(path => copy names.folder_of(path)) {
    listing = @folders.get(folder) else continue
    by_key = Map.of_pairs(listing.documents.map((name, _) => (names.key(name), name)))
    for path in beside {
      found[path] = names.join(folder, by_key.get(names.key(names.name_of(path))) else continue)
    }
  }

  found
}

// Returns each folder that was last listed with a document that has one of these stamps.
pub fn Tree.folders_with(self, stamps: Set<Stamp>) -> List<Text> {
  if stamps.is_empty() { return [] }
  @folders.keys().filter(folder => @folders[folder].documents.any((_, stamp) => stamps.has(stamp)))
}

// Returns the folder that the path is in, or the closest one above it that has been listed.
pub fn Tree.folder_above(self, path: Str) -> Text {
  var folder = names.folder_of(path)
  while folder != "" and not @folders.has(folder) { folder = names.folder_of(folder) }
  folder
}

// Returns the inode of the folder that the path is in, which a rename doesn't change. The top's
// is 0.
pub fn Tree.inode_above(self, path: Str) -> Int {
  folder = names.folder_of(path)
  @folders.get(names.folder_of(folder))?.subfolders.get(names.name_of(folder)) else 0
}

pub fn Tree.is_readable(self, path: Str) -> Bool {
  @folders.get(@folder_above(path)) is some(listing) and listing.failure is none
}

pub fn Tree.refresh_all(edit self, habits: Habits) {
  @refresh(habits, [""] + @folders.keys().filter(folder => folder != ""))
}

// Lists these folders again, and any new ones below them.
pub fn Tree.refresh(edit self, habits: Habits, folders: [Text]) {
  top = io.Folder.open_to_read(@top)
  for start in folders {
    if start != "" and not @folders.has(start) { continue }  // It went with a folder above it.
    var pending: List<Text> = [start]
    while pending.pop() is some(folder) { pending.append(@list(top, habits, folder)) }
  }
}

// Lists one folder, and returns its new subfolders.
fn Tree.list(edit self, top: io.Folder, habits: Habits, folder: Str) -> List<Text> {
  folder_date = changed_at(top, folder)
  var entries = top.list(folder) catch e {
    match e.reason {
      :canceled => fail e
      // The folder above still names it, so it's tried again until that one has been listed.
      :missing | :not_folder | :link => List<io.Entry>()
      else => {
        @folders.get_or_insert(folder, Listing {}).failure = e.reason
        return []
      }
    }
  }

  if @desk is some(desk) { entries.retain(entry => not entry.stat.is_same_file(desk)) }
  entries.retain(entry => {
    entry.stat.kind is not :folder or not @scope.leaves_out_folder(names.join(folder, entry.name))
  })

  var listing = listing_of(habits, folder, entries)
  listing.date = folder_date.map(date => date_of(top, folder, date, entries))
  before = replace(edit @folders.get_or_insert(folder, Listing {}), Listing {})
  edit update = @updates.get_or_insert(folder, Update { before: before.date })
  if update.before is not none {
    for name, stamp in listing.documents {
      if before.documents.get(name) != stamp { update.fresh.add(name) }
    }
  }

  for name, stamp in before.documents {
    if not listing.documents.has(name) { @gone.get_or_insert(folder, Map())[name] = stamp }
  }

  for name, inode in before.subfolders {
    if listing.subfolders.get(name) != inode { @forget(names.join(folder, name)) }
  }

  subfolders = listing.subfolders.map((name, _) => names.join(folder, name))
  @folders[folder] = listing
  subfolders.filter(path => not @folders.has(path))
}

fn Tree.forget(edit self, start: Str) {
  var pending: List<Text> = [start]
  while pending.pop() is some(folder) {
    listing = @folders.swap_remove(folder) else continue
    if not @updates.has(folder) { @updates[folder] = Update { before: listing.date } }
    for name, _ in listing.subfolders { pending.push(names.join(folder, name)) }
    for name, stamp in listing.documents { @gone.get_or_insert(folder, Map())[name] = stamp }
  }
}

// Returns a file's ctime, if it can be read. Unlike its stamp, that's renewed by a rename, and a
// colleague's computer can't set it.
pub fn changed_at(top: io.Folder, path: Str) -> FileTime? {
  (file_details.metadata_in(top, path) catch _ { none })?.changed
}

// Writing a file in place doesn't renew its folder's date, so the last such write counts too.
fn date_of(top: io.Folder, folder: Str, folder_date: FileTime, entries: [io.Entry]) -> FileTime {
  written = entries.filter(entry => entry.stat.kind is :file and entry.stat.modified > folder_date)
  latest = written.max_by(entry => entry.stat.modified) else return folder_date
  changed = changed_at(top, names.join(folder, latest.name)) else return folder_date
  if changed < latest.stat.modified { changed } else { latest.stat.modified }
}

fn listing_of(habits: Habits, folder: Str, entries: [io.Entry]) -> Listing {
  var listing = Listing {}
  for entry in entries {
    stat = entry.stat
    stamp = Stamp { inode: stat.inode, size: stat.size, modified: stat.modified }
    if stat.kind is :folder {
      listing.subfolders[entry.name] = stat.inode
    } else if habits.program_of(entry.name) is some(program) {
      listing.companions[entry.name] = Companion { program, stamp }  // Emacs's is a link.
    } else if stat.kind is :file {
      listing.documents[entry.name] = stamp
    }
  }

  if not listing.companions.is_empty() { listing.pair(habits, folder) }
  listing
}

fn Listing.pair(edit self, habits: Habits, folder: Str) {
  by_key = @companions.keys().group_by(name => names.key(name))
  for document, _ in @documents {
    for key in habits.companion_keys(document) {
      for name in by_key.get(key) else continue {
        @companions[name].fits.push_unique(names.join(folder, document))
      }
    }
  }
}
