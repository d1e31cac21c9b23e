// The files that a session's editor may have, and how they're saved.
import ./scope { Scope }
import ./searches { Search, add_search }
import ./tree { Stamp }

pub data SessionFiles {
  // Each stays until the session closes, since it may be missing from any one listing.
  documents: List<Text> = [],
  // These used to have a document's name, or are what a lost document may have become.
  set_aside: Set<Text> = Set(),
  // These two are all that's kept of the files that were set aside, and have gone.
  searches: List<Search> = [],
  lost_stamps: Set<Stamp> = Set(),
}

pub fn SessionFiles.all(self) -> List<Text> { @documents + @set_aside.keys() }

// Takes on another session's files as well.
pub fn SessionFiles.add_all(edit self, other: SessionFiles) {
  claim every path in old @documents { @documents.has(path) }

  for path in other.documents { @documents.push_unique(path) }
  @set_aside.add_all(other.set_aside)
  for search in other.searches { add_search(edit @searches, search) }
  @lost_stamps.add_all(other.lost_stamps)
}

// The same as desks have them, with lists for the sets. An F is a file's path, or a record with it.
pub data SavedFiles<F: Copy> {
  documents: List<F>,
  set_aside: List<F> = [],
  searches: List<Search> = [],
  lost_stamps: List<Stamp> = [],
}

pub fn SessionFiles.saved<F: Copy>(self, describe: fn(Text) -> F) -> SavedFiles<F> {
  SavedFiles {
    documents: @documents.map(describe),
    set_aside: @set_aside.map(describe),
    searches: @searches,
    lost_stamps: @lost_stamps.keys(),
  }
}

pub fn SavedFiles.restored(self, path_of: fn(F) -> Text) -> SessionFiles {
  SessionFiles {
    documents: @documents.map(path_of),
    set_aside: Set.of(@set_aside.map(path_of)),
    searches: @searches,
    lost_stamps: Set.of(@lost_stamps),
  }
}

pub fn SavedFiles.all(self) -> List<F> { @documents + @set_aside }

// Forgets every name that's left out.
pub fn SavedFiles.forget(edit self, scope: Scope, path_of: fn(F) -> Text) {
  @documents.retain(file => not scope.leaves_out(path_of(file)))
  @set_aside.retain(file => not scope.leaves_out(path_of(file)))
  @searches.retain(search => not scope.leaves_out_folder(search.folder))
}
