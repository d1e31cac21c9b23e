// Where to look for a document that has gone without trace.
import system { FileTime }
import ./tree { Tree }

// A lost document may have become any with this extension that has changed in this folder since it
// was last seen. Documents that are lost together share one search, and so one set of suspects.
pub data Search { folder: Text, extension: Text, since: FileTime }

// `beside` is the companion's folder, which shows where a folder has gone to.
pub fn Search.or_beside(self, beside: Str?, tree: Tree) -> Search {
  if tree.folders.has(@folder) { return self }
  Search { ..self, folder: beside else @folder }
}

pub fn Search.run(self, tree: Tree, changed_at: fn(Str) -> FileTime?) -> List<Text> {
  tree.fresh_in(@folder, @extension, @since, changed_at)
}

pub fn add_search(edit searches: List<Search>, search: Search) {
  is_covered = searches.any(each => {
    each.folder == search.folder
      and each.extension == search.extension
      and each.since <= search.since
  })

  if not is_covered { searches.push(search) }
}
