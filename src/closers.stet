// Who last closed each document. This is kept apart from the tracker, which it only reads, since
// tracking a document for longer would change when it's free.
part of tracker

// Who had a document open at the last look that found it open. Once it's free, they're the last to
// have closed it.
type Closer { name: Text?, seen_at: MonotonicTime }

pub type Closers { by_document: Map<Text, Closer> = Map() }

pub fn Closers.new() -> Closers { Closers {} }

pub fn Closers.name_of(self, document: Str) -> Text? { @by_document.get(document)?.name }

// Takes in the look that the tracker has just observed.
pub fn Closers.observe(edit self, tracker: Tracker, tree: Tree, look: Look) {
  for path, sessions in tracker.sessions_by_document {
    for each in sessions {
      if tree.companion_at(each.companion) is none { continue }
      name = tracker.closing_name(each)
      @note(path, name, tree, look)
      if tracker.documents[path].moved_to is some(place) { @note(place, name, tree, look) }
    }
  }
}

// Returns the name that a session would leave if it ended now. One that has outlasted its
// companion's doesn't count, as someone else may have opened the document.
fn Tracker.closing_name(self, found: Evidence) -> Text? {
  is_sure = found.shows_open() and not @pairings[found.companion].byline.is_blank()
  if is_sure { found.editor } else { none }
}

fn Closers.note(edit self, path: Text, name: Text?, tree: Tree, look: Look) {
  before = @by_document.get(path)
  if before is none and tree.stamp_of(path) is none { return }
  is_disputed = before is some(other) and other.seen_at == look.ended and other.name != name
  @by_document[path] = Closer { name: if is_disputed { none } else { name }, seen_at: look.ended }
}
