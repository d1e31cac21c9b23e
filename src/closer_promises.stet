// The terms in which the closers claim that no earlier editor is named in place of a later one.
part of closers

// A session can only leave its own name as a document's closer, and none if it's uncertain or a
// leftover.
spec fn may_leave(found: Evidence, name: Text?) -> Bool {
  name is none or (name == found.editor and found.phase is :live and found.fits.size <= 1)
}

// Whether the rest of this look can no longer give the document a new closer.
spec fn Closers.is_noted(self, path: Text, tree: Tree, look: Look) -> Bool {
  match @by_document.get(path) {
    some(closer) => closer.seen_at == look.ended
    none => tree.stamp_of(path) is none
  }
}

spec fn Closers.has_noted(self, path: Text, found: Evidence, tree: Tree, look: Look) -> Bool {
  tree.companion_at(found.companion) is none
    or (@is_noted(path, tree, look) and may_leave(found, @name_of(path)))
}

spec fn Closers.keeps_notes(self, before: Closers, tree: Tree, look: Look) -> Bool {
  every path: Text {
    if before.is_noted(path, tree, look) {
      @is_noted(path, tree, look)
        and (@name_of(path) is none or @name_of(path) == before.name_of(path))
    }
  }
}
