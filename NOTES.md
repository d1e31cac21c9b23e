# Notes

## Open questions
- **Who used a turn?** A companion doesn't reliably say who opened a document, so any session that
  begins during a turn counts as using it. If a colleague slips in, the person whose turn it was is
  told so, and has to ask again.
- **Does a likely crash leftover hold up the line?** Here it doesn't. The next person gets a turn,
  with a notice that says "probably free" and names the leftover.
- **Does an uncertain name hold up the line?** Here it does, for every document that it fits, even
  once it looks like a leftover. The people waiting are told why.

## Rules that must always hold
1. I'm never told that a document is free while a colleague is editing it, even if its companion
   disappears for a moment during a save, or the document is renamed.
2. Nobody who asked after me is told before me, and only one of us has the turn at a time.
3. I get my whole turn, and if I don't use it, it passes to the next person.
4. A shortened name that fits several documents is reported as uncertain, and never guessed at.
5. A likely crash leftover is never passed off as a closed session.
6. The watcher never deletes a companion, and never changes our documents.
7. I keep my place in line when the watcher restarts or the power fails.
