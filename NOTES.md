# Notes

## Open questions
- **Do my words fit "just one document" if they're one's whole path, and only the end of another's?** Here
  they do, as in a new request. Otherwise someone who asked later in the same words would be told first.
- **Does a companion's time to get a name run while it's leased?** Here it doesn't, because of rule 9. So
  someone whose turn it interrupts has no notice until the lease ends.

## Rules that must always hold
1. I'm never told that a document is free while a colleague is editing it, even if its companion
   disappears for a moment during a save, or the document is renamed, apart from README.md's limits.
2. Nobody who asked after me is told before me, and only one of us has the turn at a time.
3. I get my whole turn, and if I don't use it, it passes to the next person.
4. A shortened name that fits several documents is reported as uncertain, and never guessed at.
5. A likely crash leftover is never passed off as a closed session.
6. The watcher never deletes a companion, and never changes our documents.
7. I keep my place in line when the watcher restarts or the power fails, and a crash that it had
   already recognized isn't forgotten.
8. I'm never given a turn for anything in a left-out folder, and the watcher reveals no name from one.
9. A colleague who opens the document under their own name during my turn doesn't cost me my place, the
   first two times, even across a restart.
10. Nobody gets "Place kept" a third time without joining at the back.
11. Nothing inside a companion can make a document look free, or stop the watcher.
12. The words "last closed by" never change who is told, or when.
13. An earlier editor is never named in place of a later one whose session the watcher saw.
14. How an accent is encoded never makes an open document look free.
15. A lease on another document, its companion or someone else's request never delays my notice, or its
    being taken back.
16. I keep my place when my document returns under another path that my words fit.

## Other rules
- A request takes its place when it first has something in it. Requests that arrive within a few
  milliseconds of each other while the watcher is down go in the order of their names.
- Saving a request again keeps its place, unless it's now for another document. A document that's being
  renamed goes by both names. A deleted request keeps its place for the quiet time, since editors hide
  files as they save.
- A request means what its words name when it's read. If its folder is renamed in that instant, it may
  be refused as unclear. On a network disk, a folder that it doesn't name counts as it was last listed.
- Any change to a finished request, even to its permissions, counts as asking again.
- Only a request's first line that isn't blank is read. Case doesn't matter. A partial path has to fit
  one document, and a full path from a colleague's computer counts only for its file name. A request
  that isn't in Unicode is read as Windows-1252.
- A request for a hidden, temporary or backup name is refused, whether or not there's such a file. Those
  begin with `.` or `~`, end with `~`, have `#` at both ends, or are .tmp, .temp, .bak, .wbk or .xlk files.
- Someone can wait for a path that doesn't exist yet, unless a document elsewhere has that file name.
  When a document appears that their words fit, they're in its line, with the place that they had.
- Each person moves to a new document by their own words alone. Someone who asked later, and has its turn,
  keeps their place and gets a whole turn afterwards.
- A document appears when it's first listed under a path that the words fit, which on a network disk can
  be a rescan after it's made. A save isn't an appearance, nor is a move from another such path, unless
  the file changed on the way. One that's there when those words are first read counts as old, as it does
  at the first start with an older desk.
- Hidden files, backups and companions in `requests` are ignored. A link, a folder, or a name of over
  240 bytes, which leaves no room for a notice's heading, is listed on the board as unreadable.
- Someone whose document becomes uncertain, goes missing or is renamed during their turn keeps their
  place and gets a whole turn later. So does someone whose turn a restart cuts short. Their notice is
  taken back at once. A turn runs on while the document is only changed, with no companion.
- The wait for a companion's name is the same for a program that never gives one, and the turn can't pass
  during it. A restart during it cuts the turn short, so the place is kept. A rename doesn't.
- A nameless session that fits several documents brings "Please check" at once. It still takes the turn if
  it began during that, and gets that person's name within the quiet time.
- "Place kept" names the session that the board shows. It doesn't come back once another notice has
  replaced it. An opening while the watcher is down brings no such notice, and isn't one of the two.
- A hold that lasts the quiet time, with no companion, takes the turn, whoever holds it. A shorter hold
  leaves the turn running, even for a leftover. A turn isn't stretched, so it still passes if the hold
  begins less than the quiet time before its end.
- A name's words are parted by spaces, so the first word of `Roy, Cy` has the comma in it. A tab or a line
  break is a control character, even at the end. Whatever follows LibreOffice's semicolon is ignored.
- If a live session's companion is rewritten with no name, the old one lasts for the quiet time, as it may
  be in a save. A leftover's companion that's rewritten is a new opening, and loses the old name at once.
- Sessions end together if the same look was the last to find their companions. A session names nobody as
  the last to close a document if it was then uncertain, had no name just then, or has been a leftover
  since its companion's size, date or inode last changed. Nor does one that ended while the watcher was down, or was reported but fell between two looks.
- When a leftover goes, nobody is named, even if a colleague opened and closed the document meanwhile.
- A document that's renamed over another brings its own "last closed by", or none. A file that had no
  session, and has a temporary name or another extension, is taken for a save, which leaves the name.
- "Last closed by" is dropped if a document that isn't on the board changes unreported, as on a network
  disk, since it may have been opened or gone meanwhile.
- A "Your turn" that's out keeps its words. The log says just `free`.
- Word may have shortened any mix of joined and split accents, so one name can have several companions.
  An accent in a habit's fixed text or extension fits either way too.
- A row of the habits table can leave off its `editor` cell, comma and all.
- A hold is taken for the editor's own if it begins within the quiet time of the opening, a save or the
  watcher's start, or lasts through one.
- Nobody is told while the line can't be saved, or an old notice can't be removed. While the share or
  the requests can't be read at all, the notices that are out stay as they are.
- Someone whose document's folder is left out at a restart keeps their place, as if they had asked for a
  document that isn't there yet. A request that was refused with a name from there is read again.
- `--skip` takes a real folder, and not a link or the share's top. Otherwise the program exits with 2.
- A desk that's renamed is still served, under its new name. If it's deleted, restart the watcher.
- Nothing in a folder that can't be read is called free. Links in the share aren't followed, and nothing
  in the desk counts as a document.
- A rename counts once the old name has stayed empty for the quiet time. If a new file takes the old
  name sooner, it was a save, and the line stays with the name. If the document was open, the renamed
  file is then uncertain until that companion goes. A rename to a hidden, temporary or backup name
  isn't followed. If no listing shows the new file before its folder is renamed, the line may follow
  the old one.
- A rename that the kernel doesn't report is traced if the file is listed, unchanged, under both names.
  A line only follows a rename that's traced.
- If a document with a companion stays away for the quiet time and isn't traced, each document beside it
  with the same extension that may have been made, changed or moved since it was last seen is uncertain
  until that companion goes, even if the document returns. Meanwhile they're busy, and a turn for one is
  taken back. What happened while the watcher was down is judged by ctime, so new permissions count too.
- A neighbor that's held up, and is then gone for the quiet time, leaves the board, or is "not found" if
  someone waits for it. It may have been the open one, so until that companion goes, whatever of its kind
  is made, changed or put back in its folder is uncertain.
- A companion that came while the watcher was down, within the stale time, and fits no document is taken
  for such a document's, last seen at the companion's date. Its name is shown with … for what Word may
  have dropped. Any other companion that fits none holds up nothing.
- A document that's replaced by one whose name differs only in case counts as renamed.
- A companion that's moved out of its folder without its document, as into a recycle bin, has gone.
- If a companion that has gone returns within the stale time, to its folder or beside its document, it's
  that document's again, whatever it's now called. It counts as a new opening, even if it was a leftover.
  One that has changed only counts if it returns with its folder and its document, and fits no other.
- Once a companion has fitted several documents, they're all uncertain until it goes, apart from one
  that another companion shows to be open.
- At the start, a session's age comes from its files' dates. After that it comes from what's seen. A
  leftover stays one across a restart, unless its companion or its document has changed or is held, or
  the companion can't be listed at the start.
- A leased document or companion counts as held.
- A leased request is listed on the board as unreadable. It keeps any place that it has, and a new one
  joins at the back once it can be read.
- A leased notice, board or `state.json` counts as one that can't be written, and is tried in each round.
- To ask whether a file is open for writing, the watcher takes a lease on it for some microseconds in
  each round. A program that opens it just then without blocking is told to try again.
