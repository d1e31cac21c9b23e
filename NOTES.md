# Notes
README.md explains the words that are used here, and lists the known exceptions among its limits.

## Rules that must always hold
1. I'm never told that a document is free while a colleague is editing it, even if its companion
   disappears for a moment during a save, or the document is renamed, apart from README.md's limits.
2. Nobody who asked after me is told before me, and only one of us has the turn at a time.
3. I get my whole turn, and if I don't use it, it passes to the next person.
4. A shortened name that fits several documents is reported as uncertain, and never guessed at.
5. A likely crash leftover is never passed off as a closed session.
6. The watcher never deletes a companion, and never changes our documents.
7. I keep my place in line when the watcher restarts or the power fails, and a crash that it had
   already recognized isn't forgotten.
8. I'm never given a turn for anything in a left-out folder, and the watcher reveals no name from one.
9. A colleague who opens the document under their own name during my turn doesn't cost me my place, the
   first two times, even across a restart.
10. Nobody gets "Place kept" a third time without joining at the back.
11. Nothing inside a companion can make a document look free, or stop the watcher.
12. The words "last closed by" never change who is told, or when.
13. An earlier editor is never named in place of a later one whose session the watcher saw.
14. How an accent is encoded never makes an open document look free.
15. A lease on another document, its companion or someone else's request never delays my notice, or its
    being taken back.
16. I keep my place when my document returns under another path that my words fit.

## Other rules
These are the ones that neither SPEC.md nor README.md gives.

### Reading a request
- Only a request's first line that isn't blank is read. One that isn't in Unicode is read as Windows-1252.
- Hidden files, backups and companions in `requests` are ignored. The board lists a request as unreadable if
  it's a link or a folder, if it's leased, or if its name has over 240 bytes, which leaves no room for a
  notice's heading.

### Which document a request is for
- Case doesn't matter. A partial path has to fit just one document.
- Words that are one document's whole path fit just that one, even if they also end another's path. That
  goes for a new request and for someone whose document can't be found, or a later request in the same
  words would be told first.
- A request means what its words name when it's read, and a document that's being renamed goes by both
  names. If its folder is renamed in that instant, the request may be refused as unclear. On a network disk,
  a folder that it doesn't name counts as it was last listed.
- A hidden, temporary or backup name begins with `.` or `~`, ends with `~`, has `#` at both ends, or is that
  of a .tmp, .temp, .bak, .wbk or .xlk file. A request for one is refused whether or not there's such a
  file, and a rename to one isn't followed.
- Someone can wait for a path that doesn't exist yet, unless a document elsewhere has that file name. They
  then move to a document that appears, just as someone does whose document has gone.
- A document appears when it's first listed under a path that the words fit, which on a network disk can
  be a rescan after it's made. A save isn't an appearance, nor is a move from another such path, unless
  the file changed on the way. One that's there when those words are first read counts as old, as it does
  at the first start with an older desk.
- Someone whose document's folder is left out at a restart keeps their place, as if they had asked for a
  document that isn't there yet. A request that was refused with a name from there is read again.

### A place in line
- A request takes its place when it first has something in it, or at the back once its lease has ended.
  Those that arrive within a few milliseconds of each other while the watcher is down go in the order of
  their names.
- Saving a request again keeps its place, unless it's now for another document. Any change to a finished
  request, even to its permissions, counts as asking again.
- A deleted request keeps its place for the quiet time, since editors hide files as they save.

### A turn
- A turn's notice is taken back at once, and a whole turn is given later, if its document becomes uncertain,
  goes missing or is renamed, if a restart cuts it short, or if someone who asked earlier moves to its line.
- A turn runs on while the document is only changed, with no companion, or is held for less than the quiet
  time, even if it has a leftover. A longer hold takes the turn, whoever holds it, unless the turn runs out
  first.
- A "Your turn" that's out isn't reworded.
- "Place kept" names the session that the board shows. It doesn't come back once another notice has
  replaced it. An opening while the watcher is down brings no such notice, and isn't one of the two.
- Nobody is told while the line can't be saved, or an old notice can't be removed.

### An editor's name
- A name's words are parted by spaces, so the first word of `Roy, Cy` has the comma in it. A tab or a line
  break is a control character, even at the end. Whatever follows LibreOffice's semicolon is ignored.
- The wait for a companion's name is the same for a program that never gives one, and the turn can't pass
  during it. A restart during it cuts the turn short, so the place is kept. A rename doesn't.
- That wait only begins once any lease on the companion has ended, because of rule 9. Until then, someone
  whose turn it interrupts has no notice.
- A nameless session that fits several documents brings "Please check" at once. It still takes the turn if
  it began during that, and gets that person's name within the quiet time.
- If a live session's companion is rewritten with no name, the old one lasts for the quiet time, as it may
  be in a save. A leftover's companion that's rewritten is a new opening, and loses the old name at once.

### Who last closed a document
- Sessions end together if the same look was the last to find their companions. A companion counts as
  written when its size, date or inode changes.
- Nobody is named after a session that ended while the watcher was down, or was reported but fell between
  two looks. Nor is anyone when a leftover goes, even if a colleague opened and closed the document meanwhile.
- A document that's renamed over another brings its own "last closed by", or none. A file that had no
  session, and has a temporary name or another extension, is taken for a save, which leaves the name.
- The name is dropped if a document that isn't on the board changes unreported, as on a network disk, since
  it may have been opened or gone meanwhile.

### Companions and leftovers
- Word may have shortened any mix of joined and split accents, so one name can have several companions.
  An accent in a habit's fixed text or extension fits either way too.
- A row of the habits table can leave off its `editor` cell, comma and all.
- Once a companion has fitted several documents, they're all uncertain until it goes, apart from one
  that another companion shows to be open.
- A companion that's moved out of its folder without its document, as into a recycle bin, has gone.
- If a companion that has gone returns within the stale time, to its folder or beside its document, it's
  that document's again, whatever it's now called. It counts as a new opening, even if it was a leftover.
  One that has changed only counts if it returns with its folder and its document, and fits no other.
- At the start, a session's age comes from its files' dates. After that it comes from what's seen. A
  leftover stops being one at a restart if its companion or its document has changed or is held, or if the
  companion can't be listed then.

### Renames
- A rename counts once the old name has stayed empty for the quiet time, and a line only follows one that's
  traced. A document that's replaced by one whose name differs only in case counts as renamed.
- If a new file takes the old name sooner, it was a save, and the line stays with the name. If no listing
  shows the new file before its folder is renamed, the line may follow the old one.
- The neighbors of an open document that has gone without trace are busy for the quiet time, and a turn for
  one is taken back. After that they're uncertain until the companion goes, even if the document returns.
  What happened to them while the watcher was down is judged by ctime, so new permissions count too.
- A neighbor that's held up, and then goes, may have been the open one. So until the companion goes,
  whatever of its kind is made, changed or put back in its folder is uncertain.
- A companion that came while the watcher was down, within the stale time, and fits no document is taken
  for that of an untraced one, last seen at the companion's date. That document's name is shown with … for
  what Word may have dropped. Any other companion that fits none holds up nothing.

### The share and the desk
- Nothing in a folder that can't be read is called free. Links in the share aren't followed, and nothing
  in the desk counts as a document.
- `--skip` takes a real folder, and not a link or the share's top. Otherwise the program exits with 2.
- A desk that's renamed is still served, under its new name. If it's deleted, restart the watcher.
- To ask whether a file is open for writing, the watcher takes a lease on it for some microseconds in
  each round. A program that opens it just then without blocking is told to try again.
