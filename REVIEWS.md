# Reviews

## 2027-01-08, of cd3f5df
I ran the built program on the real kernel. Most trials had a `--quiet` of 1s or less. Those marked
"usual times" had the defaults. No office program or file server was used: I wrote the companions myself.

These went right: requests in turn, several ways to save, names that aren't UTF-8, 240-byte request names,
dates from 1601 to far in the future, huge times as options, very deep and short-lived folders, a share
behind a link, a cut-off `state.json`, and the desk's own files fed back as requests. I also played 720
random days with overlapping editors, saves, renames, moved folders and kills. None stopped the watcher.
On the 480 whose boards I checked, no open document was called free, but ten named the wrong closer,
which led to bugs 7 and 8.

### Bugs, worst first
1. **One companion in a folder of exports costs gigabytes** (usual times).
   - Input: `Exports` has `mon-0.csv` to `mon-4999.csv`, and `~$mon-0.csv`. Delete the 5,000 documents, and
     make 5,000 called `tue-N.csv`. 15 seconds later, replace those with `wed-N.csv`.
   - Right: a few megabytes, as README.md gives 80 MB for 500,000 documents. With no companion it takes 8 MB.
   - Got: 4.9 GB and 22 s of CPU, and a turn for a document elsewhere came 13 s late. 1,000 files took
     164 MB and 2,000 took 670 MB, so 10,000 would need about 20 GB of the file server's memory. The board
     also had a line for each of the 5,000 deleted `tue` files.
2. **A file whose lease isn't given up freezes every line, and "Your turn" goes stale** (usual times).
   - Input: Dee has three documents open, and Ann has the turn for a fourth, `C.xlsx`. A process takes a
     write lease on each of Dee's (`F_SETLEASE`, `F_WRLCK`) and ignores the signal to give it up. That
     stands for a file server whose client has stopped answering. Three seconds later Cy opens `C.xlsx`.
   - Right: Ann's notice is taken back in a round or so, by rule 1. README.md's limits don't cover this.
   - Got: her notice said `C.xlsx is free.` for 133 s while Cy had it open, with no warning. Each such
     file costs 45 s. A lease on a companion or a request does the same.
3. **Someone else's request moves me to a document that I didn't ask for.**
   - Input: there's no `Budget.xlsx` yet. Ann asks for `Finance\Budget.xlsx`, and Bob for
     `\Finance\Budget.xlsx`. `Sales/Budget.xlsx` is made, and later `Finance/Budget.xlsx`.
   - Right: Ann waits for the one in Finance, since her words don't fit the other. Without Bob, she does.
   - Got: her "Your turn" says `Sales/Budget.xlsx is free.`, and she's never in line for the one in Finance.
4. **A deleted document's line goes to one that was there all along.**
   - Input: Ann waits for `Fin/Budget.xlsx`, which Dee has open, and which has a hard link at
     `Backup/Monday.xlsx`. It's deleted, and after the quiet time a new one is put there. Dee closes it.
   - Right: "not found", and then a turn for `Fin/Budget.xlsx`. Nothing was renamed.
   - Got: `Backup/Monday.xlsx is free.`, which sends her to edit the backup.
   - Likewise, with no link: `Maße.xlsx` and `Masse.xlsx` are two documents in one folder. Ann waits for
     the first, which is closed and deleted. She's told `Masse.xlsx is free.`
5. **Saving a request again can lose its place.**
   - Input: with the watcher stopped, Ann asks for `B.xlsx`, then Bob does, and then Ann saves the same
     words again, a second apart each. Start it. Or do all that within one `--poll` while it's running.
   - Right: Ann is first, by rule 2 and "A request takes its place when it first has something in it".
   - Got: Bob has the turn, and Ann is second.
6. **A Mac's hidden `._` file makes a Word document uncertain.**
   - Input: `Report.docx`, and the `._Report.docx` that a Mac leaves beside it. Dee opens the document,
     which makes `~$Report.docx`, and Ann asks for it. `Report` matters only for having six letters.
   - Right: `open in Word by Dee Smith`, and "probably free" after `--stale`. The hidden file isn't a
     document that anyone can ask for.
   - Got: "Please check", with `could belong to ._Report.docx or Report.docx`. After `--stale` she still
     gets no turn. When the companion goes, her notice has no "last closed by".
7. **A document that's renamed over a waited-for one sometimes gets that one's closer** (usual times).
   - Input: Dee closes `B.xlsx`, for which someone waits. 15 seconds or more later, `Draft.xlsx`, which
     nobody has opened, is renamed over it. I did this for 500 documents at random moments.
   - Right: plain `free`, as it "brings its own 'last closed by', or none" (NOTES.md).
   - Got: 11 of the 500 were `free (last closed by Dee)`. With nobody waiting until afterwards, none was.
8. **A brief session just after another leaves the earlier name** (usual times).
   - Input: Dee closes `B.xlsx`. Five seconds later Cy opens it, saves it and closes it, between two looks.
   - Right: plain `free`, as a session that "was reported but fell between two looks" names nobody
     (NOTES.md). The board does say that if Cy comes 15 seconds later.
   - Got: `B.xlsx is free (last closed by Dee).`

### For the owner to decide
I saw each of these. They look deliberate, but could hurt someone.

Someone is given a turn for a document that's being edited:
- Dee opens `Fin/Budget.xlsx` by a symbolic link at the share's top, so her companion is beside the link.
  Unless she also holds the file, Ann is told that it's free. README.md's limits don't mention links.
- An open document is moved to another folder and saved while the watcher is down. It's plain `free` there.
- A second program holds a document just after it's opened, and lets go. It's "probably free" after `--crash`.
- The files of a live session have dates a day old, as from a wrong clock. A restart makes it "probably free".
- While `requests` can't be read, "Your turn" stays out after a colleague has opened the document. It also
  stays after a kill, if the watcher can't start again.

Someone waits for the wrong thing, or for too long:
- With `--skip HR`, a request for `Z:\HR\Budget.xlsx` gets a turn for `Sales/Budget.xlsx`.
- Ann asks for `Budget.xlsx` before there is one, and two appear at once. She's still told that it "can't
  be found", and whoever asks for one by its path goes first.
- A save puts the old version in a temporary folder under its own name, and then deletes it. Until that
  editor closes, the deleted copy is on the board, and each neighbor of that kind that changes is uncertain.
- A `chmod` of a finished request puts its owner back in line, to hold it up for a whole turn.
- A `requests` folder that's deleted is made again with mode 755, so colleagues can't ask.

Others:
- Renaming a skipped folder puts its open documents and their editors on the board at once.
- The watcher's own lease made 2 non-blocking opens fail in 8 seconds of trying, with `--poll 1ms`.
- A habits table with a no-break space in `xls xlsx` is accepted, and `look` then misses open `.xlsx` files.

## 2027-01-08, a second review, of 7bcb029
The code is the same as in the first review, so I looked elsewhere. I ran a release build on the real
kernel, and saw each bug below with the usual times. Vim was the only real editor. "With no reports" means
that I made `inotify_add_watch` fail in the watcher's process, so that it relied on listings, as it does on
a network disk. No real network disk was used.

These went right: time zones, `nohup`, a desk that's renamed inside the share, a document dragged into
`requests`, pipes as requests and companions, line breaks and direction marks in names, a chain of renames
of open documents, and a restart during a rename. With no reports, so did the order of requests, and an
open document's move to another folder. It kept up with deleting 40,000 folders, moving 4,000, renaming
10,000 files, and 20,000 writes a second in a share of 500,000 documents.

### Bugs, worst first
They're numbered on from the first review's.

9. **An open Word document with an accent in its name is called free.**
   - Input: `Résumé.docx` is stored with each `é` as `e` and U+0301, as a Mac may write it. Dee's companion
     is `~$Résumé.docx`, with U+00E9. Ann asks for the document.
   - Right: `open in Word by Dee`, by rule 1. The same two spellings are paired for `Résumé.xlsx`, and a
     test says that "the encoding of an accent" doesn't matter.
   - Got: `Résumé.docx is free.`, with the companion on the board as fitting no document. `Übersicht.docx`
     does the same, whichever of the two files is named from the two-character spelling.
10. **A document that was renamed while open is called free once its folder has been out of sight.**
    - Input: with no reports, Ann waits for `F/B.xlsx`, which Dee has open. It's renamed `F/C.xlsx`, and
      `~$B.xlsx` stays. The board has `F/C.xlsx: open in Excel by Dee`. 20 seconds later `F` is renamed `G`.
    - Right: `G/C.xlsx: open in Excel by Dee`, by rule 1, as it is with reports. No file changed, and Ann's
      line followed both renames, so README.md's limits on untraced ones don't apply.
    - Got: `G/C.xlsx is free.`, with `G/~$B.xlsx` still there.
    - Likewise with reports, if the folder is in `#recycle` for 20 seconds and is then put back. With a
      short `--quiet`, I also saw it when the share was empty at a restart, as before a disk is mounted.
11. **A hard-linked backup takes a renamed document's session, and the document is called free.**
    - Input: Ann waits for `Fin/Budget.xlsx`, which Dee has open, and which has a hard link at
      `Fin/Backup/Monday.xlsx`. Stop the watcher, rename the document `Fin/Plan.xlsx`, and start it. Bob
      asks for `Plan.xlsx`.
    - Right: it's open, with Ann ahead of Bob, as it is without the link. At worst it's uncertain.
    - Got: Bob is told `Fin/Plan.xlsx is free.` Ann waits for the backup, which is "open in Excel by Dee".
      This is like bug 4, but here an open document is given away.
12. **A line goes to a new document that nobody asked for.**
    - Input: Ann waits for `Fin/Budget.xlsx`. Dee closes it and renames it `Fin/Old.xlsx`, and deletes that
      four seconds later. Ann is told that it can't be found. Two minutes later an unrelated `Fin/Old.xlsx`
      is made, and 15 seconds after that a new `Fin/Budget.xlsx`.
    - Right: a turn for `Fin/Budget.xlsx`, as her notice said "You keep your place in case it appears."
    - Got: `Fin/Old.xlsx is free.`, and she's no longer in line for her own document.
    - Likewise with no rename at all: Ann waits for `Smith.xlsx`, a copy of `Template.xlsx` that kept its
      date (`cp -p`). Dee closes it unsaved. It's deleted, and the template is at once copied to
      `Jones.xlsx`. Ann is told `Jones.xlsx is free (last closed by Dee).` That needs ext4 to reuse the
      inode, which it did in three of five tries with no pause, and in none with a pause of seconds.
13. **Someone who asked later, in the same words, is told first.**
    - Input: Ann asks for `Fin\Budget.xlsx`, which Dee has open. `Fin` is deleted, and 15 seconds later
      `FIN/Budget.xlsx` is made. Then Bob asks for `Fin\Budget.xlsx`.
    - Right: Ann is first, by rule 2. NOTES.md says "Case doesn't matter", and "When a document appears that
      their words fit, they're in its line, with the place that they had."
    - Got: Bob has the turn, while Ann is still told that it can't be found. If she saves her request
      again, she's behind him.
    - Likewise with no reports: both ask for `B.xlsx`, Ann before its folder is renamed and Bob a minute
      after. Dee saves and closes it in between.
14. **Recovering from a crash holds the line up for 12 hours.**
    - Input: Ann waits for `n.txt`, which has been open in Vim for 25 seconds. Vim gets `kill -9`. Ten
      seconds later its user opens the file in Vim again, saves and quits. The dead `.n.txt.swp` stays.
    - Right: "probably free" in about two minutes, as "a program kept the files open and let go" (README.md).
      Without the second session, her turn came 121 s after the kill.
    - Got: still `open in Vim` after five minutes, with no Vim running and no notice. With a short `--stale`,
      her turn came after that time, so the usual wait would be 12 hours.
15. **With no reports, renaming a folder turns a known leftover into a live session.**
    - Input: Ann has a "probably free" turn for `F/B.xlsx`, whose companion is years old. `F` is renamed `G`.
    - Right: a "probably free" turn for `G/B.xlsx`, as nothing has touched either file.
    - Got: `G/B.xlsx: open in Excel by Dee`, and still no notice when I stopped 200 seconds later.
16. **One unclear request makes every start take a minute.**
    - Input: each of 20,000 folders has `Clients/N/2026/Invoice.xlsx`. Ann asks for `Invoice.xlsx`, is refused,
      and leaves her request there. Bob has the turn for `B.xlsx`. Kill the watcher, have Dee open `B.xlsx`,
      and start it again.
    - Right: Bob's notice is taken back in 2 s, as it is without Ann's request.
    - Got: it said `B.xlsx is free.` for 52 s, and the next start took 64 s. It grows with the square of the
      count: 5,000 took 5 s, and 10,000 took 18 s. Ann's "Please check" is 689 KB.

### For the owner to decide
I saw each of these, mostly with a short `--quiet`. They may be deliberate, but could hurt someone.

Someone is given a turn for a document that's being edited:
- After two crashes, Vim's companion is `.n.txt.swn`, which the habits lack. The document is "probably free"
  while it's being typed in.
- The habits lack some of Office's extensions, such as `ppsm`, `pps`, `potm` and `xlt`. `T.ppsm` is plain
  `free` beside `~$T.ppsm`, and the board doesn't show that companion.
- A habit's fixed text only ignores case in ASCII, so `{name}.bloqué` misses a name that ends in `.BLOQUÉ`.

Someone loses a place or a turn:
- A document is renamed `Budget old.xlsx`. 15 seconds later a new one is put in its place, and the old one is
  deleted. Ann waits on for the deleted one, and Bob, who asks later, gets the new one.
- Renaming a request, even from `ann.txt` to `Ann.txt`, sends it to the back.
- If `notices` is cleared during a turn, "Your turn" isn't written again, and the turn runs out.

Someone waits for too long:
- If the editor and the watcher die together, as in a power cut, the hold is forgotten. The document is
  still "open" after `--crash`, so it's left to `--stale`.
- Copying a folder that has an old leftover, dates and all, makes the copy "open in Excel by Dee".
- To wait for two documents, Ann needs a second request, such as `Ann (2).txt`. That name isn't hers, so
  opening the document herself brings "Place kept", and she stays ahead of the next person.

Others:
- Every `.ldb` file counts as Access's companion, though browsers' profiles use that extension too. 30,000
  of them made a board of 1.5 MB, and took about two fifths of a core.
- A request for `smb://srv/share/Fin/B.xlsx` is refused as unclear, though only one document has that name.
