# Reviews

## 2027-01-08, of cd3f5df
I ran the built program on the real kernel. Most trials had a `--quiet` of 1s or less. Those marked
"usual times" had the defaults. No office program or file server was used: I wrote the companions myself.

These went right: requests in turn, several ways to save, names that aren't UTF-8, 240-byte request names,
dates from 1601 to far in the future, huge times as options, very deep and short-lived folders, a share
behind a link, a cut-off `state.json`, and the desk's own files fed back as requests. I also played 720
random days with overlapping editors, saves, renames, moved folders and kills. None stopped the watcher.
On the 480 whose boards I checked, no open document was called free, but ten named the wrong closer,
which led to bugs 7 and 8.

### Bugs, worst first
1. **One companion in a folder of exports costs gigabytes** (usual times).
   - Input: `Exports` has `mon-0.csv` to `mon-4999.csv`, and `~$mon-0.csv`. Delete the 5,000 documents, and
     make 5,000 called `tue-N.csv`. 15 seconds later, replace those with `wed-N.csv`.
   - Right: a few megabytes, as README.md gives 80 MB for 500,000 documents. With no companion it takes 8 MB.
   - Got: 4.9 GB and 22 s of CPU, and a turn for a document elsewhere came 13 s late. 1,000 files took
     164 MB and 2,000 took 670 MB, so 10,000 would need about 20 GB of the file server's memory. The board
     also had a line for each of the 5,000 deleted `tue` files.
2. **A file whose lease isn't given up freezes every line, and "Your turn" goes stale** (usual times).
   - Input: Dee has three documents open, and Ann has the turn for a fourth, `C.xlsx`. A process takes a
     write lease on each of Dee's (`F_SETLEASE`, `F_WRLCK`) and ignores the signal to give it up. That
     stands for a file server whose client has stopped answering. Three seconds later Cy opens `C.xlsx`.
   - Right: Ann's notice is taken back in a round or so, by rule 1. README.md's limits don't cover this.
   - Got: her notice said `C.xlsx is free.` for 133 s while Cy had it open, with no warning. Each such
     file costs 45 s. A lease on a companion or a request does the same.
3. **Someone else's request moves me to a document that I didn't ask for.**
   - Input: there's no `Budget.xlsx` yet. Ann asks for `Finance\Budget.xlsx`, and Bob for
     `\Finance\Budget.xlsx`. `Sales/Budget.xlsx` is made, and later `Finance/Budget.xlsx`.
   - Right: Ann waits for the one in Finance, since her words don't fit the other. Without Bob, she does.
   - Got: her "Your turn" says `Sales/Budget.xlsx is free.`, and she's never in line for the one in Finance.
4. **A deleted document's line goes to one that was there all along.**
   - Input: Ann waits for `Fin/Budget.xlsx`, which Dee has open, and which has a hard link at
     `Backup/Monday.xlsx`. It's deleted, and after the quiet time a new one is put there. Dee closes it.
   - Right: "not found", and then a turn for `Fin/Budget.xlsx`. Nothing was renamed.
   - Got: `Backup/Monday.xlsx is free.`, which sends her to edit the backup.
   - Likewise, with no link: `Maße.xlsx` and `Masse.xlsx` are two documents in one folder. Ann waits for
     the first, which is closed and deleted. She's told `Masse.xlsx is free.`
5. **Saving a request again can lose its place.**
   - Input: with the watcher stopped, Ann asks for `B.xlsx`, then Bob does, and then Ann saves the same
     words again, a second apart each. Start it. Or do all that within one `--poll` while it's running.
   - Right: Ann is first, by rule 2 and "A request takes its place when it first has something in it".
   - Got: Bob has the turn, and Ann is second.
6. **A Mac's hidden `._` file makes a Word document uncertain.**
   - Input: `Report.docx`, and the `._Report.docx` that a Mac leaves beside it. Dee opens the document,
     which makes `~$Report.docx`, and Ann asks for it. `Report` matters only for having six letters.
   - Right: `open in Word by Dee Smith`, and "probably free" after `--stale`. The hidden file isn't a
     document that anyone can ask for.
   - Got: "Please check", with `could belong to ._Report.docx or Report.docx`. After `--stale` she still
     gets no turn. When the companion goes, her notice has no "last closed by".
7. **A document that's renamed over a waited-for one sometimes gets that one's closer** (usual times).
   - Input: Dee closes `B.xlsx`, for which someone waits. 15 seconds or more later, `Draft.xlsx`, which
     nobody has opened, is renamed over it. I did this for 500 documents at random moments.
   - Right: plain `free`, as it "brings its own 'last closed by', or none" (NOTES.md).
   - Got: 11 of the 500 were `free (last closed by Dee)`. With nobody waiting until afterwards, none was.
8. **A brief session just after another leaves the earlier name** (usual times).
   - Input: Dee closes `B.xlsx`. Five seconds later Cy opens it, saves it and closes it, between two looks.
   - Right: plain `free`, as a session that "was reported but fell between two looks" names nobody
     (NOTES.md). The board does say that if Cy comes 15 seconds later.
   - Got: `B.xlsx is free (last closed by Dee).`

### For the owner to decide
I saw each of these. They look deliberate, but could hurt someone.

Someone is given a turn for a document that's being edited:
- Dee opens `Fin/Budget.xlsx` by a symbolic link at the share's top, so her companion is beside the link.
  Unless she also holds the file, Ann is told that it's free. README.md's limits don't mention links.
- An open document is moved to another folder and saved while the watcher is down. It's plain `free` there.
- A second program holds a document just after it's opened, and lets go. It's "probably free" after `--crash`.
- The files of a live session have dates a day old, as from a wrong clock. A restart makes it "probably free".
- While `requests` can't be read, "Your turn" stays out after a colleague has opened the document. It also
  stays after a kill, if the watcher can't start again.

Someone waits for the wrong thing, or for too long:
- With `--skip HR`, a request for `Z:\HR\Budget.xlsx` gets a turn for `Sales/Budget.xlsx`.
- Ann asks for `Budget.xlsx` before there is one, and two appear at once. She's still told that it "can't
  be found", and whoever asks for one by its path goes first.
- A save puts the old version in a temporary folder under its own name, and then deletes it. Until that
  editor closes, the deleted copy is on the board, and each neighbor of that kind that changes is uncertain.
- A `chmod` of a finished request puts its owner back in line, to hold it up for a whole turn.
- A `requests` folder that's deleted is made again with mode 755, so colleagues can't ask.

Others:
- Renaming a skipped folder puts its open documents and their editors on the board at once.
- The watcher's own lease made 2 non-blocking opens fail in 8 seconds of trying, with `--poll 1ms`.
- A habits table with a no-break space in `xls xlsx` is accepted, and `look` then misses open `.xlsx` files.
