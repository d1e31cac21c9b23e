// These tests run the real main on a simulated machine.
import file_details
import io
import system
import server/scenarios {
  CommandResult, becomes_true, consistently, main_host, power_loss, read_file, run_command,
  start_command, wait, write_file,
}
import ./companions { in_excel, in_libreoffice, in_word }
import ./machine {
  ask, ask_and_wait, crash, kill, make_folder, move, move_and_wait, notice, notice_names, put,
  put_and_wait, queue, remove, remove_and_wait, replace_with_copy, start_watcher, status,
  sync_share, turn_off_reports, until_quiet, wait_and_expect_notices, while_locked,
}
import ./end_to_end/scenes {
  budget_lock, expect_turn, rota_lock, with_budget_open, with_unreported_share,
}

with scenarios

// Installs the real main on a simulated machine, whose share has these files.
pub fn with_share(paths: [Str], scene: fn()) {
  scenarios.run(main, autostart: false, () => {
    for path in paths { write_file("share/{path}", "contents") }
    scene()
  })
}

test "look says what's open, uncertain or left over" {
  with_share(["old/Rota.ods", "old/.~lock.Rota.ods#"], () => {
    wait(13h)
    for name in ["Budget.xlsx", "~$Budget.xlsx", "Idle.xlsx", "~$Gone.xlsx"] {
      write_file("share/{name}", "")
    }

    for name in ["Report2027.docx", "Export2027.docx", "~$port2027.docx"] {
      write_file("share/{name}", "")
    }

    doubt = "uncertain, as ~$port2027.docx could belong to Export2027.docx or Report2027.docx"
    expect run_command("look share").stdout.lines() == [
      "Budget.xlsx: open in Excel",
      "Export2027.docx: {doubt}",
      "Report2027.docx: {doubt}",
      "old/Rota.ods: probably free, as .~lock.Rota.ods# is likely left over from a crash",
      "~$Gone.xlsx: a companion that fits no document",
    ]
  })
}

test "a name can't add a line to the report" {
  with_share(["a\nb.xlsx", "~$a\nb.xlsx"], () => {
    expect run_command("look share").stdout.lines().size == 1
  })
}

test "look takes a table of one's own" {
  with_share(["May.book", "May.lck"], () => {
    write_file("own.csv", run_command("habits").stdout + "Ledger,\{stem}.lck,book\n")
    expect run_command("look share --habits own.csv")
      == CommandResult { stdout: "May.book: open in Ledger\n" }

    write_file("own.csv", "program,companion,documents\nLedger,lock,book\n")
    expect run_command("look share --habits own.csv") == CommandResult {
      exit_code: 2,
      stderr: "whenfree: --habits: the habit lock needs \{name}, \{stem} or \{short}\n",
    }
  })
}

test "look fails if it can't see the whole share" {
  with_share(["hr/Pay.xlsx"], () => {
    expect run_command("look elsewhere").exit_code == 1
    main_host().run_function(() => file_details.chmod("share/hr", 0))
    expect run_command("look share")
      == CommandResult { exit_code: 1, stderr: "whenfree: can't read ./hr: access is denied\n" }
  })
}

test "a session with saves is logged as opened once, and free once" {
  with_share(["a/Budget.xlsx"], () => {
    watcher = start_watcher()
    put("share/a/~$Budget.xlsx")
    for _ in 0..3 {
      wait(3s)
      remove("share/a/~$Budget.xlsx")
      put("share/a/1F2E.tmp", "saved")
      wait(8s)
      move("share/a/1F2E.tmp", "share/a/Budget.xlsx")
      put("share/a/~$Budget.xlsx")
    }

    remove("share/a/~$Budget.xlsx")
    wait(10s)
    expect watcher.stderr() == "a/Budget.xlsx: open in Excel\n"
    wait(4s)
    watcher.signal(:term)
    expect watcher.wait_for_exit(1s) == 0
    expect watcher.stderr() == "a/Budget.xlsx: open in Excel\na/Budget.xlsx: free\n"
  })
}

test "with no watches left in the kernel, it finds sessions by listing" {
  with_share(["Budget.xlsx"], () => {
    turn_off_reports()
    watcher = start_watcher("--rescan 5s")
    put("share/~$Budget.xlsx")
    wait(20s)
    expect watcher.stderr().count("relying on listings") == 2  // the share and the requests
    expect watcher.stderr().ends_with("Budget.xlsx: open in Excel\n")
  })
}

test "an open document that's moved to another folder unreported isn't free there" {
  with_unreported_share(["a/Budget.xlsx", "a/~$Budget.xlsx", "b/Other.xlsx"], () => {
    move("share/a/Budget.xlsx", "share/b/Final.xlsx")
    ask("Ann", "b/Final.xlsx")
    expect consistently(30s, () => notice("Your turn - Ann") == "")
    expect status() == "b/Final.xlsx: open in Excel\n  1. Ann"
  })
}

test "wherever an open document goes unreported, its turn comes after it's closed" {
  set_time_limit(120s)
  folders: List<Text> = ["", "a/", "a/deep/", "b/"]
  (from, to) = (folders[each(0..4)], "{folders[each(0..4)]}Final.xlsx")
  with_unreported_share(["{from}Budget.xlsx", "a/deep/Other.xlsx", "b/Other.xlsx"], () => {
    is_asked_first = each(true, false)
    if is_asked_first { ask("Ann", to) }
    put("share/{from}~$Budget.xlsx")
    wait(each(0s, 62s))  // by when a rescan has shown the session
    move("share/{from}Budget.xlsx", "share/{to}")
    if not is_asked_first { ask("Ann", to) }
    expect consistently(20s, () => notice("Your turn - Ann") == "")
    remove("share/{from}~$Budget.xlsx")
    expect becomes_true(15s, () => notice("Your turn - Ann").starts_with("{to} is free."))
  })
}

test "a share that goes away frees nothing, and is picked up when it's back" {
  with_share(["Budget.xlsx", "~$Budget.xlsx"], () => {
    watcher = start_watcher()
    move("share", "elsewhere")
    wait(30s)
    expect watcher.stderr().count("no such file") == 1 and not watcher.stderr().contains("free")
    move("elsewhere", "share")
    wait(2s)
    remove("share/~$Budget.xlsx")
    wait(until_quiet)
    expect watcher.stderr().ends_with("Budget.xlsx: free\n")
  })
}

test "a shortened name that fits two documents frees neither, however old it is" {
  with_share(["Report2027.docx", "Export2027.docx", "~$port2027.docx"], () => {
    _ = start_watcher("--stale 30s")
    ask("Ann", "Report2027.docx")
    ask("Bob", "Export2027.docx")
    wait(1m)
    expect notice_names() == ["Please check - Ann.txt", "Please check - Bob.txt"]
    expect notice("Please check - Ann").lines()[0]
      == "Whether Report2027.docx is free is uncertain, as ~$port2027.docx could belong to "
        + "Export2027.docx or Report2027.docx, and is likely left over from a crash."
    remove("share/~$port2027.docx")
    wait(13s)
    expect notice_names() == ["Your turn - Ann.txt", "Your turn - Bob.txt"]
  })
}

test "a doubt between documents in two folders says which they are, and where the companion is" {
  with_share(["a/Budget.xlsx", "a/~$Budget.xlsx"], () => {
    _ = start_watcher()
    ask("Ann", "a/Budget.xlsx")
    wait(2s)
    move("share/a", "share/old")
    make_folder("share/a")
    put("share/a/Budget.xlsx")
    wait(15s)
    expect notice("Please check - Ann").lines()[0]
      == "Whether a/Budget.xlsx is free is uncertain, as old/~$Budget.xlsx could belong to "
        + "a/Budget.xlsx or old/Budget.xlsx."
  })
}

test "after a crash the line is as it was, and whoever had the turn gets a whole one" {
  with_share(["Budget.xlsx"], () => {
    watcher = start_watcher("--turn 30s")
    for person in ["Zoe", "Max", "Ann"] { ask(person, "Budget.xlsx") }
    expect becomes_true(1m, () => notice("Your turn - Max") != "")
    ask("Max", "Budget.xlsx")  // Its ctime is now after Ann's.
    wait(20s)
    sync_share()
    crash(watcher)
    for person in ["Yan", "Bob"] {
      ask(person, "Budget.xlsx")
      wait(1s)
    }

    _ = start_watcher("--turn 30s")
    wait(38s)
    expect queue() == "1. Max has the turn  2. Ann  3. Yan  4. Bob"
    expect notice_names() == ["Turn passed - Zoe.txt", "Your turn - Max.txt"]
  })
}

test "a power cut just after someone has joined the line doesn't cost them their place" {
  with_budget_open(watcher => {
    sync_share()
    for person in ["Zoe", "Ann"] { ask(person, "Budget.xlsx") }
    expect becomes_true(5s, () => queue() == "1. Zoe  2. Ann")
    power_loss()
    _ = watcher.wait_for_exit(1s)
    _ = start_watcher()
    wait(20s)
    expect queue() == "1. Zoe  2. Ann"
  })
}

test "an open document that's renamed before or during a restart is still open" {
  with_budget_open(watcher => {
    ask("Ann", "Budget.xlsx")
    wait(2s)
    is_before = each(true, false)
    if is_before { move("share/Budget.xlsx", "share/Final.xlsx") }
    wait(each(2s, 15s))
    sync_share()
    crash(watcher)
    if not is_before { move("share/Budget.xlsx", "share/Final.xlsx") }
    _ = start_watcher()
    expect consistently(30s, () => notice_names().is_empty())
    expect status() == "Final.xlsx: open in Excel\n  1. Ann"
  })
}

// Ann waits for A.ods, which is open. Bob and Cy ask once it has become B.ods.
fn expect_only_the_new_name_to_be_uncertain() {
  for (person, document) in [("Bob", "B.ods"), ("Cy", "Old.ods")] { ask(person, document) }
  expect consistently(15s, () => notice("Your turn - Bob") == "")
  expect notice_names() == ["Please check - Bob.txt", "Your turn - Cy.txt"]
  expect notice("Please check - Bob").lines()[0]
    == "Whether B.ods is free is uncertain, as .~lock.A.ods# could belong to A.ods or B.ods."
  remove("share/.~lock.A.ods#")
  wait(15s)
  expect notice("Your turn - Bob").starts_with("B.ods is free.")
  expect notice("Please check - Ann").starts_with("A.ods can't be found.")
}

test "an open document that's saved and renamed unseen is uncertain under its new name" {
  with_share(["Old.ods", "A.ods", ".~lock.A.ods#"], () => {
    is_stopped = each(true, false)
    if not is_stopped { turn_off_reports() }
    watcher = start_watcher()
    ask("Ann", "A.ods")
    wait(15s)
    if is_stopped { kill(watcher) }
    replace_with_copy("share/A.ods")
    move("share/A.ods", "share/B.ods")
    if is_stopped { _ = start_watcher() }
    expect_only_the_new_name_to_be_uncertain()
  })
}

test "so it is if its folder is renamed too, or if a desk from an older watcher is used" {
  with_share(["d/Old.ods", "d/A.ods", "d/.~lock.A.ods#"], () => {
    watcher = start_watcher()
    kill(watcher)
    if each(true, false) {
      state = read_file("desk/state.json") else ""
      (older, newer) = state.cut_text(`,"seen_at"`)
      expect newer is not none
      put("desk/state.json", older + "}}")
    }

    replace_with_copy("share/d/A.ods")
    move("share/d/A.ods", "share/d/B.ods")
    if each(true, false) { move("share/d", "share/e") }
    _ = start_watcher()
    for (person, document) in [("Bob", "B.ods"), ("Cy", "Old.ods")] { ask(person, document) }
    wait(15s)
    expect notice_names() == ["Please check - Bob.txt", "Your turn - Cy.txt"]
  })
}

// Why the watcher doesn't see what happens.
type Blindness = killed | power_cut | no_reports

// What was known of the document before that.
type Acquaintance = awaited | open | awaited_and_open | listed

type Deed =
  | save
  | save_with_date(hours_off: i8)  // The editor's computer has the wrong time.
  | rename
  | rename_over_neighbor
  | change_neighbor
  | make_neighbor
  | move_in_old_neighbor

type Deeds = List<Deed> where it.size <= 5

// The documents in share/d. `touched` has those that may have been the one that's being edited.
data Folder { edited: Text, was_saved: Bool = false, touched: Set<Text> = Set() }

fn Folder.act(edit self, deed: Deed, new_name: Text) {
  path = "share/d/{@edited}"
  match deed {
    :save => replace_with_copy(path)
    :save_with_date(hours_off) => {
      replace_with_copy(path)
      date = system.FileTime.of(Clock.now() + 1h * hours_off)
      main_host().run_function(() => file_details.set_times(system.any_path(path), date, date))
    }
    :rename | :rename_over_neighbor => {
      @edited = if deed is :rename { new_name } else { "Near.ods" }
      move(path, "share/d/{@edited}")
      @touched.retain(name => "share/d/{name}" != path)
    }
    :change_neighbor => put("share/d/Busy.ods", new_name)
    :make_neighbor => put("share/d/{new_name}")
    :move_in_old_neighbor => move("archive/{new_name}", "share/d/{new_name}")
  }

  if deed is :save | :save_with_date(_) { @was_saved = true }
  if deed is :change_neighbor { @touched.add("Busy.ods") }
  if deed is :make_neighbor | :move_in_old_neighbor { @touched.add(new_name) }
}

test "whatever happens unseen, the edited document isn't free, and an untouched one is" (
  blindness: Blindness,
  known: Acquaintance,
  deeds: Deeds,
  restarts_again: Bool,
) {
  set_time_limit(120s)
  with_share(["d/A.ods", "d/Old.ods", "d/Near.ods", "d/Busy.ods", "d/Edited.ods"], () => {
    for at in 0..deeds.size { write_file("archive/{at}.ODS", "contents") }
    if blindness is :no_reports { turn_off_reports() }
    options = "--quiet 3s --rescan 5s"
    var watcher = start_watcher(options)
    is_open = known is :open | :awaited_and_open
    if is_open { put("share/d/.~lock.A.ods#") }
    if known is :awaited | :awaited_and_open { ask("Ann", "d/A.ods") }
    wait(2s)
    put("share/d/Edited.ods", "while the watcher could still see it")
    wait(8s)

    sync_share()
    if blindness is :power_cut { power_loss() }
    if blindness is not :no_reports { kill(watcher) }
    if not is_open { put("share/d/.~lock.A.ods#") }
    var folder = Folder { edited: "A.ods" }
    for at, deed in deeds { folder.act(deed, "{at}.ODS") }
    for path in ["d/Other.odt", "Elsewhere.ods"] { put("share/{path}") }
    if blindness is not :no_reports { watcher = start_watcher(options) }

    // A file that's unchanged can be traced, if the watcher knew which it was.
    is_lost = folder.edited != "A.ods"
      and (folder.was_saved or (known is :listed and blindness is not :no_reports))
    others = ["Old.ods", "Edited.ods", "Other.odt", "Elsewhere.ods"].map(name => copy name)
      + folder.touched.keys()
    remove("desk/requests/Ann.txt")
    for name in others + [folder.edited] { ask(name, name) }
    for _ in 0..if restarts_again { 2 } else { 1 } {
      expect consistently(12s, () => notice("Your turn - {folder.edited}") == "")
      for name in others {
        is_held_up = is_lost and folder.touched.has(name)
        expect (notice("Your turn - {name}") == "") == is_held_up
        expect notice("Please check - {name}").contains(".~lock.A.ods# could") == is_held_up
      }

      kill(watcher)
      watcher = start_watcher(options)
    }

    remove("share/d/.~lock.A.ods#")
    wait(8s)
    for name in others + [folder.edited] {
      expect notice("Your turn - {name}").contains("{name} is free.")
    }
  })
}

test "a restart remembers a crash, unless the companion has been written anew" {
  with_share(["B.xlsx", "~$B.xlsx"], () => {
    watcher = start_watcher("--turn 1m")
    ask("Ann", "B.xlsx")
    while_locked("share/B.xlsx", () => wait(15s))
    expect becomes_true(
      125s,
      () => notice("Your turn - Ann").starts_with("B.xlsx is probably free"),
    )
    wait(30s)
    kill(watcher)
    is_reopened = each(false, true)
    if is_reopened { put("share/~$B.xlsx", "contents") }
    _ = start_watcher("--turn 1m")
    if is_reopened {
      expect consistently(3m, () => status() == "B.xlsx: open in Excel\n  1. Ann")
    } else {
      expect becomes_true(12s, () => notice("Your turn - Ann") != "")
      expect consistently(
        59s,
        () => notice("Your turn - Ann").starts_with("B.xlsx is probably free"),
      )
    }
  })
}

// What happens to a crashed editor's files while the watcher is down.
table Meanwhile     | is_use: Bool {
  nothing           | false
  rename_document   | false
  rename_folder     | false
  change_neighbor   | false
  borrow_document   | false
  write_document    | true
  replace_document  | true
  respell_document  | true
  write_companion   | true
  replace_companion | true
  hold_document     | true
  hold_companion    | true
}

test "after any restart a leftover is still one, unless its files have been used" {
  set_time_limit(120s)
  meanwhile = each(Meanwhile.all)
  (was_recognized, stop) = each((true, "kill"), (true, "term"), (true, "power"), (false, "kill"))
  with_share(["d/B.xlsx", "d/~$B.xlsx"], () => {
    (document, companion, options) = ("share/d/B.xlsx", "share/d/~$B.xlsx", "--quiet 2s --crash 4s")
    watcher = start_command("watch share --desk desk {options}")
    while_locked(document, () => wait(5s))
    ask("Ann", "B.xlsx")
    wait(if was_recognized { 6s } else { 2s })
    expect status().contains("probably free") == was_recognized
    sync_share()
    if stop == "power" {
      power_loss()
    } else {
      watcher.signal(if stop == "kill" { :kill } else { :term })
    }

    _ = watcher.wait_for_exit(1s)

    match meanwhile {
      :nothing | :hold_document | :hold_companion => {}
      :rename_document => move(document, "share/d/C.xlsx")
      :rename_folder => move("share/d", "share/e")
      :change_neighbor => put("share/d/Other.xlsx")
      :borrow_document => move(document, "outside")
      :write_document => put(document, "saved")
      :replace_document => replace_with_copy(document)
      :respell_document => {
        put("share/d/b.xlsx", "saved")
        remove(document)
      }
      :write_companion => put(companion, "contents")
      :replace_companion => replace_with_copy(companion)
    }

    // It's started twice, and any hold only lasts for the first look.
    held = if meanwhile is :hold_document {
      document
    } else if meanwhile is :hold_companion {
      companion
    } else {
      "unrelated"
    }

    while_locked(held, () => kill(start_watcher(options)))
    _ = start_watcher(options)
    if meanwhile is :borrow_document { move("outside", document) }
    wait(8s)
    if was_recognized and not meanwhile.is_use {
      expect notice("Your turn - Ann").contains(".xlsx is probably free")
    } else {
      expect notice_names().is_empty() and status().ends_with(".xlsx: open in Excel\n  1. Ann")
    }
  })
}

test "look says who has each document, if the table says how to tell" {
  with_share(["Old.ods"], () => {
    write_file("share/.~lock.Old.ods#", ",eve,pc2,06.01.2027 09:00,x;")
    wait(48h)
    for name in ["Budget.xlsx", "Export2027.docx", "Report2027.docx", "Rota.ods"] {
      write_file("share/{name}", "")
    }

    write_file("share/~$Budget.xlsx", in_excel("Dee Smith"))
    write_file("share/~$port2027.docx", in_word("Zoë Łuk"))
    write_file("share/.~lock.Rota.ods#", `Roy\, Cy,cy,pc7,08.01.2027 09:00,x;`)
    doubt = "uncertain, as ~$port2027.docx could belong to Export2027.docx or Report2027.docx"
    report: List<(Text, Text)> = [
      ("Budget.xlsx: open in Excel", " by Dee Smith"),
      ("Export2027.docx: {doubt}", " (opened by Zoë Łuk)"),
      (
        "Old.ods: probably free, as .~lock.Old.ods# is likely left over from a crash",
        " (opened by eve)",
      ),
      ("Report2027.docx: {doubt}", " (opened by Zoë Łuk)"),
      ("Rota.ods: open in LibreOffice", " by Roy, Cy"),
    ]
    expect run_command("look share").stdout
      == report.map(((words, who)) => "{words}{who}\n").join("")

    built_in = run_command("habits").stdout
    write_file("own.csv", built_in.lines().map(row => row.cut_last(',').0).join("\n"))
    expect run_command("look share --habits own.csv").stdout
      == report.map(((words, _)) => "{words}\n").join("")

    write_file("own.csv", built_in.replace(",excel", ",exel"))
    expect run_command("look share --habits own.csv").exit_code == 2
  })
}

test "a companion with no name to be read is a session all the same" {
  documents = ["Cut.xlsx", "Empty.xlsx", "Feed.xlsx", "Link.xlsx", "Pipe.xlsx"]
  with_share(documents, () => {
    write_file("share/~$Cut.xlsx", in_excel("Dee Smith")[..65])
    write_file("share/~$Empty.xlsx", "")
    write_file("share/~$Feed.xlsx", in_excel("Dee\nSmith"))
    write_file("share/good", in_excel("Dee Smith"))
    main_host().run_function(() => {
      file_details.make_symlink("good", "share/~$Link.xlsx")
      file_details.make_pipe("share/~$Pipe.xlsx", 0o644)
    })

    report = documents.map(name => "{name}: open in Excel").join("\n")
    expect run_command("look share") == CommandResult { stdout: "{report}\n" }
    _ = start_watcher()
    expect consistently(15s, () => status() == report)
  })
}

test "a restart finds the names that a desk lacks, and drops those that the table doesn't give" {
  with_share(["Budget.xlsx"], () => {
    write_file("share/~$Budget.xlsx", in_excel("Dee Smith"))
    write_file("own.csv", "program,companion,documents\nExcel,~$\{name},xlsx\n")
    for has_names in [false, true, false] {
      watcher = start_watcher(if has_names { "" } else { "--habits own.csv" })
      expect status() == "Budget.xlsx: open in Excel{if has_names { " by Dee Smith" } else { "" }}"
      kill(watcher)
    }
  })
}

test "a desk from before there were names still opens" {
  with_share(["Budget.xlsx"], () => {
    write_file(budget_lock, in_excel("Dee Smith"))
    watcher = start_watcher()
    for person in ["Zoe", "Ann", "Zoe"] {
      ask(person, "Budget.xlsx")
      wait(2s)
    }

    kill(watcher)
    var state = read_file("desk/state.json") else ""
    for field in [`,"times_kept":0`, `,"opener":null`, `,"editor":"Dee Smith"`] {
      state = state.replace(field, "")
    }

    expect not ["times_kept", "opener", "editor"].any(field => state.contains(field))
    put("desk/state.json", state)
    _ = start_watcher()
    expect status() == "Budget.xlsx: open in Excel by Dee Smith\n  1. Zoe\n  2. Ann"
  })
}

test "everyone whose turn comes is told who last closed the document" {
  with_share(["Budget.xlsx"], () => {
    watcher = start_watcher("--turn 1m")
    put_and_wait(budget_lock, in_excel("Dee Smith"))
    for person in ["Ann", "Bob"] { ask_and_wait(person, "Budget.xlsx") }
    remove_and_wait(budget_lock)
    expect_turn("Ann", "Budget.xlsx", "free (last closed by Dee Smith)")
    wait(1m)
    expect_turn("Bob", "Budget.xlsx", "free (last closed by Dee Smith)")
    expect watcher.stderr().lines().has("Budget.xlsx: free")
  })
}

test "the next session replaces that name with its own, or with none" {
  with_share(["Budget.xlsx"], () => {
    _ = start_watcher()
    put_and_wait(budget_lock, in_excel("Dee Smith"))
    for person in ["Ann", "Bob"] { ask_and_wait(person, "Budget.xlsx") }
    remove_and_wait(budget_lock)
    is_named = each(true, false)
    put_and_wait(budget_lock, if is_named { in_excel("Ann Lee") } else { [] })
    remove_and_wait(budget_lock)
    expect_turn(
      "Bob",
      "Budget.xlsx",
      if is_named { "free (last closed by Ann Lee)" } else { "free" },
    )
  })
}

test "of two editors, the last to close the document is named" {
  with_share(["Budget.xlsx"], () => {
    _ = start_watcher()
    put_and_wait(budget_lock, in_excel("Dee Smith"))
    put_and_wait("share/.~lock.Budget.xlsx#", in_libreoffice("Cy Roy"))
    ask_and_wait("Ann", "Budget.xlsx")
    remove_and_wait("share/.~lock.Budget.xlsx#")
    expect status() == "Budget.xlsx: open in Excel by Dee Smith\n  1. Ann"
    remove_and_wait(budget_lock)
    expect_turn("Ann", "Budget.xlsx", "free (last closed by Dee Smith)")
  })
}

test "after a restart, only someone who has closed the document since is named" {
  with_share(["Budget.xlsx"], () => {
    watcher = start_watcher()
    put_and_wait(budget_lock, in_excel("Dee Smith"))
    closed = each("before", "meanwhile", "since")
    if closed == "before" { remove_and_wait(budget_lock) }
    kill(watcher)
    if closed == "meanwhile" { remove_and_wait(budget_lock) }
    _ = start_watcher()
    if closed == "since" { remove_and_wait(budget_lock) }
    ask_and_wait("Ann", "Budget.xlsx")
    words = if closed == "since" { "free (last closed by Dee Smith)" } else { "free" }
    expect_turn("Ann", "Budget.xlsx", words)
  })
}

test "the name is kept with nobody waiting, and follows a rename" {
  with_share(["Rota.ods"], () => {
    _ = start_watcher()
    put_and_wait(rota_lock, in_libreoffice("Dee Smith"))
    remove_and_wait(rota_lock)
    expect status() == "No document is open, and nobody is waiting."
    move("share/Rota.ods", "share/Rota2.ods")
    wait(each(14s, 0s))
    ask_and_wait("Ann", "Rota2.ods")
    expect_turn("Ann", "Rota2.ods", "free (last closed by Dee Smith)")
  })
}

test "the name is forgotten with a document that's deleted or left out" {
  with_share(["Budget.xlsx", ".recycle/Old.xlsx"], () => {
    _ = start_watcher()
    put_and_wait(budget_lock, in_excel("Dee Smith"))
    remove_and_wait(budget_lock)
    if each(true, false) {
      remove_and_wait("share/Budget.xlsx")
      put("share/Budget.xlsx")
    } else {
      move("share/Budget.xlsx", "share/.recycle/Budget.xlsx")
      wait(until_quiet)
      move("share/.recycle/Budget.xlsx", "share/Budget.xlsx")
    }

    ask_and_wait("Ann", "Budget.xlsx")
    expect_turn("Ann", "Budget.xlsx", "free")
  })
}

test "knowing who closed a document brings its turn no sooner and no later" {
  with_share(["Budget.xlsx", "Rota.ods"], () => {
    _ = start_watcher("--turn 5s")
    put_and_wait(budget_lock, in_excel("Dee Smith"))
    remove_and_wait(budget_lock)
    ask("Ann", "Budget.xlsx")
    ask("Bob", "Rota.ods")
    expect consistently(
      20s,
      () => (notice("Your turn - Ann") == "") == (notice("Your turn - Bob") == ""),
    )
    wait_and_expect_notices(["Turn passed - Ann", "Turn passed - Bob"])
  })
}

test "a hold that takes a turn drops the name, and a shorter one or a save doesn't" {
  with_share(["Budget.xlsx"], () => {
    _ = start_watcher("--turn 1m")
    put_and_wait(budget_lock, in_excel("Dee Smith"))
    for person in ["Ann", "Bob"] { ask_and_wait(person, "Budget.xlsx") }
    remove_and_wait(budget_lock)
    (hold, words) = each((14s, "free"), (5s, "free (last closed by Dee Smith)"))
    while_locked("share/Budget.xlsx", () => wait(hold))
    replace_with_copy("share/Budget.xlsx")
    wait(1m)
    expect_turn("Bob", "Budget.xlsx", words)
  })
}

test "a Word document is open, whichever of the two names has its accents split" {
  pairs = [
    ("a/Re\u{301}sume\u{301}.docx", "a/~$R\u{e9}sum\u{e9}.docx"),
    ("b/U\u{308}bersicht.docx", "b/~$ersicht.docx"),
    ("c/\u{dc}bersicht.docx", "c/~$bersicht.docx"),
  ]
  with_share(["a/Resume.docx"], () => {
    _ = start_watcher()
    for at, (document, companion) in pairs {
      make_folder("share/{document.cut('/').0}")
      put("share/{document}")
      put("share/{companion}", in_word("Dee Smith"))
      ask_and_wait("Asker {at}", document)
    }

    ask_and_wait("Ann", "Resume.docx")
    report = pairs.map(((document, _)) => "{document}: open in Word by Dee Smith\n")
    expect run_command("look share").stdout == report.join("")
    expect report.all(line => status().contains(line))
    expect notice_names() == ["Your turn - Ann.txt"]
  })
}

test "a companion that fits one name with its accent joined, and another, leaves both uncertain" {
  documents = ["Re\u{301}union mars.docx", "Reunion mars.docx"]
  with_share(documents, () => {
    _ = start_watcher()
    put_and_wait("share/~$union mars.docx", in_word("Dee Smith"))
    expect documents.all(document => status().contains("{document}: uncertain"))
  })
}

test "a deleted neighbor leaves the board, or isn't found if someone waits for it" {
  with_share(["mon.csv", "~$mon.csv"], () => {
    _ = start_watcher()
    remove("share/mon.csv")
    for number in 0..3 { put("share/tue-{number}.csv") }
    ask_and_wait("Ann", "tue-0.csv")
    for number in 0..2 { remove_and_wait("share/tue-{number}.csv") }
    expect status().lines() == [
      "mon.csv: open in Excel",
      "tue-0.csv: not found",
      "  1. Ann",
      "tue-2.csv: uncertain, as ~$mon.csv could belong to mon.csv or tue-2.csv",
    ]
  })
}

test "a document that was renamed while open still is when its folder comes out of a bin" {
  with_share(["F/B.xlsx", "#recycle/Old.xlsx"], () => {
    watcher = start_watcher()
    put_and_wait("share/F/~$B.xlsx", in_excel("Dee Smith"))
    ask_and_wait("Ann", "F/B.xlsx")
    move_and_wait("share/F/B.xlsx", "share/F/C.xlsx")
    move_and_wait("share/F", "share/#recycle/F")
    meanwhile = each("nothing", "restart", "closing")
    if meanwhile == "restart" {
      kill(watcher)
      _ = start_watcher()
      wait(until_quiet)
    }

    if meanwhile == "closing" { remove_and_wait("share/#recycle/F/~$B.xlsx") }
    move_and_wait("share/#recycle/F", "share/F")
    if meanwhile == "closing" { return expect_turn("Ann", "F/C.xlsx", "free") }
    expect status() == "F/C.xlsx: open in Excel by Dee Smith\n  1. Ann"
    wait_and_expect_notices([])
    remove_and_wait("share/F/~$B.xlsx")
    expect_turn("Ann", "F/C.xlsx", "free (last closed by Dee Smith)")
  })
}

// How a folder gets out of the watcher's sight for longer than the quiet time.
type Hiding = in_a_bin | file_by_file | at_a_restart | renamed_unreported

// What happens while it's there.
type Unseen = nothing | restart | rename | save | rewrite_companion | remake_companion

data Outing { hiding: Hiding, unseen: Unseen, has_new_name: Bool }
type Outings = List<Outing> where 1 <= it.size <= 3

test "however its folder goes out of sight and returns, a renamed document is open until it's closed" (
  outings: Outings,
  is_name_reused: Bool,
  is_rename_recent: Bool,
) {
  set_time_limit(120s)
  with_share(["F/B.xlsx", "F/~$B.xlsx", "F/Other.xlsx", "#recycle/Old.xlsx"], () => {
    if outings.any(outing => outing.hiding is :renamed_unreported) { turn_off_reports() }

    options = "--quiet 2s --rescan 10s"
    var watcher = start_watcher(options), folder = "share/F", name = "C.xlsx"
    ask("Ann", "B.xlsx")
    wait(2s)
    move("share/F/B.xlsx", "share/F/C.xlsx")
    if is_name_reused { put("share/F/B.xlsx") }
    wait(if is_rename_recent { 2s } else { 6s })

    // After a restart, a rename that hadn't settled is only traced if the file is unchanged.
    is_untraced = is_rename_recent
      and not is_name_reused
      and outings[0].hiding is :at_a_restart
      and outings[0].unseen is :save
    is_in_doubt = is_name_reused or is_untraced
    for at, outing in outings {
      is_renamed = outing.hiding is :renamed_unreported
      away = if is_renamed { "share/G{at}" } else { "share/#recycle/{at}" }
      back = if is_renamed or outing.has_new_name { "share/G{at}" } else { copy folder }
      if outing.hiding is :at_a_restart { kill(watcher) }
      move_folder(folder, away, by_file: outing.hiding is :file_by_file)
      if outing.hiding is :at_a_restart { watcher = start_watcher(options) }
      wait(6s)
      match outing.unseen {
        :nothing => {}
        :restart => {
          kill(watcher)
          watcher = start_watcher(options)
        }
        :rename => move("{away}/{replace(edit name, "{at}.xlsx")}", "{away}/{at}.xlsx")
        :save => replace_with_copy("{away}/{name}")
        // Nothing would show that a changed companion in another folder is the same session's.
        _ if outing.hiding is :file_by_file => {}
        :rewrite_companion => put("{away}/~$B.xlsx", "again")
        :remake_companion => replace_with_copy("{away}/~$B.xlsx")
      }

      if not is_renamed {
        move_folder(away, back, by_file: outing.hiding is :file_by_file)
      }

      folder = back
      wait(12s)
      ask("Bob", "{folder.trim_prefix("share/")}/{name}")
      wait(6s)
      expect not watcher.stderr().contains("'s turn")
      expect status().contains("/{name}: {if is_in_doubt { "uncertain" } else { "open" }}")
      was_other_moved = outings[..=at].any(each => each.hiding is :file_by_file)
      expect status().contains("Other.xlsx") == (is_untraced and was_other_moved)
    }

    remove("{folder}/~$B.xlsx")
    expect becomes_true(6s, () => status().contains("/{name}: free"))
  })
}

fn move_folder(from: Str, to: Str, by_file: Bool) {
  if not by_file { return move(from, to) }
  make_folder(to)
  for name in main_host().run_function(() => io.list_names(system.any_path(from))) {
    move("{from}/{name}", "{to}/{name}")
  }

  remove(from)
}

test "a leftover that's deleted after a save names nobody, unless it was rewritten" {
  with_share(["B.csv"], () => {
    write_file("share/~$B.csv", in_excel("Dee Smith"))
    wait(13h)
    _ = start_watcher()
    wait(until_quiet)
    expect status().starts_with("B.csv: probably free")
    put("share/B.csv", "saved")
    wait(until_quiet)
    is_rewritten = each(false, true)
    if is_rewritten { put_and_wait("share/~$B.csv", in_excel("Cy Roy")) }
    remove_and_wait("share/~$B.csv")
    ask_and_wait("Ann", "B.csv")
    expect_turn("Ann", "B.csv", if is_rewritten { "free (last closed by Cy Roy)" } else { "free" })
  })
}
