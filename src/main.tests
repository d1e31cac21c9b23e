// These tests run the real main on a simulated machine.
import file_details
import server/scenarios { CommandResult, consistently, main_host, run_command, wait, write_file }
import ./companions { in_excel, in_libreoffice, in_word }
import ./machine {
  ask, ask_and_wait, kill, make_folder, move, notice, notice_names, put, put_and_wait, remove,
  remove_and_wait, replace_with_copy, start_watcher, status, turn_off_reports, until_quiet,
  wait_and_expect_notices, while_locked,
}
import ./end_to_end/scenes { budget_lock, expect_turn, rota_lock }

with scenarios

// Installs the real main on a simulated machine, whose share has these files.
pub fn with_share(paths: [Str], scene: fn()) {
  scenarios.run(main, autostart: false, () => {
    for path in paths { write_file("share/{path}", "contents") }
    scene()
  })
}

test "look says what's open, uncertain or left over" {
  with_share(["old/Rota.ods", "old/.~lock.Rota.ods#"], () => {
    wait(13h)
    for name in ["Budget.xlsx", "~$Budget.xlsx", "Idle.xlsx", "~$Gone.xlsx"] {
      write_file("share/{name}", "")
    }

    for name in ["Report2027.docx", "Export2027.docx", "~$port2027.docx"] {
      write_file("share/{name}", "")
    }

    doubt = "uncertain, as ~$port2027.docx could belong to Export2027.docx or Report2027.docx"
    expect run_command("look share").stdout.lines() == [
      "Budget.xlsx: open in Excel",
      "Export2027.docx: {doubt}",
      "Report2027.docx: {doubt}",
      "old/Rota.ods: probably free, as .~lock.Rota.ods# is likely left over from a crash",
      "~$Gone.xlsx: a companion that fits no document",
    ]
  })
}

test "a name can't add a line to the report" {
  with_share(["a\nb.xlsx", "~$a\nb.xlsx"], () => {
    expect run_command("look share").stdout.lines().size == 1
  })
}

test "look takes a table of one's own" {
  with_share(["May.book", "May.lck"], () => {
    write_file("own.csv", run_command("habits").stdout + "Ledger,\{stem}.lck,book\n")
    expect run_command("look share --habits own.csv")
      == CommandResult { stdout: "May.book: open in Ledger\n" }

    write_file("own.csv", "program,companion,documents\nLedger,lock,book\n")
    expect run_command("look share --habits own.csv") == CommandResult {
      exit_code: 2,
      stderr: "whenfree: --habits: the habit lock needs \{name}, \{stem} or \{short}\n",
    }
  })
}

test "look fails if it can't see the whole share" {
  with_share(["hr/Pay.xlsx"], () => {
    expect run_command("look elsewhere").exit_code == 1
    main_host().run_function(() => file_details.chmod("share/hr", 0))
    expect run_command("look share")
      == CommandResult { exit_code: 1, stderr: "whenfree: can't read ./hr: access is denied\n" }
  })
}

test "a session with saves is logged as opened once, and free once" {
  with_share(["a/Budget.xlsx"], () => {
    watcher = start_watcher()
    put("share/a/~$Budget.xlsx")
    for _ in 0..3 {
      wait(3s)
      remove("share/a/~$Budget.xlsx")
      put("share/a/1F2E.tmp", "saved")
      wait(8s)
      move("share/a/1F2E.tmp", "share/a/Budget.xlsx")
      put("share/a/~$Budget.xlsx")
    }

    remove("share/a/~$Budget.xlsx")
    wait(10s)
    expect watcher.stderr() == "a/Budget.xlsx: open in Excel\n"
    wait(4s)
    watcher.signal(:term)
    expect watcher.wait_for_exit(1s) == 0
    expect watcher.stderr() == "a/Budget.xlsx: open in Excel\na/Budget.xlsx: free\n"
  })
}

test "with no watches left in the kernel, it finds sessions by listing" {
  with_share(["Budget.xlsx"], () => {
    turn_off_reports()
    watcher = start_watcher("--rescan 5s")
    put("share/~$Budget.xlsx")
    wait(20s)
    expect watcher.stderr().count("relying on listings") == 2  // the share and the requests
    expect watcher.stderr().ends_with("Budget.xlsx: open in Excel\n")
  })
}

test "a share that goes away frees nothing, and is picked up when it's back" {
  with_share(["Budget.xlsx", "~$Budget.xlsx"], () => {
    watcher = start_watcher()
    move("share", "elsewhere")
    wait(30s)
    expect watcher.stderr().count("no such file") == 1 and not watcher.stderr().contains("free")
    move("elsewhere", "share")
    wait(2s)
    remove("share/~$Budget.xlsx")
    wait(until_quiet)
    expect watcher.stderr().ends_with("Budget.xlsx: free\n")
  })
}

test "a shortened name that fits two documents frees neither, however old it is" {
  with_share(["Report2027.docx", "Export2027.docx", "~$port2027.docx"], () => {
    _ = start_watcher("--stale 30s")
    ask("Ann", "Report2027.docx")
    ask("Bob", "Export2027.docx")
    wait(1m)
    expect notice_names() == ["Please check - Ann.txt", "Please check - Bob.txt"]
    expect notice("Please check - Ann").lines()[0]
      == "Whether Report2027.docx is free is uncertain, as ~$port2027.docx could belong to "
        + "Export2027.docx or Report2027.docx, and is likely left over from a crash."
    remove("share/~$port2027.docx")
    wait(13s)
    expect notice_names() == ["Your turn - Ann.txt", "Your turn - Bob.txt"]
  })
}

test "a doubt between documents in two folders says which they are, and where the companion is" {
  with_share(["a/Budget.xlsx", "a/~$Budget.xlsx"], () => {
    _ = start_watcher()
    ask("Ann", "a/Budget.xlsx")
    wait(2s)
    move("share/a", "share/old")
    make_folder("share/a")
    put("share/a/Budget.xlsx")
    wait(15s)
    expect notice("Please check - Ann").lines()[0]
      == "Whether a/Budget.xlsx is free is uncertain, as old/~$Budget.xlsx could belong to "
        + "a/Budget.xlsx or old/Budget.xlsx."
  })
}

test "look says who has each document, if the table says how to tell" {
  with_share(["Old.ods"], () => {
    write_file("share/.~lock.Old.ods#", ",eve,pc2,06.01.2027 09:00,x;")
    wait(48h)
    for name in ["Budget.xlsx", "Export2027.docx", "Report2027.docx", "Rota.ods"] {
      write_file("share/{name}", "")
    }

    write_file("share/~$Budget.xlsx", in_excel("Dee Smith"))
    write_file("share/~$port2027.docx", in_word("Zoë Łuk"))
    write_file("share/.~lock.Rota.ods#", `Roy\, Cy,cy,pc7,08.01.2027 09:00,x;`)
    doubt = "uncertain, as ~$port2027.docx could belong to Export2027.docx or Report2027.docx"
    report: List<(Text, Text)> = [
      ("Budget.xlsx: open in Excel", " by Dee Smith"),
      ("Export2027.docx: {doubt}", " (opened by Zoë Łuk)"),
      (
        "Old.ods: probably free, as .~lock.Old.ods# is likely left over from a crash",
        " (opened by eve)",
      ),
      ("Report2027.docx: {doubt}", " (opened by Zoë Łuk)"),
      ("Rota.ods: open in LibreOffice", " by Roy, Cy"),
    ]
    expect run_command("look share").stdout
      == report.map(((words, who)) => "{words}{who}\n").join("")

    built_in = run_command("habits").stdout
    write_file("own.csv", built_in.lines().map(row => row.cut_last(',').0).join("\n"))
    expect run_command("look share --habits own.csv").stdout
      == report.map(((words, _)) => "{words}\n").join("")

    write_file("own.csv", built_in.replace(",excel", ",exel"))
    expect run_command("look share --habits own.csv").exit_code == 2
  })
}

test "a companion with no name to be read is a session all the same" {
  documents = ["Cut.xlsx", "Empty.xlsx", "Feed.xlsx", "Link.xlsx", "Pipe.xlsx"]
  with_share(documents, () => {
    write_file("share/~$Cut.xlsx", in_excel("Dee Smith")[..65])
    write_file("share/~$Empty.xlsx", "")
    write_file("share/~$Feed.xlsx", in_excel("Dee\nSmith"))
    write_file("share/good", in_excel("Dee Smith"))
    main_host().run_function(() => {
      file_details.make_symlink("good", "share/~$Link.xlsx")
      file_details.make_pipe("share/~$Pipe.xlsx", 0o644)
    })

    report = documents.map(name => "{name}: open in Excel").join("\n")
    expect run_command("look share") == CommandResult { stdout: "{report}\n" }
    _ = start_watcher()
    expect consistently(15s, () => status() == report)
  })
}

test "everyone whose turn comes is told who last closed the document" {
  with_share(["Budget.xlsx"], () => {
    watcher = start_watcher("--turn 1m")
    put_and_wait(budget_lock, in_excel("Dee Smith"))
    for person in ["Ann", "Bob"] { ask_and_wait(person, "Budget.xlsx") }
    remove_and_wait(budget_lock)
    expect_turn("Ann", "Budget.xlsx", "free (last closed by Dee Smith)")
    wait(1m)
    expect_turn("Bob", "Budget.xlsx", "free (last closed by Dee Smith)")
    expect watcher.stderr().lines().has("Budget.xlsx: free")
  })
}

test "the next session replaces that name with its own, or with none" {
  with_share(["Budget.xlsx"], () => {
    _ = start_watcher()
    put_and_wait(budget_lock, in_excel("Dee Smith"))
    for person in ["Ann", "Bob"] { ask_and_wait(person, "Budget.xlsx") }
    remove_and_wait(budget_lock)
    is_named = each(true, false)
    put_and_wait(budget_lock, if is_named { in_excel("Ann Lee") } else { [] })
    remove_and_wait(budget_lock)
    expect_turn(
      "Bob",
      "Budget.xlsx",
      if is_named { "free (last closed by Ann Lee)" } else { "free" },
    )
  })
}

test "of two editors, the last to close the document is named" {
  with_share(["Budget.xlsx"], () => {
    _ = start_watcher()
    put_and_wait(budget_lock, in_excel("Dee Smith"))
    put_and_wait("share/.~lock.Budget.xlsx#", in_libreoffice("Cy Roy"))
    ask_and_wait("Ann", "Budget.xlsx")
    remove_and_wait("share/.~lock.Budget.xlsx#")
    expect status() == "Budget.xlsx: open in Excel by Dee Smith\n  1. Ann"
    remove_and_wait(budget_lock)
    expect_turn("Ann", "Budget.xlsx", "free (last closed by Dee Smith)")
  })
}

test "after a restart, only someone who has closed the document since is named" {
  with_share(["Budget.xlsx"], () => {
    watcher = start_watcher()
    put_and_wait(budget_lock, in_excel("Dee Smith"))
    closed = each("before", "meanwhile", "since")
    if closed == "before" { remove_and_wait(budget_lock) }
    kill(watcher)
    if closed == "meanwhile" { remove_and_wait(budget_lock) }
    _ = start_watcher()
    if closed == "since" { remove_and_wait(budget_lock) }
    ask_and_wait("Ann", "Budget.xlsx")
    words = if closed == "since" { "free (last closed by Dee Smith)" } else { "free" }
    expect_turn("Ann", "Budget.xlsx", words)
  })
}

test "the name is kept with nobody waiting, and follows a rename" {
  with_share(["Rota.ods"], () => {
    _ = start_watcher()
    put_and_wait(rota_lock, in_libreoffice("Dee Smith"))
    remove_and_wait(rota_lock)
    expect status() == "No document is open, and nobody is waiting."
    move("share/Rota.ods", "share/Rota2.ods")
    wait(each(14s, 0s))
    ask_and_wait("Ann", "Rota2.ods")
    expect_turn("Ann", "Rota2.ods", "free (last closed by Dee Smith)")
  })
}

test "the name is forgotten with a document that's deleted or left out" {
  with_share(["Budget.xlsx", ".recycle/Old.xlsx"], () => {
    _ = start_watcher()
    put_and_wait(budget_lock, in_excel("Dee Smith"))
    remove_and_wait(budget_lock)
    if each(true, false) {
      remove_and_wait("share/Budget.xlsx")
      put("share/Budget.xlsx")
    } else {
      move("share/Budget.xlsx", "share/.recycle/Budget.xlsx")
      wait(until_quiet)
      move("share/.recycle/Budget.xlsx", "share/Budget.xlsx")
    }

    ask_and_wait("Ann", "Budget.xlsx")
    expect_turn("Ann", "Budget.xlsx", "free")
  })
}

test "knowing who closed a document brings its turn no sooner and no later" {
  with_share(["Budget.xlsx", "Rota.ods"], () => {
    _ = start_watcher("--turn 5s")
    put_and_wait(budget_lock, in_excel("Dee Smith"))
    remove_and_wait(budget_lock)
    ask("Ann", "Budget.xlsx")
    ask("Bob", "Rota.ods")
    expect consistently(
      20s,
      () => (notice("Your turn - Ann") == "") == (notice("Your turn - Bob") == ""),
    )
    wait_and_expect_notices(["Turn passed - Ann", "Turn passed - Bob"])
  })
}

test "a hold that takes a turn drops the name, and a shorter one or a save doesn't" {
  with_share(["Budget.xlsx"], () => {
    _ = start_watcher("--turn 1m")
    put_and_wait(budget_lock, in_excel("Dee Smith"))
    for person in ["Ann", "Bob"] { ask_and_wait(person, "Budget.xlsx") }
    remove_and_wait(budget_lock)
    (hold, words) = each((14s, "free"), (5s, "free (last closed by Dee Smith)"))
    while_locked("share/Budget.xlsx", () => wait(hold))
    replace_with_copy("share/Budget.xlsx")
    wait(1m)
    expect_turn("Bob", "Budget.xlsx", words)
  })
}

test "a Word document is open, whichever of the two names has its accents split" {
  pairs = [
    ("a/Re\u{301}sume\u{301}.docx", "a/~$R\u{e9}sum\u{e9}.docx"),
    ("b/U\u{308}bersicht.docx", "b/~$ersicht.docx"),
    ("c/\u{dc}bersicht.docx", "c/~$bersicht.docx"),
  ]
  with_share(["a/Resume.docx"], () => {
    _ = start_watcher()
    for at, (document, companion) in pairs {
      make_folder("share/{document.cut('/').0}")
      put("share/{document}")
      put("share/{companion}", in_word("Dee Smith"))
      ask_and_wait("Asker {at}", document)
    }

    ask_and_wait("Ann", "Resume.docx")
    report = pairs.map(((document, _)) => "{document}: open in Word by Dee Smith\n")
    expect run_command("look share").stdout == report.join("")
    expect report.all(line => status().contains(line))
    expect notice_names() == ["Your turn - Ann.txt"]
  })
}

test "a companion that fits one name with its accent joined, and another, leaves both uncertain" {
  documents = ["Re\u{301}union mars.docx", "Reunion mars.docx"]
  with_share(documents, () => {
    _ = start_watcher()
    put_and_wait("share/~$union mars.docx", in_word("Dee Smith"))
    expect documents.all(document => status().contains("{document}: uncertain"))
  })
}

test "a leftover that's deleted after a save names nobody, unless it was rewritten" {
  with_share(["B.csv"], () => {
    write_file("share/~$B.csv", in_excel("Dee Smith"))
    wait(13h)
    _ = start_watcher()
    wait(until_quiet)
    expect status().starts_with("B.csv: probably free")
    put("share/B.csv", "saved")
    wait(until_quiet)
    is_rewritten = each(false, true)
    if is_rewritten { put_and_wait("share/~$B.csv", in_excel("Cy Roy")) }
    remove_and_wait("share/~$B.csv")
    ask_and_wait("Ann", "B.csv")
    expect_turn("Ann", "B.csv", if is_rewritten { "free (last closed by Cy Roy)" } else { "free" })
  })
}
