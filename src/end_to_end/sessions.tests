// Which sessions the watcher finds, and which documents it takes them for.
import file_details
import server/scenarios { CommandResult, consistently, main_host, run_command, wait, write_file }
import ../companions { in_excel, in_word }
import ../machine {
  ask, ask_and_wait, make_folder, move, notice, notice_names, put, put_and_wait, remove,
  start_watcher, status, turn_off_reports, until_quiet,
}
import ../main { with_share }

with scenarios

test "a session with saves is logged as opened once, and free once" {
  with_share(["a/Budget.xlsx"], () => {
    watcher = start_watcher()
    put("share/a/~$Budget.xlsx")
    for _ in 0..3 {
      wait(3s)
      remove("share/a/~$Budget.xlsx")
      put("share/a/1F2E.tmp", "saved")
      wait(8s)
      move("share/a/1F2E.tmp", "share/a/Budget.xlsx")
      put("share/a/~$Budget.xlsx")
    }

    remove("share/a/~$Budget.xlsx")
    wait(10s)
    expect watcher.stderr() == "a/Budget.xlsx: open in Excel\n"
    wait(4s)
    watcher.signal(:term)
    expect watcher.wait_for_exit(1s) == 0
    expect watcher.stderr() == "a/Budget.xlsx: open in Excel\na/Budget.xlsx: free\n"
  })
}

test "with no watches left in the kernel, sessions are found by listing" {
  with_share(["Budget.xlsx"], () => {
    turn_off_reports()
    watcher = start_watcher("--rescan 5s")
    put("share/~$Budget.xlsx")
    wait(20s)
    expect watcher.stderr().count("relying on listings") == 2  // the share and the requests
    expect watcher.stderr().ends_with("Budget.xlsx: open in Excel\n")
  })
}

test "a share that goes away frees nothing, and is picked up when it's back" {
  with_share(["Budget.xlsx", "~$Budget.xlsx"], () => {
    watcher = start_watcher()
    move("share", "elsewhere")
    wait(30s)
    expect watcher.stderr().count("no such file") == 1 and not watcher.stderr().contains("free")
    move("elsewhere", "share")
    wait(2s)
    remove("share/~$Budget.xlsx")
    wait(until_quiet)
    expect watcher.stderr().ends_with("Budget.xlsx: free\n")
  })
}

test "a companion with no name to be read is a session all the same" {
  documents = ["Cut.xlsx", "Empty.xlsx", "Feed.xlsx", "Link.xlsx", "Pipe.xlsx"]
  with_share(documents, () => {
    write_file("share/~$Cut.xlsx", in_excel("Dee Smith")[..65])
    write_file("share/~$Empty.xlsx", "")
    write_file("share/~$Feed.xlsx", in_excel("Dee\nSmith"))
    write_file("share/good", in_excel("Dee Smith"))
    main_host().run_function(() => {
      file_details.make_symlink("good", "share/~$Link.xlsx")
      file_details.make_pipe("share/~$Pipe.xlsx", 0o644)
    })

    report = documents.map(name => "{name}: open in Excel").join("\n")
    expect run_command("look share") == CommandResult { stdout: "{report}\n" }
    _ = start_watcher()
    expect consistently(15s, () => status() == report)
  })
}

test "a shortened name that fits two documents frees neither, however old it is" {
  with_share(["Report2027.docx", "Export2027.docx", "~$port2027.docx"], () => {
    _ = start_watcher("--stale 30s")
    ask("Ann", "Report2027.docx")
    ask("Bob", "Export2027.docx")
    wait(1m)
    expect notice_names() == ["Please check - Ann.txt", "Please check - Bob.txt"]
    expect notice("Please check - Ann").lines()[0]
      == "Whether Report2027.docx is free is uncertain, as ~$port2027.docx could belong to "
        + "Export2027.docx or Report2027.docx, and is likely left over from a crash."
    remove("share/~$port2027.docx")
    wait(13s)
    expect notice_names() == ["Your turn - Ann.txt", "Your turn - Bob.txt"]
  })
}

test "a doubt between documents in two folders says which they are, and where the companion is" {
  with_share(["a/Budget.xlsx", "a/~$Budget.xlsx"], () => {
    _ = start_watcher()
    ask("Ann", "a/Budget.xlsx")
    wait(2s)
    move("share/a", "share/old")
    make_folder("share/a")
    put("share/a/Budget.xlsx")
    wait(15s)
    expect notice("Please check - Ann").lines()[0]
      == "Whether a/Budget.xlsx is free is uncertain, as old/~$Budget.xlsx could belong to "
        + "a/Budget.xlsx or old/Budget.xlsx."
  })
}

test "a Word document is open, whichever of the two names has its accents split" {
  pairs = [
    ("a/Re\u{301}sume\u{301}.docx", "a/~$R\u{e9}sum\u{e9}.docx"),
    ("b/U\u{308}bersicht.docx", "b/~$ersicht.docx"),
    ("c/\u{dc}bersicht.docx", "c/~$bersicht.docx"),
  ]
  with_share(["a/Resume.docx"], () => {
    _ = start_watcher()
    for at, (document, companion) in pairs {
      make_folder("share/{document.cut('/').0}")
      put("share/{document}")
      put("share/{companion}", in_word("Dee Smith"))
      ask_and_wait("Asker {at}", document)
    }

    ask_and_wait("Ann", "Resume.docx")
    report = pairs.map(((document, _)) => "{document}: open in Word by Dee Smith\n")
    expect run_command("look share").stdout == report.join("")
    expect report.all(line => status().contains(line))
    expect notice_names() == ["Your turn - Ann.txt"]
  })
}

test "a companion that fits one name with its accent joined, and another, leaves both uncertain" {
  documents = ["Re\u{301}union mars.docx", "Reunion mars.docx"]
  with_share(documents, () => {
    _ = start_watcher()
    put_and_wait("share/~$union mars.docx", in_word("Dee Smith"))
    expect documents.all(document => status().contains("{document}: uncertain"))
  })
}
