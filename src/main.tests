// These tests run the real main on a simulated machine.
import file_details
import io
import system
import server/scenarios {
  CommandResult, HostProcess, main_host, run_command, start_command, wait, write_file,
}

with scenarios

fn with_share(paths: [Str], scene: fn()) {
  scenarios.run(main, autostart: false, () => {
    for path in paths { write_file("share/{path}", "contents") }
    scene()
  })
}

test "look says what's open, uncertain or left over" {
  with_share(["old/Rota.ods", "old/.~lock.Rota.ods#"], () => {
    wait(13h)
    for name in ["Budget.xlsx", "~$Budget.xlsx", "Idle.xlsx", "~$Gone.xlsx"] {
      write_file("share/{name}", "")
    }

    for name in ["Report2027.docx", "Export2027.docx", "~$port2027.docx"] {
      write_file("share/{name}", "")
    }

    doubt = "uncertain, as ~$port2027.docx could belong to Export2027.docx or Report2027.docx"
    expect run_command("look share").stdout.lines() == [
      "Budget.xlsx: open in Excel",
      "Export2027.docx: {doubt}",
      "Report2027.docx: {doubt}",
      "old/Rota.ods: probably free, as .~lock.Rota.ods# is likely left over from a crash",
      "~$Gone.xlsx: a companion that fits no document",
    ]
  })
}

test "a name can't add a line to the report" {
  with_share(["a\nb.xlsx", "~$a\nb.xlsx"], () => {
    expect run_command("look share").stdout.lines().size == 1
  })
}

test "look takes a table of one's own" {
  with_share(["May.book", "May.lck"], () => {
    write_file("own.csv", run_command("habits").stdout + "Ledger,\{stem}.lck,book\n")
    expect run_command("look share --habits own.csv")
      == CommandResult { stdout: "May.book: open in Ledger\n" }

    write_file("own.csv", "program,companion,documents\nLedger,lock,book\n")
    expect run_command("look share --habits own.csv") == CommandResult {
      exit_code: 2,
      stderr: "whenfree: --habits: the habit lock needs \{name}, \{stem} or \{short}\n",
    }
  })
}

test "look fails if it can't see the whole share" {
  with_share(["hr/Pay.xlsx"], () => {
    expect run_command("look elsewhere").exit_code == 1
    main_host().run_function(() => file_details.chmod("share/hr", 0))
    expect run_command("look share")
      == CommandResult { exit_code: 1, stderr: "whenfree: can't read ./hr: access is denied\n" }
  })
}

// These change the disk as another program would, so the watcher's kernel reports it.
fn put(path: Str, contents: Str = "") {
  main_host().run_function(() => { expect Fs.write(system.any_path(path), contents) == :done })
}

fn remove(path: Str) {
  main_host().run_function(() => io.remove(system.any_path(path)))
}

fn move(from: Str, to: Str) {
  main_host().run_function(() => io.rename(system.any_path(from), system.any_path(to)))
}

fn start_watcher(options: Str = "") -> HostProcess {
  watcher = start_command("watch share {options}")
  wait(2s)
  watcher
}

test "a session with saves is logged as opened once, and free once" {
  with_share(["a/Budget.xlsx"], () => {
    watcher = start_watcher()
    put("share/a/~$Budget.xlsx")
    for _ in 0..3 {
      wait(3s)
      remove("share/a/~$Budget.xlsx")
      put("share/a/1F2E.tmp", "saved")
      wait(8s)
      move("share/a/1F2E.tmp", "share/a/Budget.xlsx")
      put("share/a/~$Budget.xlsx")
    }

    remove("share/a/~$Budget.xlsx")
    wait(10s)
    expect watcher.stderr() == "a/Budget.xlsx: open in Excel\n"
    wait(4s)
    watcher.signal(:term)
    expect watcher.wait_for_exit(1s) == 0
    expect watcher.stderr() == "a/Budget.xlsx: open in Excel\na/Budget.xlsx: free\n"
  })
}

test "with no watches left in the kernel, it finds sessions by listing" {
  with_share(["Budget.xlsx"], () => {
    main_host().edit_disk((edit disk) => disk.max_watches = 0)
    watcher = start_watcher("--rescan 5s")
    put("share/~$Budget.xlsx")
    wait(20s)
    expect watcher.stderr().count("relying on listings") == 1
    expect watcher.stderr().ends_with("Budget.xlsx: open in Excel\n")
  })
}

test "a share that goes away frees nothing, and is picked up when it's back" {
  with_share(["Budget.xlsx", "~$Budget.xlsx"], () => {
    watcher = start_watcher()
    move("share", "elsewhere")
    wait(30s)
    expect watcher.stderr().count("no such file") == 1 and not watcher.stderr().contains("free")
    move("elsewhere", "share")
    wait(2s)
    remove("share/~$Budget.xlsx")
    wait(14s)
    expect watcher.stderr().ends_with("Budget.xlsx: free\n")
  })
}
