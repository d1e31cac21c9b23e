// The tests of `look` and `habits`. Those of `watch` are in end_to_end/, with a file for each
// subject.
import file_details
import server/scenarios { CommandResult, main_host, run_command, wait, write_file }
import ./companions { in_excel, in_word }

with scenarios

// Installs the real main on a simulated machine, whose share has these files.
pub fn with_share(paths: [Str], scene: fn()) {
  scenarios.run(main, autostart: false, () => {
    for path in paths { write_file("share/{path}", "contents") }
    scene()
  })
}

test "look says what's open, uncertain or left over" {
  with_share(["old/Rota.ods", "old/.~lock.Rota.ods#"], () => {
    wait(13h)
    for name in ["Budget.xlsx", "~$Budget.xlsx", "Idle.xlsx", "~$Gone.xlsx"] {
      write_file("share/{name}", "")
    }

    for name in ["Report2027.docx", "Export2027.docx", "~$port2027.docx"] {
      write_file("share/{name}", "")
    }

    doubt = "uncertain, as ~$port2027.docx could belong to Export2027.docx or Report2027.docx"
    expect run_command("look share").stdout.lines() == [
      "Budget.xlsx: open in Excel",
      "Export2027.docx: {doubt}",
      "Report2027.docx: {doubt}",
      "old/Rota.ods: probably free, as .~lock.Rota.ods# is likely left over from a crash",
      "~$Gone.xlsx: a companion that fits no document",
    ]
  })
}

test "a name can't add a line to the report" {
  with_share(["a\nb.xlsx", "~$a\nb.xlsx"], () => {
    expect run_command("look share").stdout.lines().size == 1
  })
}

test "look takes a table of one's own" {
  with_share(["May.book", "May.lck"], () => {
    write_file("own.csv", run_command("habits").stdout + "Ledger,\{stem}.lck,book\n")
    expect run_command("look share --habits own.csv")
      == CommandResult { stdout: "May.book: open in Ledger\n" }

    write_file("own.csv", "program,companion,documents\nLedger,lock,book\n")
    expect run_command("look share --habits own.csv") == CommandResult {
      exit_code: 2,
      stderr: "whenfree: --habits: the habit lock needs \{name}, \{stem} or \{short}\n",
    }
  })
}

test "look fails if it can't see the whole share" {
  with_share(["hr/Pay.xlsx"], () => {
    expect run_command("look elsewhere").exit_code == 1
    main_host().run_function(() => file_details.chmod("share/hr", 0))
    expect run_command("look share")
      == CommandResult { exit_code: 1, stderr: "whenfree: can't read ./hr: access is denied\n" }
  })
}

test "look says who has each document, if the table says how to tell" {
  with_share(["Old.ods"], () => {
    write_file("share/.~lock.Old.ods#", ",eve,pc2,06.01.2027 09:00,x;")
    wait(48h)
    for name in ["Budget.xlsx", "Export2027.docx", "Report2027.docx", "Rota.ods"] {
      write_file("share/{name}", "")
    }

    write_file("share/~$Budget.xlsx", in_excel("Dee Smith"))
    write_file("share/~$port2027.docx", in_word("Zoë Łuk"))
    write_file("share/.~lock.Rota.ods#", `Roy\, Cy,cy,pc7,08.01.2027 09:00,x;`)
    doubt = "uncertain, as ~$port2027.docx could belong to Export2027.docx or Report2027.docx"
    report: List<(Text, Text)> = [
      ("Budget.xlsx: open in Excel", " by Dee Smith"),
      ("Export2027.docx: {doubt}", " (opened by Zoë Łuk)"),
      (
        "Old.ods: probably free, as .~lock.Old.ods# is likely left over from a crash",
        " (opened by eve)",
      ),
      ("Report2027.docx: {doubt}", " (opened by Zoë Łuk)"),
      ("Rota.ods: open in LibreOffice", " by Roy, Cy"),
    ]
    expect run_command("look share").stdout
      == report.map(((words, who)) => "{words}{who}\n").join("")

    built_in = run_command("habits").stdout
    write_file("own.csv", built_in.lines().map(row => row.cut_last(',').0).join("\n"))
    expect run_command("look share --habits own.csv").stdout
      == report.map(((words, _)) => "{words}\n").join("")

    write_file("own.csv", built_in.replace(",excel", ",exel"))
    expect run_command("look share --habits own.csv").exit_code == 2
  })
}

test "look goes by the stale time that it's given, which can't be nothing" {
  with_share(["B.xlsx"], () => {
    write_file("share/~$B.xlsx", in_excel("Dee Smith"))
    wait(2h)
    expect run_command("look share").stdout == "B.xlsx: open in Excel by Dee Smith\n"
    expect run_command("look share --stale 1h").stdout
      == "B.xlsx: probably free, as ~$B.xlsx is likely left over from a crash (opened by Dee Smith)\n"
    expect run_command("look share --stale 0s").exit_code == 2
  })
}
