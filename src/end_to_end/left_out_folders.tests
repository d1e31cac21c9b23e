// Bins, hidden folders and skipped ones, whose names mustn't reach the desk.
import file_details
import io
import system
import server/scenarios {
  CommandResult, becomes_true, consistently, main_host, read_file, run_command, wait, write_file,
}
import ../companions { in_excel }
import ../line { Outcome }
import ../machine {
  ask, kill, move, notice, notice_names, put, queue, remove, replace_with_copy, start_watcher,
  status, wait_and_expect_notices,
}
import ../main { with_share }
import ./scenes { with_turn, write_desk_with_place }

with scenarios

const private_share: [Str] = [
  "HR/Dismissal.docx", "HR/~$smissal.docx", "HR2/Rota.xlsx", "HR2/~$Rota.xlsx",
]

// Returns every word that colleagues can read at the desk, but for their own requests.
fn desk_contents() -> Text {
  notices = notice_names().map(name => notice(name.trim_suffix(".txt")))
  status() + notices.join("") + (read_file("desk/state.json") else "")
}

test "copies in bins don't count, and a line waits for its document to come out of one" {
  with_share(["Finance/~$Budget.xlsx", ".recycle/Finance/Other.xlsx"], () => {
    for folder in ["", "#recycle/", ".snapshots/1/"] {
      write_file("share/{folder}Finance/Budget.xlsx", "contents")
    }

    _ = start_watcher()
    for person in ["Ann", "Bob"] { ask(person, "Budget.xlsx") }
    wait(15s)
    expect status() == "Finance/Budget.xlsx: open in Excel\n  1. Ann\n  2. Bob"
    remove("share/Finance/~$Budget.xlsx")
    move("share/Finance/Budget.xlsx", "share/.recycle/Finance/Budget.xlsx")
    wait(15s)
    for person in ["Ann", "Bob"] {
      expect notice("Please check - {person}").starts_with("Finance/Budget.xlsx can't be found.")
    }

    move("share/.recycle/Finance/Budget.xlsx", "share/Finance/Budget.xlsx")
    wait(15s)
    expect notice_names() == ["Your turn - Ann.txt"]
    expect status() == "Finance/Budget.xlsx: free\n  1. Ann has the turn\n  2. Bob"
  })
}

test "look leaves out a skipped folder" {
  with_share(private_share, () => {
    expect run_command("look share --skip {each("hr", "HR/", "./Hr")}")
      == CommandResult { stdout: "HR2/Rota.xlsx: open in Excel\n" }
    expect run_command("look share --skip hr --skip hr2") == CommandResult {}
  })
}

test "a folder to skip has to be there" {
  with_share(private_share, () => {
    write_file("share/a/Deep/Plan.xlsx", "")
    main_host().run_function(() => file_details.make_symlink("HR", "share/Link"))
    wrong = each("HRR", "Deep", "share/HR", "HR/Dismissal.docx", "Link", "..", ".")
    expect run_command("{each("look share", "watch share --desk desk")} --skip hr --skip {wrong}")
      == CommandResult {
        exit_code: 2,
        stderr: "whenfree: --skip: there's no folder {wrong} below the share's top\n",
      }
  })
}

test "a request for a document in a skipped folder is answered as if there were none" {
  with_share(private_share, () => {
    _ = start_watcher("--skip HR")
    ask("Ann", "Dismissal.docx")
    wait(15s)
    expect notice("Please check - Ann").starts_with("Dismissal.docx can't be found.")
    expect status() == "Dismissal.docx: not found\n  1. Ann\nHR2/Rota.xlsx: open in Excel"
  })
}

test "a desk from before a folder was left out forgets its names, and keeps its places" {
  with_share(["HR/Open.ods", "HR/~$Open.ods", "HR/Plan.ods", "HR/Pay.ods", "a/Plan.ods"], () => {
    for name in ["Rota.ods", "~$Rota.ods"] { write_file("share/a/{name}", "contents") }
    watcher = start_watcher("--turn 1s")
    for (person, document) in [("Zoe", "Rota.ods"), ("Ann", "a/Rota.ods"), ("Bob", "open.ods")] {
      ask(person, document)
    }

    for (person, document) in [("Cy", "Plan.ods"), ("Dee", "Pay.ods")] { ask(person, document) }
    wait(2s)
    move("share/a/Rota.ods", "share/HR/Rota.ods")
    wait(30s)
    expect notice_names() == ["Please check - Cy.txt", "Turn passed - Dee.txt"]
    kill(watcher)

    second = start_watcher("--skip hr")
    expect consistently(15s, () => not (desk_contents() + second.stderr()).contains("HR"))
    expect notice("Please check - Bob").starts_with("open.ods can't be found.")
    expect notice("Your turn - Cy").starts_with("a/Plan.ods is free.")
    expect notice("Turn passed - Dee") != ""
    move("share/HR/Rota.ods", "share/a/Rota.ods")
    wait(2s)
    expect status().contains("a/Rota.ods: open in Excel\n  1. Zoe\n  2. Ann")
  })
}

test "a line that an older watcher followed into a bin forgets that name, and keeps its places" {
  with_share([".recycle/a/Plan.ods", "a/Other.ods"], () => {
    is_refused = each(true, false)
    why = "it doesn't say which document it's for: #1 or 2/Plan.ods or .recycle/a/Plan.ods"
    outcome: Outcome? = if is_refused { :refused(why) } else { none }
    write_desk_with_place(
      "Plan.ods",
      if is_refused { "Plan.ods" } else { ".recycle/a/Plan.ods" },
      outcome,
    )
    _ = start_watcher()
    expect consistently(15s, () => not desk_contents().contains(".recycle"))
    move("share/.recycle/a/Plan.ods", "share/a/Plan.ods")
    expect becomes_true(15s, () => notice("Your turn - Bob").starts_with("a/Plan.ods is free."))
  })
}

test "who opened a document is forgotten once its folder is left out" {
  with_turn(["HR/Pay.xlsx"], ["Ann"], watcher => {
    put("share/HR/~$Pay.xlsx", in_excel("Dee Smith"))
    wait_and_expect_notices(["Place kept - Ann"])
    kill(watcher)
    _ = start_watcher("--skip HR")
    expect not desk_contents().contains("Dee") and queue() == "1. Ann"
  })
}

test "a document isn't followed when the folder above it takes a skipped one's path" {
  with_share(["a/HR/Report2027.docx", "a/HR/Export2027.docx", "a/HR/~$port2027.docx"], () => {
    _ = start_watcher("--skip a/HR")
    move("share/a", "share/b")
    ask("Ann", "Report2027.docx")
    wait(5s)
    move("share/b", "share/a")
    expect consistently(20s, () => not desk_contents().contains("a/HR"))
    expect status() == "b/HR/Report2027.docx: not found\n  1. Ann"
  })
}

table Aside | path: Str {
  hidden    | ".Trash-1000"
  deep      | "Finance/.snapshots"
  recycle   | "#Recycle"
  snapshot  | "Finance/#snapshot"
  qnap      | "@RECYCLE"
  windows   | "$Recycle.Bin"
  skipped   | "HR"
  nested    | "Finance/Pay"
}

// Each move is made there or back, whichever can be.
type Errand =
  | move_document
  | move_under_secret_name
  | move_companion
  | move_folder
  | rename_secret
  | save_secret
  | ask_for_namesake
  | restart

type Errands = List<Errand> where it.size <= 6

fn move_either_way(one: Str, other: Str) {
  (has_one, has_other) = main_host()
    .run_function(() => (io.exists(system.any_path(one)), io.exists(system.any_path(other))))
  if has_one and not has_other { move(one, other) }
  if has_other and not has_one { move(other, one) }
}

// Returns all that the watcher shows after each errand, with the folder `aside` kept at `place`.
fn shown_with_folder_at(place: Str, aside: Aside, errands: [Errand]) -> List<Text> {
  var shown = List<Text>()
  with_share(["Finance/Budget.xlsx", "Finance/~$Budget.xlsx", "Team/Rota.ods"], () => {
    for name in ["a/Secret.xlsx", "a/~$Secret.xlsx", "a/Budget.xlsx", "a/~$Secret stray.xlsx"] {
      write_file("{place}/{name}", "contents")
    }

    for folder in ["hR", "Finance/pay"] { write_file("share/{folder}/Secret.ods", "contents") }
    options = "--quiet 2s --skip hr --skip FINANCE/PAY"
    var watcher = start_watcher(options)
    for (person, document) in [("Ann", "Budget.xlsx"), ("Bob", "Rota.ods")] {
      ask(person, document)
    }

    wait(6s)
    for errand in errands {
      match errand {
        :move_document => move_either_way("share/Team/Rota.ods", "{place}/Rota.ods")
        :move_under_secret_name =>
          move_either_way("share/Finance/Budget.xlsx", "{place}/Secret budget.xlsx")
        :move_companion => move_either_way("share/Finance/~$Budget.xlsx", "{place}/~$Budget.xlsx")
        :move_folder => if read_file("{place}/Rota.ods") is none {
          move_either_way("share/Team", "{place}/Secret team")
        }
        :rename_secret => move_either_way("{place}/a/Secret.xlsx", "{place}/Secret.xlsx")
        :save_secret => replace_with_copy("{place}/a/Budget.xlsx")
        :ask_for_namesake => ask("Dee", "{aside.path}/a/Budget.xlsx")
        :restart => {
          kill(watcher)
          watcher = start_watcher(options)
        }
      }

      ask("Eve", "SECRET.XLSX")
      wait(7s)
      expect not (watcher.stderr() + (read_file("desk/state.json") else "")).contains("Secret")
      shown.push(status())
      for name in notice_names() {
        shown.push("{name}: {notice(name.trim_suffix(".txt")).cut('\n').0}")
      }
    }
  })

  shown
}

test "the desk shows the same as if a left-out folder were outside the share" (
  aside: Aside,
  first: Errand,
  errands: Errands,
) {
  set_time_limit(120s)
  expect shown_with_folder_at("share/{aside.path}", aside, [first] + errands)
    == shown_with_folder_at("outside", aside, [first] + errands)
}
