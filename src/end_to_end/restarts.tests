// What the watcher still knows after it has been stopped or killed, or the power has failed.
import file_details
import io
import system
import server/scenarios {
  becomes_true, consistently, main_host, power_loss, read_file, start_command, wait, write_file,
}
import ../companions { in_excel }
import ../machine {
  ask, crash, kill, move, notice, notice_names, put, queue, remove, replace_with_copy,
  start_watcher, status, sync_share, until_quiet, wait_and_expect_notices, while_locked,
}
import ../main { with_share }
import ./scenes { budget_lock, with_budget_open }

with scenarios

test "after a crash the line is as it was, and whoever had the turn gets a whole one" {
  with_share(["Budget.xlsx"], () => {
    watcher = start_watcher("--turn 30s")
    for person in ["Zoe", "Max", "Ann"] { ask(person, "Budget.xlsx") }
    expect becomes_true(1m, () => notice("Your turn - Max") != "")
    ask("Max", "Budget.xlsx")  // Its ctime is now after Ann's.
    wait(20s)
    sync_share()
    crash(watcher)
    for person in ["Yan", "Bob"] {
      ask(person, "Budget.xlsx")
      wait(1s)
    }

    _ = start_watcher("--turn 30s")
    wait(38s)
    expect queue() == "1. Max has the turn  2. Ann  3. Yan  4. Bob"
    expect notice_names() == ["Turn passed - Zoe.txt", "Your turn - Max.txt"]
  })
}

test "a power cut just after someone has joined the line doesn't cost them their place" {
  with_budget_open(watcher => {
    sync_share()
    for person in ["Zoe", "Ann"] { ask(person, "Budget.xlsx") }
    expect becomes_true(5s, () => queue() == "1. Zoe  2. Ann")
    power_loss()
    _ = watcher.wait_for_exit(1s)
    _ = start_watcher()
    wait(20s)
    expect queue() == "1. Zoe  2. Ann"
  })
}

test "an open document that's renamed before or during a restart is still open" {
  with_budget_open(watcher => {
    ask("Ann", "Budget.xlsx")
    wait(2s)
    is_before = each(true, false)
    if is_before { move("share/Budget.xlsx", "share/Final.xlsx") }
    wait(each(2s, 15s))
    sync_share()
    crash(watcher)
    if not is_before { move("share/Budget.xlsx", "share/Final.xlsx") }
    _ = start_watcher()
    expect consistently(30s, () => notice_names().is_empty())
    expect status() == "Final.xlsx: open in Excel\n  1. Ann"
  })
}

test "a restart remembers a crash, unless the companion has been written anew" {
  with_share(["B.xlsx", "~$B.xlsx"], () => {
    watcher = start_watcher("--turn 1m")
    ask("Ann", "B.xlsx")
    while_locked("share/B.xlsx", () => wait(15s))
    expect becomes_true(
      125s,
      () => notice("Your turn - Ann").starts_with("B.xlsx is probably free"),
    )
    wait(30s)
    kill(watcher)
    is_reopened = each(false, true)
    if is_reopened { put("share/~$B.xlsx", "contents") }
    _ = start_watcher("--turn 1m")
    if is_reopened {
      expect consistently(3m, () => status() == "B.xlsx: open in Excel\n  1. Ann")
    } else {
      expect becomes_true(12s, () => notice("Your turn - Ann") != "")
      expect consistently(
        59s,
        () => notice("Your turn - Ann").starts_with("B.xlsx is probably free"),
      )
    }
  })
}

// What happens to a crashed editor's files while the watcher is down.
table Meanwhile     | is_use: Bool {
  nothing           | false
  rename_document   | false
  rename_folder     | false
  change_neighbor   | false
  borrow_document   | false
  write_document    | true
  replace_document  | true
  respell_document  | true
  write_companion   | true
  replace_companion | true
  hold_document     | true
  hold_companion    | true
}

test "after any restart a leftover is still one, unless its files have been used" {
  set_time_limit(120s)
  meanwhile = each(Meanwhile.all)
  (was_recognized, stop) = each((true, "kill"), (true, "term"), (true, "power"), (false, "kill"))
  with_share(["d/B.xlsx", "d/~$B.xlsx"], () => {
    (document, companion, options) = ("share/d/B.xlsx", "share/d/~$B.xlsx", "--quiet 2s --crash 4s")
    watcher = start_command("watch share --desk desk {options}")
    while_locked(document, () => wait(5s))
    ask("Ann", "B.xlsx")
    wait(if was_recognized { 6s } else { 2s })
    expect status().contains("probably free") == was_recognized
    sync_share()
    if stop == "power" {
      power_loss()
    } else {
      watcher.signal(if stop == "kill" { :kill } else { :term })
    }

    _ = watcher.wait_for_exit(1s)

    match meanwhile {
      :nothing | :hold_document | :hold_companion => {}
      :rename_document => move(document, "share/d/C.xlsx")
      :rename_folder => move("share/d", "share/e")
      :change_neighbor => put("share/d/Other.xlsx")
      :borrow_document => move(document, "outside")
      :write_document => put(document, "saved")
      :replace_document => replace_with_copy(document)
      :respell_document => {
        put("share/d/b.xlsx", "saved")
        remove(document)
      }
      :write_companion => put(companion, "contents")
      :replace_companion => replace_with_copy(companion)
    }

    // It's started twice, and any hold only lasts for the first look.
    held = if meanwhile is :hold_document {
      document
    } else if meanwhile is :hold_companion {
      companion
    } else {
      "unrelated"
    }

    while_locked(held, () => kill(start_watcher(options)))
    _ = start_watcher(options)
    if meanwhile is :borrow_document { move("outside", document) }
    wait(8s)
    if was_recognized and not meanwhile.is_use {
      expect notice("Your turn - Ann").contains(".xlsx is probably free")
    } else {
      expect notice_names().is_empty() and status().ends_with(".xlsx: open in Excel\n  1. Ann")
    }
  })
}

test "a restart finds the names that a desk lacks, and drops those that the table doesn't give" {
  with_share(["Budget.xlsx"], () => {
    write_file("share/~$Budget.xlsx", in_excel("Dee Smith"))
    write_file("own.csv", "program,companion,documents\nExcel,~$\{name},xlsx\n")
    for has_names in [false, true, false] {
      watcher = start_watcher(if has_names { "" } else { "--habits own.csv" })
      expect status() == "Budget.xlsx: open in Excel{if has_names { " by Dee Smith" } else { "" }}"
      kill(watcher)
    }
  })
}

test "a desk from before there were names still opens" {
  with_share(["Budget.xlsx"], () => {
    write_file(budget_lock, in_excel("Dee Smith"))
    watcher = start_watcher()
    for person in ["Zoe", "Ann", "Zoe"] {
      ask(person, "Budget.xlsx")
      wait(2s)
    }

    kill(watcher)
    var state = read_file("desk/state.json") else ""
    for field in [`,"times_kept":0`, `,"opener":null`, `,"editor":"Dee Smith"`] {
      state = state.replace(field, "")
    }

    expect not ["times_kept", "opener", "editor"].any(field => state.contains(field))
    put("desk/state.json", state)
    _ = start_watcher()
    expect status() == "Budget.xlsx: open in Excel by Dee Smith\n  1. Zoe\n  2. Ann"
  })
}

fn saved_stamp(path: Str) -> Text {
  stat = main_host().run_function(() => io.stat(system.any_path(path))) else panic("it's there")
  "\{\"inode\":{stat.inode},\"size\":{stat.size},\"modified\":\"{stat.modified}\"}"
}

fn saved_place(person: Str) -> Text {
  path = system.any_path("desk/requests/{person}.txt")
  dropped = main_host().run_function(() => file_details.metadata_of(io.open(path)).changed)
  """
    \{"request":\{"name":"{person}.txt","asked":"F/B.xlsx","dropped":"{dropped}"},
    "document":"F/C.xlsx","times_kept":0}
    """
}

// The desk is one that a real watcher wrote, with this machine's inodes and dates put in.
test "a desk in the sixth saved layout keeps its line, and a session that's out of sight" {
  with_share(["#recycle/F/C.xlsx"], () => {
    write_file("share/#recycle/F/~$B.xlsx", in_excel("Dee Smith"))
    for person in ["Zoe", "Ann", "Zoe"] {
      write_file("desk/requests/{person}.txt", "F/B.xlsx")
      wait(2s)
    }

    document = saved_stamp("share/#recycle/F/C.xlsx")
    companion = saved_stamp("share/#recycle/F/~$B.xlsx")
    folder = main_host().run_function(() => io.stat("share/#recycle/F")) else panic("it's there")
    now = system.FileTime.of(Clock.now())
    state = """
      \{"places":[{saved_place("Zoe")},{saved_place("Ann")}],
      "memory":\{"stamps":\{"F/C.xlsx":{document}},"sessions":[],"seen_at":\{"F/C.xlsx":"{now}"},
      "has_looked":true,
      "absences":[\{"companion":"F/~$B.xlsx","stamp":{companion},"folder_inode":{folder.inode},
      "documents":[\{"path":"F/C.xlsx","stamp":{document},"seen_at":"{now}"}],"set_aside":[],
      "searches":[],"was_leftover":false,"left_at":"{now}","is_all_away":true}]},
      "sightings":\{"era":1,"lost_in":\{"F/C.xlsx":1},"by_ending":\{"f/b.xlsx":\{}}}}
      """
    write_file("desk/state.json", state)

    _ = start_watcher()
    wait(until_quiet)
    move("share/#recycle/F", "share/F")
    wait_and_expect_notices([])
    expect status() == "F/C.xlsx: open in Excel by Dee Smith\n  1. Zoe\n  2. Ann"
  })
}
