// The desk's own files, and what happens when they can't be read or written.
import file_details
import io
import server/scenarios {
  CommandResult, becomes_true, main_host, read_file, run_command, set_disk_fault, start_command,
  wait, write_file,
}
import ../machine {
  ask, ask_and_wait, move, notice, notice_names, put, queue, remove, start_watcher, status,
  until_quiet,
}
import ../main { with_share }
import ./scenes { expect_turn, with_budget_open }

with scenarios

// The share is the whole working folder, so the desk is inside it.
fn with_desk_inside(paths: [Str], scene: fn()) {
  with_share(paths, () => {
    _ = start_command("watch . --desk desk")
    wait(2s)
    scene()
  })
}

test "a copy of a document that's dropped among the requests doesn't make its name unclear" {
  with_desk_inside(["Budget.xlsx"], () => {
    put("desk/requests/Budget.xlsx", "PK\u{0}")
    wait(2s)
    ask("Ann", "Budget.xlsx")
    wait(15s)
    expect notice("Your turn - Ann").starts_with("share/Budget.xlsx is free.")
  })
}

test "nothing in the desk is taken for a document or a companion" {
  name = each("status.txt", "state.json", "Bob.txt", "Please check - Bob.txt")
  with_desk_inside([], () => {
    ask("Bob", "Gone.xlsx")
    put("desk/{each("", "requests/", "notices/")}.Bob.txt.swp")
    wait(15s)
    ask("Ann", name)
    wait(15s)
    expect status()
      == ["Gone.xlsx: not found\n  1. Bob", "{name}: not found\n  1. Ann"].sorted().join("\n")
  })
}

test "the watcher won't start on a desk that's in use, or that holds the share" {
  with_budget_open(_ => {
    expect run_command("watch share --desk desk")
      == CommandResult { exit_code: 1, stderr: "whenfree: another watcher is using the desk\n" }
    expect run_command("watch share --desk {each("share", ".")}").exit_code == 2
    expect run_command("watch nowhere --desk other").exit_code == 1
  })
}

test "the watcher refuses a quiet time of nothing, before it makes a desk" {
  with_share(["B.xlsx"], () => {
    expect run_command("watch share --desk desk --quiet 0s").exit_code == 2
    expect not main_host().run_function(() => io.exists("desk"))
  })
}

test "a damaged state stops the watcher, and isn't written over" {
  with_share(["Budget.xlsx"], () => {
    write_file("desk/state.json", "[")
    result = run_command("watch share --desk desk")
    expect result.exit_code == 1 and result.stderr.contains("state.json is damaged")
    expect read_file("desk/state.json") == "["
  })
}

test "stopping takes back the turn's notice, and leaves other files alone" {
  with_share(["Budget.xlsx"], () => {
    watcher = start_watcher()
    ask("Ann", "Budget.xlsx")
    others = ["Your turn - Ann.ldb", "read me.txt", "~$ur turn - Ann.txt"]
    for name in others { put("desk/notices/{name}") }
    expect becomes_true(15s, () => notice("Your turn - Ann") != "")
    watcher.signal(:term)
    expect watcher.wait_for_exit(1s) == 0
    expect notice_names() == ["Your turn - Ann.ldb", "read me.txt", "~$ur turn - Ann.txt"]
    expect status().starts_with("The watcher isn't running.")
  })
}

test "a file with a notice's name is left alone in any other folder" {
  with_share(["Your turn - Ann.txt"], () => {
    watcher = start_watcher()
    copies = ["desk/Your turn - Ann.txt", "desk/requests/Your turn - Ann.txt"]
    for path in copies { put(path) }
    put("desk/notices/Your turn - Ann.txt")
    wait(2s)
    watcher.signal(:term)
    expect watcher.wait_for_exit(1s) == 0
    expect notice_names().is_empty() and read_file("share/Your turn - Ann.txt") == "contents"
    expect copies.all(path => read_file(path) == "")
  })
}

test "a link that's put in the desk's place isn't written through" {
  with_share(["hr/status.txt", "Budget.xlsx"], () => {
    _ = start_watcher()
    move("desk", "moved")
    main_host().run_function(() => file_details.make_symlink("share/hr", "desk"))
    put("moved/requests/Ann.txt", "Budget.xlsx")
    wait(15s)
    expect read_file("share/hr/status.txt") == "contents"
    expect main_host().run_function(() => io.list_names("share/hr")) == ["status.txt"]
    expect read_file("moved/notices/Your turn - Ann.txt") is not none
  })
}

test "the desk's folders are made again if they're deleted" {
  with_share(["B.xlsx"], () => {
    _ = start_watcher()
    for name in ["requests", "notices"] { remove("desk/{name}") }
    wait(until_quiet)
    expect main_host().run_function(() => io.exists("desk/requests") and io.exists("desk/notices"))
    ask_and_wait("Ann", "B.xlsx")
    expect_turn("Ann", "B.xlsx", "free")
  })
}

test "a turn doesn't run while its notice can't be written" {
  with_share(["Budget.xlsx", "Rota.ods"], () => {
    write_file("desk/notices/Your turn - Ann.txt/in the way", "")
    _ = start_watcher("--turn 10s")
    for person in ["Ann", "Bob"] { ask(person, "Budget.xlsx") }
    ask("Cy", "Rota.ods")
    wait(1m)
    expect queue() == "1. Ann  2. Bob" and status().contains("can't write a notice")
    expect notice("Turn passed - Cy") != ""
  })
}

test "a full disk holds the line, and costs nobody their turn" {
  with_budget_open(_ => {
    for person in ["Zoe", "Ann"] { ask(person, "Budget.xlsx") }
    remove("share/~$Budget.xlsx")
    set_disk_fault(:full)
    wait(6m)
    set_disk_fault(:ok)
    wait(15s)
    expect notice_names() == ["Your turn - Zoe.txt"]
  })
}
