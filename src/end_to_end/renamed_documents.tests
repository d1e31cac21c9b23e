// A line, and a request, when their document is renamed.
import server/scenarios { becomes_true, consistently, wait }
import ../machine {
  ask, move, notice, notice_names, put, queue, remove, start_watcher, status, turn_off_reports,
}
import ../main { with_share }
import ./scenes { with_budget_open, write_desk_with_place }

with scenarios

test "the line follows its document to a new name" {
  with_budget_open(_ => {
    ask("Ann", "Budget.xlsx")
    wait(2s)
    move("share/Budget.xlsx", "share/Budget 2027.xlsx")
    wait(15s)
    ask("Bob", "Budget 2027.xlsx")
    wait(2s)
    ask("Ann", "Budget.xlsx")
    wait(2s)
    expect status() == "Budget 2027.xlsx: open in Excel\n  1. Ann\n  2. Bob"
  })
}

test "the line stays with a document whose name a save puts in another case" {
  with_budget_open(_ => {
    ask("Zoe", "Budget.xlsx")
    wait(2s)
    remove("share/Budget.xlsx")
    put("share/budget.xlsx", "saved")
    wait(15s)
    ask("Bob", "budget.xlsx")
    wait(2s)
    expect status() == "budget.xlsx: open in Excel\n  1. Zoe\n  2. Bob"
  })
}

test "a request for an open document's temporary name is refused" {
  with_budget_open(_ => {
    ask("Ann", "Budget.xlsx")
    wait(15s)
    move("share/Budget.xlsx", "share/~Budget.xlsx")
    ask("Bob", "~Budget.xlsx")
    wait(15s)
    expect notice_names() == ["Please check - Bob.txt"]
    expect notice("Please check - Bob").lines()[0]
      == "Your request isn't in line, as ~Budget.xlsx is a hidden, temporary or backup name."
    expect status() == "Budget.xlsx: open in Excel\n  1. Ann"
  })
}

test "whatever an open document is renamed to, whoever asks for that is in its line or refused" {
  set_time_limit(120s)
  names = "~B.xlsx .B.xlsx #B.xlsx# B.xlsx~ B.TMP B.temp B.bak B.wbk B.xlk B~.xlsx".words().list()
  name = copy names[each(0..names.size)]
  way = each("by name", "by path", "with a space", "beforehand", "at an older desk")
  with_share(["d/Budget.xlsx", "d/~$Budget.xlsx"], () => {
    if way == "at an older desk" { write_desk_with_place(name, "d/{name}") }
    _ = start_watcher("--quiet 2s")
    if way == "beforehand" { ask("Bob", name) }
    wait(2s)
    move("share/d/Budget.xlsx", "share/d/{name}")
    if way == "by name" { ask("Bob", name.lower_ascii()) }
    if way == "by path" { ask("Bob", "S:\\d\\{name}") }
    if way == "with a space" { ask("Bob", "\" {name} \"") }
    expect consistently(6s, () => notice("Your turn - Bob") == "")
    if name == "B~.xlsx" {
      expect status() == "d/{name}: open in Excel\n  1. Bob"
    } else {
      expect status() == "d/Budget.xlsx: open in Excel"
      expect notice("Please check - Bob").contains("hidden, temporary or backup name")
    }
  })
}

test "a request that's corrected to the new name keeps its place, however soon that is" {
  with_budget_open(_ => {
    for person in ["Zoe", "Ann"] { ask(person, "Budget.xlsx") }
    wait(2s)
    if each(true, false) {
      move("share/Budget.xlsx", "share/Final.xlsx")
    } else {
      // By way of a folder outside the share, it isn't reported as a rename.
      move("share/Budget.xlsx", "Budget.xlsx")
      move("Budget.xlsx", "share/Final.xlsx")
    }

    wait(each(0s, 2s, 15s))
    ask("Zoe", "Final.xlsx")
    wait(15s)
    expect status() == "Final.xlsx: open in Excel\n  1. Zoe\n  2. Ann"
  })
}

test "a corrected request keeps its place though it's read before the rename is seen" {
  with_share(["Budget.xlsx", "~$Budget.xlsx"], () => {
    turn_off_reports()
    _ = start_watcher()
    for person in ["Ann", "Zoe"] { ask(person, "Budget.xlsx") }
    wait(2s)
    move("share/Budget.xlsx", "share/Final.xlsx")
    ask("Ann", "Final.xlsx")
    wait(15s)
    expect status() == "Final.xlsx: open in Excel\n  1. Ann\n  2. Zoe"
  })
}

test "a request keeps its place though the name that it gives has just gone" {
  with_budget_open(_ => {
    for person in ["Zoe", "Ann"] { ask(person, "Budget.xlsx") }
    wait(2s)
    move("share/Budget.xlsx", "share/Draft.xlsx")
    wait(each(0s, 2s))
    ask("Zoe", "draft.xlsx")
    next = each("Final.xlsx", "1F2E.tmp")
    move("share/Draft.xlsx", "share/{next}")
    wait(2s)
    if next == "1F2E.tmp" { put("share/Draft.xlsx", "saved") }
    wait(15s)
    expect queue() == "1. Zoe  2. Ann"
  })
}

test "a request follows a document that's renamed before the request is read" {
  with_share(["a/Budget.xlsx"], () => {
    _ = start_watcher()
    (asked, from, to, now) = each(
      ("budget.xlsx", "a/Budget.xlsx", "a/Final.xlsx", "a/Final.xlsx"),
      ("a/Budget.xlsx", "a", "b", "b/Budget.xlsx"),
    )
    ask("Zoe", asked)
    move("share/{from}", "share/{to}")
    expect becomes_true(30s, () => notice("Your turn - Zoe").starts_with("{now} is free."))
  })
}

test "a document whose folder has just been renamed isn't taken for two" {
  with_share(["a/Budget.xlsx", "a/~$Budget.xlsx"], () => {
    _ = start_watcher()
    move("share/a", "share/b")
    wait(each(0s, 2s))
    for (person, name) in [("Zoe", "Budget.xlsx"), ("Ann", "a/Budget.xlsx")] { ask(person, name) }
    wait(15s)
    expect status() == "b/Budget.xlsx: open in Excel\n  1. Zoe\n  2. Ann"
  })
}

test "a rename takes a turn's notice back at once, and the turn is given again in full" {
  with_share(["Budget.xlsx"], () => {
    _ = start_watcher("--turn 30s")
    for person in ["Zoe", "Ann"] { ask(person, "Budget.xlsx") }
    expect becomes_true(15s, () => notice("Your turn - Zoe") != "")
    wait(each(1s, 27s))
    move("share/Budget.xlsx", "share/Final.xlsx")
    expect becomes_true(2s, () => notice_names().is_empty())
    expect becomes_true(30s, () => notice("Your turn - Zoe").starts_with("Final.xlsx is free."))
    expect consistently(29s, () => notice_names() == ["Your turn - Zoe.txt"])
  })
}

test "a turn's notice is taken back at once if an open document is renamed over that one" {
  with_share(["Budget.xlsx", "Draft.xlsx", "~$Draft.xlsx"], () => {
    _ = start_watcher()
    ask("Zoe", "Budget.xlsx")
    expect becomes_true(15s, () => notice("Your turn - Zoe") != "")
    move("share/Draft.xlsx", "share/Budget.xlsx")
    wait(2s)
    expect consistently(30s, () => notice_names().is_empty())
    expect status() == "Budget.xlsx: open in Excel\n  1. Zoe"
  })
}
