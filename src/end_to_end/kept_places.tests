// Whether an opening during someone's turn takes it or keeps their place, by the editor's name.
import server/scenarios { becomes_true, consistently, wait, write_file }
import ../companions { in_excel, in_libreoffice, in_word }
import ../machine {
  ask, crash, kill, move, notice, notice_names, put, queue, remove, start_watcher, status,
  sync_share, wait_and_expect_notices,
}
import ../main { with_share }
import ./scenes { budget_lock, rota_lock, with_turn }

with scenarios

test "a colleague who slips in costs nobody their place, even across a restart" {
  with_turn(["Rota.ods"], ["Ann", "Bob"], watcher => {
    put(rota_lock, in_libreoffice("Dee Smith"))
    wait(2s)
    for has_restarted in [false, true] {
      if has_restarted {
        sync_share()
        crash(watcher)
        _ = start_watcher("--turn 1m")
      }

      expect consistently(14s, () => notice_names() == ["Place kept - Ann.txt"])
      expect notice("Place kept - Ann").lines()[0]
        == "During your turn, Rota.ods was open in LibreOffice by Dee Smith."
      expect status() == "Rota.ods: open in LibreOffice by Dee Smith\n  1. Ann\n  2. Bob"
    }

    remove(rota_lock)
    expect becomes_true(14s, () => notice("Your turn - Ann") != "")
    expect consistently(57s, () => notice_names() == ["Your turn - Ann.txt"])
    put(rota_lock, in_libreoffice("Ann Lee"))
    wait_and_expect_notices(["Turn taken - Ann"])
    remove(rota_lock)
    wait_and_expect_notices(["Turn taken - Ann", "Your turn - Bob"])
  })
}

test "a third opening takes the turn, and only joining at the back starts the count afresh" {
  with_turn(["Budget.xlsx"], ["Ann", "Bob"], watcher => {
    put(budget_lock, in_excel("alee"))
    wait_and_expect_notices(["Place kept - Ann"])
    remove(budget_lock)
    wait_and_expect_notices(["Your turn - Ann"])
    put(budget_lock, in_excel("alee"))
    wait_and_expect_notices(["Place kept - Ann"])
    ask("Ann", "Budget.xlsx")
    wait_and_expect_notices(["Place kept - Ann"])
    move("share/Budget.xlsx", "share/Budget2.xlsx")
    wait_and_expect_notices(["Place kept - Ann"])
    watcher.signal(each(:kill, :term))
    wait_and_expect_notices(["Place kept - Ann"])
    _ = start_watcher()
    remove(budget_lock)
    wait_and_expect_notices(["Your turn - Ann"])
    put("share/~$Budget2.xlsx", in_excel("alee"))
    wait_and_expect_notices(["Turn taken - Ann"])
    remove("share/~$Budget2.xlsx")
    wait_and_expect_notices(["Turn taken - Ann", "Your turn - Bob"])

    ask("Ann", "Budget2.xlsx")
    remove("desk/requests/Bob.txt")
    wait_and_expect_notices(["Your turn - Ann"])
    put("share/~$Budget2.xlsx", in_excel("alee"))
    wait_and_expect_notices(["Place kept - Ann"])
  })
}

test "someone further back who opens the document keeps their own place" {
  with_turn(["Rota.ods"], ["Ann", "Bob", "Cy"], _ => {
    put(rota_lock, in_libreoffice("Bob Jones"))
    wait_and_expect_notices(["Place kept - Ann"])
    expect queue() == "1. Ann  2. Bob  3. Cy"
    remove("desk/requests/Ann.txt")
    wait_and_expect_notices([])
    remove(rota_lock)
    wait_and_expect_notices(["Your turn - Bob"])
  })
}

test "a kept place's notice doesn't come back after another one" {
  with_turn(["Report2027.docx"], ["Ann"], _ => {
    put("share/.~lock.Report2027.docx#", in_libreoffice("Dee Smith"))
    wait_and_expect_notices(["Place kept - Ann"])
    remove("share/.~lock.Report2027.docx#")
    if each(true, false) {
      remove("share/Report2027.docx")
    } else {
      for name in ["Export2027.docx", "~$port2027.docx"] { put("share/{name}") }
    }

    wait_and_expect_notices(["Please check - Ann"])
    put("share/Report2027.docx")
    put("share/.~lock.Report2027.docx#", in_libreoffice("Dee Smith"))
    wait_and_expect_notices([])
  })
}

test "whatever fails while a colleague slips in, the place is kept, and only twice" {
  set_time_limit(120s)
  with_share(["Budget.xlsx"], () => {
    first = start_watcher("--quiet 2s")
    for person in ["Ann", "Bob"] { ask(person, "Budget.xlsx") }
    expect becomes_true(6s, () => notice("Your turn - Ann") != "")
    put(budget_lock, in_excel("Dee Smith"))
    sync_share()
    simulate(() => wait(2s))

    was_told = notice("Place kept - Ann") != ""
    kill(first)
    _ = start_watcher("--quiet 2s")
    expect queue() == "1. Ann  2. Bob"
    if not was_told { return }
    expect notice_names() == ["Place kept - Ann.txt"]
    for heading in ["Place kept", "Turn taken"] {
      remove(budget_lock)
      expect becomes_true(6s, () => notice("Your turn - Ann") != "")
      put(budget_lock, in_excel("Dee Smith"))
      wait(2s)
      expect notice_names() == ["{heading} - Ann.txt"]
    }
  })
}

test "an empty companion has the quiet time to get a name" {
  (name, heading) = each(("Dee Smith", "Place kept"), ("Ann Lee", "Turn taken"))
  with_turn(["Budget.xlsx"], ["Ann", "Bob"], _ => {
    put(budget_lock)
    wait(2s)
    expect consistently(
      each(3s, 7s),
      () => notice_names().is_empty() and queue() == "1. Ann  2. Bob",
    )
    put(budget_lock, in_excel(name))
    expect becomes_true(2s, () => not notice_names().is_empty())
    expect consistently(14s, () => notice_names() == ["{heading} - Ann.txt"])
  })
}

test "a companion that stays or closes nameless takes the turn" {
  with_turn(["Budget.xlsx"], ["Ann"], _ => {
    put(budget_lock)
    if each(true, false) { move("share/Budget.xlsx", "share/Final.xlsx") }
    wait(2s)
    if each(true, false) { remove(budget_lock) }
    expect consistently(8s, () => notice_names().is_empty())
    expect becomes_true(3s, () => notice_names() == ["Turn taken - Ann.txt"])
  })
}

test "a rename before the companion has a name changes nothing" {
  set_time_limit(120s)
  (name, heading) = each(("Dee Smith", "Place kept"), ("Ann Lee", "Turn taken"))
  with_turn(["d/A.xlsx"], ["Ann"], _ => {
    put("share/d/~$A.xlsx")
    wait(2s)
    companion = each("e/~$A.xlsx", "d/~$A.xlsx", "d/~$B.xlsx")
    if companion.starts_with("e") {
      move("share/d", "share/e")
    } else {
      move("share/d/A.xlsx", "share/d/B.xlsx")
    }

    if companion == "d/~$B.xlsx" { move("share/d/~$A.xlsx", "share/{companion}") }
    wait(each(0s, 3s))
    put("share/{companion}", in_excel(name))
    wait_and_expect_notices(["{heading} - Ann"])
  })
}

test "a restart before the companion has a name cuts the turn short, and so keeps the place" {
  with_turn(["Budget.xlsx"], ["Ann", "Bob"], watcher => {
    put(budget_lock)
    wait(each(0s, 2s))
    kill(watcher)
    put(budget_lock, in_excel("Dee Smith"))
    is_closed = each(true, false)
    if is_closed { remove(budget_lock) }
    _ = start_watcher()
    wait_and_expect_notices(if is_closed { ["Your turn - Ann"] } else { [] })
    remove(budget_lock)
    wait_and_expect_notices(["Your turn - Ann"])
  })
}

test "a leftover that's written anew is the new editor's" {
  with_share(["B.xlsx"], () => {
    write_file("share/~$B.xlsx", in_excel("Dee Smith"))
    wait(13h)
    _ = start_watcher()
    ask("Ann", "B.xlsx")
    wait_and_expect_notices(["Your turn - Ann"])
    expect notice("Your turn - Ann").lines()[0]
      == "B.xlsx is probably free, as ~$B.xlsx is likely left over from a crash (opened by Dee Smith)."
    put("share/~$B.xlsx", in_excel("Ann Lee"))
    wait_and_expect_notices(["Turn taken - Ann"])
    remove("share/~$B.xlsx")
    expect consistently(5s, () => status() == "B.xlsx: open in Excel by Ann Lee")
    put("share/~$B.xlsx", in_excel("Ann Lee"))
    expect consistently(14s, () => status() == "B.xlsx: open in Excel by Ann Lee")
  })
}

test "a leftover's old name doesn't decide whose the next opening is" {
  (name, heading) = each(("Dee Smith", "Place kept"), ("Ann Lee", "Turn taken"))
  with_share(["Budget.xlsx"], () => {
    write_file(budget_lock, in_excel(each("Ann Lee", "Dee Smith", "")))
    wait(13h)
    _ = start_watcher()
    ask("Ann", "Budget.xlsx")
    wait_and_expect_notices(["Your turn - Ann"])
    if each(true, false) { remove(budget_lock) }
    wait(3s)
    put(budget_lock)
    wait(5s)
    put(budget_lock, in_excel(name))
    wait_and_expect_notices(["{heading} - Ann"])
  })
}

const twins: [Str] = ["Report2027.docx", "Export2027.docx"]
const twins_lock = "share/~$port2027.docx"

fn open_twin(name: Str, starts_empty: Bool) {
  if starts_empty {
    put(twins_lock)
    wait(5s)
  }

  put(twins_lock, in_word(name))
}

test "a session in my name takes my turn, though it fits several documents" {
  with_turn(twins, ["Ann", "Bob"], _ => {
    open_twin("Ann Lee", starts_empty: each(false, true))
    wait_and_expect_notices(["Please check - Bob", "Turn taken - Ann"])
    expect twins.all(twin => status().contains("{twin}: uncertain"))
    expect notice("Please check - Bob").lines()[0].ends_with(" (opened by Ann Lee).")
    remove(twins_lock)
    wait_and_expect_notices(["Turn taken - Ann", "Your turn - Bob"])
  })
}

test "a session that fits several documents, and isn't in my name, never costs me my place" {
  with_turn(twins, ["Ann", "Bob"], _ => {
    (name, starts_empty) = (each("Dee Smith", ""), each(false, true))
    for _ in 0..4 {
      open_twin(name, starts_empty)
      wait_and_expect_notices(["Please check - Ann", "Please check - Bob"])
      remove(twins_lock)
      wait_and_expect_notices(["Your turn - Ann"])
    }
  })
}
