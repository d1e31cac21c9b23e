// Who is named as the last to have closed a document.
import server/scenarios { consistently, wait, write_file }
import ../companions { in_excel, in_libreoffice }
import ../machine {
  ask, ask_and_wait, kill, move, notice, put, put_and_wait, remove_and_wait, replace_with_copy,
  start_watcher, status, until_quiet, wait_and_expect_notices, while_locked,
}
import ../main { with_share }
import ./scenes { budget_lock, expect_turn, rota_lock }

with scenarios

test "everyone whose turn comes is told who last closed the document" {
  with_share(["Budget.xlsx"], () => {
    watcher = start_watcher("--turn 1m")
    put_and_wait(budget_lock, in_excel("Dee Smith"))
    for person in ["Ann", "Bob"] { ask_and_wait(person, "Budget.xlsx") }
    remove_and_wait(budget_lock)
    expect_turn("Ann", "Budget.xlsx", "free (last closed by Dee Smith)")
    wait(1m)
    expect_turn("Bob", "Budget.xlsx", "free (last closed by Dee Smith)")
    expect watcher.stderr().lines().has("Budget.xlsx: free")
  })
}

test "the next session replaces the closer's name with its own, or with none" {
  with_share(["Budget.xlsx"], () => {
    _ = start_watcher()
    put_and_wait(budget_lock, in_excel("Dee Smith"))
    for person in ["Ann", "Bob"] { ask_and_wait(person, "Budget.xlsx") }
    remove_and_wait(budget_lock)
    is_named = each(true, false)
    put_and_wait(budget_lock, if is_named { in_excel("Ann Lee") } else { [] })
    remove_and_wait(budget_lock)
    expect_turn(
      "Bob",
      "Budget.xlsx",
      if is_named { "free (last closed by Ann Lee)" } else { "free" },
    )
  })
}

test "of two editors, the last to close the document is named" {
  with_share(["Budget.xlsx"], () => {
    _ = start_watcher()
    put_and_wait(budget_lock, in_excel("Dee Smith"))
    put_and_wait("share/.~lock.Budget.xlsx#", in_libreoffice("Cy Roy"))
    ask_and_wait("Ann", "Budget.xlsx")
    remove_and_wait("share/.~lock.Budget.xlsx#")
    expect status() == "Budget.xlsx: open in Excel by Dee Smith\n  1. Ann"
    remove_and_wait(budget_lock)
    expect_turn("Ann", "Budget.xlsx", "free (last closed by Dee Smith)")
  })
}

test "after a restart, only someone who has closed the document since is named" {
  with_share(["Budget.xlsx"], () => {
    watcher = start_watcher()
    put_and_wait(budget_lock, in_excel("Dee Smith"))
    closed = each("before", "meanwhile", "since")
    if closed == "before" { remove_and_wait(budget_lock) }
    kill(watcher)
    if closed == "meanwhile" { remove_and_wait(budget_lock) }
    _ = start_watcher()
    if closed == "since" { remove_and_wait(budget_lock) }
    ask_and_wait("Ann", "Budget.xlsx")
    words = if closed == "since" { "free (last closed by Dee Smith)" } else { "free" }
    expect_turn("Ann", "Budget.xlsx", words)
  })
}

test "the closer's name is kept with nobody waiting, and follows a rename" {
  with_share(["Rota.ods"], () => {
    _ = start_watcher()
    put_and_wait(rota_lock, in_libreoffice("Dee Smith"))
    remove_and_wait(rota_lock)
    expect status() == "No document is open, and nobody is waiting."
    move("share/Rota.ods", "share/Rota2.ods")
    wait(each(14s, 0s))
    ask_and_wait("Ann", "Rota2.ods")
    expect_turn("Ann", "Rota2.ods", "free (last closed by Dee Smith)")
  })
}

test "the closer's name is forgotten with a document that's deleted or left out" {
  with_share(["Budget.xlsx", ".recycle/Old.xlsx"], () => {
    _ = start_watcher()
    put_and_wait(budget_lock, in_excel("Dee Smith"))
    remove_and_wait(budget_lock)
    if each(true, false) {
      remove_and_wait("share/Budget.xlsx")
      put("share/Budget.xlsx")
    } else {
      move("share/Budget.xlsx", "share/.recycle/Budget.xlsx")
      wait(until_quiet)
      move("share/.recycle/Budget.xlsx", "share/Budget.xlsx")
    }

    ask_and_wait("Ann", "Budget.xlsx")
    expect_turn("Ann", "Budget.xlsx", "free")
  })
}

test "knowing who closed a document brings its turn no sooner and no later" {
  with_share(["Budget.xlsx", "Rota.ods"], () => {
    _ = start_watcher("--turn 5s")
    put_and_wait(budget_lock, in_excel("Dee Smith"))
    remove_and_wait(budget_lock)
    ask("Ann", "Budget.xlsx")
    ask("Bob", "Rota.ods")
    expect consistently(
      20s,
      () => (notice("Your turn - Ann") == "") == (notice("Your turn - Bob") == ""),
    )
    wait_and_expect_notices(["Turn passed - Ann", "Turn passed - Bob"])
  })
}

test "a hold that takes a turn drops the closer's name, and a shorter one or a save doesn't" {
  with_share(["Budget.xlsx"], () => {
    _ = start_watcher("--turn 1m")
    put_and_wait(budget_lock, in_excel("Dee Smith"))
    for person in ["Ann", "Bob"] { ask_and_wait(person, "Budget.xlsx") }
    remove_and_wait(budget_lock)
    (hold, words) = each((14s, "free"), (5s, "free (last closed by Dee Smith)"))
    while_locked("share/Budget.xlsx", () => wait(hold))
    replace_with_copy("share/Budget.xlsx")
    wait(1m)
    expect_turn("Bob", "Budget.xlsx", words)
  })
}

test "a leftover that's deleted after a save names nobody, unless it was rewritten" {
  with_share(["B.csv"], () => {
    write_file("share/~$B.csv", in_excel("Dee Smith"))
    wait(13h)
    _ = start_watcher()
    wait(until_quiet)
    expect status().starts_with("B.csv: probably free")
    put("share/B.csv", "saved")
    wait(until_quiet)
    is_rewritten = each(false, true)
    if is_rewritten { put_and_wait("share/~$B.csv", in_excel("Cy Roy")) }
    remove_and_wait("share/~$B.csv")
    ask_and_wait("Ann", "B.csv")
    expect_turn("Ann", "B.csv", if is_rewritten { "free (last closed by Cy Roy)" } else { "free" })
  })
}

test "an editor who lets go, and whose companion goes within the crash time, has closed it" {
  with_share(["B.xlsx"], () => {
    _ = start_watcher()
    while_locked("share/B.xlsx", () => put_and_wait("share/~$B.xlsx", in_excel("Dee Smith")))
    wait(until_quiet)
    remove_and_wait("share/~$B.xlsx")
    ask_and_wait("Ann", "B.xlsx")
    expect_turn("Ann", "B.xlsx", "free (last closed by Dee Smith)")
  })
}
