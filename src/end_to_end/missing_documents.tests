// Whose line someone is in when their document has been deleted, or isn't there yet.
import server/scenarios { becomes_true, wait, write_file }
import ../machine {
  ask, ask_and_wait, kill, make_folder, move, move_and_wait, notice, notice_names, put, queue,
  remove, remove_folder, replace_with_copy, start_watcher, status, turn_off_reports, until_quiet,
  wait_and_expect_notices,
}
import ../main { with_share }
import ./scenes { expect_turn }

with scenarios

fn make_budget(folder: Str) {
  make_folder("share/{folder}")
  put("share/{folder}/Budget.xlsx")
}

test "someone who asks before the document is there is first, however they spell it" {
  with_share(["a/Other.xlsx"], () => {
    _ = start_watcher()
    ask("Zoe", each("plan.xlsx", `A\Plan.xlsx`, `S:\a\Plan.xlsx`))
    ask("Ann", "a/Plan.xlsx")
    wait(15s)
    expect notice("Please check - Zoe").contains("can't be found")
    put("share/a/Plan.xlsx")
    expect becomes_true(15s, () => notice_names() == ["Your turn - Zoe.txt"])
    expect status() == "a/Plan.xlsx: free\n  1. Zoe has the turn\n  2. Ann"
  })
}

test "someone else's words don't move me, even if our document was never there" {
  with_share(["Other.xlsx"], () => {
    _ = start_watcher()
    ask_and_wait("Ann", `Finance\Budget.xlsx`)
    ask_and_wait("Bob", `\Finance\Budget.xlsx`)
    make_budget("Sales")
    wait_and_expect_notices(["Please check - Ann", "Your turn - Bob"])
  })
}

// Zoe is still waiting for `deleted`, long after it has gone.
fn with_deleted_plan(deleted: Str, others: [Text], scene: fn()) {
  with_share([deleted], () => {
    for path in others { write_file("share/{path}", "contents") }
    _ = start_watcher()
    ask("Zoe", deleted)
    wait(2s)
    remove("share/{deleted}")
    wait(1m)
    scene()
  })
}

test "a deleted document doesn't make another one's name unclear" {
  with_deleted_plan("a/Plan.xlsx", ["b/Plan.xlsx"], () => {
    ask("Bob", "Plan.xlsx")
    wait(15s)
    expect notice("Your turn - Bob").starts_with("b/Plan.xlsx is free.")
  })
}

test "nobody's answer depends on whether someone waits for a deleted document" {
  set_time_limit(120s)
  others: List<List<Text>> = [["b/Other.xlsx"], ["b/Plan.xlsx"], ["b/Plan.xlsx", "c/Plan.xlsx"]]
  with_deleted_plan(each("Plan.xlsx", "a/Plan.xlsx"), others[each(0..3)], () => {
    asked = each("plan.xlsx", "a/Plan.xlsx", "b/Plan.xlsx", `S:\Plan.xlsx`)
    var answers = List<Text>()
    for _ in 0..2 {
      ask("Bob", asked)
      wait(15s)
      answers.push(copy (notice("Your turn - Bob") + notice("Please check - Bob")).cut('\n').0)
      for person in ["Zoe", "Bob"] { remove("desk/requests/{person}.txt") }
      wait(15s)
    }

    expect answers[0] != "" and answers[0] == answers[1]
  })
}

test "whoever waits for a deleted document can save their request again in other words" {
  with_deleted_plan("a/Plan.xlsx", [], () => {
    ask("Bob", "a/Plan.xlsx")
    wait(2s)
    ask("Zoe", each("plan.xlsx", `A\Plan.xlsx`, `S:\a\Plan.xlsx`))
    wait(4s)
    put("share/a/Plan.xlsx")
    wait(2s)
    expect queue() == "1. Zoe  2. Bob"
  })
}

test "someone whose document was deleted is given the next of that name to appear" {
  with_share(["a/Plan.xlsx", "a/~$Plan.xlsx", "b/Other.xlsx"], () => {
    _ = start_watcher()
    ask("Zoe", "Plan.xlsx")
    wait(2s)
    for name in ["Plan.xlsx", "~$Plan.xlsx"] { remove("share/a/{name}") }
    wait(15s)
    put("share/b/Plan.xlsx")
    wait(15s)
    expect status() == "b/Plan.xlsx: free\n  1. Zoe has the turn"
  })
}

test "I keep my place when my document returns under another path that my own words fit" {
  with_share(["Fin/Budget.xlsx", "Fin/~$Budget.xlsx"], () => {
    _ = start_watcher()
    ask_and_wait("Cy", `Fin\Budget.xlsx`)
    ask_and_wait("Ann", "Budget.xlsx")
    remove_folder("share/Fin")
    wait(until_quiet)
    make_budget("Finance")
    wait(until_quiet)
    ask_and_wait("Bob", "Budget.xlsx")
    expect status().ends_with("Finance/Budget.xlsx: free\n  1. Ann has the turn\n  2. Bob")
    expect notice("Please check - Cy").starts_with("Fin/Budget.xlsx can't be found.")
  })
}

test "nobody who asks later is told first, however soon it returns" {
  with_share(["Fin/Budget.xlsx", "Fin/~$Budget.xlsx"], () => {
    if each(true, false) { turn_off_reports() }
    watcher = start_watcher()
    ask_and_wait("Ann", `Fin\Budget.xlsx`)
    remove_folder("share/Fin")
    wait(each(0s, 3s, 14s))
    make_budget("FIN")
    ask("Bob", each(`Fin\Budget.xlsx`, `FIN\Budget.xlsx`))
    if each(true, false) { ask("Ann", `Fin\Budget.xlsx`) }
    wait(30s)
    expect status() == "FIN/Budget.xlsx: free\n  1. Ann has the turn\n  2. Bob"
    expect not watcher.stderr().contains("Bob's turn")
  })
}

test "a namesake that was there before my document went isn't taken for it" {
  with_share(["Fin/Budget.xlsx", "Fin/~$Budget.xlsx"], () => {
    watcher = start_watcher()
    ask_and_wait("Ann", "Budget.xlsx")
    make_budget("Sales")
    wait(until_quiet)
    is_stopped = each(false, true)
    if is_stopped { kill(watcher) }
    remove_folder("share/Fin")
    wait(until_quiet)
    then = each("nothing", "save", "rename", "borrow")
    if then == "save" { replace_with_copy("share/Sales/Budget.xlsx") }
    if then == "rename" { move("share/Sales", "share/Shop") }
    if then == "borrow" {
      move_and_wait("share/Sales", "outside")
      move("outside", "share/Sales")
    }

    if is_stopped { _ = start_watcher() }
    wait(until_quiet)
    wait_and_expect_notices(["Please check - Ann"])
    expect notice("Please check - Ann").starts_with("Fin/Budget.xlsx can't be found.")
  })
}

test "of two documents that appear while the watcher is down, mine is the one whose path I gave" {
  with_share(["Fin/Budget.xlsx", "Fin/~$Budget.xlsx"], () => {
    watcher = start_watcher()
    ask_and_wait("Ann", `Fin\Budget.xlsx`)
    remove_folder("share/Fin")
    wait(until_quiet)
    watcher.signal(:term)
    expect watcher.wait_for_exit(1s) == 0
    for folder in ["FIN", "Old/Fin"] { make_budget(folder) }
    _ = start_watcher()

    // The old path has to stay empty for the quiet time, and then the new one has to be quiet.
    wait(until_quiet * 2)
    expect_turn("Ann", "FIN/Budget.xlsx", "free")
  })
}

test "when two documents appear at once, I move once just one is left, ahead of a later request" {
  with_share(["Fin/Budget.xlsx", "Fin/~$Budget.xlsx"], () => {
    for folder in ["A", "B"] { write_file("N/{folder}/Budget.xlsx", "contents") }
    _ = start_watcher()
    ask_and_wait("Ann", "Budget.xlsx")
    remove_folder("share/Fin")
    wait(until_quiet)
    move_and_wait("N", "share/N")
    ask_and_wait("Bob", `A\Budget.xlsx`)
    expect_turn("Bob", "N/A/Budget.xlsx", "free")
    expect notice("Please check - Ann").starts_with("Fin/Budget.xlsx can't be found.")

    remove_folder("share/N/B")
    wait(until_quiet)
    wait_and_expect_notices(["Your turn - Ann"])
    expect status() == "N/A/Budget.xlsx: free\n  1. Ann has the turn\n  2. Bob"
  })
}

// Each may have a Budget.xlsx.
table Team | folder: Str {
  fin      | "Fin"
  shouted  | "FIN"
  sales    | "Sales"
}

type Shuffle = make_or_delete(Team) | save(Team) | ask(names_folder: Bool) | restart
type Shuffles = List<Shuffle> where it.size <= 12

// `newcomers` have made a budget since this person's was last there.
data Waiter { person: Text, names_folder: Bool, team: Team, newcomers: List<Team> = [] }

// Returns whose budget a request for `Fin\Budget.xlsx`, or just for `Budget.xlsx`, singles out.
fn team_meant(names_folder: Bool, teams: [Team]) -> Team? {
  if names_folder {
    return [Team.fin, Team.shouted].first_where(team => teams.has(team))
  }

  if teams is [only] { only } else { none }
}

test "however budgets come and go, each line has whoever's own words lead there, in order" (
  shuffles: Shuffles,
) {
  set_time_limit(120s)
  with_share(["Fin/Budget.xlsx"], () => {
    options = "--quiet 2s --turn 1h"
    var watcher = start_watcher(options), teams: List<Team> = [:fin], line = List<Waiter>()
    first: List<Shuffle> = [:ask(true), :ask(false)]
    for at, shuffle in first + shuffles {
      match shuffle {
        :make_or_delete(team) => if teams.find(team) is some(position) {
          remove_folder("share/{teams.remove(position).folder}")
          for edit waiter in line {
            if waiter.team == team { waiter.newcomers.clear() }
          }
        } else {
          make_budget(team.folder)
          teams.push(team)
          for edit waiter in line { waiter.newcomers.push(team) }
        }
        :save(team) => if teams.has(team) { replace_with_copy("share/{team.folder}/Budget.xlsx") }
        :ask(names_folder) => if team_meant(names_folder, teams) is some(team) {
          ask("P{at}", if names_folder { `Fin\Budget.xlsx` } else { "Budget.xlsx" })
          line.push(Waiter { person: "P{at}", names_folder, team })
        }
        :restart => {
          kill(watcher)
          watcher = start_watcher(options)
        }
      }

      for edit waiter in line {
        meant = team_meant(waiter.names_folder, teams) else continue
        if not teams.has(waiter.team) and waiter.newcomers.has(meant) { waiter.team = meant }
      }

      wait(9s)
      var expected = List<Text>()
      for team in Team.all.sorted_by(each => copy each.folder) {
        for place, waiter in line.filter(each => each.team == team) {
          standing = if teams.has(team) { "free" } else { "not found" }
          if place == 0 { expected.push("{team.folder}/Budget.xlsx: {standing}") }
          turn = if place == 0 and teams.has(team) { " has the turn" } else { "" }
          expected.push("  {place + 1}. {waiter.person}{turn}")
        }
      }

      expect status() == expected.join("\n")
    }
  })
}
