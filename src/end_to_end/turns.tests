// How a turn begins, is used and passes on.
import server/scenarios { becomes_true, consistently, read_file, start_command, wait }
import ../machine {
  ask, notice, notice_names, put, queue, remove, start_watcher, sync_share, while_locked,
}
import ../main { with_share }
import ../office

with scenarios

test "people are told in turn, and an unused turn passes on" {
  with_share(["Budget.xlsx", "~$Budget.xlsx"], () => {
    _ = start_watcher("--turn 1m")
    for person in ["Zoe", "Ann", "Max"] { ask(person, "Budget.xlsx") }
    wait(20s)
    remove("share/~$Budget.xlsx")
    expect consistently(10s, () => notice_names().is_empty())
    expect becomes_true(3s, () => notice_names() == ["Your turn - Zoe.txt"])
    expect notice("Your turn - Zoe")
      .starts_with("Budget.xlsx is free.\nIt's your turn to open it, until 09:01:3")
    expect consistently(59s, () => notice_names() == ["Your turn - Zoe.txt"])
    wait(4s)
    expect notice_names() == ["Turn passed - Zoe.txt", "Your turn - Ann.txt"]

    put("share/~$Budget.xlsx")
    ask("Zoe", "Budget.xlsx")
    wait(2m)
    expect notice_names() == ["Turn taken - Ann.txt"] and queue() == "1. Max  2. Zoe"
    remove("share/~$Budget.xlsx")
    remove("desk/requests/Ann.txt")
    wait(13s)
    expect notice_names() == ["Your turn - Max.txt"] and queue() == "1. Max has the turn  2. Zoe"
  })
}

test "a leftover gives a turn with a warning, and stays where it is" {
  with_share(["Budget.xlsx", "~$Budget.xlsx"], () => {
    _ = start_watcher("--stale 30s")
    ask("Ann", "Budget.xlsx")
    wait(40s)
    expect notice("Your turn - Ann").lines()[0]
      == "Budget.xlsx is probably free, as ~$Budget.xlsx is likely left over from a crash."
    expect read_file("share/~$Budget.xlsx") == "contents"
    put("share/~$Budget.xlsx", "Ann")
    wait(2s)
    expect notice_names().is_empty()
    wait(11s)
    expect notice_names() == ["Turn taken - Ann.txt"]
  })
}

test "a document that's held for the quiet time during a turn counts as opened" {
  with_share(["Old.xls"], () => {
    _ = start_watcher()
    for person in ["Ann", "Bob"] { ask(person, "Old.xls") }
    wait(15s)
    while_locked("share/Old.xls", () => wait(8s))
    expect consistently(15s, () => notice_names() == ["Your turn - Ann.txt"])
    while_locked("share/Old.xls", () => {
      wait(15s)
      expect consistently(30s, () => notice_names() == ["Turn taken - Ann.txt"])
    })

    expect consistently(8s, () => notice_names() == ["Turn taken - Ann.txt"])
    expect becomes_true(5s, () => notice("Your turn - Bob").starts_with("Old.xls is free."))
  })
}

// These are either side of a quiet time of 5s, by as much as the looks need.
table Hold | length: Duration {
  glimpse  | 1s
  short    | 4s
  long     | 8s
}

data Visit { hold: Hold, is_saved: Bool, pause: office.Seconds }
type Visits = List<Visit> where it.size <= 4

test "a turn is taken by the first hold that lasts the quiet time, and runs out if none does" (
  is_leftover: Bool,
  first: Visit,
  visits: Visits,
) {
  set_time_limit(120s)
  with_share(if is_leftover { ["Old.xls", "~$Old.xls"] } else { ["Old.xls"] }, () => {
    wait(13h)
    _ = start_watcher("--quiet 5s --turn 90s")
    ask("Ann", "Old.xls")
    expect becomes_true(10s, () => notice("Your turn - Ann") != "")
    var is_used = false
    for visit in [first] + visits {
      while_locked("share/Old.xls", () => {
        wait(visit.hold.length / 2)

        // A save would show that a leftover's session is live.
        if visit.is_saved and not is_leftover { put("share/Old.xls", "saved") }
        wait(visit.hold.length / 2)
      })

      is_used = is_used or visit.hold is :long
      expect notice_names()
        == [if is_used { "Turn taken - Ann.txt" } else { "Your turn - Ann.txt" }]
      wait(2s + 1s * visit.pause)
    }

    wait(90s)
    expect notice_names()
      == [if is_used { "Turn taken - Ann.txt" } else { "Turn passed - Ann.txt" }]
  })
}

test "whatever fails while a turn passes on, nobody loses their place" {
  set_time_limit(120s)
  with_share(["Budget.xlsx"], () => {
    options = "watch share --desk desk --quiet 1s --turn 3s"
    first = start_command(options)
    wait(1s)
    for person in ["Zoe", "Max", "Ann"] { ask(person, "Budget.xlsx") }
    expect becomes_true(5s, () => notice("Your turn - Zoe") != "")
    sync_share()
    wait(2s)
    simulate(() => wait(3s))

    expect notice_names().count(name => name.starts_with("Your turn")) <= 1
    first.signal(:kill)
    _ = first.wait_for_exit(1s)
    second = start_command(options)
    wait(20s)

    // A turn that the failure cut short is given again, so a name can come twice running.
    log = first.stderr() + second.stderr()
    var told = log.lines().filter_map(line => line.strip_prefix("Budget.xlsx: it's "))
    told.dedup()
    expect told == ["Zoe's turn", "Max's turn", "Ann's turn"]
    expect notice_names() == ["Ann", "Max", "Zoe"].map(person => "Turn passed - {person}.txt")
  })
}
