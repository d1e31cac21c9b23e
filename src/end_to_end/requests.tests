// How requests are read, and the order in which they line up.
import file_details
import server/scenarios { main_host, wait }
import ../companions { in_excel }
import ../machine {
  ask, ask_and_wait, make_folder, move, notice, put, queue, remove, start_watcher, status,
  until_quiet, wait_and_expect_notices,
}
import ../main { with_share }
import ../office
import ./scenes { expect_turn, with_budget_open, with_turn, with_unreported_share }

with scenarios

test "requests that arrive together line up in the order that they came" {
  with_budget_open(_ => {
    for person in ["Zoe", "Ann", "Max"] { ask(person, "budget.xlsx") }
    wait(2s)
    expect status() == "Budget.xlsx: open in Excel\n  1. Zoe\n  2. Ann\n  3. Max"
  })
}

test "requests that arrive while others are being read line up in the order that they came" {
  with_budget_open(_ => {
    for number in 0..20 { ask("Other {number}", "") }
    for person in ["Ann", "Bob", "Zoe"] { ask(person, "") }
    wait(2s + 50ms * each(0..26))
    for person in ["Bob", "Zoe", "Ann"] { ask(person, "Budget.xlsx") }
    wait(4s)
    expect queue() == "1. Bob  2. Zoe  3. Ann"
  })
}

test "saving a request again keeps its place, and deleting it gives the place up" {
  with_budget_open(_ => {
    for person in ["Zoe", "Ann", "Max"] { ask(person, "Budget.xlsx") }
    wait(2s)
    for person in ["Zoe", "Ann"] { remove("desk/requests/{person}.txt") }
    wait(5s)
    ask("Zoe", "BUDGET.xlsx\nThank you")
    wait(10s)
    expect queue() == "1. Zoe  2. Max"
    ask("Zoe", "Other.xlsx")
    wait(2s)
    ask("Zoe", "Budget.xlsx")
    wait(2s)
    expect queue() == "1. Max  2. Zoe"
  })
}

test "new permissions on a finished request count as asking again" {
  with_turn(["B.xlsx"], ["Ann", "Bob"], _ => {
    put("share/~$B.xlsx", in_excel("Ann Lee"))
    wait_and_expect_notices(["Turn taken - Ann"])
    main_host().run_function(() => file_details.chmod("desk/requests/Ann.txt", 0o600))
    wait_and_expect_notices([])
    expect queue() == "1. Bob  2. Ann"
  })
}

test "someone who changes to a document that isn't there is ahead of whoever asks next" {
  with_budget_open(_ => {
    ask("Zoe", "Budget.xlsx")
    wait(3s)
    for person in ["Zoe", "Ann"] { ask(person, "New.xlsx") }
    wait(4s)
    expect queue() == "1. Zoe  2. Ann"
  })
}

test "a request for a document that isn't there keeps its place if only its case changes" {
  with_budget_open(_ => {
    for person in ["Zoe", "Ann"] { ask(person, "New.xlsx") }
    wait(3s)
    ask("Zoe", "new.xlsx")
    wait(4s)
    put("share/New.xlsx")
    wait(2s)
    expect queue() == "1. Zoe  2. Ann"
  })
}

// Only the first is there while people ask.
table Wish | path: Str {
  budget   | "a/Budget.xlsx"
  plan     | "a/Plan.xlsx"
  rota     | "a/Rota.xlsx"
}

data Asking { person: office.Person, wish: Wish, is_windows_style: Bool }
type Askings = List<Asking> where it.size <= 12

test "however requests are changed, each line is in the order of asking" (askings: Askings) {
  set_time_limit(120s)
  with_share(["a/Budget.xlsx", "a/~$Budget.xlsx"], () => {
    _ = start_watcher()
    var line = List<Asking>(), unread = Set<Text>()
    for next in askings {
      // A request that's replaced before it's read counts for nothing, so give it time.
      if unread.has(next.person.name) {
        wait(4s)
        unread.clear()
      }

      unread.add(next.person.name)
      path = next.wish.path
      ask(
        next.person.name,
        if next.is_windows_style { path.upper_ascii().replace("/", "\\") } else { path },
      )
      line.retain(place => place.person != next.person or place.wish == next.wish)
      if line.all(place => place.person != next.person) { line.push(next) }
    }

    wait(4s)
    for name in ["Plan", "Rota", "~$Plan", "~$Rota"] { put("share/a/{name}.xlsx") }
    wait(until_quiet)
    var expected = List<Text>()
    for wish in Wish.all {
      expected.push("{wish.path}: open in Excel")
      for at, place in line.filter(place => place.wish == wish) {
        expected.push("  {at + 1}. {place.person.name}")
      }
    }

    expect status() == expected.join("\n")
  })
}

test "a request with an old folder in it keeps its place if no other document has that name" {
  with_budget_open(_ => {
    for person in ["Zoe", "Ann"] { ask(person, "Budget.xlsx") }
    wait(2s)
    ask("Zoe", "Last year/Budget.xlsx")
    wait(5s)
    expect queue() == "1. Zoe  2. Ann"
  })
}

test "an editor's own files and an empty file aren't requests, and a link isn't followed" {
  with_budget_open(_ => {
    for name in ["~$Ann.txt", ".Ann.txt.swp", "Ann.txt~", "Thumbs.db", "Stock.ldb"] {
      put("desk/requests/{name}", "Budget.xlsx")
    }

    ask("New Text Document", "")
    main_host().run_function(() => file_details.make_symlink("../status.txt", "desk/requests/Eve"))
    wait(2s)
    expect queue() == "" and status().contains("can't read the request Eve")
  })
}

test "a request's name can have 240 bytes, and no more" {
  with_share(["B.xlsx"], () => {
    _ = start_watcher()
    (too_long, longest) = ("a".repeat(241 - ".txt".size), "b".repeat(240 - ".txt".size))
    ask_and_wait(too_long, "B.xlsx")
    expect status().lines().any(line => line.starts_with("can't read the request"))
    expect queue() == ""
    ask_and_wait(longest, "B.xlsx")
    expect_turn(longest, "B.xlsx", "free")
  })
}

test "a name that begins with # is an ordinary one, for a document or a request" {
  with_budget_open(_ => {
    move("share/Budget.xlsx", "share/#2 Budget.xlsx")
    for person in ["Ann", "#14 Bob"] { ask(person, "#2 Budget.xlsx") }
    wait(15s)
    expect status() == "#2 Budget.xlsx: open in Excel\n  1. Ann\n  2. #14 Bob"
  })
}

test "a request that can't be served says why" {
  with_share(["a/Plan.docx", "b/Plan.docx"], () => {
    _ = start_watcher()
    for (person, text) in [("Ann", "Plan.docx"), ("Bob", "PK\u{0}"), ("Cy", "../desk/status.txt")] {
      ask(person, text)
    }

    wait(13s)
    expect notice("Please check - Ann").contains("it's for: a/Plan.docx or b/Plan.docx.")
    expect notice("Please check - Bob").contains("has to be a text file")
    expect notice("Please check - Cy").contains("can't be found")
  })
}

test "a request for a document that's too new to have been listed isn't refused" {
  with_unreported_share(["2027/Budget.xlsx", "2028/Other.xlsx"], () => {
    put("share/2028/Budget.xlsx")
    ask("Ann", "2028/Budget.xlsx")
    wait(2s)
    expect queue() == "1. Ann"
  })
}

test "a path means the same whether or not its document was there at the last rescan" {
  (asked, listed) = each(
    ("hr/2028/Pay.xlsx", "hr/2028/Other.xlsx"),
    ("2028/pay.xlsx", "hr/2028/Other.xlsx"),
    (`HR\2028\Pay.xlsx`, "hr/Other.xlsx"),
    (`S:\hr\2028\Pay.xlsx`, "hr/Other.xlsx"),
    ("hr/2028/Pay.xlsx", "Other.xlsx"),
  )
  with_unreported_share(["2027/Pay.xlsx", listed], () => {
    make_folder("share/hr/2028")
    for name in ["Pay.xlsx", "~$Pay.xlsx"] { put("share/hr/2028/{name}") }
    ask("Ann", asked)
    wait(70s)
    ask("Bob", asked)
    wait(3s)
    expect notice("Please check - Ann") == notice("Please check - Bob")
    expect queue() == if notice("Please check - Bob") == "" { "1. Ann  2. Bob" } else { "" }
  })
}
