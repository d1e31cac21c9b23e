// An open document that moves while the watcher is down, has no reports, or can't see its folder.
import file_details
import io
import system
import server/scenarios {
  becomes_true, consistently, main_host, power_loss, read_file, wait, write_file,
}
import ../companions { in_excel }
import ../machine {
  ask, ask_and_wait, kill, make_folder, move, move_and_wait, notice, notice_names, put,
  put_and_wait, remove, remove_and_wait, replace_with_copy, start_watcher, status, sync_share,
  turn_off_reports, until_quiet, wait_and_expect_notices,
}
import ../main { with_share }
import ./scenes { expect_turn, with_unreported_share }

with scenarios

test "an open document that's moved to another folder unreported isn't free there" {
  with_unreported_share(["a/Budget.xlsx", "a/~$Budget.xlsx", "b/Other.xlsx"], () => {
    move("share/a/Budget.xlsx", "share/b/Final.xlsx")
    ask("Ann", "b/Final.xlsx")
    expect consistently(30s, () => notice("Your turn - Ann") == "")
    expect status() == "b/Final.xlsx: open in Excel\n  1. Ann"
  })
}

test "wherever an open document goes unreported, its turn comes after it's closed" {
  set_time_limit(120s)
  folders: List<Text> = ["", "a/", "a/deep/", "b/"]
  (from, to) = (folders[each(0..4)], "{folders[each(0..4)]}Final.xlsx")
  with_unreported_share(["{from}Budget.xlsx", "a/deep/Other.xlsx", "b/Other.xlsx"], () => {
    is_asked_first = each(true, false)
    if is_asked_first { ask("Ann", to) }
    put("share/{from}~$Budget.xlsx")
    wait(each(0s, 62s))  // by when a rescan has shown the session
    move("share/{from}Budget.xlsx", "share/{to}")
    if not is_asked_first { ask("Ann", to) }
    expect consistently(20s, () => notice("Your turn - Ann") == "")
    remove("share/{from}~$Budget.xlsx")
    expect becomes_true(15s, () => notice("Your turn - Ann").starts_with("{to} is free."))
  })
}

// Ann waits for A.ods, which is open. Bob and Cy ask once it has become B.ods.
fn expect_only_the_new_name_to_be_uncertain() {
  for (person, document) in [("Bob", "B.ods"), ("Cy", "Old.ods")] { ask(person, document) }
  expect consistently(15s, () => notice("Your turn - Bob") == "")
  expect notice_names() == ["Please check - Bob.txt", "Your turn - Cy.txt"]
  expect notice("Please check - Bob").lines()[0]
    == "Whether B.ods is free is uncertain, as .~lock.A.ods# could belong to A.ods or B.ods."
  remove("share/.~lock.A.ods#")
  wait(15s)
  expect notice("Your turn - Bob").starts_with("B.ods is free.")
  expect notice("Please check - Ann").starts_with("A.ods can't be found.")
}

test "an open document that's saved and renamed unseen is uncertain under its new name" {
  with_share(["Old.ods", "A.ods", ".~lock.A.ods#"], () => {
    is_stopped = each(true, false)
    if not is_stopped { turn_off_reports() }
    watcher = start_watcher()
    ask("Ann", "A.ods")
    wait(15s)
    if is_stopped { kill(watcher) }
    replace_with_copy("share/A.ods")
    move("share/A.ods", "share/B.ods")
    if is_stopped { _ = start_watcher() }
    expect_only_the_new_name_to_be_uncertain()
  })
}

test "an untraced document is uncertain though its folder is renamed too, or the desk is older" {
  with_share(["d/Old.ods", "d/A.ods", "d/.~lock.A.ods#"], () => {
    watcher = start_watcher()
    kill(watcher)
    if each(true, false) {
      state = read_file("desk/state.json") else ""
      (older, newer) = state.cut_text(`,"seen_at"`)
      expect newer is not none
      put("desk/state.json", older + "}}")
    }

    replace_with_copy("share/d/A.ods")
    move("share/d/A.ods", "share/d/B.ods")
    if each(true, false) { move("share/d", "share/e") }
    _ = start_watcher()
    for (person, document) in [("Bob", "B.ods"), ("Cy", "Old.ods")] { ask(person, document) }
    wait(15s)
    expect notice_names() == ["Please check - Bob.txt", "Your turn - Cy.txt"]
  })
}

test "a deleted neighbor leaves the board, or isn't found if someone waits for it" {
  with_share(["mon.csv", "~$mon.csv"], () => {
    _ = start_watcher()
    remove("share/mon.csv")
    for number in 0..3 { put("share/tue-{number}.csv") }
    ask_and_wait("Ann", "tue-0.csv")
    for number in 0..2 { remove_and_wait("share/tue-{number}.csv") }
    expect status().lines() == [
      "mon.csv: open in Excel",
      "tue-0.csv: not found",
      "  1. Ann",
      "tue-2.csv: uncertain, as ~$mon.csv could belong to mon.csv or tue-2.csv",
    ]
  })
}

// Why the watcher doesn't see what happens.
type Blindness = killed | power_cut | no_reports

// What was known of the document before that.
type Acquaintance = awaited | open | awaited_and_open | listed

type Deed =
  | save
  | save_with_date(hours_off: i8)  // The editor's computer has the wrong time.
  | rename
  | rename_over_neighbor
  | change_neighbor
  | make_neighbor
  | move_in_old_neighbor

type Deeds = List<Deed> where it.size <= 5

// The documents in share/d. `touched` has those that may have been the one that's being edited.
data Folder { edited: Text, was_saved: Bool = false, touched: Set<Text> = Set() }

fn Folder.act(edit self, deed: Deed, new_name: Text) {
  path = "share/d/{@edited}"
  match deed {
    :save => replace_with_copy(path)
    :save_with_date(hours_off) => {
      replace_with_copy(path)
      date = system.FileTime.of(Clock.now() + 1h * hours_off)
      main_host().run_function(() => file_details.set_times(system.any_path(path), date, date))
    }
    :rename | :rename_over_neighbor => {
      @edited = if deed is :rename { new_name } else { "Near.ods" }
      move(path, "share/d/{@edited}")
      @touched.retain(name => "share/d/{name}" != path)
    }
    :change_neighbor => put("share/d/Busy.ods", new_name)
    :make_neighbor => put("share/d/{new_name}")
    :move_in_old_neighbor => move("archive/{new_name}", "share/d/{new_name}")
  }

  if deed is :save | :save_with_date(_) { @was_saved = true }
  if deed is :change_neighbor { @touched.add("Busy.ods") }
  if deed is :make_neighbor | :move_in_old_neighbor { @touched.add(new_name) }
}

test "whatever happens unseen, the edited document isn't free, and an untouched one is" (
  blindness: Blindness,
  known: Acquaintance,
  deeds: Deeds,
  restarts_again: Bool,
) {
  set_time_limit(120s)
  with_share(["d/A.ods", "d/Old.ods", "d/Near.ods", "d/Busy.ods", "d/Edited.ods"], () => {
    for at in 0..deeds.size { write_file("archive/{at}.ODS", "contents") }
    if blindness is :no_reports { turn_off_reports() }
    options = "--quiet 3s --rescan 5s"
    var watcher = start_watcher(options)
    is_open = known is :open | :awaited_and_open
    if is_open { put("share/d/.~lock.A.ods#") }
    if known is :awaited | :awaited_and_open { ask("Ann", "d/A.ods") }
    wait(2s)
    put("share/d/Edited.ods", "while the watcher could still see it")
    wait(8s)

    sync_share()
    if blindness is :power_cut { power_loss() }
    if blindness is not :no_reports { kill(watcher) }
    if not is_open { put("share/d/.~lock.A.ods#") }
    var folder = Folder { edited: "A.ods" }
    for at, deed in deeds { folder.act(deed, "{at}.ODS") }
    for path in ["d/Other.odt", "Elsewhere.ods"] { put("share/{path}") }
    if blindness is not :no_reports { watcher = start_watcher(options) }

    // A file that's unchanged can be traced, if the watcher knew which it was.
    is_lost = folder.edited != "A.ods"
      and (folder.was_saved or (known is :listed and blindness is not :no_reports))
    others = ["Old.ods", "Edited.ods", "Other.odt", "Elsewhere.ods"].map(name => copy name)
      + folder.touched.keys()
    remove("desk/requests/Ann.txt")
    for name in others + [folder.edited] { ask(name, name) }
    for _ in 0..if restarts_again { 2 } else { 1 } {
      expect consistently(12s, () => notice("Your turn - {folder.edited}") == "")
      for name in others {
        is_held_up = is_lost and folder.touched.has(name)
        expect (notice("Your turn - {name}") == "") == is_held_up
        expect notice("Please check - {name}").contains(".~lock.A.ods# could") == is_held_up
      }

      kill(watcher)
      watcher = start_watcher(options)
    }

    remove("share/d/.~lock.A.ods#")
    wait(8s)
    for name in others + [folder.edited] {
      expect notice("Your turn - {name}").contains("{name} is free.")
    }
  })
}

test "a document that was renamed while open still is when its folder comes out of a bin" {
  with_share(["F/B.xlsx", "#recycle/Old.xlsx"], () => {
    watcher = start_watcher()
    put_and_wait("share/F/~$B.xlsx", in_excel("Dee Smith"))
    ask_and_wait("Ann", "F/B.xlsx")
    move_and_wait("share/F/B.xlsx", "share/F/C.xlsx")
    move_and_wait("share/F", "share/#recycle/F")
    meanwhile = each("nothing", "restart", "closing")
    if meanwhile == "restart" {
      kill(watcher)
      _ = start_watcher()
      wait(until_quiet)
    }

    if meanwhile == "closing" { remove_and_wait("share/#recycle/F/~$B.xlsx") }
    move_and_wait("share/#recycle/F", "share/F")
    if meanwhile == "closing" { return expect_turn("Ann", "F/C.xlsx", "free") }
    expect status() == "F/C.xlsx: open in Excel by Dee Smith\n  1. Ann"
    wait_and_expect_notices([])
    remove_and_wait("share/F/~$B.xlsx")
    expect_turn("Ann", "F/C.xlsx", "free (last closed by Dee Smith)")
  })
}

// How a folder gets out of the watcher's sight for longer than the quiet time.
type Hiding = in_a_bin | file_by_file | at_a_restart | renamed_unreported

// What happens while it's there.
type Unseen = nothing | restart | rename | save | rewrite_companion | remake_companion

data Outing { hiding: Hiding, unseen: Unseen, has_new_name: Bool }
type Outings = List<Outing> where 1 <= it.size <= 3

fn move_folder(from: Str, to: Str, by_file: Bool) {
  if not by_file { return move(from, to) }
  make_folder(to)
  for name in main_host().run_function(() => io.list_names(system.any_path(from))) {
    move("{from}/{name}", "{to}/{name}")
  }

  remove(from)
}

test "however its folder goes out of sight and returns, a renamed document is open until it's closed" (
  outings: Outings,
  is_name_reused: Bool,
  is_rename_recent: Bool,
) {
  set_time_limit(120s)
  with_share(["F/B.xlsx", "F/~$B.xlsx", "F/Other.xlsx", "#recycle/Old.xlsx"], () => {
    if outings.any(outing => outing.hiding is :renamed_unreported) { turn_off_reports() }

    options = "--quiet 2s --rescan 10s"
    var watcher = start_watcher(options), folder = "share/F", name = "C.xlsx"
    ask("Ann", "B.xlsx")
    wait(2s)
    move("share/F/B.xlsx", "share/F/C.xlsx")
    if is_name_reused { put("share/F/B.xlsx") }
    wait(if is_rename_recent { 2s } else { 6s })

    // After a restart, a rename that hadn't settled is only traced if the file is unchanged.
    is_untraced = is_rename_recent
      and not is_name_reused
      and outings[0].hiding is :at_a_restart
      and outings[0].unseen is :save
    is_in_doubt = is_name_reused or is_untraced
    for at, outing in outings {
      is_renamed = outing.hiding is :renamed_unreported
      away = if is_renamed { "share/G{at}" } else { "share/#recycle/{at}" }
      back = if is_renamed or outing.has_new_name { "share/G{at}" } else { copy folder }
      if outing.hiding is :at_a_restart { kill(watcher) }
      move_folder(folder, away, by_file: outing.hiding is :file_by_file)
      if outing.hiding is :at_a_restart { watcher = start_watcher(options) }
      wait(6s)
      match outing.unseen {
        :nothing => {}
        :restart => {
          kill(watcher)
          watcher = start_watcher(options)
        }
        :rename => move("{away}/{replace(edit name, "{at}.xlsx")}", "{away}/{at}.xlsx")
        :save => replace_with_copy("{away}/{name}")
        // Nothing would show that a changed companion in another folder is the same session's.
        _ if outing.hiding is :file_by_file => {}
        :rewrite_companion => put("{away}/~$B.xlsx", "again")
        :remake_companion => replace_with_copy("{away}/~$B.xlsx")
      }

      if not is_renamed {
        move_folder(away, back, by_file: outing.hiding is :file_by_file)
      }

      folder = back
      wait(12s)
      ask("Bob", "{folder.trim_prefix("share/")}/{name}")
      wait(6s)
      expect not watcher.stderr().contains("'s turn")
      expect status().contains("/{name}: {if is_in_doubt { "uncertain" } else { "open" }}")
      was_other_moved = outings[..=at].any(each => each.hiding is :file_by_file)
      expect status().contains("Other.xlsx") == (is_untraced and was_other_moved)
    }

    remove("{folder}/~$B.xlsx")
    expect becomes_true(6s, () => status().contains("/{name}: free"))
  })
}
