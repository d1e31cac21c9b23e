// What several of this folder's files start from. Each of the others runs the real main on a
// simulated machine, and has the tests of one subject.
import file_details
import io
import json
import server/scenarios { HostProcess, main_host, write_file }
import ../line { Outcome, Request }
import ../machine { ask, notice, start_watcher, status, turn_off_reports, wait_and_expect_notices }
import ../main { with_share }
import ../state { Place, State }

pub const rota_lock = "share/.~lock.Rota.ods#"
pub const budget_lock = "share/~$Budget.xlsx"

pub fn with_budget_open(scene: fn(HostProcess)) {
  with_share(["Budget.xlsx", "~$Budget.xlsx"], () => scene(start_watcher()))
}

// Nothing is reported, as on a network disk.
pub fn with_unreported_share(paths: [Str], scene: fn()) {
  with_share(paths, () => {
    turn_off_reports()
    _ = start_watcher()
    scene()
  })
}

// The first of these people has the turn for the first of these documents.
pub fn with_turn(documents: [Str], people: [Str], scene: fn(HostProcess)) {
  with_share(documents, () => {
    watcher = start_watcher("--turn 1m")
    for person in people { ask(person, documents[0]) }
    wait_and_expect_notices(["Your turn - {people[0]}"])
    scene(watcher)
  })
}

// Leaves the desk as a watcher from before would have, with Bob in line for `document`.
pub fn write_desk_with_place(asked: Str, document: Str, outcome: Outcome? = none) {
  write_file("desk/requests/Bob.txt", asked)
  dropped = main_host()
    .run_function(() => file_details.metadata_of(io.open("desk/requests/Bob.txt")).changed)
  place = Place { request: Request { name: "Bob.txt", asked, dropped }, document, outcome }
  write_file("desk/state.json", json.encode(State { places: [place] }))
}

pub fn expect_turn(person: Str, document: Str, words: Str) {
  expect notice("Your turn - {person}").cut('\n').0 == "{document} is {words}."
  expect status().lines().has("{document}: {words}")
}
