const turn = 5m
const quiet = 10s

fn line_of(requests: [(Text, Text)]) -> Line {
  var line = Line.new()
  for (name, document) in requests {
    request = Request { name, asked: document, dropped: FileTime.from_seconds(0) }
    line.join(Ticket { request, document, stage: :waiting })
  }

  line
}

fn session_of(fits: [Text]) -> Evidence {
  Evidence { companion: "~$a", program: "Word", phase: :live, fits }
}

fn word_for(stage: Stage) -> Text {
  match stage {
    :waiting => "waiting"
    :told(_) => "told"
    :opened(_) => "opened"
    :doubted(_) => "doubted"
    :done(outcome) => "{outcome}"
  }
}

// Plays a round in which every document stands the same way, and returns each ticket's stage.
// `others` are its sessions besides the one that the standing gives.
fn Line.round(edit self, standing: Standing, elapsed: Duration, others: [Evidence] = []) -> Text {
  now = MonotonicTime.distant_past() + elapsed
  sessions: List<Evidence> = if standing is :open(found) | :uncertain(found) { [found] } else { [] }
  for at in 0..@tickets.size {
    @review_turn(at, standing, sessions + others, now, turn, quiet)
    if @is_due(at, standing) { @start_turn(at, standing, now) }
  }

  @tickets.map(ticket => word_for(ticket.stage)).join(" ")
}

test "each document's people are told in order, and an unused turn passes on" {
  var line = line_of([("Zoe", "a"), ("Ann", "a"), ("Bob", "b"), ("Cy", "a")])
  expect line.round(:busy, 0s) == "waiting waiting waiting waiting"
  expect line.round(:free, 1m) == "told waiting told waiting"
  expect line.round(:free, 6m - 1us) == "told waiting told waiting"
  expect line.round(:free, 6m) == "passed told passed waiting"
  expect line.round(:open(session_of(["a"])), 7m) == "passed taken passed waiting"
  expect line.wanted() == Set.of(["a"])
  expect line.round(:free, 1h) == "passed taken passed told"
}

test "someone keeps their place if the document becomes uncertain or goes missing" {
  var line = line_of([("Ann", "a"), ("Bob", "a")])
  _ = line.round(:free, 0s)
  expect line.round(each(:missing, :moving, :uncertain(session_of(["a", "b"]))), 1h)
    == "waiting waiting"
  expect line.round(:free, 2h) == "told waiting"
  expect line.round(:free, 2h + 4m) == "told waiting"
}

test "leaving gives the turn to the next person" {
  var line = line_of([("Ann", "a"), ("Bob", "a")])
  _ = line.round(:free, 0s)
  line.leave(0)
  expect line.round(:free, 1s) == "told"
}

test "two lines merge in the order that people asked" {
  var line = line_of([("Ann", "a"), ("Bob", "b"), ("Cy", "c")])
  expect line.round(:free, 0s) == "told told told"
  line.follow_rename("a", "b")
  expect line.round(:free, 1s) == "told waiting told"
}

fn is_own(request: Text, editor: Str) -> Bool {
  line_of([(request, "a")]).tickets[0].request.is_from(editor)
}

test "a name is mine if my request's is the whole of it or its first word" {
  expect is_own(each("ann.txt", "ANN.TXT", "Ann", "Ann .txt", "ann lee.txt"), "Ann Lee")
  expect is_own("ZOE\u{308}.txt", each("Zoë", "Zoë Łuk", "Zoë\u{3000}Łuk"))
  expect not is_own("ann.txt", each("Anna Lee", "Lee Ann", "Ann-Marie", "An"))
  expect not is_own("Ann Lee.txt", each("Ann Roy", "Ann", "Ann Lee Roy"))
}

fn opened_by(editor: Text?) -> Evidence { Evidence { ..session_of(["a"]), editor } }

test "a place is only kept if every session that has the document open is someone else's" {
  var line = line_of([("Ann", "a")])
  _ = line.round(:free, 0s)
  (other, stage) = each(
    (opened_by("Eve"), "waiting"),
    (opened_by("Ann Lee"), "taken"),
    (opened_by(none), "taken"),
    (Evidence { ..opened_by("Ann Lee"), phase: :leftover }, "waiting"),
    (session_of(["a", "b"]), "waiting"),
  )
  expect line.round(:open(opened_by("Dee")), 1m, [other]) == stage
}

fn nameless_since(elapsed: Duration) -> Evidence {
  Evidence { ..session_of(["a"]), opened_at: MonotonicTime.distant_past() + elapsed }
}

test "each nameless session has the whole quiet time, however late in the turn" {
  var line = line_of([("Ann", "a"), ("Bob", "a")])
  _ = line.round(:free, 0s)
  (first, second) = (nameless_since(turn - 1s), nameless_since(turn + 5s))
  expect line.round(:open(first), turn + 9s - 1us) == "opened waiting"
  expect line.round(:open(opened_by("Dee")), turn + 15s - 1us, [second]) == "opened waiting"
  expect line.round(:open(opened_by("Dee")), turn + 15s, [second]) == "taken waiting"
}

test "a session that has closed nameless by the next look takes the turn" {
  var line = line_of([("Ann", "a")])
  _ = line.round(:free, 0s)
  expect line.round(:open(nameless_since(1s)), 1s) == "opened"
  expect line.round(each(:free, :busy, :held, :moving, :missing), 1m) == "taken"
}

test "an uncertain session only takes the turn if it's new, and in that person's name" {
  var line = line_of([("Ann", "a")])
  _ = line.round(:free, 1m)
  (since, stage) = each((1m, "waiting"), (1m + 1us, "taken"))
  doubt = Evidence { ..nameless_since(since), fits: ["a", "b"], editor: "Ann Lee" }
  expect line.round(:uncertain(session_of(["a", "c"])), 2m, [doubt]) == stage
}

test "an uncertain session that has closed nameless by the next look leaves the place" {
  var line = line_of([("Ann", "a"), ("Bob", "a")])
  _ = line.round(:free, 0s)
  doubt = Evidence { ..nameless_since(1s), fits: ["a", "b"] }
  expect line.round(:uncertain(doubt), 1s) == "doubted waiting"
  expect line.round(:free, 1h) == "told waiting"
}
