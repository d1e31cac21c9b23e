// A day at an office, which checks all that the watcher says against the rules in NOTES.md. It goes
// by what the colleagues know themselves, and shares no code with the program.
import io
import server/scenarios { HostProcess, main_host, read_file, start_command, wait, write_file }
import ./machine { ask, move, notice, notice_names, put, remove, start_watcher, status }

const quiet = 4s
const turn_length = 5s
const options = "--quiet {quiet} --turn {turn_length}"

// The colleagues look at their notices this often.
const glance = 500ms

// By this time, the watcher has finished a round that began after something happened.
const lag = 2s

// Word gives the last two the same companion.
pub table Title | first_path: Str {
  budget        | "Finance/Budget.xlsx"
  report        | "Report2027.docx"
  export        | "Export2027.docx"
}

pub type Program = microsoft | libre
pub type Person = ann | bob | cy
pub type Seconds = Int where 0 <= it <= 6

// A step is about the document that the office last turned to.
pub type Step =
  | turn_to(Title)
  | open(Program)
  | close
  | save(gap: Seconds)  // The document and its companion are away for half this many seconds.
  | rename
  | request(Person)
  | idle(Seconds)
  | restart

pub type Steps = List<Step> where it.size <= 16

const long_ago = MonotonicTime.distant_past()

fn since(time: MonotonicTime) -> Duration { Clock.monotonic() - time }

type Editor { companion: Text, opened_at: MonotonicTime }

type Paper {
  folder: Text,
  name: Text,
  contents: Text = "contents",
  editor: Editor? = none,
  closed_at: MonotonicTime = long_ago,
  renamed_at: MonotonicTime = long_ago,
}

fn Paper.path(self) -> Text { "{@folder}{@name}" }

fn Paper.companion(self, program: Program) -> Text {
  match program {
    :microsoft => "{@folder}~${if @name.ends_with(".docx") { @name[2..] } else { @name }}"
    :libre => "{@folder}.~lock.{@name}#"
  }
}

type Turn {
  text: Text,  // its notice, which has the time that it ends
  not_before: MonotonicTime,
  seen_at: MonotonicTime,
  has_gone: Bool = false,
}

// `paper` is a position in the office's `papers`.
type Place { person: Text, paper: Int, asked_at: MonotonicTime, turn: Turn? = none }

type Office {
  watcher: HostProcess,
  papers: List<Paper>,
  at_hand: Int = 0,
  names_used: Int = 0,
  line: List<Place> = [],
  checked_at: MonotonicTime = long_ago,
  restarted_at: MonotonicTime = long_ago,
}

// Returns the words of each notice, by its name without ".txt", all as they are at one moment.
fn read_notices() -> Map<Text, Text> {
  main_host().edit_disk((edit disk) => {
    var notices = Map<Text, Text>()
    for path, contents in disk.files {
      name = path.strip_prefix("desk/notices/")?.strip_suffix(".txt") else continue
      notices[name] = contents.utf8_lossy()
    }

    notices
  })
}

fn Office.check(edit self) {
  notices = read_notices()
  @line = @line.filter(place => not @is_over(place, notices))
  for at in 0..@line.size {
    text = notices.get("Your turn - {@line[at].person}") else ""
    @check_lost_turn(at, text)
    if text != "" { @check_turn(at, text) }
  }

  for name, _ in notices {
    person = name.strip_prefix("Your turn - ") else continue
    expect @line.any(place => place.person == person)
  }

  @checked_at = Clock.monotonic()
  @check_shortened_name()
}

// Rule 3: nobody leaves the line unless they had their whole turn, or the document was opened.
fn Office.is_over(self, place: Place, notices: Map<Text, Text>) -> Bool {
  has_passed = notices.has("Turn passed - {place.person}")
  if not has_passed and not notices.has("Turn taken - {place.person}") { return false }
  turn = place.turn else {
    expect since(place.asked_at) < lag  // It's the notice for their last request.
    return false
  }

  paper = @papers[place.paper]
  if has_passed {
    expect since(turn.not_before) >= turn_length
  } else {
    expect paper.editor is not none or paper.closed_at >= turn.not_before - glance
  }

  true
}

// Rule 3: a turn is only taken back for a reason.
fn Office.check_lost_turn(edit self, at: Int, text: Str) {
  paper = @line[at].paper
  turn = copy @line[at].turn else return
  if turn.text == text { return }
  if text == "" and not turn.has_gone {
    @line[at].turn = Turn { ..turn, has_gone: true }  // The notice of its end may be on its way.
    return
  }

  expect max(@papers[paper].renamed_at, @restarted_at) >= turn.not_before - glance
    or @may_be_uncertain(paper)
  @line[at].turn = none
}

fn Office.check_turn(edit self, at: Int, text: Str) {
  place = copy @line[at]
  paper = @papers[place.paper]

  // Rule 2: nobody who asked earlier is still in line.
  expect @line[..at].all(ahead => ahead.paper != place.paper)

  // Rule 1: a notice from before a session is soon taken back.
  edited_for = if paper.editor is some(editor) { since(editor.opened_at) } else { 0s }
  if place.turn is some(turn) {
    expect edited_for <= lag
    expect since(turn.seen_at) <= turn_length + lag  // Rule 3: an unused turn passes on.
    return
  }

  // A new one can only cross with what has happened in the last moment.
  expect edited_for < glance * 2
  expect text.starts_with("{paper.path()} is free.") or since(paper.renamed_at) < glance * 2
  @line[at].turn = Turn { text, not_before: @checked_at, seen_at: Clock.monotonic() }
}

fn Office.may_be_uncertain(self, paper: Int) -> Bool {
  twins = @papers[Int(Title.report)..=Int(Title.export)]
  paper != Int(Title.budget)
    and twins.any(twin => twin.editor is not none or since(twin.closed_at) < lag)
}

// Rule 4: while one companion fits both documents, the board doesn't guess, and nobody is told.
fn Office.check_shortened_name(self) {
  twins = @papers[Int(Title.report)..=Int(Title.export)]
  if twins.any(twin => twin.renamed_at != long_ago) { return }
  is_shared = twins.any(twin => {
    twin.editor is some(editor)
      and editor.companion == "~$port2027.docx"
      and since(editor.opened_at) > quiet + lag
  })

  if not is_shared { return }

  board = status()
  for twin in twins {
    expect board.contains("{twin.name}: uncertain") or board.contains("{twin.name}: open in Libre")
  }

  expect @line.all(place => place.paper == Int(Title.budget) or place.turn is none)
}

fn Office.pass(edit self, time: Duration) {
  for _ in 0..time / glance {
    wait(glance)
    @check()
  }
}

fn Office.act(edit self, step: Step) {
  match step {
    :turn_to(title) => @at_hand = Int(title)
    :open(program) => @open(program)
    :close => @papers[@at_hand].close()
    :save(gap) => @save(500ms * gap)
    :rename => @rename()
    :request(person) => @request(person.name)
    :idle(seconds) => @pass(1s * seconds)
    :restart => @restart()
  }
}

fn Office.open(edit self, program: Program) {
  companion = @papers[@at_hand].companion(program)
  if @papers[@at_hand].editor is not none { return }
  if @papers.any(paper => paper.editor?.companion == companion) { return }
  put("share/{companion}")
  @papers[@at_hand].editor = Editor { companion, opened_at: Clock.monotonic() }
  @pass(lag)
}

fn Paper.close(edit self) {
  editor = @editor.take() else return
  remove("share/{editor.companion}")
  @closed_at = Clock.monotonic()
}

fn Office.save(edit self, gap: Duration) {
  companion = copy @papers[@at_hand].editor?.companion else return
  path = "share/{@papers[@at_hand].path()}"
  remove("share/{companion}")
  move(path, "share/1F2E.tmp")
  @pass(gap)
  @papers[@at_hand].contents.add(", saved")
  put(path, @papers[@at_hand].contents)
  remove("share/1F2E.tmp")
  put("share/{companion}")
}

fn Office.rename(edit self) {
  @names_used += 1
  edit paper = @papers[@at_hand]
  before = paper.path()
  paper.name = "Version {@names_used}.{paper.name.cut('.').1 else ""}"
  paper.renamed_at = Clock.monotonic()
  move("share/{before}", "share/{paper.path()}")
}

fn Office.request(edit self, person: Str) {
  if @line.any(place => place.person == person) { return }
  ask(person, @papers[@at_hand].path())
  @line.push(Place { person, paper: @at_hand, asked_at: Clock.monotonic() })
}

// Rule 7: the line is checked as before.
fn Office.restart(edit self) {
  @pass(lag)
  @watcher.signal(:kill)
  _ = @watcher.wait_for_exit(1s)
  @watcher = start_command("watch share --desk desk {options}")
  @restarted_at = Clock.monotonic()
  @pass(lag)
}

// Everybody whose document is available gets their turn, whatever holds up the others.
fn Office.serve(edit self, is_held_up: fn(Office, Int) -> Bool) {
  for _ in 0..60 {
    if @line.all(place => is_held_up(self, place.paper)) { return }
    @pass(1s)
  }

  expect @line.all(place => is_held_up(self, place.paper))
}

// Rule 6: the share has what the colleagues left there.
fn Office.check_share(self) {
  entries = main_host().run_function(() => io.walk("share", _ => true))
  companions = @papers.filter_map(paper => paper.editor?.companion)
  expect entries.filter(entry => entry.stat.kind is :file).map(entry => entry.name).sorted()
    == (@papers.map(paper => paper.path()) + companions).sorted()
  for paper in @papers { expect read_file("share/{paper.path()}") == paper.contents }
}

pub fn play(steps: [Step]) {
  papers = Title.all.map(title => {
    write_file("share/{title.first_path}", "contents")
    name = title.first_path.trim_prefix("Finance/")
    Paper { folder: title.first_path.trim_suffix(name), name }
  })

  var office = Office { watcher: start_watcher(options), papers }
  for step in steps { office.act(step) }

  office.pass(quiet * 2)
  office.serve((now, paper) => now.papers[paper].editor is not none or now.may_be_uncertain(paper))
  office.check_share()
  for edit paper in office.papers { paper.close() }
  office.serve((_, _) => false)
}
