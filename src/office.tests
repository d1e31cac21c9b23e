// A day at an office, which checks all that the watcher says against the rules in NOTES.md.
import server/scenarios { HostProcess, start_command, wait, write_file }
import ./machine { ask, move, notice_names, put, remove, start_watcher }

pub type Seconds = Int where 0 <= it <= 6
pub type Person = ann | bob | cy

pub type Step =
  | open
  | close
  | save(gap: Seconds)  // The document and its companion are away for half this many seconds.
  | rename
  | request(Person)
  | idle(Seconds)
  | restart

pub type Steps = List<Step> where it.size <= 12

const office_options = "--quiet 4s --turn 5s"

// Colleagues who work on one document, and check what they're told by what they know themselves.
type Office {
  watcher: HostProcess,
  document: Text = "v0.xlsx",
  renames: Int = 0,
  companion: Text? = none,
  opened_at: MonotonicTime = MonotonicTime.distant_past(),
  line: List<Text> = [],
  told: Text? = none,
}

fn Office.check(edit self) {
  names = notice_names()
  turns = names.filter_map(name => name.strip_prefix("Your turn - ")).map(name => copy name)
  expect turns.size <= 1

  // Nobody leaves the line without having had their turn.
  while @line.first() is some(first)
      and (names.has("Turn taken - {first}") or names.has("Turn passed - {first}")) {
    expect @told == first
    @line.remove(0)
    @told = none
  }

  person = turns.first() else return
  expect @line.first() == person

  // A notice that came just before a session began takes a round or two to go.
  expect @companion is none or Clock.monotonic() - @opened_at <= 2.5s
  @told = person
}

fn Office.pass(edit self, time: Duration) {
  for _ in 0..time / 500ms {
    wait(500ms)
    @check()
  }
}

fn Office.act(edit self, step: Step) {
  match step {
    :open => if @companion is none {
      put("share/~${@document}")
      (@companion, @opened_at) = ("share/~${@document}", Clock.monotonic())
      @pass(1.5s)
    }
    :close => if @companion.take() is some(companion) { remove(companion) }
    :save(gap) => if copy @companion is some(companion) {
      remove(companion)
      move("share/{@document}", "share/1F2E.tmp")
      @pass(500ms * gap)
      put("share/{@document}", "saved")
      remove("share/1F2E.tmp")
      put(companion)
    }
    :rename => {
      @renames += 1
      move("share/{@document}", "share/v{@renames}.xlsx")
      @document = "v{@renames}.xlsx"
    }
    :request(person) => if not @line.has("{person.name}.txt") {
      ask(person.name, @document)
      wait(1.5s)  // Their last request's notice goes in this time.
      @line.push("{person.name}.txt")
      @check()
    }
    :idle(seconds) => @pass(1s * seconds)
    :restart => {
      @pass(1.5s)
      @watcher.signal(:kill)
      _ = @watcher.wait_for_exit(1s)
      @watcher = start_command("watch share --desk desk {office_options}")
      @pass(1.5s)
    }
  }
}

pub fn play(steps: [Step]) {
  write_file("share/v0.xlsx", "contents")
  var office = Office { watcher: start_watcher(office_options) }
  office.act(:open)
  office.act(:request(:cy))
  for step in steps { office.act(step) }

  // In the end, everybody gets their turn.
  office.pass(8s)
  office.act(:close)
  for _ in 0..60 {
    if office.line.is_empty() { break }
    office.pass(1s)
  }

  expect office.line.is_empty()
}
