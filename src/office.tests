// A day at an office, which checks all that the watcher says against the rules in NOTES.md. It goes
// by what the colleagues know themselves, and shares no code with the program.
import io
import system
import server/scenarios {
  HostProcess, main_host, power_loss, read_file, start_command, wait, write_file,
}
import ./companions { in_excel, in_libreoffice, in_word }
import ./machine { ask, move, notice, notice_names, put, remove, start_watcher, status, sync_share }

const quiet = 4s
const turn_length = 5s
const options = "--quiet {quiet} --turn {turn_length} --crash 5s"

// The colleagues look at their notices this often.
const glance = 500ms

// By this time, the watcher has finished a round that began after something happened.
const lag = 2s

// By this time, a rename has settled if nothing else has happened.
const settling = quiet + lag * 2

// Word gives the last two the same companion.
pub table Title | first_path: Str {
  budget        | "Finance/Budget.xlsx"
  report        | "Report2027.docx"
  export        | "Export2027.docx"
}

// `holds` is whether the watcher can see that it has the document open for writing.
pub table Program | holds: Bool {
  microsoft       | false
  local_microsoft | true
  libre           | false
  no_companion    | true
}

// Only the first is left out of the share.
pub table Bin | folder: Str {
  hidden      | ".recycle"
  plain       | "Trash"
}

pub type Person = ann | bob | cy

// The name that an editor's program writes in its companion, and whose request that fits.
pub table Signer | written: Str | person: Str {
  nobody         | ""           | ""
  dee            | "Dee Smith"  | "dee"
  cy             | "Cy Roy"     | "cy"
  anna           | "Anna Lee"   | "anna"
}

fn Signer.left_it(self) -> Text {
  if self is :nobody { "free" } else { "free (last closed by {@written})" }
}

fn Signer.fill(self, companion: Str) {
  contents: List<u8> = if self is :nobody {
    []
  } else if companion.ends_with("#") {
    in_libreoffice(@written)
  } else if companion.ends_with(".docx") {
    in_word(@written)
  } else {
    in_excel(@written)
  }

  put("share/{companion}", contents)
}

pub type Seconds = Int where 0 <= it <= 6

// A step is about the document that the office last turned to.
pub type Step =
  | turn_to(Title)
  // New companions get this name after half this many seconds, or two at most.
  | sign_as(Signer, gap: Seconds)
  | open(Program)
  | close
  | save(gap: Seconds)  // The document and its companion are away for half this many seconds.
  | look_in             // While its editor is idle, someone else holds it open for a while.
  | crash
  | remove_leftovers
  | use_bin(Bin)  // From now on, the server moves each deleted companion to a recycle bin.
  | rename
  | rename_unreported
  // It's renamed, and a new file has its old name half this many seconds later, or two at most.
  | reuse_name_soon(gap: Seconds)
  | reuse_name_later
  | turn_to_newest
  | rename_folder  // It's the budget's.
  | request(Person)
  | request_during_save(Person)
  | request_new_document(Person, gap: Seconds)  // It's made this many seconds after they ask.
  | withdraw(Person)
  | idle(Seconds)
  | restart
  | power_cut

pub type Steps = List<Step> where it.size <= 16

const long_ago = MonotonicTime.distant_past()

fn since(time: MonotonicTime) -> Duration { Clock.monotonic() - time }

// `steady_since` is when the last save, rename or restart hid its hold on the document.
type Editor {
  program: Program,
  companion: Text?,
  signer: Signer,
  opened_at: MonotonicTime,
  steady_since: MonotonicTime,
  is_elusive: Bool = false,  // It saved so soon that the watcher may never have seen its companion.
}

// The papers of one `family` have had the same name, or the same shortened one.
type Paper {
  family: Text,
  folder: Text,
  name: Text,
  contents: Text = "contents",
  editor: Editor? = none,
  leftovers: List<Text> = [],
  is_crash_plain: Bool = false,       // The watcher has seen enough to tell that they're leftovers.
  crashed: List<Signer> = [],         // whose they are
  closers: List<Signer> = [:nobody],  // The watcher has to name one of these once it's free.
  took_name_at: MonotonicTime = long_ago,
  opened_at: MonotonicTime = long_ago,  // in a program that has a companion
  closed_at: MonotonicTime = long_ago,
  moved_at: MonotonicTime = long_ago,
  folder_renamed_at: MonotonicTime = long_ago,
}

fn Paper.path(self) -> Text { "{@folder}{@name}" }

fn Paper.companions(self) -> List<Text> {
  if @editor?.companion is some(own) { @leftovers + [own] } else { @leftovers }
}

fn Paper.companion_in(self, program: Program) -> Text? {
  match program {
    :no_companion => none
    :microsoft | :local_microsoft =>
      "{@folder}~${if @name.ends_with(".docx") { @name[2..] } else { @name }}"
    :libre => "{@folder}.~lock.{@name}#"
  }
}

type Opening { family: Text, signer: Signer, at: MonotonicTime }

type Turn {
  text: Text,  // its notice, which has the time that it ends
  not_before: MonotonicTime,
  seen_at: MonotonicTime,
  has_gone: Bool = false,
  went_in_doubt: Bool = false,  // Its document may have been uncertain when its notice went.
}

// `paper` is a position in the office's `papers`.
type Place {
  person: Text,
  paper: Int,
  asked_at: MonotonicTime,
  // Its folder was renamed as it was made, so its path may fit nothing.
  was_overtaken: Bool = false,
  withdrawn_at: MonotonicTime? = none,
  turn: Turn? = none,
  times_kept: Int = 0,
  has_kept_notice: Bool = false,
}

// A deleted request keeps its place for the quiet time, and then soon loses it.
fn Place.is_kept(self) -> Bool {
  @withdrawn_at is not some(time) or since(time) < quiet - glance
}

// A restart begins that time again.
fn Place.is_lost(self, restarted_at: MonotonicTime) -> Bool {
  @withdrawn_at is some(time) and since(max(time, restarted_at)) > settling
}

// Whether the watcher could rightly take a request from them now either for the same or for a new
// one, because it hasn't read the last, or their place or their turn is just ending.
fn Place.is_in_doubt(self) -> Bool {
  since(@asked_at) < lag
    or (@withdrawn_at is some(time) and since(time) > quiet - lag)
    or (@turn is some(turn) and (turn.has_gone or since(turn.not_before) > turn_length - lag))
}

unique type Office {
  watcher: HostProcess,
  papers: List<Paper>,
  is_hasty: Bool,  // It takes a chance that only a day with known timing can.
  holds: Map<Int, io.File> = Map(),
  bin: Bin? = none,
  signer: Signer = :nobody,
  signing_gap: Duration = 0s,
  openings: List<Opening> = [],
  at_hand: Int = 0,
  names_used: Int = 0,
  line: List<Place> = [],
  checked_at: MonotonicTime = long_ago,
  restarted_at: MonotonicTime = long_ago,
}

// Returns the words of each notice, by its name without ".txt", all as they are at one moment.
fn read_notices() -> Map<Text, Text> {
  main_host().edit_disk((edit disk) => {
    var notices = Map<Text, Text>()
    for path, contents in disk.files {
      name = path.strip_prefix("desk/notices/")?.strip_suffix(".txt") else continue
      notices[name] = contents.utf8_lossy()
    }

    notices
  })
}

fn Office.check(edit self) {
  notices = read_notices()
  @line = @line.filter(place => not place.is_lost(@restarted_at) and not @is_over(place, notices))
  for at in 0..@line.size {
    text = notices.get("Your turn - {@line[at].person}") else ""
    @check_kept_place(at, notices.get("Place kept - {@line[at].person}") else "")
    @check_lost_turn(at, text)
    if text != "" { @check_turn(at, text) }
  }

  // Rule 2: only one person has a document's turn, and it's someone who's in line.
  var given = Set<Int>()
  for name, _ in notices {
    person = name.strip_prefix("Your turn - ") else continue
    expect @line.first_where(place => place.person == person) is some(place)
      and given.add(place.paper)
  }

  @checked_at = Clock.monotonic()
  @check_shortened_name()
}

// Rule 3: nobody leaves the line unless they had their whole turn, or the document was opened.
fn Office.is_over(self, place: Place, notices: Map<Text, Text>) -> Bool {
  paper = @papers[place.paper]
  problem = notices.get("Please check - {place.person}") else ""
  if problem.starts_with("Your request isn't in line") and since(place.asked_at) >= lag {
    expect place.was_overtaken
    return true
  }

  has_passed = notices.has("Turn passed - {place.person}")
  if not has_passed and not notices.has("Turn taken - {place.person}") { return false }
  turn = place.turn else {
    expect since(place.asked_at) < lag  // It's the notice for their last request.
    return false
  }

  if has_passed {
    expect since(turn.not_before) >= turn_length
  } else {
    is_own = @has_signed_during(turn, place)
    expect is_own
      or paper.editor is not none
      or max(paper.opened_at, paper.closed_at) >= turn.not_before - glance
      or (paper.moved_at >= turn.not_before - glance and @may_be_uncertain(place.paper))

    // Rule 9: it wasn't just a colleague under their own name, unless for the third time.
    expect is_own or place.times_kept == 2 or @signers_during(turn, paper).has(:nobody)
  }

  true
}

fn Office.has_signed_during(self, turn: Turn, place: Place) -> Bool {
  @signers_during(turn, @papers[place.paper]).any(signer => signer.person == place.person)
}

// A rename can bring an earlier session to the document.
fn Office.signers_during(self, turn: Turn, paper: Paper) -> List<Signer> {
  @openings
    .filter(
      each => each.family == paper.family
        and max(each.at, paper.moved_at) >= turn.not_before - glance
    )
    .map(each => each.signer)
}

// Rule 10: each "Place kept" ends a turn, names someone else, and is one of two at most.
fn Office.check_kept_place(edit self, at: Int, text: Str) {
  edit place = @line[at]
  if replace(edit place.has_kept_notice, text != "") or text == "" { return }
  place.times_kept += 1
  expect place.turn is not none and place.times_kept <= 2
  expect @openings.any(each => {
    each.signer.person != place.person and text.contains(" by {each.signer.written}.")
  })

  place.turn = none
}

// Rule 3: a turn is only taken back for a reason.
fn Office.check_lost_turn(edit self, at: Int, text: Str) {
  paper = @line[at].paper
  turn = copy @line[at].turn else return
  if turn.text == text { return }

  // The notice of its end may be on its way, from the next watcher if this one was killed just
  // then. A nameless companion has the quiet time first, between the round that finds it and the
  // one that gives up.
  awaits_name = @family_of(paper).any(each => {
    each.opened_at >= turn.not_before - glance and since(each.opened_at) <= settling
  })

  if text == "" and (not turn.has_gone or awaits_name or since(@restarted_at) < lag) {
    went_in_doubt = if turn.has_gone { turn.went_in_doubt } else { @may_be_uncertain(paper) }
    @line[at].turn = Turn { ..turn, has_gone: true, went_in_doubt }
    return
  }

  expect max(@papers[paper].moved_at, @restarted_at) >= turn.not_before - glance
    or turn.went_in_doubt
    or @may_be_uncertain(paper)
    or not @line[at].is_kept()
  @line[at].turn = none
}

fn Office.check_turn(edit self, at: Int, text: Str) {
  place = copy @line[at]
  paper = @papers[place.paper]

  // Rule 2: nobody who asked earlier is still in line.
  expect @line[..at].all(ahead => ahead.paper != place.paper or not ahead.is_kept())

  // Rule 1: a notice from before a session is soon taken back.
  edited_for = if paper.editor is some(editor) { since(editor.opened_at) } else { 0s }
  if place.turn is some(turn) {
    // A hold with no companion only takes the turn once it has lasted the quiet time.
    expect edited_for <= lag or paper.editor?.program == :no_companion

    // Rule 3: an unused turn passes on. If the watcher was killed just then, the next one ends it.
    expect since(turn.seen_at) <= turn_length + lag or since(@restarted_at) < lag
    return
  }

  // A new one can only cross with what has happened in the last moment.
  expect edited_for < glance * 2
  if since(max(paper.moved_at, paper.closed_at)) >= glance * 2 and edited_for == 0s {
    // Rule 5: a leftover isn't passed off as a closed session.
    is_probable = text.starts_with("{paper.path()} is probably free")
    closer = Signer.all.first_where(each => text.starts_with("{paper.path()} is {each.left_it()}."))
    expect is_probable or (closer is not none and paper.leftovers.is_empty())

    // Rule 13: it names whoever closed the document last.
    if closer is some(named) { expect paper.closers.has(named) }

    // The session of a file that once had this name can look like a leftover too.
    expect not is_probable or not paper.leftovers.is_empty() or @may_be_uncertain(place.paper)
  }

  @line[at].turn = Turn { text, not_before: @checked_at, seen_at: Clock.monotonic() }
}

fn Office.family_of(self, paper: Int) -> List<Paper> {
  @papers.filter(each => each.family == @papers[paper].family)
}

fn Office.may_be_uncertain(self, paper: Int) -> Bool {
  family = @family_of(paper)
  family.size > 1
    and family.any(each => not each.companions().is_empty() or since(each.closed_at) < lag)
}

// Rule 4: while one companion fits both documents, the board doesn't guess, and nobody is told.
fn Office.check_shortened_name(self) {
  twins = @papers[Int(Title.report)..=Int(Title.export)]
  if twins.any(twin => not twin.name.ends_with("port2027.docx")) { return }
  is_shared = twins.any(twin => {
    twin.editor is some(editor)
      and editor.companion == "~$port2027.docx"
      and since(editor.opened_at) > quiet + lag
      and not editor.is_elusive
  })

  if not is_shared { return }

  board = status()
  for twin in twins {
    expect board.contains("{twin.name}: uncertain") or board.contains("{twin.name}: open in Libre")
  }

  expect @line.all(
    place => not @papers[place.paper].name.ends_with("port2027.docx")
      or place.turn is not some(turn)
      or turn.has_gone
  )
}

fn Office.pass(edit self, time: Duration) {
  for _ in 0..time / glance {
    wait(glance)
    @check()
  }
}

fn Office.act(edit self, step: Step) {
  match step {
    :turn_to(title) => @at_hand = Int(title)
    :sign_as(signer, gap) => (@signer, @signing_gap) = (signer, glance * min(gap, 4))
    :open(program) => @open(program)
    :close => @close(@at_hand)
    :look_in => @look_in()
    :crash => @crash()
    :remove_leftovers => @remove_leftovers(@at_hand)
    :use_bin(bin) => @bin = bin
    :save(gap) => @save(glance * gap, asker: none)
    :rename => @rename(is_reported: true)
    :rename_unreported => @rename(is_reported: false)
    :reuse_name_soon(gap) => @reuse_name_soon(glance * min(gap, 4))
    :reuse_name_later => _ = @reuse_name(settling)
    :turn_to_newest => @at_hand = @papers.size - 1
    :rename_folder => @rename_folder()
    :request(person) => @request(person)
    :request_during_save(person) => @save(lag, asker: person)
    :request_new_document(person, gap) => @request_new_document(person, 1s * gap)
    :withdraw(person) => @withdraw(person.name)
    :idle(seconds) => @pass(1s * seconds)
    :restart => @restart(has_power: true)
    :power_cut => @restart(has_power: false)
  }
}

// A program takes over its own leftover, but not another document's companion.
fn Office.open(edit self, program: Program) {
  if @papers[@at_hand].editor is not none { return }
  companion = @papers[@at_hand].companion_in(program)
  if companion is some(path) {
    @papers[@at_hand].leftovers.retain(leftover => leftover != path)
    if @papers.any(paper => paper.companions().has(path)) { return }
    put("share/{path}")
    @papers[@at_hand].opened_at = Clock.monotonic()
  }

  now = Clock.monotonic()
  signer: Signer = if companion is none { :nobody } else { @signer }
  @openings.push(Opening { family: @papers[@at_hand].family, signer, at: now })
  @papers[@at_hand].editor = Editor {
    program,
    companion,
    signer,
    opened_at: now,
    steady_since: now,
  }

  @papers[@at_hand].is_crash_plain = false
  @papers[@at_hand].closers.push(signer)
  @take_hold(@at_hand)
  if companion is some(path) and signer is not :nobody {
    @pass(@signing_gap)
    signer.fill(path)

    // As README.md says, a name only counts if it's there at a look.
    @pass(lag)
  }
}

fn Office.take_hold(edit self, paper: Int) {
  edit editor = @papers[paper].editor else return
  editor.steady_since = Clock.monotonic()
  if not editor.program.holds { return }
  path = system.any_path("share/{@papers[paper].path()}")
  @holds[paper] = main_host().run_function(() => io.open_to_write(path))
}

fn Office.let_go(edit self, paper: Int) {
  main_host().run_function(() => if @holds.swap_remove(paper) is some(file) { file.close() })
}

// As README.md says, a hold that comes soon after a save is taken for the editor's own.
fn Office.look_in(edit self) {
  if @papers[@at_hand].editor is not some(editor) or editor.program.holds { return }
  @pass(settling)
  path = system.any_path("share/{@papers[@at_hand].path()}")
  @holds[@at_hand] = main_host().run_function(() => io.open_to_write(path))
  @pass(settling)
  @let_go(@at_hand)
}

fn Office.delete_companion(self, path: Str) {
  bin = @bin?.folder else return remove("share/{path}")
  move("share/{path}", "share/{bin}/{path.cut_last('/').1 else path}")
}

fn Office.close(edit self, paper: Int) {
  editor = @papers[paper].editor.take() else return
  @let_go(paper)
  if editor.companion is some(path) { @delete_companion(path) }
  was_seen = editor.signer is not :nobody
    or (editor.companion is not none and since(editor.opened_at) >= lag and not editor.is_elusive)
  @note_closing(paper, [editor.signer], was_seen)
}

fn Office.note_closing(edit self, at: Int, signers: [Signer], was_seen: Bool) {
  is_plain = @family_of(at).size == 1 and since(@papers[at].closed_at) >= lag
  if was_seen { @papers[at].closers.clear() }
  family = copy @papers[at].family
  for edit paper in @papers {
    if paper.family != family { continue }
    paper.closers.extend(signers)
    if not is_plain { paper.closers.push(:nobody) }
  }

  @papers[at].closed_at = Clock.monotonic()
}

fn Office.crash(edit self) {
  editor = @papers[@at_hand].editor.take() else return
  @let_go(@at_hand)
  edit paper = @papers[@at_hand]
  paper.closed_at = Clock.monotonic()
  companion = editor.companion else return
  paper.crashed.push(editor.signer)
  paper.is_crash_plain = editor.program.holds
    and paper.leftovers.is_empty()
    and since(editor.steady_since) >= quiet + lag * 2
  paper.leftovers.push(companion)
}

fn Office.remove_leftovers(edit self, paper: Int) {
  if @papers[paper].leftovers.is_empty() { return }
  for path in replace(edit @papers[paper].leftovers, []) { @delete_companion(path) }

  // If the watcher hadn't yet recognized the crash, this looks like closing the document.
  crashed = replace(edit @papers[paper].crashed, [])
  @note_closing(paper, crashed + [:nobody], was_seen: not crashed.has(:nobody))
}

fn Office.save(edit self, gap: Duration, asker: Person?) {
  // A new file that no listing shows, in a folder that's renamed meanwhile, can't keep its name's
  // line.
  if since(min(@papers[@at_hand].took_name_at, @papers[@at_hand].folder_renamed_at)) < lag {
    @pass(lag)
  }

  editor = copy @papers[@at_hand].editor else return
  if since(editor.opened_at) < lag {
    @papers[@at_hand].editor = Editor { ..editor, is_elusive: true }
  }

  path = "share/{@papers[@at_hand].path()}"
  @let_go(@at_hand)
  if editor.companion is some(companion) { @delete_companion(companion) }
  move(path, "share/1F2E.tmp")
  @papers[@at_hand].moved_at = Clock.monotonic()
  if asker is some(person) and @line.all(place => place.person != person.name) { @request(person) }
  @pass(gap)
  @papers[@at_hand].contents.add(", saved")
  put(path, @papers[@at_hand].contents)
  remove("share/1F2E.tmp")
  if editor.companion is some(companion) { editor.signer.fill(companion) }
  @take_hold(@at_hand)
}

// As README.md says, an unreported rename is only traced if the file is listed, unchanged, under
// both names. The kernel also misses one in a folder that has only just been renamed.
fn Office.rename(edit self, is_reported: Bool) {
  if since(@papers[@at_hand].folder_renamed_at) < glance { @pass(glance) }
  if not is_reported { @pass(lag) }
  @names_used += 1
  edit paper = @papers[@at_hand]
  before = paper.path()
  paper.name = "Version {@names_used}.{paper.name.cut('.').1 else ""}"
  if is_reported {
    move("share/{before}", "share/{paper.path()}")
  } else {
    move("share/{before}", "outside")
    move("outside", "share/{paper.path()}")
  }

  paper.note_move()
  if not is_reported { @pass(lag) }
}

// Renames the document, and after `gap` makes a new one under its old name. Returns its position.
fn Office.reuse_name(edit self, gap: Duration) -> Int {
  Paper { family, folder, name, .. } = copy @papers[@at_hand]
  @rename(is_reported: true)
  @pass(gap)
  @papers.push(Paper {
    family,
    folder,
    name,
    took_name_at: Clock.monotonic(),
    moved_at: Clock.monotonic(),
    folder_renamed_at: @papers[@at_hand].folder_renamed_at,
  })

  put("share/{folder}{name}", "contents")
  @papers.size - 1
}

// Within the quiet time it's taken for a save, so the line stays with the name.
fn Office.reuse_name_soon(edit self, gap: Duration) {
  if @papers[@at_hand].moved_at != long_ago { @pass(settling) }
  newcomer = @reuse_name(gap)
  @papers[newcomer].opened_at = @papers[@at_hand].opened_at
  @papers[newcomer].closers = @papers[@at_hand].closers
  @papers[@at_hand].closers.push(:nobody)
  for edit place in @line {
    if place.paper == @at_hand { place.paper = newcomer }
  }
}

fn Office.rename_folder(edit self) {
  // As NOTES.md says, a line is only sure to stay with a reused name once the new file is listed.
  is_unsure = @line.any(place => since(@papers[place.paper].took_name_at) < lag)
  if is_unsure and not @is_hasty { @pass(lag) }
  @names_used += 1
  (before, after) = (copy @papers[Int(Title.budget)].folder, "Finance {@names_used}/")
  move("share/{before.trim_suffix("/")}", "share/{after.trim_suffix("/")}")
  for edit place in @line {
    if @papers[place.paper].folder == before and since(place.asked_at) < lag {
      place.was_overtaken = true
    }
  }

  for edit paper in @papers {
    if paper.folder != before { continue }
    (paper.folder, paper.folder_renamed_at) = (after, Clock.monotonic())
    paper.leftovers = paper.leftovers.map(path => path.replace(before, after))
    if edit paper.editor is some(editor) {
      editor.companion = editor.companion.map(path => path.replace(before, after))
    }

    paper.note_move()
  }
}

fn Paper.note_move(edit self) {
  @moved_at = Clock.monotonic()
  if edit @editor is some(editor) { editor.steady_since = @moved_at + quiet + lag }
}

// Each of them has their own way to name a document.
fn Person.spell(self, paper: Paper) -> Text {
  match self {
    :ann => paper.name.lower_ascii()
    :bob => "S:\\{paper.path().replace("/", "\\")}"
    :cy => paper.path()
  }
}

fn Office.request(edit self, asker: Person) {
  person = asker.name
  while @line.any(place => place.person == person and place.is_in_doubt()) { @pass(glance) }

  // Someone who's in line saves their request again, and keeps their place.
  if edit @line.first_where(place => place.person == person) is some(place) {
    ask(person, asker.spell(@papers[place.paper]))
    place.withdrawn_at = none
    return
  }

  ask(person, asker.spell(@papers[@at_hand]))
  @line.push(Place { person, paper: @at_hand, asked_at: Clock.monotonic() })
}

fn Office.request_new_document(edit self, asker: Person, gap: Duration) {
  @names_used += 1
  name = "Plan {@names_used}.xlsx"
  @at_hand = @papers.size
  @papers.push(Paper {
    family: name,
    folder: @papers[Int(Title.budget)].folder,
    name,
    folder_renamed_at: @papers[Int(Title.budget)].folder_renamed_at,
  })

  @request(asker)
  @pass(gap)
  put("share/{@papers[@at_hand].path()}", "contents")
}

fn Office.withdraw(edit self, person: Str) {
  while @line.any(place => place.person == person and since(place.asked_at) < lag) { @pass(glance) }
  edit place = @line.first_where(each => each.person == person) else return
  if place.withdrawn_at is not none { return }
  remove("desk/requests/{person}.txt")
  place.withdrawn_at = Clock.monotonic()
}

// Rule 7: the line is checked as before.
fn Office.restart(edit self, has_power: Bool) {
  @pass(lag)
  holders = @holds.keys()
  if has_power {
    @watcher.signal(:kill)
  } else {
    for paper in holders { @let_go(paper) }
    sync_share()
    power_loss()
    for paper in holders { @take_hold(paper) }
  }

  _ = @watcher.wait_for_exit(1s)
  @watcher = start_command("watch share --desk desk {options}")
  @restarted_at = Clock.monotonic()
  for edit paper in @papers {
    (paper.is_crash_plain, paper.closers) = (false, [:nobody])
    if edit paper.editor is some(editor) { editor.steady_since = @restarted_at + quiet + lag }
  }

  // A power cut can lose the board and the notices, until the first round has made them again.
  if not has_power { wait(lag - glance) }
  @pass(if has_power { lag } else { glance })
}

fn Office.may_be_held_up(self, at: Int) -> Bool {
  paper = @papers[at]
  paper.editor is not none
    or (not paper.leftovers.is_empty() and not paper.is_crash_plain)
    or @may_be_uncertain(at)
}

// Everybody whose document is available gets their turn, whatever holds up the others.
fn Office.serve(edit self) {
  for _ in 0..60 {
    if @line.all(place => @may_be_held_up(place.paper)) { return }
    @pass(1s)
  }

  expect @line.all(place => @may_be_held_up(place.paper))
}

// Rule 6: the share has what the colleagues left there.
fn Office.check_share(self) {
  entries = main_host()
    .run_function(() => io.walk("share", folder => Bin.all.all(bin => folder != bin.folder)))
  companions = @papers.flat_map(paper => paper.companions())
  expect entries.filter(entry => entry.stat.kind is :file).map(entry => entry.name).sorted()
    == (@papers.map(paper => paper.path()) + companions).sorted()
  for paper in @papers { expect read_file("share/{paper.path()}") == paper.contents }
}

pub fn play(steps: [Step], is_hasty: Bool) {
  papers = Title.all.map(title => {
    write_file("share/{title.first_path}", "contents")
    name = title.first_path.trim_prefix("Finance/")
    Paper { family: name.last_bytes(4), folder: title.first_path.trim_suffix(name), name }
  })

  for bin in Bin.all { write_file("share/{bin.folder}/Old.xlsx", "contents") }
  var office = Office { watcher: start_watcher(options), papers, is_hasty }
  for step in steps { office.act(step) }

  office.pass(quiet * 2)
  office.serve()
  office.check_share()
  for paper in 0..office.papers.size {
    office.close(paper)
    office.remove_leftovers(paper)
  }

  office.pass(lag)
  office.serve()
  expect office.line.is_empty()
}
