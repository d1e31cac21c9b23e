// The watcher's loop. Each round looks at the share and the requests, and then moves the line on.
import system
import tasks
import zone
import ./board
import ./desk { Desk }
import ./inbox { Inbox }
import ./line { Line }
import ./notices { Notice }
import ./session { Evidence, Standing }
import ./state { State }
import ./survey { Survey }
import ./tracker { Tracker }

// `quiet` is how long a companion has to get a name, and `local` is the zone in which a notice
// gives the end of a turn.
pub data Turns { length: Duration, quiet: Duration, local: zone.Zone }

type Watcher {
  survey: Survey,
  inbox: Inbox,
  line: Line,
  turns: Turns,
  saved: State? = none,       // what's known to be on the disk
  problems: List<Text> = [],  // what this round has met and carried on from
}

// Watches until the task is canceled. A round that fails is logged, and the next one tries again.
pub fn run(desk: Desk, take survey: Survey, take inbox: Inbox, take line: Line, take turns: Turns) {
  var watcher = Watcher { survey, inbox, line, turns }
  loop {
    logged = Set.of(replace(edit watcher.problems, []))
    watcher.round(desk) catch e {
      watcher.survey.note_gap()
      watcher.problems.push("nobody can be told for now: {e}")
    }

    if tasks.is_canceled() { break }
    page =
      board.page(watcher.survey.tracker, watcher.survey.closers, watcher.line, watcher.problems)
    desk.show_board(page) catch e { watcher.problems.push("can't write the board: {e}") }

    for problem in watcher.problems {
      if not logged.has(problem) { log(problem) }
    }
  }

  // A notice that says a document is free would only go stale. The next run gives that turn again.
  as_cleanup(() => {
    desk.remove_notices(Set.of(watcher.updates().map(update => update.name)), watcher.survey.habits)
    desk.show_board("The watcher isn't running. Requests keep their places until it's back.\n")
  })
}

fn log(line: Str) { Log.line(system.unquoted_line(line)) }

// Whether this is how the document stands after the look that this round has taken.
spec fn is_current(standing: Standing, document: Text) -> Bool {
  any Tracker.observe(tracker, _, _, _, _, _, _, _) returned _ {
    standing == tracker.standing(document)
  }
}

spec fn are_current(sessions: [Evidence], document: Text) -> Bool {
  any Tracker.observe(tracker, _, _, _, _, _, _, _) returned _ {
    sessions == tracker.sessions(document)
  }
}

fn Watcher.round(edit self, desk: Desk) {
  // A turn is given, and ended, by how that person's own document stands now.
  claim Tracker.observe.calls.size <= 1
  claim before notices.your_turn(ticket, standing, _, _, _) {
    standing is :free | :leftover(_) and is_current(standing, ticket.document)
  }

  claim before Line.review_turn(queue, at, standing, sessions, _, _, _) {
    is_current(standing, queue.tickets[at].document)
      and are_current(sessions, queue.tickets[at].document)
  }

  // Nobody is told until the old notices have gone, and the line has been saved.
  claim before notices.your_turn(_, _, _, _, _) {
    Desk.remove_notices returned _ and Watcher.save returned _
  }

  @survey.catch_up()
  @problems.append(@inbox.update(desk.requests(), edit @survey, edit @line))
  @follow_documents()
  @problems.append(board.unreadable_folders(@survey.tree))
  @end_turns()
  @review_kept_places()

  // One person is told that their turn is over before the next is told that theirs has come.
  updates = @updates()
  desk.remove_notices(Set.of(@turn_notices() + updates.map(update => update.name)), @survey.habits)
  @save(desk)
  for update in updates { _ = @post(desk, update) }
  @start_turns(desk)
}

// This comes before anyone is told, or a crash could put someone back ahead of them.
fn Watcher.save(edit self, desk: Desk) {
  // It only skips the write if this very state is known to be on the disk.
  claim if succeeds {
    @saved == State.of(@line, @survey.tracker, @survey.namesakes.seen)
      and (old @saved == @saved or any Desk.save(_, written) returned _ { written == @saved })
  }

  claim if fails { @saved is none }

  state = State.of(@line, @survey.tracker, @survey.namesakes.seen)
  if @saved.take() != state { desk.save(state) }
  @saved = state
}

fn Watcher.follow_documents(edit self) {
  for event in @survey.conclude(@line) {
    match event {
      :renamed(from, to) => {
        log("{from}: renamed to {to}")
        @line.follow_rename(from, to)
      }
      :changed(document, before, after) => {
        words = board.describe(after)
        if after is not :busy | :held | :moving and words != board.describe(before) {
          log("{document}: {words}")
        }
      }
    }
  }
}

fn Watcher.end_turns(edit self) {
  for at in 0..@line.tickets.size {
    if @line.tickets[at].stage.turn_start() is none { continue }
    standing = @survey.tracker.standing(@line.tickets[at].document)
    sessions = @survey.tracker.sessions(@line.tickets[at].document)
    @line.review_turn(at, standing, sessions, @survey.began, @turns.length, @turns.quiet)
    ticket = @line.tickets[at]
    if ticket.stage is :done(outcome) {
      log("{ticket.document}: {ticket.request.person()}'s turn was {outcome}")
    } else if ticket.opener is not none {
      log("{ticket.document}: {ticket.request.person()}'s place was kept")
    }
  }
}

fn Watcher.review_kept_places(edit self) {
  for at in 0..@line.tickets.size {
    if @line.tickets[at].opener is none { continue }
    @line.review_kept_place(at, @survey.tracker.standing(@line.tickets[at].document))
  }
}

fn Watcher.start_turns(edit self, desk: Desk) {
  // A turn's notice is only written for someone who's due, and their time only runs once it has
  // been.
  claim before notices.your_turn(ticket, _, _, _, _) {
    last Line.is_due(queue, at, _) returned true and queue.tickets[at] == ticket
  }

  claim before Line.start_turn(queue, at, _, _) {
    last Desk.post(_, notice) returned _
      and notice.name == notices.name_for(:your_turn, queue.tickets[at])
  }

  for at in 0..@line.tickets.size {
    ticket = @line.tickets[at]
    standing = @survey.tracker.standing(ticket.document)
    if not @line.is_due(at, standing) { continue }
    closer = @survey.closers.name_of(ticket.document)
    notice = notices.your_turn(ticket, standing, closer, Clock.now() + @turns.length, @turns.local)
    if not @post(desk, notice) { continue }
    log("{ticket.document}: it's {ticket.request.person()}'s turn")
    @line.start_turn(at, standing, Clock.monotonic())
  }
}

// A notice that can't be written doesn't hold up other documents' lines.
fn Watcher.post(edit self, desk: Desk, notice: Notice) -> Bool {
  desk.post(notice) catch e {
    @problems.push("can't write a notice: {e}")
    return false
  }

  true
}

fn Watcher.turn_notices(self) -> List<Text> {
  told = @line.tickets.filter(ticket => ticket.stage is :told(_))
  told.map(ticket => notices.name_for(:your_turn, ticket))
}

fn Watcher.updates(self) -> List<Notice> {
  @line.tickets.filter_map(ticket => {
    notices.update_for(ticket, @survey.tracker.standing(ticket.document))
  })
}
