// The waiting line. All documents share one list, in the order that the requests arrived, so two
// documents' lines merge fairly when one is renamed to the other.
import system { FileTime }
import unicode
import ./names
import ./session { Evidence, Standing }

pub type Outcome =
  | taken          // A session or a long hold during their turn counted as theirs.
  | passed         // Their turn ran out.
  | refused(Text)  // The request doesn't name a document, for this reason.

// Someone who's `told` has the turn, and has had their notice since that time.
pub type Stage =
  | waiting
  | told(MonotonicTime)
  | opened(MonotonicTime)   // That turn's document is open, and its companion may yet say by whom.
  | doubted(MonotonicTime)  // The same goes for a companion that fits other documents too.
  | done(Outcome)

pub fn Stage.is_in_line(self) -> Bool { self is not :done(_) }

// Returns when the turn began, if there's one whose end hasn't been decided.
pub fn Stage.turn_start(self) -> MonotonicTime? {
  match self {
    :told(start) | :opened(start) | :doubted(start) => start
    :waiting | :done(_) => none
  }
}

// A request file as it was when it was read. `asked` is what it says, and `dropped` is its ctime.
pub data Request { name: Text, asked: Text, dropped: FileTime }

pub fn Request.person(self) -> Str { @name.trim_suffix(".txt") }

// Whether the request's name is this editor's whole name or its first word.
pub fn Request.is_from(self, editor: Str) -> Bool {
  own = names.key(names.key(@name).trim_suffix(".txt"))
  own == names.key(editor)
    or own == names.key(unicode.split_prefix_where(editor, c => not c.is_space()).0)
}

// A colleague who opened a document during someone else's turn.
pub data Opener { name: Text, program: Text }

// An editor's name may not match their own request, which would then never leave the line.
const max_times_kept = 2
pub type TimesKept = Int where 0 <= it <= max_times_kept

// A ticket lasts as long as its request file, so that a finished request doesn't join again.
// It has an `opener` for as long as its notice is "Place kept".
pub data Ticket {
  request: Request,
  document: Text,
  stage: Stage,
  times_kept: TimesKept = 0,
  opener: Opener? = none,
}

// Whether this person opened the document in this session, or may have since `start`.
fn Request.has_opened(self, session: Evidence, start: MonotonicTime) -> Bool {
  session.editor is some(name)
    and @is_from(name)
    and (session.shows_open() or session.opened_at > start)
}

// Ends a turn that a colleague has cut short.
fn Ticket.give_way(edit self, session: Evidence) {
  if session.editor is some(name) and @times_kept < max_times_kept {
    @stage = :waiting
    @times_kept += 1
    @opener = Opener { name, program: session.program }
  } else {
    @stage = :done(:taken)
  }
}

pub type Line { pub readonly tickets: List<Ticket> = [] }
  // Whoever has the turn has nobody ahead of them for that document, waiting or with a turn too.
  claim every later in 0..@tickets.size {
    every earlier in 0..later {
      not (@tickets[later].stage is :told(_)
        and @tickets[earlier].stage is not :done(_)
        and @tickets[earlier].document == @tickets[later].document)
    }
  }

pub fn Line.new() -> Line { Line {} }

// Adds a ticket at the back.
pub fn Line.join(edit self, take ticket: Ticket) {
  proved require ticket.stage is not :told(_)
  claim @tickets == old @tickets + [ticket]

  @tickets.push(ticket)
}

pub fn Line.leave(edit self, at: Size) {
  require at < @tickets.size
  claim @tickets == (old @tickets)[..at] + (old @tickets)[at + 1..]

  @tickets.remove(at)
}

// Notes that a request was saved again. It keeps its place.
pub fn Line.renew(edit self, at: Size, take request: Request) {
  require at < @tickets.size
  claim only_changes(old @tickets, @tickets, at)
  claim @tickets[at] == Ticket { ..(old @tickets)[at], request }

  @tickets[at].request = request
}

spec fn only_changes(before: [Ticket], after: [Ticket], at: Int) -> Bool {
  after.size == before.size
    and every other in 0..before.size { other == at or after[other] == before[other] }
}

// Returns whether this person should be told now.
pub fn Line.is_due(self, at: Size, standing: Standing) -> Bool {
  require at < @tickets.size
  claim result
    == (standing is :free | :leftover(_)
      and @tickets[at].stage is :waiting
      and every earlier in 0..at {
        @tickets[earlier].document != @tickets[at].document or @tickets[earlier].stage is :done(_)
      })

  ticket = @tickets[at]
  standing.is_available()
    and ticket.stage is :waiting
    and not @tickets[..at].any(
      ahead => ahead.stage.is_in_line() and ahead.document == ticket.document
    )
}

// Call it once the notice is in place, so that a full disk can't use up someone's turn.
pub fn Line.start_turn(edit self, at: Size, standing: Standing, now: MonotonicTime) {
  require at < @tickets.size
  require @is_due(at, standing)
  claim only_changes(old @tickets, @tickets, at)
  claim @tickets[at] == Ticket { ..(old @tickets)[at], stage: :told(now) }

  @tickets[at].stage = :told(now)
}

// Ends this person's turn, if they have one and it's over.
pub fn Line.review_turn(
  edit self,
  at: Size,
  standing: Standing,
  sessions: [Evidence],
  now: MonotonicTime,
  turn: Duration,
  quiet: Duration,
) {
  require at < @tickets.size
  spec before = old @tickets[at]
  claim only_changes(old @tickets, @tickets, at)
  claim if before.stage is :waiting | :done(_) { @tickets[at] == before }

  spec is_own = has_own_session(before, sessions)
  spec is_named = every each in sessions { not is_sure(each) or each.editor is not none }
  spec is_name_overdue = any each in sessions {
    is_sure(each) and each.editor is none and now - each.opened_at >= quiet
  }

  // The first two times that only colleagues have opened it, they keep their place. Nothing else
  // brings that notice or changes the count.
  spec is_kept = before.stage is :told(_) | :opened(_) | :doubted(_)
    and before.times_kept < 2
    and (standing is :open(shown) and shown.editor is not none)
    and is_named
    and not is_own
  claim if is_kept {
    standing is :open(found)
      and found.editor is some(name)
      and @tickets[at] == Ticket {
        ..before,
        stage: :waiting,
        times_kept: before.times_kept + 1,
        opener: Opener { name, program: found.program },
      }
  } else {
    @tickets[at] == Ticket { ..before, stage: @tickets[at].stage }
  }

  // Nobody drops out of the line unless the document was opened or they had their whole turn.
  claim if before.stage is :told(start) and @tickets[at].stage is :done(_) {
    standing is :open(_) | :held or (standing is :uncertain(_) and is_own) or now - start >= turn
  }

  // Someone who has used their turn isn't told that it ran out.
  claim if before.stage is :told(start) | :opened(start) | :doubted(start)
      and standing is :open(_)
      and not is_kept {
    @tickets[at].stage
      == if is_own or is_named or is_name_overdue { :done(:taken) } else { :opened(start) }
  }

  claim if before.stage is :told(_) and standing is :held { @tickets[at].stage is :done(:taken) }

  // A session that ends nameless takes the turn.
  claim if before.stage is :opened(_) and standing is not :open(_) | :uncertain(_) {
    @tickets[at].stage is :done(:taken)
  }

  // An unused turn passes on, and is never stretched.
  claim if before.stage is :told(start) and standing is :free | :leftover(_) | :busy {
    @tickets[at].stage == if now - start >= turn { :done(:passed) } else { before.stage }
  }

  // Nobody still has the turn for a document that's open, uncertain or gone.
  claim if @tickets[at].stage is :told(_) { standing is :free | :leftover(_) | :busy }

  // They keep their place if it's gone, or is uncertain with no session of their own, however late
  // in their turn that happens.
  claim if before.stage is :told(_) and standing is :moving | :missing {
    @tickets[at].stage is :waiting
  }

  claim if before.stage is :told(start) | :opened(start) | :doubted(start)
      and standing is :uncertain(_) {
    may_be_own = any each in sessions {
      each.opened_at > start and each.editor is none and now - each.opened_at < quiet
    }

    @tickets[at].stage
      == if is_own { :done(:taken) } else if may_be_own { :doubted(start) } else { :waiting }
  }

  claim if before.stage is :doubted(_) and standing is not :open(_) | :uncertain(_) {
    @tickets[at].stage is :waiting
  }

  edit ticket = @tickets[at]
  start = ticket.stage.turn_start() else return
  is_used = sessions.any(each => ticket.request.has_opened(each, start))

  // Companions start empty, so each has the quiet time to get a name.
  awaited = sessions.filter(each => each.editor is none and now - each.opened_at < quiet)
  nameless = sessions.filter(each => each.editor is none and now - each.opened_at >= quiet)
  ticket.stage = match standing {
    :open(_) | :uncertain(_) if is_used => :done(:taken)
    :open(_) if nameless.any(each => each.shows_open()) => :done(:taken)
    :open(_) if awaited.any(each => each.shows_open()) => :opened(start)
    :open(found) => return ticket.give_way(found)
    :uncertain(_) if awaited.any(each => each.opened_at > start) => :doubted(start)
    :uncertain(_) => :waiting

    // The session has ended with no name.
    _ if ticket.stage is :opened(_) => :done(:taken)
    _ if ticket.stage is :doubted(_) => :waiting

    :held => :done(:taken)
    :moving | :missing => :waiting
    :free | :leftover(_) | :busy => if now - start >= turn { :done(:passed) } else { :told(start) }
  }
}

spec fn is_sure(session: Evidence) -> Bool { session.phase is :live and session.fits.size <= 1 }

// Whether a session in this person's name has the document open, or began in their turn and may
// have.
spec fn has_own_session(ticket: Ticket, sessions: [Evidence]) -> Bool {
  ticket.stage is :told(start) | :opened(start) | :doubted(start) and any each in sessions {
    each.editor is some(name)
      and ticket.request.is_from(name)
      and (is_sure(each) or each.opened_at > start)
  }
}

// Ends "Place kept" if another notice is about to replace it, so that it can't come back.
pub fn Line.review_kept_place(edit self, at: Size, standing: Standing) {
  require at < @tickets.size
  spec before = old @tickets[at]
  claim only_changes(old @tickets, @tickets, at)
  claim @tickets[at] == before or @tickets[at] == Ticket { ..before, opener: none }

  if standing is :uncertain(_) | :missing or @is_due(at, standing) { @tickets[at].opener = none }
}

// Moves a document's line to its new name. A turn for either name is given again, since its notice
// has the old name, or someone who asked earlier may now be ahead.
pub fn Line.follow_rename(edit self, from: Str, to: Str) {
  claim @tickets.size == old @tickets.size
  claim every at in 0..@tickets.size {
    @tickets[at].request == (old @tickets)[at].request
      and @tickets[at].times_kept == (old @tickets)[at].times_kept
      and @tickets[at].opener == (old @tickets)[at].opener
      and @tickets[at].stage.is_in_line() == (old @tickets)[at].stage.is_in_line()
      and @tickets[at].document
        == if (old @tickets)[at].document == from { to } else { (old @tickets)[at].document }
  }

  for edit ticket in @tickets {
    if ticket.document == from { ticket.document = to }
    if ticket.document == to and ticket.stage is :told(_) { ticket.stage = :waiting }
  }
}

// Puts one person in another document's line, with the place that they have. If someone who asked
// later has its turn, they get a whole one afterwards.
pub fn Line.redirect(edit self, at: Size, document: Text) {
  require at < @tickets.size and @tickets[at].stage is :waiting
  claim @tickets.size == old @tickets.size
  claim every other, before in old @tickets {
    @tickets[other]
      == if other == at {
        Ticket { ..before, document, opener: none }
      } else if other > at and before.document == document and before.stage is :told(_) {
        Ticket { ..before, stage: :waiting }
      } else {
        before
      }
  }

  for other, edit ticket in @tickets {
    if other == at {
      (ticket.document, ticket.opener) = (document, none)
    } else if other > at and ticket.document == document and ticket.stage is :told(_) {
      ticket.stage = :waiting
    }
  }
}

// Returns the documents that somebody is in line for.
pub fn Line.wanted(self) -> Set<Text> {
  Set.of(@tickets.filter(ticket => ticket.stage.is_in_line()).map(ticket => ticket.document))
}
