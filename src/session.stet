// One editing session, as far as its companion shows it, and what the sessions of a document say
// about whether it's free.

pub data Patience {
  quiet: Duration,  // Anything that's over sooner than this may be part of a save.
  crash: Duration,  // until a session is a leftover, once its program has let go of the files
  stale: Duration,  // the same, for a program that was never seen to keep them open
}

fn Patience.idle_limit(self, keeps_files_open: Bool) -> Duration {
  if keeps_files_open { min(@crash, @stale) } else { @stale }
}

// Looking at the share takes time. What's found may have happened as late as `ended`, and only
// what happened before `began` is sure to be found. So a slow look can't shorten a wait.
pub data Look { began: MonotonicTime, ended: MonotonicTime }

pub fn Look.has_waited(self, since: MonotonicTime, time: Duration) -> Bool {
  @began - since >= time
}

// What one look found of a session's companion and documents.
pub data Signs {
  is_there: Bool,             // The companion was listed.
  was_touched: Bool = false,  // The system reported something under the companion's name.
  has_changed: Bool = false,  // The companion or a document has been written or replaced.
  is_held: Bool = false,      // A program has one of them locked, or open for writing.
}

// A leftover is `cleared` while it's missing, but hasn't been for long enough to be sure.
pub type Phase = live | leftover | cleared | closed

pub type Session {
  pub readonly active_at: MonotonicTime,
  pub readonly missing_since: MonotonicTime? = none,
  // Its files have been held at every look since then, and haven't changed.
  pub readonly held_since: MonotonicTime? = none,
  pub readonly keeps_files_open: Bool = false,
  // Since they last changed, its program has done without holding them for the quiet time.
  pub readonly rests_unheld: Bool = false,
}

pub fn Session.new(active_at: MonotonicTime) -> Session {
  claim result.active_at == active_at and result.missing_since is none
  claim result.held_since is none and not result.keeps_files_open and not result.rests_unheld

  Session { active_at }
}

// Takes up a session that an earlier run found to be a leftover, as one that's just old enough.
pub fn Session.left_over(
  keeps_files_open: Bool,
  now: MonotonicTime,
  patience: Patience,
) -> Session {
  claim result.missing_since is none and result.keeps_files_open == keeps_files_open

  Session { active_at: now - patience.idle_limit(keeps_files_open), keeps_files_open }
}

// Its companion was only out of sight, so its return isn't a sign of life.
pub fn Session.forget_absence(edit self) { @missing_since = none }

// Takes in one look, and returns how the session stands after it.
pub fn Session.observe(edit self, signs: Signs, look: Look, patience: Patience) -> Phase {
  // It closes when its companion has been missing for the whole quiet time, and no sooner.
  claim (result is :closed)
    == (@missing_since is some(since) and look.began - since >= patience.quiet)
  claim @missing_since
    == if signs.is_there {
      none
    } else if signs.was_touched or old @missing_since is none {
      some(look.ended)
    } else {
      old @missing_since
    }

  // A companion that's still there is never taken for a closed session.
  claim if signs.is_there { result is :live | :leftover }

  // Its idle time starts again at every sign of life, and at nothing else.
  spec is_stirred = signs.has_changed or (signs.is_there and old @missing_since is not none)
  claim @active_at == if is_stirred or signs.is_held { look.ended } else { old @active_at }

  // Once it has been seen at rest with nothing held, a hold is someone else's, until its files
  // change or it's stale anyway.
  spec rest = look.began - old @active_at
  claim @rests_unheld
    == (not is_stirred
      and if signs.is_held {
        old @rests_unheld
      } else {
        rest < patience.stale and (old @rests_unheld or rest >= patience.quiet)
      })

  // Its program keeps files open if it has held them itself, unchanged, for the whole quiet time.
  // That's forgotten if they change while they aren't held.
  claim @held_since
    == if not signs.is_held {
      none
    } else if is_stirred or old @held_since is none {
      some(look.ended)
    } else {
      old @held_since
    }

  claim @keeps_files_open
    == if signs.is_held {
      old @keeps_files_open
        or (not is_stirred
          and not old @rests_unheld
          and old @held_since is some(since)
          and look.began - since >= patience.quiet)
    } else {
      old @keeps_files_open and not is_stirred
    }

  // It's a leftover as soon as it has been idle for the stale time, or for the crash time if its
  // program keeps files open, and no sooner.
  claim if result is not :closed {
    idle = look.began - @active_at
    (result is :leftover | :cleared)
      == (idle >= patience.stale or (@keeps_files_open and idle >= patience.crash))
  }

  // A leftover whose companion is away may be in the middle of a save after all.
  claim if result is :leftover { signs.is_there }

  // A colleague who's seen at work is never taken for a crash, whatever came before.
  claim if signs.is_there
      and (signs.is_held or signs.has_changed)
      and look.began <= look.ended
      and min(patience.crash, patience.stale) > 0s {
    result is :live
  }

  has_come_back = signs.is_there and @missing_since is not none
  @note_activity(signs.has_changed or has_come_back, signs.is_held, look, patience)
  if signs.is_there {
    @missing_since = none
  } else if signs.was_touched or @missing_since is none {
    @missing_since = look.ended
  }

  is_abandoned = look.has_waited(@active_at, patience.idle_limit(@keeps_files_open))
  since = @missing_since else return if is_abandoned { :leftover } else { :live }
  if look.has_waited(since, patience.quiet) { return :closed }
  if is_abandoned { :cleared } else { :live }
}

// Some programs hold their files for the whole session, and others only while they save. Letting
// go only points to a crash in the first kind, which holds them even when nothing is changing.
fn Session.note_activity(
  edit self,
  has_changed: Bool,
  is_held: Bool,
  look: Look,
  patience: Patience,
) {
  if has_changed or (not is_held and look.has_waited(@active_at, patience.stale)) {
    @rests_unheld = false
  } else if not is_held and look.has_waited(@active_at, patience.quiet) {
    @rests_unheld = true
  }

  if has_changed or is_held { @active_at = look.ended }
  if not is_held {
    @held_since = none
    if has_changed { @keeps_files_open = false }
  } else if @held_since is some(since) and not has_changed {
    if look.has_waited(since, patience.quiet) and not @rests_unheld { @keeps_files_open = true }
  } else {
    @held_since = look.ended
  }
}

// A session that hasn't closed. `fits` has every document that it may belong to.
pub data Evidence {
  companion: Text,
  program: Text,
  phase: Phase,
  fits: List<Text>,
  editor: Text? = none,
  opened_at: MonotonicTime = MonotonicTime.distant_past(),
}

pub fn Evidence.shows_open(self) -> Bool { @phase is :live and @fits.size <= 1 }

pub type Standing =
  | free
  | leftover(Evidence)
  | open(Evidence)
  | uncertain(Evidence)
  | busy    // It has no live session, but is in use or has changed within the quiet time.
  | held    // It has no live session, but a program has held it for the whole quiet time.
  | moving  // It has only just gone, or come under this name, by what may be a save or a rename.
  | missing

// Whether somebody can be given a turn.
pub fn Standing.is_available(self) -> Bool { self is :free | :leftover(_) }

// Says how a document stands, from all the sessions that may be its own.
pub fn judge(
  sessions: [Evidence],
  is_there: Bool,
  is_calm: Bool,
  is_long_held: Bool = false,
) -> Standing {
  claim (result is :free) == (sessions.is_empty() and is_there and is_calm)
  claim (result is :free | :leftover(_))
    == (is_there
      and is_calm
      and every each in sessions { each.phase is :leftover and each.fits.size <= 1 })
  claim if result is :leftover(found) { sessions.has(found) }
  claim if result is :busy | :held { is_there and (result is :held) == is_long_held }

  // A name that fits several documents makes each one uncertain, unless another shows it's open.
  claim (result is :open(_)) == sessions.any(each => each.phase is :live and each.fits.size <= 1)
  claim if result is :open(sure) { sessions.has(sure) and sure.fits.size <= 1 }
  claim if sessions.any(each => each.fits.size > 1) { result is :uncertain(_) | :open(_) }

  if sessions.first_where(each => each.shows_open()) is some(sure) { return :open(sure) }

  if sessions.first_where(each => each.fits.size > 1) is some(doubt) { return :uncertain(doubt) }
  if not is_calm or sessions.any(each => each.phase is not :leftover) {
    return if not is_there { :moving } else if is_long_held { :held } else { :busy }
  }

  if not is_there { return :missing }
  if sessions.first() is some(leftover) { :leftover(leftover) } else { :free }
}
