// What the watcher saves, so that a restart loses nobody's place and no rename that it has
// followed.
import json { Json }
import ./asking
import ./line { Line, Opener, Outcome, Request, Stage, Ticket, TimesKept }
import ./names
import ./namesakes { Sightings }
import ./refusals
import ./scope { Scope }
import ./tracker { Memory, Tracker }

// A turn isn't saved. Nobody sees whether it's used while the watcher is down, so whoever had it
// comes back at the front of their line, and is given a whole one again. So does someone who was
// waiting for a companion to get a name.
pub data Place {
  request: Request,
  document: Text,
  outcome: Outcome?,
  times_kept: TimesKept = 0,
  opener: Opener? = none,
}

pub data State {
  places: List<Place> = [],
  memory: Memory = Memory {},
  sightings: Sightings = Sightings {},
}

pub State is Json { is_saved = true }

pub fn State.of(line: Line, tracker: Tracker, sightings: Sightings) -> State {
  State { places: places_of(line), memory: tracker.memory(), sightings }
}

fn places_of(line: Line) -> List<Place> { line.tickets.map(ticket => place_of(ticket)) }

fn place_of(ticket: Ticket) -> Place {
  outcome: Outcome? = if ticket.stage is :done(how) { how } else { none }
  Ticket { request, document, times_kept, opener, .. } = ticket
  Place { request, document, outcome, times_kept, opener }
}

fn ticket_of(place: Place) -> Ticket {
  stage: Stage = if place.outcome is some(how) { :done(how) } else { :waiting }
  Place { request, document, times_kept, opener, .. } = place
  Ticket { request, document, stage, times_kept, opener }
}

fn line_of(places: [Place]) -> Line {
  claim result.tickets.size == places.size
  claim every at in 0..places.size { result.tickets[at] == ticket_of(places[at]) }

  var line = Line.new()
  for place in places { line.join(ticket_of(place)) }

  line
}

pub fn State.line(self) -> Line { line_of(@places) }

// Forgets what an earlier run knew of the folders that are now left out. Whoever asked for a
// document there keeps their place, under their own words. A request whose place is dropped is read
// afresh.
pub fn State.vet(edit self, scope: Scope) {
  @memory.forget(scope)
  @sightings.forget(scope)
  for edit place in @places {
    if not scope.leaves_out(place.document) { continue }
    (place.document, place.opener) = (asking.path_of(place.request.asked), none)
  }

  @places.retain(place => match place.outcome {
    none => not names.is_scratch(names.name_of(place.document))
    some(:refused(reason)) => not refusals.may_name_left_out(reason, scope)
    some(:taken | :passed) => true
  })
}

pub proof fn a_restart_keeps_every_place(before: Line) {
  spec after = line_of(places_of(before))
  claim after.tickets.size == before.tickets.size
  claim every at, ticket in before.tickets {
    after.tickets[at]
      == if ticket.stage is :told(_) | :opened(_) | :doubted(_) {
        Ticket { ..ticket, stage: :waiting }
      } else {
        ticket
      }
  }
}
