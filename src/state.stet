// What the watcher saves, so that a restart loses nobody's place and no rename that it has
// followed.
import json { Json }
import ./line { Line, Outcome, Request, Stage, Ticket }
import ./names
import ./tracker { Memory, Tracker }

// A turn isn't saved. Nobody sees whether it's used while the watcher is down, so whoever had it
// comes back at the front of their line, and is given a whole one again.
pub data Place { request: Request, document: Text, outcome: Outcome? }

pub data State { places: List<Place> = [], memory: Memory = Memory {} }
pub State is Json { is_saved = true }

pub fn State.of(line: Line, tracker: Tracker) -> State {
  State { places: places_of(line), memory: tracker.memory() }
}

fn places_of(line: Line) -> List<Place> { line.tickets.map(ticket => place_of(ticket)) }

fn place_of(ticket: Ticket) -> Place {
  outcome: Outcome? = if ticket.stage is :done(how) { how } else { none }
  Place { request: ticket.request, document: ticket.document, outcome }
}

fn ticket_of(place: Place) -> Ticket {
  stage: Stage = if place.outcome is some(how) { :done(how) } else { :waiting }
  Ticket { request: place.request, document: place.document, stage }
}

fn line_of(places: [Place]) -> Line {
  claim result.tickets.size == places.size
  claim every at in 0..places.size { result.tickets[at] == ticket_of(places[at]) }

  var line = Line.new()
  for place in places { line.join(ticket_of(place)) }

  line
}

pub fn State.line(self) -> Line { line_of(@places) }

// Drops the places that a request couldn't be given now. Those requests are then read afresh.
pub fn State.vet(edit self) {
  @places.retain(
    place => place.outcome is not none or not names.is_scratch(names.name_of(place.document))
  )
}

pub proof fn a_restart_keeps_every_place(before: Line) {
  spec after = line_of(places_of(before))
  claim after.tickets.size == before.tickets.size
  claim every at, ticket in before.tickets {
    after.tickets[at]
      == if ticket.stage is :told(_) { Ticket { ..ticket, stage: :waiting } } else { ticket }
  }
}
