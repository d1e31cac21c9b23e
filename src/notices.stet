// The names and the words of the notices. A notice's name is a heading and its request's name.
import zone
import ./board
import ./line { Ticket }
import ./session { Standing }

pub table Kind | heading: Str {
  your_turn    | "Your turn - "
  turn_taken   | "Turn taken - "
  turn_passed  | "Turn passed - "
  place_kept   | "Place kept - "
  please_check | "Please check - "
}

pub type Notice { pub readonly name: Text, pub readonly text: Text }
  claim has_heading(@name)

pub fn name_for(kind: Kind, ticket: Ticket) -> Text { "{kind.heading}{ticket.request.name}" }

pub fn has_heading(name: Str) -> Bool {
  claim result
    == (name.starts_with("Your turn - ")
      or name.starts_with("Turn taken - ")
      or name.starts_with("Turn passed - ")
      or name.starts_with("Place kept - ")
      or name.starts_with("Please check - "))

  Kind.all.any(kind => name.starts_with(kind.heading))
}

fn notice(kind: Kind, ticket: Ticket, lines: [Text]) -> Notice {
  Notice {
    name: name_for(kind, ticket),
    text: lines.map(line => "{board.printable(line)}\n").join(""),
  }
}

pub fn your_turn(
  ticket: Ticket,
  standing: Standing,
  closer: Str?,
  until: Moment,
  local: zone.Zone,
) -> Notice {
  notice(:your_turn, ticket, [
    "{ticket.document} is {board.describe(standing, closer)}.",
    "It's your turn to open it, until {local.format("%H:%M:%S on %-d %b %Y", until)}.",
    "If you no longer need it, delete your request, and the next person is told sooner.",
  ])
}

fn place_kept(ticket: Ticket) -> Notice? {
  opener = try ticket.opener
  notice(:place_kept, ticket, [
    "During your turn, {ticket.document} was {board.open_in(opener.program, opener.name)}.",
    "You keep your place, and get a whole turn once it's free.",
  ])
}

const how_to_rejoin =
  "To join the line again, save your request again. To clear this notice, delete your request."

// Returns any other notice that this person should have now.
pub fn update_for(ticket: Ticket, standing: Standing) -> Notice? {
  claim if result is some(update) { not update.name.starts_with("Your turn - ") }

  document = ticket.document
  match ticket.stage {
    :told(_) | :opened(_) => none
    :waiting | :doubted(_) => match standing {
      :uncertain(_) => notice(:please_check, ticket, [
        "Whether {document} is free is {board.describe(standing)}.",
        "You keep your place, and the line moves once that file has gone.",
      ])
      :missing => notice(:please_check, ticket, [
        "{document} can't be found.",
        "You keep your place in case it appears. If the name is wrong, correct your request.",
      ])
      :free | :leftover(_) | :open(_) | :busy | :held | :moving => place_kept(ticket)
    }
    :done(:taken) => notice(:turn_taken, ticket, [
      "{document} was opened during your turn. If that wasn't you, you have to ask again.",
      how_to_rejoin,
    ])
    :done(:passed) => notice(:turn_passed, ticket, [
      "Your turn to open {document} ran out, and has passed on.",
      how_to_rejoin,
    ])
    :done(:refused(reason)) => notice(:please_check, ticket, [
      "Your request isn't in line, as {reason}.",
      "Correct it and save it again.",
    ])
  }
}
