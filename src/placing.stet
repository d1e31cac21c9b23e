// Decides which document's line each request is in, and whether one that has changed keeps its
// place.
import ./asking { Candidates }
import ./line { Line, Request, Stage, Ticket }
import ./names
import ./refusals
import ./survey { Survey }

// Takes in the requests that are new or have changed, in the order that they came. Returns those
// that it has put off, which the next round has to pass again, and as `put_off` too.
pub fn place(
  changed: [Request],
  put_off: [Request],
  edit survey: Survey,
  edit line: Line,
) -> List<Request> {
  survey.look_along(changed.map(request => asking.path_of(request.asked)))

  // Those who are already waiting move first. A request that's saved again is then compared with
  // its new document, and so keeps its place.
  move_waiting(changed, survey, edit line)
  admit(changed, Set.of(put_off), survey, edit line)
}

// Someone who asked for a document before it was listed may not have spelled it as the tree does,
// and one that has gone may return under another path. This moves them to that document's line.
fn move_waiting(changed: [Request], survey: Survey, edit line: Line) {
  saved_again = Set.of(changed.map(request => request.name))
  var seekers = List<Size>()
  for at, ticket in line.tickets {
    if is_seeking(ticket, saved_again.has(ticket.request.name), survey) { seekers.push(at) }
  }

  if seekers.is_empty() { return }
  hidden = survey.namesakes.hidden(survey.began)
  candidates = candidates_for(seekers.map(at => line.tickets[at].request), survey, hidden)
  for at in seekers {
    ticket = line.tickets[at]
    :found(document) =
      candidates.resolve(ticket.request.asked, path => survey.destination(path)) else continue
    if may_move_to(document, ticket, survey) { line.redirect(at, document) }
  }
}

// Whether to search the share for what this person's words mean now.
fn is_seeking(ticket: Ticket, is_saved_again: Bool, survey: Survey) -> Bool {
  if ticket.stage is not :waiting or survey.tree.stamp_of(ticket.document) is not none {
    return false
  }

  if not survey.tracker.has_seen(ticket.document) { return true }
  if not survey.tracker.is_missing_by(ticket.document, survey.began) { return false }

  // The search goes through every document, so it waits until a look has found something. But a
  // request that's saved again can't wait, as it's about to be taken in.
  is_saved_again or (survey.namesakes.loss_of(ticket) is some(loss) and loss.has_new_namesake())
}

// Whether this document, which the person's words single out, can be taken for theirs. If theirs
// was once there, one that was there with it is some other document.
fn may_move_to(document: Text, ticket: Ticket, survey: Survey) -> Bool {
  if document == ticket.document { return false }
  if not survey.tracker.has_seen(ticket.document) { return true }
  loss = survey.namesakes.loss_of(ticket) else return false
  stamp = survey.tree.stamp_of(document) else return false
  not loss.was_there_before(document, stamp)
}

// Puts each new request at the back. One that's been saved again is new, unless it's still in line
// and is for the same document. Returns those that it has put off.
fn admit(
  changed: [Request],
  had_a_look: Set<Request>,
  survey: Survey,
  edit line: Line,
) -> List<Request> {
  if changed.is_empty() { return [] }
  candidates = candidates_for(changed, survey)
  for position, request in changed {
    answer = candidates.resolve(request.asked, path => survey.destination(path))
    if line.tickets.find_where(ticket => ticket.request.name == request.name) is some(at) {
      if keeps_place(line.tickets[at], request, answer, survey) {
        line.renew(at, request)
        continue
      }

      // The tree can be older than the request, and lack its document's new name. Those that came
      // after it wait too, or they'd get ahead.
      if line.tickets[at].stage.is_in_line()
          and answer is not :found(_)
          and not had_a_look.has(request) {
        return copy changed[position..]
      }

      line.leave(at)
    }

    line.join(new_ticket(request, answer))
  }

  []
}

fn candidates_for(requests: [Request], survey: Survey, also_hidden: [Text] = []) -> Candidates {
  var hidden = survey.recent_names()
  hidden.extend(also_hidden)
  for request in requests {
    path = asking.path_of(request.asked)

    // Its folder may just have been renamed.
    now = survey.destination(path)
    if survey.tree.stamp_of(now) is not none or hidden.has(now) { hidden.add(path) }
  }

  Candidates.new(requests.map(request => request.asked), survey.tree, hidden.keys())
}

// The same words may no longer find the document, if it has been renamed or deleted meanwhile.
fn keeps_place(ticket: Ticket, request: Request, answer: asking.Answer, survey: Survey) -> Bool {
  own = survey.destination(ticket.document)
  has_same_words =
    names.key(asking.path_of(request.asked)) == names.key(asking.path_of(ticket.request.asked))
  still_fits = has_same_words
    or (survey.tracker.has_seen(ticket.document)
      and asking.could_mean(request.asked, ticket.document))
  ticket.stage.is_in_line() and match answer {
    :found(document) => survey.destination(document) == own
    :unclear(namesakes) => still_fits or namesakes.all(path => survey.destination(path) == own)
    :nothing => still_fits
    :scratch => false
  }
}

// Someone can wait for a document that isn't there yet, under the path that they gave.
fn new_ticket(request: Request, answer: asking.Answer) -> Ticket {
  path = asking.path_of(request.asked)
  stage: Stage = match answer {
    :unclear(paths) => :done(:refused(refusals.unclear(paths)))
    :scratch => :done(:refused(refusals.scratch(names.name_of(path))))
    :nothing if path == "" => :done(:refused(refusals.names_nothing))
    :found(_) | :nothing => :waiting
  }

  Ticket { request, document: if answer is :found(document) { document } else { path }, stage }
}
