// The routes with which managers read a ticket, and all that has happened to it.
import error
import json { RawJson }
import server/http { Request, Response }
import server/verbs { Verbs }
import ./access { Manager }
import ./names { TicketId }
import ./paging { Paging }
import ./state { database }
import ./yard { Ticket, Yard }

pub fn add_routes(edit router: http.Router<Text>) {
  router.read("GET /tickets/:ticket", show)
  router.read("GET /tickets/:ticket/history", list_history)
}

fn details(id: Str, ticket: Ticket) -> json.Writer {
  weighing = json.object().put("ticket", id).put("at", ticket.at).put("wet_kg", ticket.wet_kg)
  match ticket.movement {
    :delivery(pile, supplier, species) => weighing
      .put("kind", "delivery")
      .put("pile", pile)
      .put("supplier", supplier)
      .put("species", species)
    :transfer(from_pile, to_pile) =>
      weighing.put("kind", "transfer").put("from_pile", from_pile).put("to_pile", to_pile)
    :withdrawal(pile) => weighing.put("kind", "withdrawal").put("pile", pile)
    :write_off(pile, end, reason) =>
      weighing.put("kind", "write_off").put("pile", pile).put("end", end.name).put("reason", reason)
  }
}

// A ticket as it now stands, and who first posted it.
fn show(_: Manager, request: Request, ticket: TicketId) -> Response {
  (posting, latest, end) = database.read(request, state => {
    yard = state.yard
    (error.found(yard.postings.get(ticket)), yard.latest(ticket), yard.end_of(ticket))
  })

  var shown = details(ticket, latest.ticket)
  if latest.ticket.goes_by_equipment() { shown = shown.put("end", end?.name) }
  body = shown
    .put("posted_by", posting.posted_by)
    .put("posted_at", posting.posted_at)
    .put("revision", latest.number)
    .put("void", latest.is_void)

  http.json(200, body.finish())
}

fn list_history(_: Manager, request: Request, ticket: TicketId, wanted: Paging) -> Response {
  paging.respond(database.read(request, state => wanted.page_of(history(state.yard, ticket))))
}

fn event(name: Str, by: Text?, recorded_at: Moment?) -> json.Writer {
  json.object().put("event", name).put("by", by).put("recorded_at", recorded_at)
}

// Oldest first.
fn history(yard: Yard, id: Str) -> List<RawJson> {
  posting = error.found(yard.postings.get(id))
  posted = event("posted", posting.posted_by, posting.posted_at)
    .put("revision", 1)
    .object("details", details(id, posting.ticket))

  // Each has the revision and the round that it came in.
  var items: List<(Int, Int, RawJson)> = [(1, 0, posted.finish_raw())]
  for ((_, revision), correction) in yard.corrections.all().under(id).to_list() {
    name = if correction.after is none { "voided" } else { "corrected" }
    var shown = details(id, correction.after else correction.before)
    if correction.end is some(end) { shown = shown.put("end", end.name) }
    item = event(name, correction.by, correction.recorded_at)
      .put("revision", revision)
      .object("details", shown)
      .put("reason", correction.reason)

    items.push((revision, 0, item.finish_raw()))
  }

  // A load that has a result is given no figure, so these come before a round's results.
  for figure in yard.figures.all().under(id).values() {
    item = event("agreed", figure.by, figure.recorded_at)
      .put("moisture_percent", figure.moisture)
      .put("reason", figure.reason)

    items.push((figure.revision, figure.round, item.finish_raw()))
  }

  for result in yard.results_of(id) {
    item = event("result", result.by, result.recorded_at).put("moisture_percent", result.moisture)
    items.push((result.revision, result.round, item.finish_raw()))
  }

  for ((_, round), retraction) in yard.retractions.all().under(id).to_list() {
    name = if retraction.what is :result { "result_retracted" } else { "agreed_retracted" }
    item = event(name, retraction.by, retraction.recorded_at)
    items.push((retraction.revision, round, item.finish_raw()))
  }

  // Times can tie or go back, so they don't give the order. The sort is stable, so a revision comes
  // first in its revision, and a retraction last in its round.
  items.sort_by(((revision, round, _)) => (revision, round))
  items.map(((_, _, item)) => item)
}
