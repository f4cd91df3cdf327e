// The routes with which managers read a ticket, and all that has happened to it.
import error
import json
import server/http { Request, Response }
import server/store
import server/verbs { Verbs }
import ./access { Manager }
import ./names { TicketId }
import ./paging { Paging }
import ./state { database }
import ./yard { Event, Ticket }

pub fn add_routes(edit router: http.Router<Text>) {
  router.read("GET /tickets/:ticket", show)
  router.read("GET /tickets/:ticket/history", list_history)
}

fn details(id: Str, ticket: Ticket) -> json.Writer {
  weighing = json.object().put("ticket", id).put("at", ticket.at).put("wet_kg", ticket.wet_kg)
  match ticket.movement {
    :delivery(pile, supplier, species) => weighing
      .put("kind", "delivery")
      .put("pile", pile)
      .put("supplier", supplier)
      .put("species", species)
    :transfer(from_pile, to_pile) =>
      weighing.put("kind", "transfer").put("from_pile", from_pile).put("to_pile", to_pile)
    :withdrawal(pile) => weighing.put("kind", "withdrawal").put("pile", pile)
    :write_off(pile, end, reason) =>
      weighing.put("kind", "write_off").put("pile", pile).put("end", end.name).put("reason", reason)
  }
}

// A ticket as it now stands, and who first posted it.
fn show(_: Manager, request: Request, ticket: TicketId) -> Response {
  (posting, latest, end) = database.read(request, state => {
    yard = state.yard
    (error.found(yard.postings.get(ticket)), yard.latest(ticket), yard.end_of(ticket))
  })

  var shown = details(ticket, latest.ticket)
  if latest.ticket.goes_by_equipment() { shown = shown.put("end", end?.name) }
  body = shown
    .put("posted_by", posting.posted_by)
    .put("posted_at", posting.posted_at)
    .put("revision", latest.number)
    .put("void", latest.is_void)

  http.json(200, body.finish())
}

fn list_history(_: Manager, request: Request, ticket: TicketId, wanted: Paging) -> Response {
  paging.respond(database.read(request, state => {
    _ = error.found(state.yard.postings.get(ticket))
    page = wanted.page_of(state.yard.history(ticket))
    store.Page {
      items: page.items.map(event => item_for(ticket, event).finish_raw()),
      next: page.next,
    }
  }))
}

fn item_for(id: Str, event: Event) -> json.Writer {
  match event {
    :posting(posting) => item("posted", posting.posted_by, posting.posted_at)
      .put("revision", 1)
      .object("details", details(id, posting.ticket))
    :correction(revision, correction) => {
      name = if correction.after is none { "voided" } else { "corrected" }
      var shown = details(id, correction.after else correction.before)
      if correction.end is some(end) { shown = shown.put("end", end.name) }
      item(name, correction.by, correction.recorded_at)
        .put("revision", revision)
        .object("details", shown)
        .put("reason", correction.reason)
    }
    :figure(figure) => item("agreed", figure.by, figure.recorded_at)
      .put("moisture_percent", figure.moisture)
      .put("reason", figure.reason)
    :result(result) =>
      item("result", result.by, result.recorded_at).put("moisture_percent", result.moisture)
    :retraction(retraction) => {
      name = if retraction.what is :result { "result_retracted" } else { "agreed_retracted" }
      item(name, retraction.by, retraction.recorded_at)
    }
  }
}

// The members that every item of a history has.
fn item(event: Str, by: Text?, recorded_at: Moment?) -> json.Writer {
  json.object().put("event", event).put("by", by).put("recorded_at", recorded_at)
}
