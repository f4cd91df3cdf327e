// The laboratory's routes. It isn't told whose load it tests, or what the load weighs.
import error
import json { Json }
import server/http { Request, Response }
import server/verbs { Verbs }
import ./access { Lab }
import ./loads { Moisture }
import ./names { TicketId }
import ./paging { Paging }
import ./state { database }

pub fn add_routes(edit router: http.Router<Text>) {
  router.read("GET /untested", list_unsettled)
  router.write("PUT /deliveries/:ticket/moisture", give_result)
  router.write("DELETE /deliveries/:ticket/moisture", retract_result)
}

data UnsettledReply is Json { ticket: Text, species: Text, delivered_at: Moment }

// Oldest first. Despite the route's name, a load that has a figure and no result isn't listed.
fn list_unsettled(_: Lab, request: Request, wanted: Paging) -> Response {
  paging.respond(database.read(request, state => {
    state.yard.loads
      .all_by(it => it.unsettled)
      .page(wanted.cursor, wanted.limit, (ticket, load) => {
        UnsettledReply { ticket, species: load.delivery.species, delivered_at: load.delivery.at }
      })
  }))
}

data NewResult is Json { moisture_percent: Moisture }

fn give_result(lab: Lab, request: Request, ticket: TicketId, measured: NewResult) -> Response {
  database.write(request, lab.caller, (state, tx) => {
    // `Lab` has seen to this, but the proof of `State.rules` only knows what a change tests itself.
    if not access.is_by_lab(state, tx) { fail error.forbidden() }
    _ = error.found(state.yard.loads.get(ticket))
    state.yard.give_result(ticket, measured.moisture_percent, tx.user_id, tx.now)
    http.empty(204)
  })
}

fn retract_result(lab: Lab, request: Request, ticket: TicketId) -> Response {
  database.write(request, lab.caller, (state, tx) => {
    if not access.is_by_lab(state, tx) { fail error.forbidden() }  // as in `set_moisture`
    _ = error.found(state.yard.loads.get(ticket))
    state.yard.retract(ticket, :result, tx.user_id, tx.now)
    http.empty(204)
  })
}
