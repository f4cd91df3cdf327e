// The routes with which the laboratory gives a load its result, a manager agrees a figure for it,
// and either takes theirs back.
import error
import json { Json }
import server/http { Request, Response }
import server/verbs { Verbs }
import ./access { Lab, Manager }
import ./loads { Moisture }
import ./names { Label, TicketId }
import ./paging { Paging }
import ./state { database }
import ./yard { Yard }

pub fn add_routes(edit router: http.Router<Text>) {
  router.read("GET /untested", list_unsettled)
  router.write("PUT /deliveries/:ticket/moisture", give_result)
  router.write("DELETE /deliveries/:ticket/moisture", retract_result)
  router.write("PUT /deliveries/:ticket/agreed-moisture", agree_figure)
  router.write("DELETE /deliveries/:ticket/agreed-moisture", retract_figure)
}

// The laboratory isn't told whose load it tests, or what the load weighs.
data UnsettledReply is Json { ticket: Text, species: Text, delivered_at: Moment }

// Oldest first. Despite the route's name, a load that has a figure and no result isn't listed.
fn list_unsettled(_: Lab, request: Request, wanted: Paging) -> Response {
  paging.respond(database.read(request, state => {
    state.yard.loads.all_by(it => it.untested).page(wanted.cursor, wanted.limit, (ticket, load) => {
      UnsettledReply { ticket, species: load.delivery.species, delivered_at: load.delivery.at }
    })
  }))
}

data NewResult is Json { moisture_percent: Moisture }

fn give_result(lab: Lab, request: Request, ticket: TicketId, new: NewResult) -> Response {
  access.write_as_lab(request, lab, (state, tx) => {
    check_load(state.yard, ticket)
    state.yard.give_result(ticket, new.moisture_percent, tx.user_id, tx.now)
    http.empty(204)
  })
}

fn retract_result(lab: Lab, request: Request, ticket: TicketId) -> Response {
  access.write_as_lab(request, lab, (state, tx) => {
    check_load(state.yard, ticket)
    state.yard.retract(ticket, :result, tx.user_id, tx.now)
    http.empty(204)
  })
}

data NewFigure is Json { moisture_percent: Moisture, reason: Label }

fn agree_figure(manager: Manager, request: Request, ticket: TicketId, new: NewFigure) -> Response {
  access.write_as_manager(request, manager, (state, tx) => {
    check_load(state.yard, ticket)
    state.yard.agree_figure(ticket, new.moisture_percent, new.reason, tx.user_id, tx.now) catch _ {
      fail error.conflict("That load has a result from the laboratory.", "already_tested")
    }

    http.empty(204)
  })
}

fn retract_figure(manager: Manager, request: Request, ticket: TicketId) -> Response {
  access.write_as_manager(request, manager, (state, tx) => {
    check_load(state.yard, ticket)
    state.yard.retract(ticket, :figure, tx.user_id, tx.now)
    http.empty(204)
  })
}

// Fails with 404 for a ticket that's unknown, void or a draw.
fn check_load(yard: Yard, ticket: Str) { _ = error.found(yard.loads.get(ticket)) }
