// The routes with which managers follow what the mill was fed, and where the rest has gone.
import error
import json { Json }
import server/http { Request, Response }
import server/verbs { Verbs }
import ./access { Manager }
import ./balances { Balance }
import ./blends { Blend }
import ./loads { Moisture }
import ./names { TicketId }
import ./paging { Paging }
import ./reports
import ./state { database }

pub fn add_routes(edit router: http.Router<Text>) {
  router.read("GET /feed", show_feed)
  router.read("GET /refused", list_refused)
  router.write("DELETE /refused/:ticket", dismiss_refused)
  router.read("GET /balance", show_balance)
  router.read("GET /deliveries/:ticket", show_load)
}

// Up to 31 days.
type HourCount = Int where 1 <= it <= 744

data Hours is http.Query { from: Moment, hours: HourCount = 24 }
data HourReply is Json { start: Moment, blend: Blend, refused_wet_kg: Int }
data FeedReply is Json { hours: List<HourReply> }

fn show_feed(_: Manager, request: Request, wanted: Hours) -> FeedReply {
  database.read(request, state => {
    hours = List.filled_by(wanted.hours, hour => {
      start = wanted.from + 1h * hour
      blend = reports.hour_of_feed(state.yard, start)
      HourReply { start, blend, refused_wet_kg: reports.refused_in_hour(state.yard, start) }
    })

    FeedReply { hours }
  })
}

data RefusedReply is Json { ticket: Text, at: Moment, wet_kg: Int, pile: Text }

// By time, and then by id.
fn list_refused(_: Manager, request: Request, wanted: Paging) -> Response {
  paging.respond(database.read(request, state => {
    state.yard.refused.all_by(it => it.at).page(wanted.cursor, wanted.limit, (ticket, row) => {
      RefusedReply { ticket, at: row.at, wet_kg: row.wet_kg, pile: row.pile }
    })
  }))
}

fn dismiss_refused(manager: Manager, request: Request, ticket: TicketId) -> Response {
  access.write_as_manager(request, manager, (state, _) => {
    _ = error.found(state.yard.refused.get(ticket))
    state.yard.dismiss_refused(ticket)
    http.empty(204)
  })
}

fn show_balance(_: Manager, request: Request) -> Balance {
  database.read(request, state => reports.yard_balance(state.yard))
}

data LoadReply { ticket: Text, moisture_percent: Moisture?, balance: Balance }
LoadReply is Json { writes_null = true }

fn show_load(_: Manager, request: Request, ticket: TicketId) -> LoadReply {
  load = database.read(request, state => error.found(state.yard.loads.get(ticket)))
  var balance = Balance()
  balance.add(load)
  LoadReply { ticket, moisture_percent: load.result, balance }
}
