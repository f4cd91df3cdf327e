// The routes with which managers follow what the mill was fed, and where the rest has gone.
import error
import json { Json }
import server/http { Request }
import server/verbs { Verbs }
import ./access { Manager }
import ./balances { Balance }
import ./blends { Blend }
import ./loads { Moisture }
import ./names { TicketId }
import ./reports
import ./state { database }

pub fn add_routes(edit router: http.Router<Text>) {
  router.read("GET /feed", show_feed)
  router.read("GET /balance", show_balance)
  router.read("GET /deliveries/:ticket", show_load)
}

// Up to 31 days.
type HourCount = Int where 1 <= it <= 744

data Hours is http.Query { from: Moment, hours: HourCount = 24 }
data HourReply is Json { start: Moment, blend: Blend }
data FeedReply is Json { hours: List<HourReply> }

fn show_feed(_: Manager, request: Request, wanted: Hours) -> FeedReply {
  database.read(request, state => {
    hours = List.filled_by(wanted.hours, hour => {
      start = wanted.from + 1h * hour
      HourReply { start, blend: reports.hour_of_feed(state.yard, start) }
    })

    FeedReply { hours }
  })
}

fn show_balance(_: Manager, request: Request) -> Balance {
  database.read(request, state => reports.yard_balance(state.yard))
}

data LoadReply { ticket: Text, moisture_percent: Moisture?, balance: Balance }
LoadReply is Json { writes_null = true }

fn show_load(_: Manager, request: Request, ticket: TicketId) -> LoadReply {
  load = database.read(request, state => error.found(state.yard.loads.get(ticket)))
  var balance = Balance()
  balance.add(load)
  LoadReply { ticket, moisture_percent: load.moisture, balance }
}
