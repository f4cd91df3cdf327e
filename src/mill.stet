// The routes with which managers follow what the mill was fed.
import json { Json }
import server/http { Request }
import server/verbs { Verbs }
import ./access { Manager }
import ./blends { Blend }
import ./reports
import ./state { database }

pub fn add_routes(edit router: http.Router<Text>) { router.read("GET /feed", show_feed) }

// Up to 31 days.
type HourCount = Int where 1 <= it <= 744

data Hours is http.Query { from: Moment, hours: HourCount = 24 }
data HourReply is Json { start: Moment, blend: Blend }
data FeedReply is Json { hours: List<HourReply> }

fn show_feed(_: Manager, request: Request, wanted: Hours) -> FeedReply {
  database.read(request, state => {
    hours = List.filled_by(wanted.hours, hour => {
      start = wanted.from + 1h * hour
      HourReply { start, blend: reports.hour_of_feed(state.yard, start) }
    })

    FeedReply { hours }
  })
}
