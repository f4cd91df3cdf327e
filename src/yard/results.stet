// Every result that the laboratory has given. A load only has the latest.
part of yard

// `revision` and `round` give its place in the load's history. `by` and `recorded_at` are only
// none in old data.
pub data Result {
  moisture: Moisture,
  revision: Int,
  by: Text?,
  recorded_at: Moment?,
  round: Int = 0,
}

// Records a load's moisture, unless it's the same as before.
pub fn Yard.give_result(edit self, ticket: Str, moisture: Moisture, by: Str, now: Moment) {
  claim @loads.row(ticket)?.result == moisture
  claim @loads.differs_only_at(old @loads, ticket)
  claim keeps_results(old self, self)
  claim if (old @loads).row(ticket)?.result == moisture { identical(self, old self) }

  if @loads.get(ticket)?.result == moisture { return }
  @record_old_result(ticket)
  (revision, round) = (@latest(ticket).number, @round(ticket))
  @record_result(ticket, Result { moisture, revision, by, recorded_at: now, round })
  @update_load(ticket, load => load.set_result(moisture))
}

fn Yard.record_result(edit self, ticket: Str, take row: Result) {
  claim @has_recorded_result(ticket, (old row).moisture)

  @results.insert((ticket, @results.count_under(ticket)), row)
}
