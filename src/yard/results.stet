// Every result that the laboratory has given. A load only has the latest.
part of yard

// `revision` and `round` are those that the load had at the time. Earlier versions of the server
// didn't save who sent a result, or when.
pub data Result {
  moisture: Moisture,
  revision: Int,
  by: Text?,
  recorded_at: Moment?,
  round: Int = 0,
}

// Records a load's moisture, unless it's the same as before.
pub fn Yard.give_result(edit self, ticket: Str, moisture: Moisture, by: Str, now: Moment) {
  claim @loads.row(ticket)?.result == moisture
  claim @loads.differs_only_at(old @loads, ticket)
  claim keeps_results(old self, self)
  claim if (old @loads).row(ticket)?.result == moisture { identical(self, old self) }

  if @loads.get(ticket)?.result == moisture { return }
  @record_old_result(ticket)
  (revision, round) = (@latest(ticket).number, @round(ticket))
  @record_result(ticket, Result { moisture, revision, by, recorded_at: now, round })
  @update_load(ticket, load => load.set_result(moisture))
}

// Oldest first.
pub fn Yard.results_of(self, ticket: Str) -> List<Result> {
  var results = @results.all().under(ticket).values()
  if @unrecorded_result(ticket) is some(row) { results.push(row) }
  results
}

// A result that an earlier version of the server saved, and that's only on its load so far.
fn Yard.unrecorded_result(self, ticket: Str) -> Result? {
  moisture = try @loads.get(ticket)?.result
  if @results.all().under(ticket).values().any(saved => saved.moisture == moisture) { return none }
  Result { moisture, revision: 1, by: none, recorded_at: none }
}

// This has to come before anything that takes a result off its load.
fn Yard.record_old_result(edit self, ticket: Str) {
  claim @has_recorded_result(ticket, @loads.row(ticket)?.result)
    and records_nothing_new(old self, self)

  if @unrecorded_result(ticket) is some(row) { @record_result(ticket, row) }
}

fn Yard.record_result(edit self, ticket: Str, take row: Result) {
  claim @has_recorded_result(ticket, (old row).moisture)

  @results.insert((ticket, @results.count_under(ticket)), row)
}
