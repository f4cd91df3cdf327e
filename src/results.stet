// Every result that the laboratory has given. A load only has the latest.
part of yard

// `revision` and `round` are those that the load had at the time. Earlier versions of the server
// didn't save who sent a result, or when.
pub data Reading {
  moisture: Moisture,
  revision: Int,
  by: Text?,
  recorded_at: Moment?,
  round: Int = 0,
}

pub spec fn Yard.has_reading(self, ticket: Str, measured: Moisture?) -> Bool {
  measured is none
    or any key: (Text, Int) { key.0 == ticket and @readings.row(key)?.moisture == measured }
}

// Whether each result that a load has gained or lost is on record.
spec fn keeps_results(was: Yard, yard: Yard) -> Bool {
  every id: Text {
    yard.loads.row(id)?.moisture == was.loads.row(id)?.moisture
      or (yard.has_reading(id, was.loads.row(id)?.moisture)
        and yard.has_reading(id, yard.loads.row(id)?.moisture))
  }
}

// Whether the record is as it was, but for results that the loads already had.
spec fn records_nothing_new(was: Yard, yard: Yard) -> Bool {
  every key: (Text, Int) {
    yard.readings.row(key) == was.readings.row(key)
      or (was.readings.row(key) is none
        and yard.readings.row(key)?.moisture == was.loads.row(key.0)?.moisture)
  }
}

// Records a load's moisture, unless it's the same as before.
pub fn Yard.set_moisture(edit self, ticket: Str, moisture: Moisture, by: Str, now: Moment) {
  claim @loads.row(ticket)?.moisture == moisture
  claim @loads.differs_only_at(old @loads, ticket)
  claim keeps_results(old self, self)
  claim if (old @loads).row(ticket)?.moisture == moisture { identical(self, old self) }

  if @loads.get(ticket)?.moisture == moisture { return }
  @save_stored_reading(ticket)
  (revision, round) = (@latest(ticket).revision, @round(ticket))
  @add_reading(ticket, Reading { moisture, revision, by, recorded_at: now, round })
  @update_load(ticket, load => load.set_moisture(moisture))
}

// Oldest first.
pub fn Yard.readings_of(self, ticket: Str) -> List<Reading> {
  var readings = @readings.all().under(ticket).values()
  if @stored_reading(ticket) is some(reading) { readings.push(reading) }
  readings
}

// A result that an earlier version of the server saved, and that's only on its load so far.
fn Yard.stored_reading(self, ticket: Str) -> Reading? {
  moisture = try @loads.get(ticket)?.moisture
  if @readings.all().under(ticket).values().any(saved => saved.moisture == moisture) { return none }
  Reading { moisture, revision: 1, by: none, recorded_at: none }
}

// This has to come before anything that takes a result off its load.
fn Yard.save_stored_reading(edit self, ticket: Str) {
  claim @has_reading(ticket, @loads.row(ticket)?.moisture) and records_nothing_new(old self, self)

  if @stored_reading(ticket) is some(reading) { @add_reading(ticket, reading) }
}

fn Yard.add_reading(edit self, ticket: Str, take reading: Reading) {
  claim @has_reading(ticket, (old reading).moisture)

  @readings.insert((ticket, @readings.count_under(ticket)), reading)
}
