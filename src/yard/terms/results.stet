// What claims mean by a result being on record.
part of yard

pub spec fn Yard.has_recorded_result(self, ticket: Str, measured: Moisture?) -> Bool {
  measured is none
    or any key: (Text, Int) { key.0 == ticket and @results.row(key)?.moisture == measured }
}

// Whether each result that a load has gained or lost is on record.
spec fn keeps_results(was: Yard, yard: Yard) -> Bool {
  every id: Text {
    yard.loads.row(id)?.result == was.loads.row(id)?.result
      or (yard.has_recorded_result(id, was.loads.row(id)?.result)
        and yard.has_recorded_result(id, yard.loads.row(id)?.result))
  }
}

// Whether the record is as it was, but for results that the loads already had.
spec fn records_nothing_new(was: Yard, yard: Yard) -> Bool {
  every key: (Text, Int) {
    yard.results.row(key) == was.results.row(key)
      or (was.results.row(key) is none
        and yard.results.row(key)?.moisture == was.loads.row(key.0)?.result)
  }
}
