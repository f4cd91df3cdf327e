// Every result or agreed figure that was taken back, as when it was given to the wrong load. What's
// taken back leaves its load, and stays on record.
part of yard

pub type Retracted = result | figure

// `revision`, and the round that's in its key, give its place in the load's history.
pub data Retraction { what: Retracted, revision: Int, by: Text, recorded_at: Moment }

// Leaves a load with neither a result nor a figure, unless it has no such thing to take back.
pub fn Yard.retract(edit self, ticket: Str, what: Retracted, by: Str, now: Moment) {
  spec was = (old @loads).row(ticket)
  spec had_it = if what is :result { was?.result is not none } else { was?.figure is not none }
  claim if not had_it { identical(self, old self) }
  claim if had_it {
    @loads.row(ticket) is some(load) and load.result is none and load.figure is none
  }

  claim if had_it {
    any key: (Text, Int) {
      key.0 == ticket
        and (old @retractions).row(key) is none
        and @retractions.row(key) is some(saved)
        and saved.what == what
        and saved.by == by
        and saved.recorded_at == now
    }
  }

  claim keeps_results(old self, self) and records_nothing_new(old self, self)

  // It touches no other load, moves no chips, and gives no ticket a revision or supplier a notice.
  claim @loads.differs_only_at(old @loads, ticket)
  claim @loads.row(ticket)?.delivery == was?.delivery
  claim identical(self, Yard {
    ..old self,
    loads: @loads,
    results: @results,
    retractions: @retractions,
  })

  given = match what {
    :result => @loads.get(ticket)?.result
    :figure => @loads.get(ticket)?.figure
  }

  if given is none { return }
  @record_old_result(ticket)
  retraction = Retraction { what, revision: @latest(ticket).number, by, recorded_at: now }
  @retractions.insert((ticket, @round(ticket)), retraction)
  @update_load(ticket, load => load.clear_moisture())
}
