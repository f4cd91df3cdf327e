// Every moisture figure that a manager has agreed with a supplier, for a load whose sample was
// lost. A load only has the latest, and only until it has a result.
part of yard

// `revision` and `round` are those that the load had at the time.
pub data Agreement {
  moisture: Moisture,
  reason: Label,
  revision: Int,
  by: Text,
  recorded_at: Moment,
  round: Int = 0,
}

pub data AlreadyTested {}

// Gives a load an agreed figure, unless it's the one that it has.
pub fn Yard.agree_moisture(
  edit self,
  ticket: Str,
  moisture: Moisture,
  reason: Label,
  by: Str,
  now: Moment,
) {
  spec is_repeat = (old @loads).row(ticket)?.agreed == moisture
  claim fails == ((old @loads).row(ticket)?.moisture is not none)
  claim if fails or is_repeat { identical(self, old self) }
  claim if succeeds { @loads.row(ticket)?.agreed == moisture }
  claim if succeeds and not is_repeat {
    any key: (Text, Int) {
      key.0 == ticket
        and (old @agreements).row(key) is none
        and @agreements.row(key) is some(saved)
        and saved.moisture == moisture
        and saved.reason == reason
        and saved.by == by
        and saved.recorded_at == now
    }
  }

  // It touches no other load, moves no chips, and gives no ticket a revision or supplier a notice.
  claim @loads.differs_only_at(old @loads, ticket)
  claim @loads.row(ticket)?.delivery == (old @loads).row(ticket)?.delivery
  claim identical(self, Yard { ..old self, loads: @loads, agreements: @agreements })

  if @loads.get(ticket)?.moisture is not none { fail AlreadyTested {} }
  if @loads.get(ticket)?.agreed == moisture { return }
  (revision, round) = (@latest(ticket).revision, @round(ticket))
  agreement = Agreement { moisture, reason, revision, by, recorded_at: now, round }
  @agreements.insert((ticket, @agreements.count_under(ticket)), agreement)
  @update_load(ticket, load => load.agree_moisture(moisture))
}
