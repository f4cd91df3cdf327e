// Every moisture figure that a manager has agreed with a supplier, for a load whose sample was
// lost. A load only has the latest, and only until it has a result.
part of yard

// `revision` and `round` give its place in the load's history.
pub data Figure {
  moisture: Moisture,
  reason: Label,
  revision: Int,
  by: Text,
  recorded_at: Moment,
  round: Int = 0,
}

pub data AlreadyTested {}

// Gives a load an agreed figure, unless it's the one that it has.
pub fn Yard.agree_figure(
  edit self,
  ticket: Str,
  moisture: Moisture,
  reason: Label,
  by: Str,
  now: Moment,
) {
  spec is_repeat = (old @loads).row(ticket)?.figure == moisture
  claim fails == ((old @loads).row(ticket)?.result is not none)
  claim if fails or is_repeat { identical(self, old self) }
  claim if succeeds { @loads.row(ticket)?.figure == moisture }
  claim if succeeds and not is_repeat {
    any key: (Text, Int) {
      key.0 == ticket
        and (old @figures).row(key) is none
        and @figures.row(key) is some(saved)
        and saved.moisture == moisture
        and saved.reason == reason
        and saved.by == by
        and saved.recorded_at == now
    }
  }

  // It touches no other load, moves no chips, and gives no ticket a revision or supplier a notice.
  claim @loads.differs_only_at(old @loads, ticket)
  claim @loads.row(ticket)?.delivery == (old @loads).row(ticket)?.delivery
  claim identical(self, Yard { ..old self, loads: @loads, figures: @figures })

  if @loads.get(ticket)?.result is not none { fail AlreadyTested {} }
  if @loads.get(ticket)?.figure == moisture { return }
  (revision, round) = (@latest(ticket).number, @round(ticket))
  figure = Figure { moisture, reason, revision, by, recorded_at: now, round }
  @figures.insert((ticket, @figures.count_under(ticket)), figure)
  @update_load(ticket, load => load.set_figure(moisture))
}
