// Every moisture figure that a manager has agreed with a supplier, for a load whose sample was
// lost. A load only has the latest, and only until it has a result.
part of yard

// `revision` is the one that the load's ticket had at the time.
pub data Agreement {
  moisture: Moisture,
  reason: Label,
  revision: Int,
  by: Text,
  recorded_at: Moment,
}

pub data AlreadyTested {}

// Gives a load an agreed figure, unless it's the one that it has.
pub fn Yard.agree_moisture(
  edit self,
  ticket: Str,
  moisture: Moisture,
  reason: Label,
  by: Str,
  now: Moment,
) {
  if @loads.get(ticket)?.moisture is not none { fail AlreadyTested {} }
  if @loads.get(ticket)?.agreed == moisture { return }
  revision = @latest(ticket).revision
  agreement = Agreement { moisture, reason, revision, by, recorded_at: now }
  @agreements.insert((ticket, @agreements.count_under(ticket)), agreement)
  @update_load(ticket, load => load.agree_moisture(moisture))
}
