// A manager's corrections. A posting never changes, so each later version of its ticket is a row of
// its own.
part of yard

// What a manager sends.
pub data Amendment { revision: Int, reason: Label, changes: Changes }

// An amendment that was accepted.
pub data Correction { before: Ticket, after: Ticket, reason: Label, by: Text, recorded_at: Moment }

// A ticket as it now stands.
pub data Version { revision: Int, ticket: Ticket }

pub fn Yard.latest(self, id: Str) -> Version {
  revision = 1 + @corrections.count_under(id)
  if @corrections.get((id, revision)) is some(last) {
    return Version { revision, ticket: last.after }
  }

  posting = @postings.get(id) else panic("only a ticket that was posted has versions")
  Version { revision, ticket: posting.ticket }
}

fn Yard.was_corrected_to(self, id: Str, ticket: Ticket) -> Bool {
  @corrections.all().under(id).values().any(correction => correction.after == ticket)
}

// Gives a ticket its next revision. An amendment that's refused or repeated changes nothing.
pub fn Yard.correct(edit self, id: Str, asked: Amendment, by: Str, now: Moment) -> Outcome {
  if @corrections.get((id, asked.revision)) is some(earlier)
      and earlier.reason == asked.reason
      and earlier.after == asked.changes.applied_to(earlier.before) {
    return :already_posted
  }

  latest = @latest(id)
  if asked.revision != latest.revision + 1 { fail Refusal.wrong_revision }
  (before, after) = (latest.ticket, asked.changes.applied_to(latest.ticket))
  @check_names(after.movement)
  if after.delivery() is some(delivery) { @update_load(id, load => load.set_delivery(delivery)) }
  correction = Correction { before, after, reason: asked.reason, by, recorded_at: now }
  @corrections.insert((id, asked.revision), correction)
  :posted
}
