// What a supplier is told of the corrections to their account. Each account numbers its own
// notices, so that not even a page's cursor tells of another's, or of a change of pile.
part of yard

// A load as its supplier sees it, which leaves out where it went.
pub data Entry { at: Moment, species: Name, wet_kg: WetKg }

// `before` or `after` is none if the load is then void, or someone else's.
pub data Notice { ticket: Text, recorded_at: Moment, before: Entry?, after: Entry? }

// By supplier, and numbered from 0.
pub type Notices = store.Table<(Text, Int), Notice>

pub Entry is Json
pub Notice is Json { writes_null = true }

fn entry_for(supplier: Str, ticket: Ticket?) -> Entry? {
  delivery = try ticket?.delivery()
  if delivery.supplier != supplier { return none }
  Entry { at: delivery.at, species: delivery.species, wet_kg: delivery.wet_kg }
}

// Tells the suppliers who had the load before and after a correction.
fn Yard.notify(edit self, id: Str, correction: Correction) {
  proved require if correction.after is some(ticket) { ticket.is_same_kind(correction.before) }
  claim has_notified(old @notices, @notices, id, correction.before, correction.after)

  was = correction.before.delivery() else return
  @add_notice(was.supplier, id, correction)
  if correction.after?.delivery() is some(delivery) and delivery.supplier != was.supplier {
    @add_notice(delivery.supplier, id, correction)
  }
}

fn Yard.add_notice(edit self, supplier: Str, id: Str, correction: Correction) {
  (before, after) = (entry_for(supplier, correction.before), entry_for(supplier, correction.after))
  if before == after { return }
  notice = Notice { ticket: id, recorded_at: correction.recorded_at, before, after }
  @notices.insert((supplier, @notices.count_under(supplier)), notice)
}
