// A manager's corrections. A posting never changes, so each later revision of its ticket is a row
// of its own.
part of yard

// What a manager sends. It voids the ticket if it has no `changes`.
pub data Amendment { revision: Int, reason: Label, changes: Changes? }

fn Amendment.applied_to(self, ticket: Ticket) -> Ticket? {
  @changes.map(asked => asked.applied_to(ticket))
}

// The end that it gives a withdrawal or a transfer. A write-off's is part of its ticket.
fn Amendment.end_for(self, ticket: Ticket) -> End? {
  if ticket.goes_by_equipment() { @changes?.end } else { none }
}

// An amendment that was accepted. A void has nothing `after` it.
pub data Correction {
  before: Ticket,
  after: Ticket?,
  serial: Int?,  // as in a Revision
  reason: Label,
  by: Text,
  recorded_at: Moment,
  end: End? = none,  // if it gave a withdrawal or a transfer one
}

pub data CorrectionIndexes { serial: store.Index<Int> }

pub CorrectionIndexes is store.Indexes<(Text, Int), Correction> {
  fn add_keys(edit self, _key: (Text, Int), correction: Correction) {
    if correction.serial is some(serial) { @serial.add(serial) }
  }
}

// By the ticket's id, and the revision that each made.
pub type Corrections = store.Table<(Text, Int), Correction, store.InMemory, CorrectionIndexes>

// A ticket as it now stands, or as it stood when it was voided. It keeps its `serial` through every
// revision, and so its place in the order of posting. That's only none in old data.
pub data Revision { number: Int, ticket: Ticket, is_void: Bool, serial: Int? }

pub fn Yard.latest(self, id: Str) -> Revision {
  number = 1 + @corrections.count_under(id)
  if @corrections.get((id, number)) is some(last) {
    ticket = last.after else last.before
    return Revision { number, ticket, is_void: last.after is none, serial: last.serial }
  }

  posting = @postings.get(id) else panic("only a ticket that was posted has revisions")
  Revision { number, ticket: posting.ticket, is_void: false, serial: posting.serial }
}

// The end that a withdrawal or a transfer now takes from, unless it's void or has no saved draw.
pub fn Yard.end_of(self, id: Str) -> End? {
  latest = @latest(id)
  if latest.is_void or not latest.ticket.goes_by_equipment() { return none }
  serial = try @serial_of_saved_draw(id, latest)
  draw = @draws.get((latest.ticket.at, serial)) else panic("a draw is saved at its ticket's turn")
  draw.end
}

fn Yard.was_corrected_to(self, id: Str, ticket: Ticket) -> Bool {
  @corrections.all().under(id).values().any(correction => correction.after == ticket)
}

// Gives a ticket its next revision, and makes the books as if it had been posted that way. An
// amendment that's refused or repeated changes nothing.
pub fn Yard.correct(edit self, id: Str, asked: Amendment, by: Str, now: Moment) -> Outcome {
  spec stood = (old self).latest(id)
  spec wanted = asked.applied_to(stood.ticket)
  spec is_repeat = (old self).is_repeat(id, asked)
  spec given_end = asked.end_for(stood.ticket)
  spec moves_chips = not (wanted is some(ticket) and ticket.moves_like(stood.ticket))
    or (given_end is not none and given_end != (old self).end_of(id))
  claim (succeeds and result is :already_posted) == is_repeat
  claim if fails or is_repeat { identical(self, old self) }

  // The reason that a refusal gives is true. One that moves no chips is never short, or too late.
  claim if fails refusal {
    match refusal {
      :voided => stood.is_void
      :wrong_revision => not stood.is_void and asked.revision != stood.number + 1
      :in_the_future =>
        wanted is some(ticket) and ticket.at != stood.ticket.at and ticket.at > now + 5m
      :too_long_ago =>
        wanted is some(ticket) and ticket.at != stood.ticket.at and ticket.at < start_of_2020
      :unknown_pile | :unknown_supplier | :same_pile =>
        wanted is some(ticket) and (old self).is_wrong_name(refusal, ticket.movement)
      :too_late | :draw_falls_short => moves_chips
      :ticket_reused | :too_little | :leaves_too_little => false
    }
  }

  claim if succeeds and not is_repeat {
    not stood.is_void
      and asked.revision == stood.number + 1
      and if wanted is some(ticket) {
        (old self).has_names(ticket.movement)
          and (ticket.at == stood.ticket.at or start_of_2020 <= ticket.at <= now + 5m)
      } else {
        true
      }
  }

  claim if succeeds and not is_repeat {
    @corrections.row((id, asked.revision)) is some(saved)
      and saved.before == stood.ticket
      and saved.after == wanted
      and saved.end == given_end
      and saved.reason == asked.reason
      and saved.by == by
      and saved.recorded_at == now
      and (stood.serial is none or saved.serial == stood.serial)
  }

  claim if succeeds and not is_repeat {
    has_corrected_load(old @loads, @loads, id, stood.ticket, wanted)
  }

  claim if succeeds
      and not is_repeat
      and moves_chips
      and stood.ticket.movement is not :delivery(..) {
    @corrections.row((id, asked.revision))?.serial is some(serial)
      and has_replaced_draw(old self, self, (stood.ticket.at, serial), wanted, given_end)
  }

  claim if succeeds and not is_repeat {
    has_notified(old @notices, @notices, id, stood.ticket, wanted)
  }

  claim if not moves_chips {
    identical(@layers, old @layers)
      and identical(@feed, old @feed)
      and identical(@draws, old @draws)
  }

  claim identical(@piles, old @piles) and identical(@suppliers, old @suppliers)
  claim keeps_results(old self, self) and records_nothing_new(old self, self)
  claim adds_up(old self, self)

  if @corrections.get((id, asked.revision)) is some(earlier)
      and earlier.reason == asked.reason
      and earlier.after == asked.applied_to(earlier.before)
      and earlier.end == asked.end_for(earlier.before) {
    return :already_posted
  }

  latest = @latest(id)
  if latest.is_void { fail Refusal.voided }
  if asked.revision != latest.number + 1 { fail Refusal.wrong_revision }
  (before, after) = (latest.ticket, asked.applied_to(latest.ticket))
  if after is some(ticket) {
    if ticket.at != before.at { check_time(ticket.at, now) }
    @check_names(ticket.movement)
  }

  if @loads.get(id)?.delivery != before.delivery() { panic("a load is as its ticket stands") }
  end = asked.end_for(before)
  var serial = latest.serial
  if after is some(ticket) and ticket.moves_like(before) and (end is none or end == @end_of(id)) {
    if ticket.delivery() is some(delivery) { @update_load(id, load => load.set_delivery(delivery)) }
  } else {
    serial = @serial_to_rebook(id, latest, after)
    @rebook(id, serial else fail Refusal.too_late, before, after, end)
  }

  correction = Correction { before, after, serial, reason: asked.reason, by, recorded_at: now, end }
  @notify(id, correction)
  @corrections.insert((id, asked.revision), correction)
  :posted
}

// So `Yard.correct` redoes nothing for a change of supplier or species alone, at any age.
pub proof fn relabeling_moves_no_chips(ticket: Ticket, supplier: Name?, species: Name?) {
  claim Changes { supplier, species }.applied_to(ticket).moves_like(ticket)
}

// Undoes the draws that either revision of a ticket reaches, puts the new revision in the place of
// the old, and does the draws again. If the ticket is a draw, it's one of them.
fn Yard.rebook(edit self, id: Str, serial: Int, before: Ticket, after: Ticket?, end: End?) {
  proved require if after is some(ticket) { ticket.is_same_kind(before) }
  proved require @loads.row(id)?.delivery == before.delivery()
  claim if fails refusal { refusal is :draw_falls_short and identical(self, old self) }
  claim if succeeds { has_corrected_load(old @loads, @loads, id, before, after) }
  claim if succeeds and before.movement is not :delivery(..) {
    has_replaced_draw(old self, self, (before.at, serial), after, end)
  }

  claim every key: (Moment, Int) {
    @feed.row(key) == (old @feed).row(key)
      or key.0 >= before.at
      or (after is some(ticket) and key.0 >= ticket.at)
  }

  claim keeps_results(old self, self) and records_nothing_new(old self, self)
  claim adds_up(old self, self)

  revisions: List<Ticket> = if after is some(ticket) { [before, ticket] } else { [before] }

  // Unlike a new ticket, this one may come before draws that have the same time.
  since = min(before.at, after?.at else before.at) - 1us
  var books = @rewound(@draws_reached(revisions, since))
  if before.movement is :delivery(pile, _, _) {
    books.replace_load(id, (pile, before.at, serial, 0), after)
  } else {
    books.replace_draw((before.at, serial), after, end)
  }

  books.redo(books.draws_reached(revisions, since)) catch _ { fail Refusal.draw_falls_short }
  self = books
}

// All of the load has to be back in the layer that its delivery laid.
fn Yard.replace_load(edit self, id: Str, layer: LayerKey, after: Ticket?) {
  claim keeps_results(old self, self) and records_nothing_new(old self, self)

  load = @loads.get(id) else panic("a delivery has a load until it's void")
  lifted = @lift(Cut { layer, wet_kg: load.delivery.wet_kg })
  if lifted.load != id or load.remaining_kg != lifted.wet_kg {
    panic("the load's draws are undone")
  }

  if after is some(ticket) and ticket.movement is :delivery(pile, supplier, species) {
    delivery = Delivery { supplier, species, wet_kg: ticket.wet_kg, at: ticket.at }
    @update_load(id, row => row.set_delivery(delivery))
    @lay((pile, ticket.at, layer.2, 0), Portion { load: id, wet_kg: ticket.wet_kg })
  } else {
    @record_old_result(id)
    @loads.remove(id)
  }
}

// The old draw has to have been undone, and the new one is left for `redo`.
fn Yard.replace_draw(edit self, turn: Turn, after: Ticket?, given: End?) {
  undone = @draws.get(turn) else panic("a draw is saved at its ticket's turn")
  @draws.remove(turn)
  @taken.remove(turn)
  if after is some(ticket) and ticket.movement.source() is some(pile) {
    end = given else (if pile == undone.pile { undone.end } else { @draw_end(pile) })
    @draws.insert((ticket.at, turn.1), ticket.draw(end))
  }
}
