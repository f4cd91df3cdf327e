// Decides whether a new ticket is accepted, and carries it out.
part of yard

// How far ahead of the server's clock a scale's may be.
const max_clock_error = 5m

// A ticket that's dated earlier is from a clock that was reset.
const start_of_2020 = Moment.from_seconds(1_577_836_800)

pub type Outcome = posted | already_posted

pub type Refusal =
  | ticket_reused
  | in_the_future
  | too_long_ago
  | unknown_pile
  | unknown_supplier
  | same_pile
  | too_little
  | leaves_too_little  // for a draw that was weighed later
  | too_late           // A later draw can't be redone.
  // The rest are only for corrections.
  | voided
  | wrong_revision
  | draw_falls_short

// Moves the chips that a ticket weighed, as if it had been posted before those that were weighed
// later. A ticket that's refused or repeated changes nothing.
pub fn Yard.post(edit self, id: TicketId, ticket: Ticket, posted_by: Str, now: Moment) -> Outcome {
  spec reached = (old self).draws_reached([ticket], ticket.at)
  spec rewound = (old self).rewound(reached)
  claim succeeds
    == if (old @postings).row(id) is some(earlier) {
      earlier.ticket == ticket or (old self).was_corrected_to(id, ticket)
    } else {
      ticket.at >= start_of_2020
        and ticket.at <= now + 5m
        and (old self).has_names(ticket.movement)
        and not (old self).precedes_fixed_draw(ticket)
        and rewound.held_enough(ticket)
        and leaves_enough(rewound.layers, ticket, reached)
    }

  // The reason that a refusal gives is true of this ticket.
  claim if fails refusal {
    match refusal {
      :ticket_reused => (old @postings).row(id) is some(earlier)
        and earlier.ticket != ticket
        and not (old self).was_corrected_to(id, ticket)
      :in_the_future => ticket.at > now + 5m
      :too_long_ago => ticket.at < start_of_2020
      :unknown_pile | :unknown_supplier | :same_pile =>
        (old self).is_wrong_name(refusal, ticket.movement)
      :too_late => (old self).precedes_fixed_draw(ticket)
      :too_little => not rewound.held_enough(ticket)
      :leaves_too_little => not leaves_enough(rewound.layers, ticket, reached)
      :voided | :wrong_revision | :draw_falls_short => false
    }
  }

  claim if succeeds { (result is :already_posted) == (old @postings).has(id) }
  claim if fails or (old @postings).has(id) { identical(self, old self) }
  claim identical(@piles, old @piles) and identical(@suppliers, old @suppliers)
  claim if succeeds and not (old @postings).has(id) {
    @postings.row(id)?.ticket == ticket and @postings.row(id)?.serial == @last_serial
  }

  claim if succeeds and not (old @postings).has(id) { @has_saved_draw(ticket) }
  claim if succeeds and not (old @postings).has(id) and reached.is_empty() {
    has_carried_out(old self, self, id, ticket)
  }

  claim if succeeds and not (old @postings).has(id) {
    totals_grew(
      old @loads,
      @loads,
      ticket.delivered_kg(),
      ticket.consumed_kg(),
      ticket.written_off_kg(),
    )
  }

  // Whatever is redone, no pile gains or loses more than this ticket says, and earlier feed stays.
  claim if succeeds and not (old @postings).has(id) {
    has_shifted_by_ticket(old self, self, ticket, reached)
  }

  claim every key: (Moment, Int) {
    @feed.row(key) == (old @feed).row(key)
      or key.0 > ticket.at
      or (key.0 == ticket.at and (old @feed).row(key) is none)
  }

  claim if succeeds and not (old @postings).has(id) {
    has_just_its_load(old @loads, @loads, id, ticket)
  }

  claim @refused.differs_only_at(old @refused, id)
  claim adds_up(old self, self)

  if @postings.get(id) is some(earlier) {
    if earlier.ticket == ticket or @was_corrected_to(id, ticket) { return :already_posted }
    fail Refusal.ticket_reused
  }

  check_time(ticket.at, now)
  @check_names(ticket.movement)
  @check_not_too_late(ticket)
  later = @draws_reached([ticket], ticket.at)
  var books = @rewound(later)
  books.carry_out(id, ticket)
  prove every index in 0..later.size {
    spare_kg(books.layers, later, index)
      == spare_kg(rewound.layers, later, index) + ticket.gain(later[index].1.pile)
  }

  books.redo(later)
  books.postings.insert(id, Posting(ticket, posted_by, now, books.last_serial))
  books.refused.remove(id)
  self = books
  :posted
}

fn check_time(at: Moment, now: Moment) {
  if at > now + max_clock_error { fail Refusal.in_the_future }
  if at < start_of_2020 { fail Refusal.too_long_ago }
}

fn Yard.check_names(self, movement: Movement) {
  claim succeeds == @has_names(movement)
  claim if fails refusal { @is_wrong_name(refusal, movement) }

  if not movement.piles().all(pile => @piles.has(pile)) { fail Refusal.unknown_pile }
  if movement is :transfer(from_pile, to_pile) and from_pile == to_pile { fail Refusal.same_pile }
  if movement is :delivery(_, supplier, _) and not @suppliers.has(supplier) {
    fail Refusal.unknown_supplier
  }
}

fn Yard.next_turn(self, ticket: Ticket) -> Turn { (ticket.at, @last_serial + 1) }

fn Yard.carry_out(edit self, id: Str, ticket: Ticket) {
  claim succeeds == (old self).held_enough(ticket)
  claim if fails refusal { refusal is :too_little }
  claim if succeeds {
    has_carried_out(old self, self, id, ticket) and @has_saved_draw(ticket)
  }

  claim if succeeds {
    totals_grew(
      old @loads,
      @loads,
      ticket.delivered_kg(),
      ticket.consumed_kg(),
      ticket.written_off_kg(),
    )
  }

  claim if succeeds {
    has_just_its_load(old @loads, @loads, id, ticket) and adds_up(old self, self)
  }

  claim if succeeds { has_shifted_by_ticket(old self, self, ticket, []) }

  (turn, wet_kg) = (@next_turn(ticket), ticket.wet_kg)
  match ticket.movement {
    :delivery(pile, supplier, species) => {
      @loads.insert(id, Load(Delivery { supplier, species, wet_kg, at: ticket.at }))
      @lay((pile, turn.0, turn.1, 0), Portion { load: id, wet_kg })
    }
    :transfer(pile, _) | :withdrawal(pile) | :write_off(pile, _, _) =>
      @add_draw(turn, ticket.draw(@draw_end(pile)))
  }

  @last_serial = turn.1
}
