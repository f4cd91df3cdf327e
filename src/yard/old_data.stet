// Where a ticket that an earlier version of the server saved comes in the order of posting. Its
// serial number is found when a correction first moves its chips, and is saved with that.
part of yard

// Returns the ticket's serial number, or none if the correction would change or redo a draw of the
// first version's.
fn Yard.serial_to_rebook(self, id: Str, latest: Revision, after: Ticket?) -> Int? {
  posting = @postings.get(id) else panic("only a ticket that was posted has revisions")
  if @has_fixed_draw_after(posting, latest.ticket) { return none }
  if after is some(ticket) and @has_fixed_draw_after(posting, ticket) { return none }
  if latest.serial is some(serial) { return serial }
  if latest.ticket.movement is :delivery(pile, _, _) {
    return @serial_of_load(id, pile, latest.ticket)
  }

  if posting.is_redoable { @serial_of_draw(id, latest.ticket) } else { none }
}

// Whether a draw of the first version's, from a pile that this revision of a ticket names, comes
// after it. If they were weighed and posted at the same times, the draw counts as the later.
fn Yard.has_fixed_draw_after(self, posting: Posting, ticket: Ticket) -> Bool {
  ticket.movement.piles().any(pile => {
    if @has_fixed_draw(pile, ticket.at) { return true }
    ties = @postings.all_with_key(it => it.fixed_draws, (pile, ticket.at)).values()
    not posting.is_redoable and ties.any(draw => draw.posted_at >= posting.posted_at)
  })
}

// The number is in the key of the load's first layer, whose chips are still there or in what draws
// took. If some are in neither, then a draw of the first version's took them.
fn Yard.serial_of_load(self, id: Str, pile: Str, ticket: Ticket) -> Int? {
  var parts = List<(Int, Int)>()
  for (layer, portion) in @layers.all().under((pile, ticket.at)).to_list() {
    if portion.load == id { parts.push((layer.2, portion.wet_kg)) }
  }

  for row in @taken.all().from(ticket.at) {
    for (layer, portion) in row.value().cuts {
      if portion.load == id and layer.0 == pile and layer.1 == ticket.at {
        parts.push((layer.2, portion.wet_kg))
      }
    }
  }

  // Transfers with the same time may have brought some of it back, in later layers.
  first = try parts.map(part => part.0).min()
  if parts.filter(part => part.0 == first).sum(part => part.1) == ticket.wet_kg {
    first
  } else {
    none
  }
}

// The second version saved its draws, but not whose they were. So the tickets that are alike, in
// the order of posting and then of their ids, are paired with the draws that are like them. Those
// that a correction has numbered are left out of both, and a newer ticket's draw comes last.
fn Yard.serial_of_draw(self, id: Str, ticket: Ticket) -> Int {
  alike = @postings
    .all_by(it => it.unnumbered_draws)
    .under(ticket.at)
    .to_list()
    .filter(((other, posting)) => {
      posting.ticket.moves_like(ticket) and @latest(other).serial is none
    })

  candidates = @draws.all().under(ticket.at).to_list().filter((((_, serial), draw)) => {
    ticket.draw(draw.end) == draw and @corrections.count_by(it => it.serial, serial) == 0
  })

  place = alike.find_where(((other, _)) => other == id) else panic("a ticket is like itself")
  ((_, serial), _) = candidates.get(place) else panic("the second version saved each draw")
  serial
}
