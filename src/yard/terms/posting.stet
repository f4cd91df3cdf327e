// What claims mean by a ticket being allowed, and being carried out.
part of yard

// Whether the yard has the piles and the supplier that a ticket names.
spec fn Yard.has_names(self, movement: Movement) -> Bool {
  match movement {
    :delivery(pile, supplier, _) => @piles.has(pile) and @suppliers.has(supplier)
    :transfer(from_pile, to_pile) =>
      from_pile != to_pile and @piles.has(from_pile) and @piles.has(to_pile)
    :withdrawal(pile) | :write_off(pile, _, _) => @piles.has(pile)
  }
}

spec fn Yard.is_wrong_name(self, refusal: Refusal, movement: Movement) -> Bool {
  match movement {
    :delivery(pile, supplier, _) => (refusal is :unknown_pile and not @piles.has(pile))
      or (refusal is :unknown_supplier and not @suppliers.has(supplier))
    :transfer(from_pile, to_pile) => (refusal is :same_pile and from_pile == to_pile)
      or (refusal is :unknown_pile and not (@piles.has(from_pile) and @piles.has(to_pile)))
    :withdrawal(pile) | :write_off(pile, _, _) => refusal is :unknown_pile and not @piles.has(pile)
  }
}

// Whether the yard has the chips that a new ticket draws. This spells out the ticket's turn, since
// `next_turn` could overflow, and a refusal's claim can't call it.
spec fn Yard.held_enough(self, ticket: Ticket) -> Bool {
  match ticket.movement {
    :delivery(..) => true
    :transfer(pile, _) | :withdrawal(pile) | :write_off(pile, _, _) => every turn: Turn {
      if turn.0 == ticket.at and turn.1 == @last_serial + 1 {
        held_kg(@layers, pile, turn) >= ticket.wet_kg
      }
    }
  }
}

// Whether each draw finds enough in the rewound layers, after the ticket and the draws before it.
spec fn leaves_enough(layers: Layers, ticket: Ticket, later: [(Turn, Draw)]) -> Bool {
  every index in 0..later.size {
    spare_kg(layers, later, index) + ticket.gain(later[index].1.pile) >= 0
  }
}

// Whether the piles, the loads and the feed have changed as a new ticket says.
spec fn has_carried_out(before: Yard, after: Yard, id: Str, ticket: Ticket) -> Bool {
  (at, wet_kg) = (ticket.at, ticket.wet_kg)
  turn = (ticket.at, after.last_serial)
  match ticket.movement {
    :delivery(pile, supplier, species) => after.loads.row(id)?.delivery
        == Delivery { supplier, species, wet_kg, at }
      and is_laid(before.layers, after.layers, pile, turn, wet_kg)
      and others_are_kept(before.layers, after.layers, pile, pile)
      and identical(after.feed, before.feed)
    :transfer(pile, to_pile) => before.piles.row(pile) is some(row)
      and has_drawn(before, after, turn, pile, row.draws_from, wet_kg, :pile(to_pile))
    :withdrawal(pile) => before.piles.row(pile) is some(row)
      and has_drawn(before, after, turn, pile, row.draws_from, wet_kg, :mill)
    :write_off(pile, end, _) => has_drawn(before, after, turn, pile, end, wet_kg, :waste)
  }
}

// How much a pile gains by a ticket, which is negative if it's drawn from.
spec fn Ticket.gain(self, pile: Str) -> Int {
  match @movement {
    :delivery(to_pile, _, _) => if pile == to_pile { @wet_kg } else { 0 }
    :transfer(from_pile, to_pile) => if pile == to_pile {
      @wet_kg
    } else if pile == from_pile {
      -@wet_kg
    } else {
      0
    }
    :withdrawal(from_pile) | :write_off(from_pile, _, _) => if pile == from_pile {
      -@wet_kg
    } else {
      0
    }
  }
}

// Whether each pile's weight has changed by just what a new ticket says, from the last of its turn
// and these draws' turns on.
spec fn has_shifted_by_ticket(
  before: Yard,
  after: Yard,
  ticket: Ticket,
  later: [(Turn, Draw)],
) -> Bool {
  every pile: Text {
    every then: Turn {
      if is_no_later((ticket.at, after.last_serial), then) and are_no_later(later, then) {
        held_kg(after.layers, pile, then) == held_kg(before.layers, pile, then) + ticket.gain(pile)
      }
    }
  }
}

// Whether a delivery has added its load, with no result or agreed figure, and each other load has
// the delivery, the result and the figure that it had.
spec fn has_just_its_load(before: Loads, after: Loads, id: Str, ticket: Ticket) -> Bool {
  every other: Text {
    if other == id and ticket.movement is :delivery(_, supplier, species) {
      before.row(other) is none
        and after.row(other) is some(load)
        and load.result is none
        and load.figure is none
        and load.delivery == Delivery { supplier, species, wet_kg: ticket.wet_kg, at: ticket.at }
    } else {
      is_load_kept(before, after, other)
    }
  }
}

// Whether a ticket's draw is saved for redoing, with the end that applies now.
spec fn Yard.has_saved_draw(self, ticket: Ticket) -> Bool {
  draw = @draws.row((ticket.at, @last_serial)) else return ticket.movement is :delivery(..)
  by_equipment = @piles.row(draw.pile)?.draws_from == draw.end
  match ticket.movement {
    :delivery(..) => true
    :transfer(pile, to_pile) =>
      by_equipment and (draw.pile, draw.wet_kg, draw.to) == (pile, ticket.wet_kg, :pile(to_pile))
    :withdrawal(pile) =>
      by_equipment and (draw.pile, draw.wet_kg, draw.to) == (pile, ticket.wet_kg, :mill)
    :write_off(pile, end, _) =>
      draw.end == end and (draw.pile, draw.wet_kg, draw.to) == (pile, ticket.wet_kg, :waste)
  }
}

// Whether a pile that the ticket names has a later draw that can't be redone.
spec fn Yard.precedes_fixed_draw(self, ticket: Ticket) -> Bool {
  any pile in ticket.movement.piles() { @has_fixed_draw(pile, ticket.at) }
}
