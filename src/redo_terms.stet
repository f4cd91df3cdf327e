// The terms that the claims about undoing and redoing use.
part of yard

spec fn is_named(pile: Text, tickets: [Ticket]) -> Bool {
  any ticket in tickets { ticket.gain(pile) != 0 }
}

// Whether a ticket names this pile, or one of these draws transfers to it by that turn.
spec fn is_reached(pile: Text, then: Turn, tickets: [Ticket], later: [(Turn, Draw)]) -> Bool {
  is_named(pile, tickets) or any row in later {
    row.1.to is :pile(next) and next == pile and is_no_later(row.0, then)
  }
}

// How much a pile gains by a ticket, which is negative if it's drawn from.
spec fn Ticket.gain(self, pile: Str) -> Int {
  match @movement {
    :delivery(to_pile, _, _) => if pile == to_pile { @wet_kg } else { 0 }
    :transfer(from_pile, to_pile) => if pile == to_pile {
      @wet_kg
    } else if pile == from_pile {
      -@wet_kg
    } else {
      0
    }
    :withdrawal(from_pile) | :write_off(from_pile, _, _) => if pile == from_pile {
      -@wet_kg
    } else {
      0
    }
  }
}

// The same, for `wet_kg` of a draw.
spec fn Draw.gain(self, pile: Str, wet_kg: Int) -> Int {
  if @to is :pile(to_pile) and to_pile == pile { return wet_kg }
  if @pile == pile { -wet_kg } else { 0 }
}

spec fn gain_of(later: [(Turn, Draw)], pile: Str) -> Int {
  later.sum(row => row.1.gain(pile, row.1.wet_kg))
}

spec fn Draw.kg_to(self, to: Destination, wet_kg: Int) -> Int {
  if @to == to { wet_kg } else { 0 }
}

spec fn kg_to(later: [(Turn, Draw)], to: Destination) -> Int {
  later.sum(row => row.1.kg_to(to, row.1.wet_kg))
}

// Whether, from a draw's turn on, each pile's weight has changed by `wet_kg` of that draw.
spec fn has_shifted(before: Layers, after: Layers, turn: Turn, draw: Draw, wet_kg: Int) -> Bool {
  every pile: Text {
    every then: Turn {
      if is_no_later(turn, then) {
        held_kg(after, pile, then) == held_kg(before, pile, then) + draw.gain(pile, wet_kg)
      }
    }
  }
}

// The same for all of several draws, from the last of their turns on.
spec fn has_shifted_by_all(before: Layers, after: Layers, later: [(Turn, Draw)]) -> Bool {
  every pile: Text {
    every then: Turn {
      if are_no_later(later, then) {
        held_kg(after, pile, then) == held_kg(before, pile, then) + gain_of(later, pile)
      }
    }
  }
}

spec fn are_no_later(later: [(Turn, Draw)], then: Turn) -> Bool {
  every index in 0..later.size { is_no_later(later[index].0, then) }
}

spec fn is_in_order(later: [(Turn, Draw)]) -> Bool {
  every i in 0..later.size {
    every j in 0..i { is_no_later(later[j].0, later[i].0) }
  }
}

// Whether the feed is the same, except at the times of these draws.
spec fn is_other_feed_kept(before: Yard, after: Yard, later: [(Turn, Draw)]) -> Bool {
  every key: (Moment, Int) {
    after.feed.row(key) == before.feed.row(key) or any row in later { row.0.0 == key.0 }
  }
}

// Whether the piles and the feed have followed what remains and was consumed of each load, as
// `State.rules` demands.
spec fn adds_up(before: Yard, after: Yard) -> Bool {
  after.piles_follow_loads(before) and after.feed_follows_loads(before)
}

pub spec fn Yard.piles_follow_loads(self, before: Yard) -> Bool {
  every id: Text {
    @layers.sum_change(before.layers, layer => if layer.load == id { layer.wet_kg } else { 0 })
      == (@loads.row(id)?.remaining_kg else 0) - (before.loads.row(id)?.remaining_kg else 0)
  }
}

pub spec fn Yard.feed_follows_loads(self, before: Yard) -> Bool {
  every id: Text {
    @feed.sum_change(before.feed, fed => if fed.load == id { fed.wet_kg } else { 0 })
      == (@loads.row(id)?.consumed_kg else 0) - (before.loads.row(id)?.consumed_kg else 0)
  }
}

spec fn are_loads_kept(before: Loads, after: Loads) -> Bool {
  every id: Text { is_load_kept(before, after, id) }
}

spec fn is_load_kept(before: Loads, after: Loads, id: Str) -> Bool {
  after.row(id)?.delivery == before.row(id)?.delivery
    and after.row(id)?.result == before.row(id)?.result
    and after.row(id)?.figure == before.row(id)?.figure
}

// Whether each draw finds enough in the rewound layers, after the ticket and the draws before it.
spec fn leaves_enough(layers: Layers, ticket: Ticket, later: [(Turn, Draw)]) -> Bool {
  every index in 0..later.size {
    spare_kg(layers, later, index) + ticket.gain(later[index].1.pile) >= 0
  }
}

// What the draw at `index` would leave in its pile, if these draws were done in order.
spec fn spare_kg(layers: Layers, later: [(Turn, Draw)], index: Int) -> Int {
  (turn, draw) = later.get(index) else return 0
  held_kg(layers, draw.pile, turn) + gain_of(later[..index], draw.pile) - draw.wet_kg
}

// Whether `wet_kg` of a draw has come back from its destination.
spec fn has_undone(before: Yard, after: Yard, turn: Turn, draw: Draw, wet_kg: Int) -> Bool {
  has_shifted(before.layers, after.layers, turn, draw, -wet_kg)
    and totals_grew(
      before.loads,
      after.loads,
      0,
      -draw.kg_to(:mill, wet_kg),
      -draw.kg_to(:waste, wet_kg),
    )
    and every key: (Moment, Int) {
      key.0 == turn.0 or after.feed.row(key) == before.feed.row(key)
    }
}
