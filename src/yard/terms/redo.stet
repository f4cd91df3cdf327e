// What claims mean by undoing and redoing a list of draws.
part of yard

spec fn is_named(pile: Text, tickets: [Ticket]) -> Bool {
  any ticket in tickets { ticket.gain(pile) != 0 }
}

// Whether a ticket names this pile, or one of these draws transfers to it by that turn.
spec fn is_reached(pile: Text, then: Turn, tickets: [Ticket], later: [(Turn, Draw)]) -> Bool {
  is_named(pile, tickets) or any row in later {
    row.1.to is :pile(next) and next == pile and is_no_later(row.0, then)
  }
}

spec fn gain_of(later: [(Turn, Draw)], pile: Str) -> Int {
  later.sum(row => row.1.gain(pile, row.1.wet_kg))
}

spec fn Draw.kg_to(self, to: Destination, wet_kg: Int) -> Int {
  if @to == to { wet_kg } else { 0 }
}

spec fn kg_to(later: [(Turn, Draw)], to: Destination) -> Int {
  later.sum(row => row.1.kg_to(to, row.1.wet_kg))
}

// Whether each pile's weight has changed by all of these draws, from the last of their turns on.
spec fn has_shifted_by_all(before: Layers, after: Layers, later: [(Turn, Draw)]) -> Bool {
  every pile: Text {
    every then: Turn {
      if are_no_later(later, then) {
        held_kg(after, pile, then) == held_kg(before, pile, then) + gain_of(later, pile)
      }
    }
  }
}

spec fn are_no_later(later: [(Turn, Draw)], then: Turn) -> Bool {
  every index in 0..later.size { is_no_later(later[index].0, then) }
}

spec fn is_in_order(later: [(Turn, Draw)]) -> Bool {
  every i in 0..later.size {
    every j in 0..i { is_no_later(later[j].0, later[i].0) }
  }
}

// Whether the feed is the same, except at the times of these draws.
spec fn is_other_feed_kept(before: Yard, after: Yard, later: [(Turn, Draw)]) -> Bool {
  every key: (Moment, Int) {
    after.feed.row(key) == before.feed.row(key) or any row in later { row.0.0 == key.0 }
  }
}

// What the draw at `index` would leave in its pile, if these draws were done in order.
spec fn spare_kg(layers: Layers, later: [(Turn, Draw)], index: Int) -> Int {
  (turn, draw) = later.get(index) else return 0
  held_kg(layers, draw.pile, turn) + gain_of(later[..index], draw.pile) - draw.wet_kg
}

// Whether `wet_kg` of a draw has come back from its destination.
spec fn has_undone(before: Yard, after: Yard, turn: Turn, draw: Draw, wet_kg: Int) -> Bool {
  has_shifted(before.layers, after.layers, turn, draw, -wet_kg)
    and totals_grew(
      before.loads,
      after.loads,
      0,
      -draw.kg_to(:mill, wet_kg),
      -draw.kg_to(:waste, wet_kg),
    )
    and every key: (Moment, Int) {
      key.0 == turn.0 or after.feed.row(key) == before.feed.row(key)
    }
}
