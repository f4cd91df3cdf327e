// A late ticket changes what later draws took. So `Yard.post` undoes those, carries the ticket out,
// and does them again. Later deliveries stay where they are, since no earlier draw can see them.
part of yard

// Whether a pile that the ticket names has a later draw that can't be redone.
spec fn Yard.precedes_fixed_draw(self, ticket: Ticket) -> Bool {
  any pile in ticket.movement.piles() { @has_fixed_draw(pile, ticket.at) }
}

// A pile that a ticket only reaches through a transfer needn't be asked about. That transfer would
// have been refused itself.
fn Yard.has_fixed_draw(self, pile: Str, after: Moment) -> Bool {
  latest = @postings.all_by(it => it.fixed_draws).under(pile).reversed().limit(1).values().first()
  latest is some(posting) and posting.ticket.at > after
}

// The draws that were weighed after a ticket, from its piles or from those that they transfer to.
fn Yard.draws_reached(self, ticket: Ticket) -> List<(Turn, Draw)> {
  var piles = Set.of(ticket.movement.piles()), reached = List<(Turn, Draw)>()
  for row in @draws.all().after(ticket.at) {
    draw = row.value()
    if not piles.has(draw.pile) { continue }
    if draw.to is :pile(next) { piles.add(next) }
    reached.push((row.key(), draw))
  }

  reached
}

// A copy of the books in which these draws have been undone.
fn Yard.rewound(self, later: [(Turn, Draw)]) -> Yard {
  var books = copy self
  for (turn, draw) in reverse later { books.undo(turn, draw) }
  books
}

fn Yard.undo(edit self, turn: Turn, draw: Draw) {
  taken = @taken.get(turn) else panic("a draw records what it took")
  for index, (layer, portion) in taken {
    serial = serial_of(turn, index, taken.size)
    match draw.to {
      :pile(pile) => {
        if @layers.get((pile, turn.0, serial)) != portion { panic("later draws are undone first") }
        @layers.remove((pile, turn.0, serial))
      }
      :mill => {
        if @feed.get((turn.0, serial)) != portion { panic("the feed has what a withdrawal took") }
        @feed.remove((turn.0, serial))
        @update_load(portion.load, load => load.undo_consume(portion.wet_kg))
      }
      :waste => @update_load(portion.load, load => load.undo_write_off(portion.wet_kg))
    }

    @put_back(layer, portion)
  }
}

fn Yard.put_back(edit self, key: LayerKey, portion: Portion) {
  rest = @layers.get(key)
  if rest is some(layer) and layer.load != portion.load { panic("a layer has one load") }
  @layers.put(key, Portion { ..portion, wet_kg: portion.wet_kg + (rest?.wet_kg else 0) })
}

fn Yard.redo(edit self, later: [(Turn, Draw)]) {
  for (turn, draw) in later {
    @draw(turn, draw) catch :too_little { fail Refusal.leaves_too_little }
  }
}

// How much a pile gains by a ticket, which is negative if it's drawn from.
spec fn Ticket.gain(self, pile: Str) -> Int {
  match @movement {
    :delivery(to_pile, _, _) => if pile == to_pile { @wet_kg } else { 0 }
    :transfer(from_pile, to_pile) => if pile == to_pile {
      @wet_kg
    } else if pile == from_pile {
      -@wet_kg
    } else {
      0
    }
    :withdrawal(from_pile) | :write_off(from_pile, _, _) => if pile == from_pile {
      -@wet_kg
    } else {
      0
    }
  }
}

spec fn Draw.gain(self, pile: Str) -> Int {
  if @to is :pile(to_pile) and to_pile == pile {
    @wet_kg
  } else if @pile == pile {
    -@wet_kg
  } else {
    0
  }
}

spec fn gain_of(later: [(Turn, Draw)], pile: Str) -> Int { later.sum(row => row.1.gain(pile)) }

// Whether each draw finds enough in the rewound layers, after the ticket and the draws before it.
spec fn leaves_enough(layers: Layers, ticket: Ticket, later: [(Turn, Draw)]) -> Bool {
  every index in 0..later.size {
    spare_kg(layers, later, index) + ticket.gain(later[index].1.pile) >= 0
  }
}

// What the draw at `index` would leave in its pile, if these draws were done in order.
spec fn spare_kg(layers: Layers, later: [(Turn, Draw)], index: Int) -> Int {
  (turn, draw) = later.get(index) else return 0
  held_kg(layers, draw.pile, turn) + gain_of(later[..index], draw.pile) - draw.wet_kg
}
