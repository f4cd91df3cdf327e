// A late ticket changes what later draws took. So `Yard.post` undoes those, carries the ticket out,
// and does them again. Later deliveries stay where they are, since no earlier draw can see them.
part of yard

// The draws after a time, from these tickets' piles or from those that they transfer to.
fn Yard.draws_reached(self, tickets: [Ticket], since: Moment) -> List<(Turn, Draw)> {
  claim every row in result { row.0.0 > since and @draws.row(row.0) == row.1 }
  claim is_in_order(result)
  claim every turn: Turn {
    if @draws.row(turn) is some(draw)
        and turn.0 > since
        and is_reached(draw.pile, turn, tickets, result) {
      result.has((turn, draw))
    }
  }

  var piles = Set.of(tickets.flat_map(ticket => ticket.movement.piles()))
  var reached = List<(Turn, Draw)>()
  later = @draws.all().after(since).to_list()
  for done, (turn, draw) in later {
    invariant every row in reached { row.0.0 > since and @draws.row(row.0) == row.1 }
    invariant every pile: Text {
      if is_named(pile, tickets) { piles.has(pile) }
    }

    invariant every row in reached {
      if row.1.to is :pile(next) { piles.has(next) }
    }

    invariant every row in later[..done] {
      if is_reached(row.1.pile, row.0, tickets, reached) { reached.has(row) }
    }

    invariant is_in_order(reached)
    invariant if later.get(done) is some(next) { are_no_later(reached, next.0) }

    if not piles.has(draw.pile) { continue }
    if draw.to is :pile(next) { piles.add(next) }
    reached.push((turn, draw))
  }

  reached
}

// A copy of the books in which these draws have been undone.
fn Yard.rewound(self, later: [(Turn, Draw)]) -> Yard {
  claim if later.is_empty() { identical(result, self) }
  claim identical(result, Yard {
    ..self,
    layers: result.layers,
    loads: result.loads,
    feed: result.feed,
  })

  claim has_shifted_by_all(result.layers, @layers, later)
  claim totals_grew(@loads, result.loads, 0, -kg_to(later, :mill), -kg_to(later, :waste))
  claim are_loads_kept(@loads, result.loads) and adds_up(self, result)
  claim is_other_feed_kept(self, result, later)

  var books = copy self
  for left, (turn, draw) in reverse later {
    invariant every pile: Text {
      every then: Turn {
        if are_no_later(later, then) {
          held_kg(@layers, pile, then)
            == held_kg(books.layers, pile, then) + gain_of(later[left..], pile)
        }
      }
    }

    books.undo(turn, draw)
  }

  books
}

fn Yard.undo(edit self, turn: Turn, draw: Draw) {
  claim are_loads_kept(old @loads, @loads) and adds_up(old self, self)
  claim has_undone(old self, self, turn, draw, draw.wet_kg)

  taken = @taken.get(turn) else panic("a draw records what it took")
  if taken.cuts.sum(cut => Int(cut.1.wet_kg)) != draw.wet_kg {
    panic("a draw takes what it weighs")
  }

  for index, (layer, portion) in taken.cuts {
    invariant are_loads_kept(old @loads, @loads) and adds_up(old self, self)
    invariant has_undone(
      old self,
      self,
      turn,
      draw,
      taken.cuts[..index].sum(cut => Int(cut.1.wet_kg)),
    )

    if layer.0 != draw.pile or (layer.1, layer.2) > turn {
      panic("a draw takes what was in its pile")
    }

    match draw.to {
      :pile(pile) => {
        laid = @lift(Cut { layer: taken.layer_key(pile, turn, index), wet_kg: portion.wet_kg })
        if laid != portion { panic("a pile has what a transfer laid") }
      }
      :mill => {
        key = taken.feed_key(turn, index)
        if @feed.get(key) != portion { panic("the feed has what a withdrawal took") }
        @feed.remove(key)
        @update_load(portion.load, load => load.undo_consume(portion.wet_kg))
      }
      :waste => @update_load(portion.load, load => load.undo_write_off(portion.wet_kg))
    }

    @put_back(layer, portion)
  }
}

fn Yard.put_back(edit self, key: LayerKey, portion: Portion) {
  claim has_gained(old @layers, @layers, key, portion.wet_kg)

  rest = @layers.get(key)
  if rest is some(layer) and layer.load != portion.load { panic("a layer has one load") }
  @layers.put(key, Portion { ..portion, wet_kg: portion.wet_kg + (rest?.wet_kg else 0) })
  proof weight_follows(old @layers, @layers, key)
}

fn Yard.redo(edit self, later: [(Turn, Draw)]) {
  proved require is_in_order(later)
  claim succeeds == every index in 0..later.size { spare_kg(old @layers, later, index) >= 0 }
  claim if fails refusal { refusal is :leaves_too_little }
  claim if later.is_empty() { identical(self, old self) }
  claim adds_up(old self, self)
  claim if succeeds { has_shifted_by_all(old @layers, @layers, later) }
  claim if succeeds {
    totals_grew(old @loads, @loads, 0, kg_to(later, :mill), kg_to(later, :waste))
  }

  claim if succeeds {
    is_other_feed_kept(old self, self, later) and are_loads_kept(old @loads, @loads)
  }

  for done, (turn, draw) in later {
    invariant every pile: Text {
      every then: Turn {
        if done == 0 or is_no_later(later[done - 1].0, then) {
          held_kg(@layers, pile, then)
            == held_kg(old @layers, pile, then) + gain_of(later[..done], pile)
        }
      }
    }

    invariant totals_grew(
      old @loads,
      @loads,
      0,
      kg_to(later[..done], :mill),
      kg_to(later[..done], :waste),
    )

    prove spare_kg(old @layers, later, done) == held_kg(@layers, draw.pile, turn) - draw.wet_kg
    @draw(turn, draw) catch :too_little { fail Refusal.leaves_too_little }
  }
}
