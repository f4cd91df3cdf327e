// Takes chips from one end of a pile, and sends them to another pile, the mill or the waste.
part of yard

pub type Destination = pile(Name) | mill | waste

// What a transfer, a withdrawal or a write-off takes, and where that goes.
pub data Draw { pile: Name, end: End, wet_kg: WetKg, to: Destination } where to != :pile(pile)

// What a ticket draws, if its pile's equipment takes from `end`.
fn Ticket.draw(self, end: End) -> Draw {
  match @movement {
    :delivery(..) => panic("a delivery draws nothing")
    :transfer(pile, to_pile) => Draw { pile, end, wet_kg: @wet_kg, to: :pile(to_pile) }
    :withdrawal(pile) => Draw { pile, end, wet_kg: @wet_kg, to: :mill }
    // Chips may spoil at either end of a pile, so a write-off doesn't go by the pile's equipment.
    :write_off(pile, own_end, _) => Draw { pile, end: own_end, wet_kg: @wet_kg, to: :waste }
  }
}

// What a draw took, and from which layers. If it fed the mill, its portions' numbers end with
// `last_fed`, which is only none in old data.
data Taken { cuts: List<(LayerKey, Portion)>, last_fed: Int? }

fn Yard.draw_end(self, pile: Str) -> End {
  @piles.get(pile)?.draws_from else panic("a ticket's names are checked first")
}

fn Yard.add_draw(edit self, turn: Turn, take draw: Draw) {
  @draw(turn, draw)
  @draws.insert(turn, draw)
}

fn Yard.draw(edit self, turn: Turn, draw: Draw) {
  claim succeeds == (held_kg(old @layers, draw.pile, turn) >= draw.wet_kg)
  claim if fails refusal { refusal is :too_little and identical(self, old self) }
  claim if succeeds {
    has_drawn(old self, self, turn, draw.pile, draw.end, draw.wet_kg, draw.to)
  }

  claim if succeeds { has_shifted(old @layers, @layers, turn, draw, draw.wet_kg) }
  claim are_loads_kept(old @loads, @loads) and adds_up(old self, self)

  cuts = @plan_draw(draw.pile, draw.end, turn, draw.wet_kg)
  var taken = List<(LayerKey, Portion)>()
  for done, cut in cuts {
    invariant has_lifted(old @layers, @layers, cuts, done, draw.pile, draw.end, turn)
    invariant held_kg(@layers, draw.pile, turn)
      == held_kg(old @layers, draw.pile, turn) - kg_of(cuts[..done])
    invariant has_sent(old self, self, turn, draw.pile, kg_of(cuts[..done]), draw.to)
    invariant has_shifted(old @layers, @layers, turn, draw, kg_of(cuts[..done]))
    invariant are_loads_kept(old @loads, @loads) and adds_up(old self, self)

    prove is_next_cut(old @layers, cuts, done, draw.pile, draw.end, turn)
    portion = @lift(cut)
    taken.push((cut.layer, portion))

    // The portions are laid down or fed in the order that they're picked up.
    match draw.to {
      :pile(pile) => @lay((pile, turn.0, turn.1, done), portion)
      :mill => {
        @update_load(portion.load, load => load.consume(portion.wet_kg))
        @last_fed += 1
        @feed.insert((turn.0, @last_fed), portion)
      }
      :waste => @update_load(portion.load, load => load.write_off(portion.wet_kg))
    }
  }

  @taken.put(turn, Taken { cuts: taken, last_fed: @last_fed })
}

// How much to take from one layer.
data Cut { layer: LayerKey, wet_kg: WetKg }

// Works inward from one end of a pile until it has `wet_kg`. It passes over the layers that were
// laid after `turn`, so a ticket that's posted late can't take chips that hadn't arrived.
fn Yard.plan_draw(self, pile: Str, end: End, turn: Turn, wet_kg: WetKg) -> List<Cut> {
  claim fails == (held_kg(@layers, pile, turn) < wet_kg)
  claim if fails refusal { refusal is :too_little }
  claim if succeeds { kg_of(result) == wet_kg }
  claim if succeeds {
    every index in 0..result.size { is_next_cut(@layers, result, index, pile, end, turn) }
  }

  @check_range(pile, turn)
  upward = @layers.all().under(pile).through((pile, turn.0, turn.1))
  var cuts = List<Cut>(), left: Int = wet_kg
  spec var uncut = @layers.contents()
  for row in if end is :top { upward.reversed() } else { upward } {
    invariant left > 0 and kg_of(cuts) + left == wet_kg
    invariant every index in 0..cuts.size { is_next_cut(@layers, cuts, index, pile, end, turn) }
    invariant if cuts.last() is some(last) { @layers.row(last.layer)?.wet_kg == last.wet_kg }
    invariant every key: LayerKey {
      _rest.rows_left().has(key)
        == (was_in(key, pile, turn)
          and @layers.row(key) is not none
          and (if cuts.last() is some(last) { is_nearer(end, last.layer, key) } else { true }))
    }

    invariant every key: LayerKey {
      if was_in(key, pile, turn) { identical(uncut.get(key), _rest.rows_left().get(key)) }
    }

    invariant kg_of(cuts) + kg_in(uncut, pile, turn) == held_kg(@layers, pile, turn)

    spec uncut = uncut.without(row.key())
    taken = min(left, row.value().wet_kg)
    cuts.push(Cut { layer: row.key(), wet_kg: taken })
    left -= taken
    if left == 0 { return cuts }
  }

  fail Refusal.too_little
}

// A proof doesn't know where `through` stops among keys of four parts, so this checks the layer on
// each side of that place.
fn Yard.check_range(self, pile: Str, turn: Turn) {
  claim every key: LayerKey {
    @layers.all().under(pile).through((pile, turn.0, turn.1)).rows_left().has(key)
      == (was_in(key, pile, turn) and @layers.row(key) is not none)
  }

  inside =
    @layers.all().under(pile).through((pile, turn.0, turn.1)).reversed().limit(1).keys().first()
  outside = @layers.all().under(pile).after((pile, turn.0, turn.1)).limit(1).keys().first()
  if inside is some((_, at, serial, _)) and (at, serial) > turn {
    panic("a range of layers ends too late")
  }

  if outside is some((_, at, serial, _)) and (at, serial) <= turn {
    panic("a range of layers ends too soon")
  }
}

// Takes a cut out of its pile. The caller has to put the portion somewhere.
fn Yard.lift(edit self, cut: Cut) -> Portion {
  claim result.wet_kg == cut.wet_kg and result.load == (old @layers).row(cut.layer)?.load
  claim is_rest_of((old @layers).row(cut.layer), cut.wet_kg, @layers.row(cut.layer))
  claim @layers.differs_only_at(old @layers, cut.layer)
  claim has_gained(old @layers, @layers, cut.layer, -cut.wet_kg)

  layer = @layers.get(cut.layer) else panic("a plan cuts each layer once")
  if cut.wet_kg == layer.wet_kg {
    @layers.remove(cut.layer)
  } else {
    @layers.put(cut.layer, Portion { ..layer, wet_kg: layer.wet_kg - cut.wet_kg })
  }

  proof weight_follows(old @layers, @layers, cut.layer)
  Portion { ..layer, wet_kg: cut.wet_kg }
}

fn Yard.lay(edit self, key: LayerKey, take portion: Portion) {
  claim (old @layers).row(key) is none
  claim @layers.differs_only_at(old @layers, key)
  claim has_gained(old @layers, @layers, key, (old portion).wet_kg)

  @layers.insert(key, portion)
  proof weight_follows(old @layers, @layers, key)
}
