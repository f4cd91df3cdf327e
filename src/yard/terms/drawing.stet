// What claims mean by a draw being done, and by its cuts.
part of yard

spec fn has_drawn(
  before: Yard,
  after: Yard,
  turn: Turn,
  pile: Str,
  end: End,
  wet_kg: Int,
  to: Destination,
) -> Bool {
  is_drawn(before.layers, after.layers, pile, end, turn, wet_kg)
    and has_sent(before, after, turn, pile, wet_kg, to)
}

// Whether `wet_kg` from a pile has reached its destination, and nothing has gone anywhere else.
spec fn has_sent(
  before: Yard,
  after: Yard,
  turn: Turn,
  pile: Str,
  wet_kg: Int,
  to: Destination,
) -> Bool {
  match to {
    :pile(to_pile) => is_laid(before.layers, after.layers, to_pile, turn, wet_kg)
      and others_are_kept(before.layers, after.layers, pile, to_pile)
      and identical(after.loads, before.loads)
      and identical(after.feed, before.feed)
    :mill => totals_grew(before.loads, after.loads, 0, wet_kg, 0)
      and others_are_kept(before.layers, after.layers, pile, pile)
      and is_fed_only_at(before, after, turn.0)
    :waste => totals_grew(before.loads, after.loads, 0, 0, wet_kg)
      and others_are_kept(before.layers, after.layers, pile, pile)
      and identical(after.feed, before.feed)
  }
}

spec fn is_fed_only_at(before: Yard, after: Yard, at: Moment) -> Bool {
  every key: (Moment, Int) {
    after.feed.row(key) == before.feed.row(key) or (key.0 == at and before.feed.row(key) is none)
  }
}

// How much a pile gains by `wet_kg` of a draw, which is negative if it's drawn from.
spec fn Draw.gain(self, pile: Str, wet_kg: Int) -> Int {
  if @to is :pile(to_pile) and to_pile == pile { return wet_kg }
  if @pile == pile { -wet_kg } else { 0 }
}

// Whether, from a draw's turn on, each pile's weight has changed by `wet_kg` of that draw.
spec fn has_shifted(before: Layers, after: Layers, turn: Turn, draw: Draw, wet_kg: Int) -> Bool {
  every pile: Text {
    every then: Turn {
      if is_no_later(turn, then) {
        held_kg(after, pile, then) == held_kg(before, pile, then) + draw.gain(pile, wet_kg)
      }
    }
  }
}

spec fn kg_of(cuts: [Cut]) -> Int { cuts.sum(cut => cut.wet_kg) }

// Whether the cut at `index` is from the next layer inward, and any cut before it took a whole
// layer.
spec fn is_next_cut(
  layers: Layers,
  cuts: [Cut],
  index: Int,
  pile: Str,
  end: End,
  turn: Turn,
) -> Bool {
  cut = cuts.get(index) else return false
  layer = layers.row(cut.layer) else return false
  was_in(cut.layer, pile, turn)
    and cut.wet_kg <= layer.wet_kg
    and (if cuts.get(index - 1) is some(previous) {
      is_nearer(end, previous.layer, cut.layer)
        and layers.row(previous.layer)?.wet_kg == previous.wet_kg
    } else {
      true
    })
    and every key: LayerKey {
      if was_in(key, pile, turn)
          and layers.row(key) is not none
          and is_nearer(end, key, cut.layer) {
        cuts.get(index - 1) is some(previous) and not is_nearer(end, previous.layer, key)
      }
    }
}

// Whether the first `done` cuts have been lifted out of the pile, and nothing else in it has
// changed.
spec fn has_lifted(
  before: Layers,
  after: Layers,
  cuts: [Cut],
  done: Int,
  pile: Str,
  end: End,
  turn: Turn,
) -> Bool {
  every key: LayerKey {
    key.0 != pile
      or if cuts.get(done - 1) is some(cut) and key == cut.layer {
        is_rest_of(before.row(key), cut.wet_kg, after.row(key))
      } else if cuts.get(done - 1) is some(cut)
          and was_in(key, pile, turn)
          and is_nearer(end, key, cut.layer) {
            after.row(key) is none
          } else {
            after.row(key) == before.row(key)
          }
  }
}

// Whether `after` is what's left of a layer when `wet_kg` has been taken from it.
spec fn is_rest_of(before: Portion?, wet_kg: Int, after: Portion?) -> Bool {
  layer = before else return false
  rest = after else return layer.wet_kg == wet_kg
  rest.load == layer.load and rest.wet_kg == layer.wet_kg - wet_kg
}
