// What claims mean by a pile's weight, and by chips being laid on it or drawn from one of its ends.
part of yard

spec fn is_no_later(turn: Turn, other: Turn) -> Bool {
  turn.0 < other.0 or (turn.0 == other.0 and turn.1 <= other.1)
}

// Whether a layer was in the pile at that turn.
spec fn was_in(key: LayerKey, pile: Str, turn: Turn) -> Bool {
  key.0 == pile and is_no_later((key.1, key.2), turn)
}

// The wet weight of the layers that are left of those that were in a pile at that turn.
spec fn held_kg(layers: Layers, pile: Str, turn: Turn) -> Int {
  kg_in(layers.contents(), pile, turn)
}

spec fn kg_in(layers: SpecMap<LayerKey, Portion>, pile: Str, turn: Turn) -> Int {
  claim result >= 0
  claim if every key: LayerKey { not (was_in(key, pile, turn) and layers.has(key)) } { result == 0 }

  layers.entry_list()
    .sum(entry => if was_in(entry.key, pile, turn) { entry.value.wet_kg } else { 0 })
}

spec fn is_below(key: LayerKey, other: LayerKey) -> Bool {
  key.1 < other.1
    or (key.1 == other.1 and (key.2 < other.2 or (key.2 == other.2 and key.3 < other.3)))
}

// Whether one layer of a pile is nearer to this end than another is.
spec fn is_nearer(end: End, key: LayerKey, other: LayerKey) -> Bool {
  match end {
    :top => is_below(other, key)
    :bottom => is_below(key, other)
  }
}

// Whether a pile has lost just `wet_kg`, from this end of the layers that it had at that turn.
spec fn is_drawn(
  before: Layers,
  after: Layers,
  pile: Str,
  end: End,
  turn: Turn,
  wet_kg: Int,
) -> Bool {
  held_kg(after, pile, turn) == held_kg(before, pile, turn) - wet_kg
    and (every key: LayerKey {
      key.0 != pile
        or after.row(key) == before.row(key)
        or (was_in(key, pile, turn) and has_shrunk(before.row(key), after.row(key)))
    })
    // No layer is touched while chips are left between it and that end.
    and every key: LayerKey {
      every other: LayerKey {
        if key.0 == pile
            and after.row(key) != before.row(key)
            and was_in(other, pile, turn)
            and is_nearer(end, other, key) {
          after.row(other) is none
        }
      }
    }
}

spec fn has_shrunk(before: Portion?, after: Portion?) -> Bool {
  was = before else return false
  left = after else return true
  left.load == was.load and left.wet_kg < was.wet_kg
}

// Whether a pile has gained just `wet_kg`, in new layers that were laid at that turn.
spec fn is_laid(before: Layers, after: Layers, pile: Str, turn: Turn, wet_kg: Int) -> Bool {
  held_kg(after, pile, turn) == held_kg(before, pile, turn) + wet_kg and every key: LayerKey {
    key.0 != pile
      or after.row(key) == before.row(key)
      or (before.row(key) is none and key.1 == turn.0)
  }
}

// Whether every pile but these is as it was.
spec fn others_are_kept(before: Layers, after: Layers, pile: Str, second_pile: Str) -> Bool {
  every key: LayerKey {
    key.0 == pile or key.0 == second_pile or after.row(key) == before.row(key)
  }
}

// Whether each pile's weight has changed as it would if this layer gained `wet_kg`.
spec fn has_gained(before: Layers, after: Layers, key: LayerKey, wet_kg: Int) -> Bool {
  every pile: Text {
    every turn: Turn {
      held_kg(after, pile, turn)
        == held_kg(before, pile, turn) + if was_in(key, pile, turn) { wet_kg } else { 0 }
    }
  }
}

// Each pile's weight follows a change to one layer.
proof fn weight_follows(before: Layers, after: Layers, key: LayerKey) {
  require every other: LayerKey {
    other == key or identical(after.row(other), before.row(other))
  }

  spec gain = (after.row(key)?.wet_kg else 0) - (before.row(key)?.wet_kg else 0)
  claim every pile: Text {
    every turn: Turn {
      held_kg(after, pile, turn) - held_kg(before, pile, turn)
        == if was_in(key, pile, turn) { gain } else { 0 }
    }
  } by {
    totals.same_rows_same_sum(
      before.contents().without(key),
      after.contents().without(key),
      entry => if was_in(entry.key, pile, turn) { entry.value.wet_kg } else { 0 },
    )
  }
}
