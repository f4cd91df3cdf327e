// What the claims in yard.stet mean by a pile's weight, and by a draw from one of its ends.
import ./yard { End, LayerKey, Layers, Portion }

// Whether a layer was in the pile at that time.
pub spec fn was_in(key: LayerKey, pile: Str, at: Moment) -> Bool { key.0 == pile and key.1 <= at }

// The wet weight of the layers that are left of those that were in a pile at that time.
pub spec fn held_kg(layers: Layers, pile: Str, at: Moment) -> Int {
  kg_in(layers.contents(), pile, at)
}

pub spec fn kg_in(layers: SpecMap<LayerKey, Portion>, pile: Str, at: Moment) -> Int {
  claim result >= 0
  claim if every key: LayerKey { not (was_in(key, pile, at) and layers.has(key)) } { result == 0 }

  layers.entry_list().sum(entry => if was_in(entry.key, pile, at) { entry.value.wet_kg } else { 0 })
}

spec fn is_below(key: LayerKey, other: LayerKey) -> Bool {
  key.1 < other.1 or (key.1 == other.1 and key.2 < other.2)
}

// Whether one layer of a pile is nearer to this end than another is.
pub spec fn is_nearer(end: End, key: LayerKey, other: LayerKey) -> Bool {
  match end {
    :top => is_below(other, key)
    :bottom => is_below(key, other)
  }
}
