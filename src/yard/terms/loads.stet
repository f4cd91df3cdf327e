// What claims mean by the loads adding up, and by a load being left as it was.
part of yard

// Whether the totals of all the loads grew by these wet weights.
spec fn totals_grew(
  before: Loads,
  after: Loads,
  delivered: Int,
  consumed: Int,
  written_off: Int,
) -> Bool {
  after.sum_change(before, load => load.delivery.wet_kg) == delivered
    and after.sum_change(before, load => load.consumed_kg) == consumed
    and after.sum_change(before, load => load.written_off_kg) == written_off
}

// Whether the piles and the feed have followed what remains and was consumed of each load, as
// `State.rules` demands.
spec fn adds_up(before: Yard, after: Yard) -> Bool {
  after.piles_follow_loads(before) and after.feed_follows_loads(before)
}

pub spec fn Yard.piles_follow_loads(self, before: Yard) -> Bool {
  every id: Text {
    @layers.sum_change(before.layers, layer => if layer.load == id { layer.wet_kg } else { 0 })
      == (@loads.row(id)?.remaining_kg else 0) - (before.loads.row(id)?.remaining_kg else 0)
  }
}

pub spec fn Yard.feed_follows_loads(self, before: Yard) -> Bool {
  every id: Text {
    @feed.sum_change(before.feed, fed => if fed.load == id { fed.wet_kg } else { 0 })
      == (@loads.row(id)?.consumed_kg else 0) - (before.loads.row(id)?.consumed_kg else 0)
  }
}

spec fn are_loads_kept(before: Loads, after: Loads) -> Bool {
  every id: Text { is_load_kept(before, after, id) }
}

spec fn is_load_kept(before: Loads, after: Loads, id: Str) -> Bool {
  after.row(id)?.delivery == before.row(id)?.delivery
    and after.row(id)?.result == before.row(id)?.result
    and after.row(id)?.figure == before.row(id)?.figure
}
