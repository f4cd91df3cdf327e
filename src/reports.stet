// Finds the chips that each report is about.
import ./balances { Balance }
import ./blends { Blend, Part }
import ./loads { Load }
import ./totals
import ./yard { Portion, Yard }

fn part_at(yard: Yard, portion: Portion, at: Moment) -> Part {
  Part { load: yard.load_of(portion), wet_kg: portion.wet_kg, at }
}

// Returns what's in a pile, and the time of its ages. That's `now`, unless a scale's clock is
// ahead and has laid chips later than that.
pub fn pile_profile(yard: Yard, pile: Str, now: Moment) -> (Moment, Blend) {
  top = yard.layers.all().under(pile).reversed().limit(1).keys().first()
  as_of = if top is some((_, laid_at, _)) { max(now, laid_at) } else { now }
  layers = yard.layers.all().under(pile).values()
  (as_of, blends.mix(layers.map(layer => part_at(yard, layer, as_of))))
}

// What was fed in the hour from `start`, with the ages that the chips had as they were fed.
pub fn hour_of_feed(yard: Yard, start: Moment) -> Blend {
  fed = yard.feed.all().from(start).before(start + 1h).to_list()
  blends.mix(fed.map((((at, _), portion)) => part_at(yard, portion, at)))
}

// Covers every load that was ever delivered.
pub fn yard_balance(yard: Yard) -> Balance {
  claim result.is_of(yard.loads.contents())

  var balance = Balance()
  spec var counted = SpecMap<Text, Load>()
  for row in yard.loads.all() {
    invariant balance.is_of(counted)
    invariant every ticket: Text {
      identical(
        counted.get(ticket),
        if _rest.rows_left().has(ticket) { none } else { yard.loads.row(ticket) },
      )
    }

    balance.add(row.value())
    spec counted = counted.with_entry(row.key(), row.value())
  }

  proof {
    totals.order_is_ignored(
      counted,
      yard.loads.contents(),
      load => load.dry_units(load.delivery.wet_kg),
    )
    totals.order_is_ignored(
      counted,
      yard.loads.contents(),
      load => load.dry_units(load.remaining_kg),
    )
    totals.order_is_ignored(
      counted,
      yard.loads.contents(),
      load => load.dry_units(load.consumed_kg),
    )
    totals.order_is_ignored(
      counted,
      yard.loads.contents(),
      load => load.dry_units(load.written_off_kg),
    )
  }

  balance
}
