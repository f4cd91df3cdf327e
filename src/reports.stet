// Finds the chips that each report is about.
import ./balances { Balance }
import ./blends { Blend, Part }
import ./loads { Load }
import ./totals
import ./yard { LayerKey, Portion, Yard }

fn part_at(yard: Yard, portion: Portion, at: Moment) -> Part {
  claim is_part_of(result, yard, portion, at)

  Part { load: yard.load_of(portion), wet_kg: portion.wet_kg, at }
}

// Whether a part is this portion at this time, with its own load's delivery and result.
spec fn is_part_of(part: Part, yard: Yard, portion: Portion, at: Moment) -> Bool {
  yard.loads.row(portion.load) == part.load and part.wet_kg == portion.wet_kg and part.at == at
}

spec fn has_no_result(yard: Yard, portion: Portion) -> Bool {
  yard.loads.row(portion.load) is some(load) and load.result is none
}

// Returns what's in a pile, and the time of its ages. That's `now`, unless a scale's clock is
// ahead and has laid chips later than that.
pub fn pile_profile(yard: Yard, pile: Str, now: Moment) -> (Moment, Blend) {
  // This ties the reply to the claims of those two functions.
  claim result.1 == blends.mix(parts_in_pile(yard, pile, result.0))
  claim result.1.provisional == any key: LayerKey {
    key.0 == pile and yard.layers.row(key) is some(layer) and has_no_result(yard, layer)
  }

  claim result.0 >= now
  claim result.0 == now or any key: LayerKey {
    key.0 == pile and key.1 == result.0 and yard.layers.row(key) is not none
  }

  top = yard.layers.all().under(pile).reversed().limit(1).keys().first()
  as_of = if top is some((_, laid_at, _, _)) { max(now, laid_at) } else { now }
  (as_of, blends.mix(parts_in_pile(yard, pile, as_of)))
}

// One part for each of the pile's layers, and no others.
fn parts_in_pile(yard: Yard, pile: Str, as_of: Moment) -> List<Part> {
  spec layers = yard.layers.entries().filter(((key, _)) => key.0 == pile)
  claim result.size == layers.size
  claim every i, part in result { is_part_of(part, yard, layers[i].1, as_of) }

  rows = yard.layers.all().under(pile).to_list()
  proof totals.is_the_filter(rows, yard.layers.entries(), ((key, _)) => key.0 == pile)
  rows.map(((_, layer)) => part_at(yard, layer, as_of))
}

// What was fed in the hour from `start`, with the ages that the chips had as they were fed.
pub fn hour_of_feed(yard: Yard, start: Moment) -> Blend {
  // This ties the reply to the claims of those two functions.
  claim result == blends.mix(parts_fed(yard, start))
  claim result.provisional == any key: (Moment, Int) {
    start <= key.0 < start + 1h
      and yard.feed.row(key) is some(portion)
      and has_no_result(yard, portion)
  }

  blends.mix(parts_fed(yard, start))
}

// One part for each portion that was fed in the hour, and no others.
fn parts_fed(yard: Yard, start: Moment) -> List<Part> {
  spec fed = yard.feed.entries().filter(((key, _)) => start <= key.0 < start + 1h)
  claim result.size == fed.size
  claim every i, part in result { is_part_of(part, yard, fed[i].1, fed[i].0.0) }

  rows = yard.feed.all().from(start).before(start + 1h).to_list()
  proof totals.is_the_filter(rows, yard.feed.entries(), ((key, _)) => start <= key.0 < start + 1h)
  rows.map((((at, _), portion)) => part_at(yard, portion, at))
}

// The wet weight of the withdrawals in the hour from `start` that are listed as refused.
pub fn refused_in_hour(yard: Yard, start: Moment) -> Int {
  // No hour hides a withdrawal that's listed in it.
  claim every id: Text {
    if yard.refused.row(id) is some(row) and start <= row.at < start + 1h { result >= row.wet_kg }
  }

  listed = yard.refused.all_by(it => it.at).from(start).before(start + 1h).values()
  listed.sum(withdrawal => Int(withdrawal.wet_kg))
}

// Covers every load that was ever delivered.
pub fn yard_balance(yard: Yard) -> Balance {
  claim result.is_of(yard.loads.contents())

  var balance = Balance()
  spec var counted = SpecMap<Text, Load>()
  for row in yard.loads.all() {
    invariant balance.is_of(counted)
    invariant every ticket: Text {
      identical(
        counted.get(ticket),
        if _rest.rows_left().has(ticket) { none } else { yard.loads.row(ticket) },
      )
    }

    balance.add(row.value())
    spec counted = counted.with_entry(row.key(), row.value())
  }

  proof {
    totals.order_is_ignored(
      counted,
      yard.loads.contents(),
      load => load.dry_units(load.delivery.wet_kg),
    )
    totals.order_is_ignored(
      counted,
      yard.loads.contents(),
      load => load.dry_units(load.remaining_kg),
    )
    totals.order_is_ignored(
      counted,
      yard.loads.contents(),
      load => load.dry_units(load.consumed_kg),
    )
    totals.order_is_ignored(
      counted,
      yard.loads.contents(),
      load => load.dry_units(load.written_off_kg),
    )
  }

  balance
}
