// Finds the loads of a supplier's account, and adds them up.
import error
import json { Json }
import server/store
import ./access { Account }
import ./loads { DryKg, Load }
import ./totals { total }
import ./yard { Yard }

// The deliveries at or after `from`, and before `to`.
pub data Period { from: Moment, to: Moment }

spec fn is_in(load: Load, supplier: Str, period: Period) -> Bool {
  load.delivery.supplier == supplier and period.from <= load.delivery.at < period.to
}

// What claims mean by the loads of a supplier's account.
spec fn delivered_by(yard: Yard, supplier: Str, period: Period) -> SpecMap<Text, Load> {
  yard.loads.contents().filter((_, load) => is_in(load, supplier, period))
}

pub type LoadWalk = store.Iter<Text, Load, store.InMemory, store.ByIndex<(Text, Moment)>>

// Oldest first. A supplier's tonnage and deliveries both get their loads here.
pub inline fn loads_of(yard: Yard, account: Account, period: Period) -> LoadWalk {
  from yard

  yard.loads
    .all_by(it => it.supplier)
    .from((account.supplier, period.from))
    .before((account.supplier, period.to))
}

// The prover finds this here, but not amid the rest of `tonnage_of`.
proof fn walk_misses_no_load(yard: Yard, account: Account, period: Period) {
  claim every ticket: Text {
    if yard.loads.row(ticket) is some(load) and is_in(load, account.supplier, period) {
      loads_of(yard, account, period).rows_left().has(ticket)
    }
  }
}

type Tonnes = Decimal(3)

pub data Tonnage is Json {
  supplier: Text,
  company: Text,
  provisional: Bool = false,
  loads: Int = 0,
  wet_kg: Int = 0,
  dry_kg: DryKg = 0,
  estimated_dry_kg: DryKg = 0,  // how much of dry_kg is from loads with no result or agreed figure
  dry_tonnes: Tonnes = 0,       // dry_kg, to the nearest kilogram
}

// Whether each figure is what its name says, over just these loads.
spec fn Tonnage.is_of(self, loads: SpecMap<Text, Load>) -> Bool {
  @provisional == (any ticket: Text { loads.get(ticket) is some(load) and is_unsettled(load) })
    and @loads == total(loads, _ => 1)
    and @wet_kg == total(loads, load => load.delivery.wet_kg)
    and @dry_kg.units == total(loads, load => load.dry_units(load.delivery.wet_kg))
    and @estimated_dry_kg.units == total(loads, load => estimated_units(load))
    and @dry_kg.units >= 0
    and @dry_tonnes.units == (@dry_kg.units + 5_000) / 10_000
}

spec fn is_unsettled(load: Load) -> Bool { load.result is none and load.figure is none }

spec fn estimated_units(load: Load) -> Int {
  if is_unsettled(load) { load.dry_units(load.delivery.wet_kg) } else { 0 }
}

pub fn tonnage_of(yard: Yard, account: Account, period: Period) -> Tonnage {
  claim fails == not yard.suppliers.has(account.supplier)
  claim if succeeds { result.supplier == account.supplier }
  claim if succeeds { result.is_of(delivered_by(yard, account.supplier, period)) }

  company = error.found(yard.suppliers.get(account.supplier)).company
  var tonnage = Tonnage { supplier: account.supplier, company }
  var last: Place? = none
  spec var counted = SpecMap<Text, Load>()
  proof walk_misses_no_load(yard, account, period)
  for row in loads_of(yard, account, period) {
    invariant tonnage.has_counted(counted, last) and tonnage.supplier == account.supplier
    invariant every ticket: Text {
      if yard.loads.row(ticket) is some(load) and is_in(load, account.supplier, period) {
        counted.has(ticket) or _rest.rows_left().has(ticket)
      }
    }

    invariant every ticket: Text {
      if counted.get(ticket) is some(load) {
        identical(yard.loads.row(ticket), some(load)) and is_in(load, account.supplier, period)
      }
    }

    prove identical(yard.loads.row(row.key()), some(row.value()))
    spec indexed = (row.value().delivery.supplier, row.value().delivery.at)
    prove (account.supplier, period.from) <= indexed
    prove indexed < (account.supplier, period.to)
    prove is_in(row.value(), account.supplier, period)
    last = tonnage.add_next(row.key(), row.value(), last, proof_only(counted))
    spec counted = counted.with_entry(row.key(), row.value())
  }

  spec wanted = delivered_by(yard, account.supplier, period)
  prove totals.are_same(counted, wanted)
  proof {
    totals.order_is_ignored(counted, wanted, _ => 1)
    totals.order_is_ignored(counted, wanted, load => load.delivery.wet_kg)
    totals.order_is_ignored(counted, wanted, load => load.dry_units(load.delivery.wet_kg))
    totals.order_is_ignored(counted, wanted, load => estimated_units(load))
  }

  tonnage
}

// Where a load comes among its supplier's: its time, and then its ticket.
type Place = (Moment, Text)

// Whether this is the tonnage of `counted`, none of which comes after `last`.
spec fn Tonnage.has_counted(self, counted: SpecMap<Text, Load>, last: Place?) -> Bool {
  opaque
  @is_of(counted) and every ticket: Text {
    if counted.get(ticket) is some(load) {
      last is some((last_at, last_ticket))
        and (load.delivery.at < last_at or (load.delivery.at == last_at and ticket <= last_ticket))
    }
  }
}

// A proof doesn't know that a walk of an index gives each row only once, so this checks the order.
fn Tonnage.add_next(
  edit self,
  take ticket: Text,
  load: Load,
  last: Place?,
  counted: ProofOnly<SpecMap<Text, Load>>,
) -> Place {
  proved require @has_counted(counted, last)
  proved require if counted.get(ticket) is some(earlier) { identical(earlier, load) }
  claim @has_counted(counted.with_entry(old ticket, load), result)
  claim @supplier == old @supplier

  place = (load.delivery.at, ticket)
  if last is some(previous) and place <= previous { panic("the index is out of order") }
  @add(load)
  place
}

fn Tonnage.add(edit self, load: Load) {
  claim @provisional == (old @provisional or is_unsettled(load))
  claim @loads == old @loads + 1 and @wet_kg == old @wet_kg + load.delivery.wet_kg
  claim @dry_kg.units == (old @dry_kg).units + load.dry_units(load.delivery.wet_kg)
  claim @estimated_dry_kg.units == (old @estimated_dry_kg).units + estimated_units(load)
  claim if (old @dry_kg).units >= 0 {
    @dry_kg.units >= 0 and @dry_tonnes.units == (@dry_kg.units + 5_000) / 10_000
  }

  dry_kg = load.dry_kg(load.delivery.wet_kg)
  @loads += 1
  @wet_kg += load.delivery.wet_kg
  @dry_kg += dry_kg
  @dry_tonnes = Tonnes.units(@dry_kg.to_int(:half_up))
  if load.settled_moisture() is none {
    @provisional = true
    @estimated_dry_kg += dry_kg
  }
}
