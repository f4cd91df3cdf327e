// Where the dry weight of some loads has gone.
import json { Json }
import ./loads { DryKg, Load }
import ./totals { total }

pub type Balance {
  pub readonly provisional: Bool = false,
  pub readonly delivered_dry_kg: DryKg = 0,
  pub readonly remaining_dry_kg: DryKg = 0,
  pub readonly consumed_dry_kg: DryKg = 0,
  pub readonly written_off_dry_kg: DryKg = 0,
}
  claim @delivered_dry_kg == @remaining_dry_kg + @consumed_dry_kg + @written_off_dry_kg

pub Balance is Json

// Whether each figure is the dry weight that its name says, over just these loads.
pub spec fn Balance.is_of(self, loads: SpecMap<Text, Load>) -> Bool {
  @provisional == (any ticket: Text { loads.get(ticket) is some(load) and load.result is none })
    and @delivered_dry_kg.units == total(loads, load => load.dry_units(load.delivery.wet_kg))
    and @remaining_dry_kg.units == total(loads, load => load.dry_units(load.remaining_kg))
    and @consumed_dry_kg.units == total(loads, load => load.dry_units(load.consumed_kg))
    and @written_off_dry_kg.units == total(loads, load => load.dry_units(load.written_off_kg))
}

pub fn Balance.new() -> Balance { Balance {} }

pub fn Balance.add(edit self, load: Load) {
  claim @provisional == (old @provisional or load.result is none)
  claim (@delivered_dry_kg - old @delivered_dry_kg).units == load.dry_units(load.delivery.wet_kg)
  claim (@remaining_dry_kg - old @remaining_dry_kg).units == load.dry_units(load.remaining_kg)
  claim (@consumed_dry_kg - old @consumed_dry_kg).units == load.dry_units(load.consumed_kg)
  claim (@written_off_dry_kg - old @written_off_dry_kg).units == load.dry_units(load.written_off_kg)

  @provisional = @provisional or load.is_provisional()
  @delivered_dry_kg += load.dry_kg(load.delivery.wet_kg)
  @remaining_dry_kg += load.dry_kg(load.remaining_kg)
  @consumed_dry_kg += load.dry_kg(load.consumed_kg)
  @written_off_dry_kg += load.dry_kg(load.written_off_kg)
}
