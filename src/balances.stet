// Where the dry weight of some loads has gone.
import json { Json }
import ./loads { DryKg, Load }

pub type Balance {
  pub readonly provisional: Bool = false,
  pub readonly delivered_dry_kg: DryKg = 0,
  pub readonly remaining_dry_kg: DryKg = 0,
  pub readonly consumed_dry_kg: DryKg = 0,
  pub readonly written_off_dry_kg: DryKg = 0,
}
  claim @delivered_dry_kg == @remaining_dry_kg + @consumed_dry_kg + @written_off_dry_kg

pub Balance is Json

pub fn Balance.new() -> Balance { Balance {} }

pub fn Balance.add(edit self, load: Load) {
  claim @provisional == (old @provisional or load.moisture is none)

  @provisional = @provisional or load.is_provisional()
  @delivered_dry_kg += load.dry_kg(load.delivery.wet_kg)
  @remaining_dry_kg += load.dry_kg(load.remaining_kg)
  @consumed_dry_kg += load.dry_kg(load.consumed_kg)
  @written_off_dry_kg += load.dry_kg(load.written_off_kg)
}
