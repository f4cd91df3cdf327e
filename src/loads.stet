// A load is the chips of one delivery, wherever they've gone since.
//
// Its weights are kept in the wet kilograms that the scales measure, and converted to dry weight
// when they're read. So a moisture result or an agreed figure that comes after the load was split
// up, or fed to the mill, corrects every report at once.
import server/store
import ./names { Name }

// What one ticket weighs. The limit is about twice the cargo of the largest chip carrier.
pub type WetKg = Int where 1 <= it <= 100_000_000

// A part of a load, which may be none of it.
pub type PartKg = Int where 0 <= it <= 100_000_000

pub type Percent = Decimal(2)

// Water, as a share of the wet weight.
pub type Moisture = Percent where 0 <= it < 100

// Four places hold any whole weight at any Moisture exactly, so no dry weight is ever rounded.
pub type DryKg = Decimal(4)

// This stands in until a load has a result or an agreed figure.
const assumed_moisture: Moisture = 50

// What the scale recorded when the load arrived. The age of its chips counts from `at`.
pub data Delivery { supplier: Name, species: Name, wet_kg: WetKg, at: Moment }

pub type Load {
  pub readonly delivery: Delivery,
  pub readonly moisture: Moisture?,  // the laboratory's result
  pub readonly remaining_kg: PartKg,
  pub readonly consumed_kg: PartKg,
  pub readonly written_off_kg: PartKg,
  pub readonly agreed: Moisture? = none,  // the figure that was agreed for want of a result
}
  claim @delivery.wet_kg == @remaining_kg + @consumed_kg + @written_off_kg
  claim @moisture is none or @agreed is none

pub Load is store.Row

pub fn Load.new(take delivery: Delivery) -> Load {
  remaining_kg = delivery.wet_kg
  Load { delivery, moisture: none, remaining_kg, consumed_kg: 0, written_off_kg: 0 }
}

pub fn Load.set_moisture(edit self, moisture: Moisture) {
  @moisture = moisture
  @agreed = none
}

pub fn Load.agree_moisture(edit self, moisture: Moisture) {
  require @moisture is none

  @agreed = moisture
}

pub fn Load.clear_moisture(edit self) {
  @moisture = none
  @agreed = none
}

// Any change of weight goes to what remains.
pub fn Load.set_delivery(edit self, take delivery: Delivery) {
  require delivery.wet_kg >= @consumed_kg + @written_off_kg

  @remaining_kg = delivery.wet_kg - @consumed_kg - @written_off_kg
  @delivery = delivery
}

pub fn Load.consume(edit self, wet_kg: WetKg) {
  require wet_kg <= @remaining_kg

  @remaining_kg -= wet_kg
  @consumed_kg += wet_kg
}

pub fn Load.write_off(edit self, wet_kg: WetKg) {
  require wet_kg <= @remaining_kg

  @remaining_kg -= wet_kg
  @written_off_kg += wet_kg
}

pub fn Load.undo_consume(edit self, wet_kg: WetKg) {
  require wet_kg <= @consumed_kg

  @consumed_kg -= wet_kg
  @remaining_kg += wet_kg
}

pub fn Load.undo_write_off(edit self, wet_kg: WetKg) {
  require wet_kg <= @written_off_kg

  @written_off_kg -= wet_kg
  @remaining_kg += wet_kg
}

// An agreed figure doesn't end this, since a blend is provisional until its loads have results.
pub fn Load.is_provisional(self) -> Bool { @moisture is none }

// The result or the agreed figure. A load that has one is done with, for the laboratory and for its
// supplier.
pub fn Load.settled_moisture(self) -> Moisture? { @moisture else @agreed }

// What claims mean by the dry weight of `wet_kg` of this load's chips: the wet weight less its
// water, in tenths of a gram. Those are a DryKg's `units`.
pub spec fn Load.dry_units(self, wet_kg: Int) -> Int {
  wet_kg * 10_000 - wet_kg * (@moisture?.units else @agreed?.units else 5_000)
}

// The dry weight of `wet_kg` of this load's chips.
pub fn Load.dry_kg(self, wet_kg: PartKg) -> DryKg {
  claim result.units == @dry_units(wet_kg)

  // Nothing that a manager agrees can pay a supplier for water that the laboratory has found.
  claim if @moisture is some(tested) { result.units + wet_kg * tested.units == wet_kg * 10_000 }

  // Chips never weigh more dry than wet, and never dry to nothing.
  claim wet_kg <= result.units <= wet_kg * 10_000

  moisture = @settled_moisture() else assumed_moisture
  DryKg.units(wet_kg * (10_000 - moisture.units))
}
