// A load is the chips of one delivery, wherever they've gone since.
//
// Its weights are kept in the wet kilograms that the scales measure, and converted to dry weight
// when they're read. So a moisture result or an agreed figure that comes after the load was split
// up, or fed to the mill, corrects every report at once.
import server/store
import ./names { Name }

// What one ticket weighs. The limit is about twice the cargo of the largest chip carrier.
pub type WetKg = Int where 1 <= it <= 100_000_000

// A part of a load, which may be none of it.
pub type PartKg = Int where 0 <= it <= 100_000_000

pub type Percent = Decimal(2)

// Water, as a share of the wet weight.
pub type Moisture = Percent where 0 <= it < 100

// Four places hold any whole weight at any Moisture exactly, so no dry weight is ever rounded.
pub type DryKg = Decimal(4)

// This stands in until a load has a result or an agreed figure.
const assumed_moisture: Moisture = 50

// What the scale recorded when the load arrived. The age of its chips counts from `at`.
pub data Delivery { supplier: Name, species: Name, wet_kg: WetKg, at: Moment }

pub type Load {
  pub readonly delivery: Delivery,
  pub readonly result: Moisture?,  // from the laboratory
  pub readonly remaining_kg: PartKg,
  pub readonly consumed_kg: PartKg,
  pub readonly written_off_kg: PartKg,
  pub readonly figure: Moisture? = none,  // agreed by a manager, for want of a result
}
  claim @delivery.wet_kg == @remaining_kg + @consumed_kg + @written_off_kg
  claim @result is none or @figure is none

// Stored data fixes these names.
pub Load is store.Row {
  result as "moisture"
  figure as "agreed"
}

pub fn Load.new(take delivery: Delivery) -> Load {
  remaining_kg = delivery.wet_kg
  Load { delivery, result: none, remaining_kg, consumed_kg: 0, written_off_kg: 0 }
}

pub fn Load.set_result(edit self, moisture: Moisture) {
  @result = moisture
  @figure = none
}

pub fn Load.set_figure(edit self, moisture: Moisture) {
  require @result is none

  @figure = moisture
}

pub fn Load.clear_moisture(edit self) {
  @result = none
  @figure = none
}

// Any change of weight goes to what remains.
pub fn Load.set_delivery(edit self, take delivery: Delivery) {
  require delivery.wet_kg >= @consumed_kg + @written_off_kg

  @remaining_kg = delivery.wet_kg - @consumed_kg - @written_off_kg
  @delivery = delivery
}

pub fn Load.consume(edit self, wet_kg: WetKg) {
  require wet_kg <= @remaining_kg

  @remaining_kg -= wet_kg
  @consumed_kg += wet_kg
}

pub fn Load.write_off(edit self, wet_kg: WetKg) {
  require wet_kg <= @remaining_kg

  @remaining_kg -= wet_kg
  @written_off_kg += wet_kg
}

pub fn Load.undo_consume(edit self, wet_kg: WetKg) {
  require wet_kg <= @consumed_kg

  @consumed_kg -= wet_kg
  @remaining_kg += wet_kg
}

pub fn Load.undo_write_off(edit self, wet_kg: WetKg) {
  require wet_kg <= @written_off_kg

  @written_off_kg -= wet_kg
  @remaining_kg += wet_kg
}

// A figure doesn't end this, since a blend is provisional until its loads have results.
pub fn Load.is_provisional(self) -> Bool { @result is none }

// The result or the figure. A load that has neither is *unsettled*: the laboratory is still asked
// for it, and its supplier's account isn't final.
pub fn Load.settled_moisture(self) -> Moisture? { @result else @figure }

// What claims mean by the dry weight of `wet_kg` of this load's chips: the wet weight less its
// water, in tenths of a gram. Those are a DryKg's `units`.
pub spec fn Load.dry_units(self, wet_kg: Int) -> Int {
  wet_kg * 10_000 - wet_kg * (@result?.units else @figure?.units else 5_000)
}

// The dry weight of `wet_kg` of this load's chips.
pub fn Load.dry_kg(self, wet_kg: PartKg) -> DryKg {
  claim result.units == @dry_units(wet_kg)

  // Nothing that a manager agrees can pay a supplier for water that the laboratory has found.
  claim if @result is some(tested) { result.units + wet_kg * tested.units == wet_kg * 10_000 }

  // Chips never weigh more dry than wet, and never dry to nothing.
  claim wet_kg <= result.units <= wet_kg * 10_000

  moisture = @settled_moisture() else assumed_moisture
  DryKg.units(wet_kg * (10_000 - moisture.units))
}
