// The age and species mix of some chips, such as a pile or an hour's feed. Every share and average
// is by dry weight.
import json { Json }
import ./loads { DryKg, Load, Percent, WetKg }

// Some of one load's chips, and the time at which their age is taken.
pub data Part { load: Load, wet_kg: WetKg, at: Moment } where load.delivery.at <= at

fn Part.dry_kg(self) -> DryKg { @load.dry_kg(@wet_kg) }

fn Part.age(self) -> Duration {
  claim result >= 0s and result.seconds() == @seconds_old()

  @at - @load.delivery.at
}

pub type Days = Decimal(2)

pub data SpeciesShare { species: Text, dry_kg: DryKg, percent: Percent }

// The chips that are at least `from_days` old, and younger than the next band.
pub data AgeBand { from_days: Int, dry_kg: DryKg, percent: Percent }

// An empty blend has no mean or oldest age, and no species or bands.
pub data Blend {
  provisional: Bool,
  wet_kg: Int,
  dry_kg: DryKg,
  estimated_dry_kg: DryKg,  // how much of dry_kg is from loads that have no result yet
  mean_age_days: Days?,
  oldest_age_days: Days?,
  species: List<SpeciesShare>,
  ages: List<AgeBand>,
}

pub Blend is Json { writes_null = true }

// In whole seconds. Nothing but the load's delivery says how old its chips are.
spec fn Part.seconds_old(self) -> Int { (@at.micros() - @load.delivery.at.micros()) / 1_000_000 }

// Its dry weight, in tenths of a gram.
spec fn Part.units(self) -> Int { @load.dry_units(@wet_kg) }

// Whether `rounded` is `above / below`, to the nearest whole number, with a half rounded up.
spec fn is_nearest(rounded: Int, above: Int, below: Int) -> Bool {
  2 * rounded * below - below <= 2 * above < 2 * rounded * below + below
}

spec fn is_in_days(days: Days, seconds: Int) -> Bool {
  is_nearest(days.units, 100 * seconds, 86_400)
}

spec fn is_in_band(part: Part, from_days: Int) -> Bool {
  days = part.seconds_old() / 86_400
  match from_days {
    0 => days < 7
    7 => 7 <= days < 14
    14 => 14 <= days < 30
    30 => 30 <= days < 60
    60 => 60 <= days < 90
    90 => 90 <= days
    else => false
  }
}

spec fn units_of_species(parts: [Part], species: Str) -> Int {
  parts.sum(part => if part.load.delivery.species == species { part.units() } else { 0 })
}

spec fn units_in_band(parts: [Part], from_days: Int) -> Int {
  parts.sum(part => if is_in_band(part, from_days) { part.units() } else { 0 })
}

pub fn mix(parts: [Part]) -> Blend {
  claim result.provisional == any part in parts { part.load.result is none }
  claim result.wet_kg == parts.sum(part => part.wet_kg)
  claim result.dry_kg == parts.sum(part => part.load.dry_kg(part.wet_kg))
  claim result.dry_kg.units == parts.sum(part => part.units())
  claim result.estimated_dry_kg.units
    == parts.sum(part => if part.load.result is none { part.units() } else { 0 })

  // No chips are left out of either breakdown, or counted twice.
  claim result.species.sum(share => share.dry_kg) == result.dry_kg
  claim result.ages.sum(band => band.dry_kg) == result.dry_kg

  claim every part in parts {
    any share in result.species { share.species == part.load.delivery.species }
  }

  claim every part in parts {
    any band in result.ages { is_in_band(part, band.from_days) }
  }

  // No species or band is listed that has no chips.
  claim every share in result.species { share.dry_kg > 0 }
  claim every band in result.ages { band.dry_kg > 0 }

  // Each share is the dry weight of just the chips that it names.
  claim every share in result.species {
    share.dry_kg.units == units_of_species(parts, share.species)
      and is_nearest(share.percent.units, 10_000 * share.dry_kg.units, result.dry_kg.units)
  }

  claim every band in result.ages {
    band.dry_kg.units == units_in_band(parts, band.from_days)
      and is_nearest(band.percent.units, 10_000 * band.dry_kg.units, result.dry_kg.units)
  }

  // Ages count from delivery, and the mean goes by dry weight.
  claim (result.oldest_age_days is none) == parts.is_empty()
  claim if result.oldest_age_days is some(days) {
    any oldest in parts {
      is_in_days(days, oldest.seconds_old())
        and every part in parts { part.seconds_old() <= oldest.seconds_old() }
    }
  }

  claim (result.mean_age_days is none) == parts.is_empty()
  claim if result.mean_age_days is some(days) {
    result.dry_kg.units > 0
      and is_in_days(
        days,
        parts.sum(part => part.units() * part.seconds_old()) / result.dry_kg.units,
      )
  }

  dry_kg = parts.sum(part => part.dry_kg())
  proof weights_are_bounded(parts)
  Blend {
    provisional: parts.any(part => part.load.is_provisional()),
    wet_kg: parts.sum(part => part.wet_kg),
    dry_kg,
    estimated_dry_kg: parts.sum(part => if part.load.is_provisional() { part.dry_kg() } else { 0 }),
    mean_age_days: mean_age(parts, dry_kg).map(age => in_days(age)),
    oldest_age_days: parts.map(part => part.age()).max().map(age => in_days(age)),
    species: species_shares(parts, dry_kg),
    ages: age_bands(parts, dry_kg),
  }
}

// In order of name.
fn species_shares(parts: [Part], total: DryKg) -> List<SpeciesShare> {
  claim result.sum(share => share.dry_kg) == parts.sum(part => part.dry_kg())
  claim every part in parts {
    any share in result { share.species == part.load.delivery.species }
  }

  claim every share in result {
    share.dry_kg > 0
      and share.dry_kg.units == units_of_species(parts, share.species)
      and share.percent == percent_of(share.dry_kg, total)
  }

  var weights = Map<Text, DryKg>()
  for done, part in parts {
    invariant weights.values().sum() == parts[..done].sum(earlier => earlier.dry_kg())
    invariant every species: Text {
      (weights.get(species)?.units else 0) == units_of_species(parts[..done], species)
    }

    invariant every _, weight in weights { weight > 0 }
    invariant every earlier in parts[..done] { weights.has(earlier.load.delivery.species) }

    weights.get_or_insert(part.load.delivery.species, 0) += part.dry_kg()
  }

  shares = weights.map((species, dry_kg) => {
    SpeciesShare { species, dry_kg, percent: percent_of(dry_kg, total) }
  })

  prove shares.sum(share => share.dry_kg) == weights.values().sum()
  shares.sorted_by(share => share.species[..])
}

// Youngest first. A band that has no chips is left out.
fn age_bands(parts: [Part], total: DryKg) -> List<AgeBand> {
  claim result.sum(band => band.dry_kg) == parts.sum(part => part.dry_kg())
  claim every part in parts {
    any band in result { is_in_band(part, band.from_days) }
  }

  claim every band in result {
    band.dry_kg > 0
      and band.dry_kg.units == units_in_band(parts, band.from_days)
      and band.percent == percent_of(band.dry_kg, total)
  }

  var weights = Map<Int, DryKg>()
  for done, part in parts {
    invariant weights.values().sum() == parts[..done].sum(earlier => earlier.dry_kg())
    invariant every from_days: Int {
      (weights.get(from_days)?.units else 0) == units_in_band(parts[..done], from_days)
    }

    invariant every _, weight in weights { weight > 0 }
    invariant every earlier in parts[..done] { weights.has(band_start(earlier.age() / 24h)) }

    weights.get_or_insert(band_start(part.age() / 24h), 0) += part.dry_kg()
  }

  bands = weights.map((from_days, dry_kg) => {
    AgeBand { from_days, dry_kg, percent: percent_of(dry_kg, total) }
  })

  prove bands.sum(band => band.dry_kg) == weights.values().sum()
  bands.sorted_by(band => band.from_days)
}

table band_start(whole_days: Int) -> Int {
  0..=6   => 0
  7..=13  => 7
  14..=29 => 14
  30..=59 => 30
  60..=89 => 60
  else    => 90
}

fn mean_age(parts: [Part], total: DryKg) -> Duration? {
  proved require total.units == parts.sum(part => part.units())
  claim (result is none) == parts.is_empty()
  claim if result is some(age) {
    total > 0
      and age >= 0s
      and age.seconds() == parts.sum(part => part.units() * part.seconds_old()) / total.units
  }

  if parts.is_empty() { return none }
  weighted = parts.sum(part => i128(part.dry_kg().units) * i128(part.age().seconds()))
  prove weighted == parts.sum(part => part.units() * part.seconds_old())
  proof weights_are_bounded(parts)
  Duration.from_seconds(Int(weighted / i128(total.units)))
}

// The longest Duration.
const max_seconds = (1 << 60) / 1_000_000

// Chips weigh something, and their mean age fits in a Duration.
proof fn weights_are_bounded(parts: [Part]) {
  claim parts.sum(part => part.units()) >= parts.size
  claim 0
    <= parts.sum(part => part.units() * part.seconds_old())
    <= parts.sum(part => part.units()) * max_seconds

  if parts.last() is some(part) {
    weights_are_bounded(parts[..parts.size - 1])
    prove part.units() >= 1 and 0 <= part.seconds_old() <= max_seconds
  }
}

fn in_days(age: Duration) -> Days {
  claim if age >= 0s { is_in_days(result, age.seconds()) }

  Days.from_ratio(age.seconds(), 24h.seconds(), :half_up) else panic("any age fits in Days")
}

fn percent_of(share: DryKg, total: DryKg) -> Percent {
  claim if share >= 0 and total > 0 { is_nearest(result.units, 10_000 * share.units, total.units) }

  Percent.units(
    share.units.mul_div(10_000, total.units, :half_up) else panic("chips weigh something")
  )
}
