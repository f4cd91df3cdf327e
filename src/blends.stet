// The age and species mix of some chips, such as a pile or an hour's feed. Every share and average
// is by dry weight.
import json { Json }
import ./loads { DryKg, Load, Percent, WetKg }

// Some of one load's chips, and the time at which their age is taken.
pub data Part { load: Load, wet_kg: WetKg, at: Moment } where load.delivery.at <= at

fn Part.dry_kg(self) -> DryKg { @load.dry_kg(@wet_kg) }
fn Part.age(self) -> Duration { @at - @load.delivery.at }

pub type Days = Decimal(2)

pub data SpeciesShare { species: Text, dry_kg: DryKg, percent: Percent }

// The chips that are at least `from_days` old, and younger than the next band.
pub data AgeBand { from_days: Int, dry_kg: DryKg, percent: Percent }

// An empty blend has no mean or oldest age, and no species or bands.
pub data Blend {
  provisional: Bool,
  wet_kg: Int,
  dry_kg: DryKg,
  estimated_dry_kg: DryKg,  // how much of dry_kg is from loads that have no result yet
  mean_age_days: Days?,
  oldest_age_days: Days?,
  species: List<SpeciesShare>,
  ages: List<AgeBand>,
}

pub Blend is Json { writes_null = true }

pub fn mix(parts: [Part]) -> Blend {
  claim result.provisional == any part in parts { part.load.moisture is none }
  claim result.dry_kg == parts.sum(part => part.load.dry_kg(part.wet_kg))

  // No chips are left out of either breakdown, or counted twice.
  claim result.species.sum(share => share.dry_kg) == result.dry_kg
  claim result.ages.sum(band => band.dry_kg) == result.dry_kg

  dry_kg = parts.sum(part => part.dry_kg())
  Blend {
    provisional: parts.any(part => part.load.is_provisional()),
    wet_kg: parts.sum(part => part.wet_kg),
    dry_kg,
    estimated_dry_kg: parts.sum(part => if part.load.is_provisional() { part.dry_kg() } else { 0 }),
    mean_age_days: mean_age(parts, dry_kg).map(age => in_days(age)),
    oldest_age_days: parts.map(part => part.age()).max().map(age => in_days(age)),
    species: species_shares(parts, dry_kg),
    ages: age_bands(parts, dry_kg),
  }
}

// In order of name.
fn species_shares(parts: [Part], total: DryKg) -> List<SpeciesShare> {
  claim result.sum(share => share.dry_kg) == parts.sum(part => part.dry_kg())

  var weights = Map<Text, DryKg>()
  for done, part in parts {
    invariant weights.values().sum() == parts[..done].sum(earlier => earlier.dry_kg())

    weights.get_or_insert(part.load.delivery.species, 0) += part.dry_kg()
  }

  shares = weights.map((species, dry_kg) => {
    SpeciesShare { species, dry_kg, percent: percent_of(dry_kg, total) }
  })

  prove shares.sum(share => share.dry_kg) == weights.values().sum()
  shares.sorted_by(share => share.species[..])
}

// Youngest first. A band that has no chips is left out.
fn age_bands(parts: [Part], total: DryKg) -> List<AgeBand> {
  claim result.sum(band => band.dry_kg) == parts.sum(part => part.dry_kg())

  var weights = Map<Int, DryKg>()
  for done, part in parts {
    invariant weights.values().sum() == parts[..done].sum(earlier => earlier.dry_kg())

    weights.get_or_insert(band_start(part.age() / 24h), 0) += part.dry_kg()
  }

  bands = weights.map((from_days, dry_kg) => {
    AgeBand { from_days, dry_kg, percent: percent_of(dry_kg, total) }
  })

  prove bands.sum(band => band.dry_kg) == weights.values().sum()
  bands.sorted_by(band => band.from_days)
}

table band_start(whole_days: Int) -> Int {
  0..=6   => 0
  7..=13  => 7
  14..=29 => 14
  30..=59 => 30
  60..=89 => 60
  else    => 90
}

fn mean_age(parts: [Part], total: DryKg) -> Duration? {
  if parts.is_empty() { return none }
  weighted = parts.sum(part => i128(part.dry_kg().units) * i128(part.age().seconds()))
  Duration.from_seconds(Int(weighted / i128(total.units)))
}

fn in_days(age: Duration) -> Days {
  Days.from_ratio(age.seconds(), 24h.seconds(), :half_up) else panic("any age fits in Days")
}

fn percent_of(share: DryKg, total: DryKg) -> Percent {
  Percent.units(
    share.units.mul_div(10_000, total.units, :half_up) else panic("chips weigh something")
  )
}
