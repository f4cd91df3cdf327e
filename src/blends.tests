import ./loads { Delivery, Moisture }
import ./names { Name }

fn part_of(species: Name, wet_kg: WetKg, moisture: Moisture?, age: Duration) -> Part {
  var load = Load(Delivery { supplier: "alder", species, wet_kg, at: Moment.epoch() })
  if moisture is some(percent) { load.set_result(percent) }
  Part { load, wet_kg, at: Moment.epoch() + age }
}

test "shares and ages go by dry weight" {
  blend = mix([part_of("pine", 1_000, 40, 24h * 30), part_of("birch", 1_000, 70, 36h)])
  expect blend == Blend {
    provisional: false,
    wet_kg: 2_000,
    dry_kg: 900,
    estimated_dry_kg: 0,
    mean_age_days: 20.5,
    oldest_age_days: 30,
    species: [
      SpeciesShare { species: "birch", dry_kg: 300, percent: 33.33 },
      SpeciesShare { species: "pine", dry_kg: 600, percent: 66.67 },
    ],
    ages: [
      AgeBand { from_days: 0, dry_kg: 300, percent: 33.33 },
      AgeBand { from_days: 30, dry_kg: 600, percent: 66.67 },
    ],
  }
}

test "one kilogram with no result makes a blend provisional" {
  blend = mix([part_of("pine", 100_000_000, 40, 1h), part_of("pine", 1, none, 1h)])
  expect blend.provisional and blend.estimated_dry_kg == 0.5
}

test "a band starts on its day, to the second" {
  (below, start) = each((0, 7), (7, 14), (14, 30), (30, 60), (60, 90))
  blend = mix([part_of("pine", 1, 0, 24h * start - 1s), part_of("pine", 1, 0, 24h * start)])
  expect blend.ages.map(band => band.from_days) == [below, start]
}

test "an empty blend is final, and has no age" {
  blend = mix([])
  expect not blend.provisional and blend.dry_kg == 0 and blend.mean_age_days is none
}

test "the heaviest loads can be thousands of years old" {
  blend = mix(List.filled(1_000, part_of("pine", 100_000_000, 0, 24h * 3_000_000)))
  expect blend.mean_age_days == 3_000_000 and blend.species[0].percent == 100
}
