fn load_of(wet_kg: WetKg) -> Load {
  Load(Delivery { supplier: "alder", species: "pine", wet_kg, at: Moment.epoch() })
}

test "a load is estimated at 50% moisture until its result comes" {
  var load = load_of(30_001)
  expect load.is_provisional() and load.dry_kg(30_001) == 15_000.5
  load.set_result(47.31)
  expect not load.is_provisional() and load.dry_kg(30_001) == 15_807.5269
}

test "an agreed figure replaces the estimate, and a result replaces the figure" {
  var load = load_of(1_000)
  load.set_figure(44.5)
  expect load.is_provisional() and load.dry_kg(1_000) == 555
  load.set_result(40)
  expect load.figure is none and load.dry_kg(1_000) == 600
}

test "the heaviest and the wettest loads convert exactly" {
  var load = load_of(100_000_000)
  load.set_result(0)
  expect load.dry_kg(100_000_000) == 100_000_000
  load.set_result(99.99)
  expect load.dry_kg(1) == 0.0001
}

test "what's consumed or written off no longer remains" {
  var load = load_of(100)
  load.consume(60)
  load.write_off(15)
  expect (load.remaining_kg, load.consumed_kg, load.written_off_kg) == (25, 60, 15)
}
