// Runs the built server on real sockets and files. One ticket of the greatest weight that's allowed
// draws a pile of 10,000 loads, is corrected, and the books have to be the same after a kill.
import exec
import ./real_server { correction, expect_in, fill_north, send, set_up_yard, start }

fn main() {
  var server = start()
  (manager, scale) = set_up_yard()
  fill_north(scale, load_count: 10_000, load_kg: 10_000)
  send(
    scale,
    "POST",
    "/transfers",
    `{"ticket":"T1","at":"2025-01-05T00:00:00Z","wet_kg":100000000,"from_pile":"north","to_pile":"south"}`,
  )
  expect_in(manager, "/piles/south", `"dry_kg":50000000.0000`)
  send(
    scale,
    "POST",
    "/withdrawals",
    `{"ticket":"W1","at":"2025-01-11T00:00:00Z","wet_kg":100000000,"pile":"south"}`,
  )

  send(manager, "POST", "/tickets/W1/corrections", correction(2, `"changes":{"wet_kg":1}`))
  expect_in(manager, "/piles/south", `"wet_kg":99999999,`)
  send(manager, "POST", "/tickets/W1/corrections", correction(3, `"changes":{"wet_kg":100000000}`))

  _ = exec.stop(server, :kill, 0s)
  server = start()
  expect_in(manager, "/balance", `"remaining_dry_kg":0.0000,"consumed_dry_kg":50000000.0000`)
  expect_in(manager, "/feed?from=2025-01-01T00:00:00Z&hours=744", `"mean_age_days":10.00`)
  expect_in(manager, "/suppliers/alder/tonnage", `"dry_tonnes":50000.000`)
  if exec.stop(server, :term, 10s) is not :exited(0) { panic("the server didn't stop cleanly") }
}
