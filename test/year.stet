// With a year's history at 450 tickets a day, a ticket of each kind is accepted seven days late.
// So are corrections from 30 days back, and a change of supplier and species from the first day,
// and an agreed figure for that day's load, which is then taken back. A late withdrawal that's
// refused is listed.
import exec
import json
import tasks
import time
import web
import ./real_server { correction, expect_in, send, set_up_yard, start }

const tickets_a_day = 450
const ticket_count = 365 * tickets_a_day
const scale_count = 30

type Kind = delivery | transfer | withdrawal | write_off

// All the chips go through north and then south. `number` gives the time.
fn post(client: web.Client, id: Str, number: Int, kind: Kind, wet_kg: Int, species: Str = "pine") {
  new_year = time.parse("2025-01-01T00:00:00Z") else panic("a valid time")
  at = new_year + 24h / tickets_a_day * number
  ticket = json.object().put("ticket", id).put("at", at).put("wet_kg", wet_kg)
  match kind {
    :delivery => {
      body = ticket.put("pile", "north").put("supplier", "alder").put("species", species)
      send(client, "POST", "/deliveries", body.finish())
    }
    :transfer => {
      body = ticket.put("from_pile", "north").put("to_pile", "south")
      send(client, "POST", "/transfers", body.finish())
    }
    :withdrawal => send(client, "POST", "/withdrawals", ticket.put("pile", "south").finish())
    :write_off => {
      body = ticket.put("pile", "north").put("end", "top").put("reason", "rot")
      send(client, "POST", "/write-offs", body.finish())
    }
  }
}

fn correct(manager: web.Client, id: Str, what: Str) {
  started = Clock.monotonic()
  send(manager, "POST", "/tickets/{id}/corrections", correction(2, what))
  Log.line("correcting {id} took {Clock.monotonic() - started}")
}

fn main() {
  var server = start()
  (manager, scale) = set_up_yard()
  post(scale, "opening-north", 0, :delivery, 2_000_000)
  post(scale, "opening-south", 0, :transfer, 1_000_000)

  // The scales post together, with one time, so that none of these tickets is late.
  for number in 0..ticket_count by scale_count {
    _ = tasks.map_index(scale_count, index => {
      id = "T{number + index}"
      match number / scale_count % 3 {
        0 => post(scale, id, number, :delivery, 30_000)
        1 => post(scale, id, number, :transfer, if index % 2 == 0 { 20_000 } else { 39_990 })
        else => post(scale, id, number, :withdrawal, 29_990)
      }
    })
  }

  // This is at 19:12 on December 24, just over seven days before the last ticket.
  late = ticket_count - 7 * tickets_a_day - 3 * scale_count
  for kind in Kind.all {
    started = Clock.monotonic()
    wet_kg = if kind is :delivery { 50_000 } else { 1_000 }
    post(
      if kind is :write_off { manager } else { scale },
      "late-{kind}",
      late,
      kind,
      wet_kg,
      "birch",
    )
    Log.line("a late {kind} took {Clock.monotonic() - started}")
  }

  _ = exec.stop(server, :kill, 0s)
  server = start()
  expect_in(manager, "/feed?from=2025-12-24T22:00:00Z&hours=1", `"species":"birch"`)
  expect_in(manager, "/balance", `"remaining_dry_kg":1297750.0000,"consumed_dry_kg":820976750.0000`)

  // A delivery, a transfer and a withdrawal, from just over 30 days before the last ticket.
  first = ticket_count - 30 * tickets_a_day - 6 * scale_count
  correct(manager, "T{first}", `"changes":{"wet_kg":32000}`)
  correct(manager, "T{first + scale_count}", `"changes":{"wet_kg":25000}`)
  correct(manager, "T{first + 2 * scale_count}", `"void":true`)
  send(manager, "PUT", "/suppliers/rowan", `{"company":"Rowan"}`)
  correct(manager, "T0", `"changes":{"supplier":"rowan","species":"larch"}`)
  expect_in(manager, "/suppliers/rowan/tonnage", `"wet_kg":30000,`)
  expect_in(manager, "/balance", `"remaining_dry_kg":1313745.0000,"consumed_dry_kg":820961755.0000`)

  started = Clock.monotonic()
  send(manager, "PUT", "/deliveries/T0/agreed-moisture", `{"moisture_percent":40,"reason":"lost"}`)
  Log.line("agreeing a figure took {Clock.monotonic() - started}")
  expect_in(manager, "/suppliers/rowan/tonnage", `"dry_kg":18000.0000,"estimated_dry_kg":0.0000`)

  // How much of that load was fed depends on which scale posted first.
  expect_in(manager, "/balance", `"delivered_dry_kg":822279000.0000`)
  send(manager, "DELETE", "/deliveries/T0/agreed-moisture", "")
  expect_in(manager, "/suppliers/rowan/tonnage", `"estimated_dry_kg":15000.0000`)

  other_transfer = "T{first + scale_count + 1}"
  correct(manager, other_transfer, `"changes":{"end":"bottom"}`)
  expect_in(manager, "/tickets/{other_transfer}", `"end":"bottom"`)

  post(scale, "too-heavy", late, :withdrawal, 100_000_000) catch _ {}  // Its 409 is a failure.
  expect_in(manager, "/feed?from=2025-12-01T00:00:00Z&hours=744", `"refused_wet_kg":100000000`)
  if exec.stop(server, :term, 10s) is not :exited(0) { panic("the server didn't stop cleanly") }
}
