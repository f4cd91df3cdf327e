// A withdrawal across far too many layers is refused, changes nothing, and can then be sent in
// parts. A late ticket or a correction that would redo them all is refused too.
// README.md says how to run this.
import exec
import json
import web
import ../test/real_server { correction, expect_in, fill_north, send, set_up_yard, start }

// Each weighs one kilogram. That's several times what one change has the time to draw.
const layer_count = 500_000
const layers_in_part = 10_000

fn withdrawal(number: Int, wet_kg: Int) -> Text {
  ticket = json.object().put("ticket", "W{number}").put("at", "2025-01-11T00:00:00Z")
  ticket.put("wet_kg", wet_kg).put("pile", "north").finish()
}

fn expect_over_cpu(scale: web.Client, path: Url, body: Str) {
  request = web.Request { method: "POST", body: :bytes("application/json", body.bytes) }
  :response(reply) = scale.send(path, request) else panic("no reply came")
  if reply.status != 422 or not reply.text().contains(`"error":"over_cpu"`) {
    panic("the reply should be 422 over_cpu, and is {reply.status} {reply.text()}")
  }
}

fn main() {
  var server = start()
  (manager, scale) = set_up_yard()
  fill_north(scale, layer_count, load_kg: 1)
  expect_over_cpu(scale, "/withdrawals", withdrawal(0, layer_count))
  expect_in(manager, "/balance", `"remaining_dry_kg":250000.0000,"consumed_dry_kg":0.0000`)
  expect_in(manager, "/piles/north", `"wet_kg":500000,`)
  expect_in(manager, "/feed?from=2025-01-11T00:00:00Z&hours=1", `"wet_kg":0,`)

  // The first part has the id of the ticket that was refused.
  for number in 0..layer_count / layers_in_part {
    send(scale, "POST", "/withdrawals", withdrawal(number, layers_in_part))
  }

  late = json.object().put("ticket", "late").put("at", "2025-01-05T00:00:00Z").put("wet_kg", 1)
  chips = late.put("pile", "north").put("supplier", "alder").put("species", "birch")
  expect_over_cpu(scale, "/deliveries", chips.finish())
  expect_over_cpu(manager, "/tickets/D0/corrections", correction(2, `"changes":{"wet_kg":2}`))
  send(manager, "POST", "/tickets/D0/corrections", correction(2, `"changes":{"species":"fir"}`))
  expect_in(manager, "/piles/north", `"wet_kg":0,`)

  _ = exec.stop(server, :kill, 0s)
  server = start()
  expect_in(manager, "/balance", `"remaining_dry_kg":0.0000,"consumed_dry_kg":250000.0000`)
  expect_in(manager, "/feed?from=2025-01-11T00:00:00Z&hours=1", `"wet_kg":500000,`)
  expect_in(manager, "/suppliers/alder/tonnage", `"loads":500000,`)
  if exec.stop(server, :term, 10s) is not :exited(0) { panic("the server didn't stop cleanly") }
}
