// Runs the built server on real sockets and files. One ticket of the greatest weight that's allowed
// draws a pile of 10,000 loads, and the books have to be the same after a kill.
import exec
import json { Json }
import settings
import tasks
import web

data IssuedKey is Json { token: Text }

const manager_token = "a-token-for-this-script"
const load_count = 10_000
const load_kg = 10_000
const scale_count = 20

// Starts the server, and waits until it says that it's ready.
fn start() -> exec.Child {
  program = settings.program("PROGRAM") else panic("PROGRAM isn't set")
  options = exec.Start {
    output: :pipe,
    error: :inherit,
    overrides: exec.any_environment(),
    env: [exec.Variable { name: "MANAGER_TOKENS", value: "maja:{manager_token}" }],
  }

  :started(server) = exec.start(program, options) else panic("the server didn't start")
  if Exec.stream(server, :output)?.next() is none { panic("the server didn't start") }
  server
}

fn send(client: web.Client, method: Str, path: Url, body: Str) {
  _ = client.request(path, web.Request { method, body: :bytes("application/json", body.bytes) })
}

fn expect_in(client: web.Client, path: Url, wanted: Str) {
  body = client.get(path).text()
  if not body.contains(wanted) { panic("{path} should have {wanted}, and is {body}") }
}

fn deliver(scale: web.Client, number: Int) {
  ticket = json.object().put("ticket", "D{number}").put("at", "2025-01-01T00:00:00.000001Z")
  chips = ticket.put("wet_kg", load_kg).put("pile", "north").put("supplier", "alder")
  send(scale, "POST", "/deliveries", chips.put("species", "pine").finish())
}

fn main() {
  url = settings.url("URL") else panic("URL isn't set")
  var server = start()
  manager = web.Client { site: web.site(url), auth: web.bearer_from_secret(manager_token, url) }
  for pile in ["north", "south"] {
    send(manager, "PUT", "/piles/{pile}", `{"draws_from":"top"}`)
  }

  send(manager, "PUT", "/suppliers/alder", `{"company":"Alder"}`)
  token = manager.post_json<IssuedKey>("/keys", `{"label":"Gate","role":"scale"}`).token
  scale = web.Client { site: web.site(url), auth: web.bearer_from_secret(token, url) }
  _ = tasks.map_index(scale_count, first => {
    for number in first..load_count by scale_count { deliver(scale, number) }
  })

  send(
    scale,
    "POST",
    "/transfers",
    `{"ticket":"T1","at":"2025-01-05T00:00:00Z","wet_kg":100000000,"from_pile":"north","to_pile":"south"}`,
  )
  expect_in(manager, "/piles/south", `"dry_kg":50000000.0000`)
  send(
    scale,
    "POST",
    "/withdrawals",
    `{"ticket":"W1","at":"2025-01-11T00:00:00Z","wet_kg":100000000,"pile":"south"}`,
  )

  _ = exec.stop(server, :kill, 0s)
  server = start()
  expect_in(manager, "/balance", `"remaining_dry_kg":0.0000,"consumed_dry_kg":50000000.0000`)
  expect_in(manager, "/feed?from=2025-01-01T00:00:00Z&hours=744", `"mean_age_days":10.00`)
  expect_in(manager, "/suppliers/alder/tonnage", `"dry_tonnes":50000.000`)
  if exec.stop(server, :term, 10s) is not :exited(0) { panic("the server didn't stop cleanly") }
}
