// What the scripts in test/ and slow/ share, to start the built server and fill a pile.
import exec
import json { Json }
import settings
import tasks
import web

data IssuedKey is Json { token: Text }

const manager_token = "a-token-for-this-script"
const scale_count = 20

// Starts the server, and waits until it says that it's ready.
pub fn start() -> exec.Child {
  program = settings.program("PROGRAM") else panic("PROGRAM isn't set")
  options = exec.Start {
    output: :pipe,
    error: :inherit,
    overrides: exec.any_environment(),
    env: [exec.Variable { name: "MANAGER_TOKENS", value: "maja:{manager_token}" }],
  }

  :started(server) = exec.start(program, options) else panic("the server didn't start")
  if Exec.stream(server, :output)?.next() is none { panic("the server didn't start") }
  server
}

pub fn send(client: web.Client, method: Str, path: Url, body: Str) {
  _ = client.request(path, web.Request { method, body: :bytes("application/json", body.bytes) })
}

// `what` is the JSON of the member `changes` or `void`.
pub fn correction(revision: Int, what: Str) -> Text {
  "\{\"revision\":{revision},\"reason\":\"typo\",{what}}"
}

pub fn expect_in(client: web.Client, path: Url, wanted: Str) {
  body = client.get(path).text()
  if not body.contains(wanted) { panic("{path} should have {wanted}, and is {body}") }
}

// Adds the piles north and south and the supplier alder, and returns a manager and a scale.
pub fn set_up_yard() -> (web.Client, web.Client) {
  url = settings.url("URL") else panic("URL isn't set")
  manager = web.Client { site: web.site(url), auth: web.bearer_from_secret(manager_token, url) }
  for pile in ["north", "south"] {
    send(manager, "PUT", "/piles/{pile}", `{"draws_from":"top"}`)
  }

  send(manager, "PUT", "/suppliers/alder", `{"company":"Alder"}`)
  token = manager.post_json<IssuedKey>("/keys", `{"label":"Gate","role":"scale"}`).token
  (manager, web.Client { site: web.site(url), auth: web.bearer_from_secret(token, url) })
}

pub fn fill_north(scale: web.Client, load_count: Int, load_kg: Int) {
  _ = tasks.map_index(scale_count, first => {
    for number in first..load_count by scale_count {
      ticket = json.object().put("ticket", "D{number}").put("at", "2025-01-01T00:00:00.000001Z")
      chips = ticket.put("wet_kg", load_kg).put("pile", "north").put("supplier", "alder")
      send(scale, "POST", "/deliveries", chips.put("species", "pine").finish())
    }
  })
}
