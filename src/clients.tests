// Clients for the tests that run the real server.
import json
import server/scenarios { Reply, TestClient, as_user }

pub const manager_token = "a-token-for-the-tests"

pub fn bearer(name: Str, token: Str) -> TestClient {
  as_user(name).with_header("authorization", "Bearer {token}")
}

pub fn manager() -> TestClient { bearer("maja", manager_token) }

pub fn add_pile(name: Str, draws_from: Str) {
  body = json.object().put("draws_from", draws_from).finish()
  expect manager().put("/piles/{name}", body).status() == 200
}

pub fn add_supplier(name: Str) {
  body = json.object().put("company", "{name} Ltd").finish()
  expect manager().put("/suppliers/{name}", body).status() == 200
}

// A client with a new key for a scale or the lab.
pub fn with_key(role: Str) -> TestClient {
  body = json.object().put("label", role).put("role", role).finish()
  bearer(role, manager().post("/keys", body).text_at("token"))
}

pub fn issue_supplier_key(name: Str) -> Reply {
  body = json.object().put("label", name).put("role", "supplier").put("supplier", name).finish()
  manager().post("/keys", body)
}

// A client with a new key for this supplier.
pub fn as_supplier(name: Str) -> TestClient {
  bearer(name, issue_supplier_key(name).text_at("token"))
}

// Adds the piles north (drawn from the top) and south (from the bottom) and the supplier alder, and
// returns a scale.
pub fn set_up_yard() -> TestClient {
  add_pile("north", "top")
  add_pile("south", "bottom")
  add_supplier("alder")
  with_key("scale")
}

// A scene starts on March 1, 2027, so this is always in the past.
pub fn february(day: Int, clock: Str = "00:00") -> Text { "2027-02-{day.zero_pad(2)}T{clock}:00Z" }

pub fn december(day: Int) -> Text { "2026-12-{day.zero_pad(2)}T08:00:00Z" }

pub fn weighing(ticket: Str, at: Str, wet_kg: Int) -> json.Writer {
  json.object().put("ticket", ticket).put("at", at).put("wet_kg", wet_kg)
}

pub fn deliver(
  scale: TestClient,
  ticket: Str,
  at: Str,
  wet_kg: Int,
  pile: Str = "north",
  species: Str = "pine",
  supplier: Str = "alder",
) -> Reply {
  body = weighing(ticket, at, wet_kg).put("pile", pile)
  scale.post("/deliveries", body.put("species", species).put("supplier", supplier).finish())
}

pub fn withdraw(
  scale: TestClient,
  ticket: Str,
  at: Str,
  wet_kg: Int,
  pile: Str = "north",
) -> Reply {
  scale.post("/withdrawals", weighing(ticket, at, wet_kg).put("pile", pile).finish())
}

pub fn transfer(scale: TestClient, ticket: Str, at: Str, wet_kg: Int, from: Str, to: Str) -> Reply {
  scale.post(
    "/transfers",
    weighing(ticket, at, wet_kg).put("from_pile", from).put("to_pile", to).finish(),
  )
}

pub fn write_off(
  client: TestClient,
  ticket: Str,
  at: Str,
  wet_kg: Int,
  pile: Str = "north",
  end: Str = "bottom",
) -> Reply {
  body = weighing(ticket, at, wet_kg).put("pile", pile).put("end", end).put("reason", "rot")
  client.post("/write-offs", body.finish())
}

pub fn post_moisture(lab: TestClient, ticket: Str, percent: Str) -> Reply {
  lab.put("/deliveries/{ticket}/moisture", "\{\"moisture_percent\":{percent}}")
}

pub fn agree(ticket: Str, percent: Str, reason: Str = "lost") -> Reply {
  body = json.object().raw("moisture_percent", percent).put("reason", reason)
  manager().put("/deliveries/{ticket}/agreed-moisture", body.finish())
}

pub fn retract_result(client: TestClient, ticket: Str) -> Reply {
  client.delete("/deliveries/{ticket}/moisture")
}

pub fn retract_figure(client: TestClient, ticket: Str) -> Reply {
  client.delete("/deliveries/{ticket}/agreed-moisture")
}

// `changes` is the members of a JSON object.
pub fn correct(ticket: Str, revision: Int, changes: Str, reason: Str = "typo") -> Reply {
  body =
    json.object().put("revision", revision).put("reason", reason).raw("changes", "\{{changes}}")
  manager().post("/tickets/{ticket}/corrections", body.finish())
}

// The `changes` that move a ticket to this day of December.
pub fn to_day(day: Int) -> Text { "\"at\":\"{december(day)}\"" }

pub fn void(ticket: Str, revision: Int) -> Reply {
  body = json.object().put("revision", revision).put("reason", "mistake").put("void", true)
  manager().post("/tickets/{ticket}/corrections", body.finish())
}

// As in "409 too_little".
pub fn refusal(reply: Reply) -> Text { "{reply.status()} {reply.text_at("error")}" }

// Looks up the key that an item of a ticket's history is by.
pub fn key_behind(client: TestClient, ticket: Str, item: Int = 0) -> Reply {
  by = manager().get("/tickets/{ticket}/history").text_at("items.{item}.by")
  client.get("/keys/{by.trim_prefix("holder:")}")
}
