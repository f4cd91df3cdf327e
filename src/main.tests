// These tests run the real server on a simulated network, disk and clock.
import server/scenarios { TestClient, anonymous, as_user }

with scenarios

fn with_server(scene: fn()) {
  scenarios.run(main, settings: ["MANAGER_TOKENS=maja:a-token-for-the-tests"], scene)
}

fn bearer(name: Str, token: Str) -> TestClient {
  as_user(name).with_header("authorization", "Bearer {token}")
}

fn manager() -> TestClient { bearer("maja", "a-token-for-the-tests") }

test "only a manager sets up a pile" {
  with_server(() => {
    equipment = `{"draws_from":"top"}`
    expect manager().put("/piles/north", equipment).body == `{"pile":"north","draws_from":"top"}`
    expect manager().put("/piles/north", `{"draws_from":"side"}`).status() == 400
    expect anonymous().put("/piles/north", equipment).status() == 401
    expect bearer("eve", "a-guess").put("/piles/north", equipment).status() == 401
  })
}

fn add_supplier(name: Str) {
  expect manager().put("/suppliers/{name}", "\{\"company\":\"{name} Ltd\"}").status() == 200
}

test "suppliers are listed a page at a time" {
  with_server(() => {
    for name in ["birchwood", "alder"] { add_supplier(name) }
    first = manager().get("/suppliers?limit=1")
    expect first.json_at("items") == `[{"supplier":"alder","company":"alder Ltd"}]`
    last = manager().get("/suppliers?limit=1&cursor={first.text_at("next")}")
    expect last.body == `{"items":[{"supplier":"birchwood","company":"birchwood Ltd"}],"next":null}`
  })
}

test "a key signs in until it's revoked, and never as a manager" {
  with_server(() => {
    issued = manager().post("/keys", `{"label":"Gate","role":"scale"}`)
    (id, token) = (issued.text_at("id"), issued.text_at("token"))
    listed = manager().get("/keys")
    expect listed.text_at("items.0.issued_by") == "maja" and not listed.contains(token)
    expect bearer("gate", token).get("/keys").status() == 403
    expect manager().delete("/keys/{id}").status() == 204
    expect bearer("gate", token).get("/keys").status() == 401
    expect manager().delete("/keys/{id}").status() == 404
  })
}

test "a supplier's key names a known supplier" {
  with_server(() => {
    alder = `{"label":"Alder","role":"supplier","supplier":"alder"}`
    expect manager().post("/keys", alder).text_at("error") == "unknown_supplier"
    add_supplier("alder")
    expect manager().post("/keys", alder).text_at("supplier") == "alder"
    expect manager().post("/keys", `{"label":"Alder","role":"supplier"}`).status() == 400
    expect manager().post("/keys", `{"label":"Lab","role":"lab","supplier":"alder"}`).status()
      == 400
  })
}
