// These tests run the real server on a simulated network, disk and clock.
import server/scenarios { TestClient, anonymous, as_user }

with scenarios

fn with_server(scene: fn()) {
  scenarios.run(main, settings: ["MANAGER_TOKENS=maja:a-token-for-the-tests"], scene)
}

fn bearer(name: Str, token: Str) -> TestClient {
  as_user(name).with_header("authorization", "Bearer {token}")
}

fn manager() -> TestClient { bearer("maja", "a-token-for-the-tests") }

test "only a manager sets up a pile" {
  with_server(() => {
    equipment = `{"draws_from":"top"}`
    expect manager().put("/piles/north", equipment).body == `{"pile":"north","draws_from":"top"}`
    expect manager().put("/piles/north", `{"draws_from":"side"}`).status() == 400
    expect anonymous().put("/piles/north", equipment).status() == 401
    expect bearer("eve", "a-guess").put("/piles/north", equipment).status() == 401
  })
}

fn add_supplier(name: Str) {
  expect manager().put("/suppliers/{name}", "\{\"company\":\"{name} Ltd\"}").status() == 200
}

test "suppliers are listed a page at a time" {
  with_server(() => {
    for name in ["birchwood", "alder"] { add_supplier(name) }
    first = manager().get("/suppliers?limit=1")
    expect first.json_at("items") == `[{"supplier":"alder","company":"alder Ltd"}]`
    last = manager().get("/suppliers?limit=1&cursor={first.text_at("next")}")
    expect last.body == `{"items":[{"supplier":"birchwood","company":"birchwood Ltd"}],"next":null}`
  })
}
