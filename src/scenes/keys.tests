// Issuing, revoking and looking up keys.
import server/scenarios { start }
import ../clients {
  add_supplier, bearer, correct, december, deliver, key_behind, manager, refusal, set_up_yard,
  with_key,
}
import ../servers { restart_after_power_loss, with_server }

with scenarios

test "a key signs in until it's revoked, and never as a manager" {
  with_server(() => {
    issued = manager().post("/keys", `{"label":"Gate","role":"scale"}`)
    (id, token) = (issued.text_at("id"), issued.text_at("token"))
    listed = manager().get("/keys")
    expect listed.text_at("items.0.issued_by") == "maja" and not listed.contains(token)
    expect bearer("gate", token).get("/keys").status() == 403
    expect manager().delete("/keys/{id}").status() == 204
    expect bearer("gate", token).get("/keys").status() == 401
    expect manager().delete("/keys/{id}").status() == 404
  })
}

test "a supplier's key names a known supplier" {
  with_server(() => {
    alder = `{"label":"Alder","role":"supplier","supplier":"alder"}`
    expect refusal(manager().post("/keys", alder)) == "422 unknown_supplier"
    add_supplier("alder")
    expect manager().post("/keys", alder).text_at("supplier") == "alder"
    expect manager().post("/keys", `{"label":"Alder","role":"supplier"}`).status() == 400
    expect manager().post("/keys", `{"label":"Lab","role":"lab","supplier":"alder"}`).status()
      == 400
  })
}

test "the key in a history can be looked up, even once it's revoked" {
  with_server(() => {
    _ = set_up_yard()
    issued = manager().post("/keys", `{"label":"Gate 1","role":"scale"}`)
    (id, gate) = (issued.text_at("id"), bearer("gate", issued.text_at("token")))
    expect deliver(gate, "A", december(1), 1_000).status() == 201
    details = "\{\"id\":\"{id}\"," + `"label":"Gate 1","role":"scale","issued_by":"maja"`
    expect manager().get("/keys").body.contains(details + "}")
    expect key_behind(manager(), "A").body == details + `,"revoked":false}`
    expect manager().delete("/keys/{id}").status() == 204
    restart_after_power_loss()
    expect key_behind(manager(), "A").body == details + `,"revoked":true}`
    expect not manager().get("/keys").body.contains(id)
    expect manager().delete("/keys/{id}").status() == 404
    expect deliver(gate, "B", december(1), 1_000).status() == 401
    expect key_behind(with_key("lab"), "A").status() == 403
    expect manager().get("/keys/never-issued").status() == 404
  })
}

type KeyRole = scale | lab | supplier
type KeyStep = issue(KeyRole) | revoke(which: u8) | restart
type KeySteps = List<KeyStep> where it.size <= 8

// `details` is the key as it was issued, without its token.
data IssuedKey { id: Text, token: Text, details: Text, is_revoked: Bool = false }

fn issue_key(role: KeyRole, label: Str) -> IssuedKey {
  var fields = "\"label\":\"{label}\",\"role\":\"{role}\""
  if role is :supplier { fields += `,"supplier":"alder"` }
  issued = manager().post("/keys", "\{{fields}}")
  (id, token) = (issued.text_at("id"), issued.text_at("token"))
  IssuedKey { id, token, details: "\"id\":\"{id}\",{fields},\"issued_by\":\"maja\"" }
}

test "every key that was issued stays known, and works just until it's revoked" (steps: KeySteps) {
  with_server(() => {
    add_supplier("alder")
    var keys: List<IssuedKey> = [issue_key(:scale, "Gate")]
    for number, step in steps {
      match step {
        :issue(role) => keys.push(issue_key(role, "Key {number}"))
        :revoke(which) => {
          edit key = keys[Int(which) % keys.size]
          expect manager().delete("/keys/{key.id}").status()
            == if key.is_revoked { 404 } else { 204 }
          key.is_revoked = true
        }
        :restart => restart_after_power_loss()
      }
    }

    listed = manager().get("/keys").body
    for key in keys {
      path = "/keys/{key.id}"
      expect manager().get(path).body == "\{{key.details},\"revoked\":{key.is_revoked}}"
      expect listed.contains("\{{key.details}}") == not key.is_revoked
      expect bearer("holder", key.token).get(path).status()
        == if key.is_revoked { 401 } else { 403 }
    }
  })
}

test "a manager who has left is shut out, but their correction and the keys that they issued stay" {
  with_server(() => {
    scale = set_up_yard()
    expect deliver(scale, "A", december(1), 1_000).status() == 201
    expect correct("A", 2, `"wet_kg":900`).status() == 201
    start(["MANAGER_TOKENS=olof:a-token-for-the-new-manager"])
    olof = bearer("olof", "a-token-for-the-new-manager")
    again = `{"revision":2,"reason":"typo","changes":{"wet_kg":900}}`
    expect manager().post("/tickets/A/corrections", again).status() == 401
    expect olof.post("/tickets/A/corrections", again).status() == 200
    history = olof.get("/tickets/A/history")
    expect history.int_at("items.size") == 2 and history.text_at("items.1.event") == "corrected"
    expect history.text_at("items.1.by") == "maja"
    expect deliver(scale, "B", december(2), 1_000).status() == 201
    expect olof.get("/keys").text_at("items.0.issued_by") == "maja"
  })
}
