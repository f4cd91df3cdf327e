// Who may call each route, and what no reply may tell an outsider.
import server/access_test { Customer }
import server/request_search
import server/scenarios { TestClient, anonymous }
import server/two_worlds
import ../clients {
  add_supplier, agree, as_supplier, bearer, correct, deliver, february, issue_supplier_key, manager,
  post_moisture, set_up_yard, transfer, void, with_key, withdraw, write_off,
}
import ../servers { with_server }

with scenarios

// A supplier, with a load that has passed through every route.
fn set_up_supplier(name: Str) -> Customer {
  (scale, lab) = (set_up_yard(), with_key("lab"))
  add_supplier(name)
  expect deliver(scale, "{name}-1", february(1), 9, supplier: name).status() == 201
  expect deliver(scale, "{name}-2", february(1), 9, supplier: name).status() == 201
  expect transfer(scale, "{name}-3", february(2), 2, "north", "south").status() == 201
  expect withdraw(scale, "{name}-4", february(3), 2).status() == 201
  expect write_off(manager(), "{name}-5", february(4), 2).status() == 201
  expect post_moisture(lab, "{name}-1", "45").status() == 204
  expect agree("{name}-2", "45").status() == 204
  at = "\"at\":\"{february(1)}\""
  for (number, changes) in [
    (1, "{at},\"wet_kg\":10,\"pile\":\"north\",\"supplier\":\"{name}\",\"species\":\"fir\""),
    (3, `"from_pile":"north","to_pile":"south","end":"bottom"`),
    (5, `"end":"top","reason":"mould"`),
  ] {
    expect correct("{name}-{number}", 2, changes).status() == 201
  }

  expect deliver(scale, "{name}-6", february(5), 9, supplier: name).status() == 201
  expect void("{name}-6", 2).status() == 201
  expect withdraw(scale, "{name}-7", february(6), 999).status() == 409
  spare_key = issue_supplier_key(name)
  spare = bearer("{name}-spare", spare_key.text_at("token"))
  Customer {
    people: [as_supplier(name)],
    staff: [manager(), scale, lab],
    staff_only: [
      "/* except /suppliers/:supplier/tonnage /suppliers/:supplier/deliveries "
        + "/suppliers/:supplier/corrections /healthz",
    ],
    refused: [
      (scale, "/* except /deliveries /transfers /withdrawals /healthz"),
      (lab, "/* except /untested /deliveries/:ticket/moisture /healthz"),
    ],
    leavers: [(spare, manager().new_request("DELETE", "/keys/{spare_key.text_at("id")}", ""))],
  }
}

// These three find each route by themselves, including any that's added later.
test "each route keeps suppliers apart, and each key to its job" {
  set_time_limit(5m)
  access_test.run(with_server, set_up_supplier)
}

test "no sequence of requests breaks a rule" (seed: request_search.Seed) {
  request_search.run(with_server, seed, set_up_supplier)
}

// `two_worlds` can't make up a correction, so the outsiders have to send one.
fn try_to_void(outsiders: [TestClient], ticket: Str) {
  body = `{"revision":2,"reason":"mistake","void":true}`
  for client in outsiders {
    expect client.post("/tickets/{ticket}/corrections", body).status() is 401 | 403
  }
}

test "no supplier can tell that another has delivered" {
  two_worlds.run(with_server, worlds => {
    scale = set_up_yard()
    add_supplier("birchwood")
    outsiders = [as_supplier("birchwood"), anonymous()]
    _ = worlds.secretly(
      owner: as_supplier("alder"),
      outsiders: outsiders,
      () => deliver(scale, "D1", february(1), 1_000),
    )

    try_to_void(outsiders, "D1")
  })
}

test "no supplier can tell another's moisture" {
  two_worlds.run(with_server, worlds => {
    (scale, lab) = (set_up_yard(), with_key("lab"))
    add_supplier("birchwood")
    expect deliver(scale, "D1", february(1), 1_000).status() == 201
    expect deliver(scale, "D2", february(1), 1_000, supplier: "birchwood").status() == 201
    outsiders = [as_supplier("birchwood"), anonymous()]
    _ = worlds.secretly(
      owner: as_supplier("alder"),
      outsiders: outsiders,
      () => post_moisture(lab, "D1", "45"),
    )

    try_to_void(outsiders, "D1")
  })
}

test "a supplier can't tell another's agreed figure, or the reason for their own" {
  two_worlds.run(with_server, worlds => {
    (scale, alder) = (set_up_yard(), as_supplier("alder"))
    add_supplier("birchwood")
    expect deliver(scale, "D1", february(1), 1_000).status() == 201
    expect deliver(scale, "D2", february(1), 1_000, supplier: "birchwood").status() == 201
    _ = worlds.secretly_either(
      owner: manager(),
      outsiders: [alder],
      () => agree("D1", "45"),
      () => {
        expect agree("D2", "40").status() == 204
        agree("D1", "45", "spilled")
      },
    )

    try_to_void([alder], "D1")
    expect write_off(alder, "X1", february(4), 1_000).status() == 403
  })
}

test "a supplier can't tell that their load's pile, or another's load, was corrected" {
  two_worlds.run(with_server, worlds => {
    (scale, alder) = (set_up_yard(), as_supplier("alder"))
    add_supplier("birchwood")
    expect deliver(scale, "D1", february(1), 1_000).status() == 201
    expect deliver(scale, "D2", february(1), 1_000, supplier: "birchwood").status() == 201
    _ = worlds.secretly(owner: manager(), outsiders: [alder], () => {
      expect correct("D1", 2, `"pile":"south"`).status() == 201
      correct("D2", 2, `"wet_kg":900`)
    })

    // These give alder's list a second page, and so a cursor.
    for (ticket, changes) in [("D1", `"wet_kg":800`), ("D2", `"supplier":"alder","wet_kg":700`)] {
      revision = manager().get("/tickets/{ticket}").int_at("revision") + 1
      expect correct(ticket, revision, changes).status() == 201
    }

    worlds.also_get(["/suppliers/alder/corrections?limit=1"])
    try_to_void([alder], "D1")
    expect write_off(alder, "X1", february(4), 1_000).status() == 403
  })
}

test "a supplier can't tell whether a load that they lost was voided, or is now another's" {
  two_worlds.run(with_server, worlds => {
    (scale, alder) = (set_up_yard(), as_supplier("alder"))
    add_supplier("birchwood")
    expect deliver(scale, "D1", february(1), 1_000).status() == 201
    _ = worlds.secretly_either(
      owner: manager(),
      outsiders: [alder],
      () => void("D1", 2),
      () => correct("D1", 2, `"supplier":"birchwood","wet_kg":900`),
    )

    try_to_void([alder], "D1")
    expect write_off(alder, "X1", february(4), 900).status() == 403
  })
}

test "a supplier can't tell where their load went" {
  two_worlds.run(with_server, worlds => {
    scale = set_up_yard()
    expect deliver(scale, "D1", february(1), 1_000).status() == 201
    alder = as_supplier("alder")
    _ = worlds.secretly(owner: manager(), outsiders: [alder], () => {
      expect transfer(scale, "T1", february(2), 300, "north", "south").status() == 201
      expect write_off(manager(), "X1", february(3), 100).status() == 201
      withdraw(scale, "W1", february(3), 100)
    })

    expect write_off(alder, "X1", february(4), 1_000).status() == 403
    try_to_void([alder], "D1")
  })
}

test "the laboratory can't tell whose load it tests, or what the load weighs" {
  two_worlds.run(with_server, worlds => {
    (scale, lab) = (set_up_yard(), with_key("lab"))
    add_supplier("birchwood")
    _ = worlds.secretly_either(
      owner: manager(),
      outsiders: [lab],
      () => deliver(scale, "D1", february(1), 1_000),
      () => deliver(scale, "D1", february(1), 2_000, supplier: "birchwood"),
    )

    expect write_off(lab, "X1", february(2), 1_500).status() == 403
    try_to_void([lab], "D1")
  })
}
