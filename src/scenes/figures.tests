// The moisture figures that managers agree with suppliers.
import tasks
import server/scenarios
import ../clients {
  add_supplier, agree, as_supplier, correct, december, deliver, manager, post_moisture, refusal,
  set_up_yard, transfer, void, with_key, withdraw, write_off,
}
import ../servers { restart_after_power_loss, with_server }
import ../summaries {
  corrections_of, dry_kg_of, history_of, hour_on, moistures_of_alder, tickets_in,
}

with scenarios

test "an agreed figure makes a supplier's account final, and isn't among their corrections" {
  with_server(() => {
    (scale, lab, alder) = (set_up_yard(), with_key("lab"), as_supplier("alder"))
    expect deliver(scale, "A", december(1), 30_000).status() == 201
    expect deliver(scale, "B", december(2), 20_000).status() == 201
    expect post_moisture(lab, "B", "40").status() == 204
    expect alder.get("/suppliers/alder/tonnage").body
      == `{"supplier":"alder","company":"alder Ltd","provisional":true,"loads":2,"wet_kg":50000,`
        + `"dry_kg":27000.0000,"estimated_dry_kg":15000.0000,"dry_tonnes":27.000}`

    expect moistures_of_alder() == "A null provisional, B 40.00"
    expect agree("A", "44.5", "sample lost").status() == 204
    expect alder.get("/suppliers/alder/tonnage").body
      == `{"supplier":"alder","company":"alder Ltd","provisional":false,"loads":2,"wet_kg":50000,`
        + `"dry_kg":28650.0000,"estimated_dry_kg":0.0000,"dry_tonnes":28.650}`

    expect tickets_in(lab, "/untested") == "" and corrections_of("alder").is_empty()
    expect moistures_of_alder() == "A 44.50 agreed, B 40.00"
    expect alder.get("/suppliers/alder/deliveries").json_at("items.0")
      == `{"ticket":"A","at":"2026-12-01T08:00:00.000Z","species":"pine","wet_kg":30000,`
        + `"moisture_percent":44.50,"dry_kg":16650.0000,"provisional":false,"agreed":true}`
  })
}

test "an agreed figure reaches a load's chips wherever they went, and outlasts a restart" {
  with_server(() => {
    scale = set_up_yard()
    expect deliver(scale, "A", december(1), 1_000).status() == 201
    expect transfer(scale, "T", december(2), 400, "north", "south").status() == 201
    expect withdraw(scale, "W", december(3), 300, "south").status() == 201
    expect write_off(manager(), "X", december(4), 100, end: "top").status() == 201
    expect agree("A", "42").status() == 204
    restart_after_power_loss()
    balance = `{"provisional":true,"delivered_dry_kg":580.0000,"remaining_dry_kg":348.0000,`
      + `"consumed_dry_kg":174.0000,"written_off_dry_kg":58.0000}`

    expect manager().get("/balance").body == balance
    expect manager().get("/deliveries/A").json_at("balance") == balance
    expect hour_on(3) == "174 pine, aged 2.00"
    expect with_key("lab").get("/untested").int_at("items.size") == 0
  })
}

test "an agreed figure isn't a result, so the blends that have its load stay provisional" {
  with_server(() => {
    scale = set_up_yard()
    expect deliver(scale, "A", december(1), 1_000).status() == 201
    expect withdraw(scale, "W", december(11), 500).status() == 201
    expect agree("A", "45").status() == 204
    for (path, chips) in [
      ("/piles/north", "blend"),
      ("/feed?from={december(11)}", "hours.0.blend"),
    ] {
      report = manager().get(path)
      expect report.json_at("{chips}.provisional") == "true"
      expect report.json_at("{chips}.dry_kg") == "275.0000"
      expect report.json_at("{chips}.estimated_dry_kg") == "275.0000"
    }

    layers = manager().get("/piles/north/layers")
    expect layers.json_at("items.0.dry_kg") == "275.0000"
    expect layers.json_at("items.0.provisional") == "true"
    expect manager().get("/deliveries/A").json_at("moisture_percent") == "null"
  })
}

test "a load's history has each figure that differs from the one before it" {
  with_server(() => {
    expect deliver(set_up_yard(), "A", december(1), 1_000).status() == 201
    for (percent, reason) in [("45", "lost"), ("45.00", "spilled"), ("47", "talked again")] {
      expect agree("A", percent, reason).status() == 204
    }

    expect dry_kg_of("alder") == "530.0000" and manager().get("/tickets/A").int_at("revision") == 1
    expect history_of("A") == "posted 1, agreed 45.00, agreed 47.00"
    history = manager().get("/tickets/A/history")
    for (index, reason) in [(1, "lost"), (2, "talked again")] {
      expect history.text_at("items.{index}.reason") == reason
      expect history.text_at("items.{index}.by") == "maja"
      expect history.text_at("items.{index}.recorded_at").starts_with("2027-03-01T09")
    }

    expect agree("A", "45").status() == 204 and dry_kg_of("alder") == "550.0000"
    expect history_of("A") == "posted 1, agreed 45.00, agreed 47.00, agreed 45.00"
  })
}

test "a sample that turns up counts over the agreed figure, even if its result is equal" {
  with_server(() => {
    (scale, lab) = (set_up_yard(), with_key("lab"))
    expect deliver(scale, "A", december(1), 1_000).status() == 201
    expect withdraw(scale, "W", december(11), 500).status() == 201
    expect agree("A", "45").status() == 204
    expect post_moisture(lab, "A", "45").status() == 204 and moistures_of_alder() == "A 45.00"
    expect refusal(agree("A", "45")) == "409 already_tested"
    expect post_moisture(lab, "A", "40").status() == 204
    for percent in ["45", "40"] { expect refusal(agree("A", percent)) == "409 already_tested" }
    expect dry_kg_of("alder") == "600.0000" and hour_on(11) == "300 pine, aged 10.00"
    expect history_of("A") == "posted 1, agreed 45.00, result 45.00, result 40.00"
  })
}

test "a load keeps its figure through a correction, and its history keeps it through a void" {
  with_server(() => {
    (scale, lab) = (set_up_yard(), with_key("lab"))
    add_supplier("rowan")
    for ticket in ["A", "B"] {
      expect deliver(scale, ticket, december(1), 1_000).status() == 201
    }

    expect agree("A", "40").status() == 204
    alder = manager().get("/suppliers/alder/tonnage")
    expect alder.json_at("dry_kg") == "1100.0000" and alder.json_at("provisional") == "true"
    expect alder.json_at("estimated_dry_kg") == "500.0000"
    expect tickets_in(lab, "/untested") == "B"
    expect correct("A", 2, `"wet_kg":2000,"supplier":"rowan"`).status() == 201
    rowan = manager().get("/suppliers/rowan/tonnage")
    expect rowan.json_at("dry_kg") == "1200.0000" and rowan.json_at("provisional") == "false"
    expect agree("A", "41").status() == 204 and void("A", 3).status() == 201
    for percent in ["42", "41"] { expect agree("A", percent).status() == 404 }
    expect history_of("A") == "posted 1, agreed 40.00, corrected 2, agreed 41.00, voided 3"
  })
}

test "a figure is refused unless a manager sends it, and it makes sense" {
  with_server(() => {
    (scale, lab) = (set_up_yard(), with_key("lab"))
    expect deliver(scale, "A", december(1), 1_000).status() == 201
    expect withdraw(scale, "W", december(2), 100).status() == 201
    for percent in ["100", "-1", "45.123", "null"] { expect agree("A", percent).status() == 400 }
    for reason in ["", "a".repeat(201)] { expect agree("A", "45", reason).status() == 400 }
    path = "/deliveries/A/agreed-moisture"
    for body in [
      `{"moisture_percent":45}`,
      `{"reason":"lost"}`,
      `{"moisture_percent":45,"reason":"lost","revision":2}`,
      "",
    ] {
      expect manager().put(path, body).status() == 400
    }

    for client in [scale, lab, as_supplier("alder")] {
      expect client.put(path, `{"moisture_percent":45,"reason":"lost"}`).status() == 403
    }

    for ticket in ["W", "Z"] { expect agree(ticket, "45").status() == 404 }
    expect agree("Z", "100").status() == 400
    expect tickets_in(lab, "/untested") == "A" and history_of("A") == "posted 1"
    expect dry_kg_of("alder") == "500.0000"
    expect agree("A", "0").status() == 204 and dry_kg_of("alder") == "1000.0000"
    expect agree("A", "99.99").status() == 204 and dry_kg_of("alder") == "0.1000"
  })
}

test "when two figures race a result, the result counts, and nothing accepted is off the record" {
  with_server(() => {
    (scale, lab) = (set_up_yard(), with_key("lab"))
    expect deliver(scale, "A", december(1), 1_000).status() == 201
    replies = simulate(only: [], () => tasks.map_index(3, i => {
      if i == 1 { post_moisture(lab, "A", "40") } else { agree("A", "{45 + i}") }
    }))

    history = history_of("A")
    expect replies[1].status() == 204 and history.ends_with("result 40.00")
    expect moistures_of_alder() == "A 40.00" and dry_kg_of("alder") == "600.0000"
    for i in [0, 2] {
      expect replies[i].status() == if history.contains("agreed {45 + i}") { 204 } else { 409 }
    }
  })
}

test "whatever fails, a figure that's sent again, or races a correction, is recorded once" {
  with_server(() => {
    expect deliver(set_up_yard(), "A", december(1), 1_000).status() == 201
    replies = simulate(() => tasks.map_index(3, i => {
      if i == 1 { correct("A", 2, `"wet_kg":2000`) } else { agree("A", "45") }
    }))

    restart_after_power_loss()
    if replies.any(reply => reply.end is :status(204)) {
      expect moistures_of_alder() == "A 45.00 agreed"
    }

    expect agree("A", "45").status() == 204
      and correct("A", 2, `"wet_kg":2000`).status() is 200 | 201
    expect dry_kg_of("alder") == "1100.0000"
    expect history_of("A") is "posted 1, agreed 45.00, corrected 2"
      | "posted 1, corrected 2, agreed 45.00"
  })
}

test "a reason has at most 200 bytes, however few letters that is" {
  with_server(() => {
    expect deliver(set_up_yard(), "A", december(1), 1_000).status() == 201
    expect agree("A", "45", "é".repeat(101)).status() == 400
    expect agree("A", "45", "é".repeat(100)).status() == 204
    expect manager().get("/tickets/A/history").text_at("items.1.reason") == "é".repeat(100)
  })
}
