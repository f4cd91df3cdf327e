// The laboratory's moisture results.
import server/scenarios
import ../clients { december, deliver, february, manager, post_moisture, set_up_yard, with_key }
import ../servers { with_server }
import ../summaries { dry_kg_of, history_of }

with scenarios

test "the lab's result replaces the estimate, and a retest replaces the result" {
  with_server(() => {
    (scale, lab) = (set_up_yard(), with_key("lab"))
    expect deliver(scale, "D1", february(1), 1_000).status() == 201
    expect lab.get("/untested").text_at("items.0.ticket") == "D1"
    for (percent, dry_kg) in [("47.25", "527.5000"), ("40", "600.0000")] {
      expect post_moisture(lab, "D1", percent).status() == 204
      layers = manager().get("/piles/north/layers")
      expect layers.json_at("items.0.dry_kg") == dry_kg
      expect layers.json_at("items.0.provisional") == "false"
    }

    expect lab.get("/untested").int_at("items.size") == 0
  })
}

test "a load's history has each result that differs from the one before it" {
  with_server(() => {
    (scale, lab) = (set_up_yard(), with_key("lab"))
    expect deliver(scale, "A", december(1), 1_000).status() == 201
    for percent in ["40", "40.00", "42", "40"] {
      expect post_moisture(lab, "A", percent).status() == 204
    }

    expect history_of("A") == "posted 1, result 40.00, result 42.00, result 40.00"
    history = manager().get("/tickets/A/history")
    expect history.json_at("items.0.details")
      == `{"ticket":"A","at":"2026-12-01T08:00:00.000Z","wet_kg":1000,"kind":"delivery",`
        + `"pile":"north","supplier":"alder","species":"pine"}`

    expect history.text_at("items.0.by") == manager().get("/tickets/A").text_at("posted_by")
    expect history.text_at("items.1.by").starts_with("holder:")
    expect history.text_at("items.1.by") != history.text_at("items.0.by")
    expect history.text_at("items.1.recorded_at").starts_with("2027-03-01T09")
    for cursor in ["-1", "5", "x"] {
      expect manager().get("/tickets/A/history?cursor={cursor}").body == history.body
    }

    expect manager().get("/tickets/Z/history").status() == 404
  })
}

test "a result is refused unless the lab posts it, and it makes sense" {
  with_server(() => {
    (scale, lab) = (set_up_yard(), with_key("lab"))
    expect deliver(scale, "D1", february(1), 1_000).status() == 201
    expect post_moisture(scale, "D1", "45").status() == 403
    expect post_moisture(lab, "D2", "45").status() == 404
    for percent in ["-1", "100", "45.125", "null"] {
      expect post_moisture(lab, "D1", percent).status() == 400
    }
  })
}

test "a delayed retry of a result undoes a retest, unless it has an idempotency key" {
  with_server(() => {
    (scale, lab) = (set_up_yard(), with_key("lab"))
    for ticket in ["A", "B"] {
      expect deliver(scale, ticket, december(1), 1_000).status() == 201
    }

    for (key, percent) in [("sample-a-1", "40"), ("sample-a-2", "45"), ("sample-a-1", "40")] {
      expect post_moisture(lab.with_header("idempotency-key", key), "A", percent).status() == 204
      expect post_moisture(lab, "B", percent).status() == 204
    }

    expect history_of("A") == "posted 1, result 40.00, result 45.00"
    expect history_of("B") == "posted 1, result 40.00, result 45.00, result 40.00"
    expect dry_kg_of("alder") == "1150.0000"
  })
}
