// Taking back a result or a figure.
import tasks
import server/scenarios
import ../clients {
  agree, as_supplier, december, deliver, manager, post_moisture, retract_figure, retract_result,
  set_up_yard, void, with_key, withdraw,
}
import ../servers { restart_after_power_loss, with_server }
import ../summaries {
  corrections_of, dry_kg_of, history_of, hour_on, moistures_of_alder, tickets_in,
}

with scenarios

test "a result that's taken back leaves its load unsettled, and stays in its history" {
  with_server(() => {
    (scale, lab) = (set_up_yard(), with_key("lab"))
    expect deliver(scale, "A", december(1), 1_000).status() == 201
    expect post_moisture(lab, "A", "40").status() == 204
    expect withdraw(scale, "W", december(3), 500).status() == 201
    for client in [manager(), scale, as_supplier("alder")] {
      expect retract_result(client, "A").status() == 403
    }

    feed = "/feed?from={december(3)}"
    expect hour_on(3) == "300 pine, aged 2.00"
    expect manager().get(feed).json_at("hours.0.blend.provisional") == "false"
    for _ in 0..2 { expect retract_result(lab, "A").status() == 204 }
    expect hour_on(3) == "250 pine, aged 2.00"
    expect manager().get(feed).json_at("hours.0.blend.provisional") == "true"
    expect tickets_in(lab, "/untested") == "A" and dry_kg_of("alder") == "500.0000"
    tonnage = "/suppliers/alder/tonnage"
    expect manager().get(tonnage).json_at("estimated_dry_kg") == "500.0000"
    expect agree("A", "45").status() == 204 and dry_kg_of("alder") == "550.0000"
    expect manager().get(tonnage).json_at("provisional") == "false"
    expect post_moisture(lab, "A", "40").status() == 204
    expect manager().get("/tickets/A").int_at("revision") == 1
    expect corrections_of("alder").is_empty()
    expect history_of("A") == "posted 1, result 40.00, result_retracted, agreed 45.00, result 40.00"
    history = manager().get("/tickets/A/history")
    expect history.text_at("items.2.by") == history.text_at("items.1.by")
    expect history.text_at("items.2.recorded_at").starts_with("2027-03-01T09")
  })
}

test "only a manager takes back a figure, and taking back what a load hasn't got changes nothing" {
  with_server(() => {
    (scale, lab) = (set_up_yard(), with_key("lab"))
    expect deliver(scale, "B", december(1), 1_000).status() == 201
    expect agree("B", "45").status() == 204
    for client in [lab, scale, as_supplier("alder")] {
      expect retract_figure(client, "B").status() == 403
    }

    expect retract_result(lab, "B").status() == 204 and dry_kg_of("alder") == "550.0000"
    expect retract_figure(manager(), "B").status() == 204 and dry_kg_of("alder") == "500.0000"
    expect manager().get("/suppliers/alder/tonnage").json_at("provisional") == "true"
    expect tickets_in(lab, "/untested") == "B"
    expect agree("B", "45").status() == 204 and post_moisture(lab, "B", "40").status() == 204
    expect retract_figure(manager(), "B").status() == 204 and dry_kg_of("alder") == "600.0000"
    expect retract_result(lab, "B").status() == 204
    restart_after_power_loss()
    expect dry_kg_of("alder") == "500.0000"
    expect history_of("B")
      == "posted 1, agreed 45.00, agreed_retracted, agreed 45.00, result 40.00, result_retracted"
    expect manager().get("/tickets/B/history").text_at("items.2.by") == "maja"

    expect void("B", 2).status() == 201 and deliver(scale, "C", december(1), 9).status() == 201
    expect withdraw(scale, "W", december(2), 1).status() == 201
    for ticket in ["B", "Z", "W"] {
      expect retract_result(lab, ticket).status() == 404
      expect retract_figure(manager(), ticket).status() == 404
    }
  })
}

test "when a retraction races a figure and a retest, the load is as its history ends" {
  with_server(() => {
    (scale, lab) = (set_up_yard(), with_key("lab"))
    expect deliver(scale, "A", december(1), 1_000).status() == 201
    expect post_moisture(lab, "A", "40").status() == 204
    replies = simulate(only: [], () => tasks.map_index(3, i => match i {
      0 => retract_result(lab, "A")
      1 => agree("A", "45")
      else => post_moisture(lab, "A", "42")
    }))

    since = history_of("A").trim_prefix("posted 1, result 40.00, ")
    expect (since, replies[1].status(), moistures_of_alder()) is (
      "result_retracted, agreed 45.00, result 42.00",
      204,
      "A 42.00",
    )
      | ("result_retracted, result 42.00", 409, "A 42.00")
      | ("result 42.00, result_retracted, agreed 45.00", 204, "A 45.00 agreed")
      | ("result 42.00, result_retracted", 409, "A null provisional")
  })
}

test "whatever fails, a retraction that's sent again is recorded once" {
  with_server(() => {
    (scale, lab) = (set_up_yard(), with_key("lab"))
    expect deliver(scale, "A", december(1), 1_000).status() == 201
    expect post_moisture(lab, "A", "40").status() == 204
    replies = simulate(() => tasks.map_index(2, _ => retract_result(lab, "A")))
    restart_after_power_loss()
    if replies.any(reply => reply.end is :status(204)) { expect dry_kg_of("alder") == "500.0000" }
    expect retract_result(lab, "A").status() == 204
    expect history_of("A") == "posted 1, result 40.00, result_retracted"
  })
}
