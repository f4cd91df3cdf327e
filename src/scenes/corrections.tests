// Correcting and voiding tickets.
import tasks
import server/scenarios { Reply, TestClient }
import ../clients {
  as_supplier, correct, december, deliver, manager, post_moisture, refusal, set_up_yard, to_day,
  transfer, void, with_key, withdraw, write_off,
}
import ../servers { restart_after_power_loss, with_server }
import ../summaries { corrections_of, history_of, hour_on, layers_of }

with scenarios

test "a corrected load keeps its result, and its history has every revision and result in order" {
  with_server(() => {
    (scale, lab) = (set_up_yard(), with_key("lab"))
    expect deliver(scale, "A", december(1), 1_000).status() == 201
    for _ in 0..2 { expect post_moisture(lab, "A", "40").status() == 204 }
    reply = correct("A", 2, `"species":"spruce"`)
    expect reply.status() == 201 and reply.body == `{"ticket":"A","revision":2}`
    north = manager().get("/piles/north")
    expect north.json_at("blend.species")
      == `[{"species":"spruce","dry_kg":600.0000,"percent":100.00}]`

    expect north.json_at("blend.provisional") == "false"
    expect post_moisture(lab, "A", "42").status() == 204
    restart_after_power_loss()
    expect history_of("A") == "posted 1, result 40.00, corrected 2, result 42.00"
    history = manager().get("/tickets/A/history")
    expect history.text_at("items.0.details.species") == "pine"
    expect history.text_at("items.2.details.species") == "spruce"
    expect history.text_at("items.2.by") == "maja" and history.text_at("items.2.reason") == "typo"
    ticket = manager().get("/tickets/A")
    expect ticket.text_at("species") == "spruce" and ticket.int_at("revision") == 2
    expect ticket.json_at("void") == "false"
    expect ticket.text_at("posted_by") == history.text_at("items.0.by")
    expect manager().get("/piles/north").json_at("blend.dry_kg") == "580.0000"
  })
}

test "any revision can be sent again, by a manager or the scale, and changes nothing" {
  with_server(() => {
    scale = set_up_yard()
    expect deliver(scale, "A", december(1), 1_000).status() == 201
    expect correct("A", 2, `"species":"spruce"`).status() == 201
    expect correct("A", 3, `"species":"birch"`).status() == 201
    again = correct("A", 2, `"species":"spruce"`)
    expect again.status() == 200 and again.int_at("revision") == 2
    expect refusal(correct("A", 2, `"species":"spruce"`, "another reason")) == "409 wrong_revision"
    for revision in [-1, 0, 1, 2, 3, 5, Int.max_value()] {
      expect refusal(correct("A", revision, `"species":"fir"`)) == "409 wrong_revision"
    }

    for species in ["pine", "spruce", "birch"] {
      expect deliver(scale, "A", december(1), 1_000, species: species).status() == 200
    }

    expect refusal(deliver(scale, "A", december(1), 1_000, species: "fir")) == "409 ticket_reused"
    expect history_of("A") == "posted 1, corrected 2, corrected 3"
    expect manager().get("/piles/north").text_at("blend.species.0.species") == "birch"
  })
}

test "a mistyped weight is put right, and nothing is written off" {
  with_server(() => {
    scale = set_up_yard()
    expect deliver(scale, "A", december(1), 320_000).status() == 201
    expect post_moisture(with_key("lab"), "A", "45").status() == 204
    expect withdraw(scale, "W", december(11), 12_000).status() == 201
    expect correct("A", 2, `"wet_kg":32000`).status() == 201
    expect manager().get("/suppliers/alder/tonnage").json_at("dry_tonnes") == "17.600"
    balance = `{"provisional":false,"delivered_dry_kg":17600.0000,"remaining_dry_kg":11000.0000,`
      + `"consumed_dry_kg":6600.0000,"written_off_dry_kg":0.0000}`

    expect manager().get("/balance").body == balance
    expect correct("A", 2, `"wet_kg":32000`).status() == 200
    for revision in [2, 4] {
      expect refusal(correct("A", revision, `"wet_kg":31000`)) == "409 wrong_revision"
    }

    for wet_kg in [320_000, 32_000] {
      expect deliver(scale, "A", december(1), wet_kg).status() == 200
    }

    expect refusal(deliver(scale, "A", december(1), 33_000)) == "409 ticket_reused"
    expect manager().get("/balance").body == balance
  })
}

test "a void load is in no report, and one that a draw needs can't be voided" {
  with_server(() => {
    (scale, lab) = (set_up_yard(), with_key("lab"))
    expect deliver(scale, "A", december(1), 1_000).status() == 201
    expect post_moisture(lab, "A", "40").status() == 204
    expect deliver(scale, "B", december(10), 1_000, species: "birch").status() == 201
    expect withdraw(scale, "W", december(11), 600).status() == 201
    expect void("B", 2).status() == 201 and void("B", 2).status() == 200
    expect hour_on(11) == "360 pine, aged 10.00"
    expect manager().get("/feed?from={december(11)}").json_at("hours.0.blend.provisional")
      == "false"
    expect lab.get("/untested").int_at("items.size") == 0
    expect manager().get("/suppliers/alder/tonnage").int_at("loads") == 1
    expect deliver(scale, "B", december(10), 1_000, species: "birch").status() == 200
    expect layers_of("north") == "A:400"
    expect post_moisture(lab, "B", "40").status() == 404
    expect manager().get("/deliveries/B").status() == 404
    for reply in [correct("B", 3, `"wet_kg":1`), correct("B", 2, `"wet_kg":1`), void("B", 3)] {
      expect refusal(reply) == "409 voided"
    }

    ticket = manager().get("/tickets/B")
    expect ticket.json_at("void") == "true" and ticket.text_at("species") == "birch"
    expect history_of("B") == "posted 1, voided 2"
    voided = manager().get("/tickets/B/history")
    expect voided.text_at("items.1.reason") == "mistake"
    expect voided.json_at("items.1.details") == voided.json_at("items.0.details")

    for reply in [void("A", 2), correct("A", 2, `"wet_kg":599`), correct("A", 2, to_day(12))] {
      expect refusal(reply) == "409 too_little"
    }

    expect correct("A", 2, `"wet_kg":600`).status() == 201 and layers_of("north") == ""
  })
}

test "a corrected time changes what was drawn, even from a pile that a transfer reaches" {
  with_server(() => {
    scale = set_up_yard()
    expect deliver(scale, "A", december(1), 1_000).status() == 201
    expect deliver(scale, "B", december(3), 300, species: "birch").status() == 201
    expect transfer(scale, "T", december(5), 600, "north", "south").status() == 201
    expect write_off(manager(), "X", december(6), 100, "south").status() == 201
    expect withdraw(scale, "W", december(8), 400, "south").status() == 201
    expect correct("B", 2, to_day(2)).status() == 201
    expect hour_on(8) == "100 birch, 100 pine, aged 6.50"
    expect correct("B", 3, to_day(7)).status() == 201
    expect hour_on(8) == "200 pine, aged 7.00"
    expect layers_of("north") == "A:400 B:300" and layers_of("south") == "A:100"
    expect refusal(void("T", 2)) == "409 too_little"
    expect void("X", 2).status() == 201 and layers_of("south") == "A:200"
    expect manager().get("/balance").json_at("written_off_dry_kg") == "0.0000"
  })
}

test "a corrected ticket keeps its place among those with the same time" {
  with_server(() => {
    scale = set_up_yard()
    expect deliver(scale, "A", december(1), 500).status() == 201
    expect deliver(scale, "C", december(1), 500, species: "spruce").status() == 201
    expect withdraw(scale, "W", december(5), 1).status() == 201
    expect deliver(scale, "B", december(5), 1_000, species: "birch").status() == 201
    expect refusal(correct("W", 2, `"wet_kg":1001`)) == "409 too_little"
    expect correct("W", 2, `"wet_kg":600`).status() == 201
    expect correct("A", 2, `"wet_kg":700`).status() == 201
    expect hour_on(5) == "50 pine, 250 spruce, aged 4.00" and layers_of("north") == "A:600 B:1000"
  })
}

test "a correction is refused unless a manager sends it, and it makes sense" {
  with_server(() => {
    scale = set_up_yard()
    expect deliver(scale, "A", december(1), 1_000).status() == 201
    expect transfer(scale, "T", december(2), 100, "north", "south").status() == 201
    for (ticket, changes, code) in [
      ("A", `"pile":"west"`, "unknown_pile"),
      ("A", `"supplier":"nobody"`, "unknown_supplier"),
      ("A", `"at":"2019-12-31T23:59:59Z"`, "too_long_ago"),
      ("A", `"at":"2027-03-01T09:06:00Z"`, "in_the_future"),
      ("T", `"to_pile":"north"`, "same_pile"),
    ] {
      expect refusal(correct(ticket, 2, changes)) == "422 {code}"
    }

    for changes in [
      "",
      `"from_pile":"south"`,
      `"to_pile":"south"`,
      `"end":"top"`,
      `"reason":"rot"`,
      `"ticket":"B"`,
      `"kind":"delivery"`,
      `"moisture_percent":40`,
      `"wet_kg":0`,
      `"wet_kg":900,"pile":null`,
      `"species":"Pine"`,
    ] {
      expect correct("A", 2, changes).status() == 400
    }

    for changes in [`"pile":"south"`, `"supplier":"alder"`, `"species":"pine"`] {
      expect correct("T", 2, changes).status() == 400
    }

    path = "/tickets/A/corrections"
    for body in [
      `{"revision":2,"reason":"typo","void":true,"changes":{"wet_kg":900}}`,
      `{"revision":2,"reason":"typo","void":false,"changes":{"wet_kg":900}}`,
      `{"revision":2,"reason":"typo","void":true,"changes":null}`,
      `{"revision":2,"reason":"typo","void":false}`,
      `{"revision":2,"reason":"typo"}`,
      `{"revision":2,"reason":"","changes":{"wet_kg":900}}`,
      `{"revision":2,"changes":{"wet_kg":900}}`,
      `{"reason":"typo","changes":{"wet_kg":900}}`,
    ] {
      expect manager().post(path, body).status() == 400
    }

    expect correct("Z", 2, `"wet_kg":900`).status() == 404
    for client in [scale, with_key("lab"), as_supplier("alder")] {
      expect client.post(path, `{"revision":2,"reason":"typo","changes":{"wet_kg":900}}`).status()
        == 403
    }

    expect history_of("A") == "posted 1" and history_of("T") == "posted 1"
  })
}

test "when three managers send the same revision at once, one of them makes it" {
  with_server(() => {
    expect deliver(set_up_yard(), "A", december(1), 1_000).status() == 201
    statuses = simulate(only: [], () => {
      tasks.map_index(3, i => correct("A", 2, "\"wet_kg\":{100 + i}").status())
    })

    expect statuses.sorted() == [201, 409, 409]
    expect layers_of("north") == "A:{100 + (statuses.find(201) else panic("one was accepted"))}"
    expect history_of("A") == "posted 1, corrected 2" and corrections_of("alder").size == 1
  })
}

fn send_amendment(scale: TestClient, number: Int) -> Reply {
  match number {
    0 => correct("A", 2, `"wet_kg":900`)
    1 => void("B", 2)
    else => deliver(scale, "C", december(3), 100, species: "spruce")
  }
}

test "whatever fails, a correction that races a late ticket is kept, and counts once" {
  with_server(() => {
    scale = set_up_yard()
    expect deliver(scale, "A", december(1), 1_000).status() == 201
    expect deliver(scale, "B", december(2), 1_000, species: "birch").status() == 201
    expect withdraw(scale, "W", december(11), 600).status() == 201
    replies = simulate(() => tasks.map_index(3, number => send_amendment(scale, number)))
    for number, reply in replies {
      retry = send_amendment(scale, number).status()
      expect retry == 200 or (retry == 201 and reply.end is not :status(201))
    }

    restart_after_power_loss()
    expect hour_on(11) == "250 pine, 50 spruce, aged 9.67" and layers_of("north") == "A:400"
    expect history_of("A") == "posted 1, corrected 2" and history_of("B") == "posted 1, voided 2"
    expect corrections_of("alder").size == 2
  })
}

test "a delivery and a draw with the same wrong pile block each other, until the draw is voided" {
  with_server(() => {
    scale = set_up_yard()
    expect deliver(scale, "A", december(1), 1_000).status() == 201
    expect withdraw(scale, "W", december(3), 600).status() == 201
    for ticket in ["A", "W"] {
      expect refusal(correct(ticket, 2, `"pile":"south"`)) == "409 too_little"
    }

    expect void("W", 2).status() == 201
    expect correct("A", 2, `"pile":"south"`).status() == 201
    expect withdraw(scale, "W2", december(3), 600, "south").status() == 201
    expect hour_on(3) == "300 pine, aged 2.00"
    expect layers_of("north") == "" and layers_of("south") == "A:400"
    expect corrections_of("alder").is_empty()
  })
}

test "a correction that has several faults is refused for the first of them" {
  with_server(() => {
    scale = set_up_yard()
    for ticket in ["A", "V"] {
      expect deliver(scale, ticket, december(1), 1_000).status() == 201
    }

    expect withdraw(scale, "W", december(3), 600).status() == 201
    expect void("V", 2).status() == 201
    for (ticket, revision, changes, wanted) in [
      ("Z", 9, `"wet_kg":0`, "400 bad_request"),
      ("Z", 9, `"to_pile":"south"`, "404 not_found"),
      ("V", 9, `"to_pile":"south"`, "400 bad_request"),
      ("V", 9, `"pile":"west"`, "409 voided"),
      ("A", 9, `"pile":"west"`, "409 wrong_revision"),
      ("A", 2, `"pile":"west","wet_kg":1`, "422 unknown_pile"),
      ("A", 2, `"wet_kg":1`, "409 too_little"),
    ] {
      expect refusal(correct(ticket, revision, changes)) == wanted
    }
  })
}
