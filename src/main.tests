// These tests run the real server on a simulated network, disk and clock.
import tasks
import server/scenarios { Reply, TestClient }
import ./clients {
  add_pile, as_supplier, correct, december, deliver, manager, post_moisture, refusal, set_up_yard,
  to_day, transfer, void, weighing, with_key, withdraw, write_off,
}
import ./servers { restart_after_power_loss, with_server }
import ./summaries {
  corrections_of, end_of, history_of, hour_on, layers_of, refused_list, tickets_in,
}

with scenarios

test "a corrected load keeps its result, and its history has every version and result in order" {
  with_server(() => {
    (scale, lab) = (set_up_yard(), with_key("lab"))
    expect deliver(scale, "A", december(1), 1_000).status() == 201
    for _ in 0..2 { expect post_moisture(lab, "A", "40").status() == 204 }
    reply = correct("A", 2, `"species":"spruce"`)
    expect reply.status() == 201 and reply.body == `{"ticket":"A","revision":2}`
    north = manager().get("/piles/north")
    expect north.json_at("blend.species")
      == `[{"species":"spruce","dry_kg":600.0000,"percent":100.00}]`

    expect north.json_at("blend.provisional") == "false"
    expect post_moisture(lab, "A", "42").status() == 204
    restart_after_power_loss()
    expect history_of("A") == "posted 1, result 40.00, corrected 2, result 42.00"
    history = manager().get("/tickets/A/history")
    expect history.text_at("items.0.details.species") == "pine"
    expect history.text_at("items.2.details.species") == "spruce"
    expect history.text_at("items.2.by") == "maja" and history.text_at("items.2.reason") == "typo"
    ticket = manager().get("/tickets/A")
    expect ticket.text_at("species") == "spruce" and ticket.int_at("revision") == 2
    expect ticket.json_at("void") == "false"
    expect ticket.text_at("posted_by") == history.text_at("items.0.by")
    expect manager().get("/piles/north").json_at("blend.dry_kg") == "580.0000"
  })
}

test "any revision can be sent again, by a manager or the scale, and changes nothing" {
  with_server(() => {
    scale = set_up_yard()
    expect deliver(scale, "A", december(1), 1_000).status() == 201
    expect correct("A", 2, `"species":"spruce"`).status() == 201
    expect correct("A", 3, `"species":"birch"`).status() == 201
    again = correct("A", 2, `"species":"spruce"`)
    expect again.status() == 200 and again.int_at("revision") == 2
    expect refusal(correct("A", 2, `"species":"spruce"`, "another reason")) == "409 wrong_revision"
    for revision in [-1, 0, 1, 2, 3, 5, Int.max_value()] {
      expect refusal(correct("A", revision, `"species":"fir"`)) == "409 wrong_revision"
    }

    for species in ["pine", "spruce", "birch"] {
      expect deliver(scale, "A", december(1), 1_000, species: species).status() == 200
    }

    expect refusal(deliver(scale, "A", december(1), 1_000, species: "fir")) == "409 ticket_reused"
    expect history_of("A") == "posted 1, corrected 2, corrected 3"
    expect manager().get("/piles/north").text_at("blend.species.0.species") == "birch"
  })
}

test "a mistyped weight is put right, and nothing is written off" {
  with_server(() => {
    scale = set_up_yard()
    expect deliver(scale, "A", december(1), 320_000).status() == 201
    expect post_moisture(with_key("lab"), "A", "45").status() == 204
    expect withdraw(scale, "W", december(11), 12_000).status() == 201
    expect correct("A", 2, `"wet_kg":32000`).status() == 201
    expect manager().get("/suppliers/alder/tonnage").json_at("dry_tonnes") == "17.600"
    balance = `{"provisional":false,"delivered_dry_kg":17600.0000,"remaining_dry_kg":11000.0000,`
      + `"consumed_dry_kg":6600.0000,"written_off_dry_kg":0.0000}`

    expect manager().get("/balance").body == balance
    expect correct("A", 2, `"wet_kg":32000`).status() == 200
    for revision in [2, 4] {
      expect refusal(correct("A", revision, `"wet_kg":31000`)) == "409 wrong_revision"
    }

    for wet_kg in [320_000, 32_000] {
      expect deliver(scale, "A", december(1), wet_kg).status() == 200
    }

    expect refusal(deliver(scale, "A", december(1), 33_000)) == "409 ticket_reused"
    expect manager().get("/balance").body == balance
  })
}

test "a void load is in no report, and one that a draw needs can't be voided" {
  with_server(() => {
    (scale, lab) = (set_up_yard(), with_key("lab"))
    expect deliver(scale, "A", december(1), 1_000).status() == 201
    expect post_moisture(lab, "A", "40").status() == 204
    expect deliver(scale, "B", december(10), 1_000, species: "birch").status() == 201
    expect withdraw(scale, "W", december(11), 600).status() == 201
    expect void("B", 2).status() == 201 and void("B", 2).status() == 200
    expect hour_on(11) == "360 pine, aged 10.00"
    expect manager().get("/feed?from={december(11)}").json_at("hours.0.blend.provisional")
      == "false"
    expect lab.get("/untested").int_at("items.size") == 0
    expect manager().get("/suppliers/alder/tonnage").int_at("loads") == 1
    expect deliver(scale, "B", december(10), 1_000, species: "birch").status() == 200
    expect layers_of("north") == "A:400"
    expect post_moisture(lab, "B", "40").status() == 404
    expect manager().get("/deliveries/B").status() == 404
    for reply in [correct("B", 3, `"wet_kg":1`), correct("B", 2, `"wet_kg":1`), void("B", 3)] {
      expect refusal(reply) == "409 voided"
    }

    ticket = manager().get("/tickets/B")
    expect ticket.json_at("void") == "true" and ticket.text_at("species") == "birch"
    expect history_of("B") == "posted 1, voided 2"
    voided = manager().get("/tickets/B/history")
    expect voided.text_at("items.1.reason") == "mistake"
    expect voided.json_at("items.1.details") == voided.json_at("items.0.details")

    for reply in [void("A", 2), correct("A", 2, `"wet_kg":599`), correct("A", 2, to_day(12))] {
      expect refusal(reply) == "409 too_little"
    }

    expect correct("A", 2, `"wet_kg":600`).status() == 201 and layers_of("north") == ""
  })
}

test "a corrected time changes what was drawn, even from a pile that a transfer reaches" {
  with_server(() => {
    scale = set_up_yard()
    expect deliver(scale, "A", december(1), 1_000).status() == 201
    expect deliver(scale, "B", december(3), 300, species: "birch").status() == 201
    expect transfer(scale, "T", december(5), 600, "north", "south").status() == 201
    expect write_off(manager(), "X", december(6), 100, "south").status() == 201
    expect withdraw(scale, "W", december(8), 400, "south").status() == 201
    expect correct("B", 2, to_day(2)).status() == 201
    expect hour_on(8) == "100 birch, 100 pine, aged 6.50"
    expect correct("B", 3, to_day(7)).status() == 201
    expect hour_on(8) == "200 pine, aged 7.00"
    expect layers_of("north") == "A:400 B:300" and layers_of("south") == "A:100"
    expect refusal(void("T", 2)) == "409 too_little"
    expect void("X", 2).status() == 201 and layers_of("south") == "A:200"
    expect manager().get("/balance").json_at("written_off_dry_kg") == "0.0000"
  })
}

test "a corrected ticket keeps its place among those with the same time" {
  with_server(() => {
    scale = set_up_yard()
    expect deliver(scale, "A", december(1), 500).status() == 201
    expect deliver(scale, "C", december(1), 500, species: "spruce").status() == 201
    expect withdraw(scale, "W", december(5), 1).status() == 201
    expect deliver(scale, "B", december(5), 1_000, species: "birch").status() == 201
    expect refusal(correct("W", 2, `"wet_kg":1001`)) == "409 too_little"
    expect correct("W", 2, `"wet_kg":600`).status() == 201
    expect correct("A", 2, `"wet_kg":700`).status() == 201
    expect hour_on(5) == "50 pine, 250 spruce, aged 4.00" and layers_of("north") == "A:600 B:1000"
  })
}

test "a corrected draw keeps its end, unless it's given another pile" {
  with_server(() => {
    scale = set_up_yard()
    expect deliver(scale, "N1", december(1), 1_000).status() == 201
    expect deliver(scale, "N2", december(2), 1_000, species: "birch").status() == 201
    expect deliver(scale, "S1", december(1), 1_000, "south", "spruce").status() == 201
    expect deliver(scale, "S2", december(2), 1_000, "south", "aspen").status() == 201
    expect withdraw(scale, "W", december(5), 400).status() == 201
    add_pile("north", "bottom")
    expect correct("W", 2, `"wet_kg":500`).status() == 201 and hour_on(5) == "250 birch, aged 3.00"
    expect correct("W", 3, `"pile":"south"`).status() == 201
    expect hour_on(5) == "250 spruce, aged 4.00"
    expect layers_of("north") == "N1:1000 N2:1000" and layers_of("south") == "S1:500 S2:1000"
    expect correct("W", 4, `"pile":"north"`).status() == 201 and hour_on(5) == "250 pine, aged 4.00"
  })
}

test "a correction is refused unless a manager sends it, and it makes sense" {
  with_server(() => {
    scale = set_up_yard()
    expect deliver(scale, "A", december(1), 1_000).status() == 201
    expect transfer(scale, "T", december(2), 100, "north", "south").status() == 201
    for (ticket, changes, code) in [
      ("A", `"pile":"west"`, "unknown_pile"),
      ("A", `"supplier":"nobody"`, "unknown_supplier"),
      ("A", `"at":"2019-12-31T23:59:59Z"`, "too_long_ago"),
      ("A", `"at":"2027-03-01T09:06:00Z"`, "in_the_future"),
      ("T", `"to_pile":"north"`, "same_pile"),
    ] {
      expect refusal(correct(ticket, 2, changes)) == "422 {code}"
    }

    for changes in [
      "",
      `"from_pile":"south"`,
      `"to_pile":"south"`,
      `"end":"top"`,
      `"reason":"rot"`,
      `"ticket":"B"`,
      `"kind":"delivery"`,
      `"moisture_percent":40`,
      `"wet_kg":0`,
      `"wet_kg":900,"pile":null`,
      `"species":"Pine"`,
    ] {
      expect correct("A", 2, changes).status() == 400
    }

    for changes in [`"pile":"south"`, `"supplier":"alder"`, `"species":"pine"`] {
      expect correct("T", 2, changes).status() == 400
    }

    path = "/tickets/A/corrections"
    for body in [
      `{"revision":2,"reason":"typo","void":true,"changes":{"wet_kg":900}}`,
      `{"revision":2,"reason":"typo","void":false,"changes":{"wet_kg":900}}`,
      `{"revision":2,"reason":"typo","void":true,"changes":null}`,
      `{"revision":2,"reason":"typo","void":false}`,
      `{"revision":2,"reason":"typo"}`,
      `{"revision":2,"reason":"","changes":{"wet_kg":900}}`,
      `{"revision":2,"changes":{"wet_kg":900}}`,
      `{"reason":"typo","changes":{"wet_kg":900}}`,
    ] {
      expect manager().post(path, body).status() == 400
    }

    expect correct("Z", 2, `"wet_kg":900`).status() == 404
    for client in [scale, with_key("lab"), as_supplier("alder")] {
      expect client.post(path, `{"revision":2,"reason":"typo","changes":{"wet_kg":900}}`).status()
        == 403
    }

    expect history_of("A") == "posted 1" and history_of("T") == "posted 1"
  })
}

test "when three managers send the same revision at once, one of them makes it" {
  with_server(() => {
    expect deliver(set_up_yard(), "A", december(1), 1_000).status() == 201
    statuses = simulate(only: [], () => {
      tasks.map_index(3, i => correct("A", 2, "\"wet_kg\":{100 + i}").status())
    })

    expect statuses.sorted() == [201, 409, 409]
    expect layers_of("north") == "A:{100 + (statuses.find(201) else panic("one was accepted"))}"
    expect history_of("A") == "posted 1, corrected 2" and corrections_of("alder").size == 1
  })
}

fn send_amendment(scale: TestClient, number: Int) -> Reply {
  match number {
    0 => correct("A", 2, `"wet_kg":900`)
    1 => void("B", 2)
    else => deliver(scale, "C", december(3), 100, species: "spruce")
  }
}

test "whatever fails, a correction that races a late ticket is kept, and counts once" {
  with_server(() => {
    scale = set_up_yard()
    expect deliver(scale, "A", december(1), 1_000).status() == 201
    expect deliver(scale, "B", december(2), 1_000, species: "birch").status() == 201
    expect withdraw(scale, "W", december(11), 600).status() == 201
    replies = simulate(() => tasks.map_index(3, number => send_amendment(scale, number)))
    for number, reply in replies {
      retry = send_amendment(scale, number).status()
      expect retry == 200 or (retry == 201 and reply.end is not :status(201))
    }

    restart_after_power_loss()
    expect hour_on(11) == "250 pine, 50 spruce, aged 9.67" and layers_of("north") == "A:400"
    expect history_of("A") == "posted 1, corrected 2" and history_of("B") == "posted 1, voided 2"
    expect corrections_of("alder").size == 2
  })
}

test "an hour shows the withdrawal that was refused in it, until that ticket is accepted" {
  with_server(() => {
    scale = set_up_yard()
    expect deliver(scale, "A", december(1), 1_000).status() == 201
    expect post_moisture(with_key("lab"), "A", "40").status() == 204
    for _ in 0..2 {
      expect refusal(withdraw(scale, "W", december(3), 1_050)) == "409 too_little"
    }

    restart_after_power_loss()
    feed = manager().get("/feed?from={december(3)}&hours=2")
    expect feed.int_at("hours.0.refused_wet_kg") == 1_050
    expect feed.int_at("hours.0.blend.wet_kg") == 0 and feed.int_at("hours.1.refused_wet_kg") == 0
    expect manager().get("/refused").body
      == `{"items":[{"ticket":"W","at":"2026-12-03T08:00:00.000Z","wet_kg":1050,"pile":"north"}],`
        + `"next":null}`

    expect manager().get("/tickets/W").status() == 404 and layers_of("north") == "A:1000"
    expect withdraw(scale, "W", december(3), 1_000).status() == 201
    expect refused_list() == "" and hour_on(3) == "600 pine, aged 2.00"
    expect manager().get("/feed?from={december(3)}").int_at("hours.0.refused_wet_kg") == 0
  })
}

test "a refused withdrawal is listed with its latest details, until a manager dismisses it" {
  with_server(() => {
    scale = set_up_yard()
    keyed = scale.with_header("idempotency-key", "the-key-for-x")
    expect deliver(scale, "A", december(1), 1_000).status() == 201
    expect withdraw(scale, "W", december(5), 800).status() == 201
    for reply in [
      withdraw(keyed, "X", december(3), 300),
      withdraw(scale, "Y", december(3), 2_000),
      withdraw(scale, "Y", december(2), 1_500),
      transfer(scale, "T", december(2), 5_000, "north", "south"),
      write_off(manager(), "V", december(2), 5_000),
    ] {
      expect refusal(reply) == "409 too_little"
    }

    for ticket in ["E", "Y"] {
      expect refusal(withdraw(scale, ticket, december(2), 1, "east")) == "422 unknown_pile"
    }

    expect refusal(withdraw(scale, "W", december(5), 5_000)) == "409 ticket_reused"
    expect refusal(correct("W", 2, `"wet_kg":5000`)) == "409 too_little"
    expect refused_list() == "Y:1500 X:300"
    expect manager().get("/refused").text_at("items.0.at") == "2026-12-02T08:00:00.000Z"
    for client in [scale, with_key("lab"), as_supplier("alder")] {
      expect client.get("/refused").status() == 403 and client.delete("/refused/Y").status() == 403
    }

    for status in [204, 404] { expect manager().delete("/refused/Y").status() == status }
    expect deliver(scale, "B", december(2), 100).status() == 201 and refused_list() == "X:300"
    expect withdraw(keyed, "X", december(3), 300).status() == 201
    expect refused_list() == "" and layers_of("north") == ""
  })
}

test "an hour totals just its own refused withdrawals, which are paged by time and then id" {
  with_server(() => {
    scale = set_up_yard()
    for (ticket, at, wet_kg) in [
      ("A", "2026-12-03T09:00:00Z", 1),
      ("D", "2026-12-03T08:59:59.999999Z", 100_000_000),
      ("C", december(3), 100_000_000),
      ("B", december(3), 20),
      ("E", "2026-12-03T07:59:59.999999Z", 300),
    ] {
      expect refusal(withdraw(scale, ticket, at, wet_kg)) == "409 too_little"
    }

    expect tickets_in(manager(), "/refused") == "E B C D A"
    feed = manager().get("/feed?from={december(3)}&hours=3")
    expect List.filled_by(3, hour => feed.int_at("hours.{hour}.refused_wet_kg"))
      == [200_000_020, 1, 0]
  })
}

test "a dismissed withdrawal comes back if it's refused again, and leaves for any kind of ticket" {
  with_server(() => {
    scale = set_up_yard()
    expect deliver(scale, "A", december(1), 1_000).status() == 201
    expect withdraw(scale, "W", december(3), 1_050).status() == 409
    expect manager().delete("/refused/W").status() == 204
    expect withdraw(scale, "W", december(3), 1_050).status() == 409 and refused_list() == "W:1050"
    reply = match each(0..3) {
      0 => deliver(scale, "W", december(2), 1)
      1 => transfer(scale, "W", december(2), 1, "north", "south")
      else => write_off(manager(), "W", december(2), 1)
    }

    expect reply.status() == 201 and refused_list() == ""
    expect void("W", 2).status() == 201 and refused_list() == ""
  })
}

test "a ticket that's accepted while its id is being refused isn't left on the list" {
  with_server(() => {
    scale = set_up_yard()
    expect deliver(scale, "A", december(1), 1_000).status() == 201
    statuses = simulate(only: [], () => {
      tasks.map_index(3, i => withdraw(scale, "W", december(3), 1_001 - i % 2).status())
    })

    expect statuses == [409, 201, 409] and refused_list() == "" and layers_of("north") == ""
  })
}

test "whatever fails, a withdrawal that got too_little is listed, and has moved no chips" {
  with_server(() => {
    scale = set_up_yard()
    expect deliver(scale, "A", december(1), 1_000).status() == 201
    replies = simulate(() => tasks.map_index(2, i => withdraw(scale, "W{i}", december(3), 1_050)))
    restart_after_power_loss()
    for i, reply in replies {
      if reply.end is :status(409) { expect refused_list().contains("W{i}:1050") }
    }

    expect layers_of("north") == "A:1000"
  })
}

fn deliver_pine_and_birch(scale: TestClient) {
  expect deliver(scale, "A", december(1), 1_000).status() == 201
  expect deliver(scale, "B", december(2), 1_000, species: "birch").status() == 201
}

test "a draw's end is put right by a correction, and stays so when the draw is redone" {
  with_server(() => {
    scale = set_up_yard()
    deliver_pine_and_birch(scale)
    add_pile("north", "bottom")
    expect withdraw(scale, "W", december(3), 600).status() == 201
    expect hour_on(3) == "300 pine, aged 2.00" and end_of("W") == `"bottom"`
    expect correct("W", 2, `"end":"top"`).status() == 201
    expect hour_on(3) == "300 birch, aged 1.00" and end_of("W") == `"top"`
    expect manager().get("/tickets/W/history").text_at("items.1.details.end") == "top"
    expect correct("W", 2, `"end":"top"`).status() == 200
    for changes in [`"end":"bottom"`, `"wet_kg":600`] {
      expect refusal(correct("W", 2, changes)) == "409 wrong_revision"
    }

    expect withdraw(scale, "W", december(3), 600).status() == 200
    restart_after_power_loss()
    expect deliver(scale, "C", "2026-12-02T09:00:00Z", 200, species: "spruce").status() == 201
    expect hour_on(3) == "200 birch, 100 spruce, aged 0.99"
    expect layers_of("north") == "A:1000 B:600"
    expect manager().get("/piles/north").text_at("draws_from") == "bottom"
    expect correct("A", 2, `"end":"top"`).status() == 400
  })
}

test "a draw that's corrected back to its pile can be given its old end, and so can a transfer" {
  with_server(() => {
    scale = set_up_yard()
    deliver_pine_and_birch(scale)
    expect deliver(scale, "C", december(1), 1_000, "south", "oak").status() == 201
    expect withdraw(scale, "W", december(3), 600).status() == 201
    add_pile("north", "bottom")
    expect correct("W", 2, `"pile":"south"`).status() == 201 and hour_on(3) == "300 oak, aged 2.00"
    expect correct("W", 3, `"pile":"north","end":"top"`).status() == 201
    expect hour_on(3) == "300 birch, aged 1.00"
    expect transfer(scale, "T", december(4), 1_200, "north", "south").status() == 201
    expect layers_of("north") == "B:200" and layers_of("south") == "C:1000 A:1000 B:200"
    expect correct("T", 2, `"end":"top"`).status() == 201
    expect layers_of("north") == "A:200" and layers_of("south") == "C:1000 B:400 A:800"
  })
}

test "only a correction gives a draw's end, and only one that did shows it in the history" {
  with_server(() => {
    scale = set_up_yard()
    deliver_pine_and_birch(scale)
    with_end = weighing("W", december(3), 600).put("pile", "north").put("end", "top")
    expect scale.post("/withdrawals", with_end.finish()).status() == 400
    expect withdraw(scale, "W", december(3), 600).status() == 201
    for changes in [`"end":"side"`, `"end":null`] {
      expect correct("W", 2, changes).status() == 400
    }

    expect correct("W", 2, `"end":"top"`).status() == 201  // It's the end that it has.
    expect correct("W", 3, `"end":"bottom"`).status() == 201
    expect correct("W", 4, `"wet_kg":500`).status() == 201 and end_of("W") == `"bottom"`
    expect void("W", 5).status() == 201 and end_of("W") == "null"
    history = manager().get("/tickets/W/history")
    expect List.filled_by(5, i => history.json_at("items.{i}.details").contains(`"end"`))
      == [false, true, true, false, false]
    expect not manager().get("/tickets/A").body.contains(`"end"`)
  })
}
