// The list of withdrawals that got `too_little`.
import tasks
import server/scenarios
import ../clients {
  as_supplier, correct, december, deliver, manager, post_moisture, refusal, set_up_yard, transfer,
  void, with_key, withdraw, write_off,
}
import ../servers { restart_after_power_loss, with_server }
import ../summaries { hour_on, layers_of, refused_list, tickets_in }

with scenarios

test "an hour shows the withdrawal that was refused in it, until that ticket is accepted" {
  with_server(() => {
    scale = set_up_yard()
    expect deliver(scale, "A", december(1), 1_000).status() == 201
    expect post_moisture(with_key("lab"), "A", "40").status() == 204
    for _ in 0..2 {
      expect refusal(withdraw(scale, "W", december(3), 1_050)) == "409 too_little"
    }

    restart_after_power_loss()
    feed = manager().get("/feed?from={december(3)}&hours=2")
    expect feed.int_at("hours.0.refused_wet_kg") == 1_050
    expect feed.int_at("hours.0.blend.wet_kg") == 0 and feed.int_at("hours.1.refused_wet_kg") == 0
    expect manager().get("/refused").body
      == `{"items":[{"ticket":"W","at":"2026-12-03T08:00:00.000Z","wet_kg":1050,"pile":"north"}],`
        + `"next":null}`

    expect manager().get("/tickets/W").status() == 404 and layers_of("north") == "A:1000"
    expect withdraw(scale, "W", december(3), 1_000).status() == 201
    expect refused_list() == "" and hour_on(3) == "600 pine, aged 2.00"
    expect manager().get("/feed?from={december(3)}").int_at("hours.0.refused_wet_kg") == 0
  })
}

test "a refused withdrawal is listed with its latest details, until a manager dismisses it" {
  with_server(() => {
    scale = set_up_yard()
    keyed = scale.with_header("idempotency-key", "the-key-for-x")
    expect deliver(scale, "A", december(1), 1_000).status() == 201
    expect withdraw(scale, "W", december(5), 800).status() == 201
    for reply in [
      withdraw(keyed, "X", december(3), 300),
      withdraw(scale, "Y", december(3), 2_000),
      withdraw(scale, "Y", december(2), 1_500),
      transfer(scale, "T", december(2), 5_000, "north", "south"),
      write_off(manager(), "V", december(2), 5_000),
    ] {
      expect refusal(reply) == "409 too_little"
    }

    for ticket in ["E", "Y"] {
      expect refusal(withdraw(scale, ticket, december(2), 1, "east")) == "422 unknown_pile"
    }

    expect refusal(withdraw(scale, "W", december(5), 5_000)) == "409 ticket_reused"
    expect refusal(correct("W", 2, `"wet_kg":5000`)) == "409 too_little"
    expect refused_list() == "Y:1500 X:300"
    expect manager().get("/refused").text_at("items.0.at") == "2026-12-02T08:00:00.000Z"
    for client in [scale, with_key("lab"), as_supplier("alder")] {
      expect client.get("/refused").status() == 403 and client.delete("/refused/Y").status() == 403
    }

    for status in [204, 404] { expect manager().delete("/refused/Y").status() == status }
    expect deliver(scale, "B", december(2), 100).status() == 201 and refused_list() == "X:300"
    expect withdraw(keyed, "X", december(3), 300).status() == 201
    expect refused_list() == "" and layers_of("north") == ""
  })
}

test "an hour totals just its own refused withdrawals, which are paged by time and then id" {
  with_server(() => {
    scale = set_up_yard()
    for (ticket, at, wet_kg) in [
      ("A", "2026-12-03T09:00:00Z", 1),
      ("D", "2026-12-03T08:59:59.999999Z", 100_000_000),
      ("C", december(3), 100_000_000),
      ("B", december(3), 20),
      ("E", "2026-12-03T07:59:59.999999Z", 300),
    ] {
      expect refusal(withdraw(scale, ticket, at, wet_kg)) == "409 too_little"
    }

    expect tickets_in(manager(), "/refused") == "E B C D A"
    feed = manager().get("/feed?from={december(3)}&hours=3")
    expect List.filled_by(3, hour => feed.int_at("hours.{hour}.refused_wet_kg"))
      == [200_000_020, 1, 0]
  })
}

test "a dismissed withdrawal comes back if it's refused again, and leaves for any kind of ticket" {
  with_server(() => {
    scale = set_up_yard()
    expect deliver(scale, "A", december(1), 1_000).status() == 201
    expect withdraw(scale, "W", december(3), 1_050).status() == 409
    expect manager().delete("/refused/W").status() == 204
    expect withdraw(scale, "W", december(3), 1_050).status() == 409 and refused_list() == "W:1050"
    reply = match each(0..3) {
      0 => deliver(scale, "W", december(2), 1)
      1 => transfer(scale, "W", december(2), 1, "north", "south")
      else => write_off(manager(), "W", december(2), 1)
    }

    expect reply.status() == 201 and refused_list() == ""
    expect void("W", 2).status() == 201 and refused_list() == ""
  })
}

test "a ticket that's accepted while its id is being refused isn't left on the list" {
  with_server(() => {
    scale = set_up_yard()
    expect deliver(scale, "A", december(1), 1_000).status() == 201
    statuses = simulate(only: [], () => {
      tasks.map_index(3, i => withdraw(scale, "W", december(3), 1_001 - i % 2).status())
    })

    expect statuses == [409, 201, 409] and refused_list() == "" and layers_of("north") == ""
  })
}

test "whatever fails, a withdrawal that got too_little is listed, and has moved no chips" {
  with_server(() => {
    scale = set_up_yard()
    expect deliver(scale, "A", december(1), 1_000).status() == 201
    replies = simulate(() => tasks.map_index(2, i => withdraw(scale, "W{i}", december(3), 1_050)))
    restart_after_power_loss()
    for i, reply in replies {
      if reply.end is :status(409) { expect refused_list().contains("W{i}:1050") }
    }

    expect layers_of("north") == "A:1000"
  })
}
