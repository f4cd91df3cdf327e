// Tickets that are posted after others that were weighed later.
import tasks
import server/scenarios { Reply, TestClient }
import ../clients {
  add_pile, december, deliver, manager, post_moisture, refusal, set_up_yard, transfer, with_key,
  withdraw, write_off,
}
import ../servers { restart_after_power_loss, with_server }
import ../summaries { hour_on, layers_of }

with scenarios

test "a late delivery goes into the hour that fed it, which is provisional again" {
  with_server(() => {
    scale = set_up_yard()
    expect deliver(scale, "A", december(1), 1_000).status() == 201
    expect post_moisture(with_key("lab"), "A", "40").status() == 204
    expect withdraw(scale, "W", december(11), 600).status() == 201
    expect deliver(scale, "B", december(10), 1_000, species: "birch").status() == 201
    expect hour_on(11) == "300 birch, aged 1.00" and layers_of("north") == "A:1000 B:400"
    expect manager().get("/feed?from={december(11)}").json_at("hours.0.blend.provisional") == "true"
    expect manager().get("/balance").body
      == `{"provisional":true,"delivered_dry_kg":1100.0000,"remaining_dry_kg":800.0000,`
        + `"consumed_dry_kg":300.0000,"written_off_dry_kg":0.0000}`
  })
}

fn post_two_withdrawals_backward(scale: TestClient) {
  expect deliver(scale, "A", december(1), 1_000, "south").status() == 201
  expect deliver(scale, "B", december(5), 1_000, "south", "birch").status() == 201
  expect withdraw(scale, "W6", december(6), 1_000, "south").status() == 201
  expect withdraw(scale, "W3", december(3), 500, "south").status() == 201
}

test "a late withdrawal gets the chips that a later one had drawn" {
  with_server(() => {
    post_two_withdrawals_backward(set_up_yard())
    expect hour_on(3) == "250 pine, aged 2.00" and hour_on(6) == "250 birch, 250 pine, aged 3.00"
    expect layers_of("south") == "B:500"
  })
}

test "a late draw is refused if it or a later one would find too little, and is told which" {
  with_server(() => {
    scale = set_up_yard()
    post_two_withdrawals_backward(scale)
    paths = ["/balance", "/piles/south/layers", "/feed?from=2026-12-01T00:00:00Z&hours=168"]
    reports = paths.map(path => manager().get(path).body)
    for (wet_kg, reason) in [
      (501, "weighed later"),
      (1_500, "weighed later"),
      (1_501, "at that time"),
    ] {
      reply = withdraw(scale, "W5", december(5), wet_kg, "south")
      expect refusal(reply) == "409 too_little"
      expect reply.text_at("message").contains(reason)

      // The feed gains the refused weight, and nothing else changes.
      listed = "\"refused_wet_kg\":{wet_kg}}"
      expect paths.map(path => manager().get(path).body.replace(listed, `"refused_wet_kg":0}`))
        == reports
      expect manager().get("/feed?from={december(5)}").int_at("hours.0.refused_wet_kg") == wet_kg
    }

    expect withdraw(scale, "W5", december(5), 500, "south").status() == 201
    expect hour_on(5) == "250 pine, aged 4.00" and hour_on(6) == "500 birch, aged 1.00"
    expect layers_of("south") == ""
  })
}

test "a late delivery changes what was drawn from a pile that a transfer reaches" {
  with_server(() => {
    scale = set_up_yard()
    expect deliver(scale, "A", december(1), 1_000).status() == 201
    expect transfer(scale, "T", december(5), 600, "north", "south").status() == 201
    expect write_off(manager(), "X", december(6), 100, "south").status() == 201
    expect withdraw(scale, "W", december(8), 400, "south").status() == 201
    expect deliver(scale, "B", december(3), 300, species: "birch").status() == 201
    expect hour_on(8) == "100 birch, 100 pine, aged 6.00"
    expect manager().get("/feed?from={december(8)}").json_at("hours.0.blend.oldest_age_days")
      == "7.00"
    expect layers_of("north") == "A:700" and layers_of("south") == "A:100"
    for (ticket, written_off) in [("A", "0.0000"), ("B", "50.0000")] {
      load = manager().get("/deliveries/{ticket}")
      expect load.json_at("balance.consumed_dry_kg") == "100.0000"
      expect load.json_at("balance.written_off_dry_kg") == written_off
    }
  })
}

test "a draw that's redone keeps its end and its place in a tie, even after a restart" {
  with_server(() => {
    scale = set_up_yard()
    expect deliver(scale, "A", december(1), 1_000).status() == 201
    expect withdraw(scale, "W", december(11), 600).status() == 201
    ticket = manager().get("/tickets/W").body
    expect deliver(scale, "B", december(11), 1_000, species: "birch").status() == 201
    add_pile("north", "bottom")
    restart_after_power_loss()
    expect deliver(scale, "C", december(10), 150, species: "spruce").status() == 201
    expect hour_on(11) == "225 pine, 75 spruce, aged 7.75" and layers_of("north") == "A:550 B:1000"
    expect manager().get("/tickets/W").body == ticket
  })
}

fn send_late_ticket(scale: TestClient, number: Int) -> Reply {
  match number {
    0 => withdraw(scale, "W7", december(7), 100)
    1 => transfer(scale, "T", december(5), 50, "north", "south")
    else => deliver(scale, "B", december(3), 300, species: "birch")
  }
}

test "scales that catch up at once leave the same books in any order, whatever fails" {
  with_server(() => {
    scale = set_up_yard()
    expect deliver(scale, "A", december(1), 1_000).status() == 201
    expect withdraw(scale, "W", december(11), 600).status() == 201
    _ = simulate(() => tasks.map_index(3, number => send_late_ticket(scale, number)))
    for number in 0..3 { expect send_late_ticket(scale, number).status() is 200 | 201 }

    restart_after_power_loss()
    expect hour_on(7) == "50 birch, aged 4.00" and hour_on(11) == "75 birch, 225 pine, aged 9.50"
    expect layers_of("north") == "A:550" and layers_of("south") == "B:50"
  })
}
