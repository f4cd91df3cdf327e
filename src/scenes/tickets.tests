// Posting tickets: which are accepted, and that each counts once.
import tasks
import time
import server/scenarios { Reply, TestClient }
import ../clients {
  december, deliver, february, manager, refusal, set_up_yard, transfer, with_key, withdraw,
  write_off,
}
import ../servers { restart_after_power_loss, with_server }

with scenarios

test "a ticket that's sent again counts once" {
  with_server(() => {
    scale = set_up_yard()
    expect deliver(scale, "D1", february(1), 1_000).status() == 201
    expect deliver(scale, "D1", february(1), 1_000).status() == 200
    expect refusal(deliver(scale, "D1", february(1), 1_001)) == "409 ticket_reused"
    expect manager().get("/piles/north/layers").int_at("items.size") == 1
  })
}

test "a delivery is refused unless a scale posts it, and it makes sense" {
  with_server(() => {
    scale = set_up_yard()
    expect deliver(with_key("lab"), "D1", february(1), 1).status() == 403
    expect deliver(manager(), "D1", february(1), 1).status() == 403
    for wet_kg in [-1, 0, 100_000_001] {
      expect deliver(scale, "D1", february(1), wet_kg).status() == 400
    }

    expect refusal(deliver(scale, "D1", february(1), 1, pile: "west")) == "422 unknown_pile"
    expect refusal(deliver(scale, "D1", february(1), 1, supplier: "oak")) == "422 unknown_supplier"
    expect refusal(deliver(scale, "D1", "2027-03-01T09:06:00Z", 1)) == "422 in_the_future"
    expect deliver(scale, "D1", "2027-03-01T09:04:00Z", 1).status() == 201
  })
}

test "a time before the year 0 is refused, so the laboratory can still read its list" {
  with_server(() => {
    (scale, lab) = (set_up_yard(), with_key("lab"))
    expect deliver(scale, "D1", "2020-01-01T00:00:00Z", 1_000).status() == 201
    at = each(
      "0000-01-01T00:00:00Z",
      "0000-01-01T00:00:00+01:00",
      "-000001-12-31T23:59:59.999999Z",
      "-002027-02-01T00:00:00Z",
    )
    reply = deliver(scale, "D2", at, 1_000)
    expect time.parse(lab.get("/untested").text_at("items.0.delivered_at")) is not none
    expect refusal(reply) == "422 too_long_ago"
  })
}

test "a ticket of any kind from before 2020 is refused" {
  with_server(() => {
    scale = set_up_yard()
    for reply in [
      deliver(scale, "A", "1970-01-01T00:00:00Z", 1_000),
      deliver(scale, "B", "2019-12-31T23:59:59Z", 1_000),
      deliver(scale, "C", "2019-12-31T23:59:59.999999Z", 1_000),
      deliver(scale, "D", "2020-01-01T00:30:00+01:00", 1_000),
      transfer(scale, "T", "2000-01-01T00:00:00Z", 1, "north", "south"),
      withdraw(scale, "W", "2000-01-01T00:00:00Z", 1),
      write_off(manager(), "X", "2000-01-01T00:00:00Z", 1),
    ] {
      expect refusal(reply) == "422 too_long_ago"
      expect reply.text_at("message").contains("before 2020")
    }

    expect deliver(scale, "A", "2020-01-01T00:00:00Z", 1_000).status() == 201
  })
}

test "only a manager writes chips off, and the ticket says who and why" {
  with_server(() => {
    scale = set_up_yard()
    expect deliver(scale, "D1", february(1), 1_000).status() == 201
    expect write_off(scale, "X1", february(2), 300).status() == 403
    expect manager().get("/tickets/X1").status() == 404
    expect write_off(manager(), "X1", february(2), 300).status() == 201
    ticket = manager().get("/tickets/X1")
    expect ticket.text_at("posted_by") == "maja" and ticket.text_at("reason") == "rot"
  })
}

test "when three scales draw at once, no chips are fed twice" {
  with_server(() => {
    scale = set_up_yard()
    expect deliver(scale, "D1", february(1), 1_000).status() == 201
    statuses = simulate(only: [], () => {
      tasks.map_index(3, i => withdraw(scale, "W{i}", february(2), 400).status())
    })

    expect statuses.sorted() == [201, 201, 409]
    expect manager().get("/piles/north/layers").int_at("items.0.wet_kg") == 200
  })
}

fn send_ticket(scale: TestClient, number: Int) -> Reply {
  match number {
    0 => deliver(scale, "D2", february(2), 500, "south")
    1 => transfer(scale, "T1", february(3), 300, "north", "south")
    else => withdraw(scale, "W1", february(4), 200)
  }
}

// This runs many times, each with a different crash, power loss or disk fault.
test "whatever fails, an accepted ticket is kept and one that's sent again counts once" {
  with_server(() => {
    scale = set_up_yard()
    expect deliver(scale, "D1", february(1), 1_000).status() == 201
    replies = simulate(() => tasks.map_index(3, number => send_ticket(scale, number)))
    for number, reply in replies {
      retry = send_ticket(scale, number).status()
      expect retry == 200 or (retry == 201 and reply.end is not :status(201))
    }

    restart_after_power_loss()
    expect manager().get("/piles/north").int_at("blend.wet_kg") == 500
    expect manager().get("/piles/south").int_at("blend.wet_kg") == 800
    expect manager().get("/feed?from={february(4)}").int_at("hours.0.blend.wet_kg") == 200
  })
}

test "a ticket is a repeat if its time is the same moment, in whatever zone" {
  with_server(() => {
    scale = set_up_yard()
    expect deliver(scale, "A", december(1), 1_000).status() == 201
    expect deliver(scale, "A", "2026-12-01T09:00:00+01:00", 1_000).status() == 200
    expect refusal(deliver(scale, "A", "2026-12-01T08:00:00+01:00", 1_000)) == "409 ticket_reused"
  })
}
