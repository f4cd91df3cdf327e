// What the mill was fed in each hour, and the balance of the books.
import server/scenarios
import ../clients {
  december, deliver, february, manager, post_moisture, refusal, set_up_yard, transfer, with_key,
  withdraw, write_off,
}
import ../servers { with_server }

with scenarios

test "each hour's blend has what was fed in it, at the age that it had then" {
  with_server(() => {
    scale = set_up_yard()
    expect deliver(scale, "D1", february(1), 1_000).status() == 201
    expect deliver(scale, "D2", february(9), 1_000, "south", "birch").status() == 201
    expect withdraw(scale, "W1", february(11), 200).status() == 201
    expect withdraw(scale, "W2", february(11, "00:59"), 600, "south").status() == 201
    expect withdraw(scale, "W3", february(11, "01:00"), 50).status() == 201
    feed = manager().get("/feed?from={february(11)}&hours=3")
    expect List.filled_by(3, hour => feed.int_at("hours.{hour}.blend.wet_kg")) == [800, 50, 0]
    expect feed.json_at("hours.0.blend.species.0.percent") == "75.00"
    expect feed.json_at("hours.0.blend.mean_age_days") == "4.03"
    expect feed.json_at("hours.2.blend.mean_age_days") == "null"
    expect manager().get("/feed?from={february(11)}&hours=745").status() == 400
  })
}

test "a past hour is provisional until the last of its loads has a result" {
  with_server(() => {
    (scale, lab) = (set_up_yard(), with_key("lab"))
    for ticket in ["D1", "D2", "D3"] {
      expect deliver(scale, ticket, february(1), 1_000).status() == 201
    }

    expect withdraw(scale, "W1", february(2), 1_001).status() == 201
    for (ticket, provisional, dry_kg) in [("D3", "true", "600.5000"), ("D2", "false", "600.6000")] {
      expect post_moisture(lab, ticket, "40").status() == 204
      feed = manager().get("/feed?from={february(2)}")
      expect feed.json_at("hours.0.blend.provisional") == provisional
      expect feed.json_at("hours.0.blend.dry_kg") == dry_kg
    }
  })
}

test "the books balance before and after a result for a load that has been split up" {
  with_server(() => {
    (scale, lab) = (set_up_yard(), with_key("lab"))
    expect deliver(scale, "D1", february(1), 1_001).status() == 201
    expect transfer(scale, "T1", february(2), 500, "north", "south").status() == 201
    expect withdraw(scale, "W1", february(3), 333, "south").status() == 201
    expect write_off(manager(), "X1", february(4), 7).status() == 201
    expect manager().get("/balance").body
      == `{"provisional":true,"delivered_dry_kg":500.5000,"remaining_dry_kg":330.5000,`
        + `"consumed_dry_kg":166.5000,"written_off_dry_kg":3.5000}`

    expect post_moisture(lab, "D1", "47.31").status() == 204
    measured = `{"provisional":false,"delivered_dry_kg":527.4269,"remaining_dry_kg":348.2809,`
      + `"consumed_dry_kg":175.4577,"written_off_dry_kg":3.6883}`

    expect manager().get("/balance").body == measured
    expect manager().get("/deliveries/D1").json_at("balance") == measured
    expect manager().get("/deliveries/W1").status() == 404
  })
}

test "the feed's hours count from the time that's asked for, even if it's not on the hour" {
  with_server(() => {
    scale = set_up_yard()
    expect deliver(scale, "A", december(1), 1_000).status() == 201
    expect post_moisture(with_key("lab"), "A", "40").status() == 204
    for (clock, wet_kg) in [("08:29:59", 100), ("08:30:00", 200), ("09:30:00", 300)] {
      expect withdraw(scale, "W{wet_kg}", "2026-12-03T{clock}Z", wet_kg).status() == 201
    }

    expect refusal(withdraw(scale, "X", "2026-12-03T09:29:59Z", 5_000)) == "409 too_little"
    path = "/feed?from=2026-12-03T08:30:00Z"
    feed = manager().get(path)
    expect feed.int_at("hours.size") == 24
    for hour, (wet_kg, dry_kg, refused_kg) in [(200, "120.0000", 5_000), (300, "180.0000", 0)] {
      expect feed.int_at("hours.{hour}.blend.wet_kg") == wet_kg
      expect feed.json_at("hours.{hour}.blend.dry_kg") == dry_kg
      expect feed.int_at("hours.{hour}.refused_wet_kg") == refused_kg
      expect feed.json_at("hours.{hour}.blend.provisional") == "false"
    }

    expect manager().get("/feed").status() == 400
    expect manager().get("{path}&hours=0").status() == 400
  })
}
