// Setting up piles, and what lies in them.
import server/scenarios { anonymous }
import ../clients {
  add_pile, add_supplier, as_supplier, bearer, december, deliver, february, manager, post_moisture,
  set_up_yard, transfer, with_key, withdraw,
}
import ../servers { with_server }
import ../summaries { tickets_in }

with scenarios

test "only a manager sets up a pile" {
  with_server(() => {
    equipment = `{"draws_from":"top"}`
    expect manager().put("/piles/north", equipment).body == `{"pile":"north","draws_from":"top"}`
    expect manager().put("/piles/north", `{"draws_from":"side"}`).status() == 400
    expect anonymous().put("/piles/north", equipment).status() == 401
    expect bearer("eve", "a-guess").put("/piles/north", equipment).status() == 401
  })
}

test "a supplier may have the name of a pile, which keeps its chips" {
  with_server(() => {
    scale = set_up_yard()
    expect deliver(scale, "A", december(1), 1_000).status() == 201
    add_supplier("north")
    expect manager().get("/piles/north").int_at("blend.wet_kg") == 1_000
    expect withdraw(scale, "W", december(2), 1_000).status() == 201
  })
}

test "a delivery becomes a layer, in the order of weighing" {
  with_server(() => {
    scale = set_up_yard()
    expect deliver(scale, "D2", february(2), 1_000).status() == 201
    expect deliver(scale, "D1", february(1), 3_001, species: "birch").status() == 201
    layers = manager().get("/piles/north/layers")
    expect layers.text_at("items.0.species") == "birch" and layers.text_at("items.1.ticket") == "D2"
    expect layers.json_at("items.0.dry_kg") == "1500.5000"
    expect manager().get("/piles/south/layers").int_at("items.size") == 0
    expect manager().get("/piles/west/layers").status() == 404
    expect manager().get("/piles").text_at("items.1.draws_from") == "bottom"
  })
}

test "each list of loads goes by time across its pages, even where a page ends in a tie" {
  with_server(() => {
    (scale, lab) = (set_up_yard(), with_key("lab"))
    for (ticket, day) in [("A", 3), ("C", 2), ("B", 2), ("E", 1), ("D", 2)] {
      expect deliver(scale, ticket, february(day), 1).status() == 201
    }

    expect deliver(scale, "F", february(1), 1, "south").status() == 201
    expect post_moisture(lab, "F", "45").status() == 204
    expect tickets_in(lab, "/untested") == "E B C D A"
    expect tickets_in(manager(), "/piles/north/layers") == "E C B D A"
    expect tickets_in(as_supplier("alder"), "/suppliers/alder/deliveries") == "E F B C D A"
  })
}

test "chips that are moved keep their time of delivery" {
  with_server(() => {
    scale = set_up_yard()
    expect deliver(scale, "D1", february(1), 1_000).status() == 201
    expect transfer(scale, "T1", february(9), 300, "north", "south").status() == 201
    layers = manager().get("/piles/south/layers")
    expect layers.text_at("items.0.delivered_at") == "2027-02-01T00:00:00.000Z"
    expect layers.text_at("items.0.laid_at") == "2027-02-09T00:00:00.000Z"
    expect manager().get("/tickets/T1").text_at("to_pile") == "south"
  })
}

test "new equipment draws from its own end of the chips that are already in the pile" {
  with_server(() => {
    scale = set_up_yard()
    expect deliver(scale, "D1", february(1), 1_000).status() == 201
    expect deliver(scale, "D2", february(2), 1_000, species: "birch").status() == 201
    expect withdraw(scale, "W1", february(4), 100).status() == 201
    layers = manager().get("/piles/north/layers").body
    add_pile("north", "bottom")
    expect manager().get("/piles/north/layers").body == layers

    // A repeat isn't drawn again. A late ticket goes by the equipment that the pile has now.
    expect withdraw(scale, "W1", february(4), 100).status() == 200
    expect withdraw(scale, "W2", february(3), 100).status() == 201
    for (day, species) in [(4, "birch"), (3, "pine")] {
      expect manager().get("/feed?from={february(day)}").json_at("hours.0.blend.species")
        == "[\{\"species\":\"{species}\",\"dry_kg\":50.0000,\"percent\":100.00}]"
    }
  })
}

test "a pile's profile counts age from delivery, wherever the chips have been" {
  with_server(() => {
    scale = set_up_yard()
    expect deliver(scale, "D1", february(1, "09:00"), 1_000).status() == 201
    expect deliver(scale, "D2", february(27, "09:00"), 100, "south", "birch").status() == 201
    expect transfer(scale, "T1", february(28), 300, "north", "south").status() == 201
    south = manager().get("/piles/south")
    expect south.json_at("blend.oldest_age_days") == "28.00"
    expect south.json_at("blend.mean_age_days") == "21.50"
    expect south.json_at("blend.species.1")
      == `{"species":"pine","dry_kg":150.0000,"percent":75.00}`
    expect south.json_at("blend.ages.1") == `{"from_days":14,"dry_kg":150.0000,"percent":75.00}`
    expect south.json_at("blend.provisional") == "true"
    expect manager().get("/piles/west").status() == 404
  })
}

test "no age is negative when a scale's clock is ahead" {
  with_server(() => {
    expect deliver(set_up_yard(), "D1", "2027-03-01T09:04:00Z", 1_000).status() == 201
    north = manager().get("/piles/north")
    expect north.text_at("as_of") == "2027-03-01T09:04:00.000Z"
    expect north.json_at("blend.mean_age_days") == "0.00"
  })
}
