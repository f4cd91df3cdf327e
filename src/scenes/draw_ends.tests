// Correcting the end of its pile that a draw takes from.
import server/scenarios { TestClient }
import ../clients {
  add_pile, correct, december, deliver, manager, refusal, set_up_yard, transfer, void, weighing,
  withdraw,
}
import ../servers { restart_after_power_loss, with_server }
import ../summaries { end_of, hour_on, layers_of }

with scenarios

fn deliver_pine_and_birch(scale: TestClient) {
  expect deliver(scale, "A", december(1), 1_000).status() == 201
  expect deliver(scale, "B", december(2), 1_000, species: "birch").status() == 201
}

test "a corrected draw keeps its end, unless it's given another pile" {
  with_server(() => {
    scale = set_up_yard()
    expect deliver(scale, "N1", december(1), 1_000).status() == 201
    expect deliver(scale, "N2", december(2), 1_000, species: "birch").status() == 201
    expect deliver(scale, "S1", december(1), 1_000, "south", "spruce").status() == 201
    expect deliver(scale, "S2", december(2), 1_000, "south", "aspen").status() == 201
    expect withdraw(scale, "W", december(5), 400).status() == 201
    add_pile("north", "bottom")
    expect correct("W", 2, `"wet_kg":500`).status() == 201 and hour_on(5) == "250 birch, aged 3.00"
    expect correct("W", 3, `"pile":"south"`).status() == 201
    expect hour_on(5) == "250 spruce, aged 4.00"
    expect layers_of("north") == "N1:1000 N2:1000" and layers_of("south") == "S1:500 S2:1000"
    expect correct("W", 4, `"pile":"north"`).status() == 201 and hour_on(5) == "250 pine, aged 4.00"
  })
}

test "a draw's end is put right by a correction, and stays so when the draw is redone" {
  with_server(() => {
    scale = set_up_yard()
    deliver_pine_and_birch(scale)
    add_pile("north", "bottom")
    expect withdraw(scale, "W", december(3), 600).status() == 201
    expect hour_on(3) == "300 pine, aged 2.00" and end_of("W") == `"bottom"`
    expect correct("W", 2, `"end":"top"`).status() == 201
    expect hour_on(3) == "300 birch, aged 1.00" and end_of("W") == `"top"`
    expect manager().get("/tickets/W/history").text_at("items.1.details.end") == "top"
    expect correct("W", 2, `"end":"top"`).status() == 200
    for changes in [`"end":"bottom"`, `"wet_kg":600`] {
      expect refusal(correct("W", 2, changes)) == "409 wrong_revision"
    }

    expect withdraw(scale, "W", december(3), 600).status() == 200
    restart_after_power_loss()
    expect deliver(scale, "C", "2026-12-02T09:00:00Z", 200, species: "spruce").status() == 201
    expect hour_on(3) == "200 birch, 100 spruce, aged 0.99"
    expect layers_of("north") == "A:1000 B:600"
    expect manager().get("/piles/north").text_at("draws_from") == "bottom"
    expect correct("A", 2, `"end":"top"`).status() == 400
  })
}

test "a draw that's corrected back to its pile can be given its old end, and so can a transfer" {
  with_server(() => {
    scale = set_up_yard()
    deliver_pine_and_birch(scale)
    expect deliver(scale, "C", december(1), 1_000, "south", "oak").status() == 201
    expect withdraw(scale, "W", december(3), 600).status() == 201
    add_pile("north", "bottom")
    expect correct("W", 2, `"pile":"south"`).status() == 201 and hour_on(3) == "300 oak, aged 2.00"
    expect correct("W", 3, `"pile":"north","end":"top"`).status() == 201
    expect hour_on(3) == "300 birch, aged 1.00"
    expect transfer(scale, "T", december(4), 1_200, "north", "south").status() == 201
    expect layers_of("north") == "B:200" and layers_of("south") == "C:1000 A:1000 B:200"
    expect correct("T", 2, `"end":"top"`).status() == 201
    expect layers_of("north") == "A:200" and layers_of("south") == "C:1000 B:400 A:800"
  })
}

test "only a correction gives a draw's end, and only one that did shows it in the history" {
  with_server(() => {
    scale = set_up_yard()
    deliver_pine_and_birch(scale)
    with_end = weighing("W", december(3), 600).put("pile", "north").put("end", "top")
    expect scale.post("/withdrawals", with_end.finish()).status() == 400
    expect withdraw(scale, "W", december(3), 600).status() == 201
    for changes in [`"end":"side"`, `"end":null`] {
      expect correct("W", 2, changes).status() == 400
    }

    expect correct("W", 2, `"end":"top"`).status() == 201  // It's the end that it has.
    expect correct("W", 3, `"end":"bottom"`).status() == 201
    expect correct("W", 4, `"wet_kg":500`).status() == 201 and end_of("W") == `"bottom"`
    expect void("W", 5).status() == 201 and end_of("W") == "null"
    history = manager().get("/tickets/W/history")
    expect List.filled_by(5, i => history.json_at("items.{i}.details").contains(`"end"`))
      == [false, true, true, false, false]
    expect not manager().get("/tickets/A").body.contains(`"end"`)
  })
}
