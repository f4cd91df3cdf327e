// Scenes on the data that earlier versions of the server saved. src/servers.tests says what each
// has.
import server/scenarios
import ../clients {
  add_supplier, agree, correct, december, deliver, february, key_behind, manager, post_moisture,
  refusal, retract_result, to_day, transfer, void, with_key, withdraw, write_off,
}
import ../servers {
  fifth_data, first_data, fourth_data, restart_after_power_loss, second_data, third_data, with_data,
}
import ../summaries {
  end_of, history_of, hour_on, layers_of, moistures_of_alder, refused_list, tickets_in,
}

with scenarios

test "a stored load from before 2020 stays, and can be sent again, tested and drawn" {
  with_data(first_data, () => {
    scale = with_key("scale")
    expect deliver(scale, "D0", "1970-01-01T00:00:00Z", 1_000, "east").status() == 200
    expect refusal(deliver(scale, "D0", "1970-01-01T00:00:00Z", 1, "east")) == "409 ticket_reused"
    expect post_moisture(with_key("lab"), "D0", "40").status() == 204
    expect manager().get("/suppliers/alder/tonnage").json_at("dry_tonnes") == "1.650"
    expect withdraw(scale, "W2", february(1), 1_800, "east").status() == 201
  })
}

test "a ticket is refused if it would redo a draw that the first version saved" {
  with_data(first_data, () => {
    scale = with_key("scale")
    for reply in [
      deliver(scale, "N", december(2), 1, "east"),
      deliver(scale, "N", december(4), 1, "north"),
      withdraw(scale, "N", december(4), 1, "north"),
      write_off(manager(), "N", december(6), 1, "south"),
      transfer(scale, "N", december(6), 1, "east", "south"),
      transfer(scale, "N", december(6), 1, "south", "east"),
    ] {
      expect refusal(reply) == "409 too_late"
    }

    expect layers_of("north") == "D1:700 D3:100" and layers_of("south") == "D1:200"
    expect layers_of("east") == "D2:1000 D0:800"
  })
}

test "from the time of a pile's last old draw, its old layers are drawn and redrawn" {
  with_data(first_data, () => {
    scale = with_key("scale")
    expect transfer(scale, "T2", december(9), 300, "north", "south").status() == 201
    expect withdraw(scale, "W2", december(10), 350, "south").status() == 201
    expect deliver(scale, "B", december(5), 150, species: "birch").status() == 201
    expect hour_on(10) == "25 birch, 150 pine, aged 6.14"
    expect layers_of("north") == "D1:650" and layers_of("south") == "B:100 D1:50"
  })
}

test "the draws that the second version saved are redone by a late ticket" {
  with_data(second_data, () => {
    expect layers_of("south") == "S1:10 C:1 S2:10 C:4 B:6"
    expect hour_on(6) == "50 birch, 60 pine, aged 4.55"
    expect deliver(with_key("scale"), "N", december(4), 3, species: "larch").status() == 201
    restart_after_power_loss()
    expect layers_of("south") == "S1:10 N:1 S2:10 N:2 C:5 B:3"
    expect layers_of("north") == "A:400 B:397" and hour_on(6) == "50 birch, 60 pine, aged 4.55"
  })
}

test "a correction is refused if it would change or redo a draw that the first version saved" {
  with_data(first_data, () => {
    expect withdraw(with_key("scale"), "N", december(10), 1).status() == 201
    for reply in [
      correct("W1", 2, `"wet_kg":100`),
      correct("T1", 2, to_day(10)),
      correct("X1", 2, `"end":"top"`),
      void("W1", 2),
      correct("D1", 2, `"wet_kg":1001`),
      correct("D1", 2, to_day(10)),
      void("D2", 2),
      correct("D3", 2, to_day(4)),
      correct("D3", 2, `"pile":"south",` + to_day(6)),
      correct("N", 2, to_day(4)),
    ] {
      expect refusal(reply) == "409 too_late"
    }

    add_supplier("rowan")
    expect correct("D0", 2, `"supplier":"rowan","at":"1970-01-01T00:00:00Z"`).status() == 201
    expect manager().get("/suppliers/rowan/tonnage").int_at("wet_kg") == 1_000
    expect correct("X1", 2, `"reason":"mould"`).status() == 201
    expect correct("D3", 2, `"wet_kg":50`).status() == 201
    expect layers_of("north") == "D1:700 D3:49" and layers_of("east") == "D2:1000 D0:800"
  })
}

test "an old load that ties with one of the first version's draws goes by the order of posting" {
  with_data(second_data, () => {
    expect refusal(correct("F2", 2, `"wet_kg":200`)) == "409 too_late"
    expect refusal(correct("E2", 2, `"pile":"west"`)) == "409 too_late"

    // W3 took all of E2, so it has no layer.
    expect correct("E2", 2, `"wet_kg":700`).status() == 201 and layers_of("east") == "E1:900 E2:100"
    expect void("E2", 3).status() == 201 and layers_of("east") == "E1:300"
  })
}

test "a draw that the second version saved keeps its place, even when it takes more layers" {
  with_data(second_data, () => {
    expect correct("T1", 2, `"wet_kg":506`).status() == 201
    expect layers_of("south") == "S1:10 C:5 B:500 A:1 S2:10 A:10"
    expect correct("S2", 2, `"wet_kg":20`).status() == 201
    expect layers_of("south") == "S1:10 C:5 B:500 A:1 S2:20 A:10"
  })
}

test "stored draws that look alike each keep their own end, whichever is corrected first" {
  with_data(second_data, () => {
    expect withdraw(with_key("scale"), "W0", december(6), 100).status() == 201
    (first, second) = each(("W1", "W2"), ("W2", "W1"))
    expect correct(first, 2, `"wet_kg":99`).status() == 201
    expect correct(first, 3, `"wet_kg":100`).status() == 201
    expect void(second, 2).status() == 201
    expect layers_of("north") == if second == "W1" { "A:400 B:394" } else { "A:300 B:494" }
  })
}

test "a draw that the first version saved has no end to show or correct" {
  with_data(first_data, () => {
    for ticket in ["W1", "T1"] {
      expect end_of(ticket) == "null"
      for changes in [`"end":"top"`, `"end":"bottom"`] {
        expect refusal(correct(ticket, 2, changes)) == "409 too_late"
      }
    }

    expect end_of("X1") == `"bottom"` and correct("X1", 2, `"end":"bottom"`).status() == 201
  })
}

test "stored draws that look alike each show their own end, which can be corrected" {
  with_data(second_data, () => {
    expect end_of("W2") == `"top"` and end_of("W1") == `"bottom"`
    (ticket, end, layers) = each(("W1", "top", "A:500 B:294"), ("W2", "bottom", "A:300 B:494"))
    expect correct(ticket, 2, "\"end\":\"{end}\"").status() == 201
    expect end_of("W1") == "\"{end}\"" and end_of("W2") == end_of("W1")
    expect layers_of("north") == layers
  })
}

test "a stored result has no sender or time, and outlasts a retest" {
  with_data(second_data, () => {
    lab = with_key("lab")
    for (percent, history) in [
      ("45", "posted 1, result 45.00"),
      ("46", "posted 1, result 45.00, result 46.00"),
    ] {
      expect post_moisture(lab, "E1", percent).status() == 204
      expect history_of("E1") == history
      expect manager().get("/tickets/E1/history").json_at("items.1")
        == `{"event":"result","by":null,"recorded_at":null,"moisture_percent":45.00}`
    }
  })
}

test "a stored result stays in the history of a load that's voided" {
  with_data(second_data, () => {
    expect correct("A", 2, `"species":"fir"`).status() == 201
    expect history_of("A") == "posted 1, result 40.00, corrected 2"
    expect void("A", 3).status() == 201
    expect history_of("A") == "posted 1, result 40.00, corrected 2, voided 3"
    expect manager().get("/tickets/A/history").json_at("items.1.by") == "null"
  })
}

test "the results and corrections that the third version saved are read back" {
  with_data(third_data, () => {
    expect history_of("A") == "posted 1, result 40.00" and history_of("V") == "posted 1, voided 2"
    expect history_of("B") == "posted 1, corrected 2" and layers_of("north") == "A:1000 B:1500"
    expect manager().get("/suppliers/alder/tonnage").json_at("dry_kg") == "1600.0000"
    expect tickets_in(with_key("lab"), "/untested") == "B"
  })
}

test "the figures and corrections that the fourth version saved are read back" {
  with_data(fourth_data, () => {
    expect history_of("A") == "posted 1, agreed 45.00, result 40.00"
    expect moistures_of_alder() == "A 40.00, B 45.00 agreed"
    expect correct("W", 2, `"wet_kg":600`).status() == 200
    expect correct("X", 2, `"end":"bottom"`).status() == 200
    expect layers_of("north") == "A:900 B:400"
  })
}

test "a load that any earlier version saved can be given a figure, unless it has a result" {
  (files, ticket, dry_kg) = each(
    (first_data, "D0", "600.0000"),
    (second_data, "B", "300.0000"),
    (third_data, "B", "1200.0000"),
  )

  with_data(files, () => {
    lab = with_key("lab")
    untested = tickets_in(lab, "/untested").words().list()
    expect untested.has(ticket) and agree(ticket, "40").status() == 204
    restart_after_power_loss()
    expect manager().get("/deliveries/{ticket}").json_at("balance.delivered_dry_kg") == dry_kg
    expect tickets_in(lab, "/untested") == untested.filter(other => other != ticket).join(" ")
    if ticket == "B" { expect refusal(agree("A", "45")) == "409 already_tested" }
  })
}

test "a result that any earlier version saved can be taken back, and stays in the history" {
  (files, ticket, history) = each(
    (second_data, "E1", "posted 1, result 45.00"),  // The first version saved this one.
    (second_data, "A", "posted 1, result 40.00"),
    (third_data, "A", "posted 1, result 40.00"),
    (fourth_data, "A", "posted 1, agreed 45.00, result 40.00"),
  )

  with_data(files, () => {
    lab = with_key("lab")
    result = manager().get("/tickets/{ticket}/history").json_at("items.1")
    expect retract_result(lab, ticket).status() == 204
    restart_after_power_loss()
    expect tickets_in(lab, "/untested").words().has(ticket)
    expect manager().get("/tickets/{ticket}/history").json_at("items.1") == result
    expect agree(ticket, "41").status() == 204 and post_moisture(lab, ticket, "40").status() == 204
    expect history_of(ticket) == "{history}, result_retracted, agreed 41.00, result 40.00"
  })
}

test "a key that an earlier version saved can be looked up, unless that version revoked it" {
  with_data(fourth_data, () => {
    lab = key_behind(manager(), "A", item: 2)
    expect lab.text_at("label") == "Laboratory" and lab.json_at("revoked") == "false"
    expect key_behind(manager(), "A").status() == 404
  })
}

test "the retractions, ends and other records that the fifth version saved are read back" {
  with_data(fifth_data, () => {
    expect history_of("A") == "posted 1, agreed 45.00, agreed_retracted, result 40.00"
    expect history_of("B") == "posted 1, result 42.00, result_retracted, agreed 44.00"
    expect moistures_of_alder() == "A 40.00, B 44.00 agreed, C null provisional"
    expect tickets_in(with_key("lab"), "/untested") == "C"
    expect end_of("W") == `"bottom"` and layers_of("north") == "A:400 B:1000 C:1000"
    expect refused_list() == "R:5000"
    expect key_behind(manager(), "A").json_at("revoked") == "true"
  })
}

test "the laboratory's list goes on from a cursor that an earlier build gave" {
  with_data(first_data, () => {
    (lab, cursor) = (with_key("lab"), "Ys3oe6CARDA")
    expect tickets_in(lab, "/untested", cursor) == "D1 D3"
    expect lab.get("/untested?limit=2").text_at("next") == cursor
  })
}
