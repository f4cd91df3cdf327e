// Suppliers, and their tonnage, deliveries and corrections.
import json
import server/scenarios
import ../clients {
  add_supplier, as_supplier, correct, december, deliver, february, manager, post_moisture, refusal,
  set_up_yard, void, with_key, write_off,
}
import ../servers { with_server }
import ../summaries { corrections_of, tickets_in }

with scenarios

test "suppliers are listed a page at a time" {
  with_server(() => {
    for name in ["birchwood", "alder"] { add_supplier(name) }
    first = manager().get("/suppliers?limit=1")
    expect first.json_at("items") == `[{"supplier":"alder","company":"alder Ltd"}]`
    last = manager().get("/suppliers?limit=1&cursor={first.text_at("next")}")
    expect last.body == `{"items":[{"supplier":"birchwood","company":"birchwood Ltd"}],"next":null}`
  })
}

test "a supplier sees the dry tonnage that they delivered in a period" {
  with_server(() => {
    (scale, lab, alder) = (set_up_yard(), with_key("lab"), as_supplier("alder"))
    for day in 1..=3 {
      expect deliver(scale, "D{day}", february(day), 30_001).status() == 201
    }

    expect post_moisture(lab, "D2", "47.31").status() == 204
    expect write_off(manager(), "X1", february(4), 40_000).status() == 201
    expect alder.get("/suppliers/alder/tonnage").body
      == `{"supplier":"alder","company":"alder Ltd","provisional":true,"loads":3,"wet_kg":90003,`
        + `"dry_kg":45808.5269,"estimated_dry_kg":30001.0000,"dry_tonnes":45.809}`

    period = "from={february(2)}&to={february(3)}"
    tonnage = alder.get("/suppliers/alder/tonnage?{period}")
    expect tonnage.json_at("dry_tonnes") == "15.808" and tonnage.json_at("provisional") == "false"
    listed = alder.get("/suppliers/alder/deliveries?{period}")
    expect listed.int_at("items.size") == 1
      and listed.json_at("items.0.moisture_percent") == "47.31"
  })
}

test "a load from the first year is in its supplier's tonnage, and a backward period is empty" {
  with_server(() => {
    (scale, alder) = (set_up_yard(), as_supplier("alder"))
    expect deliver(scale, "D1", "2020-01-01T00:00:00Z", 1_000).status() == 201
    expect deliver(scale, "D2", "2027-03-01T09:04:00Z", 1).status() == 201
    expect alder.get("/suppliers/alder/tonnage").json_at("dry_tonnes") == "0.501"
    backward = "from={february(2)}&to=0001-01-01T00:00:00Z"
    expect alder.get("/suppliers/alder/tonnage?{backward}").int_at("loads") == 0
  })
}

test "loads that were weighed at the same time all count, however their tickets sort" {
  with_server(() => {
    scale = set_up_yard()
    tickets = ["D9", "D10", "d1", "D1", "D1-", "D1_", "D1A", "0", "_"]
    for ticket in tickets {
      expect deliver(scale, ticket, february(1), 1).status() == 201
    }

    expect manager().get("/suppliers/alder/tonnage").int_at("loads") == tickets.size
  })
}

test "a supplier's pages have only their own loads, even with another's cursor" {
  with_server(() => {
    scale = set_up_yard()
    suppliers = ["acer", "alder", "alder-2"]
    for supplier in suppliers {
      add_supplier(supplier)
      for day in 1..=2 {
        expect deliver(scale, "{supplier}_{day}", february(day), 1, supplier: supplier).status()
          == 201
      }
    }

    alder = as_supplier("alder")
    for (owner, tickets) in [("acer", "alder_1 alder_2"), ("alder", "alder_2"), ("alder-2", "")] {
      cursor = manager().get("/suppliers/{owner}/deliveries?limit=1").text_at("next")
      expect tickets_in(alder, "/suppliers/alder/deliveries", cursor) == tickets
    }
  })
}

test "a supplier sees nothing of another's, even one with a longer form of their name" {
  with_server(() => {
    (scale, alder) = (set_up_yard(), as_supplier("alder"))
    add_supplier("alder-2")
    expect deliver(scale, "D1", february(1), 1_000, supplier: "alder-2").status() == 201
    expect alder.get("/suppliers/alder/tonnage?from={february(1)}").int_at("loads") == 0
    expect manager().get("/suppliers/alder-2/tonnage").int_at("loads") == 1
    expect manager().get("/suppliers/oak/tonnage").status() == 404
    for report in ["tonnage", "deliveries"] {
      expect alder.get("/suppliers/alder-2/{report}").status() == 403
      expect alder.get("/suppliers/oak/{report}").status() == 403
      expect scale.get("/suppliers/alder/{report}").status() == 403
    }
  })
}

test "a mistyped period is refused, and isn't taken for all time" {
  with_server(() => {
    (scale, alder) = (set_up_yard(), as_supplier("alder"))
    expect deliver(scale, "A", december(1), 1_000).status() == 201
    expect deliver(scale, "B", december(5), 1_000).status() == 201
    expect alder.get("/suppliers/alder/tonnage?from=2026-12-05T00:00:00Z").int_at("loads") == 1
    expect alder.get("/suppliers/alder/tonnage").int_at("loads") == 2
    for report in ["tonnage", "deliveries"] {
      for (field, rest) in [
        ("form", "=2026-12-05T00:00:00Z"),
        ("from", "="),
        ("to", "="),
        ("to", ""),
      ] {
        reply = alder.get("/suppliers/alder/{report}?{field}{rest}")
        expect refusal(reply) == "400 bad_request"
        expect reply.text_at("field") == field and reply.text_at("message").starts_with(field)
      }
    }

    page = alder.get("/suppliers/alder/deliveries?cursor=&limit=1")
    expect page.text_at("items.0.ticket") == "A" and page.json_at("next") != "null"
    expect alder.get("/suppliers/oak/tonnage?form=").status() == 403
    expect manager().get("/suppliers?form=").status() == 200
  })
}

type QueryName = from | to | cursor | limit | other(Text)
data QueryPart { name: QueryName, is_empty: Bool }
type Query = List<QueryPart> where it.size <= 3

fn QueryPart.pair(self) -> (Text, Text) {
  (name, value): (Text, Text) = match @name {
    :from => ("from", december(2))
    :to => ("to", december(4))
    :cursor => ("cursor", "")
    :limit => ("limit", "9")
    :other(text) => (text, december(2))
  }

  (name, if @is_empty { "" } else { value })
}

test "each part of a supplier's query is either obeyed, or named in a refusal" (query: Query) {
  with_server(() => {
    (scale, alder) = (set_up_yard(), as_supplier("alder"))
    days = [december(1), december(3), december(5)]
    for number, at in days { expect deliver(scale, "D{number}", at, 1).status() == 201 }

    sent = Map.of(query, part => part.pair())
    text = sent.map((name, value) => "{name.percent_encode()}={value}").join("&")
    for report in ["tonnage", "deliveries"] {
      wrong = sent.keys().filter(name => match name {
        "from" | "to" => sent.get(name) == ""
        "cursor" => report == "tonnage"
        "limit" => report == "tonnage" or sent.get(name) != "9"
        else => true
      })

      reply = alder.get("/suppliers/alder/{report}?{text}")
      if wrong.is_empty() {
        (start, end) = (sent.get("from") else december(1), sent.get("to") else december(6))
        expect reply.int_at(if report == "tonnage" { "loads" } else { "items.size" })
          == days.count(at => start <= at < end)
      } else {
        expect reply.status() == 400
        expect wrong.has(json.parse(reply.body).at("field").opt_text() else "")
      }
    }
  })
}

fn pine_on_the_first(wet_kg: Int) -> Text {
  "\{\"at\":\"2026-12-01T08:00:00.000Z\",\"species\":\"pine\",\"wet_kg\":{wet_kg}}"
}

test "a supplier sees each correction that moved their account, and only their side of it" {
  with_server(() => {
    scale = set_up_yard()
    add_supplier("rowan")
    expect deliver(scale, "A", december(1), 1_000).status() == 201
    expect correct("A", 2, `"pile":"south"`).status() == 201
    expect correct("A", 3, `"supplier":"rowan","wet_kg":900`).status() == 201
    expect manager().get("/suppliers/alder/tonnage").int_at("loads") == 0
    expect manager().get("/suppliers/rowan/tonnage").json_at("dry_kg") == "450.0000"
    expect void("A", 4).status() == 201 and void("A", 4).status() == 200
    recorded_at = manager().get("/tickets/A/history").text_at("items.2.recorded_at")
    expect manager().get("/suppliers/alder/corrections").json_at("items")
      == "[\{\"ticket\":\"A\",\"recorded_at\":\"{recorded_at}\","
        + "\"before\":{pine_on_the_first(1_000)},\"after\":null}]"

    expect corrections_of("alder") == [(pine_on_the_first(1_000), "null")]
    expect corrections_of("rowan")
      == [("null", pine_on_the_first(900)), (pine_on_the_first(900), "null")]
    rowan = as_supplier("rowan")
    for path in ["/suppliers/alder/corrections", "/tickets/A/history"] {
      expect rowan.get(path).status() == 403
    }

    expect manager().get("/suppliers/oak/corrections").status() == 404
  })
}

test "a supplier's corrections are in the order they were made, even with another's cursor" {
  with_server(() => {
    scale = set_up_yard()
    add_supplier("acer")
    for supplier in ["acer", "alder"] {
      for (number, wet_kg) in [(2, 5), (1, 7)] {
        ticket = "{supplier}-{number}"
        expect deliver(scale, ticket, december(1), 9, supplier: supplier).status() == 201
        expect correct(ticket, 2, "\"wet_kg\":{wet_kg}").status() == 201
      }
    }

    cursor = manager().get("/suppliers/acer/corrections?limit=1").text_at("next")
    expect corrections_of("alder", each("", cursor)).map(item => item.1)
      == [pine_on_the_first(5), pine_on_the_first(7)]
  })
}
