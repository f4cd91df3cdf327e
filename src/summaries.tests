// Reads the server's lists and reports as short texts, for tests to compare.
import json
import server/scenarios { TestClient }
import ./clients { as_supplier, december, manager }

// Describes each item of a list, and follows its cursors to the end. The pages are small, so that
// most tests cross one.
fn read_list<T: Owned>(
  client: TestClient,
  path: Str,
  first_cursor: Str = "",
  limit: Int = 2,
  describe: fn(json.Node) -> T,
) -> List<T> {
  var items = List<T>(), cursor: Text = first_cursor
  loop {
    reply = client.get("{path}?limit={limit}&cursor={cursor}")
    expect reply.status() == 200
    page = json.parse(reply.body)
    for item in page.at("items").items() { items.push(describe(item)) }
    if reply.json_at("next") == "null" { return items }
    cursor = reply.text_at("next")
  }
}

// As in "A B".
pub fn tickets_in(client: TestClient, path: Str, first_cursor: Str = "") -> Text {
  read_list(client, path, first_cursor, item => item.at("ticket").text()).join(" ")
}

// As in "A:1000 B:400".
fn weights_in(path: Str) -> Text {
  read_list(manager(), path, item => "{item.at("ticket").text()}:{item.at("wet_kg").int()}")
    .join(" ")
}

// From the bottom to the top.
pub fn layers_of(pile: Str) -> Text { weights_in("/piles/{pile}/layers") }

pub fn refused_list() -> Text { weights_in("/refused") }

// Each item's event, with its revision or its moisture.
pub fn history_of(ticket: Str) -> Text {
  events = read_list(manager(), "/tickets/{ticket}/history", item => {
    event = item.at("event").text()
    match event {
      "result_retracted" | "agreed_retracted" => event
      "result" | "agreed" => "{event} {item.at("moisture_percent").json()}"
      else => "{event} {item.at("revision").json()}"
    }
  })

  events.join(", ")
}

// The `before` and `after` of each of a supplier's corrections.
pub fn corrections_of(supplier: Str, first_cursor: Str = "") -> List<(Text, Text)> {
  path = "/suppliers/{supplier}/corrections"
  read_list(as_supplier(supplier), path, first_cursor, limit: 1, item => {
    (item.at("before").json(), item.at("after").json())
  })
}

// Each of alder's deliveries, as in "A 44.50 agreed".
pub fn moistures_of_alder() -> Text {
  loads = read_list(manager(), "/suppliers/alder/deliveries", item => {
    marks = ["agreed", "provisional"].filter(mark => item.at(mark).bool())
    "{item.at("ticket").text()} {item.at("moisture_percent").json()}"
      + marks.map(mark => " {mark}").join("")
  })

  loads.join(", ")
}

pub fn dry_kg_of(supplier: Str) -> Text {
  manager().get("/suppliers/{supplier}/tonnage").json_at("dry_kg")
}

// The blend of the hour that starts at this day's time in December.
pub fn hour_on(day: Int) -> Text {
  feed = manager().get("/feed?from={december(day)}&hours=1")
  species = List.filled_by(feed.int_at("hours.0.blend.species.size"), index => {
    share = "hours.0.blend.species.{index}"
    "{feed.json_at("{share}.dry_kg").trim_suffix(".0000")} {feed.text_at("{share}.species")}"
  })

  "{species.join(", ")}, aged {feed.json_at("hours.0.blend.mean_age_days")}"
}

pub fn end_of(ticket: Str) -> Text { manager().get("/tickets/{ticket}").json_at("end") }
