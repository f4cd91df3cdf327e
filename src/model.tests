// A slow, plain yard that follows every wet kilogram by itself. It calls none of the server's code.
import json
import random
import time
import server/scenarios { Reply, TestClient }
import ./clients { manager, refusal }

type Pile = north | south | east
type Species = birch | pine
type Supplier = alder | alderney  // One name starts with the other.
type Kg = Int where 1 <= it <= 9
type Day = Int where 1 <= it <= 5  // Tickets come in any order of days, and often tie.
type MoisturePercent = Int where 0 <= it <= 99

pub type Step =
  | deliver(Day, Kg, Pile, Species, Supplier)
  | transfer(Day, Kg, Pile, to_next: Bool)
  | withdraw(Day, Kg, Pile)
  | write_off(Day, Kg, Pile, from_top: Bool)
  | test_load(which: u8, MoisturePercent)
  | agree(which: u8, MoisturePercent)
  | retract_result(which: u8)
  | retract_figure(which: u8)
  | change_equipment(Pile, from_top: Bool)
  | correct(which: u8, Edit)
  | void(which: u8)
  | reuse_refused_id(which: u8, Day, Kg, Pile, is_delivery: Bool)
  | dismiss(which: u8)

// Only the fields that suit the ticket are sent.
data Edit {
  day: Day? = none,
  kg: Kg? = none,
  pile: Pile? = none,
  to_pile: Pile? = none,
  species: Species? = none,
  supplier: Supplier? = none,
  from_top: Bool? = none,
}

// The piles start with some chips, so that most generated draws have something to take.
pub const opening_stock: List<Step> = [
  :deliver(1, 9, :north, :pine, :alder),
  :deliver(2, 5, :north, :birch, :alderney),
  :deliver(1, 7, :south, :birch, :alder),
  :deliver(2, 8, :south, :pine, :alderney),
  :deliver(2, 6, :east, :birch, :alder),
]

pub fn random_steps(seed: Int, count: Size) -> List<Step> {
  var rng = random.new(u64(seed)), steps = List<Step>()
  for _ in 0..count {
    (day, kg, pile) = (1 + rng.below(5), 1 + rng.below(9), Pile.all[rng.below(3)])
    is_heads = rng.below(2) == 0
    steps.push(match rng.below(12) {
      0..=3 => :deliver(day, kg, pile, Species.all[rng.below(2)], Supplier.all[rng.below(2)])
      4..=6 => :transfer(day, kg, pile, is_heads)
      7 | 8 => :withdraw(day, kg, pile)
      9 => :write_off(day, kg, pile, is_heads)
      10 => :test_load(u8(rng.below(256)), rng.below(100))
      else => :change_equipment(pile, is_heads)
    })
  }

  steps
}

fn sometimes<T>(edit rng: random.Rng, take value: T) -> T? {
  if rng.below(3) == 0 { value } else { none }
}

// Puts a correction or a void after every second step.
pub fn with_corrections(steps: [Step], seed: Int) -> List<Step> {
  var rng = random.new(u64(seed)), mixed = List<Step>()
  for index, step in steps {
    mixed.push(step)
    if index % 2 == 0 { continue }
    (which, day, kg) = (u8(rng.below(256)), 1 + rng.below(5), 1 + rng.below(9))
    (pile, to_pile) = (Pile.all[rng.below(3)], Pile.all[rng.below(3)])
    (species, supplier) = (Species.all[rng.below(2)], Supplier.all[rng.below(2)])
    from_top = rng.below(2) == 0
    change = Edit {
      day: sometimes<Day>(edit rng, day),
      kg: sometimes<Kg>(edit rng, kg),
      pile: sometimes(edit rng, pile),
      to_pile: sometimes(edit rng, to_pile),
      species: sometimes(edit rng, species),
      supplier: sometimes(edit rng, supplier),
      from_top: sometimes(edit rng, from_top),
    }

    mixed.push(if rng.below(5) == 0 { :void(which) } else { :correct(which, change) })
  }

  mixed
}

// Puts an agreed figure after every third step. There are few, so that some are sent again.
pub fn with_figures(steps: [Step], seed: Int) -> List<Step> {
  var rng = random.new(u64(seed)), mixed = List<Step>()
  for index, step in steps {
    mixed.push(step)
    if index % 3 == 0 {
      mixed.push(:agree(u8(rng.below(256)), 40 + 5 * rng.below(3)))
    }
  }

  mixed
}

// After each step, one of two loads is tested, agreed or corrected, or has something taken back. So
// their histories get long, and have each kind of item after each other kind.
pub fn with_retractions(steps: [Step], seed: Int) -> List<Step> {
  var rng = random.new(u64(seed)), mixed = List<Step>()
  for step in steps {
    mixed.push(step)
    (which, percent) = (u8(2 * rng.below(2)), 40 + 5 * rng.below(2))
    mixed.push(match rng.below(9) {
      0 | 1 => :test_load(5 * which, percent)
      2 | 3 => :agree(which, percent)
      4 | 5 => :retract_result(which)
      6 | 7 => :retract_figure(which)
      else => :correct(which, Edit { species: :birch })
    })
  }

  mixed
}

// Puts a heavy withdrawal after every second step, and often reuses or dismisses a refused one's
// id.
pub fn with_refused_withdrawals(steps: [Step], seed: Int) -> List<Step> {
  var rng = random.new(u64(seed)), mixed = List<Step>()
  for index, step in steps {
    mixed.push(step)
    (which, day, pile) = (u8(rng.below(256)), 1 + rng.below(5), Pile.all[rng.below(3)])
    if index % 2 == 0 { mixed.push(:withdraw(day, 9, pile)) }
    match rng.below(8) {
      0 => mixed.push(:dismiss(which))
      1..=3 => mixed.push(:reuse_refused_id(which, day, 1 + rng.below(9), pile, rng.below(4) == 0))
      else => {}
    }
  }

  mixed
}

// `day` is when it was laid in its pile, fed or written off.
data Kilogram { ticket: Text, species: Species, supplier: Supplier, delivered_day: Int, day: Int }

type Destination = pile(Pile) | mill | waste
type Action = lay(Kilogram) | draw(from_top: Bool, Destination)

data Ticket {
  id: Text,
  day: Int,
  kg: Int,
  pile: Pile,
  action: Action,
  revision: Int = 1,
  is_void: Bool = false,
}

pub data Model {
  accepted: List<Ticket> = [],  // as they now stand, in the order of posting
  draws_from_top: List<Bool> = [true, false, true],
  results: Map<Text, Int> = Map(),
  figures: Map<Text, Int> = Map(),  // the last that was agreed for each load, even if it's tested
  refused: Map<Text, Ticket> = Map(),  // the withdrawals that a manager should be shown
  // each ticket's id with an item of its history, as they happened
  events: List<(Text, Text)> = [],
  // The rest is worked out afresh from the accepted tickets.
  piles: List<List<Kilogram>> = [[], [], []],  // each from its bottom up
  delivered: List<Kilogram> = [],
  fed: List<Kilogram> = [],
  written_off: List<Kilogram> = [],
}

// Returns false if the pile runs out.
fn Model.carry_out(edit self, ticket: Ticket) -> Bool {
  for _ in 0..ticket.kg {
    edit stack = @piles[Int(ticket.pile)]
    match ticket.action {
      :lay(kilogram) => {
        stack.push(kilogram)
        @delivered.push(kilogram)
      }
      :draw(from_top, destination) => {
        if stack.is_empty() { return false }
        kilogram = Kilogram {
          ..stack.remove(if from_top { stack.size - 1 } else { 0 }),
          day: ticket.day,
        }

        match destination {
          :pile(other) => @piles[Int(other)].push(kilogram)
          :mill => @fed.push(kilogram)
          :waste => @written_off.push(kilogram)
        }
      }
    }
  }

  true
}

// Starts from an empty yard, and carries out these tickets in the order of weighing. If one finds
// too little, this returns it and changes nothing.
fn Model.replay(edit self, take accepted: List<Ticket>) -> Ticket? {
  var afresh = Model {
    accepted,
    draws_from_top: @draws_from_top,
    results: @results,
    figures: @figures,
    refused: @refused,
    events: @events,
  }

  for next in accepted.sorted_by(other => other.day) {
    if not next.is_void and not afresh.carry_out(next) { return next }
  }

  self = afresh
  none
}

// The server has to refuse a ticket if any would then find too little, and say which.
fn Model.post(edit self, ticket: Ticket, reply: Reply) {
  if @replay(@accepted + [ticket]) is some(short) {
    expect refusal(reply) == "409 too_little"
    expect reply.text_at("message").contains("weighed later") == (short.day > ticket.day)
    if ticket.action is :draw(_, :mill) { @refused[ticket.id] = ticket }
  } else {
    expect reply.status() == 201
    _ = @refused.swap_remove(ticket.id)
    @events.push((ticket.id, "posted"))
  }
}

// Returns the ticket with this change, and the `changes` that ask for it.
fn Model.edited(self, was: Ticket, change: Edit) -> (Ticket, Text) {
  (day, kg, pile) = (change.day else was.day, change.kg else was.kg, change.pile else was.pile)
  var fields = List<(Str, Text?)>()
  fields.push(("at", change.day.map(new_day => midnight(new_day))))
  pile_field = if was.action is :draw(_, :pile(_)) { "from_pile" } else { "pile" }
  fields.push((pile_field, change.pile.map(new_pile => "{new_pile}")))
  action: Action = match was.action {
    :lay(kilogram) => {
      fields.push(("species", change.species.map(species => "{species}")))
      fields.push(("supplier", change.supplier.map(supplier => "{supplier}")))
      species = change.species else kilogram.species
      supplier = change.supplier else kilogram.supplier
      :lay(Kilogram { ..kilogram, species, supplier, delivered_day: day, day })
    }
    :draw(from_top, :waste) => {
      fields.push(("end", change.from_top.map(is_top => end_name(is_top))))
      :draw(change.from_top else from_top, :waste)
    }
    :draw(from_top, destination) => {
      fields.push(("end", change.from_top.map(is_top => end_name(is_top))))
      is_top =
        change.from_top else (if pile == was.pile { from_top } else { @draws_from_top[Int(pile)] })
      if destination is :pile(_) and change.to_pile is some(other) {
        fields.push(("to_pile", "{other}"))
        :draw(is_top, :pile(other))
      } else {
        :draw(is_top, destination)
      }
    }
  }

  var members = fields.filter_map(((name, value)) => value.map(text => "\"{name}\":\"{text}\""))
  if change.kg is not none or members.is_empty() { members.push("\"wet_kg\":{kg}") }
  (Ticket { ..was, day, kg, pile, action }, members.join(","))
}

// Voids the ticket if there's no `change`.
fn Model.correct(edit self, which: u8, change: Edit?) {
  index = Int(which) % @accepted.size
  was = @accepted[index]
  revision = was.revision + 1
  (ticket, reply) = if change is some(asked) {
    (edited, changes) = @edited(was, asked)
    (edited, clients.correct(was.id, revision, changes))
  } else {
    (Ticket { ..was, is_void: true }, clients.void(was.id, revision))
  }

  var accepted = copy @accepted
  accepted[index] = Ticket { ..ticket, revision }
  if was.is_void {
    expect refusal(reply) == "409 voided"
  } else if ticket.action is :draw(_, :pile(other)) and other == ticket.pile {
    expect refusal(reply) == "422 same_pile"
  } else if @replay(accepted) is not none {
    expect refusal(reply) == "409 too_little"
  } else {
    expect reply.status() == 201
    @events.push((was.id, if change is none { "voided" } else { "corrected" }))
  }
}

// This may pick any ticket, even one that's void or isn't a delivery.
fn Model.agree(edit self, which: u8, percent: Int) {
  ticket = @accepted[Int(which) % @accepted.size]
  reply = clients.agree(ticket.id, "{percent}")
  if ticket.is_void or ticket.action is not :lay(_) {
    expect reply.status() == 404
  } else if @results.has(ticket.id) {
    expect refusal(reply) == "409 already_tested"
  } else {
    expect reply.status() == 204
    if @figures.get(ticket.id) != percent { @events.push((ticket.id, "agreed")) }
    @figures[ticket.id] = percent
  }
}

// The laboratory takes back a result, and a manager a figure. This too may pick any ticket.
fn Model.retract(edit self, which: u8, is_result: Bool, lab: TestClient) {
  ticket = @accepted[Int(which) % @accepted.size]
  id = ticket.id
  reply = if is_result {
    clients.retract_result(lab, id)
  } else {
    clients.retract_figure(manager(), id)
  }

  if ticket.is_void or ticket.action is not :lay(_) {
    expect reply.status() == 404
    return
  }

  expect reply.status() == 204
  has_figure = @figures.has(id) and not @results.has(id)
  if not (if is_result { @results.has(id) } else { has_figure }) { return }
  _ = @results.swap_remove(id)
  _ = @figures.swap_remove(id)
  @events.push((id, if is_result { "result_retracted" } else { "agreed_retracted" }))
}

fn Model.refused_id(self, which: u8) -> Text? {
  if @refused.is_empty() { none } else { @refused.keys()[Int(which) % @refused.size] }
}

fn end_name(from_top: Bool) -> Text {
  if from_top { "top" } else { "bottom" }
}

// How long before the reports each day is. So ages fall in every band, and often on its edge.
table days_ago(day: Int) -> Int {
  1    => 90
  2    => 60
  3    => 30
  4    => 13
  else => 7
}

// The midnight after a scene starts.
pub fn report_time() -> Moment {
  time.parse("2027-03-02T00:00:00Z") else panic("a valid time")
}

fn midnight(day: Int) -> Text { time.format(report_time() - 24h * days_ago(day)) }

// Takes a step in both the model and the server.
pub fn Model.run(edit self, step: Step, ticket: Str, scale: TestClient, lab: TestClient) {
  match step {
    :deliver(day, kg, pile, species, supplier) => {
      kilogram = Kilogram { ticket, species, supplier, delivered_day: day, day }
      reply =
        clients.deliver(scale, ticket, midnight(day), kg, pile.name, species.name, supplier.name)
      @post(Ticket { id: ticket, day, kg, pile, action: :lay(kilogram) }, reply)
    }
    :transfer(day, kg, pile, to_next) => {
      other = Pile.all[(Int(pile) + if to_next { 1 } else { 2 }) % 3]
      action = Action.draw(@draws_from_top[Int(pile)], :pile(other))
      reply = clients.transfer(scale, ticket, midnight(day), kg, pile.name, other.name)
      @post(Ticket { id: ticket, day, kg, pile, action }, reply)
    }
    :withdraw(day, kg, pile) => {
      reply = clients.withdraw(scale, ticket, midnight(day), kg, pile.name)
      @post(
        Ticket { id: ticket, day, kg, pile, action: :draw(@draws_from_top[Int(pile)], :mill) },
        reply,
      )
    }
    :write_off(day, kg, pile, from_top) => {
      reply = clients.write_off(manager(), ticket, midnight(day), kg, pile.name, end_name(from_top))
      @post(Ticket { id: ticket, day, kg, pile, action: :draw(from_top, :waste) }, reply)
    }
    :test_load(which, percent) => if not @delivered.is_empty() {
      tested = @delivered[Int(which) % @delivered.size].ticket
      if @results.get(tested) != percent { @events.push((tested, "result")) }
      @results[tested] = percent
      expect clients.post_moisture(lab, tested, "{percent}").status() == 204
    }
    :agree(which, percent) => @agree(which, percent)
    :retract_result(which) => @retract(which, true, lab)
    :retract_figure(which) => @retract(which, false, lab)
    :change_equipment(pile, from_top) => {
      @draws_from_top[Int(pile)] = from_top
      clients.add_pile(pile.name, end_name(from_top))
    }
    :correct(which, change) => @correct(which, change)
    :void(which) => @correct(which, none)
    :reuse_refused_id(which, day, kg, pile, is_delivery) => {
      again: Step = if is_delivery {
        :deliver(day, kg, pile, :pine, :alder)
      } else {
        :withdraw(day, kg, pile)
      }

      @run(again, @refused_id(which) else ticket, scale, lab)
    }
    :dismiss(which) => {
      id = @refused_id(which) else ticket
      expect manager().delete("/refused/{id}").status()
        == if @refused.swap_remove(id) is none { 404 } else { 204 }
    }
  }
}

fn Model.moisture(self, ticket: Str) -> Int? { @results.get(ticket) else @figures.get(ticket) }

// In hundredths of a kilogram.
fn Model.dry(self, chips: [Kilogram]) -> Int {
  chips.sum(kilogram => 100 - (@moisture(kilogram.ticket) else 50))
}

fn Model.dry_text(self, chips: [Kilogram]) -> Text { "{hundredths(@dry(chips))}00" }

fn hundredths(count: Int) -> Text { "{count / 100}.{(count % 100).zero_pad(2)}" }

// To two places, with a half rounded up.
fn ratio_text(above: Int, below: Int) -> Text { hundredths((200 * above + below) / (2 * below)) }

fn Model.without_result(self, chips: [Kilogram]) -> List<Kilogram> {
  chips.filter(kilogram => not @results.has(kilogram.ticket))
}

// The chips that have neither a result nor an agreed figure.
fn Model.unsettled(self, chips: [Kilogram]) -> List<Kilogram> {
  @without_result(chips).filter(kilogram => not @figures.has(kilogram.ticket))
}

// The JSON of a species or an age band, or none if it has no chips.
fn Model.share(self, name: Str, part: [Kilogram], whole: [Kilogram]) -> Text? {
  if part.is_empty() { return none }
  "\{{name},\"dry_kg\":{@dry_text(part)},\"percent\":{ratio_text(100 * @dry(part), @dry(whole))}}"
}

fn Kilogram.age(self, as_of_days_ago: Int) -> Int { days_ago(@delivered_day) - as_of_days_ago }

// All of a blend's JSON.
fn Model.blend(self, chips: [Kilogram], as_of_days_ago: Int) -> Text {
  species = Species.all.filter_map(kind => {
    @share("\"species\":\"{kind}\"", chips.filter(kilogram => kilogram.species == kind), chips)
  })

  bands = [(0, 7), (7, 14), (14, 30), (30, 60), (60, 90), (90, 999)].filter_map(((start, end)) => {
    in_band = chips.filter(kilogram => start <= kilogram.age(as_of_days_ago) < end)
    @share("\"from_days\":{start}", in_band, chips)
  })

  dry_days = chips.sum(kilogram => @dry([kilogram]) * kilogram.age(as_of_days_ago))
  mean = if chips.is_empty() { "null" } else { ratio_text(dry_days, @dry(chips)) }
  oldest = chips.map(kilogram => kilogram.age(as_of_days_ago)).max().map(days => "{days}.00")
  "\{\"provisional\":{not @without_result(chips).is_empty()},\"wet_kg\":{chips.size},"
    + "\"dry_kg\":{@dry_text(chips)},\"estimated_dry_kg\":{@dry_text(@without_result(chips))},"
    + "\"mean_age_days\":{mean},\"oldest_age_days\":{oldest else "null"},"
    + "\"species\":[{species.join(",")}],\"ages\":[{bands.join(",")}]}"
}

// All of the JSON of the balance of some chips.
fn Model.balance(self, is_counted: fn(Kilogram) -> Bool) -> Text {
  delivered = @delivered.filter(is_counted)
  "\{\"provisional\":{not @without_result(delivered).is_empty()},"
    + "\"delivered_dry_kg\":{@dry_text(delivered)},"
    + "\"remaining_dry_kg\":{@dry_text((@piles[0] + @piles[1] + @piles[2]).filter(is_counted))},"
    + "\"consumed_dry_kg\":{@dry_text(@fed.filter(is_counted))},"
    + "\"written_off_dry_kg\":{@dry_text(@written_off.filter(is_counted))}}"
}

// The tickets that delivered these chips.
fn tickets_of(chips: [Kilogram]) -> List<Text> {
  Set.of(chips.map(kilogram => kilogram.ticket)).keys().sorted()
}

data Layer is json.Json { ticket: Text, wet_kg: Size }
data Layers is json.Json { items: List<Layer> }

pub fn Model.expect_same_piles(self) {
  for pile in Pile.all {
    layers = json.decode<Layers>(manager().get("/piles/{pile}/layers").body).items
    expect layers.flat_map(layer => List.filled(layer.wet_kg, layer.ticket))
      == @piles[Int(pile)].map(kilogram => kilogram.ticket)
  }
}

pub fn Model.expect_same_refused(self) {
  items = @refused.values().sorted_by(ticket => (ticket.day, ticket.id[..])).map(ticket => {
    weighing = json.object().put("ticket", ticket.id).put("at", midnight(ticket.day))
    weighing.put("wet_kg", ticket.kg).put("pile", ticket.pile.name).finish()
  })

  expect manager().get("/refused").json_at("items") == "[{items.join(",")}]"
}

data Listed is json.Json { ticket: Text }
data Listing is json.Json { items: List<Listed> }

fn listed_tickets(client: TestClient, path: Str) -> List<Text> {
  json.decode<Listing>(client.get(path).body).items.map(item => item.ticket).sorted()
}

fn Model.expect_account(self, client: TestClient, supplier: Supplier, query: Str, days: [Int]) {
  chips = @delivered.filter(kilogram => {
    kilogram.supplier == supplier and days.has(kilogram.delivered_day)
  })

  path = "/suppliers/{supplier}/deliveries?{query}"
  expect listed_tickets(client, path) == tickets_of(chips)
  page = client.get(path)
  for i in 0..page.int_at("items.size") {
    ticket = page.text_at("items.{i}.ticket")
    expect page.json_at("items.{i}.moisture_percent")
      == (@moisture(ticket).map(percent => "{percent}.00") else "null")
    expect page.json_at("items.{i}.provisional") == "{@moisture(ticket) is none}"
    expect page.json_at("items.{i}.agreed") == "{@figures.has(ticket) and not @results.has(ticket)}"
  }

  dry_kg = (@dry(chips) + 50) / 100
  expect client.get("/suppliers/{supplier}/tonnage?{query}").body
    == "\{\"supplier\":\"{supplier}\",\"company\":\"{supplier} Ltd\","
      + "\"provisional\":{not @unsettled(chips).is_empty()},\"loads\":{tickets_of(chips).size},"
      + "\"wet_kg\":{chips.size},\"dry_kg\":{@dry_text(chips)},"
      + "\"estimated_dry_kg\":{@dry_text(@unsettled(chips))},"
      + "\"dry_tonnes\":{dry_kg / 1_000}.{(dry_kg % 1_000).zero_pad(3)}}"
}

data Event is json.Json { event: Text }
data History is json.Json { items: List<Event> }

pub fn Model.expect_same_records(self) {
  for ticket in @accepted {
    history = json.decode<History>(manager().get("/tickets/{ticket.id}/history").body)
    expect history.items.map(item => item.event)
      == @events.filter(event => event.0 == ticket.id).map(event => event.1)
    :draw(from_top, destination) = ticket.action else continue
    expect manager().get("/tickets/{ticket.id}").json_at("end")
      == if ticket.is_void and destination is not :waste {
        "null"
      } else {
        "\"{end_name(from_top)}\""
      }
  }
}

// Call this at `report_time`.
pub fn Model.expect_same_reports(self, lab: TestClient) {
  for pile in Pile.all {
    expect manager().get("/piles/{pile}").json_at("blend") == @blend(@piles[Int(pile)], 0)
  }

  for day in 1..=5 {
    feed = manager().get("/feed?from={midnight(day)}&hours=1")
    expect feed.json_at("hours.0.blend")
      == @blend(@fed.filter(kilogram => kilogram.day == day), days_ago(day))
    expect feed.int_at("hours.0.refused_wet_kg")
      == @refused.values().filter(ticket => ticket.day == day).sum(ticket => ticket.kg)
  }

  expect manager().get("/balance").body == @balance(_ => true)
  for ticket in tickets_of(@delivered) {
    expect manager().get("/deliveries/{ticket}").json_at("balance")
      == @balance(kilogram => kilogram.ticket == ticket)
  }

  expect listed_tickets(lab, "/untested") == tickets_of(@unsettled(@delivered))
  for supplier in Supplier.all {
    client = clients.as_supplier(supplier.name)
    @expect_account(client, supplier, "", [1, 2, 3, 4, 5])
    @expect_account(client, supplier, "from={midnight(2)}", [2, 3, 4, 5])
    @expect_account(client, supplier, "to={midnight(2)}", [1])
    @expect_account(client, supplier, "from={midnight(2)}&to={midnight(4)}", [2, 3])
  }
}
