// A slow, plain yard that follows every wet kilogram by itself. It calls none of the server's code.
import json
import server/scenarios { Reply, TestClient }
import ./clients { february, manager }

type Pile = north | south  // drawn from the top, and from the bottom
type Species = birch | pine
type Kg = Int where 1 <= it <= 9
type Day = Int where 1 <= it <= 4  // Tickets come in any order of days, and often tie.
type MoisturePercent = Int where 0 <= it <= 99

pub type Step =
  | deliver(Day, Kg, Pile, Species)
  | transfer(Day, Kg, Pile)
  | withdraw(Day, Kg, Pile)
  | write_off(Day, Kg, Pile, from_top: Bool)
  | test_load(which: u8, MoisturePercent)

// The piles start with some chips, so that most generated draws have something to take.
pub const opening_stock: List<Step> = [
  :deliver(1, 9, :north, :pine),
  :deliver(2, 5, :north, :birch),
  :deliver(1, 7, :south, :birch),
  :deliver(2, 8, :south, :pine),
]

// `day` is when it was laid in its pile, fed or written off.
data Kilogram { ticket: Text, species: Species, delivered_day: Int, day: Int }

pub data Model {
  piles: List<List<Kilogram>> = [[], []],  // each from its bottom up
  delivered: List<Kilogram> = [],
  fed: List<Kilogram> = [],
  written_off: List<Kilogram> = [],
  results: Map<Text, Int> = Map(),
}

fn Model.lay(edit self, pile: Pile, kilogram: Kilogram) {
  edit stack = @piles[Int(pile)]
  stack.insert(stack.count(other => other.day <= kilogram.day), kilogram)
}

// Returns nothing if the pile held too little on that day.
fn Model.draw(edit self, pile: Pile, from_top: Bool, day: Int, kg: Int) -> List<Kilogram> {
  edit stack = @piles[Int(pile)]
  held = stack.count(kilogram => kilogram.day <= day)
  var drawn = List<Kilogram>()
  if held < kg { return drawn }
  for taken in 1..=kg {
    drawn.push(Kilogram { ..stack.remove(if from_top { held - taken } else { 0 }), day })
  }

  drawn
}

fn status_for(drawn: [Kilogram]) -> Int {
  if drawn.is_empty() { 409 } else { 201 }
}

// Each of the four days is nine after the last, so that ages cross several bands.
fn date_of(day: Int) -> Int { 9 * day - 8 }

// Takes a step in both the model and the server.
pub fn Model.run(edit self, step: Step, ticket: Str, scale: TestClient, lab: TestClient) {
  match step {
    :deliver(day, kg, pile, species) => {
      kilogram = Kilogram { ticket, species, delivered_day: day, day }
      for _ in 0..kg {
        @delivered.push(kilogram)
        @lay(pile, kilogram)
      }

      reply = clients.deliver(scale, ticket, february(date_of(day)), kg, pile.name, species.name)
      expect reply.status() == 201
    }
    :transfer(day, kg, pile) => {
      other: Pile = if pile == :north { :south } else { :north }
      drawn = @draw(pile, pile == :north, day, kg)
      for kilogram in drawn { @lay(other, kilogram) }
      reply = clients.transfer(scale, ticket, february(date_of(day)), kg, pile.name, other.name)
      expect reply.status() == status_for(drawn)
    }
    :withdraw(day, kg, pile) => {
      drawn = @draw(pile, pile == :north, day, kg)
      @fed.extend(drawn)
      reply = clients.withdraw(scale, ticket, february(date_of(day)), kg, pile.name)
      expect reply.status() == status_for(drawn)
    }
    :write_off(day, kg, pile, from_top) => {
      drawn = @draw(pile, from_top, day, kg)
      @written_off.extend(drawn)
      end = if from_top { "top" } else { "bottom" }
      reply = clients.write_off(manager(), ticket, february(date_of(day)), kg, pile.name, end)
      expect reply.status() == status_for(drawn)
    }
    :test_load(which, percent) => if not @delivered.is_empty() {
      tested = @delivered[Int(which) % @delivered.size].ticket
      @results[tested] = percent
      expect clients.post_moisture(lab, tested, "{percent}").status() == 204
    }
  }
}

// In hundredths of a kilogram.
fn Model.dry(self, chips: [Kilogram]) -> Int {
  chips.sum(kilogram => 100 - (@results.get(kilogram.ticket) else 50))
}

fn Model.dry_text(self, chips: [Kilogram]) -> Text { "{hundredths(@dry(chips))}00" }

fn hundredths(count: Int) -> Text { "{count / 100}.{(count % 100).zero_pad(2)}" }

fn Model.expect_blend(self, reply: Reply, path: Str, chips: [Kilogram], date: Int) {
  untested = chips.filter(kilogram => not @results.has(kilogram.ticket))
  expect reply.json_at("{path}.provisional") == "{not untested.is_empty()}"
  expect reply.json_at("{path}.estimated_dry_kg") == @dry_text(untested)
  expect reply.json_at("{path}.dry_kg") == @dry_text(chips)
  present = Species.all.filter(species => chips.any(kilogram => kilogram.species == species))
  for i, species in present {
    expect reply.text_at("{path}.species.{i}.species") == species.name
    expect reply.json_at("{path}.species.{i}.dry_kg")
      == @dry_text(chips.filter(kilogram => kilogram.species == species))
  }

  first_day = chips.map(kilogram => kilogram.delivered_day).min() else return
  expect reply.json_at("{path}.oldest_age_days") == "{date - date_of(first_day)}.00"
  dry_days = chips.sum(kilogram => @dry([kilogram]) * (date - date_of(kilogram.delivered_day)))
  expect reply.json_at("{path}.mean_age_days")
    == hundredths((200 * dry_days + @dry(chips)) / (2 * @dry(chips)))
}

data Layer is json.Json { ticket: Text, wet_kg: Size }
data Layers is json.Json { items: List<Layer> }

pub fn Model.expect_same_piles(self) {
  for pile in Pile.all {
    layers = json.decode<Layers>(manager().get("/piles/{pile}/layers").body).items
    expect layers.flat_map(layer => List.filled(layer.wet_kg, layer.ticket))
      == @piles[Int(pile)].map(kilogram => kilogram.ticket)
  }
}

// Call this at the midnight that starts March 2, which would be February 30.
pub fn Model.expect_same_reports(self) {
  for pile in Pile.all {
    @expect_blend(manager().get("/piles/{pile}"), "blend", @piles[Int(pile)], 30)
  }

  for day in 1..=4 {
    feed = manager().get("/feed?from={february(date_of(day))}&hours=1")
    @expect_blend(feed, "hours.0.blend", @fed.filter(kilogram => kilogram.day == day), date_of(day))
  }

  balance = manager().get("/balance")
  expect balance.json_at("delivered_dry_kg") == @dry_text(@delivered)
  expect balance.json_at("remaining_dry_kg") == @dry_text(@piles[0] + @piles[1])
  expect balance.json_at("consumed_dry_kg") == @dry_text(@fed)
  expect balance.json_at("written_off_dry_kg") == @dry_text(@written_off)
  expect manager().get("/suppliers/alder/tonnage").json_at("dry_kg") == @dry_text(@delivered)
}
