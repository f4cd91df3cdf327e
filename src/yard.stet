// The yard's books. Other modules can read the tables, and only this one can change them.
import server/store
import ./draws { held_kg, is_drawn, is_laid, is_nearer, others_are_kept, was_in }
import ./loads { Delivery, Load, Moisture, WetKg }
import ./names { Label, Name, TicketId }

pub type End = top | bottom

// `draws_from` is the end that the pile's equipment takes chips from.
pub data Pile { draws_from: End }

pub data Supplier { company: Label }

// Some of one load's chips. It has no time of its own: their age is always their load's.
pub data Portion { load: Text, wet_kg: WetKg }

// A layer's pile, when it was laid there, and a serial number that breaks ties. So a pile's layers
// are in order from its bottom to its top.
pub type LayerKey = (Text, Moment, Int)

pub type Layers = store.Table<LayerKey, Portion>

pub type Movement =
  | delivery(pile: Name, supplier: Name, species: Name)
  | transfer(from_pile: Name, to_pile: Name)
  | withdrawal(pile: Name)
  | write_off(pile: Name, end: End, reason: Label)

// `at` is when the chips were weighed, which may be long before the ticket is posted.
pub data Ticket { at: Moment, wet_kg: WetKg, movement: Movement }

pub fn Ticket.delivered_kg(self) -> Int {
  if @movement is :delivery(..) { @wet_kg } else { 0 }
}

pub fn Ticket.consumed_kg(self) -> Int {
  if @movement is :withdrawal(..) { @wet_kg } else { 0 }
}

pub fn Ticket.written_off_kg(self) -> Int {
  if @movement is :write_off(..) { @wet_kg } else { 0 }
}

pub data Posting { ticket: Ticket, posted_by: Text, posted_at: Moment }

pub data LoadIndexes { untested: store.Index<Moment>, supplier: store.Index<(Text, Moment)> }

pub LoadIndexes is store.Indexes<Text, Load> {
  fn add_keys(edit self, _ticket: Text, load: Load) {
    @supplier.add((load.delivery.supplier, load.delivery.at))
    if load.is_provisional() { @untested.add(load.delivery.at) }
  }
}

// A load's key is the ticket of its delivery.
pub type Loads = store.Table<Text, Load, store.InMemory, LoadIndexes>

pub type Yard {
  pub readonly piles: store.Table<Text, Pile> = store.Table(),
  pub readonly suppliers: store.Table<Text, Supplier> = store.Table(),
  pub readonly postings: store.Table<Text, Posting> = store.Table(),  // by ticket
  pub readonly loads: Loads = store.Table(),
  pub readonly layers: store.Table<LayerKey, Portion> = store.Table(),
  // What was fed to the mill, by time and serial number.
  pub readonly feed: store.Table<(Moment, Int), Portion> = store.Table(),
  last_serial: Int = 0,
}

pub Yard is store.Tables

pub fn Yard.new() -> Yard { Yard {} }

// Adds a pile, or changes its equipment.
pub fn Yard.set_pile(edit self, name: Name, pile: Pile) { @piles.put(name, pile) }

pub fn Yard.set_supplier(edit self, name: Name, supplier: Supplier) {
  @suppliers.put(name, supplier)
}

// Records a load's moisture. A second result replaces the first.
pub fn Yard.set_moisture(edit self, ticket: Str, moisture: Moisture) {
  claim @loads.row(ticket)?.moisture == moisture
  claim @loads.differs_only_at(old @loads, ticket)

  @update_load(ticket, load => load.set_moisture(moisture))
}

// How far ahead of the server's clock a scale's may be.
const max_clock_error = 5m

// A ticket that's dated earlier is from a clock that was reset.
const start_of_2020 = Moment.from_seconds(1_577_836_800)

pub type Outcome = posted | already_posted

pub type Refusal =
  | ticket_reused
  | in_the_future
  | too_long_ago
  | unknown_pile
  | unknown_supplier
  | same_pile
  | too_little

// Whether the totals of all the loads grew by these wet weights.
spec fn totals_grew(
  before: Loads,
  after: Loads,
  delivered: Int,
  consumed: Int,
  written_off: Int,
) -> Bool {
  after.sum_change(before, load => load.delivery.wet_kg) == delivered
    and after.sum_change(before, load => load.consumed_kg) == consumed
    and after.sum_change(before, load => load.written_off_kg) == written_off
}

// Whether the yard has the piles and the supplier that a ticket names, and the chips that it draws.
spec fn Yard.can_carry_out(self, ticket: Ticket) -> Bool {
  match ticket.movement {
    :delivery(pile, supplier, _) =>
      @piles.row(pile) is not none and @suppliers.row(supplier) is not none
    :transfer(from_pile, to_pile) => from_pile != to_pile
      and @piles.row(to_pile) is not none
      and @held_enough(from_pile, ticket.at, ticket.wet_kg)
    :withdrawal(pile) => @held_enough(pile, ticket.at, ticket.wet_kg)
    :write_off(pile, _, _) => @held_enough(pile, ticket.at, ticket.wet_kg)
  }
}

spec fn Yard.held_enough(self, pile: Str, at: Moment, wet_kg: Int) -> Bool {
  @piles.row(pile) is not none and held_kg(@layers, pile, at) >= wet_kg
}

// Whether the reason that a refusal gives is true of this ticket.
spec fn Yard.is_reason(self, refusal: Refusal, id: Str, ticket: Ticket, now: Moment) -> Bool {
  (at, wet_kg) = (ticket.at, ticket.wet_kg)
  match refusal {
    :ticket_reused => @postings.row(id) is some(earlier) and earlier.ticket != ticket
    :in_the_future => at > now + 5m
    :too_long_ago => at < start_of_2020
    else => match ticket.movement {
      :delivery(pile, supplier, _) => (refusal is :unknown_pile and not @piles.has(pile))
        or (refusal is :unknown_supplier and not @suppliers.has(supplier))
      :transfer(from_pile, to_pile) =>
        @is_reason_not_to_move(refusal, from_pile, to_pile, at, wet_kg)
      :withdrawal(pile) | :write_off(pile, _, _) =>
        @is_reason_not_to_draw(refusal, pile, at, wet_kg)
    }
  }
}

spec fn Yard.is_reason_not_to_move(
  self,
  refusal: Refusal,
  from_pile: Str,
  to_pile: Str,
  at: Moment,
  wet_kg: Int,
) -> Bool {
  (refusal is :same_pile and from_pile == to_pile)
    or (refusal is :unknown_pile and not @piles.has(to_pile))
    or @is_reason_not_to_draw(refusal, from_pile, at, wet_kg)
}

spec fn Yard.is_reason_not_to_draw(
  self,
  refusal: Refusal,
  pile: Str,
  at: Moment,
  wet_kg: Int,
) -> Bool {
  if @piles.has(pile) {
    refusal is :too_little and held_kg(@layers, pile, at) < wet_kg
  } else {
    refusal is :unknown_pile
  }
}

// Whether the piles, the loads and the feed have changed as a new ticket says.
spec fn has_carried_out(before: Yard, after: Yard, id: Str, ticket: Ticket) -> Bool {
  (at, wet_kg) = (ticket.at, ticket.wet_kg)
  match ticket.movement {
    :delivery(pile, supplier, species) => after.loads.row(id)?.delivery
        == Delivery { supplier, species, wet_kg, at }
      and is_laid(before.layers, after.layers, pile, at, wet_kg)
      and others_are_kept(before.layers, after.layers, pile, pile)
      and identical(after.feed, before.feed)
    :transfer(from_pile, to_pile) => is_drawn_by_equipment(before, after, from_pile, at, wet_kg)
      and is_laid(before.layers, after.layers, to_pile, at, wet_kg)
      and others_are_kept(before.layers, after.layers, from_pile, to_pile)
      and identical(after.loads, before.loads)
      and identical(after.feed, before.feed)
    :withdrawal(pile) => is_drawn_by_equipment(before, after, pile, at, wet_kg)
      and others_are_kept(before.layers, after.layers, pile, pile)
      and is_fed_only_at(before, after, at)
    :write_off(pile, end, _) => is_drawn(before.layers, after.layers, pile, end, at, wet_kg)
      and others_are_kept(before.layers, after.layers, pile, pile)
      and identical(after.feed, before.feed)
  }
}

spec fn is_drawn_by_equipment(
  before: Yard,
  after: Yard,
  pile: Str,
  at: Moment,
  wet_kg: Int,
) -> Bool {
  before.piles.row(pile) is some(row)
    and is_drawn(before.layers, after.layers, pile, row.draws_from, at, wet_kg)
}

spec fn is_fed_only_at(before: Yard, after: Yard, at: Moment) -> Bool {
  every key: (Moment, Int) { key.0 == at or after.feed.row(key) == before.feed.row(key) }
}

// Moves the chips that a ticket weighed. A ticket that's refused or repeated changes nothing.
pub fn Yard.post(edit self, id: TicketId, ticket: Ticket, posted_by: Str, now: Moment) -> Outcome {
  claim succeeds
    == if (old @postings).row(id) is some(earlier) {
      earlier.ticket == ticket
    } else {
      ticket.at >= start_of_2020 and ticket.at <= now + 5m and (old self).can_carry_out(ticket)
    }

  claim if fails refusal { (old self).is_reason(refusal, id, ticket, now) }
  claim if succeeds { (result is :already_posted) == (old @postings).has(id) }
  claim if fails or (old @postings).has(id) { identical(self, old self) }
  claim identical(@piles, old @piles) and identical(@suppliers, old @suppliers)
  claim if succeeds { @postings.row(id)?.ticket == ticket }
  claim if succeeds and not (old @postings).has(id) { has_carried_out(old self, self, id, ticket) }
  claim if succeeds and not (old @postings).has(id) {
    totals_grew(
      old @loads,
      @loads,
      ticket.delivered_kg(),
      ticket.consumed_kg(),
      ticket.written_off_kg(),
    )
  }

  if @postings.get(id) is some(earlier) {
    if earlier.ticket != ticket { fail Refusal.ticket_reused }
    return :already_posted
  }

  if ticket.at > now + max_clock_error { fail Refusal.in_the_future }
  if ticket.at < start_of_2020 { fail Refusal.too_long_ago }
  match ticket.movement {
    :delivery(pile, supplier, species) => {
      @deliver(id, pile, Delivery { supplier, species, wet_kg: ticket.wet_kg, at: ticket.at })
    }
    :transfer(from_pile, to_pile) => @transfer(from_pile, to_pile, ticket.at, ticket.wet_kg)
    :withdrawal(pile) => @withdraw(pile, ticket.at, ticket.wet_kg)
    :write_off(pile, end, _) => @write_off(pile, end, ticket.at, ticket.wet_kg)
  }

  @postings.insert(id, Posting { ticket, posted_by, posted_at: now })
  :posted
}

fn Yard.deliver(edit self, id: Str, pile: Str, delivery: Delivery) {
  if not @piles.has(pile) { fail Refusal.unknown_pile }
  if not @suppliers.has(delivery.supplier) { fail Refusal.unknown_supplier }
  @loads.insert(id, Load(delivery))
  @lay(pile, delivery.at, Portion { load: id, wet_kg: delivery.wet_kg })
}

// The chips are laid down in the order that they're picked up.
fn Yard.transfer(edit self, from_pile: Str, to_pile: Str, at: Moment, wet_kg: WetKg) {
  claim succeeds
    == (from_pile != to_pile
      and (old @piles).has(to_pile)
      and (old self).held_enough(from_pile, at, wet_kg))
  claim if fails refusal {
    (old self).is_reason_not_to_move(refusal, from_pile, to_pile, at, wet_kg)
  }

  claim if fails { identical(self, old self) }
  claim if succeeds { is_drawn_by_equipment(old self, self, from_pile, at, wet_kg) }
  claim if succeeds { is_laid(old @layers, @layers, to_pile, at, wet_kg) }
  claim others_are_kept(old @layers, @layers, from_pile, to_pile)

  if not @piles.has(to_pile) { fail Refusal.unknown_pile }
  if from_pile == to_pile { fail Refusal.same_pile }
  end = @draw_end(from_pile)
  cuts = @plan_draw(from_pile, end, at, wet_kg)
  for done, cut in cuts {
    invariant has_lifted(old @layers, @layers, cuts, done, from_pile, end, at)
    invariant held_kg(@layers, from_pile, at)
      == held_kg(old @layers, from_pile, at) - kg_of(cuts[..done])
    invariant is_laid(old @layers, @layers, to_pile, at, kg_of(cuts[..done]))
    invariant others_are_kept(old @layers, @layers, from_pile, to_pile)

    prove is_next_cut(old @layers, cuts, done, from_pile, end, at)
    portion = @lift(cut)
    @lay(to_pile, at, portion)
  }
}

fn Yard.withdraw(edit self, pile: Str, at: Moment, wet_kg: WetKg) {
  claim succeeds == (old self).held_enough(pile, at, wet_kg)
  claim if fails refusal { (old self).is_reason_not_to_draw(refusal, pile, at, wet_kg) }
  claim if fails {
    identical(self, old self)
  } else {
    totals_grew(old @loads, @loads, 0, wet_kg, 0)
  }

  claim if succeeds { is_drawn_by_equipment(old self, self, pile, at, wet_kg) }
  claim others_are_kept(old @layers, @layers, pile, pile) and is_fed_only_at(old self, self, at)

  end = @draw_end(pile)
  cuts = @plan_draw(pile, end, at, wet_kg)
  for done, cut in cuts {
    invariant has_lifted(old @layers, @layers, cuts, done, pile, end, at)
    invariant held_kg(@layers, pile, at) == held_kg(old @layers, pile, at) - kg_of(cuts[..done])
    invariant others_are_kept(old @layers, @layers, pile, pile)
      and is_fed_only_at(old self, self, at)
    invariant totals_grew(old @loads, @loads, 0, kg_of(cuts[..done]), 0)

    // Earlier feed is left alone, as `State.rules` demands.
    invariant every key: (Moment, Int) {
      (old @feed).row(key) is none or @feed.row(key) == (old @feed).row(key)
    }

    prove is_next_cut(old @layers, cuts, done, pile, end, at)
    portion = @lift(cut)
    @update_load(portion.load, load => load.consume(portion.wet_kg))
    @last_serial += 1
    @feed.insert((at, @last_serial), portion)
  }
}

// Chips may spoil at either end of a pile, so a write-off doesn't go by the pile's equipment.
fn Yard.write_off(edit self, pile: Str, end: End, at: Moment, wet_kg: WetKg) {
  claim succeeds == (old self).held_enough(pile, at, wet_kg)
  claim if fails refusal { (old self).is_reason_not_to_draw(refusal, pile, at, wet_kg) }
  claim if fails {
    identical(self, old self)
  } else {
    totals_grew(old @loads, @loads, 0, 0, wet_kg)
  }

  claim if succeeds { is_drawn(old @layers, @layers, pile, end, at, wet_kg) }
  claim others_are_kept(old @layers, @layers, pile, pile)

  if not @piles.has(pile) { fail Refusal.unknown_pile }
  cuts = @plan_draw(pile, end, at, wet_kg)
  for done, cut in cuts {
    invariant totals_grew(old @loads, @loads, 0, 0, kg_of(cuts[..done]))
    invariant has_lifted(old @layers, @layers, cuts, done, pile, end, at)
    invariant held_kg(@layers, pile, at) == held_kg(old @layers, pile, at) - kg_of(cuts[..done])
    invariant others_are_kept(old @layers, @layers, pile, pile)

    prove is_next_cut(old @layers, cuts, done, pile, end, at)
    portion = @lift(cut)
    @update_load(portion.load, load => load.write_off(portion.wet_kg))
  }
}

fn Yard.draw_end(self, pile: Str) -> End {
  @piles.get(pile)?.draws_from else fail Refusal.unknown_pile
}

// How much to take from one layer.
data Cut { layer: LayerKey, wet_kg: WetKg }

spec fn kg_of(cuts: [Cut]) -> Int { cuts.sum(cut => cut.wet_kg) }

// Whether the cut at `index` is from the next layer inward, and any cut before it took a whole
// layer.
spec fn is_next_cut(
  layers: Layers,
  cuts: [Cut],
  index: Int,
  pile: Str,
  end: End,
  at: Moment,
) -> Bool {
  cut = cuts.get(index) else return false
  layer = layers.row(cut.layer) else return false
  was_in(cut.layer, pile, at)
    and cut.wet_kg <= layer.wet_kg
    and (if cuts.get(index - 1) is some(previous) {
      is_nearer(end, previous.layer, cut.layer)
        and layers.row(previous.layer)?.wet_kg == previous.wet_kg
    } else {
      true
    })
    and every key: LayerKey {
      if was_in(key, pile, at) and layers.row(key) is not none and is_nearer(end, key, cut.layer) {
        cuts.get(index - 1) is some(previous) and not is_nearer(end, previous.layer, key)
      }
    }
}

// Whether the first `done` cuts have been lifted out of the pile, and nothing else in it has
// changed.
spec fn has_lifted(
  before: Layers,
  after: Layers,
  cuts: [Cut],
  done: Int,
  pile: Str,
  end: End,
  at: Moment,
) -> Bool {
  every key: LayerKey {
    key.0 != pile
      or if cuts.get(done - 1) is some(cut) and key == cut.layer {
        is_rest_of(before.row(key), cut.wet_kg, after.row(key))
      } else if cuts.get(done - 1) is some(cut)
          and was_in(key, pile, at)
          and is_nearer(end, key, cut.layer) {
            after.row(key) is none
          } else {
            after.row(key) == before.row(key)
          }
  }
}

// Whether `after` is what's left of a layer when `wet_kg` has been taken from it.
spec fn is_rest_of(before: Portion?, wet_kg: Int, after: Portion?) -> Bool {
  layer = before else return false
  rest = after else return layer.wet_kg == wet_kg
  rest.load == layer.load and rest.wet_kg == layer.wet_kg - wet_kg
}

// Works inward from one end of a pile until it has `wet_kg`. It passes over the layers that were
// laid after `at`, so a ticket that's posted late can't take chips that hadn't arrived.
fn Yard.plan_draw(self, pile: Str, end: End, at: Moment, wet_kg: WetKg) -> List<Cut> {
  claim fails == (held_kg(@layers, pile, at) < wet_kg)
  claim if fails refusal { refusal is :too_little }
  claim if succeeds { kg_of(result) == wet_kg }
  claim if succeeds {
    every index in 0..result.size { is_next_cut(@layers, result, index, pile, end, at) }
  }

  @check_range(pile, at)
  upward = @layers.all().under(pile).through((pile, at))
  var cuts = List<Cut>(), left: Int = wet_kg
  spec var uncut = @layers.contents()
  for row in if end is :top { upward.reversed() } else { upward } {
    invariant left > 0 and kg_of(cuts) + left == wet_kg
    invariant every index in 0..cuts.size { is_next_cut(@layers, cuts, index, pile, end, at) }
    invariant if cuts.last() is some(last) { @layers.row(last.layer)?.wet_kg == last.wet_kg }
    invariant every key: LayerKey {
      _rest.rows_left().has(key)
        == (was_in(key, pile, at)
          and @layers.row(key) is not none
          and (if cuts.last() is some(last) { is_nearer(end, last.layer, key) } else { true }))
    }

    invariant every key: LayerKey {
      if was_in(key, pile, at) { identical(uncut.get(key), _rest.rows_left().get(key)) }
    }

    invariant kg_of(cuts) + draws.kg_in(uncut, pile, at) == held_kg(@layers, pile, at)

    spec uncut = uncut.without(row.key())
    taken = min(left, row.value().wet_kg)
    cuts.push(Cut { layer: row.key(), wet_kg: taken })
    left -= taken
    if left == 0 { return cuts }
  }

  fail Refusal.too_little
}

// A proof doesn't know where `through` stops among keys of three parts, so this checks the layer on
// each side of that place.
fn Yard.check_range(self, pile: Str, at: Moment) {
  claim every key: LayerKey {
    @layers.all().under(pile).through((pile, at)).rows_left().has(key)
      == (was_in(key, pile, at) and @layers.row(key) is not none)
  }

  inside = @layers.all().under(pile).through((pile, at)).reversed().limit(1).keys().first()
  outside = @layers.all().under(pile).after((pile, at)).limit(1).keys().first()
  if inside is some((_, laid_at, _)) and laid_at > at { panic("a range of layers ends too late") }
  if outside is some((_, laid_at, _)) and laid_at <= at { panic("a range of layers ends too soon") }
}

// Takes a cut out of its pile. The caller has to put the portion somewhere.
fn Yard.lift(edit self, cut: Cut) -> Portion {
  claim result.wet_kg == cut.wet_kg and result.load == (old @layers).row(cut.layer)?.load
  claim is_rest_of((old @layers).row(cut.layer), cut.wet_kg, @layers.row(cut.layer))
  claim @layers.differs_only_at(old @layers, cut.layer)
  claim every pile: Text {
    every at: Moment {
      held_kg(@layers, pile, at)
        == held_kg(old @layers, pile, at) - if was_in(cut.layer, pile, at) { cut.wet_kg } else { 0 }
    }
  }

  layer = @layers.get(cut.layer) else panic("a plan cuts each layer once")
  if cut.wet_kg == layer.wet_kg {
    @layers.remove(cut.layer)
  } else {
    @layers.put(cut.layer, Portion { ..layer, wet_kg: layer.wet_kg - cut.wet_kg })
  }

  proof draws.weight_follows(old @layers, @layers, cut.layer)
  Portion { ..layer, wet_kg: cut.wet_kg }
}

// Lays a portion on what was the top of the pile at that time.
fn Yard.lay(edit self, pile: Str, at: Moment, take portion: Portion) {
  claim (old @layers).row((pile, at, @last_serial)) is none
  claim @layers.differs_only_at(old @layers, (pile, at, @last_serial))
  claim every other: Text {
    held_kg(@layers, other, at)
      == held_kg(old @layers, other, at) + if other == pile { (old portion).wet_kg } else { 0 }
  }

  @last_serial += 1
  @layers.insert((pile, at, @last_serial), portion)
  proof draws.weight_follows(old @layers, @layers, (pile, at, @last_serial))
}

fn Yard.update_load(edit self, ticket: Str, change: fn(edit Load)) {
  if not @loads.update(ticket, change) { panic("no such load") }
}

// The load that a stored portion is from.
pub fn Yard.load_of(self, portion: Portion) -> Load {
  @loads.get(portion.load) else panic("a load is never removed")
}
