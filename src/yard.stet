// The yard's books. Other modules can read the tables, and only this one can change them.
part yard/corrections, yard/figures, yard/notices, yard/old_data, yard/redo, yard/refused
part yard/results, yard/retractions
part yard/terms/corrections, yard/terms/drawing, yard/terms/layers, yard/terms/loads
part yard/terms/posting, yard/terms/redo, yard/terms/results

import json { Json }
import server/store
import ./changes { Changes }
import ./loads { Delivery, Load, Moisture, WetKg }
import ./names { Label, Name, TicketId }
import ./totals

pub type End = top | bottom

// `draws_from` is the end that the pile's equipment takes chips from.
pub data Pile { draws_from: End }

pub data Supplier { company: Label }

// Some of one load's chips. It has no time of its own: their age is always their load's.
pub data Portion { load: Text, wet_kg: WetKg }

// A layer's pile, the turn of the ticket that laid it there, and its place among that ticket's
// portions. So a pile's layers are in order from its bottom to its top.
pub type LayerKey = (Text, Moment, Int, Int)

pub type Layers = store.Table<LayerKey, Portion>

pub type Movement =
  | delivery(pile: Name, supplier: Name, species: Name)
  | transfer(from_pile: Name, to_pile: Name)
  | withdrawal(pile: Name)
  | write_off(pile: Name, end: End, reason: Label)

// The piles that a movement changes.
fn Movement.piles(self) -> List<Text> {
  match self {
    :transfer(from_pile, to_pile) => [from_pile, to_pile]
    :delivery(pile, _, _) | :withdrawal(pile) | :write_off(pile, _, _) => [pile]
  }
}

// The pile that a movement draws from.
fn Movement.source(self) -> Text? {
  match self {
    :delivery(..) => none
    :transfer(pile, _) | :withdrawal(pile) | :write_off(pile, _, _) => pile
  }
}

// `at` is when the chips were weighed, which may be long before the ticket is posted.
pub data Ticket { at: Moment, wet_kg: WetKg, movement: Movement }

pub fn Ticket.delivery(self) -> Delivery? {
  :delivery(_, supplier, species) = @movement else return none
  Delivery { supplier, species, wet_kg: @wet_kg, at: @at }
}

// Whether it's a draw that doesn't name its own end.
pub fn Ticket.goes_by_equipment(self) -> Bool { @movement is :transfer(..) | :withdrawal(..) }

pub fn Ticket.delivered_kg(self) -> Int {
  if @movement is :delivery(..) { @wet_kg } else { 0 }
}

pub fn Ticket.consumed_kg(self) -> Int {
  if @movement is :withdrawal(..) { @wet_kg } else { 0 }
}

pub fn Ticket.written_off_kg(self) -> Int {
  if @movement is :write_off(..) { @wet_kg } else { 0 }
}

// The first version of the server didn't save what a draw took, or from which end. Its postings are
// read with `is_redoable` false. Neither it nor the second saved a ticket's `serial`.
pub data Posting {
  ticket: Ticket,
  posted_by: Text,
  posted_at: Moment,
  is_redoable: Bool = false,
  serial: Int? = none,
}

pub data PostingIndexes {
  // The first version's draws, by their pile and their time.
  fixed_draws: store.Index<(Text, Moment)>,
  // The second version's, by when they were weighed and when they were posted.
  unnumbered_draws: store.Index<(Moment, Moment)>,
}

pub PostingIndexes is store.Indexes<Text, Posting> {
  fn add_keys(edit self, _id: Text, posting: Posting) {
    pile = posting.ticket.movement.source() else return
    if not posting.is_redoable {
      @fixed_draws.add((pile, posting.ticket.at))
    } else if posting.serial is none {
      @unnumbered_draws.add((posting.ticket.at, posting.posted_at))
    }
  }
}

// A ticket's place in the order of weighing: its time, and a serial number that breaks ties.
pub type Turn = (Moment, Int)

pub type Destination = pile(Name) | mill | waste

// What a transfer, a withdrawal or a write-off takes, and where that goes.
pub data Draw { pile: Name, end: End, wet_kg: WetKg, to: Destination } where to != :pile(pile)

// What a ticket draws, if its pile's equipment takes from `end`.
fn Ticket.draw(self, end: End) -> Draw {
  match @movement {
    :delivery(..) => panic("a delivery draws nothing")
    :transfer(pile, to_pile) => Draw { pile, end, wet_kg: @wet_kg, to: :pile(to_pile) }
    :withdrawal(pile) => Draw { pile, end, wet_kg: @wet_kg, to: :mill }
    // Chips may spoil at either end of a pile, so a write-off doesn't go by the pile's equipment.
    :write_off(pile, own_end, _) => Draw { pile, end: own_end, wet_kg: @wet_kg, to: :waste }
  }
}

// What a draw took, and from which layers. If it fed the mill, its portions' numbers end with
// `last_fed`. That's none for a draw that the second version of the server did, which gave each
// portion a serial number, ending with the draw's, whether it was fed or laid.
data Taken { cuts: List<(LayerKey, Portion)>, last_fed: Int? }

Taken is store.Row {
  version = 2
  fn upgrade(take old: List<((Text, Moment, Int), Portion)>) -> Taken {
    cuts = old.map((((pile, at, serial), portion)) => ((pile, at, serial, 0), portion))
    Taken { cuts, last_fed: none }
  }
}

pub data LoadIndexes { unsettled: store.Index<Moment>, supplier: store.Index<(Text, Moment)> }

pub LoadIndexes is store.Indexes<Text, Load> {
  fn add_keys(edit self, _ticket: Text, load: Load) {
    @supplier.add((load.delivery.supplier, load.delivery.at))
    if load.settled_moisture() is none { @unsettled.add(load.delivery.at) }
  }
}

// A load's key is the ticket of its delivery.
pub type Loads = store.Table<Text, Load, store.InMemory, LoadIndexes>

pub type Yard {
  pub readonly piles: store.Table<Text, Pile> = store.Table(),
  pub readonly suppliers: store.Table<Text, Supplier> = store.Table(),
  // Each ticket that was accepted, as it was first posted, by its id.
  pub readonly postings: store.Table<Text, Posting, store.InMemory, PostingIndexes> = store.Table(),
  pub readonly corrections: Corrections = store.Table(),
  pub readonly notices: Notices = store.Table(),
  // By the id that each was sent with.
  pub readonly refused: store.Table<Text, RefusedWithdrawal, store.InMemory, RefusedIndexes> =
    store.Table(),
  pub readonly loads: Loads = store.Table(),
  // Each load's results, numbered from 0.
  pub readonly results: store.Table<(Text, Int), Result> = store.Table(),
  // Each load's agreed figures, numbered from 0.
  pub readonly figures: store.Table<(Text, Int), Figure> = store.Table(),
  // Each load's retractions, by the round that each ended.
  pub readonly retractions: store.Table<(Text, Int), Retraction> = store.Table(),
  pub readonly layers: store.Table<LayerKey, Portion> = store.Table(),
  // What was fed to the mill, by time and a number of the portion's own.
  pub readonly feed: store.Table<(Moment, Int), Portion> = store.Table(),
  pub readonly draws: store.Table<Turn, Draw> = store.Table(),
  taken: store.Table<Turn, Taken> = store.Table(),  // so that a draw can be undone
  last_serial: Int = 0,
  // The feed's last number. It starts far below those that earlier versions of the server gave.
  last_fed: Int = -(1 << 62),
}

pub Yard is store.Tables {
  layers as store.key_version(2, by: upgrade_layer_key)

  // Stored data fixes these names.
  results as "readings"
  figures as "agreements"
}

fn upgrade_layer_key(old: (Text, Moment, Int)) -> LayerKey? { (old.0, old.1, old.2, 0) }

pub fn Yard.new() -> Yard { Yard {} }

// Adds a pile, or changes its equipment.
pub fn Yard.set_pile(edit self, name: Name, pile: Pile) { @piles.put(name, pile) }

pub fn Yard.set_supplier(edit self, name: Name, supplier: Supplier) {
  @suppliers.put(name, supplier)
}

// How far ahead of the server's clock a scale's may be.
const max_clock_error = 5m

// A ticket that's dated earlier is from a clock that was reset.
const start_of_2020 = Moment.from_seconds(1_577_836_800)

pub type Outcome = posted | already_posted

pub type Refusal =
  | ticket_reused
  | in_the_future
  | too_long_ago
  | unknown_pile
  | unknown_supplier
  | same_pile
  | too_little
  | leaves_too_little  // for a draw that was weighed later
  | too_late           // A later draw can't be redone.
  // The rest are only for corrections.
  | voided
  | wrong_revision
  | draw_falls_short

// Moves the chips that a ticket weighed, as if it had been posted before those that were weighed
// later. A ticket that's refused or repeated changes nothing.
pub fn Yard.post(edit self, id: TicketId, ticket: Ticket, posted_by: Str, now: Moment) -> Outcome {
  spec reached = (old self).draws_reached([ticket], ticket.at)
  spec rewound = (old self).rewound(reached)
  claim succeeds
    == if (old @postings).row(id) is some(earlier) {
      earlier.ticket == ticket or (old self).was_corrected_to(id, ticket)
    } else {
      ticket.at >= start_of_2020
        and ticket.at <= now + 5m
        and (old self).has_names(ticket.movement)
        and not (old self).precedes_fixed_draw(ticket)
        and rewound.held_enough(ticket)
        and leaves_enough(rewound.layers, ticket, reached)
    }

  // The reason that a refusal gives is true of this ticket.
  claim if fails refusal {
    match refusal {
      :ticket_reused => (old @postings).row(id) is some(earlier)
        and earlier.ticket != ticket
        and not (old self).was_corrected_to(id, ticket)
      :in_the_future => ticket.at > now + 5m
      :too_long_ago => ticket.at < start_of_2020
      :unknown_pile | :unknown_supplier | :same_pile =>
        (old self).is_wrong_name(refusal, ticket.movement)
      :too_late => (old self).precedes_fixed_draw(ticket)
      :too_little => not rewound.held_enough(ticket)
      :leaves_too_little => not leaves_enough(rewound.layers, ticket, reached)
      :voided | :wrong_revision | :draw_falls_short => false
    }
  }

  claim if succeeds { (result is :already_posted) == (old @postings).has(id) }
  claim if fails or (old @postings).has(id) { identical(self, old self) }
  claim identical(@piles, old @piles) and identical(@suppliers, old @suppliers)
  claim if succeeds and not (old @postings).has(id) {
    @postings.row(id)?.ticket == ticket and @postings.row(id)?.serial == @last_serial
  }

  claim if succeeds and not (old @postings).has(id) { @has_saved_draw(ticket) }
  claim if succeeds and not (old @postings).has(id) and reached.is_empty() {
    has_carried_out(old self, self, id, ticket)
  }

  claim if succeeds and not (old @postings).has(id) {
    totals_grew(
      old @loads,
      @loads,
      ticket.delivered_kg(),
      ticket.consumed_kg(),
      ticket.written_off_kg(),
    )
  }

  // Whatever is redone, no pile gains or loses more than this ticket says, and earlier feed stays.
  claim if succeeds and not (old @postings).has(id) {
    has_shifted_by_ticket(old self, self, ticket, reached)
  }

  claim every key: (Moment, Int) {
    @feed.row(key) == (old @feed).row(key)
      or key.0 > ticket.at
      or (key.0 == ticket.at and (old @feed).row(key) is none)
  }

  claim if succeeds and not (old @postings).has(id) {
    has_just_its_load(old @loads, @loads, id, ticket)
  }

  claim @refused.differs_only_at(old @refused, id)
  claim adds_up(old self, self)

  if @postings.get(id) is some(earlier) {
    if earlier.ticket == ticket or @was_corrected_to(id, ticket) { return :already_posted }
    fail Refusal.ticket_reused
  }

  check_time(ticket.at, now)
  @check_names(ticket.movement)
  if ticket.movement.piles().any(pile => @has_fixed_draw(pile, ticket.at)) { fail Refusal.too_late }
  later = @draws_reached([ticket], ticket.at)
  var books = @rewound(later)
  books.carry_out(id, ticket)
  prove every index in 0..later.size {
    spare_kg(books.layers, later, index)
      == spare_kg(rewound.layers, later, index) + ticket.gain(later[index].1.pile)
  }

  books.redo(later)
  serial = books.last_serial
  books.postings.insert(id, Posting {
    ticket,
    posted_by,
    posted_at: now,
    is_redoable: true,
    serial,
  })

  books.refused.remove(id)
  self = books
  :posted
}

fn check_time(at: Moment, now: Moment) {
  if at > now + max_clock_error { fail Refusal.in_the_future }
  if at < start_of_2020 { fail Refusal.too_long_ago }
}

fn Yard.check_names(self, movement: Movement) {
  claim succeeds == @has_names(movement)
  claim if fails refusal { @is_wrong_name(refusal, movement) }

  if not movement.piles().all(pile => @piles.has(pile)) { fail Refusal.unknown_pile }
  if movement is :transfer(from_pile, to_pile) and from_pile == to_pile { fail Refusal.same_pile }
  if movement is :delivery(_, supplier, _) and not @suppliers.has(supplier) {
    fail Refusal.unknown_supplier
  }
}

fn Yard.next_turn(self, ticket: Ticket) -> Turn { (ticket.at, @last_serial + 1) }

fn Yard.carry_out(edit self, id: Str, ticket: Ticket) {
  claim succeeds == (old self).held_enough(ticket)
  claim if fails refusal { refusal is :too_little }
  claim if succeeds {
    has_carried_out(old self, self, id, ticket) and @has_saved_draw(ticket)
  }

  claim if succeeds {
    totals_grew(
      old @loads,
      @loads,
      ticket.delivered_kg(),
      ticket.consumed_kg(),
      ticket.written_off_kg(),
    )
  }

  claim if succeeds {
    has_just_its_load(old @loads, @loads, id, ticket) and adds_up(old self, self)
  }

  claim if succeeds { has_shifted_by_ticket(old self, self, ticket, []) }

  (turn, wet_kg) = (@next_turn(ticket), ticket.wet_kg)
  match ticket.movement {
    :delivery(pile, supplier, species) => {
      @loads.insert(id, Load(Delivery { supplier, species, wet_kg, at: ticket.at }))
      @lay((pile, turn.0, turn.1, 0), Portion { load: id, wet_kg })
    }
    :transfer(pile, _) | :withdrawal(pile) | :write_off(pile, _, _) =>
      @add_draw(turn, ticket.draw(@draw_end(pile)))
  }

  @last_serial = turn.1
}

fn Yard.draw_end(self, pile: Str) -> End {
  @piles.get(pile)?.draws_from else panic("a ticket's names are checked first")
}

fn Yard.add_draw(edit self, turn: Turn, take draw: Draw) {
  @draw(turn, draw)
  @draws.insert(turn, draw)
}

fn Yard.draw(edit self, turn: Turn, draw: Draw) {
  claim succeeds == (held_kg(old @layers, draw.pile, turn) >= draw.wet_kg)
  claim if fails refusal { refusal is :too_little and identical(self, old self) }
  claim if succeeds {
    has_drawn(old self, self, turn, draw.pile, draw.end, draw.wet_kg, draw.to)
  }

  claim if succeeds { has_shifted(old @layers, @layers, turn, draw, draw.wet_kg) }
  claim are_loads_kept(old @loads, @loads) and adds_up(old self, self)

  cuts = @plan_draw(draw.pile, draw.end, turn, draw.wet_kg)
  var taken = List<(LayerKey, Portion)>()
  for done, cut in cuts {
    invariant has_lifted(old @layers, @layers, cuts, done, draw.pile, draw.end, turn)
    invariant held_kg(@layers, draw.pile, turn)
      == held_kg(old @layers, draw.pile, turn) - kg_of(cuts[..done])
    invariant has_sent(old self, self, turn, draw.pile, kg_of(cuts[..done]), draw.to)
    invariant has_shifted(old @layers, @layers, turn, draw, kg_of(cuts[..done]))
    invariant are_loads_kept(old @loads, @loads) and adds_up(old self, self)

    prove is_next_cut(old @layers, cuts, done, draw.pile, draw.end, turn)
    portion = @lift(cut)
    taken.push((cut.layer, portion))

    // The portions are laid down or fed in the order that they're picked up.
    match draw.to {
      :pile(pile) => @lay((pile, turn.0, turn.1, done), portion)
      :mill => {
        @update_load(portion.load, load => load.consume(portion.wet_kg))
        @last_fed += 1
        @feed.insert((turn.0, @last_fed), portion)
      }
      :waste => @update_load(portion.load, load => load.write_off(portion.wet_kg))
    }
  }

  @taken.put(turn, Taken { cuts: taken, last_fed: @last_fed })
}

// How much to take from one layer.
data Cut { layer: LayerKey, wet_kg: WetKg }

// Works inward from one end of a pile until it has `wet_kg`. It passes over the layers that were
// laid after `turn`, so a ticket that's posted late can't take chips that hadn't arrived.
fn Yard.plan_draw(self, pile: Str, end: End, turn: Turn, wet_kg: WetKg) -> List<Cut> {
  claim fails == (held_kg(@layers, pile, turn) < wet_kg)
  claim if fails refusal { refusal is :too_little }
  claim if succeeds { kg_of(result) == wet_kg }
  claim if succeeds {
    every index in 0..result.size { is_next_cut(@layers, result, index, pile, end, turn) }
  }

  @check_range(pile, turn)
  upward = @layers.all().under(pile).through((pile, turn.0, turn.1))
  var cuts = List<Cut>(), left: Int = wet_kg
  spec var uncut = @layers.contents()
  for row in if end is :top { upward.reversed() } else { upward } {
    invariant left > 0 and kg_of(cuts) + left == wet_kg
    invariant every index in 0..cuts.size { is_next_cut(@layers, cuts, index, pile, end, turn) }
    invariant if cuts.last() is some(last) { @layers.row(last.layer)?.wet_kg == last.wet_kg }
    invariant every key: LayerKey {
      _rest.rows_left().has(key)
        == (was_in(key, pile, turn)
          and @layers.row(key) is not none
          and (if cuts.last() is some(last) { is_nearer(end, last.layer, key) } else { true }))
    }

    invariant every key: LayerKey {
      if was_in(key, pile, turn) { identical(uncut.get(key), _rest.rows_left().get(key)) }
    }

    invariant kg_of(cuts) + kg_in(uncut, pile, turn) == held_kg(@layers, pile, turn)

    spec uncut = uncut.without(row.key())
    taken = min(left, row.value().wet_kg)
    cuts.push(Cut { layer: row.key(), wet_kg: taken })
    left -= taken
    if left == 0 { return cuts }
  }

  fail Refusal.too_little
}

// A proof doesn't know where `through` stops among keys of four parts, so this checks the layer on
// each side of that place.
fn Yard.check_range(self, pile: Str, turn: Turn) {
  claim every key: LayerKey {
    @layers.all().under(pile).through((pile, turn.0, turn.1)).rows_left().has(key)
      == (was_in(key, pile, turn) and @layers.row(key) is not none)
  }

  inside =
    @layers.all().under(pile).through((pile, turn.0, turn.1)).reversed().limit(1).keys().first()
  outside = @layers.all().under(pile).after((pile, turn.0, turn.1)).limit(1).keys().first()
  if inside is some((_, at, serial, _)) and (at, serial) > turn {
    panic("a range of layers ends too late")
  }

  if outside is some((_, at, serial, _)) and (at, serial) <= turn {
    panic("a range of layers ends too soon")
  }
}

// Takes a cut out of its pile. The caller has to put the portion somewhere.
fn Yard.lift(edit self, cut: Cut) -> Portion {
  claim result.wet_kg == cut.wet_kg and result.load == (old @layers).row(cut.layer)?.load
  claim is_rest_of((old @layers).row(cut.layer), cut.wet_kg, @layers.row(cut.layer))
  claim @layers.differs_only_at(old @layers, cut.layer)
  claim has_gained(old @layers, @layers, cut.layer, -cut.wet_kg)

  layer = @layers.get(cut.layer) else panic("a plan cuts each layer once")
  if cut.wet_kg == layer.wet_kg {
    @layers.remove(cut.layer)
  } else {
    @layers.put(cut.layer, Portion { ..layer, wet_kg: layer.wet_kg - cut.wet_kg })
  }

  proof weight_follows(old @layers, @layers, cut.layer)
  Portion { ..layer, wet_kg: cut.wet_kg }
}

fn Yard.lay(edit self, key: LayerKey, take portion: Portion) {
  claim (old @layers).row(key) is none
  claim @layers.differs_only_at(old @layers, key)
  claim has_gained(old @layers, @layers, key, (old portion).wet_kg)

  @layers.insert(key, portion)
  proof weight_follows(old @layers, @layers, key)
}

fn Yard.update_load(edit self, ticket: Str, change: fn(edit Load)) {
  if not @loads.update(ticket, change) { panic("no such load") }
}

// The load that a stored portion is from.
pub fn Yard.load_of(self, portion: Portion) -> Load {
  @loads.get(portion.load) else panic("a load is only removed along with its chips")
}
