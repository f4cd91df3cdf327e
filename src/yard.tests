// The helpers that the tests in yard/ share, and then the tests of `State.rules`.
import time
import server/saved_state
import ./access
import ./state { ApiKey, Holder, State }

fn day(number: Int) -> Moment {
  (time.parse("2020-01-01T00:00:00Z") else panic("a valid time")) + 24h * number
}

const today = 100

fn Yard.post_ticket(edit self, id: TicketId, on_day: Int, wet_kg: WetKg, movement: Movement) {
  _ = @post(id, Ticket { at: day(on_day), wet_kg, movement }, "scale", day(today))
}

fn Yard.post_result(edit self, id: Str, moisture: Moisture) {
  @give_result(id, moisture, "lab", day(today))
}

fn Yard.agree(edit self, id: Str, moisture: Moisture) {
  @agree_figure(id, moisture, "lost", "maja", day(today))
}

fn Yard.take_back(edit self, id: Str, what: Retracted) { @retract(id, what, "someone", day(today)) }

fn Yard.amend(edit self, id: Str, changes: Changes?) {
  asked = Amendment { revision: @latest(id).number + 1, reason: "typo", changes }
  _ = @correct(id, asked, "maja", day(today))
}

// The piles are named after the end that they're drawn from. Each has 10 kg from each of days 1, 2
// and 3, with tickets such as top-1.
fn stocked_yard() -> Yard {
  var yard = Yard()
  yard.set_supplier("alder", Supplier { company: "Alder" })
  for end in End.all {
    yard.set_pile(end.name, Pile { draws_from: end })
    for on_day in 1..=3 {
      yard.post_ticket("{end}-{on_day}", on_day, 10, :delivery(end.name, "alder", "pine"))
    }
  }

  yard
}

fn describe(portions: [Portion]) -> Text {
  portions.map(portion => "{portion.load}:{portion.wet_kg}").join(" ")
}

// From the bottom to the top.
fn Yard.pile_text(self, pile: Str) -> Text { describe(@layers.all().under(pile).values()) }

fn Yard.feed_text(self) -> Text { describe(@feed.all().values()) }

// The tests below break each of `State.rules` on purpose. They're here since no other module can.

fn key_for(holder: Holder, hash: Str) -> ApiKey {
  ApiKey { label: "A key", holder, hash, issued_by: "maja" }
}

fn too_heavy() -> RefusedWithdrawal { RefusedWithdrawal { at: day(4), wet_kg: 31, pile: "top" } }

// The stocked yard, with a withdrawal, a result for top-2, an agreed figure for bottom-3, one
// for bottom-2 that was taken back, a correction of top-3, a refused withdrawal, a key of each
// kind and a revoked one.
fn stocked_state() -> State {
  var state = State { yard: stocked_yard() }
  state.yard.post_ticket("fed", 3, 1, :withdrawal("bottom"))
  state.yard.post_result("top-2", 40)
  state.yard.agree("bottom-3", 40)
  state.yard.agree("bottom-2", 40)
  state.yard.take_back("bottom-2", :figure)
  state.yard.amend("top-3", Changes { species: "fir" })
  state.yard.add_refused("heavy", too_heavy())
  for (id, holder) in [("scale", Holder.scale), ("lab", :lab), ("alder", :supplier("alder"))] {
    state.keys.insert(id, key_for(holder, id))
  }

  state.revoked_keys.insert("revoked", key_for(:lab, "revoked").details())
  state
}

// Returns the name of the first rule that an edit of the stocked state breaks.
fn broken_in_state(user: Str, role: Int, make_edit: fn(edit State)) -> Text? {
  before = stocked_state()
  var after = copy before, tx = saved_state.fake_tx(user, day(today), role)
  make_edit(edit after)
  saved_state.run_rules(before, after, edit tx)
  tx.broken_rule.map(rule => "{rule.text()}")
}

fn broken_rule(user: Str = "holder:scale", role: Int = 0, make_edit: fn(edit Yard)) -> Text? {
  broken_in_state(user, role, state => make_edit(edit state.yard))
}

fn broken_by_manager(make_edit: fn(edit Yard)) -> Text? {
  broken_rule("maja", access.manager_role, make_edit)
}

fn broken_by_key_change(make_edit: fn(edit State)) -> Text? {
  broken_in_state("maja", access.manager_role, make_edit)
}

// The turn of the stocked state's withdrawal.
fn fed_turn() -> Turn { (day(3), 7) }

// One kilogram of the load top-1.
fn one_kg() -> Cut { Cut { layer: ("top", day(1), 1, 0), wet_kg: 1 } }

// The rules in rules/tickets.stet.

test "a ticket can't be forgotten" {
  expect broken_rule(yard => yard.postings.remove("top-1"))
    == "every revision of a ticket stays on record"
}

test "not even a manager can drop or reword a correction" {
  rule = "every revision of a ticket stays on record"
  expect broken_by_manager(yard => yard.corrections.remove(("top-3", 2))) == rule
  expect broken_by_manager(yard => {
    _ = yard.corrections.update(("top-3", 2), correction => { correction.reason = "none" })
  }) == rule
}

test "only a manager corrects a ticket" {
  spruce = Changes { species: "spruce" }
  expect broken_by_manager(yard => yard.amend("top-1", spruce)) is none
  user = each("holder:scale", "holder:lab", "holder:alder", "maja", "")
  expect broken_rule(user, yard => yard.amend("top-1", spruce))
    == "only a manager corrects a ticket"
}

test "a load can't be made younger" {
  younger = Load(Delivery { supplier: "alder", species: "pine", wet_kg: 10, at: day(2) })
  expect broken_rule(yard => yard.loads.put("top-1", younger))
    == "a load's delivery changes only as it's corrected"
}

test "a correction changes only its own load, and only as it says" {
  (id, species) = each(("top-1", "fir"), ("bottom-2", "spruce"))
  expect broken_by_manager(yard => {
    yard.amend("top-1", Changes { species: "spruce" })
    yard.update_load(id, load => load.set_delivery(Delivery { ..load.delivery, species }))
  }) == "a load's delivery changes only as it's corrected"
}

test "a draw can't be given another end" {
  expect broken_rule(yard => {
    _ = yard.draws.update(fed_turn(), draw => { draw.end = :top })
  }) == "a draw changes only when its own ticket is corrected"
}

test "a correction replaces no draw but its own, and moves no feed from before it" {
  expect broken_by_manager(yard => yard.amend("fed", Changes { pile: "top" })) is none
  expect broken_by_manager(yard => {
    yard.amend("top-1", Changes { wet_kg: 9 })
    _ = yard.draws.update(fed_turn(), draw => { draw.end = :top })
  }) == "a draw changes only when its own ticket is corrected"

  expect broken_by_manager(yard => {
    yard.post_ticket("d", 4, 1, :delivery("top", "alder", "pine"))
    yard.amend("d", Changes { at: day(5) })
    yard.feed.remove((day(3), yard.last_fed))
    yard.feed.insert((day(5), 99), Portion { load: "bottom-1", wet_kg: 1 })
  }) == "past feed changes only by a ticket or a correction that reaches back to it"
}

test "a notice can't be dropped, go to another supplier, or betray a change of pile" {
  rule = "a supplier is told only of changes to their own loads"
  expect broken_by_manager(yard => yard.notices.remove(("alder", 0))) == rule
  expect broken_by_manager(yard => {
    yard.amend("top-1", Changes { wet_kg: 9 })
    yard.notices.insert(("rowan", 0), yard.notices.get(("alder", 1)) else panic("alder is told"))
  }) == rule

  entry = Entry { at: day(1), species: "pine", wet_kg: 10 }
  expect broken_by_manager(yard => {
    yard.amend("top-1", Changes { pile: "bottom" })
    notice = Notice { ticket: "top-1", recorded_at: day(today), before: entry, after: entry }
    yard.notices.insert(("alder", 1), notice)
  }) == rule
}

test "no time from before 2020 gets into the books" {
  too_early = each(Moment.from_ms(time.min_millis), day(0)) - 1us
  (ticket_at, load_at) = each((too_early, day(4)), (day(4), too_early))
  ticket = Ticket { at: ticket_at, wet_kg: 10, movement: :delivery("top", "alder", "pine") }
  expect broken_rule(yard => {
    yard.carry_out("d", Ticket { ..ticket, at: load_at })
    yard.postings.insert("d", Posting { ticket, posted_by: "scale", posted_at: day(today) })
  }) == "no new ticket or load dates from before 2020"
}

// The rules in rules/chips.stet.

test "chips can't vanish from a pile, or pass to a newer load" {
  rule = "the piles hold what remains of each load"
  expect broken_rule(yard => { _ = yard.lift(one_kg()) }) == rule
  expect broken_rule(yard => {
    _ = yard.lift(one_kg())
    yard.lay(("bottom", day(4), 99, 0), Portion { load: "top-3", wet_kg: 1 })
  }) == rule
}

test "the mill can't be fed chips that no load lost" {
  expect broken_rule(yard => yard.feed.insert((day(4), 9), Portion { load: "top-1", wet_kg: 1 }))
    == "the feed holds what was consumed of each load"
}

test "a pile can't be removed while it holds chips" {
  expect broken_rule(yard => yard.piles.remove("top")) == "a pile that holds chips is never removed"
  expect broken_rule(yard => {
    yard.post_ticket("w", 4, 30, :withdrawal("top"))
    yard.piles.remove("top")
  }) is none
}

test "chips can't be moved before they arrive" {
  expect broken_rule(yard => {
    portion = yard.lift(one_kg())
    yard.lay(("bottom", day(0), 99, 0), portion)
  }) == "no chips are laid or fed before their delivery"
}

test "chips can't come or go without a ticket" {
  rule = "the books move by what new tickets and corrections weigh"
  movement = each(
    Movement.delivery("top", "alder", "pine"),
    :withdrawal("top"),
    :write_off("top", :top, "rot"),
  )
  expect broken_rule(yard => yard.carry_out("t", Ticket { at: day(4), wet_kg: 1, movement }))
    == rule
}

test "chips can't change piles, or places in one, without a ticket" {
  expect broken_rule(yard => yard.post_ticket("t", 4, 1, :transfer("top", "bottom"))) is none
  pile = each("top", "bottom")
  expect broken_rule(yard => {
    portion = yard.lift(one_kg())
    yard.lay((pile, day(4), 99, 0), portion)
  }) == "no layer changes without a ticket or a correction"
}

test "past feed can't be moved, even along with a ticket of the same time" {
  on_day = each(3, 4)
  expect broken_rule(yard => {
    yard.post_ticket("d", on_day, 1, :delivery("top", "alder", "pine"))
    yard.feed.remove((day(3), yard.last_fed))
    yard.feed.insert((day(5), 99), Portion { load: "bottom-1", wet_kg: 1 })
  }) == "past feed changes only by a ticket or a correction that reaches back to it"
}

// The rules in rules/moisture.stet.

test "only the laboratory can give a load a result, or alter one" {
  ticket = each("top-1", "top-2")
  expect broken_rule("holder:lab", yard => yard.post_result(ticket, 45)) is none
  (user, role) = each(
    ("holder:scale", 0),
    ("holder:alder", 0),
    ("holder:revoked", 0),
    ("lab", 0),
    ("", 0),
    ("maja", access.manager_role),
    ("holder:lab", access.manager_role),
  )

  expect broken_rule(user, role, yard => yard.post_result(ticket, 45))
    == "only the laboratory gives or alters a result"
}

test "a scale can't deliver a load that already has a result" {
  expect broken_rule(yard => {
    yard.post_ticket("d", 4, 10, :delivery("top", "alder", "pine"))
    yard.post_result("d", 45)
  }) == "only the laboratory gives or alters a result"
}

test "not even the laboratory can drop a result without taking it back" {
  fresh = Load(Delivery { supplier: "alder", species: "pine", wet_kg: 10, at: day(2) })
  expect broken_rule("holder:lab", yard => yard.loads.put("top-2", fresh))
    == "a result is never dropped unless it's taken back"
}

test "not even the laboratory can erase a result, or give one off the record" {
  rule = "every result stays on record"
  expect broken_rule("holder:lab", yard => yard.results.remove(("top-2", 0))) == rule
  expect broken_rule("holder:lab", yard => {
    _ = yard.results.update(("top-2", 0), result => { result.by = none })
  }) == rule

  expect broken_rule("holder:lab", yard => yard.update_load("top-2", load => load.set_result(45)))
    == rule
}

test "only the laboratory can add to the record of results" {
  result = Result { moisture: 45, revision: 1, by: none, recorded_at: none }
  expect broken_rule(yard => yard.record_result("top-2", result))
    == "only the laboratory gives or alters a result"
}

test "only a manager agrees a figure, or replaces one" {
  ticket = each("top-1", "bottom-3")
  expect broken_by_manager(yard => yard.agree(ticket, 45)) is none
  user = each("holder:scale", "holder:lab", "holder:alder", "maja", "")
  expect broken_rule(user, yard => yard.agree(ticket, 45)) == "only a manager agrees a figure"
}

test "not even a manager can erase a figure, or drop or give one off the record" {
  rule = "a figure changes only as it's agreed or taken back, and stays on record"
  expect broken_by_manager(yard => yard.figures.remove(("bottom-3", 0))) == rule
  expect broken_by_manager(yard => {
    _ = yard.figures.update(("bottom-3", 0), figure => { figure.reason = "none" })
  }) == rule

  fresh = Load(Delivery { supplier: "alder", species: "pine", wet_kg: 10, at: day(3) })
  expect broken_by_manager(yard => yard.loads.put("bottom-3", fresh)) == rule
  (id, moisture) = each(("top-1", Moisture(46)), ("bottom-3", Moisture(45)))
  expect broken_by_manager(yard => {
    yard.agree("top-1", 45)
    yard.update_load(id, load => load.set_figure(moisture))
  }) == rule
}

test "a figure can't be recorded for a load that has a result, or for a draw" {
  figure = Figure { moisture: 45, reason: "lost", revision: 1, by: "maja", recorded_at: day(4) }
  id = each("top-2", "fed")
  expect broken_by_manager(yard => yard.figures.insert((id, 0), figure))
    == "only a load with no result gets a figure"
}

test "only the laboratory takes back a result, and only a manager a figure" {
  expect broken_rule("holder:lab", yard => yard.take_back("top-2", :result)) is none
  expect broken_by_manager(yard => yard.take_back("bottom-3", :figure)) is none
  expect broken_by_manager(yard => yard.take_back("top-2", :result))
    == "only the laboratory gives or alters a result"
  user = each("holder:scale", "holder:lab", "holder:alder", "maja", "")
  expect broken_rule(user, yard => yard.take_back("bottom-3", :figure))
    == "only the laboratory takes back a result, and only a manager a figure"
}

test "not even a manager can erase a retraction, or record one that didn't happen" {
  rule = "every retraction is true, and stays on record"
  expect broken_by_manager(yard => yard.retractions.remove(("bottom-2", 0))) == rule
  retraction = Retraction { what: :figure, revision: 1, by: "maja", recorded_at: day(4) }
  id = each("bottom-2", "bottom-3", "top-1", "top-2", "fed")
  expect broken_by_manager(yard => yard.retractions.put((id, 0), retraction)) == rule
}

// The rules in rules/refused.stet.

test "a ticket can't be both accepted and listed as refused" {
  rule = "no accepted ticket is listed as refused"
  expect broken_rule(yard => yard.add_refused("fed", too_heavy())) is none
  expect broken_rule(yard => yard.refused.put("fed", too_heavy())) == rule
  expect broken_rule(yard => {
    yard.post_ticket("heavy", 4, 30, :withdrawal("top"))
    yard.refused.put("heavy", too_heavy())
  }) == rule
}

test "a refused withdrawal stays listed until its id is accepted, or a manager dismisses it" {
  expect broken_rule(yard => yard.post_ticket("heavy", 4, 30, :withdrawal("top"))) is none
  expect broken_by_manager(yard => yard.dismiss_refused("heavy")) is none
  expect broken_rule(yard => yard.dismiss_refused("heavy"))
    == "only a manager dismisses a refused withdrawal"
}

// The rules on keys, in state.stet.

test "a key can't be forgotten, or remembered as another" {
  rule = "a revoked key stays on record"
  expect broken_by_key_change(state => state.keys.remove("scale")) == rule
  expect broken_by_key_change(state => state.revoked_keys.remove("revoked")) == rule
  expect broken_by_key_change(state => {
    state.keys.remove("scale")
    state.revoked_keys.insert("scale", key_for(:lab, "scale").details())
  }) == rule
}

test "a key can't be both revoked and in use" {
  rule = "a revoked key never works again"
  key = key_for(:lab, "another")
  expect broken_by_key_change(state => state.keys.insert("revoked", key)) == rule
  expect broken_by_key_change(state => state.revoked_keys.insert("lab", key.details())) == rule
}
