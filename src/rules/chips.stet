// The rules on where chips are, and what moves them.
part of state

fn chip_rules(was: Yard, yard: Yard, edit tx: Tx) {
  // A Load's own claim says that its remaining, consumed and written-off parts add up to what was
  // delivered. These two tie those parts to the piles and the feed, load by load, so no chips can
  // pass to another load and take its age.
  kept_piles = tx.keeps_rule("the piles hold what remains of each load", piles_add_up(was, yard))
  proved require kept_piles

  kept_feed =
    tx.keeps_rule("the feed holds what was consumed of each load", feed_adds_up(was, yard))
  proved require kept_feed

  // The layers would still add up, but no route could show them or draw them.
  stocked_piles_stay = yard.piles.all_changes(was.piles, (name, _, pile) => {
    pile is not none or yard.layers.count_under(name) == 0
  })

  kept_stock = tx.keeps_rule("a pile that holds chips is never removed", stocked_piles_stay)
  proved require kept_stock

  no_negative_age = yard.layers.all_changes(
    was.layers,
    ((_, at, _, _), _, layer) => had_arrived(yard, layer, at),
  ) and yard.feed.all_changes(was.feed, ((at, _), _, portion) => had_arrived(yard, portion, at))

  tx.guard_rule("no chips are laid or fed before their delivery", no_negative_age)

  tickets_add_up = yard.loads.total_change(was.loads, load => load.delivery.wet_kg)
      == tickets_change(was, yard, ticket => ticket.delivered_kg())
    and yard.loads.total_change(was.loads, load => load.consumed_kg)
      == tickets_change(was, yard, ticket => ticket.consumed_kg())
    and yard.loads.total_change(was.loads, load => load.written_off_kg)
      == tickets_change(was, yard, ticket => ticket.written_off_kg())

  // The claims of `Yard.post` prove this of that function. The guard covers any other way in.
  tx.guard_rule("the books move by what new tickets and corrections weigh", tickets_add_up)

  // No total would show that chips had changed piles, or places in one.
  moves_have_tickets = yard.layers.all_changes(was.layers, (_, _, _) => false)
    or not yard.postings.all_changes(was.postings, (_, _, _) => false)
    or has_new_correction(was, yard, (_, _) => true)

  kept_layers =
    tx.keeps_rule("no layer changes without a ticket or a correction", moves_have_tickets)
  proved require kept_layers

  feed_changes_are_reached = yard.feed.all_changes(was.feed, ((at, _), old_portion, _) => {
    old_portion is none
      or has_new_ticket_before(was, yard, at)
      or has_new_correction(was, yard, (_, correction) => {
        correction.before.at <= at or (correction.after is some(ticket) and ticket.at <= at)
      })
  })

  kept_past = tx.keeps_rule(
    "past feed changes only by a ticket or a correction that reaches back to it",
    feed_changes_are_reached,
  )
  proved require kept_past
}

fn piles_add_up(was: Yard, yard: Yard) -> Bool {
  claim if yard.piles_follow_loads(was) { result }

  yard.layers.totals_match(
    was.layers,
    key: layer => layer.load,
    amount: layer => layer.wet_kg,
    totals: yard.loads,
    totals_before: was.loads,
    total: load => load.remaining_kg,
  )
}

fn feed_adds_up(was: Yard, yard: Yard) -> Bool {
  claim if yard.feed_follows_loads(was) { result }

  yard.feed.totals_match(
    was.feed,
    key: portion => portion.load,
    amount: portion => portion.wet_kg,
    totals: yard.loads,
    totals_before: was.loads,
    total: load => load.consumed_kg,
  )
}

fn had_arrived(yard: Yard, row: Portion?, at: Moment) -> Bool {
  portion = row else return true
  yard.loads.get(portion.load) is some(load) and load.delivery.at <= at
}

// How much the new tickets and corrections add to a total over the tickets as they stand.
fn tickets_change(was: Yard, yard: Yard, weight: fn(Ticket) -> Int) -> i128 {
  yard.postings.total_change(was.postings, posting => weight(posting.ticket))
    + yard.corrections.total_change(was.corrections, correction => {
      (correction.after.map(ticket => weight(ticket)) else 0) - weight(correction.before)
    })
}

fn has_new_ticket_before(was: Yard, yard: Yard, at: Moment) -> Bool {
  not yard.postings.all_new_values(
    was.postings,
    posting => posting.ticket.at,
    weighed => weighed >= at,
  )
}
