// The stored data, and the rules that it follows. Rows are kept in memory, and each change is
// synced to a log on disk before its response is sent.
import error
import server/saved_state { Tx }
import server/store
import ./access
import ./loads { Moisture }
import ./names { Label, Name }
import ./yard { Correction, Entry, Portion, Retracted, Ticket, Yard }

// Whom a key was given to.
pub type Holder = scale | lab | supplier(Name)

// Only the hash of a key's token is stored.
pub data ApiKey { label: Label, holder: Holder, hash: Text, issued_by: Text }

// All that's kept of a key once it's revoked. It has no hash, so no token can match it.
pub data KeyDetails { label: Label, holder: Holder, issued_by: Text }

pub fn ApiKey.details(self) -> KeyDetails {
  KeyDetails { label: @label, holder: @holder, issued_by: @issued_by }
}

pub data KeyIndexes { hash: store.Index<Text> }

KeyIndexes is store.Indexes<Text, ApiKey> {
  fn add_keys(edit self, _id: Text, key: ApiKey) { @hash.add_unique(key.hash) }
}

pub type State {
  pub yard: Yard = Yard(),
  pub keys: store.Table<Text, ApiKey, store.InMemory, KeyIndexes> = store.Table(),  // by id
  pub revoked_keys: store.Table<Text, KeyDetails> = store.Table(),  // by the id that each had
}

pub State is store.Tables

pub const database = saved_state.Database<State>.new()

pub State is saved_state.Stored {
  // A key that's revoked while its request is running saves nothing.
  fn check_caller(self, user: saved_state.AppUser, _now: Moment) {
    hash = user.key_hash else return
    if @keys.find(it => it.hash, hash) is none { fail error.new(401, code: "key_revoked") }
  }

  // This runs after every change, whichever route made it. If a rule is broken, nothing is saved.
  fn rules(before: State, after: State, edit tx: Tx) {
    // A new table won't compile until it's listed here. Give it a rule, or write `name: _`.
    State { yard, keys, revoked_keys } = after
    was = before.yard

    // A Load's own claim says that its remaining, consumed and written-off parts add up to what
    // was delivered. These two tie those parts to the piles and the feed.
    kept_piles = tx.keeps_rule("the piles hold what remains of each load", piles_add_up(was, yard))
    proved require kept_piles

    kept_feed =
      tx.keeps_rule("the feed holds what was consumed of each load", feed_adds_up(was, yard))
    proved require kept_feed

    // The layers would still add up, but no route could show them or draw them.
    stocked_piles_stay = yard.piles.all_changes(was.piles, (name, _, pile) => {
      pile is not none or yard.layers.count_under(name) == 0
    })

    kept_stock = tx.keeps_rule("a pile that holds chips is never removed", stocked_piles_stay)
    proved require kept_stock

    // Chips can't pass from one load to another, by the rules above, so this fixes their age.
    deliveries_are_fixed = yard.loads.all_changes(was.loads, (id, old_load, new_load) => {
      old_load is none
        or new_load?.delivery == old_load?.delivery
        or has_new_correction(was, yard, (ticket, correction) => {
          ticket == id and correction.after?.delivery() == new_load?.delivery
        })
    })

    kept_deliveries =
      tx.keeps_rule("a load's delivery changes only as it's corrected", deliveries_are_fixed)
    proved require kept_deliveries

    // A new load has no result, so this also stops a scale from delivering one that does.
    results_are_from_lab = access.is_by_lab(before, tx)
      or (yard.loads.all_changes(was.loads, (_, old_load, new_load) => {
        new_load is none or new_load?.moisture == old_load?.moisture
      })
        and yard.readings.all_changes(was.readings, ((id, _), _, reading) => {
          reading?.moisture == was.loads.get(id)?.moisture
        }))

    kept_source =
      tx.keeps_rule("only the laboratory gives or alters a result", results_are_from_lab)
    proved require kept_source

    // Only a void removes a load, by the rule on deliveries. Its result then stays on record.
    results_stay = yard.loads.all_changes(was.loads, (id, old_load, new_load) => {
      old_load?.moisture is none
        or new_load is none
        or new_load?.moisture is not none
        or has_new_retraction(was, yard, id, :reading)
    })

    kept_results = tx.keeps_rule("a result is never dropped unless it's taken back", results_stay)
    proved require kept_results

    results_are_recorded = yard.readings.all_old_rows(was.readings, _ => false)
      and yard.loads.all_changes(was.loads, (id, old_load, new_load) => {
        new_load?.moisture == old_load?.moisture
          or (is_on_record(yard, id, old_load?.moisture)
            and is_on_record(yard, id, new_load?.moisture))
      })

    kept_record = tx.keeps_rule("every result stays on record", results_are_recorded)
    proved require kept_record

    // By the rule after this, a load only gains a figure along with a new row here.
    figures_are_by_managers =
      access.is_by_manager(tx) or yard.agreements.all_changes(was.agreements, (_, _, _) => false)

    kept_agreeing = tx.keeps_rule("only a manager agrees a figure", figures_are_by_managers)
    proved require kept_agreeing

    // A Load's own claim says that it has no figure once it has a result.
    figures_are_recorded = yard.agreements.all_old_rows(was.agreements, _ => false)
      and yard.loads.all_changes(was.loads, (id, old_load, new_load) => {
        new_load is none
          or new_load?.moisture is not none
          or new_load?.agreed == old_load?.agreed
          or has_new_agreement(was, yard, id, new_load?.agreed)
          or (new_load?.agreed is none and has_new_retraction(was, yard, id, :agreement))
      })

    kept_figures = tx.keeps_rule(
      "a figure changes only as it's agreed or taken back, and stays on record",
      figures_are_recorded,
    )
    proved require kept_figures

    // The history's order rests on this.
    figures_precede_results = yard.agreements.all_changes(was.agreements, ((id, _), _, _) => {
      was.loads.get(id) is some(load) and load.moisture is none
    })

    kept_order = tx.keeps_rule("only a load with no result gets a figure", figures_precede_results)
    proved require kept_order

    // By the rules above, a load only loses its result or its figure along with a new row here.
    retractions_are_by_givers = yard.retractions.all_changes(was.retractions, (_, _, row) => {
      if row?.what is some(:reading) {
        access.is_by_lab(before, tx)
      } else {
        access.is_by_manager(tx)
      }
    })

    kept_retracting = tx.keeps_rule(
      "only the laboratory takes back a result, and only a manager a figure",
      retractions_are_by_givers,
    )
    proved require kept_retracting

    retractions_are_true = yard.retractions.all_changes(
      was.retractions,
      ((id, _), old_row, row) => {
        old_row is none
          and was.loads.get(id) is some(had)
          and (if row?.what is some(:reading) { had.moisture } else { had.agreed }) is not none
          and yard.loads.get(id) is some(load)
          and load.settled_moisture() is none
      },
    )

    kept_retractions =
      tx.keeps_rule("every retraction is true, and stays on record", retractions_are_true)
    proved require kept_retractions

    corrections_are_by_managers =
      access.is_by_manager(tx) or yard.corrections.all_changes(was.corrections, (_, _, _) => false)

    kept_managers = tx.keeps_rule("only a manager corrects a ticket", corrections_are_by_managers)
    proved require kept_managers

    // A notice has no field for a pile or a supplier, and one that showed no change would betray
    // one.
    notices_are_true = yard.notices.all_changes(was.notices, ((supplier, _), old_notice, row) => {
      old_notice is none
        and row is some(notice)
        and notice.before != notice.after
        and has_new_correction(was, yard, (ticket, correction) => {
          ticket == notice.ticket
            and is_shown_as(correction.before, supplier, notice.before)
            and is_shown_as(correction.after, supplier, notice.after)
        })
    })

    kept_notices =
      tx.keeps_rule("a supplier is told only of changes to their own loads", notices_are_true)
    proved require kept_notices

    // A draw has the end that applied when it was posted, and only its own correction replaces it.
    history_is_fixed = yard.postings.all_old_rows(was.postings, _ => false)
      and yard.corrections.all_old_rows(was.corrections, _ => false)
      and yard.draws.all_changes(was.draws, ((at, serial), old_draw, _) => {
        old_draw is none or has_new_correction(was, yard, (_, correction) => {
          correction.before.at == at and correction.serial == serial
        })
      })

    kept_history = tx.keeps_rule("tickets and their ends never change", history_is_fixed)
    proved require kept_history

    feed_is_fixed = yard.feed.all_changes(was.feed, ((at, _), old_portion, _) => {
      old_portion is none
        or has_new_ticket_before(was, yard, at)
        or has_new_correction(was, yard, (_, correction) => {
          correction.before.at <= at or (correction.after is some(ticket) and ticket.at <= at)
        })
    })

    kept_past = tx.keeps_rule("past feed changes only by a ticket from before it", feed_is_fixed)
    proved require kept_past

    tickets_add_up = yard.loads.total_change(was.loads, load => load.delivery.wet_kg)
        == tickets_change(was, yard, ticket => ticket.delivered_kg())
      and yard.loads.total_change(was.loads, load => load.consumed_kg)
        == tickets_change(was, yard, ticket => ticket.consumed_kg())
      and yard.loads.total_change(was.loads, load => load.written_off_kg)
        == tickets_change(was, yard, ticket => ticket.written_off_kg())

    // The claims of `Yard.post` prove this of that function. The guard covers any other way in.
    tx.guard_rule("the books move by what new tickets weigh", tickets_add_up)

    no_negative_age = yard.layers.all_changes(
      was.layers,
      ((_, at, _, _), _, layer) => had_arrived(yard, layer, at),
    ) and yard.feed.all_changes(was.feed, ((at, _), _, portion) => had_arrived(yard, portion, at))

    tx.guard_rule("no chips are laid or fed before their delivery", no_negative_age)

    // An earlier time is from a clock that was reset. Layers and feed are no earlier than their
    // load, by the rule above.
    times_are_credible = yard.postings.all_new_values(
      was.postings,
      posting => posting.ticket.at,
      at => is_since_2020(at),
    )
      and yard.loads.all_new_values(was.loads, load => load.delivery.at, at => is_since_2020(at))
      and not has_new_correction(was, yard, (_, correction) => {
        correction.after is some(ticket)
          and ticket.at != correction.before.at
          and not is_since_2020(ticket.at)
      })

    kept_times = tx.keeps_rule("no new ticket or load dates from before 2020", times_are_credible)
    proved require kept_times

    // The totals above are the same whichever pile has the chips, and in whatever order.
    moves_have_tickets = yard.layers.all_changes(was.layers, (_, _, _) => false)
      or not yard.postings.all_changes(was.postings, (_, _, _) => false)
      or has_new_correction(was, yard, (_, _) => true)

    kept_layers =
      tx.keeps_rule("no layer changes without a ticket or a correction", moves_have_tickets)
    proved require kept_layers

    // So by the rule above, no chips have moved for a withdrawal that's listed.
    refused_are_unposted = yard.refused.all_changes(
      was.refused,
      (id, _, row) => row is none or not yard.postings.has(id),
    ) and yard.postings.all_changes(was.postings, (id, _, _) => not yard.refused.has(id))

    kept_refused = tx.keeps_rule("no accepted ticket is listed as refused", refused_are_unposted)
    proved require kept_refused

    refused_stay_listed = access.is_by_manager(tx)
      or yard.refused.all_changes(
        was.refused,
        (id, _, row) => row is not none or yard.postings.has(id),
      )

    kept_listed =
      tx.keeps_rule("only a manager dismisses a refused withdrawal", refused_stay_listed)
    proved require kept_listed

    // A history names a key only by its id.
    keys_are_remembered = revoked_keys.all_old_rows(before.revoked_keys, _ => false)
      and keys.all_changes(before.keys, (id, old_key, key) => {
        key is not none or revoked_keys.get(id) == old_key?.details()
      })

    kept_keys = tx.keeps_rule("a revoked key stays on record", keys_are_remembered)
    proved require kept_keys

    revoked_keys_are_gone = keys.all_changes(
      before.keys,
      (id, _, key) => key is none or not revoked_keys.has(id),
    ) and revoked_keys.all_changes(before.revoked_keys, (id, _, _) => not keys.has(id))

    // This is only guarded, since a proof doesn't know that `new_id` never repeats.
    tx.guard_rule("a revoked key never works again", revoked_keys_are_gone)
  }
}

fn piles_add_up(was: Yard, yard: Yard) -> Bool {
  claim if yard.piles_follow_loads(was) { result }

  yard.layers.totals_match(
    was.layers,
    key: layer => layer.load,
    amount: layer => layer.wet_kg,
    totals: yard.loads,
    totals_before: was.loads,
    total: load => load.remaining_kg,
  )
}

fn feed_adds_up(was: Yard, yard: Yard) -> Bool {
  claim if yard.feed_follows_loads(was) { result }

  yard.feed.totals_match(
    was.feed,
    key: portion => portion.load,
    amount: portion => portion.wet_kg,
    totals: yard.loads,
    totals_before: was.loads,
    total: load => load.consumed_kg,
  )
}

fn is_on_record(yard: Yard, id: Str, measured: Moisture?) -> Bool {
  claim result == yard.has_reading(id, measured)

  moisture = measured else return true
  yard.readings.all().under(id).values().any(reading => reading.moisture == moisture)
}

// Whether `shown` is this version of a ticket if that's the supplier's load, and none if it isn't.
fn is_shown_as(version: Ticket?, supplier: Str, shown: Entry?) -> Bool {
  if version is some(ticket)
      and ticket.movement is :delivery(_, owner, species)
      and owner == supplier {
    shown == Entry { at: ticket.at, species, wet_kg: ticket.wet_kg }
  } else {
    shown is none
  }
}

// How much the new tickets and corrections add to a total over the tickets as they stand.
fn tickets_change(was: Yard, yard: Yard, weight: fn(Ticket) -> Int) -> i128 {
  yard.postings.total_change(was.postings, posting => weight(posting.ticket))
    + yard.corrections.total_change(was.corrections, correction => {
      (correction.after.map(ticket => weight(ticket)) else 0) - weight(correction.before)
    })
}

fn has_new_correction(was: Yard, yard: Yard, is_wanted: fn(Text, Correction) -> Bool) -> Bool {
  not yard.corrections.all_changes(was.corrections, ((id, _), _, row) => {
    not (row is some(correction) and is_wanted(id, correction))
  })
}

fn has_new_agreement(was: Yard, yard: Yard, id: Str, figure: Moisture?) -> Bool {
  not yard.agreements.all_changes(was.agreements, ((ticket, _), _, row) => {
    not (ticket == id and row is some(agreement) and agreement.moisture == figure)
  })
}

fn has_new_retraction(was: Yard, yard: Yard, id: Str, what: Retracted) -> Bool {
  not yard.retractions.all_changes(was.retractions, ((ticket, _), _, row) => {
    not (ticket == id and row?.what == what)
  })
}

fn has_new_ticket_before(was: Yard, yard: Yard, at: Moment) -> Bool {
  not yard.postings.all_new_values(
    was.postings,
    posting => posting.ticket.at,
    weighed => weighed >= at,
  )
}

fn had_arrived(yard: Yard, row: Portion?, at: Moment) -> Bool {
  portion = row else return true
  yard.loads.get(portion.load) is some(load) and load.delivery.at <= at
}

// That's 50 years after 1970, and 12 of them were leap years.
fn is_since_2020(at: Moment) -> Bool { at >= Moment.epoch() + 24h * (50 * 365 + 12) }
