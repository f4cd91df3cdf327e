// The rules on tickets and their corrections.
part of state

fn ticket_rules(was: Yard, yard: Yard, edit tx: Tx) {
  tickets_stay = yard.postings.all_old_rows(was.postings, _ => false)
    and yard.corrections.all_old_rows(was.corrections, _ => false)

  kept_tickets = tx.keeps_rule("every revision of a ticket stays on record", tickets_stay)
  proved require kept_tickets

  corrections_are_by_managers =
    access.is_by_manager(tx) or yard.corrections.all_changes(was.corrections, (_, _, _) => false)

  kept_managers = tx.keeps_rule("only a manager corrects a ticket", corrections_are_by_managers)
  proved require kept_managers

  // Chips age from their load's delivery, so only a correction changes their age. It's also why
  // only a void removes a load.
  deliveries_follow_corrections = yard.loads.all_changes(was.loads, (id, old_load, new_load) => {
    old_load is none
      or new_load?.delivery == old_load?.delivery
      or has_new_correction(was, yard, (ticket, correction) => {
        ticket == id and correction.after?.delivery() == new_load?.delivery
      })
  })

  kept_deliveries =
    tx.keeps_rule("a load's delivery changes only as it's corrected", deliveries_follow_corrections)
  proved require kept_deliveries

  // So a draw that's redone keeps its end.
  draws_follow_corrections = yard.draws.all_changes(was.draws, ((at, serial), old_draw, _) => {
    old_draw is none or has_new_correction(was, yard, (_, correction) => {
      correction.before.at == at and correction.serial == serial
    })
  })

  kept_draws =
    tx.keeps_rule("a draw changes only when its own ticket is corrected", draws_follow_corrections)
  proved require kept_draws

  // A notice has no field for a pile or a supplier, and one that showed no change would betray one.
  notices_are_true = yard.notices.all_changes(was.notices, ((supplier, _), old_notice, row) => {
    old_notice is none
      and row is some(notice)
      and notice.before != notice.after
      and has_new_correction(was, yard, (ticket, correction) => {
        ticket == notice.ticket
          and is_shown_as(correction.before, supplier, notice.before)
          and is_shown_as(correction.after, supplier, notice.after)
      })
  })

  kept_notices =
    tx.keeps_rule("a supplier is told only of changes to their own loads", notices_are_true)
  proved require kept_notices

  // An earlier time is from a clock that was reset. This covers layers and feed too, since "no
  // chips are laid or fed before their delivery".
  times_are_credible = yard.postings.all_new_values(
    was.postings,
    posting => posting.ticket.at,
    at => is_since_2020(at),
  )
    and yard.loads.all_new_values(was.loads, load => load.delivery.at, at => is_since_2020(at))
    and not has_new_correction(was, yard, (_, correction) => {
      correction.after is some(ticket)
        and ticket.at != correction.before.at
        and not is_since_2020(ticket.at)
    })

  kept_times = tx.keeps_rule("no new ticket or load dates from before 2020", times_are_credible)
  proved require kept_times
}

fn has_new_correction(was: Yard, yard: Yard, is_wanted: fn(Text, Correction) -> Bool) -> Bool {
  not yard.corrections.all_changes(was.corrections, ((id, _), _, row) => {
    not (row is some(correction) and is_wanted(id, correction))
  })
}

// Whether `shown` is this revision of a ticket if that's the supplier's load, and none if it isn't.
fn is_shown_as(revision: Ticket?, supplier: Str, shown: Entry?) -> Bool {
  if revision is some(ticket)
      and ticket.movement is :delivery(_, owner, species)
      and owner == supplier {
    shown == Entry { at: ticket.at, species, wet_kg: ticket.wet_kg }
  } else {
    shown is none
  }
}

// That's 50 years after 1970, and 12 of them were leap years.
fn is_since_2020(at: Moment) -> Bool { at >= Moment.epoch() + 24h * (50 * 365 + 12) }
