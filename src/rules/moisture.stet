// The rules on results, agreed figures, and taking either back.
part of state

fn result_rules(was: Yard, yard: Yard, is_by_lab: Bool, edit tx: Tx) {
  // A new load has no result, so this also stops a scale from delivering one that does.
  results_are_from_lab = is_by_lab
    or (yard.loads.all_changes(was.loads, (_, old_load, new_load) => {
      new_load is none or new_load?.moisture == old_load?.moisture
    })
      and yard.readings.all_changes(was.readings, ((id, _), _, reading) => {
        reading?.moisture == was.loads.get(id)?.moisture
      }))

  kept_source = tx.keeps_rule("only the laboratory gives or alters a result", results_are_from_lab)
  proved require kept_source

  // A void removes the whole load, and leaves its result in the history.
  results_stay = yard.loads.all_changes(was.loads, (id, old_load, new_load) => {
    old_load?.moisture is none
      or new_load is none
      or new_load?.moisture is not none
      or has_new_retraction(was, yard, id, :reading)
  })

  kept_results = tx.keeps_rule("a result is never dropped unless it's taken back", results_stay)
  proved require kept_results

  results_are_recorded = yard.readings.all_old_rows(was.readings, _ => false)
    and yard.loads.all_changes(was.loads, (id, old_load, new_load) => {
      new_load?.moisture == old_load?.moisture
        or (is_on_record(yard, id, old_load?.moisture)
          and is_on_record(yard, id, new_load?.moisture))
    })

  kept_record = tx.keeps_rule("every result stays on record", results_are_recorded)
  proved require kept_record
}

fn figure_rules(was: Yard, yard: Yard, edit tx: Tx) {
  figures_are_by_managers =
    access.is_by_manager(tx) or yard.agreements.all_changes(was.agreements, (_, _, _) => false)

  kept_agreeing = tx.keeps_rule("only a manager agrees a figure", figures_are_by_managers)
  proved require kept_agreeing

  // A load only gains a figure along with a new row, which is what the manager adds. A Load's own
  // claim says that it has no figure once it has a result.
  figures_are_recorded = yard.agreements.all_old_rows(was.agreements, _ => false)
    and yard.loads.all_changes(was.loads, (id, old_load, new_load) => {
      new_load is none
        or new_load?.moisture is not none
        or new_load?.agreed == old_load?.agreed
        or has_new_agreement(was, yard, id, new_load?.agreed)
        or (new_load?.agreed is none and has_new_retraction(was, yard, id, :agreement))
    })

  kept_figures = tx.keeps_rule(
    "a figure changes only as it's agreed or taken back, and stays on record",
    figures_are_recorded,
  )
  proved require kept_figures

  // The history's order rests on this.
  figures_precede_results = yard.agreements.all_changes(was.agreements, ((id, _), _, _) => {
    was.loads.get(id) is some(load) and load.moisture is none
  })

  kept_order = tx.keeps_rule("only a load with no result gets a figure", figures_precede_results)
  proved require kept_order
}

// `result_rules` and `figure_rules` demand a new retraction when a load is left with neither, so
// it's enough for these to look at the retractions.
fn retraction_rules(was: Yard, yard: Yard, is_by_lab: Bool, edit tx: Tx) {
  retractions_are_by_givers = yard.retractions.all_changes(was.retractions, (_, _, row) => {
    if row?.what is some(:reading) { is_by_lab } else { access.is_by_manager(tx) }
  })

  kept_retracting = tx.keeps_rule(
    "only the laboratory takes back a result, and only a manager a figure",
    retractions_are_by_givers,
  )
  proved require kept_retracting

  retractions_are_true = yard.retractions.all_changes(was.retractions, ((id, _), old_row, row) => {
    old_row is none
      and was.loads.get(id) is some(had)
      and (if row?.what is some(:reading) { had.moisture } else { had.agreed }) is not none
      and yard.loads.get(id) is some(load)
      and load.settled_moisture() is none
  })

  kept_retractions =
    tx.keeps_rule("every retraction is true, and stays on record", retractions_are_true)
  proved require kept_retractions
}

fn is_on_record(yard: Yard, id: Str, measured: Moisture?) -> Bool {
  claim result == yard.has_reading(id, measured)

  moisture = measured else return true
  yard.readings.all().under(id).values().any(reading => reading.moisture == moisture)
}

fn has_new_agreement(was: Yard, yard: Yard, id: Str, figure: Moisture?) -> Bool {
  not yard.agreements.all_changes(was.agreements, ((ticket, _), _, row) => {
    not (ticket == id and row is some(agreement) and agreement.moisture == figure)
  })
}

fn has_new_retraction(was: Yard, yard: Yard, id: Str, what: Retracted) -> Bool {
  not yard.retractions.all_changes(was.retractions, ((ticket, _), _, row) => {
    not (ticket == id and row?.what == what)
  })
}
