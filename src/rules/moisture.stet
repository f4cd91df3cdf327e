// The rules on results, agreed figures, and taking either back.
part of state

fn result_rules(was: Yard, yard: Yard, is_by_lab: Bool, edit tx: Tx) {
  // A new load has no result, so this also stops a scale from delivering one that does. Anyone
  // may record the result that a load already has, as `Yard.record_old_result` does.
  results_are_from_lab = is_by_lab
    or (yard.loads.all_changes(was.loads, (_, old_load, new_load) => {
      new_load is none or new_load?.result == old_load?.result
    })
      and yard.results.all_changes(was.results, ((id, _), _, row) => {
        row?.moisture == was.loads.get(id)?.result
      }))

  kept_source = tx.keeps_rule("only the laboratory gives or alters a result", results_are_from_lab)
  proved require kept_source

  // A void removes the whole load, and leaves its result in the history.
  results_stay = yard.loads.all_changes(was.loads, (id, old_load, new_load) => {
    old_load?.result is none
      or new_load is none
      or new_load?.result is not none
      or has_new_retraction(was, yard, id, :result)
  })

  kept_results = tx.keeps_rule("a result is never dropped unless it's taken back", results_stay)
  proved require kept_results

  results_are_recorded = yard.results.all_old_rows(was.results, _ => false)
    and yard.loads.all_changes(was.loads, (id, old_load, new_load) => {
      new_load?.result == old_load?.result
        or (is_on_record(yard, id, old_load?.result) and is_on_record(yard, id, new_load?.result))
    })

  kept_record = tx.keeps_rule("every result stays on record", results_are_recorded)
  proved require kept_record
}

fn figure_rules(was: Yard, yard: Yard, edit tx: Tx) {
  figures_are_by_managers =
    access.is_by_manager(tx) or yard.figures.all_changes(was.figures, (_, _, _) => false)

  kept_agreeing = tx.keeps_rule("only a manager agrees a figure", figures_are_by_managers)
  proved require kept_agreeing

  // A load only gains a figure along with a new row, which is what the manager adds. A Load's own
  // claim says that it has no figure once it has a result.
  figures_are_recorded = yard.figures.all_old_rows(was.figures, _ => false)
    and yard.loads.all_changes(was.loads, (id, old_load, new_load) => {
      new_load is none
        or new_load?.result is not none
        or new_load?.figure == old_load?.figure
        or has_new_figure(was, yard, id, new_load?.figure)
        or (new_load?.figure is none and has_new_retraction(was, yard, id, :figure))
    })

  kept_figures = tx.keeps_rule(
    "a figure changes only as it's agreed or taken back, and stays on record",
    figures_are_recorded,
  )
  proved require kept_figures

  // The order in `Yard.history` rests on this.
  figures_precede_results = yard.figures.all_changes(was.figures, ((id, _), _, _) => {
    was.loads.get(id) is some(load) and load.result is none
  })

  kept_order = tx.keeps_rule("only a load with no result gets a figure", figures_precede_results)
  proved require kept_order
}

// `result_rules` and `figure_rules` demand a new retraction when a load is left with neither, so
// it's enough for these to look at the retractions.
fn retraction_rules(was: Yard, yard: Yard, is_by_lab: Bool, edit tx: Tx) {
  retractions_are_by_givers = yard.retractions.all_changes(was.retractions, (_, _, row) => {
    if row?.what is some(:result) { is_by_lab } else { access.is_by_manager(tx) }
  })

  kept_retracting = tx.keeps_rule(
    "only the laboratory takes back a result, and only a manager a figure",
    retractions_are_by_givers,
  )
  proved require kept_retracting

  retractions_are_true = yard.retractions.all_changes(was.retractions, ((id, _), old_row, row) => {
    old_row is none
      and was.loads.get(id) is some(had)
      and (if row?.what is some(:result) { had.result } else { had.figure }) is not none
      and yard.loads.get(id) is some(load)
      and load.settled_moisture() is none
  })

  kept_retractions =
    tx.keeps_rule("every retraction is true, and stays on record", retractions_are_true)
  proved require kept_retractions
}

fn is_on_record(yard: Yard, id: Str, measured: Moisture?) -> Bool {
  claim result == yard.has_recorded_result(id, measured)

  moisture = measured else return true
  yard.results.all().under(id).values().any(row => row.moisture == moisture)
}

fn has_new_figure(was: Yard, yard: Yard, id: Str, moisture: Moisture?) -> Bool {
  not yard.figures.all_changes(was.figures, ((ticket, _), _, row) => {
    not (ticket == id and row is some(figure) and figure.moisture == moisture)
  })
}

fn has_new_retraction(was: Yard, yard: Yard, id: Str, what: Retracted) -> Bool {
  not yard.retractions.all_changes(was.retractions, ((ticket, _), _, row) => {
    not (ticket == id and row?.what == what)
  })
}
