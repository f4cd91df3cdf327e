// The rules on the list of refused withdrawals.
part of state

fn refused_rules(was: Yard, yard: Yard, edit tx: Tx) {
  // Only a ticket moves chips, so none have moved for a withdrawal that's listed.
  refused_are_unposted = yard.refused.all_changes(
    was.refused,
    (id, _, row) => row is none or not yard.postings.has(id),
  ) and yard.postings.all_changes(was.postings, (id, _, _) => not yard.refused.has(id))

  kept_refused = tx.keeps_rule("no accepted ticket is listed as refused", refused_are_unposted)
  proved require kept_refused

  refused_stay_listed = access.is_by_manager(tx)
    or yard.refused.all_changes(
      was.refused,
      (id, _, row) => row is not none or yard.postings.has(id),
    )

  kept_listed = tx.keeps_rule("only a manager dismisses a refused withdrawal", refused_stay_listed)
  proved require kept_listed
}
