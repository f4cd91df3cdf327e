# Notes

## Open questions about the spec
None.

## Rules that must always hold
1. Dry kilograms delivered equal those remaining plus those consumed or written off.
2. Moving chips between piles never resets their age.
3. Any blend containing a load without a moisture result is marked provisional.
4. Chips move only by an accepted ticket, which moves what it weighs between just the places that it
   names. So a refused withdrawal moves none.
5. Chips leave a pile from the end that its equipment draws from, unless a manager names the other,
   and only if they were there.
6. A pile that holds chips is never removed.
7. A ticket that was accepted counts exactly once unless it's void, however often it's sent.
8. The books are as if each ticket had been posted as it now stands, in the order of weighing, however
   late it came, and a void one never.
9. Only the laboratory gives, alters or takes back a result. Only a manager agrees or takes back a
   figure, or corrects a ticket. A load never loses its result unless it's taken back, and every
   revision, result and figure stays unaltered in the ticket's history, even after a void.
10. A laboratory's result always counts over an agreed figure.
11. A supplier sees their own tonnage, and nobody else's. Not even a correction tells them of
    another's loads, or of where their own went.
12. A revoked key never works again.

## Other rules

### Tickets
- Tickets that have the same `at` go in the order of posting, and a corrected one keeps its place in
  that order.
- A draw or a correction gets `too_little` exactly when some draw would then find too little. All of a
  draw is refused, and its id stays free, so it can be sent again once the gate's tickets are in.
- A transfer lays chips on top of the other pile in the order that it picks them up.
- Ticket ids are shared by the whole yard, so each scale needs a prefix of its own. They have up to
  64 letters, digits, hyphens and underscores, and case matters. The names of piles, suppliers and
  species are the same, but have no capitals. Species needn't be registered.
- A load has one species. A scale can post a mixed load as several tickets, or under a name such as
  `spruce-pine-fir`.
- Opening stock is posted as deliveries with their real dates.

### Refused withdrawals
- One is listed with the details that last got `too_little`, even if it was a later draw that would be
  short. A refused transfer, write-off or correction isn't listed.
- It leaves the list when any kind of ticket with its id is accepted. One that was dismissed comes back
  if it's refused again.
- It doesn't make its hour provisional.
- If it can't be listed, as on a full disk, the scale gets that error, and not 409.

### Corrections
- A correction only checks the fields whose values it changes. One that changes no value is still
  accepted as a revision.
- A correction is a repeat if an accepted one had its revision and its reason, and had the same
  outcome, whichever manager sent it. For a withdrawal or a transfer, both have to give the same
  `end`, or both none, since its history shows which did.
- A correction's refusals come in this order: 400 for its body, 404, 400 for a field of another kind
  of ticket, `voided`, `wrong_revision`, the 422s, `too_late` and `too_little`.
- A withdrawal or a transfer keeps its end until a correction gives it another end or another pile.
- A void is final, and a void load is in no report or list of loads.

### Moisture
- A result, a figure or a retraction gets 404 for a ticket that's unknown, void or a draw.
- A result or a figure that the load already has changes nothing, whatever the figure's reason. A
  different one replaces it.
- A result that comes after a figure is recorded, even if it's equal. The load then has no figure to
  take back.
- A figure's refusals come in this order: 400 for its body, 404, and `already_tested`, which a load
  with a result gets even for the figure that it once had.
- `GET /deliveries/:ticket` has null for `moisture_percent` if the load only has a figure.
- A load may be given a result or a figure again after either was taken back.
- Chips keep their load's moisture, whatever the weather. If a pile dries, a manager writes off what's
  left on the books.

### Reports
- A pile's ages are as of now, and an hour's are as of each withdrawal.
- Dry kilograms are exact. Days, percentages and tonnes are rounded half up, so percentages may not
  add up to 100.
- A supplier's tonnage includes chips that were later written off.
- A supplier isn't shown the reason for an agreed figure.
- A cursor that's damaged, or from another list, may give the first page again, and not an error.
- The 400 for a supplier's mistyped query is `bad_request`, and names the `field`.

### Keys
- A manager can't post a scale's ticket or a result without issuing a key for that.
- A key works until it's revoked, even if its issuer has left. `GET /keys` says who issued each.
