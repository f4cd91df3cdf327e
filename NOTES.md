# Notes

## Open questions about the spec
None.

## Rules that must always hold
1. Dry kilograms delivered equal those remaining plus those consumed or written off.
2. Moving chips between piles never resets their age.
3. Any blend containing a load without a moisture result is marked provisional.
4. Chips move only by an accepted ticket, which moves what it weighs between just the places that it
   names. So a refused withdrawal moves none.
5. Chips leave a pile from the end that its equipment draws from, unless a manager names the other,
   and only if they were there.
6. A pile that holds chips is never removed.
7. A ticket that was accepted counts exactly once unless it's void, however often it's sent.
8. The books are as if each ticket had been posted as it now stands, in the order of weighing, however
   late it came, and a void one never.
9. Only the laboratory gives, alters or takes back a result. Only a manager agrees or takes back a
   figure, or corrects a ticket. A load never loses its result unless it's taken back, and every
   revision, result and figure stays unaltered in the ticket's history, even after a void.
10. A laboratory's result always counts over an agreed figure.
11. A supplier sees their own tonnage, and nobody else's. Not even a correction tells them of
    another's loads, or of where their own went.
12. A revoked key never works again.

## Other rules
- Every pile, hour and balance is as if the accepted tickets had been posted in the order of their
  `at`, and in the order of posting if that's the same. So a late ticket can change past hours, and
  make them provisional again. So can a correction, whose ticket keeps its place in the order of
  posting.
- A new draw gets `too_little` exactly when, in that order, it or an accepted draw would find too
  little. All of it is refused, and its id stays free, so it can be sent again once the gate's
  tickets are in.
- A withdrawal that gets `too_little` is listed as refused, with the details that were last refused
  that way, even if it was a later draw that would be short. A refused transfer, write-off or
  correction isn't. It stays until any ticket with its id is accepted, or a manager dismisses it, and
  comes back if it's refused again. It doesn't make its hour provisional.
- If a refused withdrawal can't be listed, as on a full disk, the scale gets that error, and not 409.
- A draw keeps the end that its pile had when the draw was posted, even if it was weighed before the
  equipment changed. Changing equipment rewrites no hour. If a correction gives a draw another pile
  to draw from, it goes by that pile's present equipment. A write-off always goes by its `end`.
- A correction's `end` overrides all of that for a withdrawal or a transfer, and changes no equipment.
  The draw keeps it until a later correction gives it another end or another pile. One that the first
  version saved gets `too_late` for either end.
- A new ticket's `at` may be from the start of 2020 in UTC to five minutes ahead of the server's
  clock. An earlier one that's already stored stays, and its repeat gets 200. Opening stock is posted
  as deliveries with their real dates.
- A correction gets `too_little` exactly when some draw would then find too little.
- A correction only checks the fields whose values it changes, so a stored load from before 2020 can
  keep its time. One that changes no value is still accepted as a revision.
- A correction is a repeat if an accepted one had its revision and its reason, and had the same
  outcome, whichever manager sent it. For a withdrawal or a transfer, both have to give the same
  `end`, or both none, since its history shows which did.
- A correction's refusals come in this order: 400 for its body, 404, 400 for a field of another kind
  of ticket, `voided`, `wrong_revision`, the 422s, `too_late` and `too_little`.
- A void is final, and its id is never free again. A scale that resends any version of a ticket, void
  or not, gets 200.
- A corrected delivery keeps its result or its agreed figure, even if it goes to another supplier,
  and ages from its corrected `at`. A void one is in no report or list of loads.
- A supplier's corrections list only changes to tickets, and so no retests or agreed figures.
- Hours that the first version got wrong stay as they are. The `reason` of one of its write-offs can
  still be corrected, since that changes no draw.
- A transfer lays chips on top of the other pile in the order that it picks them up.
- Ticket ids are shared by the whole yard, so each scale needs a prefix of its own. They have up to
  64 letters, digits, hyphens and underscores, and case matters. The names of piles, suppliers and
  species are the same, but have no capitals. Species needn't be registered.
- A result for a delivery that's void, or hasn't been posted, gets 404. The latest result counts,
  and one that's equal to it isn't recorded.
- An agreed figure isn't a result. It sets every dry weight of its load, takes the load off the
  untested list, and is final in the supplier's tonnage and deliveries. But blends, layers and
  balances stay provisional, the load still counts in a blend's `estimated_dry_kg`, and
  `GET /deliveries/:ticket` has null for its `moisture_percent`.
- A different figure replaces a load's agreed one. The one that it has now changes nothing, whatever
  its reason.
- A result that comes after a figure is recorded, even if it's equal, and the load is no longer agreed.
- A figure's refusals come in this order: 400 for its body, 404, and `already_tested`, which a load
  with a result gets even for the figure that it once had.
- A load whose result or figure is taken back has neither, whatever it had earlier, and may be given
  either again. That's no revision, and isn't among its supplier's corrections.
- Taking back what a load hasn't got changes nothing, and gets 204. A figure that a result has
  replaced is no longer there to take back. An unknown or void ticket, or a draw, gets 404.
- Chips keep their load's moisture, which is estimated at 50% until it has a result or an agreed
  figure. If rain makes a pile heavier than its books, the draw that would overdraw it is refused. If
  it dries, a manager writes off what's left on the books.
- Age starts at delivery.
- A load has one species. A scale can post a mixed load as several tickets, or under a name such as
  `spruce-pine-fir`.
- A pile's ages are as of now, and an hour's are as of each withdrawal.
- Dry kilograms are exact. Days, percentages and tonnes are rounded half up, so percentages may not
  add up to 100.
- A supplier's tonnage includes chips that were later written off.
- The laboratory isn't shown a load's supplier or weight, and a supplier isn't shown where it went, or
  the reason for an agreed figure.
- A manager can't post a scale's ticket or a result without issuing a key for that.
- A key works until it's revoked, even if its issuer has left. `GET /keys` says who issued each.
- A revoked key can still be looked up by its id, unless an earlier version of the server revoked it.
- A cursor that's damaged, or from another list, may give the first page again, and not an error.
- A supplier's tonnage and deliveries give 400 `bad_request`, with the `field`, to a query name that
  they don't take, and to an empty `from` or `to`. Other routes ignore a query's unknown names.
