# Reviews

## 2027-01-07, of 3820339
**No bug found.** All of this was tried on the built server:
- About 440 random yards against a model written for the review, with many ties: late tickets,
  corrections, voids, results, agreed figures and changes of equipment. Most began on one of the
  three earlier builds and were upgraded along the way. Every status, layer, hour's weight and mean
  age, tonnage, list and history that was compared matched.
- Odd numbers, times, text, queries, bodies and cursors, and each kind of key on routes that aren't
  its own. A history of 1,500 items stayed in order.
- 200 races of two figures, a result and two corrections on one load. Eight kills while busy lost
  none of 3,261 accepted figures. A second server on the same data, and a log that was cut short or
  altered, were refused at startup. Data behind a link opened.
- Six years at 450 tickets a day. Each report took 0.31 s or less, and a restart took 6 s.

### For the owner to decide
README.md or NOTES.md allows each of these, but they could hurt a user. The worst are first.
1. **An old mistake in a weight can't be put right.** After a year at 450 tickets a day through one
   pile, correcting the weight of a load from 300 days back got 422 `over_cpu`, so its supplier's
   tonnage keeps the wrong weight. A try like that holds up the scales for about 2 s. A delivery that
   was 180 days late was refused too, and the later `at` that README.md suggests makes its chips
   younger than they are, and may put it in another month's invoice.
2. **A figure or a result on the wrong ticket can't be taken back.** Agree 45% for B by mistake: B
   leaves the untested list, and is final in its supplier's account, so nothing reminds the
   laboratory of it. Send a result for A by mistake, when A's sample is lost: A keeps it, and a figure
   gets 409 `already_tested`. Short of a void and a new ticket, the laboratory has to send the agreed
   figure as if it were a result.
3. **A late draw goes by today's equipment.** North is drawn from the top, and has pine from the 1st
   under birch from the 2nd. Set it to the bottom, and then post a withdrawal that was weighed on
   the 3rd, before that change. The hour shows pine, though birch was fed, and a correction of its
   `end` gets 400. So let the scales catch up before changing equipment.
4. **A load that's voided by mistake is easy to lose.** The scale sends it again and gets 200, as
   for any repeat, but it stays out of the books and the tonnage. It needs a new id, and its result
   or figure has to be sent again.
5. **An agreed load looks unfinished to a manager.** With 45% agreed for 1,000 kg,
   `GET /deliveries/B` has 550 dry kg, null for `moisture_percent`, and `provisional` true, while the
   supplier's account calls it final. This is the open question in NOTES.md.
