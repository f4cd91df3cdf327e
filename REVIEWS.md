# Reviews

## 2027-01-07, of 3820339
**No bug found.** All of this was tried on the built server:
- About 440 random yards against a model written for the review, with many ties: late tickets,
  corrections, voids, results, agreed figures and changes of equipment. Most began on one of the
  three earlier builds and were upgraded along the way. Every status, layer, hour's weight and mean
  age, tonnage, list and history that was compared matched.
- Odd numbers, times, text, queries, bodies and cursors, and each kind of key on routes that aren't
  its own. A history of 1,500 items stayed in order.
- 200 races of two figures, a result and two corrections on one load. Eight kills while busy lost
  none of 3,261 accepted figures. A second server on the same data, and a log that was cut short or
  altered, were refused at startup. Data behind a link opened.
- Six years at 450 tickets a day. Each report took 0.31 s or less, and a restart took 6 s.

### For the owner to decide
README.md or NOTES.md allows each of these, but they could hurt a user. The worst are first.
1. **An old mistake in a weight can't be put right.** After a year at 450 tickets a day through one
   pile, correcting the weight of a load from 300 days back got 422 `over_cpu`, so its supplier's
   tonnage keeps the wrong weight. A try like that holds up the scales for about 2 s. A delivery that
   was 180 days late was refused too, and the later `at` that README.md suggests makes its chips
   younger than they are, and may put it in another month's invoice.
2. **A figure or a result on the wrong ticket can't be taken back.** Agree 45% for B by mistake: B
   leaves the untested list, and is final in its supplier's account, so nothing reminds the
   laboratory of it. Send a result for A by mistake, when A's sample is lost: A keeps it, and a figure
   gets 409 `already_tested`. Short of a void and a new ticket, the laboratory has to send the agreed
   figure as if it were a result.
3. **A late draw goes by today's equipment.** North is drawn from the top, and has pine from the 1st
   under birch from the 2nd. Set it to the bottom, and then post a withdrawal that was weighed on
   the 3rd, before that change. The hour shows pine, though birch was fed, and a correction of its
   `end` gets 400. So let the scales catch up before changing equipment.
4. **A load that's voided by mistake is easy to lose.** The scale sends it again and gets 200, as
   for any repeat, but it stays out of the books and the tonnage. It needs a new id, and its result
   or figure has to be sent again.
5. **An agreed load looks unfinished to a manager.** With 45% agreed for 1,000 kg,
   `GET /deliveries/B` has 550 dry kg, null for `moisture_percent`, and `provisional` true, while the
   supplier's account calls it final. This is the open question in NOTES.md.

## 2027-01-07, of abbb990
**No bug found.** This review looked where the one above didn't, again on the built server:
- 280 random yards, most upgraded from earlier builds, with late tickets in the first version's data
  and like tickets posted at the same moment. Each of 2,121 corrections that was then reversed gave
  back the same layers, hours and balance. No refused one changed anything, and nothing panicked.
- A year's data from the first and the second version, with 24 kills during or just after the
  upgrade. The reports stayed the same, and the second's took corrections from 30 days back in 0.4 s.
- A file that couldn't grow, full memory, and a data folder that was removed or replaced while in
  use. Writes got 507 or 503, and none was accepted and then lost. All 25 copies of the folder that
  were taken during writes opened, with every ticket accepted before the copy began.
- Draws across 40,000 layers with 64-letter names, then corrected, voided and restarted. A yard that
  turns its pile weekly or daily, where only the daily one refused a ticket, at 30 days late. A
  week's backlog of 1,050 deliveries took 42 s, and held up another scale for 0.6 s at most.
- A quiet pile in a yard that was busy for six years, whose first load was corrected in 0.25 s. There,
  64 of each report at once all got 200, and didn't hold up a scale.
- Idempotency keys, times finer than a millisecond, a leap second, a cursor from another period, odd
  paths to another supplier's account, and odd values of `MANAGER_TOKENS`.

### For the owner to decide
None of these breaks a rule, but each could hurt a user. The worst are first.
1. **Two tickets with the same wrong pile can block each other's correction.** Deliver 1,000 kg to
   north and withdraw 600 kg from it, when both were really at south, which is empty. Correcting
   either one's pile gets 409 `too_little`. It worked with a made-up delivery to south that was voided
   afterward, but that stays in its supplier's corrections.
2. **Reversing a correction may not bring the hour back.** North is drawn from the top, and a
   withdrawal fed birch. Set north to the bottom, correct the withdrawal to south by mistake, and
   correct it back. The ticket is as it was posted, but its hour now shows pine, and its end can't be
   corrected.
3. **A draw that rain made too heavy leaves a final, empty hour.** With 1,000 kg of a tested load on
   the books, a withdrawal of 1,050 kg gets `too_little`. The hour shows 0 kg and isn't provisional,
   and the pile still shows 1,000 kg. No report tells a manager that a ticket was refused.
4. **A delayed retry undoes a retest.** Send 40%, then 45%, and then the first request again: the
   load is back at 40%. With an `Idempotency-Key` header it stayed at 45%, but README.md doesn't
   mention that header.
5. **The record stops saying which scale it was once its key is revoked.** A history has only
   `holder:` and the key's id, and `GET /keys` no longer lists that id or its label. That's when a
   manager would most want to know, as after a key was misused.
6. **`/healthz` gives 200 while no ticket can be saved,** whether there's no room (507) or the data
   folder has gone (503). So a monitor that only asks it won't notice.
