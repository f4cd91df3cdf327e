# Wood Chip Pile Ages

Wood chips lose quality as they sit, so a pulp mill needs to know what is in each of its piles. This
HTTP service follows deliveries through those piles, and reports the age and species mix of what was
fed to the mill. Scales post tickets, the laboratory posts moisture results later, yard managers read
the reports, and suppliers see their own dry tonnage.

## Running it

Build the server, and start it with one manager, maja:

    stet build
    export MANAGER=$(od -An -N16 -tx1 /dev/urandom | tr -d ' ')
    MANAGER_TOKENS="maja:$MANAGER" tmp/main &
    until curl -so /dev/null 127.0.0.1:8080/healthz; do sleep 1; done

`MANAGER_TOKENS` has a `name:token` pair for each manager, with commas between them. `HOST` and
`PORT` default to 127.0.0.1 and 8080, `HOSTS` lists the server's public names, and `DATA` is the
folder for its data, which is data/ by default. All rows are also held in memory: a year at 450
tickets a day took about 60 MB.

In the same shell, set up a pile, a supplier and three keys. Then deliver a load, feed some of it to
the mill ten days later, send its result, and read the supplier's tonnage and that hour's feed:

    call() { curl -s -H "Authorization: Bearer $1" -X "$2" "127.0.0.1:8080$3" ${4:+--json "$4"}; echo; }
    token() { sed 's/.*"token":"\([^"]*\)".*/\1/'; }

    call $MANAGER PUT /piles/north '{"draws_from":"bottom"}'
    call $MANAGER PUT /suppliers/alder '{"company":"Alder Sawmills"}'
    SCALE=$(call $MANAGER POST /keys '{"label":"Gate 1","role":"scale"}' | token)
    LAB=$(call $MANAGER POST /keys '{"label":"Laboratory","role":"lab"}' | token)
    ALDER=$(call $MANAGER POST /keys '{"label":"Office","role":"supplier","supplier":"alder"}' | token)

    call $SCALE POST /deliveries '{"ticket":"G1-1","at":"2026-12-01T08:00:00Z","wet_kg":30000,
      "pile":"north","supplier":"alder","species":"pine"}'
    call $SCALE POST /withdrawals '{"ticket":"B1-1","at":"2026-12-11T08:30:00Z","wet_kg":12000,"pile":"north"}'
    call $LAB PUT /deliveries/G1-1/moisture '{"moisture_percent":47.5}'
    call $ALDER GET /suppliers/alder/tonnage
    call $MANAGER GET '/feed?from=2026-12-11T08:00:00Z&hours=1'

The last of those prints this, on one line:

    {"hours":[{"start":"2026-12-11T08:00:00.000Z","blend":{"provisional":false,"wet_kg":12000,
    "dry_kg":6300.0000,"estimated_dry_kg":0.0000,"mean_age_days":10.02,"oldest_age_days":10.02,
    "species":[{"species":"pine","dry_kg":6300.0000,"percent":100.00}],
    "ages":[{"from_days":7,"dry_kg":6300.0000,"percent":100.00}]},"refused_wet_kg":0}]}

`kill $!` stops the server.

## How it keeps the books

A *ticket* records one weighing. A delivery brings a *load* of chips to a pile, where it lies as a
*layer*. The other three kinds of ticket are *draws*: a transfer takes chips to another pile, a
withdrawal feeds them to the mill, and a write-off throws them away. A draw takes layers from the top
or the bottom, by the pile's equipment, and splits the last one. A write-off names its own end.

A layer always refers back to its load, which gives it its species, its age and its moisture. So when
the laboratory's *result* comes, however late, it corrects every report, including past hours. Until
then the load's moisture is estimated at 50%, and any report that has the load is *provisional*.

If a sample is lost, a manager can record a moisture *figure* that was agreed with the supplier. It
sets the load's dry weight, and is final in the supplier's account, unless a result comes after all.
It isn't a result, so blends, layers and balances that have the load are still marked provisional.

If a result or a figure went to the wrong load, the laboratory can take back the result, and a manager
the figure. The load then has neither, and its history keeps what it had.

The books follow the order of weighing. When a ticket comes late, the later draws from its piles, and
from any that those transfer to, are undone and then done again after it, each from the end that
it had. So past hours can change, and become provisional again.

A withdrawal that's heavier than the books allow, as after rain, is refused and moves no chips. But
it's listed for managers, and its hour shows its weight as `refused_wet_kg`, until its ticket is
accepted or a manager dismisses it.

A manager can correct a ticket or void it, which gives it its next *revision*. The books are then as
if it had been posted that way, or never. Every revision stays on record, as does every result.

A withdrawal or a transfer takes from the end that its pile has when it's posted, even if it was
weighed before the equipment changed. And one that's corrected to another pile, or back again, goes by
that pile's present equipment. If that's the wrong end, correct it with `"changes":{"end":"top"}` or
`"bottom"`, alone or with other fields. No pile's equipment changes.

## Routes

| Who | Route | Takes or gives |
|-|-|-|
| Scale | `POST /deliveries` | A ticket with `pile`, `supplier` and `species` |
| Scale | `POST /transfers` | A ticket with `from_pile` and `to_pile` |
| Scale | `POST /withdrawals` | A ticket with `pile`, for chips that are fed to the mill |
| Lab | `GET /untested` | The loads that have no result or agreed figure, oldest first |
| Lab | `PUT /deliveries/:ticket/moisture` | `moisture_percent` of the wet weight, 0 to 99.99 |
| Lab | `DELETE /deliveries/:ticket/moisture` | Takes back the load's result. It gets 204, even if there's none |
| Manager | `POST /write-offs` | A ticket with `pile`, `end` (`top` or `bottom`) and `reason` |
| Manager | `PUT /deliveries/:ticket/agreed-moisture` | `moisture_percent` and `reason`. It gets 204, or 409 `already_tested` if the load has a result |
| Manager | `DELETE /deliveries/:ticket/agreed-moisture` | Takes back the load's figure. It gets 204, even if there's none |
| Manager | `PUT /piles/:pile`, `GET /piles` | `draws_from`, which is `top` or `bottom` |
| Manager | `GET /piles/:pile` | The pile's age profile and species mix, as a blend |
| Manager | `GET /piles/:pile/layers` | Its layers, from the bottom up |
| Manager | `GET /feed?from=&hours=` | A `blend` and `refused_wet_kg` for each hour from `from`: 24 by default, 744 at most |
| Manager | `GET /refused`, `DELETE /refused/:ticket` | The withdrawals that got `too_little`, each with `ticket`, `at`, `wet_kg` and `pile`, by `at` and then id. Dismissing one gets 204, or 404 if it isn't listed |
| Manager | `GET /balance`, `GET /deliveries/:ticket` | Dry weight delivered, remaining, consumed and written off, for the yard or one load |
| Manager | `POST /tickets/:ticket/corrections` | `revision`, `reason`, and either `"void":true` or `changes` |
| Manager | `GET /tickets/:ticket` | A ticket as it stands, with `revision` and `void`, and who first posted it: a manager's name, or `holder:` and a key's id. A withdrawal or a transfer has the `end` that it takes from, or null if it's void |
| Manager | `GET /tickets/:ticket/history` | Its revisions, agreed figures, results and retractions, oldest first |
| Manager | `PUT /suppliers/:supplier`, `GET /suppliers` | `company` |
| Manager | `POST /keys`, `GET /keys`, `DELETE /keys/:id` | `label`, `role` and, for a supplier, `supplier`. The token is shown once |
| Manager | `GET /keys/:id` | The key as it's listed, with `revoked` as true or false. The id is what follows `holder:` in a history. |
| Manager, or that supplier | `GET /suppliers/:supplier/tonnage?from=&to=` | The dry tonnage delivered. Either time may be left out, and `to` is excluded. An empty time or an unknown name gets 400 |
| Manager, or that supplier | `GET /suppliers/:supplier/deliveries?from=&to=` | The loads behind it, by the same rules. `agreed` says whether an item's `moisture_percent` is an agreed figure |
| Manager, or that supplier | `GET /suppliers/:supplier/corrections` | The corrections that moved that account, oldest first |
| Anyone | `GET /healthz` | Whether the server is ready |

- **A ticket** has `ticket`, its id, `at`, the RFC 3339 time of weighing, and `wet_kg`, a whole
  number from 1 to 100,000,000. A new one gets 201, and any revision of it again gets 200.
- **A correction** looks like `{"revision":2,"reason":"typo","changes":{"wet_kg":32000}}`. A ticket
  starts at revision 1, and each correction carries the next number. `changes` has one or more fields
  of that kind of ticket, other than its id, and any draw's may have `end`. A new correction gets 201,
  with `ticket` and `revision`, and a repeat gets 200. It can get 409 `voided` or `wrong_revision`, or
  a ticket's errors.
- **A reason,** on a write-off, a correction or a figure, has 1 to 200 bytes of UTF-8. So it holds
  fewer than 200 letters if some are like é.
- **An item of history** has `event`, `by` and `recorded_at`. A `posted`, `corrected` or `voided` one
  adds `revision` and `details`, and the last two add `reason`. The `details` of a withdrawal or a
  transfer have `end` only if that correction gave it. A `result` adds `moisture_percent`, and an
  `agreed` one adds that and `reason`. A `result_retracted` or `agreed_retracted` adds nothing.
- **An item of a supplier's corrections** has `ticket`, `recorded_at`, `before` and `after`. Those two
  have `at`, `species` and `wet_kg`, or are null where the load is void or someone else's. A
  correction that leaves them equal isn't listed.
- **A blend's** shares and mean age go by dry weight. Its age bands start at 0, 7, 14, 30, 60 and 90
  days, and empty ones are left out. `estimated_dry_kg` is the part that has no result yet, even if
  it has an agreed figure. In a supplier's tonnage, it's the part that has neither.
- **A list** is `{"items":[…],"next":…}`. Pass `next` as `cursor` for the following page, and
  `limit` for up to 1,000 items.
- **An error** is `{"error":…,"message":…}`. A ticket can get 409 `ticket_reused` or `too_little`,
  or 422 `unknown_pile`, `unknown_supplier`, `same_pile`, `in_the_future` or `too_long_ago`. Its `at`
  may be from the start of 2020 in UTC to five minutes ahead of the server's clock. The message of
  `too_little` says whether this draw or a later one would be short. A withdrawal's has the header
  `x-partly-done`, since it was listed as refused. It can be sent again, even with the same
  `Idempotency-Key` header, and is judged afresh.

NOTES.md has the finer rules.

## Limits

- **A delayed retry of a result undoes a retest,** since the latest result to arrive counts. To
  prevent that, give each result an `Idempotency-Key` header of its own, and send the same one with
  its retries.
- **`/healthz` gives 200 even while tickets get 507 or 503,** as when the disk is full or the data
  folder has gone. So a monitor should watch the scales' replies too.
- **A delivery and a draw that name the same wrong pile can block each other's correction.** Either
  one alone gets `too_little`. Void the draw, correct the delivery, and then post the draw again from
  the right pile, with a new id.
- **A load that's voided by mistake needs a new id.** If the scale resends the old one it gets 200, as
  any repeat does, but the load stays out of the books. Its result or figure has to be sent again too.
- **One ticket can draw only so many layers,** since a change gets about a second of CPU time. Past
  that it gets 422 `over_cpu` and changes nothing, so post its weight as several smaller tickets, for
  which its id is still free. The limit depends on the machine and its load. On ours, a withdrawal
  across 10,000 layers took under 0.2 s, one across 50,000 was refused now and then, and one across
  150,000 always was. So keep a draw to about 10,000 layers. The reply's message names a limit of
  250 ms, which is that of a request, and not of its change.
- **A late ticket can redo only so much,** for the same reason. What counts is how many layers the
  redone draws cross, and the limit on our machine is about 70,000. With a year's history at 450
  tickets a day, two thirds of them draws, a ticket that was 7 days late took 0.05 s, and one that
  was 90 days late took 0.7 s. At 180 days it got `over_cpu`, and changed nothing. So count on 30
  days, or about 20,000 layers. Splitting such a ticket doesn't help, but a later `at` does.
- **Giving a very late delivery a later `at` has a cost.** It makes the load's chips younger than they
  are, and may move it to another of its supplier's invoices.
- **A correction redoes the draws from the earlier of its two times,** and gets two seconds of CPU
  time, for which other writes wait. With that year's history, one from 30 days back took 0.25 s, and
  one from 90 days back about 1 s. At 180 days it was at the limit, past which it gets `over_cpu` and
  changes nothing. So count on 30 days. A change of supplier, species or reason alone redoes nothing,
  and is accepted at any age.

## What's proved, and what's only tested

*Proved* means that it holds for every input. *Checked* means that the server tests it as it runs,
and fails the request if it doesn't hold. In short:

- **The three rules in SPEC.md are proved.** The dry weight delivered equals that remaining plus that
  consumed or written off. Moving chips never resets their age. A blend is provisional exactly when
  one of its loads has no result.
- **The sums are proved,** for each blend, the yard's balance and a supplier's tonnage.
- **A ticket that's in order is proved to move just what it weighs,** from the right end of its pile,
  and a repeated one to change nothing.
- **It's proved who may change the record.** Only the laboratory gives a result, only a manager agrees
  a figure or corrects a ticket, and no route erases any of those from the record.
- **That a late ticket or a correction leaves the right layers and hours is only tested,** against a
  slow model that follows every kilogram.
- **Requests, replies, signing in and lists are only tested,** and so is surviving a crash.

### In detail

These gaps apply to all the rules below:
- The proofs trust the library that stores the rows, and say nothing of a request that panics or runs
  out of time or memory. Surviving crashes, disk faults and races is only tested.
- Reading a request and writing its reply are only tested. That includes each refusal's status and
  wording, signing in, finding the caller's key, and keeping each key to its own routes.
- It's only tested that a list has all of its items, in order, and shows the right details. That goes
  for layers, the laboratory's list, refused withdrawals, histories, and a supplier's deliveries and
  corrections.

The rules:
- **Dry weight is never lost.** It's proved that the conversion is exact, and that in every balance
  delivered equals remaining plus consumed plus written off. The yard's balance is proved to count
  every load once, under the right headings. No route can make the piles or the feed disagree with
  what remains or was consumed of any load.
- **Moving chips never resets their age.** It's proved that a load has its ticket's time, that only
  a correction of that ticket changes it, and that no weight passes from one load to another. A
  blend's oldest age, mean age and age bands are proved to count from that time. It's checked that no
  chips are moved or fed before their delivery.
- **A blend has all of its pile's or hour's chips, and no others.** That's proved, and so are its
  weights and percentages, and that it's provisional exactly when one of its loads has no result. The
  order of its species and bands is only tested.
- **Only the laboratory gives a load a result.** It's proved that no other key gives or alters one,
  that a result goes to just its own load, and that a load has one from then on, until it's taken back
  or the load is voided.
- **Only a manager agrees a figure, and every figure stays on record.** Both are proved. So is that
  a load keeps its figure until it's given another, has a result or is voided, or the figure is taken
  back. Agreeing one is proved to touch no other load, no ticket and no supplier's corrections, and to
  change nothing if it's refused or the load already has it.
- **Only the laboratory takes back a result, and only a manager a figure.** That's proved of every
  route, and so is that the load then has neither, and that both the retraction and what it took back
  stay on record. Taking one back is proved to touch no other load, no ticket and no supplier's
  corrections, and to change nothing exactly when the load has no such thing.
- **A result always counts over an agreed figure.** It's proved that a dry weight goes by the result,
  or else the figure, or else 50%. So is that a load is refused a figure exactly when it has a result,
  and never has both. A supplier's tonnage is proved to be provisional exactly when one of its loads
  has neither.
- **A ticket is accepted exactly when the books allow it.** It's proved that a new ticket is accepted
  if all of these hold, and is otherwise refused for a reason that's true:
  - Its piles and supplier exist, and a transfer's two piles differ.
  - Its time is from 2020 to five minutes ahead. No route can date a new ticket earlier.
  - It isn't `too_late`, as Upgrading explains. Finding the old draws that make it so is only tested.
  - With the later draws undone, it and each of them finds enough in its turn. That a late delivery
    always passes this is only tested.
- **A ticket moves just what it weighs.** For a ticket that redoes no draws, it's proved that:
  - A draw takes its weight from the right end of its pile, passes over no layer, and leaves alone
    those that were laid after it. Finding which those are is checked.
  - A delivery or a transfer adds its weight to its pile, and a withdrawal feeds the mill at its own
    time.
  - No other pile changes.

  The order of tickets that have the same time, and of a transfer's layers, is only tested.
- **A late ticket redoes the draws after it, as if all had been posted in order.** That outcome is
  only tested, and so is that a redone draw takes from the end that it was posted or corrected with.
  It's proved that this end is saved, and that a late ticket finds every later draw in the piles that
  it reaches. It's also proved that each pile's weight changes by just what the ticket says, and that
  earlier feed, and other loads' deliveries, results and figures, stay as they were.
- **A ticket counts once.** It's proved that a repeated or refused ticket changes nothing in the
  books, and that an accepted one moves the yard's wet totals by just its weight, and changes no
  equipment. No route can change a layer without a new ticket or a correction. Nor can one alter or
  remove what was fed, unless that ticket or correction reaches back to it.
- **A refused withdrawal moves no chips.** It's proved that listing or dismissing one changes only the
  list, that no route leaves an accepted ticket on it, and that one leaves it only by its id being
  accepted, or by a manager. An hour's `refused_wet_kg` is proved to be at least the weight of each
  one that's listed in it. The exact total is only tested, and so is that just the withdrawals that
  get `too_little` are listed.
- **A correction makes the books as if the ticket had been posted that way.** That outcome is only
  tested. So are applying `changes` to the latest revision, deciding whether any chips have to move,
  moving them, and when a correction gets `too_little` or `too_late`. It's checked that the yard's wet
  totals move by just the difference. It's proved that:
  - A repeated or refused correction changes nothing.
  - An accepted one has the next revision of a ticket that isn't void, and names piles and a supplier
    that exist. If it changes the time, the new one is allowed.
  - A corrected load gets the new supplier, species, weight and time, and keeps its result or figure.
    Every other load keeps all of those.
  - If a draw is found to need moving, it's saved with its new weight and piles, and the right end,
    which is the correction's `end` if it has one. Finding the end that a draw has now is only tested.
  - No pile's equipment changes.
  - A change of supplier or species alone redoes nothing.
- **Only a manager corrects a ticket, and the record is never lost.** It's proved that nobody else
  adds a correction, and that no route removes or alters a posted ticket, a correction or a recorded
  result. Every value that a load has had as its result is proved to be on record. That a retest is
  recorded again when it goes back to an earlier value is only tested.
- **A correction tells a supplier only of their own loads.** It's proved that a supplier is shown only
  their own items, and that each shows a true change to the time, species or weight of a load that was
  or became theirs. An item has no field for a pile or a supplier. That they're told of every such
  change is only tested.
- **A pile that holds chips is never removed.** That's proved of every route.
- **A revoked key never works again.** It's checked that no id is both revoked and in use. That its
  token then gets 401 is only tested. It's proved that no route removes a key without keeping its
  label, role and issuer, or alters those afterward.
- **A supplier sees only their own tonnage.** The decision on who may open an account is proved. So is
  that a tonnage adds up all of that supplier's loads in the period, and no others. It's checked that
  no load comes twice in it, and that a page of deliveries has nobody else's. It's only tested that no
  other reply tells a supplier of another's loads or of where their own went, or tells the laboratory
  a load's supplier or weight.

The tests also compare the server with a model that follows every kilogram, through generated
tickets in any order, refusals, corrections, voids, results, agreed figures, retractions and changes
of equipment. After each the model starts from an empty yard, and replays the tickets as they stand,
in the order of weighing. The tests compare the piles and the refused list after each step. After a
power cut, they compare each figure of the feed, the blends, the balances and two suppliers' tonnages,
and each draw's end and each history's order. test/year.stet posts tickets seven days late,
corrections from 30 days back and an agreed figure to the built server after a year's history.

## Upgrading

This only matters if you have data from an earlier version of the server, all of which still opens.
src/yard/old_data.stet says what each of the five versions saved.

- **Take a backup first,** since the first four versions can't open the data afterward.
- **Let every scale catch up before you leave the first version.** Its draws are never redone, since
  its data doesn't say which end they took. So the hours that it got wrong stay as they are, and its
  withdrawals and transfers show null for `end`.
- **A ticket gets 409 `too_late`,** and changes nothing, if a pile that it names has one of the first
  version's draws with a later `at`. A correction gets `too_late` if it would change such a draw, or
  give it either end, or if the ticket comes before one in a pile that it names, either as it stands
  or as corrected. The `reason` of such a write-off can still be corrected.
- **A stored ticket from before 2020 stays.** Its repeat gets 200, and a correction can leave its time
  as it is.
- **The first two versions' tickets that have the same `at`** go by when they were posted. If that's
  also the same, to the millisecond, then draws that are alike go in the order of their ids, and a
  draw of the first version's comes after a delivery.
- **A result from the first two versions** has null for `by` and `recorded_at` in its history.
- **A key that one of the first four versions revoked** gets 404 from `GET /keys/:id`.

## Checking it

These prove the claims, and run the tests:

    stet prove --thorough
    stet test --thorough --scripts

slow/deep_pile.stet tests `over_cpu` on a pile of 500,000 layers. It takes over a minute, so it's
run by hand:

    stet build && stet build slow/deep_pile.stet -o tmp/deep_pile
    PROGRAM=$PWD/tmp/main DATA=$(mktemp -d) PORT=8081 URL=http://127.0.0.1:8081 tmp/deep_pile
