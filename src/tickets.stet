// The routes that post tickets, each of which moves chips into, within or out of the yard, and the
// one that corrects them.
import error
import json { Json }
import server/http { Request, Response }
import server/saved_state { Tx }
import server/verbs { Verbs }
import ./access { Manager, Scale }
import ./changes { Changes }
import ./loads { WetKg }
import ./names { Label, Name, TicketId }
import ./state { database, State }
import ./yard { Amendment, End, Movement, Refusal, RefusedWithdrawal, Ticket }

pub fn add_routes(edit router: http.Router<Text>) {
  router.write("POST /deliveries", deliver)
  router.write("POST /transfers", transfer)
  router.write("POST /withdrawals", withdraw)
  router.write("POST /write-offs", write_off)

  // A correction from 30 days back has to be accepted, even while the machine is busy.
  router.with(http.Options { cpu: 2s }, group => {
    group.write("POST /tickets/:ticket/corrections", correct)
  })
}

data NewDelivery is Json {
  ticket: TicketId,
  at: Moment,
  wet_kg: WetKg,
  pile: Name,
  supplier: Name,
  species: Name,
}

fn deliver(scale: Scale, request: Request, new: NewDelivery) -> Response {
  movement = Movement.delivery(pile: new.pile, supplier: new.supplier, species: new.species)
  database.write(request, scale.caller, (state, tx) => {
    post(edit state, tx, new.ticket, Ticket { at: new.at, wet_kg: new.wet_kg, movement })
  })
}

data NewTransfer is Json {
  ticket: TicketId,
  at: Moment,
  wet_kg: WetKg,
  from_pile: Name,
  to_pile: Name,
}

fn transfer(scale: Scale, request: Request, new: NewTransfer) -> Response {
  movement = Movement.transfer(from_pile: new.from_pile, to_pile: new.to_pile)
  database.write(request, scale.caller, (state, tx) => {
    post(edit state, tx, new.ticket, Ticket { at: new.at, wet_kg: new.wet_kg, movement })
  })
}

data NewWithdrawal is Json { ticket: TicketId, at: Moment, wet_kg: WetKg, pile: Name }

fn withdraw(scale: Scale, request: Request, new: NewWithdrawal) -> Response {
  movement = Movement.withdrawal(pile: new.pile)
  database.write(request, scale.caller, (state, tx) => {
    post(edit state, tx, new.ticket, Ticket { at: new.at, wet_kg: new.wet_kg, movement })
  }) catch e {
    // This is a change of its own, since a write that's saved uses up its idempotency key, and a
    // retry has to be judged afresh. If it fails, the scale gets that failure and not the 409.
    if e.client_code() == "too_little" {
      refused = RefusedWithdrawal { at: new.at, wet_kg: new.wet_kg, pile: new.pile }
      database.change(scale.caller, (state, _) => state.yard.add_refused(new.ticket, refused))
    }

    fail e
  }
}

data NewWriteOff is Json {
  ticket: TicketId,
  at: Moment,
  wet_kg: WetKg,
  pile: Name,
  end: End,
  reason: Label,
}

fn write_off(manager: Manager, request: Request, new: NewWriteOff) -> Response {
  movement = Movement.write_off(pile: new.pile, end: new.end, reason: new.reason)
  database.write(request, manager, (state, tx) => {
    post(edit state, tx, new.ticket, Ticket { at: new.at, wet_kg: new.wet_kg, movement })
  })
}

data Receipt is Json { ticket: Text }

// Responds with 201 for a new ticket, and 200 for one that was already posted.
fn post(edit state: State, tx: Tx, id: TicketId, ticket: Ticket) -> Response {
  outcome = state.yard.post(id, ticket, tx.user_id, tx.now) catch refusal { fail explain(refusal) }
  http.json_of(if outcome is :posted { 201 } else { 200 }, Receipt { ticket: id })
}

data NewCorrection { revision: Int, reason: Label, void: Bool?, changes: Changes? }
NewCorrection is Json { null_is_none = false }

fn NewCorrection.amendment(self) -> Amendment {
  voids = @void == true and @changes is none
  amends = @void is none and @changes is some(asked) and asked != Changes {}
  if not (voids or amends) {
    fail error.bad_request("A correction has either `void` as true, or a field in `changes`.")
  }

  Amendment { revision: @revision, reason: @reason, changes: @changes }
}

data CorrectionReceipt is Json { ticket: Text, revision: Int }

fn correct(manager: Manager, request: Request, ticket: TicketId, new: NewCorrection) -> Response {
  asked = new.amendment()
  access.write_as_manager(request, manager, (state, tx) => {
    movement = error.found(state.yard.postings.get(ticket)).ticket.movement
    if asked.changes?.stray_field(movement) is some(name) {
      fail error.with_field(error.bad_request("isn't on this kind of ticket"), "changes.{name}")
    }

    outcome = state.yard.correct(ticket, asked, tx.user_id, tx.now) catch refusal {
      fail explain(refusal)
    }

    receipt = CorrectionReceipt { ticket, revision: asked.revision }
    http.json_of(if outcome is :posted { 201 } else { 200 }, receipt)
  })
}

fn explain(refusal: Refusal) -> error.Error {
  code: error.Sentence = "{refusal}"
  match refusal {
    :ticket_reused => error.conflict("That ticket was posted with other details.", code)
    :too_little => error.conflict("The pile held too little at that time.", code)
    :leaves_too_little => error.conflict(
      "That would leave too little for a ticket that was weighed later.",
      "too_little",
    )
    :too_late => error.conflict(
      "That's before a draw that an older version of this server saved, which can't be redone.",
      code,
    )
    :draw_falls_short => error.conflict("That would leave too little for a draw.", "too_little")
    :voided => error.conflict("That ticket is void.", code)
    :wrong_revision => error.conflict("That isn't the ticket's next revision.", code)
    :in_the_future => error.new(422, "That time is in the future. Check the scale's clock.", code)
    :too_long_ago => error.new(422, "That time is before 2020. Check the scale's clock.", code)
    :same_pile => error.new(422, "A transfer needs two different piles.", code)
    :unknown_pile => error.new(422, "There's no such pile.", code)
    :unknown_supplier => error.new(422, "There's no such supplier.", code)
  }
}
