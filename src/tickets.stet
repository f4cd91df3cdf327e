// The routes that post tickets, each of which moves chips into, within or out of the yard.
import error
import json { Json }
import server/http { Request, Response }
import server/saved_state { Tx }
import server/verbs { Verbs }
import ./access { Manager, Scale }
import ./loads { WetKg }
import ./names { Label, Name, TicketId }
import ./state { database, State }
import ./yard { End, Movement, Refusal, Ticket }

pub fn add_routes(edit router: http.Router<Text>) {
  router.write("POST /deliveries", deliver)
  router.write("POST /transfers", transfer)
  router.write("POST /withdrawals", withdraw)
  router.write("POST /write-offs", write_off)
}

data NewDelivery is Json {
  ticket: TicketId,
  at: Moment,
  wet_kg: WetKg,
  pile: Name,
  supplier: Name,
  species: Name,
}

fn deliver(scale: Scale, request: Request, new: NewDelivery) -> Response {
  movement = Movement.delivery(pile: new.pile, supplier: new.supplier, species: new.species)
  database.write(request, scale.caller, (state, tx) => {
    post(edit state, tx, new.ticket, Ticket { at: new.at, wet_kg: new.wet_kg, movement })
  })
}

data NewTransfer is Json {
  ticket: TicketId,
  at: Moment,
  wet_kg: WetKg,
  from_pile: Name,
  to_pile: Name,
}

fn transfer(scale: Scale, request: Request, new: NewTransfer) -> Response {
  movement = Movement.transfer(from_pile: new.from_pile, to_pile: new.to_pile)
  database.write(request, scale.caller, (state, tx) => {
    post(edit state, tx, new.ticket, Ticket { at: new.at, wet_kg: new.wet_kg, movement })
  })
}

data NewWithdrawal is Json { ticket: TicketId, at: Moment, wet_kg: WetKg, pile: Name }

fn withdraw(scale: Scale, request: Request, new: NewWithdrawal) -> Response {
  movement = Movement.withdrawal(pile: new.pile)
  database.write(request, scale.caller, (state, tx) => {
    post(edit state, tx, new.ticket, Ticket { at: new.at, wet_kg: new.wet_kg, movement })
  })
}

data NewWriteOff is Json {
  ticket: TicketId,
  at: Moment,
  wet_kg: WetKg,
  pile: Name,
  end: End,
  reason: Label,
}

fn write_off(manager: Manager, request: Request, new: NewWriteOff) -> Response {
  movement = Movement.write_off(pile: new.pile, end: new.end, reason: new.reason)
  database.write(request, manager, (state, tx) => {
    post(edit state, tx, new.ticket, Ticket { at: new.at, wet_kg: new.wet_kg, movement })
  })
}

data Receipt is Json { ticket: Text }

// Responds with 201 for a new ticket, and 200 for one that was already posted.
fn post(edit state: State, tx: Tx, id: TicketId, ticket: Ticket) -> Response {
  outcome = state.yard.post(id, ticket, tx.user_id, tx.now) catch refusal { fail explain(refusal) }
  http.json_of(if outcome is :posted { 201 } else { 200 }, Receipt { ticket: id })
}

fn explain(refusal: Refusal) -> error.Error {
  code: error.Sentence = "{refusal}"
  match refusal {
    :ticket_reused => error.conflict("That ticket was posted with other details.", code)
    :too_little => error.conflict("The pile held too little at that time.", code)
    :leaves_too_little => error.conflict(
      "That would leave too little for a ticket that was weighed later.",
      "too_little",
    )
    :too_late => error.conflict(
      "That's before a draw that an older version of this server saved, which can't be redone.",
      code,
    )
    :in_the_future => error.new(422, "That time is in the future. Check the scale's clock.", code)
    :too_long_ago => error.new(422, "That time is before 2020. Check the scale's clock.", code)
    :same_pile => error.new(422, "A transfer needs two different piles.", code)
    :unknown_pile => error.new(422, "There's no such pile.", code)
    :unknown_supplier => error.new(422, "There's no such supplier.", code)
  }
}
