// What a ticket says, and what's kept of one that was accepted.
part of yard

pub type End = top | bottom

pub type Movement =
  | delivery(pile: Name, supplier: Name, species: Name)
  | transfer(from_pile: Name, to_pile: Name)
  | withdrawal(pile: Name)
  | write_off(pile: Name, end: End, reason: Label)

// The piles that a movement changes.
fn Movement.piles(self) -> List<Text> {
  match self {
    :transfer(from_pile, to_pile) => [from_pile, to_pile]
    :delivery(pile, _, _) | :withdrawal(pile) | :write_off(pile, _, _) => [pile]
  }
}

// The pile that a movement draws from.
fn Movement.source(self) -> Text? {
  match self {
    :delivery(..) => none
    :transfer(pile, _) | :withdrawal(pile) | :write_off(pile, _, _) => pile
  }
}

// `at` is when the chips were weighed, which may be long before the ticket is posted.
pub data Ticket { at: Moment, wet_kg: WetKg, movement: Movement }

pub fn Ticket.delivery(self) -> Delivery? {
  :delivery(_, supplier, species) = @movement else return none
  Delivery { supplier, species, wet_kg: @wet_kg, at: @at }
}

// Whether it's a draw that doesn't name its own end.
pub fn Ticket.goes_by_equipment(self) -> Bool { @movement is :transfer(..) | :withdrawal(..) }

pub fn Ticket.delivered_kg(self) -> Int {
  if @movement is :delivery(..) { @wet_kg } else { 0 }
}

pub fn Ticket.consumed_kg(self) -> Int {
  if @movement is :withdrawal(..) { @wet_kg } else { 0 }
}

pub fn Ticket.written_off_kg(self) -> Int {
  if @movement is :write_off(..) { @wet_kg } else { 0 }
}

// Whether two tickets differ in no more than a supplier, a species or a reason.
fn Ticket.moves_like(self, other: Ticket) -> Bool {
  @at == other.at and @wet_kg == other.wet_kg and match (@movement, other.movement) {
    (:delivery(pile, _, _), :delivery(other_pile, _, _)) => pile == other_pile
    (:write_off(pile, end, _), :write_off(other_pile, other_end, _)) =>
      pile == other_pile and end == other_end
    else => @movement == other.movement
  }
}

// A ticket as it was first accepted. The defaults are only for old data.
pub data Posting {
  ticket: Ticket,
  posted_by: Text,
  posted_at: Moment,
  is_redoable: Bool = false,
  serial: Int? = none,
}

fn Posting.new(ticket: Ticket, posted_by: Str, posted_at: Moment, serial: Int) -> Posting {
  Posting { ticket, posted_by, posted_at, is_redoable: true, serial }
}

// A ticket's place in the order of weighing: its time, and a serial number that breaks ties.
pub type Turn = (Moment, Int)
