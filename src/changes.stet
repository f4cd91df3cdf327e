// What a correction asks to change on a ticket.
import json { Json }
import ./loads { WetKg }
import ./names { Label, Name }
import ./yard { End, Movement, Ticket }

pub data Changes {
  at: Moment? = none,
  wet_kg: WetKg? = none,
  pile: Name? = none,
  supplier: Name? = none,
  species: Name? = none,
  from_pile: Name? = none,
  to_pile: Name? = none,
  end: End? = none,
  reason: Label? = none,
}

pub Changes is Json { null_is_none = false }

// A field that's given, and that this kind of ticket doesn't have.
pub fn Changes.stray_field(self, movement: Movement) -> Str? {
  is_delivery = movement is :delivery(..)
  is_transfer = movement is :transfer(..)
  is_write_off = movement is :write_off(..)
  if @pile is not none and is_transfer { return "pile" }
  if @supplier is not none and not is_delivery { return "supplier" }
  if @species is not none and not is_delivery { return "species" }
  if @from_pile is not none and not is_transfer { return "from_pile" }
  if @to_pile is not none and not is_transfer { return "to_pile" }
  if @end is not none and is_delivery { return "end" }
  if @reason is not none and not is_write_off { return "reason" }
  none
}

// The end of a withdrawal or a transfer isn't on its ticket, so this leaves it out.
pub fn Changes.applied_to(self, ticket: Ticket) -> Ticket {
  claim result.is_same_kind(ticket)

  movement: Movement = match ticket.movement {
    :delivery(pile, supplier, species) =>
      :delivery(@pile else pile, @supplier else supplier, @species else species)
    :transfer(from_pile, to_pile) => :transfer(@from_pile else from_pile, @to_pile else to_pile)
    :withdrawal(pile) => :withdrawal(@pile else pile)
    :write_off(pile, end, reason) => :write_off(@pile else pile, @end else end, @reason else reason)
  }

  Ticket { at: @at else ticket.at, wet_kg: @wet_kg else ticket.wet_kg, movement }
}
