// What a correction asks to change on a ticket.
import json { Json }
import ./names { Label, Name }
import ./yard { Movement, Ticket }

pub data Changes { supplier: Name? = none, species: Name? = none, reason: Label? = none }

pub Changes is Json { null_is_none = false }

// A field that's given, and that this kind of ticket doesn't have.
pub fn Changes.stray_field(self, movement: Movement) -> Str? {
  is_delivery = movement is :delivery(..)
  if @supplier is not none and not is_delivery { return "supplier" }
  if @species is not none and not is_delivery { return "species" }
  if @reason is not none and movement is not :write_off(..) { return "reason" }
  none
}

pub fn Changes.applied_to(self, ticket: Ticket) -> Ticket {
  movement: Movement = match ticket.movement {
    :delivery(pile, supplier, species) =>
      :delivery(pile, @supplier else supplier, @species else species)
    :transfer(..) | :withdrawal(_) => ticket.movement
    :write_off(pile, end, reason) => :write_off(pile, end, @reason else reason)
  }

  Ticket { ..ticket, movement }
}
