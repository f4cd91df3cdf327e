// What claims mean by a correction being made, and by its suppliers being told.
part of yard

spec fn Yard.is_repeat(self, id: Str, asked: Amendment) -> Bool {
  @corrections.row((id, asked.revision)) is some(earlier)
    and earlier.reason == asked.reason
    and earlier.after == asked.applied_to(earlier.before)
    and earlier.end == asked.end_for(earlier.before)
}

pub spec fn Ticket.is_same_kind(self, other: Ticket) -> Bool {
  (@movement, other.movement) is (:delivery(..), :delivery(..))
    | (:transfer(..), :transfer(..))
    | (:withdrawal(..), :withdrawal(..))
    | (:write_off(..), :write_off(..))
}

// Whether a ticket's load is as its new revision says, with the result or agreed figure that it
// had, and every other load has the delivery, the result and the figure that it had.
spec fn has_corrected_load(
  was: Loads,
  loads: Loads,
  id: Str,
  before: Ticket,
  after: Ticket?,
) -> Bool {
  every other: Text {
    if other == id and before.movement is :delivery(..) {
      was.row(other) is some(load)
        and load.delivery == before.delivery()
        and loads.row(other)?.delivery == after?.delivery()
        and (after is none or loads.row(other)?.result == load.result)
        and (after is none or loads.row(other)?.figure == load.figure)
    } else {
      is_load_kept(was, loads, other)
    }
  }
}

// Whether the draw at this turn has given way to the new revision's, with the same serial number.
// It keeps its end unless it's given one, has another pile, or is a write-off.
spec fn has_replaced_draw(was: Yard, yard: Yard, turn: Turn, after: Ticket?, given: End?) -> Bool {
  undone = was.draws.row(turn) else return false
  ticket = after else return yard.draws.row(turn) is none
  draw = yard.draws.row((ticket.at, turn.1)) else return false
  (ticket.at == turn.0 or yard.draws.row(turn) is none)
    and draw.wet_kg == ticket.wet_kg
    and match ticket.movement {
      :delivery(..) => false
      :transfer(pile, to_pile) => draw.pile == pile and draw.to == :pile(to_pile)
      :withdrawal(pile) => draw.pile == pile and draw.to == :mill
      :write_off(pile, _, _) => draw.pile == pile and draw.to == :waste
    }
    and if ticket.movement is :write_off(_, end, _) {
      draw.end == end
    } else if given is some(end) {
      draw.end == end
    } else if draw.pile == undone.pile {
      draw.end == undone.end
    } else {
      was.piles.row(draw.pile)?.draws_from == draw.end
    }
}

spec fn Notice.tells(self, supplier: Str, id: Str, before: Ticket, after: Ticket?) -> Bool {
  @ticket == id and @before == entry_for(supplier, before) and @after == entry_for(supplier, after)
}

// Whether each supplier whose account a correction moves has been told, and nobody of anything
// else.
spec fn has_notified(
  was: Notices,
  notices: Notices,
  id: Str,
  before: Ticket,
  after: Ticket?,
) -> Bool {
  (every key: (Text, Int) {
    notices.row(key) == was.row(key)
      or (was.row(key) is none
        and notices.row(key) is some(notice)
        and notice.before != notice.after
        and notice.tells(key.0, id, before, after))
  })
    and every supplier: Text {
      entry_for(supplier, before) == entry_for(supplier, after)
        or any key: (Text, Int) { key.0 == supplier and notices.row(key) != was.row(key) }
    }
}
