// Makes these tickets look as the second version saved them, all in the same millisecond.
fn Yard.forget_serials(edit self, ids: [Str]) {
  for id in ids {
    _ = @postings.update(id, posting => { posting.serial = none })
  }
}

test "stored draws that were also posted at the same time go by their ids" {
  var yard = stocked_yard()
  for id in ["b", "a"] { yard.post_ticket(id, 4, 10, :withdrawal("top")) }
  yard.forget_serials(["a", "b"])
  yard.amend("a", Changes { wet_kg: 1 })
  expect yard.feed_text() == "top-3:1 top-3:9 top-2:1"
}

test "a stored load keeps its place, though transfers at its own time took it away and back" {
  var yard = stocked_yard()
  yard.set_pile("spare", Pile { draws_from: :top })
  yard.post_ticket("out", 3, 10, :transfer("top", "spare"))
  yard.post_ticket("back", 3, 10, :transfer("spare", "top"))
  yard.forget_serials(["top-3"])
  yard.amend("top-3", Changes { wet_kg: 4 })
  expect yard.pile_text("top") == "top-1:10 top-2:4 top-2:6 top-3:4"
}

test "an old load is too late if an old draw with its time wasn't posted before it, or took of it" {
  var yard = stocked_yard()

  // A clock that was set back makes the second look as if it was posted first.
  (pile, posted_on) = each(("bottom", today), ("top", today - 1))
  yard.post_ticket("w", 3, 1, :withdrawal(pile))
  yard.draws.remove(fed_turn())
  yard.taken.remove(fed_turn())
  for (id, on_day) in [("{pile}-3", today), ("w", posted_on)] {
    _ = yard.postings.update(id, posting => {
      posting = Posting { ticket: posting.ticket, posted_by: "scale", posted_at: day(on_day) }
    })
  }

  expect yard.amend("{pile}-3", Changes { wet_kg: 11 }) fails :too_late
}
