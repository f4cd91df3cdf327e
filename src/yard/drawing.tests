test "a pile that's drawn from the top gives its newest layers" {
  var yard = stocked_yard()
  yard.post_ticket("w", 4, 14, :withdrawal("top"))
  expect yard.feed_text() == "top-3:10 top-2:4" and yard.pile_text("top") == "top-1:10 top-2:6"
}

test "a pile that's drawn from the bottom gives its oldest layers" {
  var yard = stocked_yard()
  yard.post_ticket("w", 4, 14, :withdrawal("bottom"))
  expect yard.feed_text() == "bottom-1:10 bottom-2:4"
  expect yard.pile_text("bottom") == "bottom-2:6 bottom-3:10"
}

test "a pile can be emptied, and can't be overdrawn" {
  var yard = stocked_yard()
  expect yard.post_ticket("w", 4, 31, :withdrawal("top")) fails :too_little
  yard.post_ticket("w", 4, 30, :withdrawal("top"))
  expect yard.pile_text("top") == ""
}

test "a late ticket draws only the layers that were there when it was weighed" {
  var yard = stocked_yard()
  expect yard.post_ticket("w", 2, 21, :withdrawal("top")) fails :too_little
  yard.post_ticket("w", 2, 11, :withdrawal("top"))
  expect yard.pile_text("top") == "top-1:9 top-3:10"
}

test "layers with the same time lie in the order that they were posted" {
  var yard = stocked_yard()
  yard.post_ticket("a-tie", 3, 5, :delivery("top", "alder", "pine"))
  yard.post_ticket("w", 3, 6, :withdrawal("top"))
  expect yard.feed_text() == "a-tie:5 top-3:1"
}

test "a transfer lays chips on top, in the order that it picks them up" {
  var yard = stocked_yard()
  yard.post_ticket("t", 4, 14, :transfer("top", "bottom"))
  expect yard.pile_text("top") == "top-1:10 top-2:6"
  expect yard.pile_text("bottom") == "bottom-1:10 bottom-2:10 bottom-3:10 top-3:10 top-2:4"
}

test "a transfer needs two piles that exist" {
  var yard = stocked_yard()
  expect yard.post_ticket("t", 4, 1, :transfer("top", "top")) fails :same_pile
  expect yard.post_ticket("t", 4, 1, :transfer("top", "west")) fails :unknown_pile
  expect yard.post_ticket("t", 4, 1, :transfer("west", "top")) fails :unknown_pile
}

test "a write-off takes from the end that it names, and feeds nothing" {
  var yard = stocked_yard()
  yard.post_ticket("x", 4, 14, :write_off("top", :bottom, "rot"))
  expect yard.pile_text("top") == "top-2:6 top-3:10" and yard.feed_text() == ""
  expect yard.loads.get("top-2")?.written_off_kg == 4
}
