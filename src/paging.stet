// Lists are sent a page at a time.
import json { Json }
import server/http
import server/store

type PageSize = Int where 1 <= it <= 1_000

// `cursor` is the `next` of the previous page.
pub data Paging is http.Query { cursor: Text = "", limit: PageSize = 100 }

// A page of a list that isn't a table, and only grows at its end. Its cursors are positions.
pub fn Paging.page_of<Item: Copy + Owned>(self, items: [Item]) -> store.Page<Item> {
  start = if @cursor.to_int() is some(position) and 0 <= position <= items.size {
    position
  } else {
    0
  }

  end = min(start + @limit, items.size)
  store.Page { items: copy items[start..end], next: if end < items.size { "{end}" } else { none } }
}

pub fn respond<Item: Json + Owned>(page: store.Page<Item>) -> http.Response {
  http.json(200, json.object().put("items", page.items).put("next", page.next).finish())
}
