// Lists are sent a page at a time.
import json { Json }
import server/http
import server/store

type PageSize = Int where 1 <= it <= 1_000

// `cursor` is the `next` of the previous page.
pub data Paging is http.Query { cursor: Text = "", limit: PageSize = 100 }

pub fn respond<Item: Json + Owned>(page: store.Page<Item>) -> http.Response {
  http.json(200, json.object().put("items", page.items).put("next", page.next).finish())
}
