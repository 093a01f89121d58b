// How every list is asked for and sent.
import json { Json }
import server/http
import server/store

pub type PageSize = Int where 1 <= it <= 200
pub data Wanted is http.Query { from: Text = "", limit: PageSize = 50 }

// `next` is the following page's `from`, and is left out of the last page.
pub data Page<Item: Owned> { items: List<Item>, next: Text? }
pub Page<Item: Json + Owned> is Json

pub fn Page.of<Item: Owned>(take page: store.Page<Item>) -> Page<Item> {
  store.Page { items, next } = take page
  Page { items, next }
}
