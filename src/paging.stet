// What the routes that send a long list in parts have in common.
import json { Json }
import server/http
import server/store

pub type Limit = Int where 1 <= it <= 200

// `from` is the `next` of the part before.
pub data Wanted is http.Query { from: Text = "", limit: Limit = 50 }

pub data Listing<T> { items: List<T>, next: Text? }
pub Listing<T: Json> is Json { writes_null = true }

pub fn listing<T: Owned>(take page: store.Page<T>) -> Listing<T> {
  Listing { items: page.items, next: page.next }
}
