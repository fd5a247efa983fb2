// What the routes that send a long list have in common.
import json { Json }
import server/http
import server/store

pub type Limit = Int where 1 <= it <= 200
pub data Wanted is http.Query { from: Text = "", limit: Limit = 50 }

// `next` is the `from` for the following request, and is left out at the end of the list.
pub data Listing<T> { items: List<T>, next: Text? }
pub Listing<T: Json> is Json

pub fn listing<T: Owned>(take batch: store.Page<T>) -> Listing<T> {
  Listing { items: batch.items, next: batch.next }
}
