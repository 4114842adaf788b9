// What the routes have in common.
import error
import json { Json }
import server/http
import server/store
import ./units { Id }

type PageSize = Int where 1 <= it <= 200
pub data Paging is http.Query { from: Text = "", limit: PageSize = 50 }

// One page of a list. `next` is the `from` of the following page.
pub data Listed<T: Owned> { items: List<T>, next: Text? }
pub Listed<T: Json> is Json { writes_null = true }

pub fn Listed.new<T: Owned>(take page: store.Page<T>) -> Listed<T> {
  Listed { items: page.items, next: page.next }
}

pub fn bad_field(path: Str, take message: error.Sentence) -> error.Error {
  error.with_field(error.bad_request(message), path)
}

pub fn check_id(id: Str) {
  error.check(Id.of(id) is not none, "An id has 1 to 64 ASCII letters, digits, - or _.", "bad_id")
}
