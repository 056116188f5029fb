// What the routes that load many rows share. A batch is saved whole or not at all.
import error
import json { Json }
import server/http

pub data Batch<T> { items: List<T> }
pub Batch<T: Json> is Json

pub const options = http.Options { max_body: 8 << 20, cpu: 5s }

// The answer to a batch whose item at `index` is wrong.
pub fn refusal(index: Int, reason: error.Sentence) -> error.Error {
  at_item(index, error.bad_request(reason))
}

pub fn at_item(index: Int, failure: error.Error) -> error.Error {
  error.with_field(failure, "items[{index}]")
}

// Refuses a batch that has two items about one thing, since they may disagree.
pub fn Batch.check_distinct<T, K: Key + Copy + Owned>(self, key: fn(T) -> K) {
  var seen = Set<K>()
  for index, item in @items {
    if seen.has(key(item)) {
      fail refusal(index, "an earlier item is about the same thing")
    }

    seen.add(key(item))
  }
}
