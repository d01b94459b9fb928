// Pages of a list whose rows are spread over an account's identities, so that no single walk of a
// table has them all.
import server/store { Page }

// Returns the first `limit` of `sorted`, which has to have one more than that if there's another
// page. The cursor is the last item's key.
pub fn first_of<T: Copy + Owned>(take sorted: List<T>, limit: Size, key: fn(T) -> Text) -> Page<T> {
  require limit > 0

  if sorted.size <= limit { return Page { items: sorted } }
  sorted.truncate(limit)
  next = key(sorted[limit - 1])
  Page { items: sorted, next }
}
