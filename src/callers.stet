// The kinds of caller in src/access.stet, as a change's `tx.role` has them. They aren't ranks.
import error
import server/saved_state { Tx }

pub const customer_role = 0
pub const front_end_role = 1
pub const staff_role = 2

// Fails with 403 unless the change is made by that kind of caller. Routes have already refused the
// others, but a proof about a change can't see its route's caller.
pub fn check_role(tx: Tx, role: Int) {
  if tx.role != role { fail error.forbidden() }
}
