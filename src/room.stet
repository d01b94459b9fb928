// What's done as the store's memory runs out. The store refuses most changes first, and keeps a
// reserve up to 80% of the limit. Staff may use the start of that, and the rest is for reclaims.
import error
import runtime
import tasks
import server/http { Request, Response }
import server/rules
import server/saved_state
import ./access { Staff }
import ./backlogs
import ./state { database, State }

// Percentages of the memory limit. The first is the store's own, and isn't set here.
const reserve_starts = 75
const only_reclaims_from = 77

// What one of staff's writes does, which decides how it fares in a full store. One that adds data
// stops short of what's kept for reclaims. One that ends someone's access has to work even then, so
// it asks for the reserve. The others leave that to the store, which refuses some. The history of a
// revocation or a reclaim doesn't count as added data, since it mustn't keep access from ending.
pub table Effect       | adds_data: Bool | ends_access: Bool {
  adds                 | true            | false  // Granting, moving, or answering.
  adds_and_ends_access | true            | true   // Splitting, or naming an owner.
  only_ends_access     | false           | true   // Revoking, or reclaiming.
  only_removes         | false           | false  // Removing an owner.
}

// Each of staff's routes writes through this, in place of `database.write`.
pub fn write(
  request: Request,
  staff: Staff,
  effect: Effect,
  change: saved_state.Edit<State, Response>,
) -> Response {
  if effect.adds_data { check_under(only_reclaims_from) }
  database.write(request, staff.caller, (state, tx) => {
    if effect.ends_access { tx.allow_when_full() }
    change(edit state, edit tx)
  })
}

// The bytes that are left until that share of the memory limit is in use, if there's a limit.
fn left_until(percent: Int) -> Int? {
  (try runtime.read(:memory_limit)) / 100 * percent - try runtime.read(:memory_long_lived)
}

pub fn no_room() -> error.Error {
  error.new(507, "There's no room to save that yet.", code: "memory")
}

fn check_under(percent: Int) {
  if left_until(percent) is some(bytes) and bytes < 0 { fail no_room() }
}

// A rehearsal may take this much, so that the real write is within its request's limits.
const max_memory = 120 << 20
const max_cpu = 1s

// Whether a write that ends access succeeds with room to spare. It's rehearsed, and nothing is
// saved, since a request that runs out of memory in its write can't make another.
pub fn fits(staff: Staff, change: saved_state.Edit<State, Response>) -> Bool {
  // Saving copies the response, which can take over twice the memory that a rehearsal does.
  memory = if left_until(reserve_starts) is some(bytes) {
    min(bytes / 3, max_memory)
  } else {
    max_memory
  }

  if memory <= 0 { return false }
  tasks.isolated(limits: tasks.Limits { cpu: :total(max_cpu), memory }, () => {
    _ = database.change(staff.caller, (state, tx) => {
      tx.dry_run()
      tx.allow_when_full()
      change(edit state, edit tx)
    })
  }) catch _ {
    return false
  }

  true
}

// Works through the backlogs. Fails if there's no room for the next step, outside the reserve.
pub fn catch_up(cpu: tasks.Cpu = :unset) {
  if database.state().backlogs.size() == 0 { return }
  tasks.isolated(limits: tasks.Limits { cpu }, count_frozen: false, () => {
    while database.state().backlogs.size() > 0 {
      check_under(reserve_starts)
      database.change(rules.no_caller(), (state, tx) => backlogs.step(edit state, edit tx))
    }
  }) catch tasks.StopReport(_) {
    fail no_room()
  }
}
