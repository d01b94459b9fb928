// What's done as the store's memory runs out. The store refuses other changes at 75% of the limit,
// and staff's at 80%. The last of that is kept for reclaims.
import runtime
import tasks
import server/http
import server/rules
import server/saved_state
import ./backlogs
import ./state { database, no_room, State }

// The bytes that are left until that share of the memory limit is in use, if there's a limit.
fn left_until(percent: Int) -> Int? {
  (try runtime.read(:memory_limit)) / 100 * percent - try runtime.read(:memory_long_lived)
}

fn check_under(percent: Int) {
  if left_until(percent) is some(bytes) and bytes < 0 { fail no_room() }
}

// Each of staff's routes that can add data calls this first, except for a reclaim.
pub fn leave_for_reclaims() { check_under(77) }

// A rehearsal may take this much, so that the real write is within its request's limits.
const max_memory = 120 << 20
const max_cpu = 1s

// Whether a write succeeds with room to spare. It's rehearsed, and nothing is saved, since a
// request that runs out of memory in its write can't make another.
pub fn fits(by: any saved_state.Author, write: saved_state.Edit<State, http.Response>) -> Bool {
  // Saving copies the response, which can take over twice the memory that a rehearsal does.
  memory = if left_until(75) is some(bytes) { min(bytes / 3, max_memory) } else { max_memory }
  if memory <= 0 { return false }
  tasks.isolated(limits: tasks.Limits { cpu: :total(max_cpu), memory }, () => {
    _ = database.change(by, (state, tx) => {
      tx.dry_run()
      write(edit state, edit tx)
    })
  }) catch _ {
    return false
  }

  true
}

// Works through the backlogs. Fails if there's no room for the next step, outside the reserve.
pub fn catch_up(cpu: tasks.Cpu = :unset) {
  if database.state().backlogs.size() == 0 { return }
  tasks.isolated(limits: tasks.Limits { cpu }, count_frozen: false, () => {
    while database.state().backlogs.size() > 0 {
      check_under(75)
      database.change(rules.no_caller(), (state, tx) => backlogs.step(edit state, edit tx))
    }
  }) catch tasks.StopReport(_) {
    fail no_room()
  }
}
