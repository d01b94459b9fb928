// Each scene runs twice, with different secrets at home. Then outsiders call every route, and have
// to be sent the same bytes both times.
import json
import server/scenarios { Reply }
import server/two_worlds { Worlds }
import ./scenes { Person, at_home, at_work, next_holder_of, reclaim, with_server }

with scenarios

fn Person.write(self, name: Str, value: Str) -> Reply {
  @client.put("/me/settings/{name}", json.object().put("value", value).finish())
}

// Both the setting's name and its value differ between the two worlds.
fn keep_secret(edit worlds: Worlds, owner: Person, outsiders: [Person]) {
  _ = worlds.secretly_either(
    owner: owner.client,
    outsiders: outsiders.map(person => copy person.client),
    () => owner.write("diary", "first secret"),
    () => owner.write("journal", "second secret"),
  )
}

// How the secret has come within the work identity's reach by the time that it's reclaimed.
type Exposure = clash | still_merged | open_decision | accepted_decision

test "neither the next holder nor a stranger can tell what the customer set at home" {
  set_time_limit(5m)
  exposure = each(Exposure.all)
  two_worlds.run(with_server, worlds => {
    (home, work, stranger) = (at_home("ann"), at_work("ann"), at_home("bo"))
    stranger.set("journal", "bo's")

    // Accepting a copy over this would erase it in one world only, just as removing it would.
    // That's the customer's own change to the work identity, which the next holder may see.
    if exposure is not :accepted_decision { work.set("diary", "work's") }

    if exposure is :clash { keep_secret(edit worlds, home, [stranger]) }
    merge = home.merge(work)
    if exposure is not :clash { keep_secret(edit worlds, home, [stranger]) }
    if exposure is :open_decision | :accepted_decision { _ = home.split(merge) }
    if exposure is :accepted_decision { work.accept_oldest() }
    _ = reclaim(work)

    // The holder has no token until now, so the secret is kept again to name them as an outsider.
    holder = next_holder_of("ann")
    keep_secret(edit worlds, home, [holder, stranger])
    _ = holder.split(holder.merge(stranger))
  })
}
