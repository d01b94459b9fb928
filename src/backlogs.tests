import json
import random
import ./callers { customer_role }
import ./history { Reader }
import ./model/model { Who, employer_of, everyone }
import ./model/sequences { mostly_settings_and_merges }
import ./model/world { World, all_pages, describe, run }
import ./reclaims
import ./routes/views { AccountView }
import ./state { Decision }

// Reclaims that have no room, one after another, end as they would have if they'd had some.
fn expect_same_from_backlogs(world: World, leavers: [Who]) {
  var roomy = copy world, full = copy world
  for who in leavers {
    (id, employer) = (copy world.ids[who], employer_of(who)?.name else continue)
    outcome =
      roomy.as_staff((state, tx) => reclaims.reclaim(edit state, edit tx, id, employer, :at_once))
    cut_off =
      full.as_staff((state, tx) => reclaims.reclaim(edit state, edit tx, id, employer, :by_backlog))
    expect cut_off.opened.is_empty()
    expect cut_off.parts.map(part => part.id(full.state))
      == outcome.parts.map(part => part.id(roomy.state))
  }

  while full.state.backlogs.size() > 0 {
    full.change("", customer_role, (state, tx) => step(edit state, edit tx))
  }

  expect full.state.pairs.all().to_list() == roomy.state.pairs.all().to_list()
  for who in everyone { expect shown_to(full, who) == shown_to(roomy, who) }
}

// Its account, decisions and history, without the ids and times that decisions were opened with.
fn shown_to(world: World, who: Who) -> List<Text> {
  account = accounts.of_identity(world.state, world.ids[who])
  var shown: List<Text> = [json.encode(AccountView.of(world.state, account))]
  for open in all_pages(cursor => decisions.page(world.state, account, cursor, 200)) {
    Decision { identity, merge, question, .. } = open.decision
    shown.push("{identity} {merge} {json.encode(question)}")
  }

  for reader in Reader.all {
    for entry in all_pages(cursor => history.page(world.state, account, reader, cursor, 200)) {
      var event = copy entry.event
      if edit event.what is :decided(decided) { decided.decision = "" }
      shown.push("{reader.name} {describe(event)}")
    }
  }

  shown.sorted()
}

test "reclaims that leave backlogs end as they would have with room" (seed: u16) {
  var rng = random.new(seed)
  world = run(mostly_settings_and_merges(edit rng, 25))
  for _ in 0..4 {
    expect_same_from_backlogs(world, List.filled_by(1 + rng.below(4), _ => 2 * rng.below(3)))
  }
}
