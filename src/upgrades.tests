import json
import ./callers { customer_role }
import ./model/world

type Fate = unchanged | raised | revoked | granted_again

test "a decision from before they showed a role takes the one that its grant has at the upgrade" {
  var world = world.run([:merge(1, 3, none), :grant(1, :a, :viewer), :split(0)])
  id = copy world.model.questions[0].id
  _ = world.state.decisions.update(id, decision => {
    if edit decision.question is :membership(asked) { asked.role = none }
  })

  fate = each(Fate.all)
  if fate is :revoked | :granted_again { world.grant(1, :a, none) }
  if fate is :raised | :granted_again { world.grant(1, :a, :admin) }
  world.change("", customer_role, (state, _) => add_missing_roles(edit state))

  // A later start leaves it as it is.
  world.grant(1, :a, :owner)
  world.change("", customer_role, (state, _) => add_missing_roles(edit state))
  role = match fate {
    :unchanged => `"viewer"`
    :raised => `"admin"`
    :revoked | :granted_again => "null"
  }

  expect json.encode(world.state.decisions.get(id)?.question).contains("\"role\":{role},")
  world.expect_conflict("out_of_date", (state, tx) => {
    answers.answer_as_staff(edit state, edit tx, id, :accept)
  })
}
