// Bringing data that earlier builds saved up to date, as the server starts.
import server/rules
import ./decisions/answers
import ./events { MembershipQuestion }
import ./state { database, Decision, State }

pub fn run() {
  while database.state().decisions.all_by(it => it.lacks_role).count() > 0 {
    database.change(rules.no_caller(), (state, tx) => {
      tx.allow_when_full()
      add_missing_roles(edit state)
    })
  }
}

// Upgrades some of the decisions that were opened before they showed a role.
pub fn add_missing_roles(edit state: State) {
  claim identical(state, State { ..old state, decisions: state.decisions })

  for (id, decision) in state.decisions.all_by(it => it.lacks_role).limit(500).to_list() {
    :membership(asked) = decision.question else panic("only those have a role")
    with_role = MembershipQuestion { ..asked, role: some(answers.role_now(state, asked)) }
    state.decisions.put(id, Decision { ..decision, question: :membership(with_role) })
  }
}
