// What a split leaves for someone to decide. Until they do, everything stays with the identity that
// it came through.
import error
import server/saved_state { Tx }
import server/store { Page }
import ./accounts { Account }
import ./events { Answer, Decided, Question, SettingQuestion, Why }
import ./history
import ./pages
import ./settings { Resolved }
import ./state { Decision, State }
import ./values { IdentityId, Name, PageSize, Stamp }

pub data Open { id: Stamp, decision: Decision }

// Asks `part` about each setting that it loses by undoing `merge`, unless that only puts back what
// it had before. `merged` is the settings that the whole account had.
pub fn ask_about_settings(
  edit state: State,
  edit tx: Tx,
  merge: Stamp,
  merged: Map<Name, Resolved>,
  part: Account,
) -> List<Open> {
  var opened = List<Open>()
  own = settings.of_account(state, part)
  for name, was in merged {
    why = reason_to_ask(merge, was, own.get(name), part) else continue
    question = SettingQuestion {
      name,
      why,
      offered: was.value(),
      offered_from: was.in_use.identity,
    }

    opened.push(open(edit state, edit tx, part.identities[0], merge, :setting(question)))
  }

  opened
}

fn reason_to_ask(merge: Stamp, was: Resolved, own: Resolved?, part: Account) -> Why? {
  if own?.value() == was.value() { return none }
  if was.in_use.setting.stamp > merge { return :changed_while_merged }

  // A later merge still stands, but the value that it kept has left, and those that remain differ.
  left = try own
  (latest_merge, _) = try part.links.last()
  is_unsettled = latest_merge > merge and latest_merge > left.in_use.in_use_since()
  if is_unsettled and left.set_aside.any(held => held.setting.value != left.value()) {
    return :clash_reopened
  }

  none
}

fn open(
  edit state: State,
  edit tx: Tx,
  identity: IdentityId,
  merge: Stamp,
  question: Question,
) -> Open {
  id = tx.new_id()
  decision = Decision { identity, merge, opened_at: tx.now, question }
  state.decisions.insert(id, decision)
  Open { id, decision }
}

// Returns the oldest of the customer's decisions that come after `cursor`.
pub fn page(state: State, account: Account, cursor: Stamp?, limit: PageSize) -> Page<Open> {
  var found = List<Open>()
  for identity in account.identities {
    rows = state.decisions.all_with_key(it => it.for_customer, identity).after(cursor)
    for (id, decision) in rows.limit(limit + 1).to_list() { found.push(Open { id, decision }) }
  }

  found.sort_by(it => it.id)
  pages.first_of(found, limit, it => it.id)
}

// Fails with 404 unless the decision is open, and is for the account that `identity` is in.
pub fn answer_as_customer(
  edit state: State,
  edit tx: Tx,
  identity: IdentityId,
  id: Stamp,
  answer: Answer,
) {
  decision = error.found(state.decisions.get(id))
  :setting(question) = decision.question
  if not accounts.of_identity(state, identity).identities.has(decision.identity) {
    fail error.not_found()
  }

  if answer is :accept {
    settings.change(
      edit state,
      edit tx,
      identity,
      question.name,
      question.offered,
      question.offered_from,
    )
  }

  close(edit state, edit tx, Open { id, decision }, answer)
}

fn close(edit state: State, edit tx: Tx, it: Open, answer: Answer) {
  state.decisions.remove(it.id)
  decided = Decided { decision: it.id, question: it.decision.question, answer }
  history.record(edit state, edit tx, it.decision.identity, :decided(decided))
}
