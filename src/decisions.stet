// What a split leaves for someone to decide. Until they do, everything stays with the identity that
// it came through.
import error
import server/saved_state { Tx }
import server/store { Page }
import ./accounts { Account }
import ./events {
  Answer, Decided, MembershipQuestion, MovedMembership, Question, SettingQuestion, Why,
}
import ./history
import ./memberships
import ./pages
import ./settings { Resolved }
import ./state { Decision, State }
import ./values { IdentityId, Name, PageSize, Role, Stamp }

pub data Open { id: Stamp, decision: Decision }

// Asks `end`, which made `merge`, about each setting that its side loses now that it's undone,
// unless that only puts back what it had. `merged` is the settings that the `whole` account had.
pub fn ask_about_settings(
  edit state: State,
  edit tx: Tx,
  merge: Stamp,
  whole: Account,
  merged: Map<Name, Resolved>,
  end: IdentityId,
) -> List<Open> {
  claim identical(state, State { ..old state, decisions: state.decisions })
  claim only_asks(end, merge, old state, state)
  claim offers_what_is_lost(
    state,
    end,
    merge,
    merged,
    settings.of_account(old state, accounts.of_identity(old state, end)),
  )

  var opened = List<Open>()
  part = accounts.of_identity(state, end)
  own = settings.of_account(state, part)
  for name, was in merged {
    invariant every key, value in merged {
      _rest.has(key) or not is_lost(merge, value, own.get(key)) or offers(state, end, key, value)
    }

    why = reason_to_ask(merge, was, own.get(name), part) else continue
    question = SettingQuestion {
      name,
      why,
      offered: was.value(),
      offered_from: was.source(whole, own.get(name)),
    }

    opened.push(open(edit state, edit tx, end, merge, :setting(question)))
  }

  opened
}

// Whether the decisions differ only by new ones for `end` about `merge`.
spec fn only_asks(end: IdentityId, merge: Stamp, before: State, after: State) -> Bool {
  every id: Stamp {
    identical(after.decisions.row(id), before.decisions.row(id))
      or (before.decisions.row(id) is none
        and after.decisions.row(id) is some(new)
        and new.identity == end
        and new.merge == merge)
  }
}

// Whether the decisions differ only by new ones for staff, about `holder`'s memberships.
spec fn only_asks_staff(holder: Account, before: State, after: State) -> Bool {
  every id: Stamp {
    identical(after.decisions.row(id), before.decisions.row(id))
      or (before.decisions.row(id) is none
        and after.decisions.row(id) is some(new)
        and new.question is not :setting(_)
        and holder.identities.has(new.identity))
  }
}

// Whether each new question about a setting is put to an identity that made the merge that it's
// about. The account's other identities may be a stranger's, and be split off with their decisions.
pub spec fn asks_only_who_merged(before: State, after: State) -> Bool {
  every id: Stamp {
    if before.decisions.row(id) is none
        and after.decisions.row(id) is some(new)
        and new.question is :setting(_) {
      before.links.row(new.merge) is some(link)
        and (link.first.identity == new.identity or link.second.identity == new.identity)
    }
  }
}

// Whether `end`, whose account now has `own`, is offered each value that was written since the
// merge and that it no longer has, and the removal of each setting that it has back.
pub spec fn offers_what_is_lost(
  state: State,
  end: IdentityId,
  merge: Stamp,
  merged: Map<Name, Resolved>,
  own: Map<Name, Resolved>,
) -> Bool {
  every name, was in merged {
    not is_lost(merge, was, own.get(name)) or offers(state, end, name, was)
  }
}

spec fn is_lost(merge: Stamp, was: Resolved, own: Resolved?) -> Bool {
  (was.in_use.setting.stamp > merge or was.in_use.setting.value is none)
    and own?.in_use.setting.value != was.in_use.setting.value
}

spec fn offers(state: State, end: IdentityId, name: Name, was: Resolved) -> Bool {
  any id: Stamp {
    state.decisions.row(id) is some(decision)
      and decision.identity == end
      and decision.question is :setting(asked)
      and asked.name == name
      and asked.offered == was.in_use.setting.value
      and settings.is_source(was, asked.offered_from)
  }
}

fn reason_to_ask(merge: Stamp, was: Resolved, own: Resolved?, part: Account) -> Why? {
  if own?.value() == was.value() { return none }

  // A removal can only have reached across the merge if it was made since.
  if was.in_use.setting.stamp > merge or was.value() is none { return :changed_while_merged }

  // A later merge still stands, but the value that it kept has left, and those that remain differ.
  left = try own
  (latest_merge, _) = try part.links.last()
  is_unsettled = latest_merge > merge and latest_merge > left.in_use.in_use_since()
  if is_unsettled and left.set_aside.any(held => held.setting.value != left.value()) {
    return :clash_reopened
  }

  none
}

// Asks staff about each membership that `holder` was granted while merged, and that the account of
// `other_end` loses. One that came through an employer's identity always leaves with it, so there's
// nothing to ask.
pub fn ask_about_memberships(
  edit state: State,
  edit tx: Tx,
  merge: Stamp,
  holder: Account,
  other_end: IdentityId,
) -> List<Open> {
  claim identical(state, State { ..old state, decisions: state.decisions })
  claim only_asks_staff(holder, old state, state)

  other = accounts.of_identity(state, other_end)

  // A personal identity is preferred, so that a reclaim won't take the membership away.
  move_to = if state.identity(other_end).employer is none { other_end } else { other.identities[0] }
  var opened = List<Open>()
  for identity in holder.identities {
    if state.identity(identity).employer is not none { continue }
    for ((_, group), membership) in state.memberships.all().under(identity).to_list() {
      first_granted = membership.first_granted
      is_missing = not other.identities.any(id => state.memberships.has((id, group)))
      if first_granted > merge and is_missing {
        question = MembershipQuestion {
          group,
          role: some(some(membership.role)),
          first_granted,
          held_by: identity,
          move_to,
        }

        opened.push(open(edit state, edit tx, identity, merge, :membership(question)))
      }
    }
  }

  opened
}

// Tells staff of each grant that has gone from `givers` to `receivers` since `merge`, unless
// `asked` has a question about the receiver's grant.
pub fn tell_of_moves(
  edit state: State,
  edit tx: Tx,
  merge: Stamp,
  givers: Account,
  receivers: Account,
  asked: [Open],
) -> List<Open> {
  claim identical(state, State { ..old state, decisions: state.decisions })
  claim only_asks_staff(receivers, old state, state)
  claim tells_of_each(old state, merge, givers, receivers, asked, result)
  claim every it in result { identical(state.decisions.row(it.id), some(it.decision)) }

  in_question = Set.of(asked.filter_map(it => {
    :membership(question) = it.decision.question else return none
    (question.held_by, question.group)
  }))

  var opened = List<Open>()
  moves = history.moves_between(state, givers, receivers, merge)
  for done, moved in moves {
    invariant every i in 0..done { is_asked(asked, moves[i]) or is_told(opened, moves[i]) }

    if in_question.has((moved.moved_to, moved.group)) { continue }
    opened.push(open(edit state, edit tx, moved.moved_to, merge, :moved_membership(moved)))
  }

  opened
}

// Whether each grant that the history says has crossed since `merge` is asked about or told of.
pub spec fn tells_of_each(
  state: State,
  merge: Stamp,
  givers: Account,
  receivers: Account,
  asked: [Open],
  told: [Open],
) -> Bool {
  every key: (IdentityId, Stamp) {
    if history.crossing(state, key, givers, receivers, merge) is some(moved) {
      is_asked(asked, moved) or is_told(told, moved)
    }
  }
}

spec fn is_asked(opened: [Open], moved: MovedMembership) -> Bool {
  any it in opened {
    it.decision.question is :membership(asked)
      and asked.held_by == moved.moved_to
      and asked.group == moved.group
  }
}

spec fn is_told(opened: [Open], moved: MovedMembership) -> Bool {
  any it in opened {
    it.decision.question is :moved_membership(told) and told == moved
  }
}

fn open(
  edit state: State,
  edit tx: Tx,
  identity: IdentityId,
  merge: Stamp,
  question: Question,
) -> Open {
  id = tx.new_id()
  decision = Decision { identity, merge, opened_at: tx.now, question }
  state.decisions.insert(id, decision)
  Open { id, decision }
}

// Returns the oldest of the customer's decisions that come after `cursor`.
pub fn page(state: State, account: Account, cursor: Stamp?, limit: PageSize) -> Page<Open> {
  claim every it in result.items { is_open_for(state, account, it) }

  var found = List<Open>()
  for identity in account.identities {
    invariant every it in found { is_open_for(state, account, it) }

    rows = state.decisions.all_with_key(it => it.for_customer, identity).after(cursor)
    for (id, decision) in rows.limit(limit + 1).to_list() {
      invariant every it in found { is_open_for(state, account, it) }

      found.push(Open { id, decision })
    }
  }

  found.sort_by(it => it.id)
  pages.first_of(found, limit, it => it.id)
}

spec fn is_open_for(state: State, account: Account, it: Open) -> Bool {
  identical(state.decisions.row(it.id), some(it.decision))
    and it.decision.question is :setting(_)
    and account.identities.has(it.decision.identity)
}

// Fails with 404 unless the decision is open, and is for the account that `identity` is in.
pub fn answer_as_customer(
  edit state: State,
  edit tx: Tx,
  identity: IdentityId,
  id: Stamp,
  answer: Answer,
) {
  claim if succeeds {
    (old state).decisions.row(id) is some(asked)
      and accounts.of_identity(old state, identity).identities.has(asked.identity)
      and state.decisions.row(id) is none
  }

  // Whatever an answer stores is marked as a copy, so that a reclaim withholds it.
  claim every key: (IdentityId, Name) {
    if state.settings.row(key) is some(stored) {
      identical((old state).settings.row(key), some(stored)) or stored.copied_from is not none
    }
  }

  decision = error.found(state.decisions.get(id))
  :setting(question) = decision.question else fail error.not_found()
  if not accounts.of_identity(state, identity).identities.has(decision.identity) {
    fail error.not_found()
  }

  if answer is :accept {
    settings.change(
      edit state,
      edit tx,
      identity,
      question.name,
      question.offered,
      question.offered_from,
    )
  }

  close(edit state, edit tx, Open { id, decision }, answer)
}

// Fails with 404 unless the decision is open, and is for staff.
pub fn answer_as_staff(edit state: State, edit tx: Tx, id: Stamp, answer: Answer) {
  // No answer takes a membership off an employer's identity, or changes one there.
  claim every key: (IdentityId, Name) {
    if (old state).memberships.row(key) is some(held) and not (old state).is_personal(key.0) {
      identical(state.memberships.row(key), some(held))
    }
  }

  // Accepting moves the one that was asked about, and declining is always possible. Either answer
  // closes a notice, and changes no grant.
  claim if (old state).decisions.row(id)?.question is some(:membership(asked)) {
    match answer {
      :accept => if succeeds { was_moved(asked, old state, state) }
      :decline => succeeds and state.has_same_holdings(old state)
    }
  } else if (old state).decisions.row(id)?.question is some(:moved_membership(_)) {
    succeeds and state.has_same_holdings(old state) and state.decisions.row(id) is none
  } else {
    fails and identical(state, old state)
  }

  decision = error.found(state.decisions.get(id))
  if decision.question is :setting(_) { fail error.not_found() }
  if answer is :accept and decision.question is :membership(question) {
    role = role_to_move(state, id, decision.merge, question) else fail error.conflict(
      "Things have changed, so this can only be declined.",
      code: "out_of_date",
    )
    memberships.revoke(edit state, edit tx, question.held_by, question.group)
    memberships.grant(edit state, edit tx, question.move_to, question.group, role)
  }

  close(edit state, edit tx, Open { id, decision }, answer)
}

// Whether the membership went from a personal identity to one that lacked it, with the role
// that the question shows, and no other changed.
spec fn was_moved(asked: MembershipQuestion, before: State, after: State) -> Bool {
  (source, target) = ((asked.held_by, asked.group), (asked.move_to, asked.group))
  before.is_personal(asked.held_by)
    and before.memberships.row(source) is some(held)
    and asked.role == some(some(held.role))
    and before.memberships.row(target) is none
    and after.memberships.row(source) is none
    and after.memberships.row(target)?.role == held.role
    and every key: (IdentityId, Name) {
      key == source
        or key == target
        or identical(after.memberships.row(key), before.memberships.row(key))
    }
}

// Returns none if a move would take it from an employer's identity, bring back a revoked
// membership, overwrite a newer one, give another role than was asked about, or give it to an
// identity that has changed hands or been split off from those that made the merge.
fn role_to_move(state: State, asked: Stamp, merge: Stamp, question: MembershipQuestion) -> Role? {
  if state.identity(question.held_by).employer is not none { return none }
  if state.identity(question.move_to).was_reclaimed_after(asked) { return none }
  receiver = accounts.of_identity(state, question.move_to)
  if not receiver.identities.any(id => history.made_merge(state, id, merge)) { return none }

  if state.memberships.has((question.move_to, question.group)) { return none }
  role = try role_now(state, question)
  if question.role == some(some(role)) { role } else { none }
}

// The role of the grant that the question is about, unless that has gone.
fn role_now(state: State, question: MembershipQuestion) -> Role? {
  membership = try state.memberships.get((question.held_by, question.group))
  if membership.first_granted == question.first_granted { membership.role } else { none }
}

// Upgrades some of the decisions that were opened before they showed a role.
pub fn add_missing_roles(edit state: State) {
  claim identical(state, State { ..old state, decisions: state.decisions })

  for (id, decision) in state.decisions.all_by(it => it.lacks_role).limit(500).to_list() {
    :membership(asked) = decision.question else panic("only those have a role")
    with_role = MembershipQuestion { ..asked, role: some(role_now(state, asked)) }
    state.decisions.put(id, Decision { ..decision, question: :membership(with_role) })
  }
}

// Staff are only asked to move personal memberships, and a group that gets an owner has none left.
// Their notices stay.
pub fn decline_all_about(edit state: State, edit tx: Tx, group: Name) {
  claim identical(state, State { ..old state, decisions: state.decisions, history: state.history })
  claim state.keeps_history_of(old state)
  claim closes_just_those_about(group, old state, state)

  rows = state.decisions.all_with_key(it => it.group, group).to_list()
  for done, (id, decision) in rows {
    invariant state.keeps_history_of(old state)
    invariant every i in 0..done { state.decisions.row(rows[i].0) is none }
    invariant every key: Stamp {
      identical(state.decisions.row(key), (old state).decisions.row(key))
        or any i in 0..done { rows[i].0 == key }
    }

    close(edit state, edit tx, Open { id, decision }, :decline)
  }
}

pub spec fn closes_just_those_about(group: Name, before: State, after: State) -> Bool {
  every id: Stamp {
    if before.decisions.row(id)?.question is some(:membership(asked)) and asked.group == group {
      after.decisions.row(id) is none
    } else {
      identical(after.decisions.row(id), before.decisions.row(id))
    }
  }
}

fn close(edit state: State, edit tx: Tx, it: Open, answer: Answer) {
  state.decisions.remove(it.id)
  decided = Decided { decision: it.id, question: it.decision.question, answer }
  var affected: List<IdentityId> = [it.decision.identity]
  if answer is :accept and it.decision.question is :membership(moved) {
    affected.push(moved.move_to)
  }

  if it.decision.question is :moved_membership(told) { affected.push_unique(told.moved_from) }
  history.record_for_all(edit state, edit tx, affected, :decided(decided))
}
