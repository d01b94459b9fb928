// The rules that every change to the stored data has to pass. Each is a function, followed by its
// helpers. Each route has to prove that it meets their `proved require` lines.
part of state

pub State is saved_state.Stored {
  fn check_caller(self, user: saved_state.AppUser, _now: Moment) {
    if user.role == customer_role { _ = @session(user.id) }
  }

  fn rules(before: State, after: State, edit tx: Tx) {
    // A new table won't compile until it's listed here, so that its rules aren't forgotten.
    State {
      identities: _,
      sessions: _,
      links: _,
      memberships: _,
      owners: _,
      settings: _,
      decisions: _,
      pairs: _,
      history: _,
      backlogs: _,
    } = after

    identities_stay_the_same(before, after, edit tx)
    reclaims_cut_off_for_good(before, after, edit tx)
    only_the_front_end_starts_sessions(before, after, edit tx)
    merges_take_new_sign_ins(before, after, edit tx)
    only_staff_or_its_account_undo_a_merge(before, after, edit tx)
    only_staff_change_memberships(before, after, edit tx)
    no_membership_moves_off_an_employers_identity(before, after, edit tx)
    only_staff_add_or_remove_owners(before, after, edit tx)
    only_its_owners_identities_are_in_a_group(before, after, edit tx)
    only_its_holder_changes_a_setting(before, after, edit tx)
    every_change_is_in_the_history(before, after, edit tx)
    an_account_waits_for_its_backlog(before, after, edit tx)
    history_is_never_rewritten(before, after, edit tx)

    // The rule on owned groups holds of the whole store too. This has to stay here, since a
    // function only passes its callees' `proved require` lines on to the routes if it has one of
    // its own.
    if not tx.skips_proof {
      proved require if before.keeps_outsiders_out() { after.keeps_outsiders_out() }
    }
  }
}

fn identities_stay_the_same(before: State, after: State, edit tx: Tx) {
  holds = after.identities.all_changes(before.identities, (_, old_row, new_row) => {
    was = old_row else return true
    new_row is some(now)
      and now.issuer == was.issuer
      and now.subject == was.subject
      and now.employer == was.employer
      and now.own_account == was.own_account
  })

  kept = tx.keeps_rule("an identity keeps its login, its employer and its account id", holds)
  proved require kept
}

// `reclaimed` is all that hides the earlier holder's history and copies from the next.
fn reclaims_cut_off_for_good(before: State, after: State, edit tx: Tx) {
  holds = after.identities.all_changes(before.identities, (id, old_row, new_row) => {
    new_row?.reclaimed == old_row?.reclaimed
      or (tx.role == staff_role
        and new_row?.employer is not none
        and new_row?.reclaimed is not none
        and after.is_cut_off(id))
  })

  kept = tx.keeps_rule("a reclaim is by staff, cuts its identity off, and is never erased", holds)
  proved require kept
}

// Whether the identity has no link and no session.
fn State.is_cut_off(self, identity: IdentityId) -> Bool {
  claim result
    == (@is_unlinked(identity) and every id: Text { @sessions.row(id)?.identity != identity })

  links = @links.all_with_key(it => it.end, identity).keys()
  sessions = @sessions.all_with_key(it => it.identity, identity).keys()
  prove if links.size > 0 {
    @links.row(links[0]) is some(link) and link.ends().has(identity)
  }

  prove if sessions.size > 0 { @sessions.row(sessions[0])?.identity == identity }
  links.is_empty() and sessions.is_empty()
}

// A session is what proves control, so `merges_take_new_sign_ins` is only as good as this.
fn only_the_front_end_starts_sessions(before: State, after: State, edit tx: Tx) {
  holds = after.sessions.all_changes(before.sessions, (_, old_row, new_row) => {
    session = new_row else return true
    was = old_row else return tx.role == front_end_role and session.started == tx.now
    session == Session { ..was, has_proved_a_merge: true }
  })

  kept = tx.keeps_rule("only the front end starts a session, and none is renewed", holds)
  proved require kept
}

fn merges_take_new_sign_ins(before: State, after: State, edit tx: Tx) {
  holds = after.links.all_changes(before.links, (_, old_row, new_row) => {
    link = new_row else return true
    old_row is none
      and link.first.session == tx.user_id
      and link.first.identity != link.second.identity
      and uses_up_proof(before, after, link.first, tx.now)
      and uses_up_proof(before, after, link.second, tx.now)
  })

  kept = tx.keeps_rule("a merge takes a new sign-in to each account", holds)
  proved require kept
}

// Whether the end's identity signed in within the last ten minutes, and this is the first merge
// that the sign-in has been used for.
fn uses_up_proof(before: State, after: State, end: End, now: Moment) -> Bool {
  session = before.sessions.get(end.session) else return false
  session.identity == end.identity
    and session.started <= now < session.started + 10m
    and not session.has_proved_a_merge
    and after.sessions.get(end.session)?.has_proved_a_merge == true
}

// A split changes what an account has, though it changes no membership or setting.
fn only_staff_or_its_account_undo_a_merge(before: State, after: State, edit tx: Tx) {
  holds = tx.role == staff_role or after.links.all_old_rows(before.links, link => {
    before.sessions.get(tx.user_id) is some(session)
      and accounts.of_identity(before, session.identity).identities.has(link.first.identity)
  })

  kept = tx.keeps_rule("only staff or its own account undo a merge", holds)
  proved require kept
}

fn only_staff_change_memberships(before: State, after: State, edit tx: Tx) {
  holds = after.memberships.all_changes(before.memberships, (_, _, _) => tx.role == staff_role)

  kept = tx.keeps_rule("only staff change memberships", holds)
  proved require kept
}

// Such a membership can be revoked, but not in the same change as any is granted.
fn no_membership_moves_off_an_employers_identity(before: State, after: State, edit tx: Tx) {
  takes_only_personal = after.memberships.all_changes(before.memberships, ((id, _), _, new_row) => {
    new_row is not none or before.identities.get(id)?.employer is none
  })

  grants_nothing =
    after.memberships.all_changes(before.memberships, (_, _, new_row) => new_row is none)

  kept = tx.keeps_rule(
    "no membership is moved off an employer's identity",
    takes_only_personal or grants_nothing,
  )
  proved require kept
}

fn only_staff_add_or_remove_owners(before: State, after: State, edit tx: Tx) {
  holds = after.owners.all_changes(before.owners, (_, old_row, new_row) => {
    tx.role == staff_role and (old_row is none or new_row is none)
  })

  kept = tx.keeps_rule("only staff add or remove an owner, and none is replaced", holds)
  proved require kept
}

// It can be broken by a grant or by a new owner. An identity's employer never changes.
fn only_its_owners_identities_are_in_a_group(before: State, after: State, edit tx: Tx) {
  grants_suit_owners = after.memberships.all_changes(
    before.memberships,
    ((id, group), _, new_row) => {
      owner = after.owners.get(group) else return true
      new_row is none or after.identities.get(id)?.employer == owner.employer
    },
  )

  owners_suit_grants = after.owners.all_changes(before.owners, (group, _, new_row) => {
    owner = new_row else return true
    after.has_only_members_from(group, owner.employer)
  })

  kept = tx.keeps_rule(
    "only its owner's identities are in a group",
    grants_suit_owners and owners_suit_grants,
  )
  proved require kept
}

fn State.has_only_members_from(self, group: Name, employer: Label) -> Bool {
  claim result == @is_only_for(group, employer)

  members = @memberships.all_with_key(it => it.group, group).keys()
  members.all(((id, _)) => @identities.get(id)?.employer == employer)
}

// Whether nobody is in an employer's group except through one of that employer's identities.
spec fn State.keeps_outsiders_out(self) -> Bool {
  every group: Name {
    if @owners.row(group) is some(owner) { @is_only_for(group, owner.employer) }
  }
}

// That's true of a new store, and of one from before groups had owners. `State.rules` keeps it so.
pub proof fn starts_without_outsiders(state: State) {
  require identical(state.owners, State {}.owners)
  claim state.keeps_outsiders_out()
}

fn only_its_holder_changes_a_setting(before: State, after: State, edit tx: Tx) {
  holds = after.settings.all_changes(before.settings, ((identity, _), _, _) => {
    before.sessions.get(tx.user_id)?.identity == identity
  })

  kept = tx.keeps_rule("a setting is changed only by whoever is signed in as its identity", holds)
  proved require kept
}

fn every_change_is_in_the_history(before: State, after: State, edit tx: Tx) {
  has_grants = after.memberships.all_changes(before.memberships, ((id, _), _, _) => {
    has_news(before, after, id)
  })

  has_settings =
    after.settings.all_changes(before.settings, ((id, _), _, _) => { has_news(before, after, id) })

  has_links = after.links.all_changes(before.links, (_, old_row, new_row) => {
    link = (new_row else old_row) else return true
    has_news(before, after, link.first.identity) and has_news(before, after, link.second.identity)
  })

  kept = tx.keeps_rule(
    "every change is in its identity's history",
    has_grants and has_settings and has_links,
  )
  proved require kept
}

fn has_news(before: State, after: State, identity: IdentityId) -> Bool {
  after.history.count_under(identity) > before.history.count_under(identity)
}

// This is the one rule that isn't proved. It's only checked on each change.
fn an_account_waits_for_its_backlog(before: State, after: State, edit tx: Tx) {
  holds = before.backlogs.size() == 0 or keeps_backlogs_true(before, after)
  tx.guard_rule("an account waits for its backlog", holds)
}

// Whether an account that has a backlog keeps its settings, and its merges unless another backlog
// has those, and nobody is signed in as an identity whose reclaim is unfinished.
fn keeps_backlogs_true(before: State, after: State) -> Bool {
  after.settings.all_changes(before.settings, ((id, _), _, _) => not before.has_backlog(id))
    and after.links.all_changes(before.links, (_, old_row, new_row) => {
      ends = (new_row else old_row)?.ends() else return true
      not ends.any(id => before.has_backlog(id))
        or (new_row is none and ends.any(id => after.has_unfinished_reclaim(id)))
    })
    and after.sessions.all_new_values(
      before.sessions,
      session => session.identity,
      id => not after.has_unfinished_reclaim(id),
    )
}

fn history_is_never_rewritten(before: State, after: State, edit tx: Tx) {
  holds = after.history.all_old_rows(before.history, _ => false)

  kept = tx.keeps_rule("history is never rewritten", holds)
  proved require kept
}
