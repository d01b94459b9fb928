// The rules that every change to the stored data has to pass.
part of state

pub State is saved_state.Stored {
  fn check_caller(self, user: saved_state.AppUser, _now: Moment) {
    if user.role == customer_role { _ = @session(user.id) }
  }

  fn rules(before: State, after: State, edit tx: Tx) {
    // A new table won't compile until it's listed here.
    State {
      identities,
      sessions,
      links,
      memberships,
      owners,
      settings,
      decisions: _,
      pairs: _,
      history,
      backlogs: _,
    } = after

    identities_last = identities.all_changes(before.identities, (_, old_row, new_row) => {
      was = old_row else return true
      new_row is some(now)
        and now.issuer == was.issuer
        and now.subject == was.subject
        and now.employer == was.employer
        and now.own_account == was.own_account
    })

    kept_identities =
      tx.keeps_rule("an identity keeps its login, its employer and its account id", identities_last)
    proved require kept_identities

    // `reclaimed` is all that hides the earlier holder's history and copies from the next.
    reclaims_are_whole = identities.all_changes(before.identities, (id, old_row, new_row) => {
      new_row?.reclaimed == old_row?.reclaimed
        or (tx.role == staff_role
          and new_row?.employer is not none
          and new_row?.reclaimed is not none
          and after.is_cut_off(id))
    })

    kept_reclaims = tx.keeps_rule(
      "a reclaim is by staff, cuts its identity off, and is never erased",
      reclaims_are_whole,
    )
    proved require kept_reclaims

    // A session is what proves control, so the next rule is only as good as this one.
    sessions_are_real = sessions.all_changes(before.sessions, (_, old_row, new_row) => {
      session = new_row else return true
      was = old_row else return tx.role == front_end_role and session.started == tx.now
      session == Session { ..was, has_proved_a_merge: true }
    })

    kept_sessions =
      tx.keeps_rule("only the front end starts a session, and none is renewed", sessions_are_real)
    proved require kept_sessions

    control_proved = links.all_changes(before.links, (_, old_row, new_row) => {
      link = new_row else return true
      old_row is none
        and link.first.session == tx.user_id
        and link.first.identity != link.second.identity
        and uses_up_proof(before, after, link.first, tx.now)
        and uses_up_proof(before, after, link.second, tx.now)
    })

    kept_control = tx.keeps_rule("a merge takes a new sign-in to each account", control_proved)
    proved require kept_control

    // A split changes what an account has, though it changes no membership or setting.
    split_from_inside = tx.role == staff_role or links.all_old_rows(before.links, link => {
      before.sessions.get(tx.user_id) is some(session)
        and accounts.of_identity(before, session.identity).identities.has(link.first.identity)
    })

    kept_merges = tx.keeps_rule("only staff or its own account undo a merge", split_from_inside)
    proved require kept_merges

    by_staff = memberships.all_changes(before.memberships, (_, _, _) => tx.role == staff_role)
    kept_memberships = tx.keeps_rule("only staff change memberships", by_staff)
    proved require kept_memberships

    // Such a membership can be revoked, but not in the same change as any is granted.
    takes_only_personal = memberships.all_changes(before.memberships, ((id, _), _, new_row) => {
      new_row is not none or before.identities.get(id)?.employer is none
    })

    grants_nothing = memberships.all_changes(before.memberships, (_, _, new_row) => new_row is none)
    kept_with_employer = tx.keeps_rule(
      "no membership is moved off an employer's identity",
      takes_only_personal or grants_nothing,
    )
    proved require kept_with_employer

    owned_by_staff = owners.all_changes(before.owners, (_, old_row, new_row) => {
      tx.role == staff_role and (old_row is none or new_row is none)
    })

    kept_owners =
      tx.keeps_rule("only staff add or remove an owner, and none is replaced", owned_by_staff)
    proved require kept_owners

    // It can be broken by a grant or by a new owner. An identity's employer never changes.
    grants_suit_owners = memberships.all_changes(before.memberships, ((id, group), _, new_row) => {
      owner = owners.get(group) else return true
      new_row is none or identities.get(id)?.employer == owner.employer
    })

    owners_suit_grants = owners.all_changes(before.owners, (group, _, new_row) => {
      owner = new_row else return true
      after.has_only_members_from(group, owner.employer)
    })

    kept_groups = tx.keeps_rule(
      "only its owner's identities are in a group",
      grants_suit_owners and owners_suit_grants,
    )
    proved require kept_groups
    if not tx.skips_proof {
      proved require if before.keeps_outsiders_out() { after.keeps_outsiders_out() }
    }

    by_holder = settings.all_changes(before.settings, ((identity, _), _, _) => {
      before.sessions.get(tx.user_id)?.identity == identity
    })

    kept_settings =
      tx.keeps_rule("a setting is changed only by whoever is signed in as its identity", by_holder)
    proved require kept_settings

    is_recorded = memberships.all_changes(
      before.memberships,
      ((id, _), _, _) => has_news(before, after, id),
    )
      and settings.all_changes(before.settings, ((id, _), _, _) => has_news(before, after, id))
      and links.all_changes(before.links, (_, old_row, new_row) => {
        link = (new_row else old_row) else return true
        has_news(before, after, link.first.identity)
          and has_news(before, after, link.second.identity)
      })

    kept_record = tx.keeps_rule("every change is in its identity's history", is_recorded)
    proved require kept_record

    backlogs_are_safe = before.backlogs.size() == 0 or keeps_backlogs_true(before, after)
    tx.guard_rule("an account waits for its backlog", backlogs_are_safe)

    history_is_fixed = history.all_old_rows(before.history, _ => false)
    kept_history = tx.keeps_rule("history is never rewritten", history_is_fixed)
    proved require kept_history
  }
}

// Whether an account that has a backlog keeps its settings, and its merges unless another backlog
// has those, and nobody is signed in as an identity whose reclaim is unfinished.
fn keeps_backlogs_true(before: State, after: State) -> Bool {
  after.settings.all_changes(before.settings, ((id, _), _, _) => not before.has_backlog(id))
    and after.links.all_changes(before.links, (_, old_row, new_row) => {
      ends = (new_row else old_row)?.ends() else return true
      not ends.any(id => before.has_backlog(id))
        or (new_row is none and ends.any(id => after.has_unfinished_reclaim(id)))
    })
    and after.sessions.all_new_values(
      before.sessions,
      session => session.identity,
      id => not after.has_unfinished_reclaim(id),
    )
}

// Whether the identity has no link and no session.
fn State.is_cut_off(self, identity: IdentityId) -> Bool {
  claim result
    == (@is_unlinked(identity) and every id: Text { @sessions.row(id)?.identity != identity })

  links = @links.all_with_key(it => it.end, identity).keys()
  sessions = @sessions.all_with_key(it => it.identity, identity).keys()
  prove if links.size > 0 {
    @links.row(links[0]) is some(link) and link.ends().has(identity)
  }

  prove if sessions.size > 0 { @sessions.row(sessions[0])?.identity == identity }
  links.is_empty() and sessions.is_empty()
}

fn State.has_only_members_from(self, group: Name, employer: Label) -> Bool {
  claim result == @is_only_for(group, employer)

  members = @memberships.all_with_key(it => it.group, group).keys()
  members.all(((id, _)) => @identities.get(id)?.employer == employer)
}

fn has_news(before: State, after: State, identity: IdentityId) -> Bool {
  after.history.count_under(identity) > before.history.count_under(identity)
}

// Whether the end's identity signed in within the last ten minutes, and this is the first merge
// that the sign-in has been used for.
fn uses_up_proof(before: State, after: State, end: End, now: Moment) -> Bool {
  session = before.sessions.get(end.session) else return false
  session.identity == end.identity
    and session.started <= now < session.started + 10m
    and not session.has_proved_a_merge
    and after.sessions.get(end.session)?.has_proved_a_merge == true
}
