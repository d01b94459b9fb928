// Accounts aren't stored. Each is worked out from its identities when it's needed.
import error
import ./state { State }
import ./values { AccountId, IdentityId }

pub data Account { identities: List<IdentityId> }

pub fn of_identity(_state: State, identity: IdentityId) -> Account {
  Account { identities: [identity] }
}

pub fn of_session(state: State, session: Str) -> Account {
  of_identity(state, state.session(session).identity)
}

// Fails with 404 if no account has ever had this id.
pub fn with_id(state: State, id: AccountId) -> Account {
  (identity, _) = error.found(state.identities.find(it => it.own_account, id))
  of_identity(state, identity)
}

pub fn Account.id(self, state: State) -> AccountId { state.identity(@identities[0]).own_account }
