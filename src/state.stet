// The stored data, and the rules that every change to it has to pass.
import server/account
import server/saved_state { Tx }
import server/store

pub type IdentityId = distinct Text
pub type AccountId = distinct Text

// An issuer, a subject or an employer, spelled exactly as the front end reports it.
pub type Label = Text where 1 <= it.size <= 255
pub type Address = Text where account.is_email(it), "must be an email address"

// One way to sign in. It's known by its issuer and subject, and never by an address.
pub data Identity {
  issuer: Label,
  subject: Label,
  employer: Label?,  // Who may reclaim it. A personal identity has none.
  addresses: List<Address>,
  own_account: AccountId,  // The id of its account whenever it's alone.
}

pub data IdentityIndexes { login: store.Index<(Text, Text)>, own_account: store.Index<AccountId> }

IdentityIndexes is store.Indexes<IdentityId, Identity> {
  fn add_keys(edit self, _id: IdentityId, identity: Identity) {
    @login.add_unique((identity.issuer, identity.subject))
    @own_account.add_unique(identity.own_account)
  }
}

pub data State {
  identities: store.Table<IdentityId, Identity, store.InMemory, IdentityIndexes> = store.Table(),
}

pub State is store.Tables

pub const database = saved_state.Database<State>.new()

pub State is saved_state.Stored {
  fn rules(before: State, after: State, edit tx: Tx) {
    // A new table won't compile until it's listed here.
    State { identities } = after

    identities_last = identities.all_changes(before.identities, (_, old_row, new_row) => {
      was = old_row else return true
      new_row is some(now)
        and now.issuer == was.issuer
        and now.subject == was.subject
        and now.employer == was.employer
        and now.own_account == was.own_account
    })

    tx.guard_rule("an identity keeps its login, its employer and its account id", identities_last)
  }
}
