// A plain model of the spec. It calls nothing of the program's, and knows people only by number.
import ../events { Question, SettingQuestion, What }
import ../history { Reader }
import ../values { Role, Stamp }

// Even numbers are an employer's identities. There are few of everything, so that steps overlap.
pub type Who = Int where 0 <= it < 5
pub const everyone: List<Who> = [0, 1, 2, 3, 4]

pub type Key = a | b
pub type Employer = acme | bolt

pub data Edge { id: Stamp, a: Who, b: Who, time: Int }
pub data Write { value: Text?, time: Int, is_copy: Bool = false }
pub data Grant { role: Role, since: Int }

// A question for staff: should this membership move, now that `undone` is?
pub data StaffQuestion {
  id: Stamp,
  undone: Edge,
  key: Key,
  role: Role,
  source: Who,
  target: Who,
  time: Int,
  question: Question,
}

// A grant that a move or settling took from one identity to another.
pub data Transfer { key: Key, role: Role, giver: Who, receiver: Who, time: Int }

// An open notice for staff about one of those.
pub data Notice { id: Stamp, transfer: Transfer }

// A question for whichever account `to` is in.
pub data Offer { id: Stamp, to: Who, asked: SettingQuestion }

// An entry that's in the history of each identity in `about`.
pub data Note { about: List<Who>, time: Int, by: Text, what: What }

pub data Model {
  edges: List<Edge> = [],
  grants: Map<(Who, Key), Grant> = Map(),
  owners: Map<Key, Employer> = Map(),
  writes: Map<(Who, Key), Write> = Map(),  // The last that each identity made.
  questions: List<StaffQuestion> = [],
  transfers: List<Transfer> = [],
  notices: List<Notice> = [],
  offers: List<Offer> = [],
  notes: List<Note> = [],
  last_reclaimed: Map<Who, Int> = Map(),
}

pub fn is_employers(who: Who) -> Bool { who % 2 == 0 }

pub table employer_of(who: Who) -> Employer? {
  0 or 2 => :acme
  4      => :bolt
  else   => none
}

pub fn Model.account(self, who: Who) -> List<Who> {
  var found: List<Who> = [who]
  for _ in 0..5 {
    for edge in @edges {
      if found.has(edge.a) or found.has(edge.b) {
        found.push_unique(edge.a)
        found.push_unique(edge.b)
      }
    }
  }

  found.sorted()
}

// The identities whose removals hide the value that's stored under `holder`. Each was made after
// that value, in an account that had it, and that hasn't come apart between the two since.
pub fn Model.removers(self, holder: Who, key: Key) -> List<Who> {
  written = @writes.get((holder, key))?.time else return []
  everyone.filter(who => {
    removal = @writes.get((who, key)) else return false
    then = Model { edges: @edges.filter(edge => edge.time < removal.time) }
    removal.value is none and removal.time > written and then.account(who).has(holder)
  })
}

// The values that the account has, and that no removal hides.
pub fn Model.live_values(self, who: Who, key: Key) -> List<Text> {
  @account(who)
    .filter(peer => @removers(peer, key).is_empty())
    .filter_map(peer => @writes.get((peer, key))?.value)
}

pub fn Model.role(self, who: Who, key: Key) -> Role? {
  @account(who).filter_map(peer => @grants.get((peer, key))?.role).max_by(role => Int(role))
}

// Customers don't see what happened to an identity before its last reclaim, or staff's notices.
pub fn Model.shows(self, note: Note, who: Who, reader: Reader) -> Bool {
  reclaimed = @last_reclaimed.get(who) else 0
  is_since = note.time > reclaimed or (note.time == reclaimed and note.what is :reclaimed(_))
  is_notice = note.what is :decided(decided) and decided.question is :moved_membership(_)
  note.about.has(who) and (reader is :staff or (is_since and not is_notice))
}

pub fn Model.offers_to(self, who: Who) -> List<Offer> {
  peers = @account(who)
  @offers.filter(offer => peers.has(offer.to))
}

// What staff are to be asked once `edge` is undone, as the key, its role, its holder and who would
// get it.
pub fn Model.questions_after(self, edge: Edge) -> Set<(Key, Role, Who, Who)> {
  var questions = Set<(Key, Role, Who, Who)>()
  for (own_end, other_end) in [(edge.a, edge.b), (edge.b, edge.a)] {
    (own, other) = (@account(own_end), @account(other_end))
    target = if not is_employers(other_end) {
      other_end
    } else {
      other.first_where(who => not is_employers(who)) else other[0]
    }

    for (holder, key), grant in @grants {
      is_in_question = own.has(holder) and not is_employers(holder) and grant.since > edge.time
      if is_in_question and not other.any(who => @grants.has((who, key))) {
        questions.add((key, grant.role, holder, target))
      }
    }
  }

  questions
}

// What staff are to be told once `edge` is undone.
pub fn Model.crossings(self, edge: Edge) -> List<Transfer> {
  (a, b, asked) = (@account(edge.a), @account(edge.b), @questions_after(edge))
  @transfers.filter(it => {
    crossed = (a.has(it.giver) and b.has(it.receiver)) or (b.has(it.giver) and a.has(it.receiver))
    is_asked = asked.any(((key, _, holder, _)) => key == it.key and holder == it.receiver)
    it.time > edge.time and crossed and not is_asked
  })
}

pub fn Model.can_accept(self, asked: StaffQuestion) -> Bool {
  @grants.get((asked.source, asked.key)) is some(grant)
    and grant.since < asked.time
    and grant.role == asked.role
    and @account(asked.target).any(who => who == asked.undone.a or who == asked.undone.b)
    and not @grants.has((asked.target, asked.key))
    and not (@last_reclaimed.get(asked.target) is some(time) and time > asked.time)
}

// The group's grants, oldest identity first.
pub fn Model.members(self, key: Key) -> List<(Who, Role)> {
  everyone.filter_map(who => (who, try @grants.get((who, key))?.role))
}

// The code that naming this owner is refused with. Nobody here comes near a limit.
pub fn Model.refusal(self, key: Key, employer: Employer, settle: Bool) -> Text? {
  if @owners.has(key) and @owners.get(key) != employer { return "other_owner" }
  members = @members(key).map(member => member.0)
  if members.any(who => is_employers(who) and employer_of(who) != employer) {
    return "other_employer"
  }

  if not settle and not members.all(is_employers) { return "personal_members" }
  none
}

// The code that moving `who`'s grant is refused with. Nobody here comes near a limit.
pub fn Model.move_refusal(self, who: Who, key: Key, role: Role, to: Who) -> Text? {
  if to == who { return "same_identity" }
  if not @account(who).has(to) { return "other_account" }
  if @owners.has(key) and @owners.get(key) != employer_of(to) { return "not_owners_identity" }
  if is_employers(who) and @role_on_receiving(to, key, role) != @grants.get((to, key))?.role {
    return "employers_identity"
  }

  none
}

pub fn Model.role_on_receiving(self, to: Who, key: Key, moved: Role) -> Role {
  if @grants.get((to, key)) is some(own) and Int(own.role) > Int(moved) { own.role } else { moved }
}
