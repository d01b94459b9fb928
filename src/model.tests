// Runs generated sequences of changes beside a plain model of the spec. The model calls nothing of
// the program's, and knows people only by number.
import error
import json
import random
import server/saved_state { Tx }
import server/store { Page }
import ./accounts
import ./backlogs
import ./callers { customer_role, front_end_role, staff_role }
import ./decisions
import ./decisions/answers
import ./events {
  Answer, Candidate, Decided, Event, MembershipChange, MembershipClash, Merged, MovedMembership,
  Question, Reclaimed, SettingChange, SettingClash, SettingQuestion, Side, SplitReason, Undone,
  What,
}
import ./groups { Moved, Plan, Revoked }
import ./history { Reader }
import ./memberships
import ./merges
import ./proposals { Reason }
import ./reclaims
import ./routes/views { AccountView }
import ./settings
import ./sign_ins { Report }
import ./splits { Outcome }
import ./state { Decision, State }
import ./upgrades
import ./values { AccountId, IdentityId, Label, Role, Stamp }

// Even numbers are an employer's identities. There are few of everything, so that steps overlap.
type Who = Int where 0 <= it < 5
type Key = a | b
type Word = red | green | blue
type Employer = acme | bolt

type Step =
  | set(Who, Key, Word?)
  | grant(Who, Key, Role?)
  | move_grant(Who, Key, Who)
  | merge(Who, Who, Side?)
  | split(u8)
  | reclaim(Who)
  | dismiss(Who, Who)
  | accept_all(Who)
  | decline_oldest(Who)
  | answer_as_staff(u8, Answer)
  | answer_notice(u8, Answer)
  | set_owner(Key, Employer, Bool)
  | remove_owner(Key)

data Edge { id: Stamp, a: Who, b: Who, time: Int }
data Write { value: Text?, time: Int, is_copy: Bool = false }
data Grant { role: Role, since: Int }

// A question for staff: should this membership move, now that `undone` is?
data Move {
  id: Stamp,
  undone: Edge,
  key: Key,
  role: Role,
  source: Who,
  target: Who,
  time: Int,
  question: Question,
}

// A grant that a move or settling took from one identity to another.
data Transfer { key: Key, role: Role, giver: Who, receiver: Who, time: Int }

// An open notice for staff about one of those.
data Notice { id: Stamp, transfer: Transfer }

// A question for whichever account `to` is in.
data Offer { id: Stamp, to: Who, asked: SettingQuestion }

// An entry that's in the history of each identity in `about`.
data Note { about: List<Who>, time: Int, by: Text, what: What }

type Model {
  edges: List<Edge> = [],
  grants: Map<(Who, Key), Grant> = Map(),
  owners: Map<Key, Employer> = Map(),
  writes: Map<(Who, Key), Write> = Map(),  // The last that each identity made.
  moves: List<Move> = [],
  transfers: List<Transfer> = [],
  notices: List<Notice> = [],
  offers: List<Offer> = [],
  notes: List<Note> = [],
  last_reclaimed: Map<Who, Int> = Map(),
}

fn is_employers(who: Who) -> Bool { who % 2 == 0 }

table employer_of(who: Who) -> Employer? {
  0 or 2 => :acme
  4      => :bolt
  else   => none
}

fn Model.account(self, who: Who) -> List<Who> {
  var found: List<Who> = [who]
  for _ in 0..5 {
    for edge in @edges {
      if found.has(edge.a) or found.has(edge.b) {
        found.push_unique(edge.a)
        found.push_unique(edge.b)
      }
    }
  }

  found.sorted()
}

// The identities whose removals hide the value that's stored under `holder`. Each was made after
// that value, in an account that had it, and that hasn't come apart between the two since.
fn Model.removers(self, holder: Who, key: Key) -> List<Who> {
  written = @writes.get((holder, key))?.time else return []
  everyone.filter(who => {
    removal = @writes.get((who, key)) else return false
    then = Model { edges: @edges.filter(edge => edge.time < removal.time) }
    removal.value is none and removal.time > written and then.account(who).has(holder)
  })
}

// The values that the account has, and that no removal hides.
fn Model.live_values(self, who: Who, key: Key) -> List<Text> {
  @account(who)
    .filter(peer => @removers(peer, key).is_empty())
    .filter_map(peer => @writes.get((peer, key))?.value)
}

fn Model.role(self, who: Who, key: Key) -> Role? {
  @account(who).filter_map(peer => @grants.get((peer, key))?.role).max_by(role => Int(role))
}

// Customers don't see what happened to an identity before its last reclaim, or staff's notices.
fn Model.shows(self, note: Note, who: Who, reader: Reader) -> Bool {
  reclaimed = @last_reclaimed.get(who) else 0
  is_since = note.time > reclaimed or (note.time == reclaimed and note.what is :reclaimed(_))
  is_notice = note.what is :decided(decided) and decided.question is :moved_membership(_)
  note.about.has(who) and (reader is :staff or (is_since and not is_notice))
}

fn Model.offers_to(self, who: Who) -> List<Offer> {
  peers = @account(who)
  @offers.filter(offer => peers.has(offer.to))
}

// What staff are to be asked once `edge` is undone, as the key, its role, its holder and who would
// get it.
fn Model.moves_after(self, edge: Edge) -> Set<(Key, Role, Who, Who)> {
  var moves = Set<(Key, Role, Who, Who)>()
  for (own_end, other_end) in [(edge.a, edge.b), (edge.b, edge.a)] {
    (own, other) = (@account(own_end), @account(other_end))
    target = if not is_employers(other_end) {
      other_end
    } else {
      other.first_where(who => not is_employers(who)) else other[0]
    }

    for (holder, key), grant in @grants {
      is_in_question = own.has(holder) and not is_employers(holder) and grant.since > edge.time
      if is_in_question and not other.any(who => @grants.has((who, key))) {
        moves.add((key, grant.role, holder, target))
      }
    }
  }

  moves
}

// What staff are to be told once `edge` is undone.
fn Model.crossings(self, edge: Edge) -> List<Transfer> {
  (a, b, asked) = (@account(edge.a), @account(edge.b), @moves_after(edge))
  @transfers.filter(it => {
    crossed = (a.has(it.giver) and b.has(it.receiver)) or (b.has(it.giver) and a.has(it.receiver))
    is_asked = asked.any(((key, _, holder, _)) => key == it.key and holder == it.receiver)
    it.time > edge.time and crossed and not is_asked
  })
}

fn Model.can_make(self, move: Move) -> Bool {
  @grants.get((move.source, move.key)) is some(grant)
    and grant.since < move.time
    and grant.role == move.role
    and @account(move.target).any(who => who == move.undone.a or who == move.undone.b)
    and not @grants.has((move.target, move.key))
    and not (@last_reclaimed.get(move.target) is some(time) and time > move.time)
}

// The group's grants, oldest identity first.
fn Model.members(self, key: Key) -> List<(Who, Role)> {
  everyone.filter_map(who => (who, try @grants.get((who, key))?.role))
}

// The code that naming this owner is refused with. Nobody here comes near a limit.
fn Model.refusal(self, key: Key, employer: Employer, settle: Bool) -> Text? {
  if @owners.has(key) and @owners.get(key) != employer { return "other_owner" }
  members = @members(key).map(member => member.0)
  if members.any(who => is_employers(who) and employer_of(who) != employer) {
    return "other_employer"
  }

  if not settle and not members.all(is_employers) { return "personal_members" }
  none
}

// The code that moving `who`'s grant is refused with. Nobody here comes near a limit.
fn Model.move_refusal(self, who: Who, key: Key, role: Role, to: Who) -> Text? {
  if to == who { return "same_identity" }
  if not @account(who).has(to) { return "other_account" }
  if @owners.has(key) and @owners.get(key) != employer_of(to) { return "not_owners_identity" }
  if is_employers(who) and @role_on_receiving(to, key, role) != @grants.get((to, key))?.role {
    return "employers_identity"
  }

  none
}

fn Model.role_on_receiving(self, to: Who, key: Key, moved: Role) -> Role {
  if @grants.get((to, key)) is some(own) and Int(own.role) > Int(moved) { own.role } else { moved }
}

type World {
  state: State = State {},
  ids: List<IdentityId> = [],
  model: Model = Model {},
  time: Int = 0,
}

const everyone: List<Who> = [0, 1, 2, 3, 4]

const sam = "staff:sam"

fn moment(time: Int) -> Moment { Moment.epoch() + 1s * time }

// Says that the change just made should be in the history.
fn World.note(edit self, about: List<Who>, by: Str, what: What) {
  @model.notes.push(Note { about, time: @time, by, what })
}

fn World.new_tx(edit self, caller: Str, role: Int) -> Tx {
  @time += 1
  saved_state.fake_tx(caller, moment(@time), role)
}

// Makes a change as the store would, and expects it to keep the store's rules.
fn World.change<T: Owned>(
  edit self,
  caller: Str,
  role: Int,
  make: fn(edit State, edit Tx) -> T,
) -> T {
  before = copy @state
  var tx = @new_tx(caller, role)
  made = make(edit @state, edit tx)
  saved_state.run_rules(before, @state, edit tx)
  expect tx.broken_rule is none
  made
}

fn World.as_staff<T: Owned>(edit self, make: fn(edit State, edit Tx) -> T) -> T {
  @change(sam, staff_role, make)
}

fn World.expect_conflict(edit self, code: Str, make: fn(edit State, edit Tx) fails error.Error) {
  var trial = copy @state, tx = @new_tx(sam, staff_role), refusal: error.Error? = none
  make(edit trial, edit tx) catch e { refusal = e }
  expect refusal?.status == 409 and refusal?.code == code
}

// Returns the new session's id.
fn World.sign_in(edit self, who: Who) -> Text {
  employer: Text? = employer_of(who).map(it => "{it.name}")
  report = Report {
    issuer: "test",
    subject: "{who}",
    employer: some(employer),
    addresses: ["same@mail.test"],
  }

  var tx = @new_tx("front-end:web", front_end_role)
  identity = sign_ins.recognize(edit @state, edit tx, report)
  @ids.push_unique(identity)
  sign_ins.start_session(edit @state, edit tx, identity, "{@time}")
}

fn World.value(self, who: Who, key: Key) -> Text? {
  settings.of_account(@state, accounts.of_identity(@state, @ids[who])).get(key.name)?.value()
}

// The value in use, and the identity that it came through.
fn World.candidate(self, who: Who, key: Key) -> Candidate? {
  found = settings.of_account(@state, accounts.of_identity(@state, @ids[who]))
  held = (try found.get(key.name)).in_use
  Candidate { identity: held.identity, value: try held.setting.value }
}

fn World.account_id(self, who: Who) -> AccountId {
  peers = @model.account(who)
  @state.identity(@ids[peers.first_where(peer => not is_employers(peer)) else peers[0]]).own_account
}

fn World.values(self) -> Map<(Who, Key), Text?> {
  Map.of_pairs(everyone.flat_map(who => Key.all.map(key => ((who, key), @value(who, key)))))
}

fn World.set(edit self, who: Who, key: Key, value: Text?) {
  var expected = @values()
  for peer in @model.account(who) { expected[(peer, key)] = value }
  (session, id, was) = (@sign_in(who), copy @ids[who], @value(who, key))
  @change(
    session,
    customer_role,
    (state, tx) => settings.change(edit state, edit tx, id, key.name, value),
  )
  @add_write(who, key, was, Write { value, time: @time })
  expect @values() == expected
}

// A removal is only news if one of the account's identities has a value to remove.
fn World.add_write(edit self, who: Who, key: Key, was: Text?, write: Write) {
  has_value = @model.account(who).any(peer => @model.writes.get((peer, key))?.value is not none)
  if write.value is not none or has_value {
    @note([who], "customer", :setting_changed(SettingChange {
      name: key.name,
      was,
      now: write.value,
    }))
  }

  @model.writes[(who, key)] = write
}

fn World.grant(edit self, who: Who, key: Key, role: Role?) {
  id = copy @ids[who]
  if role is some(new) {
    if @model.owners.get(key) is some(owner) and employer_of(who) != owner {
      return @expect_conflict("not_owners_identity", (state, tx) => {
        memberships.grant(edit state, edit tx, id, key.name, new)
      })
    }

    @as_staff((state, tx) => memberships.grant(edit state, edit tx, id, key.name, new))
  } else if @model.grants.has((who, key)) {
    @as_staff((state, tx) => memberships.revoke(edit state, edit tx, id, key.name))
  }

  @add_grant(who, key, role)
}

fn World.add_grant(
  edit self,
  who: Who,
  key: Key,
  role: Role?,
  owner: Employer? = none,
  moved_to: Who? = none,
) {
  earlier = @model.grants.swap_remove((who, key))
  if role is some(new) {
    @model.grants[(who, key)] = Grant { role: new, since: earlier?.since else @time }
  }

  var change = MembershipChange { group: key.name, was: earlier?.role, now: role }
  if owner is some(employer) { change.owner = some(some(employer.name)) }
  if moved_to is some(receiver) and earlier is some(given) {
    change.moved_to = some(some(@ids[receiver]))
    @model.transfers.push(Transfer { key, role: given.role, giver: who, receiver, time: @time })
  }

  if change.was != change.now { @note([who], sam, :membership_changed(change)) }
}

fn World.move_grant(edit self, who: Who, key: Key, to: Who) {
  (source, target) = (copy @ids[who], copy @ids[to])
  role = @model.grants.get((who, key))?.role else {
    var trial = copy @state, tx = @new_tx(sam, staff_role)
    expect memberships.move(edit trial, edit tx, source, key.name, target) fails error.Error {
      status: 404,
      ..,
    }

    return
  }

  if @model.move_refusal(who, key, role, to) is some(code) {
    return @expect_conflict(code, (state, tx) => {
      memberships.move(edit state, edit tx, source, key.name, target)
    })
  }

  before = copy @model
  @as_staff((state, tx) => memberships.move(edit state, edit tx, source, key.name, target))
  @add_grant(who, key, none, moved_to: to)
  @add_grant(to, key, before.role_on_receiving(to, key, role))
  expect everyone.all(anyone => @model.role(anyone, key) == before.role(anyone, key))
}

fn World.set_owner(edit self, key: Key, employer: Employer, settle: Bool) {
  if @model.refusal(key, employer, settle) is some(code) {
    return @expect_conflict(code, (state, tx) => {
      _ = groups.set_owner(edit state, edit tx, key.name, employer.name, settle)
    })
  }

  previewed = groups.plan_for(@state, key.name, employer.name, settle: true)
  made =
    @as_staff((state, tx) => groups.set_owner(edit state, edit tx, key.name, employer.name, settle))

  before = copy @model
  var expected = Plan {}, received = Map<Who, List<Role>>()
  for (who, role) in before.members(key) {
    if is_employers(who) {
      received.get_or_insert(who, []).push(role)
    } else if before.account(who).first_where(peer => employer_of(peer) == employer) is some(to) {
      received.get_or_insert(to, []).push(role)
      expected.moved.push(Moved { identity: @ids[who], role, to: @ids[to] })
      @add_grant(who, key, none, employer, moved_to: to)
    } else {
      expected.revoked.push(Revoked { identity: @ids[who], role })
      @add_grant(who, key, none, employer)
    }
  }

  for who, roles in received {
    @add_grant(who, key, roles.max_by(role => Int(role)), employer)
  }

  for move in before.moves.filter(move => move.key == key) { @note_staff_answer(move, :decline) }
  @model.moves.retain(move => move.key != key)
  @model.owners[key] = employer

  expect made == expected and previewed == expected
  for who in everyone {
    expect [none, before.role(who, key)].has(@model.role(who, key))
  }
}

fn World.merge(edit self, a: Who, b: Who, choice: Side?) {
  var expected = @values(), choices = Map<Text, Side>(), clashes = List<What>()
  for key in Key.all {
    if @candidate(a, key) is some(mine)
        and @candidate(b, key) is some(other)
        and mine.value != other.value {
      if choice is some(side) { choices[key.name] = side }
      (kept, was_chosen) = (choice else :mine, choice is not none)
      clashes.push(:setting_clash(SettingClash { name: key.name, mine, other, kept, was_chosen }))
    }

    if @model.role(a, key) is some(mine) and @model.role(b, key) is some(other) and mine != other {
      kept: Side = if Int(mine) > Int(other) { :mine } else { :other }
      clashes.push(:membership_clash(MembershipClash { group: key.name, mine, other, kept }))
    }

    (mine, other) = (@value(a, key), @value(b, key))
    kept = if choices.get(key.name) == :other { other } else { mine else other }
    for peer in @model.account(a) + @model.account(b) { expected[(peer, key)] = kept }
  }

  (own, other) = (@sign_in(a), @sign_in(b))
  made =
    @change(own, customer_role, (state, tx) => merges.merge(edit state, edit tx, other, choices))
  merged = Merged {
    merge: made.id,
    identities: [@ids[a], @ids[b]],
    accounts: [@account_id(a), @account_id(b)],
  }

  @note([a, b], "customer", :merged(merged))
  for clash in clashes { @note([a, b], "customer", clash) }
  @model.edges.push(Edge { id: made.id, a, b, time: @time })
  expect @values() == expected
}

fn World.note_undone(edit self, edge: Edge, reason: SplitReason) {
  undone = Undone { merge: edge.id, identities: [@ids[edge.a], @ids[edge.b]], reason }
  @note([edge.a, edge.b], sam, :split(undone))
}

fn World.note_answer(edit self, offer: Offer, by: Str, answer: Answer) {
  @note([offer.to], by, :decided(Decided {
    decision: offer.id,
    question: :setting(offer.asked),
    answer,
  }))
}

// Whatever has happened before, a merge that's undone at once leaves no trace in any account.
fn World.expect_round_trip(self, a: Who, b: Who, choice: Side?) {
  var trial = copy self
  trial.merge(a, b, choice)
  edge = trial.model.edges.pop() else panic("there's no merge")
  outcome = trial.as_staff((state, tx) => splits.split(edit state, edit tx, edge.id))
  expect outcome.opened.is_empty()
  for id in @ids {
    (was, now) = (accounts.of_identity(@state, id), accounts.of_identity(trial.state, id))
    expect now == was and now.id(trial.state) == was.id(@state)
    expect settings.of_account(trial.state, now) == settings.of_account(@state, was)
    expect memberships.of_account(trial.state, now) == memberships.of_account(@state, was)
  }
}

// If the value in use was written since `edge`, the account of `who` has it or is offered it.
fn World.expect_nothing_lost(self, before: World, edge: Edge, who: Who, outcome: Outcome) {
  part = @model.account(who).map(peer => copy @ids[peer])
  for key in Key.all {
    // If a setting comes back, they're asked about the latest removal that hid it.
    if before.value(who, key) is none and @candidate(who, key) is some(back) {
      removers = before.model.removers(@number_of(back.identity), key)
      remover = removers.max_by(peer => before.model.writes.get((peer, key))?.time else 0)
      expect outcome.opened.any(open => {
        part.has(open.decision.identity)
          and open.decision.question is :setting(asked)
          and asked.name == key.name
          and asked.offered is none
          and remover == @number_of(asked.offered_from)
      })
    }

    writes = before.model.account(who).filter_map(peer => before.model.writes.get((peer, key)))
    latest = writes.max_by(write => write.time) else continue
    was = before.value(who, key)
    is_last_word = before.model.edges.all(merge => merge.time < latest.time)
    if not is_last_word or latest.time < edge.time or @value(who, key) == was { continue }
    expect was == latest.value
    expect outcome.opened.any(open => {
      part.has(open.decision.identity)
        and open.decision.question is :setting(asked)
        and asked.name == key.name
        and asked.offered == was
    })
  }
}

fn World.split(edit self, at: Int) {
  before = copy self
  edge = @model.edges.remove(at)
  outcome = @as_staff((state, tx) => splits.split(edit state, edit tx, edge.id))
  @note_undone(edge, :mistake)
  for who in [edge.a, edge.b] { @expect_nothing_lost(before, edge, who, outcome) }
  @add_offers(before, outcome)

  moves = outcome.opened.filter_map(open => {
    :membership(asked) = open.decision.question else return none
    Move {
      id: open.id,
      undone: edge,
      key: key_of(asked.group),
      role: (asked.role else none) else panic("it shows no role"),
      source: @number_of(asked.held_by),
      target: @number_of(asked.move_to),
      time: @time,
      question: open.decision.question,
    }
  })

  expect Set.of(moves.map(move => (move.key, move.role, move.source, move.target)))
    == @model.moves_after(edge)
  @model.moves += moves

  var untold = @model.crossings(edge)
  for open in outcome.opened {
    :moved_membership(_) = open.decision.question else continue
    found = untold.find_where(it => @notice_of(it) == open.decision.question)
    transfer = untold.remove(found else panic("no such grant crossed"))
    @model.notices.push(Notice { id: open.id, transfer })
  }

  expect untold.is_empty()
}

fn World.notice_of(self, transfer: Transfer) -> Question {
  :moved_membership(MovedMembership {
    group: transfer.key.name,
    role: transfer.role,
    moved_from: @ids[transfer.giver],
    moved_to: @ids[transfer.receiver],
  })
}

fn World.answer_notice(edit self, at: Int, answer: Answer) {
  Notice { id, transfer } = @model.notices.remove(at)
  @as_staff((state, tx) => answers.answer_as_staff(edit state, edit tx, id, answer))
  decided = Decided { decision: id, question: @notice_of(transfer), answer }
  @note([transfer.giver, transfer.receiver], sam, :decided(decided))
}

// An account is only offered a value that it had just before, and no longer has. The offer goes to
// the identity that made the merge.
fn World.add_offers(edit self, before: World, outcome: Outcome) {
  for open in outcome.opened {
    :setting(asked) = open.decision.question else continue
    (to, key) = (@number_of(open.decision.identity), key_of(asked.name))
    expect asked.offered == before.value(to, key) and asked.offered != @value(to, key)
    expect before.model.edges.any(
      edge => edge.id == open.decision.merge and [edge.a, edge.b].has(to)
    )
    @model.offers.push(Offer { id: open.id, to, asked })
  }
}

fn key_of(name: Str) -> Key { Key.from_name(name) else panic("nobody used that name") }

fn World.number_of(self, id: IdentityId) -> Who {
  everyone.first_where(who => @ids[who] == id) else panic("there's no such identity")
}

// A move that's refused is declined instead.
fn World.answer_as_staff(edit self, at: Int, wanted: Answer) {
  move = @model.moves.remove(at)
  if not @model.can_make(move) {
    var trial = copy @state, tx = @new_tx(sam, staff_role)
    expect answers.answer_as_staff(edit trial, edit tx, move.id, :accept) fails error.Error {
      status: 409,
      ..,
    }
  } else if wanted is :accept {
    @answer(move, :accept)
    @add_grant(move.source, move.key, none)
    @add_grant(move.target, move.key, move.role)
    return
  }

  @answer(move, :decline)
}

fn World.answer(edit self, move: Move, answer: Answer) {
  @as_staff((state, tx) => answers.answer_as_staff(edit state, edit tx, move.id, answer))
  @note_staff_answer(move, answer)
}

fn World.note_staff_answer(edit self, move: Move, answer: Answer) {
  about: List<Who> = if answer is :accept { [move.source, move.target] } else { [move.source] }
  @note(about, sam, :decided(Decided { decision: move.id, question: move.question, answer }))
}

fn World.reclaim(edit self, who: Who, employer: Label) {
  (before, id) = (copy self, copy @ids[who])
  @model.edges.retain(edge => edge.a != who and edge.b != who)
  @model.writes.retain(((writer, _), write) => writer != who or not write.is_copy)
  outcome = @as_staff((state, tx) => reclaims.reclaim(edit state, edit tx, id, employer, :at_once))
  @model.last_reclaimed[who] = @time
  if before.model.edges.first_where(edge => edge.a == who or edge.b == who) is some(oldest) {
    for edit offer in @model.offers {
      if offer.to == who {
        offer.to = if oldest.a == who { oldest.b } else { oldest.a }
      }
    }
  }

  for offer in @model.offers_to(who) { @note_answer(offer, sam, :decline) }
  @note([who], sam, :reclaimed(Reclaimed { employer }))
  @model.offers.retain(offer => offer.to != who)
  @add_offers(before, outcome)
  @expect_next_holder_sees_only_its_own(who)
  for edge in before.model.edges {
    if edge.a == who or edge.b == who { @note_undone(edge, :reclaimed) }
    if edge.a == who { @expect_nothing_lost(before, edge, edge.b, outcome) }
    if edge.b == who { @expect_nothing_lost(before, edge, edge.a, outcome) }
  }

  // Each account that it leaves is proposed each of the others, whatever has happened before.
  neighbors = everyone.filter(
    other => before.model.edges.any(edge => [(who, other), (other, who)].has((edge.a, edge.b)))
  )
  for a in neighbors {
    for b in neighbors { expect a == b or @proposed(a, b) == :separated_by_reclaim }
  }
}

// Why `other` is proposed to the account that `who` is in, if it is.
fn World.proposed(self, who: Who, other: Who) -> Reason? {
  listed = proposals.page(@state, accounts.of_identity(@state, @ids[who]), none, 9).items
  listed.first_where(it => it.identity == @ids[other])?.reason
}

// A dismissal ends that proposal, and leaves the reverse one as it was.
fn World.dismiss(edit self, who: Who, other: Who) {
  if @proposed(who, other) is none { return }
  reverse_one = @proposed(other, who)
  proposals.dismiss(edit @state, accounts.of_identity(@state, @ids[who]), @ids[other])
  expect @proposed(who, other) is none and @proposed(other, who) == reverse_one
}

// Reclaims that have no room, one after another, end as they would have if they'd had some.
fn World.expect_same_from_backlogs(self, leavers: [Who]) {
  var roomy = copy self, full = copy self
  for who in leavers {
    (id, employer) = (copy @ids[who], employer_of(who)?.name else continue)
    outcome =
      roomy.as_staff((state, tx) => reclaims.reclaim(edit state, edit tx, id, employer, :at_once))
    cut_off =
      full.as_staff((state, tx) => reclaims.reclaim(edit state, edit tx, id, employer, :by_backlog))
    expect cut_off.opened.is_empty()
    expect cut_off.parts.map(part => part.id(full.state))
      == outcome.parts.map(part => part.id(roomy.state))
  }

  while full.state.backlogs.size() > 0 {
    full.change("", customer_role, (state, tx) => backlogs.step(edit state, edit tx))
  }

  expect full.state.pairs.all().to_list() == roomy.state.pairs.all().to_list()
  for who in everyone { expect full.shown_to(who) == roomy.shown_to(who) }
}

// Its account, decisions and history, without the ids and times that decisions were opened with.
fn World.shown_to(self, who: Who) -> List<Text> {
  account = accounts.of_identity(@state, @ids[who])
  var shown: List<Text> = [json.encode(AccountView.of(@state, account))]
  for open in all_pages(cursor => decisions.page(@state, account, cursor, 200)) {
    Decision { identity, merge, question, .. } = open.decision
    shown.push("{identity} {merge} {json.encode(question)}")
  }

  for reader in Reader.all {
    for entry in all_pages(cursor => history.page(@state, account, reader, cursor, 200)) {
      var event = copy entry.event
      if edit event.what is :decided(decided) { decided.decision = "" }
      shown.push("{reader.name} {describe(event)}")
    }
  }

  shown.sorted()
}

// The reclaimed identity has just the values that were set through it, and names no other identity.
fn World.expect_next_holder_sees_only_its_own(self, who: Who) {
  account = accounts.of_identity(@state, @ids[who])
  for key in Key.all {
    expect @value(who, key) == @model.writes.get((who, key))?.value
  }

  shown = json.encode(AccountView.of(@state, account))
  expect everyone.all(other => shown.contains(Str(@ids[other])) == (other == who))
  expect decisions.page(@state, account, none, 1).items.is_empty()
  expect proposals.page(@state, account, none, 1).items.is_empty()
  expect history.page(@state, account, :customer, none, 2).items is [entry]
    and entry.event.what is :reclaimed(_)
}

fn World.answer_offer(edit self, who: Who, offer: Offer, answer: Answer) {
  (session, id, key) = (@sign_in(who), copy @ids[who], key_of(offer.asked.name))
  was = @value(who, key)
  var expected = @values()
  @change(session, customer_role, (state, tx) => {
    answers.answer_as_customer(edit state, edit tx, id, offer.id, answer)
  })

  @model.offers.retain(open => open.id != offer.id)
  @note_answer(offer, "customer", answer)
  if answer is :accept {
    @add_write(who, key, was, Write { value: offer.asked.offered, time: @time, is_copy: true })
    for peer in @model.account(who) { expected[(peer, key)] = offer.asked.offered }
  }

  expect @values() == expected
}

// Reads a list to its end. `read_page` is given the cursor.
fn all_pages<T: Copy + Owned>(read_page: fn(Stamp?) -> Page<T>) -> List<T> {
  var items = List<T>(), cursor: Stamp? = none
  loop {
    page = read_page(cursor)
    items.extend(page.items)
    cursor = page.next else return items
  }
}

// Each account has just the identities that merges have joined, and just what came through them.
fn World.expect_model(self) {
  expect @state.decisions.all_by(it => it.for_staff).keys()
    == (@model.moves.map(move => copy move.id) + @model.notices.map(it => copy it.id)).sorted()
  for key in Key.all {
    expect @state.owners.get(key.name)?.employer == @model.owners.get(key)?.name
    members = @state.memberships.all_with_key(it => it.group, key.name).to_list()
    expect members.map((((id, _), held)) => (@number_of(id), held.role)) == @model.members(key)
  }

  for who in everyone {
    (peers, account) = (@model.account(who), accounts.of_identity(@state, @ids[who]))
    expect account.identities.sorted() == peers.map(peer => copy @ids[peer])

    asked = all_pages(cursor => decisions.page(@state, account, cursor, 2))
    expect asked.map(open => (copy open.id, @number_of(open.decision.identity)))
      == @model.offers_to(who).map(offer => (copy offer.id, offer.to))

    roles = memberships.of_account(@state, account)
    for key in Key.all {
      expect roles.get(key.name)?.role == @model.role(who, key)

      writes = peers.filter_map(peer => @model.writes.get((peer, key)))
      value = @value(who, key)
      expect writes.any(write => write.value == value) or (writes.is_empty() and value is none)

      // A setting is missing just if each of its values was in an account that removed it.
      live = @model.live_values(who, key)
      expect if value is some(shown) { live.has(shown) } else { live.is_empty() }

      // A change that was made for all of these identities stands, whoever has left since.
      if writes.max_by(write => write.time) is some(latest)
          and @model.edges.all(edge => edge.time < latest.time or not peers.has(edge.a)) {
        expect value == latest.value
      }
    }
  }
}

// The history is newest first. The entries of a single change may come in any order.
fn World.expect_history(self, who: Who, reader: Reader) {
  (peers, account) = (@model.account(who), accounts.of_identity(@state, @ids[who]))
  shown = all_pages(cursor => history.page(@state, account, reader, cursor, 3))
    .map(entry => copy entry.event)
  expected = @model.notes.reversed()
    .filter(note => peers.any(peer => @model.shows(note, peer, reader)))
    .map(note => Event { at: moment(note.time), by: note.by, what: note.what })

  expect shown.map(event => event.at) == expected.map(event => event.at)
  expect shown.map(describe).sorted() == expected.map(describe).sorted()
}

fn describe(event: Event) -> Text { "{event.at} {event.by} {json.encode(event.what)}" }

fn run(steps: [Step]) -> ignorable World {
  var world = World {}
  for who in everyone { _ = world.sign_in(who) }
  for step in steps {
    match step {
      :set(who, key, word) => world.set(who, key, word.map(it => "{it.name}"))
      :grant(who, key, role) => world.grant(who, key, role)
      :move_grant(who, key, to) => world.move_grant(who, key, to)
      :merge(a, b, choice) => if not world.model.account(a).has(b) {
        world.expect_round_trip(a, b, choice)
        world.merge(a, b, choice)
      }
      :split(n) => if not world.model.edges.is_empty() { world.split(n % world.model.edges.size) }
      :reclaim(who) => if employer_of(who) is some(employer) { world.reclaim(who, employer.name) }
      :dismiss(who, other) => world.dismiss(who, other)
      :accept_all(who) => for offer in world.model.offers_to(who) {
        world.answer_offer(who, offer, :accept)
      }
      :decline_oldest(who) => if world.model.offers_to(who) is [offer, ..] {
        world.answer_offer(who, offer, :decline)
      }
      :answer_as_staff(n, answer) => if not world.model.moves.is_empty() {
        world.answer_as_staff(n % world.model.moves.size, answer)
      }
      :answer_notice(n, answer) => if not world.model.notices.is_empty() {
        world.answer_notice(n % world.model.notices.size, answer)
      }
      :set_owner(key, employer, settle) => world.set_owner(key, employer, settle)
      :remove_owner(key) => if world.model.owners.swap_remove(key) is not none {
        world.as_staff((state, tx) => groups.remove_owner(edit state, tx, key.name))
      }
    }

    world.expect_model()
  }

  for who in everyone {
    for reader in Reader.all { world.expect_history(who, reader) }
  }

  world
}

test "any sequence of changes agrees with the model" (steps: List<Step>) { run(steps) }

// Generated lists are mostly short, and seldom build a large account and then take it apart.
fn mostly_settings_and_merges(edit rng: random.Rng, count: Size) -> List<Step> {
  List.filled_by(count, _ => {
    (a, b, key) = (rng.below(5), rng.below(5), Key.all[rng.below(2)])
    match rng.below(13) {
      0..=2 => Step.set(a, key, Word.all[rng.below(3)])
      3 => :set(a, key, none)
      4 => :grant(a, key, Role.all[rng.below(4)])
      5..=8 => :merge(a, b, Side.all[rng.below(2)])
      9 => :split(u8(a))
      10 => :reclaim(a)
      11 => :decline_oldest(a)
      else => :accept_all(a)
    }
  })
}

test "so does a long one that's mostly settings and merges" (seed: u16) {
  var rng = random.new(seed)
  run(mostly_settings_and_merges(edit rng, 40))
}

test "reclaims that leave backlogs end as they would have with room" (seed: u16) {
  var rng = random.new(seed)
  world = run(mostly_settings_and_merges(edit rng, 25))
  for _ in 0..4 {
    world.expect_same_from_backlogs(List.filled_by(1 + rng.below(4), _ => 2 * rng.below(3)))
  }
}

test "and one that's mostly memberships, splits and answers by staff" (seed: u16) {
  var rng = random.new(seed)
  run(List.filled_by(60, _ => {
    (a, b, key) = (rng.below(5), rng.below(5), Key.all[rng.below(2)])
    match rng.below(16) {
      0..=3 => Step.grant(a, key, Role.all[rng.below(4)])
      4..=7 => :grant(a, key, none)
      8..=9 => :merge(a, b, none)
      10..=12 => :split(u8(a))
      13 => :reclaim(a)
      else => :answer_as_staff(u8(a), if b == 0 { :decline } else { :accept })
    }
  }))
}

test "and one in which staff only answer once a large account has been taken apart" (seed: u16) {
  var rng = random.new(seed)
  merged = List.filled_by(6, _ => Step.merge(rng.below(5), rng.below(5), none))
  granted = List.filled_by(3, _ => Step.grant(rng.below(5), Key.all[rng.below(2)], Role.member))
  parted = List.filled_by(3, _ => {
    if rng.below(4) == 0 { Step.reclaim(rng.below(5)) } else { Step.split(u8(rng.below(5))) }
  })

  run(merged + granted + parted + List.filled(4, Step.answer_as_staff(0, :accept)))
}

test "and one in which accounts that have removed a setting are merged and split" (seed: u16) {
  var rng = random.new(seed)
  steps = everyone.map(who => Step.set(who, :a, Word.all[rng.below(3)]))
  run(
    steps + List.filled_by(20, _ => {
      (a, b) = (rng.below(5), rng.below(5))
      match rng.below(8) {
        0 => Step.set(a, :a, none)
        1..=5 => :merge(a, b, none)
        else => :split(u8(a))
      }
    })
  )
}

test "and one in which two accounts each remove it, and then merge and come apart" (seed: u16) {
  var rng = random.new(seed), people = copy everyone
  rng.shuffle(edit people)
  var steps = everyone.map(who => Step.set(who, :a, Word.all[rng.below(3)]))
  for (owner, remover) in [(people[0], people[1]), (people[2], people[3])] {
    steps += [:merge(owner, remover, none), :set(remover, :a, none)]
  }

  steps += List.filled_by(3, _ => Step.merge(rng.below(5), rng.below(5), none))
  run(
    steps + List.filled_by(4, _ => {
      if rng.below(4) == 0 { Step.reclaim(rng.below(5)) } else { Step.split(u8(rng.below(5))) }
    })
  )
}

test "and one in which groups gain and lose owners" (seed: u16) {
  var rng = random.new(seed)
  run(List.filled_by(60, _ => {
    (a, b, key) = (rng.below(5), rng.below(5), Key.all[rng.below(2)])
    match rng.below(20) {
      0..=6 => Step.grant(a, key, Role.all[rng.below(4)])
      7 => :grant(4, key, none)
      8..=11 => :merge(a, b, none)
      12..=13 => :split(u8(a))
      14 => :reclaim(a)
      15 => :answer_as_staff(u8(a), :accept)
      16..=17 => :set_owner(key, if a == 0 { :bolt } else { :acme }, b != 0)
      else => :remove_owner(key)
    }
  }))
}

test "and one in which grants are moved between merges, splits and answers" (seed: u16) {
  var rng = random.new(seed)
  run(List.filled_by(60, _ => {
    (a, b, key) = (rng.below(5), rng.below(5), Key.all[rng.below(2)])
    match rng.below(24) {
      0..=4 => Step.grant(a, key, Role.all[rng.below(4)])
      5..=13 => :move_grant(a, key, b)
      14..=17 => :merge(a, b, none)
      18..=19 => :split(u8(a))
      20 => :reclaim(a)
      21 => :answer_as_staff(u8(a), :accept)
      22 => :set_owner(key, :acme, true)
      else => :remove_owner(key)
    }
  }))
}

test "and one in which roles change between a split and staff's answers" (seed: u16) {
  var rng = random.new(seed)
  var steps = List.filled_by(6, _ => Step.merge(rng.below(5), rng.below(5), none))
  for _ in 0..3 {
    steps += List.filled_by(6, _ => {
      (a, b, key) = (rng.below(5), rng.below(5), Key.all[rng.below(2)])
      if rng.below(2) == 0 {
        Step.grant(a, key, Role.all[rng.below(4)])
      } else {
        :move_grant(a, key, b)
      }
    })

    steps.push(:split(u8(rng.below(5))))
  }

  run(steps + List.filled(6, Step.answer_as_staff(0, :accept)))
}

test "and one in which grants are moved and settled in a large account that then comes apart" (
  seed: u16,
) {
  var rng = random.new(seed)
  run(
    List.filled_by(8, _ => Step.merge(rng.below(5), rng.below(5), none)) + List.filled_by(40, i => {
      (a, b, key) = (rng.below(5), rng.below(5), Key.all[rng.below(2)])
      match rng.below(if i < 20 { 12 } else { 22 }) {
        0..=3 => Step.grant(a % 4, key, Role.all[rng.below(4)])
        4..=9 => :move_grant(a, key, b)
        10 => :set_owner(key, :acme, true)
        11 => :remove_owner(key)
        12..=15 => :split(u8(a))
        16..=18 => :merge(a, b, none)
        19 => :reclaim(a)
        else => :answer_notice(u8(a), Answer.all[b % 2])
      }
    })
  )
}

test "and one in which accounts dismiss each other between merges, splits and reclaims" (
  seed: u16,
) {
  var rng = random.new(seed)
  run(List.filled_by(50, _ => {
    (a, b) = (rng.below(5), rng.below(5))
    match rng.below(10) {
      0..=2 => Step.dismiss(a, b)
      3..=7 => :merge(a, b, none)
      8 => :split(u8(a))
      else => :reclaim(2 * (a % 3))
    }
  }))
}

type Fate = unchanged | raised | revoked | granted_again

test "a decision from before they showed a role takes the one that its grant has at the upgrade" {
  var world = run([:merge(1, 3, none), :grant(1, :a, :viewer), :split(0)])
  id = copy world.model.moves[0].id
  _ = world.state.decisions.update(id, decision => {
    if edit decision.question is :membership(asked) { asked.role = none }
  })

  fate = each(Fate.all)
  if fate is :revoked | :granted_again { world.grant(1, :a, none) }
  if fate is :raised | :granted_again { world.grant(1, :a, :admin) }
  world.change("", customer_role, (state, _) => upgrades.add_missing_roles(edit state))

  // A later start leaves it as it is.
  world.grant(1, :a, :owner)
  world.change("", customer_role, (state, _) => upgrades.add_missing_roles(edit state))
  role = match fate {
    :unchanged => `"viewer"`
    :raised => `"admin"`
    :revoked | :granted_again => "null"
  }

  expect json.encode(world.state.decisions.get(id)?.question).contains("\"role\":{role},")
  world.expect_conflict("out_of_date", (state, tx) => {
    answers.answer_as_staff(edit state, edit tx, id, :accept)
  })
}
