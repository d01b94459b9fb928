// Takes each step in both the program and the model, and expects them to agree.
import error
import json
import server/saved_state { Tx }
import server/store { Page }
import ../accounts
import ../callers { customer_role, front_end_role, staff_role }
import ../decisions
import ../decisions/answers
import ../events {
  Answer, Candidate, Decided, Event, MembershipChange, MembershipClash, Merged, MovedMembership,
  Question, Reclaimed, SettingChange, SettingClash, Side, SplitReason, Undone, What,
}
import ../groups { Moved, Plan, Revoked }
import ../history { Reader }
import ../memberships
import ../merges
import ../proposals { Reason }
import ../reclaims
import ../routes/views { AccountView }
import ../settings
import ../sign_ins { Report }
import ../splits { Outcome }
import ../state { State }
import ../values { AccountId, IdentityId, Label, Role, Stamp }
import ./model {
  Edge, Employer, Grant, Key, Model, Note, Notice, Offer, StaffQuestion, Transfer, Who, Write,
  employer_of, everyone, is_employers,
}

pub type Word = red | green | blue

pub type Step =
  | set(Who, Key, Word?)
  | grant(Who, Key, Role?)
  | move_grant(Who, Key, Who)
  | merge(Who, Who, Side?)
  | split(u8)
  | reclaim(Who)
  | dismiss(Who, Who)
  | accept_all(Who)
  | decline_oldest(Who)
  | answer_as_staff(u8, Answer)
  | answer_notice(u8, Answer)
  | set_owner(Key, Employer, Bool)
  | remove_owner(Key)

pub data World {
  state: State = State {},
  ids: List<IdentityId> = [],
  model: Model = Model {},
  time: Int = 0,
}

const sam = "staff:sam"

fn moment(time: Int) -> Moment { Moment.epoch() + 1s * time }

// Says that the change just made should be in the history.
fn World.note(edit self, about: List<Who>, by: Str, what: What) {
  @model.notes.push(Note { about, time: @time, by, what })
}

fn World.new_tx(edit self, caller: Str, role: Int) -> Tx {
  @time += 1
  saved_state.fake_tx(caller, moment(@time), role)
}

// Makes a change as the store would, and expects it to keep the store's rules.
pub fn World.change<T: Owned>(
  edit self,
  caller: Str,
  role: Int,
  make: fn(edit State, edit Tx) -> T,
) -> T {
  before = copy @state
  var tx = @new_tx(caller, role)
  made = make(edit @state, edit tx)
  saved_state.run_rules(before, @state, edit tx)
  expect tx.broken_rule is none
  made
}

pub fn World.as_staff<T: Owned>(edit self, make: fn(edit State, edit Tx) -> T) -> T {
  @change(sam, staff_role, make)
}

pub fn World.expect_conflict(
  edit self,
  code: Str,
  make: fn(edit State, edit Tx) fails error.Error,
) {
  var trial = copy @state, tx = @new_tx(sam, staff_role), refusal: error.Error? = none
  make(edit trial, edit tx) catch e { refusal = e }
  expect refusal?.status == 409 and refusal?.code == code
}

// Returns the new session's id.
fn World.sign_in(edit self, who: Who) -> Text {
  employer: Text? = employer_of(who).map(it => "{it.name}")
  report = Report {
    issuer: "test",
    subject: "{who}",
    employer: some(employer),
    addresses: ["same@mail.test"],
  }

  var tx = @new_tx("front-end:web", front_end_role)
  identity = sign_ins.recognize(edit @state, edit tx, report)
  @ids.push_unique(identity)
  sign_ins.start_session(edit @state, edit tx, identity, "{@time}")
}

fn World.value(self, who: Who, key: Key) -> Text? {
  settings.of_account(@state, accounts.of_identity(@state, @ids[who])).get(key.name)?.value()
}

// The value in use, and the identity that it came through.
fn World.candidate(self, who: Who, key: Key) -> Candidate? {
  found = settings.of_account(@state, accounts.of_identity(@state, @ids[who]))
  held = (try found.get(key.name)).in_use
  Candidate { identity: held.identity, value: try held.setting.value }
}

fn World.account_id(self, who: Who) -> AccountId {
  peers = @model.account(who)
  @state.identity(@ids[peers.first_where(peer => not is_employers(peer)) else peers[0]]).own_account
}

fn World.values(self) -> Map<(Who, Key), Text?> {
  Map.of_pairs(everyone.flat_map(who => Key.all.map(key => ((who, key), @value(who, key)))))
}

fn World.set(edit self, who: Who, key: Key, value: Text?) {
  var expected = @values()
  for peer in @model.account(who) { expected[(peer, key)] = value }
  (session, id, was) = (@sign_in(who), copy @ids[who], @value(who, key))
  @change(
    session,
    customer_role,
    (state, tx) => settings.change(edit state, edit tx, id, key.name, value),
  )
  @add_write(who, key, was, Write { value, time: @time })
  expect @values() == expected
}

// A removal is only news if one of the account's identities has a value to remove.
fn World.add_write(edit self, who: Who, key: Key, was: Text?, write: Write) {
  has_value = @model.account(who).any(peer => @model.writes.get((peer, key))?.value is not none)
  if write.value is not none or has_value {
    @note([who], "customer", :setting_changed(SettingChange {
      name: key.name,
      was,
      now: write.value,
    }))
  }

  @model.writes[(who, key)] = write
}

pub fn World.grant(edit self, who: Who, key: Key, role: Role?) {
  id = copy @ids[who]
  if role is some(new) {
    if @model.owners.get(key) is some(owner) and employer_of(who) != owner {
      return @expect_conflict("not_owners_identity", (state, tx) => {
        memberships.grant(edit state, edit tx, id, key.name, new)
      })
    }

    @as_staff((state, tx) => memberships.grant(edit state, edit tx, id, key.name, new))
  } else if @model.grants.has((who, key)) {
    @as_staff((state, tx) => memberships.revoke(edit state, edit tx, id, key.name))
  }

  @add_grant(who, key, role)
}

fn World.add_grant(
  edit self,
  who: Who,
  key: Key,
  role: Role?,
  owner: Employer? = none,
  moved_to: Who? = none,
) {
  earlier = @model.grants.swap_remove((who, key))
  if role is some(new) {
    @model.grants[(who, key)] = Grant { role: new, since: earlier?.since else @time }
  }

  var change = MembershipChange { group: key.name, was: earlier?.role, now: role }
  if owner is some(employer) { change.owner = some(some(employer.name)) }
  if moved_to is some(receiver) and earlier is some(given) {
    change.moved_to = some(some(@ids[receiver]))
    @model.transfers.push(Transfer { key, role: given.role, giver: who, receiver, time: @time })
  }

  if change.was != change.now { @note([who], sam, :membership_changed(change)) }
}

fn World.move_grant(edit self, who: Who, key: Key, to: Who) {
  (source, target) = (copy @ids[who], copy @ids[to])
  role = @model.grants.get((who, key))?.role else {
    var trial = copy @state, tx = @new_tx(sam, staff_role)
    expect memberships.move(edit trial, edit tx, source, key.name, target) fails error.Error {
      status: 404,
      ..,
    }

    return
  }

  if @model.move_refusal(who, key, role, to) is some(code) {
    return @expect_conflict(code, (state, tx) => {
      memberships.move(edit state, edit tx, source, key.name, target)
    })
  }

  before = copy @model
  @as_staff((state, tx) => memberships.move(edit state, edit tx, source, key.name, target))
  @add_grant(who, key, none, moved_to: to)
  @add_grant(to, key, before.role_on_receiving(to, key, role))
  expect everyone.all(anyone => @model.role(anyone, key) == before.role(anyone, key))
}

fn World.set_owner(edit self, key: Key, employer: Employer, settle: Bool) {
  if @model.refusal(key, employer, settle) is some(code) {
    return @expect_conflict(code, (state, tx) => {
      _ = groups.set_owner(edit state, edit tx, key.name, employer.name, settle)
    })
  }

  previewed = groups.plan_for(@state, key.name, employer.name, settle: true)
  made =
    @as_staff((state, tx) => groups.set_owner(edit state, edit tx, key.name, employer.name, settle))

  before = copy @model
  var expected = Plan {}, received = Map<Who, List<Role>>()
  for (who, role) in before.members(key) {
    if is_employers(who) {
      received.get_or_insert(who, []).push(role)
    } else if before.account(who).first_where(peer => employer_of(peer) == employer) is some(to) {
      received.get_or_insert(to, []).push(role)
      expected.moved.push(Moved { identity: @ids[who], role, to: @ids[to] })
      @add_grant(who, key, none, employer, moved_to: to)
    } else {
      expected.revoked.push(Revoked { identity: @ids[who], role })
      @add_grant(who, key, none, employer)
    }
  }

  for who, roles in received {
    @add_grant(who, key, roles.max_by(role => Int(role)), employer)
  }

  for asked in before.questions.filter(it => it.key == key) { @note_staff_answer(asked, :decline) }
  @model.questions.retain(it => it.key != key)
  @model.owners[key] = employer

  expect made == expected and previewed == expected
  for who in everyone {
    expect [none, before.role(who, key)].has(@model.role(who, key))
  }
}

fn World.merge(edit self, a: Who, b: Who, choice: Side?) {
  var expected = @values(), choices = Map<Text, Side>(), clashes = List<What>()
  for key in Key.all {
    if @candidate(a, key) is some(mine)
        and @candidate(b, key) is some(other)
        and mine.value != other.value {
      if choice is some(side) { choices[key.name] = side }
      (kept, was_chosen) = (choice else :mine, choice is not none)
      clashes.push(:setting_clash(SettingClash { name: key.name, mine, other, kept, was_chosen }))
    }

    if @model.role(a, key) is some(mine) and @model.role(b, key) is some(other) and mine != other {
      kept: Side = if Int(mine) > Int(other) { :mine } else { :other }
      clashes.push(:membership_clash(MembershipClash { group: key.name, mine, other, kept }))
    }

    (mine, other) = (@value(a, key), @value(b, key))
    kept = if choices.get(key.name) == :other { other } else { mine else other }
    for peer in @model.account(a) + @model.account(b) { expected[(peer, key)] = kept }
  }

  (own, other) = (@sign_in(a), @sign_in(b))
  made =
    @change(own, customer_role, (state, tx) => merges.merge(edit state, edit tx, other, choices))
  merged = Merged {
    merge: made.id,
    identities: [@ids[a], @ids[b]],
    accounts: [@account_id(a), @account_id(b)],
  }

  @note([a, b], "customer", :merged(merged))
  for clash in clashes { @note([a, b], "customer", clash) }
  @model.edges.push(Edge { id: made.id, a, b, time: @time })
  expect @values() == expected
}

fn World.note_undone(edit self, edge: Edge, reason: SplitReason) {
  undone = Undone { merge: edge.id, identities: [@ids[edge.a], @ids[edge.b]], reason }
  @note([edge.a, edge.b], sam, :split(undone))
}

fn World.note_answer(edit self, offer: Offer, by: Str, answer: Answer) {
  @note([offer.to], by, :decided(Decided {
    decision: offer.id,
    question: :setting(offer.asked),
    answer,
  }))
}

// Whatever has happened before, a merge that's undone at once leaves no trace in any account.
fn World.expect_round_trip(self, a: Who, b: Who, choice: Side?) {
  var trial = copy self
  trial.merge(a, b, choice)
  edge = trial.model.edges.pop() else panic("there's no merge")
  outcome = trial.as_staff((state, tx) => splits.split(edit state, edit tx, edge.id))
  expect outcome.opened.is_empty()
  for id in @ids {
    (was, now) = (accounts.of_identity(@state, id), accounts.of_identity(trial.state, id))
    expect now == was and now.id(trial.state) == was.id(@state)
    expect settings.of_account(trial.state, now) == settings.of_account(@state, was)
    expect memberships.of_account(trial.state, now) == memberships.of_account(@state, was)
  }
}

// If the value in use was written since `edge`, the account of `who` has it or is offered it.
fn World.expect_nothing_lost(self, before: World, edge: Edge, who: Who, outcome: Outcome) {
  part = @model.account(who).map(peer => copy @ids[peer])
  for key in Key.all {
    // If a setting comes back, they're asked about the latest removal that hid it.
    if before.value(who, key) is none and @candidate(who, key) is some(back) {
      removers = before.model.removers(@number_of(back.identity), key)
      remover = removers.max_by(peer => before.model.writes.get((peer, key))?.time else 0)
      expect outcome.opened.any(open => {
        part.has(open.decision.identity)
          and open.decision.question is :setting(asked)
          and asked.name == key.name
          and asked.offered is none
          and remover == @number_of(asked.offered_from)
      })
    }

    writes = before.model.account(who).filter_map(peer => before.model.writes.get((peer, key)))
    latest = writes.max_by(write => write.time) else continue
    was = before.value(who, key)
    is_last_word = before.model.edges.all(merge => merge.time < latest.time)
    if not is_last_word or latest.time < edge.time or @value(who, key) == was { continue }
    expect was == latest.value
    expect outcome.opened.any(open => {
      part.has(open.decision.identity)
        and open.decision.question is :setting(asked)
        and asked.name == key.name
        and asked.offered == was
    })
  }
}

fn World.split(edit self, at: Int) {
  before = copy self
  edge = @model.edges.remove(at)
  outcome = @as_staff((state, tx) => splits.split(edit state, edit tx, edge.id))
  @note_undone(edge, :mistake)
  for who in [edge.a, edge.b] { @expect_nothing_lost(before, edge, who, outcome) }
  @add_offers(before, outcome)

  questions = outcome.opened.filter_map(open => {
    :membership(asked) = open.decision.question else return none
    StaffQuestion {
      id: open.id,
      undone: edge,
      key: key_of(asked.group),
      role: (asked.role else none) else panic("it shows no role"),
      source: @number_of(asked.held_by),
      target: @number_of(asked.move_to),
      time: @time,
      question: open.decision.question,
    }
  })

  expect Set.of(questions.map(it => (it.key, it.role, it.source, it.target)))
    == @model.questions_after(edge)
  @model.questions += questions

  var untold = @model.crossings(edge)
  for open in outcome.opened {
    :moved_membership(_) = open.decision.question else continue
    found = untold.find_where(it => @notice_of(it) == open.decision.question)
    transfer = untold.remove(found else panic("no such grant crossed"))
    @model.notices.push(Notice { id: open.id, transfer })
  }

  expect untold.is_empty()
}

fn World.notice_of(self, transfer: Transfer) -> Question {
  :moved_membership(MovedMembership {
    group: transfer.key.name,
    role: transfer.role,
    moved_from: @ids[transfer.giver],
    moved_to: @ids[transfer.receiver],
  })
}

fn World.answer_notice(edit self, at: Int, answer: Answer) {
  Notice { id, transfer } = @model.notices.remove(at)
  @as_staff((state, tx) => answers.answer_as_staff(edit state, edit tx, id, answer))
  decided = Decided { decision: id, question: @notice_of(transfer), answer }
  @note([transfer.giver, transfer.receiver], sam, :decided(decided))
}

// An account is only offered a value that it had just before, and no longer has. The offer goes to
// the identity that made the merge.
fn World.add_offers(edit self, before: World, outcome: Outcome) {
  for open in outcome.opened {
    :setting(asked) = open.decision.question else continue
    (to, key) = (@number_of(open.decision.identity), key_of(asked.name))
    expect asked.offered == before.value(to, key) and asked.offered != @value(to, key)
    expect before.model.edges.any(
      edge => edge.id == open.decision.merge and [edge.a, edge.b].has(to)
    )
    @model.offers.push(Offer { id: open.id, to, asked })
  }
}

fn key_of(name: Str) -> Key { Key.from_name(name) else panic("nobody used that name") }

fn World.number_of(self, id: IdentityId) -> Who {
  everyone.first_where(who => @ids[who] == id) else panic("there's no such identity")
}

// One that can't be accepted is declined instead.
fn World.answer_as_staff(edit self, at: Int, wanted: Answer) {
  asked = @model.questions.remove(at)
  if not @model.can_accept(asked) {
    var trial = copy @state, tx = @new_tx(sam, staff_role)
    expect answers.answer_as_staff(edit trial, edit tx, asked.id, :accept) fails error.Error {
      status: 409,
      ..,
    }
  } else if wanted is :accept {
    @answer(asked, :accept)
    @add_grant(asked.source, asked.key, none)
    @add_grant(asked.target, asked.key, asked.role)
    return
  }

  @answer(asked, :decline)
}

fn World.answer(edit self, asked: StaffQuestion, answer: Answer) {
  @as_staff((state, tx) => answers.answer_as_staff(edit state, edit tx, asked.id, answer))
  @note_staff_answer(asked, answer)
}

fn World.note_staff_answer(edit self, asked: StaffQuestion, answer: Answer) {
  about: List<Who> = if answer is :accept { [asked.source, asked.target] } else { [asked.source] }
  @note(about, sam, :decided(Decided { decision: asked.id, question: asked.question, answer }))
}

fn World.reclaim(edit self, who: Who, employer: Label) {
  (before, id) = (copy self, copy @ids[who])
  @model.edges.retain(edge => edge.a != who and edge.b != who)
  @model.writes.retain(((writer, _), write) => writer != who or not write.is_copy)
  outcome = @as_staff((state, tx) => reclaims.reclaim(edit state, edit tx, id, employer, :at_once))
  @model.last_reclaimed[who] = @time
  if before.model.edges.first_where(edge => edge.a == who or edge.b == who) is some(oldest) {
    for edit offer in @model.offers {
      if offer.to == who {
        offer.to = if oldest.a == who { oldest.b } else { oldest.a }
      }
    }
  }

  for offer in @model.offers_to(who) { @note_answer(offer, sam, :decline) }
  @note([who], sam, :reclaimed(Reclaimed { employer }))
  @model.offers.retain(offer => offer.to != who)
  @add_offers(before, outcome)
  @expect_next_holder_sees_only_its_own(who)
  for edge in before.model.edges {
    if edge.a == who or edge.b == who { @note_undone(edge, :reclaimed) }
    if edge.a == who { @expect_nothing_lost(before, edge, edge.b, outcome) }
    if edge.b == who { @expect_nothing_lost(before, edge, edge.a, outcome) }
  }

  // Each account that it leaves is proposed each of the others, whatever has happened before.
  neighbors = everyone.filter(
    other => before.model.edges.any(edge => [(who, other), (other, who)].has((edge.a, edge.b)))
  )
  for a in neighbors {
    for b in neighbors { expect a == b or @proposed(a, b) == :separated_by_reclaim }
  }
}

// Why `other` is proposed to the account that `who` is in, if it is.
fn World.proposed(self, who: Who, other: Who) -> Reason? {
  listed = proposals.page(@state, accounts.of_identity(@state, @ids[who]), none, 9).items
  listed.first_where(it => it.identity == @ids[other])?.reason
}

// A dismissal ends that proposal, and leaves the reverse one as it was.
fn World.dismiss(edit self, who: Who, other: Who) {
  if @proposed(who, other) is none { return }
  reverse_one = @proposed(other, who)
  proposals.dismiss(edit @state, accounts.of_identity(@state, @ids[who]), @ids[other])
  expect @proposed(who, other) is none and @proposed(other, who) == reverse_one
}

// The reclaimed identity has just the values that were set through it, and names no other identity.
fn World.expect_next_holder_sees_only_its_own(self, who: Who) {
  account = accounts.of_identity(@state, @ids[who])
  for key in Key.all {
    expect @value(who, key) == @model.writes.get((who, key))?.value
  }

  shown = json.encode(AccountView.of(@state, account))
  expect everyone.all(other => shown.contains(Str(@ids[other])) == (other == who))
  expect decisions.page(@state, account, none, 1).items.is_empty()
  expect proposals.page(@state, account, none, 1).items.is_empty()
  expect history.page(@state, account, :customer, none, 2).items is [entry]
    and entry.event.what is :reclaimed(_)
}

fn World.answer_offer(edit self, who: Who, offer: Offer, answer: Answer) {
  (session, id, key) = (@sign_in(who), copy @ids[who], key_of(offer.asked.name))
  was = @value(who, key)
  var expected = @values()
  @change(session, customer_role, (state, tx) => {
    answers.answer_as_customer(edit state, edit tx, id, offer.id, answer)
  })

  @model.offers.retain(open => open.id != offer.id)
  @note_answer(offer, "customer", answer)
  if answer is :accept {
    @add_write(who, key, was, Write { value: offer.asked.offered, time: @time, is_copy: true })
    for peer in @model.account(who) { expected[(peer, key)] = offer.asked.offered }
  }

  expect @values() == expected
}

// Reads a list to its end. `read_page` is given the cursor.
pub fn all_pages<T: Copy + Owned>(read_page: fn(Stamp?) -> Page<T>) -> List<T> {
  var items = List<T>(), cursor: Stamp? = none
  loop {
    page = read_page(cursor)
    items.extend(page.items)
    cursor = page.next else return items
  }
}

// Each account has just the identities that merges have joined, and just what came through them.
fn World.expect_model(self) {
  expect @state.decisions.all_by(it => it.for_staff).keys()
    == (@model.questions.map(it => copy it.id) + @model.notices.map(it => copy it.id)).sorted()
  for key in Key.all {
    expect @state.owners.get(key.name)?.employer == @model.owners.get(key)?.name
    members = @state.memberships.all_with_key(it => it.group, key.name).to_list()
    expect members.map((((id, _), held)) => (@number_of(id), held.role)) == @model.members(key)
  }

  for who in everyone {
    (peers, account) = (@model.account(who), accounts.of_identity(@state, @ids[who]))
    expect account.identities.sorted() == peers.map(peer => copy @ids[peer])

    asked = all_pages(cursor => decisions.page(@state, account, cursor, 2))
    expect asked.map(open => (copy open.id, @number_of(open.decision.identity)))
      == @model.offers_to(who).map(offer => (copy offer.id, offer.to))

    roles = memberships.of_account(@state, account)
    for key in Key.all {
      expect roles.get(key.name)?.role == @model.role(who, key)

      writes = peers.filter_map(peer => @model.writes.get((peer, key)))
      value = @value(who, key)
      expect writes.any(write => write.value == value) or (writes.is_empty() and value is none)

      // A setting is missing just if each of its values was in an account that removed it.
      live = @model.live_values(who, key)
      expect if value is some(shown) { live.has(shown) } else { live.is_empty() }

      // A change that was made for all of these identities stands, whoever has left since.
      if writes.max_by(write => write.time) is some(latest)
          and @model.edges.all(edge => edge.time < latest.time or not peers.has(edge.a)) {
        expect value == latest.value
      }
    }
  }
}

// The history is newest first. The entries of a single change may come in any order.
fn World.expect_history(self, who: Who, reader: Reader) {
  (peers, account) = (@model.account(who), accounts.of_identity(@state, @ids[who]))
  shown = all_pages(cursor => history.page(@state, account, reader, cursor, 3))
    .map(entry => copy entry.event)
  expected = @model.notes.reversed()
    .filter(note => peers.any(peer => @model.shows(note, peer, reader)))
    .map(note => Event { at: moment(note.time), by: note.by, what: note.what })

  expect shown.map(event => event.at) == expected.map(event => event.at)
  expect shown.map(describe).sorted() == expected.map(describe).sorted()
}

pub fn describe(event: Event) -> Text { "{event.at} {event.by} {json.encode(event.what)}" }

pub fn run(steps: [Step]) -> ignorable World {
  var world = World {}
  for who in everyone { _ = world.sign_in(who) }
  for step in steps {
    match step {
      :set(who, key, word) => world.set(who, key, word.map(it => "{it.name}"))
      :grant(who, key, role) => world.grant(who, key, role)
      :move_grant(who, key, to) => world.move_grant(who, key, to)
      :merge(a, b, choice) => if not world.model.account(a).has(b) {
        world.expect_round_trip(a, b, choice)
        world.merge(a, b, choice)
      }
      :split(n) => if not world.model.edges.is_empty() { world.split(n % world.model.edges.size) }
      :reclaim(who) => if employer_of(who) is some(employer) { world.reclaim(who, employer.name) }
      :dismiss(who, other) => world.dismiss(who, other)
      :accept_all(who) => for offer in world.model.offers_to(who) {
        world.answer_offer(who, offer, :accept)
      }
      :decline_oldest(who) => if world.model.offers_to(who) is [offer, ..] {
        world.answer_offer(who, offer, :decline)
      }
      :answer_as_staff(n, answer) => if not world.model.questions.is_empty() {
        world.answer_as_staff(n % world.model.questions.size, answer)
      }
      :answer_notice(n, answer) => if not world.model.notices.is_empty() {
        world.answer_notice(n % world.model.notices.size, answer)
      }
      :set_owner(key, employer, settle) => world.set_owner(key, employer, settle)
      :remove_owner(key) => if world.model.owners.swap_remove(key) is not none {
        world.as_staff((state, tx) => groups.remove_owner(edit state, tx, key.name))
      }
    }

    world.expect_model()
  }

  for who in everyone {
    for reader in Reader.all { world.expect_history(who, reader) }
  }

  world
}
