// Generated sequences of steps, which the program has to take as the model does.
import random { Rng }
import ../events { Answer, Side }
import ../values { Role }
import ./model { Key, Who, everyone }
import ./world { Step, Word, run }

test "any sequence of changes agrees with the model" (steps: List<Step>) { run(steps) }

// Generated lists are mostly short, and seldom build a large account and then take it apart. So the
// other tests each draw longer ones from a mix of their own.

// Random values for one step to be made of.
data Draw { who: Who, other: Who, key: Key, word: Word, role: Role, side: Side }

// Each step that may be drawn, after its weight.
type Mix = List<(Int, Step)>

fn drawn(edit rng: Rng, count: Size, mix: fn(Draw) -> Mix) -> List<Step> {
  List.filled_by(count, _ => {
    draw = Draw {
      who: rng.below(5),
      other: rng.below(5),
      key: Key.all[rng.below(2)],
      word: Word.all[rng.below(3)],
      role: Role.all[rng.below(4)],
      side: Side.all[rng.below(2)],
    }

    choices = mix(draw).flat_map(((weight, step)) => List.filled(weight, step))
    choices[rng.below(choices.size)]
  })
}

fn Draw.grant(self) -> Step { :grant(@who, @key, @role) }
fn Draw.move_grant(self) -> Step { :move_grant(@who, @key, @other) }
fn Draw.merge(self) -> Step { :merge(@who, @other, none) }
fn Draw.split(self) -> Step { :split(u8(@who)) }
fn Draw.reclaim(self) -> Step { :reclaim(@who) }

fn merges(edit rng: Rng, count: Size) -> List<Step> {
  drawn(edit rng, count, it => [(1, it.merge())])
}

fn partings(edit rng: Rng, count: Size) -> List<Step> {
  drawn(edit rng, count, it => [(3, it.split()), (1, it.reclaim())])
}

fn everyone_sets_a_value(edit rng: Rng) -> List<Step> {
  everyone.map(who => Step.set(who, :a, Word.all[rng.below(3)]))
}

fn staff_accept(count: Size) -> List<Step> { List.filled(count, Step.answer_as_staff(0, :accept)) }

pub fn mostly_settings_and_merges(edit rng: Rng, count: Size) -> List<Step> {
  drawn(edit rng, count, it => [
    (3, :set(it.who, it.key, it.word)),
    (1, :set(it.who, it.key, none)),
    (1, it.grant()),
    (4, :merge(it.who, it.other, it.side)),
    (1, it.split()),
    (1, it.reclaim()),
    (1, :decline_oldest(it.who)),
    (1, :accept_all(it.who)),
  ])
}

test "the model agrees when settings change between merges and splits" (seed: u16) {
  var rng = random.new(seed)
  run(mostly_settings_and_merges(edit rng, 40))
}

test "the model agrees when accounts that have removed a setting merge and split" (seed: u16) {
  var rng = random.new(seed)
  var steps = everyone_sets_a_value(edit rng)
  steps += drawn(edit rng, 20, it => [
    (1, :set(it.who, :a, none)),
    (5, it.merge()),
    (2, it.split()),
  ])
  run(steps)
}

test "the model agrees when two accounts each remove a setting, merge and part" (seed: u16) {
  var rng = random.new(seed), people = copy everyone
  rng.shuffle(edit people)
  var steps = everyone_sets_a_value(edit rng)
  for (owner, remover) in [(people[0], people[1]), (people[2], people[3])] {
    steps += [:merge(owner, remover, none), :set(remover, :a, none)]
  }

  steps += merges(edit rng, 3)
  steps += partings(edit rng, 4)
  run(steps)
}

test "the model agrees when memberships change between splits and staff's answers" (seed: u16) {
  var rng = random.new(seed)
  run(drawn(edit rng, 60, it => [
    (4, it.grant()),
    (4, :grant(it.who, it.key, none)),
    (2, it.merge()),
    (3, it.split()),
    (1, it.reclaim()),
    (2, :answer_as_staff(u8(it.who), if it.other == 0 { :decline } else { :accept })),
  ]))
}

test "the model agrees when staff only answer once a large account has come apart" (seed: u16) {
  var rng = random.new(seed)
  var steps = merges(edit rng, 6)
  steps += drawn(edit rng, 3, it => [(1, :grant(it.who, it.key, Role.member))])
  steps += partings(edit rng, 3)
  run(steps + staff_accept(4))
}

test "the model agrees when roles change between a split and staff's answers" (seed: u16) {
  var rng = random.new(seed)
  var steps = merges(edit rng, 6)
  for _ in 0..3 {
    steps += drawn(edit rng, 6, it => [(1, it.grant()), (1, it.move_grant())])
    steps += drawn(edit rng, 1, it => [(1, it.split())])
  }

  run(steps + staff_accept(6))
}

test "the model agrees when groups gain and lose owners" (seed: u16) {
  var rng = random.new(seed)
  run(drawn(edit rng, 60, it => [
    (7, it.grant()),
    (1, :grant(4, it.key, none)),
    (4, it.merge()),
    (2, it.split()),
    (1, it.reclaim()),
    (1, :answer_as_staff(u8(it.who), :accept)),
    (2, :set_owner(it.key, if it.who == 0 { :bolt } else { :acme }, it.other != 0)),
    (2, :remove_owner(it.key)),
  ]))
}

test "the model agrees when grants are moved between merges, splits and answers" (seed: u16) {
  var rng = random.new(seed)
  run(drawn(edit rng, 60, it => [
    (5, it.grant()),
    (9, it.move_grant()),
    (4, it.merge()),
    (2, it.split()),
    (1, it.reclaim()),
    (1, :answer_as_staff(u8(it.who), :accept)),
    (1, :set_owner(it.key, :acme, true)),
    (1, :remove_owner(it.key)),
  ]))
}

// Bolt's identity is granted nothing, since Acme couldn't then settle the group.
fn moving_and_settling(it: Draw) -> Mix {
  [
    (4, :grant(it.who % 4, it.key, it.role)),
    (6, it.move_grant()),
    (1, :set_owner(it.key, :acme, true)),
    (1, :remove_owner(it.key)),
  ]
}

fn parting_and_answering(it: Draw) -> Mix {
  [
    (4, it.split()),
    (3, it.merge()),
    (1, it.reclaim()),
    (2, :answer_notice(u8(it.who), Answer.all[it.other % 2])),
  ]
}

test "the model agrees when a large account's grants are moved, and it comes apart" (seed: u16) {
  var rng = random.new(seed)
  var steps = merges(edit rng, 8)
  steps += drawn(edit rng, 20, moving_and_settling)
  steps += drawn(edit rng, 20, it => moving_and_settling(it) + parting_and_answering(it))
  run(steps)
}

test "the model agrees when accounts dismiss each other between merges and reclaims" (seed: u16) {
  var rng = random.new(seed)
  run(drawn(edit rng, 50, it => [
    (3, :dismiss(it.who, it.other)),
    (5, it.merge()),
    (1, it.split()),
    (1, :reclaim(2 * (it.who % 3))),
  ]))
}
