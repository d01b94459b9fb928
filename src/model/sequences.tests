// Generated sequences of steps, which the program has to take as the model does.
import random
import ../events { Answer, Side }
import ../values { Role }
import ./model { Key, everyone }
import ./world { Step, Word, run }

test "any sequence of changes agrees with the model" (steps: List<Step>) { run(steps) }

// Generated lists are mostly short, and seldom build a large account and then take it apart.
pub fn mostly_settings_and_merges(edit rng: random.Rng, count: Size) -> List<Step> {
  List.filled_by(count, _ => {
    (a, b, key) = (rng.below(5), rng.below(5), Key.all[rng.below(2)])
    match rng.below(13) {
      0..=2 => Step.set(a, key, Word.all[rng.below(3)])
      3 => :set(a, key, none)
      4 => :grant(a, key, Role.all[rng.below(4)])
      5..=8 => :merge(a, b, Side.all[rng.below(2)])
      9 => :split(u8(a))
      10 => :reclaim(a)
      11 => :decline_oldest(a)
      else => :accept_all(a)
    }
  })
}

test "so does a long one that's mostly settings and merges" (seed: u16) {
  var rng = random.new(seed)
  run(mostly_settings_and_merges(edit rng, 40))
}

test "and one that's mostly memberships, splits and answers by staff" (seed: u16) {
  var rng = random.new(seed)
  run(List.filled_by(60, _ => {
    (a, b, key) = (rng.below(5), rng.below(5), Key.all[rng.below(2)])
    match rng.below(16) {
      0..=3 => Step.grant(a, key, Role.all[rng.below(4)])
      4..=7 => :grant(a, key, none)
      8..=9 => :merge(a, b, none)
      10..=12 => :split(u8(a))
      13 => :reclaim(a)
      else => :answer_as_staff(u8(a), if b == 0 { :decline } else { :accept })
    }
  }))
}

test "and one in which staff only answer once a large account has been taken apart" (seed: u16) {
  var rng = random.new(seed)
  merged = List.filled_by(6, _ => Step.merge(rng.below(5), rng.below(5), none))
  granted = List.filled_by(3, _ => Step.grant(rng.below(5), Key.all[rng.below(2)], Role.member))
  parted = List.filled_by(3, _ => {
    if rng.below(4) == 0 { Step.reclaim(rng.below(5)) } else { Step.split(u8(rng.below(5))) }
  })

  run(merged + granted + parted + List.filled(4, Step.answer_as_staff(0, :accept)))
}

test "and one in which accounts that have removed a setting are merged and split" (seed: u16) {
  var rng = random.new(seed)
  steps = everyone.map(who => Step.set(who, :a, Word.all[rng.below(3)]))
  run(
    steps + List.filled_by(20, _ => {
      (a, b) = (rng.below(5), rng.below(5))
      match rng.below(8) {
        0 => Step.set(a, :a, none)
        1..=5 => :merge(a, b, none)
        else => :split(u8(a))
      }
    })
  )
}

test "and one in which two accounts each remove it, and then merge and come apart" (seed: u16) {
  var rng = random.new(seed), people = copy everyone
  rng.shuffle(edit people)
  var steps = everyone.map(who => Step.set(who, :a, Word.all[rng.below(3)]))
  for (owner, remover) in [(people[0], people[1]), (people[2], people[3])] {
    steps += [:merge(owner, remover, none), :set(remover, :a, none)]
  }

  steps += List.filled_by(3, _ => Step.merge(rng.below(5), rng.below(5), none))
  run(
    steps + List.filled_by(4, _ => {
      if rng.below(4) == 0 { Step.reclaim(rng.below(5)) } else { Step.split(u8(rng.below(5))) }
    })
  )
}

test "and one in which groups gain and lose owners" (seed: u16) {
  var rng = random.new(seed)
  run(List.filled_by(60, _ => {
    (a, b, key) = (rng.below(5), rng.below(5), Key.all[rng.below(2)])
    match rng.below(20) {
      0..=6 => Step.grant(a, key, Role.all[rng.below(4)])
      7 => :grant(4, key, none)
      8..=11 => :merge(a, b, none)
      12..=13 => :split(u8(a))
      14 => :reclaim(a)
      15 => :answer_as_staff(u8(a), :accept)
      16..=17 => :set_owner(key, if a == 0 { :bolt } else { :acme }, b != 0)
      else => :remove_owner(key)
    }
  }))
}

test "and one in which grants are moved between merges, splits and answers" (seed: u16) {
  var rng = random.new(seed)
  run(List.filled_by(60, _ => {
    (a, b, key) = (rng.below(5), rng.below(5), Key.all[rng.below(2)])
    match rng.below(24) {
      0..=4 => Step.grant(a, key, Role.all[rng.below(4)])
      5..=13 => :move_grant(a, key, b)
      14..=17 => :merge(a, b, none)
      18..=19 => :split(u8(a))
      20 => :reclaim(a)
      21 => :answer_as_staff(u8(a), :accept)
      22 => :set_owner(key, :acme, true)
      else => :remove_owner(key)
    }
  }))
}

test "and one in which roles change between a split and staff's answers" (seed: u16) {
  var rng = random.new(seed)
  var steps = List.filled_by(6, _ => Step.merge(rng.below(5), rng.below(5), none))
  for _ in 0..3 {
    steps += List.filled_by(6, _ => {
      (a, b, key) = (rng.below(5), rng.below(5), Key.all[rng.below(2)])
      if rng.below(2) == 0 {
        Step.grant(a, key, Role.all[rng.below(4)])
      } else {
        :move_grant(a, key, b)
      }
    })

    steps.push(:split(u8(rng.below(5))))
  }

  run(steps + List.filled(6, Step.answer_as_staff(0, :accept)))
}

test "and one in which grants are moved and settled in a large account that then comes apart" (
  seed: u16,
) {
  var rng = random.new(seed)
  run(
    List.filled_by(8, _ => Step.merge(rng.below(5), rng.below(5), none)) + List.filled_by(40, i => {
      (a, b, key) = (rng.below(5), rng.below(5), Key.all[rng.below(2)])
      match rng.below(if i < 20 { 12 } else { 22 }) {
        0..=3 => Step.grant(a % 4, key, Role.all[rng.below(4)])
        4..=9 => :move_grant(a, key, b)
        10 => :set_owner(key, :acme, true)
        11 => :remove_owner(key)
        12..=15 => :split(u8(a))
        16..=18 => :merge(a, b, none)
        19 => :reclaim(a)
        else => :answer_notice(u8(a), Answer.all[b % 2])
      }
    })
  )
}

test "and one in which accounts dismiss each other between merges, splits and reclaims" (
  seed: u16,
) {
  var rng = random.new(seed)
  run(List.filled_by(50, _ => {
    (a, b) = (rng.below(5), rng.below(5))
    match rng.below(10) {
      0..=2 => Step.dismiss(a, b)
      3..=7 => :merge(a, b, none)
      8 => :split(u8(a))
      else => :reclaim(2 * (a % 3))
    }
  }))
}
