import ./state { End, Setting }

const ann = IdentityId("ann")
const bo = IdentityId("bo")

fn merge_that_kept(id: Stamp, kept: Map<Name, IdentityId>) -> (Stamp, Link) {
  (first, second) = (End { identity: ann, session: "" }, End { identity: bo, session: "" })
  (id, Link { first, second, made_at: Moment.epoch(), kept: Frozen.of(kept) })
}

// These bytes are saved, so a backlog that an earlier build left has to read the same.
test "a backlog's keepers go by the account's order of identities, and then by name" {
  var state = State {}
  for identity in [ann, bo] {
    for name in ["theme", "phone"] {
      state.settings.put((identity, name), Setting {
        value: "a",
        stamp: "1",
        changed_at: Moment.epoch(),
      })
    }
  }

  undone = [
    merge_that_kept("2", Map.of_pairs([("phone", ann), ("theme", bo)])),
    merge_that_kept("3", Map.of_pairs([("phone", ann)])),
  ]

  backlog = Backlog {
    identity: ann,
    at: Moment.epoch(),
    by: "test",
    reclaimed_before: none,
    account: [bo, ann],
    undone,
    keepers: [0, 1, 2, 0],
  }

  expect pack(state, backlog.account, undone) == backlog.keepers
  expect unpack(state, backlog) == [Map.of_pairs([("theme", bo)]), Map.of_pairs([("phone", ann)])]
}
