const wheels = Item { name: "Wheels", kind: "movement", treatment: :repair, cost: 100.01 }

fn promise(terms: Terms, covers: Scope = Scope {}) -> Promise {
  Promise { backer: "Fund", terms, covers }
}

test "a percentage of an item is rounded down" {
  expect promise(:percentage(Percentage { percent: 50 })).ceiling_for(wheels) == 50
  expect promise(:percentage(Percentage { percent: 33.3333 })).ceiling_for(wheels) == 33.33
  expect promise(:percentage(Percentage { percent: 100 })).ceiling_for(wheels) == 100.01
}

test "other terms may pay for all of an item" {
  expect promise(each(:remainder, :fixed(Fixed { sum: 5 }))).ceiling_for(wheels) == 100.01
}

test "a repair grant covers a part until it is replaced" {
  grant = promise(:remainder, Scope { treatments: [:repair] })
  expect grant.ceiling_for(wheels) == 100.01
  expect grant.ceiling_for(Item { ..wheels, treatment: each(:replacement, :other) }) == 0
}

test "an exclusion wins over a kind that's covered" {
  movement = Set<Name>.of(["movement"])
  expect Scope { kinds: movement }.includes(wheels)
  expect not Scope { kinds: movement, except_kinds: movement }.includes(wheels)
  expect not Scope { kinds: movement, except_items: Set.of(["Wheels"]) }.includes(wheels)
}

test "an empty list of kinds or treatments covers nothing" {
  expect not Scope { kinds: Set<Name>() }.includes(wheels)
  expect not Scope { treatments: [] }.includes(wheels)
}
