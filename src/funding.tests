import random
import ./cases
import ./model
import ./promises { Scope }
import ./work { Name }
import ./samples {
  capped, fixed, for_repairs, matching, percentage, remainder, repair, replacement,
}

fn totals(promises: [Promise], work: [Item]) -> List<Money> {
  fund(promises, work).accounts.map(account => account.total)
}

test "each kind of promise pays in its turn" {
  promises = [
    percentage("Fund", 40),
    fixed("Ann", 100),
    fixed("Bob", 50),
    matching("Trust", 200, ["Ann"]),
    remainder("Town"),
  ]

  expect totals(promises, [repair("Wheels", 1000)]) == [400, 100, 50, 200, 250]
}

test "when there's more money than work, the later backers are spared" {
  work = [repair("Wheels", 100)]
  expect totals([fixed("Ann", 80), percentage("Fund", 50)], work) == [80, 20]
  expect totals([percentage("Fund", 50), fixed("Ann", 80)], work) == [50, 50]
}

test "a cap holds whatever the terms, and leaves a gap" {
  promise = each(percentage("B", 90), fixed("B", 900), matching("B", 100, ["A"]), remainder("B"))
  ledger = fund([fixed("A", 300), capped(promise, 200)], [repair("Wheels", 1000)])
  expect ledger.accounts[1].total == 200
  expect ledger.gaps == [500]
}

test "a match follows what the donor contributes, and not what was offered" {
  promises = [for_repairs(fixed("Ann", 500)), matching("Trust", 100, ["Ann"])]
  expect totals(promises, [repair("Dial", 120), replacement("Wheels", 900)]) == [120, 120]
}

test "a match that's too large to work out pays for all the work" {
  promises = [fixed("Ann", 1_000_000_000), matching("Trust", 900_000_000_000_000, ["Ann"])]
  expect totals(promises, [repair("Tower", 3_000_000_000)]) == [1_000_000_000, 2_000_000_000]
}

test "a sum is spread in proportion, to the penny" {
  work = [repair("Dial", 10), repair("Hands", 10), repair("Wheels", 40)]
  expect fund([fixed("Ann", 1)], work).accounts[0].shares == [0.17, 0.17, 0.66]
}

test "there may be no backers, or no work" {
  expect fund([], [repair("Dial", 10)]).gaps == [10]
  expect totals([fixed("Ann", 5), remainder("Town")], []) == [0, 0]
}

test "an unrestricted gift moves over for a repair grant" {
  promises = [fixed("Ann", 100), for_repairs(fixed("Fund", 100))]
  ledger = fund(promises, [repair("Dial", 100), replacement("Wheels", 100)])
  expect ledger.accounts.map(account => account.shares) == [[0, 100], [100, 0]]
}

test "a percentage stays on its items" {
  promises = [percentage("Town", 50), for_repairs(fixed("Fund", 100))]
  ledger = fund(promises, [repair("Dial", 100), replacement("Wheels", 100)])
  expect ledger.accounts.map(account => account.shares) == [[50, 50], [50, 0]]
}

test "money moves along a chain of backers" {
  // Each backer covers its own part and the next. The last one covers only the first part.
  size = 30
  work = List.filled_by(size + 1, at => Item { ..repair("Part {at}", 8), kind: "kind {at}" })
  var promises = List.filled_by(size, at => only(fixed("Donor {at}", 8), [at, at + 1]))
  promises.push(only(fixed("Fund", 8), [0]))
  expect fund(promises, work).gaps.sum() == 0
}

fn only(promise: Promise, kinds: [Int]) -> Promise {
  names: List<Name> = kinds.map(kind => Name("kind {kind}"))
  Promise { ..promise, covers: Scope { kinds: Set.of(names) } }
}

test "contributions match the model, in whatever order the work is listed" (seed: u64) {
  var rng = random.new(seed)
  for _ in 0..20 {
    promises = cases.random_promises(edit rng)
    var work = cases.random_work(edit rng)
    expected = model.contributions(promises, work)
    expect totals(promises, work) == expected
    rng.shuffle(edit work)
    expect totals(promises, work) == expected
  }
}

test "each share matches the model" (seed: u64) {
  var rng = random.new(seed)
  for round in 0..20 {
    promises = if round % 2 == 0 {
      cases.random_promises(edit rng)
    } else {
      cases.crowded_promises(edit rng)
    }

    var work = cases.random_work(edit rng)
    rng.shuffle(edit work)
    expect fund(promises, work).accounts.map(each => each.shares) == model.shares(promises, work)
  }
}

test "money that has to move is spread over the items that have room" {
  ann = Promise { ..fixed("Ann", 100), covers: Scope { except_items: Set.of(["Hands", "Wheels"]) } }
  work = [repair("Wheels", 100), repair("Hands", 100), repair("Dial", 100)]
  expect fund([fixed("Fund", 90), ann], work).accounts[0].shares == [45, 45, 0]
}

test "of two backers who could move over, the earlier one does" {
  promises = [fixed("Ann", 100), fixed("Bob", 100), for_repairs(fixed("Fund", 60))]
  ledger = fund(promises, [repair("Dial", 100), replacement("Wheels", 300)])
  expect ledger.accounts.map(account => account.shares) == [[15, 85], [25, 75], [60, 0]]
}
