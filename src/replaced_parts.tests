// Parts whose replacements are listed under new names.
import random
import ./cases
import ./consent { Request, Share }
import ./promises { Promise, Scope }
import ./restoration { Restoration }
import ./samples { dial, fixed, replacement, replacing, tower_clock }
import ./settlement { resettle }
import ./withdrawals { Withdrawal }
import ./work { Name }

fn new_wheels() -> Restoration {
  tower_clock([replacing("New wheels", 9500, ["Wheels"]), dial("Dial", 8000)])
}

test "a repair grant that declines is repaid its share of a part that a new item replaces" {
  var clock = new_wheels()
  clock.declined.add("Fund")
  result = resettle(clock)
  fund = result.backers[0]
  expect fund.withdrawn == [Withdrawal { item: "Wheels", amount: 3000, reason: :replaced }]
  expect (fund.contribution, fund.repayment, result.gap) == (4000, 3000, 13_500)
}

test "one that hasn't declined is asked before that share pays for other work" {
  result = resettle(new_wheels())
  expect result.backers[0].contribution == 7000
  expect result.backers[0].consent == Request { rise: 3000, changed_work: [] }
  expect (result.gap, result.gap_without_consent) == (10_500, 13_500)
}

test "a missing part that nothing replaces is dropped" {
  var clock = new_wheels()
  clock.revised_work[0].replaces = []
  fund = resettle(clock).backers[0]
  expect fund.withdrawn == [Withdrawal { item: "Wheels", amount: 3000, reason: :dropped }]
  expect fund.contribution == 7000 and fund.consent is none
}

test "one item may replace several" {
  result = resettle(tower_clock([replacing("New clock", 20_000, ["Wheels", "Dial"])]))
  expect result.backers[0].withdrawn == [
    Withdrawal { item: "Wheels", amount: 3000, reason: :replaced },
    Withdrawal { item: "Dial", amount: 4000, reason: :replaced },
  ]
  expect (result.backers[0].repayment, result.gap) == (7000, 20_000)
}

test "a backer who covers the replacement loses no share, and is asked about the changed work" {
  var clock = new_wheels()
  clock.promises = [fixed("Fund", 7000)]
  fund = resettle(clock).backers[0]
  expect fund.withdrawn.is_empty() and fund.contribution == 7000
  expect fund.consent
    == Request { rise: 0, changed_work: [Share { item: "New wheels", amount: 3800 }] }
}

test "excluding a part by name excludes its replacement" {
  var clock = new_wheels()
  clock.promises = [
    Promise { ..fixed("Fund", 12_000), covers: Scope { except_items: Set.of(["Wheels"]) } },
  ]

  result = resettle(clock)
  fund = result.backers[0]
  expect (fund.agreed, fund.contribution, result.gap) == (8000, 8000, 9500)
  expect fund.shares == [0, 8000] and fund.consent is none
}

test "a backer who excludes only the new name loses its share of the old part" {
  var clock = new_wheels()
  clock.promises[0].covers = Scope { except_items: Set.of(["New wheels"]) }
  expect resettle(clock).backers[0].withdrawn
    == [Withdrawal { item: "Wheels", amount: 3000, reason: :replaced }]
}

test "a new name isn't changed work if all that it replaces had the same kind and treatment" {
  var clock = tower_clock([replacing("New clock", 14_000, ["Wheels", "Dial"])])
  clock.promises = [fixed("Fund", 7000)]
  clock.agreed_work[0].treatment = :replacement
  expect resettle(clock).backers[0].consent is not none

  clock.agreed_work[1] = replacement("Dial", 8000)
  expect resettle(clock).backers[0].consent is none
}

// The new name sorts where the old one did, so not even an odd penny moves.
test "a replacement is settled just as if it had kept its name" (seed: u64) {
  var rng = random.new(seed)
  for _ in 0..10 {
    var clock = cases.random_restoration(edit rng)
    var expected = resettle(clock), new_names = Map<Name, Name>()
    for edit item in clock.revised_work {
      was_listed = clock.agreed_work.any(before => before.name == item.name)
      if item.treatment != :replacement or not was_listed { continue }
      new_name = Name("{item.name}, new")
      new_names[item.name] = new_name
      item.replaces = [item.name]
      item.name = new_name
    }

    expected.work = clock.revised_work
    for edit position in expected.backers {
      if edit position.consent is some(request) {
        for edit share in request.changed_work {
          share.item = new_names.get(share.item) else continue
        }
      }
    }

    expect resettle(clock) == expected
  }
}
