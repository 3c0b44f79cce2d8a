// Promises that were made or changed after the work was agreed.
import random
import ./cases
import ./consent { Request }
import ./model
import ./promises { Promise, Scope }
import ./restoration { Restoration }
import ./samples { dial, fixed, for_kind, matching, replacement, restoration_of, tower_clock }
import ./settlement { resettle }
import ./withdrawals { Withdrawal }
import ./work { Money }

// After the overrun, Ann promises 6,000 for the wheels.
fn late_donor() -> Restoration {
  var clock = tower_clock()
  clock.agreed_promises = clock.promises
  clock.promises.push(for_kind(fixed("Ann", 6000), "movement"))
  clock
}

test "a late donor doesn't cancel a grant's withdrawal" {
  var clock = late_donor()
  clock.declined.add("Fund")
  result = resettle(clock)
  expect result.backers[0].withdrawn
    == [Withdrawal { item: "Wheels", amount: 3000, reason: :replaced }]
  expect result.backers.map(b => (b.agreed, b.contribution)) == [(7000, 4000), (0, 6000)]
  expect result.backers[1].consent is none
  expect (result.gap, result.gap_without_consent) == (7500, 7500)
}

test "a late donor isn't asked, and still pays if nobody consents" {
  result = resettle(late_donor())
  expect result.backers.map(b => (b.contribution, b.consent))
    == [(7000, Request { rise: 3000, changed_work: [] }), (6000, none)]
  expect (result.gap, result.gap_without_consent) == (4500, 7500)
}

// Ann raises her gift from 1,000 to 3,000, and the Trust that matches her declines.
fn raised_gift() -> Restoration {
  trust = matching("Trust", 100, ["Ann"])
  Restoration {
    ..restoration_of([fixed("Ann", 3000), trust], [dial("Dial", 8000)], [dial("Dial", 8000)]),
    agreed_promises: [fixed("Ann", 1000), trust],
    declined: Set.of(["Trust"]),
  }
}

test "a raised gift doesn't raise a match that has declined" {
  result = resettle(raised_gift())
  expect result.backers.map(b => (b.agreed, b.contribution)) == [(1000, 3000), (1000, 1000)]
  expect result.backers.map(b => b.consent) == [Request { rise: 2000, changed_work: [] }, none]
  expect (result.gap, result.gap_without_consent) == (4000, 6000)
}

test "a backer who raises its own promise records its consent in today's allows_rise" {
  var clock = raised_gift()
  clock.promises[0].allows_rise = 2000
  result = resettle(clock)
  expect result.backers.all(b => b.consent is none)
  expect (result.gap, result.gap_without_consent) == (4000, 4000)
}

test "a backer who has left stays listed with a cap of 0, and is repaid" {
  var clock = late_donor()
  clock.promises[0].cap = 0
  fund = resettle(clock).backers[0]
  expect (fund.agreed, fund.contribution, fund.repayment) == (7000, 0, 7000)
}

test "with an empty list of agreed promises, every backer is a newcomer" {
  result = resettle(Restoration { ..late_donor(), agreed_promises: [] })
  expect result.backers.all(b => b.agreed == 0 and b.consent is none)
  expect (result.gap, result.gap_without_consent) == (4500, 4500)
}

test "a newcomer can't decline, and a backer can't be left out of today's promises" {
  clock = late_donor()
  expect resettle(Restoration { ..clock, declined: Set.of(["Ann"]) }) fails :newcomer_declined(
    "Ann"
  )
  expect resettle(Restoration {
    ..clock,
    agreed_promises: clock.promises,
    promises: clock.promises[..1],
  }) fails :left_out_backer("Ann")
}

fn with_agreed(promises: [Promise]) -> Restoration {
  Restoration { ..raised_gift(), agreed_promises: promises, declined: Set() }
}

test "the agreed promises are checked as today's are" {
  ann = fixed("Ann", 1000)
  expect resettle(with_agreed([ann, ann])) fails :repeated_backer("Ann")
  expect resettle(with_agreed([for_kind(ann, "dail")])) fails :unknown_kind("dail")
  expect resettle(with_agreed([
    Promise { ..ann, covers: Scope { except_items: Set.of(["Dail"]) } },
  ])) fails :unknown_item("Dail")
  expect resettle(with_agreed([matching("Trust", 100, ["Ann"]), ann])) fails :match_out_of_order(
    "Trust",
    "Ann",
  )
}

test "a settlement with later promises matches the model" (seed: u64) {
  var rng = random.new(seed)
  for _ in 0..10 {
    clock = cases.with_later_promises(edit rng, cases.random_restoration(edit rng))
    expect resettle(clock) == model.resettle(clock)
  }
}

test "agreed contributions and shares come from the agreed promises alone" (seed: u64) {
  var rng = random.new(seed)
  for _ in 0..10 {
    clock = cases.with_later_promises(edit rng, cases.random_restoration(edit rng))
    agreed = clock.agreed_promises else panic("no agreed promises were drawn")
    budget = model.shares(agreed, clock.agreed_work)
    for position in resettle(clock).backers {
      place = agreed.find_where(promise => promise.backer == position.backer)
      shares = if place is some(at) { budget[at] } else { clock.agreed_work.map(_ => Money(0)) }
      expect position.agreed == shares.sum()
      for line in position.withdrawn {
        expect clock.agreed_work.find_where(item => item.name == line.item).map(at => shares[at])
          == line.amount
      }
    }
  }
}
