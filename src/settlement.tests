import random
import ./cases
import ./model
import ./payments { Payment }
import ./samples {
  capped, fixed, for_repairs, matching, percentage, repair, replacement, restoration_of,
}
import ./work { Amount }

test "an overrun asks for top-ups, and leaves the rest to the owner" {
  promises = [capped(percentage("Fund", 50), 700), fixed("Ann", 200)]
  var clock = restoration_of(promises, [repair("Wheels", 1000)], [repair("Wheels", 1600)])
  clock.payments = [Payment { backer: "Fund", amount: 450 }, Payment { backer: "Ann", amount: 200 }]

  settlement = resettle(clock)
  expect (settlement.agreed_cost, settlement.revised_cost, settlement.gap) == (1000, 1600, 700)
  expect settlement.backers.map(b => (b.agreed, b.contribution)) == [(500, 700), (200, 200)]
  expect settlement.backers.map(b => (b.top_up, b.repayment)) == [(250, 0), (0, 0)]
}

test "canceled work is repaid in full" {
  var clock = restoration_of([fixed("Ann", 200)], [repair("Wheels", 1000)], [])
  clock.payments = [Payment { backer: "Ann", amount: 200 }]
  expect resettle(clock).backers.map(b => (b.top_up, b.repayment)) == [(0, 200)]
}

test "a restoration with a mistake isn't resettled" {
  expect resettle(
    restoration_of([fixed("Ann", 1), fixed("Ann", 2)], [], [])
  ) fails :repeated_backer(_)
}

test "replacing a part withdraws the repair grant's share, which is repaid" {
  agreed = [repair("Dial", 400), repair("Wheels", 1000)]
  revised = [replacement("Wheels", 1500), repair("Dial", 400)]
  var clock = restoration_of([for_repairs(percentage("Fund", 50))], agreed, revised)
  clock.payments = [Payment { backer: "Fund", amount: 700 }]

  fund = resettle(clock).backers[0]
  expect fund.withdrawn == [Withdrawal { item: "Wheels", amount: 500, reason: :replaced }]
  expect fund.shares == [0, 200]
  expect fund.repayment == 500
}

test "a fixed repair grant goes on to pay for the repairs that remain, if it consents" {
  agreed = [repair("Dial", 600), repair("Wheels", 600)]
  revised = [repair("Dial", 600), replacement("Wheels", 900)]
  fund = resettle(restoration_of([for_repairs(fixed("Fund", 1000))], agreed, revised)).backers[0]
  expect fund.withdrawn == [Withdrawal { item: "Wheels", amount: 500, reason: :replaced }]
  expect fund.shares == [600, 0]
  expect fund.consent == Request { rise: 100, changed_work: [] }
}

test "the random restorations reach each kind of outcome" {
  var rng = random.new(1)
  clocks = List.filled_by(200, _ => cases.random_restoration(edit rng))
  expect clocks.count(clock => clock.payments.any(payment => payment.amount < 0)) >= 20
  expect clocks.count(clock => clock.promises.any(p => not p.covers.except_items.is_empty())) >= 20
  expect clocks.count(clock => clock.revised_work.any(item => item.replaces.size == 1)) >= 20
  expect clocks.count(clock => clock.revised_work.any(item => item.replaces.size > 1)) >= 5

  settlements = clocks.map(clock => resettle(clock))
  expect settlements.count(s => s.gap_without_consent > s.gap) >= 20

  backers = settlements.flat_map(s => s.backers)
  expect backers.count(b => b.top_up > 0) >= 20 and backers.count(b => b.repayment > 0) >= 20
  expect backers.count(b => b.without_consent is not none) >= 10
  for reason in withdrawals.Reason.all {
    expect backers.count(b => b.withdrawn.any(share => share.reason == reason)) >= 10
  }

  requests = backers.filter_map(b => b.consent)
  expect requests.count(request => request.rise == 0) >= 10
  expect requests.count(request => request.changed_work.is_empty()) >= 10
  expect requests.count(request => request.changed_work.size > 1) >= 10
}

test "a settlement matches the model" (seed: u64) {
  var rng = random.new(seed)
  for _ in 0..10 {
    clock = cases.random_restoration(edit rng)
    settlement = resettle(clock)
    expect settlement == model.resettle(clock)
    if settlement.backers.all(b => b.consent is none) {
      expect settlement.gap_without_consent == settlement.gap
    }
  }
}

test "a settlement matches the model when money has moved in the agreed budget" (seed: u64) {
  var rng = random.new(seed)
  for _ in 0..10 {
    clock = cases.random_revision(edit rng, cases.crowded_promises(edit rng))
    expect resettle(clock) == model.resettle(clock)
  }
}

test "when the work is unchanged, nobody is asked and nothing is withdrawn" (seed: u64) {
  var rng = random.new(seed)
  var clock = cases.random_restoration(edit rng)
  clock.revised_work = clock.agreed_work
  for edit promise in clock.promises {
    promise.covers.except_items.retain(name => clock.agreed_work.any(item => item.name == name))
  }

  rng.shuffle(edit clock.revised_work)
  for position in resettle(clock).backers {
    expect position.contribution == position.agreed
    expect position.consent is none and position.withdrawn.is_empty()
  }
}

// Sorts every list of items by name, so that two settlements can be compared whole.
fn sorted_by_item(take settlement: Settlement) -> Settlement {
  work = settlement.work
  order = List.filled_by(work.size, at => at).sorted_by(at => work[at].name[..])
  settlement.gaps = order.map(at => settlement.gaps[at])
  for edit position in settlement.backers {
    position.shares = order.map(at => position.shares[at])
    position.withdrawn.sort_by(share => share.item[..])
    if edit position.consent is some(request) {
      request.changed_work.sort_by(share => share.item[..])
    }
  }

  settlement.work.sort_by(item => item.name[..])
  settlement
}

test "the order of either work list changes no amount" (seed: u64) {
  var rng = random.new(seed)
  for _ in 0..10 {
    var clock = cases.random_restoration(edit rng)
    expected = sorted_by_item(resettle(clock))
    rng.shuffle(edit clock.agreed_work)
    rng.shuffle(edit clock.revised_work)
    expect sorted_by_item(resettle(clock)) == expected
  }
}

test "the largest cost that fits is resettled exactly" {
  most = Money(Amount.units(Int.max_value()))
  promises = [
    fixed("Ann", 1_000_000_000_000_000),
    matching("Trust", 100, ["Ann"]),
    for_repairs(percentage("Fund", 100)),
    fixed("Town", most),
  ]

  work = [
    repair("Dial", 40_000_000_000_000_000),
    replacement("Wheels", most - 40_000_000_000_000_000),
  ]
  settlement = resettle(restoration_of(promises, [repair("Dial", most)], work))
  expect settlement.backers.map(b => b.contribution) == [
    1_000_000_000_000_000,
    1_000_000_000_000_000,
    40_000_000_000_000_000,
    50_233_720_368_547_758.07,
  ]
}
