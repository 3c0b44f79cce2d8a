// Settlements that follow the rules, but could catch an owner out.
import ./promises { Promise, Scope }
import ./samples {
  answer_of, dial, fixed, for_kind, for_repairs, matching, moved_on, remainder, repair, replacement,
  replacing, rise_of, says_yes, shared_clock,
}
import ./settlement { Settlement, resettle }
import ./withdrawals { Withdrawal }
import ./work { Money }

fn contributions(result: Settlement) -> List<Money> { result.backers.map(b => b.contribution) }

test "what two yeses fall short by may overlap" {
  var clock = shared_clock([says_yes("Town"), says_yes("Ann")])
  clock.promises = [remainder("Fund"), remainder("Town"), fixed("Ann", 1500)]
  clock.revised_work = clock.agreed_work + [dial("Hands", 2000)]
  clock.declined.add("Fund")
  result = resettle(clock)
  expect contributions(result) == [14_000, 0, 0] and result.gap == 2000
  expect result.backers.map(b => b.beyond_yes) == [none, 2000, 1500]
}

test "the gap can be smaller if nobody consents" {
  var clock = shared_clock()
  clock.promises = [
    for_kind(remainder("Fund"), "dial"),
    Promise { ..for_kind(fixed("Ann", 2000), "dial"), allows_rise: 2000 },
    Promise { ..matching("Trust", 100, ["Ann"]), allows_rise: 2000 },
  ]

  clock.revised_work = [repair("Wheels", 6000), dial("Dial", 10_000)]
  result = resettle(clock)
  expect result.backers.map(b => (b.contribution, b.consent, b.without_consent))
    == [(10_000, rise_of(2000), none), (0, none, 2000), (0, none, 2000)]
  expect (result.gap, result.gap_without_consent) == (6000, 4000)
}

test "two identical grants can lose different shares" {
  var clock = shared_clock()
  clock.promises = [
    for_repairs(fixed("Fund", 3500)),
    for_repairs(fixed("Trust", 3500)),
    for_kind(fixed("Ann", 5000), "dial"),
  ]

  clock.declined = Set.of(["Fund", "Trust"])
  result = resettle(clock)
  expect result.backers.map(b => b.withdrawn) == [
    [Withdrawal { item: "Wheels", amount: 2500, reason: :replaced }],
    [Withdrawal { item: "Wheels", amount: 1500, reason: :replaced }],
    [],
  ]
  expect contributions(result) == [1000, 2000, 5000] and result.gap == 9500
}

test "an exclusion reaches only the item that has `replaces`, unless it names the other too" {
  var clock = shared_clock()
  clock.promises = [
    Promise {
      ..fixed("Trust", 12_000),
      covers: Scope { except_items: Set.of(["Wheels"]) },
      allows_changed_work: true,
    },
  ]

  clock.revised_work = [
    replacing("Great wheel", 5000, ["Wheels"]),
    replacement("Escape wheel", 4500),
    dial("Dial", 8000),
  ]

  trust = resettle(clock).backers[0]
  expect (trust.contribution, trust.consent) == (12_000, rise_of(4000))
  expect trust.shares == [0, 4320, 7680]

  clock.promises[0].covers.except_items.add("Escape wheel")
  result = resettle(clock)
  expect contributions(result) == [8000] and result.backers[0].consent is none
  expect result.gap == 9500
}

test "a repair that stays listed at 0 withdraws nothing" {
  var clock = shared_clock()
  clock.revised_work = [repair("Wheels", 0), replacement("New wheels", 9500), dial("Dial", 8000)]
  clock.declined.add("Fund")
  result = resettle(clock)
  expect result.backers.all(b => b.withdrawn.is_empty())
  expect contributions(result) == [7000, 10_500] and result.backers[1].consent is not none
  expect (result.gap, result.gap_without_consent) == (0, 9500)
}

test "a revision in between can cancel a withdrawal" {
  var clock = shared_clock()
  clock.kinds.add("case")
  clock.revised_work = clock.agreed_work
  clock.revised_work[0].kind = "case"
  clock = moved_on(clock)
  clock.revised_work[0].treatment = :replacement
  clock.revised_work[0].cost = 9500
  clock.declined.add("Fund")

  result = resettle(clock)
  earlier = result.history[0]
  expect earlier.backers.map(b => b.contribution) == [7000, 1000] and earlier.gap == 6000
  expect earlier.backers.all(b => b.withdrawn.is_empty())
  expect result.backers.all(b => b.withdrawn.is_empty()) and result.backers[0].contribution == 7000
}

test "a yes covers a later edit to its revision, and a written answer fixes the sum" {
  var clock = shared_clock([says_yes("Fund"), says_yes("Town")])
  clock.revised_work[0].cost = 12_000
  plain = resettle(clock)
  expect contributions(plain) == [7000, 13_000] and plain.gap == 0

  clock.answers[1] = answer_of("Town", 10_500, ["Wheels"])
  written = resettle(clock)
  expect contributions(written) == [7000, 10_500] and written.gap == 2500
  expect written.backers[1].beyond_yes is none
}

test "an empty list of kinds covers no work" {
  var clock = shared_clock()
  clock.revised_work = clock.agreed_work
  clock.promises[0].covers.kinds = Set()
  result = resettle(clock)
  expect contributions(result) == [0, 14_000] and result.backers[1].consent is none
}

test "a match of nobody pays nothing" {
  var clock = shared_clock()
  clock.revised_work = clock.agreed_work
  clock.promises.insert(1, matching("Trust", 100, []))
  expect contributions(resettle(clock)) == [7000, 0, 7000]
}
