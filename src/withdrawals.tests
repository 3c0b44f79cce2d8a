import ./promises { Promise }
import ./restoration { Restoration }
import ./samples {
  dial, fixed, for_repairs, matching, percentage, repair, replacement, restoration_of, rise_of,
  tower_clock,
}
import ./settlement { resettle }
import ./work { index_of }

fn reasons(scope: Scope, share: Money, revised: [Item]) -> List<Reason> {
  find(scope, [repair("Wheels", 100)], [share], revised, index_of(revised)).map(each => each.reason)
}

test "a withdrawal says why" {
  repairs = Scope { treatments: [:repair] }
  expect reasons(repairs, 50, [replacement("Wheels", 100)]) == [:replaced]
  expect reasons(repairs, 50, [Item { ..repair("Wheels", 9), treatment: :other }])
    == [:reclassified]
  expect reasons(repairs, 50, []) == [:dropped]
}

test "a replacement isn't blamed when the item's new kind is what's excluded" {
  revised = [Item { ..replacement("Wheels", 100), kind: "bells" }]
  expect reasons(Scope { except_kinds: Set.of(["bells"]) }, 50, revised) == [:reclassified]
}

test "nothing is withdrawn from a backer who still covers the item, or who had no share" {
  expect reasons(Scope {}, 50, [replacement("Wheels", 100)]) == []
  expect reasons(Scope { treatments: [:repair] }, 0, [replacement("Wheels", 100)]) == []
}

test "a backer who declines is repaid its withdrawn share" {
  var clock = tower_clock()
  clock.declined.add("Fund")
  result = resettle(clock)
  fund = result.backers[0]
  expect fund.withdrawn == [Withdrawal { item: "Wheels", amount: 3000, reason: :replaced }]
  expect (fund.agreed, fund.contribution, fund.repayment) == (7000, 4000, 3000)
  expect fund.consent is none
  expect result.gap == 13_500
}

test "spending a withdrawn share on other work is a rise, even if changed work is allowed" {
  var clock = tower_clock()
  clock.promises[0].allows_changed_work = each(false, true)
  clock.revised_work[0].treatment = each(:replacement, :other)
  result = resettle(clock)
  expect result.backers[0].contribution == 7000
  expect result.backers[0].consent == rise_of(3000)
  expect (result.gap, result.gap_without_consent) == (10_500, 13_500)
}

test "a rise that was allowed in advance may spend a withdrawn share" {
  var clock = tower_clock()
  clock.promises[0].allows_rise = 1000
  part = resettle(clock)
  expect part.backers[0].consent == rise_of(2000)
  expect part.gap_without_consent == 12_500

  clock.promises[0].allows_rise = 3000
  whole = resettle(clock)
  expect whole.backers[0].contribution == 7000 and whole.backers[0].consent is none
  expect (whole.gap, whole.gap_without_consent) == (10_500, 10_500)
}

test "a percentage grant is asked before a dearer repair takes up its withdrawn share" {
  var clock = Restoration { ..tower_clock(), promises: [for_repairs(percentage("Fund", 50))] }
  fund = resettle(clock).backers[0]
  expect (fund.contribution, fund.repayment) == (4000, 3000) and fund.consent is none

  clock.revised_work[1].cost = 12_000
  result = resettle(clock)
  expect result.backers[0].contribution == 6000
  expect result.backers[0].consent == rise_of(2000)
  expect (result.gap, result.gap_without_consent) == (15_500, 17_500)
}

test "a match falls with the share that's withdrawn from a backer who declines" {
  var clock = tower_clock()
  clock.promises.push(Promise { ..matching("Trust", 100, ["Fund"]), allows_changed_work: true })
  clock.declined.add("Fund")
  result = resettle(clock)
  expect result.backers.map(b => (b.agreed, b.contribution)) == [(7000, 4000), (7000, 4000)]
  expect result.backers.all(b => b.consent is none)
  expect result.gap == 9500
}

test "a dropped item's share is listed, and may pay for other work unasked" {
  result = resettle(tower_clock([dial("Dial", 8000)]))
  fund = result.backers[0]
  expect fund.withdrawn == [Withdrawal { item: "Wheels", amount: 3000, reason: :dropped }]
  expect fund.shares == [7000] and fund.consent is none
  expect (result.gap, result.gap_without_consent) == (1000, 1000)
}

// Returns one of the six orders of three items.
fn in_order(items: [Item], first: Int, step: Int) -> List<Item> {
  List.filled_by(3, at => items[(first + at * step) % 3])
}

test "the odd penny of a withdrawn share doesn't depend on the order of either list" {
  agreed = [repair("Dial", 100), repair("Hands", 100), repair("Wheels", 100)]
  revised = [repair("Dial", 100), repair("Hands", 100), replacement("Wheels", 100)]
  var clock = restoration_of(
    [for_repairs(fixed("Fund", 100))],
    in_order(agreed, each(0..3), each(1, 2)),
    in_order(revised, each(0..3), each(1, 2)),
  )

  clock.declined.add("Fund")
  fund = resettle(clock).backers[0]
  expect fund.withdrawn == [Withdrawal { item: "Wheels", amount: 33.33, reason: :replaced }]
  expect fund.contribution == 66.67
}

test "the share that's withdrawn from a grant that moved over doesn't depend on the order" {
  // Ann pays for all of the dial, so the Fund's 30 for it moves to the hands and the wheels.
  ann = Promise { ..fixed("Ann", 100), covers: Scope { except_items: Set.of(["Hands", "Wheels"]) } }
  agreed = [repair("Dial", 100), repair("Hands", 100), repair("Wheels", 100)]
  var clock = restoration_of(
    [for_repairs(fixed("Fund", 90)), ann],
    in_order(agreed, each(0..3), each(1, 2)),
    [repair("Dial", 100), repair("Hands", 100), replacement("Wheels", 100)],
  )

  clock.declined.add("Fund")
  expect resettle(clock).backers.map(b => b.contribution) == [45, 100]
}
