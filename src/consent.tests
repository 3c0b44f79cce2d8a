import ./samples {
  capped, fixed, for_repairs, matching, percentage, remainder, repair, replacement, restoration_of,
}
import ./settlement { resettle }

fn asked(promise: Promise, revised_work: [Item]) -> Request? {
  resettle(restoration_of([promise], [repair("Wheels", 1000)], revised_work)).backers[0].consent
}

test "a rise needs consent, and a fall doesn't" {
  town = percentage("Town", 50)
  expect asked(town, [repair("Wheels", 1000.02)]) == Request { rise: 0.01, changed_work: [] }
  expect asked(town, [repair("Wheels", each(1000, 800))]) is none
}

test "a rise that was allowed in advance needs none" {
  town = Promise { ..percentage("Town", 50), allows_rise: 100 }
  expect asked(town, [repair("Wheels", 1200)]) is none
  expect asked(town, [repair("Wheels", 1300)]) == Request { rise: 50, changed_work: [] }
}

test "new or changed work needs consent even if the sum is the same" {
  item = each(replacement("Wheels", 1000), repair("Dial", 1000), Item {
    ..repair("Wheels", 1000),
    kind: "bells",
  })

  expect asked(fixed("Ann", 200), [item])
    == Request { rise: 0, changed_work: [Share { item: item.name, amount: 200 }] }
  expect asked(Promise { ..fixed("Ann", 200), allows_changed_work: true }, [item]) is none
}

test "a backer isn't asked about work that it doesn't pay for" {
  expect asked(for_repairs(fixed("Fund", 200)), [replacement("Wheels", 1000)]) is none
}

test "what a backer declines falls to later backers, and then to the owner" {
  promises = [percentage("Fund", 50), capped(remainder("Town"), 900)]
  var clock = restoration_of(promises, [repair("Wheels", 1000)], [repair("Wheels", 1600)])
  hoped = resettle(clock)
  expect (hoped.gap, hoped.gap_without_consent) == (0, 600)

  clock.declined.add("Fund")
  settlement = resettle(clock)
  expect settlement.backers.map(b => (b.contribution, b.consent?.rise)) == [(500, none), (900, 400)]
  expect (settlement.gap, settlement.gap_without_consent) == (200, 600)
}

test "a donor who declines new work pays only for the agreed work, and so loses some of a match" {
  promises = [fixed("Ann", 300), matching("Trust", 100, ["Ann"])]
  agreed = [repair("Dial", 100), repair("Wheels", 900)]
  var clock = restoration_of(promises, agreed, [repair("Dial", 100), replacement("Wheels", 900)])
  clock.declined.add("Ann")
  expect resettle(clock).backers.map(b => b.shares) == [[100, 0], [0, 100]]
}

test "a backer who declines still pays what it allowed in advance" {
  most = Money(Amount.units(Int.max_value()))
  (allows_rise, expected) = each((Money(100), 600), (most, 800))
  town = Promise { ..percentage("Town", 50), allows_rise, allows_changed_work: true }
  var clock = restoration_of([town], [repair("Wheels", 1000)], [replacement("Wheels", 1600)])
  clock.declined.add("Town")
  expect resettle(clock).backers[0].contribution == Amount(expected)
}
