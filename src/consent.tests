import ./samples { fixed, for_repairs, percentage, repair, replacement, revision }
import ./settlement { resettle }

fn asked(promise: Promise, revised_work: [Item]) -> Request? {
  resettle(revision([promise], [repair("Wheels", 1000)], revised_work)).backers[0].consent
}

test "a rise needs consent, and a fall doesn't" {
  town = percentage("Town", 50)
  expect asked(town, [repair("Wheels", 1000.02)]) == Request { rise: 0.01, changed_work: [] }
  expect asked(town, [repair("Wheels", each(1000, 800))]) is none
}

test "a rise that was allowed in advance needs none" {
  town = Promise { ..percentage("Town", 50), allows_rise: 100 }
  expect asked(town, [repair("Wheels", 1200)]) is none
  expect asked(town, [repair("Wheels", 1300)]) == Request { rise: 50, changed_work: [] }
}

test "new or changed work needs consent even if the sum is the same" {
  item = each(replacement("Wheels", 1000), repair("Dial", 1000), Item {
    ..repair("Wheels", 1000),
    kind: "bells",
  })

  expect asked(fixed("Ann", 200), [item])
    == Request { rise: 0, changed_work: [Share { item: item.name, amount: 200 }] }
  expect asked(Promise { ..fixed("Ann", 200), allows_changed_work: true }, [item]) is none
}

test "a backer isn't asked about work that it doesn't pay for" {
  expect asked(for_repairs(fixed("Fund", 200)), [replacement("Wheels", 1000)]) is none
}
