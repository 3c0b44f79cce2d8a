import ./restoration { Payment }
import ./samples { capped, fixed, percentage, repair, revision }

test "an overrun asks for top-ups, and leaves the rest to the owner" {
  promises = [capped(percentage("Fund", 50), 700), fixed("Ann", 200)]
  var clock = revision(promises, [repair("Wheels", 1000)], [repair("Wheels", 1600)])
  clock.payments = [Payment { backer: "Fund", amount: 450 }, Payment { backer: "Ann", amount: 200 }]

  settlement = resettle(clock)
  expect (settlement.agreed_cost, settlement.revised_cost, settlement.gap) == (1000, 1600, 700)
  expect settlement.backers.map(b => (b.agreed, b.contribution)) == [(500, 700), (200, 200)]
  expect settlement.backers.map(b => (b.top_up, b.repayment)) == [(250, 0), (0, 0)]
}

test "canceled work is repaid in full" {
  var clock = revision([fixed("Ann", 200)], [repair("Wheels", 1000)], [])
  clock.payments = [Payment { backer: "Ann", amount: 200 }]
  expect resettle(clock).backers.map(b => (b.top_up, b.repayment)) == [(0, 200)]
}

test "a restoration with a mistake isn't resettled" {
  expect resettle(revision([fixed("Ann", 1), fixed("Ann", 2)], [], [])) fails :repeated_backer(_)
}
