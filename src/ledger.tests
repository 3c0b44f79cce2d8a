fn two_backers() -> Ledger {
  var ledger = Ledger.new([100, 40])
  ledger.open_account([70, 40])
  ledger.open_account([100, 0])
  ledger
}

test "a payment stops at the backer's ceiling, and at the item's cost" {
  var ledger = two_backers()
  expect ledger.pay(0, 0, 500) == 70
  expect ledger.pay(1, 0, 500) == 30
  expect ledger.pay(1, 1, 500) == 0
  expect ledger.gaps == [0, 40]
}

test "shifting money reopens a gap and keeps the backer's total" {
  var ledger = two_backers()
  _ = ledger.pay(0, 0, 60)
  expect ledger.shift(0, 0, 1, 500) == 40
  expect ledger.accounts[0] == Account { ceilings: [70, 40], shares: [20, 40], total: 60 }
  expect ledger.gaps == [80, 0]
}

test "money isn't shifted to an item that its backer excludes" {
  var ledger = two_backers()
  _ = ledger.pay(1, 0, 60)
  expect ledger.shift(1, 0, 1, 10) == 0
}

test "taking over a share moves money between two backers, and leaves the gaps alone" {
  var ledger = two_backers()
  _ = ledger.pay(0, 0, 60)
  _ = ledger.pay(0, 1, 40)
  expect (ledger.takeable(1, 0, 0), ledger.takeable(1, 0, 1)) == (60, 0)
  ledger.take_over(1, 0, 0, 25)
  expect ledger.accounts.map(account => account.shares) == [[35, 40], [25, 0]]
  expect ledger.gaps == [40, 0]
}
