import ./samples { fixed, matching }

// What Ann and the Trust have paid, if one of them made these payments.
fn paid(backer: Name, amounts: [Amount]) -> List<Money> {
  promises = [fixed("Ann", 10), matching("Trust", 100, ["Ann"])]
  paid_so_far(amounts.map(amount => Payment { backer, amount }), promises)
}

test "payments are added up, less what was returned" {
  expect paid("Ann", [-2.50, 7, 3]) == [7.50, 0]
  expect paid("Trust", [7]) == [0, 7]
  expect paid("Ann", [7, -7.01]) fails :returned_too_much("Ann")
}

test "payments whose total doesn't fit are refused" {
  most = Money(Amount.units(Int.max_value()))
  expect paid("Ann", [most, 0.01]) fails :too_large
}

test "the order of a backer's payments doesn't decide whether they're refused" {
  most = Amount.units(Int.max_value())
  amounts = each([most, 5, -5], [-5, 5, most])
  expect paid("Ann", amounts) == [most, 0]
  expect paid("Ann", [-most, -most, most]) fails :returned_too_much("Ann")
}
