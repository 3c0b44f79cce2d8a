// The shares of a backer whose money has moved over for a later one.
import ./funding { fund }
import ./promises { Promise }
import ./restoration { Restoration }
import ./samples { dial, fixed, for_kind, for_repairs, remainder, repair, revision }
import ./settlement { Settlement, resettle }
import ./withdrawals { Withdrawal }
import ./work { Item, Money, Name }

// One part becomes a replacement at the same cost, and the Fund declines.
fn with_replaced(part: Name, promises: [Promise], agreed: [Item]) -> Restoration {
  revised = agreed.map(item => if item.name == part {
    Item { ..item, treatment: :replacement }
  } else {
    item
  })

  Restoration { ..revision(promises, agreed, revised), declined: Set.of(["Fund"]) }
}

// Ann pays for all of the dial, so the Fund's money moves to the pendulum and the part.
fn crowded_dial(dial_cost: Money, pendulum_cost: Money, part: Name) -> Settlement {
  promises = [for_repairs(fixed("Fund", 1000)), for_kind(remainder("Ann"), "dial")]
  agreed = [dial("Dial", dial_cost), repair("Pendulum", pendulum_cost), repair(part, 1000)]
  resettle(with_replaced(part, promises, agreed))
}

test "money that has to move fills the other items in proportion, whatever they're called" {
  part: Name = each("Wheels", "Arbors")
  even = crowded_dial(9800, 1000, part)
  expect even.backers[0].withdrawn == [Withdrawal { item: part, amount: 500, reason: :replaced }]
  expect (even.backers[0].contribution, even.gap) == (500, 1500)

  uneven = crowded_dial(6000, 3000, part)
  expect uneven.backers[0].withdrawn == [Withdrawal { item: part, amount: 250, reason: :replaced }]
  expect (uneven.backers[0].contribution, uneven.gap) == (750, 3250)
}

test "it leaves the later backer's items in proportion, whatever they're called" {
  part: Name = each("Hands", "Arms")
  promises = [for_repairs(fixed("Fund", 4000)), for_kind(fixed("Ann", 3000), "dial")]
  agreed = [dial("Dial", 3000), dial(part, 1000), repair("Wheels", 4000)]
  expect fund(promises, agreed).accounts[0].shares == [750, 250, 3000]

  result = resettle(with_replaced(part, promises, agreed))
  expect result.backers[0].withdrawn == [Withdrawal { item: part, amount: 250, reason: :replaced }]
  expect result.backers.map(b => b.contribution) == [3750, 3000]
  expect result.gap == 1250
}
