// The shares of a backer whose money has moved over for a later one.
import random
import ./cases
import ./funding { fund }
import ./model
import ./promises { Promise }
import ./restoration { Restoration }
import ./samples { dial, fixed, for_kind, for_repairs, remainder, repair, restoration_of }
import ./settlement { Settlement, resettle }
import ./withdrawals { Withdrawal }
import ./work { Item, Money, Name }

// One part becomes a replacement at the same cost, and the Fund declines.
fn with_replaced(part: Name, promises: [Promise], agreed: [Item]) -> Restoration {
  revised = agreed.map(item => if item.name == part {
    Item { ..item, treatment: :replacement }
  } else {
    item
  })

  Restoration { ..restoration_of(promises, agreed, revised), declined: Set.of(["Fund"]) }
}

// Ann pays for all of the dial, so the Fund's money moves to the pendulum and the part.
fn crowded_dial(dial_cost: Money, pendulum_cost: Money, part: Name) -> Settlement {
  promises = [for_repairs(fixed("Fund", 1000)), for_kind(remainder("Ann"), "dial")]
  agreed = [dial("Dial", dial_cost), repair("Pendulum", pendulum_cost), repair(part, 1000)]
  resettle(with_replaced(part, promises, agreed))
}

test "money that has to move fills the other items in proportion, whatever they're called" {
  part: Name = each("Wheels", "Arbors")
  even = crowded_dial(9800, 1000, part)
  expect even.backers[0].withdrawn == [Withdrawal { item: part, amount: 500, reason: :replaced }]
  expect (even.backers[0].contribution, even.gap) == (500, 1500)

  uneven = crowded_dial(6000, 3000, part)
  expect uneven.backers[0].withdrawn == [Withdrawal { item: part, amount: 250, reason: :replaced }]
  expect (uneven.backers[0].contribution, uneven.gap) == (750, 3250)
}

test "it leaves the later backer's items in proportion, whatever they're called" {
  part: Name = each("Hands", "Arms")
  promises = [for_repairs(fixed("Fund", 4000)), for_kind(fixed("Ann", 3000), "dial")]
  agreed = [dial("Dial", 3000), dial(part, 1000), repair("Wheels", 4000)]
  expect fund(promises, agreed).accounts[0].shares == [750, 250, 3000]

  result = resettle(with_replaced(part, promises, agreed))
  expect result.backers[0].withdrawn == [Withdrawal { item: part, amount: 250, reason: :replaced }]
  expect result.backers.map(b => b.contribution) == [3750, 3000]
  expect result.gap == 1250
}

// Every sum is 100,000 times as large, so that odd pennies can be told from anything more.
fn enlarged(take clock: Restoration) -> Restoration {
  for edit item in clock.agreed_work { item.cost *= 100_000 }
  for edit item in clock.revised_work { item.cost *= 100_000 }
  for edit promise in clock.promises {
    if edit promise.terms is :fixed(terms) { terms.sum *= 100_000 }
    if edit promise.cap is some(cap) { cap *= 100_000 }
    promise.allows_rise *= 100_000
  }

  clock
}

// The new names sort in a random order.
fn renamed(edit rng: random.Rng, take clock: Restoration) -> Restoration {
  var names = Set.of((clock.agreed_work + clock.revised_work).map(item => item.name)).keys()
  rng.shuffle(edit names)
  for edit item in clock.agreed_work { item.name = numbered(item.name, names) }
  for edit item in clock.revised_work {
    item.name = numbered(item.name, names)
    item.replaces = item.replaces.map(name => numbered(name, names))
  }

  for edit promise in clock.promises {
    promise.covers.except_items =
      Set.of(promise.covers.except_items.map(name => numbered(name, names)))
  }

  clock
}

fn numbered(name: Name, names: [Name]) -> Name { "Part {names.find(name) else panic("unlisted")}" }

// The agreed shares, and every amount in the settlement that follows from them.
fn amounts(clock: Restoration) -> List<Money> {
  result = resettle(clock)
  var all = fund(clock.promises, clock.agreed_work).accounts.flat_map(account => account.shares)
  all += result.gaps + [result.gap, result.gap_without_consent]
  for b in result.backers {
    all += b.shares + [b.contribution, b.top_up, b.repayment, b.consent?.rise else 0]
    all += clock.agreed_work.map(
      item => b.withdrawn.first_where(line => line.item == item.name)?.amount else 0
    )
  }

  all
}

// Seven backers make at most 49 spreads for each work list, and each is out by less than a penny.
test "unless money moves through two backers or more, renaming moves only odd pennies" (seed: u64) {
  var rng = random.new(seed)
  for round in 0..20 {
    promises = if round % 2 == 0 {
      cases.random_promises(edit rng)
    } else {
      cases.crowded_promises(edit rng)
    }

    clock = enlarged(cases.random_revision(edit rng, promises))
    if model.has_chain(clock) { continue }
    expected = amounts(clock)
    for at, amount in amounts(renamed(edit rng, clock)) {
      expect (amount - expected[at]).abs() < 1.00
    }
  }
}

test "the crowded restorations have money that moves through two backers, but mostly don't" {
  var rng = random.new(1)
  clocks =
    List.filled_by(400, _ => cases.random_revision(edit rng, cases.crowded_promises(edit rng)))
  expect 20 <= clocks.count(clock => model.has_chain(clock)) <= 200
}
