// A slow model of the contributions, which calls none of the library's code. It works in pennies.
import ./promises { Promise }
import ./restoration { Restoration }
import ./work { Amount, Item, Money, Name }

// Gives each backer in turn the most that's due and that could be placed on the work. It places no
// money. By the max-flow min-cut theorem, totals can be placed exactly when no group of backers
// gives more than the work has room for from that group, so it tries every group.
pub fn contributions(promises: [Promise], work: [Item]) -> List<Money> {
  var totals = List<Int>()
  for backer, promise in promises {
    var total = due(promise, promises, totals)
    for group in 0..(1 << backer) {
      others = List.filled_by(backer, at => at).filter(at => ((group >> at) & 1) == 1)
      room = work.sum(item => {
        offered = limit(promise, item) + others.sum(other => limit(promises[other], item))
        min(offered, item.cost.units)
      })

      total = min(total, room - others.sum(other => totals[other]))
    }

    totals.push(total)
  }

  totals.map(total => Money(Amount.units(total)))
}

// The most that each backer pays unasked. The model places no money, so it's given each backer's
// shares of the agreed items.
pub fn ceilings(restoration: Restoration, agreed_shares: [List<Money>]) -> List<Money> {
  var totals = contributions(restoration.promises, restoration.agreed_work)
  for backer, promise in restoration.promises {
    for at, before in restoration.agreed_work {
      if restoration.revised_work.any(now => now.name == before.name and not covers(promise, now)) {
        totals[backer] -= agreed_shares[backer][at]
      }
    }

    totals[backer] += promise.allows_rise
  }

  totals
}

// The contributions to the revised work, when these backers pay only what they agreed or allowed.
pub fn revised_contributions(
  restoration: Restoration,
  unasked: [Money],
  declining: [Name],
) -> List<Money> {
  var promises = copy restoration.promises
  for at in 0..promises.size {
    edit promise = promises[at]
    if not declining.has(promise.backer) { continue }
    ceiling = unasked[at]
    if (promise.cap else ceiling) >= ceiling { promise.cap = ceiling }
    for item in restoration.revised_work {
      is_same = restoration.agreed_work.any(before => Item { ..before, cost: item.cost } == item)
      if not is_same and not promise.allows_changed_work {
        promise.covers.except_items.add(item.name)
      }
    }
  }

  contributions(promises, restoration.revised_work)
}

fn due(promise: Promise, promises: [Promise], totals: [Int]) -> Int {
  offered = match promise.terms {
    :fixed(terms) => terms.sum.units
    :matching(terms) => {
      var matched = 0
      for at, total in totals {
        if terms.of.has(promises[at].backer) { matched += total }
      }

      matched * terms.percent.units / 1_000_000
    }
    :percentage(_) | :remainder => Int.max_value()
  }

  if promise.cap is some(cap) { min(offered, cap.units) } else { offered }
}

fn covers(promise: Promise, item: Item) -> Bool {
  scope = promise.covers
  (scope.kinds?.has(item.kind) else true)
    and (scope.treatments?.has(item.treatment) else true)
    and not scope.except_kinds.has(item.kind)
    and not scope.except_items.has(item.name)
}

fn limit(promise: Promise, item: Item) -> Int {
  if not covers(promise, item) { return 0 }
  :percentage(terms) = promise.terms else return item.cost.units
  item.cost.units * terms.percent.units / 1_000_000
}
