// The shares that a revision takes away. Throughout, `previous_work` is the list just before it,
// which is the agreed work only for the first revision.
import ./promises { Scope, is_excluded }
import ./work { Item, Money, Name, continues, is_index_of, is_unambiguous }

pub type Reason =
  | replaced      // The part is now to be replaced, which the promise doesn't cover.
  | reclassified  // The item changed in some other way, and the promise no longer covers it.
  | dropped       // The item isn't in the revised list, and nothing there replaces it.

// `item` is the name in the previous list, and `amount` is the share that the backer had there.
pub data Withdrawal { item: Name, amount: Money, reason: Reason }

// Adds up a backer's shares of the previous items that continue, but are no longer covered.
pub spec fn lost_shares(
  scope: Scope,
  previous_work: [Item],
  shares: [Money],
  revised_work: [Item],
) -> Int {
  claim 0 <= result <= shares.sum().units

  last = min(previous_work.size, shares.size) - 1
  if last < 0 { return 0 }
  is_lost = any now in revised_work {
    continues(now, previous_work[last].name) and is_excluded(scope, now)
  }

  lost_shares(scope, previous_work[..last], shares[..last], revised_work)
    + if is_lost { shares[last].units } else { 0 }
}

// The lines that a backer is shown: one for each of its shares of a previous item that was dropped,
// or that it no longer covers, in the order of the previous list.
pub spec fn lost_lines(
  scope: Scope,
  previous_work: [Item],
  shares: [Money],
  revised_work: [Item],
) -> [Withdrawal] {
  last = min(previous_work.size, shares.size) - 1
  if last < 0 { return [] }
  earlier = lost_lines(scope, previous_work[..last], shares[..last], revised_work)
  reason = why_lost(scope, previous_work[last], revised_work) else return earlier
  if shares[last] == 0 { return earlier }
  earlier + [Withdrawal { item: previous_work[last].name, amount: shares[last], reason }]
}

// A replacement is blamed only if the promise would have covered the item without it.
pub spec fn why_lost(scope: Scope, before: Item, revised_work: [Item]) -> Reason? {
  now = revised_work.first_where(item => continues(item, before.name)) else return :dropped
  if not is_excluded(scope, now) { return none }
  unreplaced = Item { ..before, kind: now.kind }
  if now.treatment == :replacement and not is_excluded(scope, unreplaced) {
    :replaced
  } else {
    :reclassified
  }
}

// Adds up the shares that are shown as replaced or reclassified.
pub spec fn deducted(withdrawn: [Withdrawal]) -> Int {
  withdrawn.sum(share => if share.reason == :dropped { 0 } else { share.amount.units })
}

// `shares` has the backer's part of each previous item, and `index` finds the revised items by
// name.
pub fn find(
  scope: Scope,
  previous_work: [Item],
  shares: [Money],
  revised_work: [Item],
  index: Map<Name, Int>,
) -> List<Withdrawal> {
  require shares.size == previous_work.size
  proved require is_index_of(index, revised_work)

  claim every at, item in previous_work {
    every now in revised_work {
      if shares[at] > 0 and continues(now, item.name) and is_excluded(scope, now) {
        any each in result {
          each.item == item.name and each.amount == shares[at] and each.reason != :dropped
        }
      }
    }
  }

  claim every each in result {
    every now in revised_work {
      if continues(now, each.item) { is_excluded(scope, now) }
    }
  }

  claim result == lost_lines(scope, previous_work, shares, revised_work)
  claim deducted(result) == lost_shares(scope, previous_work, shares, revised_work)

  // An item may replace many, so its exclusions are looked up just once.
  is_covered = revised_work.map(item => scope.includes(item))
  var found = List<Withdrawal>()
  for at, item in previous_work {
    invariant found == lost_lines(scope, previous_work[..at], shares[..at], revised_work)
    invariant deducted(found) == lost_shares(scope, previous_work[..at], shares[..at], revised_work)

    if shares[at] == 0 { continue }
    var reason = Reason.dropped
    if index.get(item.name) is some(now) {
      if is_covered[now] { continue }
      reason = why_uncovered(scope, item, revised_work[now])
    }

    found.push(Withdrawal { item: item.name, amount: shares[at], reason })
  }

  found
}

// Returns what comes off the backer's limit. A dropped item's share doesn't.
pub fn deduction(withdrawn: [Withdrawal]) -> Money {
  claim result.units == deducted(withdrawn)

  withdrawn.sum(share => if share.reason == :dropped { Money(0) } else { share.amount })
}

fn why_uncovered(scope: Scope, before: Item, now: Item) -> Reason {
  is_replaced = now.treatment == :replacement and scope.includes(Item { ..before, kind: now.kind })
  if is_replaced { :replaced } else { :reclassified }
}

// A backer has no share in what it excludes, so it loses none of the first `count` if nothing
// changes.
pub proof fn none_if_unchanged(scope: Scope, work: [Item], shares: [Money], count: Int) {
  require shares.size == work.size, 0 <= count <= work.size, is_unambiguous(work)
  require every at, item in work { shares[at] == 0 or not is_excluded(scope, item) }

  claim lost_lines(scope, work[..count], shares[..count], work).is_empty()

  if count > 0 { none_if_unchanged(scope, work, shares, count - 1) }
}
