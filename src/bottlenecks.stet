// Why a backer can pay no more: it's in a group that has filled all the work that's open to it.
// This is the cut of the max-flow min-cut theorem. Only proofs use this module.
//
// A group has a flag for each backer, from the first one on.
import ./ledger { Account, Ledger, has_added, has_same_ceilings }
import ./promises { Promise, is_at_ceilings, largest_share }
import ./work { Item, Money }

// On each item, the group's backers are all at their ceilings, or pay for all of it between them.
pub spec fn is_boxed_in(ledger: Ledger, group: [Bool]) -> Bool {
  group.size == ledger.accounts.size and every item in 0..ledger.costs.size {
    (every backer, account in ledger.accounts {
      if group[backer] { account.shares[item] == account.ceilings[item] }
    })
      or (ledger.gaps[item] == 0 and every backer, account in ledger.accounts {
        if not group[backer] { account.shares[item] == 0 }
      })
  }
}

// Whether no moving of anyone's money could make room for this backer.
pub spec fn is_stuck(ledger: Ledger, backer: Int) -> Bool {
  any group: List<Bool> { group.get(backer) == true and is_boxed_in(ledger, group) }
}

pub proof fn is_stuck_in(ledger: Ledger, backer: Int, group: List<Bool>) {
  require group.get(backer) == true, is_boxed_in(ledger, group)

  claim is_stuck(ledger, backer)
}

// A backer who pays the sum of its ceilings is a group by itself.
pub proof fn is_stuck_at_ceilings(ledger: Ledger, backer: Int) {
  require 0 <= backer < ledger.accounts.size
  require ledger.accounts[backer].total == ledger.accounts[backer].ceilings.sum()

  claim is_stuck(ledger, backer)

  spec account = ledger.accounts[backer]
  prove every item in 0..ledger.costs.size { account.shares[item] == account.ceilings[item] }
  is_stuck_in(ledger, backer, range_list(0, ledger.accounts.size).map(at => at == backer))
}

// Whether the account is at its ceiling on every item but those that are marked.
pub spec fn is_confined(account: Account, items: [Bool]) -> Bool {
  account.shares.size == items.size
    and account.ceilings.size == items.size
    and every item, is_marked in items {
      is_marked or account.shares[item] == account.ceilings[item]
    }
}

// Whether the marked items are paid for, by backers whose money can go nowhere else.
pub spec fn are_closed(ledger: Ledger, items: [Bool]) -> Bool {
  items.size == ledger.costs.size and every item, is_marked in items {
    if is_marked {
      ledger.gaps[item] == 0 and every account in ledger.accounts {
        account.shares[item] == 0 or is_confined(account, items)
      }
    }
  }
}

// What the group's backers give in all.
spec fn given(group: [Bool], totals: [Money]) -> Int {
  range_list(0, min(group.size, totals.size))
    .sum(at => if group[at] { totals[at].units } else { 0 })
}

// A backer's share of an item, if it's in the group.
spec fn member_share(group: [Bool], ledger: Ledger, backer: Int, item: Int) -> Int {
  account = ledger.accounts.get(backer) else return 0
  if group.get(backer) == true { account.shares.get(item)?.units else 0 } else { 0 }
}

// What the group pays for one item.
spec fn placed(group: [Bool], ledger: Ledger, item: Int) -> Int {
  range_list(0, group.size).sum(backer => member_share(group, ledger, backer, item))
}

// What its backers' promises would let them pay for it, if it cost enough.
spec fn offered(group: [Bool], promises: [Promise], item: Item) -> Int {
  range_list(0, min(group.size, promises.size))
    .sum(at => if group[at] { largest_share(promises[at], item) } else { 0 })
}

// The most that the group could pay for it.
spec fn room(group: [Bool], promises: [Promise], item: Item) -> Int {
  min(offered(group, promises, item), item.cost.units)
}

// Whether the last of these totals is that of a backer in a group that fills its room. Unlike
// `is_stuck`, this doesn't say where the money lies, so it stays true as later backers move it.
pub spec fn has_no_room(totals: [Money], promises: [Promise], work: [Item]) -> Bool {
  any group: List<Bool> { fills_room(group, totals, promises, work) }
}

spec fn fills_room(group: [Bool], totals: [Money], promises: [Promise], work: [Item]) -> Bool {
  group.size == totals.size
    and group.last() == true
    and given(group, totals) == work.sum(item => room(group, promises, item))
}

// Whether the ledger is for this work, and no share in it is above what its promise allows.
pub spec fn is_placed_on(ledger: Ledger, promises: [Promise], work: [Item]) -> Bool {
  ledger.costs == work.map(item => item.cost)
    and ledger.accounts.size <= promises.size
    and every backer, account in ledger.accounts {
      every at, item in work {
        account.shares[at].units <= largest_share(promises[backer], item)
      }
    }
}

// Whether the ledger's ceilings are exactly those of the promises.
pub spec fn has_ceilings_of(ledger: Ledger, promises: [Promise], work: [Item]) -> Bool {
  ledger.costs == work.map(item => item.cost)
    and ledger.accounts.size <= promises.size
    and every backer, account in ledger.accounts {
      every at, item in work {
        account.ceilings[at].units == largest_share(promises[backer], item)
      }
    }
}

proof fn adds_up_by_item(group: [Bool], ledger: Ledger) {
  require group.size <= ledger.accounts.size

  claim given(group, ledger.totals())
    == range_list(0, ledger.costs.size).sum(item => placed(group, ledger, item))

  spec backers = range_list(0, group.size)
  spec items = range_list(0, ledger.costs.size)
  prove every backer in backers {
    items.sum(item => member_share(group, ledger, backer, item))
      == if group[backer] { ledger.totals()[backer].units } else { 0 }
  } by {
    prove if group[backer] {
      items.map(item => member_share(group, ledger, backer, item))
        == ledger.accounts[backer].shares.map(share => share.units)
    }
  }

  sum_by_rows_or_columns(
    backers,
    items,
    (backer, item) => member_share(group, ledger, backer, item),
    backer => items.sum(item => member_share(group, ledger, backer, item)),
    item => placed(group, ledger, item),
  )
}

// Closed items stay closed, however money is added or moved. Their backers can't pay more for any
// item, and give no less in all, so they pay the same for each.
pub proof fn stay_closed(after: Ledger, before: Ledger, payer: Int, amount: Money, items: [Bool]) {
  require are_closed(before, items), has_added(after, before, payer, amount)

  claim are_closed(after, items)

  group = before.accounts.map(account => is_confined(account, items))
  all = range_list(0, items.size)
  adds_up_by_item(group, before)
  adds_up_by_item(group, after)
  prove given(group, after.totals()) >= given(group, before.totals())
  prove every item in all { placed(group, after, item) <= placed(group, before, item) } by {
    cannot_gain(after, before, items, group, item)
  }

  prove every item in all { placed(group, after, item) == placed(group, before, item) }
  prove every item in all { is_kept(after, items, group, item) } by {
    cannot_gain(after, before, items, group, item)
  }
}

// Whether the group pays for all of the item if it's marked, and is at its ceilings on it
// otherwise.
spec fn is_kept(ledger: Ledger, items: [Bool], group: [Bool], item: Int) -> Bool {
  group.size == ledger.accounts.size
    and 0 <= item < min(items.size, ledger.costs.size)
    and if items[item] {
      ledger.gaps[item] == 0
        and every backer, account in ledger.accounts { group[backer] or account.shares[item] == 0 }
    } else {
      every backer, account in ledger.accounts {
        not group[backer] or account.shares[item] == account.ceilings[item]
      }
    }
}

proof fn cannot_gain(after: Ledger, before: Ledger, items: [Bool], group: [Bool], item: Int) {
  require has_same_ceilings(after, before), is_kept(before, items, group, item)

  claim placed(group, after, item) <= placed(group, before, item)
  claim if placed(group, after, item) == placed(group, before, item) {
    is_kept(after, items, group, item)
  }

  everyone = range_list(0, group.size)
  if items[item] {
    prove everyone.sum(backer => after.accounts[backer].shares[item].units)
      == after.accounts.sum(account => account.shares[item]).units
    prove placed(group, before, item) == before.costs[item].units
    sum_le(
      everyone,
      backer => member_share(group, after, backer, item),
      backer => after.accounts[backer].shares[item].units,
    )
  }
}

proof fn fits_in_room(group: [Bool], ledger: Ledger, promises: [Promise], work: [Item], at: Int) {
  require group.size <= ledger.accounts.size,
    is_placed_on(ledger, promises, work),
    0 <= at < work.size

  claim placed(group, ledger, at) <= offered(group, promises, work[at])
  claim placed(group, ledger, at) + ledger.gaps[at].units <= work[at].cost.units

  spec everyone = range_list(0, ledger.accounts.size)
  prove everyone.sum(backer => ledger.accounts[backer].shares[at].units)
    == ledger.accounts.sum(account => account.shares[at]).units
  sum_le(
    everyone,
    backer => member_share(group, ledger, backer, at),
    backer => ledger.accounts[backer].shares[at].units,
  )
}

// However the money is placed, a group gives no more than its room.
proof fn gives_at_most_room(group: [Bool], ledger: Ledger, promises: [Promise], work: [Item]) {
  require group.size <= ledger.accounts.size, is_placed_on(ledger, promises, work)

  claim given(group, ledger.totals()) <= work.sum(item => room(group, promises, item))

  adds_up_by_item(group, ledger)
  prove every at, item in work { placed(group, ledger, at) <= room(group, promises, item) } by {
    fits_in_room(group, ledger, promises, work, at)
  }
}

proof fn boxed_in_fills_item(
  group: [Bool],
  ledger: Ledger,
  promises: [Promise],
  work: [Item],
  at: Int,
) {
  require is_boxed_in(ledger, group), has_ceilings_of(ledger, promises, work), 0 <= at < work.size

  claim placed(group, ledger, at) == room(group, promises, work[at])

  fits_in_room(group, ledger, promises, work, at)
}

pub proof fn stuck_has_no_room(ledger: Ledger, promises: [Promise], work: [Item]) {
  require has_ceilings_of(ledger, promises, work), is_stuck(ledger, ledger.accounts.size - 1)

  claim has_no_room(ledger.totals(), promises, work)

  prove every group: List<Bool> {
    if is_boxed_in(ledger, group) and group.last() == true {
      fills_room(group, ledger.totals(), promises, work)
    }
  } by {
    adds_up_by_item(group, ledger)
    prove every at, item in work { placed(group, ledger, at) == room(group, promises, item) } by {
      boxed_in_fills_item(group, ledger, promises, work, at)
    }
  }
}

// If the last of `totals` has no room, it's the most that its backer gives in any ledger in which
// the earlier backers give the same.
pub proof fn no_room_is_most(totals: [Money], other: Ledger, promises: [Promise], work: [Item]) {
  spec last = totals.size - 1

  require has_no_room(totals, promises, work), is_placed_on(other, promises, work)
  require 0 < totals.size <= other.accounts.size, other.totals()[..last] == totals[..last]

  claim other.totals()[last] <= totals[last]

  prove every group: List<Bool> {
    if fills_room(group, totals, promises, work) { other.totals()[last] <= totals[last] }
  } by {
    gives_at_most_room(group, other, promises, work)
    prove given(group, other.totals()) - given(group, totals)
      == other.totals()[last].units - totals[last].units
  }
}

// A backer who has no room is at its ceiling on every item that still has a gap.
pub proof fn no_room_leaves_no_gap(backer: Int, ledger: Ledger, promises: [Promise], work: [Item]) {
  require 0 <= backer < ledger.accounts.size, is_placed_on(ledger, promises, work)
  require has_no_room(ledger.totals()[..backer + 1], promises, work)

  claim is_at_ceilings(ledger.accounts[backer].shares, ledger.gaps, promises[backer], work)

  prove every group: List<Bool> {
    if fills_room(group, ledger.totals()[..backer + 1], promises, work) {
      is_at_ceilings(ledger.accounts[backer].shares, ledger.gaps, promises[backer], work)
    }
  } by {
    adds_up_by_item(group, ledger)
    prove given(group, ledger.totals()) == given(group, ledger.totals()[..backer + 1])
    prove every at, item in work { placed(group, ledger, at) <= room(group, promises, item) } by {
      fits_in_room(group, ledger, promises, work, at)
    }

    prove every at, item in work { placed(group, ledger, at) == room(group, promises, item) }
    prove every at, item in work {
      ledger.gaps[at] == 0
        or ledger.accounts[backer].shares[at].units == largest_share(promises[backer], item)
    } by {
      fits_in_room(group, ledger, promises, work, at)
    }
  }
}
