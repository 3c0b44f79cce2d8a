// Shares out the cost of one work list among the backers, in their agreed order.
part proofs/funding

import ./bottlenecks { has_ceilings_of, has_no_room, is_placed_on, is_stuck }
import ./ledger { Ledger }
import ./promises {
  Promise, allows_share, allows_total, given_by, is_at_ceilings, is_narrower, is_used_up, places_of,
}
import ./rerouting
import ./spreading { spread }
import ./work { Item, Money, Name, has_total_that_fits }

// Whether the ledger is for this work, and asks nothing of any backer beyond its promise.
pub spec fn keeps_promises(ledger: Ledger, promises: [Promise], work: [Item]) -> Bool {
  totals = ledger.accounts.map(account => account.total)
  ledger.costs == work.map(item => item.cost)
    and ledger.accounts.size == promises.size
    and every backer, promise in promises {
      allows_total(promise, totals[backer], promises, totals[..backer]) and every at, item in work {
        allows_share(promise, item, ledger.accounts[backer].shares[at])
      }
    }
}

// Whether some backer gives more in `totals` than in `others`, and those before it give the same.
pub spec fn is_ahead(totals: [Money], others: [Money]) -> Bool {
  any backer in 0..min(totals.size, others.size) {
    totals[..backer] == others[..backer] and totals[backer] > others[backer]
  }
}

// Whether each backer in turn gives the most that it could in any ledger that keeps the promises.
pub spec fn gives_most(totals: [Money], promises: [Promise], work: [Item]) -> Bool {
  every other: Ledger {
    if keeps_promises(other, promises, work) { not is_ahead(other.totals(), totals) }
  }
}

// Whether the backer's promise is used up, or lets it pay no more toward any item with a gap.
pub spec fn leaves_no_needless_gap(
  ledger: Ledger,
  backer: Int,
  promises: [Promise],
  work: [Item],
) -> Bool {
  totals = ledger.totals()
  0 <= backer < min(totals.size, promises.size)
    and (is_used_up(promises[backer], totals[backer], promises, totals[..backer])
      or is_at_ceilings(ledger.accounts[backer].shares, ledger.gaps, promises[backer], work))
}

// The ledger has an account for each promise.
pub fn fund(promises: [Promise], work: [Item]) -> Ledger {
  proved require has_total_that_fits(work), promises.all_distinct(promise => promise.backer)

  claim never panics except ["deep recursion"]
  claim keeps_promises(result, promises, work)
  claim gives_most(result.totals(), promises, work)
  claim every backer in 0..promises.size { leaves_no_needless_gap(result, backer, promises, work) }

  // Odd pennies, and money that moves through two backers or more, go to whichever item comes
  // first. So the work is funded in order of name, and the order in which it was listed changes no
  // amount.
  order = List.filled_by(work.size, at => at).sorted_by(at => work[at].name[..])
  spec sorted = order.map(at => work[at])
  prove is_permutation(sorted, work)
  proof permutation_sum(sorted, work, item => item.cost.units)
  ledger = fund_in_order(promises, order.map(at => work[at]))
  listed = ledger.reordered(inverse(order))
  prove listed.accounts.map(account => account.total)
    == ledger.accounts.map(account => account.total)
  proof all_due_ignores_order(ledger.totals(), promises, sorted, work)
  proof all_due_is_most(listed, promises, work)
  listed
}

// Returns where each position comes in `order`.
fn inverse(order: [Int]) -> List<Int> {
  proved require is_permutation(order, range_list(0, order.size))

  claim is_permutation(result, range_list(0, order.size)) and result.size == order.size
  claim every at, rank in result { 0 <= rank < order.size and order[rank] == at }

  spec all = range_list(0, order.size)
  var ranks = List.filled_by(order.size, rank => rank)
  ranks.sort_by_int(rank => order[rank])

  // The items of `order`, taken by rank, are sorted, and 0, 1, 2… is their only sorted order.
  prove all.map(rank => order.get(rank) else 0) == order
  proof permutation_sorted(ranks.map(rank => order.get(rank) else 0), all, (a, b) => a < b)
  ranks
}

fn fund_in_order(promises: [Promise], work: [Item]) -> Ledger {
  proved require has_total_that_fits(work), promises.all_distinct(promise => promise.backer)

  claim never panics except ["deep recursion"]
  claim keeps_promises(result, promises, work)
  claim gives_all_due(result.totals(), promises, work)

  places = places_of(promises)
  var ledger = Ledger.new(work.map(item => item.cost)), totals = List<Money>()
  var found = rerouting.Findings.new(work.size)
  for backer, promise in promises {
    invariant ledger.costs == work.map(item => item.cost)
    invariant ledger.accounts.size == backer and totals.size == backer

    // Rerouting moves an earlier backer's money, but never changes its total.
    invariant every done in 0..backer { ledger.accounts[done].total == totals[done] }
    invariant every done in 0..backer {
      allows_total(promises[done], totals[done], promises, totals[..done])
    }

    invariant every done in 0..backer {
      every at, item in work {
        allows_share(promises[done], item, ledger.accounts[done].ceilings[at])
      }
    }

    invariant has_ceilings_of(ledger, promises, work) and found.fit(ledger)
    invariant gives_all_due(totals, promises, work)

    ceilings = work.map(item => promise.ceiling_for(item))
    prove ceilings.sum() <= ledger.costs.sum()
    prove totals == ledger.totals()
    prove totals.sum() <= ledger.costs.sum()
    due = promise.amount_due(ceilings.sum(), promises, places, totals)
    ledger.open_account(ceilings)
    spec opened = ledger
    direct = spread(edit ledger, backer, due)
    proof bottlenecks.stay_closed(ledger, opened, backer, direct, found.closed)
    rerouted = rerouting.pay_by_making_room(edit ledger, backer, due - direct, edit found)
    spec earlier = totals
    totals.push(direct + rerouted)
    prove totals == ledger.totals()
    prove has_ceilings_of(ledger, promises, work)
    prove totals[backer] == ledger.accounts[backer].ceilings.sum()
      or is_stuck(ledger, backer)
      or is_used_up(promise, totals[backer], promises, earlier)
    proof turn_gives_all_due(ledger, earlier, promises, work)
  }

  prove totals == ledger.accounts.map(account => account.total)
  ledger
}

// A ledger that keeps narrowed promises also keeps the original ones.
pub proof fn keeps_wider_promises(
  ledger: Ledger,
  narrow: [Promise],
  wide: [Promise],
  work: [Item],
) {
  require keeps_promises(ledger, narrow, work), narrow.size == wide.size
  require every at, promise in wide { is_narrower(narrow[at], promise) }

  claim keeps_promises(ledger, wide, work)

  matches_the_same(narrow, wide)
}

// Narrowing the promises doesn't change whose contributions a match adds up.
pub proof fn matches_the_same(narrow: [Promise], wide: [Promise]) {
  require narrow.size == wide.size, every at, promise in wide { is_narrower(narrow[at], promise) }

  claim every names: Set<Name>, totals: List<Money> {
    given_by(names, narrow, totals) == given_by(names, wide, totals)
  }
}
