// Makes room for a backer whose work is already paid for, by moving other backers' money to other
// work that they cover. Without this, an unrestricted gift could use up the only work that a repair
// grant may pay for, and leave the owner a needless gap.
//
// Money that can move straight to a gap does so first, in proportion. For longer chains, this is
// Dinic's maximum flow algorithm, run on the ledger itself, so that every move goes through the
// ledger's proved steps.
part proofs/rerouting

import ./bottlenecks { are_closed, is_confined, is_stuck, is_stuck_in }
import ./ledger { Ledger, has_added }
import ./spreading { are_places, move_over }
import ./work { Money }

// What earlier turns have found out about each item, so that each backer needn't search them all.
pub data Findings {
  closed: List<Bool>,       // Whether no room can ever be made on it.
  first_movers: List<Int>,  // The first backer who may be able to move off it, straight to a gap.
}

pub fn Findings.new(item_count: Size) -> Findings {
  Findings { closed: List.filled(item_count, false), first_movers: List.filled(item_count, 0) }
}

pub spec fn Findings.fit(self, ledger: Ledger) -> Bool {
  are_closed(ledger, @closed) and are_places(@first_movers, ledger)
}

// One round of the search. The paying backer and the items that it could pay more for have depth 0.
// The other backers of an item have the next depth, as do the items that they could pay more for.
type Search {
  backer_depths: List<Int?>,
  item_depths: List<Int?>,
  next_holders: List<Int>,  // For each item, the first backer who may still be moved off it.
  next_targets: List<Int>,  // For each backer, the first item that its money may still move to.
}

// Pays as much of `wanted` as any placing of the others' money allows, and returns that amount.
// The backer has already filled what it can of the gaps.
pub fn pay_by_making_room(
  edit ledger: Ledger,
  backer: Int,
  wanted: Money,
  edit found: Findings,
) -> Money {
  proved require 0 <= backer < ledger.accounts.size, found.fit(ledger)

  claim never panics except ["deep recursion"]
  claim terminates
  claim result == wanted or is_stuck(ledger, backer)
  claim result <= wanted
  claim if wanted == 0 { ledger == old ledger }
  claim has_added(ledger, old ledger, backer, result) and found.fit(ledger)

  var paid: Money = 0
  while paid < wanted {
    invariant paid <= wanted and has_added(ledger, old ledger, backer, paid)
    decreases wanted.units - paid.units

    proof bottlenecks.stay_closed(ledger, old ledger, backer, paid, found.closed)
    if is_shut_out(ledger, backer, found.closed) { return paid }
    taken_over = move_over(edit ledger, backer, wanted - paid, edit found.first_movers)
    paid += taken_over
    if taken_over > 0 { continue }

    var search = find_nearest_gaps(ledger, backer, edit found.closed) else return paid
    spec start = ledger
    spec paid_before = paid
    for item in 0..ledger.costs.size {
      // Until something is paid, nothing has moved, and the payer's items have been dead ends.
      invariant if paid == paid_before {
        ledger == start and search.has_missed_nothing(start) and every done in 0..item {
          if search.could_pay(start, backer, done) { search.is_dead_end(start, done) }
        }
      }

      amount = min(wanted - paid, ledger.headroom(backer, item))
      search.make_room(edit ledger, item, amount)
      paid += ledger.pay(backer, item, amount)
    }

    prove paid > paid_before by {
      if paid == paid_before { dead_ends_spread(search, start, backer, start.accounts.size) }
    }
  }

  // The last round's moves haven't opened a closed item either.
  proof bottlenecks.stay_closed(ledger, old ledger, backer, paid, found.closed)
  paid
}

// Whether it's plain, with no search, that no room can be made for the payer.
fn is_shut_out(ledger: Ledger, payer: Int, closed: [Bool]) -> Bool {
  proved require 0 <= payer < ledger.accounts.size, are_closed(ledger, closed)

  claim never panics
  claim if result { is_stuck(ledger, payer) }

  if ledger.gaps.all(gap => gap == 0) {
    proof is_stuck_in(ledger, payer, ledger.accounts.map(_ => true))
    return true
  }

  for item, is_closed in closed {
    if not is_closed and ledger.headroom(payer, item) > 0 { return false }
  }

  proof is_stuck_in(ledger, payer, ledger.accounts.map(account => is_confined(account, closed)))
  true
}

// Works outward from the payer, a depth at a time. If no gap can be reached, it closes the items
// that it did reach, and returns none.
fn find_nearest_gaps(ledger: Ledger, payer: Int, edit closed: List<Bool>) -> Search? {
  proved require 0 <= payer < ledger.accounts.size, are_closed(ledger, closed)

  claim never panics
  claim if result is none {
    is_stuck(ledger, payer) and are_closed(ledger, closed)
  } else {
    closed == old closed
  }

  claim terminates
  claim if result is some(search) {
    search.has_missed_nothing(ledger)
      and search.hangs_from(ledger, payer)
      and search.has_reached_gap(ledger)
  }

  backer_count = ledger.accounts.size
  item_count = ledger.costs.size
  var search = Search {
    backer_depths: List<Int?>.filled(backer_count, none),
    item_depths: List<Int?>.filled(item_count, none),
    next_holders: List.filled(item_count, 0),
    next_targets: List.filled(backer_count, 0),
  }

  var backers: List<Int> = [payer], depth = 0
  search.backer_depths[payer] = depth
  while not backers.is_empty() {
    invariant search.fits(ledger) and search.backer_depths[payer] is not none
    invariant depth >= 0
      and (backers.is_empty() or depth + unseen(search.backer_depths) < backer_count)
    invariant every backer in backers {
      0 <= backer < backer_count and search.backer_depths[backer] == depth
    }

    invariant search.next_holders.all(next => next == 0)
      and search.next_targets.all(next => next == 0)
    invariant search.hangs_from(ledger, payer)
    decreases unseen(search.backer_depths) + backers.size.sign()

    // The items that were reached are paid for, by backers that were reached.
    invariant every item in 0..item_count {
      if search.item_depths[item] is not none {
        ledger.gaps[item] == 0 and every backer, account in ledger.accounts {
          account.shares[item] == 0 or search.backer_depths[backer] is not none
        }
      }
    }

    // A backer that has been followed is at its ceiling on all the other items.
    invariant every backer, account in ledger.accounts {
      if search.backer_depths[backer] is not none and not backers.has(backer) {
        every item in 0..item_count {
          account.shares[item] == account.ceilings[item] or search.item_depths[item] is not none
        }
      }
    }

    items = search.reach_items(ledger, backers, depth)
    if items.any(item => ledger.gaps[item] > 0) { return search }
    depth += 1
    backers = search.reach_holders(ledger, items, depth)
  }

  proof is_stuck_in(ledger, payer, search.backer_depths.map(each => each is not none))
  closed = List.filled_by(item_count, item => closed[item] or search.item_depths[item] is not none)
  none
}

// Marks and returns the unseen items that these backers could pay more for.
fn Search.reach_items(edit self, ledger: Ledger, backers: [Int], depth: Int) -> List<Int> {
  proved require @fits(ledger), every backer in backers { 0 <= backer < ledger.accounts.size }

  claim self == Search { ..old self, item_depths: @item_depths }
  claim has_marked(@item_depths, old @item_depths, result, depth)
  claim every item in result {
    any backer in backers {
      ledger.accounts[backer].shares[item] < ledger.accounts[backer].ceilings[item]
    }
  }

  claim every item in 0..ledger.costs.size {
    @item_depths[item] is not none or every backer in backers {
      ledger.accounts[backer].shares[item] == ledger.accounts[backer].ceilings[item]
    }
  }

  var reached = List<Int>()
  for item in 0..ledger.costs.size {
    if @item_depths[item] is none and backers.any(backer => ledger.headroom(backer, item) > 0) {
      @item_depths[item] = depth
      reached.push(item)
    }
  }

  reached
}

// Marks and returns the unseen backers who have a share in these items.
fn Search.reach_holders(edit self, ledger: Ledger, items: [Int], depth: Int) -> List<Int> {
  proved require @fits(ledger), every item in items { 0 <= item < ledger.costs.size }

  claim self == Search { ..old self, backer_depths: @backer_depths }
  claim has_marked(@backer_depths, old @backer_depths, result, depth)
  claim unseen(@backer_depths) == unseen(old @backer_depths) - result.size
  claim every backer in result {
    any item in items { ledger.accounts[backer].shares[item] > 0 }
  }

  claim every backer, account in ledger.accounts {
    @backer_depths[backer] is not none or every item in items { account.shares[item] == 0 }
  }

  var reached = List<Int>()
  for backer, account in ledger.accounts {
    if @backer_depths[backer] is none and items.any(item => account.shares[item] > 0) {
      @backer_depths[backer] = depth
      reached.push(backer)
    }
  }

  reached
}

// Moves money off the item until its gap is at least `wanted`, or no more can move in this round.
fn Search.make_room(edit self, edit ledger: Ledger, item: Int, wanted: Money) {
  proved require @fits(ledger), 0 <= item < ledger.costs.size

  claim never panics except ["deep recursion"]
  claim terminates
  claim has_worked_below(self, old self, ledger, old ledger, item)
  claim if wanted <= (old ledger).gaps[item] { ledger == old ledger and self == old self }

  // If it opens no gap, then it has moved nothing, and has shown the item to be a dead end.
  claim if wanted > 0 and ledger.gaps[item] == 0 and (old self).has_missed_nothing(old ledger) {
    ledger == old ledger and @has_missed_nothing(ledger) and @is_dead_end(ledger, item)
  }

  decreases ledger.accounts.size - (@item_depths[item] else 0)

  while ledger.gaps[item] < wanted and @next_holders[item] < ledger.accounts.size {
    invariant if ledger.gaps[item] == 0 and (old self).has_missed_nothing(old ledger) {
      ledger == old ledger and @has_missed_nothing(ledger)
    }

    decreases (
      ledger.accounts.size - @next_holders[item],
      ledger.costs.size - (@next_targets.get(@next_holders[item]) else 0),
      wanted.units - ledger.gaps[item].units,
    )

    holder = @next_holders[item]
    target = @next_targets[holder]
    share = ledger.accounts[holder].shares[item]
    if share == 0 or target == ledger.costs.size or not @is_below(holder, item) {
      @next_holders[item] += 1
    } else if @item_depths[target] != @backer_depths[holder] {
      @next_targets[holder] += 1
    } else {
      amount = min(min(wanted - ledger.gaps[item], share), ledger.headroom(holder, target))
      @make_room(edit ledger, target, amount)
      moved = ledger.shift(holder, item, target, amount)
      if moved < amount or ledger.headroom(holder, target) == 0 { @next_targets[holder] += 1 }
    }
  }
}

fn Search.is_below(self, backer: Int, item: Int) -> Bool {
  @item_depths[item] is some(depth) and @backer_depths[backer] == depth + 1
}
