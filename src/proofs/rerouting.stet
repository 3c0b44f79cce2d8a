// The terms for the search's claims, and the proof that each round pays something.
part of rerouting

spec fn Search.fits(self, ledger: Ledger) -> Bool {
  @backer_depths.size == ledger.accounts.size
    and @item_depths.size == ledger.costs.size
    and @next_holders.size == ledger.costs.size
    and @next_targets.size == ledger.accounts.size
    and (every holder in @next_holders { 0 <= holder <= ledger.accounts.size })
    and (every target in @next_targets { 0 <= target <= ledger.costs.size })
    and every depth in @item_depths {
      if depth is some(steps) { 0 <= steps < ledger.accounts.size }
    }
}

spec fn is_deeper(depth: Int?, than: Int?) -> Bool {
  depth is some(lower) and than is some(upper) and lower > upper
}

spec fn unseen(depths: [Int?]) -> Int { depths.count(depth => depth is none) }

// Whether `after` is `before`, with this depth given to the positions in `reached`, which had none.
spec fn has_marked(after: [Int?], before: [Int?], reached: [Int], depth: Int) -> Bool {
  after.size == before.size
    and (every at in reached { 0 <= at < before.size and before[at] is none })
    and every at in 0..before.size {
      after[at] == if reached.has(at) { depth } else { before[at] }
    }
}

// Whether making room on `item` has changed only that item, and what lies deeper than it.
spec fn has_worked_below(
  after: Search,
  before: Search,
  ledger: Ledger,
  old_ledger: Ledger,
  item: Int,
) -> Bool {
  depths = before.item_depths
  has_added(ledger, old_ledger, 0, 0)
    and after.fits(ledger)
    and before.fits(ledger)
    and 0 <= item < depths.size
    and after.item_depths == depths
    and after.backer_depths == before.backer_depths
    and ledger.gaps[item] >= old_ledger.gaps[item]
    and (every backer, depth in before.backer_depths {
      after.next_targets[backer] >= before.next_targets[backer]
        and (is_deeper(depth, depths[item])
          or (after.next_targets[backer] == before.next_targets[backer]
            and ledger.accounts[backer] == old_ledger.accounts[backer]))
    })
    and every other, depth in depths {
      after.next_holders[other] >= before.next_holders[other]
        and (other == item
          or is_deeper(depth, depths[item])
          or (after.next_holders[other] == before.next_holders[other]
            and ledger.gaps[other] == old_ledger.gaps[other]))
    }
}

// Whether the item has no gap, and the search has given up on all of its backers.
spec fn Search.is_dead_end(self, ledger: Ledger, item: Int) -> Bool {
  ledger.gaps.get(item) == 0 and @next_holders.get(item) == ledger.accounts.size
}

// Whether the search has passed over only moves that lead to dead ends.
spec fn Search.has_missed_nothing(self, ledger: Ledger) -> Bool {
  @fits(ledger) and every backer in 0..ledger.accounts.size {
    every item in 0..ledger.costs.size {
      (if backer < @next_holders[item] and @holds(ledger, backer, item) {
        @next_targets[backer] == ledger.costs.size
      })
        and (if item < @next_targets[backer] and @could_pay(ledger, backer, item) {
          @is_dead_end(ledger, item)
        })
    }
  }
}

// Whether the backer has a share in the item, and is at the next depth.
spec fn Search.holds(self, ledger: Ledger, backer: Int, item: Int) -> Bool {
  account = ledger.accounts.get(backer) else return false
  (account.shares.get(item) else 0) > 0
    and @item_depths.get(item) is some(some(depth))
    and @backer_depths.get(backer) is some(some(next))
    and next == depth + 1
}

// Whether the backer could pay more for the item, and is at its depth.
spec fn Search.could_pay(self, ledger: Ledger, backer: Int, item: Int) -> Bool {
  account = ledger.accounts.get(backer) else return false
  (account.shares.get(item) else 0) < (account.ceilings.get(item) else 0)
    and @item_depths.get(item) is some(some(depth))
    and @backer_depths.get(backer) is some(some(same))
    and same == depth
}

// Whether all that was reached hangs from the payer by such steps.
spec fn Search.hangs_from(self, ledger: Ledger, payer: Int) -> Bool {
  @backer_depths.get(payer) is some(some(0))
    and (every item, depth in @item_depths {
      depth is none or any backer in 0..ledger.accounts.size { @could_pay(ledger, backer, item) }
    })
    and every backer, depth in @backer_depths {
      depth is none
        or backer == payer
        or any item in 0..ledger.costs.size { @holds(ledger, backer, item) }
    }
}

spec fn Search.has_reached_gap(self, ledger: Ledger) -> Bool {
  any item, depth in @item_depths { depth is not none and (ledger.gaps.get(item) else 0) > 0 }
}

// If all the payer's own items are dead ends, so is every item that was reached.
proof fn dead_ends_spread(search: Search, ledger: Ledger, payer: Int, depth: Int) {
  require search.hangs_from(ledger, payer), search.has_missed_nothing(ledger), depth >= 0
  require every item in 0..ledger.costs.size {
    if search.could_pay(ledger, payer, item) { search.is_dead_end(ledger, item) }
  }

  claim every item, each in search.item_depths {
    if each is some(steps) and steps < depth { search.is_dead_end(ledger, item) }
  }

  if depth > 0 { dead_ends_spread(search, ledger, payer, depth - 1) }
}
