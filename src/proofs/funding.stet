// The proof that each backer gives all that it can.
part of funding

// Whether each of these backers has used up its promise, or has no room to pay more.
spec fn gives_all_due(totals: [Money], promises: [Promise], work: [Item]) -> Bool {
  totals.size <= promises.size and every backer, total in totals {
    is_used_up(promises[backer], total, promises, totals[..backer])
      or has_no_room(totals[..backer + 1], promises, work)
  }
}

proof fn turn_gives_all_due(ledger: Ledger, earlier: [Money], promises: [Promise], work: [Item]) {
  spec last = earlier.size

  require ledger.accounts.size == last + 1, ledger.totals()[..last] == earlier
  require has_ceilings_of(ledger, promises, work), gives_all_due(earlier, promises, work)
  require is_used_up(promises[last], ledger.accounts[last].total, promises, earlier)
    or ledger.accounts[last].total == ledger.accounts[last].ceilings.sum()
    or is_stuck(ledger, last)

  claim gives_all_due(ledger.totals(), promises, work)

  if ledger.accounts[last].total == ledger.accounts[last].ceilings.sum() {
    bottlenecks.is_stuck_at_ceilings(ledger, last)
  }

  if is_stuck(ledger, last) { bottlenecks.stuck_has_no_room(ledger, promises, work) }
}

proof fn all_due_ignores_order(totals: [Money], promises: [Promise], work: [Item], other: [Item]) {
  require gives_all_due(totals, promises, work), is_permutation(work, other)

  claim gives_all_due(totals, promises, other)
}

proof fn is_placed(ledger: Ledger, promises: [Promise], work: [Item]) {
  require keeps_promises(ledger, promises, work)

  claim is_placed_on(ledger, promises, work)
}

proof fn all_due_is_most(ledger: Ledger, promises: [Promise], work: [Item]) {
  spec totals = ledger.totals()

  require keeps_promises(ledger, promises, work), gives_all_due(totals, promises, work)

  claim gives_most(totals, promises, work)
  claim every backer in 0..promises.size { leaves_no_needless_gap(ledger, backer, promises, work) }

  prove every other: Ledger {
    if keeps_promises(other, promises, work) { not is_ahead(other.totals(), totals) }
  } by {
    is_placed(other, promises, work)
    prove every backer in 0..totals.size {
      if other.totals()[..backer] == totals[..backer] { other.totals()[backer] <= totals[backer] }
    } by {
      if has_no_room(totals[..backer + 1], promises, work) {
        bottlenecks.no_room_is_most(totals[..backer + 1], other, promises, work)
      }
    }
  }

  prove every backer in 0..promises.size {
    leaves_no_needless_gap(ledger, backer, promises, work)
  } by {
    if has_no_room(totals[..backer + 1], promises, work) {
      bottlenecks.no_room_leaves_no_gap(backer, ledger, promises, work)
    }
  }
}

// So only one list of contributions has each backer give the most that it can.
pub proof fn neither_ahead_is_same(a: [Money], b: [Money]) {
  require a.size == b.size, not is_ahead(a, b), not is_ahead(b, a)

  claim a == b

  prove every size in 0..=a.size { a[..size] == b[..size] }
}
