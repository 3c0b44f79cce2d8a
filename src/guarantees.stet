// The terms that the claims on `resettle` are written in.
part of settlement

// Where the backer's promise comes, if it has one there.
spec fn place_in(promises: [Promise], backer: Name) -> Int? {
  promises.find_where(promise => promise.backer == backer)
}

// Contributions and the owner's gap add up to the revised cost, for each item and in all.
spec fn adds_up(settlement: Settlement, work: [Item]) -> Bool {
  backers = settlement.backers
  settlement.revised_cost == work.sum(item => item.cost)
    and backers.sum(position => position.contribution) + settlement.gap == settlement.revised_cost
    and settlement.gaps.size == work.size
    and settlement.gap == settlement.gaps.sum()
    and every position in backers {
      position.shares.size == work.size and position.contribution == position.shares.sum()
    }
    and every at, item in work {
      backers.sum(position => position.shares.get(at) else 0) + settlement.gaps[at] == item.cost
    }
}

spec fn is_within_terms(settlement: Settlement, promises: [Promise], work: [Item]) -> Bool {
  totals = settlement.backers.map(position => position.contribution)
  totals.size == promises.size and every backer, promise in promises {
    shares = settlement.backers[backer].shares
    allows_total(promise, totals[backer], promises, totals[..backer])
      and shares.size == work.size
      and every at, item in work { allows_share(promise, item, shares[at]) }
  }
}

// After a top-up or a repayment, and never both, the backer has paid exactly its contribution.
spec fn is_squared(position: Position, restoration: Restoration) -> Bool {
  position.paid.units == net_paid(restoration.payments, position.backer)
    and position.paid + position.top_up - position.repayment == position.contribution
    and (position.top_up == 0 or position.repayment == 0)
}

// The backer pays no more than it agreed, and only for the agreed work, unless it allowed that.
spec fn is_as_agreed(position: Position, promise: Promise, restoration: Restoration) -> Bool {
  position.contribution <= position.agreed + promise.allows_rise
    and position.shares.size == restoration.revised_work.size
    and every at, item in restoration.revised_work {
      position.shares[at] == 0
        or promise.allows_changed_work
        or was_agreed(item, restoration.agreed_work)
    }
}

// The backer is asked for exactly what it pays above its agreed contribution, less the shares that
// it lost, plus the rise that it allowed. One who has declined pays nothing above that.
spec fn asks_for_any_rise(
  position: Position,
  promise: Promise,
  agreed: Account,
  restoration: Restoration,
) -> Bool {
  lost =
    lost_shares(promise.covers, restoration.agreed_work, agreed.shares, restoration.revised_work)
  excess = position.contribution.units - (agreed.total.units - lost + promise.allows_rise.units)
  position.agreed == agreed.total
    and deducted(position.withdrawn) == lost
    and (position.consent?.rise.units else 0) == max(excess, 0)
    and (if restoration.declined.has(promise.backer) { excess <= 0 })
}

spec fn lists_withdrawals(
  withdrawn: [Withdrawal],
  promise: Promise,
  agreed: Account,
  restoration: Restoration,
) -> Bool {
  withdrawn
    == lost_lines(promise.covers, restoration.agreed_work, agreed.shares, restoration.revised_work)
}

// Whether each of these agreed shares is taken off if its part is now a replacement, by any name.
spec fn withdraws_replaced_parts(
  withdrawn: [Withdrawal],
  shares: [Money],
  restoration: Restoration,
) -> Bool {
  shares.size == restoration.agreed_work.size and every at, before in restoration.agreed_work {
    is_replaced = any now in restoration.revised_work {
      now.treatment == :replacement and (now.name == before.name or now.replaces.has(before.name))
    }

    if is_replaced and shares[at] > 0 {
      any line in withdrawn {
        line.item == before.name and line.amount == shares[at] and line.reason != :dropped
      }
    }
  }
}

// Whether the ledger is a way to pay for the revised work that keeps every promise, and needs no
// consent from those who are declining. `backers` says what each agreed to, and what was withdrawn.
spec fn is_allowed(
  ledger: Ledger,
  restoration: Restoration,
  backers: [Position],
  declining: Set<Name>,
) -> Bool {
  keeps_promises(ledger, restoration.promises, restoration.revised_work)
    and backers.size == restoration.promises.size
    and every at, promise in restoration.promises {
      if declining.has(promise.backer) {
        needs_no_consent(ledger.accounts[at], promise, backers[at], restoration)
      }
    }
}

spec fn needs_no_consent(
  account: Account,
  promise: Promise,
  position: Position,
  restoration: Restoration,
) -> Bool {
  standing = position.agreed.units - deducted(position.withdrawn)
  account.total.units <= standing + promise.allows_rise.units
    and account.shares.size == restoration.revised_work.size
    and every at, item in restoration.revised_work {
      account.shares[at] == 0
        or promise.allows_changed_work
        or was_agreed(item, restoration.agreed_work)
    }
}

// Whether each backer in turn gives the most that it could in any ledger that's allowed.
spec fn gives_most_allowed(
  totals: [Money],
  restoration: Restoration,
  backers: [Position],
  declining: Set<Name>,
) -> Bool {
  every other: Ledger {
    if is_allowed(other, restoration, backers, declining) { not is_ahead(other.totals(), totals) }
  }
}

// Whether the backer's promise is used up, or lets it pay no more toward any item with a gap.
spec fn spares_the_owner(settlement: Settlement, at: Int, promises: [Promise]) -> Bool {
  totals = settlement.backers.map(position => position.contribution)
  0 <= at < min(totals.size, promises.size)
    and (is_used_up(promises[at], totals[at], promises, totals[..at])
      or is_at_limits(
        settlement.backers[at].shares,
        settlement.gaps,
        promises[at],
        settlement.work,
      ))
}
