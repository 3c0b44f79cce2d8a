// The terms that the claims on `resettle` are written in, by subject as those are.
part of settlement

// After a top-up or a repayment, and never both, the backer has paid exactly its contribution.
spec fn is_squared(position: Position) -> Bool {
  position.paid + position.top_up - position.repayment == position.contribution
    and (position.top_up == 0 or position.repayment == 0)
}

// Contributions and the owner's gap add up to the revised cost, for each item and in all.
spec fn adds_up(settlement: Settlement, work: [Item]) -> Bool {
  backers = settlement.backers
  settlement.revised_cost == work.sum(item => item.cost)
    and backers.sum(position => position.contribution) + settlement.gap == settlement.revised_cost
    and settlement.gaps.size == work.size
    and settlement.gap == settlement.gaps.sum()
    and every position in backers {
      position.shares.size == work.size and position.contribution == position.shares.sum()
    }
    and every at, item in work {
      backers.sum(position => position.shares.get(at) else 0) + settlement.gaps[at] == item.cost
    }
}

// Whether the backer pays for no replacement, and loses any share that it had of a replaced part.
spec fn loses_replaced_parts(position: Position, work: [Item], before: Budget) -> Bool {
  position.shares.size == work.size
    and (every at, item in work { item.treatment != :replacement or position.shares[at] == 0 })
    and if place_in(before.promises, position.backer) is some(was) {
      withdraws_replaced_parts(
        position.withdrawn,
        before.work,
        before.ledger.accounts[was].shares,
        work,
      )
    }
}

// Whether each of these previous shares is taken off if its part is now a replacement, by any name.
spec fn withdraws_replaced_parts(
  withdrawn: [Withdrawal],
  previous_work: [Item],
  shares: [Money],
  revised_work: [Item],
) -> Bool {
  shares.size == previous_work.size and every at, before in previous_work {
    is_replaced = any now in revised_work {
      now.treatment == :replacement and (now.name == before.name or now.replaces.has(before.name))
    }

    if is_replaced and shares[at] > 0 {
      any line in withdrawn {
        line.item == before.name and line.amount == shares[at] and line.reason != :dropped
      }
    }
  }
}

spec fn is_within_terms(settlement: Settlement, promises: [Promise], work: [Item]) -> Bool {
  totals = settlement.backers.map(position => position.contribution)
  totals.size == promises.size and every backer, promise in promises {
    shares = settlement.backers[backer].shares
    allows_total(promise, totals[backer], promises, totals[..backer])
      and shares.size == work.size
      and every at, item in work { allows_share(promise, item, shares[at]) }
  }
}

// Whether nobody pays for what became of an item that it excludes by name, however many times that
// was replaced, today or earlier.
spec fn spares_replacements(backers: [Position], restoration: Restoration) -> Bool {
  work = restoration.revised_work
  replacements = replacements_in(restoration.earlier_revisions)
  backers.size == restoration.promises.size and every at, position in backers {
    excluded = restoration.promises[at].covers.except_items
    position.shares.size == work.size and every item in 0..work.size, name: Name {
      if continues(work[item], name) and descends_from(name, excluded, replacements) {
        position.shares[item] == 0
      }
    }
  }
}

// Whether the ledger is a way to pay for the revision that keeps every promise, and needs no
// consent from the held backers.
spec fn is_allowed(ledger: Ledger, revision: Revision, before: Budget, held: Set<Name>) -> Bool {
  keeps_promises(ledger, revision.promises, revision.work)
    and every at, promise in revision.promises {
      account = ledger.accounts[at]
      if held.has(promise.backer) {
        needs_no_consent(account.total, account.shares, revision, promise, before)
      }
    }
}

// Whether each backer in turn gives the most that it could in any ledger that's allowed.
spec fn gives_most_allowed(
  totals: [Money],
  revision: Revision,
  before: Budget,
  held: Set<Name>,
) -> Bool {
  every other: Ledger {
    if is_allowed(other, revision, before, held) { not is_ahead(other.totals(), totals) }
  }
}

// Whether the position has the account's contribution and shares.
spec fn reports(position: Position, account: Account) -> Bool {
  position.contribution == account.total and position.shares == account.shares
}

spec fn are_reported(backers: [Position], ledger: Ledger) -> Bool {
  backers.size == ledger.accounts.size
    and every at, position in backers { reports(position, ledger.accounts[at]) }
}

// Whether `agreed` is the backer's contribution to the budget before, and `withdrawn` has each
// share that it lost, with its reason, and nothing else. A newcomer agreed to nothing, and loses
// nothing.
spec fn starts_from(
  agreed: Money,
  withdrawn: [Withdrawal],
  promise: Promise,
  revision: Revision,
  before: Budget,
) -> Bool {
  was = place_in(before.promises, promise.backer) else return agreed == 0 and withdrawn.is_empty()
  shares = before.ledger.accounts[was].shares
  agreed == before.ledger.accounts[was].total
    and withdrawn == lost_lines(promise.covers, before.work, shares, revision.work)
    and deducted(withdrawn) == lost_shares(promise.covers, before.work, shares, revision.work)
    and (if promise.covers.treatments == [:repair] {
      withdraws_replaced_parts(withdrawn, before.work, shares, revision.work)
    })
}

// Where the backer's promise comes, if it has one there.
spec fn place_in(promises: [Promise], backer: Name) -> Int? {
  promises.find_where(promise => promise.backer == backer)
}

spec fn is_newcomer(backer: Name, before: Budget) -> Bool {
  place_in(before.promises, backer) is none
}

// The limit that the backer at this position takes from the budget into the next revision.
spec fn limit_at(budget: Budget, at: Int) -> Int {
  if not (0 <= at < budget.promises.size) { return 0 }
  budget.agreements[at].standing.units + budget.promises[at].allows_rise.units
}

// The most that a backer pays unasked in the revision, in units. A newcomer is never held to this.
spec fn limit_in(revision: Revision, promise: Promise, before: Budget) -> Int {
  was = place_in(before.promises, promise.backer) else return 0
  lost = lost_shares(promise.covers, before.work, before.ledger.accounts[was].shares, revision.work)
  change = promise.allows_rise.units - before.promises[was].allows_rise.units
  limit = max(limit_at(before, was) - lost + change, 0)
  if answer_from(revision.answers, promise.backer)?.up_to is some(up_to) {
    max(limit, up_to.units)
  } else {
    limit
  }
}

// Whether the backer pays for this item of the revision only if it's asked.
spec fn needs_consent(item: Item, revision: Revision, promise: Promise, before: Budget) -> Bool {
  was = place_in(before.promises, promise.backer) else return false
  not promise.allows_changed_work
    and not (answer_from(revision.answers, promise.backer)?.items.has(item.name) else false)
    and (not is_same_work(item, before.work)
      or was_unaccepted(item, before.work, before.agreements[was].unaccepted))
}

spec fn unaccepted_in(revision: Revision, promise: Promise, before: Budget) -> [Bool] {
  revision.work.map(item => needs_consent(item, revision, promise, before))
}

// The backer pays no more than its limit, and nothing toward work that it hasn't accepted.
spec fn needs_no_consent(
  total: Money,
  shares: [Money],
  revision: Revision,
  promise: Promise,
  before: Budget,
) -> Bool {
  total.units <= limit_in(revision, promise, before)
    and shares.size == revision.work.size
    and every at, item in revision.work {
      shares[at] == 0 or not needs_consent(item, revision, promise, before)
    }
}

// A backer is asked for exactly what it pays above its limit, and about just its shares of the work
// that it hasn't accepted. It's never asked about nothing.
spec fn asks_exactly(
  position: Position,
  revision: Revision,
  promise: Promise,
  before: Budget,
) -> Bool {
  excess = position.contribution.units - limit_in(revision, promise, before)
  unaccepted = unaccepted_in(revision, promise, before)
  (position.consent?.rise.units else 0) == max(excess, 0)
    and lists_changed_work(position.consent, revision.work, unaccepted, position.shares)
    and (if position.consent is some(request) {
      request.rise > 0 or not request.changed_work.is_empty()
    })
}

// Whether the backer's promise is used up, or lets it pay no more toward any item with a gap.
spec fn spares_the_owner(settlement: Settlement, at: Int, promises: [Promise]) -> Bool {
  totals = settlement.backers.map(position => position.contribution)
  0 <= at < min(totals.size, promises.size)
    and (is_used_up(promises[at], totals[at], promises, totals[..at])
      or is_at_ceilings(
        settlement.backers[at].shares,
        settlement.gaps,
        promises[at],
        settlement.work,
      ))
}

// Whether `more` is the most that the backer's promise lets it add toward the gaps, if nobody
// else's money moves.
spec fn could_add(settlement: Settlement, at: Int, promises: [Promise], more: Money) -> Bool {
  totals = settlement.backers.map(position => position.contribution)
  position = settlement.backers.get(at) else return false
  is_most_to_add(more, at, promises, totals, position.shares, settlement.gaps, settlement.work)
}

// Whether just the backers who said yes and could pay more toward a gap are marked, with that sum.
spec fn shows_shortfalls(settlement: Settlement, promises: [Promise], answers: [Answer]) -> Bool {
  every at, position in settlement.backers {
    if position.beyond_yes is some(more) {
      has_said_yes(position.backer, answers)
        and more > 0
        and could_add(settlement, at, promises, more)
    } else {
      not has_said_yes(position.backer, answers) or spares_the_owner(settlement, at, promises)
    }
  }
}

// Whether the position shows this total, just when its backer isn't asked and gives another sum.
spec fn is_warned_of(position: Position, total: Money) -> Bool {
  if position.without_consent is some(sum) {
    position.consent is none and sum == total and sum != position.contribution
  } else {
    position.consent is not none or position.contribution == total
  }
}

spec fn are_warned_of(backers: [Position], without_consent: Ledger) -> Bool {
  backers.size == without_consent.accounts.size
    and every at, position in backers { is_warned_of(position, without_consent.accounts[at].total) }
}

// Whether the budget has the most that each backer in turn could give to this work. Its limit
// starts as that plus its `allows_rise`, and it has accepted all of the work.
spec fn is_agreed_budget(budget: Budget, promises: [Promise], work: [Item]) -> Bool {
  identical(budget.promises, promises)
    and budget.work == work
    and keeps_promises(budget.ledger, promises, work)
    and gives_most(budget.ledger.totals(), promises, work)
    and every at, promise in budget.promises {
      limit_at(budget, at) == budget.ledger.accounts[at].total.units + promise.allows_rise.units
        and every flag in budget.agreements[at].unaccepted { not flag }
    }
}

// Whether the budget is what the rules make of the revision when these backers are held, and
// carries on each backer's limit and the work that it hasn't accepted.
spec fn follows(budget: Budget, revision: Revision, before: Budget, held: Set<Name>) -> Bool {
  identical(budget.promises, revision.promises)
    and budget.work == revision.work
    and is_allowed(budget.ledger, revision, before, held)
    and gives_most_allowed(budget.ledger.totals(), revision, before, held)
    and every at, promise in budget.promises {
      agreement = budget.agreements[at]
      limit = if is_newcomer(promise.backer, before) {
        budget.ledger.accounts[at].total.units + promise.allows_rise.units
      } else {
        limit_in(revision, promise, before)
      }

      starts_from(agreement.total, agreement.withdrawn, promise, revision, before)
        and limit_at(budget, at) == limit
        and agreement.unaccepted == unaccepted_in(revision, promise, before)
    }
}

// Whether these are the budget's figures, and they add up.
spec fn shows(outcome: Outcome, budget: Budget) -> Bool {
  outcome.cost == budget.ledger.costs.sum()
    and outcome.backers.sum(line => line.contribution) + outcome.gap == outcome.cost
    and outcome.backers.size == budget.promises.size
    and every at, line in outcome.backers {
      line.backer == budget.promises[at].backer
        and line.contribution == budget.ledger.accounts[at].total
        and line.withdrawn == budget.agreements[at].withdrawn
    }
}

spec fn are_unchanged(backers: [Position]) -> Bool {
  every position in backers {
    position.contribution == position.agreed
      and position.consent is none
      and position.withdrawn.is_empty()
  }
}
