// `resettle` turns a Restoration into a Settlement.
part guarantees, proofs/settlement

import json { Json }
import ./consent {
  Request, excludes_no_more, is_authorized, is_held, is_request_for, keeps_the_rest,
  lists_changed_work, names_changes, was_agreed,
}
import ./funding {
  fund, gives_most, is_ahead, keeps_promises, keeps_wider_promises, leaves_no_needless_gap,
  matches_the_same,
}
import ./ledger { Account, Ledger }
import ./promises {
  Promise, allows_total, allows_share, is_at_limits, is_excluded, is_narrower, is_used_up,
  places_of,
}
import ./restoration { Restoration, net_paid }
import ./withdrawals { Withdrawal, deducted, lost_lines, lost_shares }
import ./work { Item, Money, Name, has_total_that_fits, index_of, is_unambiguous }

pub data Settlement {
  agreed_cost: Money,
  revised_cost: Money,
  gap: Money,                  // What's left for the owner.
  gap_without_consent: Money,  // What the gap would be if every backer declined.
  work: List<Item>,            // The revised list.
  gaps: List<Money>,           // The owner's part of each item in `work`.
  backers: List<Position>,     // In the agreed order.
}

pub Settlement is Json

// Where one backer stands after the revision.
pub data Position {
  backer: Name,
  agreed: Money,        // Its contribution to the agreed work.
  contribution: Money,  // Its contribution to the revised work.
  shares: List<Money>,  // Its part of each item in the revised list.
  paid: Money,
  top_up: Money,
  repayment: Money,
  withdrawn: List<Withdrawal>,
  consent: Request?,  // What it still has to be asked. The figures assume that it will say yes.
}

// What one backer agreed to, and what the revision leaves of that.
data Agreement {
  total: Money,
  withdrawn: List<Withdrawal>,
  standing: Money,  // The total, less the shares that come off it. A rise is measured from here.
  // Whether it promised later, for the revised work, and so isn't asked.
  is_newcomer: Bool = false,
}

// Recalculates every contribution for the revised work, or fails with a restoration.Problem.
pub fn resettle(restoration: Restoration) -> Settlement {
  spec promises = restoration.promises
  spec agreed_promises = restoration.agreed_promises else promises
  spec work = restoration.revised_work

  // A restoration is refused just when it has a mistake.
  claim succeeds == restoration.is_valid()
  claim never panics except ["deep recursion"]
  claim terminates

  claim if succeeds { result.backers.size == promises.size and result.work == work }
  claim if succeeds { adds_up(result, work) }
  claim if succeeds { is_within_terms(result, promises, work) }
  claim if succeeds {
    every at, position in result.backers {
      position.backer == promises[at].backer and is_squared(position, restoration)
    }
  }

  // The agreed contributions are the most that each backer in turn could give to the agreed work,
  // under the agreed promises. Here and below, today's promises have no part in that budget.
  claim if succeeds {
    budget = fund(agreed_promises, restoration.agreed_work)
    result.agreed_cost == restoration.agreed_work.sum(item => item.cost)
      and keeps_promises(budget, agreed_promises, restoration.agreed_work)
      and gives_most(budget.totals(), agreed_promises, restoration.agreed_work)
      and every position in result.backers {
        if place_in(agreed_promises, position.backer) is some(was) {
          position.agreed == budget.accounts[was].total
        }
      }
  }

  // So are the revised contributions, short of what needs the consent of a backer who has declined.
  claim if succeeds {
    totals = result.backers.map(position => position.contribution)
    gives_most_allowed(totals, restoration, result.backers, restoration.declined)
  }

  // A backer who joined later agreed to nothing, loses nothing, isn't asked and hasn't declined.
  claim if succeeds {
    every position in result.backers {
      if place_in(agreed_promises, position.backer) is none {
        position.agreed == 0
          and position.withdrawn.is_empty()
          and position.consent is none
          and not restoration.declined.has(position.backer)
      }
    }
  }

  // The owner isn't left a penny that a backer has promised, unless that backer has declined.
  claim if succeeds {
    every at, promise in promises {
      restoration.declined.has(promise.backer) or spares_the_owner(result, at, promises)
    }
  }

  // The gap without consent is what's left when each gives the most that it could, if all who
  // agreed to the work declined.
  claim if succeeds {
    all = Set.of(agreed_promises.map(promise => promise.backer))
    any ledger: Ledger {
      is_allowed(ledger, restoration, result.backers, all)
        and gives_most_allowed(ledger.totals(), restoration, result.backers, all)
        and result.gap_without_consent == ledger.gaps.sum()
    }
  }

  // If nobody is asked, the owner has no second gap to fear.
  claim if succeeds and result.backers.all(position => position.consent is none) {
    result.gap_without_consent == result.gap
  }

  // Nobody pays beyond its cap, or for work that it excludes.
  claim if succeeds {
    every at, position in result.backers {
      (if promises[at].cap is some(cap) { position.shares.sum() <= cap })
        and every item in 0..work.size {
          if is_excluded(promises[at].covers, work[item]) { position.shares[item] == 0 }
        }
    }
  }

  // A repair grant pays nothing for a part that's replaced.
  claim if succeeds {
    every at, position in result.backers {
      every item in 0..work.size {
        if promises[at].covers.treatments == [:repair] and work[item].treatment == :replacement {
          position.shares[item] == 0
        }
      }
    }
  }

  // Its share of that part is withdrawn, whether the part keeps its name or is named in `replaces`.
  claim if succeeds {
    budget = fund(agreed_promises, restoration.agreed_work)
    every at, position in result.backers {
      if promises[at].covers.treatments == [:repair]
          and place_in(agreed_promises, position.backer) is some(was) {
        withdraws_replaced_parts(position.withdrawn, budget.accounts[was].shares, restoration)
      }
    }
  }

  // Nobody pays for the replacement of a part that it excludes by name.
  claim if succeeds {
    every at, position in result.backers {
      every item in 0..work.size {
        every name in work[item].replaces {
          if promises[at].covers.except_items.has(name) { position.shares[item] == 0 }
        }
      }
    }
  }

  // A backer who agreed to the work, and isn't asked or has declined, pays only what it agreed to
  // or allowed.
  claim if succeeds {
    every at, position in result.backers {
      is_unasked = position.consent is none or restoration.declined.has(position.backer)
      if is_unasked and place_in(agreed_promises, position.backer) is not none {
        is_as_agreed(position, promises[at], restoration)
      }
    }
  }

  // A share that's withdrawn from an item that continues pays for no other work, unless its
  // backer is asked for that rise or allowed it.
  claim if succeeds {
    budget = fund(agreed_promises, restoration.agreed_work)
    every at, position in result.backers {
      if place_in(agreed_promises, position.backer) is some(was) {
        asks_for_any_rise(position, promises[at], budget.accounts[was], restoration)
      }
    }
  }

  // The list of withdrawals has each share that was lost, with its reason, and nothing else.
  claim if succeeds {
    budget = fund(agreed_promises, restoration.agreed_work)
    every at, position in result.backers {
      if place_in(agreed_promises, position.backer) is some(was) {
        lists_withdrawals(position.withdrawn, promises[at], budget.accounts[was], restoration)
      }
    }
  }

  // A request lists each share of new or changed work that needs consent, and nothing else.
  claim if succeeds {
    every at, position in result.backers {
      place_in(agreed_promises, position.backer) is none
        or lists_changed_work(
          position.consent,
          promises[at],
          position.shares,
          restoration.agreed_work,
          work,
        )
    }
  }

  // Nobody is asked about nothing, or asked again after declining.
  claim if succeeds {
    every position in result.backers {
      if position.consent is some(request) {
        (request.rise > 0 or not request.changed_work.is_empty())
          and not restoration.declined.has(position.backer)
      }
    }
  }

  // If the work and the promises are as they were, so are the contributions, and nobody is asked or
  // loses a share.
  claim if succeeds and work == restoration.agreed_work and identical(promises, agreed_promises) {
    every position in result.backers {
      position.contribution == position.agreed
        and position.consent is none
        and position.withdrawn.is_empty()
    }
  }

  restoration.check()
  paid = restoration.paid_so_far()
  agreed = fund(restoration.promises_as_agreed(), restoration.agreed_work)
  agreements = agreements_in(restoration, agreed)
  changed = consent.changed_items(restoration.agreed_work, restoration.revised_work)
  revised = fund_revision(restoration, agreements, changed, restoration.declined)
  everyone = Set.of(restoration.promises_as_agreed().map(promise => promise.backer))
  without_consent = fund_revision(restoration, agreements, changed, everyone)

  var backers = List<Position>()
  for at, promise in restoration.promises {
    invariant backers.size == at
    invariant every done, position in backers {
      position.backer == promises[done].backer
        and is_squared(position, restoration)
        and reports(position, revised.accounts[done])
        and position.agreed == agreements[done].total
        and position.withdrawn == agreements[done].withdrawn
        and asks_as_needed(
          position.consent,
          promises[done],
          agreements[done],
          revised.accounts[done],
          changed,
          restoration,
        )
    }

    backers.push(
      position_of(restoration, promise, agreements[at], revised.accounts[at], changed, paid[at])
    )
  }

  prove identical(agreed, fund(agreed_promises, restoration.agreed_work))
  prove every at, position in backers {
    if place_in(agreed_promises, position.backer) is some(was) {
      is_left_of(agreements[at], promises[at], agreed.accounts[was], restoration)
    }
  }

  prove every at, position in backers {
    if place_in(agreed_promises, position.backer) is some(was) {
      lists_withdrawals(position.withdrawn, promises[at], agreed.accounts[was], restoration)
    }
  }

  prove every at, position in backers {
    if place_in(agreed_promises, position.backer) is some(was) {
      asks_for_any_rise(position, promises[at], agreed.accounts[was], restoration)
    }
  }

  proof sums_agree(backers, revised)
  proof shows_agreements(restoration, backers, agreements, changed, restoration.declined)
  proof shows_agreements(restoration, backers, agreements, changed, everyone)
  prove is_allowed(without_consent, restoration, backers, everyone)
  prove gives_most_allowed(without_consent.totals(), restoration, backers, everyone)
  prove if backers.all(position => position.consent is none) {
    without_consent.totals() == revised.totals()
  } by {
    prove is_within_agreements(revised, restoration, agreements, changed, everyone)
    prove is_within_agreements(
      without_consent, restoration, agreements, changed, restoration.declined,
    )
    funding.neither_ahead_is_same(without_consent.totals(), revised.totals())
  }

  prove if work == restoration.agreed_work and identical(promises, agreed_promises) {
    revised.totals() == agreed.totals() and every agreement in agreements {
      agreement.withdrawn.is_empty() and agreement.standing == agreement.total
    }
  } by {
    prove every at, promise in promises { place_in(agreed_promises, promise.backer) == at }
    prove every at, agreement in agreements { agreement.withdrawn.is_empty() } by {
      withdrawals.none_if_unchanged(
        promises[at].covers,
        work,
        agreed.accounts[at].shares,
        work.size,
      )
    }

    prove is_within_agreements(agreed, restoration, agreements, changed, restoration.declined)
    funding.neither_ahead_is_same(revised.totals(), agreed.totals())
  }

  prove if work == restoration.agreed_work and identical(promises, agreed_promises) {
    every position in backers {
      position.contribution == position.agreed
        and position.consent is none
        and position.withdrawn.is_empty()
    }
  } by {
    prove every at, promise in promises { place_in(agreed_promises, promise.backer) == at }
    prove every at, position in backers { position.agreed == agreed.totals()[at] }
    prove every at, position in backers { position.contribution == revised.totals()[at] }
    prove every item in work { not changed.has(item.name) }
  }

  Settlement {
    agreed_cost: agreed.costs.sum(),
    revised_cost: revised.costs.sum(),
    gap: revised.gaps.sum(),
    gap_without_consent: without_consent.gaps.sum(),
    work: restoration.revised_work,
    gaps: revised.gaps,
    backers,
  }
}

// Returns an agreement for each of today's promises. `agreed` is the ledger of the agreed promises
// and work.
fn agreements_in(restoration: Restoration, agreed: Ledger) -> List<Agreement> {
  spec agreed_promises = restoration.agreed_promises else restoration.promises

  require agreed.accounts.size == restoration.promises_as_agreed().size
  proved require agreed_promises.all_distinct(promise => promise.backer)
  proved require is_unambiguous(restoration.revised_work)
  proved require agreed.costs.size == restoration.agreed_work.size

  claim never panics
  claim result.size == restoration.promises.size
  claim every at, agreement in result {
    promise = restoration.promises[at]
    if place_in(agreed_promises, promise.backer) is some(was) {
      is_left_of(agreement, promise, agreed.accounts[was], restoration)
    } else {
      agreement.is_newcomer
        and agreement.total == 0
        and agreement.standing == 0
        and agreement.withdrawn.is_empty()
    }
  }

  index = index_of(restoration.revised_work)
  places = places_of(restoration.promises_as_agreed())
  var agreements = List<Agreement>()
  for at, promise in restoration.promises {
    invariant agreements.size == at

    place = places.get(promise.backer) else {
      agreements.push(Agreement { total: 0, withdrawn: [], standing: 0, is_newcomer: true })
      continue
    }

    account = agreed.accounts[place]
    withdrawn = withdrawals.find(
      promise.covers, restoration.agreed_work, account.shares, restoration.revised_work, index,
    )
    standing = account.total - withdrawals.deduction(withdrawn)
    agreements.push(Agreement { total: account.total, withdrawn, standing })
  }

  agreements
}

// Funds the revised work, holding the backers who decline to what stands of their agreements.
fn fund_revision(
  restoration: Restoration,
  agreements: [Agreement],
  changed: Set<Name>,
  declining: Set<Name>,
) -> Ledger {
  require agreements.size == restoration.promises.size
  proved require has_total_that_fits(restoration.revised_work)
  proved require restoration.promises.all_distinct(promise => promise.backer)
  proved require excludes_no_more(changed, restoration.revised_work)

  spec work = restoration.revised_work

  claim is_within_agreements(result, restoration, agreements, changed, declining)
  claim every other: Ledger {
    if is_within_agreements(other, restoration, agreements, changed, declining) {
      not is_ahead(other.totals(), result.totals())
    }
  }

  claim every at, promise in restoration.promises {
    declining.has(promise.backer) or leaves_no_needless_gap(result, at, restoration.promises, work)
  }

  var binding = List<Promise>()
  for at, promise in restoration.promises {
    invariant binding.size == at
    invariant binds(binding, restoration.promises, agreements, changed, declining)

    binding.push(
      if declining.has(promise.backer) {
        consent.held_to_agreed(promise, agreements[at].standing, changed)
      } else {
        promise
      }
    )
  }

  ledger = fund(binding, restoration.revised_work)
  proof keeps_wider_promises(ledger, binding, restoration.promises, work)
  proof matches_the_same(binding, restoration.promises)
  prove every other: Ledger {
    if is_within_agreements(other, restoration, agreements, changed, declining) {
      keeps_promises(other, binding, work)
    }
  } by {
    keeps_binding_promises(other, binding, restoration, agreements, changed, declining)
  }

  ledger
}

fn position_of(
  restoration: Restoration,
  promise: Promise,
  agreement: Agreement,
  revised: Account,
  changed: Set<Name>,
  paid: Money,
) -> Position {
  spec work = restoration.revised_work

  proved require names_changes(changed, restoration.agreed_work, work)
  proved require revised.shares.size == work.size
  proved require paid.units == net_paid(restoration.payments, promise.backer)

  claim never panics
  claim result.backer == promise.backer and is_squared(result, restoration)
  claim reports(result, revised)
    and result.agreed == agreement.total
    and result.withdrawn == agreement.withdrawn
  claim asks_as_needed(result.consent, promise, agreement, revised, changed, restoration)

  Position {
    backer: promise.backer,
    agreed: agreement.total,
    contribution: revised.total,
    shares: revised.shares,
    paid,
    top_up: if revised.total > paid { revised.total - paid } else { 0 },
    repayment: if paid > revised.total { paid - revised.total } else { 0 },
    withdrawn: agreement.withdrawn,
    consent: if agreement.is_newcomer {
      none
    } else {
      consent.request(promise, agreement.standing, revised, restoration.revised_work, changed)
    },
  }
}
