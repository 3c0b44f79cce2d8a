// `resettle` turns a Restoration into a Settlement.
part today, revisions, guarantees, laws, proofs/settlement, proofs/laws

import json { Json }
import ./consent {
  Answer, Reply, Request, accepts_nothing, answer_from, answered, is_authorized, is_held,
  is_request_for, lists_changed_work, is_same_work, was_unaccepted,
}
import ./funding {
  fund, gives_most, is_ahead, keeps_promises, keeps_wider_promises, leaves_no_needless_gap,
  matches_the_same,
}
import ./ledger { Account, Ledger }
import ./payments { net_paid, paid_so_far }
import ./plain_yes { accepts, has_yes, has_said_yes, spells_out }
import ./preparing { has_replied, prepare, prepare_today, replacements_in }
import ./promises {
  Promise, allows_share, allows_total, backers_of, descends_from, follows_replacements,
  has_promised, is_at_ceilings, is_excluded, is_most_to_add, is_narrower, is_used_up, places_of,
}
import ./restoration { Restoration, Revision, lists_are_fundable }
import ./withdrawals { Withdrawal, deducted, lost_lines, lost_shares }
import ./work {
  Amount, Item, Money, Name, continues, has_total_that_fits, index_of, is_index_of, is_unambiguous,
}

pub data Settlement {
  agreed_cost: Money,  // Of the last earlier revision, or else of the agreed work.
  revised_cost: Money,
  gap: Money,                   // What's left for the owner.
  gap_without_consent: Money,   // The gap if every backer who hasn't answered declined.
  work: List<Item>,             // The revised list.
  gaps: List<Money>,            // The owner's part of each item in `work`.
  backers: List<Position>,      // In the agreed order.
  history: List<Outcome> = [],  // The earlier revisions, oldest first.
}

pub Settlement is Json { omits_defaults = true }

// How an earlier revision was settled.
pub data Outcome { cost: Money, gap: Money, backers: List<Contribution> }

pub data Contribution { backer: Name, contribution: Money, withdrawn: List<Withdrawal> }

// Where one backer stands after the revision.
pub data Position {
  backer: Name,
  agreed: Money,        // Its contribution to the last earlier revision, or else the agreed work.
  contribution: Money,  // Its contribution to the revised work.
  shares: List<Money>,  // Its part of each item in the revised list.
  paid: Money,
  top_up: Money,
  repayment: Money,
  withdrawn: List<Withdrawal>,
  consent: Request?,  // What it still has to be asked. The figures assume that it will say yes.
  reply: Reply? = none,
  // If it said a plain yes, how much more it could pay toward the gaps with a new answer.
  beyond_yes: Money? = none,
  // If it isn't asked, its contribution if nobody consents, unless that's the same.
  without_consent: Money? = none,
}

// The reply is for the statement. Whoever reads the JSON already has it in the restoration.
pub Position is Json { skip reply }

// Recalculates every contribution for the revised work, or fails with a restoration.Problem.
pub fn resettle(restoration: Restoration) -> Settlement {
  spec promises = restoration.promises
  spec agreed_promises = restoration.agreed_promises else promises
  spec work = restoration.revised_work
  spec revision = prepare_today(restoration)
  spec replied = answered(revision.answers)
  spec is_first = restoration.earlier_revisions.is_empty()
  spec is_unchanged =
    is_first and work == restoration.agreed_work and identical(promises, agreed_promises)

  // A restoration is refused just when it has a mistake.
  claim succeeds == restoration.is_valid()
  claim never panics except ["deep recursion"]
  claim terminates

  claim if succeeds { result.backers.size == promises.size and result.work == work }
  claim if succeeds { adds_up(result, work) }
  claim if succeeds { is_within_terms(result, promises, work) }
  claim if succeeds {
    every at, position in result.backers {
      position.backer == promises[at].backer
        and position.paid.units == net_paid(restoration.payments, position.backer)
        and is_squared(position)
    }
  }

  // In a first revision, the agreed contributions are the most that each backer in turn could give
  // to the agreed work, under the agreed promises. Today's promises have no part in that budget.
  claim if succeeds and is_first {
    budget = fund(agreed_promises, restoration.agreed_work)
    result.agreed_cost == restoration.agreed_work.sum(item => item.cost)
      and keeps_promises(budget, agreed_promises, restoration.agreed_work)
      and gives_most(budget.totals(), agreed_promises, restoration.agreed_work)
      and every position in result.backers {
        if place_in(agreed_promises, position.backer) is some(was) {
          position.agreed == budget.accounts[was].total
        }
      }
  }

  // The budgets start with the agreed one. Each earlier revision follows from the one before, with
  // everyone but its newcomers held to their limits and to accepted work, and the history shows it.
  claim if succeeds {
    budgets = replay(restoration).budgets
    budgets.size == restoration.last_number()
      and result.history.size == budgets.size - 1
      and is_agreed_budget(budgets[0], restoration.promises_in(0), restoration.agreed_work)
      and every number in 1..budgets.size {
        before = budgets[number - 1]
        follows(budgets[number], prepare(restoration, number), before, backers_of(before.promises))
          and shows(result.history[number - 1], budgets[number])
      }
  }

  // Today's revision starts from the last of them.
  claim if succeeds {
    past = replay(restoration)
    identical(past.budget, past.budgets[past.budgets.size - 1])
      and result.agreed_cost == past.budget.work.sum(item => item.cost)
      and result.history == past.history
  }

  // Each backer in turn gives the most that it could, short of what needs the consent of one who
  // has replied.
  claim if succeeds {
    before = replay(restoration).budget
    totals = result.backers.map(position => position.contribution)
    gives_most_allowed(totals, revision, before, replied)
  }

  // The contributions are those of a ledger that keeps the promises. Before anyone has replied,
  // it's the one that a yes accepts.
  claim if succeeds {
    any ledger: Ledger {
      keeps_promises(ledger, revision.promises, work) and are_reported(result.backers, ledger)
    }
  }

  claim if succeeds and restoration.answers.is_empty() and restoration.declined.is_empty() {
    fund(revision.promises, work) returns _
      and are_reported(result.backers, fund(revision.promises, work))
  }

  // It's placed as `fund_revision` places it, so that the next revision can find the same shares.
  claim if succeeds {
    before = replay(restoration).budget
    agreements = agreements_in(revision, before)
    agreements_in(revision, before) returns _
      and answered(revision.answers) returns _
      and fund_revision(revision, agreements, replied) returns _
      and are_reported(result.backers, fund_revision(revision, agreements, replied))
  }

  // A backer who joined later isn't asked, and hasn't replied.
  claim if succeeds {
    before = replay(restoration).budget
    every position in result.backers {
      if is_newcomer(position.backer, before) {
        position.consent is none and not has_replied(position.backer, restoration)
      }
    }
  }

  // The owner isn't left a penny that a backer has promised, unless that backer has replied.
  claim if succeeds {
    every at, promise in promises {
      has_replied(promise.backer, restoration) or spares_the_owner(result, at, revision.promises)
    }
  }

  // Nor one that a backer who said yes has promised, unless the owner is told.
  claim if succeeds {
    every at, position in result.backers {
      if has_said_yes(position.backer, restoration.answers) and position.beyond_yes is none {
        spares_the_owner(result, at, revision.promises)
      }
    }
  }

  // It's told just how much more that backer could pay, and is told this of nobody else.
  claim if succeeds {
    every at, position in result.backers {
      if position.beyond_yes is some(more) {
        has_said_yes(position.backer, restoration.answers)
          and more > 0
          and could_add(result, at, revision.promises, more)
      }
    }
  }

  // The gap without consent is what's left when each gives the most that it could, if all who
  // agreed to the work and haven't answered declined. The owner is told of each backer who isn't
  // asked, and would then give another sum.
  claim if succeeds {
    before = replay(restoration).budget
    any ledger: Ledger {
      is_allowed(ledger, revision, before, backers_of(before.promises))
        and gives_most_allowed(ledger.totals(), revision, before, backers_of(before.promises))
        and result.gap_without_consent == ledger.gaps.sum()
        and are_warned_of(result.backers, ledger)
    }
  }

  // If nobody is asked, the owner has no second gap to fear.
  claim if succeeds and result.backers.all(position => position.consent is none) {
    result.gap_without_consent == result.gap
  }

  // Nobody pays beyond its cap, or for work that it excludes.
  claim if succeeds {
    every at, position in result.backers {
      (if promises[at].cap is some(cap) { position.shares.sum() <= cap })
        and every item in 0..work.size {
          if is_excluded(promises[at].covers, work[item]) { position.shares[item] == 0 }
        }
    }
  }

  // A repair grant pays nothing for a part that's replaced.
  claim if succeeds {
    every at, position in result.backers {
      every item in 0..work.size {
        if promises[at].covers.treatments == [:repair] and work[item].treatment == :replacement {
          position.shares[item] == 0
        }
      }
    }
  }

  // The list of withdrawals has each share that was lost. So a repair grant's share of that part is
  // withdrawn, whether the part keeps its name or is named in `replaces`.
  claim if succeeds {
    before = replay(restoration).budget
    every at, position in result.backers {
      starts_from(position.agreed, position.withdrawn, revision.promises[at], revision, before)
    }
  }

  // Nobody pays for the replacement of a part that it excludes by name.
  claim if succeeds {
    every at, position in result.backers {
      every item in 0..work.size {
        every name in work[item].replaces {
          if promises[at].covers.except_items.has(name) { position.shares[item] == 0 }
        }
      }
    }
  }

  // Nor for one that was replaced in earlier revisions, however many times.
  claim if succeeds {
    replacements = replacements_in(restoration.earlier_revisions)
    every at, position in result.backers {
      every item in 0..work.size, name: Name {
        if continues(work[item], name)
            and descends_from(name, promises[at].covers.except_items, replacements) {
          position.shares[item] == 0
        }
      }
    }
  }

  // In a first revision, a backer who agreed to the work, hasn't answered, and isn't asked or has
  // declined, pays only what it agreed to or allowed.
  claim if succeeds and is_first {
    every at, position in result.backers {
      is_unasked = position.consent is none or restoration.declined.has(position.backer)
      is_silent = answer_from(restoration.answers, position.backer) is none
      if is_unasked and is_silent and place_in(agreed_promises, position.backer) is not none {
        is_as_agreed(position, promises[at], restoration)
      }
    }
  }

  // Nobody else pays above its limit, or toward work that it hasn't accepted, without being asked.
  // So a share that's withdrawn from an item that continues pays for no other work unasked.
  claim if succeeds {
    before = replay(restoration).budget
    every at, position in result.backers {
      if position.consent is none and not is_newcomer(position.backer, before) {
        needs_no_consent(
          position.contribution,
          position.shares,
          revision,
          revision.promises[at],
          before,
        )
      }
    }
  }

  // A request has the exact rise, and each share that needs consent, and nothing else.
  claim if succeeds {
    before = replay(restoration).budget
    every at, position in result.backers {
      is_newcomer(position.backer, before)
        or asks_exactly(position, revision, revision.promises[at], before)
    }
  }

  // Nobody is asked again after answering or declining.
  claim if succeeds {
    every position in result.backers {
      if has_replied(position.backer, restoration) { position.consent is none }
    }
  }

  // If the work and the promises are as they were, so are the contributions, and nobody is asked or
  // loses a share.
  claim if succeeds and is_unchanged {
    every position in result.backers {
      position.contribution == position.agreed
        and position.consent is none
        and position.withdrawn.is_empty()
    }
  }

  restoration.check()
  paid = paid_so_far(restoration.payments, restoration.promises)
  past = replay(restoration)
  today = prepare_today(restoration)
  settlement = settle(today, past.budget, restoration.answers, paid, past.history)

  proof keeps_exclusions(settlement, today, restoration)

  proof first_is_as_agreed(settlement, restoration, today, past.budget, replied)
  settlement
}
