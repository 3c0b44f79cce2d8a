// `resettle` turns a Restoration into a Settlement.
part today, revisions, guarantees, laws, proofs/settlement, proofs/laws

import json { Json }
import ./consent {
  Answer, Reply, Request, accepts_nothing, answer_from, answered, is_authorized, is_held,
  is_request_for, lists_changed_work, is_same_work, was_unaccepted,
}
import ./funding {
  fund, gives_most, is_ahead, keeps_promises, keeps_wider_promises, leaves_no_needless_gap,
  matches_the_same,
}
import ./ledger { Account, Ledger }
import ./payments { net_paid, paid_so_far }
import ./plain_yes { accepts, has_yes, has_said_yes, spells_out }
import ./preparing { has_replied, prepare, prepare_today, replacements_in }
import ./promises {
  Promise, allows_share, allows_total, backers_of, descends_from, follows_replacements,
  has_promised, is_at_ceilings, is_excluded, is_most_to_add, is_narrower, is_used_up, places_of,
}
import ./restoration { Restoration, Revision, lists_are_fundable }
import ./withdrawals { Withdrawal, deducted, lost_lines, lost_shares }
import ./work {
  Amount, Item, Money, Name, continues, has_total_that_fits, index_of, is_index_of, is_unambiguous,
}

pub data Settlement {
  agreed_cost: Money,  // Of the last earlier revision, or else of the agreed work.
  revised_cost: Money,
  gap: Money,                   // What's left for the owner.
  gap_without_consent: Money,   // The gap if every backer who hasn't answered declined.
  work: List<Item>,             // The revised list.
  gaps: List<Money>,            // The owner's part of each item in `work`.
  backers: List<Position>,      // In the agreed order.
  history: List<Outcome> = [],  // The earlier revisions, oldest first.
}

pub Settlement is Json { omits_defaults = true }

// How an earlier revision was settled.
pub data Outcome { cost: Money, gap: Money, backers: List<Contribution> }

pub data Contribution { backer: Name, contribution: Money, withdrawn: List<Withdrawal> }

// Where one backer stands after the revision.
pub data Position {
  backer: Name,
  agreed: Money,        // Its contribution to the last earlier revision, or else the agreed work.
  contribution: Money,  // Its contribution to the revised work.
  shares: List<Money>,  // Its part of each item in the revised list.
  paid: Money,
  top_up: Money,
  repayment: Money,
  withdrawn: List<Withdrawal>,
  consent: Request?,  // What it still has to be asked. The figures assume that it will say yes.
  reply: Reply? = none,
  // If it said a plain yes, how much more it could pay toward the gaps with a new answer.
  beyond_yes: Money? = none,
  // If it isn't asked, its contribution if nobody consents, unless that's the same.
  without_consent: Money? = none,
}

// The reply is for the statement. Whoever reads the JSON already has it in the restoration.
pub Position is Json { skip reply }

// Recalculates every contribution for the revised work, or fails with a Problem. The terms in these
// claims are in guarantees.stet.
pub fn resettle(restoration: Restoration) -> Settlement {
  spec promises = restoration.promises
  spec work = restoration.revised_work
  spec earlier = restoration.earlier_revisions
  spec agreed_promises = restoration.agreed_promises else (earlier.first()?.promises else promises)
  spec today = prepare_today(restoration)
  spec before = replay(restoration).budget  // The budget that today's revision starts from.
  spec replied = answered(today.answers)

  // Refusals. A restoration is refused just when it has a mistake.
  claim succeeds == restoration.is_valid()
  claim never panics except ["deep recursion"]
  claim terminates

  // Results. There's a position for each promise, which its top-up or repayment squares.
  claim if succeeds {
    result.work == work
      and result.backers.size == promises.size
      and every at, position in result.backers {
        position.backer == promises[at].backer
          and position.paid.units == net_paid(restoration.payments, position.backer)
          and is_squared(position)
      }
  }

  // The brief's rules. No backer pays beyond its cap, or for work that it excludes.
  claim if succeeds {
    every at, position in result.backers {
      (if promises[at].cap is some(cap) { position.shares.sum() <= cap })
        and every item in 0..work.size {
          if is_excluded(promises[at].covers, work[item]) { position.shares[item] == 0 }
        }
    }
  }

  // Contributions and the owner's gap add up exactly to the revised cost.
  claim if succeeds { adds_up(result, work) }

  // A repair grant pays nothing for a part that's replaced, and its share of that is withdrawn.
  claim if succeeds {
    every at, position in result.backers {
      if promises[at].covers.treatments == [:repair] {
        loses_replaced_parts(position, work, before)
      }
    }
  }

  // Contributions. Each is within its promise's terms.
  claim if succeeds { is_within_terms(result, promises, work) }

  // An exclusion by name reaches every later replacement of its item.
  claim if succeeds { spares_replacements(result.backers, restoration) }

  // Each backer in turn gives the most that it could, short of what needs the consent of one who
  // has replied.
  claim if succeeds {
    gives_most_allowed(
      result.backers.map(position => position.contribution),
      today,
      before,
      replied,
    )
  }

  // The shares lie as `fund_revision` places them, so the next revision can find the same ones.
  // Before anyone has replied, they're the ones that a yes accepts.
  claim if succeeds {
    agreements_in(today, before) returns _
      and answered(today.answers) returns _
      and fund_revision(today, agreements_in(today, before), replied) returns _
      and keeps_promises(
        fund_revision(today, agreements_in(today, before), replied),
        today.promises,
        work,
      )
      and are_reported(result.backers, fund_revision(today, agreements_in(today, before), replied))
  }

  claim if succeeds and restoration.answers.is_empty() and restoration.declined.is_empty() {
    fund(today.promises, work) returns _
      and are_reported(result.backers, fund(today.promises, work))
  }

  // Withdrawals. Each backer starts from the budget before, and is shown each share that it lost.
  claim if succeeds {
    every at, position in result.backers {
      starts_from(position.agreed, position.withdrawn, today.promises[at], today, before)
    }
  }

  // Consent. Those who have replied are those who answered or declined, and aren't asked again. A
  // newcomer isn't asked, and can't reply.
  claim if succeeds {
    every position in result.backers {
      backer = position.backer
      replied.has(backer) == has_replied(backer, restoration)
        and (if replied.has(backer) or is_newcomer(backer, before) { position.consent is none })
        and not (replied.has(backer) and is_newcomer(backer, before))
    }
  }

  // No other backer pays above its limit, or toward work that it hasn't accepted, without being
  // asked. So a share that's withdrawn from an item that continues pays for no other work unasked.
  claim if succeeds {
    every at, position in result.backers {
      if position.consent is none and not is_newcomer(position.backer, before) {
        needs_no_consent(position.contribution, position.shares, today, today.promises[at], before)
      }
    }
  }

  // A request has the exact rise, and each share that needs consent, and nothing else.
  claim if succeeds {
    every at, position in result.backers {
      is_newcomer(position.backer, before)
        or asks_exactly(position, today, today.promises[at], before)
    }
  }

  // The owner's gap. It has no penny that a backer has promised, unless that backer has replied.
  claim if succeeds {
    every at, promise in promises {
      has_replied(promise.backer, restoration) or spares_the_owner(result, at, today.promises)
    }
  }

  // If the reply was a plain yes, the owner is told just how much more that backer could pay.
  claim if succeeds {
    shows_shortfalls(result, today.promises, restoration.answers)
  }

  // The gap without consent is what's left when each gives the most that it could, if all but the
  // newcomers are held. The owner is told of each backer who isn't asked, and would then give
  // another sum.
  claim if succeeds {
    any ledger: Ledger {
      is_allowed(ledger, today, before, backers_of(before.promises))
        and gives_most_allowed(ledger.totals(), today, before, backers_of(before.promises))
        and result.gap_without_consent == ledger.gaps.sum()
        and are_warned_of(result.backers, ledger)
    }
  }

  // If nobody is asked, the owner has no second gap to fear.
  claim if succeeds and result.backers.all(position => position.consent is none) {
    result.gap_without_consent == result.gap
  }

  // The past. The first budget comes from the agreed promises and work alone, and today's revision
  // starts from the last.
  claim if succeeds {
    budgets = replay(restoration).budgets
    budgets.size == earlier.size + 1
      and is_agreed_budget(budgets[0], agreed_promises, restoration.agreed_work)
      and identical(budgets[0].ledger, fund(agreed_promises, restoration.agreed_work))
      and identical(budgets[earlier.size], before)
      and result.agreed_cost == before.work.sum(item => item.cost)
  }

  // Each earlier revision follows from the budget before it, with all but its newcomers held to
  // their limits and to accepted work, and the history shows it.
  claim if succeeds {
    budgets = replay(restoration).budgets
    result.history == replay(restoration).history
      and result.history.size == earlier.size
      and every number in 1..budgets.size {
        last = budgets[number - 1]
        follows(budgets[number], prepare(restoration, number), last, backers_of(last.promises))
          and shows(result.history[number - 1], budgets[number])
      }
  }

  // If the work and the promises have never changed, nor has any contribution, and nobody is asked
  // or loses a share.
  claim if succeeds
      and earlier.is_empty()
      and work == restoration.agreed_work
      and identical(promises, agreed_promises) {
    are_unchanged(result.backers)
  }

  restoration.check()
  paid = paid_so_far(restoration.payments, restoration.promises)
  past = replay(restoration)
  revision = prepare_today(restoration)
  settlement = settle(revision, past.budget, restoration.answers, paid, past.history)

  proof keeps_exclusions(settlement, revision, restoration)
  settlement
}
