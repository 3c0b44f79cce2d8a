// The inductions behind the rules in laws.stet.
part of settlement

// Whether they have the same agreed budget, and their first `count` earlier revisions are the same.
spec fn have_same_past(a: Restoration, b: Restoration, count: Int) -> Bool {
  0 <= count <= min(a.earlier_revisions.size, b.earlier_revisions.size)
    and identical(a.agreed_work, b.agreed_work)
    and identical(a.promises_in(0), b.promises_in(0))
    and identical(a.earlier_revisions[..count], b.earlier_revisions[..count])
}

// The same past gives the same budgets.
proof fn budgets_agree(a: Restoration, b: Restoration, count: Int) {
  require a.is_well_formed(), b.is_well_formed(), have_same_past(a, b, count)
  require replay(a) returns _, replay(b) returns _

  claim identical(replay(a).budgets[count], replay(b).budgets[count])

  if count > 0 { budgets_agree(a, b, count - 1) }
}

// A backer who accepts nothing has to be asked about any changed work, unless it allows that.
proof fn silence_accepts_no_change(revision: Revision, promise: Promise, before: Budget) {
  require not is_newcomer(promise.backer, before), accepts_nothing(revision.answers, promise.backer)

  claim every item in revision.work {
    needs_consent(item, revision, promise, before)
      or promise.allows_changed_work
      or is_same_work(item, before.work)
  }
}

// Whether the backer is in the budget, and has accepted no more than this sum and the agreed work.
spec fn is_still_at(budget: Budget, backer: Name, first: Money, agreed_work: [Item]) -> Bool {
  was = place_in(budget.promises, backer) else return false
  agreement = budget.agreements[was]
  agreement.standing <= first
    and agreement.unaccepted.size == budget.work.size
    and every at, item in budget.work {
      agreement.unaccepted[at] or is_like_agreed(item, agreed_work)
    }
}

// Whether the backer is in the revision and accepts nothing there, and only replacements replace.
spec fn is_silent_in(revision: Revision, backer: Name) -> Bool {
  accepts_nothing(revision.answers, backer)
    and (every promise in revision.promises {
      promise.backer != backer or not promise.allows_changed_work
    })
    and every item in revision.work { item.replaces.is_empty() or item.treatment == :replacement }
}

proof fn silence_is_kept(restoration: Restoration, backer: Name, number: Int) {
  require restoration.is_well_formed(),
    is_silent(backer, restoration),
    1 <= number <= restoration.last_number()
  require prepare(restoration, number) returns _

  spec revision = prepare(restoration, number)

  claim is_silent_in(revision, backer)
  claim has_promised(revision.promises, backer)
    == has_promised(restoration.promises_in(number), backer)
  claim if has_promised(restoration.promises_in(number - 1), backer) {
    has_promised(revision.promises, backer)
  }
}

proof fn silence_carries(
  revision: Revision,
  before: Budget,
  backer: Name,
  first: Money,
  agreed_work: [Item],
) {
  require is_still_at(before, backer, first, agreed_work), is_silent_in(revision, backer)

  claim every promise in revision.promises {
    if promise.backer == backer {
      limit_in(revision, promise, before) <= first.units + promise.allows_rise.units
        and every item in revision.work {
          needs_consent(item, revision, promise, before) or is_like_agreed(item, agreed_work)
        }
    }
  }

  prove every item in revision.work {
    if is_same_work(item, before.work) {
      any origin in before.work {
        continues(item, origin.name)
          and origin.kind == item.kind
          and origin.treatment == item.treatment
      }
    }
  }
}

proof fn silence_lasts(restoration: Restoration, backer: Name, was: Int, number: Int) {
  require restoration.is_well_formed(), is_silent(backer, restoration)
  require place_in(restoration.promises_in(0), backer) == was,
    0 <= number < restoration.last_number()
  require replay(restoration) returns _

  claim has_promised(restoration.promises_in(number), backer)
  claim is_still_at(
    replay(restoration).budgets[number],
    backer,
    replay(restoration).budgets[0].ledger.accounts[was].total,
    restoration.agreed_work,
  )

  budgets = replay(restoration).budgets
  if number > 0 {
    revision = prepare(restoration, number)
    first = budgets[0].ledger.accounts[was].total
    silence_lasts(restoration, backer, was, number - 1)
    silence_is_kept(restoration, backer, number)
    silence_carries(revision, budgets[number - 1], backer, first, restoration.agreed_work)
    prove follows(
      budgets[number],
      revision,
      budgets[number - 1],
      backers_of(budgets[number - 1].promises),
    )
  }
}

proof fn yes_is_spelled_out(restoration: Restoration, at: Int) {
  require restoration.is_well_formed(), prepare_today(restoration) returns _
  require 0 <= at < restoration.promises.size,
    has_said_yes(restoration.promises[at].backer, restoration.answers)

  spec today = prepare_today(restoration)

  claim answer_from(today.answers, today.promises[at].backer) is some(answer)
    and accepts(answer, fund(today.promises, today.work).accounts[at], today.work)
}

// Today's revision differs only in its answers, and starts from the same budget.
proof fn start_together(asked: Restoration, replied: Restoration) {
  require asked.is_well_formed(), replied.is_well_formed(), is_before_replies(asked, replied)
  require replay(asked) returns _,
    replay(replied) returns _,
    prepare_today(asked) returns _,
    prepare_today(replied) returns _

  claim identical(replay(asked).budget, replay(replied).budget)
  claim identical(prepare_today(asked), Revision { ..prepare_today(replied), answers: [] })
  claim every backer: Name {
    if has_replied(backer, replied) { not is_newcomer(backer, replay(asked).budget) }
  }

  budgets_agree(asked, replied, asked.earlier_revisions.size)
}

proof fn answer_adds(
  silent: Revision,
  answered: Revision,
  before: Budget,
  promise: Promise,
  account: Account,
) {
  require identical(silent, Revision { ..answered, answers: [] }), is_unambiguous(answered.work)
  require not is_newcomer(promise.backer, before)
  require answer_from(answered.answers, promise.backer) is some(answer)
    and accepts(answer, account, answered.work)

  claim limit_in(answered, promise, before)
    == max(limit_in(silent, promise, before), account.total.units)
  claim every at, item in answered.work {
    needs_consent(item, answered, promise, before)
      == (needs_consent(item, silent, promise, before) and account.shares[at] == 0)
  }
}

proof fn answer_takes_nothing_back(
  silent: Revision,
  answered: Revision,
  before: Budget,
  promise: Promise,
  account: Account,
) {
  require identical(silent, Revision { ..answered, answers: [] })

  claim if needs_no_consent(account.total, account.shares, silent, promise, before) {
    needs_no_consent(account.total, account.shares, answered, promise, before)
  }
}

// If all who were asked say yes, the statement's ledger needs no more consent.
proof fn shown_is_accepted(asked: Restoration, replied: Restoration) {
  require asked.is_valid(), replied.is_valid(), is_before_replies(asked, replied)
  require resettle(asked) returns _
  require replay(asked) returns _,
    replay(replied) returns _,
    prepare_today(asked) returns _,
    prepare_today(replied) returns _
  require every position in resettle(asked).backers {
    position.consent is none or has_said_yes(position.backer, replied.answers)
  }

  spec today = prepare_today(replied)
  spec before = replay(asked).budget

  claim every at, promise in today.promises {
    account = fund(today.promises, today.work).accounts[at]
    is_newcomer(promise.backer, before)
      or needs_no_consent(account.total, account.shares, today, promise, before)
  }

  start_together(asked, replied)
  shown = fund(today.promises, today.work)
  prove are_reported(resettle(asked).backers, shown)
  prove every at, promise in today.promises {
    account = shown.accounts[at]
    is_newcomer(promise.backer, before)
      or needs_no_consent(account.total, account.shares, today, promise, before)
  } by {
    prove promise.backer == replied.promises[at].backer
    if has_said_yes(promise.backer, replied.answers) {
      yes_is_spelled_out(replied, at)
      answer_adds(prepare_today(asked), today, before, promise, shown.accounts[at])
    } else {
      prove resettle(asked).backers[at].consent is none
      answer_takes_nothing_back(prepare_today(asked), today, before, promise, shown.accounts[at])
    }
  }
}

// If the best ledger is one that's allowed, then holding these backers changes no contribution.
proof fn most_is_unique(best: Ledger, revision: Revision, before: Budget, held: Set<Name>) {
  require is_allowed(best, revision, before, held),
    gives_most(best.totals(), revision.promises, revision.work)

  claim every ledger: Ledger {
    if keeps_promises(ledger, revision.promises, revision.work)
        and gives_most_allowed(ledger.totals(), revision, before, held) {
      ledger.totals() == best.totals() and ledger.gaps.sum() == best.gaps.sum()
    }
  } by {
    funding.neither_ahead_is_same(ledger.totals(), best.totals())
  }
}

proof fn reports_the_gap(
  settlement: Settlement,
  ledger: Ledger,
  promises: [Promise],
  work: [Item],
) {
  require adds_up(settlement, work),
    keeps_promises(ledger, promises, work),
    are_reported(settlement.backers, ledger)

  claim settlement.backers.map(position => position.contribution) == ledger.totals()
  claim settlement.gap == ledger.gaps.sum()
}

proof fn reports_the_best(
  settlement: Settlement,
  best: Ledger,
  revision: Revision,
  before: Budget,
  held: Set<Name>,
) {
  spec totals = settlement.backers.map(position => position.contribution)

  require is_allowed(best, revision, before, held),
    gives_most(best.totals(), revision.promises, revision.work)
  require adds_up(settlement, revision.work), gives_most_allowed(totals, revision, before, held)
  require any ledger: Ledger {
    keeps_promises(ledger, revision.promises, revision.work)
      and are_reported(settlement.backers, ledger)
  }

  claim totals == best.totals() and settlement.gap == best.gaps.sum()

  most_is_unique(best, revision, before, held)
}

// The next revision starts from the ledger that the last statement showed.
proof fn shown_ledger_stands(last: Restoration, next: Restoration) {
  require last.is_valid(), next.is_valid(), is_revised_as(last, next)
  require resettle(last) returns _, replay(last) returns _, prepare_today(last) returns _
  require replay(next) returns _
  require every shown in resettle(last).backers { shown.consent is none }

  spec budget = replay(next).budget

  claim are_reported(resettle(last).backers, budget.ledger) and budget.work == last.revised_work
  claim every at, shown in resettle(last).backers { place_in(budget.promises, shown.backer) == at }

  today = prepare_today(last)
  before = replay(last).budget
  budgets_agree(last, next, last.earlier_revisions.size)
  prove identical(prepare(next, last.last_number()), today)
  prove identical(budget, before.revised(today))
  ledger = fund_revision(today, agreements_in(today, before), answered(today.answers))
  prove are_reported(resettle(last).backers, ledger)
  prove is_allowed(ledger, today, before, backers_of(before.promises))
}
