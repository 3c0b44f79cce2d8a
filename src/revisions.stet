// Funds each revision, starting from the budget before it.
part of settlement

// The agreed work or an earlier revision, and how it's paid for. There's an account and an
// agreement for each promise.
type Budget {
  promises: List<Promise>,
  work: List<Item>,
  ledger: Ledger,
  agreements: List<Agreement>,
}
  claim @promises.all_distinct(promise => promise.backer)
  claim @ledger.accounts.size == @promises.size and @ledger.costs == @work.map(item => item.cost)
  claim @agreements.size == @promises.size and every at, agreement in @agreements {
    is_authorized(@promises[at], agreement.standing, agreement.unaccepted, @ledger.accounts[at])
  }

// What one backer agreed to, and what a revision leaves of that.
data Agreement {
  total: Money,  // Its contribution to the budget before.
  withdrawn: List<Withdrawal>,
  // Its limit, less its `allows_rise`, so that the limit follows any change in that.
  standing: Amount,
  unaccepted: List<Bool>,  // For each item, whether it pays only if it's asked.
  reply: Reply? = none,    // What its answer comes to, if it gave one.
  // Whether it joined in this revision, and so isn't asked.
  is_newcomer: Bool = false,
}

fn Agreement.of_newcomer(work: [Item]) -> Agreement {
  unaccepted = List.filled(work.size, false)
  Agreement { total: 0, withdrawn: [], standing: 0, unaccepted, is_newcomer: true }
}

// Returns what to ask of the backer whose account this is, or none if there's no need.
fn Agreement.request(self, promise: Promise, account: Account, work: [Item]) -> Request? {
  proved require account.shares.size == work.size, @unaccepted.size == work.size
  proved require @standing + promise.allows_rise >= 0

  claim asks_as_needed(result, promise, self, account, work)

  if @is_newcomer {
    none
  } else {
    consent.request(promise, @standing, @unaccepted, account, work)
  }
}

// The budget that today's revision starts from, and the earlier revisions that led to it.
data Past {
  budget: Budget,
  history: List<Outcome>,
  budgets: ProofOnly<List<Budget>>,  // Every budget by its number, from the agreed one.
}

fn replay(restoration: Restoration) -> Past {
  proved require restoration.is_well_formed()

  claim result.budgets.size == restoration.last_number()
    and result.history.size == restoration.earlier_revisions.size
    and identical(result.budgets[result.history.size], result.budget)
  claim identical(
    result.budgets[0],
    Budget.agreed(restoration.promises_in(0), restoration.agreed_work),
  )
  claim every number in 1..restoration.last_number() {
    prepare(restoration, number).is_answered_by(result.budgets[number - 1].promises)
  }

  claim every number in 1..restoration.last_number() {
    identical(
      result.budgets[number],
      result.budgets[number - 1].revised(prepare(restoration, number)),
    ) and identical(result.history[number - 1], result.budgets[number].outcome())
  }

  claim is_agreed_budget(result.budgets[0], restoration.promises_in(0), restoration.agreed_work)
  claim identical(
    result.budgets[0].ledger,
    fund(restoration.promises_in(0), restoration.agreed_work),
  )
  claim every number in 1..restoration.last_number() {
    before = result.budgets[number - 1]
    follows(
      result.budgets[number],
      prepare(restoration, number),
      before,
      backers_of(before.promises),
    ) and shows(result.history[number - 1], result.budgets[number])
  }

  claim every backer: Name {
    has_promised(result.budget.promises, backer)
      == has_promised(restoration.promises_in(result.history.size), backer)
  }

  // Each of those calls was made, so the laws may speak of it.
  claim Budget.agreed(restoration.promises_in(0), restoration.agreed_work) returns _
  claim every number in 1..restoration.last_number() {
    prepare(restoration, number) returns _
      and result.budgets[number - 1].revised(prepare(restoration, number)) returns _
      and backers_of(result.budgets[number - 1].promises) returns _
      and result.budgets[number].outcome() returns _
  }

  proof lists_are_fundable(restoration, 0)
  var budget = Budget.agreed(restoration.promises_in(0), restoration.agreed_work)
  var history = List<Outcome>()
  spec var budgets: List<Budget> = [budget]
  for number in 1..restoration.last_number() {
    invariant budgets.size == number and history.size == number - 1
    invariant identical(budgets[number - 1], budget)
    invariant identical(
      budgets[0],
      Budget.agreed(restoration.promises_in(0), restoration.agreed_work),
    )
    invariant every backer: Name {
      has_promised(budget.promises, backer)
        == has_promised(restoration.promises_in(number - 1), backer)
    }

    invariant every done in 1..number {
      prepare(restoration, done).is_answered_by(budgets[done - 1].promises)
    }

    invariant every done in 1..number {
      before = budgets[done - 1]
      follows(budgets[done], prepare(restoration, done), before, backers_of(before.promises))
        and shows(history[done - 1], budgets[done])
    }

    invariant every done in 1..number {
      identical(budgets[done], budgets[done - 1].revised(prepare(restoration, done)))
        and identical(history[done - 1], budgets[done].outcome())
    }

    invariant every done in 1..number {
      prepare(restoration, done) returns _
        and budgets[done - 1].revised(prepare(restoration, done)) returns _
        and backers_of(budgets[done - 1].promises) returns _
        and budgets[done].outcome() returns _
    }

    budget = budget.revised(prepare(restoration, number))
    history.push(budget.outcome())
    spec budgets = budgets + [budget]
  }

  Past { budget, history, budgets: proof_only(budgets) }
}

fn Budget.agreed(promises: [Promise], work: [Item]) -> Budget {
  proved require has_total_that_fits(work), promises.all_distinct(promise => promise.backer)

  claim is_agreed_budget(result, promises, work) and identical(result.ledger, fund(promises, work))

  ledger = fund(promises, work)

  // Each backer's limit starts from its contribution, and it has accepted all the work.
  agreements = ledger.accounts.map(account => Agreement {
    total: 0,
    withdrawn: [],
    standing: account.total,
    unaccepted: List.filled(work.size, false),
  })

  Budget { promises, work, ledger, agreements }
}

// Settles an earlier revision. If its statement asks nobody, that stands. Otherwise everyone but a
// newcomer is held, since silence isn't consent.
fn Budget.revised(self, revision: Revision) -> Budget {
  proved require revision.is_fundable(), revision.is_answered_by(@promises)

  spec shown = fund_revision(revision, agreements_in(revision, self), answered(revision.answers))

  claim backers_of(@promises) returns _
  claim follows(result, revision, self, backers_of(@promises))
  claim if is_allowed(shown, revision, self, backers_of(@promises)) {
    identical(result.ledger, shown)
  }

  var agreements = agreements_in(revision, self)
  everyone = backers_of(@promises)
  replied = answered(revision.answers)
  var ledger = fund_revision(revision, agreements, replied)
  proof holding_more(ledger, revision, self, agreements, replied, everyone)
  if asks_anyone(ledger, revision, agreements) {
    ledger = fund_revision(revision, agreements, everyone)
  }

  proof shows_agreements(revision, self, agreements, everyone)
  spec carried = agreements
  for at, account in ledger.accounts {
    invariant agreements.size == carried.size and every done, agreement in agreements {
      if done < at and carried[done].is_newcomer {
        identical(agreement, Agreement { ..carried[done], standing: ledger.accounts[done].total })
      } else {
        identical(agreement, carried[done])
      }
    }

    if agreements[at].is_newcomer { agreements[at].standing = account.total }
  }

  Budget { promises: revision.promises, work: revision.work, ledger, agreements }
}

fn asks_anyone(ledger: Ledger, revision: Revision, agreements: [Agreement]) -> Bool {
  proved require keeps_promises(ledger, revision.promises, revision.work)
  proved require are_sound(agreements, revision)

  claim never panics
  claim result == needs_asking(ledger, revision, agreements)

  for at, agreement in agreements {
    request = agreement.request(revision.promises[at], ledger.accounts[at], revision.work)
    if request is not none { return true }
  }

  false
}

fn Budget.outcome(self) -> Outcome {
  claim shows(result, self)

  backers = List.filled_by(@promises.size, at => Contribution {
    backer: @promises[at].backer,
    contribution: @ledger.accounts[at].total,
    withdrawn: @agreements[at].withdrawn,
  })

  Outcome { cost: @ledger.costs.sum(), gap: @ledger.gaps.sum(), backers }
}

// Returns an agreement for each of the revision's promises.
fn agreements_in(revision: Revision, before: Budget) -> List<Agreement> {
  proved require revision.is_fundable()

  claim never panics
  claim are_left_of(result, revision, before)

  index = index_of(revision.work)
  places = places_of(before.promises)
  changed = consent.changed_items(before.work, revision.work)
  answer_places = consent.places_of_answers(revision.answers)
  var agreements = List<Agreement>()
  for at, promise in revision.promises {
    invariant agreements.size == at
    invariant every done, agreement in agreements {
      is_left_of(agreement, revision.promises[done], revision, before)
    }

    agreements.push(
      if places.get(promise.backer) is some(was) {
        answer = if answer_places.get(promise.backer) is some(place) {
          revision.answers.get(place)
        } else {
          none
        }

        before.agreement_in(revision, promise, was, answer, changed, index)
      } else {
        Agreement.of_newcomer(revision.work)
      }
    )
  }

  agreements
}

// Carries the agreement at `was` into the revision. `changed` and `index` are for its work.
fn Budget.agreement_in(
  self,
  revision: Revision,
  promise: Promise,
  was: Int,
  answer: read Answer?,
  changed: [Bool],
  index: Map<Name, Int>,
) -> Agreement {
  proved require place_in(@promises, promise.backer) == was
  proved require identical(answer, answer_from(revision.answers, promise.backer))
  proved require is_index_of(index, revision.work), changed.size == revision.work.size
  proved require every at, item in revision.work { changed[at] == not is_same_work(item, @work) }

  claim never panics
  claim is_left_of(result, promise, revision, self)

  account = @ledger.accounts[was]
  earlier = @agreements[was]
  withdrawn = withdrawals.find(promise.covers, @work, account.shares, revision.work, index)

  // The limit is at least `up_to`, and never below 0.
  least: Money = answer?.up_to else 0
  standing = max(earlier.standing - withdrawals.deduction(withdrawn), least - promise.allows_rise)

  var unaccepted = copy changed
  for at, item in @work {
    invariant unaccepted.size == changed.size and every now, revised in revision.work {
      unaccepted[now] == (changed[now] or was_unaccepted(revised, @work[..at], earlier.unaccepted))
    }

    if earlier.unaccepted[at] and index.get(item.name) is some(now) { unaccepted[now] = true }
  }

  spec carried = unaccepted
  for now, item in revision.work {
    invariant unaccepted.size == carried.size and every at, flag in unaccepted {
      flag
        == if at < now {
          needs_consent(revision.work[at], revision, promise, self)
        } else {
          carried[at]
        }
    }

    is_named = answer?.items.has(item.name) else false
    if is_named or promise.allows_changed_work { unaccepted[now] = false }
  }

  Agreement { total: account.total, withdrawn, standing, unaccepted, reply: answer?.reply() }
}

// Funds the revision, with the `held` backers paying only what they would unasked.
fn fund_revision(revision: Revision, agreements: [Agreement], held: Set<Name>) -> Ledger {
  spec promises = revision.promises

  proved require revision.is_fundable(), are_sound(agreements, revision)

  claim is_best_within(result, revision, agreements, held)
  claim every at, promise in promises {
    held.has(promise.backer) or leaves_no_needless_gap(result, at, promises, revision.work)
  }

  claim if held.is_empty() {
    fund(promises, revision.work) returns _ and identical(result, fund(promises, revision.work))
  }

  var binding = List<Promise>()
  for at, promise in revision.promises {
    invariant binding.size == at
    invariant binds(binding, revision, agreements, held)

    agreement = agreements[at]
    binding.push(
      if held.has(promise.backer) {
        consent.held_to_accepted(promise, agreement.standing, agreement.unaccepted, revision.work)
      } else {
        promise
      }
    )
  }

  prove if held.is_empty() { identical(binding, promises) }
  ledger = fund(binding, revision.work)
  proof keeps_wider_promises(ledger, binding, promises, revision.work)
  proof matches_the_same(binding, promises)
  prove every other: Ledger {
    if is_within_agreements(other, revision, agreements, held) {
      keeps_promises(other, binding, revision.work)
    }
  } by {
    keeps_binding_promises(other, binding, revision, agreements, held)
  }

  ledger
}
