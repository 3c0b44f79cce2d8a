// The inductions behind the rules in laws.stet.
part of settlement

proof fn budgets_agree(a: Restoration, b: Restoration, count: Int, number: Int) {
  require a.is_well_formed(), b.is_well_formed(), start_alike(a, b, count), 0 <= number <= count
  require replay(a) returns _, replay(b) returns _

  claim identical(replay(a).budgets[number], replay(b).budgets[number])

  if number > 0 { budgets_agree(a, b, count, number - 1) }
}

// Whether the backer is in the budget, and has accepted no more than this sum and the agreed work.
spec fn is_still_at(budget: Budget, backer: Name, first: Money, agreed_work: [Item]) -> Bool {
  was = place_in(budget.promises, backer) else return false
  agreement = budget.agreements[was]
  agreement.standing <= first
    and agreement.unaccepted.size == budget.work.size
    and every at, item in budget.work {
      agreement.unaccepted[at] or is_like_agreed(item, agreed_work)
    }
}

// Whether the backer is in the revision and accepts nothing there, and only replacements replace.
spec fn is_silent_in(revision: Revision, backer: Name) -> Bool {
  answer_from(revision.answers, backer) is none
    and (every promise in revision.promises {
      promise.backer != backer or not promise.allows_changed_work
    })
    and every item in revision.work { item.replaces.is_empty() or item.treatment == :replacement }
}

proof fn silence_is_kept(restoration: Restoration, backer: Name, number: Int, revision: Revision) {
  require restoration.is_well_formed(),
    is_silent(backer, restoration),
    1 <= number <= restoration.last_number()
  require identical(revision, restoration.revision(number))

  claim is_silent_in(revision, backer)
  claim has_promised(revision.promises, backer)
    == has_promised(restoration.promises_in(number), backer)
  claim if has_promised(restoration.promises_in(number - 1), backer) {
    has_promised(revision.promises, backer)
  }
}

proof fn silence_carries(
  revision: Revision,
  before: Budget,
  backer: Name,
  first: Money,
  agreed_work: [Item],
) {
  require is_still_at(before, backer, first, agreed_work), is_silent_in(revision, backer)

  claim every promise in revision.promises {
    if promise.backer == backer {
      limit_in(revision, promise, before) <= first.units + promise.allows_rise.units
        and every item in revision.work {
          needs_consent(item, revision, promise, before) or is_like_agreed(item, agreed_work)
        }
    }
  }

  prove every item in revision.work {
    if was_agreed(item, before.work) {
      any origin in before.work {
        continues(item, origin.name)
          and origin.kind == item.kind
          and origin.treatment == item.treatment
      }
    }
  }
}

proof fn silence_lasts(restoration: Restoration, backer: Name, was: Int, number: Int) {
  require restoration.is_well_formed(), is_silent(backer, restoration)
  require place_in(restoration.promises_in(0), backer) == was,
    0 <= number < restoration.last_number()
  require replay(restoration) returns _

  claim has_promised(restoration.promises_in(number), backer)
  claim is_still_at(
    replay(restoration).budgets[number],
    backer,
    replay(restoration).budgets[0].ledger.accounts[was].total,
    restoration.agreed_work,
  )

  budgets = replay(restoration).budgets
  if number > 0 {
    revision = restoration.revision(number)
    first = budgets[0].ledger.accounts[was].total
    silence_lasts(restoration, backer, was, number - 1)
    silence_is_kept(restoration, backer, number, revision)
    silence_carries(revision, budgets[number - 1], backer, first, restoration.agreed_work)
    prove follows(
      budgets[number],
      revision,
      budgets[number - 1],
      backers_of(budgets[number - 1].promises),
    )
  }
}
