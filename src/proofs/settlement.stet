// The steps from the claims on `resettle`'s helpers to its own.
part of settlement

// Whether there's an agreement for each promise, with a limit of 0 or more and a flag for each
// item.
spec fn are_sound(agreements: [Agreement], revision: Revision) -> Bool {
  agreements.size == revision.promises.size and every at, agreement in agreements {
    agreement.standing + revision.promises[at].allows_rise >= 0
      and agreement.unaccepted.size == revision.work.size
  }
}

spec fn are_left_of(agreements: [Agreement], revision: Revision, before: Budget) -> Bool {
  are_sound(agreements, revision) and every at, agreement in agreements {
    is_left_of(agreement, revision.promises[at], revision, before)
  }
}

spec fn is_left_of(
  agreement: Agreement,
  promise: Promise,
  revision: Revision,
  before: Budget,
) -> Bool {
  agreement.standing + promise.allows_rise >= 0
    and agreement.is_newcomer == is_newcomer(promise.backer, before)
    and starts_from(agreement.total, agreement.withdrawn, promise, revision, before)
    and agreement.unaccepted == unaccepted_in(revision, promise, before)
    and (agreement.is_newcomer
      or agreement.standing.units + promise.allows_rise.units
        == limit_in(revision, promise, before))
}

spec fn asks_as_needed(
  asked: Request?,
  promise: Promise,
  agreement: Agreement,
  account: Account,
  work: [Item],
) -> Bool {
  if agreement.is_newcomer { return asked is none }
  is_request_for(asked, promise, agreement.standing, agreement.unaccepted, account)
    and lists_changed_work(asked, work, agreement.unaccepted, account.shares)
}

// Positions that report a ledger's accounts have the same totals as it does.
proof fn sums_agree(backers: [Position], ledger: Ledger) {
  require are_reported(backers, ledger)

  claim backers.map(position => position.contribution) == ledger.accounts.map(each => each.total)
  claim backers.sum(position => position.contribution) == ledger.accounts.sum(each => each.total)
  claim every item in 0..ledger.costs.size {
    backers.sum(position => position.shares.get(item) else 0)
      == ledger.accounts.sum(account => account.shares[item])
  } by {
    prove backers.map(position => position.shares.get(item) else 0)
      == ledger.accounts.map(account => account.shares[item])
  }
}

// Whether the ledger keeps every promise, and keeps the held backers to their agreements.
spec fn is_within_agreements(
  ledger: Ledger,
  revision: Revision,
  agreements: [Agreement],
  held: Set<Name>,
) -> Bool {
  keeps_promises(ledger, revision.promises, revision.work)
    and agreements.size == revision.promises.size
    and every at, promise in revision.promises {
      if held.has(promise.backer) {
        is_authorized(
          promise,
          agreements[at].standing,
          agreements[at].unaccepted,
          ledger.accounts[at],
        )
      }
    }
}

// Whether, within that, each backer in turn gives the most that it could.
spec fn is_best_within(
  ledger: Ledger,
  revision: Revision,
  agreements: [Agreement],
  held: Set<Name>,
) -> Bool {
  is_within_agreements(ledger, revision, agreements, held) and every other: Ledger {
    if is_within_agreements(other, revision, agreements, held) {
      not is_ahead(other.totals(), ledger.totals())
    }
  }
}

// Whether `binding` has what is left of each promise when these backers are held.
spec fn binds(
  binding: [Promise],
  revision: Revision,
  agreements: [Agreement],
  held: Set<Name>,
) -> Bool {
  promises = revision.promises
  binding.size <= promises.size and agreements.size == promises.size and every at, left in binding {
    is_narrower(left, promises[at])
      and if held.has(promises[at].backer) {
        is_held(
          left,
          promises[at],
          agreements[at].standing,
          agreements[at].unaccepted,
          revision.work,
        )
      } else {
        identical(left, promises[at])
      }
  }
}

proof fn keeps_binding_promises(
  ledger: Ledger,
  binding: [Promise],
  revision: Revision,
  agreements: [Agreement],
  held: Set<Name>,
) {
  require binding.size == revision.promises.size
  require binds(binding, revision, agreements, held)
  require is_within_agreements(ledger, revision, agreements, held)

  claim keeps_promises(ledger, binding, revision.work)

  matches_the_same(binding, revision.promises)
}

// The agreements hold each backer to just what the rules say.
proof fn shows_agreements(
  revision: Revision,
  before: Budget,
  agreements: [Agreement],
  held: Set<Name>,
) {
  require are_left_of(agreements, revision, before)
  require every backer in held { not is_newcomer(backer, before) }

  claim every ledger: Ledger {
    is_allowed(ledger, revision, before, held)
      == is_within_agreements(ledger, revision, agreements, held)
  }
}

// Whether anyone but a newcomer pays what it hasn't agreed to.
spec fn needs_asking(ledger: Ledger, revision: Revision, agreements: [Agreement]) -> Bool {
  any at in 0..min(agreements.size, min(revision.promises.size, ledger.accounts.size)) {
    agreement = agreements[at]
    not agreement.is_newcomer
      and not is_authorized(
        revision.promises[at],
        agreement.standing,
        agreement.unaccepted,
        ledger.accounts[at],
      )
  }
}

// A ledger asks nobody just when it would do if everyone were held, and that allows no new ledger.
proof fn holding_more(
  ledger: Ledger,
  revision: Revision,
  before: Budget,
  agreements: [Agreement],
  replied: Set<Name>,
  everyone: Set<Name>,
) {
  require are_left_of(agreements, revision, before)
  require keeps_promises(ledger, revision.promises, revision.work)
  require every backer: Name {
    everyone.has(backer) == has_promised(before.promises, backer)
  }

  require every backer in replied { everyone.has(backer) }

  claim needs_asking(ledger, revision, agreements)
    != is_within_agreements(ledger, revision, agreements, everyone)
  claim every other: Ledger {
    if is_within_agreements(other, revision, agreements, everyone) {
      is_within_agreements(other, revision, agreements, replied)
    }
  }
}

// What the claims on `resettle` say of one backer's agreed sum, withdrawals and request.
spec fn is_settled(
  position: Position,
  revision: Revision,
  promise: Promise,
  before: Budget,
  replied: Set<Name>,
) -> Bool {
  position.backer == promise.backer
    and starts_from(position.agreed, position.withdrawn, promise, revision, before)
    and (if replied.has(promise.backer) { position.consent is none })
    and if is_newcomer(promise.backer, before) {
      position.consent is none
    } else {
      asks_exactly(position, revision, promise, before)
        and (position.consent is not none
          or needs_no_consent(position.contribution, position.shares, revision, promise, before))
    }
}

spec fn are_settled(
  backers: [Position],
  revision: Revision,
  before: Budget,
  replied: Set<Name>,
) -> Bool {
  backers.size == revision.promises.size and every at, position in backers {
    is_settled(position, revision, revision.promises[at], before, replied)
  }
}

// Whether the position has this agreement's and this account's figures, and the right request.
spec fn is_built_from(
  position: Position,
  promise: Promise,
  agreement: Agreement,
  account: Account,
  work: [Item],
) -> Bool {
  position.backer == promise.backer
    and reports(position, account)
    and position.agreed == agreement.total
    and position.withdrawn == agreement.withdrawn
    and asks_as_needed(position.consent, promise, agreement, account, work)
}

spec fn are_built_from(
  backers: [Position],
  revision: Revision,
  agreements: [Agreement],
  ledger: Ledger,
) -> Bool {
  backers.size == revision.promises.size
    and agreements.size == backers.size
    and ledger.accounts.size == backers.size
    and every at, position in backers {
      is_built_from(
        position,
        revision.promises[at],
        agreements[at],
        ledger.accounts[at],
        revision.work,
      )
    }
}

proof fn shows_positions(
  backers: [Position],
  revision: Revision,
  before: Budget,
  agreements: [Agreement],
  ledger: Ledger,
  replied: Set<Name>,
) {
  require are_left_of(agreements, revision, before)
  require are_built_from(backers, revision, agreements, ledger)
  require is_within_agreements(ledger, revision, agreements, replied)

  claim are_settled(backers, revision, before, replied)
}

// If nobody is asked, holding everyone changes no contribution.
proof fn holding_the_unasked(
  backers: [Position],
  revision: Revision,
  before: Budget,
  agreements: [Agreement],
  shown: Ledger,
  without_consent: Ledger,
  replied: Set<Name>,
  everyone: Set<Name>,
) {
  require are_left_of(agreements, revision, before)
  require are_built_from(backers, revision, agreements, shown)
  require is_best_within(shown, revision, agreements, replied)
  require is_best_within(without_consent, revision, agreements, everyone)
  require every backer in everyone { not is_newcomer(backer, before) }
  require every backer in replied { everyone.has(backer) }

  claim if backers.all(position => position.consent is none) {
    without_consent.totals() == shown.totals()
  } by {
    // Each ledger would do in the other's place, so neither is ahead.
    prove is_within_agreements(shown, revision, agreements, everyone)
    prove is_within_agreements(without_consent, revision, agreements, replied)
    funding.neither_ahead_is_same(without_consent.totals(), shown.totals())
  }
}

// Whether the revision has the agreed budget's own work and promises.
spec fn is_as_before(revision: Revision, before: Budget) -> Bool {
  is_agreed_budget(before, revision.promises, revision.work)
    and revision.work.all(item => item.replaces.is_empty())
}

proof fn unchanged_stays(
  backers: [Position],
  revision: Revision,
  before: Budget,
  agreements: [Agreement],
  ledger: Ledger,
  replied: Set<Name>,
) {
  require is_unambiguous(revision.work), are_left_of(agreements, revision, before)
  require are_built_from(backers, revision, agreements, ledger)
  require is_best_within(ledger, revision, agreements, replied)

  claim if is_as_before(revision, before) { are_unchanged(backers) } by {
    unchanged_keeps_agreements(revision, before, agreements)

    // The agreed ledger would still do, and no ledger is ahead of it.
    prove is_within_agreements(before.ledger, revision, agreements, replied)
    funding.neither_ahead_is_same(ledger.totals(), before.ledger.totals())
  }
}

// If the work and the promises are those agreed, each backer keeps all that it agreed to.
proof fn unchanged_keeps_agreements(revision: Revision, before: Budget, agreements: [Agreement]) {
  spec work = revision.work

  require is_as_before(revision, before), is_unambiguous(work)
  require are_left_of(agreements, revision, before)

  claim every at, agreement in agreements {
    agreement.total == before.ledger.accounts[at].total
      and agreement.withdrawn.is_empty()
      and agreement.standing >= agreement.total
      and every flag in agreement.unaccepted { not flag }
  }

  prove every at, promise in revision.promises { place_in(before.promises, promise.backer) == at }
  prove every item in work { is_same_work(item, work) }
  prove every at, agreement in agreements { agreement.withdrawn.is_empty() } by {
    withdrawals.none_if_unchanged(
      revision.promises[at].covers,
      work,
      before.ledger.accounts[at].shares,
      work.size,
    )
  }
}

// Whether `today` is the restoration's last revision, with its exclusions brought up to date.
spec fn is_today(today: Revision, restoration: Restoration) -> Bool {
  replacements = replacements_in(restoration.earlier_revisions)
  today.work == restoration.revised_work
    and today.promises.size == restoration.promises.size
    and every at, promise in restoration.promises {
      follows_replacements(today.promises[at], promise, replacements)
    }
}

// A settlement that keeps the promises as they were funded keeps them as they were given.
proof fn keeps_exclusions(settlement: Settlement, today: Revision, restoration: Restoration) {
  spec promises = restoration.promises
  spec work = today.work

  require is_today(today, restoration), is_within_terms(settlement, today.promises, work)

  claim is_within_terms(settlement, promises, work)
  claim spares_replacements(settlement.backers, restoration)

  matches_the_same(today.promises, promises)
}
