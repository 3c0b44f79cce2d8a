// The steps from the claims on `resettle`'s helpers to its own.
part of settlement

// Whether there's an agreement for each promise, with a limit of 0 or more and a flag for each
// item.
spec fn are_sound(agreements: [Agreement], revision: Revision) -> Bool {
  agreements.size == revision.promises.size and every at, agreement in agreements {
    agreement.standing + revision.promises[at].allows_rise >= 0
      and agreement.unaccepted.size == revision.work.size
  }
}

spec fn are_left_of(agreements: [Agreement], revision: Revision, before: Budget) -> Bool {
  are_sound(agreements, revision) and every at, agreement in agreements {
    is_left_of(agreement, revision.promises[at], revision, before)
  }
}

spec fn is_left_of(
  agreement: Agreement,
  promise: Promise,
  revision: Revision,
  before: Budget,
) -> Bool {
  agreement.is_newcomer == is_newcomer(promise.backer, before)
    and starts_from(agreement.total, agreement.withdrawn, promise, revision, before)
    and agreement.unaccepted == unaccepted_in(revision, promise, before)
    and (agreement.is_newcomer
      or agreement.standing.units + promise.allows_rise.units
        == limit_in(revision, promise, before))
}

spec fn asks_as_needed(
  asked: Request?,
  promise: Promise,
  agreement: Agreement,
  account: Account,
  work: [Item],
) -> Bool {
  if agreement.is_newcomer { return asked is none }
  is_request_for(asked, promise, agreement.standing, agreement.unaccepted, account)
    and lists_changed_work(asked, work, agreement.unaccepted, account.shares)
}

spec fn reports(position: Position, account: Account) -> Bool {
  position.contribution == account.total and position.shares == account.shares
}

// Positions that report a ledger's accounts have the same totals as it does.
proof fn sums_agree(backers: [Position], ledger: Ledger) {
  require backers.size == ledger.accounts.size
  require every at, position in backers { reports(position, ledger.accounts[at]) }

  claim backers.map(position => position.contribution) == ledger.accounts.map(each => each.total)
  claim backers.sum(position => position.contribution) == ledger.accounts.sum(each => each.total)
  claim every item in 0..ledger.costs.size {
    backers.sum(position => position.shares.get(item) else 0)
      == ledger.accounts.sum(account => account.shares[item])
  } by {
    prove backers.map(position => position.shares.get(item) else 0)
      == ledger.accounts.map(account => account.shares[item])
  }
}

// Whether the ledger keeps every promise, and keeps the held backers to their agreements.
spec fn is_within_agreements(
  ledger: Ledger,
  revision: Revision,
  agreements: [Agreement],
  held: Set<Name>,
) -> Bool {
  keeps_promises(ledger, revision.promises, revision.work)
    and agreements.size == revision.promises.size
    and every at, promise in revision.promises {
      if held.has(promise.backer) {
        is_authorized(
          promise,
          agreements[at].standing,
          agreements[at].unaccepted,
          ledger.accounts[at],
        )
      }
    }
}

// Whether `binding` has what is left of each promise when these backers are held.
spec fn binds(
  binding: [Promise],
  revision: Revision,
  agreements: [Agreement],
  held: Set<Name>,
) -> Bool {
  promises = revision.promises
  binding.size <= promises.size and agreements.size == promises.size and every at, left in binding {
    is_narrower(left, promises[at])
      and if held.has(promises[at].backer) {
        is_held(
          left,
          promises[at],
          agreements[at].standing,
          agreements[at].unaccepted,
          revision.work,
        )
      } else {
        identical(left, promises[at])
      }
  }
}

proof fn keeps_binding_promises(
  ledger: Ledger,
  binding: [Promise],
  revision: Revision,
  agreements: [Agreement],
  held: Set<Name>,
) {
  require binding.size == revision.promises.size
  require binds(binding, revision, agreements, held)
  require is_within_agreements(ledger, revision, agreements, held)

  claim keeps_promises(ledger, binding, revision.work)

  matches_the_same(binding, revision.promises)
}

// The agreements hold each backer to just what the rules say.
proof fn shows_agreements(
  revision: Revision,
  before: Budget,
  agreements: [Agreement],
  held: Set<Name>,
) {
  require are_left_of(agreements, revision, before)
  require every backer in held { not is_newcomer(backer, before) }

  claim every ledger: Ledger {
    is_allowed(ledger, revision, before, held)
      == is_within_agreements(ledger, revision, agreements, held)
  }
}
