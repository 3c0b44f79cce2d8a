// The steps from the claims on `resettle`'s helpers to its own.
part of settlement

spec fn is_left_of(
  agreement: Agreement,
  promise: Promise,
  agreed: Account,
  restoration: Restoration,
) -> Bool {
  lost =
    lost_shares(promise.covers, restoration.agreed_work, agreed.shares, restoration.revised_work)
  not agreement.is_newcomer
    and agreement.total == agreed.total
    and lists_withdrawals(agreement.withdrawn, promise, agreed, restoration)
    and (if promise.covers.treatments == [:repair] {
      withdraws_replaced_parts(agreement.withdrawn, agreed.shares, restoration)
    })
    and deducted(agreement.withdrawn) == lost
    and agreement.standing.units == agreed.total.units - lost
}

spec fn asks_as_needed(
  asked: Request?,
  promise: Promise,
  agreement: Agreement,
  account: Account,
  changed: Set<Name>,
  restoration: Restoration,
) -> Bool {
  if agreement.is_newcomer { return asked is none }
  work = restoration.revised_work
  is_request_for(asked, promise, agreement.standing, account, work, changed)
    and lists_changed_work(asked, promise, account.shares, restoration.agreed_work, work)
}

spec fn reports(position: Position, account: Account) -> Bool {
  position.contribution == account.total and position.shares == account.shares
}

// Positions that report a ledger's accounts have the same totals as it does.
proof fn sums_agree(backers: [Position], ledger: Ledger) {
  require backers.size == ledger.accounts.size
  require every at, position in backers { reports(position, ledger.accounts[at]) }

  claim backers.map(position => position.contribution) == ledger.accounts.map(each => each.total)
  claim backers.sum(position => position.contribution) == ledger.accounts.sum(each => each.total)
  claim every item in 0..ledger.costs.size {
    backers.sum(position => position.shares.get(item) else 0)
      == ledger.accounts.sum(account => account.shares[item])
  } by {
    prove backers.map(position => position.shares.get(item) else 0)
      == ledger.accounts.map(account => account.shares[item])
  }
}

// Whether the ledger keeps every promise, and holds those who are declining to their agreements.
spec fn is_within_agreements(
  ledger: Ledger,
  restoration: Restoration,
  agreements: [Agreement],
  changed: Set<Name>,
  declining: Set<Name>,
) -> Bool {
  work = restoration.revised_work
  keeps_promises(ledger, restoration.promises, work)
    and agreements.size == restoration.promises.size
    and every at, promise in restoration.promises {
      if declining.has(promise.backer) {
        is_authorized(promise, agreements[at].standing, ledger.accounts[at], work, changed)
      }
    }
}

// Whether `binding` has what is left of each promise when these backers decline.
spec fn binds(
  binding: [Promise],
  promises: [Promise],
  agreements: [Agreement],
  changed: Set<Name>,
  declining: Set<Name>,
) -> Bool {
  binding.size <= promises.size and agreements.size == promises.size and every at, held in binding {
    is_narrower(held, promises[at])
      and if declining.has(promises[at].backer) {
        is_held(held, promises[at], agreements[at].standing, changed)
          and keeps_the_rest(held, promises[at], agreements[at].standing, changed)
      } else {
        identical(held, promises[at])
      }
  }
}

proof fn keeps_binding_promises(
  ledger: Ledger,
  binding: [Promise],
  restoration: Restoration,
  agreements: [Agreement],
  changed: Set<Name>,
  declining: Set<Name>,
) {
  require binding.size == restoration.promises.size
  require binds(binding, restoration.promises, agreements, changed, declining)
  require is_within_agreements(ledger, restoration, agreements, changed, declining)
  require excludes_no_more(changed, restoration.revised_work)

  claim keeps_promises(ledger, binding, restoration.revised_work)

  matches_the_same(binding, restoration.promises)
}

// The limits that a settlement shows are those that its backers were held to.
proof fn shows_agreements(
  restoration: Restoration,
  backers: [Position],
  agreements: [Agreement],
  changed: Set<Name>,
  declining: Set<Name>,
) {
  require backers.size == agreements.size
  require names_changes(changed, restoration.agreed_work, restoration.revised_work)
  require every at, position in backers {
    agreements[at].standing.units == position.agreed.units - deducted(position.withdrawn)
  }

  claim every ledger: Ledger {
    is_allowed(ledger, restoration, backers, declining)
      == is_within_agreements(ledger, restoration, agreements, changed, declining)
  }
}
