// Funds a revision, starting from the budget before it.
part of settlement

// A work list and how it's paid for. There's an account for each promise.
type Budget { promises: List<Promise>, work: List<Item>, ledger: Ledger }
  claim @promises.all_distinct(promise => promise.backer)
  claim @ledger.accounts.size == @promises.size and @ledger.costs.size == @work.size

// What one backer agreed to, and what a revision leaves of that.
data Agreement {
  total: Money,  // Its contribution to the budget before.
  withdrawn: List<Withdrawal>,
  standing: Amount,        // Its limit, less its `allows_rise`.
  unaccepted: List<Bool>,  // For each item, whether it pays only if it's asked.
  reply: Reply? = none,    // What its answer comes to, if it gave one.
  // Whether it promised for this work, and so isn't asked.
  is_newcomer: Bool = false,
}

fn Agreement.of_newcomer(work: [Item]) -> Agreement {
  unaccepted = List.filled(work.size, false)
  Agreement { total: 0, withdrawn: [], standing: 0, unaccepted, is_newcomer: true }
}

fn Budget.agreed(promises: [Promise], work: [Item]) -> Budget {
  proved require has_total_that_fits(work), promises.all_distinct(promise => promise.backer)

  Budget { promises, work, ledger: fund(promises, work) }
}

// Returns an agreement for each of the revision's promises.
fn agreements_in(revision: Revision, before: Budget) -> List<Agreement> {
  proved require revision.is_fundable()

  claim never panics
  claim are_left_of(result, revision, before)

  index = index_of(revision.work)
  places = places_of(before.promises)
  changed = consent.changed_items(before.work, revision.work)
  answers = consent.by_backer(revision.answers)
  var agreements = List<Agreement>()
  for at, promise in revision.promises {
    invariant agreements.size == at

    was = places.get(promise.backer) else {
      agreements.push(Agreement.of_newcomer(revision.work))
      continue
    }

    account = before.ledger.accounts[was]
    withdrawn = withdrawals.find(promise.covers, before.work, account.shares, revision.work, index)
    var standing = account.total - withdrawals.deduction(withdrawn)
    var unaccepted = changed.map(is_changed => is_changed and not promise.allows_changed_work)
    var reply: Reply? = none
    if answers.get(promise.backer) is some(answer) {
      reply = answer.reply()
      if answer.up_to is some(up_to) { standing = max(standing, up_to - promise.allows_rise) }
      for now, item in revision.work {
        if answer.items.has(item.name) { unaccepted[now] = false }
      }
    }

    agreements.push(Agreement { total: account.total, withdrawn, standing, unaccepted, reply })
  }

  agreements
}

// Funds the revision, with the `held` backers paying only what they would unasked.
fn fund_revision(revision: Revision, agreements: [Agreement], held: Set<Name>) -> Ledger {
  spec promises = revision.promises

  proved require revision.is_fundable(), are_sound(agreements, revision)

  claim is_within_agreements(result, revision, agreements, held)
  claim every other: Ledger {
    if is_within_agreements(other, revision, agreements, held) {
      not is_ahead(other.totals(), result.totals())
    }
  }

  claim every at, promise in promises {
    held.has(promise.backer) or leaves_no_needless_gap(result, at, promises, revision.work)
  }

  var binding = List<Promise>()
  for at, promise in revision.promises {
    invariant binding.size == at
    invariant binds(binding, revision, agreements, held)

    agreement = agreements[at]
    binding.push(
      if held.has(promise.backer) {
        consent.held_to_agreed(promise, agreement.standing, agreement.unaccepted, revision.work)
      } else {
        promise
      }
    )
  }

  ledger = fund(binding, revision.work)
  proof keeps_wider_promises(ledger, binding, promises, revision.work)
  proof matches_the_same(binding, promises)
  prove every other: Ledger {
    if is_within_agreements(other, revision, agreements, held) {
      keeps_promises(other, binding, revision.work)
    }
  } by {
    keeps_binding_promises(other, binding, revision, agreements, held)
  }

  ledger
}
