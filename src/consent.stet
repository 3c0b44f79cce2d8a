// The changes that a backer has to be asked about. Throughout, `standing` is its agreed
// contribution, less its shares of the items that continue but are no longer covered.
import ./ledger { Account }
import ./promises { Promise, is_excluded, is_narrower }
import ./work { Amount, Item, Money, Name, is_unambiguous }

pub data Share { item: Name, amount: Money }

pub data Request {
  rise: Money,  // How far the contribution is above the standing sum and `allows_rise`.
  changed_work: List<Share>,  // The backer's shares of work that it didn't agree to.
}

// A new price alone doesn't make it different work, and nor does a name that replaces others.
pub spec fn was_agreed(item: Item, agreed_work: [Item]) -> Bool {
  if item.replaces.is_empty() { return was_agreed_as(item.name, item, agreed_work) }
  every name in item.replaces { was_agreed_as(name, item, agreed_work) }
}

spec fn was_agreed_as(name: Name, item: Item, agreed_work: [Item]) -> Bool {
  any before in agreed_work {
    before.name == name and before.kind == item.kind and before.treatment == item.treatment
  }
}

// Whether, of the revised items, the set names just those that weren't agreed.
pub spec fn names_changes(changed: Set<Name>, agreed_work: [Item], revised_work: [Item]) -> Bool {
  every item in revised_work { changed.has(item.name) == not was_agreed(item, agreed_work) }
}

// Whether a promise that excludes the changed items by name excludes no other item with them.
pub spec fn excludes_no_more(changed: Set<Name>, revised_work: [Item]) -> Bool {
  every item in revised_work {
    changed.has(item.name) or every name in item.replaces { not changed.has(name) }
  }
}

// A line for each of a backer's shares of new or changed work, in the order of the revised list.
pub spec fn changed_lines(agreed_work: [Item], revised_work: [Item], shares: [Money]) -> [Share] {
  last = min(revised_work.size, shares.size) - 1
  if last < 0 { return [] }
  earlier = changed_lines(agreed_work, revised_work[..last], shares[..last])
  if shares[last] == 0 or was_agreed(revised_work[last], agreed_work) { return earlier }
  earlier + [Share { item: revised_work[last].name, amount: shares[last] }]
}

// Whether the backer is asked about just the new or changed work that it pays for and hasn't
// allowed.
pub spec fn lists_changed_work(
  asked: Request?,
  promise: Promise,
  shares: [Money],
  agreed_work: [Item],
  revised_work: [Item],
) -> Bool {
  lines = if promise.allows_changed_work {
    []
  } else {
    changed_lines(agreed_work, revised_work, shares)
  }

  if asked is some(request) { request.changed_work == lines } else { lines.is_empty() }
}

// Returns the names of the revised items that are new, or have another kind or treatment.
pub fn changed_items(agreed_work: [Item], revised_work: [Item]) -> Set<Name> {
  claim every item in revised_work { was_agreed(item, agreed_work) or result.has(item.name) }
  claim if revised_work.all_distinct(item => item.name) {
    names_changes(result, agreed_work, revised_work)
  }

  claim if is_unambiguous(revised_work) { excludes_no_more(result, revised_work) }

  agreed = Set.of(agreed_work.map(item => (item.name, item.kind, item.treatment)))
  prove every item: Item, name: Name {
    agreed.has((name, item.kind, item.treatment)) == was_agreed_as(name, item, agreed_work)
  }

  var changed = Set<Name>()
  for item in revised_work {
    invariant every name in changed {
      any each in revised_work { each.name == name and not was_agreed(each, agreed_work) }
    }

    is_as_agreed = if item.replaces.is_empty() {
      agreed.has((item.name, item.kind, item.treatment))
    } else {
      item.replaces.all(name => agreed.has((name, item.kind, item.treatment)))
    }

    prove is_as_agreed == was_agreed(item, agreed_work)
    if not is_as_agreed { changed.add(item.name) }
  }

  changed
}

// Whether the account stays within what the backer agreed to or allowed in advance.
pub spec fn is_authorized(
  promise: Promise,
  standing: Money,
  account: Account,
  work: [Item],
  changed: Set<Name>,
) -> Bool {
  account.total <= standing + promise.allows_rise
    and account.shares.size == work.size
    and every at, item in work {
      promise.allows_changed_work or not changed.has(item.name) or account.shares[at] == 0
    }
}

// Whether the backer is asked just when it has to be, and for the right rise.
pub spec fn is_request_for(
  asked: Request?,
  promise: Promise,
  standing: Money,
  account: Account,
  work: [Item],
  changed: Set<Name>,
) -> Bool {
  (asked is none) == is_authorized(promise, standing, account, work, changed)
    and (asked?.rise.units else 0)
      == max(account.total.units - standing.units - promise.allows_rise.units, 0)
    and (if asked is some(request) { request.rise > 0 or not request.changed_work.is_empty() })
}

// Returns what to ask of the backer whose account for `work` this is, or none if there's no need.
pub fn request(
  promise: Promise,
  standing: Money,
  account: Account,
  work: [Item],
  changed: Set<Name>,
) -> Request? {
  require account.shares.size == work.size

  claim is_request_for(result, promise, standing, account, work, changed)
  claim every agreed_work: List<Item> {
    if names_changes(changed, agreed_work, work) {
      lists_changed_work(result, promise, account.shares, agreed_work, work)
    }
  }

  growth = account.total - standing
  rise: Money = if growth > promise.allows_rise { growth - promise.allows_rise } else { 0 }

  var changed_work = List<Share>()
  for at, item in work {
    invariant changed_work.is_empty() == every done in 0..at {
      promise.allows_changed_work or not changed.has(work[done].name) or account.shares[done] == 0
    }

    invariant every agreed_work: List<Item> {
      if names_changes(changed, agreed_work, work) and not promise.allows_changed_work {
        changed_work == changed_lines(agreed_work, work[..at], account.shares[..at])
      }
    }

    amount = account.shares[at]
    if amount > 0 and not promise.allows_changed_work and changed.has(item.name) {
      changed_work.push(Share { item: item.name, amount })
    }
  }

  if rise == 0 and changed_work.is_empty() { none } else { Request { rise, changed_work } }
}

// Returns what is left of a promise if its backer declines: the standing sum, for the agreed work.
pub fn held_to_agreed(promise: Promise, standing: Money, changed: Set<Name>) -> Promise {
  claim is_narrower(result, promise) and is_held(result, promise, standing, changed)
  claim keeps_the_rest(result, promise, standing, changed)

  var held = promise

  // A ceiling that's too large for a Money is above every cost, so it needs no cap.
  if Amount(standing).checked_add(promise.allows_rise) is some(ceiling) {
    held.cap = min(ceiling, promise.cap else ceiling)
  }

  if not promise.allows_changed_work { held.covers.except_items.add_all(changed) }
  held
}

pub spec fn is_held(held: Promise, promise: Promise, standing: Money, changed: Set<Name>) -> Bool {
  ceiling = standing.units + promise.allows_rise.units
  (ceiling > Int.max_value() or (held.cap is some(cap) and cap.units <= ceiling))
    and (promise.allows_changed_work
      or every name in changed { held.covers.except_items.has(name) })
}

// Whether `held` still offers all of the promise that needs no consent.
pub spec fn keeps_the_rest(
  held: Promise,
  promise: Promise,
  standing: Money,
  changed: Set<Name>,
) -> Bool {
  (if held.cap is some(cap) { promise.cap == cap or cap == standing + promise.allows_rise })
    and every item: Item {
      if is_excluded(held.covers, item) {
        is_excluded(promise.covers, item)
          or (not promise.allows_changed_work
            and (changed.has(item.name) or any name in item.replaces { changed.has(name) }))
      }
    }
}
