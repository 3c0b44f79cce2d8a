// The changes that a backer has to be asked about. Throughout, `standing` is its agreed
// contribution, less its shares of the items that are still listed but no longer covered.
import ./ledger { Account }
import ./promises { Promise, is_narrower }
import ./work { Amount, Item, Money, Name }

pub data Share { item: Name, amount: Money }

pub data Request {
  rise: Money,  // How far the contribution is above the standing sum and `allows_rise`.
  changed_work: List<Share>,  // The backer's shares of work that it didn't agree to.
}

// A new price alone doesn't make it different work.
pub spec fn was_agreed(item: Item, agreed_work: [Item]) -> Bool {
  any before in agreed_work {
    before.name == item.name and before.kind == item.kind and before.treatment == item.treatment
  }
}

// Returns the names of the revised items that are new, or have another kind or treatment.
pub fn changed_items(agreed_work: [Item], revised_work: [Item]) -> Set<Name> {
  claim every item in revised_work { was_agreed(item, agreed_work) or result.has(item.name) }

  agreed = Set.of(agreed_work.map(item => (item.name, item.kind, item.treatment)))
  var changed = Set<Name>()
  for item in revised_work {
    if not agreed.has((item.name, item.kind, item.treatment)) { changed.add(item.name) }
  }

  changed
}

// Whether the account stays within what the backer agreed to or allowed in advance.
pub spec fn is_authorized(
  promise: Promise,
  standing: Money,
  account: Account,
  work: [Item],
  changed: Set<Name>,
) -> Bool {
  account.total <= standing + promise.allows_rise
    and account.shares.size == work.size
    and every at, item in work {
      promise.allows_changed_work or not changed.has(item.name) or account.shares[at] == 0
    }
}

// Whether the backer is asked just when it has to be, and for the right rise.
pub spec fn is_request_for(
  asked: Request?,
  promise: Promise,
  standing: Money,
  account: Account,
  work: [Item],
  changed: Set<Name>,
) -> Bool {
  (asked is none) == is_authorized(promise, standing, account, work, changed)
    and (asked?.rise.units else 0)
      == max(account.total.units - standing.units - promise.allows_rise.units, 0)
}

// Returns what to ask of the backer whose account for `work` this is, or none if there's no need.
pub fn request(
  promise: Promise,
  standing: Money,
  account: Account,
  work: [Item],
  changed: Set<Name>,
) -> Request? {
  require account.shares.size == work.size

  claim is_request_for(result, promise, standing, account, work, changed)

  growth = account.total - standing
  rise: Money = if growth > promise.allows_rise { growth - promise.allows_rise } else { 0 }

  var changed_work = List<Share>()
  for at, item in work {
    amount = account.shares[at]
    if amount > 0 and not promise.allows_changed_work and changed.has(item.name) {
      changed_work.push(Share { item: item.name, amount })
    }
  }

  if rise == 0 and changed_work.is_empty() { none } else { Request { rise, changed_work } }
}

// Returns what is left of a promise if its backer declines: the standing sum, for the agreed work.
pub fn held_to_agreed(promise: Promise, standing: Money, changed: Set<Name>) -> Promise {
  claim is_narrower(result, promise) and is_held(result, promise, standing, changed)

  var held = promise

  // A ceiling that's too large for a Money is above every cost, so it needs no cap.
  if Amount(standing).checked_add(promise.allows_rise) is some(ceiling) {
    held.cap = min(ceiling, promise.cap else ceiling)
  }

  if not promise.allows_changed_work { held.covers.except_items.add_all(changed) }
  held
}

pub spec fn is_held(held: Promise, promise: Promise, standing: Money, changed: Set<Name>) -> Bool {
  ceiling = standing.units + promise.allows_rise.units
  (ceiling > Int.max_value() or (held.cap is some(cap) and cap.units <= ceiling))
    and (promise.allows_changed_work
      or every name in changed { held.covers.except_items.has(name) })
}
