// What a backer has promised, and for which work.
import ./work { Amount, Item, Money, Name, Treatment }

pub type Percent = Decimal(4) where it >= 0

// A percentage of the cost of each item that the promise covers.
pub data Percentage { percent: Percent } where percent <= 100, "a percentage can't be over 100"

pub data Fixed { sum: Money }

// A percentage of what some earlier backers contribute. At 100 it matches them one for one.
pub data Matching { of: Set<Name>, percent: Percent = 100 }

pub type Terms = percentage(Percentage) | fixed(Fixed) | matching(Matching) | remainder

// The work that a promise covers. An item has to pass every field, and by default all items do.
pub data Scope {
  kinds: Set<Name>? = none,
  treatments: List<Treatment>? = none,  // A repair grant lists only `repair`.
  except_kinds: Set<Name> = Set(),
  except_items: Set<Name> = Set(),
}

pub data Promise { backer: Name, terms: Terms, cap: Money? = none, covers: Scope = Scope {} }

pub spec fn is_excluded(scope: Scope, item: Item) -> Bool {
  scope.except_kinds.has(item.kind)
    or scope.except_items.has(item.name)
    or (scope.kinds is some(kinds) and not kinds.has(item.kind))
    or (scope.treatments is some(treatments) and not treatments.has(item.treatment))
}

// Whether the promise allows this share of the item. Both sides of the comparison are in units.
pub spec fn allows_share(promise: Promise, item: Item, share: Amount) -> Bool {
  (if is_excluded(promise.covers, item) { share == 0 })
    and (if promise.terms is :percentage(terms) {
      share.units * 1_000_000 <= item.cost.units * terms.percent.units
    })
}

pub fn Scope.includes(self, item: Item) -> Bool {
  claim result == not is_excluded(self, item)

  if @kinds is some(kinds) and not kinds.has(item.kind) { return false }
  if @treatments is some(treatments) and not treatments.has(item.treatment) { return false }
  not @except_kinds.has(item.kind) and not @except_items.has(item.name)
}

// Returns the most that the backer will put toward this item.
pub fn Promise.limit_for(self, item: Item) -> Money {
  claim result <= item.cost
  claim allows_share(self, item, result)

  if not @covers.includes(item) { return 0 }
  match @terms {
    :percentage(terms) => percent_of(item.cost, terms.percent, up_to: item.cost)
    :fixed(_) | :matching(_) | :remainder => item.cost
  }
}

// Rounds down, so that nobody pays a fraction more than was promised.
fn percent_of(amount: Money, percent: Percent, up_to: Money) -> Money {
  claim result <= up_to
  claim result.units * 1_000_000 <= amount.units * percent.units
  claim result == up_to or amount.units * percent.units < (result.units + 1) * 1_000_000

  // A product that's too large for an Int is also larger than `up_to`.
  units = amount.units.mul_div(percent.units, 1_000_000, :floor) else return up_to
  min(Amount.units(units), up_to)
}
