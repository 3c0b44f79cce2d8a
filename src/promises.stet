// What a backer has promised, and for which work.
import json { Json }
import ./work { Amount, Item, Money, Name, Treatment }

pub type Percent = Decimal(4) where it >= 0

// A percentage of the cost of each item that the promise covers.
pub data Percentage { percent: Percent } where percent <= 100, "a percentage can't be over 100"

pub data Fixed { sum: Money }

// A percentage of what some earlier backers contribute. At 100 it matches them one for one.
pub data Matching { of: Set<Name>, percent: Percent = 100 }

pub type Terms = percentage(Percentage) | fixed(Fixed) | matching(Matching) | remainder

pub Terms is Json { tag = :member("type") }

// The work that a promise covers. An item has to pass every field, and by default all items do.
pub data Scope {
  kinds: Set<Name>? = none,
  treatments: List<Treatment>? = none,  // A repair grant lists only `repair`.
  except_kinds: Set<Name> = Set(),
  except_items: Set<Name> = Set(),  // These, and whatever replaces them.
}

pub data Promise {
  backer: Name,
  terms: Terms,
  cap: Money? = none,
  covers: Scope = Scope {},
  allows_rise: Money = 0,             // How large a rise the backer will pay without being asked.
  allows_changed_work: Bool = false,  // Whether it will pay for new or changed work unasked.
}

pub spec fn is_excluded(scope: Scope, item: Item) -> Bool {
  scope.except_kinds.has(item.kind)
    or scope.except_items.has(item.name)
    or (any name in item.replaces { scope.except_items.has(name) })
    or (scope.kinds is some(kinds) and not kinds.has(item.kind))
    or (scope.treatments is some(treatments) and not treatments.has(item.treatment))
}

// Whether the promise allows this share of the item. Both sides of the comparison are in units.
pub spec fn allows_share(promise: Promise, item: Item, share: Amount) -> Bool {
  (if is_excluded(promise.covers, item) { share == 0 })
    and (if promise.terms is :percentage(terms) {
      share.units * 1_000_000 <= item.cost.units * terms.percent.units
    })
}

// Returns the total of the named backers. `totals` may stop short of the last promises.
pub spec fn given_by(names: Set<Name>, promises: [Promise], totals: [Money]) -> Int {
  range_list(0, min(promises.size, totals.size))
    .sum(at => if names.has(promises[at].backer) { totals[at].units } else { 0 })
}

// Whether the promise allows this contribution, given those of the backers before it.
pub spec fn allows_total(
  promise: Promise,
  total: Amount,
  promises: [Promise],
  earlier: [Money],
) -> Bool {
  (if promise.cap is some(cap) { total <= cap })
    and (if promise.terms is :fixed(terms) { total <= terms.sum })
    and (if promise.terms is :matching(terms) {
      total.units * 1_000_000 <= given_by(terms.of, promises, earlier) * terms.percent.units
    })
}

// The largest share of the item that the promise allows, in units.
pub spec fn largest_share(promise: Promise, item: Item) -> Int {
  claim 0 <= result <= item.cost.units
  claim every share: Money {
    (share.units <= result) == (share <= item.cost and allows_share(promise, item, share))
  }

  if is_excluded(promise.covers, item) { return 0 }
  :percentage(terms) = promise.terms else return item.cost.units
  item.cost.units * terms.percent.units / 1_000_000
}

// Whether the backer pays all that its promise allows toward each item that has a gap.
pub spec fn is_at_ceilings(shares: [Money], gaps: [Money], promise: Promise, work: [Item]) -> Bool {
  shares.size == work.size and gaps.size == work.size and every at, item in work {
    gaps[at] == 0 or shares[at].units == largest_share(promise, item)
  }
}

// How much more of the gaps the promise allows the backer to pay, item by item, in units.
spec fn room_in_gaps(shares: [Money], gaps: [Money], promise: Promise, work: [Item]) -> Int {
  range_list(0, min(work.size, min(shares.size, gaps.size)))
    .sum(at => min(largest_share(promise, work[at]) - shares[at].units, gaps[at].units))
}

// Whether a penny more would be above the promise's cap, its fixed sum or its match.
pub spec fn is_used_up(
  promise: Promise,
  total: Amount,
  promises: [Promise],
  earlier: [Money],
) -> Bool {
  (promise.cap is some(cap) and total >= cap)
    or (promise.terms is :fixed(fixed) and total >= fixed.sum)
    or (promise.terms is :matching(terms)
      and (total.units + 1) * 1_000_000
        > given_by(terms.of, promises, earlier) * terms.percent.units)
}

// Whether `more` is the most that the backer at `at`, who has these shares, could add to them.
pub spec fn is_most_to_add(
  more: Money,
  at: Int,
  promises: [Promise],
  totals: [Money],
  shares: [Money],
  gaps: [Money],
  work: [Item],
) -> Bool {
  if not (0 <= at < min(totals.size, promises.size)) { return false }
  room = room_in_gaps(shares, gaps, promises[at], work)
  more.units <= room
    and allows_total(promises[at], totals[at] + more, promises, totals[..at])
    and (more.units == room or is_used_up(promises[at], totals[at] + more, promises, totals[..at]))
}

// Whether `narrow` is the same promise, with perhaps a lower cap and more items excluded.
pub spec fn is_narrower(narrow: Promise, wide: Promise) -> Bool {
  narrow.backer == wide.backer
    and identical(narrow.terms, wide.terms)
    and (if wide.cap is some(cap) { narrow.cap is some(lower) and lower <= cap })
    and every item: Item {
      if is_excluded(wide.covers, item) { is_excluded(narrow.covers, item) }
    }
}

internal fn Scope.includes(self, item: Item) -> Bool {
  claim result == not is_excluded(self, item)

  if @kinds is some(kinds) and not kinds.has(item.kind) { return false }
  if @treatments is some(treatments) and not treatments.has(item.treatment) { return false }
  if item.replaces.any(name => @except_items.has(name)) { return false }
  not @except_kinds.has(item.kind) and not @except_items.has(item.name)
}

// Whether the name is one of `names`, or replaces one of them, directly or through other
// replacements. Those are in the order that they were made.
pub spec fn descends_from(name: Name, names: Set<Name>, replacements: [Item]) -> Bool {
  claim if names.has(name) { result }
  claim if names.is_empty() { not result }

  last = replacements.last() else return names.has(name)
  earlier = replacements[..replacements.size - 1]
  descends_from(name, names, earlier)
    or (last.name == name
      and any replaced in last.replaces { descends_from(replaced, names, earlier) })
}

// Whether `after` is the same promise, except that it also names the replacements of what it
// excludes.
pub spec fn follows_replacements(after: Promise, promise: Promise, replacements: [Item]) -> Bool {
  names = after.covers.except_items
  identical(after, Promise { ..promise, covers: Scope { ..promise.covers, except_items: names } })
    and every name: Name {
      names.has(name) == descends_from(name, promise.covers.except_items, replacements)
    }
}

internal fn Promise.excluding_replacements(self, replacements: [Item]) -> Promise {
  claim follows_replacements(result, self, replacements)
  claim if replacements.is_empty() { identical(result, self) }

  var names = copy @covers.except_items
  if names.is_empty() { return self }
  for at, item in replacements {
    invariant every name: Name {
      names.has(name) == descends_from(name, @covers.except_items, replacements[..at])
    }

    if item.replaces.any(name => names.has(name)) { names.add(item.name) }
  }

  Promise { ..self, covers: Scope { ..@covers, except_items: names } }
}

// Returns the most that the backer will put toward this item.
internal fn Promise.ceiling_for(self, item: Item) -> Money {
  claim result <= item.cost
  claim allows_share(self, item, result)
  claim result.units == largest_share(self, item)

  if not @covers.includes(item) { return 0 }
  match @terms {
    :percentage(terms) => percent_of(item.cost, terms.percent, up_to: item.cost)
    :fixed(_) | :matching(_) | :remainder => item.cost
  }
}

// Returns how much more of the gaps the backer would pay, beside these shares, if it had the money.
internal fn Promise.room_in(self, work: [Item], shares: [Money], gaps: [Money]) -> Money {
  proved require shares.size == work.size, gaps.size == work.size
  proved require gaps.sum().units <= Int.max_value()
  proved require every at, item in work { shares[at].units <= largest_share(self, item) }

  claim never panics
  claim result.units == room_in_gaps(shares, gaps, self, work) and result <= gaps.sum()
  claim if result == 0 { is_at_ceilings(shares, gaps, self, work) }

  var room: Money = 0
  for at, item in work {
    invariant room <= gaps[..at].sum()
    invariant room.units == range_list(0, at).sum(done => {
      min(largest_share(self, work[done]) - shares[done].units, gaps[done].units)
    })

    invariant room > 0 or every done in 0..at {
      gaps[done] == 0 or shares[done].units == largest_share(self, work[done])
    }

    room += min(@ceiling_for(item) - shares[at], gaps[at])
  }

  room
}

pub spec fn has_promised(promises: [Promise], backer: Name) -> Bool {
  any promise in promises { promise.backer == backer }
}

pub fn backers_of(promises: [Promise]) -> Set<Name> {
  claim every name: Name { result.has(name) == has_promised(promises, name) }

  Set.of(promises.map(promise => promise.backer))
}

// Whether `places` has the position of each backer's promise, and nothing else.
pub spec fn has_places_of(places: Map<Name, Int>, promises: [Promise]) -> Bool {
  (every at, promise in promises { places.get(promise.backer) == at })
    and every backer, at in places { 0 <= at < promises.size and promises[at].backer == backer }
}

pub fn places_of(promises: [Promise]) -> Map<Name, Int> {
  proved require promises.all_distinct(promise => promise.backer)

  claim has_places_of(result, promises)

  var places = Map<Name, Int>()
  places.reserve(promises.size)
  for at, promise in promises { places[promise.backer] = at }

  places
}

// Returns what the terms call for in all, up to `most`. `earlier` has the contributions of the
// promises before this one, and `places` finds them by name. A percentage applies item by item,
// in `ceiling_for`.
internal fn Promise.amount_due(
  self,
  most: Money,
  promises: [Promise],
  places: Map<Name, Int>,
  earlier: [Money],
) -> Money {
  require earlier.size <= promises.size
  proved require has_places_of(places, promises), earlier.sum().units <= Int.max_value()

  claim never panics
  claim allows_total(self, result, promises, earlier)
  claim result <= most
  claim result == most or is_used_up(self, result, promises, earlier)

  most_due = min(most, @cap else most)
  match @terms {
    :percentage(_) | :remainder => most_due
    :fixed(terms) => min(terms.sum, most_due)
    :matching(terms) => {
      var matched: Money = 0
      for name in terms.of {
        invariant matched.units == range_list(0, earlier.size).sum(at => {
          backer = promises[at].backer
          if terms.of.has(backer) and not _rest.has(backer) { earlier[at].units } else { 0 }
        })

        if places.get(name) is some(place) and place < earlier.size {
          prove matched + earlier[place] <= range_list(0, earlier.size).sum(at => earlier[at])
          matched += earlier[place]
        }
      }

      percent_of(matched, terms.percent, up_to: most_due)
    }
  }
}

// Rounds down, so that nobody pays a fraction more than was promised.
fn percent_of(amount: Money, percent: Percent, up_to: Money) -> Money {
  claim result <= up_to
  claim result.units * 1_000_000 <= amount.units * percent.units
  claim result == up_to or amount.units * percent.units < (result.units + 1) * 1_000_000

  // A product that's too large for an Int is also larger than `up_to`.
  units = amount.units.mul_div(percent.units, 1_000_000, :floor) else return up_to
  min(Amount.units(units), up_to)
}
