// A slow model of who pays what, which calls none of the library's code. It works in pennies.
import ./promises { Promise }
import ./restoration { Restoration }
import ./work { Amount, Item, Money, Name }

// Gives each backer in turn the most that's due and that could be placed on the work. It places no
// money. By the max-flow min-cut theorem, totals can be placed exactly when no group of backers
// gives more than the work has room for from that group, so it tries every group.
pub fn contributions(promises: [Promise], work: [Item]) -> List<Money> {
  var totals = List<Int>()
  for backer, promise in promises {
    var total = due(promise, promises, totals)
    for group in 0..(1 << backer) {
      others = List.filled_by(backer, at => at).filter(at => ((group >> at) & 1) == 1)
      room = work.sum(item => {
        offered = limit(promise, item) + others.sum(other => limit(promises[other], item))
        min(offered, item.cost.units)
      })

      total = min(total, room - others.sum(other => totals[other]))
    }

    totals.push(total)
  }

  totals.map(total => Money(Amount.units(total)))
}

// Returns each backer's share of each item. A contribution is spread over the room that's left, and
// what doesn't fit there is placed a penny at a time, by moving as few other pennies as it can.
pub fn shares(promises: [Promise], work: [Item]) -> List<List<Money>> {
  items = work.sorted_by(item => copy item.name.bytes)
  var books = Books { limits: [], shares: [], gaps: items.map(item => item.cost.units) }
  for backer, total in contributions(promises, work) {
    limits = items.map(item => limit(promises[backer], item))
    rooms = List.filled_by(items.size, at => min(limits[at], books.gaps[at]))
    portions = in_proportion(min(total.units, rooms.sum()), rooms)
    for at, portion in portions { books.gaps[at] -= portion }
    books.limits.push(limits)
    books.shares.push(portions)
    for _ in portions.sum()..total.units {
      var moves = 0
      while not books.place_penny(backer, moves) {
        moves += 1
        if moves == items.size { panic("the model's contribution doesn't fit on the work") }
      }
    }
  }

  places = work.filter_map(item => items.find(item))
  books.shares.map(row => places.map(at => Money(Amount.units(row[at]))))
}

// Each odd penny goes to the portion that's furthest below its exact value, or the first of those.
fn in_proportion(total: Int, rooms: [Int]) -> List<Int> {
  whole = rooms.sum()
  var portions = rooms.map(room => if whole == 0 { 0 } else { total * room / whole })
  while portions.sum() < total {
    shortfalls = List.filled_by(rooms.size, at => total * rooms[at] - portions[at] * whole)
    portions[shortfalls.find_where(each => each == shortfalls.max()) else panic("no items")] += 1
  }

  portions
}

// The items are in order of name.
data Books { limits: List<List<Int>>, shares: List<List<Int>>, gaps: List<Int> }

// Puts a penny on the first item where that takes at most `moves` moves of other backers' pennies.
fn Books.place_penny(edit self, backer: Int, moves: Int) -> Bool {
  for item in 0..@gaps.size {
    if @shares[backer][item] == @limits[backer][item] { continue }
    if @gaps[item] > 0 or (moves > 0 and @move_penny_off(item, moves)) {
      @shares[backer][item] += 1
      @gaps[item] -= 1
      return true
    }
  }

  false
}

// Moves a penny of the earliest backer whose money can go elsewhere.
fn Books.move_penny_off(edit self, item: Int, moves: Int) -> Bool {
  for holder in 0..@shares.size {
    if @shares[holder][item] > 0 and @place_penny(holder, moves - 1) {
      @shares[holder][item] -= 1
      @gaps[item] += 1
      return true
    }
  }

  false
}

// The most that each backer pays unasked.
pub fn ceilings(restoration: Restoration) -> List<Money> {
  agreed_shares = shares(restoration.promises, restoration.agreed_work)
  var totals = contributions(restoration.promises, restoration.agreed_work)
  for backer, promise in restoration.promises {
    for at, before in restoration.agreed_work {
      if restoration.revised_work.any(now => now.name == before.name and not covers(promise, now)) {
        totals[backer] -= agreed_shares[backer][at]
      }
    }

    totals[backer] += promise.allows_rise
  }

  totals
}

// The contributions to the revised work, when these backers pay only what they agreed or allowed.
pub fn revised_contributions(
  restoration: Restoration,
  unasked: [Money],
  declining: [Name],
) -> List<Money> {
  var promises = copy restoration.promises
  for at in 0..promises.size {
    edit promise = promises[at]
    if not declining.has(promise.backer) { continue }
    ceiling = unasked[at]
    if (promise.cap else ceiling) >= ceiling { promise.cap = ceiling }
    for item in restoration.revised_work {
      is_same = restoration.agreed_work.any(before => Item { ..before, cost: item.cost } == item)
      if not is_same and not promise.allows_changed_work {
        promise.covers.except_items.add(item.name)
      }
    }
  }

  contributions(promises, restoration.revised_work)
}

fn due(promise: Promise, promises: [Promise], totals: [Int]) -> Int {
  offered = match promise.terms {
    :fixed(terms) => terms.sum.units
    :matching(terms) => {
      var matched = 0
      for at, total in totals {
        if terms.of.has(promises[at].backer) { matched += total }
      }

      matched * terms.percent.units / 1_000_000
    }
    :percentage(_) | :remainder => Int.max_value()
  }

  if promise.cap is some(cap) { min(offered, cap.units) } else { offered }
}

fn covers(promise: Promise, item: Item) -> Bool {
  scope = promise.covers
  (scope.kinds?.has(item.kind) else true)
    and (scope.treatments?.has(item.treatment) else true)
    and not scope.except_kinds.has(item.kind)
    and not scope.except_items.has(item.name)
}

fn limit(promise: Promise, item: Item) -> Int {
  if not covers(promise, item) { return 0 }
  :percentage(terms) = promise.terms else return item.cost.units
  item.cost.units * terms.percent.units / 1_000_000
}
