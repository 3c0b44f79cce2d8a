// A slow model of a settlement, which uses the library's types but calls none of its code.
import ./consent { Answer, Reply, Request, Share }
import ./promises { Promise }
import ./restoration { Restoration, Revision }
import ./settlement { Contribution, Outcome, Position, Settlement }
import ./withdrawals { Reason, Withdrawal }
import ./work { Amount, Item, Money, Name }

// The agreed budget and then each revision, ending with today's. They're known by their numbers.
data Story { lists: List<Revision>, shares: List<List<List<Money>>> = [] }

// Works out the shares of all but today's.
fn story_of(restoration: Restoration) -> Story {
  today = Revision {
    work: restoration.revised_work,
    promises: restoration.promises,
    answers: restoration.answers,
  }

  revisions = restoration.earlier_revisions + [today]
  agreed = Revision {
    work: restoration.agreed_work,
    promises: restoration.agreed_promises else revisions[0].promises,
  }

  var story = Story { lists: [agreed] + revisions }
  for number in 0..revisions.size {
    story.shares.push(story.final_shares(number))
    story.copy_requests(number + 1)
  }

  story
}

// The shares on its statement if that asks nobody, and otherwise those if all the silent declined.
fn Story.final_shares(self, number: Int) -> List<List<Money>> {
  list = @lists[number]
  everyone = list.promises.map(promise => promise.backer)
  shown = shares(@held(number, list.answers.map(answer => answer.backer)), list.work)
  for at, backer in everyone {
    if @request(number, backer, shown[at]) != Request { rise: 0, changed_work: [] } {
      return shares(@held(number, everyone), list.work)
    }
  }

  shown
}

// Works out what each backer is asked before anyone replies, and has each yes accept that.
fn Story.copy_requests(edit self, number: Int) {
  if not @lists[number].answers.any(answer => answer.yes == true) { return }
  var answers = replace(edit @lists[number].answers, [])
  asked = shares(@held(number, []), @lists[number].work)
  for at, promise in @lists[number].promises {
    request = @request(number, promise.backer, asked[at])
    for edit answer in answers {
      if answer.backer != promise.backer or answer.yes != true { continue }
      answer.up_to = @limit(number, promise.backer) + request.rise
      answer.items = Set.of(request.changed_work.map(share => share.item))
    }
  }

  @lists[number].answers = answers
}

pub fn resettle(restoration: Restoration) -> Settlement {
  story = story_of(restoration)
  today = story.shares.size
  work = restoration.revised_work
  revised = shares(story.held(today, replied(restoration)), work)
  everyone = restoration.promises.map(promise => promise.backer)
  cost = work.sum(item => item.cost)
  unasked = contributions(story.held(today, everyone), work)
  var settlement = Settlement {
    agreed_cost: story.lists[today - 1].work.sum(item => item.cost),
    revised_cost: cost,
    gap: cost - revised.sum(row => row.sum()),
    gap_without_consent: cost - unasked.sum(),
    work,
    gaps: List.filled_by(work.size, at => Money(work[at].cost - revised.sum(row => row[at]))),
    backers: List.filled_by(
      everyone.size,
      at => position(restoration, story, everyone[at], revised[at]),
    ),
    history: List.filled_by(today - 1, at => story.outcome(at + 1)),
  }

  for at, backer in everyone {
    if not restoration.answers.has(Answer { backer, yes: true }) { continue }
    more = could_add(settlement, at, story.held(today, []))
    if more > 0 { settlement.backers[at].beyond_yes = more }
  }

  for at, edit line in settlement.backers {
    if line.consent is none and line.contribution != unasked[at] {
      line.without_consent = unasked[at]
    }
  }

  settlement
}

// Has the backer fill each gap in turn, as far as its promise allows.
fn could_add(settlement: Settlement, at: Int, promises: [Promise]) -> Money {
  totals = settlement.backers.map(position => position.contribution.units)
  left = due(promises[at], promises, totals[..at]) - totals[at]
  var added = 0
  for place, item in settlement.work {
    unused = ceiling(promises[at], item) - settlement.backers[at].shares[place].units
    added += min(left - added, min(unused, settlement.gaps[place].units))
  }

  Money(Amount.units(added))
}

fn replied(restoration: Restoration) -> List<Name> {
  restoration.declined.keys() + restoration.answers.map(answer => answer.backer)
}

fn Story.outcome(self, number: Int) -> Outcome {
  cost = @lists[number].work.sum(item => item.cost)
  backers = @lists[number].promises.map(promise => Contribution {
    backer: promise.backer,
    contribution: @shares_of(number, promise.backer).sum(),
    withdrawn: @withdrawn(number, promise.backer),
  })

  Outcome { cost, gap: cost - backers.sum(each => each.contribution), backers }
}

// Its exclusions name the replacements in all the lists before this one.
fn Story.promise_of(self, number: Int, backer: Name) -> Promise {
  var promise =
    @lists[number].promises.first_where(each => each.backer == backer) else panic("no promise")
  for name in promise.covers.except_items.keys() {
    promise.covers.except_items.extend(@heirs(name, 1, number))
  }

  promise
}

// What replaces the item in the lists from `first` up to `end`, and what replaces those in turn.
fn Story.heirs(self, name: Name, first: Int, end: Int) -> List<Name> {
  var found = List<Name>()
  for number in first..end {
    for item in @lists[number].work {
      if item.replaces.has(name) { found += [item.name] + @heirs(item.name, number + 1, end) }
    }
  }

  found
}

fn Story.answer_of(self, number: Int, backer: Name) -> Answer {
  @lists[number].answers.first_where(each => each.backer == backer) else Answer { backer }
}

fn Story.shares_of(self, number: Int, backer: Name) -> List<Money> {
  place = @lists[number].promises.find_where(each => each.backer == backer)
  if place is some(at) { @shares[number][at] } else { @lists[number].work.map(_ => Money(0)) }
}

fn Story.joins(self, number: Int, backer: Name) -> Bool {
  number == 0 or @lists[number - 1].promises.all(each => each.backer != backer)
}

// `revised` has the backer's share of each of today's items.
fn position(restoration: Restoration, story: Story, backer: Name, revised: [Money]) -> Position {
  today = story.shares.size
  contribution = revised.sum()
  paid = restoration.payments.filter(each => each.backer == backer).sum(each => each.amount)
  request = story.request(today, backer, revised)
  Position {
    backer,
    agreed: story.shares_of(today - 1, backer).sum(),
    contribution,
    shares: revised,
    paid,
    top_up: max(contribution - paid, 0),
    repayment: max(paid - contribution, 0),
    withdrawn: story.withdrawn(today, backer),
    consent: if request != Request { rise: 0, changed_work: [] } { request } else { none },
    reply: reply(restoration, backer),
  }
}

// `row` has the backer's share of each item in that revision.
fn Story.request(self, number: Int, backer: Name, row: [Money]) -> Request {
  var request = Request { rise: 0, changed_work: [] }
  if not @joins(number, backer) {
    request.rise = row.sum() - min(row.sum(), @limit(number, backer))
  }

  for at, item in @lists[number].work {
    if row[at] > 0 and @has_to_ask(number, backer, item) {
      request.changed_work.push(Share { item: item.name, amount: row[at] })
    }
  }

  request
}

fn reply(restoration: Restoration, backer: Name) -> Reply? {
  if restoration.answers.has(Answer { backer, yes: false }) { return :declined }
  if restoration.declined.has(backer) or restoration.answers.has(Answer { backer }) {
    return :declined
  }

  if restoration.answers.any(answer => answer.backer == backer) { :answered } else { none }
}

fn Story.withdrawn(self, number: Int, backer: Name) -> List<Withdrawal> {
  promise = @promise_of(number, backer)
  previous = @shares_of(number - 1, backer)
  var lines = List<Withdrawal>()
  for at, before in @lists[number - 1].work {
    var reason = Reason.dropped
    if @lists[number].work.first_where(item => has_become(before, item)) is some(now) {
      if covers(promise, now) { continue }
      is_kind_covered = covers(promise, Item { ..before, kind: now.kind })
      reason = if is_kind_covered and now.treatment == :replacement {
        :replaced
      } else {
        :reclassified
      }
    }

    if previous[at] > 0 {
      lines.push(Withdrawal { item: before.name, amount: previous[at], reason })
    }
  }

  lines
}

// The most that a backer pays unasked.
fn Story.limit(self, number: Int, backer: Name) -> Money {
  allowed = @promise_of(number, backer).allows_rise
  if @joins(number, backer) { return @shares_of(number, backer).sum() + allowed }

  var most: Amount = @limit(number - 1, backer)
  for line in @withdrawn(number, backer) {
    if line.reason != :dropped { most -= line.amount }
  }

  most = max(most + allowed - @promise_of(number - 1, backer).allows_rise, 0)
  if @answer_of(number, backer).up_to is some(up_to) and up_to > most { most = up_to }
  most
}

fn Story.has_to_ask(self, number: Int, backer: Name, item: Item) -> Bool {
  if @joins(number, backer) or @promise_of(number, backer).allows_changed_work { return false }
  if @answer_of(number, backer).items.has(item.name) { return false }
  origins = @lists[number - 1].work.filter(before => has_become(before, item))
  origins.is_empty()
    or origins.any(before => (before.kind, before.treatment) != (item.kind, item.treatment))
    or origins.any(before => @has_to_ask(number - 1, backer, before))
}

fn has_become(before: Item, now: Item) -> Bool {
  now.name == before.name or now.replaces.has(before.name)
}

// The promises, when these backers pay only what they would unasked, unless they're newcomers.
fn Story.held(self, number: Int, backers: [Name]) -> List<Promise> {
  var promises = @lists[number].promises.map(promise => @promise_of(number, promise.backer))
  for edit promise in promises {
    if not backers.has(promise.backer) or @joins(number, promise.backer) { continue }
    most = @limit(number, promise.backer)
    if (promise.cap else most) >= most { promise.cap = most }
    for item in @lists[number].work {
      if @has_to_ask(number, promise.backer, item) { promise.covers.except_items.add(item.name) }
    }
  }

  promises
}

// Gives each backer in turn the most that's due and that could be placed on the work. It places no
// money. By the max-flow min-cut theorem, totals can be placed exactly when no group of backers
// gives more than the work has room for from that group, so it tries every group.
pub fn contributions(promises: [Promise], work: [Item]) -> List<Money> {
  var totals = List<Int>()
  for backer, promise in promises {
    var total = due(promise, promises, totals)
    for group in 0..(1 << backer) {
      others = List.filled_by(backer, at => at).filter(at => ((group >> at) & 1) == 1)
      room = work.sum(item => {
        offered = ceiling(promise, item) + others.sum(other => ceiling(promises[other], item))
        min(offered, item.cost.units)
      })

      total = min(total, room - others.sum(other => totals[other]))
    }

    totals.push(total)
  }

  totals.map(total => Money(Amount.units(total)))
}

// Returns each backer's share of each item. What can't be placed directly is placed a penny at a
// time, by moving as few other pennies as it can.
pub fn shares(promises: [Promise], work: [Item]) -> List<List<Money>> {
  items = in_order_of_name(work)
  var books = Books { gaps: items.map(item => item.cost.units) }
  for backer, total in contributions(promises, work) {
    for _ in 0..books.place_directly(promises[backer], items, total.units) {
      var moves = 0
      while not books.place_penny(backer, moves) {
        moves += 1
        if moves == items.size { panic("the model's contribution doesn't fit on the work") }
      }
    }
  }

  places = work.filter_map(item => items.find(item))
  books.shares.map(row => places.map(at => Money(Amount.units(row[at]))))
}

// Whether money moves through two backers or more, for the agreed work or the revised work.
pub fn has_chain(restoration: Restoration) -> Bool {
  // This comes first, since the model places a chain's money a penny at a time.
  if needs_chain(restoration.agreed_promises else restoration.promises, restoration.agreed_work) {
    return true
  }

  story = story_of(restoration)
  needs_chain(story.held(story.shares.size, replied(restoration)), restoration.revised_work)
}

fn needs_chain(promises: [Promise], work: [Item]) -> Bool {
  items = in_order_of_name(work)
  var books = Books { gaps: items.map(item => item.cost.units) }
  for backer, total in contributions(promises, work) {
    if books.place_directly(promises[backer], items, total.units) > 0 { return true }
  }

  false
}

fn in_order_of_name(work: [Item]) -> List<Item> { work.sorted_by(item => copy item.name.bytes) }

// Each odd penny goes to the portion that's furthest below its exact value, or the first of those.
fn in_proportion(total: Int, rooms: [Int]) -> List<Int> {
  whole = rooms.sum()
  var portions = rooms.map(room => if whole == 0 { 0 } else { total * room / whole })
  while portions.sum() < total {
    shortfalls = List.filled_by(rooms.size, at => total * rooms[at] - portions[at] * whole)
    portions[shortfalls.find_where(each => each == shortfalls.max()) else panic("no items")] += 1
  }

  portions
}

// The items are in order of name.
data Books { ceilings: List<List<Int>> = [], shares: List<List<Int>> = [], gaps: List<Int> }

// Adds a backer, and spreads its total over the room that's left. Then each earlier backer in turn
// moves straight to items with a gap, as far as it can and is needed. Returns what's left to place.
fn Books.place_directly(edit self, promise: Promise, items: [Item], total: Int) -> Int {
  payer = @shares.size
  @ceilings.push(items.map(item => ceiling(promise, item)))
  @shares.push(items.map(_ => 0))
  @fill(payer, min(total, @rooms(payer).sum()))
  for holder in 0..payer {
    takeable = List.filled_by(
      items.size,
      at => min(@shares[holder][at], @ceilings[payer][at] - @shares[payer][at]),
    )

    amount = min(total - @shares[payer].sum(), min(takeable.sum(), @rooms(holder).sum()))
    @fill(holder, amount)
    for at, portion in in_proportion(amount, takeable) {
      @shares[holder][at] -= portion
      @shares[payer][at] += portion
    }
  }

  total - @shares[payer].sum()
}

fn Books.rooms(self, backer: Int) -> List<Int> {
  List.filled_by(@gaps.size, at => min(@ceilings[backer][at] - @shares[backer][at], @gaps[at]))
}

fn Books.fill(edit self, backer: Int, amount: Int) {
  for at, portion in in_proportion(amount, @rooms(backer)) {
    @shares[backer][at] += portion
    @gaps[at] -= portion
  }
}

// Puts a penny on the first item where that takes at most `moves` moves of other backers' pennies.
fn Books.place_penny(edit self, backer: Int, moves: Int) -> Bool {
  for item in 0..@gaps.size {
    if @shares[backer][item] == @ceilings[backer][item] { continue }
    if @gaps[item] > 0 or (moves > 0 and @move_penny_off(item, moves)) {
      @shares[backer][item] += 1
      @gaps[item] -= 1
      return true
    }
  }

  false
}

// Moves a penny of the earliest backer whose money can go elsewhere.
fn Books.move_penny_off(edit self, item: Int, moves: Int) -> Bool {
  for holder in 0..@shares.size {
    if @shares[holder][item] > 0 and @place_penny(holder, moves - 1) {
      @shares[holder][item] -= 1
      @gaps[item] += 1
      return true
    }
  }

  false
}

fn due(promise: Promise, promises: [Promise], totals: [Int]) -> Int {
  offered = match promise.terms {
    :fixed(terms) => terms.sum.units
    :matching(terms) => {
      var matched = 0
      for at, total in totals {
        if terms.of.has(promises[at].backer) { matched += total }
      }

      matched * terms.percent.units / 1_000_000
    }
    :percentage(_) | :remainder => Int.max_value()
  }

  if promise.cap is some(cap) { min(offered, cap.units) } else { offered }
}

fn covers(promise: Promise, item: Item) -> Bool {
  scope = promise.covers
  (scope.kinds?.has(item.kind) else true)
    and (scope.treatments?.has(item.treatment) else true)
    and not scope.except_kinds.has(item.kind)
    and not scope.except_items.any(name => name == item.name or item.replaces.has(name))
}

fn ceiling(promise: Promise, item: Item) -> Int {
  if not covers(promise, item) { return 0 }
  :percentage(terms) = promise.terms else return item.cost.units
  item.cost.units * terms.percent.units / 1_000_000
}
