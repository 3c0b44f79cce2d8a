// The changes that a backer has to be asked about. Throughout, `standing` is its limit less its
// `allows_rise`, and `unaccepted` says of each item whether the backer pays for it only if asked.
import json { Json }
import ./ledger { Account }
import ./promises { Promise, is_excluded, is_narrower }
import ./work { Amount, Item, Money, Name, continues, is_unambiguous }

// What a backer accepts of a revision. It isn't asked for more in that revision.
pub data Answer {
  backer: Name,
  up_to: Money? = none,      // The most that it will pay in all. This never lowers its limit.
  items: Set<Name> = Set(),  // The new or changed items that it accepts.
  yes: Bool? = none,         // In place of those two, whether it accepts its whole request.
}

// An answer as it's written in JSON. Read straight into an Answer, a null `yes` would be taken for
// declining, and an empty `items` beside a `yes` would go unnoticed. Only `up_to` may be null.
pub data WrittenAnswer {
  backer: Name,
  up_to: Money?? = none,
  items: Set<Name>? = none,
  yes: Bool? = none,
}

pub WrittenAnswer is Json { null_is_none = false }

pub Answer is StandIn {
  fn stand_in(self) -> WrittenAnswer {
    var written = WrittenAnswer { backer: @backer, yes: @yes }
    if @up_to is some(sum) { written.up_to = some(sum) }
    if @yes is none or not @items.is_empty() { written.items = @items }
    written
  }

  rejection = "can't have both yes and items"

  fn from_stand_in(take written: WrittenAnswer) -> Answer? {
    WrittenAnswer { backer, up_to, items, yes } = take written
    if yes is not none and items is some(names) and names.is_empty() { return none }
    Answer { backer, up_to: up_to else none, items: items else Set(), yes }
  }
}

pub type Reply = answered | declined

// An answer that accepts nothing is the same as declining.
pub fn Answer.reply(self) -> Reply {
  if @yes != true and @up_to is none and @items.is_empty() { :declined } else { :answered }
}

pub data Share { item: Name, amount: Money }

pub data Request {
  rise: Money,                // How far the contribution is above the backer's limit.
  changed_work: List<Share>,  // The backer's shares of work that it hasn't accepted.
}

pub spec fn answer_from(answers: [Answer], backer: Name) -> Answer? {
  answers.first_where(answer => answer.backer == backer)
}

// Whether the backer has no answer, or one with no sum and no items.
pub spec fn accepts_nothing(answers: [Answer], backer: Name) -> Bool {
  answer = answer_from(answers, backer) else return true
  answer.up_to is none and answer.items.is_empty()
}

// Returns the backers who gave these answers.
pub fn answered(answers: [Answer]) -> Set<Name> {
  claim every backer: Name {
    result.has(backer) == any answer in answers { answer.backer == backer }
  }

  Set.of(answers.map(answer => answer.backer))
}

// Finds where each backer's answer comes, without copying the answers.
pub fn places_of_answers(answers: [Answer]) -> Map<Name, Int> {
  proved require answers.all_distinct(answer => answer.backer)

  claim every backer: Name {
    if result.get(backer) is some(at) {
      0 <= at < answers.size and identical(answer_from(answers, backer), some(answers[at]))
    } else {
      answer_from(answers, backer) is none
    }
  }

  var places = Map<Name, Int>()
  places.reserve(answers.size)
  for at, answer in answers { places[answer.backer] = at }

  places
}

// A new price alone doesn't make it different work, and nor does a name that replaces others.
pub spec fn is_same_work(item: Item, previous_work: [Item]) -> Bool {
  if item.replaces.is_empty() { return was_listed_as(item.name, item, previous_work) }
  every name in item.replaces { was_listed_as(name, item, previous_work) }
}

spec fn was_listed_as(name: Name, item: Item, previous_work: [Item]) -> Bool {
  any before in previous_work {
    before.name == name and before.kind == item.kind and before.treatment == item.treatment
  }
}

// A line for each of a backer's shares of work that it hasn't accepted, in the order of the list.
pub spec fn changed_lines(work: [Item], unaccepted: [Bool], shares: [Money]) -> [Share] {
  last = min(work.size, min(unaccepted.size, shares.size)) - 1
  if last < 0 { return [] }
  earlier = changed_lines(work[..last], unaccepted[..last], shares[..last])
  if shares[last] == 0 or not unaccepted[last] { return earlier }
  earlier + [Share { item: work[last].name, amount: shares[last] }]
}

// Whether the backer is asked about just the work that it pays for and hasn't accepted.
pub spec fn lists_changed_work(
  asked: Request?,
  work: [Item],
  unaccepted: [Bool],
  shares: [Money],
) -> Bool {
  lines = changed_lines(work, unaccepted, shares)
  if asked is some(request) { request.changed_work == lines } else { lines.is_empty() }
}

// Returns whether each revised item is new, or has another kind or treatment.
pub fn changed_items(previous_work: [Item], revised_work: [Item]) -> List<Bool> {
  claim result.size == revised_work.size
  claim every at, item in revised_work { result[at] == not is_same_work(item, previous_work) }

  previous = Set.of(previous_work.map(item => (item.name, item.kind, item.treatment)))
  prove every item: Item, name: Name {
    previous.has((name, item.kind, item.treatment)) == was_listed_as(name, item, previous_work)
  }

  var changed = List<Bool>()
  for item in revised_work {
    is_same = if item.replaces.is_empty() {
      previous.has((item.name, item.kind, item.treatment))
    } else {
      item.replaces.all(name => previous.has((name, item.kind, item.treatment)))
    }

    prove is_same == is_same_work(item, previous_work)
    changed.push(not is_same)
  }

  changed
}

// Whether the item is what became of previous work that the backer hadn't accepted.
pub spec fn was_unaccepted(item: Item, previous_work: [Item], unaccepted: [Bool]) -> Bool {
  any was in 0..min(previous_work.size, unaccepted.size) {
    unaccepted[was] and continues(item, previous_work[was].name)
  }
}

// Whether the account stays within the backer's limit, and the work that it has accepted.
pub spec fn is_authorized(
  promise: Promise,
  standing: Amount,
  unaccepted: [Bool],
  account: Account,
) -> Bool {
  account.total <= standing + promise.allows_rise
    and account.shares.size == unaccepted.size
    and every at, share in account.shares { not unaccepted[at] or share == 0 }
}

// Whether the backer is asked just when it has to be, and for the right rise.
pub spec fn is_request_for(
  asked: Request?,
  promise: Promise,
  standing: Amount,
  unaccepted: [Bool],
  account: Account,
) -> Bool {
  (asked is none) == is_authorized(promise, standing, unaccepted, account)
    and (asked?.rise.units else 0)
      == max(account.total.units - standing.units - promise.allows_rise.units, 0)
    and (if asked is some(request) { request.rise > 0 or not request.changed_work.is_empty() })
}

// Returns none if the limit is too large for a Money, and so is above every cost.
fn limit_of(promise: Promise, standing: Amount) -> Money? {
  proved require standing + promise.allows_rise >= 0

  Money(try standing.checked_add(promise.allows_rise))
}

// Returns what to ask of the backer whose account for `work` this is, or none if there's no need.
pub fn request(
  promise: Promise,
  standing: Amount,
  unaccepted: [Bool],
  account: Account,
  work: [Item],
) -> Request? {
  require account.shares.size == work.size, unaccepted.size == work.size
  proved require standing + promise.allows_rise >= 0

  claim is_request_for(result, promise, standing, unaccepted, account)
  claim lists_changed_work(result, work, unaccepted, account.shares)

  var rise: Money = 0
  if limit_of(promise, standing) is some(limit) and account.total > limit {
    rise = account.total - limit
  }

  var changed_work = List<Share>()
  for at, item in work {
    amount = account.shares[at]
    if amount > 0 and unaccepted[at] { changed_work.push(Share { item: item.name, amount }) }
  }

  if rise == 0 and changed_work.is_empty() { none } else { Request { rise, changed_work } }
}

// Returns what is left of a promise if its backer isn't to be asked: its limit, for the work that
// it has accepted.
pub fn held_to_accepted(
  promise: Promise,
  standing: Amount,
  unaccepted: [Bool],
  work: [Item],
) -> Promise {
  require unaccepted.size == work.size
  proved require standing + promise.allows_rise >= 0, is_unambiguous(work)

  claim is_narrower(result, promise) and is_held(result, promise, standing, unaccepted, work)

  var held = promise
  if limit_of(promise, standing) is some(limit) { held.cap = min(limit, promise.cap else limit) }
  edit names = held.covers.except_items
  for at, item in work {
    invariant every name: Name {
      names.has(name)
        == (promise.covers.except_items.has(name)
          or any done in 0..at { unaccepted[done] and work[done].name == name })
    }

    if unaccepted[at] { names.add(item.name) }
  }

  held
}

// Whether `held` offers just the part of the promise that needs no consent.
pub spec fn is_held(
  held: Promise,
  promise: Promise,
  standing: Amount,
  unaccepted: [Bool],
  work: [Item],
) -> Bool {
  limit = standing.units + promise.allows_rise.units
  (limit > Int.max_value() or (held.cap is some(cap) and cap.units <= limit))
    and (if held.cap is some(cap) { promise.cap == cap or cap.units == limit })
    and unaccepted.size == work.size
    and every at, item in work {
      is_excluded(held.covers, item) == (is_excluded(promise.covers, item) or unaccepted[at])
    }
}
