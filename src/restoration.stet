// Everything that's known about a restoration, and the mistakes that stop it from being resettled.
import json { Json }
import ./consent { Answer, answered }
import ./funding { fund }
import ./plain_yes { has_yes, keeps_others, spells_out }
import ./promises { Promise, follows_replacements }
import ./work { Amount, Item, Money, Name, has_total_that_fits, is_unambiguous, key_of }

// A negative amount is money that has already been returned to the backer.
pub data Payment { backer: Name, amount: Amount }

// A work list, the promises as they stood for it, and the backers' answers to it.
pub data Revision { work: List<Item>, promises: List<Promise>, answers: List<Answer> = [] }

// What the calculations rely on in a revision that has passed its checks.
pub spec fn Revision.is_fundable(self) -> Bool {
  has_total_that_fits(@work)
    and is_unambiguous(@work)
    and @promises.all_distinct(promise => promise.backer)
    and @answers.all_distinct(answer => answer.backer)
}

// Whether each answer is from a backer who made one of these promises.
pub spec fn Revision.is_answered_by(self, promises: [Promise]) -> Bool {
  every answer in @answers { has_promised(promises, answer.backer) }
}

pub data Restoration {
  // Every kind of work that's named below. Without this list, a misspelled exclusion would go
  // unnoticed, and its backer would pay for the work.
  kinds: Set<Name>,
  promises: List<Promise>,                 // Today's, one for each backer, in the agreed order.
  agreed_promises: List<Promise>? = none,  // As they stood when the work was agreed.
  agreed_work: List<Item>,
  revised_work: List<Item>,
  payments: List<Payment> = [],
  declined: Set<Name> = Set(),  // The backers who have refused their consent to the revision.
  answers: List<Answer> = [],
  earlier_revisions: List<Revision> = [],  // Between the agreed work and today's, oldest first.
}

pub Restoration is Json

// Revisions are numbered from 1, and today's is the last. Number 0 is the agreed budget.
internal fn Restoration.last_number(self) -> Int { @earlier_revisions.size + 1 }

internal fn Restoration.work_in(self, number: Int) -> [Item] {
  if number <= 0 { return @agreed_work }
  if @earlier_revisions.get(number - 1) is some(revision) { revision.work } else { @revised_work }
}

// The first revision's promises stand for the agreed ones if those aren't given.
internal fn Restoration.promises_in(self, number: Int) -> [Promise] {
  if number <= 0 and @agreed_promises is some(promises) { return promises }
  if @earlier_revisions.get(max(number, 1) - 1) is some(revision) {
    revision.promises
  } else {
    @promises
  }
}

internal fn Restoration.answers_in(self, number: Int) -> [Answer] {
  if number <= 0 { return [] }
  if @earlier_revisions.get(number - 1) is some(revision) { revision.answers } else { @answers }
}

// Returns the revision as it's funded, with its exclusions brought up to date and each yes spelled
// out.
internal fn Restoration.revision(self, number: Int) -> Revision {
  require 1 <= number <= @last_number()
  proved require @is_well_formed()

  claim result.work == @work_in(number) and result.is_fundable()
  claim identical(
    result.promises,
    promises_after(@earlier_revisions[..number - 1], @promises_in(number)),
  )
  claim keeps_others(result.answers, @answers_in(number))
  claim result.is_answered_by(@promises_in(number - 1))
  claim if has_yes(@answers_in(number)) {
    fund(result.promises, result.work) returns _
      and spells_out(
        result.answers,
        @answers_in(number),
        fund(result.promises, result.work),
        result.promises,
        result.work,
      )
  } else {
    identical(result.answers, @answers_in(number))
  }

  // The claims on `resettle` know an earlier revision by this call, so it has to be the one given.
  claim if @earlier_revisions.get(number - 1) is some(given) {
    result.work == given.work
      and identical(@answers_in(number), given.answers)
      and identical(@promises_in(number), given.promises)
  }

  proof lists_are_fundable(self, number)
  prove @is_valid_revision(number)
  promises = promises_after(@earlier_revisions[..number - 1], @promises_in(number))
  answers = plain_yes.spelled_out(@answers_in(number), promises, @work_in(number))
  Revision { work: @work_in(number), promises, answers }
}

internal fn Restoration.today(self) -> Revision {
  proved require @is_well_formed()

  @revision(@last_number())
}

// The items that replace others in these revisions, oldest first.
pub spec fn replacements_in(revisions: [Revision]) -> [Item] {
  revisions.flat_map(revision => revision.work.filter(item => not item.replaces.is_empty()))
}

// An item names only what it replaces in the list just before. So this has each promise also
// exclude by name the earlier replacements of what it excludes.
pub fn promises_after(earlier: [Revision], promises: [Promise]) -> List<Promise> {
  claim result.size == promises.size and every at, promise in promises {
    follows_replacements(result[at], promise, replacements_in(earlier))
  }

  claim if earlier.is_empty() { identical(result, promises) }

  if promises.all(promise => promise.covers.except_items.is_empty()) { return promises }
  replacements =
    earlier.flat_map(revision => revision.work.filter(item => not item.replaces.is_empty()))
  promises.map(promise => promise.excluding_replacements(replacements))
}

// Returns the backers who aren't asked again today.
internal fn Restoration.replied(self) -> Set<Name> {
  claim every backer: Name {
    result.has(backer)
      == (@declined.has(backer) or any answer in @answers { answer.backer == backer })
  }

  claim if @declined.is_empty() { identical(result, answered(@answers)) }

  answered(@answers).union(@declined)
}

// Returns the backers whose answer today is a plain yes.
internal fn Restoration.said_yes(self) -> Set<Name> {
  claim every backer: Name {
    result.has(backer) == any answer in @answers { answer.backer == backer and answer.yes == true }
  }

  Set.of(@answers.filter(answer => answer.yes == true).map(answer => answer.backer))
}

pub type Problem =
  | repeated_backer(Name)
  | repeated_item(Name)
  | spelled_two_ways(Name, Name)
  | unknown_backer(Name)
  | left_out_backer(Name)
  | newcomer_declined(Name)
  | repeated_answer(Name)
  | newcomer_answered(Name)
  | answered_and_declined(Name)
  | mixed_answer(Name)
  | accepts_unlisted(backer: Name, item: Name)
  | unknown_item(Name)
  | unknown_kind(Name)
  | cannot_replace(Name)
  | replaces_unknown(item: Name, replaced: Name)
  | replaces_listed(item: Name, replaced: Name)
  | replaced_twice(item: Name, replaced: Name)
  | match_out_of_order(backer: Name, matched: Name)
  | returned_too_much(Name)
  | too_large
  | in_revision(number: Int, problem: Problem)  // The mistake is in that earlier revision.

Problem is Shown {
  fn text(self) -> Text {
    match self {
      :repeated_backer(backer) => "\"{backer}\" has more than one promise"
      :repeated_item(item) => "\"{item}\" is in one work list twice"
      :spelled_two_ways(first, second) =>
        "\"{first}\" and \"{second}\" differ only in case, spacing or how an accent was typed"
      :unknown_backer(backer) => "\"{backer}\" has made no promise"
      :left_out_backer(backer) => "\"{backer}\" is missing from promises, but promised before. If it has left, list it with a cap of 0"
      :newcomer_declined(backer) =>
        "\"{backer}\" can't decline, since it promised after the work was agreed"
      :repeated_answer(backer) => "\"{backer}\" has more than one answer"
      :newcomer_answered(backer) => "\"{backer}\" can't answer, since it joined in this revision"
      :answered_and_declined(backer) => "\"{backer}\" has both answered and declined"
      :mixed_answer(backer) => "\"{backer}\" has an answer with yes, and also up_to or items"
      :accepts_unlisted(backer, item) =>
        "\"{backer}\" accepts \"{item}\", which isn't in this revision's work"
      :unknown_item(item) => "\"{item}\" is in no work list"
      :unknown_kind(kind) => "\"{kind}\" isn't in the list of kinds"
      :cannot_replace(item) => "\"{item}\" can't replace anything, since it isn't a replacement that's new in the revised list"
      :replaces_unknown(item, replaced) =>
        "\"{item}\" replaces \"{replaced}\", which isn't in the list before"
      :replaces_listed(item, replaced) =>
        "\"{item}\" replaces \"{replaced}\", which is still in the revised list"
      :replaced_twice(item, replaced) =>
        "\"{item}\" replaces \"{replaced}\", which is already replaced"
      :match_out_of_order(backer, matched) =>
        "\"{backer}\" matches \"{matched}\", who has to be a backer earlier in the order"
      :returned_too_much(backer) => "more was returned to \"{backer}\" than it paid"
      :too_large => "the amounts are too large to add up"
      :in_revision(number, problem) => "in revision {number}, {problem}"
    }
  }
}

// Whether a restoration has none of the mistakes that stop it from being resettled.
pub spec fn Restoration.is_valid(self) -> Bool {
  @is_well_formed() and every promise in @promises { is_payable(@payments, promise.backer) }
}

pub spec fn Restoration.is_well_formed(self) -> Bool {
  @is_valid_work(@agreed_work)
    and (every item in @agreed_work { item.replaces.is_empty() })
    and (if @agreed_promises is some(promises) { @has_valid_promises(promises) })
    and (every number in 1..=@last_number() { @is_valid_revision(number) })
    and (every payment in @payments { has_promised(@promises, payment.backer) })
    and (every backer in @declined { has_promised(@promises_in(@earlier_revisions.size), backer) })
    and (every answer in @answers { not @declined.has(answer.backer) })
    and is_spelled_one_way(@kinds.keys())
    and is_spelled_one_way(@listed_names())
}

spec fn Restoration.is_valid_revision(self, number: Int) -> Bool {
  if number < 1 { return false }
  work = @work_in(number)
  promises = @promises_in(number)
  agreed = @promises_in(number - 1)
  @is_valid_work(work)
    and has_valid_replacements(@work_in(number - 1), work)
    and @has_valid_promises(promises)
    and (every promise in agreed { has_promised(promises, promise.backer) })
    and are_valid_answers(@answers_in(number), work, agreed)
    and is_spelled_one_way(promises.map(promise => promise.backer))
}

// Whether no two of the names could be taken for each other.
spec fn is_spelled_one_way(names: [Name]) -> Bool {
  every name in names {
    every other in names {
      if key_of(name) == key_of(other) { name == other }
    }
  }
}

spec fn Restoration.is_valid_work(self, work: [Item]) -> Bool {
  work.all_distinct(item => item.name)
    and has_total_that_fits(work)
    and every item in work { @kinds.has(item.kind) }
}

spec fn has_valid_replacements(agreed_work: [Item], revised_work: [Item]) -> Bool {
  every at, item in revised_work {
    every place in 0..item.replaces.size { may_replace(agreed_work, revised_work, at, place) }
  }
}

// Whether the revised item at this position may have that entry in its `replaces`.
spec fn may_replace(agreed_work: [Item], revised_work: [Item], at: Int, place: Int) -> Bool {
  item = revised_work.get(at) else return false
  name = item.replaces.get(place) else return false
  item.treatment == :replacement
    and not has_item(agreed_work, item.name)
    and has_item(agreed_work, name)
    and not has_item(revised_work, name)
    and not is_replaced_in(revised_work[..at], name)
    and not item.replaces[..place].has(name)
}

spec fn is_replaced_in(work: [Item], name: Name) -> Bool {
  any item in work { item.replaces.has(name) }
}

spec fn Restoration.has_valid_promises(self, promises: [Promise]) -> Bool {
  promises.all_distinct(promise => promise.backer)
    and every at, promise in promises { @is_valid_promise(promise, promises[..at]) }
}

spec fn Restoration.is_valid_promise(self, promise: Promise, earlier: [Promise]) -> Bool {
  scope = promise.covers
  (if scope.kinds is some(kinds) {
    every kind in kinds { @kinds.has(kind) }
  })
    and (every kind in scope.except_kinds { @kinds.has(kind) })
    and (every name in scope.except_items { @lists(name) })
    and (if promise.terms is :matching(terms) {
      every backer in terms.of { has_promised(earlier, backer) }
    })
}

// `agreed` has the promises of the budget before.
spec fn are_valid_answers(answers: [Answer], work: [Item], agreed: [Promise]) -> Bool {
  answers.all_distinct(answer => answer.backer) and every answer in answers {
    has_promised(agreed, answer.backer)
      and has_one_form(answer)
      and every name in answer.items { has_item(work, name) }
  }
}

spec fn has_one_form(answer: Answer) -> Bool {
  answer.yes is none or (answer.up_to is none and answer.items.is_empty())
}

spec fn Restoration.lists(self, name: Name) -> Bool { @listed_names().has(name) }

// The names in all the work lists, oldest first.
spec fn Restoration.listed_names(self) -> [Name] {
  (@agreed_work + @earlier_revisions.flat_map(revision => revision.work) + @revised_work).map(
    item => item.name
  )
}

spec fn has_item(work: [Item], name: Name) -> Bool { work.any(item => item.name == name) }

pub spec fn has_promised(promises: [Promise], backer: Name) -> Bool {
  any promise in promises { promise.backer == backer }
}

spec fn is_payable(payments: [Payment], backer: Name) -> Bool {
  0 <= net_paid(payments, backer) <= Int.max_value()
}

// Each list of a restoration that has no mistakes can be funded.
pub proof fn lists_are_fundable(restoration: Restoration, number: Int) {
  require restoration.is_well_formed(), 0 <= number <= restoration.last_number()

  claim has_total_that_fits(restoration.work_in(number))
    and is_unambiguous(restoration.work_in(number))
  claim restoration.promises_in(number).all_distinct(promise => promise.backer)
  claim restoration.answers_in(number).all_distinct(answer => answer.backer)

  prove restoration.is_valid_revision(max(number, 1))
}

// Fails with the first mistake in the names or the costs.
internal fn Restoration.check(self) {
  claim succeeds == @is_well_formed()

  @check_work(@agreed_work)
  for at, item in @agreed_work {
    invariant every done in @agreed_work[..at] { done.replaces.is_empty() }

    if not item.replaces.is_empty() { fail Problem.cannot_replace(item.name) }
  }

  names = (
    @agreed_work + @earlier_revisions.flat_map(revision => revision.work) + @revised_work
  ).map(item => item.name)
  items = Set.of(names)
  if @agreed_promises is some(promises) { _ = @check_promises(promises, items) }
  for number in 1..@last_number() + 1 {
    invariant every done in 1..number { @is_valid_revision(done) }

    @check_revision(number, items) catch problem { fail @located(problem, number) }
  }

  @check_payers()
  @check_declined()
  for answer in @answers {
    if @declined.has(answer.backer) { fail Problem.answered_and_declined(answer.backer) }
  }

  check_spelling(@kinds.keys())
  check_spelling(names) catch problem { fail @located(problem, @number_of_misspelling(problem)) }
}

// `items` has the names in all the work lists.
fn Restoration.check_revision(self, number: Int, items: Set<Name>) {
  proved require number >= 1, every name: Name { items.has(name) == @lists(name) }

  claim succeeds == @is_valid_revision(number)

  work = @work_in(number)
  @check_work(work)
  check_replacements(@work_in(number - 1), work)

  promises = @promises_in(number)
  backers = @check_promises(promises, items)
  agreed_backers = backers_of(@promises_in(number - 1))
  for backer in agreed_backers {
    if not backers.has(backer) { fail Problem.left_out_backer(backer) }
  }

  check_answers(@answers_in(number), work, backers, agreed_backers)
  check_spelling(promises.map(promise => promise.backer))
}

fn Restoration.check_payers(self) {
  claim succeeds == every payment in @payments { has_promised(@promises, payment.backer) }

  if @payments.is_empty() { return }
  backers = backers_of(@promises)
  for payment in @payments {
    if not backers.has(payment.backer) { fail Problem.unknown_backer(payment.backer) }
  }
}

fn Restoration.check_declined(self) {
  claim succeeds
    == every backer in @declined { has_promised(@promises_in(@earlier_revisions.size), backer) }

  if @declined.is_empty() { return }
  agreed_backers = backers_of(@promises_in(@earlier_revisions.size))
  for backer in @declined {
    if agreed_backers.has(backer) { continue }
    is_newcomer = @promises.any(promise => promise.backer == backer)
    fail if is_newcomer {
      Problem.newcomer_declined(backer)
    } else {
      Problem.unknown_backer(backer)
    }
  }
}

// Only an earlier revision is named by its number.
fn Restoration.located(self, take problem: Problem, number: Int) -> Problem {
  if 1 <= number < @last_number() { :in_revision(number, problem) } else { problem }
}

// Returns the number of the first list that has an item's second spelling.
fn Restoration.number_of_misspelling(self, problem: Problem) -> Int {
  :spelled_two_ways(_, second) = problem else return @last_number()
  for number in 0..@last_number() {
    if @work_in(number).any(item => item.name == second) { return number }
  }

  @last_number()
}

pub fn backers_of(promises: [Promise]) -> Set<Name> {
  claim every name: Name { result.has(name) == has_promised(promises, name) }

  Set.of(promises.map(promise => promise.backer))
}

// Names are compared exactly everywhere else. So a retyped one would escape an exclusion, turn a
// replaced part into a dropped one, or give one backer two caps.
fn check_spelling(names: [Name]) {
  claim succeeds == is_spelled_one_way(names)

  var spellings = Map<Text, Name>()
  for at, name in names {
    invariant every done in names[..at] { spellings.get(key_of(done)) == done }
    invariant every key, spelling in spellings { key_of(spelling) == key and names.has(spelling) }

    first = spellings.get_or_insert(key_of(name), name)
    if first != name { fail Problem.spelled_two_ways(first, name) }
  }
}

fn Restoration.check_work(self, work: [Item]) {
  claim succeeds == @is_valid_work(work)

  var names = Set<Name>(), total: Amount = 0
  for item in work {
    if not names.add(item.name) { fail Problem.repeated_item(item.name) }
    @check_kind(item.kind)
    total = total.checked_add(item.cost) else fail Problem.too_large
  }
}

fn check_replacements(agreed_work: [Item], revised_work: [Item]) {
  claim succeeds == has_valid_replacements(agreed_work, revised_work)

  agreed = Set.of(agreed_work.map(item => item.name))
  revised = Set.of(revised_work.map(item => item.name))
  var replaced = Set<Name>()
  prove every name: Name { agreed.has(name) == has_item(agreed_work, name) }
  for at, item in revised_work {
    for place, name in item.replaces {
      invariant every other: Name {
        replaced.has(other)
          == (is_replaced_in(revised_work[..at], other) or item.replaces[..place].has(other))
      }

      invariant every done in 0..place { may_replace(agreed_work, revised_work, at, done) }

      prove may_replace(agreed_work, revised_work, at, place)
        == (item.treatment == :replacement
          and not agreed.has(item.name)
          and agreed.has(name)
          and not revised.has(name)
          and not replaced.has(name))
      if item.treatment != :replacement or agreed.has(item.name) {
        fail Problem.cannot_replace(item.name)
      }

      if not agreed.has(name) { fail Problem.replaces_unknown(item.name, name) }
      if revised.has(name) { fail Problem.replaces_listed(item.name, name) }
      if not replaced.add(name) { fail Problem.replaced_twice(item.name, name) }
    }
  }
}

// Returns their backers.
fn Restoration.check_promises(self, promises: [Promise], items: Set<Name>) -> Set<Name> {
  proved require every name: Name { items.has(name) == @lists(name) }

  claim succeeds == @has_valid_promises(promises)
  claim if succeeds {
    every name: Name { result.has(name) == has_promised(promises, name) }
  }

  var backers = Set<Name>()
  for at, promise in promises {
    invariant every name: Name { backers.has(name) == has_promised(promises[..at], name) }
    invariant promises[..at].all_distinct(each => each.backer)
    invariant every done in 0..at { @is_valid_promise(promises[done], promises[..done]) }

    @check_promise(promise, items, earlier: backers)
    if not backers.add(promise.backer) { fail Problem.repeated_backer(promise.backer) }
  }

  backers
}

fn Restoration.check_promise(self, promise: Promise, items: Set<Name>, earlier: Set<Name>) {
  proved require every name: Name { items.has(name) == @lists(name) }

  claim every before: List<Promise> {
    if every name: Name { earlier.has(name) == has_promised(before, name) } {
      succeeds == @is_valid_promise(promise, before)
    }
  }

  scope = promise.covers
  if scope.kinds is some(kinds) {
    for kind in kinds { @check_kind(kind) }
  }

  for kind in scope.except_kinds { @check_kind(kind) }
  for item in scope.except_items {
    if not items.has(item) { fail Problem.unknown_item(item) }
  }

  // A later backer's contribution depends on this one's, so a match of it would be circular.
  :matching(terms) = promise.terms else return
  for matched in terms.of {
    if not earlier.has(matched) { fail Problem.match_out_of_order(promise.backer, matched) }
  }
}

fn check_answers(answers: [Answer], work: [Item], backers: Set<Name>, agreed_backers: Set<Name>) {
  claim succeeds
    == (answers.all_distinct(answer => answer.backer) and every answer in answers {
      backers.has(answer.backer)
        and agreed_backers.has(answer.backer)
        and has_one_form(answer)
        and every name in answer.items { has_item(work, name) }
    })

  items = Set.of(work.map(item => item.name))
  var answered = Set<Name>()
  for answer in answers {
    if not backers.has(answer.backer) { fail Problem.unknown_backer(answer.backer) }
    if not agreed_backers.has(answer.backer) { fail Problem.newcomer_answered(answer.backer) }
    if not answered.add(answer.backer) { fail Problem.repeated_answer(answer.backer) }
    if answer.yes is not none and (answer.up_to is not none or not answer.items.is_empty()) {
      fail Problem.mixed_answer(answer.backer)
    }

    for item in answer.items {
      if not items.has(item) { fail Problem.accepts_unlisted(answer.backer, item) }
    }
  }
}

fn Restoration.check_kind(self, kind: Name) {
  if not @kinds.has(kind) { fail Problem.unknown_kind(kind) }
}

pub spec fn net_paid(payments: [Payment], backer: Name) -> Int {
  payments.sum(payment => if payment.backer == backer { payment.amount.units } else { 0 })
}

// Returns what each backer in turn has paid so far, less what was returned.
internal fn Restoration.paid_so_far(self) -> List<Money> {
  claim succeeds == every promise in @promises { is_payable(@payments, promise.backer) }
  claim if succeeds {
    result.size == @promises.size
      and every at, promise in @promises { result[at].units == net_paid(@payments, promise.backer) }
  }

  totals = net_totals(@payments)
  var paid = List<Money>()
  for promise in @promises {
    total = totals.get(promise.backer) else 0
    if total < 0 { fail Problem.returned_too_much(promise.backer) }
    paid.push(Amount.units(Int.of(total) else fail Problem.too_large))
  }

  paid
}

// A sum may pass the largest Amount on its way, before the returns come off.
fn net_totals(payments: [Payment]) -> Map<Name, i128> {
  claim never panics
  claim every backer: Name { (result.get(backer) else 0) == net_paid(payments, backer) }

  var totals = Map<Name, i128>()
  for at, payment in payments {
    invariant every backer: Name {
      (totals.get(backer) else 0) == net_paid(payments[..at], backer)
    }

    invariant every _, total in totals { at * Int.min_value() <= total <= at * Int.max_value() }

    totals.get_or_insert(payment.backer, 0) += payment.amount.units
  }

  totals
}
