// Finds the first mistake in a restoration's names, lists, answers or costs.
part of restoration

// Fails with the first mistake in the names or the costs.
internal fn Restoration.check(self) {
  claim succeeds == @is_well_formed()

  @check_work(@agreed_work)
  for at, item in @agreed_work {
    invariant every done in @agreed_work[..at] { done.replaces.is_empty() }

    if not item.replaces.is_empty() { fail Problem.cannot_replace(item.name) }
  }

  names = (
    @agreed_work + @earlier_revisions.flat_map(revision => revision.work) + @revised_work
  ).map(item => item.name)
  items = Set.of(names)
  if @agreed_promises is some(promises) { _ = @check_promises(promises, items) }
  for number in 1..@last_number() + 1 {
    invariant every done in 1..number { @is_valid_revision(done) }

    @check_revision(number, items) catch problem { fail @located(problem, number) }
  }

  @check_payers()
  @check_declined()
  for answer in @answers {
    if @declined.has(answer.backer) { fail Problem.answered_and_declined(answer.backer) }
  }

  check_spelling(@kinds.keys())
  check_spelling(names) catch problem { fail @located(problem, @number_of_misspelling(problem)) }
}

// `items` has the names in all the work lists.
fn Restoration.check_revision(self, number: Int, items: Set<Name>) {
  proved require number >= 1, every name: Name { items.has(name) == @lists(name) }

  claim succeeds == @is_valid_revision(number)

  work = @work_in(number)
  @check_work(work)
  check_replacements(@work_in(number - 1), work)

  promises = @promises_in(number)
  backers = @check_promises(promises, items)
  previous_backers = backers_of(@promises_in(number - 1))
  for backer in previous_backers {
    if not backers.has(backer) { fail Problem.left_out_backer(backer) }
  }

  check_answers(@answers_in(number), work, backers, previous_backers)
  check_spelling(promises.map(promise => promise.backer))
}

fn Restoration.check_payers(self) {
  claim succeeds == every payment in @payments { has_promised(@promises, payment.backer) }

  if @payments.is_empty() { return }
  backers = backers_of(@promises)
  for payment in @payments {
    if not backers.has(payment.backer) { fail Problem.unknown_backer(payment.backer) }
  }
}

fn Restoration.check_declined(self) {
  claim succeeds
    == every backer in @declined { has_promised(@promises_in(@earlier_revisions.size), backer) }

  if @declined.is_empty() { return }
  previous_backers = backers_of(@promises_in(@earlier_revisions.size))
  for backer in @declined {
    if previous_backers.has(backer) { continue }
    is_newcomer = @promises.any(promise => promise.backer == backer)
    fail if is_newcomer {
      Problem.newcomer_declined(backer)
    } else {
      Problem.unknown_backer(backer)
    }
  }
}

// Only an earlier revision is named by its number.
fn Restoration.located(self, take problem: Problem, number: Int) -> Problem {
  if 1 <= number < @last_number() { :in_revision(number, problem) } else { problem }
}

// Returns the number of the first list that has an item's second spelling.
fn Restoration.number_of_misspelling(self, problem: Problem) -> Int {
  :spelled_two_ways(_, second) = problem else return @last_number()
  for number in 0..@last_number() {
    if @work_in(number).any(item => item.name == second) { return number }
  }

  @last_number()
}

// Names are compared exactly everywhere else. So a retyped one would escape an exclusion, turn a
// replaced part into a dropped one, or give one backer two caps.
fn check_spelling(names: [Name]) {
  claim succeeds == is_spelled_one_way(names)

  var spellings = Map<Text, Name>()
  for at, name in names {
    invariant every done in names[..at] { spellings.get(key_of(done)) == done }
    invariant every key, spelling in spellings { key_of(spelling) == key and names.has(spelling) }

    first = spellings.get_or_insert(key_of(name), name)
    if first != name { fail Problem.spelled_two_ways(first, name) }
  }
}

fn Restoration.check_work(self, work: [Item]) {
  claim succeeds == @is_valid_work(work)

  var names = Set<Name>(), total: Amount = 0
  for item in work {
    if not names.add(item.name) { fail Problem.repeated_item(item.name) }
    @check_kind(item.kind)
    total = total.checked_add(item.cost) else fail Problem.too_large
  }
}

fn check_replacements(previous_work: [Item], revised_work: [Item]) {
  claim succeeds == has_valid_replacements(previous_work, revised_work)

  previous = Set.of(previous_work.map(item => item.name))
  revised = Set.of(revised_work.map(item => item.name))
  var replaced = Set<Name>()
  prove every name: Name { previous.has(name) == has_item(previous_work, name) }
  for at, item in revised_work {
    for place, name in item.replaces {
      invariant every other: Name {
        replaced.has(other)
          == (is_replaced_in(revised_work[..at], other) or item.replaces[..place].has(other))
      }

      invariant every done in 0..place { may_replace(previous_work, revised_work, at, done) }

      prove may_replace(previous_work, revised_work, at, place)
        == (item.treatment == :replacement
          and not previous.has(item.name)
          and previous.has(name)
          and not revised.has(name)
          and not replaced.has(name))
      if item.treatment != :replacement or previous.has(item.name) {
        fail Problem.cannot_replace(item.name)
      }

      if not previous.has(name) { fail Problem.replaces_unknown(item.name, name) }
      if revised.has(name) { fail Problem.replaces_listed(item.name, name) }
      if not replaced.add(name) { fail Problem.replaced_twice(item.name, name) }
    }
  }
}

// Returns their backers.
fn Restoration.check_promises(self, promises: [Promise], items: Set<Name>) -> Set<Name> {
  proved require every name: Name { items.has(name) == @lists(name) }

  claim succeeds == @has_valid_promises(promises)
  claim if succeeds {
    every name: Name { result.has(name) == has_promised(promises, name) }
  }

  var backers = Set<Name>()
  for at, promise in promises {
    invariant every name: Name { backers.has(name) == has_promised(promises[..at], name) }
    invariant promises[..at].all_distinct(each => each.backer)
    invariant every done in 0..at { @is_valid_promise(promises[done], promises[..done]) }

    @check_promise(promise, items, earlier: backers)
    if not backers.add(promise.backer) { fail Problem.repeated_backer(promise.backer) }
  }

  backers
}

fn Restoration.check_promise(self, promise: Promise, items: Set<Name>, earlier: Set<Name>) {
  proved require every name: Name { items.has(name) == @lists(name) }

  claim every before: List<Promise> {
    if every name: Name { earlier.has(name) == has_promised(before, name) } {
      succeeds == @is_valid_promise(promise, before)
    }
  }

  scope = promise.covers
  if scope.kinds is some(kinds) {
    for kind in kinds { @check_kind(kind) }
  }

  for kind in scope.except_kinds { @check_kind(kind) }
  for item in scope.except_items {
    if not items.has(item) { fail Problem.unknown_item(item) }
  }

  // A later backer's contribution depends on this one's, so a match of it would be circular.
  :matching(terms) = promise.terms else return
  for matched in terms.of {
    if not earlier.has(matched) { fail Problem.match_out_of_order(promise.backer, matched) }
  }
}

fn check_answers(answers: [Answer], work: [Item], backers: Set<Name>, previous_backers: Set<Name>) {
  claim succeeds
    == (answers.all_distinct(answer => answer.backer) and every answer in answers {
      backers.has(answer.backer)
        and previous_backers.has(answer.backer)
        and has_one_form(answer)
        and every name in answer.items { has_item(work, name) }
    })

  items = Set.of(work.map(item => item.name))
  var answered = Set<Name>()
  for answer in answers {
    if not backers.has(answer.backer) { fail Problem.unknown_backer(answer.backer) }
    if not previous_backers.has(answer.backer) { fail Problem.newcomer_answered(answer.backer) }

    if not answered.add(answer.backer) { fail Problem.repeated_answer(answer.backer) }
    if answer.yes is not none and (answer.up_to is not none or not answer.items.is_empty()) {
      fail Problem.mixed_answer(answer.backer)
    }

    for item in answer.items {
      if not items.has(item) { fail Problem.accepts_unlisted(answer.backer, item) }
    }
  }
}

fn Restoration.check_kind(self, kind: Name) {
  if not @kinds.has(kind) { fail Problem.unknown_kind(kind) }
}
