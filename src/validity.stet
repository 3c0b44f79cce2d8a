// What it is for a restoration to have no mistakes. checks.stet is proved to refuse all others.
part of restoration

// Whether a restoration has none of the mistakes that stop it from being resettled.
pub spec fn Restoration.is_valid(self) -> Bool {
  @is_well_formed() and every promise in @promises { is_payable(@payments, promise.backer) }
}

pub spec fn Restoration.is_well_formed(self) -> Bool {
  @is_valid_work(@agreed_work)
    and (every item in @agreed_work { item.replaces.is_empty() })
    and (if @agreed_promises is some(promises) { @has_valid_promises(promises) })
    and (every number in 1..=@last_number() { @is_valid_revision(number) })
    and (every payment in @payments { has_promised(@promises, payment.backer) })
    and (every backer in @declined { has_promised(@promises_in(@earlier_revisions.size), backer) })
    and (every answer in @answers { not @declined.has(answer.backer) })
    and is_spelled_one_way(@kinds.keys())
    and is_spelled_one_way(@listed_names())
}

internal spec fn Restoration.is_valid_revision(self, number: Int) -> Bool {
  if number < 1 { return false }
  work = @work_in(number)
  promises = @promises_in(number)
  previous = @promises_in(number - 1)
  @is_valid_work(work)
    and has_valid_replacements(@work_in(number - 1), work)
    and @has_valid_promises(promises)
    and (every promise in previous { has_promised(promises, promise.backer) })
    and are_valid_answers(@answers_in(number), work, previous)
    and is_spelled_one_way(promises.map(promise => promise.backer))
}

// Whether no two of the names could be taken for each other.
spec fn is_spelled_one_way(names: [Name]) -> Bool {
  every name in names {
    every other in names {
      if key_of(name) == key_of(other) { name == other }
    }
  }
}

spec fn Restoration.is_valid_work(self, work: [Item]) -> Bool {
  work.all_distinct(item => item.name)
    and has_total_that_fits(work)
    and every item in work { @kinds.has(item.kind) }
}

spec fn has_valid_replacements(previous_work: [Item], revised_work: [Item]) -> Bool {
  every at, item in revised_work {
    every place in 0..item.replaces.size { may_replace(previous_work, revised_work, at, place) }
  }
}

// Whether the revised item at this position may have that entry in its `replaces`.
spec fn may_replace(previous_work: [Item], revised_work: [Item], at: Int, place: Int) -> Bool {
  item = revised_work.get(at) else return false
  name = item.replaces.get(place) else return false
  item.treatment == :replacement
    and not has_item(previous_work, item.name)
    and has_item(previous_work, name)
    and not has_item(revised_work, name)
    and not is_replaced_in(revised_work[..at], name)
    and not item.replaces[..place].has(name)
}

spec fn is_replaced_in(work: [Item], name: Name) -> Bool {
  any item in work { item.replaces.has(name) }
}

spec fn Restoration.has_valid_promises(self, promises: [Promise]) -> Bool {
  promises.all_distinct(promise => promise.backer)
    and every at, promise in promises { @is_valid_promise(promise, promises[..at]) }
}

spec fn Restoration.is_valid_promise(self, promise: Promise, earlier: [Promise]) -> Bool {
  scope = promise.covers
  (if scope.kinds is some(kinds) {
    every kind in kinds { @kinds.has(kind) }
  })
    and (every kind in scope.except_kinds { @kinds.has(kind) })
    and (every name in scope.except_items { @lists(name) })
    and (if promise.terms is :matching(terms) {
      every backer in terms.of { has_promised(earlier, backer) }
    })
}

// `previous` has the promises of the budget before.
spec fn are_valid_answers(answers: [Answer], work: [Item], previous: [Promise]) -> Bool {
  answers.all_distinct(answer => answer.backer) and every answer in answers {
    has_promised(previous, answer.backer)
      and has_one_form(answer)
      and every name in answer.items { has_item(work, name) }
  }
}

spec fn has_one_form(answer: Answer) -> Bool {
  answer.yes is none or (answer.up_to is none and answer.items.is_empty())
}

spec fn Restoration.lists(self, name: Name) -> Bool { @listed_names().has(name) }

// The names in all the work lists, oldest first.
spec fn Restoration.listed_names(self) -> [Name] {
  (@agreed_work + @earlier_revisions.flat_map(revision => revision.work) + @revised_work).map(
    item => item.name
  )
}

spec fn has_item(work: [Item], name: Name) -> Bool { work.any(item => item.name == name) }

// Each list of a restoration that has no mistakes can be funded.
pub proof fn lists_are_fundable(restoration: Restoration, number: Int) {
  require restoration.is_well_formed(), 0 <= number <= restoration.last_number()

  claim has_total_that_fits(restoration.work_in(number))
    and is_unambiguous(restoration.work_in(number))
  claim restoration.promises_in(number).all_distinct(promise => promise.backer)
  claim restoration.answers_in(number).all_distinct(answer => answer.backer)

  prove restoration.is_valid_revision(max(number, 1))
}
