// Everything that a caller tells us about a restoration.
part validity, checks

import json { Json }
import ./consent { Answer }
import ./payments { Payment, is_payable }
import ./problems { Problem }
import ./promises { Promise, backers_of, has_promised }
import ./work { Amount, Item, Name, has_total_that_fits, is_unambiguous, key_of }

// A work list, the promises as they stood for it, and the backers' answers to it.
pub data Revision { work: List<Item>, promises: List<Promise>, answers: List<Answer> = [] }

// What the calculations rely on in a revision that has passed its checks.
pub spec fn Revision.is_fundable(self) -> Bool {
  has_total_that_fits(@work)
    and is_unambiguous(@work)
    and @promises.all_distinct(promise => promise.backer)
    and @answers.all_distinct(answer => answer.backer)
}

// Whether each answer is from a backer who made one of these promises.
pub spec fn Revision.is_answered_by(self, promises: [Promise]) -> Bool {
  every answer in @answers { has_promised(promises, answer.backer) }
}

pub data Restoration {
  // Every kind of work that's named below. Without this list, a misspelled exclusion would go
  // unnoticed, and its backer would pay for the work.
  kinds: Set<Name>,
  promises: List<Promise>,                 // Today's, one for each backer, in the agreed order.
  agreed_promises: List<Promise>? = none,  // As they stood when the work was agreed.
  agreed_work: List<Item>,
  revised_work: List<Item>,
  payments: List<Payment> = [],
  declined: Set<Name> = Set(),  // The backers who have refused their consent to the revision.
  answers: List<Answer> = [],
  earlier_revisions: List<Revision> = [],  // Between the agreed work and today's, oldest first.
}

pub Restoration is Json

// Revisions are numbered from 1, and today's is the last. Number 0 is the agreed budget.
internal fn Restoration.last_number(self) -> Int { @earlier_revisions.size + 1 }

internal fn Restoration.work_in(self, number: Int) -> [Item] {
  if number <= 0 { return @agreed_work }
  if @earlier_revisions.get(number - 1) is some(revision) { revision.work } else { @revised_work }
}

// The first revision's promises stand for the agreed ones if those aren't given.
internal fn Restoration.promises_in(self, number: Int) -> [Promise] {
  if number <= 0 and @agreed_promises is some(promises) { return promises }
  if @earlier_revisions.get(max(number, 1) - 1) is some(revision) {
    revision.promises
  } else {
    @promises
  }
}

internal fn Restoration.answers_in(self, number: Int) -> [Answer] {
  if number <= 0 { return [] }
  if @earlier_revisions.get(number - 1) is some(revision) { revision.answers } else { @answers }
}
