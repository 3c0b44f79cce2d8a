// Turns what the caller gave for a revision into the Revision that's funded.
import ./consent { Answer, answer_from }
import ./funding { fund }
import ./plain_yes { has_yes, keeps_others, spells_out }
import ./promises { Promise, follows_replacements }
import ./restoration { Restoration, Revision, lists_are_fundable }
import ./work { Item, Name }

// Returns the revision as it's funded, with its exclusions brought up to date and each yes spelled
// out. If anyone said yes, that shares out all the work.
pub fn prepare(restoration: Restoration, number: Int) -> Revision {
  require 1 <= number <= restoration.last_number()
  proved require restoration.is_well_formed()

  spec work = restoration.work_in(number)
  spec given = restoration.answers_in(number)
  spec earlier = restoration.earlier_revisions[..number - 1]

  claim result.work == work and result.is_fundable()
  claim identical(result.promises, promises_after(earlier, restoration.promises_in(number)))
  claim keeps_others(result.answers, given)
  claim result.is_answered_by(restoration.promises_in(number - 1))
  claim if has_yes(given) {
    fund(result.promises, work) returns _
      and spells_out(result.answers, given, fund(result.promises, work), result.promises, work)
  } else {
    identical(result.answers, given)
  }

  // The claims on `resettle` know an earlier revision by this call, so it has to be the one given.
  claim if restoration.earlier_revisions.get(number - 1) is some(revision) {
    result.work == revision.work
      and identical(given, revision.answers)
      and identical(restoration.promises_in(number), revision.promises)
  }

  proof lists_are_fundable(restoration, number)
  prove restoration.is_valid_revision(number)
  items = restoration.work_in(number)
  promises =
    promises_after(restoration.earlier_revisions[..number - 1], restoration.promises_in(number))
  answers = plain_yes.spelled_out(restoration.answers_in(number), promises, items)
  Revision { work: items, promises, answers }
}

// Prepares the last revision. Each name in `declined` becomes a plain no, so from here on a
// backer's reply is always its answer.
pub fn prepare_today(restoration: Restoration) -> Revision {
  proved require restoration.is_well_formed()

  spec given = prepare(restoration, restoration.last_number())

  claim prepare(restoration, restoration.last_number()) returns _
  claim result.work == given.work and identical(result.promises, given.promises)
  claim result.is_fundable()
  claim result.is_answered_by(restoration.promises_in(restoration.earlier_revisions.size))
  claim every backer: Name {
    (any answer in result.answers { answer.backer == backer }) == has_replied(backer, restoration)
  }

  claim every backer: Name {
    if restoration.declined.has(backer) {
      answer_from(result.answers, backer) is some(answer) and is_plain_no(answer)
    } else {
      identical(answer_from(result.answers, backer), answer_from(given.answers, backer))
    }
  }

  claim if restoration.declined.is_empty() { identical(result, given) }

  var today = prepare(restoration, restoration.last_number())
  today.answers += restoration.declined.map(backer => Answer { backer, yes: false })
  today
}

// Whether the backer has declined today's revision or answered it.
pub spec fn has_replied(backer: Name, restoration: Restoration) -> Bool {
  restoration.declined.has(backer) or any answer in restoration.answers { answer.backer == backer }
}

spec fn is_plain_no(answer: Answer) -> Bool {
  answer.yes == false and answer.up_to is none and answer.items.is_empty()
}

// The items that replace others in these revisions, oldest first.
pub spec fn replacements_in(revisions: [Revision]) -> [Item] {
  revisions.flat_map(revision => revision.work.filter(item => not item.replaces.is_empty()))
}

// An item names only what it replaces in the list just before. So this has each promise also
// exclude by name the earlier replacements of what it excludes.
fn promises_after(earlier: [Revision], promises: [Promise]) -> List<Promise> {
  claim result.size == promises.size and every at, promise in promises {
    follows_replacements(result[at], promise, replacements_in(earlier))
  }

  claim if earlier.is_empty() { identical(result, promises) }

  if promises.all(promise => promise.covers.except_items.is_empty()) { return promises }
  replacements =
    earlier.flat_map(revision => revision.work.filter(item => not item.replaces.is_empty()))
  promises.map(promise => promise.excluding_replacements(replacements))
}
