// Rules that span a whole restoration, or compare two settlements.
part of settlement

// Nothing in a later revision changes an earlier one's figures.
pub proof fn history_is_final(a: Restoration, b: Restoration, count: Int) {
  require a.is_valid(), b.is_valid(), start_alike(a, b, count)
  require replay(a) returns _, replay(b) returns _  // They don't run out of memory.

  claim resettle(a).history[..count] == resettle(b).history[..count]

  prove replay(a).history.size >= count and replay(b).history.size >= count
  prove every at in 0..count { replay(a).history[at] == replay(b).history[at] } by {
    budgets_agree(a, b, at + 1)
  }
}

// Whether they have the same agreed budget, and their first `count` revisions are the same.
pub spec fn start_alike(a: Restoration, b: Restoration, count: Int) -> Bool {
  1 <= count <= min(a.earlier_revisions.size, b.earlier_revisions.size)
    and identical(a.agreed_work, b.agreed_work)
    and identical(a.agreed_promises, b.agreed_promises)
    and identical(a.earlier_revisions[..count], b.earlier_revisions[..count])
}

// If a revision's statement asks nobody, its shares are the ones that the next revision withdraws.
pub proof fn last_statement_stands(last: Restoration, next: Restoration) {
  require last.is_valid(), next.is_valid(), is_revised_as(last, next)
  require resettle(last) returns _, replay(last) returns _, prepare_today(last) returns _
  require resettle(next) returns _, replay(next) returns _, prepare_today(next) returns _
  require every shown in resettle(last).backers { shown.consent is none }

  claim every at, position in resettle(next).backers {
    covers = prepare_today(next).promises[at].covers
    every shown in resettle(last).backers {
      if shown.backer == position.backer {
        position.withdrawn == lost_lines(covers, last.revised_work, shown.shares, next.revised_work)
      }
    }
  }

  shown_ledger_stands(last, next)
}

// Whether `next` has the same past as `last`, and then today's revision of it as an earlier one.
// `declined` isn't carried over, so each refusal has to be an answer.
pub spec fn is_revised_as(last: Restoration, next: Restoration) -> Bool {
  count = last.earlier_revisions.size
  today = Revision { work: last.revised_work, promises: last.promises, answers: last.answers }
  last.declined.is_empty()
    and identical(next.agreed_work, last.agreed_work)
    and identical(next.agreed_promises, last.agreed_promises)
    and next.earlier_revisions.size == count + 1
    and identical(next.earlier_revisions[..count], last.earlier_revisions)
    and identical(next.earlier_revisions[count], today)
}

// This checks the limits against the agreed budget itself. In a first revision, a backer who agreed
// to the work, hasn't answered, and isn't asked or has declined, pays only what it agreed or
// allowed.
pub proof fn first_revision_is_as_agreed(restoration: Restoration, at: Int) {
  spec agreed_promises = restoration.agreed_promises else restoration.promises
  spec promise = restoration.promises[at]
  spec position = resettle(restoration).backers[at]

  require restoration.is_valid(), restoration.earlier_revisions.is_empty()
  require replay(restoration) returns _, prepare_today(restoration) returns _
  require 0 <= at < restoration.promises.size, has_promised(agreed_promises, promise.backer)
  require answer_from(restoration.answers, promise.backer) is none

  claim if position.consent is none or restoration.declined.has(promise.backer) {
    is_as_agreed(position, promise, restoration)
  }

  today = prepare_today(restoration)
  before = replay(restoration).budget
  prove identical(today.promises[at], promise)
  prove is_agreed_budget(before, agreed_promises, restoration.agreed_work)
  silence_accepts_no_change(today, promise, before)
}

// The backer pays no more than it agreed, and only for the agreed work, unless it allowed that.
spec fn is_as_agreed(position: Position, promise: Promise, restoration: Restoration) -> Bool {
  position.contribution <= position.agreed + promise.allows_rise
    and position.shares.size == restoration.revised_work.size
    and every at, item in restoration.revised_work {
      position.shares[at] == 0
        or promise.allows_changed_work
        or is_same_work(item, restoration.agreed_work)
    }
}

// Small changes never add up to a large one. A backer who has said nothing since the agreed budget,
// and isn't asked, pays at most its first contribution plus today's `allows_rise`, for agreed work.
pub proof fn silence_binds_nobody(restoration: Restoration, backer: Name) {
  spec agreed_promises = restoration.promises_in(0)

  require restoration.is_valid(),
    has_promised(agreed_promises, backer),
    is_silent(backer, restoration)
  require replay(restoration) returns _, prepare_today(restoration) returns _

  claim every at, position in resettle(restoration).backers {
    if position.backer == backer
        and position.consent is none
        and place_in(agreed_promises, backer) is some(was) {
      first = fund(agreed_promises, restoration.agreed_work).accounts[was].total
      position.contribution <= first + restoration.promises[at].allows_rise
        and every item, share in position.shares {
          share == 0 or is_like_agreed(restoration.revised_work[item], restoration.agreed_work)
        }
    }
  }

  past = replay(restoration)
  today = prepare_today(restoration)
  if place_in(agreed_promises, backer) is some(was) {
    first = past.budgets[0].ledger.accounts[was].total
    silence_lasts(restoration, backer, was, restoration.earlier_revisions.size)
    silence_is_kept(restoration, backer, restoration.last_number())
    silence_carries(today, past.budget, backer, first, restoration.agreed_work)
  }
}

// Whether the backer has never answered, or allowed changed work.
pub spec fn is_silent(backer: Name, restoration: Restoration) -> Bool {
  every number in 1..=restoration.last_number() {
    (every answer in restoration.answers_in(number) { answer.backer != backer })
      and every promise in restoration.promises_in(number) {
        promise.backer != backer or not promise.allows_changed_work
      }
  }
}

// Whether an agreed item has its kind and treatment, and its name too unless it's a replacement.
pub spec fn is_like_agreed(item: Item, agreed_work: [Item]) -> Bool {
  any agreed in agreed_work {
    agreed.kind == item.kind
      and agreed.treatment == item.treatment
      and (agreed.name == item.name or item.treatment == :replacement)
  }
}

// Whether `asked` is the restoration as it stood before anyone replied to today's revision.
pub spec fn is_before_replies(asked: Restoration, replied: Restoration) -> Bool {
  with_replies = Restoration { ..asked, answers: replied.answers, declined: replied.declined }
  asked.answers.is_empty() and asked.declined.is_empty() and identical(replied, with_replies)
}

// A yes accepts just what the statement asked, whatever the others reply. The backer's limit rises
// by the rise in its request, and it accepts the work that it had a share of.
pub proof fn yes_accepts_the_request(asked: Restoration, replied: Restoration, at: Int) {
  require asked.is_valid(), replied.is_valid(), is_before_replies(asked, replied)
  require 0 <= at < replied.promises.size,
    has_said_yes(replied.promises[at].backer, replied.answers)
  require resettle(asked) returns _, replay(asked) returns _, prepare_today(asked) returns _
  require resettle(replied) returns _, replay(replied) returns _, prepare_today(replied) returns _

  spec shown = resettle(asked).backers[at]
  spec before = replay(asked).budget
  spec promise = prepare_today(asked).promises[at]

  claim identical(replay(replied).budget, before)
    and identical(prepare_today(replied).promises[at], promise)
  claim limit_in(prepare_today(replied), promise, before)
    == limit_in(prepare_today(asked), promise, before) + (shown.consent?.rise.units else 0)
  claim every place, item in asked.revised_work {
    needs_consent(item, prepare_today(replied), promise, before)
      == (needs_consent(item, prepare_today(asked), promise, before) and shown.shares[place] == 0)
  }

  start_together(asked, replied)
  yes_is_spelled_out(replied, at)
  account = fund(prepare_today(asked).promises, asked.revised_work).accounts[at]
  prove shown.contribution == account.total and shown.shares == account.shares
  answer_adds(prepare_today(asked), prepare_today(replied), before, promise, account)
}

// So it never pays more than the statement showed, or for other work, unless it would have unasked.
pub proof fn yes_pays_no_more_than_asked(asked: Restoration, replied: Restoration, at: Int) {
  require asked.is_valid(), replied.is_valid(), is_before_replies(asked, replied)
  require 0 <= at < replied.promises.size,
    has_said_yes(replied.promises[at].backer, replied.answers)
  require resettle(asked) returns _, replay(asked) returns _, prepare_today(asked) returns _
  require resettle(replied) returns _, replay(replied) returns _, prepare_today(replied) returns _

  spec shown = resettle(asked).backers[at]
  spec position = resettle(replied).backers[at]
  spec before = replay(asked).budget
  spec promise = prepare_today(asked).promises[at]

  claim position.contribution.units
    <= max(shown.contribution.units, limit_in(prepare_today(asked), promise, before))
  claim every place, item in asked.revised_work {
    position.shares[place] == 0
      or shown.shares[place] > 0
      or not needs_consent(item, prepare_today(asked), promise, before)
  }

  yes_accepts_the_request(asked, replied, at)
}

// If nobody has replied, and then everyone who is asked says yes, no contribution changes, and both
// gaps are the one that the statement showed. Those who weren't asked may reply as they like.
pub proof fn yes_from_all_changes_nothing(asked: Restoration, replied: Restoration) {
  require asked.is_valid(), replied.is_valid(), is_before_replies(asked, replied)
  require resettle(asked) returns _, replay(asked) returns _, prepare_today(asked) returns _
  require resettle(replied) returns _, replay(replied) returns _, prepare_today(replied) returns _
  require backers_of(replay(replied).budget.promises) returns _
  require every position in resettle(asked).backers {
    position.consent is none or has_said_yes(position.backer, replied.answers)
  }

  claim resettle(replied).backers.map(position => position.contribution)
    == resettle(asked).backers.map(position => position.contribution)
  claim resettle(replied).gap == resettle(asked).gap
  claim resettle(replied).gap_without_consent == resettle(asked).gap

  start_together(asked, replied)
  before = replay(asked).budget
  today = prepare_today(replied)
  shown = fund(today.promises, today.work)
  shown_is_accepted(asked, replied)
  prove is_allowed(shown, today, before, backers_of(before.promises))
  most_is_unique(shown, today, before, backers_of(before.promises))
  reports_the_gap(resettle(asked), shown, today.promises, today.work)
  reports_the_best(resettle(replied), shown, today, before, answered(today.answers))
}
