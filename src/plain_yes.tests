// Answers that say just yes or no.
import random
import ./cases
import ./consent { Reply, Request, Share }
import ./problems { Problem }
import ./restoration { Restoration, Revision }
import ./samples {
  capped, dial, fixed, for_kind, fund_declines, moved_on, remainder, replacement, rise_of, says_yes,
  shared_clock,
}
import ./settlement { Settlement, resettle }
import ./statement
import ./withdrawals { Withdrawal }
import ./work { Money }

fn both_say_yes() -> Restoration { shared_clock([says_yes("Fund"), says_yes("Town")]) }

// Each backer's contribution, what it's still asked, and how it has replied.
fn consents(result: Settlement) -> List<(Money, Request?, Reply?)> {
  result.backers.map(b => (b.contribution, b.consent, b.reply))
}

fn gaps(result: Settlement) -> (Money, Money) { (result.gap, result.gap_without_consent) }

test "a yes counts as answering, and a no as declining" {
  expect says_yes("Town").reply() == :answered
  expect Answer { backer: "Town", yes: false }.reply() == :declined
}

test "a yes accepts both the rise and the changed work" {
  result = resettle(both_say_yes())
  expect consents(result) == [(7000, none, :answered), (10_500, none, :answered)]
  expect result.backers[0].shares == [0, 7000]
  expect result.backers[0].withdrawn
    == [Withdrawal { item: "Wheels", amount: 3000, reason: :replaced }]
  expect gaps(result) == (0, 0)
  expect statement.write(result).count("has answered") == 2
}

test "a yes doesn't lift a cap, and a no is the same as declining" {
  var clock = shared_clock([says_yes("Town")])
  clock.promises = [capped(clock.promises[1], 16_000)]
  expect consents(resettle(clock)) == [(16_000, none, :answered)]
  expect gaps(resettle(clock)) == (1500, 1500)

  clock.answers[0].yes = false
  result = resettle(clock)
  expect consents(result) == [(8000, none, :declined)] and result.backers[0].shares == [0, 8000]
  expect gaps(result) == (9500, 9500)
  expect result == resettle(Restoration { ..clock, answers: [], declined: Set.of(["Town"]) })
}

// The Town pays for the wheels and says yes, and Ann pays for the dial.
fn town_and_ann(dial_cost: Money) -> Restoration {
  var clock = shared_clock([says_yes("Town")])
  clock.promises = [for_kind(clock.promises[1], "movement"), for_kind(remainder("Ann"), "dial")]
  clock.revised_work[1].cost = dial_cost
  clock
}

test "a yes counts in both gaps, and those who haven't replied are still asked" {
  result = resettle(town_and_ann(8600))
  expect consents(result) == [(9500, none, :answered), (8600, rise_of(600), none)]
  expect gaps(result) == (0, 600)
}

test "a backer who was asked for nothing may say yes" {
  var clock = town_and_ann(8000)
  clock.answers.push(says_yes("Ann"))
  expect consents(resettle(clock)) == [(9500, none, :answered), (8000, none, :answered)]
  expect gaps(resettle(clock)) == (0, 0)
}

test "what a yes accepted carries into later revisions, and no more" {
  var clock = moved_on(both_say_yes())
  same = resettle(clock)
  expect same.history.map(each => (each.backers.map(b => b.contribution), each.gap))
    == [([7000, 10_500], 0)]
  expect consents(same) == [(7000, none, none), (10_500, none, none)]

  clock.revised_work[1].cost = 8400
  dearer = resettle(clock)
  expect consents(dearer) == [(7000, none, none), (10_900, rise_of(400), none)]
  expect gaps(dearer) == (0, 400)
}

test "a yes isn't stretched to cover what another backer declines" {
  clock = fund_declines(shared_clock(), says_yes("Town"))
  expect consents(resettle(clock)) == [(4000, none, :declined), (10_500, none, :answered)]
  expect gaps(resettle(clock)) == (3000, 3000)
  expect resettle(shared_clock([says_yes("Town")])).gap_without_consent == 3000
  expect resettle(moved_on(clock)).history[0].gap == 3000
}

test "a yes doesn't accept changed work that wasn't in the request" {
  var clock = moved_on(both_say_yes())
  clock.promises[0] = fixed("Fund", 7000)
  clock.revised_work = [replacement("Wheels", 9500)]
  expect resettle(clock).backers[0].consent
    == Request { rise: 0, changed_work: [Share { item: "Wheels", amount: 7000 }] }
}

test "a yes to a smaller bill doesn't lower the limit" {
  var clock = shared_clock([says_yes("Town")])
  clock.revised_work = [dial("Dial", 8000)]
  clock = moved_on(clock)
  clock.revised_work = [dial("Dial", 14_500)]
  expect consents(resettle(clock))[1] == (7500, none, none)
}

test "a yes or a no beside a sum or items is refused" {
  answer = each(
    Answer { backer: "Town", up_to: 12_000 },
    Answer { backer: "Town", items: Set.of(["Wheels"]) },
  )

  clock = shared_clock([says_yes("Fund"), Answer { ..answer, yes: each(true, false) }])
  expect resettle(clock) fails :mixed_answer("Town")
  expect resettle(moved_on(clock)) fails Problem.in_revision(1, :mixed_answer("Town"))
}

test "a yes or a no is refused where any other answer would be" {
  yes = each(true, false)
  var clock = shared_clock([Answer { backer: "Town", yes }])
  clock.declined.add("Town")
  expect resettle(clock) fails :answered_and_declined("Town")
  expect resettle(shared_clock([says_yes("Town"), clock.answers[0]])) fails :repeated_answer("Town")

  clock = shared_clock([Answer { backer: "Bob", yes }])
  expect resettle(clock) fails :unknown_backer("Bob")

  clock.agreed_promises = clock.promises
  clock.promises.push(fixed("Bob", 100))
  expect resettle(clock) fails :newcomer_answered("Bob")
}

fn random_answered(edit rng: random.Rng) -> Restoration {
  if rng.below(3) == 0 { return cases.random_history(edit rng) }
  promises = if rng.below(2) == 0 {
    cases.random_promises(edit rng)
  } else {
    cases.crowded_promises(edit rng)
  }

  cases.with_answers(edit rng, cases.random_revision(edit rng, promises))
}

fn before_replies(clock: Restoration) -> Restoration {
  Restoration { ..clock, answers: [], declined: Set() }
}

fn yes_from_all_asked(asked: Settlement) -> List<Answer> {
  asked.backers.filter(b => b.consent is not none).map(b => says_yes(b.backer))
}

test "if everyone who is asked says yes, the statement's contributions and gap stand" (seed: u64) {
  var rng = random.new(seed)
  for _ in 0..20 {
    clock = before_replies(random_answered(edit rng))
    asked = resettle(clock)
    agreed = Restoration { ..clock, answers: yes_from_all_asked(asked) }
    result = resettle(agreed)
    expected = asked.backers.map(b => b.contribution)
    expect result.backers.map(b => b.contribution) == expected
    expect gaps(result) == (asked.gap, asked.gap)

    var later = moved_on(agreed)
    for edit item in later.revised_work { item.replaces = [] }
    expect resettle(later).history.last()?.backers.map(b => b.contribution) == expected
  }
}

test "a yes is the same as copying the statement, whatever the others reply" (seed: u64) {
  var rng = random.new(seed)
  for _ in 0..20 {
    clock = random_answered(edit rng)
    asked = resettle(before_replies(clock))
    var copied = copy clock
    for edit answer in copied.answers {
      if answer.yes != true { continue }
      line = asked.backers.first_where(b => b.backer == answer.backer) else panic("no backer")
      items = line.consent?.changed_work.map(share => share.item) else []
      answer = samples.answer_of(line.backer, line.contribution, items)
    }

    // Only a plain yes is marked when it falls short.
    var result = resettle(clock)
    for edit position in result.backers { position.beyond_yes = none }
    expect result == resettle(copied)
  }
}
