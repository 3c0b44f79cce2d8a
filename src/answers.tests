// Backers' answers to today's revision.
import random
import ./cases
import ./consent { Answer, Request }
import ./model
import ./restoration { Restoration }
import ./samples { answer_of, fixed, fund_declines, replacing, shared_clock, towns_answer }
import ./settlement { resettle }
import ./work { Amount, Money }

test "a backer who has answered pays up to its sum, and isn't asked again" {
  result = resettle(fund_declines(shared_clock(), towns_answer()))
  expect result.backers.map(b => (b.contribution, b.consent)) == [(4000, none), (12_000, none)]
  expect (result.gap, result.gap_without_consent) == (1500, 1500)
}

test "a higher up_to raises the limit, and a lower one changes nothing" {
  (up_to, expected) = each((Money(15_000), Money(13_500)), (5000, 7500))
  town = resettle(fund_declines(shared_clock(), answer_of("Town", up_to, ["Wheels"]))).backers[1]
  expect town.contribution == expected and town.consent is none
}

test "a sum alone doesn't accept changed work" {
  town = resettle(fund_declines(shared_clock(), answer_of("Town", 12_000))).backers[1]
  expect town.shares == [0, 4000] and town.consent is none
}

test "an answer doesn't lift a cap" {
  var clock = fund_declines(shared_clock(), towns_answer())
  clock.promises[1].cap = 10_000
  town = resettle(clock).backers[1]
  expect town.contribution == 10_000 and town.consent is none
}

test "those who haven't answered are still asked" {
  result = resettle(shared_clock([towns_answer()]))
  expect result.backers.map(b => (b.contribution, b.consent))
    == [(7000, Request { rise: 3000, changed_work: [] }), (10_500, none)]
  expect (result.gap, result.gap_without_consent) == (0, 1500)
}

test "accepting an item doesn't lift an exclusion" {
  result = resettle(shared_clock([towns_answer(), answer_of("Fund", 5000, ["Wheels"])]))
  expect result.backers[0].shares == [0, 5000]
  expect result.backers.map(b => (b.contribution, b.consent)) == [(5000, none), (12_000, none)]
  expect (result.gap, result.gap_without_consent) == (500, 500)
}

test "the largest up_to and allows_rise are no limit" {
  most = Money(Amount.units(Int.max_value()))
  var clock = fund_declines(shared_clock(), answer_of("Town", each(most, 0), ["Wheels"]))
  clock.promises[1].allows_rise = most
  expect resettle(clock).backers[1].contribution == 13_500
}

test "a mistaken answer is refused" {
  expect resettle(shared_clock([towns_answer(), towns_answer()])) fails :repeated_answer("Town")
  expect resettle(fund_declines(shared_clock(), answer_of("Fund", 1))) fails :answered_and_declined(
    "Fund"
  )
  expect resettle(Restoration {
    ..shared_clock([towns_answer()]),
    declined: Set.of(["Town"]),
  }) fails :answered_and_declined("Town")

  expect resettle(shared_clock([answer_of("Town", none, ["Pinions"])])) fails :accepts_unlisted(
    "Town",
    "Pinions",
  )
  expect resettle(shared_clock([answer_of("Bob", 100)])) fails :unknown_backer("Bob")
}

test "a newcomer can't answer" {
  var clock = shared_clock([answer_of("Ann", 100)])
  clock.agreed_promises = clock.promises
  clock.promises.push(fixed("Ann", 100))
  expect resettle(clock) fails :newcomer_answered("Ann")
}

test "a replacement is accepted by its new name, and not by its old one" {
  var clock = fund_declines(shared_clock(), towns_answer())
  clock.revised_work[0] = replacing("New wheels", 9500, ["Wheels"])
  expect resettle(clock) fails :accepts_unlisted("Town", "Wheels")

  clock.answers = [answer_of("Town", 12_000, ["New wheels"])]
  expect resettle(clock).backers[1].contribution == 12_000
}

test "an answer with neither field is the same as declining" (seed: u64) {
  var rng = random.new(seed)
  for _ in 0..10 {
    clock = cases.random_restoration(edit rng)
    answers = clock.declined.map(backer => Answer { backer })
    expect resettle(Restoration { ..clock, answers, declined: Set() }) == resettle(clock)
  }
}

test "a settlement with answers matches the model" (seed: u64) {
  var rng = random.new(seed)
  for round in 0..10 {
    var clock = cases.random_restoration(edit rng)
    if round % 2 == 0 { clock = cases.with_later_promises(edit rng, clock) }
    clock = cases.with_answers(edit rng, clock)
    expect resettle(clock) == model.resettle(clock)
  }
}
