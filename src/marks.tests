// What the owner is told about a figure that another answer could change.
import random
import ./cases
import ./consent { Answer }
import ./model
import ./payments { Payment }
import ./restoration { Restoration }
import ./samples {
  answer_of, capped, dial, fixed, fund_declines, matching, remainder, repair, replacement,
  restoration_of, says_yes, shared_clock,
}
import ./settlement { Settlement, resettle }
import ./statement
import ./work { Item, Money, Name }

// Each backer's contribution, and what follows the figures on its line of the statement.
fn marks(result: Settlement) -> List<(Money, Text)> {
  rows = statement.write(result).split_text("\n\n").get(1) else panic("no backers")
  List.filled_by(result.backers.size, at => {
    (result.backers[at].contribution, rows.lines()[at + 1].words().list()[6..].join(" "))
  })
}

test "a yes to a request that only another's refusal led to is marked" {
  agreed = shared_clock().agreed_work
  clock =
    restoration_of([remainder("Fund"), remainder("Town")], agreed, agreed + [dial("Hands", 2000)])
  result = resettle(fund_declines(clock, says_yes("Town")))
  expect marks(result)
    == [(14_000, "has declined"), (0, "has answered; 2,000.00 more needs a new answer")]
  expect (result.gap, result.gap_without_consent) == (2000, 2000)

  anew = resettle(fund_declines(clock, answer_of("Town", 2000, ["Hands"])))
  expect marks(anew) == [(14_000, "has declined"), (2000, "has answered")]
  expect (anew.gap, anew.gap_without_consent) == (0, 0)
}

test "what a yes falls short by stops at the backer's cap" {
  (cap, mark) = each(
    (none, "has answered; 3,000.00 more needs a new answer"),
    (some(Money(12_000)), "has answered; 1,500.00 more needs a new answer"),
    (some(Money(10_500)), "has answered"),
  )

  var clock = shared_clock()
  clock.promises[1].cap = cap
  result = resettle(fund_declines(clock, says_yes("Town")))
  expect marks(result) == [(4000, "has declined"), (10_500, mark)] and result.gap == 3000
}

test "an answer with a sum isn't marked, and nor is a yes that leaves no gap" {
  expect marks(resettle(fund_declines(shared_clock(), answer_of("Town", 10_500, ["Wheels"]))))
    == [(4000, "has declined"), (10_500, "has answered")]

  both = shared_clock([says_yes("Fund"), says_yes("Town")])
  expect marks(resettle(both)) == [(7000, "has answered"), (10_500, "has answered")]
}

// The Town is asked for two pennies, which go to one item or to both.
fn two_pennies_short(part: Name) -> Settlement {
  var clock = restoration_of(
    [fixed("Trust", 7999.98), remainder("Town")],
    [repair(part, 6000), dial("Dial", 10_000)],
    [replacement(part, 6000), Item { ..dial("Dial", 2000), treatment: :replacement }],
  )

  clock.answers = [Answer { backer: "Trust", yes: false }, says_yes("Town")]
  resettle(clock)
}

test "a yes is marked if an odd penny left an item out of its request" {
  wheels = two_pennies_short("Wheels")
  expect marks(wheels)[1] == (6000, "has answered; 2,000.00 more needs a new answer")
  expect wheels.gap == 2000

  arbors = two_pennies_short("Arbors")
  expect marks(arbors)[1] == (8000, "has answered") and arbors.gap == 0
}

// Each backer has paid 7,000, and the wheels turn out to cost less to replace.
fn cheap_wheels(answers: [Answer]) -> Settlement {
  var clock = shared_clock(answers)
  clock.revised_work[0].cost = 2000
  clock.promises[1].allows_changed_work = true
  clock.payments = clock.promises.map(promise => Payment { backer: promise.backer, amount: 7000 })
  resettle(clock)
}

test "a repayment that hangs on another backer's consent is marked" {
  result = cheap_wheels([])
  expect marks(result) == [(7000, "if it consents"), (3000, "6,000.00 if nobody consents")]
  expect result.backers[1].repayment == 4000
}

test "it's marked after the backer's own reply, and not after the other's" {
  expect marks(cheap_wheels([says_yes("Town")]))[1]
    == (3000, "has answered; 6,000.00 if nobody consents")
  expect marks(cheap_wheels([Answer { backer: "Town", yes: false }]))[1]
    == (3000, "has declined; 6,000.00 if nobody consents")
  expect marks(cheap_wheels([says_yes("Fund")])) == [(7000, "has answered"), (3000, "")]
  expect marks(cheap_wheels([Answer { backer: "Fund", yes: false }]))
    == [(4000, "has declined"), (6000, "")]
}

test "a newcomer's contribution is marked too" {
  clock = Restoration { ..shared_clock(), agreed_promises: [shared_clock().promises[0]] }
  expect marks(resettle(clock))
    == [(7000, "if it consents"), (10_500, "13,500.00 if nobody consents")]
}

test "a line may have both sums, and the one without consent may be 0" {
  promises = [fixed("Fund", 1500), fixed("Ann", 1000), matching("Trust", 100, ["Ann"])]
  result =
    resettle(fund_declines(restoration_of(promises, [], [dial("Hands", 3000)]), says_yes("Trust")))
  expect marks(result)[2]
    == (500, "has answered; 500.00 more needs a new answer; 0.00 if nobody consents")
}

// Every backer has either declined or said yes.
fn yes_or_no(edit rng: random.Rng) -> Restoration {
  var clock = cases.random_restoration(edit rng)
  backers = clock.promises.map(promise => promise.backer)
  clock.declined = Set.of(backers.filter(_ => rng.below(2) == 0))
  clock.answers = backers.filter(name => not clock.declined.has(name)).map(name => says_yes(name))
  clock
}

test "what each yes falls short by matches the model" (seed: u64) {
  var rng = random.new(seed)
  for _ in 0..20 {
    clock = yes_or_no(edit rng)
    expect resettle(clock) == model.resettle(clock)
  }
}

test "the random restorations have yeses that fall short" {
  var rng = random.new(1)
  backers = List.filled_by(1000, _ => model.resettle(yes_or_no(edit rng))).flat_map(s => s.backers)
  expect backers.count(b => b.beyond_yes is not none) >= 20
}
