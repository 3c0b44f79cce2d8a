// Restorations whose work has changed more than once.
import random
import ./cases
import ./consent { Answer, Request, Share }
import ./model
import ./payments { Payment }
import ./preparing { prepare_today }
import ./promises { Promise, Scope }
import ./restoration { Restoration, Revision }
import ./samples {
  answer_of, dial, fixed, for_repairs, late_wheels, moved_on, remainder, repair, replacement,
  replacing, restoration_of, rise_of, says_yes, shared_clock, towns_answer,
}
import ./settlement { Contribution, Outcome, Settlement, resettle }
import ./withdrawals { Withdrawal }
import ./work { Amount, Item, Money, Name }

// Today's revision gets these answers, and then the work changes again.
fn Restoration.then(self, answers: [Answer], work: [Item]) -> Restoration {
  Restoration { ..moved_on(Restoration { ..self, answers }), revised_work: work }
}

fn settled(clock: Restoration) -> Settlement {
  result = resettle(clock)
  expect result == model.resettle(clock)
  result
}

const new_wheels = replacement("Wheels", 9500)

fn dearer_dial() -> Restoration {
  var clock = shared_clock().then([towns_answer()], [new_wheels, dial("Dial", 9000)])
  clock.payments = [
    Payment { backer: "Fund", amount: 7000 },
    Payment { backer: "Fund", amount: -3000 },
    Payment { backer: "Town", amount: 12_000 },
  ]

  clock
}

test "the history has each earlier revision's figures" {
  wheels = Withdrawal { item: "Wheels", amount: 3000, reason: :replaced }
  backers = [
    Contribution { backer: "Fund", contribution: 4000, withdrawn: [wheels] },
    Contribution { backer: "Town", contribution: 12_000, withdrawn: [] },
  ]

  expect settled(dearer_dial()).history == [Outcome { cost: 17_500, gap: 1500, backers }]
}

test "a revision starts from the one before, and a share isn't withdrawn twice" {
  result = settled(dearer_dial())
  expect (result.agreed_cost, result.gap, result.gap_without_consent) == (17_500, 0, 2500)
  expect result.backers.all(b => b.withdrawn.is_empty())
  expect result.backers.map(b => (b.agreed, b.contribution, b.top_up, b.repayment, b.consent))
    == [(4000, 7000, 3000, 0, rise_of(3000)), (12_000, 11_500, 0, 500, none)]
}

test "a backer may be asked for more after answering, but not about work that it accepted" {
  result = settled(Restoration { ..dearer_dial(), declined: Set.of(["Fund"]) })
  expect result.backers.map(b => (b.contribution, b.consent))
    == [(4000, none), (14_500, rise_of(2500))]
}

test "silence isn't consent, and the work still needs it later" {
  var clock = shared_clock().then([], [new_wheels, dial("Dial", 8000)])
  clock.declined.add("Fund")
  result = settled(clock)
  expect result.history[0].backers.map(b => b.contribution) == [4000, 4000]
  expect result.history[0].gap == 9500
  expect result.backers[1].contribution == 13_500
  expect result.backers[1].consent
    == Request { rise: 6000, changed_work: [Share { item: "Wheels", amount: 9500 }] }
  expect (result.gap, result.gap_without_consent) == (0, 9500)
}

test "a later replacement withdraws the share as it lay in the revision before" {
  work = [new_wheels, Item { ..dial("Dial", 8000), treatment: :replacement }]
  result = settled(shared_clock().then([towns_answer(), answer_of("Fund", 7000)], work))
  expect result.history[0].backers.map(b => b.contribution) == [7000, 10_500]
  expect result.backers[0].withdrawn
    == [Withdrawal { item: "Dial", amount: 7000, reason: :replaced }]
  expect result.backers.map(b => b.contribution) == [0, 17_500]
  expect result.backers[1].consent
    == Request { rise: 5500, changed_work: [Share { item: "Dial", amount: 8000 }] }
  expect (result.gap, result.gap_without_consent) == (0, 8000)
}

// The wheels cost more, and the hands become part of the dial. The Fund isn't asked about the
// hands, since its money moves off them for Ann.
fn dearer_wheels() -> Restoration {
  ann = Promise { ..remainder("Ann"), covers: Scope { kinds: Set.of(["dial", "case"]) } }
  var clock = restoration_of(
    [for_repairs(fixed("Fund", 5000)), for_repairs(fixed("Trust", 6000)), ann],
    [repair("Wheels", 1000), Item { ..repair("Hands", 5000), kind: "case" }, dial("Dial", 5000)],
    [repair("Wheels", 8000), dial("Hands", 5000), dial("Dial", 5000)],
  )

  clock.kinds.add("case")
  clock
}

fn Restoration.then_replace_dial(take self, answers: [Answer]) -> Restoration {
  var work = copy @revised_work
  work[2].treatment = :replacement
  Restoration { ..@then(answers, work), declined: Set.of(["Trust"]) }
}

test "if nobody was left to ask, the share that's withdrawn is the one on the last statement" {
  answers = [says_yes("Trust"), says_yes("Ann")]
  last = resettle(Restoration { ..dearer_wheels(), answers })
  expect last.backers.all(b => b.consent is none) and last.backers[1].shares[2] == 1500

  result = resettle(dearer_wheels().then_replace_dial(answers))
  expect result.backers[1].withdrawn
    == [Withdrawal { item: "Dial", amount: 1500, reason: :replaced }]
  expect result.backers.map(b => b.contribution) == [5000, 4500, 8500]
  expect result.backers[2].consent
    == Request { rise: 1500, changed_work: [Share { item: "Dial", amount: 5000 }] }
  expect (result.gap, result.gap_without_consent) == (0, 5000)
}

// Ann leaves the Fund a penny of the dial's work. It's asked if that penny is on the changed part.
test "if anyone was left to ask, even for a penny, the shares are as if the silent declined" {
  is_asked = each(true, false)
  part: Name = if is_asked { "Hands" } else { "Arms" }
  share: Money = if is_asked { 1269.85 } else { 1666.66 }
  var clock = dearer_wheels()
  clock.agreed_work[1].name = part
  clock.revised_work[1].name = part
  clock.promises[2].cap = 6666.66
  answers = [answer_of("Trust", 9000, [part]), answer_of("Ann", 9000, [part])]
  last = resettle(Restoration { ..clock, answers })
  expect (last.backers[0].consent is not none) == is_asked
  expect last.backers[1].shares[2] == if is_asked { Money(1666.67) } else { share }
  expect resettle(clock.then_replace_dial(answers)).backers[1].withdrawn
    == [Withdrawal { item: "Dial", amount: share, reason: :replaced }]
}

// The Town alone pays for the dial, which was agreed at 8,000.
fn towns_dial(first: Money, answers: [Answer], today: Money) -> Restoration {
  town = shared_clock().promises[1]
  restoration_of([town], [dial("Dial", 8000)], [dial("Dial", first)])
    .then(answers, [dial("Dial", today)])
}

test "allows_rise counts once, and a change in it moves the limit by the difference" {
  var clock = towns_dial(8400, [], 8800)
  town = settled(clock).backers[0]
  expect (town.agreed, town.consent) == (8400, rise_of(300))

  clock.promises[0].allows_rise = 800
  expect settled(clock).backers[0].consent is none
}

test "a smaller bill doesn't lower the limit" {
  town = settled(towns_dial(6000, [], 8500)).backers[0]
  expect town.contribution == 8500 and town.consent is none
}

test "a limit never goes below 0" {
  var clock = shared_clock()
  clock.promises[0].allows_rise = 3000
  clock = clock.then([], [new_wheels, Item { ..dial("Dial", 8000), treatment: :other }])
  clock.promises[0].allows_rise = 0
  clock = clock.then([], [repair("Hands", 5000)])

  // All 7,000 was taken off, and then the 3,000 that it allowed. It now allows 100.
  clock.promises[0].allows_rise = 100
  expect settled(clock).backers[0].consent?.rise == 4900
}

test "the largest allows_rise can be taken back exactly" {
  var clock = towns_dial(9000, [], 9000)
  clock.earlier_revisions[0].promises[0].allows_rise = Amount.units(Int.max_value())
  town = resettle(clock).backers[0]
  expect (town.agreed, town.consent) == (9000, rise_of(500))
}

// The Town pays for one repair, which becomes a replacement at the same cost.
fn towns_wheels() -> Restoration {
  restoration_of([remainder("Town")], [repair("Wheels", 100)], [replacement("Wheels", 100)])
}

fn is_asked(clock: Restoration) -> Bool { settled(clock).backers[0].consent is not none }

test "a new name neither accepts work nor takes its acceptance back" {
  renamed = [replacing("New wheels", 100, ["Wheels"])]
  expect is_asked(towns_wheels().then([], renamed))
  expect not is_asked(towns_wheels().then([answer_of("Town", none, ["Wheels"])], renamed))
}

test "allowing changed work accepts what's listed at the time" {
  var clock = towns_wheels().then([], [replacement("Wheels", 100)])
  clock.earlier_revisions[0].promises[0].allows_changed_work = true
  expect not is_asked(clock)
}

test "accepted work needs consent if it changes again, changes back, or is dropped and comes back" {
  accepted = [answer_of("Town", none, ["Wheels"])]
  expect is_asked(towns_wheels()
    .then(accepted, [Item { ..replacement("Wheels", 100), kind: "bells" }]))
  expect is_asked(towns_wheels().then(accepted, [repair("Wheels", 100)]))
  expect is_asked(towns_wheels().then(accepted, []).then([], [replacement("Wheels", 100)]))
}

test "an exclusion follows its item's replacement, and one who joined then has accepted it" {
  result = settled(late_wheels())
  expect result.backers[0].shares == [0, 8000]
  expect result.backers.map(b => (b.agreed, b.contribution, b.consent))
    == [(8000, 8000, none), (6000, 7000, rise_of(1000))]
  expect (result.gap, result.gap_without_consent) == (2500, 3500)
}

test "it follows a replacement's replacement, and one that's dropped and listed again" {
  twice = late_wheels().then([], [replacing("Steel wheels", 9500, ["New wheels"])])
  expect settled(twice).backers[0].contribution == 0
  expect settled(twice.then([], [replacement("Steel wheels", 9500)])).backers[0].contribution == 0

  again = late_wheels().then([], []).then([], [replacement("New wheels", 9500)])
  expect settled(again).backers[0].contribution == 0
}

test "an exclusion that's added later withdraws the share of the replacement" {
  var clock = late_wheels()
  clock.promises[1].covers.except_items.add("Wheels")
  ann = settled(clock).backers[1]
  expect ann.withdrawn == [Withdrawal { item: "New wheels", amount: 6000, reason: :reclassified }]
  expect ann.contribution == 0
}

test "new work under a replaced part's old name doesn't hold back the replacement" {
  var clock = towns_wheels()
  clock.revised_work = [replacing("New wheels", 100, ["Wheels"])]
  clock = clock.then(
    [answer_of("Town", none, ["New wheels"])],
    [replacement("New wheels", 100), repair("Wheels", 50)],
  )
  clock.declined.add("Town")
  expect settled(clock).backers[0].shares == [100, 0]
}

test "a settlement with earlier revisions matches the model" (seed: u64) {
  var rng = random.new(seed)
  for _ in 0..10 { _ = settled(cases.random_history(edit rng)) }
}

test "the random histories reach each kind of outcome" {
  var rng = random.new(1)
  clocks = List.filled_by(300, _ => cases.random_history(edit rng))
  var carried = 0, spared = 0, inherited = 0
  for clock in clocks {
    last = clock.earlier_revisions[clock.earlier_revisions.size - 1]
    unchanged = clock.revised_work.filter(item => last.work.has(item)).map(item => item.name)
    for at, b in resettle(clock).backers {
      promise = clock.promises[at]
      if b.consent?.changed_work.any(share => unchanged.has(share.item)) else false { carried += 1 }
      if b.consent is none
          and b.reply is none
          and b.contribution > b.agreed + promise.allows_rise > 0 {
        spared += 1
      }

      if prepare_today(clock).promises[at] != promise { inherited += 1 }
    }
  }

  expect carried >= 20 and spared >= 10 and inherited >= 20
}

test "nothing in a later revision changes an earlier one's figures" (seed: u64) {
  var rng = random.new(seed)
  for _ in 0..10 {
    clock = cases.random_history(edit rng)
    later = cases.revised_again(edit rng, cases.revised_again(edit rng, clock))
    expect resettle(later).history[..clock.earlier_revisions.size] == resettle(clock).history
  }
}

test "an earlier revision is settled as today's is if all who haven't answered decline" (
  seed: u64,
) {
  var rng = random.new(seed)
  for _ in 0..10 {
    var clock = cases.random_history(edit rng)
    last = clock.earlier_revisions[clock.earlier_revisions.size - 1]
    clock.declined = Set.of(last.promises.map(promise => promise.backer))
    clock.declined.retain(backer => clock.answers.all(answer => answer.backer != backer))
    today = resettle(clock)
    backers = today.backers.map(b => Contribution {
      backer: b.backer,
      contribution: b.contribution,
      withdrawn: b.withdrawn,
    })

    expect resettle(cases.revised_again(edit rng, clock)).history.last()
      == Outcome { cost: today.revised_cost, gap: today.gap, backers }
  }
}

// Those who are asked reply, until nobody is left to ask.
fn fully_answered(edit rng: random.Rng, take clock: Restoration) -> Restoration {
  while resettle(clock).backers.first_where(b => b.consent is not none) is some(asked) {
    clock.answers.push(Answer { backer: asked.backer, yes: rng.below(4) > 0 })
  }

  clock
}

test "once nobody is left to ask, each withdrawal is a share on the last statement" (seed: u64) {
  var rng = random.new(seed)
  for round in 0..40 {
    drawn = if round % 4 == 0 {
      cases.random_history(edit rng)
    } else {
      cases.random_revision(edit rng, cases.crowded_promises(edit rng))
    }

    var clock = fully_answered(edit rng, drawn)
    last = resettle(clock)
    clock.answers += clock.declined.map(backer => Answer { backer, yes: false })
    for at, position in resettle(cases.revised_again(edit rng, clock)).backers {
      for line in position.withdrawn {
        item = last.work.find_where(each => each.name == line.item) else panic("not listed")
        expect line.amount == last.backers[at].shares[item]
      }
    }
  }
}

test "the order of an earlier revision's work changes no amount" (seed: u64) {
  var rng = random.new(seed)
  for _ in 0..10 {
    var clock = cases.random_history(edit rng)
    expected = resettle(clock)
    for edit earlier in clock.earlier_revisions { rng.shuffle(edit earlier.work) }
    result = resettle(clock)
    expect result.history.map(each => each.gap) == expected.history.map(each => each.gap)
    expect result.backers.map(b => (b.agreed, b.shares, b.consent))
      == expected.backers.map(b => (b.agreed, b.shares, b.consent))
  }
}
