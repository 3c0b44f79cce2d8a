// Short ways for the tests to write items, promises, answers and restorations.
import ./consent { Answer, Request }
import ./payments { Payment }
import ./promises { Fixed, Matching, Percent, Percentage, Promise, Scope }
import ./restoration { Restoration, Revision }
import ./work { Item, Money, Name }

pub fn repair(name: Name, cost: Money) -> Item {
  Item { name, kind: "movement", treatment: :repair, cost }
}

pub fn replacement(name: Name, cost: Money) -> Item {
  Item { ..repair(name, cost), treatment: :replacement }
}

pub fn replacing(name: Name, cost: Money, replaces: [Name]) -> Item {
  Item { ..replacement(name, cost), replaces }
}

pub fn dial(name: Name, cost: Money) -> Item { Item { ..repair(name, cost), kind: "dial" } }

pub fn percentage(backer: Name, percent: Percent) -> Promise {
  Promise { backer, terms: :percentage(Percentage { percent }) }
}

pub fn fixed(backer: Name, sum: Money) -> Promise {
  Promise { backer, terms: :fixed(Fixed { sum }) }
}

pub fn matching(backer: Name, percent: Percent, of: [Name]) -> Promise {
  Promise { backer, terms: :matching(Matching { of: Set.of(of), percent }) }
}

pub fn remainder(backer: Name) -> Promise { Promise { backer, terms: :remainder } }

pub fn capped(promise: Promise, cap: Money) -> Promise { Promise { ..promise, cap } }

pub fn for_repairs(promise: Promise) -> Promise {
  Promise { ..promise, covers: Scope { treatments: [:repair] } }
}

pub fn for_kind(promise: Promise, kind: Name) -> Promise {
  Promise { ..promise, covers: Scope { kinds: Set.of([kind]) } }
}

pub fn restoration_of(
  promises: [Promise],
  agreed_work: [Item],
  revised_work: [Item],
) -> Restoration {
  Restoration {
    kinds: Set.of(["movement", "dial", "bells", "tower"]),
    promises,
    agreed_work,
    revised_work,
  }
}

// The wheels now have to be replaced, and the dial is as agreed.
const worn_work: List<Item> = [replacement("Wheels", 9500), dial("Dial", 8000)]

// The Fund has paid 7,000 toward repairs of the wheels and the dial, and this is the revised work.
pub fn tower_clock(revised_work: [Item] = worn_work) -> Restoration {
  agreed = [repair("Wheels", 6000), dial("Dial", 8000)]
  var clock = restoration_of([for_repairs(fixed("Fund", 7000))], agreed, revised_work)
  clock.payments = [Payment { backer: "Fund", amount: 7000 }]
  clock
}

// The Town shares that clock with the Fund. Each agreed to 7,000, and neither has paid.
pub fn shared_clock(answers: [Answer] = []) -> Restoration {
  var clock = Restoration { ..tower_clock(), payments: [], answers }
  clock.promises.push(Promise { ..remainder("Town"), allows_rise: 500 })
  clock
}

// The Fund declines today's revision, and this is the only answer.
pub fn fund_declines(clock: Restoration, answer: Answer) -> Restoration {
  Restoration { ..clock, answers: [answer], declined: Set.of(["Fund"]) }
}

// Today's revision and its answers become an earlier one. The work and the promises stay as they
// are, and nobody has replied yet.
pub fn moved_on(take clock: Restoration) -> Restoration {
  clock.earlier_revisions.push(Revision {
    work: clock.revised_work,
    promises: clock.promises,
    answers: clock.answers,
  })

  Restoration { ..clock, answers: [], declined: Set() }
}

pub fn rise_of(rise: Money) -> Request { Request { rise, changed_work: [] } }

pub fn answer_of(backer: Name, up_to: Money?, items: [Name] = []) -> Answer {
  Answer { backer, up_to, items: Set.of(items) }
}

pub fn says_yes(backer: Name) -> Answer { Answer { backer, yes: true } }

pub fn towns_answer() -> Answer { answer_of("Town", 12_000, ["Wheels"]) }

// The Trust excludes the wheels. They were replaced in an earlier revision, which Ann joined.
pub fn late_wheels() -> Restoration {
  trust = Promise {
    ..fixed("Trust", 12_000),
    covers: Scope { except_items: Set.of(["Wheels"]) },
    allows_changed_work: true,
  }

  earlier = Revision {
    work: [replacing("New wheels", 9500, ["Wheels"]), dial("Dial", 8000)],
    promises: [trust, for_kind(fixed("Ann", 6000), "movement")],
  }

  Restoration {
    ..shared_clock(),
    agreed_promises: [trust],
    earlier_revisions: [earlier],
    promises: [trust, for_kind(fixed("Ann", 7000), "movement")],
    revised_work: [replacement("New wheels", 9500), dial("Dial", 8000)],
  }
}
