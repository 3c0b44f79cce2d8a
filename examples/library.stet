// Uses the library directly: a repair grant loses its share when the wheels have to be replaced.
import resettlement { Item, Payment, Percentage, Promise, Restoration, Scope }

fn main() {
  grant = Promise {
    backer: "Heritage fund",
    terms: :percentage(Percentage { percent: 50 }),
    covers: Scope { treatments: [:repair] },
  }

  wheels = Item { name: "Wheels", kind: "movement", treatment: :repair, cost: 6000 }
  clock = Restoration {
    kinds: Set.of(["movement"]),
    promises: [grant, Promise { backer: "Town", terms: :remainder, cap: 8000 }],
    agreed_work: [wheels],
    revised_work: [Item { ..wheels, treatment: :replacement, cost: 9500 }],
    payments: [Payment { backer: "Heritage fund", amount: 1000 }],
  }

  result = resettlement.resettle(clock)
  for position in result.backers {
    Console.print("{position.backer}: top-up {position.top_up}, repayment {position.repayment}")
  }

  Console.print("Owner's gap: {result.gap}")
}
