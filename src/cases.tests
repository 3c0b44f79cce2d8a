// Random work lists, promises and restorations, all of them valid.
import random
import ./consent { Answer }
import ./payments { Payment }
import ./promises { Percent, Promise, Scope }
import ./restoration { Restoration, Revision }
import ./samples
import ./work { Amount, Item, Money, Name, Treatment }

const kinds: List<Name> = ["movement", "dial", "bells", "tower"]

// By their bytes, the last two sort after the others, and not where a dictionary has them.
const parts: List<Name> = ["Wheels", "Hands", "Hammer", "Stairs", "frame", "Échappement"]
const percents: List<Percent> = [0, 12.5, 33.3333, 50, 80, 100]

fn random_money(edit rng: random.Rng, below_pennies: Int) -> Money {
  Money(Amount.units(rng.below(below_pennies)))
}

fn some_of<T: Copy>(edit rng: random.Rng, choices: [T], in_six: Int) -> List<T> {
  choices.filter(_ => rng.below(6) < in_six)
}

// Some costs are equal, so that items tie for an odd penny, and some are nothing.
fn random_cost(edit rng: random.Rng, below_pennies: Int) -> Money {
  match rng.below(12) {
    0 => 0
    1..=3 => 1
    else => random_money(edit rng, below_pennies)
  }
}

pub fn random_work(edit rng: random.Rng) -> List<Item> {
  some_of(edit rng, parts, 5).map(name => Item {
    name,
    kind: kinds[rng.below(kinds.size)],
    treatment: if rng.below(2) == 0 { :repair } else { Treatment.all[rng.below(3)] },
    cost: random_cost(edit rng, 200),
  })
}

pub fn random_promises(edit rng: random.Rng) -> List<Promise> {
  var promises = List<Promise>()
  for at in 0..rng.below(8) {
    promises.push(random_promise(edit rng, "Backer {at}", promises.map(promise => promise.backer)))
  }

  promises
}

fn random_promise(edit rng: random.Rng, backer: Name, earlier: [Name]) -> Promise {
  percent = percents[rng.below(percents.size)]
  var promise = match rng.below(6) {
    0 => samples.percentage(backer, percent)
    1 => samples.matching(backer, percent * 2, some_of(edit rng, earlier, 3))
    2 => samples.remainder(backer)
    else => samples.fixed(backer, random_money(edit rng, 150))
  }

  if rng.below(2) == 0 { promise.cap = random_money(edit rng, 150) }
  promise.covers = Scope {
    kinds: if rng.below(2) == 0 { Set.of(some_of(edit rng, kinds, 3)) } else { none },
    treatments: if rng.below(3) == 0 { some_of(edit rng, Treatment.all, 3) } else { none },
    except_kinds: Set.of(some_of(edit rng, kinds, 1)),
    except_items: Set.of(some_of(edit rng, parts, rng.below(3))),
  }

  if rng.below(5) == 0 { samples.for_repairs(promise) } else { promise }
}

// Promises that each cover a few items and come to about their cost, so that money has to move
// along chains of backers.
pub fn crowded_promises(edit rng: random.Rng) -> List<Promise> {
  List.filled_by(7, at => Promise {
    ..samples.fixed("Backer {at}", random_money(edit rng, 200)),
    covers: Scope {
      except_kinds: Set.of(some_of(edit rng, kinds, rng.below(3))),
      except_items: Set.of(some_of(edit rng, parts, 3 + rng.below(2))),
    },
  })
}

fn revised_item(edit rng: random.Rng, take item: Item) -> Item {
  if rng.below(4) > 0 { item.cost = random_cost(edit rng, 300) }
  match rng.below(8) {
    0 | 1 => item.treatment = :replacement
    2 => item.treatment = Treatment.all[rng.below(3)]
    else => {}
  }

  if rng.below(6) == 0 { item.kind = kinds[rng.below(kinds.size)] }
  item
}

// Some of the parts that are missing from the revised list are replaced, alone or together.
fn replace_missing_parts(edit rng: random.Rng, previous: [Item], edit revised: List<Item>) {
  missing = previous.filter(before => revised.all(now => now.name != before.name))
  for at, before in some_of(edit rng, missing, 3) {
    if at > 0 and rng.below(2) == 0 {
      revised[revised.size - 1].replaces.push(before.name)
    } else {
      item = revised_item(edit rng, before)
      revised.push(Item {
        ..item,
        name: "New {before.name}",
        treatment: :replacement,
        replaces: [before.name],
      })
    }
  }
}

// Some or all of what the backer paid may have been returned.
fn random_payments(edit rng: random.Rng, backer: Name) -> List<Payment> {
  var amounts = List.filled_by(rng.below(3), _ => rng.below(60))
  match rng.below(6) {
    0 => amounts.push(-amounts.sum())
    1 | 2 => amounts.push(-rng.below(amounts.sum() + 1))
    else => {}
  }

  amounts.map(pennies => Payment { backer, amount: Amount.units(pennies) })
}

pub fn random_restoration(edit rng: random.Rng) -> Restoration {
  random_revision(edit rng, random_promises(edit rng))
}

pub fn random_revision(edit rng: random.Rng, promises: [Promise]) -> Restoration {
  agreed = random_work(edit rng)
  var revised = some_of(edit rng, agreed, 4).map(item => revised_item(edit rng, item))
  for item in some_of(edit rng, random_work(edit rng), 3) {
    if revised.all(other => other.name != item.name) { revised.push(item) }
  }

  replace_missing_parts(edit rng, agreed, edit revised)
  listed = (agreed + revised).map(item => item.name)
  var restoration = samples.restoration_of(promises, agreed, revised)
  for edit promise in restoration.promises {
    if rng.below(6) == 0 {
      promise.covers.except_items.add("New {parts[rng.below(parts.size)]}")
    }

    promise.covers.except_items.retain(name => listed.has(name))
    promise.allows_changed_work = rng.below(3) == 0
    if rng.below(3) == 0 { promise.allows_rise = random_money(edit rng, 40) }
    if rng.below(4) == 0 { restoration.declined.add(promise.backer) }
    restoration.payments.append(random_payments(edit rng, promise.backer))
  }

  rng.shuffle(edit restoration.payments)
  restoration
}

// Since the work was agreed, some backers have joined, and some have changed their promises or
// their places in the order.
pub fn with_later_promises(edit rng: random.Rng, take restoration: Restoration) -> Restoration {
  var first = some_of(edit rng, restoration.promises, 4), agreed = List<Promise>()
  if rng.below(2) == 0 { rng.shuffle(edit first) }
  listed = (restoration.agreed_work + restoration.revised_work).map(item => item.name)
  for today in first {
    earlier = agreed.map(promise => promise.backer)
    var promise = if rng.below(3) == 0 {
      random_promise(edit rng, today.backer, earlier)
    } else {
      today
    }

    if edit promise.terms is :matching(terms) { terms.of.retain(name => earlier.has(name)) }
    promise.covers.except_items.retain(name => listed.has(name))
    agreed.push(promise)
  }

  restoration.declined.retain(name => agreed.any(promise => promise.backer == name))
  restoration.agreed_promises = agreed
  restoration
}

fn random_answers(edit rng: random.Rng, backers: [Name], work: [Item]) -> List<Answer> {
  var answers = some_of(edit rng, backers, 3).map(backer => Answer {
    backer,
    up_to: if rng.below(3) == 0 { none } else { random_money(edit rng, 200) },
    items: Set.of(some_of(edit rng, work.map(item => item.name), 2 * rng.below(4))),
  })

  for edit answer in answers {
    if rng.below(3) == 0 {
      answer = Answer { backer: answer.backer, yes: rng.below(5) > 0 }
    }
  }

  rng.shuffle(edit answers)
  answers
}

// Some of the backers who could be asked have answered.
pub fn with_answers(edit rng: random.Rng, take restoration: Restoration) -> Restoration {
  backers = (restoration.agreed_promises else restoration.promises).map(promise => promise.backer)
  silent = backers.filter(backer => not restoration.declined.has(backer))
  restoration.answers = random_answers(edit rng, silent, restoration.revised_work)
  restoration
}

// Much of the work stays as it was, so that consent is carried. A name may come back after its item
// was dropped or replaced.
fn next_work(edit rng: random.Rng, before: [Item]) -> List<Item> {
  var work = some_of(edit rng, before, 4).map(item => Item { ..item, replaces: [] })
  for edit item in work {
    if rng.below(2) == 0 { item = revised_item(edit rng, item) }
  }

  replace_missing_parts(edit rng, before, edit work)
  work.retain(item => item.replaces.is_empty() or before.all(other => other.name != item.name))
  for item in some_of(edit rng, random_work(edit rng), 2) {
    name = if rng.below(3) == 0 { Name("New {item.name}") } else { item.name }
    if work.all(other => other.name != name and not other.replaces.has(name)) {
      work.push(Item { ..item, name })
    }
  }

  work
}

// Today's revision becomes an earlier one, and the work and some of the promises change again.
pub fn revised_again(edit rng: random.Rng, take clock: Restoration) -> Restoration {
  clock = samples.moved_on(clock)
  clock.revised_work = next_work(edit rng, clock.revised_work)
  work =
    clock.agreed_work + clock.earlier_revisions.flat_map(each => each.work) + clock.revised_work
  listed = work.map(item => item.name)
  backers = clock.promises.map(promise => promise.backer)
  clock.declined = Set.of(some_of(edit rng, backers, 1))
  clock.answers = random_answers(
    edit rng,
    backers.filter(name => not clock.declined.has(name)),
    clock.revised_work,
  )

  if backers.size < 7 and rng.below(2) == 0 {
    clock.promises.push(random_promise(edit rng, "Backer {backers.size}", backers))
  }

  for at, edit promise in clock.promises {
    if rng.below(8) == 0 {
      promise = random_promise(edit rng, promise.backer, backers[..at])
    }

    if rng.below(4) == 0 { promise.allows_rise = random_money(edit rng, 80) }
    if rng.below(4) == 0 { promise.allows_changed_work = rng.below(3) == 0 }
    if rng.below(6) == 0 {
      promise.covers.except_items.extend(some_of(edit rng, listed, 1))
    }

    promise.covers.except_items.retain(name => listed.has(name))
  }

  clock
}

// It has from one to four earlier revisions.
pub fn random_history(edit rng: random.Rng) -> Restoration {
  var clock = random_restoration(edit rng)
  if rng.below(2) == 0 { clock = with_later_promises(edit rng, clock) }
  clock = with_answers(edit rng, clock)
  for _ in 0..=rng.below(4) { clock = revised_again(edit rng, clock) }

  clock
}
