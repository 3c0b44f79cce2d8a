// Turns a plain yes into the sum and the items that the owner would have copied from the statement,
// and finds how far it falls short.
import ./consent { Answer }
import ./funding { fund, keeps_promises, leaves_no_needless_gap }
import ./ledger { Account, Ledger }
import ./promises { Promise, has_places_of, is_most_to_add, places_of }
import ./work { Item, Money, Name, has_total_that_fits }

// Whether the answer accepts the account's total, and just the items that it has a share of. A sum
// within a backer's limit changes nothing, and nor does an item that needs no consent. So that's to
// accept just its request.
pub spec fn accepts(answer: Answer, account: Account, work: [Item]) -> Bool {
  answer.up_to == account.total and account.shares.size == work.size and every name: Name {
    answer.items.has(name) == any at, item in work { item.name == name and account.shares[at] > 0 }
  }
}

// Whether these are the `given` answers, with only each yes changed.
pub spec fn keeps_others(answers: [Answer], given: [Answer]) -> Bool {
  answers.size == given.size and every at, answer in given {
    answers[at].backer == answer.backer and (answer.yes == true or identical(answers[at], answer))
  }
}

// Whether each yes in `given` has become an answer that accepts its backer's account in `asked`.
pub spec fn spells_out(
  answers: [Answer],
  given: [Answer],
  asked: Ledger,
  promises: [Promise],
  work: [Item],
) -> Bool {
  answers.size == given.size
    and asked.accounts.size == promises.size
    and every at, answer in given {
      every place, promise in promises {
        if answer.yes == true and promise.backer == answer.backer {
          accepts(answers[at], asked.accounts[place], work)
        }
      }
    }
}

pub spec fn has_said_yes(backer: Name, answers: [Answer]) -> Bool {
  any answer in answers { answer.backer == backer and answer.yes == true }
}

pub spec fn has_yes(answers: [Answer]) -> Bool {
  any answer in answers { answer.yes == true }
}

// A yes is to the statement from before anyone replied, where nobody is held. If it took the other
// replies into account, one backer's refusal could commit another to a sum that it never saw.
pub fn spelled_out(answers: [Answer], promises: [Promise], work: [Item]) -> List<Answer> {
  proved require has_total_that_fits(work), promises.all_distinct(promise => promise.backer)
  proved require every answer in answers {
    any promise in promises { promise.backer == answer.backer }
  }

  claim never panics except ["deep recursion"]
  claim keeps_others(result, answers)
  claim if has_yes(answers) {
    fund(promises, work) returns _
      and spells_out(result, answers, fund(promises, work), promises, work)
  } else {
    identical(result, answers)
  }

  if answers.all(answer => answer.yes != true) { return answers }
  asked = fund(promises, work)
  places = places_of(promises)
  answers.map(answer => {
    if answer.yes != true { return answer }
    at = places.get(answer.backer) else panic("only a backer can answer")
    accepting(answer.backer, asked.accounts[at], work)
  })
}

fn accepting(backer: Name, account: Account, work: [Item]) -> Answer {
  proved require account.shares.size == work.size

  claim result.backer == backer and accepts(result, account, work)

  var items = Set<Name>()
  for at, item in work {
    invariant every name: Name {
      items.has(name) == any done in 0..at { work[done].name == name and account.shares[done] > 0 }
    }

    if account.shares[at] > 0 { items.add(item.name) }
  }

  Answer { backer, up_to: account.total, items }
}

// Returns, for each backer whose plain yes falls short, how much more it could pay.
pub fn shortfalls(
  answers: [Answer],
  ledger: Ledger,
  promises: [Promise],
  work: [Item],
) -> List<Money?> {
  proved require promises.all_distinct(promise => promise.backer)
  proved require keeps_promises(ledger, promises, work)

  claim never panics
  claim result.size == promises.size and every at, promise in promises {
    shares = ledger.accounts[at].shares
    if result[at] is some(more) {
      has_said_yes(promise.backer, answers)
        and more > 0
        and is_most_to_add(more, at, promises, ledger.totals(), shares, ledger.gaps, work)
    } else {
      not has_said_yes(promise.backer, answers)
        or leaves_no_needless_gap(ledger, at, promises, work)
    }
  }

  said_yes = Set.of(answers.filter(answer => answer.yes == true).map(answer => answer.backer))
  prove every backer: Name { said_yes.has(backer) == has_said_yes(backer, answers) }
  if said_yes.is_empty() { return promises.map(_ => none) }
  places = places_of(promises)
  totals = ledger.accounts.map(account => account.total)
  List.filled_by(promises.size, at => {
    if not said_yes.has(promises[at].backer) { return none }
    shortfall(ledger, at, promises, places, totals, work)
  })
}

// Returns how much more the promise at `at` could pay toward the gaps, if nobody else's money
// moved. The ledger's own ceilings won't do, since they hold the backer to what it has accepted.
fn shortfall(
  ledger: Ledger,
  at: Int,
  promises: [Promise],
  places: Map<Name, Int>,
  totals: [Money],
  work: [Item],
) -> Money? {
  proved require keeps_promises(ledger, promises, work), 0 <= at < promises.size
  proved require has_places_of(places, promises), totals == ledger.totals()

  claim never panics
  claim if result is some(more) {
    more > 0
      and is_most_to_add(more, at, promises, totals, ledger.accounts[at].shares, ledger.gaps, work)
  } else {
    leaves_no_needless_gap(ledger, at, promises, work)
  }

  account = ledger.accounts[at]
  room = promises[at].room_in(work, account.shares, ledger.gaps)
  due = promises[at].amount_due(account.total + room, promises, places, totals[..at])
  if due > account.total { Money(due - account.total) } else { none }
}
