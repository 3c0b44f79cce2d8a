// Turns a plain yes into the sum and the items that the owner would have copied from the statement.
import ./consent { Answer }
import ./funding { fund }
import ./ledger { Account }
import ./promises { Promise, places_of }
import ./work { Item, Name, has_total_that_fits }

// A yes is to the statement from before anyone replied, where nobody is held. If it took the other
// replies into account, one backer's refusal could commit another to a sum that it never saw.
pub fn spelled_out(answers: [Answer], promises: [Promise], work: [Item]) -> List<Answer> {
  proved require has_total_that_fits(work), promises.all_distinct(promise => promise.backer)

  if answers.all(answer => answer.yes != true) { return answers }
  asked = fund(promises, work)
  places = places_of(promises)
  answers.map(answer => {
    if answer.yes != true { return answer }
    at = places.get(answer.backer) else panic("only a backer can answer")
    accepting(answer.backer, asked.accounts[at], work)
  })
}

// A sum within the backer's limit changes nothing, and nor does an item that needs no consent. So
// this accepts just its request.
fn accepting(backer: Name, account: Account, work: [Item]) -> Answer {
  var items = Set<Name>()
  for at, item in work {
    if account.shares[at] > 0 { items.add(item.name) }
  }

  Answer { backer, up_to: account.total, items }
}
