// What each backer has paid so far.
import ./problems { Problem }
import ./promises { Promise }
import ./work { Amount, Money, Name }

// A negative amount is money that has already been returned to the backer.
pub data Payment { backer: Name, amount: Amount }

pub spec fn net_paid(payments: [Payment], backer: Name) -> Int {
  payments.sum(payment => if payment.backer == backer { payment.amount.units } else { 0 })
}

pub spec fn is_payable(payments: [Payment], backer: Name) -> Bool {
  0 <= net_paid(payments, backer) <= Int.max_value()
}

// Returns what each backer in turn has paid so far, less what was returned.
pub fn paid_so_far(payments: [Payment], promises: [Promise]) -> List<Money> {
  claim succeeds == every promise in promises { is_payable(payments, promise.backer) }
  claim if succeeds {
    result.size == promises.size
      and every at, promise in promises { result[at].units == net_paid(payments, promise.backer) }
  }

  totals = net_totals(payments)
  var paid = List<Money>()
  for promise in promises {
    total = totals.get(promise.backer) else 0
    if total < 0 { fail Problem.returned_too_much(promise.backer) }
    paid.push(Amount.units(Int.of(total) else fail Problem.too_large))
  }

  paid
}

// A sum may pass the largest Amount on its way, before the returns come off.
fn net_totals(payments: [Payment]) -> Map<Name, i128> {
  claim never panics
  claim every backer: Name { (result.get(backer) else 0) == net_paid(payments, backer) }

  var totals = Map<Name, i128>()
  for at, payment in payments {
    invariant every backer: Name {
      (totals.get(backer) else 0) == net_paid(payments[..at], backer)
    }

    invariant every _, total in totals { at * Int.min_value() <= total <= at * Int.max_value() }

    totals.get_or_insert(payment.backer, 0) += payment.amount.units
  }

  totals
}
