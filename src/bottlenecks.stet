// Why a backer can pay no more: it's in a group that has filled all the work that's open to it.
// This is the cut of the max-flow min-cut theorem. Only proofs use this module.
//
// A group has a flag for each backer, from the first one on.
import ./ledger { Ledger }

// On each item, the group's backers are all at their limits, or pay for all of it between them.
pub spec fn is_boxed_in(ledger: Ledger, group: [Bool]) -> Bool {
  group.size == ledger.accounts.size and every item in 0..ledger.costs.size {
    (every backer, account in ledger.accounts {
      if group[backer] { account.shares[item] == account.limits[item] }
    })
      or (ledger.gaps[item] == 0 and every backer, account in ledger.accounts {
        if not group[backer] { account.shares[item] == 0 }
      })
  }
}

// Whether no moving of anyone's money could make room for this backer.
pub spec fn is_stuck(ledger: Ledger, backer: Int) -> Bool {
  any group: List<Bool> { group.get(backer) == true and is_boxed_in(ledger, group) }
}

pub proof fn is_stuck_in(ledger: Ledger, backer: Int, group: List<Bool>) {
  require group.get(backer) == true, is_boxed_in(ledger, group)

  claim is_stuck(ledger, backer)
}
