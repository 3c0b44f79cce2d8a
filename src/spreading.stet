// Places money on the items in proportion, so that their order decides only the odd pennies.
import ./ledger { Ledger, has_added, has_same_ceilings }
import ./work { Amount, Money }

// Pays up to `due` into the backer's gaps, in proportion to their room, and returns what it paid.
pub fn spread(edit ledger: Ledger, backer: Int, due: Money) -> Money {
  proved require 0 <= backer < ledger.accounts.size

  spec before = old ledger
  spec all_room = range_list(0, before.costs.size).sum(item => before.room_in_units(backer, item))

  claim never panics
  claim result.units == min(due.units, all_room)
  claim has_added(ledger, old ledger, backer, result)
  claim if result == 0 { ledger == old ledger }

  // Nobody else's money moves.
  claim every other, account in before.accounts {
    other == backer or ledger.accounts[other] == account
  }

  // What it pays for each item is less than a penny from that item's part of the whole.
  claim every item in 0..before.costs.size {
    added = ledger.accounts[backer].shares[item].units - before.accounts[backer].shares[item].units
    all_room == 0
      or (added * all_room - result.units * before.room_in_units(backer, item)).abs() < all_room
  }

  // It takes nothing off any item, and what it adds comes out of that item's gap.
  claim every item in 0..before.costs.size {
    added = ledger.accounts[backer].shares[item].units - before.accounts[backer].shares[item].units
    added >= 0 and ledger.gaps[item].units == before.gaps[item].units - added
  }

  rooms = List.filled_by(ledger.costs.size, item => ledger.room(backer, item).units)
  portions = due.split_by_weights(rooms) else return 0  // No item has room.
  prove rooms == range_list(0, before.costs.size).map(item => before.room_in_units(backer, item))
  prove rooms.sum() == all_room
  prove every at, portion in portions {
    (portion.units * all_room - due.units * rooms[at]).abs() < all_room
  }

  prove every at, portion in portions {
    if due.units <= all_room { portion.units <= rooms[at] } else { portion.units >= rooms[at] }
  }

  var paid: Money = 0
  for item, portion in portions {
    invariant has_added(ledger, before, backer, paid)
    invariant if paid == 0 { ledger == before }
    invariant paid.units
      == if due.units <= all_room {
        portions[..item].sum(each => each.units)
      } else {
        rooms[..item].sum()
      }

    invariant every other, account in before.accounts {
      other == backer or ledger.accounts[other] == account
    }

    invariant every at in 0..rooms.size {
      added = if at < item { min(portions[at].units, rooms[at]) } else { 0 }
      ledger.accounts[backer].shares[at].units == before.accounts[backer].shares[at].units + added
        and ledger.gaps[at].units == before.gaps[at].units - added
    }

    paid += ledger.pay(backer, item, portion)
  }

  paid
}

// Whether there's a place in the order of backers for each item.
pub spec fn are_places(places: [Int], ledger: Ledger) -> Bool {
  places.size == ledger.costs.size and every place in places { place >= 0 }
}

// Has the earlier backers in turn move straight to items with a gap, each as far as it can and is
// needed. The payer takes over the shares that they leave, and this returns how much that was.
// Nobody before `first_movers[item]` can move off that item.
pub fn move_over(
  edit ledger: Ledger,
  payer: Int,
  wanted: Money,
  edit first_movers: List<Int>,
) -> Money {
  proved require 0 <= payer < ledger.accounts.size, are_places(first_movers, ledger)

  claim never panics
  claim result <= wanted and has_added(ledger, old ledger, payer, result)
  claim if result == 0 { ledger == old ledger }
  claim are_places(first_movers, ledger)

  var paid: Money = 0, tried = 0
  while paid < wanted {
    decreases payer - tried

    holder = next_mover(ledger, payer, tried, edit first_movers)
    if holder == payer { break }
    paid += move_holder(edit ledger, payer, holder, wanted - paid)
    tried = holder + 1
  }

  paid
}

// Returns the next backer with a share that the payer could take over, or else the payer.
//
// On each item that the payer still wants, the first `tried` backers have no share left, or no gap
// to move to. Later payers can pass over them too: no gap ever grows, and a chain adds to a share
// of an item that's paid for only if its backer has no gap to move to.
fn next_mover(ledger: Ledger, payer: Int, tried: Int, edit first_movers: List<Int>) -> Int {
  proved require 0 <= tried <= payer < ledger.accounts.size, are_places(first_movers, ledger)

  claim never panics
  claim terminates
  claim tried <= result <= payer and are_places(first_movers, ledger)

  var next = payer
  for item in 0..ledger.costs.size {
    if ledger.headroom(payer, item) == 0 { continue }
    var holder = max(first_movers[item], tried)
    while holder < payer and ledger.accounts[holder].shares[item] == 0 { holder += 1 }
    first_movers[item] = holder
    next = min(next, holder)
  }

  next
}

fn move_holder(edit ledger: Ledger, payer: Int, holder: Int, wanted: Money) -> Money {
  proved require 0 <= holder < payer < ledger.accounts.size

  spec before = old ledger
  spec items = range_list(0, before.costs.size)
  spec all_takeable = items.sum(item => before.takeable_in_units(payer, holder, item))
  spec all_room = items.sum(item => before.room_in_units(holder, item))

  claim never panics
  claim result.units == min(wanted.units, min(all_takeable, all_room))
  claim has_added(ledger, old ledger, payer, result)
  claim if result == 0 { ledger == old ledger }

  // Nobody else's money moves.
  claim every other, account in before.accounts {
    other == payer or other == holder or ledger.accounts[other] == account
  }

  // What the payer takes over on each item is less than a penny from that item's part of the whole.
  claim every item in 0..before.costs.size {
    taken = ledger.accounts[payer].shares[item].units - before.accounts[payer].shares[item].units
    takeable = before.takeable_in_units(payer, holder, item)
    all_takeable == 0 or (taken * all_takeable - result.units * takeable).abs() < all_takeable
  }

  // So is what the holder fills of each gap.
  claim every item in 0..before.costs.size {
    filled = before.gaps[item].units - ledger.gaps[item].units
    all_room == 0
      or (filled * all_room - result.units * before.room_in_units(holder, item)).abs() < all_room
  }

  takeable = List.filled_by(ledger.costs.size, item => ledger.takeable(payer, holder, item).units)
  prove takeable == items.map(item => before.takeable_in_units(payer, holder, item))
  prove takeable.sum() == all_takeable
  prove every item, each in takeable { 0 <= each <= before.costs[item].units }
  prove takeable.sum() <= before.costs.sum().units
  most = min(wanted, Money(Amount.units(takeable.sum())))
  if most == 0 { return 0 }
  moved = spread(edit ledger, holder, most)
  if moved == 0 { return 0 }
  portions = moved.split_by_weights(takeable) else panic("something can be taken over")
  prove every at, portion in portions {
    (portion.units * all_takeable - moved.units * takeable[at]).abs() < all_takeable
  }

  prove every at, portion in portions { 0 <= portion.units <= takeable[at] }
  spec filled = ledger
  for item, portion in portions {
    invariant has_same_ceilings(ledger, filled) and ledger.gaps == filled.gaps
    invariant every other, account in filled.accounts {
      other == payer or other == holder or ledger.accounts[other] == account
    }

    invariant ledger.accounts[payer].total.units
      == filled.accounts[payer].total.units + portions[..item].sum(each => each.units)
    invariant ledger.accounts[holder].total.units
      == filled.accounts[holder].total.units - portions[..item].sum(each => each.units)
    invariant every at in 0..portions.size {
      taken = if at < item { portions[at].units } else { 0 }
      ledger.accounts[payer].shares[at].units == filled.accounts[payer].shares[at].units + taken
        and ledger.accounts[holder].shares[at].units
          == filled.accounts[holder].shares[at].units - taken
    }

    ledger.take_over(payer, holder, item, portion)
  }

  moved
}
