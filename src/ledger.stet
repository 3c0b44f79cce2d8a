// Who pays what for each item. Money only passes between an item's gap and the backers' shares of
// it, so the books balance whatever the callers do. Backers and items are known by their positions.
import ./work { Money }

// One backer's money. For each item, it has the most that it would pay, and the share that it does.
pub data Account { ceilings: List<Money>, shares: List<Money>, total: Money }

pub type Ledger {
  pub readonly costs: List<Money>,
  pub readonly gaps: List<Money>,  // The part of each cost that no backer pays.
  pub readonly accounts: List<Account>,
}
  claim @gaps.size == @costs.size and @costs.sum().units <= Int.max_value()
  claim every account in @accounts { is_sound(account, @costs.size) }
  claim every item in 0..@costs.size {
    @accounts.sum(account => account.shares[item]) + @gaps[item] == @costs[item]
  }
  claim @accounts.sum(account => account.total) + @gaps.sum() == @costs.sum()

pub spec fn is_sound(account: Account, item_count: Int) -> Bool {
  account.ceilings.size == item_count
    and account.shares.size == item_count
    and account.total == account.shares.sum()
    and every item in 0..item_count { account.shares[item] <= account.ceilings[item] }
}

pub spec fn Ledger.totals(self) -> [Money] { @accounts.map(account => account.total) }

// Whether the ledgers are for the same costs and ceilings.
pub spec fn has_same_ceilings(a: Ledger, b: Ledger) -> Bool {
  a.costs == b.costs and a.accounts.size == b.accounts.size and every backer in 0..a.accounts.size {
    a.accounts[backer].ceilings == b.accounts[backer].ceilings
  }
}

// Whether they differ only in how one backer's total has grown, and in where money is placed.
pub spec fn has_added(after: Ledger, before: Ledger, payer: Int, amount: Money) -> Bool {
  has_same_ceilings(after, before) and every backer in 0..after.accounts.size {
    after.accounts[backer].total
      == before.accounts[backer].total + if backer == payer { amount } else { 0 }
  }
}

// Whether the account pays this many units more for one item, and the same for the others.
pub spec fn has_paid(after: Account, before: Account, item: Int, units: Int) -> Bool {
  after.total.units == before.total.units + units
    and after.shares.size == before.shares.size
    and every at, share in before.shares {
      after.shares[at].units == share.units + if at == item { units } else { 0 }
    }
}

pub fn Ledger.new(take costs: List<Money>) -> Ledger {
  proved require costs.sum().units <= Int.max_value()

  claim result.costs == old costs and result.accounts.is_empty()

  Ledger { costs, gaps: costs, accounts: [] }
}

// Adds a backer who pays nothing yet, and will pay at most `ceilings[item]` for each item.
pub fn Ledger.open_account(edit self, take ceilings: List<Money>) {
  require ceilings.size == @costs.size

  claim @costs == old @costs and @accounts.size == (old @accounts).size + 1
  claim @accounts[..@accounts.size - 1] == old @accounts
  claim @accounts[@accounts.size - 1].ceilings == old ceilings
  claim @accounts[@accounts.size - 1].total == 0

  @accounts.push(Account { shares: List.filled(ceilings.size, Money(0)), ceilings, total: 0 })
}

// Returns how much more the backer would pay for the item, if there were a gap to fill.
pub fn Ledger.headroom(self, backer: Int, item: Int) -> Money {
  @accounts[backer].ceilings[item] - @accounts[backer].shares[item]
}

// Returns how much more the backer can pay for the item as things stand.
pub fn Ledger.room(self, backer: Int, item: Int) -> Money {
  min(@headroom(backer, item), @gaps[item])
}

// The same for claims, where a backer or an item that doesn't exist has none.
pub spec fn Ledger.room_in_units(self, backer: Int, item: Int) -> Int {
  claim result >= 0

  if not (0 <= backer < @accounts.size and 0 <= item < @costs.size) { return 0 }
  account = @accounts[backer]
  min(account.ceilings[item].units - account.shares[item].units, @gaps[item].units)
}

// Returns how much of the holder's share of the item the backer could pay in its place.
pub fn Ledger.takeable(self, backer: Int, holder: Int, item: Int) -> Money {
  min(@headroom(backer, item), @accounts[holder].shares[item])
}

// The same for claims.
pub spec fn Ledger.takeable_in_units(self, backer: Int, holder: Int, item: Int) -> Int {
  claim result >= 0

  if not (0 <= backer < @accounts.size
      and 0 <= holder < @accounts.size
      and 0 <= item < @costs.size) {
    return 0
  }

  account = @accounts[backer]
  min(
    account.ceilings[item].units - account.shares[item].units,
    @accounts[holder].shares[item].units,
  )
}

// Pays as much of `up_to` toward the item as there's room for, and returns that amount.
pub fn Ledger.pay(edit self, backer: Int, item: Int, up_to: Money) -> Money {
  proved require 0 <= backer < @accounts.size, 0 <= item < @costs.size

  claim never panics
  claim result == min(up_to, (old self).room(backer, item))
  claim has_added(self, old self, backer, result)
  claim if result == 0 { self == old self }

  amount = min(up_to, @room(backer, item))
  @gaps[item] -= amount
  @accounts[backer].shares[item] += amount
  @accounts[backer].total += amount
  amount
}

// Moves as much as it can of `up_to` between two of a backer's items, and returns that amount.
pub fn Ledger.shift(edit self, backer: Int, from: Int, to: Int, up_to: Money) -> Money {
  proved require 0 <= backer < @accounts.size, 0 <= from < @costs.size, 0 <= to < @costs.size

  claim never panics
  claim result == min(up_to, min((old @accounts)[backer].shares[from], (old self).room(backer, to)))
  claim has_added(self, old self, backer, 0)
  claim if result == 0 { self == old self }
  claim every other, account in @accounts { other == backer or account == (old @accounts)[other] }
  claim every item, gap in @gaps {
    gap
      == (old @gaps)[item]
        + (if item == from { result } else { 0 })
        - (if item == to { result } else { 0 })
  }

  amount = min(up_to, min(@accounts[backer].shares[from], @room(backer, to)))
  @gaps[to] -= amount
  @accounts[backer].shares[from] -= amount
  @accounts[backer].shares[to] += amount
  @gaps[from] += amount
  amount
}

// Has the backer pay this much of the holder's share of the item in its place.
pub fn Ledger.take_over(edit self, backer: Int, holder: Int, item: Int, amount: Money) {
  proved require 0 <= holder < backer < @accounts.size, 0 <= item < @costs.size
  proved require amount <= @takeable(backer, holder, item)

  claim never panics
  claim has_same_ceilings(self, old self) and @gaps == old @gaps
  claim every other, account in old @accounts {
    other == backer or other == holder or @accounts[other] == account
  }

  claim has_paid(@accounts[backer], (old @accounts)[backer], item, amount.units)
  claim has_paid(@accounts[holder], (old @accounts)[holder], item, -amount.units)

  @accounts[holder].shares[item] -= amount
  @accounts[holder].total -= amount
  @accounts[backer].shares[item] += amount
  @accounts[backer].total += amount
}

// Returns the same books with the items in another order, where item `at` was item `from[at]`.
pub fn Ledger.reordered(self, from: [Int]) -> Ledger {
  proved require is_permutation(from, range_list(0, @costs.size))

  claim result.costs.size == @costs.size and result.accounts.size == @accounts.size
  claim every at, was in from { result.costs[at] == @costs[was] }
  claim every backer, account in result.accounts {
    account.total == @accounts[backer].total
      and every at, was in from { account.shares[at] == @accounts[backer].shares[was] }
  }

  proof permutation_has_same_items(from, range_list(0, @costs.size))
  Ledger {
    costs: pick(@costs, from),
    gaps: pick(@gaps, from),
    accounts: @accounts.map(account => Account {
      ceilings: pick(account.ceilings, from),
      shares: pick(account.shares, from),
      total: account.total,
    }),
  }
}

fn pick(amounts: [Money], from: [Int]) -> List<Money> {
  proved require is_permutation(from, range_list(0, amounts.size))

  claim result.size == amounts.size and result.sum() == amounts.sum()
  claim every at, was in from { result[at] == amounts[was] }

  from.map(at => amounts[at])
}
