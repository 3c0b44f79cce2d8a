// Resettles a restoration's funding when its work changes. This is all that callers import.
pub module

import ./src/consent
import ./src/payments
import ./src/problems
import ./src/promises
import ./src/restoration as facts
import ./src/settlement
import ./src/statement
import ./src/withdrawals
import ./src/work

pub type Amount = work.Amount
pub type Money = work.Money
pub type Name = work.Name
pub type Percent = promises.Percent

// What a caller gives.
pub type Restoration = facts.Restoration
pub type Revision = facts.Revision
pub type Item = work.Item
pub type Treatment = work.Treatment
pub type Promise = promises.Promise
pub type Terms = promises.Terms
pub type Percentage = promises.Percentage
pub type Fixed = promises.Fixed
pub type Matching = promises.Matching
pub type Scope = promises.Scope
pub type Payment = payments.Payment
pub type Answer = consent.Answer

// What it gets back.
pub type Settlement = settlement.Settlement
pub type Position = settlement.Position
pub type Outcome = settlement.Outcome
pub type Contribution = settlement.Contribution
pub type Withdrawal = withdrawals.Withdrawal
pub type Reason = withdrawals.Reason
pub type Request = consent.Request
pub type Reply = consent.Reply
pub type Share = consent.Share
pub type Problem = problems.Problem

// Recalculates every contribution for the revised work.
pub fn resettle(restoration: Restoration) -> Settlement fails Problem {
  // So the claims in src/settlement.stet hold here too.
  claim same as settlement.resettle

  settlement.resettle(restoration)
}

// Writes what `resettle` returned, for people to read.
pub fn write_statement(result: Settlement) -> Text { statement.write(result) }
