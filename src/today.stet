// Settles today's revision, starting from the budget before it.
part of settlement

// Those who have replied are held, and the others are asked. `given` has the answers as the
// caller gave them, where a plain yes can still be told from any other.
fn settle(
  today: Revision,
  before: Budget,
  given: [Answer],
  paid: [Money],
  history: [Outcome],
) -> Settlement {
  spec promises = today.promises
  spec work = today.work
  spec replied = answered(today.answers)

  proved require today.is_fundable()
  proved require today.is_answered_by(before.promises)
  proved require paid.size == promises.size

  claim result.work == work and result.history == history
  claim result.agreed_cost == before.work.sum(item => item.cost)
  claim adds_up(result, work) and is_within_terms(result, promises, work)
  claim are_settled(result.backers, today, before, replied)
  claim if replied.is_empty() {
    fund(promises, work) returns _ and are_reported(result.backers, fund(promises, work))
  }

  claim agreements_in(today, before) returns _
    and answered(today.answers) returns _
    and fund_revision(today, agreements_in(today, before), replied) returns _
    and are_reported(result.backers, fund_revision(today, agreements_in(today, before), replied))

  claim every at, position in result.backers { position.paid == paid[at] and is_squared(position) }
  claim gives_most_allowed(
    result.backers.map(position => position.contribution),
    today,
    before,
    replied,
  )
  claim every at, promise in promises {
    replied.has(promise.backer) or spares_the_owner(result, at, promises)
  }

  claim shows_shortfalls(result, promises, given)
  claim any ledger: Ledger {
    is_allowed(ledger, today, before, backers_of(before.promises))
      and gives_most_allowed(ledger.totals(), today, before, backers_of(before.promises))
      and result.gap_without_consent == ledger.gaps.sum()
      and are_warned_of(result.backers, ledger)
  }

  claim if result.backers.all(position => position.consent is none) {
    result.gap_without_consent == result.gap
  }

  claim if is_as_before(today, before) { are_unchanged(result.backers) }

  agreements = agreements_in(today, before)
  revised = fund_revision(today, agreements, answered(today.answers))
  everyone = backers_of(before.promises)
  without_consent = fund_revision(today, agreements, everyone)
  beyond_yes = plain_yes.shortfalls(given, revised, today.promises, today.work)
  backers = List.filled_by(
    today.promises.size,
    at => position_of(
      today.promises[at],
      agreements[at],
      revised.accounts[at],
      today.work,
      paid[at],
      beyond_yes[at],
      without_consent.accounts[at].total,
    ),
  )

  prove are_built_from(backers, today, agreements, revised)
  proof sums_agree(backers, revised)
  proof shows_agreements(today, before, agreements, replied)
  proof shows_agreements(today, before, agreements, everyone)
  proof shows_positions(backers, today, before, agreements, revised, replied)
  proof holding_the_unasked(
    backers, today, before, agreements, revised, without_consent, replied, everyone,
  )
  proof unchanged_stays(backers, today, before, agreements, revised, replied)
  prove is_allowed(without_consent, today, before, everyone)
  prove gives_most_allowed(without_consent.totals(), today, before, everyone)
  prove are_warned_of(backers, without_consent)

  Settlement {
    agreed_cost: before.ledger.costs.sum(),
    revised_cost: revised.costs.sum(),
    gap: revised.gaps.sum(),
    gap_without_consent: without_consent.gaps.sum(),
    work: today.work,
    gaps: revised.gaps,
    backers,
    history,
  }
}

// `account` is the backer's in the figures that are shown, and `if_nobody_consents` is what it
// would contribute if everyone but the newcomers were held.
fn position_of(
  promise: Promise,
  agreement: Agreement,
  account: Account,
  work: [Item],
  paid: Money,
  beyond_yes: Money?,
  if_nobody_consents: Money,
) -> Position {
  proved require account.shares.size == work.size, agreement.unaccepted.size == work.size
  proved require agreement.standing + promise.allows_rise >= 0

  claim never panics
  claim is_built_from(result, promise, agreement, account, work)
  claim result.paid == paid and is_squared(result)
  claim result.beyond_yes == beyond_yes and is_warned_of(result, if_nobody_consents)

  request = agreement.request(promise, account, work)
  hangs_on_others = request is none and if_nobody_consents != account.total
  Position {
    backer: promise.backer,
    agreed: agreement.total,
    contribution: account.total,
    shares: account.shares,
    paid,
    top_up: if account.total > paid { account.total - paid } else { 0 },
    repayment: if paid > account.total { paid - account.total } else { 0 },
    withdrawn: agreement.withdrawn,
    consent: request,
    reply: agreement.reply,
    beyond_yes,
    without_consent: if hangs_on_others { if_nobody_consents } else { none },
  }
}
