// Rules that span a whole restoration, however many revisions it has.
part of settlement

// Nothing in a later revision changes an earlier one's figures.
pub proof fn history_is_final(a: Restoration, b: Restoration, count: Int) {
  require a.is_valid(), b.is_valid(), start_alike(a, b, count)
  require replay(a) returns _, replay(b) returns _  // They don't run out of memory.

  claim resettle(a).history[..count] == resettle(b).history[..count]

  prove replay(a).history.size >= count and replay(b).history.size >= count
  prove every at in 0..count { replay(a).history[at] == replay(b).history[at] } by {
    budgets_agree(a, b, count, at + 1)
  }
}

// Whether they have the same agreed budget, and their first `count` revisions are the same.
pub spec fn start_alike(a: Restoration, b: Restoration, count: Int) -> Bool {
  1 <= count <= min(a.earlier_revisions.size, b.earlier_revisions.size)
    and identical(a.agreed_work, b.agreed_work)
    and identical(a.agreed_promises, b.agreed_promises)
    and identical(a.earlier_revisions[..count], b.earlier_revisions[..count])
}

// Small changes never add up to a large one. A backer who has said nothing since the agreed budget,
// and isn't asked, pays at most its first contribution plus today's `allows_rise`, for agreed work.
pub proof fn silence_binds_nobody(restoration: Restoration, backer: Name) {
  spec agreed_promises = restoration.promises_in(0)

  require restoration.is_valid(),
    has_promised(agreed_promises, backer),
    is_silent(backer, restoration)
  require replay(restoration) returns _, restoration.today() returns _

  claim every at, position in resettle(restoration).backers {
    if position.backer == backer
        and position.consent is none
        and place_in(agreed_promises, backer) is some(was) {
      first = fund(agreed_promises, restoration.agreed_work).accounts[was].total
      position.contribution <= first + restoration.promises[at].allows_rise
        and every item, share in position.shares {
          share == 0 or is_like_agreed(restoration.revised_work[item], restoration.agreed_work)
        }
    }
  }

  past = replay(restoration)
  today = restoration.today()
  if place_in(agreed_promises, backer) is some(was) {
    first = past.budgets[0].ledger.accounts[was].total
    silence_lasts(restoration, backer, was, restoration.earlier_revisions.size)
    silence_is_kept(restoration, backer, restoration.last_number(), today)
    silence_carries(today, past.budget, backer, first, restoration.agreed_work)
  }
}

// Whether the backer has never answered, or allowed changed work.
pub spec fn is_silent(backer: Name, restoration: Restoration) -> Bool {
  every number in 1..=restoration.last_number() {
    (every answer in restoration.answers_in(number) { answer.backer != backer })
      and every promise in restoration.promises_in(number) {
        promise.backer != backer or not promise.allows_changed_work
      }
  }
}

// Whether an agreed item has its kind and treatment, and its name too unless it's a replacement.
pub spec fn is_like_agreed(item: Item, agreed_work: [Item]) -> Bool {
  any agreed in agreed_work {
    agreed.kind == item.kind
      and agreed.treatment == item.treatment
      and (agreed.name == item.name or item.treatment == :replacement)
  }
}
