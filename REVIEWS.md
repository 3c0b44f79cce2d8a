# Reviews

## 2027-01-09, at 2b1d2ea

One bug was found, and it needs an input that's within pennies of a tie. The questions for the owner below
are likelier to be met, above all the first three.

### What was tried

- About 100 odd inputs to the command: mistaken answers, terms and scopes, the largest amounts, cut or doubled
  files, other encodings, look-alike names, and its own output. The library was also called from another project.
- 6,000 random restorations, each through three revisions, with replies given all at once and one at a time,
  and with shuffled lists. 360,000 smaller ones looked for ties, renamings and shares that move.
- Appeals of up to 20,000 backers, 5,000 backers with 500 items, and a chain of 1,000. None took over 3 s.
- Each gap that README.md or NOTES.md names in the rules.

### Bug: with a plain yes, an item's name can decide thousands

    {"kinds": ["clock"],
     "promises": [{"backer": "Trust", "terms": {"type": "fixed", "sum": 7999.98}},
                  {"backer": "Town", "terms": {"type": "remainder"}}],
     "agreed_work": [{"name": "Wheels", "kind": "clock", "treatment": "repair", "cost": 6000},
                     {"name": "Dial", "kind": "clock", "treatment": "repair", "cost": 10000}],
     "revised_work": [{"name": "Wheels", "kind": "clock", "treatment": "replacement", "cost": 6000},
                      {"name": "Dial", "kind": "clock", "treatment": "replacement", "cost": 2000}],
     "answers": [{"backer": "Trust", "yes": false}, {"backer": "Town", "yes": true}]}

Run it, and then run it with the Wheels called Arbors in both lists.

- **Right answer:** the same figures both times, to within pennies. Rule 11 in NOTES.md says that renaming
  items moves only odd pennies unless money moves through two backers or more, and here none moves.
- **What it did:** with Wheels, the Town pays 6,000.00 and the owner's gap is 2,000.00. With Arbors, the Town
  pays 8,000.00 and the gap is 0.00. Before anyone replied, the Town was asked for 0.02 under either name.

Three donors of 2,666.66 in place of the Trust do the same. No random case with round sums did.

### For the owner to decide

These all follow README.md and NOTES.md, but could hurt someone. "The clock" is the tickets' case: repairs to
Wheels (6,000) and Dial (8,000), a Fund with a fixed 7,000 for repairs, and the Town with whatever is left and
`allows_rise` 500. The Wheels then become a replacement for 9,500.

1. **A yes to a later statement can count for nothing, with no warning** (the open question in NOTES.md). Take
   the clock's agreed work, with the Fund and then the Town each promising whatever is left. New Hands add
   2,000, and the Fund declines. The statement asks the Town for 2,000.00, the only request that it has ever had.
   With its yes, it pays 0.00 and "has answered", and the owner's gap is 2,000.00. Rarely, such a yes also pays
   for changed work that was only in the first statement's request. Should a yes be flagged or refused when
   the other replies have changed its request?
2. **A yes covers whatever is edited in afterwards.** In the clock both say yes, and the Town pays 10,500.00.
   Change the Wheels' cost to 95,000, and it pays 96,000.00 unasked. Or record that the Fund has left, with
   `agreed_promises` and a cap of 0, and it pays 17,500.00 unasked. README.md says to start a new revision, but
   nothing notices if you don't. Should a yes be able to record the sum that was shown?
3. **A withdrawn share can differ from the one on the last statement, even if nobody was left to ask.** The
   agreed repairs are Wheels (movement, 1,000), Hands (case, 5,000) and Dial (dial, 5,000). A Fund gives a fixed
   5,000 and a Trust a fixed 6,000, both for repairs, and Ann whatever is left of the kinds dial and case. The
   Wheels rise to 8,000, and the Hands become the kind dial. The Trust and Ann are asked, and say yes. That
   statement has the Trust at 1,500.00 for the Dial. When the next revision replaces the Dial, 1,142.86 is
   withdrawn, and that's all that it's repaid if it declines. An earlier revision is settled as if the unasked
   Fund had declined, which places the shares differently. Should the last statement's shares stand?
4. **A revision in between can shrink or cancel a withdrawal.** In the clock, first change only the Wheels' kind,
   with no answers, and then replace them. Nothing is withdrawn, and the Fund pays 7,000.00 though it declines.
   In one step it pays 4,000.00. Or let the Fund give 50% of repairs, and let the Wheels fall to 2,000 and the
   Dial to 4,000. When the Wheels are then replaced and the Dial costs 12,000, only 1,000.00 is withdrawn, and it
   pays 6,000.00 unasked. In one step it's asked for 2,000.00 of that.
5. **Accepting an item accepts any share of it, up to the limit.** In the bug's input, the Town says yes to 0.02
   toward the Wheels, and pays 6,000.00 toward them.
6. **A forgotten field cancels a withdrawal, with no warning.** In the clock, the Fund declines and should pay
   4,000.00. It pays 7,000.00 if the part is listed as "New wheels" without `replaces`, or if its name gains an
   invisible soft hyphen. It also does if a new donor of 6,000 for the movement is added without
   `agreed_promises`. Without `replaces`, a backer that excludes "Wheels" can pay for New wheels too.
7. **A newcomer is never asked, however its sum grows.** If the clock's Town joins for the revised work, it pays
   10,500.00, and then 13,500.00 once the Fund declines.
8. **"Gap if nobody consents" reads as the worst case, and isn't.** With matching money, one statement showed gaps
   of 0.00 and 6,500.00, and one refusal then left 7,000.00. That was 3 in 60,000 random cases.

Two more named gaps were seen. Where money moves through two backers, which the owner has already accepted,
renaming took one gap from 5,111.11 to 5,444.44. And in 2 of 50,000 cases, a yes from everyone who was asked led
to a request to someone else.

## 2027-01-09, a second review, at 1154691

This one looked where the first didn't. It found no wrong figure, and one bug, which is slowness in a very
large appeal. The first review's bug and questions still stand, since the code hasn't changed.

### What was tried

- 20,000 random restorations of up to four revisions, with answers, newcomers and changed promises. Each was
  compared with forms that should settle the same: a revision that changes nothing, a repeated revision,
  `replaces` against a kept name, a backer and an item of 0, and a yes against the request copied out. None
  differed, and with every sum times 1,000 they differed only by rounding.
- About 80 more odd inputs: numbers with exponents or in quotes, escaped and repeated fields, terms with
  another type's fields, empty and null lists, and names with control characters or JSON in them.
- Input through a link, a slow pipe and a file name that isn't UTF-8, and output to a full disk.
- Writing a restoration as JSON and reading it back in another project, with each form of answer.
- 80,000 backers with parts replaced, and their 105 MB statement. Also 50,000 items (under 1 s), and a chain
  of 6,000 backers and items (17 s and 2.3 GB, with no crash).

### Bug: replacing parts takes a plain appeal from under a second to over three minutes

80,000 donors each give a fixed 30, for any work. That pays exactly for 30 repairs, and 15 of those then become
replacements at the same cost. Nobody has replied.

    python3 - > appeal.json <<'END'
    import json
    agreed = [{"name": f"Part {i}", "kind": "clock", "treatment": "repair", "cost": 80000} for i in range(30)]
    revised = [dict(item, treatment="replacement") for item in agreed[:15]] + agreed[15:]
    donors = [{"backer": f"Donor {i}", "terms": {"type": "fixed", "sum": 30}} for i in range(80000)]
    print(json.dumps({"kinds": ["clock"], "promises": donors, "agreed_work": agreed, "revised_work": revised}))
    END
    time tmp/main --json appeal.json > /dev/null

- **Right answer:** the same figures, in seconds. Every donor pays its full 30.00, and nobody's money has to
  move. README.md says that while each backer finds room, the time grows in step with the backers, and that
  "80,000 take well under a second".
- **What it did:** it took 216 s. The figures were right: gaps of 0.00, and 1,200,000.00 if nobody consents.
  The same appeal took 0.5 s with the work unchanged, and 0.8 s once every donor had said yes. With 20,000
  donors and parts of 20,000 it took 3.5 s, or 38 s after ten unanswered earlier revisions of that work.

The owner has accepted that it's slow when many backers find no room, as README.md says. But here they lack
room only if nobody consents, and README.md doesn't say that this counts. It's also the usual state of an appeal
just after parts are replaced. If the owner accepts this too, it's README.md that needs mending.

### For the owner to decide

These follow README.md and NOTES.md. They're numbered on from the first review's, and "the clock" is as there.

9. **A repayment that hangs on another backer's consent looks final.** In the clock, both have paid 7,000, the
   replacement costs 2,000, and the Town allows changed work. The Town's line shows a repayment of 4,000.00 with
   no mark, and both gaps are 0.00. If the Fund then declines, the Town is due only 1,000.00, so an owner who has
   repaid it must ask for 3,000.00 back. Should the statement mark every line that a refusal could change?
10. **A part that's replaced by two items escapes an exclusion.** A Trust alone gives a fixed 12,000 for the
    clock's work except the "Wheels", and allows changed work. The Wheels become a Great wheel (5,000) and an
    Escape wheel (4,500). Only one may have `replaces`, so the Trust is charged 4,320.00 toward the other, and is
    asked only about its rise. Splitting the agreed item, as README.md advises, does the same unless the new name
    is added to `except_items`. Should two items be able to replace one?
11. **A repair that stays listed at a cost of 0 withdraws nothing.** In the clock, list the Wheels as a repair
    for 0, beside New wheels for 9,500. `replaces` isn't allowed there. The Fund declines and still pays
    7,000.00, where it would pay 4,000.00 if that line were gone and `replaces` given. Should that be flagged?
12. **A second replacement needs no consent, whatever it is.** In the clock both say yes. In the next revision an
    "Electric drive" of the same kind and cost replaces the Wheels, and the Town pays 9,500.00 for it unasked.
13. **An `up_to` below the limit is ignored, though the answer's items count.** In the clock, the Town answers
    "for the Wheels, up to 1,000". It pays 7,500.00, with 6,785.71 toward the Wheels, and "has answered". The
    ticket asked for this, but should the statement say that the sum was set aside?
14. **An empty `kinds` in `covers` means no work, while leaving it out means all work.** With `"kinds": []`
    beside the Fund's `treatments` and the work unchanged, the Fund is repaid all its 7,000.00, and the Town pays
    14,000.00 unasked. A match with `"of": []` also pays nothing. Should these be refused?
