# Notes

## Open questions
1. Is it acceptable that a name can decide a later withdrawal, even with no plain yes? An earlier statement's
   shares stand only if it asks nobody, and an odd penny on a changed item can decide whether it does. In one
   case in src/history.tests, a grant loses 1,269.85 with a part called Hands, and 1,666.66 with it called
   Arms. The owner has accepted this limit on rule 11 only for a yes. For now rule 18 comes first, since a
   backer can check its withdrawal against its statement.

## Rules that must always hold
1. No backer pays beyond its cap, or more than its terms call for.
2. No backer pays for work that it excludes.
3. Contributions and the owner's gap add up exactly to the revised cost, for each item and in all.
4. When replacing a part makes it ineligible for a repair grant, that grant's share is withdrawn,
   whether the part keeps its name or is named in `replaces`.
5. After its top-up or repayment, each backer has paid exactly its contribution.
6. However many revisions there are, no backer pays above its limit, or toward new or changed work that
   it hasn't accepted, without being asked. A newcomer has accepted the work that's listed as it joins.
7. Backers pay in the agreed order, and each gives all that its terms call for if the work has room.
8. A share that's withdrawn for a replaced or reclassified part never pays for other work, unless its
   backer is asked, has raised its limit in an answer, or allowed that rise in advance.
9. The order in which any work list gives its items changes no amount.
10. With `agreed_promises` given, nothing in `promises` changes an agreed contribution or share.
11. Unless money moves through two backers or more, renaming items moves only odd pennies. But an odd penny
    can put an item in a request, so a name can decide more with a plain yes, or where that penny is all that
    an earlier revision left to ask.
12. Nothing in a later revision changes an earlier one's figures.
13. A backer that has answered or declined isn't asked again in that revision.
14. If nobody has replied, and then everyone who is asked says yes, no contribution changes, and both gaps
    are the owner's gap that the statement showed.
15. Only a revision's own `"yes": true` answers are filled in from its statement. Any other answer counts
    just as it's written.
16. The owner is always told when a backer who said a plain yes today could pay more straight toward a gap.
17. The owner is always told when an unasked backer's contribution would differ if nobody consents.
18. If nobody was left to ask in a revision, a share that's withdrawn in the next is the one on its last
    statement, so long as each refusal was carried over as an answer.

## Other rules
- A backer's money is tied to items only by its terms. The agreed order fixes how much each backer
  gives, but an earlier backer's money moves to other work that it covers if that lets a later one pay.
  This shrinks the owner's gap, and can raise what a "whatever is left" backer pays.
- Money moves through two backers or more only once no earlier backer can move straight to a gap, and then
  through as few as it can. Among equal ways, the later backer takes the first item by name, and the
  earliest backer on that item moves first.
- A withdrawn share is the share as it lies in the agreed budget after any moves. So two identical grants
  can lose different sums, since the earlier one moves first.
- Any rise needs consent, even within the cap, and so does any money put toward new or changed work. A
  promise can allow either in advance, and an answer can accept either.
- A backer's limit runs through the whole restoration. In each revision it falls by the shares taken off and
  follows any change in `allows_rise`, stopping at 0. Only then does it rise to a higher `up_to`, so
  `allows_rise` isn't added to that sum. But a later change in `allows_rise` moves the raised limit.
- In an earlier revision, everyone but a newcomer is held to its limit and to agreed or accepted work.
- Work that a backer hasn't accepted still needs its consent under a new name. Work that changes back to what
  was first agreed has changed again, and an item that's dropped and later listed again is new.
- Excluding an item by name excludes all its later replacements, even if the exclusion was added after them,
  and even if a replacement is dropped and later listed again under the same name.
- An answer may name an item that needs no consent, which changes nothing. One with no `yes`, no `up_to` and no
  items, or an empty list of them, is marked as declining. "Has answered" and "has declined" aren't in the JSON.
- A yes accepts only the new or changed items in its request. So the backer is still asked, in a later revision,
  about one that it had no share of. A yes from a backer who was asked for nothing accepts nothing more.
- As with any answer, a backer who says yes is kept off the work that it hasn't accepted. So shares can lie
  differently from the statement's, and rarely a backer who hasn't replied is then asked about changed work.
- `beyond_yes` goes by the figures that are shown, in which everyone who is asked consents. It leaves out what a
  new answer would add to a match of that backer, and any room that moving others' money would make.
- A line that has both sums gives `beyond_yes` first, and ends with the one for if nobody consents.
- `"yes": null` is refused, and so is a `yes` beside `"items": []`. An `up_to` of null is the same as none.
  `"yes": false` is an answer, so its backer can't also be in `declined`.
- Matching money matches the recalculated contributions of the backers that it names, whether or not
  they've paid yet, and whatever work they pay for.
- A percentage is rounded down to the penny on each item, and a match on its total. Later backers or
  the owner pay the difference.
- A contribution is spread over its items in proportion to the room that each has. Where items have an
  equal claim to an odd penny, it goes to the first by name, comparing bytes. Results still list the
  items in the order that they were given. A backer's shares can have an odd penny from each spread and
  each move, and a match follows the odd penny of a share that's taken off.
- Items are matched between one list and the next by their exact names, or by `replaces`. Work has changed
  if its kind or treatment has, and not if only its cost has. So an item with `replaces` is changed work
  unless every item that it replaces was already a replacement of its kind.
- A share is listed as withdrawn if its item was dropped, or is no longer covered by the promise. The
  reason is `replaced` if the item is now a replacement, and the promise would cover it under its old name
  and treatment.
- A backer's promises are matched by its name, so the lists may differ in order. Results follow
  `promises`. An empty `agreed_promises` makes every backer a newcomer.
- If today's promise no longer covers an item that hasn't changed, that share is withdrawn as
  `reclassified`, and taken off like any other.
- A backer in `declined` refuses a rise and changed work together. To accept one, it gives an answer.
- The gap without consent isn't a worst case. A backer who declines can leave room for a matched donor,
  so that gap can be the smaller one, and if only some decline, the gap can be above both.
- Only backers' payments are recorded. The gap is the owner's whole part, whatever the owner has paid.
- Besides what README.md lists, these are refused: an unknown field, kind, item or backer; two promises
  from one backer; an item twice in one list; two kinds, backers or items (in any lists) whose names
  differ only in case, spacing or how an accent was typed; a match of anyone but an earlier backer; more
  returned to a backer than it paid; and a total above 92,233,720,368,547,758.07, for a work list or for
  a backer's payments less its returns.
- A refusal has no number if the mistake is in the agreed budget or today's revision. An item that's spelled
  two ways is blamed on the first list that has the second spelling.
