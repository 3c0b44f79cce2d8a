# Notes

## Rules that must always hold
1. No backer pays beyond its cap, more than its terms call for, or for work that it excludes.
2. Backers pay in the agreed order, and each gives all that its terms call for if the work has room.
3. Contributions and the owner's gap add up exactly to the revised cost, for each item and in all.
4. After its top-up or repayment, each backer has paid exactly its contribution.
5. When replacing a part makes it ineligible for a repair grant, that grant's share is withdrawn, whether the
   part keeps its name or is named in `replaces`. If nobody was left to ask in the revision before, it's the
   share on that revision's last statement, so long as each refusal was carried over as an answer.
6. However many revisions there are, no backer pays above its limit, or toward new or changed work that it
   hasn't accepted, without being asked. So a share that's withdrawn for a replaced or reclassified part pays
   for other work only if its backer is asked, has raised its limit in an answer, or allowed that rise in
   advance. A newcomer has accepted the work that's listed as it joins.
7. A backer that has answered or declined isn't asked again in that revision. Its answer counts just as it's
   written, except that a `"yes": true` is filled in from that revision's own statement.
8. If nobody has replied, and then everyone who is asked says yes, no contribution changes, and both gaps are
   the owner's gap that the statement showed.
9. The owner is always told when a backer who said a plain yes today could pay more straight toward a gap, and
   when an unasked backer's contribution would differ if nobody consents.
10. Nothing in a later revision changes an earlier one's figures. With `agreed_promises` given, nothing in
    `promises` changes an agreed contribution or share.
11. The order in which a work list gives its items changes no amount. Renaming items moves only odd pennies,
    unless money moves through two backers or more. But an odd penny can put an item in a request, so a name
    can decide more with a plain yes, or where that penny is all that an earlier revision left to ask. The
    owner accepts this, since a withdrawal that matches the last statement (rule 5) comes first.

## Other rules

Sharing out the work:

- A percentage is rounded down to the penny on each item, and a match on its total. Later backers or the owner
  pay the difference.
- Matching money matches the recalculated contributions of the backers that it names, whether or not they've
  paid yet, and whatever work they pay for. So it follows the odd penny of a share that's taken off, and a match
  of an empty list pays nothing.
- A contribution is spread over its items in proportion to the room that each has. Where items have an equal
  claim to an odd penny, it goes to the first by name, comparing bytes. A backer's shares can have an odd penny
  from each spread and each move.
- A backer's money is tied to items only by its terms, so it moves to other work that it covers if that lets a
  later backer pay. This shrinks the owner's gap, and can raise what a "whatever is left" backer pays.
- Money moves through two backers or more only once no earlier backer can move straight to a gap, and then
  through as few as it can. Among equal ways, the later backer takes the first item by name, and the earliest
  backer on that item moves first.

Withdrawals:

- A withdrawn share is the share as it lay after any moves. So two identical grants can lose different sums,
  since the earlier one moves first.
- The reason is `replaced` if the item is now a replacement, and the promise would cover it under its old name
  and treatment. Any other item that continues but isn't covered is `reclassified`, even if only the promise
  has changed.
- An exclusion by name reaches an item's replacements even if it was added after them, and even if a replacement
  is dropped and later listed again under the same name.

Consent:

- Work has changed if its kind or treatment has, and not if only its cost has. So an item with `replaces` is
  changed work unless every item that it replaces was already a replacement of its kind.
- Work that a backer hasn't accepted still needs its consent under a new name. Work that changes back to what
  was first agreed has changed again, and an item that's dropped and later listed again is new.
- A limit follows any change in `allows_rise` before it rises to a higher `up_to`, so `allows_rise` isn't added
  to that sum. But a later change in `allows_rise` moves the raised limit.
- An answer may name an item that needs no consent, which changes nothing. An `up_to` of null is the same as
  none. An answer with no `yes`, no `up_to` and an empty list of items is marked as declining.
- A yes accepts only what's in its request, which may be nothing. So the backer is still asked, in a later
  revision, about a changed item that it had no share of.
- A backer who says yes is kept off the work that it hasn't accepted. So shares can lie differently from the
  statement's, and rarely a backer who hasn't replied is then asked about changed work.

Results:

- Backers are matched by name, so two lists of promises may differ in order. Results follow `promises`, and list
  the items in the order that they were given. An empty `agreed_promises` makes every backer a newcomer.
- Only backers' payments are recorded. The gap is the owner's whole part, whatever the owner has paid.
- `beyond_yes` goes by the figures that are shown, in which everyone who is asked consents. It leaves out what a
  new answer would add to a match of that backer.
- The gap without consent can be the smaller one, since a backer who declines can leave room for a matched donor.
- "Has answered" and "has declined" aren't in the JSON.

Refusals:

- Besides what README.md lists, these are refused: an unknown field, kind, item or backer; two promises from one
  backer; an item twice in one list; two kinds, backers or items (in any lists) whose names differ only in case,
  spacing or how an accent was typed; a match of anyone but an earlier backer; a null `yes`; `"yes": false` from a
  backer who is also in `declined`; more returned to a backer than it paid; and a total above
  92,233,720,368,547,758.07, for a work list or for a backer's payments less its returns.
- A refusal has no number if the mistake is in the agreed budget or today's revision. An item that's spelled two
  ways is blamed on the first list that has the second spelling.
