# Notes

## Open questions
None.

## Rules that must always hold
1. No backer pays beyond its cap, or more than its terms call for.
2. No backer pays for work that it excludes.
3. Contributions and the owner's gap add up exactly to the revised cost, for each item and in all.
4. When replacing a part makes it ineligible for a repair grant, that grant's share is withdrawn.
5. After its top-up or repayment, each backer has paid exactly its contribution.
6. No backer is charged more than it agreed, or for changed work, without being asked or having
   allowed it.
7. Backers pay in the agreed order, and each gives all that its terms call for if the work has room.
8. A share that's withdrawn for a replaced or reclassified part never pays for other work, unless its
   backer is asked or allowed that rise in advance.

## Other rules
- A backer's money is tied to items only by its terms. The agreed order fixes how much each backer
  gives, but an earlier backer's money moves to other work that it covers if that lets a later one pay.
  This shrinks the owner's gap, and can raise what a "whatever is left" backer pays.
- Any rise needs consent, even within the cap, and so does any money put toward new or changed work. A
  promise can allow either in advance.
- Matching money matches the recalculated contributions of the backers that it names, whether or not
  they've paid yet, and whatever work they pay for.
- A percentage is rounded down to the penny on each item, and a match on its total. Later backers or
  the owner pay the difference.
- A contribution is spread over its items in proportion to the room that each has. The order of a work
  list can change which item a backer's money is shown against, and so what it's asked about, but not
  its total.
- Items are matched between the two lists by their exact names, so a renamed item is one that was
  dropped and one that's new. Work has changed if its kind or treatment has, and not if only its cost has.
- A share is listed as withdrawn if its item was dropped, or is no longer covered by the promise.
- The agreed contributions are worked out from today's promises and the agreed work. So a backer who
  joins later should go last in the order, where it changes nobody else's agreed contribution.
- A backer declines a rise and changed work together. To accept one, it allows that in its promise.
- Only backers' payments are recorded. The gap is the owner's whole part, whatever the owner has paid.
- These are refused: an unknown field, kind, item or backer; two promises from one backer; an item twice
  in one list; a match of anyone but an earlier backer; more returned to a backer than it paid; and a
  total above 92,233,720,368,547,758.07.
