# Notes

## Open questions
1. **Which share is withdrawn from a backer whose money moved over for a later one?** Its share as it
   lies in the agreed budget after the move. Money that could move to several items goes to the first
   by name that has room. Say that a repair grant has 30 on each of Dial, Hands and Wheels, and a later
   donor pays for all of the Dial. The grant's 30 moves to the Hands, so replacing the Wheels withdraws
   30, but replacing the Hands withdraws 60. The owner may prefer it spread in proportion.

## Rules that must always hold
1. No backer pays beyond its cap, or more than its terms call for.
2. No backer pays for work that it excludes.
3. Contributions and the owner's gap add up exactly to the revised cost, for each item and in all.
4. When replacing a part makes it ineligible for a repair grant, that grant's share is withdrawn.
5. After its top-up or repayment, each backer has paid exactly its contribution.
6. No backer is charged more than it agreed, or for changed work, without being asked or having
   allowed it.
7. Backers pay in the agreed order, and each gives all that its terms call for if the work has room.
8. A share that's withdrawn for a replaced or reclassified part never pays for other work, unless its
   backer is asked or allowed that rise in advance.
9. The order in which either work list gives its items changes no amount.

## Other rules
- A backer's money is tied to items only by its terms. The agreed order fixes how much each backer
  gives, but an earlier backer's money moves to other work that it covers if that lets a later one pay.
  This shrinks the owner's gap, and can raise what a "whatever is left" backer pays.
- Money moves over through as few backers as it can. Among equal ways, the later backer takes the first
  item by name, and the earliest backer on that item moves first.
- Any rise needs consent, even within the cap, and so does any money put toward new or changed work. A
  promise can allow either in advance.
- Matching money matches the recalculated contributions of the backers that it names, whether or not
  they've paid yet, and whatever work they pay for.
- A percentage is rounded down to the penny on each item, and a match on its total. Later backers or
  the owner pay the difference.
- A contribution is spread over its items in proportion to the room that each has. Where items have an
  equal claim to an odd penny, it goes to the first by name, comparing bytes. Results still list the
  items in the order that they were given.
- Items are matched between the two lists by their exact names, so a renamed item is one that was
  dropped and one that's new. Work has changed if its kind or treatment has, and not if only its cost has.
- A share is listed as withdrawn if its item was dropped, or is no longer covered by the promise.
- The agreed contributions are worked out from today's promises and the agreed work. So a backer who
  joins later should go last in the order, where it changes nobody else's agreed contribution. It can
  still move another backer's money between items, and so change what's withdrawn from that backer.
- A backer declines a rise and changed work together. To accept one, it allows that in its promise.
- Only backers' payments are recorded. The gap is the owner's whole part, whatever the owner has paid.
- These are refused: an unknown field, kind, item or backer; two promises from one backer; an item twice
  in one list; two kinds, backers or items (in either list) whose names differ only in case, spacing or
  how an accent was typed; a match of anyone but an earlier backer; more returned to a backer than it
  paid; and a total above 92,233,720,368,547,758.07, for a work list or for a backer's payments less its
  returns.
