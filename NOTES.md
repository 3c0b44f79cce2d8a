# Notes

## Open questions
SPEC.md is a brief, so these were decided here. Each one moves money, and the owner should confirm it.

1. **May a withdrawn share go to other work?** Yes. The grant pays nothing for the replaced part, and
   is then recalculated. A fixed or capped grant that has other repairs to pay for may fall by less
   than the share that was withdrawn.
2. **Is a backer's money tied to particular items?** Only by its terms. The agreed order fixes how much
   each backer gives, but an earlier backer's money moves to other work that it covers if that lets a
   later one pay. This shrinks the owner's gap, and can raise what a "whatever is left" backer pays.
3. **What needs consent?** Any rise above the agreed contribution, even within the cap, and any money
   put toward new or changed work. A promise can allow either in advance.
4. **What does matching money match?** The recalculated contributions of the backers that it names,
   whether or not they've paid yet, and whatever work they pay for.

## Rules that must always hold
1. No backer pays beyond its cap, or more than its terms call for.
2. No backer pays for work that it excludes.
3. Contributions and the owner's gap add up exactly to the revised cost, for each item and in all.
4. When replacing a part makes it ineligible for a repair grant, that grant's share is withdrawn.
5. After its top-up or repayment, each backer has paid exactly its contribution.
6. No backer is charged more than it agreed, or for changed work, without being asked or having
   allowed it.
7. Backers pay in the agreed order, and each gives all that its terms call for if the work has room.
