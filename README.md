# Restoration Overrun Shared

Several backers promise money for a restoration, each on its own terms. Then the work changes, and the agreed
budget no longer holds. This library works out what each backer now pays, who owes a top-up or is due a
repayment, who has to be asked first, and what gap is left for the owner. A small command runs it on a JSON file.

## A first restoration

A clock's wheels and dial were to be repaired for 14,000. A Fund promised 7,000 for repairs, and has paid it. The
Town promised whatever is left, and will pay up to 500 more without being asked. Now the wheels have to be
replaced, for 9,500. Save this as clock.json:

```json
{
  "kinds": ["movement", "dial"],
  "promises": [
    {"backer": "Fund", "terms": {"type": "fixed", "sum": 7000}, "covers": {"treatments": ["repair"]}},
    {"backer": "Town", "terms": {"type": "remainder"}, "allows_rise": 500}
  ],
  "agreed_work": [
    {"name": "Wheels", "kind": "movement", "treatment": "repair", "cost": 6000},
    {"name": "Dial", "kind": "dial", "treatment": "repair", "cost": 8000}
  ],
  "revised_work": [
    {"name": "Wheels", "kind": "movement", "treatment": "replacement", "cost": 9500},
    {"name": "Dial", "kind": "dial", "treatment": "repair", "cost": 8000}
  ],
  "payments": [{"backer": "Fund", "amount": 7000}],
  "answers": []
}
```

Build the command, and run it on that file:

    stet build
    tmp/main clock.json

It prints this statement:

```text
Agreed cost             14,000.00
Revised cost            17,500.00
Owner's gap                  0.00
Gap if nobody consents   9,500.00

Backer    Agreed    Revised      Paid     Top-up  Repayment
Fund    7,000.00   7,000.00  7,000.00          -          -  if it consents
Town    7,000.00  10,500.00      0.00  10,500.00          -  if it consents

Withdrawn shares
  Fund  3,000.00  for Wheels, now to be replaced

Consent needed
  Fund  3,000.00  more than it agreed or allowed, after taking off 3,000.00 in withdrawn shares
  Town  3,000.00  more than it agreed or allowed
  Town  9,500.00  toward Wheels, which is new or changed

Who pays for what
  Wheels (movement, replacement)  9,500.00
    Town                          9,500.00
  Dial (dial, repair)             8,000.00
    Fund                          7,000.00
    Town                          1,000.00
```

The Fund pays only for repairs, so its 3,000 share of the wheels is withdrawn. The dial has room for that money,
but the Fund has to be asked before it's spent there. The Town has to be asked too, both about a rise and about
the changed work. The figures assume that both will consent. If neither does, the owner has to find 9,500.

Suppose that the Fund says no and the Town says yes. Put their answers in the file, and run it again:

```json
"answers": [{"backer": "Fund", "yes": false}, {"backer": "Town", "yes": true}]
```

The statement now begins:

```text
Agreed cost   14,000.00
Revised cost  17,500.00
Owner's gap    3,000.00

Backer    Agreed    Revised      Paid     Top-up  Repayment
Fund    7,000.00   4,000.00  7,000.00          -   3,000.00  has declined
Town    7,000.00  10,500.00      0.00  10,500.00          -  has answered; 3,000.00 more needs a new answer
```

The Fund gets its 3,000 back. The Town said yes to the 10,500 that it was shown, so the owner is left a gap, and
is told that the Town's promise could cover it. If the Town then agrees to 13,500, write that in place of its yes:

```json
"answers": [{"backer": "Fund", "yes": false}, {"backer": "Town", "up_to": 13500, "items": ["Wheels"]}]
```

That closes the gap:

```text
Agreed cost   14,000.00
Revised cost  17,500.00
Owner's gap        0.00

Backer    Agreed    Revised      Paid     Top-up  Repayment
Fund    7,000.00   4,000.00  7,000.00          -   3,000.00  has declined
Town    7,000.00  13,500.00      0.00  13,500.00          -  has answered
```

examples/tower-clock.json is a larger restoration, with a percentage, caps and matching money. Its statement is
in examples/tower-clock.txt.

## What can catch you out

These all follow from the rules further down, but are easy to miss.

- A yes covers later edits to its revision. If you raise a cost afterward, the backer pays more unasked. A written
  answer, with `up_to` and `items`, fixes the sum.
- Accepting an item accepts any share of it, up to the backer's limit, which is the most that it pays unasked. An
  `up_to` below that limit changes nothing.
- A newcomer is never asked in the revision that it joins, however its sum grows. And once a backer has accepted a
  replacement, a second replacement of the same kind needs no consent, whatever it is.
- A revision in between can shrink or cancel a withdrawal, since the share that's withdrawn is the one in the
  revision just before. So can forgetting `agreed_promises` when a promise is added or changed.
- A part that's listed under another name without `replaces` counts as dropped, even if the difference in the name
  is invisible. Its shares may then pay for other work unasked. A repair that's left in the list at 0 withdraws
  nothing.
- Only one item may replace a part. If several take its place, an exclusion of the part by name reaches only the
  one with `replaces`, so exclude the others by name too.
- An empty `kinds` in `covers` means no work. To cover every kind, leave it out.
- The gap if nobody consents is no worst case. If only some backers decline, the gap can be above both of those
  that were shown, and a contribution that looked final can change.

## The command

`tmp/main FILE` prints a statement, and `tmp/main --json FILE` prints the same figures as JSON. With no file, the
command reads standard input.

It exits with 1 for a mistake in the restoration, with 2 for a bad option or a file that can't be read, and with
3 if its output was lost. If a pipe's reader stops early, as `head` does, it ends quietly by SIGPIPE, like other
commands.

## Writing a restoration

Amounts are in one currency, with up to two decimal places. A restoration has these fields:

| Field | Holds |
|-|-|
| `kinds` | Every kind of work that you name, so that a misspelled one is caught |
| `promises` | Today's promises, one for each backer, in the agreed order |
| `agreed_promises` | Optional. The promises, in order, as they stood when the work was agreed. Without it, the first revision's stand for them |
| `agreed_work`, `revised_work` | Items, each with a `name`, a `kind`, a `cost` and a `treatment`: `repair`, `replacement` or `other`. A revised item may have `replaces`, as below |
| `payments` | Optional. Each has a `backer` and an `amount`, which is negative for money already returned |
| `declined` | Optional. The backers who have refused their consent |
| `answers` | Optional. What backers have accepted of today's revision, as below |
| `earlier_revisions` | Optional. The revisions between the agreed work and today's, oldest first, as below |

### Promises

A promise has a `backer` and one of these `terms`:

| Terms | The backer pays |
|-|-|
| `{"type": "percentage", "percent": 50}` | That much of each item that it covers |
| `{"type": "fixed", "sum": 2000}` | That sum |
| `{"type": "matching", "of": ["Ann"], "percent": 100}` | That much of what those earlier backers contribute |
| `{"type": "remainder"}` | Whatever is left of the work that it covers |

It pays less if earlier backers have left too little of that work. A promise may also have:

| Field | Means |
|-|-|
| `cap` | The most that it will ever pay |
| `covers` | The work that it's for: only these `kinds` and `treatments`, and not these `except_kinds` or `except_items`. A repair grant has `{"treatments": ["repair"]}`. By default it covers everything |
| `allows_rise` | How large a rise it will pay without being asked. The default is 0 |
| `allows_changed_work` | Whether it will pay for new or changed work without being asked. The default is false |

Backers pay in the agreed order. Where a later backer needs room, earlier backers who can move straight to items
with a gap do so in that order, each as far as it can and is needed. Each one's money leaves the items in
proportion to what the later backer could take over from it, and fills the others in proportion to its room. Then
the items' names decide only odd pennies. But where money has to move through two backers or more, it goes by the
order of those names, so a name can still decide a share, and what's withdrawn.

### Replaced parts

If an item continues but a promise no longer covers it, because it was replaced or reclassified, the backer's
share of it is withdrawn, and is taken off what the backer has agreed to. A share of a dropped item is listed as
withdrawn too, but isn't taken off.

An item continues if it keeps its `name`, or if a new item names it in `replaces`:

    {"name": "New wheels", "kind": "movement", "treatment": "replacement", "cost": 9500, "replaces": ["Wheels"]}

The Wheels then continue as New wheels, just as if they had kept their name. A withdrawal gives the old
name, and a promise that excludes the old item by name excludes its replacement too. Without `replaces`,
an item that's missing from the revised list is dropped. Where only some of an item is replaced, split the
agreed item in two, and replace one of them.

Only an item that's new in the revised list, with the treatment `replacement`, may replace anything. Each
name has to be in the agreed list, absent from the revised list, and replaced only once.

### Promises that came later

If any promise was added or changed after the work was agreed, give `agreed_promises`. The agreed
contributions and shares come from those alone. Everything else comes from `promises`, including what's
covered now and what's allowed in advance.

- A backer that's only in `promises` is a newcomer, who promised for the revised work. Its agreed contribution
  is 0, it's never asked, it can't answer or be in `declined`, and it still pays if nobody consents.
- Any other backer's rise needs consent, even if it raised its own promise. It records that in `allows_rise`,
  or in an answer.
- A backer that has left stays in `promises` with a `cap` of 0, so that its repayment shows. One that's only
  in `agreed_promises` is refused.

## Consent

A backer's limit is the most that it pays unasked. That's its agreed contribution, less the shares that were taken
off, plus its `allows_rise`. Anything above the limit is a rise that needs consent, even within the cap, and even
with `allows_changed_work`. Money toward new or changed work needs consent too, unless the promise allows that.

The figures assume that everyone who is asked will consent, and `gap_without_consent` is the owner's gap if nobody
does. A backer in `declined` refuses both the rise and the changed work. It's held to what it would pay unasked,
and the rest falls to the others, or to the owner.

So a top-up or a repayment can hang on another backer's consent. If a backer isn't asked, and would contribute
another sum if nobody consents, its result has that sum as `without_consent`. That goes for newcomers too, and
for those who have answered or declined. Its line ends "6,000.00 if nobody consents", after a semicolon if it has
another mark.

### A plain yes

Most backers who are asked simply say yes:

    "answers": [{"backer": "Town", "yes": true}]

That consents to the backer's request, both the rise and the new or changed work, just as if you had copied
its revised sum and those items from the statement. A backer who was asked for nothing may say yes too.
`"yes": false` is the same as declining.

A yes is to the statement from before anyone replied, and can't name another. So if another backer declines, it
doesn't stretch to cover the difference. That statement is worked out afresh from the revision's work and
promises, so if you change those after a yes, start a new revision, as below.

You're told when one of today's yeses falls short. If the backer's terms, cap and exclusions would let it pay
more toward today's gaps, with nobody else's money moving, its result has that sum as `beyond_yes`, and its line
ends "has answered; 2,000.00 more needs a new answer". Each backer's sum is found alone, so two may overlap.
Ask the backer again, and record its new answer with `up_to` and `items`, in place of the yes. Give its whole
sum and all the items that it accepts, and not just the extra ones.

An odd penny can put an item in a request, and the items' names decide where odd pennies go. So with a yes, a
name can decide more than pennies.

### A written answer

To accept something else, or the request in a later statement, give the sum and the items in place of `yes`.
"For the wheels, up to 12,000" is written:

    "answers": [{"backer": "Town", "up_to": 12000, "items": ["Wheels"]}]

`up_to` is the most that the backer will pay in all, and becomes its limit if it's higher. `items` has the new or
changed items that it accepts. Both are optional, and an answer with only a `backer` is the same as declining.

A backer that has answered isn't asked again in that revision. In both gaps, it's held to its limit and to
agreed or accepted work, and its terms, cap and exclusions still bind. The statement ends its line with
"has answered" or "has declined".

These are refused: two answers from one backer in a revision, an answer from a newcomer or an unknown backer,
today's answer from a backer in `declined`, an accepted item that isn't in that revision's work, a `yes` that's
neither true nor false, and an answer with `yes` and also `up_to` or `items`.

## When the work changes again

Leave `agreed_work` as it is. Move the old `revised_work`, `promises` and `answers` to the end of
`earlier_revisions`, and give today's in their place. Carry each refusal in `declined` over to that revision's
answers, as `"yes": false`, and start `declined` afresh. Keep `replaces` only in the revision that made the
replacement.

    "earlier_revisions": [{"work": […], "promises": […], "answers": […]}]

- If an earlier revision's statement, with its answers, asks nobody, its shares stand. So a share that's
  withdrawn next is the one on that statement.
- Otherwise, silence isn't consent. The revision is settled as today's would be if everyone who hasn't answered
  declined, and its newcomers pay. That can place the shares differently, even if all that was left to ask
  about was an odd penny.
- Each revision starts from the one before. Wherever this page says "agreed" of a cost, a contribution, a
  share or a list, it then means that one's. Anyone may be asked for more, whatever it answered before.
- A limit runs through the whole restoration. It starts as the backer's contribution, in the agreed budget or
  the revision that it joined, plus `allows_rise`. In each later revision it falls by the shares taken off,
  and then rises to a higher `up_to`. A smaller bill doesn't lower it. If `allows_rise` changes, the limit
  changes by the difference, but never goes below 0.
- A new or changed item needs a backer's consent until the backer accepts it in an answer, or allows changed
  work or joins while it's listed. If it changes again, it needs consent again.
- A yes in an earlier revision is to that revision's statement, and carries on as any other answer does.
- Excluding an item by name excludes all its later replacements. `except_items` may name an item of any list.
- `payments` stays one list, and is squared against today's contributions.

The results then have a `history`. For each earlier revision it gives the `cost`, the `gap` and the `backers`,
each with just `backer`, `contribution` and `withdrawn`. The statement ends with the same figures.

Each revision's lists are checked against the one before, and a refusal names an earlier revision by its
number, from 1.

## The library

To use it in your own project, add this folder under a scope of your choice, and then write
`import parish/resettlement`:

    stet add THIS_FOLDER parish/resettlement

resettlement.stet lists all that it offers, and it does no input or output. `resettle` takes a
`Restoration`, and returns a `Settlement` or fails with a `Problem`. `write_statement` turns the result
into text. examples/library.stet is a whole program that uses it:

    stet build examples/library.stet -o tmp/library
    tmp/library

## How large an appeal can be

The time usually grows in step with the backers, whether or not they find room. With 30 items, 80,000 took under
a second, or 1 to 1.5 s once half the parts were replaced, however many had replied. 5,000 backers and 500 items
took under a second, though half found no room.

These shapes are slower:

- Where money has to move through two backers or more, the later backer searches all the earlier ones. If many
  do, twice the backers take four times as long. With 30 items, and a third of the backers doing so, 10,000 took
  about 15 s and 20,000 about a minute.
- Each move is spread over all the items, so it's slow if many later backers each move all the earlier ones.
  With 500 items, 250 grants that each took a whole item from 4,750 donors took about 50 s.
- A search that finds no room is made at most once for each item, but that adds up. With 500 items, 499 grants
  that each searched 4,500 percentages in vain took about 40 s.

Each earlier revision shares out the work once more, or twice if anyone was left to ask. With 80,000 backers and
30 items, ten of them took about 4 s, or 6 s with half the parts replaced and no answers. That took 1.5 s with
20,000 backers. 100 took about a second with 1,000 backers and 200 items. If a promise excludes an item by name,
twice the revisions can take four times as long, which only shows with thousands of them: 20,000 small ones
took 2 s.

A revision in which anyone says a plain yes shares out the work once more, however many say it.

## What's proved

`resettle` always ends, and doesn't crash unless it runs out of memory or stack. It refuses a
restoration just when that has a mistake in its names, its replacements, its answers, its payments or its
totals, as this page and NOTES.md list them. The rules below are proved for every settlement that it returns.

### Contributions

- No backer pays beyond its cap, its fixed sum, its percentage of an item or its match.
- No backer pays for work that it excludes, or for any later replacement of an item that it excludes by name.
  A repair grant pays nothing for a replaced part.
- No backer gives too little. In the agreed order, each gives the most that it could under any way of
  paying that keeps the promises, holds those who answered or declined to their limits and to accepted
  work, and has the earlier backers give the same.
- The contributions to the agreed work follow that rule too. They and its shares come from the agreed promises
  and the agreed work alone.
- After its top-up or its repayment, and never both, each backer has paid exactly its contribution.
- If there's no earlier revision, and the work and the promises are identical to those agreed, no
  contribution changes, nobody is asked and nothing is withdrawn.

### The owner's gap

- Contributions and the gap add up exactly to the revised cost, for each item and in all.
- No item has a gap while a backer who hasn't answered or declined could pay a penny more toward it.
- The gap without consent is what the same rules leave if everyone but the newcomers is held to its limit
  and to accepted work. If nobody is asked, it equals the gap.
- A backer has `without_consent` just when it isn't asked and would contribute another sum then. It's that sum.

### Consent and withdrawals

- A newcomer has an agreed contribution of 0, loses no share and isn't asked. The rest of this list is about
  the others.
- A backer who isn't asked pays no more than its limit, and nothing toward new or changed work that it
  hasn't accepted. Limits and acceptance are as this page describes them, through any number of revisions.
- A backer's shares of items that continue, but are no longer covered, come off that limit. It may still pay
  as much as before, unasked, if the limit has room: from `allows_rise`, an answer or an earlier, smaller bill.
- The rise to ask for is exactly what it pays above the limit.
- A request lists just the backer's shares of work that it hasn't accepted. Nobody is asked about nothing,
  or asked again after answering or declining.
- A backer's list of withdrawals has one line for each of its agreed shares whose item was dropped or is
  no longer covered, with that amount and its reason, and no other lines.
- A repair grant's share of a replaced part is withdrawn and taken off, whether the part keeps its name or
  is named in `replaces`.

### Saying yes

Here "the first statement" is the revision's statement from before anyone replied.

- In any revision, a yes counts as an answer with the sum and the items that its backer pays if everyone
  consents. Every other answer counts just as it's written.
- Today's yes raises the backer's limit by exactly the rise in the first statement, and accepts just the new
  or changed items that it had a share of there.
- So whatever the others reply, it pays no more than the first statement showed, or than its old limit if
  that's higher. Within that, its share of an item that it accepted can grow.
- A backer has `beyond_yes` just when it said yes today, and its promise would let it pay a penny more toward
  an item with a gap. That's the most that it could add, if nobody else's money moved.
- If everyone who is asked in the first statement says yes, no contribution changes, and both gaps are the
  owner's gap that it showed. Shares can still move between items.

### Earlier revisions

- Each keeps its promises, and holds everyone but its newcomers to their limits and to accepted work. Within
  that, each backer in turn gives the most that it could, and withdrawals are listed as they are today.
- The history has those contributions and withdrawals, and they add up with its gap to its cost.
- If a statement asks nobody and has nobody in `declined`, and today's revision comes straight after it, today's
  withdrawals are of the shares on that statement. Between two earlier revisions, that's only tested.
- Nothing in a later revision changes an earlier one's figures in the history.
- A backer from the agreed budget who has never answered or allowed changed work, and isn't asked today, pays
  at most its first contribution plus today's `allows_rise`. It pays only for items with the kind and
  treatment of one that was first agreed, and under that name unless it's a replacement.

### Where the proofs stop

- The proofs know only the input, and not the statements that you sent. If you edit a revision's work or
  promises after a yes, the yes covers the new figures, and nobody is warned. And an earlier revision is
  settled afresh, so its shares can differ from its last statement's if you edit it, or leave out a refusal.
- A withdrawal is the share that the library itself placed, in the agreed budget or the revision before. Those
  shares are proved to keep the promises and to add up to the right contributions. Each single spread or
  straight move is proved to be in proportion, to within a penny. Where the money ends up is only tested.
- The proofs know a part only by its name or by `replaces`. Without `agreed_promises`, they take the first
  revision's promises to be those that were agreed.
- They end at the `Settlement`, and say nothing of the JSON, the statement or the command.
- They take Stet's own library as given, and don't limit how long a calculation takes.

## What's only tested

- Where each backer's money ends up is only tested: how it's spread, which item gets an odd penny, and whose money
  moves where for a later backer. A separate, slow model places the money itself, and every field of a
  settlement is compared with it on random restorations of up to 7 backers, about 6 items in a list and
  4 earlier revisions.
- Renaming items moves only odd pennies, unless money moves through two backers or more. That test has
  no answers or earlier revisions, and with those an odd penny, and so a name, can decide more, as above.
- The order in which any work list gives its items changes no amount.
- The right backers are marked as having answered or declined, and `"yes": false` gives the same settlement as
  declining.
- A refusal names the right mistake and the right revision, and names that differ only in case, spacing or how an
  accent was typed are taken to read alike.
- The JSON, the statement and the command are tested with up to 1,000 backers and 200 items, and on the example
  at the top of this page.
- The time grows in step with the backers and payments. That's tested with up to 80,000 backers while each finds
  room, and up to 20,000 when parts are replaced and many find none, or move others over. 80,000 donors who haven't
  replied to a replacement take under 10 s.
- Another project can add the library and call it.

## What's checked at run time

A value's own limits are checked as it's read or built: a name isn't blank, a cost, a cap or a sum isn't
negative, and a percentage of the work isn't over 100. So are the JSON's fields, where an unknown or a
repeated one is refused, as is a `yes` that isn't true or false, or has an empty `items` beside it. Indexes
and arithmetic in the statement and the command keep their guards.
