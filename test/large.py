#!/usr/bin/env python3
"""Resettles a public appeal of 1,000 backers and 200 items, and checks the rules on the output."""
import random

from command import resettle

rng = random.Random(1)
kinds = [f"kind {n}" for n in range(20)]
agreed = [
    {"name": f"item {n}", "kind": kinds[n % 20], "treatment": "repair", "cost": rng.randint(100, 9999)}
    for n in range(200)
]
revised = [
    {**item, "treatment": "replacement", "cost": item["cost"] * 2} if rng.random() < 0.3 else item
    for item in agreed
]

# The unrestricted gifts come first, so the repair grants have to move them out of the way.
promises = [{"backer": f"donor {n}", "terms": {"type": "fixed", "sum": 1200}} for n in range(500)]
promises += [
    {
        "backer": f"grant {n}",
        "terms": {"type": "remainder"},
        "cap": 1500,
        "covers": {"kinds": rng.sample(kinds[:15], 2), "treatments": ["repair"]},
    }
    for n in range(500)
]

restoration = {"kinds": kinds, "promises": promises, "agreed_work": agreed, "revised_work": revised}
settlement = resettle(restoration)
backers = settlement["backers"]

for at, item in enumerate(revised):
    assert sum(backer["shares"][at] for backer in backers) + settlement["gaps"][at] == item["cost"]

for promise, backer in zip(promises[500:], backers[500:]):
    assert backer["contribution"] == sum(backer["shares"]) <= promise["cap"]
    for item, share in zip(revised, backer["shares"]):
        is_covered = item["treatment"] == "repair" and item["kind"] in promise["covers"]["kinds"]
        assert is_covered or share == 0

# The gifts are all taken, and the grants pay for all the work that they cover.
grant_work = sum(i["cost"] for i in revised if i["treatment"] == "repair" and i["kind"] in kinds[:15])
assert all(backer["contribution"] == 1200 for backer in backers[:500])
assert settlement["gap"] == sum(item["cost"] for item in revised) - 500 * 1200 - grant_work

# The same revision is made ten times, and nobody answers. So each time the owner is left the gap
# without consent, no share is withdrawn again, and today's figures are as they were.
repeated = resettle({**restoration, "earlier_revisions": [{"work": revised, "promises": promises}] * 10})
history = repeated["history"]
assert [each["gap"] for each in history] == [settlement["gap_without_consent"]] * 10
assert [b["withdrawn"] for b in history[0]["backers"]] == [b["withdrawn"] for b in backers]
assert not any(backer["withdrawn"] for each in history[1:] + [repeated] for backer in each["backers"])
for again, backer in zip(repeated["backers"], backers):
    assert (again["shares"], again.get("consent")) == (backer["shares"], backer.get("consent"))

# Everyone who is asked says yes, so the statement's contributions and its gap stand.
answers = [{"backer": backer["backer"], "yes": True} for backer in backers if "consent" in backer]
assert len(answers) >= 500
agreed_to = resettle({**restoration, "answers": answers})
assert [b["contribution"] for b in agreed_to["backers"]] == [b["contribution"] for b in backers]
assert agreed_to["gap"] == agreed_to["gap_without_consent"] == settlement["gap"]
