#!/usr/bin/env python3
"""Checks that an appeal's time grows in step with its backers, when nobody's money has to move."""
import json
import os
import resource
import subprocess


def donors(count):
    return [{"backer": f"donor {n}", "terms": {"type": "fixed", "sum": 20}} for n in range(count)]


def wheels(count):
    return [{"name": "Wheels", "kind": "movement", "treatment": "repair", "cost": count * 30}]


def paid_in_parts(count):
    promises = donors(count)
    payments = [{"backer": each["backer"], "amount": 5} for each in promises] * 4
    return {"promises": promises, "payments": payments}


def matched_by_employers(count):
    gifts = donors(count // 2)
    matches = [
        {"backer": f"employer {n}", "terms": {"type": "matching", "of": [gift["backer"]]}}
        for n, gift in enumerate(gifts)
    ]
    return {"promises": gifts + matches}


def half_joined_later(count):
    return {"promises": donors(count), "agreed_promises": donors(count)[::-2]}


def answered_twice(count):
    answers = [{"backer": each["backer"], "up_to": 25, "items": ["Wheels"]} for each in donors(count)]
    earlier = {"work": wheels(count), "promises": donors(count), "answers": answers[::-1]}
    return {"promises": donors(count), "answers": answers, "earlier_revisions": [earlier]}


def said_yes_twice(count):
    answers = [{"backer": each["backer"], "yes": True} for each in donors(count)]
    earlier = {"work": wheels(count), "promises": donors(count), "answers": answers[::-1]}
    return {"promises": donors(count), "answers": answers, "earlier_revisions": [earlier]}


def cpu_seconds(appeal, count):
    work = wheels(count)
    restoration = {
        "kinds": ["movement"],
        "agreed_work": work,
        "revised_work": work,
        "payments": [],
        **appeal(count),
    }
    text = json.dumps(restoration).encode()
    before = resource.getrusage(resource.RUSAGE_CHILDREN).ru_utime
    run = subprocess.run([os.environ["PROGRAM"], "--json"], input=text, capture_output=True, check=True)
    seconds = resource.getrusage(resource.RUSAGE_CHILDREN).ru_utime - before

    settlement = json.loads(run.stdout)
    assert settlement["gap"] == count * 10
    assert sum(backer["paid"] for backer in settlement["backers"]) == len(restoration["payments"]) * 5
    return seconds


# One large appeal is timed against twenty small ones, so the machine's speed doesn't matter. A search
# of a whole list for each backer would take some twenty times as long.
too_slow = []
for appeal in [paid_in_parts, matched_by_employers, half_joined_later, answered_twice, said_yes_twice]:
    small = sum(cpu_seconds(appeal, 4_000) for _ in range(20))
    large = cpu_seconds(appeal, 80_000)
    print(f"{appeal.__name__}: {large:.2f} s for 80,000 backers, and {small:.2f} s for 20 x 4,000")
    if large > 6 * small:
        too_slow.append(appeal.__name__)

assert not too_slow, too_slow
