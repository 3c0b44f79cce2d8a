#!/usr/bin/env python3
"""Checks that an appeal's time grows in step with its backers, unless money moves along chains."""
import itertools

from command import resettle_timed


def donors(count):
    return [{"backer": f"donor {n}", "terms": {"type": "fixed", "sum": 20}} for n in range(count)]


def wheels(count):
    return [{"name": "Wheels", "kind": "movement", "treatment": "repair", "cost": count * 30}]


def paid_in_parts(count):
    promises = donors(count)
    payments = [{"backer": each["backer"], "amount": 5} for each in promises] * 4
    return {"promises": promises, "payments": payments}


def matched_by_employers(count):
    gifts = donors(count // 2)
    matches = [
        {"backer": f"employer {n}", "terms": {"type": "matching", "of": [gift["backer"]]}}
        for n, gift in enumerate(gifts)
    ]
    return {"promises": gifts + matches}


def half_joined_later(count):
    return {"promises": donors(count), "agreed_promises": donors(count)[::-2]}


def answered_twice(count):
    answers = [{"backer": each["backer"], "up_to": 25, "items": ["Wheels"]} for each in donors(count)]
    earlier = {"work": wheels(count), "promises": donors(count), "answers": answers[::-1]}
    return {"promises": donors(count), "answers": answers, "earlier_revisions": [earlier]}


def said_yes_twice(count):
    answers = [{"backer": each["backer"], "yes": True} for each in donors(count)]
    earlier = {"work": wheels(count), "promises": donors(count), "answers": answers[::-1]}
    return {"promises": donors(count), "answers": answers, "earlier_revisions": [earlier]}


def plain(fields):
    """The wheels are as agreed, and the backers leave a third of their cost."""

    def appeal(count):
        work = wheels(count)
        restoration = {"kinds": ["movement"], "agreed_work": work, "revised_work": work, "payments": []}
        return {**restoration, **fields(count)}, count * 10

    return fields.__name__, appeal


habits = ["is silent", "says yes", "says no", "funds repairs", "funds one part"]


def replaced(first, second):
    """Four parts of six are replaced. Each half of the backers has a habit, and many find no room."""

    def appeal(count):
        agreed = [{**wheels(count)[0], "name": f"Part {n}", "cost": count * 5} for n in range(6)]
        revised = [{**item, "treatment": "replacement"} for item in agreed[:4]] + agreed[4:]
        promises, answers = donors(count), []
        for n, promise in enumerate(promises):
            habit = first if n < count // 2 else second
            if habit.startswith("says"):
                answers.append({"backer": promise["backer"], "yes": habit == "says yes"})
            elif habit == "funds repairs":
                promise["covers"] = {"treatments": ["repair"]}
            elif habit == "funds one part":
                promise["covers"] = {"treatments": ["repair"], "except_items": [f"Part {4 + n % 2}"]}

        earlier = [{"work": revised, "promises": promises, "answers": answers}]
        restoration = {"kinds": ["movement"], "agreed_work": agreed, "revised_work": revised, "payments": []}
        return {**restoration, "promises": promises, "answers": answers, "earlier_revisions": earlier}, None

    return f"one half {first}, the other {second}", appeal


def cpu_seconds(appeal, count):
    restoration, gap = appeal(count)
    settlement, seconds = resettle_timed(restoration)
    assert gap is None or settlement["gap"] == gap
    assert sum(backer["paid"] for backer in settlement["backers"]) == len(restoration["payments"]) * 5
    return seconds


plain_fields = [paid_in_parts, matched_by_employers, half_joined_later, answered_twice, said_yes_twice]
appeals = [(*plain(fields), 80_000) for fields in plain_fields]
appeals += [(*replaced(*halves), 20_000) for halves in itertools.product(habits, habits)]

# One large appeal is timed against twenty small ones, so the machine's speed doesn't matter. A search
# of a whole list for each backer would take some twenty times as long.
too_slow = []
for name, appeal, count in appeals:
    small = sum(cpu_seconds(appeal, count // 20) for _ in range(20))
    large = cpu_seconds(appeal, count)
    print(f"{name}: {large:.2f} s for {count:,} backers, and {small:.2f} s for 20 x {count // 20:,}")
    if large > 6 * small:
        too_slow.append(name)

assert not too_slow, too_slow
