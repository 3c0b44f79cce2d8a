#!/usr/bin/env python3
"""Checks that a large appeal takes seconds when half its parts are replaced, and nobody has replied."""
from command import resettle_timed


def check(count, earlier_count):
    agreed = [{"name": f"Part {n}", "kind": "clock", "treatment": "repair", "cost": count} for n in range(30)]
    revised = [{**item, "treatment": "replacement"} for item in agreed[:15]] + agreed[15:]
    donors = [{"backer": f"Donor {n}", "terms": {"type": "fixed", "sum": 30}} for n in range(count)]
    restoration = {
        "kinds": ["clock"],
        "promises": donors,
        "agreed_work": agreed,
        "revised_work": revised,
        "earlier_revisions": [{"work": revised, "promises": donors}] * earlier_count,
    }

    settlement, seconds = resettle_timed(restoration)
    print(f"{count:,} donors and {earlier_count} earlier revisions: {seconds:.2f} s")
    assert seconds < 10

    assert len(settlement["backers"]) == count
    assert all(backer["contribution"] == 30 and "consent" in backer for backer in settlement["backers"])
    assert (settlement["gap"], settlement["gap_without_consent"]) == (0, count * 15)


check(80_000, 0)
check(20_000, 10)
