#!/usr/bin/env python3
"""Reclaims the account with the largest merges of all, in a full store. Building it takes over a minute.

    stet build && program=$PWD/tmp/main script=$PWD/slow/most_removals.py
    (cd "$(mktemp -d)" && PROGRAM=$program PORT=8090 "$script")
"""
import sys
from pathlib import Path

sys.path.insert(0, str(Path(__file__).parent.parent / "test"))

from full_store import at_home, at_work, expect_same_as_with_room, stop
from people import fill, merge
from service import STAFF, call, for_each


def most_removals():
    """Each identity has removed 900 settings of its own helpers, and a merge remembers those too."""
    work, others = at_work(), [at_home() for _ in range(9)]

    def remove_most(person):
        helpers = [at_home() for _ in range(9)]
        merges = [merge(person, helper)["id"] for helper in helpers]
        for helper in helpers:
            for name in fill(helper, ""):
                call(person["token"], "DELETE /me/settings/{}", name)
        for made in merges:
            call(STAFF, "POST /merges/{}/split", made)

    for_each(remove_most, [work] + others)
    for other in others:
        merge(work, other)
    return [work], others


try:
    expect_same_as_with_room([most_removals])
finally:
    stop()
