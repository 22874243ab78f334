#!/usr/bin/env python3
"""A large acceptance takes about as long after a small one as it does with none before it."""
import os

from archive import Archive, analyze
from service import running_afresh

RECORDS = int(os.environ.get("RECORDS", 40_000))


def seconds_to_accept(has_trial):
    with running_afresh():
        archive = Archive()
        if has_trial:
            archive.accept(archive.offer(archive.add_returnable(100)))
        tapes = archive.add_returnable(RECORDS)
        archive.add_unnamed(tapes)
        analyze()
        accepted, seconds = archive.accept(archive.offer(tapes))
        assert accepted["handed_over"] == RECORDS, accepted
        return seconds


alone, after_a_trial = seconds_to_accept(has_trial=False), seconds_to_accept(has_trial=True)
assert after_a_trial <= 2 * alone, (alone, after_a_trial)
