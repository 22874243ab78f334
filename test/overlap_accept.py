#!/usr/bin/env python3
"""Has each of overlap.py's writes meet an acceptance from both sides. It's apart to halve the wait."""
from overlap import WRITES, add_gate, overlapping_writes_end_as_they_would_one_at_a_time
from service import running

with running():
    add_gate()
    for each in WRITES:
        for first, second in dict.fromkeys([("accept", each), (each, "accept")]):
            for is_mixed in (False, True):
                overlapping_writes_end_as_they_would_one_at_a_time(first, second, is_mixed=is_mixed)
