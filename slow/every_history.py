#!/usr/bin/env python3
"""Runs test/stale_statistics.py on every history, which takes about ten minutes.

It drops every table in DATABASE_URL, so give it a database of its own:

    stet build
    env -u DATABASE_URL DATA=tmp/slow PROGRAM=$PWD/tmp/main PORT=8099 URL=http://127.0.0.1:8099 \\
        kit/bin/with-database slow/every_history.py
"""
import itertools
import os
import sys
import tempfile

sys.path.insert(0, os.path.join(os.path.dirname(os.path.abspath(__file__)), "..", "test"))
from stale_statistics import EARLIER, MOMENTS, check

with tempfile.TemporaryDirectory() as folder:
    os.chdir(folder)
    check(itertools.product(EARLIER, MOMENTS, (False, True)))
