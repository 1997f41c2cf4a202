#!/usr/bin/env python3
"""Times every shape of sale under every kind of statistics, which takes about 15 minutes.

Run it on a quiet machine and an empty database, after `stet build`:

    DATA=$(mktemp -d) PROGRAM=tmp/main PORT=8080 kit/bin/with-database slow/every_sale.py
"""
import itertools
import pathlib
import sys

sys.path.insert(0, str(pathlib.Path(__file__).parent.parent / "test"))
import drawn_sales
import timed_sales

timed_sales.REPLY_LIMIT, timed_sales.HANDOVER_LIMIT, timed_sales.WAIT_LIMIT = 2, 15, 5
drawn_sales.sell_each(itertools.product(drawn_sales.STATISTICS, drawn_sales.SHAPES))
