#!/usr/bin/env python3
"""Times every shape of sale under every kind of statistics, which takes about 15 minutes.

Run it on a quiet machine and an empty database, after `stet build`:

    DATA=$(mktemp -d) PROGRAM=tmp/main PORT=8080 kit/bin/with-database slow/every_sale.py
"""
import itertools
import pathlib
import sys

sys.path.insert(0, str(pathlib.Path(__file__).parent.parent / "test"))
import drawn_sales
from sales import Limits

drawn_sales.sell_each(
    itertools.product(drawn_sales.STATISTICS, drawn_sales.SHAPES),
    Limits(reply=2, handover=15, wait=5),
)
