#!/usr/bin/env python3
"""Times three of the drawn sales. slow/every_sale.py times them all."""
import drawn_sales as drawn
from sales import GATE_LIMITS

drawn.sell_each([
    (drawn.analyzed_with_one_attendant, drawn.a_branch_for_each_shop),
    (drawn.analyzed_with_small_companies, drawn.open_shops_and_clashing_codes),
    (drawn.analyzed_when_small, drawn.every_link_cut_and_replaced),
], GATE_LIMITS)
