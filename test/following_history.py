#!/usr/bin/env python3
"""Staff follow the history while 300 shops are handed over and a third company works."""
import itertools
import time

from built_program import ADMIN, add_company, call, repeating, serving, sql
from registers import IN_ORDER, add_staffed_shops
from sales import Offer

SHOPS, PER_SHOP = 300, 4


class Follower:
    """Goes on from the last `next` that it was given."""

    def __init__(self, limit):
        self.limit, self.after, self.entries = limit, "", {}

    def read_page(self):
        page = call(ADMIN, "GET", f"/history?limit={self.limit}&after={self.after}")
        self.entries.update((entry["id"], entry) for entry in page["items"])
        self.after = page.get("next") or self.after
        return page.get("next")

    def read_to_the_end(self):
        while self.read_page():
            pass
        return self.entries


with serving():
    seller, buyer, bystander = add_company("Tala"), add_company("Zuri"), add_company("Neema")
    shops = add_staffed_shops(1, SHOPS, PER_SHOP, codes=IN_ORDER, resource_name="Clerk", run=sql)
    offer = Offer(seller, buyer, 2, {"shop_ids": shops})
    offer.agree()

    codes = itertools.count(1)

    def add_attendant():
        call(bystander, "POST", "/attendants", {"name": "Clerk", "staff_code": next(codes)}, 201)

    follower = Follower(limit=5)
    follower.read_to_the_end()
    with repeating(add_attendant, pause=0.01), repeating(follower.read_page, pause=0.05):
        time.sleep(0.2)
        offer.hand_over()

    seen, listed = follower.read_to_the_end(), Follower(limit=100).read_to_the_end()
    assert seen == listed, f"staff missed {len(listed) - len(seen)} of {len(listed)} entries"
    of_the_sale = [entry for entry in seen.values() if entry.get("offer_id") == 1]
    assert sum(entry["account_id"] == 1 for entry in of_the_sale) == 4202
