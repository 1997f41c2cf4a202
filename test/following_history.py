#!/usr/bin/env python3
"""Staff follow the history while 300 shops are handed over and a third company works."""
import concurrent.futures
import threading
import time

from built_program import ADMIN, add_company, call, serving, sql
from registers import IN_ORDER, add_staffed_shops

SHOPS, PER_SHOP = 300, 4


class Follower:
    """Goes on from the last `next` that it was given."""

    def __init__(self, limit):
        self.limit, self.after, self.entries = limit, "", {}

    def read_page(self):
        page = call(ADMIN, "GET", f"/history?limit={self.limit}&after={self.after}")
        self.entries.update((entry["id"], entry) for entry in page["items"])
        self.after = page.get("next") or self.after
        return page.get("next")

    def read_to_the_end(self):
        while self.read_page():
            pass
        return self.entries


def agree_on_sale(seller, buyer):
    shops = add_staffed_shops(1, SHOPS, PER_SHOP, codes=IN_ORDER, resource_name="Clerk", run=sql)
    call(seller, "POST", "/offers", {"buyer_id": 2, "shop_ids": shops}, 201)
    call(seller, "POST", "/offers/1/approve", {"revision": 1})
    call(buyer, "POST", "/offers/1/approve", {"revision": 1, "branch_id": 2})


def add_attendants(token, stop):
    code = 0
    while not stop.wait(0.01):
        code += 1
        call(token, "POST", "/attendants", {"name": "Clerk", "staff_code": code}, 201)


def follow(follower, stop):
    while not stop.wait(0.05):
        follower.read_page()


with serving():
    seller, buyer, bystander = add_company("Tala"), add_company("Zuri"), add_company("Neema")
    agree_on_sale(seller, buyer)

    follower, stop = Follower(limit=5), threading.Event()
    follower.read_to_the_end()
    with concurrent.futures.ThreadPoolExecutor(2) as pool:
        workers = [
            pool.submit(add_attendants, bystander, stop),
            pool.submit(follow, follower, stop),
        ]
        try:
            time.sleep(0.2)
            call(ADMIN, "POST", "/offers/1/approve", {"revision": 1})
        finally:
            stop.set()
        for worker in workers:
            worker.result()

    seen, listed = follower.read_to_the_end(), Follower(limit=100).read_to_the_end()
    assert seen == listed, f"staff missed {len(listed) - len(seen)} of {len(listed)} entries"
    of_the_sale = [entry for entry in seen.values() if entry.get("offer_id") == 1]
    assert sum(entry["account_id"] == 1 for entry in of_the_sale) == 4202
