"""Takes a sale through the built program, and times it if asked. Company n has branch n."""
import collections
import math

from built_program import ADMIN, call, daily_work

# The seconds that a reply about an offer, a handover, and an outsider's write meanwhile may take.
Limits = collections.namedtuple("Limits", "reply handover wait")

UNTIMED = Limits(math.inf, math.inf, math.inf)

# These are a few times README's, since the gate's scripts run side by side.
GATE_LIMITS = Limits(reply=10, handover=60, wait=25)


class Offer:
    """Makes an offer, and keeps track of its revision. `seller` and `buyer` are their tokens."""

    def __init__(self, seller, buyer, buyer_id, terms, limits=UNTIMED):
        self.seller, self.buyer, self.buyer_id, self.limits = seller, buyer, buyer_id, limits
        made = call(seller, "POST", "/offers", {"buyer_id": buyer_id, **terms}, 201, limits.reply)
        self.path, self.revision = f"/offers/{made['id']}", 1

    def read(self, token):
        return call(token, "GET", self.path, within=self.limits.reply)

    def revise(self, terms):
        call(self.seller, "POST", f"{self.path}/revise", terms, within=self.limits.reply)
        self.revision += 1

    def approve_as_seller(self):
        self._approve(self.seller, {}, 200, self.limits.reply)

    def approve_as_buyer(self, replacements=(), expect=200):
        choices = {"branch_id": self.buyer_id, "replacements": replacements}
        self._approve(self.buyer, choices, expect, self.limits.reply)

    def agree(self, replacements=()):
        """Both companies approve, and the buyer names these."""
        self.approve_as_seller()
        self.approve_as_buyer(replacements)

    def hand_over(self):
        """Gives the last approval, and returns the report."""
        return self._approve(ADMIN, {}, 200, self.limits.handover)["handover"]

    def _approve(self, token, choices, expect, within):
        approval = {"revision": self.revision, **choices}
        return call(token, "POST", f"{self.path}/approve", approval, expect, within)


def draft_and_revise(seller, buyer, buyer_id, terms, limits):
    """Offers the first 100 shops, reads that offer, and revises it to the terms."""
    offer = Offer(seller, buyer, buyer_id, {"shop_ids": terms["shop_ids"][:100]}, limits)
    offer.read(seller)
    offer.revise(terms)
    return offer


def time_sale(seller, buyer, buyer_id, terms, outsider, limits, replacements=()):
    """Times each step of a sale, and an outsider's writes in its handover. Returns the report."""
    offer = draft_and_revise(seller, buyer, buyer_id, terms, limits)
    offer.agree(replacements)
    with daily_work(outsider, within=limits.wait):
        return offer.hand_over()
