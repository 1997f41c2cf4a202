"""Helpers for the scripts that time large sales. Company n has branch n."""
import concurrent.futures
import time

from built_program import ADMIN, call

# In seconds. These are a few times README's, since the scripts run side by side.
REPLY_LIMIT, HANDOVER_LIMIT, WAIT_LIMIT = 10, 60, 25


def call_within(limit, *request):
    began = time.monotonic()
    reply = call(*request)
    taken = time.monotonic() - began
    assert taken < limit, f"{request[1]} {request[2]} took {taken:.0f} s"
    return reply


def agree(seller, buyer, buyer_id, terms, replacements=()):
    """Offers 100 shops, revises that to the terms, and has both approve. Returns the offer's path."""
    draft = {"buyer_id": buyer_id, "shop_ids": terms["shop_ids"][:100]}
    path = f"/offers/{call_within(REPLY_LIMIT, seller, 'POST', '/offers', draft, 201)['id']}"
    call_within(REPLY_LIMIT, seller, "GET", path)
    call_within(REPLY_LIMIT, seller, "POST", f"{path}/revise", terms)
    call_within(REPLY_LIMIT, seller, "POST", f"{path}/approve", {"revision": 2})
    approval = {"revision": 2, "branch_id": buyer_id, "replacements": replacements}
    call_within(REPLY_LIMIT, buyer, "POST", f"{path}/approve", approval)
    return path


def hand_over(path, outsider):
    """Gives the last approval while the outsider keeps adding devices, and returns the report."""
    with concurrent.futures.ThreadPoolExecutor(1) as pool:
        approval = pool.submit(
            call_within, HANDOVER_LIMIT, ADMIN, "POST", f"{path}/approve", {"revision": 2})
        while concurrent.futures.wait([approval], timeout=0.5).not_done:
            device = {"name": "Spare", "serial": f"SPARE-{time.monotonic_ns()}"}
            call_within(WAIT_LIMIT, outsider, "POST", "/devices", device, 201)
        return approval.result()["handover"]
