"""Helpers for the scripts that time large sales. Company n has branch n."""
import concurrent.futures
import time

from built_program import ADMIN, call, sql

# In seconds. These are a few times README's, since the scripts run side by side.
REPLY_LIMIT, HANDOVER_LIMIT, WAIT_LIMIT = 10, 60, 25

TABLES = ["company", "account", "branch", "shop", "resource", "link", "offer", "history"]


def load(statements):
    """Adds rows that keep the rules, without the time that it takes to check those."""
    def switch(word):
        return "".join(f"alter table {table} {word} trigger user;" for table in TABLES)

    sql(f"{switch('disable')} {statements}; set constraints all immediate; {switch('enable')}")


def stop_autovacuum():
    """The database's statistics then change only when the script says so."""
    for table in TABLES:
        sql(f"alter table {table} set (autovacuum_enabled = false)")


def shops_of(company):
    return [int(id) for id in sql(f"select id from shop where company_id = {company} order by id").split()]


def add_staffed_shops(company, count, per_shop=20):
    """Each shop has attendants of its own, whose codes are in no order."""
    load(f"""
        with s as (insert into shop (company_id, name, branch_id)
          select {company}, 'Kiosk', {company} from generate_series(1, {count}) returning id),
        r as (insert into resource (company_id, kind, name, staff_code)
          select {company}, 'attendant', 'Own', n * 7919 % 999983
          from generate_series(1, {count * per_shop}) n returning id)
        insert into link select {company}, (select min(id) from s) + id % {count}, id from r""")


def call_within(limit, *request):
    began = time.monotonic()
    reply = call(*request)
    taken = time.monotonic() - began
    assert taken < limit, f"{request[1]} {request[2]} took {taken:.0f} s"
    return reply


def agree(seller, buyer, buyer_id, terms, replacements=()):
    """Offers 100 shops, revises that to the terms, and has both approve. Returns the offer's path."""
    draft = {"buyer_id": buyer_id, "shop_ids": terms["shop_ids"][:100]}
    path = f"/offers/{call_within(REPLY_LIMIT, seller, 'POST', '/offers', draft, 201)['id']}"
    call_within(REPLY_LIMIT, seller, "GET", path)
    call_within(REPLY_LIMIT, seller, "POST", f"{path}/revise", terms)
    call_within(REPLY_LIMIT, seller, "POST", f"{path}/approve", {"revision": 2})
    approval = {"revision": 2, "branch_id": buyer_id, "replacements": replacements}
    call_within(REPLY_LIMIT, buyer, "POST", f"{path}/approve", approval)
    return path


def hand_over(path, outsider):
    """Gives the last approval while the outsider keeps adding devices, and returns the report."""
    with concurrent.futures.ThreadPoolExecutor(1) as pool:
        approval = pool.submit(
            call_within, HANDOVER_LIMIT, ADMIN, "POST", f"{path}/approve", {"revision": 2})
        while concurrent.futures.wait([approval], timeout=0.5).not_done:
            device = {"name": "Spare", "serial": f"SPARE-{time.monotonic_ns()}"}
            call_within(WAIT_LIMIT, outsider, "POST", "/devices", device, 201)
        return approval.result()["handover"]
