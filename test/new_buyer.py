#!/usr/bin/env python3
"""Sells 1,000 shops to a company that has no attendants or devices, just after `analyze`."""
from built_program import add_company, serving, sql
from registers import add_staffed_shops, shops_of, stop_autovacuum
from timed_sales import agree, hand_over

with serving():
    stop_autovacuum()
    seller, buyer, outsider = add_company("Tala"), add_company("Zuri"), add_company("Neema")
    add_staffed_shops(1, 1000)
    sql("vacuum analyze shop, resource, link")

    path = agree(seller, buyer, 2, {"shop_ids": shops_of(1)})
    assert hand_over(path, outsider)["renumbered"] == []
    assert sql("select count(*) from link where company_id = 2") == "20000"
