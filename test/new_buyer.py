#!/usr/bin/env python3
"""Sells 1,000 shops to a company that has no attendants or devices, just after `analyze`."""
from built_program import add_company, serving, sql
from registers import add_staffed_shops, stop_autovacuum
from sales import GATE_LIMITS, time_sale

with serving():
    stop_autovacuum()
    seller, buyer, outsider = add_company("Tala"), add_company("Zuri"), add_company("Neema")
    shops = add_staffed_shops(1, 1000)
    sql("vacuum analyze shop, resource, link")

    report = time_sale(seller, buyer, 2, {"shop_ids": shops}, outsider, GATE_LIMITS)
    assert report["renumbered"] == []
    assert sql("select count(*) from link where company_id = 2") == "20000"
