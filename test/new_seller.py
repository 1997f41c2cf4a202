#!/usr/bin/env python3
"""Newcomers to a network of 250,000 links each sell 1,000 shops to a company that has nothing."""
from built_program import add_company, serving, sql
from registers import add_staffed_shops, shops_of, stop_autovacuum
from sales import GATE_LIMITS, time_sale

with serving():
    stop_autovacuum()
    tokens = {company: add_company(f"Company {company}") for company in range(1, 10)}
    for company in range(1, 6):
        add_staffed_shops(company, 2500)
    sql("vacuum analyze shop, resource, link")

    # The database is analyzed again only once the second has added its shops.
    for seller, buyer, is_analyzed in [(6, 7, False), (8, 9, True)]:
        terms = {"shop_ids": add_staffed_shops(seller, 1000)}
        if is_analyzed:
            sql("vacuum analyze shop, resource, link")
        report = time_sale(tokens[seller], tokens[buyer], buyer, terms, tokens[1], GATE_LIMITS)
        assert report["renumbered"] == []
        assert len(shops_of(buyer)) == 1000
