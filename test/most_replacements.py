#!/usr/bin/env python3
"""Hands over the largest sales with the most replacements, while a third company works."""
from built_program import ADMIN, add_company, call, daily_work, serving, sql
from registers import add_staffed_shops, ids_in
from sales import Offer

SHOPS = 1000


def add_shops(per_shop, first_code):
    """Gives the seller 1,000 shops, each with a device and attendants to make up the count.

    Those that have both are opened. Their ids run on from one another.
    """
    shops = add_staffed_shops(
        1, SHOPS, per_shop, with_devices=True, codes=f"{first_code} + n - 1", run=sql)
    if per_shop > 1:
        sql(f"update shop set is_open = true where id between {shops[0]} and {shops[-1]}")
    sql("analyze shop, resource, link")
    return shops


def spares(token, serial):
    attendant = call(token, "POST", "/attendants", {"name": "Spare", "staff_code": 999_999}, 201)
    device = call(token, "POST", "/devices", {"name": "Spare", "serial": serial}, 201)
    return [attendant["id"], device["id"]]


def pairs(shops, resources):
    return [{"shop_id": shop, "resource_id": resource} for shop in shops for resource in resources]


def count_links(resources):
    return int(sql(f"select count(*) from link where resource_id = any(array{resources})"))


def spoil(token, other, offer, resources):
    """One company's replacements are made inactive, and then active again."""
    for id in resources:
        call(token, "PATCH", f"/resources/{id}", {"is_active": False})
    for reader, listed in [(token, resources), (ADMIN, resources), (other, [])]:
        changed = offer.read(reader)["changed"]
        assert changed == {"shop_ids": [], "resource_ids": listed, "branch_ids": []}
    for id in resources:
        call(token, "PATCH", f"/resources/{id}", {"is_active": True})


def sell(seller, buyer, terms, buyers_spares):
    """The buyer is company 2, and names both of its spares for every shop."""
    offer = Offer(seller, buyer, 2, terms)
    offer.revise(terms)
    offer.approve_as_seller()

    named = pairs(terms["shop_ids"], buyers_spares)
    offer.approve_as_buyer(named + pairs(terms["shop_ids"][:1], [999_999]), expect=400)
    offer.approve_as_buyer(named[::-1])
    assert offer.read(buyer)["buyer_replacements"] == named

    spoil(buyer, seller, offer, buyers_spares)
    if "replacements" in terms:
        spoil(seller, buyer, offer, sorted({pair["resource_id"] for pair in terms["replacements"]}))

    before = count_links(buyers_spares)
    assert offer.hand_over()["shops_in_need"] == []
    assert count_links(buyers_spares) == before + 2000
    assert sql("select count(*) from shop where not is_open") == "0"


with serving():
    seller, buyer, bystander = add_company("Tala"), add_company("Zuri"), add_company("Neema")
    sellers_spares, buyers_spares = spares(seller, "TALA"), spares(buyer, "ZURI")
    with daily_work(bystander):
        # Each shop has 20 links of its own.
        sold = add_shops(20, first_code=0)
        sell(seller, buyer, {"shop_ids": sold}, buyers_spares)

        # Each sold shop has 18, and takes the only attendant of a shop that's left behind.
        sold, left = add_shops(18, first_code=100_000), add_shops(1, first_code=200_000)
        shared = sql(f"""
            insert into link select 1, shop_id + {SHOPS}, max(resource_id) from link
              where shop_id between {sold[0]} and {sold[-1]} group by shop_id returning resource_id;
            update shop set is_open = true where company_id = 1""")
        terms = {"shop_ids": sold, "send": ids_in(shared)}
        sell(seller, buyer, {**terms, "replacements": pairs(left, sellers_spares)}, buyers_spares)
        assert count_links(sellers_spares) == 2000
