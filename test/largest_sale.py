#!/usr/bin/env python3
"""Sells the largest offer that the limits allow through the built program, and checks the result.

The seller, the buyer and a third company all go on with their daily work meanwhile.
"""
from built_program import add_company, call, daily_work, serving, sql
from registers import IN_ORDER, add_staffed_shops, insert_resources
from sales import Offer

SHOPS, PER_SHOP = 1000, 20  # Together these reach the limit on links.


def fill_register():
    """Each shop has one device and 19 attendants. Names are the longest, and every code clashes."""
    name = "🙂" * 100
    add_staffed_shops(1, SHOPS, PER_SHOP, with_devices=True, codes=IN_ORDER, shop_name="🏪" * 100,
                      resource_name=name, run=sql)
    sql(insert_resources(2, SHOPS * PER_SHOP, devices=SHOPS, name=name))
    sql("update shop set is_open = true; analyze shop, resource, link")


def change_everything(tokens, offer):
    """Every shop, attendant and device is renamed, and then has its name back."""
    sql("""
        update shop set name = repeat('🏬', 100);
        update resource set name = repeat('🙃', 100) where company_id = 1""")
    for token in tokens:
        assert offer.read(token)["changed"] == {
            "shop_ids": list(range(1, SHOPS + 1)),
            "resource_ids": list(range(1, SHOPS * PER_SHOP + 1)),
            "branch_ids": [],
        }
    sql("""
        update shop set name = repeat('🏪', 100);
        update resource set name = repeat('🙂', 100) where company_id = 1""")


def sell(seller, buyer):
    count = SHOPS * PER_SHOP
    terms = {"shop_ids": list(range(1, SHOPS + 1)), "keep": [1], "send": list(range(2, count + 1))}

    call(seller, "PUT", "/shops/1/resources/2", expect=204)
    assert call(seller, "POST", "/offers", {"buyer_id": 2, **terms}, 422)["code"] == "too_large"
    call(seller, "DELETE", "/shops/1/resources/2", expect=204)

    offer = Offer(seller, buyer, 2, terms)
    offer.revise(terms)
    offer.agree()
    change_everything([seller, buyer], offer)
    offer.hand_over()

    report = offer.read(buyer)["handover"]
    assert [(shop["id"], shop["needs"]) for shop in report["shops_in_need"]] == [(1, ["device"])]
    assert len(report["renumbered"]) == count - SHOPS
    assert sql("select count(*) from shop where company_id = 2 and is_open") == str(SHOPS - 1)
    assert sql("select count(*) from link where company_id = 2") == str(count - 1)
    assert call(seller, "GET", "/shops")["items"] == []
    call(seller, "GET", "/offers")
    call(buyer, "GET", "/history")


with serving():
    seller, buyer, bystander = add_company("Tala"), add_company("Zuri"), add_company("Neema")
    fill_register()
    with daily_work(seller), daily_work(buyer), daily_work(bystander):
        sell(seller, buyer)
