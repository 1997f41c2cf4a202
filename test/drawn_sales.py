"""The largest sales, in several shapes, under whatever the database may believe about its rows.

Company 1 sells to company 2, and company 3 is an outsider. Each has to be quick in every pairing.
"""
import collections

from built_program import add_company, serving, sql
from registers import (
    TABLES, add_shared_shops, add_staffed_shops, insert_resources, load, resources_of, shops_of,
    stop_autovacuum,
)
from sales import draft_and_revise, time_sale

# ## Shapes
# Each adds the rows of a sale, and returns its terms and the buyer's replacements.


def own_staff():
    add_staffed_shops(1, 1000)
    return {"shop_ids": shops_of(1)}, []


def full_shops():
    add_staffed_shops(1, 200, per_shop=100)
    return {"shop_ids": shops_of(1)}, []


def part_of_a_large_company():
    add_staffed_shops(1, 10_000)
    return {"shop_ids": shops_of(1)[::10]}, []


def open_shops_and_clashing_codes():
    add_staffed_shops(1, 1000, per_shop=19)
    load("""
        insert into resource (company_id, kind, name, staff_code)
          select 2, kind, name, staff_code from resource where company_id = 1 order by random();
        with added as (insert into resource (company_id, kind, name, serial)
          select 1, 'device', 'Till', id from shop where company_id = 1 returning id, serial)
        insert into link select 1, serial::bigint, id from added;
        update shop set is_open = true where company_id = 1""")
    return {"shop_ids": shops_of(1)}, []


def every_link_cut_and_replaced():
    add_staffed_shops(1, 1000)
    load(insert_resources(2, 2000))
    shops = shops_of(1)
    named = [{"shop_id": shops[at // 2], "resource_id": id} for at, id in enumerate(resources_of(2))]
    return {"shop_ids": shops, "keep": resources_of(1)}, named


def one_attendant_for_all():
    add_shared_shops(1, 20_000)
    return {"shop_ids": shops_of(1)[:1000], "send": resources_of(1)}, []


def a_branch_for_each_shop():
    add_staffed_shops(1, 1000)
    load("""
        with added as (insert into branch (company_id, name)
          select 1, id from shop where company_id = 1 returning id, name)
        update shop set branch_id = added.id from added where shop.id = added.name::bigint""")
    return {"shop_ids": shops_of(1)}, []


SHAPES = [
    own_staff, full_shops, part_of_a_large_company, open_shops_and_clashing_codes,
    every_link_cut_and_replaced, one_attendant_for_all, a_branch_for_each_shop,
]

# ## Statistics
# Each sets up the rest of the network, calls `shape` at some point, and returns what that does.
# Companies 4 and 5 are theirs to use.

# Each company's token, by its id, and the limits that every sale has to keep.
Network = collections.namedtuple("Network", "tokens limits")


def analyze():
    sql(f"vacuum analyze {', '.join(TABLES)}")


def never_analyzed(shape, network):
    add_staffed_shops(4, 5000)
    return shape()


def analyzed_when_empty(shape, network):
    analyze()
    add_staffed_shops(4, 5000)
    return shape()


def analyzed_before_the_parties_came(shape, network):
    add_staffed_shops(4, 6000)
    add_staffed_shops(5, 6000)
    analyze()
    return shape()


def analyzed_just_now(shape, network):
    add_staffed_shops(4, 5000)
    sale = shape()
    analyze()
    return sale


def analyzed_with_one_attendant(shape, network):
    add_shared_shops(4, 50_000)
    load("""
        insert into history (company_id, account_id, event, summary, shop_id, resource_id)
          select 4, 1, 'linked', '', shop_id, resource_id from link""")
    analyze()
    return shape()


def analyzed_with_one_shop(shape, network):
    add_staffed_shops(4, 1, per_shop=100)
    analyze()
    return shape()


def trade_small_shops(network):
    """Once a connection has sent a statement a few times, Postgres may plan it for any values."""
    tokens, limits = network
    for shop in shops_of(4)[:12]:
        offer = draft_and_revise(tokens[4], tokens[5], 5, {"shop_ids": [shop]}, limits)
        offer.agree()
        offer.hand_over()


def analyzed_when_small(shape, network):
    add_staffed_shops(4, 12, per_shop=2)
    load("""
        insert into resource (company_id, kind, name, staff_code)
          select 5, kind, name, staff_code from resource""")
    trade_small_shops(network)
    analyze()
    return shape()


def analyzed_with_small_companies(shape, network):
    """Each of those has made one offer, and the parties then make thousands."""
    add_staffed_shops(4, 12, per_shop=2)
    load("""
        with c as (insert into company (name) select n from generate_series(1, 20000) n returning id),
        b as (insert into branch (company_id, name) select id, 'Office' from c returning *),
        s as (insert into shop (company_id, name, branch_id)
          select company_id, 'Kiosk', id from b returning *),
        r as (insert into resource (company_id, kind, name, staff_code)
          select c.id, 'attendant', 'Own', n from c, generate_series(1, 3) n order by 1 returning *)
        insert into link select company_id, s.id, r.id from s join r using (company_id);
        insert into offer (seller_id, buyer_id, contents, status)
          select id, id - 1, '{}', 'canceled' from company where id > 6""")
    analyze()
    trade_small_shops(network)
    load("""
        insert into offer (seller_id, buyer_id, contents, status)
          select 1, 2, '{}', 'canceled' from generate_series(1, 10000)""")
    return shape()


STATISTICS = [
    never_analyzed, analyzed_when_empty, analyzed_before_the_parties_came, analyzed_just_now,
    analyzed_with_one_attendant, analyzed_when_small, analyzed_with_small_companies,
    analyzed_with_one_shop,
]


def sell_each(pairings, limits):
    """Each sale has the database to itself, so that has to be an empty one."""
    assert sql("select count(*) from pg_tables where schemaname = 'public'") == "0"
    for statistics, shape in pairings:
        print(f"## {statistics.__name__}, {shape.__name__}")
        with serving():
            stop_autovacuum()
            tokens = {company: add_company(f"Company {company}") for company in range(1, 6)}
            terms, replacements = statistics(shape, Network(tokens, limits))
            time_sale(tokens[1], tokens[2], 2, terms, tokens[3], limits, replacements)
            assert shops_of(2) == terms["shop_ids"]
        sql("set client_min_messages = warning; drop schema public cascade; create schema public")
