"""Fills companies' registers with SQL, faster than the routes could. Company n has branch n."""
from built_program import sql

TABLES = ["company", "account", "branch", "shop", "resource", "link", "offer", "history"]

# SQL for the staff code of a batch's nth resource.
IN_ORDER, IN_NO_ORDER = "n", "n * 7919 % 999983"


def load(statements):
    """Like `sql`, for rows that keep the rules, but without the time that it takes to check those.

    It locks every table, so nobody may be working meanwhile.
    """
    def switch(word):
        return "".join(f"alter table {table} {word} trigger user;" for table in TABLES)

    return sql(
        f"{switch('disable')} {statements}; set constraints all immediate; {switch('enable')}")


def stop_autovacuum():
    """The database's statistics then change only when the script says so."""
    for table in TABLES:
        sql(f"alter table {table} set (autovacuum_enabled = false)")


def ids_in(rows):
    return [int(id) for id in rows.split()]


def shops_of(company):
    return ids_in(sql(f"select id from shop where company_id = {company} order by id"))


def resources_of(company):
    return ids_in(sql(f"select id from resource where company_id = {company}"))


def insert_shops(company, count, name):
    return f"""
        insert into shop (company_id, name, branch_id)
        select {company}, '{name}', {company} from generate_series(1, {count})"""


def insert_resources(company, count, *, devices=0, codes=IN_ORDER, name="Spare"):
    """Returns a statement that adds this many resources. The first are the devices."""
    return f"""
        insert into resource (company_id, kind, name, staff_code, serial)
        select {company}, case when n <= {devices} then 'device' else 'attendant' end, '{name}',
          case when n > {devices} then {codes} end,
          case when n <= {devices} then '{company}X' || ({codes}) end
        from generate_series(1, {count}) n order by n"""


def add_staffed_shops(company, count, per_shop=20, *, with_devices=False, codes=IN_NO_ORDER,
                      shop_name="Kiosk", resource_name="Own", run=load):
    """Adds closed shops that each have resources of their own, and returns the shops' ids.

    Those are dealt out in turn, so the first serves the first shop. They're all attendants, except
    that `with_devices` makes each shop's first a device. Pass `run=sql` to have the rules checked.
    """
    resources = insert_resources(
        company, count * per_shop, devices=count if with_devices else 0, codes=codes,
        name=resource_name)
    return ids_in(run(f"""
        with s as ({insert_shops(company, count, shop_name)} returning id),
        r as ({resources} returning id),
        linked as (insert into link select {company},
          (select min(id) from s) + (id - (select min(id) from r)) % {count}, id from r)
        select id from s order by id"""))


def add_shared_shops(company, count):
    """One attendant serves them all."""
    load(f"""
        with s as ({insert_shops(company, count, 'Kiosk')} returning id),
        r as ({insert_resources(company, 1, name='Shared')} returning id)
        insert into link select {company}, s.id, r.id from s, r""")
