#!/usr/bin/env python3
"""Revokes a member of staff who has issued tokens to 20,000 companies."""
from built_program import ADMIN, call, serving, sql

with serving():
    noor = call(ADMIN, "POST", "/accounts", {"name": "Noor", "role": "network"}, 201)["id"]
    sql(f"""
        with added as (insert into company (name) select n from generate_series(1, 20000) n returning *)
        insert into account (name, role, company_id, token_hash, token_issued_by)
          select name, 'company', id, sha256(name::bytea), {noor} from added""")

    call("20000", "GET", "/companies")
    call(ADMIN, "DELETE", f"/accounts/{noor}/token", expect=204)
    call("20000", "GET", "/companies", expect=401)
    assert sql("select count(token_hash) from account") == "0"
    assert sql("select count(*), count(distinct company_id) from history") == "20000|20000"
