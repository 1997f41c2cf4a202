# Reviews

## 2027-01-09, of 822e75a

One bug was found, by running the built program on its development database, Postgres 15.

### Bug: a company that's new to a large network waits minutes for an offer, or can't make it

**Input.** On an empty database, add companies 1 to 7 in order, each with an account, a token and
one branch. Run this for each of companies 1 to 5, with `:n` as 2500:

    with s as (insert into shop (company_id, name, branch_id)
      select :company, 'Kiosk', :company from generate_series(1, :n) returning id),
    r as (insert into resource (company_id, kind, name, staff_code)
      select :company, 'attendant', 'Own', n from generate_series(1, :n * 20) n returning id)
    insert into link select :company, (select min(id) from s) + id % :n, id from r

Wait 12 seconds and run `vacuum analyze shop, resource, link`, which stands for a network that has
been running for a while. Then run the statement for company 6, with `:n` as 1000, and **don't
analyze again.** Company 6 sends `POST /offers`, with `buyer_id` 7 and some of its shops, whose ids
start at 12501.

It needs no SQL from the seller. The times were the same when a new company added its 1,000 shops,
each with 10 attendants and 10 devices, through the routes. The table has both runs.

**The right answer** is 201, in about a second at most. Each of these sales is within README's
limits, and README gives even the largest handover only 5 to 15 seconds.

**What it did:**

| Shops offered | Reply | The same request, after `analyze` by hand |
|-|-|-|
| 100 | 201 after 36 s. Reading it takes 18 s | 0.04 s |
| 300 | 201 after 98 s. Reading it takes 49 s | 0.1 s |
| 1,000 | 503 `it can't be done now` after 120 s, in two of three tries. The other got 201 after 97 s | 0.35 s |

- Waiting didn't help. With autovacuum on, 100 shops still took 37 s ten minutes later.
- The seller's other writes wait meanwhile, and renaming a shop took 95 s. With 20 of them waiting,
  **another company's `GET /shops/1` took 35 s.**
- Smaller sellers are hit too. In a network of 200,000 links, a new one with 1,000 shops of 5 links
  each had an offer that once took 16 s to read.
- The two scripts for the largest sales run `analyze` just before they offer, so they don't see it.

### For the owner to decide

README.md or NOTES.md names each of these, and each behaves as they say.
- **A company can be left with no reason for an offer that's out of date.** The ticket asks for
  every change to be listed, and NOTES.md has the two exceptions as open questions. If the buyer
  makes its replacement inactive, the seller gets three empty lists, and a 409 says that "the seller
  has to revise". That restarts the approvals, though the buyer could just undo its change. The
  buyer likewise gets nothing if the seller links another device to a sold shop. Should a company at
  least be told that the change is on the other side?
- **Two members of staff can sell any shop, with no help from either company.** One issues both
  companies' tokens and approves with them, and the other gives the last approval. Whoever holds
  ADMIN_TOKEN is exempt from needing a second.
- **A mistyped serial blocks the real handset for good.** One company registered `99-77` and made it
  inactive. Another then got `serial_taken` for `9977`, and no route can release it.
- **Gaps in history ids tell a seller a little about the buyer.** On a quiet network, the gap after
  a handover showed how many entries the buyer got, and so that one code was renumbered.

### What else was tried, with nothing found

- A separate model of three companies, in which some shops reach 100 links. It agreed with 50
  handovers, and with `changed` and `is_out_of_date` in 24,000 reads by all three parties. Network
  staff always got a reason. At 20,001 links nothing is listed, as the ticket asks.
- The largest sales in seven shapes, after `analyze`. They included 200 shops of 100 links, one
  attendant for 20,000 shops, 19,000 clashing codes, and names of 100 emoji or control characters.
  No handover took over 8 s.
- Odd names, ids, bodies, filters and cursors, and requests from an outsider. A seller saw nothing
  that the buyer did after the sale.
- Repeats under an `Idempotency-Key`, which were done once. If the first reply was over 1 MiB, the
  repeat gets 409 `already_done` instead, which README doesn't mention.
- 100 races of two last approvals with an opposite sale and a cancellation, a revision or a lost
  device. Reading an offer while it changes. Revoking a token while its request's body is arriving.
- Killing the server at three points in the largest handover. Nothing had moved, and a retry worked.
