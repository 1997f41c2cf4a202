# Reviews

## 2027-01-09, of 822e75a

One bug was found, by running the built program on its development database, Postgres 15.

### Bug: a company that's new to a large network waits minutes for an offer, or can't make it

**Input.** On an empty database, add companies 1 to 7 in order, each with an account, a token and
one branch. Run this for each of companies 1 to 5, with `:n` as 2500:

    with s as (insert into shop (company_id, name, branch_id)
      select :company, 'Kiosk', :company from generate_series(1, :n) returning id),
    r as (insert into resource (company_id, kind, name, staff_code)
      select :company, 'attendant', 'Own', n from generate_series(1, :n * 20) n returning id)
    insert into link select :company, (select min(id) from s) + id % :n, id from r

Wait 12 seconds and run `vacuum analyze shop, resource, link`, which stands for a network that has
been running for a while. Then run the statement for company 6, with `:n` as 1000, and **don't
analyze again.** Company 6 sends `POST /offers`, with `buyer_id` 7 and some of its shops, whose ids
start at 12501.

It needs no SQL from the seller. The times were the same when a new company added its 1,000 shops,
each with 10 attendants and 10 devices, through the routes. The table has both runs.

**The right answer** is 201, in about a second at most. Each of these sales is within README's
limits, and README gives even the largest handover only 5 to 15 seconds.

**What it did:**

| Shops offered | Reply | The same request, after `analyze` by hand |
|-|-|-|
| 100 | 201 after 36 s. Reading it takes 18 s | 0.04 s |
| 300 | 201 after 98 s. Reading it takes 49 s | 0.1 s |
| 1,000 | 503 `it can't be done now` after 120 s, in two of three tries. The other got 201 after 97 s | 0.35 s |

- Waiting didn't help. With autovacuum on, 100 shops still took 37 s ten minutes later.
- The seller's other writes wait meanwhile, and renaming a shop took 95 s. With 20 of them waiting,
  **another company's `GET /shops/1` took 35 s.**
- Smaller sellers are hit too. In a network of 200,000 links, a new one with 1,000 shops of 5 links
  each had an offer that once took 16 s to read.
- The two scripts for the largest sales run `analyze` just before they offer, so they don't see it.

### For the owner to decide

README.md or NOTES.md names each of these, and each behaves as they say.
- **A company can be left with no reason for an offer that's out of date.** The ticket asks for
  every change to be listed, and NOTES.md has the two exceptions as open questions. If the buyer
  makes its replacement inactive, the seller gets three empty lists, and a 409 says that "the seller
  has to revise". That restarts the approvals, though the buyer could just undo its change. The
  buyer likewise gets nothing if the seller links another device to a sold shop. Should a company at
  least be told that the change is on the other side?
- **Two members of staff can sell any shop, with no help from either company.** One issues both
  companies' tokens and approves with them, and the other gives the last approval. Whoever holds
  ADMIN_TOKEN is exempt from needing a second.
- **A mistyped serial blocks the real handset for good.** One company registered `99-77` and made it
  inactive. Another then got `serial_taken` for `9977`, and no route can release it.
- **Gaps in history ids tell a seller a little about the buyer.** On a quiet network, the gap after
  a handover showed how many entries the buyer got, and so that one code was renumbered.

### What else was tried, with nothing found

- A separate model of three companies, in which some shops reach 100 links. It agreed with 50
  handovers, and with `changed` and `is_out_of_date` in 24,000 reads by all three parties. Network
  staff always got a reason. At 20,001 links nothing is listed, as the ticket asks.
- The largest sales in seven shapes, after `analyze`. They included 200 shops of 100 links, one
  attendant for 20,000 shops, 19,000 clashing codes, and names of 100 emoji or control characters.
  No handover took over 8 s.
- Odd names, ids, bodies, filters and cursors, and requests from an outsider. A seller saw nothing
  that the buyer did after the sale.
- Repeats under an `Idempotency-Key`, which were done once. If the first reply was over 1 MiB, the
  repeat gets 409 `already_done` instead, which README doesn't mention.
- 100 races of two last approvals with an opposite sale and a cancellation, a revision or a lost
  device. Reading an offer while it changes. Revoking a token while its request's body is arriving.
- Killing the server at three points in the largest handover. Nothing had moved, and a retry worked.

## 2027-01-09, a second review, of 5480e6d

This looked where the first didn't, and found one more bug, also on the development database. The
code hasn't changed since, so the first review's bug still stands.

### Bug: a large sale to a buyer with no attendants or devices holds up everyone for over a minute

Unlike the bug above, this is in the last approval, and happens **just after `analyze`.**

**Input.** On an empty database, add companies 1 to 3 in order, each with an account, a token and
one branch. Give company 1 a thousand shops, each with 20 attendants whose codes are in no order:

    with s as (insert into shop (company_id, name, branch_id)
      select 1, 'Kiosk', 1 from generate_series(1, 1000) returning id),
    r as (insert into resource (company_id, kind, name, staff_code)
      select 1, 'attendant', 'Own', n * 7919 % 999983 from generate_series(1, 20000) n returning id)
    insert into link select 1, (select min(id) from s) + id % 1000, id from r

Wait 12 seconds and run `vacuum analyze shop, resource, link`. Company 1 offers its shops to company
2, and both approve, each in under a second. Network staff then give the last approval, while
company 3 keeps sending `POST /devices`.

**The right answer** is in README: the largest handover "takes 5 to 15 seconds", and other
companies' writes wait only "for its last few seconds". A newcomer that buys its first shops is an
ordinary buyer, and these sales are within the limits.

**What it did:**

| Shops sold | The buyer has | The last approval took | Company 3's write waited |
|-|-|-|-|
| 300 | Nothing | 7 s | 6 s |
| 500 | Nothing | 18 s | 17 s |
| 1,000 | Nothing | **98 s, and 76 s** in a second run | **94 s, and 73 s** |
| 1,000 | One device, added before `analyze` | 5 s | 1 s |

- It needs no SQL. Three companies each added 1,000 shops, with 15 attendants and 5 devices apiece,
  through the routes, and autovacuum caught up. Two then sold to new companies, one after the other.
  Those handovers took 69 s and 59 s, and an outsider's writes waited 65 s and 56 s.
- When two such sales between four different companies were approved at once, one took 72 s. **The
  other got 503 after 2 minutes,** `it may have been done`, and hadn't been. With 20 other writes
  waiting, **an outsider's `GET /branches` took 104 s,** while `/healthz` said `ok`.
- With 60,000 links or more in the network, most such sales were slow, but some took the usual time.
  With the codes in order, in a network of 250,000 links, one took 29 s.
- No data was lost, and each sale that completed got 200.

### For the owner to decide

Each of these was seen, and none breaks a rule in NOTES.md.
- **Revoking a member of staff leaves the tokens that they issued working.** One added an account to
  each of two companies, kept both tokens, and was revoked. With those they then offered a shop and
  approved for both sides, and account 1's approval completed the sale. So one dishonest person and
  one unwary approver are enough. Neither the offer nor `GET /accounts` shows who issued a token.
  Only the companies' histories do.
- **Changing ADMIN_TOKEN doesn't shut out someone who had it.** A token that they got from
  `POST /accounts/1/token` still worked under the new setting, and added a member of network staff.
  No route shows that such a token exists. NOTES.md says to change the setting, but not to revoke
  account 1's token too.
- **A token can act after its revocation is recorded.** During the company's handover, staff revoked
  its token, and a second later that token sent a seller's approval of another offer. Both waited,
  and the approval got 200. History has `token_revoked` and then that account's `offer_approved`.
  The slower the handover, the longer a stolen token has for that.

### What else was tried, with nothing found

- Twelve callers from four companies, working at random across two copies of the server, with 2,300
  handovers. In one of the two runs, database connections were cut twice a second, and each 503 was
  retried under its `Idempotency-Key`. Nothing was added twice or lost. Staff and two companies
  followed the history and missed nothing, and replaying it gave the register's shops and links.
- Upgrading from four earlier builds, with an offer in each status, and then a dump and a restore.
  Offers read as before, the waiting ones completed, and old cursors and keys still worked.
- Four of the largest handovers at once, to established buyers, which took 13 s. Sixty reads of the
  largest offers at once, and sixty revisions of one.
- Making an attendant inactive who serves up to 50,000 shops, which took 8 s. A buyer with 999,990
  codes taken, and one with just enough left. Filters on a million history entries or attendants.
- One key used by two accounts, or for two requests. Fields that a route doesn't take, and odd names
  in the `too_large` message.
