# Handing over agent shops

A mobile money operator's register of companies, shops, attendants, devices and branches. When one
company sells some shops, it assembles an offer of what moves and which shared links are cut. The
seller, the buyer and network staff approve that in turn. The handover then renumbers clashing staff
codes, and reports the shops that need an attendant or a device before they can reopen.

It's an HTTP service that keeps its data in Postgres 14 or later. NOTES.md has its rules, and the
questions that the spec leaves open.

## Running it

    stet build
    export ADMIN_TOKEN=$(openssl rand -hex 16)
    kit/bin/with-database tmp/main &

That serves http://127.0.0.1:8080 on a development database. Set DATABASE_URL to use your own, and
HOST and PORT to listen elsewhere. On an empty database, this sells a shop that shares its attendant:

    call() { curl -s "127.0.0.1:8080$3" -X "$2" -H "Authorization: Bearer $1" ${4:+--json "$4"}; echo; }
    token() { call $ADMIN_TOKEN POST /accounts/$1/token | cut -d'"' -f4; }

    call $ADMIN_TOKEN POST /companies '{"name": "Tala"}'
    call $ADMIN_TOKEN POST /companies '{"name": "Zuri"}'
    call $ADMIN_TOKEN POST /accounts '{"name": "Tumi", "role": "company", "company_id": 1}'
    call $ADMIN_TOKEN POST /accounts '{"name": "Zola", "role": "company", "company_id": 2}'
    SELLER=$(token 2) BUYER=$(token 3)

    call $SELLER POST /branches '{"name": "Tala House"}'
    call $SELLER POST /shops '{"name": "Market", "branch_id": 1}'
    call $SELLER POST /shops '{"name": "Pier", "branch_id": 1}'
    call $SELLER POST /attendants '{"name": "Amina", "staff_code": 7}'
    call $SELLER PUT /shops/1/resources/1
    call $SELLER PUT /shops/2/resources/1
    call $BUYER POST /branches '{"name": "Zuri House"}'
    call $BUYER POST /attendants '{"name": "Zawadi", "staff_code": 7}'

    call $SELLER POST /offers '{"buyer_id": 2, "shop_ids": [1], "send": [1]}'
    call $SELLER POST /offers/1/approve '{"revision": 1}'
    call $BUYER POST /offers/1/approve '{"revision": 1, "branch_id": 2}'
    call $ADMIN_TOKEN POST /offers/1/approve '{"revision": 1}'

The last reply's `handover` says that Amina's code is now 1, that Market needs a device, and that
Pier needs an attendant and a device.

## Routes

Attendants and devices are both *resources*, with one series of ids. A company reads and changes its
own register, and network staff read every company's. Another company's row gets 404.

| Route | Who | Body, or filters |
|-|-|-|
| `POST /companies` | Network | `name` |
| `GET /companies` | All | |
| `POST /accounts` | Network | `name`, `role` (`company` or `network`), and a company's `company_id` |
| `GET /accounts` | Network | |
| `POST`, `DELETE /accounts/:id/token` | Network | |
| `POST /branches` | Company | `name` |
| `GET /branches` | All | `company_id` |
| `POST /shops`, `PATCH /shops/:id` | Company | `name`, `branch_id` |
| `GET /shops` | All | `company_id`, `branch_id`, `resource_id`, `is_open` |
| `GET /shops/:id`, with what it `needs` | All | |
| `POST /shops/:id/open`, `/close` | Company | |
| `POST /attendants` | Company | `name`, `staff_code` (1 to 999999) |
| `POST /devices` | Company | `name`, `serial` (up to 40 capitals, digits or hyphens) |
| `PATCH /resources/:id` | Company | `name`, `is_active` |
| `GET /resources`, `/resources/:id` | All | `company_id`, `kind`, `shop_id` |
| `PUT`, `DELETE /shops/:shop_id/resources/:resource_id` | Company | |
| `POST /offers` | Seller | `buyer_id`, `shop_ids`, and optionally the resources to `send` or `keep` |
| `POST /offers/:id/revise` | Seller | `shop_ids`, `send`, `keep` |
| `POST /offers/:id/approve` | Each party in turn | `revision`, and from the buyer `branch_id` |
| `POST /offers/:id/cancel` | Any party | |
| `GET /offers`, `/offers/:id` | Any party | `status` |
| `GET /history` | All | `company_id`, `shop_id`, `resource_id`, `offer_id` |
| `GET /healthz` | Anyone | |

A list has up to 100 `items`. Pass its `next` as `after` for more. A write that's repeated with the
same `Idempotency-Key` header is done once, apart from issuing a token. An error has an `error`
message, and a conflict a `code` too.

## Offers

An offer shows:
- `resources`: each that serves a sold shop, whether it `is_shared`, the side that it `goes_to`, and
  the shops whose links to it are kept and cut. A shared one stays with the seller unless it's in
  `send`. Any other goes to the buyer unless it's in `keep`.
- `shops`: each that's sold or loses a link, whether it `stays_open`, and what it `needs`.
- `supervision`: the seller's branches that give up the sold shops. The buyer's branch takes over.
- `is_out_of_date`: whether the register has changed since. The seller then has to revise it.
- `handover`, once it's completed: the `shops_in_need`, and for the buyer and network staff, the
  attendants who were `renumbered`. Each gets the lowest free code.

The buyer sees an offer once the seller has approved it. A shop can be in only one offer at a time.
A shop closes as soon as it loses its last attendant or device, by a sale or otherwise.

A shop has at most 100 links, and an offer 1,000 shops. Those, and the shops that share with them,
may have 20,000 links in all. A handover of that size takes 10 to 15 seconds.

## What's checked, and how

**Proved,** of the functions that make the decisions:
- A sale's plan keeps a link exactly when both ends finish with the same company. It moves only what
  serves a sold shop, and a shop that's left behind loses only what the seller chose to send.
- The plan keeps an open shop open exactly when it retains an attendant and a device, and says which
  it lacks. A shop that it doesn't mention loses nothing. The report has each of its shops in need.
- If renumbering succeeds, no new code clashes, and only codes that clashed have changed.
- An offer's status reaches completed only by the seller's, the buyer's and the network's approvals
  in a row, with no revision between them, and never changes once it has ended.

**Checked by the database** at every commit:
- A shop's links, resources and branch are its own company's, and only active resources are linked.
- An open shop has an attendant and a device, and a company's staff codes are unique.
- A shop changes company only through a completed offer, which has three approvals.
- History is never changed or deleted. After a handover, the seller's gets no entry about what it sold.

**Only tested:** reading the register for a plan and applying the plan in SQL, choosing the lowest
free code, noticing that an offer is out of date, telling which party a caller is, and who may see
what. The tests compare the server with a plain model, race callers against each other, inject
failures during a handover, try routes as another company, and run the largest sale.
