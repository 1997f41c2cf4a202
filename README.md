# Handing over agent shops

This is a register of a mobile money operator's shops, which lets one company sell shops to another.
It's an HTTP service that keeps its data in Postgres 14 or later.

Each shop is managed by one *company*, and supervised by one of that company's *branches*. A shop
can be open only while an *attendant* and a *device* serve it. Attendants and devices are both
called *resources*, and a *link* says that a resource serves a shop. One resource often serves
several shops, so selling just some of those means deciding who gets it, and cutting its other
links.

A sale begins with an *offer*, which shows what would move and which links would be cut. The seller,
the buyer and the operator's *network staff* approve it in that order. Each company may name
*replacements* for what its shops will lack. The last approval carries out the *handover*, which
moves the shops, links the replacements, renumbers any staff codes that clash, and reports the shops
that need an attendant or a device before they can reopen. The seller keeps its history of the
shops, and sees nothing that's recorded afterward.

Everyone who calls the service has an *account*, and signs in by sending that account's *token*.
Network staff add the companies and the accounts, and issue the tokens. Account 1 is the first
member of network staff, and its token is the setting ADMIN_TOKEN.

NOTES.md lists the rules that must always hold, and a few finer points.

## Starting the server

    stet build
    export ADMIN_TOKEN=$(openssl rand -hex 16)
    kit/bin/with-database tmp/main &

That serves http://127.0.0.1:8080 on a development database, which is empty the first time. Set
DATABASE_URL to use your own, and HOST and PORT to listen elsewhere. ADMIN_TOKEN has to be at least
16 bytes long, or the program exits with status 2.

## Carrying out a sale

Paste these commands into the same shell. They expect an empty database, since they rely on the ids
that it gives out. The first waits for the server, and the others define two helpers.

    curl -s --retry 60 --retry-delay 1 --retry-connrefused 127.0.0.1:8080/healthz; echo
    call() {
      curl -s "127.0.0.1:8080$3" -X "$2" -d "$4" \
        -H "Authorization: Bearer $1" -H "Content-Type: application/json"
      echo
    }
    token() { call "$ADMIN_TOKEN" POST /accounts/$1/token | cut -d'"' -f4; }

Network staff add two companies, and an account and a token for someone at each.

    call "$ADMIN_TOKEN" POST /companies '{"name": "Tala"}'
    call "$ADMIN_TOKEN" POST /companies '{"name": "Zuri"}'
    call "$ADMIN_TOKEN" POST /accounts '{"name": "Tumi", "role": "company", "company_id": 1}'
    call "$ADMIN_TOKEN" POST /accounts '{"name": "Zola", "role": "company", "company_id": 2}'
    SELLER=$(token 2) BUYER=$(token 3)

Tala opens Market and Pier, which are shops 1 and 2. They share Amina and a phone, which are
resources 1 and 2. Baraka, who is resource 3, serves neither.

    call $SELLER POST /branches '{"name": "Tala House"}'
    call $SELLER POST /shops '{"name": "Market", "branch_id": 1}'
    call $SELLER POST /shops '{"name": "Pier", "branch_id": 1}'
    call $SELLER POST /attendants '{"name": "Amina", "staff_code": 7}'
    call $SELLER POST /devices '{"name": "Phone", "serial": "35-1"}'
    call $SELLER POST /attendants '{"name": "Baraka", "staff_code": 8}'
    for shop in 1 2; do
      call $SELLER PUT /shops/$shop/resources/1
      call $SELLER PUT /shops/$shop/resources/2
      call $SELLER POST /shops/$shop/open
    done

Zuri has a branch, an attendant with the same staff code as Amina, and a till, which is resource 5.

    call $BUYER POST /branches '{"name": "Zuri House"}'
    call $BUYER POST /attendants '{"name": "Zawadi", "staff_code": 7}'
    call $BUYER POST /devices '{"name": "Till", "serial": "35-2"}'

Tala offers Market, sends Amina with it, and names Baraka to replace her at Pier. The phone stays
with Tala. The reply shows what the sale would do, and Tala approves it.

    call $SELLER POST /offers '{"buyer_id": 2, "shop_ids": [1], "send": [1],
      "replacements": [{"shop_id": 2, "resource_id": 3}]}'
    call $SELLER POST /offers/1/approve '{"revision": 1}'

Zuri approves next, and names the branch that will supervise Market and the till that will replace
its phone. Network staff then give the last approval, which hands the shop over.

    call $BUYER POST /offers/1/approve '{"revision": 1, "branch_id": 2,
      "replacements": [{"shop_id": 1, "resource_id": 5}]}'
    call "$ADMIN_TOKEN" POST /offers/1/approve '{"revision": 1}'

The last reply's `handover` says that Amina's code is now 1, and that no shop is in need. Market
stayed open with Amina and the till, and Pier with Baraka and the phone. Without the replacements,
both would have closed.

## Routes

A company reads and changes its own register, and gets 404 for another company's rows. Network staff
can read every company's register, but can't edit one. In this table, "All" means anyone who's
signed in.

| Route | Who | Body, or filters |
|-|-|-|
| `POST /companies` | Network | `name` |
| `GET /companies` | All | |
| `POST /accounts` | Network, and only account 1 for the role `network` | `name`, `role` (`company` or `network`), and a company's `company_id` |
| `GET /accounts` | Network | |
| `POST /accounts/:id/token` | Network, and only account 1 for a network account. Nobody for account 1 | |
| `DELETE /accounts/:id/token` | Network | |
| `POST /branches` | Company | `name` |
| `GET /branches` | All | `company_id` |
| `POST /shops`, `PATCH /shops/:id` | Company | `name`, `branch_id` |
| `GET /shops` | All | `company_id`, `branch_id`, `resource_id`, `is_open` |
| `GET /shops/:id`, with what it `needs` | All | |
| `POST /shops/:id/open`, `/close` | Company | |
| `POST /attendants` | Company | `name`, `staff_code` (1 to 999999) |
| `POST /devices` | Company | `name`, `serial` (up to 40 capitals, digits or hyphens, and not only hyphens) |
| `PATCH /resources/:id` | Company | `name`, `is_active` |
| `GET /resources`, `/resources/:id` | All | `company_id`, `kind`, `shop_id` |
| `PUT`, `DELETE /shops/:shop_id/resources/:resource_id` | Company | |
| `POST /offers` | Seller | `buyer_id`, `shop_ids`, and optionally the resources to `send` or `keep`, and `replacements` |
| `POST /offers/:id/revise` | Seller | `shop_ids`, `send`, `keep`, `replacements` |
| `POST /offers/:id/approve` | Each party in turn | `revision`, and from the buyer `branch_id` and optionally `replacements` |
| `POST /offers/:id/cancel` | Any party | |
| `GET /offers`, `/offers/:id` | Any party | `status` |
| `GET /history` | All | `company_id`, `shop_id`, `resource_id`, `offer_id` |
| `GET /healthz` | Anyone | |

A list has up to 100 `items`, or fewer if you pass a `limit` from 1 to 100. If there are more, pass
its `next` as `after` to get them. To follow the history, keep going on from the last `next` that
you were given.

A refusal has an `error` message, and a conflict has a `code` too. A name has 1 to 100 characters.
Serials that match without their hyphens are the same, so the second gets 409 `serial_taken`. Each
is shown as it was entered.

### Repeating a write

To retry a write safely, send it with an `Idempotency-Key` header. If the same account repeats the
request under that key, it's done once, and the repeat gets the first reply. There are three
exceptions:
- A different request under a key that has been used gets 409 `key_reused`.
- If the first reply was over 1 MiB, as a large offer's is, the repeat gets 409 `already_done`. The
  write was done, so read the result instead.
- A repeated request for a token issues another, and only the latest works.

### Tokens

Issuing or revoking a company account's token adds `token_issued` or `token_revoked` to that
company's history, in the name of the member of staff. Revoking when there's no token adds nothing.

Revoking a member of network staff also revokes every working token that they issued, all at once,
even if they have none themselves. Each adds `token_revoked`, in the name of whoever revoked.
Replacing their token revokes no other, and approvals that were already given stand.

A write either takes effect wholly before its token is revoked or replaced, or gets 401 and changes
nothing.

Only ADMIN_TOKEN acts as account 1. Asking for a token for that account gets 403, and one that it
had before an upgrade gets 401. Revoking it gets 204 and does nothing.

## Offers

An offer has these fields:
- `resources` lists each resource that serves a sold shop, whether it `is_shared` with a shop that's
  left behind, the side that it `goes_to`, and the shops whose links to it are kept and cut. A
  shared one stays with the seller unless it's in `send`. Any other goes to the buyer unless it's in
  `keep`.
- `shops` lists each shop that's sold or loses a link, whether it `stays_open`, and what it `needs`.
  These count the seller's replacements, and the buyer's once it has approved.
- `seller_replacements` and `buyer_replacements` are in order of shop and then of resource. Network
  staff get both, and a company gets only its own.
- `supervision` lists the seller's branches that give up the sold shops. The buyer's branch takes
  over.
- `is_out_of_date` says whether the offer no longer fits the register, and `changed` says why.
- `handover` is there once the offer is completed. It lists the `shops_in_need`, and tells the buyer
  and network staff which attendants were `renumbered`. Each of those gets the lowest free code.

Daily work goes on while an offer waits. The offer goes out of date if that changes anything that it
shows, as by opening, closing or renaming a shop, or if one of its replacements would now be
refused. Nobody can then approve it until the change is undone, or the seller revises it and the
approvals start again.

The buyer sees an offer once the seller has approved it. A shop can be in only one offer at a time.
A shop closes as soon as it loses its last attendant or device, by a sale or otherwise.

A member of network staff who issued the token that was sent with the seller's or the buyer's
approval can't give the last one. They get 409 `issued_token`, unless it's out of turn, for the
wrong revision or out of date, and they may still cancel. Replacing or revoking the token makes no
difference, but a revision clears the bar along with the approvals. Account 1 is exempt, so
**whoever holds ADMIN_TOKEN can still act as anyone.**

A shop has at most 100 links, and an offer 1,000 shops. Those, and all the shops that share a
resource with them, may have 20,000 links in all, even if some lose nothing. Past that, an offer or
a revision gets 422 `too_large`, and is told to split the sale. If it has just one shop, it's told
to unlink what that shares, with the name and id of its attendant or device that serves the most
shops, the lowest id on a tie.

A handover of the largest size takes 5 to 15 seconds, and making, reading, revising or approving its
offer about a second. That holds for new companies too, and nobody has to analyze the database. The
seller's and the buyer's writes wait for it, and everyone else's wait for its last few seconds. If
those fill the database connections (SQL_POOL, which is 16), reads wait too.

### What changed

Every reply that has `is_out_of_date` also has `changed`, such as
`{"shop_ids": [2], "resource_ids": [1, 3], "branch_ids": []}`. Each list is in ascending order,
without repeats. Two kinds of thing are listed:
- The first is each shop, attendant, device or branch whose entry in `shops`, `resources` or
  `supervision` would differ, appear or disappear, if the offer were assembled again now with the
  same terms and replacements. **The buyer isn't told of those that would appear,** since it hasn't
  been shown them.
- The second is each replacement that's now inactive, has been sold or already serves its shop, and
  all the replacements of a shop that would have over 100 links after the handover. **These are
  listed only to the company that named them, and to network staff.** If one's own entry has changed
  too, it's listed like any other entry.

Once a change is undone, it's no longer listed. An offer that's up to date or has ended lists
nothing, and nor does one that has grown past 20,000 links, since it can't be assembled again.
Otherwise network staff always get a reason, though a company may get none.

### Replacements

`replacements` is a list of up to 2,000 pairs, such as `{"shop_id": 2, "resource_id": 3}`.
- The seller sends it with an offer or a revision, for shops left behind that lose a link. It may
  name its own attendants and devices that stay with it, including those in `keep`.
- The buyer sends it with its approval, for any sold shop. It may name its own, or those that the
  offer sends it. That isn't a revision, and the seller's approval stands.

Naming one neither links nor reserves it. The handover makes the links, and adds `linked` to their
own company's history. They never change what moves, which links are cut or who is renumbered, and
don't count toward the 20,000 links. A closed shop stays closed. A revision clears the buyer's, and
the seller's become those sent with it.

The refusals for turn, revision and being out of date come before these. A message about one pair
gives its place in the list, counting from 0.

| Refusal | Why |
|-|-|
| 400 | A pair is repeated, there are over 2,000, or they're in the seller's or network staff's approval |
| 404 | The resource is neither the caller's nor sent to it by this offer |
| 422 `bad_replacement` | The caller may not name that shop, the resource already serves it, or the seller named one that goes to the buyer |
| 409 `inactive` | The resource is inactive |
| 409 `shop_full` | The shop would have over 100 links after the handover |

## What's proved, and what's only tested

In short, the steps that decide things are proved. They work out what a sale moves and cuts, which
shops stay open, which replacements are allowed, the new staff codes, and who may approve. The
proofs stop at SQL, so **that a handover carries out the approved plan isn't proved.** The database
checks most of that at every commit. Which rows each caller can see or change, what goes in the
history, and how long a sale takes are only tested.

`stet prove --thorough` checks the proofs, and `stet test --thorough --scripts` runs the tests.

### Proved

Each proof is about one step, and takes the rows that were read as given. Unless a line says so, it
isn't proved that a step is given the right rows, that its answer is what gets saved or sent, or
that nothing panics.
- **A sale's plan** keeps a link exactly when both ends finish with the same company. It moves only
  what serves a sold shop, and a shop that's left behind loses only what the seller chose to send.
  It names only the shops that are sold or lose a link, though it has the id of any that shares.
- **A shop is shown as staying open** exactly when it was open, and keeps or is given both an
  attendant and a device. It `needs` whichever it will lack, and the report has every shop in need.
- **Replacements pass their check** exactly when there are at most 2,000, none is repeated, no shop
  would have over 100 links, and each is a new link from a shop in the offer to an active resource,
  both of which end up with that company. The choice of refusal, and each one's kind, are only
  tested.
- **Renumbering** changes only the codes that clash, and gives them the lowest free ones. It refuses
  exactly when there are more clashes than free codes.
- **An approval succeeds** only in its party's turn, and for the latest revision. The rule for turns
  completes an offer only by three approvals in a row, and allows nothing once it has ended. A
  decision acts only for the seller or the buyer of an offer that the caller has looked up.
- **A handover starts,** on any route, only for network staff, and only from an offer that lacks
  just their approval. Both companies have been locked, the offer has been assembled again and shows
  nothing different, and both companies' replacements have passed their check again.
- **Staff other than account 1 can't start one** if the offer records them as the issuer of either
  approval's token. That it records the right issuers is only tested.
- **The steps behind `changed`** find exactly the entries that differ and the replacements that are
  at fault. When you read an offer that's up to date or has ended, it lists nothing.
- **An offer's reply** doesn't depend on which resources the other company named, beyond their kinds
  and whether the offer is out of date. The seller's doesn't depend on the new staff codes, and an
  ended offer's is made from its saved row alone. When the buyer reads one, `changed` has only the
  offer's entries and its own replacements. That history and refusals keep secrets is only tested.
- **No stored token signs in as account 1.** Each kind of writer takes its locks, and then has its
  token checked again. That the locks keep others out, and that the check refuses an old token, are
  only tested.

### Checked by the database, at every commit

These checks also hold for plain SQL, unless it turns them off. src/database.stet has them.
- A shop's links, resources and branch are its own company's. Only active resources are linked, and
  an open shop has an attendant and a device.
- An offer gains one approval at a time, in order, each from an account of that party. Its parties
  never change, and its contents and replacements can't change under an approval that covers them.
  Whoever issued a party's token can't give the last approval, unless they're account 1.
- A shop or a resource changes company only as an offer that sends it is completed. That handover
  moves all that the offer sends, uses the buyer's branch, keeps the links that it should, makes the
  replacements' links, and leaves each shop open or closed as shown. A sold shop gets no other link.
  That a shop left behind gets no other is only tested.
- A company's staff codes are unique, and one changes only if it clashes in a handover. No two
  serials match without their hyphens, apart from those that are marked as old duplicates.
- History is never changed or deleted. A company gets no entry about another's shop or resource,
  apart from the seller's entries, in the handover, that they left or were unlinked.

The database doesn't know who really sent an approval or with which token, whether an offer is up to
date, or what an entry's summary says.

### Only tested

Everything else is only tested, including sign-in, who may issue and revoke tokens, reading the
register for a plan, paging through the history, and that valid requests work.
- The server is compared with a plain model of three companies, on generated actions. That leaves
  out the wording and order of history's entries, and no shop in the model is ever full.
- Each route is tried as another company, and scenes are played twice with different secrets, to see
  that an outsider gets the same replies.
- Callers race each other, failures are injected during a handover, and each write is raced against
  its token's withdrawal and against readers of the history. A run tries only some of the orders and
  faults.
- The scripts in test/ run the example above, and run and time the largest sales through the built
  program. slow/every_sale.py times many more. They've been run only on Postgres 15.

## Upgrading, and changing ADMIN_TOKEN

To upgrade, stop the old copies first. One that goes on serving doesn't keep the newer rules, and an
old build won't start on the migrated database. **After an upgrade, replace any tokens from before
issuers were recorded,** with `POST /accounts/:id/token`. They count as account 1's, so a member of
staff who kept some could still complete a sale alone, even once revoked.

**An upgrade doesn't revoke the tokens that were issued by staff who had already been revoked.** To
do that, send `DELETE /accounts/:id/token` for each of those members of staff again.

**After changing ADMIN_TOKEN, check the accounts** with `GET /accounts`. Tokens that account 1
issued to others go on working, so whoever had the old setting may hold some. Revoke any account
that you don't know, and replace any token that you doubt. A company's history shows when its tokens
were issued. Nothing shows that for network staff, so replace all of theirs.
