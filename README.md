# Handing over agent shops

A mobile money operator's register of companies, shops, attendants, devices and branches. When one
company sells some shops, it assembles an offer of what moves and which shared links are cut. The
seller, the buyer and network staff approve that in turn, and each company may name replacements for
what its shops will lack. The handover then links those, renumbers clashing staff codes, and reports
the shops that need an attendant or a device before they can reopen.

It's an HTTP service that keeps its data in Postgres 14 or later. NOTES.md has its rules.

## Running it

    stet build
    export ADMIN_TOKEN=$(openssl rand -hex 16)
    kit/bin/with-database tmp/main &

That serves http://127.0.0.1:8080 on a development database. Set DATABASE_URL to use your own, and
HOST and PORT to listen elsewhere. On an empty database, this sells Market along with Amina. She
and a phone also serve Pier, so each company names a replacement:

    call() { curl -s "127.0.0.1:8080$3" -X "$2" -H "Authorization: Bearer $1" ${4:+--json "$4"}; echo; }
    token() { call $ADMIN_TOKEN POST /accounts/$1/token | cut -d'"' -f4; }

    call $ADMIN_TOKEN POST /companies '{"name": "Tala"}'
    call $ADMIN_TOKEN POST /companies '{"name": "Zuri"}'
    call $ADMIN_TOKEN POST /accounts '{"name": "Tumi", "role": "company", "company_id": 1}'
    call $ADMIN_TOKEN POST /accounts '{"name": "Zola", "role": "company", "company_id": 2}'
    SELLER=$(token 2) BUYER=$(token 3)

    call $SELLER POST /branches '{"name": "Tala House"}'
    call $SELLER POST /shops '{"name": "Market", "branch_id": 1}'
    call $SELLER POST /shops '{"name": "Pier", "branch_id": 1}'
    call $SELLER POST /attendants '{"name": "Amina", "staff_code": 7}'
    call $SELLER POST /devices '{"name": "Phone", "serial": "35-1"}'
    call $SELLER POST /attendants '{"name": "Baraka", "staff_code": 8}'
    for shop in 1 2; do
      call $SELLER PUT /shops/$shop/resources/1
      call $SELLER PUT /shops/$shop/resources/2
      call $SELLER POST /shops/$shop/open
    done
    call $BUYER POST /branches '{"name": "Zuri House"}'
    call $BUYER POST /attendants '{"name": "Zawadi", "staff_code": 7}'
    call $BUYER POST /devices '{"name": "Till", "serial": "35-2"}'

    call $SELLER POST /offers '{"buyer_id": 2, "shop_ids": [1], "send": [1],
      "replacements": [{"shop_id": 2, "resource_id": 3}]}'
    call $SELLER POST /offers/1/approve '{"revision": 1}'
    call $BUYER POST /offers/1/approve '{"revision": 1, "branch_id": 2,
      "replacements": [{"shop_id": 1, "resource_id": 5}]}'
    call $ADMIN_TOKEN POST /offers/1/approve '{"revision": 1}'

The last reply's `handover` says that Amina's code is now 1, and that no shop is in need. Market
stayed open with Amina and the till, and Pier with Baraka and the phone. Without the replacements,
both would have closed.

To upgrade, stop the old copies first. One that goes on serving doesn't keep the newer rules, and an
old build won't start on the migrated database. **After an upgrade, replace any tokens from before
issuers were recorded,** with `POST /accounts/:id/token`. They count as account 1's, so a member of
staff who kept some could still complete a sale alone, even once revoked.

**An upgrade doesn't revoke the tokens that were issued by staff who had already been revoked.** To
do that, send `DELETE /accounts/:id/token` for each of those members of staff again.

**After changing ADMIN_TOKEN, check the accounts** with `GET /accounts`. Tokens that account 1
issued to others go on working, so whoever had the old setting may hold some. Revoke any account
that you don't know, and replace any token that you doubt. A company's history shows when its tokens
were issued. Nothing shows that for network staff, so replace all of theirs.

## Routes

Attendants and devices are both *resources*, with one series of ids. A company reads and changes its
own register, and network staff read every company's. Another company's row gets 404.

| Route | Who | Body, or filters |
|-|-|-|
| `POST /companies` | Network | `name` |
| `GET /companies` | All | |
| `POST /accounts` | Network, and only account 1 for the role `network` | `name`, `role` (`company` or `network`), and a company's `company_id` |
| `GET /accounts` | Network | |
| `POST /accounts/:id/token` | Network, and only account 1 for a network account. Nobody for account 1 | |
| `DELETE /accounts/:id/token` | Network | |
| `POST /branches` | Company | `name` |
| `GET /branches` | All | `company_id` |
| `POST /shops`, `PATCH /shops/:id` | Company | `name`, `branch_id` |
| `GET /shops` | All | `company_id`, `branch_id`, `resource_id`, `is_open` |
| `GET /shops/:id`, with what it `needs` | All | |
| `POST /shops/:id/open`, `/close` | Company | |
| `POST /attendants` | Company | `name`, `staff_code` (1 to 999999) |
| `POST /devices` | Company | `name`, `serial` (up to 40 capitals, digits or hyphens, and not only hyphens) |
| `PATCH /resources/:id` | Company | `name`, `is_active` |
| `GET /resources`, `/resources/:id` | All | `company_id`, `kind`, `shop_id` |
| `PUT`, `DELETE /shops/:shop_id/resources/:resource_id` | Company | |
| `POST /offers` | Seller | `buyer_id`, `shop_ids`, and optionally the resources to `send` or `keep`, and `replacements` |
| `POST /offers/:id/revise` | Seller | `shop_ids`, `send`, `keep`, `replacements` |
| `POST /offers/:id/approve` | Each party in turn | `revision`, and from the buyer `branch_id` and optionally `replacements` |
| `POST /offers/:id/cancel` | Any party | |
| `GET /offers`, `/offers/:id` | Any party | `status` |
| `GET /history` | All | `company_id`, `shop_id`, `resource_id`, `offer_id` |
| `GET /healthz` | Anyone | |

A list has up to 100 `items`. Pass its `next` as `after` for more. To follow the history, keep going
on from the last `next` that you were given. A write that's repeated with the same `Idempotency-Key`
header is done once, apart from issuing a token. An error has an `error` message, and a conflict a
`code` too.

Serials that match without their hyphens are the same, so the second gets 409 `serial_taken`. Each
is shown as it was entered.

### Tokens

Issuing or revoking a company account's token adds `token_issued` or `token_revoked` to that
company's history, in the name of the member of staff. Revoking when there's no token adds nothing.

Revoking a member of network staff also revokes every working token that they issued, all at once,
even if they have none themselves. Each adds `token_revoked`, in the name of whoever revoked.
Replacing their token revokes no other, and approvals that were already given stand.

A write either takes effect wholly before its token is revoked or replaced, or gets 401 and changes
nothing.

Only ADMIN_TOKEN acts as account 1. Asking for a token for that account gets 403, and one that it
had before an upgrade gets 401. Revoking it gets 204 and does nothing.

## Offers

An offer shows:
- `resources`: each that serves a sold shop, whether it `is_shared`, the side that it `goes_to`, and
  the shops whose links to it are kept and cut. A shared one stays with the seller unless it's in
  `send`. Any other goes to the buyer unless it's in `keep`.
- `shops`: each that's sold or loses a link, whether it `stays_open`, and what it `needs`. These
  count the seller's replacements, and the buyer's once it has approved.
- `seller_replacements` and `buyer_replacements`, by shop and then by resource. Network staff get
  both, and a company gets only its own.
- `supervision`: the seller's branches that give up the sold shops. The buyer's branch takes over.
- `is_out_of_date`: whether the register has changed since, or a replacement would now be refused.
  Nobody can approve until that's undone, or the seller revises it.
- `changed`: what put it out of date, as described below.
- `handover`, once it's completed: the `shops_in_need`, and for the buyer and network staff, the
  attendants who were `renumbered`. Each gets the lowest free code.

The buyer sees an offer once the seller has approved it. A shop can be in only one offer at a time.
A shop closes as soon as it loses its last attendant or device, by a sale or otherwise.

A member of network staff who issued the token that was sent with the seller's or the buyer's
approval can't give the last one. They get 409 `issued_token`, unless it's out of turn, for the
wrong revision or out of date, and they may still cancel. Replacing or revoking the token makes no
difference, but a revision clears the bar along with the approvals. Account 1 is exempt, so
**whoever holds ADMIN_TOKEN can still act as anyone.**

A shop has at most 100 links, and an offer 1,000 shops. Those, and the shops that share with them,
may have 20,000 links in all. Past that, an offer or a revision gets 422 `too_large`, and is told to
split the sale. If it has just one shop, it's told to unlink what that shares, with the name and id
of its attendant or device that serves the most shops, the lowest id on a tie.

A handover of the largest size takes 5 to 15 seconds, and making, reading, revising or approving its
offer about a second. That holds for new companies too, and nobody has to analyze the database. The
seller's and the buyer's writes wait for it, and everyone else's wait for its last few seconds. If
those fill the database connections (SQL_POOL, which is 16), reads wait too.

### What changed

Every reply that has `is_out_of_date` also has `changed`, such as
`{"shop_ids": [2], "resource_ids": [1, 3], "branch_ids": []}`. Each list is in ascending order,
without repeats. They have:
- Each shop, attendant, device or branch whose entry in `shops`, `resources` or `supervision` would
  differ, appear or disappear, if the offer were assembled again now with the same terms and
  replacements. **The buyer isn't told of those that would appear,** since it hasn't been shown
  them.
- Each replacement that's now inactive, has been sold or already serves its shop, and all the
  replacements of a shop that would have over 100 links after the handover. **These are listed only
  to the company that named them, and to network staff.** If one's own entry has changed too, it's
  listed like any other entry.

Once a change is undone, it's no longer listed. An offer that's up to date or has ended lists
nothing, and nor does one that has grown past 20,000 links, since it can't be assembled again.
Otherwise network staff always get a reason, though a company may get none.

### Replacements

`replacements` is a list of up to 2,000 pairs, such as `{"shop_id": 2, "resource_id": 3}`.
- The seller sends it with an offer or a revision, for shops left behind that lose a link. It may
  name its own attendants and devices that stay with it, including those in `keep`.
- The buyer sends it with its approval, for any sold shop. It may name its own, or those that the
  offer sends it. That isn't a revision, and the seller's approval stands.

Naming one neither links nor reserves it. The handover makes the links, and adds `linked` to their
own company's history. They never change what moves, which links are cut or who is renumbered, and
don't count toward the 20,000 links. A closed shop stays closed. A revision clears the buyer's, and
the seller's become those sent with it.

The refusals for turn, revision and being out of date come before these. A message about one pair
gives its place in the list, counting from 0.

| Refusal | Why |
|-|-|
| 400 | A pair is repeated, there are over 2,000, or they're in the seller's or network staff's approval |
| 404 | The resource is neither the caller's nor sent to it by this offer |
| 422 `bad_replacement` | The caller may not name that shop, the resource already serves it, or the seller named one that goes to the buyer |
| 409 `inactive` | The resource is inactive |
| 409 `shop_full` | The shop would have over 100 links after the handover |

## What's checked, and how

### Proved

The proofs cover the steps that decide things, and take the rows that were read as given. They stop
at SQL, so **that a handover carries out the approved plan isn't proved.** The database checks most
of that, as the next section says. Unless a line below says otherwise, these are also left to the
database or the tests:
- That each step is given the right rows, and that its answer is what gets saved or sent.
- That sign-in finds the right account, and that a company's lock keeps others out.
- That a valid request is accepted, and that nothing panics.

A sale's plan, before any replacements:
- It keeps a link exactly when both ends finish with the same company. It moves only what serves a
  sold shop, and a shop that's left behind loses only what the seller chose to send.
- An open shop stays open exactly when it keeps an attendant and a device, and the plan says which
  it lacks. A shop that the plan doesn't mention loses nothing.
- It names only the shops that are sold or lose a link, and only the attendants and devices that
  serve a sold shop. Renaming, opening or closing any other shop makes no difference to it. Such a
  shop's id does show, if it shares one of those attendants or devices.

Replacements:
- A company's list passes its check exactly when all of these hold. Which refusal it gets otherwise
  is only tested.
  - It has at most 2,000 pairs, and no repeat.
  - Each is a new link, from a shop in the offer to an active attendant or device, and both end up
    with that company.
  - None of those shops would have over 100 links.
- The check passes on just the pairs that were sent. That it records each one rightly as an
  attendant or a device is only tested.
- A shop is shown as staying open exactly when it was open, and keeps or is given both an attendant
  and a device. It `needs` whichever it will lack, and the handover's report has every shop in need.
- What a company is shown of an offer, including `changed`, doesn't depend on which attendants or
  devices the other named, or on which of those can no longer be linked. It does depend on which
  kinds each shop is given, and on whether the offer is out of date. That the history and the
  refusals give nothing away is only tested.

What's listed in `changed`:
- Comparing an offer with what it would be now finds exactly the entries that differ, disappear or,
  except for the buyer, appear. The lists are in ascending order, without repeats.
- A replacement is found to be at fault in exactly three cases: it already serves its shop, its shop
  would have over 100 links, or it's inactive or sold. That last doesn't apply to one that the offer
  sends, which has an entry of its own.
- When you read an offer that's up to date or has ended, it lists nothing.
- When the buyer reads an offer, the lists have only ids of the offer's own entries and of the
  buyer's replacements.

Renumbering:
- No new code clashes, and only codes that clashed change. Those get the lowest free codes, in
  order.
- It refuses exactly when there are more clashes than free codes. That can't happen if the buyer
  would have no more than 999,999 attendants.

Approvals, and who may act on an offer:
- The rule for turns completes an offer only by the seller's, the buyer's and the network's
  approvals in a row, with no revision between them. It allows nothing once an offer has ended.
- An approval succeeds only if it's from the party whose turn it is, and names the latest revision.
- On every route, only network staff can start a handover, and only of an offer that lacks just
  their approval. It starts with that offer's companies, branch, contents and replacements.
- Before that, in the same transaction, the offer has been assembled again and shows nothing
  different, and both companies' replacements have passed their check again.
- Apart from account 1, staff can't start a handover if the offer records them as the issuer of
  either approval's token. That it records the right issuers is only tested.
- Approving, revising or canceling acts only for the seller or the buyer of an offer that the caller
  has looked up. That an outsider can't look one up is only tested.
- An offer that has ended is shown from its saved row alone, so no later change to a register shows
  in it. What the seller is shown of it doesn't depend on which codes were renumbered.

Callers who act at once:
- Whoever is let in to change their own register has locked their company first. So have staff who
  are let in to record a token in a company's history.
- A decision on an offer locks both parties, lower id first, and then reads the offer again. The
  checks before a handover come after those locks.

Tokens:
- No stored token signs anyone in as account 1.
- Whoever is let in to change their register, or decides on an offer, has their token checked again
  after the companies are locked.
- Network staff who decide on an offer, or are let in to change companies and accounts, have locked
  their own token. The latter have it checked again afterward.
- That the check refuses an old token, and that a revocation waits for those locks, is only tested.

### Checked by the database, at every commit

These are checked as the program runs, and hold for plain SQL too, unless it turns the checks off.
- A shop's links, resources and branch are its own company's, and only active resources are
  linked.
- An open shop has an attendant and a device.
- An offer begins unapproved, and gains one approval at a time, in order, each in the name of an
  account of that party. New contents undo the approvals, and its parties never change.
- Every token has an issuer. Each new approval by a seller or a buyer names one, which can't change
  while it stands. Neither of those can give the last approval, unless it's account 1.
- A shop, an attendant or a device changes company only in the transaction that completes an offer
  which sends it. That transaction moves all that the offer sends, puts the shops under the buyer's
  chosen branch, keeps each link that the offer keeps, and leaves each shop that it shows open or
  closed as it says.
- The seller's replacements change only in a revision, and the buyer's only as its approval is given
  or undone. Once the handover is done, each is linked, and a sold shop has no link that wasn't kept
  or named. That a shop left behind gains no other is only tested.
- A company's staff codes are unique. One changes only as its attendant changes company, and only if
  someone there has it.
- No two serials match without their hyphens, apart from those marked as old duplicates. No
  route marks one, though plain SQL could.
- History is never changed or deleted. A company gets no entry about another's shop or resource,
  apart from the seller's entries, in the handover, that they left or were unlinked.

The database doesn't know who really sent an approval or with which token, whether an offer is up to
date, or what an entry's summary says.

### Only tested

That leaves reading the register for a plan, what's written to history and paging through it, sign-
in, who may add accounts and issue tokens, which tokens a revocation stops, how long a sale takes,
that valid requests work, and which rows each caller can see or change.
- The server is compared with a plain model of three companies and three members of staff, on
  generated actions, four long runs and twenty short ones. Offers wait, overlap, go out of date, and
  are revised and canceled, while staff issue tokens and both sides name replacements. The test
  compares each company's register, offers and history, apart from the entries' wording and order.
  That includes what each party is told has changed, though no shop in the model is ever full.
- Each route is tried as another company. Seven scenes are played with two different secrets, and an
  outsider has to get the same replies in both. In three, the secret is which replacement was named.
  Gaps in ids do give something away, and a company may guess at a replacement (NOTES.md).
- A handover with replacements is run on a database that refuses to close any shop, even until the
  commit.
- Callers race each other, and none may make a long write start again. Failures are injected during
  a handover. A run tries only some of the orders and faults.
- Staff and companies follow the history while each kind of write is stalled before its commit, and
  staff follow it through a real handover of 300 shops.
- Each route that writes is raced against its token's revocation, its replacement and its issuer's
  revocation. The model says whose tokens still work after each revocation, and the built
  program revokes a member of staff who issued tokens to 20,000 companies.
- Serials are drawn with all kinds of hyphens, and the server is started on a database that has
  duplicates.
- The database's rules are sent plain SQL that breaks them, and the built program runs the largest
  sale while three companies work. It also runs one with 2,000 replacements from each side. Both go
  out of date on the way, and `changed` is checked.
- Sales are timed through the built program, for a new buyer, and a new seller among 250,000 links.
  slow/every_sale.py times seven shapes of sale under eight states of the database's
  statistics, and the gate runs three of those. They've been run only on Postgres 15.
