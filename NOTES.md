# Notes

## Open questions for the owner
None.

## Rules that must always hold
1. My shop has one managing company, and its attendants, devices and branch are that company's.
2. A shop is never open without both an attendant and a device. A handover tells me of each shop
   that it leaves short, and never closes one that the offer shows as staying open, even for a
   moment.
3. No shop changes hands until the seller, the buyer and network staff have approved, in that order.
4. A handover does exactly what we approved, replacements included, all at once and only once, or it
   changes nothing. It takes nothing else, makes no other link, and cuts none that could have stayed.
5. No two of my attendants have the same staff code, and a handover changes only codes that clash.
6. When I sell a shop I keep my history of it, and see nothing that's recorded afterward.
7. No other company sees or changes my register, apart from what I show it in an offer. Nothing
   about an offer, its history or its refusals tells it which attendants or devices I named as
   replacements.
8. When I page through the history, from any `next` and with any filters, I miss no entry that I may
   see, whatever else is going on.
9. Apart from account 1, no member of network staff can complete a sale on an approval that was
   given with a token which they issued.
10. A handset that's registered can't be registered again, however its serial is hyphenated.
11. An offer that's up to date, or has ended, lists nothing as changed.
12. A sale within the limits takes about the time that README.md gives, however new either company
    is and however large the network.
13. Only ADMIN_TOKEN acts as account 1.
14. Once a token is revoked or replaced, no write with it takes effect. Once a member of staff other
    than account 1 is revoked, no token that they issued before then works.

## Other rules

### The register
- Company names are unique as they're spelled, so `Tala`, `tala` and `Tala ` are different
  companies.
- A company's people all have the same rights.
- A serial is unique in the whole network. It stays taken once its device is inactive, so that a
  stolen handset can't be registered again, and a device changes company only in a sale. A company
  can tell that a serial is registered, but not to whom. A serial can't be edited or released.
- Devices from before hyphens were ignored go on working, even if their serials match or have only
  hyphens.
- Only a handover changes a staff code, and an inactive attendant keeps theirs. The code of one who
  went to a buyer is free again at the seller.
- Making an attendant or a device inactive removes its links, and making it active doesn't restore
  them.
- A shop never opens by itself, whether after a handover or when it's given what it lacked.

### Offers
- An offer doesn't expire, its buyer can't be changed, and it has no price.
- A branch can't be sold, and an attendant or a device that serves no sold shop never moves.
- The buyer sees the shops left behind that share an attendant or a device with a sold shop, as the
  offer shows them, since all three parties approve one document.
- The buyer loses sight of an offer when it's revised, until the seller approves it again.
- Clashing codes are renumbered in the order of the attendants' ids. If the buyer has too few codes
  left, the last approval is refused and nothing changes.

### Replacements
- A shop may be given a replacement of a kind that it doesn't need. Several offers may name the same
  attendant or device.
- An empty `replacements` is the same as none, even in the seller's or network staff's approval.
- The buyer can't change its replacements once it has approved, unless the seller revises.
- If a shop that's left behind has a replacement attendant, giving it another attendant leaves the
  offer up to date, since what the offer shows counts the replacement.
- For `changed`, a shop's links after the handover are those that it would keep if the offer were
  assembled now, and all of its replacements, even inactive or sold ones. One that already serves it
  counts once.
- Two hints at a replacement don't break rule 7. `needs` shows which kind a shop was given, and if
  the offer sends only one of that kind, the seller may suspect it. And a company that buys an
  attendant in a second sale, and then sees the first offer go out of date, may suspect that they
  were named.

### History
- History has who did what. Adding a branch, a company or an account isn't recorded, and nor is
  anything about a network account's token.
- History is listed in the order that each company's changes were made. An entry's time is when its
  request began. A company sees its entries at once. Network staff may see one late, but it's there
  once the requests that were then under way have ended.
- A buyer doesn't see a shop's earlier history. Only the seller and network staff do. A company that
  buys a shop back doesn't get the history of the time between.
- Gaps in ids don't count as seeing something. Ids come from counters that all companies share, so
  gaps show how busy the network is. On a quiet one, a seller can work out from its history's ids
  how many codes a handover changed, and how many entries have been recorded since.

### Tokens, and taking turns
- A company's writes take turns, so other people's work can delay one but never makes it start
  again. A request is given up after 2 minutes.
- Issuing or revoking a company account's token takes its turn among that company's writes. So it
  waits for the company's handover. Until then the old token can still read, and a write with it
  that was ahead in the queue is saved.
- Revoking or replacing a member of staff's token waits for the writes that they've begun, even a
  handover. Revoking also takes its turn at each company that has a token of theirs, in order of id,
  so a handover at one of those can delay the others' writes too.
- A request that's wrong in another way may get that refusal instead of 401, if its token is revoked
  after it has signed in. A read that has signed in is still answered.
- An approval from before issuers were recorded counts as given with a token from account 1, so it
  bars nobody from completing the sale.
- Two members of staff can complete a sale between them, if one issues both companies' tokens and
  the other gives the last approval.
