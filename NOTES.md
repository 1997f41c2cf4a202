# Notes

## Open questions for the owner
The spec is silent on these. Each has the answer that the program follows today.

- **Who gets a shared attendant or device?** The seller keeps it, unless the offer sends it. One that
  serves only sold shops goes with them, unless the offer keeps it.
- **Can a branch be sold?** No. Branches stay with the seller, and the buyer names one of its own to
  supervise the shops when it approves.
- **Does the buyer see a shop's earlier history?** No. Only the seller and network staff do.
- **What if the shops change while an offer waits?** Daily work goes on. If it changes anything that
  the offer shows, nobody can approve until the seller revises it, and the approvals start again.
- **May the buyer see the shops that are left behind?** It sees those that share an attendant or a
  device with a sold shop, as the offer shows them, since all three parties approve one document.
- **Do gaps in ids count as seeing something?** No. Ids come from counters that all companies share,
  so gaps show how busy the network is. On a quiet one, a seller can work out from its history's ids
  how many codes a handover changed, and how many entries have been recorded since.
- **Can a device change company outside a sale?** No. Its serial stays taken even once it's inactive,
  so whoever buys a retired handset, or owns one that another company entered by mistake, can't
  register it. The alternative is for network staff to be able to release a serial.
- **Are `Tala`, `tala` and `Tala ` different companies?** Yes, though a seller picks its buyer from a
  list of those names. The alternative is to refuse a name that differs only in case or spacing.
- **Should the limit on links count shops that lose nothing?** It does. If a shop's attendant also
  serves shops that have over 20,000 links in all, even that one shop can't be offered until the
  seller unlinks them.

## Rules that must always hold
1. My shop has one managing company, and its attendants, devices and branch are that company's.
2. A shop is never open without both an attendant and a device, and a handover tells me of each shop
   that it leaves short.
3. No shop changes hands until the seller, the buyer and network staff have approved, in that order.
4. A handover does exactly what we approved, all at once and only once. It takes nothing else, and
   cuts no link that could have stayed.
5. No two of my attendants have the same staff code, and a handover changes only codes that clash.
6. When I sell a shop I keep my history of it, and see nothing that's recorded afterward.
7. No other company sees or changes my register, apart from what I show it in an offer.
8. When I page through the history, from any `next` and with any filters, I miss no entry that I may
   see, whatever else is going on.
9. Apart from account 1, no member of network staff can complete a sale on an approval that was given
   with a token which they issued.
10. A handset that's registered can't be registered again, however its serial is hyphenated.

## Other rules
- A company's writes take turns, so other people's work can delay one but never makes it start again.
  A request is given up after 2 minutes.
- History is listed in the order that each company's changes were made. An entry's time is when its
  request began. A company sees its entries at once. Network staff may see one late, but it's there
  once the requests that were then under way have ended.
- A company that buys a shop back doesn't get the history of the time between.
- History has who did what. Adding a branch, a company or an account isn't recorded, and nor is
  anything about a network account's token.
- Issuing or revoking a company account's token takes its turn among that company's writes. So it
  waits for the company's handover, and the old token works until then.
- A company's people all have the same rights. Network staff can't edit a company's register.
- A token or an approval from before issuers were recorded counts as issued by account 1.
- Revoking account 1's token doesn't stop ADMIN_TOKEN. Change the setting to do that.
- Company names are unique, and anyone who's signed in can list them.
- A serial is unique in the whole network, even once its device is inactive. So a company can tell
  that a serial is registered, but not to whom. A serial can't be edited.
- Devices from before hyphens were ignored go on working, even if their serials match or have only
  hyphens.
- A staff code is unique in its company, and only a handover changes it. An inactive attendant keeps
  theirs. The code of one who went to a buyer is free again at the seller.
- Making an attendant or a device inactive removes its links, and making it active doesn't restore
  them. One that serves no sold shop never moves.
- A shop never opens by itself, whether after a handover or when it's given what it lacked.
- Opening, closing or renaming a shop that an offer shows puts the offer out of date. It's current
  again if the change is undone.
- An offer doesn't expire, its buyer can't be changed, and it has no price.
- The buyer loses sight of an offer when it's revised, until the seller approves it again.
- Clashing codes are renumbered in the order of the attendants' ids. If the buyer has too few codes
  left, the last approval is refused and nothing changes.
