# Notes

## Open questions for the owner
The spec is silent on these. Each has the answer that the program follows today.

- **Who gets a shared attendant or device?** The seller keeps it, unless the offer sends it. One that
  serves only sold shops goes with them, unless the offer keeps it.
- **Can a branch be sold?** No. Branches stay with the seller, and the buyer names one of its own to
  supervise the shops when it approves.
- **Does the buyer see a shop's earlier history?** No. Only the seller and network staff do.
- **What if the shops change while an offer waits?** Daily work goes on. If it changes anything that
  the offer shows, nobody can approve until the seller revises it, and the approvals start again.
- **May the buyer see the shops that are left behind?** It sees those that share an attendant or a
  device with a sold shop, as the offer shows them, since all three parties approve one document.

## Rules that must always hold
1. My shop has one managing company, and its attendants, devices and branch are that company's.
2. A shop is never open without both an attendant and a device, and a handover tells me of each shop
   that it leaves short.
3. No shop changes hands until the seller, the buyer and network staff have approved, in that order.
4. A handover does exactly what we approved, all at once and only once. It takes nothing else, and
   cuts no link that could have stayed.
5. No two of my attendants have the same staff code, and a handover changes only codes that clash.
6. When I sell a shop I keep my history of it, and see nothing that's recorded afterward.
7. No other company sees or changes my register, apart from what I show it in an offer.
