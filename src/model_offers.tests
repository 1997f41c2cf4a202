// The model's offers. An action returns the status of its reply, followed by the error's code if it
// has one.
import json { Json }
import ./model { Entry, Model, Terms, staff }

// ## What an offer shows

pub data ShownShop is Json {
  id: Int,
  name: Text,
  goes_to: Text,
  was_open: Bool,
  stays_open: Bool,
  needs: List<Text>,
}

pub data ShownResource is Json {
  id: Int,
  name: Text,
  staff_code: Int?,
  is_shared: Bool,
  goes_to: Text,
  kept_shop_ids: List<Int>,
  cut_shop_ids: List<Int>,
}

pub data ShownBranch is Json { branch_id: Int, cut_shop_ids: List<Int>, is_shared: Bool }

pub data Shown is Json {
  shops: List<ShownShop>,
  resources: List<ShownResource>,
  supervision: List<ShownBranch>,
}

// Tries the sale on a copy of the register, and describes the difference.
fn preview(now: Model, terms: Terms, buyer: Int) -> Shown {
  var after = copy now
  after.hand_over(terms, buyer, buyer)
  sold = terms.shop_ids.sorted()

  shops = now.shops
    .filter(shop => sold.has(shop.id) or after.serving(shop.id) != now.serving(shop.id))
    .map(shop => ShownShop {
      id: shop.id,
      name: shop.name,
      goes_to: if sold.has(shop.id) { "buyer" } else { "seller" },
      was_open: shop.is_open,
      stays_open: after.shop(shop.id).is_open,
      needs: after.needs(shop.id),
    })

  resources = now.involved(sold).map(id => ShownResource {
    id,
    name: now.resource(id).name,
    staff_code: now.resource(id).staff_code,
    is_shared: now.served_by(id).any(shop => not sold.has(shop)),
    goes_to: if after.resource(id).company_id == buyer { "buyer" } else { "seller" },
    kept_shop_ids: after.served_by(id),
    cut_shop_ids: now.served_by(id).filter(shop => not after.links.has((shop, id))),
  })

  supervision = [1, 2, 3, 4, 5, 6]
    .map(branch_id => ShownBranch {
      branch_id,
      cut_shop_ids: sold.filter(id => now.shop(id).branch_id == branch_id),
      is_shared: after.shops.any(shop => shop.branch_id == branch_id),
    })
    .filter(branch => not branch.cut_shop_ids.is_empty())

  Shown { shops, resources, supervision }
}

// ## Offers

pub data Renumbering is Json { id: Int, old_code: Int, new_code: Int }
pub data Report is Json { shops_in_need: List<ShownShop>, renumbered: List<Renumbering>? }

pub data Offer {
  id: Int,
  seller: Int,
  buyer: Int,
  terms: Terms,
  shown: Shown,
  revision: Int = 1,
  approvals: Int = 0,
  issuers: List<Int> = [],  // Who issued the token that each approval was given with.
  is_canceled: Bool = false,
  renumbered: List<Renumbering> = [],
  branch_id: Int = 0,  // The one that the buyer named.
}

pub fn Offer.has_ended(self) -> Bool { @is_canceled or @approvals == 3 }

pub fn Offer.status(self) -> Text {
  statuses: List<Text> = ["awaiting_seller", "awaiting_buyer", "awaiting_network", "completed"]
  if @is_canceled { "canceled" } else { statuses[@approvals] }
}

// On the network's turn, that's this member of its staff.
pub fn Offer.whose_turn(self, member: Int) -> Int { [@seller, @buyer, member, member][@approvals] }

pub fn Offer.is_seen_by(self, caller: Int) -> Bool {
  staff.has(caller) or caller == @seller or caller == @buyer and @approvals > 0
}

pub fn Offer.report_for(self, caller: Int) -> Report? {
  if @approvals < 3 { return none }
  Report {
    shops_in_need: @shown.shops.filter(shop => not shop.needs.is_empty()),
    renumbered: if caller == @seller { none } else { some(@renumbered) },
  }
}

pub fn Offer.is_out_of_date(self, now: Model) -> Bool {
  not @has_ended() and preview(now, @terms, @buyer) != @shown
}

// The buyer is told too, if it can see the offer.
fn record(edit now: Model, offer: Offer, caller: Int, event: Str) {
  for company_id in [offer.seller, offer.buyer].filter(id => offer.is_seen_by(id)) {
    now.history.push(Entry { company_id, account_id: caller + 1, event, offer_id: offer.id })
  }
}

// Saves the offer, which holds its shops until it ends.
fn save(edit now: Model, offer: Offer) {
  now.offers.retain(each => each.id != offer.id)
  now.offers.push(offer)
  now.offers.sort_by(each => each.id)
  for edit shop in now.shops {
    if shop.offer_id == some(offer.id) { shop.offer_id = none }
    if not offer.has_ended() and offer.terms.shop_ids.has(shop.id) { shop.offer_id = offer.id }
  }
}

fn fault_in(now: Model, terms: Terms, seller: Int, id: Int) -> Text? {
  if terms.shop_ids.any(shop => now.shop(shop).company_id != seller) { return "404" }

  involved = now.involved(terms.shop_ids)
  if not (terms.send + terms.keep).all(each => involved.has(each)) { return "422 not_involved" }

  is_held = terms.shop_ids.any(shop => now.shop(shop).offer_id is some(holder) and holder != id)
  if is_held { "409 already_offered" } else { none }
}

fn refusal(offer: Offer, caller: Int) -> Text? {
  if not offer.is_seen_by(caller) { return "404" }
  if offer.has_ended() { "409 ended" } else { none }
}

pub fn make(edit now: Model, id: Int, seller: Int, buyer: Int, terms: Terms) -> Text {
  if fault_in(now, terms, seller, id) is some(fault) { return fault }

  offer = Offer { id, seller, buyer, terms, shown: preview(now, terms, buyer) }
  record(edit now, offer, seller, "offer_made")
  save(edit now, offer)
  "201"
}

pub fn revise(edit now: Model, offer: Offer, caller: Int, terms: Terms) -> Text {
  if refusal(offer, caller) is some(why) { return why }
  if caller != offer.seller { return "403" }
  if fault_in(now, terms, caller, offer.id) is some(fault) { return fault }

  record(edit now, offer, caller, "offer_revised")
  shown = preview(now, terms, offer.buyer)
  save(edit now, Offer {
    ..offer,
    terms,
    shown,
    revision: offer.revision + 1,
    approvals: 0,
    issuers: [],
  })

  "200"
}

pub fn cancel(edit now: Model, offer: Offer, caller: Int) -> Text {
  if refusal(offer, caller) is some(why) { return why }

  record(edit now, offer, caller, "offer_canceled")
  save(edit now, Offer { ..offer, is_canceled: true })
  "200"
}

pub fn approve(edit now: Model, offer: Offer, caller: Int, revision: Int, branch_id: Int?) -> Text {
  if refusal(offer, caller) is some(why) { return why }
  if caller != offer.whose_turn(if staff.has(caller) { caller } else { 0 }) {
    return "409 out_of_turn"
  }

  if revision != offer.revision { return "409 wrong_revision" }
  if offer.is_out_of_date(now) { return "409 out_of_date" }
  if caller != 0 and offer.issuers.has(caller) { return "409 issued_token" }

  var approved = Offer {
    ..offer,
    approvals: offer.approvals + 1,
    issuers: offer.issuers + [now.issuers[caller]],
    branch_id: branch_id else offer.branch_id,
  }

  record(edit now, approved, caller, "offer_approved")
  if approved.approvals == 3 {
    before = copy now
    now.hand_over(offer.terms, offer.buyer, offer.branch_id)
    now.record_changes(before, caller + 1, offer.id)
    for was in before.resources {
      (old_code, new_code) = (was.staff_code else 0, now.resource(was.id).staff_code else 0)
      if new_code != old_code {
        approved.renumbered.push(Renumbering { id: was.id, old_code, new_code })
      }
    }
  }

  save(edit now, approved)
  "200"
}
