// The model's offers. An action returns the status of its reply, followed by the error's code if it
// has one. If several refusals may be given, they're joined by " or ".
import json { Json }
import ./model { Entry, Model, Pair, Terms, staff }

// ## What an offer shows

pub data ShownShop is Json {
  id: Int,
  name: Text,
  goes_to: Text,
  was_open: Bool,
  stays_open: Bool,
  needs: List<Text>,
}

pub data ShownResource is Json {
  id: Int,
  name: Text,
  staff_code: Int?,
  is_shared: Bool,
  goes_to: Text,
  kept_shop_ids: List<Int>,
  cut_shop_ids: List<Int>,
}

pub data ShownBranch is Json { branch_id: Int, cut_shop_ids: List<Int>, is_shared: Bool }

pub data Shown is Json {
  shops: List<ShownShop>,
  resources: List<ShownResource>,
  supervision: List<ShownBranch>,
}

fn after_sale(now: Model, terms: Terms, buyer: Int, named: [Pair]) -> Model {
  var after = copy now
  after.hand_over(terms, buyer, buyer, named)
  after
}

// Tries the sale on a copy of the register, and describes the difference. Replacements only count
// in whether a shop stays open, and what it needs.
fn preview(now: Model, terms: Terms, buyer: Int, buyers: [Pair] = []) -> Shown {
  after = after_sale(now, terms, buyer, [])
  replaced = after_sale(now, terms, buyer, terms.replacements + buyers)
  sold = terms.shop_ids.sorted()

  shops = now.shops
    .filter(shop => sold.has(shop.id) or after.serving(shop.id) != now.serving(shop.id))
    .map(shop => ShownShop {
      id: shop.id,
      name: shop.name,
      goes_to: if sold.has(shop.id) { "buyer" } else { "seller" },
      was_open: shop.is_open,
      stays_open: replaced.shop(shop.id).is_open,
      needs: replaced.needs(shop.id),
    })

  resources = now.involved(sold).map(id => ShownResource {
    id,
    name: now.resource(id).name,
    staff_code: now.resource(id).staff_code,
    is_shared: now.served_by(id).any(shop => not sold.has(shop)),
    goes_to: if after.resource(id).company_id == buyer { "buyer" } else { "seller" },
    kept_shop_ids: after.served_by(id),
    cut_shop_ids: now.served_by(id).filter(shop => not after.links.has((shop, id))),
  })

  supervision = [1, 2, 3, 4, 5, 6]
    .map(branch_id => ShownBranch {
      branch_id,
      cut_shop_ids: sold.filter(id => now.shop(id).branch_id == branch_id),
      is_shared: after.shops.any(shop => shop.branch_id == branch_id),
    })
    .filter(branch => not branch.cut_shop_ids.is_empty())

  Shown { shops, resources, supervision }
}

// ## Replacements

// Returns every refusal that applies if the seller or the buyer names these. No shop here is full.
pub fn faults_in(now: Model, terms: Terms, buyer: Int, caller: Int, named: [Pair]) -> List<Text> {
  after = after_sale(now, terms, buyer, [])
  var faults = List<Text>()
  for pair in named {
    Pair { shop_id, resource_id } = pair
    (was, will_be) = (now.resource(resource_id), after.resource(resource_id))
    is_sold = terms.shop_ids.has(shop_id)
    loses_a_link = after.serving(shop_id) != now.serving(shop_id)
    may_name_shop = if caller == buyer { is_sold } else { not is_sold and loses_a_link }

    if named.count(each => each == pair) > 1 { faults.push("400") }
    if not may_name_shop { faults.push("422 bad_replacement") }
    if was.company_id != caller and will_be.company_id != caller {
      faults.push("404")
      continue
    }

    if now.links.has((shop_id, resource_id)) or will_be.company_id != caller {
      faults.push("422 bad_replacement")
    }

    if not was.is_active { faults.push("409 inactive") }
  }

  faults
}

fn in_order(named: [Pair]) -> List<Pair> {
  named.sorted_by(pair => (pair.shop_id, pair.resource_id))
}

pub data Lists is Json { seller_replacements: List<Pair>?, buyer_replacements: List<Pair>? }

// ## Offers

pub data Renumbering is Json { id: Int, old_code: Int, new_code: Int }
pub data Report is Json { shops_in_need: List<ShownShop>, renumbered: List<Renumbering>? }

pub data Offer {
  id: Int,
  seller: Int,
  buyer: Int,
  terms: Terms,
  shown: Shown,
  revision: Int = 1,
  approvals: Int = 0,
  issuers: List<Int> = [],  // Who issued the token that each approval was given with.
  is_canceled: Bool = false,
  renumbered: List<Renumbering> = [],
  branch_id: Int = 0,  // The one that the buyer named.
  buyer_replacements: List<Pair> = [],
}

pub fn Offer.has_ended(self) -> Bool { @is_canceled or @approvals == 3 }

pub fn Offer.status(self) -> Text {
  statuses: List<Text> = ["awaiting_seller", "awaiting_buyer", "awaiting_network", "completed"]
  if @is_canceled { "canceled" } else { statuses[@approvals] }
}

// On the network's turn, that's this member of its staff.
pub fn Offer.whose_turn(self, member: Int) -> Int { [@seller, @buyer, member, member][@approvals] }

pub fn Offer.is_seen_by(self, caller: Int) -> Bool {
  staff.has(caller) or caller == @seller or caller == @buyer and @approvals > 0
}

pub fn Offer.report_for(self, caller: Int) -> Report? {
  if @approvals < 3 { return none }
  Report {
    shops_in_need: @shown.shops.filter(shop => not shop.needs.is_empty()),
    renumbered: if caller == @seller { none } else { some(@renumbered) },
  }
}

pub fn Offer.lists_for(self, caller: Int) -> Lists {
  Lists {
    seller_replacements: if caller == @buyer { none } else { some(in_order(@terms.replacements)) },
    buyer_replacements: if caller == @seller { none } else { some(in_order(@buyer_replacements)) },
  }
}

pub fn Offer.has_bad_replacement(self, now: Model) -> Bool {
  not faults_in(now, @terms, @buyer, @seller, @terms.replacements).is_empty()
    or not faults_in(now, @terms, @buyer, @buyer, @buyer_replacements).is_empty()
}

pub fn Offer.is_out_of_date(self, now: Model) -> Bool {
  not @has_ended()
    and (@has_bad_replacement(now) or preview(now, @terms, @buyer, @buyer_replacements) != @shown)
}

pub data Changed is Json {
  shop_ids: List<Int> = [],
  resource_ids: List<Int> = [],
  branch_ids: List<Int> = [],
}

// Whether this company named the resource, and it's now inactive, sold or serving that shop.
fn Offer.is_spoiled(self, now: Model, company: Int, id: Int) -> Bool {
  named = if company == @seller { @terms.replacements } else { @buyer_replacements }
  is_sent = @shown.resources.any(each => each.id == id and each.goes_to == "buyer")
  owner = if is_sent { @seller } else { company }
  named.filter(pair => pair.resource_id == id).any(pair => {
    not now.resource(id).is_active
      or now.resource(id).company_id != owner
      or now.links.has((pair.shop_id, id))
  })
}

pub fn Offer.changed_for(self, now: Model, caller: Int) -> Changed {
  if @has_ended() { return Changed {} }

  again = preview(now, @terms, @buyer, @buyer_replacements)
  namers = [@seller, @buyer].filter(company => caller == company or staff.has(caller))
  var changed = Changed {}
  for id in 1..=6 {
    shop = @shown.shops.filter(each => each.id == id)
    if @is_told(caller, shop, again.shops.filter(each => each.id == id)) {
      changed.shop_ids.push(id)
    }

    resource = @shown.resources.filter(each => each.id == id)
    if @is_told(caller, resource, again.resources.filter(each => each.id == id))
        or namers.any(company => @is_spoiled(now, company, id)) {
      changed.resource_ids.push(id)
    }

    branch = @shown.supervision.filter(each => each.branch_id == id)
    if @is_told(caller, branch, again.supervision.filter(each => each.branch_id == id)) {
      changed.branch_ids.push(id)
    }
  }

  changed
}

// Each list has one id's entry, or is empty. The buyer isn't told of an entry that appears.
fn Offer.is_told<T: Equal>(self, caller: Int, was: [T], would_be: [T]) -> Bool {
  was != would_be and not (was.is_empty() and caller == @buyer)
}

// The buyer is told too, if it can see the offer.
fn record(edit now: Model, offer: Offer, caller: Int, event: Str) {
  for company_id in [offer.seller, offer.buyer].filter(id => offer.is_seen_by(id)) {
    now.history.push(Entry { company_id, account_id: caller + 1, event, offer_id: offer.id })
  }
}

// Saves the offer, which holds its shops until it ends.
fn save(edit now: Model, offer: Offer) {
  now.offers.retain(each => each.id != offer.id)
  now.offers.push(offer)
  now.offers.sort_by(each => each.id)
  for edit shop in now.shops {
    if shop.offer_id == some(offer.id) { shop.offer_id = none }
    if not offer.has_ended() and offer.terms.shop_ids.has(shop.id) { shop.offer_id = offer.id }
  }
}

fn fault_in(now: Model, terms: Terms, seller: Int, buyer: Int, id: Int) -> Text? {
  if terms.shop_ids.any(shop => now.shop(shop).company_id != seller) { return "404" }

  involved = now.involved(terms.shop_ids)
  if not (terms.send + terms.keep).all(each => involved.has(each)) { return "422 not_involved" }

  is_held = terms.shop_ids.any(shop => now.shop(shop).offer_id is some(holder) and holder != id)
  var faults = faults_in(now, terms, buyer, seller, terms.replacements)
  if is_held { faults.push("409 already_offered") }
  if faults.is_empty() { none } else { faults.join(" or ") }
}

fn refusal(offer: Offer, caller: Int) -> Text? {
  if not offer.is_seen_by(caller) { return "404" }
  if offer.has_ended() { "409 ended" } else { none }
}

pub fn make(edit now: Model, id: Int, seller: Int, buyer: Int, terms: Terms) -> Text {
  if fault_in(now, terms, seller, buyer, id) is some(fault) { return fault }

  offer = Offer { id, seller, buyer, terms, shown: preview(now, terms, buyer) }
  record(edit now, offer, seller, "offer_made")
  save(edit now, offer)
  "201"
}

pub fn revise(edit now: Model, offer: Offer, caller: Int, terms: Terms) -> Text {
  if refusal(offer, caller) is some(why) { return why }
  if caller != offer.seller { return "403" }
  if fault_in(now, terms, caller, offer.buyer, offer.id) is some(fault) { return fault }

  record(edit now, offer, caller, "offer_revised")
  shown = preview(now, terms, offer.buyer)
  save(edit now, Offer {
    ..offer,
    terms,
    shown,
    revision: offer.revision + 1,
    approvals: 0,
    issuers: [],
    buyer_replacements: [],
  })

  "200"
}

pub fn cancel(edit now: Model, offer: Offer, caller: Int) -> Text {
  if refusal(offer, caller) is some(why) { return why }

  record(edit now, offer, caller, "offer_canceled")
  save(edit now, Offer { ..offer, is_canceled: true })
  "200"
}

pub fn approve(
  edit now: Model,
  offer: Offer,
  caller: Int,
  revision: Int,
  branch_id: Int?,
  named: [Pair],
) -> Text {
  if refusal(offer, caller) is some(why) { return why }
  if caller != offer.whose_turn(if staff.has(caller) { caller } else { 0 }) {
    return "409 out_of_turn"
  }

  if revision != offer.revision { return "409 wrong_revision" }
  if offer.is_out_of_date(now) { return "409 out_of_date" }
  if caller != 0 and offer.issuers.has(caller) { return "409 issued_token" }
  if caller != offer.buyer and not named.is_empty() { return "400" }

  faults = faults_in(now, offer.terms, offer.buyer, caller, named)
  if not faults.is_empty() { return faults.join(" or ") }

  var approved = Offer {
    ..offer,
    approvals: offer.approvals + 1,
    issuers: offer.issuers + [now.issuers[caller]],
    branch_id: branch_id else offer.branch_id,
  }

  if caller == offer.buyer {
    approved.buyer_replacements = named
    approved.shown = preview(now, offer.terms, offer.buyer, named)
  }

  record(edit now, approved, caller, "offer_approved")
  if approved.approvals == 3 {
    before = copy now
    now.hand_over(
      offer.terms,
      offer.buyer,
      offer.branch_id,
      offer.terms.replacements + offer.buyer_replacements,
    )
    now.record_changes(before, caller + 1, offer.id)
    for was in before.resources {
      (old_code, new_code) = (was.staff_code else 0, now.resource(was.id).staff_code else 0)
      if new_code != old_code {
        approved.renumbered.push(Renumbering { id: was.id, old_code, new_code })
      }
    }
  }

  save(edit now, approved)
  "200"
}
