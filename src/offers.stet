// A seller's offers of its shops to a buyer.
import error
import format
import json { Json }
import sql { Row }
import server/db { Page, Tx }
import server/http { Created }
import server/row
import server/verbs { Verbs }
import ./access {
  AccountId, Bearer, BranchId, CompanyId, Decider, Manager, OfferId, ResourceId, ShopId, Viewer,
}
import ./approvals { Party, Status }
import ./assembly { Contents }
import ./changes { Changes }
import ./companies
import ./fields { Paging }
import ./handover { Renumbering }
import ./history { Happening }
import ./replacements { Pair, Replacement }
import ./untangling { Outcome, Terms }
import ./vetting

// Any write may have to wait for a handover, so every route has as long as a handover does.
pub const time_limit = 2m

// For the routes that take time in proportion to the size of the sale.
pub const limits = http.Options { max_body: 1 << 20, memory: 512 << 20, cpu: 5s, time_limit }

pub fn add_routes(edit router: http.Router<Bearer>) {
  router.query("GET /offers", list_offers)
  router.with(limits, group => {
    group.change("POST /offers", make_offer)
    group.query("GET /offers/:id", show_offer)
  })
}

pub data Heading is Json, Row {
  id: OfferId,
  seller_id: CompanyId,
  buyer_id: CompanyId,
  status: Status,
  revision: Int,
  seller_approved_by: AccountId?,
  buyer_approved_by: AccountId?,
  network_approved_by: AccountId?,
  buyer_branch_id: BranchId?,
  completed_at: Moment?,
}

pub data Offer is Row {
  heading: Heading,
  contents: json.AsText<Contents>,
  renumbered: json.AsText<List<Renumbering>>,
  seller_replacements: json.AsText<List<Replacement>>,
  buyer_replacements: json.AsText<List<Replacement>>,

  // Who issued the token that was sent with each approval. One from before this was kept has none.
  seller_token_issued_by: AccountId?,
  buyer_token_issued_by: AccountId?,
}

pub fn Offer.replacements(self) -> List<Replacement> {
  @seller_replacements.value + @buyer_replacements.value
}

// What all three parties are shown, and what the handover does.
pub fn Offer.shown(self) -> Contents {
  // Both companies' replacements count, and they change nothing but the shops' outcomes.
  claim identical(result, Contents { ..@contents.value, shops: result.shops })
  claim result.shops == replacements.outcomes_with(
    @contents.value.shops,
    @seller_replacements.value + @buyer_replacements.value,
  )

  @contents.value.counting(@replacements())
}

// Whoever issued a token may have used it, so the approval that came with it may be their own.
pub fn Offer.is_barred_to(self, staff_id: AccountId) -> Bool {
  staff_id != access.admin_id
    and (@seller_token_issued_by == some(staff_id) or @buyer_token_issued_by == some(staff_id))
}

pub fn find(edit tx: Tx, viewer: Viewer, id: OfferId) -> Offer {
  tx.find<Offer>(viewer.offers(), id) else fail error.not_found("there's no such offer")
}

// Locks the seller and the buyer, and returns the offer as it is once they're locked.
pub fn find_for_update(edit tx: Tx, decider: Decider, id: OfferId) -> Offer {
  // It returns what it read last, and it reads again after each lock.
  claim if succeeds {
    last find(_, _, found_id) returned offer and found_id == id and identical(offer, result)
  }

  claim after access.lock_company(_, _) returned _ { fails or find called }

  // The caller's token still worked after each wait.
  claim after access.lock_company(_, _) returned _ {
    fails or access.check_token(bearer: decider.bearer) returned _
  }

  claim if succeeds {
    any find(_, _, _) returned offer {
      access.lock_company(id: offer.heading.seller_id) returned _
        and access.lock_company(id: offer.heading.buyer_id) returned _
    }
  }

  // Everyone locks in the same order, so companies that sell to each other can't deadlock.
  claim before access.lock_company(_, later) {
    every access.lock_company(_, earlier) returned _ { earlier <= later }
  }

  parties = find(edit tx, decider.viewer, id).heading  // An offer's parties never change.
  access.lock_company(edit tx, min(parties.seller_id, parties.buyer_id))
  access.lock_company(edit tx, max(parties.seller_id, parties.buyer_id))
  access.check_token(edit tx, decider.bearer)
  find(edit tx, decider.viewer, id)
}

pub fn Offer.party_of(self, viewer: Viewer) -> Party {
  claim match result {
    :seller => viewer.company_id == some(@heading.seller_id)
    :buyer =>
      viewer.company_id == some(@heading.buyer_id) and @heading.buyer_id != @heading.seller_id
    :network => viewer.company_id is none
  }

  company_id = viewer.company_id else return :network
  if company_id == @heading.seller_id { return :seller }
  if company_id == @heading.buyer_id { return :buyer }
  panic("a company can only find its own offers")
}

// An offer that has ended is never compared with the register again.
pub fn is_out_of_date(edit tx: Tx, viewer: Viewer, offer: Offer) -> Bool {
  if offer.heading.status.has_ended() { return false }

  (seller, contents) = (viewer.looking_at(offer.heading.seller_id), offer.shown())
  (sellers, buyers) = (offer.seller_replacements.value, offer.buyer_replacements.value)
  if assembly.is_out_of_date(edit tx, seller, contents, offer.replacements()) { return true }
  if vetting.would_refuse(edit tx, vetting.as_seller(seller), contents, sellers) { return true }
  if buyers.is_empty() { return false }

  buyer = viewer.looking_at(offer.heading.buyer_id)
  vetting.would_refuse(edit tx, vetting.as_buyer(buyer, seller), contents, buyers)
}

// How an offer compares with the register. A sale that has grown too large can't be assembled.
pub type Standing = up_to_date | too_large | changed(Findings)

// `current` is the offer as it would be assembled now, and doesn't count the replacements.
pub data Findings {
  current: Contents,
  seller_spoiled: List<ResourceId>,  // These are replacements that can no longer be linked.
  buyer_spoiled: List<ResourceId>,
}

// `is_out_of_date` decides, just as it does for an approval. The rest only finds out why.
fn standing_of(edit tx: Tx, viewer: Viewer, offer: Offer) -> Standing {
  claim if succeeds {
    any is_out_of_date(_, _, judged) returned is_stale {
      identical(judged, offer) and is_stale == (result is not :up_to_date)
    }
  }

  claim if succeeds and result is :changed(found) {
    (every id in found.seller_spoiled {
      any each in offer.seller_replacements.value { each.resource_id == id }
    })
      and every id in found.buyer_spoiled {
        any each in offer.buyer_replacements.value { each.resource_id == id }
      }
  }

  if not is_out_of_date(edit tx, viewer, offer) { return :up_to_date }

  (seller, offered) = (viewer.looking_at(offer.heading.seller_id), offer.contents.value)
  (sellers, buyers) = (offer.seller_replacements.value, offer.buyer_replacements.value)
  current = assembly.assemble(edit tx, seller, offered.terms) else return :too_large
  seller_spoiled =
    vetting.find_spoiled(edit tx, vetting.as_seller(seller), offered, current, sellers)
  if buyers.is_empty() {
    return :changed(Findings { current, seller_spoiled, buyer_spoiled: [] })
  }

  buyer = vetting.as_buyer(viewer.looking_at(offer.heading.buyer_id), seller)
  buyer_spoiled = vetting.find_spoiled(edit tx, buyer, offered, current, buyers)
  :changed(Findings { current, seller_spoiled, buyer_spoiled })
}

fn Offer.changes_for(self, party: Party, standing: Standing) -> Changes {
  :changed(found) = standing else return Changes {}

  // Listing the other company's replacement would tell this one that it was named.
  spoiled = match party {
    :seller => found.seller_spoiled
    :buyer => found.buyer_spoiled
    :network => found.seller_spoiled + found.buyer_spoiled
  }

  changes.list(party, @shown(), found.current.counting(@replacements()), spoiled)
}

// The shops in need can't reopen until they're given an attendant or a device.
pub data Report is Json { shops_in_need: List<Outcome>, renumbered: List<Renumbering>? }

// The new staff codes belong to the buyer's register, so the seller isn't shown them.
fn Offer.report(self, party: Party) -> Report? {
  claim if party is :seller and result is some(report) { report.renumbered is none }

  // Every shop that the sale leaves short is reported.
  claim if @heading.status is :completed {
    result is some(report)
      and every shop in @shown().shops { shop.needs.is_empty() or report.shops_in_need.has(shop) }
  }

  if @heading.status is not :completed { return none }
  Report {
    shops_in_need: @shown().shops.filter(shop => not shop.needs.is_empty()),
    renumbered: if party is :seller { none } else { some(@renumbered.value) },
  }
}

pub data OfferView is Json {
  heading: format.Flat<Heading>,
  is_out_of_date: Bool,
  changed: Changes,
  contents: format.Flat<Contents>,
  seller_replacements: List<Pair>?,  // Neither company is shown the other's.
  buyer_replacements: List<Pair>?,
  handover: Report?,
}

fn Offer.view(self, viewer: Viewer, standing: Standing) -> OfferView {
  claim identical(result.contents.value, @shown())
  claim result.is_out_of_date == (standing is not :up_to_date)
  claim if standing is :up_to_date | :too_large { result.changed == Changes {} }

  party = @party_of(viewer)
  OfferView {
    heading: format.Flat(@heading),
    is_out_of_date: standing is not :up_to_date,
    changed: @changes_for(party, standing),
    contents: format.Flat(@shown()),
    seller_replacements: if party is :buyer { none } else { pairs(@seller_replacements.value) },
    buyer_replacements: if party is :seller { none } else { pairs(@buyer_replacements.value) },
    handover: @report(party),
  }
}

fn pairs(named: [Replacement]) -> List<Pair> { named.map(each => each.pair()) }

// What the seller is shown of an offer is the same whichever codes the handover changed. Nothing
// calls this, since it's only here to be proved.
pub fn hides_new_codes_from_seller(
  offer: Offer,
  viewer: Viewer,
  standing: Standing,
  others: json.AsText<List<Renumbering>>,
) -> ProofOnly<Bool> fails nothing {
  claim result

  if viewer.company_id != some(offer.heading.seller_id) { return proof_only(true) }
  shown = offer.view(viewer, standing)
  otherwise = Offer { ..offer, renumbered: others }.view(viewer, standing)
  proof_only(identical(shown, otherwise))
}

// What one company is shown of an offer is the same whichever attendants and devices the other
// named, if those give each shop the same kinds, and whichever of them can no longer be linked.
// This too is only here to be proved.
pub fn hides_replacements_from_other_company(
  offer: Offer,
  viewer: Viewer,
  standing: Standing,
  others: json.AsText<List<Replacement>>,
  others_spoiled: List<ResourceId>,
) -> ProofOnly<Bool> fails nothing {
  claim result

  (named, otherwise) = match offer.party_of(viewer) {
    :seller => (offer.buyer_replacements.value, Offer { ..offer, buyer_replacements: others })
    :buyer => (offer.seller_replacements.value, Offer { ..offer, seller_replacements: others })
    :network => return proof_only(true)
  }

  proof replacements.hides_resources(
    offer.contents.value.shops,
    offer.replacements(),
    otherwise.replacements(),
  )

  var standing_otherwise = copy standing
  if edit standing_otherwise is :changed(found) {
    proof replacements.hides_resources(
      found.current.shops,
      offer.replacements(),
      otherwise.replacements(),
    )
    if offer.party_of(viewer) is :seller {
      found.buyer_spoiled = others_spoiled
    } else {
      found.seller_spoiled = others_spoiled
    }
  }

  shown = offer.view(viewer, standing)
  shown_otherwise = otherwise.view(viewer, standing_otherwise)
  proof_only(
    not replacements.give_the_same(named, others.value) or identical(shown, shown_otherwise)
  )
}

spec fn names_only(changed: Changes, shown: Contents, own: [Replacement]) -> Bool {
  (every id in changed.shop_ids {
    any shop in shown.shops { shop.id == id }
  })
    and (every id in changed.branch_ids {
      any each in shown.supervision { each.branch_id == id }
    })
    and every id in changed.resource_ids {
      (any each in shown.resources { each.id == id }) or any each in own { each.resource_id == id }
    }
}

pub fn show_offer(viewer: Viewer, edit tx: Tx, id: OfferId) -> OfferView {
  // Once an offer has ended, the reply is made from its saved row alone, and is never refused. So
  // it can't tell the seller of anything that has happened since.
  claim every find(_, _, _) returned offer {
    if offer.heading.status is :completed | :canceled {
      succeeds and identical(result, offer.view(viewer, :up_to_date))
    }
  }

  // An offer that's up to date lists nothing.
  claim if succeeds and not result.is_out_of_date { result.changed == Changes {} }

  // The buyer is given no id but those of the offer's own entries and of its own replacements.
  claim if succeeds {
    every find(_, _, _) returned offer {
      if offer.party_of(viewer) is :buyer {
        names_only(result.changed, result.contents.value, offer.buyer_replacements.value)
      }
    }
  }

  offer = find(edit tx, viewer, id)
  offer.view(viewer, standing_of(edit tx, viewer, offer))
}

data Filter is http.Query { status: Status? = none }

fn list_offers(viewer: Viewer, edit tx: Tx, filter: Filter, paging: Paging) -> Page<Heading> {
  var rows = viewer.offers()
  if filter.status is some(status) { rows = rows.where("status = {status}") }
  tx.page<Heading>(rows, "id", paging.page())
}

data NewOffer is Json {
  buyer_id: CompanyId,
  shop_ids: Set<ShopId>,
  send: Set<ResourceId> = Set(),
  keep: Set<ResourceId> = Set(),
  replacements: List<Pair> = [],
}

fn make_offer(seller: Manager, edit tx: Tx, new: NewOffer) -> Created<OfferView> {
  if new.buyer_id == seller.company_id { fail error.bad_request("a company can't sell to itself") }
  buyer = companies.find(edit tx, new.buyer_id)
  terms = Terms { sold: new.shop_ids, send: new.send, keep: new.keep }
  contents = assembly.propose(edit tx, seller.as_viewer(), terms)
  named = vetting.vet(edit tx, vetting.as_seller(seller.as_viewer()), contents, new.replacements)

  id = row.required(tx.execute_one<OfferId>("""
    insert into {seller.offers()} (seller_id, buyer_id, contents, seller_replacements)
    values ({seller.company_id}, {buyer.id}, {json.AsText(contents)}, {json.AsText(named)})
    returning id
    """))
  hold_shops(edit tx, seller, id, terms)

  summary = "An offer to {buyer.name} was drawn up"
  history.record(edit tx, seller, [Happening { event: :offer_made, summary, offer_id: id }])
  Created(show_offer(seller.as_viewer(), edit tx, id))
}

// A shop is held by one offer at a time, so it can't be promised to two buyers.
pub fn hold_shops(edit tx: Tx, seller: Manager, id: OfferId, terms: Terms) {
  held = tx.execute_and_count("""
    update {seller.shops()} set offer_id = {id}
    where id = any({terms.sold.keys()}) and offer_id is null
    """)

  if held != terms.sold.size {
    fail error.conflict("one of those shops is in another offer", code: "already_offered")
  }
}

pub fn release_shops(edit tx: Tx, seller: Manager, id: OfferId) {
  tx.execute("update {seller.shops()} set offer_id = null where offer_id = {id}")
}
