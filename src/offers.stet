// A seller's offers of its shops to a buyer.
import error
import format
import json { Json }
import sql { Row }
import server/db { Page, Tx }
import server/http { Created }
import server/row
import server/verbs { Verbs }
import ./access { CompanyId, Manager, OfferId, ResourceId, ShopId, Viewer }
import ./assembly { Contents }
import ./companies
import ./fields { Paging }
import ./history { Happening }
import ./untangling { Terms }

pub fn add_routes(edit router: http.Router<Text>) {
  router.query("GET /offers", list_offers)

  // These take time in proportion to the size of the sale.
  router.with(http.Options { max_body: 1 << 20, cpu: 5s }, group => {
    group.change("POST /offers", make_offer)
    group.query("GET /offers/:id", show_offer)
  })
}

data Heading is Json, Row { id: OfferId, seller_id: CompanyId, buyer_id: CompanyId }
data Offer is Row { heading: Heading, contents: json.AsText<Contents> }
data OfferView is Json { heading: format.Flat<Heading>, contents: format.Flat<Contents> }

fn find(edit tx: Tx, viewer: Viewer, id: OfferId) -> Offer {
  tx.find<Offer>(viewer.offers(), id) else fail error.not_found("there's no such offer")
}

fn show_offer(viewer: Viewer, edit tx: Tx, id: OfferId) -> OfferView {
  offer = find(edit tx, viewer, id)
  OfferView { heading: format.Flat(offer.heading), contents: format.Flat(offer.contents.value) }
}

fn list_offers(viewer: Viewer, edit tx: Tx, paging: Paging) -> Page<Heading> {
  tx.page<Heading>(viewer.offers(), "id", paging.page())
}

data NewOffer is Json {
  buyer_id: CompanyId,
  shop_ids: Set<ShopId>,
  send: Set<ResourceId> = Set(),
  keep: Set<ResourceId> = Set(),
}

fn make_offer(seller: Manager, edit tx: Tx, new: NewOffer) -> Created<OfferView> {
  if new.buyer_id == seller.company_id { fail error.bad_request("a company can't sell to itself") }
  buyer = companies.find(edit tx, new.buyer_id)
  terms = Terms { sold: new.shop_ids, send: new.send, keep: new.keep }
  contents = assembly.propose(edit tx, seller.as_viewer(), terms)

  id = row.required(tx.execute_one<OfferId>("""
    insert into {seller.offers()} (seller_id, buyer_id, contents)
    values ({seller.company_id}, {buyer.id}, {json.AsText(contents)}) returning id
    """))
  hold_shops(edit tx, seller, id, terms)

  summary = "An offer to {buyer.name} was drawn up"
  history.record(edit tx, seller, [Happening { event: :offer_made, summary, offer_id: id }])
  Created(show_offer(seller.as_viewer(), edit tx, id))
}

// A shop is held by one offer at a time, so it can't be promised to two buyers.
fn hold_shops(edit tx: Tx, seller: Manager, id: OfferId, terms: Terms) {
  held = tx.execute_and_count("""
    update {seller.shops()} set offer_id = {id}
    where id = any({terms.sold.keys()}) and offer_id is null
    """)

  if held != terms.sold.size {
    fail error.conflict("one of those shops is in another offer", code: "already_offered")
  }
}
