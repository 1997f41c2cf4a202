// The routes that make, list and show offers. Those that act on one are in decisions.stet.
import error
import json { Json }
import server/db { Page, Tx }
import server/http { Created }
import server/row
import server/verbs { Verbs }
import ./access { Bearer, CompanyId, Manager, OfferId, ResourceId, ShopId, Viewer }
import ./approvals { Status }
import ./companies
import ./fields { Paging }
import ./history { Happening }
import ./offer_views { OfferView, show_offer }
import ./offers { Heading }
import ./proposals { Proposal }
import ./replacements { Pair }

// Any write may have to wait for a handover, so every route has as long as a handover does.
pub const time_limit = 2m

// For the routes that take time in proportion to the size of the sale.
pub const limits = http.Options { max_body: 1 << 20, memory: 512 << 20, cpu: 5s, time_limit }

pub fn add_routes(edit router: http.Router<Bearer>) {
  router.query("GET /offers", list_offers)
  router.with(limits, group => {
    group.change("POST /offers", make_offer)
    group.query("GET /offers/:id", show_offer)
  })
}

data Filter is http.Query { status: Status? = none }

fn list_offers(viewer: Viewer, edit tx: Tx, filter: Filter, paging: Paging) -> Page<Heading> {
  var rows = viewer.offers()
  if filter.status is some(status) { rows = rows.where("status = {status}") }
  tx.page<Heading>(rows, "id", paging.page())
}

// A Proposal's fields are written out here. As a `format.Flat`, they would be read apart from
// `buyer_id`, which changes the field that a 400 names.
data NewOffer is Json {
  buyer_id: CompanyId,
  shop_ids: Set<ShopId>,
  send: Set<ResourceId> = Set(),
  keep: Set<ResourceId> = Set(),
  replacements: List<Pair> = [],
}

fn NewOffer.proposal(self) -> Proposal {
  Proposal { shop_ids: @shop_ids, send: @send, keep: @keep, replacements: @replacements }
}

fn make_offer(seller: Manager, edit tx: Tx, new: NewOffer) -> Created<OfferView> {
  if new.buyer_id == seller.company_id { fail error.bad_request("a company can't sell to itself") }
  buyer = companies.find(edit tx, new.buyer_id)
  (contents, named) = new.proposal().draw_up(edit tx, seller.as_viewer())

  id = row.required(tx.execute_one<OfferId>("""
    insert into {seller.offers()} (seller_id, buyer_id, contents, seller_replacements)
    values ({seller.company_id}, {buyer.id}, {json.AsText(contents)}, {json.AsText(named)})
    returning id
    """))
  offers.hold_shops(edit tx, seller, id, contents.terms)

  summary = "An offer to {buyer.name} was drawn up"
  history.record(edit tx, seller, [Happening { event: :offer_made, summary, offer_id: id }])
  Created(show_offer(seller.as_viewer(), edit tx, id))
}
