// What a handover adds to the seller's history and to the buyer's.
import sql { Row }
import server/db { Tx }
import ./access { Manager, OfferId, ResourceId, ShopId }
import ./companies
import ./handover { Deal, Renumbering }
import ./history { Happening }
import ./replacements { Replacement }
import ./untangling { Outcome }

type ShopNames = Map<ShopId, Text>

pub fn record(edit tx: Tx, deal: Deal, renumbered: [Renumbering]) {
  seller_name = companies.find(edit tx, deal.seller.company_id).name
  buyer_name = companies.find(edit tx, deal.buyer.company_id).name
  shop_names = Map.of(deal.contents.shops, shop => (shop.id, copy shop.name))
  sellers = for_seller(deal, shop_names, buyer_name)
    + new_links(edit tx, deal.seller, shop_names, deal.seller_replacements)
  buyers = for_buyer(deal, shop_names, seller_name, renumbered)
    + new_links(edit tx, deal.buyer, shop_names, deal.buyer_replacements)

  record_for(edit tx, deal.seller, deal.offer_id, sellers)
  record_for(edit tx, deal.buyer, deal.offer_id, buyers)
}

fn record_for(edit tx: Tx, manager: Manager, offer_id: OfferId, happenings: [Happening]) {
  history.record(edit tx, manager, happenings.map(each => Happening { ..each, offer_id }))
}

// These are the seller's last entries about what it has sold.
fn for_seller(deal: Deal, shop_names: ShopNames, buyer_name: Str) -> List<Happening> {
  var happenings = List<Happening>()
  for resource in deal.contents.resources {
    for shop_id in resource.cut_shop_ids {
      cut = history.stopped_serving(resource.id, resource.name, shop_id, shop_names[shop_id])
      happenings.push(cut)
    }

    if resource.goes_to is :buyer {
      summary = "{resource.name} went to {buyer_name}"
      happenings.push(Happening { event: :resource_left, summary, resource_id: resource.id })
    }
  }

  for shop in deal.contents.shops {
    if shop.goes_to is :buyer {
      summary = "{shop.name} was handed over to {buyer_name}"
      happenings.push(Happening { event: :shop_left, summary, shop_id: shop.id })
    } else if closure_of(shop) is some(closure) {
      happenings.push(closure)
    }
  }

  happenings
}

fn for_buyer(
  deal: Deal,
  shop_names: ShopNames,
  seller_name: Str,
  renumbered: [Renumbering],
) -> List<Happening> {
  var happenings = List<Happening>()
  for shop in deal.contents.shops.filter(each => each.goes_to is :buyer) {
    summary = "{shop.name} was taken over from {seller_name}"
    happenings.push(Happening { event: :shop_arrived, summary, shop_id: shop.id })
    if closure_of(shop) is some(closure) { happenings.push(closure) }
  }

  for resource in deal.contents.resources.filter(each => each.goes_to is :buyer) {
    arrival = "{resource.name} came from {seller_name}"
    happenings.push(Happening {
      event: :resource_arrived,
      summary: arrival,
      resource_id: resource.id,
    })

    for shop_id in resource.kept_shop_ids {
      summary = "{resource.name} goes on serving {shop_names[shop_id]}"
      happenings.push(Happening { event: :linked, summary, shop_id, resource_id: resource.id })
    }
  }

  happenings + renumbered.map(each => Happening {
    event: :renumbered,
    summary: "{each.name}'s staff code changed from {each.old_code} to {each.new_code}",
    resource_id: each.id,
  })
}

data ResourceName is Row { id: ResourceId, name: Text }

// A replacement may have been renamed while the offer waited, so this reads the names as they are.
fn new_links(
  edit tx: Tx,
  manager: Manager,
  shop_names: ShopNames,
  named: [Replacement],
) -> List<Happening> {
  if named.is_empty() { return [] }

  found = tx.all<ResourceName>("""
    select id, name from {manager.resources()} where id = any({named.map(each => each.resource_id)})
    """)
  names = Map.of(found, resource => (resource.id, copy resource.name))
  named.map(each => {
    Replacement { shop_id, resource_id, .. } = each
    history.began_to_serve(resource_id, names[resource_id], shop_id, shop_names[shop_id])
  })
}

// Returns none unless it's the handover that closes the shop.
fn closure_of(shop: Outcome) -> Happening? {
  if shop.stays_open or not shop.was_open { return none }
  history.closed_for_lack_of(shop.needs, shop.id, shop.name)
}
