// What a handover adds to the seller's history and to the buyer's.
import sql { Row }
import server/db { Tx }
import ./access { Manager, OfferId, ResourceId }
import ./companies
import ./handover { Deal, Renumbering }
import ./history { Happening }
import ./replacements { Replacement }
import ./untangling { Outcome }

pub fn record(edit tx: Tx, deal: Deal, renumbered: [Renumbering]) {
  seller_name = companies.find(edit tx, deal.seller.company_id).name
  buyer_name = companies.find(edit tx, deal.buyer.company_id).name
  sellers_links = new_links(edit tx, deal.seller, deal, deal.seller_replacements)
  buyers_links = new_links(edit tx, deal.buyer, deal, deal.buyer_replacements)
  record_for(edit tx, deal.seller, deal.offer_id, for_seller(deal, buyer_name) + sellers_links)
  record_for(
    edit tx,
    deal.buyer,
    deal.offer_id,
    for_buyer(deal, seller_name, renumbered) + buyers_links,
  )
}

fn record_for(edit tx: Tx, manager: Manager, offer_id: OfferId, happenings: [Happening]) {
  history.record(edit tx, manager, happenings.map(each => Happening { ..each, offer_id }))
}

// These are the seller's last entries about what it has sold.
fn for_seller(deal: Deal, buyer_name: Str) -> List<Happening> {
  shop_names = Map.of(deal.contents.shops, shop => (shop.id, copy shop.name))
  var happenings = List<Happening>()
  for resource in deal.contents.resources {
    for shop_id in resource.cut_shop_ids {
      summary = "{resource.name} stopped serving {shop_names[shop_id]}"
      happenings.push(Happening { event: :unlinked, summary, shop_id, resource_id: resource.id })
    }

    if resource.goes_to is :buyer {
      summary = "{resource.name} went to {buyer_name}"
      happenings.push(Happening { event: :resource_left, summary, resource_id: resource.id })
    }
  }

  for shop in deal.contents.shops {
    if shop.goes_to is :buyer {
      summary = "{shop.name} was handed over to {buyer_name}"
      happenings.push(Happening { event: :shop_left, summary, shop_id: shop.id })
    } else if closure_of(shop) is some(closure) {
      happenings.push(closure)
    }
  }

  happenings
}

fn for_buyer(deal: Deal, seller_name: Str, renumbered: [Renumbering]) -> List<Happening> {
  var happenings = List<Happening>()
  for shop in deal.contents.shops.filter(each => each.goes_to is :buyer) {
    summary = "{shop.name} was taken over from {seller_name}"
    happenings.push(Happening { event: :shop_arrived, summary, shop_id: shop.id })
    if closure_of(shop) is some(closure) { happenings.push(closure) }
  }

  shop_names = Map.of(deal.contents.shops, shop => (shop.id, copy shop.name))
  for resource in deal.contents.resources.filter(each => each.goes_to is :buyer) {
    arrival = "{resource.name} came from {seller_name}"
    happenings.push(Happening {
      event: :resource_arrived,
      summary: arrival,
      resource_id: resource.id,
    })

    for shop_id in resource.kept_shop_ids {
      summary = "{resource.name} goes on serving {shop_names[shop_id]}"
      happenings.push(Happening { event: :linked, summary, shop_id, resource_id: resource.id })
    }
  }

  happenings + renumbered.map(each => Happening {
    event: :renumbered,
    summary: "{each.name}'s staff code changed from {each.old_code} to {each.new_code}",
    resource_id: each.id,
  })
}

data ResourceName is Row { id: ResourceId, name: Text }

// A replacement may have been renamed while the offer waited, so this reads the names as they are.
fn new_links(edit tx: Tx, manager: Manager, deal: Deal, named: [Replacement]) -> List<Happening> {
  if named.is_empty() { return [] }

  found = tx.all<ResourceName>("""
    select id, name from {manager.resources()} where id = any({named.map(each => each.resource_id)})
    """)
  names = Map.of(found, resource => (resource.id, copy resource.name))
  shop_names = Map.of(deal.contents.shops, shop => (shop.id, copy shop.name))
  named.map(each => Happening {
    event: :linked,
    summary: "{names[each.resource_id]} began to serve {shop_names[each.shop_id]}",
    shop_id: each.shop_id,
    resource_id: each.resource_id,
  })
}

// Returns none unless it's the handover that closes the shop.
fn closure_of(shop: Outcome) -> Happening? {
  if shop.stays_open or not shop.was_open { return none }
  lacking = shop.needs.map(kind => "no {kind.name}").join(" and ")
  Happening {
    event: :shop_closed,
    summary: "{shop.name} closed, as it has {lacking}",
    shop_id: shop.id,
  }
}
