// The attendants and devices that a company names to serve its shops from the handover on.
import json { Json }
import sql { Row }
import ./access { ResourceId, ShopId }
import ./fields { Kind }
import ./untangling { Outcome }

// A link between a shop and a resource. This is how a replacement is sent and shown.
pub data Pair is Json, Row { shop_id: ShopId, resource_id: ResourceId }

// The kind is saved too, so that an offer can be shown without reading either company's register.
pub data Replacement { shop_id: ShopId, resource_id: ResourceId, kind: Kind }
pub Replacement is Json { is_saved = true }

pub fn Replacement.pair(self) -> Pair { Pair { shop_id: @shop_id, resource_id: @resource_id } }

// Returns what becomes of the shops if they're also given these replacements.
pub fn outcomes_with(shops: [Outcome], named: [Replacement]) -> List<Outcome> {
  given = Set.of(named.map(each => (each.shop_id, each.kind)))
  shops.map(shop => {
    needs = shop.needs.filter(kind => not given.has((shop.id, kind)))
    Outcome { ..copy shop, stays_open: shop.was_open and needs.is_empty(), needs }
  })
}
