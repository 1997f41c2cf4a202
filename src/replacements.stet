// The attendants and devices that a company names to serve its shops from the handover on.
import json { Json }
import sql { Row }
import ./access { ResourceId, ShopId }
import ./fields { Kind }
import ./untangling { Outcome, Outlet, Posting, Terms }

// A link between a shop and a resource. This is how a replacement is sent and shown.
pub data Pair is Json, Row { shop_id: ShopId, resource_id: ResourceId }

// The kind is saved too, so that an offer can be shown without reading either company's register.
pub data Replacement { shop_id: ShopId, resource_id: ResourceId, kind: Kind }
pub Replacement is Json { is_saved = true }

pub fn Replacement.pair(self) -> Pair { Pair { shop_id: @shop_id, resource_id: @resource_id } }

pub spec fn gives(named: [Replacement], shop_id: ShopId, kind: Kind) -> Bool {
  any each in named { each.shop_id == shop_id and each.kind == kind }
}

// Returns what becomes of the shops if they're also given these replacements.
pub fn outcomes_with(shops: [Outcome], named: [Replacement]) -> List<Outcome> {
  claim result.size == shops.size
  claim every at, shop in result {
    shop == Outcome { ..shops[at], stays_open: shop.stays_open, needs: shop.needs }
      and shop.stays_open == (shop.was_open and shop.needs.is_empty())
  }

  claim every at, shop in result {
    shop.needs == shops[at].needs.filter(kind => not gives(named, shop.id, kind))
  }

  given = Set.of(named.map(each => (each.shop_id, each.kind)))
  shops.map(shop => {
    needs = shop.needs.filter(kind => not given.has((shop.id, kind)))
    Outcome { ..copy shop, stays_open: shop.was_open and needs.is_empty(), needs }
  })
}

// A shop is shown as staying open exactly when it's open, and will have an attendant and a device.
pub proof fn stays_open_when_equipped(
  outlets: [Outlet],
  postings: [Posting],
  terms: Terms,
  named: [Replacement],
) {
  claim every shop in outcomes_with(untangling.untangle(outlets, postings, terms).shops, named) {
    shop.stays_open
      == (shop.was_open and every kind: Kind {
        untangling.retains(postings, terms, shop.id, kind) or gives(named, shop.id, kind)
      })
  }
}

pub spec fn give_the_same(a: [Replacement], b: [Replacement]) -> Bool {
  every shop_id: ShopId, kind: Kind { gives(a, shop_id, kind) == gives(b, shop_id, kind) }
}

// The outcomes don't depend on which resource was named, or how many.
pub proof fn hides_resources(shops: [Outcome], a: [Replacement], b: [Replacement]) {
  claim if give_the_same(a, b) { identical(outcomes_with(shops, a), outcomes_with(shops, b)) }
}
