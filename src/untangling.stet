// Works out what a sale does to the seller's shops, attendants and devices, and to their links.
import json { Json }
import sql { Row }
import ./access { ResourceId, ShopId }
import ./fields { Kind, StaffCode }

pub type Side = seller | buyer
pub Side is Json

// The shops that are sold, and the resources that the seller sends or keeps against the default.
pub data Terms { sold: Set<ShopId>, send: Set<ResourceId> = Set(), keep: Set<ResourceId> = Set() }
pub Terms is Json { sold as "shop_ids" }

pub fn Terms.side_of(self, shop_id: ShopId) -> Side {
  claim (result is :buyer) == @sold.has(shop_id)

  if @sold.has(shop_id) { :buyer } else { :seller }
}

// ## Attendants and devices

// An attendant or a device before the sale, with the shops that it serves.
pub data Posting is Row {
  id: ResourceId,
  kind: Kind,
  name: Text,
  staff_code: StaffCode?,
  serial: Text?,
  shop_ids: List<ShopId>,
}

// What becomes of it. It's shared if it serves both a sold shop and one that's left behind.
pub data Placement is Json {
  id: ResourceId,
  kind: Kind,
  name: Text,
  staff_code: StaffCode?,
  serial: Text?,
  is_shared: Bool,
  goes_to: Side,
  kept_shop_ids: List<ShopId>,
  cut_shop_ids: List<ShopId>,
}

pub fn Posting.serves_sold_shop(self, terms: Terms) -> Bool {
  claim result == any id in @shop_ids { terms.sold.has(id) }

  @shop_ids.any(id => terms.sold.has(id))
}

spec fn moves(posting: Posting, terms: Terms) -> Bool {
  (any id in posting.shop_ids { terms.sold.has(id) })
    and not terms.keep.has(posting.id)
    and (terms.send.has(posting.id) or every id in posting.shop_ids { terms.sold.has(id) })
}

fn place(posting: Posting, terms: Terms) -> Placement {
  claim result.id == posting.id and result.kind == posting.kind
  claim result.name == posting.name and result.serial == posting.serial
  claim result.staff_code == posting.staff_code
  claim result.is_shared
    == ((any id in posting.shop_ids { terms.sold.has(id) })
      and any id in posting.shop_ids { not terms.sold.has(id) })
  claim (result.goes_to is :buyer) == moves(posting, terms)

  // No link is left between two companies, and none is cut that could have stayed.
  claim every id: ShopId {
    result.kept_shop_ids.has(id)
      == (posting.shop_ids.has(id) and terms.sold.has(id) == (result.goes_to is :buyer))
  }

  claim every id: ShopId {
    result.cut_shop_ids.has(id) == (posting.shop_ids.has(id) and not result.kept_shop_ids.has(id))
  }

  // A shop that's left behind never loses what the seller didn't choose to send.
  claim every id in result.cut_shop_ids { terms.sold.has(id) or terms.send.has(posting.id) }

  is_involved = posting.serves_sold_shop(terms)
  is_shared = is_involved and posting.shop_ids.any(id => not terms.sold.has(id))
  is_sent =
    is_involved and not terms.keep.has(posting.id) and (not is_shared or terms.send.has(posting.id))
  goes_to: Side = if is_sent { :buyer } else { :seller }

  Placement {
    id: posting.id,
    kind: posting.kind,
    name: posting.name,
    staff_code: posting.staff_code,
    serial: posting.serial,
    is_shared,
    goes_to,
    kept_shop_ids: posting.shop_ids.filter(id => terms.side_of(id) == goes_to),
    cut_shop_ids: posting.shop_ids.filter(id => terms.side_of(id) != goes_to),
  }
}

// ## Shops

// A shop before the sale.
pub data Outlet is Row { id: ShopId, name: Text, is_open: Bool }

// What becomes of it. It has to be given one of each kind that it `needs` before it can reopen.
pub data Outcome is Json {
  id: ShopId,
  name: Text,
  goes_to: Side,
  was_open: Bool,
  stays_open: Bool,
  needs: List<Kind>,
}

spec fn still_serves(posting: Posting, shop_id: ShopId, terms: Terms) -> Bool {
  posting.shop_ids.has(shop_id) and moves(posting, terms) == terms.sold.has(shop_id)
}

pub spec fn retains(postings: [Posting], terms: Terms, shop_id: ShopId, kind: Kind) -> Bool {
  any posting in postings {
    posting.kind == kind and still_serves(posting, shop_id, terms)
  }
}

// Returns each shop with each kind of resource that it will still have.
fn retained(postings: [Posting], terms: Terms) -> Set<(ShopId, Kind)> {
  claim every id: ShopId, kind: Kind {
    result.has((id, kind)) == retains(postings, terms, id, kind)
  }

  Set.of(postings.flat_map(posting => {
    place(posting, terms).kept_shop_ids.map(id => (id, posting.kind))
  }))
}

// Returns the shops that a resource stops serving.
fn losing_a_link(postings: [Posting], terms: Terms) -> Set<ShopId> {
  claim every id: ShopId {
    result.has(id) == any posting in postings {
      posting.shop_ids.has(id) and not still_serves(posting, id, terms)
    }
  }

  Set.of(postings.flat_map(posting => place(posting, terms).cut_shop_ids))
}

fn outcome(outlet: Outlet, terms: Terms, equipment: Set<(ShopId, Kind)>) -> Outcome {
  needs = Kind.all.filter(kind => not equipment.has((outlet.id, kind)))
  Outcome {
    id: outlet.id,
    name: outlet.name,
    goes_to: terms.side_of(outlet.id),
    was_open: outlet.is_open,
    stays_open: outlet.is_open and needs.is_empty(),
    needs,
  }
}

// ## The whole sale

// The resources that serve a sold shop, and the shops that are sold or that lose a link.
pub data Plan { shops: List<Outcome>, resources: List<Placement> }

// `outlets` has to have the sold shops and all that share a resource with one, and `postings` all
// of those shops' links. More of the seller's register makes no difference.
pub fn untangle(outlets: [Outlet], postings: [Posting], terms: Terms) -> Plan {
  claim every shop in result.shops {
    (shop.goes_to is :buyer) == terms.sold.has(shop.id) and every kind: Kind {
      shop.needs.has(kind) == not retains(postings, terms, shop.id, kind)
    }
  }

  // An open shop stays open if it retains both, and only then.
  claim every shop in result.shops {
    shop.stays_open
      == (shop.was_open
        and retains(postings, terms, shop.id, :attendant)
        and retains(postings, terms, shop.id, :device))
  }

  // A shop that the plan doesn't mention isn't sold, and loses nothing.
  claim every outlet in outlets {
    (any shop in result.shops { shop.id == outlet.id and shop.was_open == outlet.is_open })
      or not terms.sold.has(outlet.id) and every posting in postings {
        if posting.shop_ids.has(outlet.id) { still_serves(posting, outlet.id, terms) }
      }
  }

  // The buyer reads the plan, so it shows no other shop, and shows each as it is.
  claim every shop in result.shops {
    terms.sold.has(shop.id)
      or any posting in postings { posting.shop_ids.has(shop.id) and moves(posting, terms) }
  }

  claim every shop in result.shops {
    any outlet in outlets {
      outlet.id == shop.id and outlet.name == shop.name and outlet.is_open == shop.was_open
    }
  }

  // If the seller sends nothing that's shared, the buyer is shown only the shops that it's buying.
  claim if terms.send.is_empty() {
    every shop in result.shops { terms.sold.has(shop.id) }
  }

  // Nor does it show an attendant or a device that serves none of them.
  claim every resource in result.resources {
    any posting in postings {
      posting.id == resource.id and any id in posting.shop_ids { terms.sold.has(id) }
    }
  }

  claim result.resources == postings
    .filter(posting => posting.serves_sold_shop(terms))
    .map(posting => place(posting, terms))

  resources = postings
    .filter(posting => posting.serves_sold_shop(terms))
    .map(posting => place(posting, terms))
  losing = losing_a_link(postings, terms)
  equipment = retained(postings, terms)
  shops = outlets
    .filter(outlet => terms.sold.has(outlet.id) or losing.has(outlet.id))
    .map(outlet => outcome(outlet, terms, equipment))
  Plan { shops, resources }
}

// The plan is the same whatever the name and the state of a shop that isn't sold and loses nothing.
pub proof fn hides_other_shops(
  outlets: [Outlet],
  postings: [Posting],
  terms: Terms,
  at: Int,
  changed: Outlet,
) {
  require 0 <= at < outlets.size, changed.id == outlets[at].id, not terms.sold.has(changed.id)
  require every posting in postings {
    not (posting.shop_ids.has(changed.id) and moves(posting, terms))
  }

  claim untangle(outlets, postings, terms)
    == untangle(outlets.with_item_at(at, changed), postings, terms)
}
