// Carries out an offer that all three parties have approved, in the transaction of the last
// approval.
import error
import json { Json }
import sql { Row }
import server/db { Tx }
import ./access { BranchId, CompanyId, Manager, OfferId, ResourceId, ShopId }
import ./assembly { Contents }
import ./fields { StaffCode }
import ./replacements { Pair, Replacement }
import ./staff_codes
import ./untangling { Placement }

// The contents count the replacements, and both have to be up to date with the register.
pub data Deal {
  offer_id: OfferId,
  seller: Manager,
  buyer: Manager,
  buyer_branch_id: BranchId,
  contents: Contents,
  seller_replacements: List<Replacement>,
  buyer_replacements: List<Replacement>,
}

pub data Renumbering { id: ResourceId, name: Text, old_code: StaffCode, new_code: StaffCode }
pub Renumbering is Json { is_saved = true }

// Returns the staff codes that it changed.
pub fn carry_out(edit tx: Tx, deal: Deal) -> List<Renumbering> {
  moving = deal.contents.resources.filter(resource => resource.goes_to is :buyer)
  renumbered = renumber(edit tx, deal.buyer, moving)
  cut_links(edit tx, deal)
  move_resources(edit tx, deal, moving, renumbered)
  move_shops(edit tx, deal)
  link_replacements(edit tx, deal.seller, deal.seller_replacements)
  link_replacements(edit tx, deal.buyer, deal.buyer_replacements)
  renumbered
}

// An inactive attendant's code is still taken, since they may come back.
fn renumber(edit tx: Tx, buyer: Manager, moving: [Placement]) -> List<Renumbering> {
  taken = tx.all<StaffCode>(
    "select staff_code from {buyer.as_viewer().resources_to_scan()} where staff_code is not null"
  )
  attendants = moving.filter(resource => resource.kind is :attendant)
  old_codes = attendants.map(each => each.staff_code else panic("an attendant has a staff code"))
  new_codes = staff_codes.renumber(Set.of(taken), old_codes)
    else fail error.conflict("the buyer has too few staff codes left", code: "no_staff_codes")

  var renumbered = List<Renumbering>()
  for at, attendant in attendants {
    (old_code, new_code) = (old_codes[at], new_codes[at])
    if new_code != old_code {
      renumbered.push(Renumbering { id: attendant.id, name: attendant.name, old_code, new_code })
    }
  }

  renumbered
}

// This also closes the shops that are left short, on both sides.
fn cut_links(edit tx: Tx, deal: Deal) {
  var shop_ids = List<ShopId>(), resource_ids = List<ResourceId>()
  for resource in deal.contents.resources {
    shop_ids.extend(resource.cut_shop_ids)
    resource_ids.grow_by(resource.cut_shop_ids.size, resource.id)
  }

  tx.execute("""
    delete from {deal.seller.links()} where (shop_id, resource_id) in (
      select * from unnest({shop_ids}::bigint[], {resource_ids}::bigint[]))
    """)

  closed = deal.contents.shops.filter(shop => not shop.stays_open).map(shop => shop.id)
  tx.execute("update {deal.seller.shops()} set is_open = false where id = any({closed})")
}

// A code changes in the statement that moves its attendant, since the old one is taken at the buyer
// and the new one may be at the seller.
fn move_resources(edit tx: Tx, deal: Deal, moving: [Placement], renumbered: [Renumbering]) {
  new_codes = Map.of(renumbered, each => ("{each.id}", each.new_code))
  tx.execute("""
    update {deal.seller.resources_going_to(deal.buyer)}
    set company_id = {deal.buyer.company_id},
      staff_code = coalesce(({json.AsText(new_codes)}::jsonb ->> id::text)::integer, staff_code)
    where id = any({moving.map(resource => resource.id)})
    """)
}

// The links that weren't cut go with their shops.
fn move_shops(edit tx: Tx, deal: Deal) {
  sold = deal.contents.terms.sold.keys()
  tx.execute("""
    update {deal.seller.shops_going_to(deal.buyer)}
    set company_id = {deal.buyer.company_id}, branch_id = {deal.buyer_branch_id}, offer_id = null
    where id = any({sold})
    """)

  tx.execute("""
    update {deal.seller.links_going_to(deal.buyer)} set company_id = {deal.buyer.company_id}
    where shop_id = any({sold})
    """)
}

data NewLink is Row { company_id: CompanyId, pair: Pair }

fn link_replacements(edit tx: Tx, manager: Manager, named: [Replacement]) {
  added = named.map(each => NewLink { company_id: manager.company_id, pair: each.pair() })
  _ = tx.insert_all(manager.links(), added)
}
