// A company's shops, and when they may be open.
import error
import format
import json { Json }
import sql { Row }
import server/db { Page, Tx }
import server/http { Created }
import server/row
import server/verbs { Verbs }
import ./access { Bearer, BranchId, CompanyId, Manager, OfferId, ResourceId, ShopId, Shops, Viewer }
import ./branches
import ./fields { Kind, Name, Paging }
import ./history { Event, Happening }

pub fn add_routes(edit router: http.Router<Bearer>) {
  router.change("POST /shops", add_shop)
  router.query("GET /shops", list_shops)
  router.query("GET /shops/:id", show_shop)
  router.change("PATCH /shops/:id", edit_shop)
  router.change("POST /shops/:id/open", open_shop)
  router.change("POST /shops/:id/close", close_shop)
}

pub data Shop is Json, Row {
  id: ShopId,
  company_id: CompanyId,
  name: Text,
  branch_id: BranchId,
  is_open: Bool,
  offer_id: OfferId?,  // The offer that it's in, until that ends.
}

pub fn find(edit tx: Tx, manager: Manager, id: ShopId) -> Shop {
  tx.find<Shop>(manager.shops(), id) else fail error.not_found("you have no such shop")
}

pub fn served_by(manager: Manager, resource_id: ResourceId) -> sql.Rows<Shops> {
  manager.shops()
    .read_only()
    .where(
      "id in (select link.shop_id from {manager.links()} where link.resource_id = {resource_id})"
    )
}

// Returns the kinds of resource that the shop has to be given before it can open.
fn needs(edit tx: Tx, viewer: Viewer, id: ShopId) -> List<Kind> {
  present = tx.all<Kind>("""
    select distinct resource.kind
    from {viewer.links()} join {viewer.resources()} on resource.id = link.resource_id
    where link.shop_id = {id}
    """)
  Kind.all.filter(kind => not present.has(kind))
}

fn record(edit tx: Tx, manager: Manager, shop: Shop, event: Event, summary: Str) {
  history.record(edit tx, manager, [Happening { event, summary, shop_id: shop.id }])
}

data Details is Json { name: Name, branch_id: BranchId }

// A new shop is closed, since it has no attendant or device yet.
fn add_shop(manager: Manager, edit tx: Tx, new: Details) -> Created<Shop> {
  branch = branches.find(edit tx, manager, new.branch_id)
  shop = row.required(tx.execute_one<Shop>("""
    insert into {manager.shops()} (company_id, name, branch_id)
    values ({manager.company_id}, {new.name}, {branch.id}) returning *
    """))
  record(edit tx, manager, shop, :shop_added, "{shop.name} was added, under {branch.name}")
  Created(shop)
}

data Filter is http.Query {
  company_id: CompanyId? = none,
  branch_id: BranchId? = none,
  resource_id: ResourceId? = none,
  is_open: Bool? = none,
}

fn list_shops(viewer: Viewer, edit tx: Tx, filter: Filter, paging: Paging) -> Page<Shop> {
  var rows = viewer.shops_to_scan()
  if filter.company_id is some(id) { rows = rows.where("company_id = {id}") }
  if filter.branch_id is some(id) { rows = rows.where("branch_id = {id}") }
  if filter.is_open is some(is_open) { rows = rows.where("is_open = {is_open}") }
  if filter.resource_id is some(id) {
    rows =
      rows.where("id in (select link.shop_id from {viewer.links()} where link.resource_id = {id})")
  }

  tx.page<Shop>(rows, "id", paging.page())
}

data ShopWithNeeds is Json { shop: format.Flat<Shop>, needs: List<Kind> }

fn show_shop(viewer: Viewer, edit tx: Tx, id: ShopId) -> ShopWithNeeds {
  shop = error.found(tx.find<Shop>(viewer.shops(), id))
  ShopWithNeeds { shop: format.Flat(shop), needs: needs(edit tx, viewer, id) }
}

fn edit_shop(manager: Manager, edit tx: Tx, id: ShopId, patch: http.Patch<Details>) -> Shop {
  shop = find(edit tx, manager, id)
  details = patch.applied_to(Details { name: shop.name, branch_id: shop.branch_id })
  branch = branches.find(edit tx, manager, details.branch_id)
  edited = Shop { ..copy shop, name: details.name, branch_id: branch.id }
  tx.save(manager.shops(), shop, edited)

  if edited.name != shop.name {
    record(edit tx, manager, shop, :shop_renamed, "{shop.name} was renamed {edited.name}")
  }

  if edited.branch_id != shop.branch_id {
    record(edit tx, manager, shop, :branch_changed, "{edited.name} came under {branch.name}")
  }

  edited
}

fn open_shop(manager: Manager, edit tx: Tx, id: ShopId) -> Shop {
  shop = find(edit tx, manager, id)
  if not needs(edit tx, manager.as_viewer(), id).is_empty() {
    fail error.conflict("a shop needs an attendant and a device to open", code: "not_equipped")
  }

  opened = Shop { ..copy shop, is_open: true }
  tx.save(manager.shops(), shop, opened)
  if not shop.is_open {
    record(edit tx, manager, shop, :shop_opened, "{shop.name} opened")
  }

  opened
}

fn close_shop(manager: Manager, edit tx: Tx, id: ShopId) -> Shop {
  shop = find(edit tx, manager, id)
  closed = Shop { ..copy shop, is_open: false }
  tx.save(manager.shops(), shop, closed)
  if shop.is_open {
    record(edit tx, manager, shop, :shop_closed, "{shop.name} closed")
  }

  closed
}

// Closes each of these shops that no resource of this kind serves.
pub fn close_those_without(edit tx: Tx, manager: Manager, ids: [ShopId], kind: Kind) {
  closed = tx.execute_all<Shop>("""
    update {manager.shops()} set is_open = false
    where id = any({ids}) and is_open and not exists (
      select 1 from {manager.links()} join {manager.resources()} on resource.id = link.resource_id
      where link.shop_id = shop.id and resource.kind = {kind})
    returning *
    """)

  closures = closed.map(shop => history.closed_for_lack_of([kind], shop.id, shop.name))
  history.record(edit tx, manager, closures)
}
