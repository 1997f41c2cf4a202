// A company's shops.
import error
import json { Json }
import sql { Row }
import server/db { Page, Tx }
import server/http { Created }
import server/row
import server/verbs { Verbs }
import ./access { BranchId, CompanyId, Manager, ShopId, Viewer }
import ./branches
import ./fields { Name, Paging }
import ./history { Event, Happening }

pub fn add_routes(edit router: http.Router<Text>) {
  router.change("POST /shops", add_shop)
  router.query("GET /shops", list_shops)
  router.query("GET /shops/:id", show_shop)
  router.change("PATCH /shops/:id", edit_shop)
}

pub data Shop is Json, Row {
  id: ShopId,
  company_id: CompanyId,
  name: Text,
  branch_id: BranchId,
  is_open: Bool,
}

pub fn find(edit tx: Tx, manager: Manager, id: ShopId) -> Shop {
  tx.find<Shop>(manager.shops(), id) else fail error.not_found("you have no such shop")
}

fn record(edit tx: Tx, manager: Manager, shop: Shop, event: Event, summary: Str) {
  history.record(edit tx, manager, [Happening { event, summary, shop_id: shop.id }])
}

data Details is Json { name: Name, branch_id: BranchId }

// A new shop is closed, since it has no attendant or device yet.
fn add_shop(manager: Manager, edit tx: Tx, new: Details) -> Created<Shop> {
  branch = branches.find(edit tx, manager, new.branch_id)
  shop = row.required(tx.execute_one<Shop>("""
    insert into {manager.shops()} (company_id, name, branch_id)
    values ({manager.company_id}, {new.name}, {branch.id}) returning *
    """))
  record(edit tx, manager, shop, :shop_added, "{shop.name} was added, under {branch.name}")
  Created(shop)
}

data Filter is http.Query {
  company_id: CompanyId? = none,
  branch_id: BranchId? = none,
  is_open: Bool? = none,
}

fn list_shops(viewer: Viewer, edit tx: Tx, filter: Filter, paging: Paging) -> Page<Shop> {
  var rows = viewer.shops()
  if filter.company_id is some(id) { rows = rows.where("company_id = {id}") }
  if filter.branch_id is some(id) { rows = rows.where("branch_id = {id}") }
  if filter.is_open is some(is_open) { rows = rows.where("is_open = {is_open}") }
  tx.page<Shop>(rows, "id", paging.page())
}

fn show_shop(viewer: Viewer, edit tx: Tx, id: ShopId) -> Shop {
  error.found(tx.find<Shop>(viewer.shops(), id))
}

fn edit_shop(manager: Manager, edit tx: Tx, id: ShopId, patch: http.Patch<Details>) -> Shop {
  shop = find(edit tx, manager, id)
  details = patch.applied_to(Details { name: shop.name, branch_id: shop.branch_id })
  branch = branches.find(edit tx, manager, details.branch_id)
  edited = Shop { ..copy shop, name: details.name, branch_id: branch.id }
  tx.save(manager.shops(), shop, edited)

  if edited.name != shop.name {
    record(edit tx, manager, shop, :shop_renamed, "{shop.name} was renamed {edited.name}")
  }

  if edited.branch_id != shop.branch_id {
    record(edit tx, manager, shop, :branch_changed, "{edited.name} came under {branch.name}")
  }

  edited
}
