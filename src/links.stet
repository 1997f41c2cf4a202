// Which attendants and devices serve which shops. One may serve several.
import error
import server/db { Tx }
import server/http
import server/row
import server/verbs { Verbs }
import ./access { Bearer, Manager, ResourceId, ShopId }
import ./history
import ./resources { Resource }
import ./shops { Shop }

// The database rereads a shop's links whenever one changes, so a handover's time grows with the
// square of this.
pub const max_links_of_shop = 100

pub fn add_routes(edit router: http.Router<Bearer>) {
  router.change("PUT /shops/:shop_id/resources/:resource_id", link)
  router.change("DELETE /shops/:shop_id/resources/:resource_id", unlink)
}

fn link(manager: Manager, edit tx: Tx, shop_id: ShopId, resource_id: ResourceId) {
  shop = shops.find(edit tx, manager, shop_id)
  resource = resources.find(edit tx, manager, resource_id)
  if not resource.is_active {
    fail error.conflict("that attendant or device is inactive", code: "inactive")
  }

  added = tx.execute_and_count("""
    insert into {manager.links()} (company_id, shop_id, resource_id)
    values ({manager.company_id}, {shop_id}, {resource_id})
    on conflict (shop_id, resource_id) do nothing
    """)
  if added == 0 { return }

  count = tx.one<Int>("select count(*) from {manager.links()} where shop_id = {shop_id}")
  if row.required(count) > max_links_of_shop {
    fail error.conflict(
      "a shop has at most {max_links_of_shop} attendants and devices",
      code: "shop_full",
    )
  }

  linked = history.began_to_serve(resource_id, resource.name, shop_id, shop.name)
  history.record(edit tx, manager, [linked])
}

fn unlink(manager: Manager, edit tx: Tx, shop_id: ShopId, resource_id: ResourceId) {
  resource = resources.find(edit tx, manager, resource_id)
  shop = tx.find<Shop>(shops.served_by(manager, resource_id), shop_id)
    else fail error.not_found("there's no such link")
  take_off(edit tx, manager, resource, [shop])
}

pub fn take_off_every_shop(edit tx: Tx, manager: Manager, resource: Resource) {
  served = tx.all<Shop>("select * from {shops.served_by(manager, resource.id)} order by id")
  take_off(edit tx, manager, resource, served)
}

// This is never refused, since people do leave and handsets do get lost. A shop that's left short
// is closed instead.
fn take_off(edit tx: Tx, manager: Manager, resource: Resource, served: [Shop]) {
  shop_ids = served.map(shop => shop.id)
  tx.execute(
    "delete from {manager.links()} where resource_id = {resource.id} and shop_id = any({shop_ids})"
  )

  cuts = served.map(shop => history.stopped_serving(resource.id, resource.name, shop.id, shop.name))
  history.record(edit tx, manager, cuts)
  shops.close_those_without(edit tx, manager, shop_ids, resource.kind)
}
