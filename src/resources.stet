// A company's attendants and devices. Shops share both in the same way, so they're kept together as
// resources, with one series of ids.
import error
import json { Json }
import sql { Row }
import server/db { Page, Tx }
import server/http { Created }
import server/verbs { Verbs }
import ./access { Bearer, CompanyId, Manager, ResourceId, ShopId, Viewer }
import ./fields { Kind, Name, Paging, Serial, StaffCode }
import ./history { Event, Happening }
import ./links

pub fn add_routes(edit router: http.Router<Bearer>) {
  router.change("POST /attendants", add_attendant)
  router.change("POST /devices", add_device)
  router.query("GET /resources", list_resources)
  router.query("GET /resources/:id", show_resource)
  router.change("PATCH /resources/:id", edit_resource)
}

pub data Resource is Json, Row {
  id: ResourceId,
  company_id: CompanyId,
  kind: Kind,
  name: Text,
  staff_code: StaffCode?,  // Only an attendant has one.
  serial: Text?,           // Only a device has one.
  is_active: Bool,
}

pub fn find(edit tx: Tx, manager: Manager, id: ResourceId) -> Resource {
  tx.find<Resource>(manager.resources(), id)
    else fail error.not_found("you have no such attendant or device")
}

fn record(edit tx: Tx, manager: Manager, resource: Resource, event: Event, summary: Str) {
  history.record(edit tx, manager, [Happening { event, summary, resource_id: resource.id }])
}

data NewAttendant is Json { name: Name, staff_code: StaffCode }

fn add_attendant(manager: Manager, edit tx: Tx, new: NewAttendant) -> Created<Resource> {
  added = tx.execute_one<Resource>("""
    insert into {manager.resources()} (company_id, kind, name, staff_code)
    values ({manager.company_id}, 'attendant', {new.name}, {new.staff_code})
    on conflict (company_id, staff_code) do nothing returning *
    """)
    else fail error.conflict("another attendant has that staff code", code: "staff_code_taken")

  summary = "{new.name} joined, with staff code {new.staff_code}"
  record(edit tx, manager, added, :resource_added, summary)
  Created(added)
}

data NewDevice is Json { name: Name, serial: Serial }

fn add_device(manager: Manager, edit tx: Tx, new: NewDevice) -> Created<Resource> {
  added = tx.execute_one<Resource>("""
    insert into {manager.resources()} (company_id, kind, name, serial)
    values ({manager.company_id}, 'device', {new.name}, {new.serial})
    on conflict do nothing returning *
    """)
    else fail error.conflict("that device is already registered", code: "serial_taken")

  record(edit tx, manager, added, :resource_added, "{new.name} was added, with serial {new.serial}")
  Created(added)
}

data Filter is http.Query {
  company_id: CompanyId? = none,
  kind: Kind? = none,
  shop_id: ShopId? = none,
}

fn list_resources(viewer: Viewer, edit tx: Tx, filter: Filter, paging: Paging) -> Page<Resource> {
  var rows = viewer.resources_to_scan()
  if filter.company_id is some(id) { rows = rows.where("company_id = {id}") }
  if filter.kind is some(kind) { rows = rows.where("kind = {kind}") }
  if filter.shop_id is some(id) {
    rows =
      rows.where("id in (select link.resource_id from {viewer.links()} where link.shop_id = {id})")
  }

  tx.page<Resource>(rows, "id", paging.page())
}

fn show_resource(viewer: Viewer, edit tx: Tx, id: ResourceId) -> Resource {
  error.found(tx.find<Resource>(viewer.resources(), id))
}

data Details is Json { name: Name, is_active: Bool }

fn edit_resource(
  manager: Manager,
  edit tx: Tx,
  id: ResourceId,
  patch: http.Patch<Details>,
) -> Resource {
  resource = find(edit tx, manager, id)
  details = patch.applied_to(Details { name: resource.name, is_active: resource.is_active })
  edited = Resource { ..copy resource, name: details.name, is_active: details.is_active }
  tx.save(manager.resources(), resource, edited)

  if edited.name != resource.name {
    record(edit tx, manager, edited, :resource_renamed, "{resource.name} was renamed {edited.name}")
  }

  if edited.is_active and not resource.is_active {
    record(edit tx, manager, edited, :resource_activated, "{edited.name} was made active")
  }

  if resource.is_active and not edited.is_active {
    record(edit tx, manager, edited, :resource_deactivated, "{edited.name} was made inactive")
    links.take_off_every_shop(edit tx, manager, edited)
  }

  edited
}
