// Each company's history. An entry belongs for good to the company that it was recorded for, and
// doesn't follow its shop. So a seller keeps its entries, and gets none of the buyer's.
import json { Json }
import sql { Row }
import server/db { Page, Tx }
import server/http
import server/verbs { Verbs }
import ./access { AccountId, Bearer, CompanyId, Manager, OfferId, ResourceId, ShopId, Viewer }
import ./fields { Kind, Paging }

// This isn't a `query`, whose snapshot would begin too early for `Viewer.history`.
pub fn add_routes(edit router: http.Router<Bearer>) { router.read("GET /history", list_history) }

pub type Event =
  | shop_added
  | shop_renamed
  | branch_changed
  | shop_opened
  | shop_closed
  | shop_left
  | shop_arrived
  | resource_added
  | resource_renamed
  | resource_activated
  | resource_deactivated
  | resource_left
  | resource_arrived
  | renumbered
  | linked
  | unlinked
  | offer_made
  | offer_revised
  | offer_approved
  | offer_canceled
  | token_issued
  | token_revoked

pub Event is Json
pub Event is Row

// The summary has names as they were at the time, since a seller can't look them up later.
pub data Happening is Row {
  event: Event,
  summary: Text,
  shop_id: ShopId? = none,
  resource_id: ResourceId? = none,
  offer_id: OfferId? = none,
}

// Daily work and a handover both record these three.

pub fn began_to_serve(
  resource_id: ResourceId,
  name: Str,
  shop_id: ShopId,
  shop_name: Str,
) -> Happening {
  Happening { event: :linked, summary: "{name} began to serve {shop_name}", shop_id, resource_id }
}

pub fn stopped_serving(
  resource_id: ResourceId,
  name: Str,
  shop_id: ShopId,
  shop_name: Str,
) -> Happening {
  summary = "{name} stopped serving {shop_name}"
  Happening { event: :unlinked, summary, shop_id, resource_id }
}

pub fn closed_for_lack_of(kinds: [Kind], shop_id: ShopId, shop_name: Str) -> Happening {
  lacking = kinds.map(kind => "no {kind.name}").join(" and ")
  Happening { event: :shop_closed, summary: "{shop_name} closed, as it has {lacking}", shop_id }
}

data NewEntry is Row { company_id: CompanyId, account_id: AccountId, happening: Happening }

fn new_entry(manager: Manager, happening: Happening) -> NewEntry {
  NewEntry { company_id: manager.company_id, account_id: manager.account_id, happening }
}

pub fn record(edit tx: Tx, manager: Manager, happenings: [Happening]) {
  _ = tx.insert_all(manager.history(), happenings.map(happening => new_entry(manager, happening)))
}

// Adds to many companies' histories in a few statements, since each statement takes an advisory
// lock, and Postgres has room for only some thousands of those.
pub fn record_across(edit tx: Tx, happenings: [(Manager, Happening)]) {
  entries = happenings.map(((manager, happening)) => new_entry(manager, happening))
  _ = tx.insert_all(access.histories_of(happenings.map(each => each.0)), entries)
}

data Entry is Json, Row {
  id: Int,
  recorded_at: Moment,
  company_id: CompanyId,
  account_id: AccountId,
  event: Event,
  summary: Text,
  shop_id: ShopId?,
  resource_id: ResourceId?,
  offer_id: OfferId?,
}

data Filter is http.Query {
  company_id: CompanyId? = none,
  shop_id: ShopId? = none,
  resource_id: ResourceId? = none,
  offer_id: OfferId? = none,
}

fn list_history(viewer: Viewer, filter: Filter, paging: Paging) -> Page<Entry> {
  var rows = viewer.history()
  if filter.company_id is some(id) { rows = rows.where("company_id = {id}") }
  if filter.shop_id is some(id) { rows = rows.where("shop_id = {id}") }
  if filter.resource_id is some(id) { rows = rows.where("resource_id = {id}") }
  if filter.offer_id is some(id) { rows = rows.where("offer_id = {id}") }
  db.page<Entry>(rows, "id", paging.page())
}
