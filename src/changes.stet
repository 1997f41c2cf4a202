// What put an offer out of date, and how much of that each party is told.
import json { Json }
import ./access { BranchId, ResourceId, ShopId }
import ./approvals { Party }
import ./assembly { Contents }

// Each list is in ascending order, without repeats.
pub data Changes is Json {
  shop_ids: List<ShopId> = [],
  resource_ids: List<ResourceId> = [],
  branch_ids: List<BranchId> = [],
}

// Compares what an offer shows with what it would show now. `spoiled` has the replacements that
// can no longer be linked, of those that the party may see.
pub fn list(party: Party, shown: Contents, current: Contents, spoiled: [ResourceId]) -> Changes {
  shops = differing(party, shown.shops, current.shops)
  resources = differing(party, shown.resources, current.resources)
  branches = differing(party, shown.supervision, current.supervision)
  Changes {
    shop_ids: ascending(shops.map(shop => shop.id)),
    resource_ids: ascending(resources.map(resource => resource.id) + spoiled),
    branch_ids: ascending(branches.map(branch => branch.branch_id)),
  }
}

// Returns the entries that are in only one of the lists. The buyer isn't told of those that would
// appear, since the seller hasn't shown it them.
fn differing<T: Key + Copy>(party: Party, shown: [T], current: [T]) -> List<T> {
  outdated = without(shown, current)
  if party is :buyer { outdated } else { outdated + without(current, shown) }
}

fn without<T: Key + Copy>(entries: [T], others: [T]) -> List<T> {
  excluded = Set.of(others)
  entries.filter(entry => not excluded.has(entry))
}

fn ascending<T: Key + Ordered + Copy>(ids: [T]) -> List<T> { Set.of(ids).keys().sorted() }
