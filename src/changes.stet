// What put an offer out of date, and how much of that each party is told.
import json { Json }
import ./access { BranchId, ResourceId, ShopId }
import ./approvals { Party }
import ./assembly { Contents }

// Each list is in ascending order, without repeats.
pub data Changes is Json {
  shop_ids: List<ShopId> = [],
  resource_ids: List<ResourceId> = [],
  branch_ids: List<BranchId> = [],
}

// Compares what an offer shows with what it would show now. `spoiled` has the replacements that
// can no longer be linked, of those that the party may see.
pub fn list(party: Party, shown: Contents, current: Contents, spoiled: [ResourceId]) -> Changes {
  claim every id: ShopId {
    result.shop_ids.has(id)
      == ((any shop in shown.shops { shop.id == id and not current.shops.has(shop) })
        or party is not :buyer
          and any shop in current.shops { shop.id == id and not shown.shops.has(shop) })
  }

  claim every id: ResourceId {
    result.resource_ids.has(id)
      == (spoiled.has(id)
        or (any each in shown.resources { each.id == id and not current.resources.has(each) })
        or party is not :buyer
          and any each in current.resources { each.id == id and not shown.resources.has(each) })
  }

  claim every id: BranchId {
    result.branch_ids.has(id)
      == ((any each in shown.supervision {
        each.branch_id == id and not current.supervision.has(each)
      })
        or party is not :buyer and any each in current.supervision {
          each.branch_id == id and not shown.supervision.has(each)
        })
  }

  claim every at in 1..result.shop_ids.size { result.shop_ids[at - 1] < result.shop_ids[at] }
  claim every at in 1..result.resource_ids.size {
    result.resource_ids[at - 1] < result.resource_ids[at]
  }

  claim every at in 1..result.branch_ids.size { result.branch_ids[at - 1] < result.branch_ids[at] }

  shops = differing(party, shown.shops, current.shops)
  resources = differing(party, shown.resources, current.resources)
  branches = differing(party, shown.supervision, current.supervision)
  Changes {
    shop_ids: ascending(shops.map(shop => shop.id)),
    resource_ids: ascending(resources.map(resource => resource.id) + spoiled),
    branch_ids: ascending(branches.map(branch => branch.branch_id)),
  }
}

// Returns the entries that are in only one of the lists. The buyer isn't told of those that would
// appear, since the seller hasn't shown it them.
fn differing<T: Key + Copy>(party: Party, shown: [T], current: [T]) -> List<T> {
  claim every entry: T {
    result.has(entry)
      == (shown.has(entry) != current.has(entry) and (shown.has(entry) or party is not :buyer))
  }

  outdated = without(shown, current)
  if party is :buyer { outdated } else { outdated + without(current, shown) }
}

fn without<T: Key + Copy>(entries: [T], others: [T]) -> List<T> {
  excluded = Set.of(others)
  entries.filter(entry => not excluded.has(entry))
}

fn ascending<T: Key + Ordered + Copy>(ids: [T]) -> List<T> {
  claim every id: T { result.has(id) == ids.has(id) }

  Set.of(ids).keys().sorted()
}
