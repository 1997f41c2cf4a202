import ./untangling { Outlet, Posting, Terms }

fn pair(shop_id: Int, resource_id: Int) -> Pair {
  Pair { shop_id: ShopId(shop_id), resource_id: ResourceId(resource_id) }
}

fn kind_of(id: Int) -> Kind {
  if id % 2 == 1 { :attendant } else { :device }
}

// Shops 1 and 4 are sold, and 1 is sent. That and 2 serve shops 1 and 2, and 3 serves shop 3. The
// buyer has 5 and 6. The seller's 7 and the buyer's 8 are inactive. Shops 1 and 2 each have `extra`
// more resources to themselves.
fn judged(side: Side, wanted: [(Int, Int)], extra: Size = 0) -> List<(Int, Int, Kind)> {
  var served: List<(Int, List<Int>)> = [(1, [1, 2]), (2, [1, 2]), (3, [3])]
  for n in 0..extra { served.extend([(1000 + n, [1]), (2000 + n, [2])]) }

  postings = served.map(((id, shop_ids)) => Posting {
    id: ResourceId(id),
    kind: kind_of(id),
    name: "",
    staff_code: none,
    serial: none,
    shop_ids: shop_ids.map(shop_id => ShopId(shop_id)),
  })

  outlets = [1, 2, 3, 4].map(id => Outlet { id: ShopId(id), name: "", is_open: true })
  terms = Terms { sold: Set.of([ShopId(1), ShopId(4)]), send: Set.of([ResourceId(1)]) }
  plan = untangling.untangle(outlets, postings, terms)
  contents = Contents { terms, shops: plan.shops, resources: plan.resources, supervision: [] }

  own: List<Int> = if side is :seller { [1, 2, 3, 4, 7] } else { [5, 6, 8] }
  facts = Facts {
    own: own.map(id => Candidate { id: ResourceId(id), kind: kind_of(id), is_active: id < 7 }),
    links: served.flat_map(((id, shop_ids)) => shop_ids.map(shop_id => pair(shop_id, id))),
  }

  judge(side, contents, facts, wanted.map(((shop_id, id)) => pair(shop_id, id)))
    .map(each => (each.shop_id.value, each.resource_id.value, each.kind))
}

test "the seller names what stays with it, for a shop that loses a link" {
  expect judged(:seller, [(2, 4), (2, 3)]) == [(2, 3, :attendant), (2, 4, :device)]
  expect judged(:seller, [(each(1, 3, 999), 3)]) fails Refusal { fault: :wrong_shop, .. }
  expect judged(:seller, [(2, 1)]) fails Refusal { fault: :sent_away, .. }
  expect judged(:seller, [(2, 2)]) fails Refusal { fault: :serving, .. }
  expect judged(:seller, [(2, 5)]) fails Refusal { fault: :unknown, .. }
  expect judged(:seller, [(2, 7)]) fails Refusal { fault: :inactive, .. }
}

test "the buyer names its own or what it's sent, for any sold shop" {
  expect judged(:buyer, [(4, 6), (4, 1), (1, 6)])
    == [(1, 6, :device), (4, 1, :attendant), (4, 6, :device)]
  expect judged(:buyer, [(2, 6)]) fails Refusal { fault: :wrong_shop, .. }
  expect judged(:buyer, [(1, 1)]) fails Refusal { fault: :serving, .. }
  expect judged(:buyer, [(1, each(2, 3, 7))]) fails Refusal { fault: :unknown, .. }
  expect judged(:buyer, [(1, 8)]) fails Refusal { fault: :inactive, .. }
}

test "a refusal says which pair is at fault" {
  expect judged(:buyer, [(1, 6), (4, 6), (1, 6)]) fails Refusal { fault: :repeated, at: 2 }
  expect judged(:buyer, List.filled_by(2001, n => (1, n))) fails Refusal { fault: :too_many, .. }
}

test "a link that's cut makes room for a replacement" {
  expect judged(:seller, [(2, 3)], extra: 98).size == 1
  expect judged(:seller, [(2, 3), (2, 4)], extra: 98) fails Refusal { fault: :shop_full, at: 1 }
  expect judged(:buyer, [(4, 5), (1, 5)], extra: 98).size == 2
  expect judged(:buyer, [(1, 5), (1, 6)], extra: 98) fails Refusal { fault: :shop_full, at: 1 }
}
