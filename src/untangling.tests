const market = ShopId(1)
const pier = ShopId(2)

fn posting(id: Int, kind: Kind, shop_ids: [ShopId]) -> Posting {
  Posting { id: ResourceId(id), kind, name: "", staff_code: none, serial: none, shop_ids }
}

// The market is sold. It shares its attendant with the pier, and each has a device of its own.
fn sell_market(send: [Int], keep: [Int], is_open: Bool = true) -> Plan {
  untangle(
    [market, pier].map(id => Outlet { id, name: "", is_open }),
    [
      posting(1, :attendant, [market, pier]),
      posting(2, :device, [market]),
      posting(3, :device, [pier]),
    ],
    Terms {
      sold: Set.of([market]),
      send: Set.of(send.map(id => ResourceId(id))),
      keep: Set.of(keep.map(id => ResourceId(id))),
    },
  )
}

test "what's shared stays with the seller, and the rest goes with its shop" {
  plan = sell_market(send: [], keep: [])
  expect plan.resources.map(each => (each.is_shared, each.goes_to))
    == [(true, :seller), (false, :buyer)]
  expect plan.resources[0].cut_shop_ids == [market] and plan.resources[0].kept_shop_ids == [pier]
  expect plan.shops is [shop] and shop.needs == [:attendant] and not shop.stays_open
}

test "sending a shared attendant closes the shop that's left behind" {
  plan = sell_market(send: [1], keep: [])
  expect plan.shops.map(shop => (shop.goes_to, shop.stays_open))
    == [(:buyer, true), (:seller, false)]
  expect plan.shops[1].needs == [:attendant]
}

test "the seller may keep what only a sold shop uses" {
  expect sell_market(send: [], keep: [2]).shops[0].needs == [:attendant, :device]
}

test "nothing moves that serves no sold shop, even if it's sent" {
  expect sell_market(send: [3], keep: []) == sell_market(send: [], keep: [])
}

test "a sale doesn't open a closed shop" {
  shop = copy sell_market(send: [1], keep: [], is_open: false).shops[0]
  expect shop.needs.is_empty() and not shop.stays_open
}

test "a shop that loses nothing isn't shown, even if it's closed and shares an attendant" {
  expect sell_market(send: [], keep: [], is_open: false).shops.map(shop => shop.id) == [market]
}
