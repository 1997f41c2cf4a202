// Returns whether shop 1 stays open and what it needs, if it lacks both kinds and is given these.
fn given(named: [(Int, Kind)], was_open: Bool = true) -> (Bool, List<Kind>) {
  shop = Outcome {
    id: ShopId(1),
    name: "Market",
    goes_to: :buyer,
    was_open,
    stays_open: false,
    needs: [:attendant, :device],
  }

  shops = outcomes_with([shop], named.map(((shop_id, kind)) => {
    Replacement { shop_id: ShopId(shop_id), resource_id: ResourceId(9), kind }
  }))

  (shops[0].stays_open, copy shops[0].needs)
}

test "a shop stays open once its replacements make up all that it lacks" {
  expect given([(1, :device), (1, :attendant)]) == (true, [])
  expect given([(1, :device), (1, :device)]) == (false, [:attendant])
  expect given([]) == (false, [:attendant, :device])
}

test "another shop's replacements don't count" {
  expect given([(2, :attendant), (1, :device)]) == (false, [:attendant])
}

test "replacements don't open a closed shop" {
  expect given([(1, :attendant), (1, :device)], was_open: false) == (false, [])
}
