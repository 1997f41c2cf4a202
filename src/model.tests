// Runs generated actions on the server and on a plain model, and compares the two. The model is
// written from the spec and NOTES.md, and calls none of the server's code.
import server/scenarios
import ./scenes { Firm, add_company, admin, column, with_server }

with scenarios

// There are three shops and four resources. The first two of those are attendants.
type ShopAt = Int where 0 <= it < 3
type ResourceAt = Int where 0 <= it < 4
type Wish = leave | send | keep

type Action =
  | link(ShopAt, ResourceAt)
  | unlink(ShopAt, ResourceAt)
  | open(ShopAt)
  | sell(first: ShopAt, second: ShopAt, wishes: [Wish; 4])

type Actions = List<Action> where it.size <= 8

// Company 0 starts with everything, apart from an attendant of company 1's who has code 1.
data Model {
  shop_owner: [Int; 3] = [0; 3],
  is_open: [Bool; 3] = [true; 3],
  resource_owner: [Int; 4] = [0; 4],
  codes: [Int; 2] = [1, 2],
  links: List<(Int, Int)> = [(0, 0), (0, 2), (1, 0), (1, 3), (2, 1), (2, 3)],
}

fn Model.is_equipped(self, shop: Int) -> Bool {
  (@links.has((shop, 0)) or @links.has((shop, 1)))
    and (@links.has((shop, 2)) or @links.has((shop, 3)))
}

fn Model.close_short_shops(edit self) {
  for shop in 0..3 {
    if not @is_equipped(shop) { @is_open[shop] = false }
  }
}

fn Model.served_by(self, resource: Int) -> List<Int> {
  @links.filter(link => link.1 == resource).map(link => link.0)
}

fn Model.sell(edit self, buyer: Int, sold: [Int], wishes: [Wish]) {
  var taken: List<Int> = if buyer == 1 { [1] } else { [] }
  taken += [0, 1].filter(each => @resource_owner[each] == buyer).map(each => @codes[each])

  moving = [0, 1, 2, 3].filter(resource => {
    served = @served_by(resource)
    served.any(shop => sold.has(shop)) and match wishes[resource] {
      :leave => served.all(shop => sold.has(shop))
      :send => true
      :keep => false
    }
  })

  attendants = moving.filter(resource => resource < 2)
  var in_use = taken + attendants.map(each => @codes[each])
  for attendant in attendants {
    if taken.has(@codes[attendant]) {
      var code = 1
      while in_use.has(code) { code += 1 }
      @codes[attendant] = code
      in_use.push(code)
    }
  }

  for shop in sold { @shop_owner[shop] = buyer }
  for resource in moving { @resource_owner[resource] = buyer }
  @links = @links.filter(link => @shop_owner[link.0] == @resource_owner[link.1])
  @close_short_shops()
}

// Ids are handed out in order, from 1.
fn set_up() -> List<Firm> {
  (tala, zuri) = (add_company("Tala"), add_company("Zuri"))
  _ = (tala.add_attendant("0", 1), tala.add_attendant("1", 2))
  _ = (tala.add_device("2"), tala.add_device("3"), zuri.add_attendant("4", 1))
  _ = (tala.open_shop("0", [1, 3]), tala.open_shop("1", [1, 4]), tala.open_shop("2", [2, 4]))
  [tala, zuri]
}

fn act(firms: [Firm], edit model: Model, action: Action) {
  match action {
    :link(shop, resource) => {
      owner = model.shop_owner[shop]
      is_allowed = model.resource_owner[resource] == owner
      reply = firms[owner].client.put("/shops/{shop + 1}/resources/{resource + 1}", "")
      expect reply.status() == if is_allowed { 204 } else { 404 }
      if is_allowed { model.links.push_unique((shop, resource)) }
    }
    :unlink(shop, resource) => {
      owner = model.shop_owner[shop]
      reply = firms[owner].client.delete("/shops/{shop + 1}/resources/{resource + 1}")
      expect reply.status() == if model.links.has((shop, resource)) { 204 } else { 404 }
      model.links.retain(link => link != (shop, resource))
      model.close_short_shops()
    }
    :open(shop) => {
      reply = firms[model.shop_owner[shop]].client.post("/shops/{shop + 1}/open", "")
      expect reply.status() == if model.is_equipped(shop) { 200 } else { 409 }
      if model.is_equipped(shop) { model.is_open[shop] = true }
    }
    :sell(first, second, wishes) => {
      seller = model.shop_owner[first]
      var sold: List<Int> = [first]
      if model.shop_owner[second] == seller { sold.push_unique(second) }
      sell(firms, edit model, seller, sold, wishes)
    }
  }
}

fn sell(firms: [Firm], edit model: Model, seller: Int, sold: [Int], wishes: [Wish]) {
  involved = [0, 1, 2, 3].filter(each => model.served_by(each).any(shop => sold.has(shop)))
  done = firms[seller].sell(
    firms[1 - seller],
    sold.map(shop => shop + 1),
    send: involved.filter(each => wishes[each] is :send).map(each => each + 1),
    keep: involved.filter(each => wishes[each] is :keep).map(each => each + 1),
  )

  earlier_links = copy model.links
  model.sell(1 - seller, sold, wishes)
  losing = earlier_links.filter(link => not model.links.has(link)).map(link => link.0)
  in_need =
    [0, 1, 2].filter(shop => (sold.has(shop) or losing.has(shop)) and not model.is_equipped(shop))
  expect column(done, "handover.shops_in_need", "name") == in_need.map(shop => "{shop}")
}

fn expect_agreement(firms: [Firm], model: Model) {
  (shops, resources) = (admin().get("/shops"), admin().get("/resources"))
  for shop in 0..3 {
    owner = firms[model.shop_owner[shop]]
    expect shops.int_at("items.{shop}.company_id") == owner.id
    expect shops.int_at("items.{shop}.branch_id") == owner.branch_id
    expect shops.json_at("items.{shop}.is_open") == "{model.is_open[shop]}"
    expect owner.serving(shop + 1)
      == model.links.filter(link => link.0 == shop).map(link => "{link.1}").sorted()
  }

  for at, owner in model.resource_owner {
    expect resources.int_at("items.{at}.company_id") == firms[owner].id
  }

  for at, code in model.codes { expect resources.int_at("items.{at}.staff_code") == code }
}

test "the server agrees with a plain model" (actions: Actions) {
  set_time_limit(5m)
  with_server(() => {
    firms = set_up()
    var model = Model {}
    for action in actions {
      act(firms, edit model, action)
      expect_agreement(firms, model)
    }
  })
}
