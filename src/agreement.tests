// Runs generated actions on the server and on the model, and compares what each company sees.
import json { Json }
import server/scenarios { Reply, TestClient }
import ./model { CompanyId, Entry, Model, Resource, Shop, ShopId, Terms, Work }
import ./scenes { Firm, add_company, admin, column, named, with_server }

with scenarios

data Network { firms: List<Firm> }

fn Network.firm(self, id: Int) -> read Firm { @firms[id - 1] }

fn set_up(start: Model) -> Network {
  network = Network { firms: ["Tala", "Zuri", "Neema"].map(name => add_company(name)) }
  for firm in network.firms { _ = firm.client.post("/branches", named("Coast")) }
  for resource in start.resources {
    firm = network.firm(resource.company_id)
    body = json.object().put("name", resource.name)
    _ = if resource.staff_code is some(code) {
      firm.client.post("/attendants", body.put("staff_code", code).finish())
    } else {
      firm.client.post("/devices", body.put("serial", "{resource.id}").finish())
    }
  }

  for shop in start.shops {
    firm = network.firm(shop.company_id)
    firm.link(firm.add_shop(shop.name), start.serving(shop.id))
    if shop.is_open { _ = firm.client.post("/shops/{shop.id}/open", "") }
  }

  network
}

// ## Actions

type Wish = leave | send | keep

// What a seller asks for. The terms leave out whatever wouldn't make sense.
data Wishes { first: ShopId, second: ShopId, for_resources: [Wish; 6] }

// Either of the two other companies.
type Other = Int where 1 <= it <= 2

type Action = work(Work) | trespass(Work, Other) | sell(Wishes, Other)

fn company_after(id: Int, other: Other) -> Int { (id - 1 + other) % 3 + 1 }

fn terms_of(model: Model, wishes: Wishes) -> Terms {
  var shop_ids: List<Int> = [wishes.first]
  if model.shop(wishes.second).company_id == model.shop(wishes.first).company_id {
    shop_ids.push_unique(wishes.second)
  }

  involved = model.involved(shop_ids)
  Terms {
    shop_ids,
    send: involved.filter(id => wishes.for_resources[id - 1] is :send),
    keep: involved.filter(id => wishes.for_resources[id - 1] is :keep),
  }
}

fn send_work(client: TestClient, now: Model, work: Work) -> Reply {
  match work {
    :link(shop, resource) => client.put("/shops/{shop}/resources/{resource}", "")
    :unlink(shop, resource) => client.delete("/shops/{shop}/resources/{resource}")
    :open(id) => client.post("/shops/{id}/open", "")
    :close(id) => client.post("/shops/{id}/close", "")
    :rename_shop(id) => client.patch("/shops/{id}", named(model.other_name(now.shop(id).name)))
    :change_branch(id) =>
      client.patch("/shops/{id}", "\{\"branch_id\":{model.other_branch(now.shop(id).branch_id)}}")
    :rename_resource(id) =>
      client.patch("/resources/{id}", named(model.other_name(now.resource(id).name)))
    :switch_active(id) =>
      client.patch("/resources/{id}", "\{\"is_active\":{not now.resource(id).is_active}}")
  }
}

fn Network.work(self, edit now: Model, company: Int, work: Work) {
  reply = send_work(@firm(company).client, now, work)
  expect reply.status() == now.work(company, work)
}

fn Network.act(self, edit now: Model, action: Action) {
  match action {
    :work(work) => @work(edit now, now.owner(work), work)
    :trespass(work, other) => @work(edit now, company_after(now.owner(work), other), work)
    :sell(wishes, other) => {
      (seller, terms) = (now.shop(wishes.first).company_id, terms_of(now, wishes))
      buyer = company_after(seller, other)
      done = @firm(seller).sell(@firm(buyer), terms.shop_ids, terms.send, terms.keep)
      expect column(done, "handover.shops_in_need", "id")
        == now.sell(seller, buyer, terms).map(id => "{id}")
    }
  }
}

// ## Comparing

fn items<T: Json + Owned>(client: TestClient, path: Str) -> List<T> {
  json.decode<List<T>>(client.get(path).json_at("items"))
}

fn Network.expect_register(self, now: Model) {
  for firm in @firms {
    expect items<Shop>(firm.client, "/shops")
      == now.shops.filter(each => each.company_id == firm.id)
    expect items<Resource>(firm.client, "/resources")
      == now.resources.filter(each => each.company_id == firm.id)
  }

  for shop in now.shops {
    serving = items<Resource>(@firm(shop.company_id).client, "/resources?shop_id={shop.id}")
    expect serving.map(each => each.id) == now.serving(shop.id)
  }
}

data HistoryPage is Json { items: List<Entry>, next: Text? = none }

fn history_of(client: TestClient) -> List<Entry> {
  var entries = List<Entry>(), after = ""
  loop {
    page = json.decode<HistoryPage>(client.get("/history?after={after.percent_encode()}").body)
    entries.extend(page.items)
    after = page.next else return entries
  }
}

// The order of one request's entries is left to the scenes.
fn in_any_order(entries: [Entry]) -> List<Text> { entries.map(each => json.encode(each)).sorted() }

fn expect_agreement(actions: [Action]) {
  with_server(() => {
    var now = Model {}
    network = set_up(now)
    earlier = network.firms.map(firm => history_of(firm.client))
    for action in actions {
      network.act(edit now, action)
      network.expect_register(now)
    }

    for at, firm in network.firms {
      (entries, kept) = (history_of(firm.client), earlier[at].size)
      expect entries[..kept] == earlier[at]
      expect in_any_order(entries[kept..])
        == in_any_order(now.history.filter(entry => entry.company_id == firm.id))
    }
  })
}

type Actions = List<Action> where it.size <= 12

test "the server agrees with a plain model" (actions: Actions) {
  set_time_limit(5m)
  expect_agreement(actions)
}
