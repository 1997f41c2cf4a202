// What an offer lists as changed, through the server.
import server/scenarios { Reply }
import ./scenes { Firm, add_company, admin, approve, named, with_server }
import ./town { amina, chao, hill, hill_phone, market, phone, pier }
import ./usual_sale { is_out_of_date, till, zawadi }

with scenarios

fn listing(shops: [Int] = [], resources: [Int] = [], branches: [Int] = []) -> Text {
  json.object()
    .put("shop_ids", shops)
    .put("resource_ids", resources)
    .put("branch_ids", branches)
    .finish()
}

fn changed(reply: Reply) -> Text { reply.json_at("changed") }
fn told(firm: Firm) -> Text { changed(firm.client.get("/offers/1")) }
fn told_staff() -> Text { changed(admin().get("/offers/1")) }

fn rename(firm: Firm, path: Str) {
  expect firm.client.patch(path, named("Renamed")).status() == 200
}

fn put_under(firm: Firm, shop_id: Int, branch_id: Int) {
  expect firm.client.patch("/shops/{shop_id}", "\{\"branch_id\":{branch_id}}").status() == 200
}

// ## Entries

test "an offer that's up to date or completed lists nothing" {
  with_server(() => {
    (tala, zuri) = usual_sale.set_up()
    expect changed(usual_sale.offer(tala, zuri))
      == `{"shop_ids":[],"resource_ids":[],"branch_ids":[]}`
    expect changed(approve(tala.client, 1)) == listing()
    expect changed(zuri.accept(1, replacing: [(market, till)])) == listing()

    rename(tala, "/shops/{hill}")
    rename(tala, "/resources/{chao}")
    expect told(tala) == listing()

    expect changed(approve(admin(), 1)) == listing()
    rename(tala, "/shops/{pier}")
    expect told(tala) == listing()
  })
}

test "all three parties are told which of the offer's entries differ" {
  with_server(() => {
    (tala, zuri) = usual_sale.set_up()
    _ = (usual_sale.offer(tala, zuri), approve(tala.client, 1))
    offers = tala.client.get("/offers").body
    _ = tala.client.post("/shops/{pier}/close", "")
    rename(tala, "/resources/{amina}")
    for list in [told(tala), told(zuri), told_staff()] {
      expect list == listing(shops: [pier], resources: [amina])
    }

    refusal = zuri.accept(1)
    expect refusal.status() == 409
      and refusal.body
        == `{"error":"the shops have changed, so the seller has to revise","code":"out_of_date"}`
    expect tala.client.get("/offers").body == offers and not offers.contains("changed")

    _ = tala.client.post("/shops/{pier}/open", "")
    expect told(tala) == listing(resources: [amina])
    expect changed(tala.revise(1, [market], send: [amina], replacing: [(pier, chao)])) == listing()
  })
}

test "one change may alter several entries, and a canceled offer lists nothing" {
  with_server(() => {
    (tala, zuri) = usual_sale.set_up()
    _ = usual_sale.offer(tala, zuri)
    tala.unlink(pier, phone)
    expect told(tala) == listing(shops: [market, pier], resources: [phone])
    expect changed(tala.client.post("/offers/1/cancel", "")) == listing()
  })
}

test "an entry that would appear is listed, until that's undone" {
  with_server(() => {
    (tala, zuri) = usual_sale.set_up()
    _ = usual_sale.offer(tala, zuri)
    tala.link(hill, [amina])
    expect told(tala) == listing(shops: [hill], resources: [amina])
    tala.unlink(hill, amina)
    expect told(tala) == listing() and not is_out_of_date()
    tala.link(market, [hill_phone])
    expect told(tala) == listing(resources: [hill_phone])
  })
}

test "a branch is listed when its supervision would differ" {
  with_server(() => {
    (tala, zuri) = usual_sale.set_up()
    _ = usual_sale.offer(tala, zuri)
    (house, coast) = (tala.branch_id, tala.client.post("/branches", named("Coast")).int_at("id"))
    put_under(tala, market, coast)
    expect told(tala) == listing(branches: [house, coast])
    put_under(tala, market, house)
    put_under(tala, pier, coast)
    expect told(tala) == listing()
    put_under(tala, hill, coast)
    expect told(tala) == listing(branches: [house])
  })
}

test "the largest sale lists just what changed, and one that's too large lists nothing" {
  set_time_limit(5m)
  with_server(() => {
    (tala, zuri) = usual_sale.set_up()
    kiosks = tala.add_staffed_shops(1000, per_shop: 20)
    expect tala.offer(zuri, kiosks).status() == 201
    rename(tala, "/shops/{kiosks[999]}")
    rename(tala, "/shops/{kiosks[0]}")
    expect told(tala) == listing(shops: [kiosks[0], kiosks[999]])

    tala.link(kiosks[500], [tala.add_attendant("Dalia", 9)])
    offer = tala.client.get("/offers/1")
    expect offer.json_at("is_out_of_date") == "true" and changed(offer) == listing()
  })
}

test "the buyer isn't told of a shop, a device or a branch that the offer doesn't show" {
  with_server(() => {
    (tala, zuri) = usual_sale.set_up()
    _ = (usual_sale.offer(tala, zuri), approve(tala.client, 1))
    tala.link(market, [hill_phone])
    expect is_out_of_date() and told(zuri) == listing()

    tala.link(hill, [amina])
    (house, coast) = (tala.branch_id, tala.client.post("/branches", named("Coast")).int_at("id"))
    put_under(tala, market, coast)
    expect told(zuri) == listing(resources: [amina], branches: [house])
    for list in [told(tala), told_staff()] {
      expect list
        == listing(shops: [hill], resources: [amina, hill_phone], branches: [house, coast])
    }
  })
}

// ## Replacements

test "the seller's replacement is listed while it's inactive or already serves its shop" {
  with_server(() => {
    (tala, zuri) = usual_sale.set_up()
    _ = usual_sale.offer(tala, zuri)
    tala.set_active(chao, false)
    expect told(tala) == listing(resources: [chao])
    tala.set_active(chao, true)
    expect told(tala) == listing()
    tala.link(pier, [chao])
    expect told(tala) == listing(resources: [chao])
  })
}

test "the buyer's replacement is listed while it's inactive" {
  with_server(() => {
    (tala, zuri) = usual_sale.set_up()
    usual_sale.agree(tala, zuri)
    zuri.set_active(till, false)
    expect told(zuri) == listing(resources: [till])
    zuri.set_active(till, true)
    expect approve(admin(), 1).status() == 200
  })
}

fn add_devices(firm: Firm, shop_id: Int, count: Size) {
  firm.link(shop_id, List.filled_by(count, n => firm.add_device("Spare {shop_id} {n}")))
}

test "all of a shop's replacements are listed once they would overfill it" {
  with_server(() => {
    (tala, zuri) = usual_sale.set_up()
    _ = tala.offer(zuri, [market], send: [amina], replacing: [(pier, chao), (pier, hill_phone)])
    add_devices(tala, pier, 97)
    expect told(tala) == listing()

    // The shop would still have 100 links.
    tala.link(pier, [chao])
    expect told(tala) == listing(resources: [chao])
    tala.unlink(pier, chao)

    tala.link(pier, [tala.add_device("One more")])
    expect told(tala) == listing(resources: [chao, hill_phone])

    // Now it would lose no link, and have no entry.
    tala.unlink(pier, amina)
    expect told(tala) == listing(shops: [pier], resources: [amina, chao, hill_phone])
  })
}

test "what a sold shop has gained since the offer counts toward filling it" {
  with_server(() => {
    (tala, zuri) = usual_sale.set_up()
    add_devices(tala, market, 97)
    _ = approve(tala.client, tala.offer(zuri, [market, hill], send: [amina]).int_at("id"))
    expect zuri.accept(1, replacing: [(market, zawadi), (market, till), (hill, amina)]).status()
      == 200

    // This one would stay with Tala, since it's shared.
    shared = tala.add_device("Shared")
    for shop_id in [market, pier] { tala.link(shop_id, [shared]) }
    expect told(zuri) == listing()

    tala.unlink(pier, shared)
    expect told(zuri) == listing(resources: [zawadi, till])
      and told(tala) == listing(resources: [shared])
    expect told_staff() == listing(resources: [zawadi, till, shared])
  })
}

test "a replacement that's inactive or sold is listed to its own company and to staff alone" {
  is_sold = each(false, true)
  with_server(() => {
    (tala, zuri) = usual_sale.set_up()
    usual_sale.agree(tala, zuri)
    neema = add_company("Neema")
    if is_sold { _ = tala.sell(neema, [hill]) } else { tala.set_active(chao, false) }
    expect told(tala) == listing(resources: [chao]) and told(zuri) == listing()
    expect zuri.client.get("/offers/1").json_at("is_out_of_date") == "true"

    depot = zuri.add_shop("Depot")
    zuri.link(depot, [till])
    if is_sold { _ = zuri.sell(neema, [depot]) } else { zuri.set_active(till, false) }
    expect told(tala) == listing(resources: [chao]) and told(zuri) == listing(resources: [till])
    expect told_staff() == listing(resources: [chao, till])
  })
}

// Leaving it out would give it away as surely as listing it for no other reason.
test "a replacement whose own entry has changed is listed to everyone, and only once" {
  with_server(() => {
    (tala, zuri) = usual_sale.set_up()
    _ = tala.offer(zuri, [market, hill], send: [amina], keep: [chao], replacing: [(pier, chao)])
    _ = approve(tala.client, 1)
    expect zuri.accept(1, replacing: [(market, hill_phone)]).status() == 200
    tala.link(pier, [chao])
    rename(tala, "/resources/{hill_phone}")
    for list in [told(tala), told(zuri), told_staff()] {
      expect list == listing(resources: [chao, hill_phone])
    }

    tala.set_active(hill_phone, false)
    for list in [told(tala), told(zuri), told_staff()] {
      expect list == listing(shops: [hill], resources: [chao, hill_phone])
    }
  })
}

test "the buyer's replacement is listed once it's sold, even if the offer would now send it back" {
  with_server(() => {
    (tala, zuri) = usual_sale.set_up()
    usual_sale.agree(tala, zuri)
    depot = zuri.add_shop("Depot")
    zuri.link(depot, [till])
    _ = zuri.sell(tala, [depot])
    expect told(zuri) == listing(resources: [till]) and told(tala) == listing()

    tala.unlink(depot, till)
    tala.link(market, [till])
    expect told(zuri) == listing(resources: [till])
  })
}
