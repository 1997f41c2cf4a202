// What an offer lists as changed, through the server. The numbered cases are those of the ticket.
import server/scenarios { Reply }
import ./replacing { agree_as_usual, is_out_of_date, set_active, set_up, usual_offer }
import ./scenes { Firm, add_company, admin, approve, named, with_server }

with scenarios

fn listing(shops: [Int] = [], resources: [Int] = [], branches: [Int] = []) -> Text {
  json.object()
    .put("shop_ids", shops)
    .put("resource_ids", resources)
    .put("branch_ids", branches)
    .finish()
}

fn changed(reply: Reply) -> Text { reply.json_at("changed") }
fn told(firm: Firm) -> Text { changed(firm.client.get("/offers/1")) }
fn told_staff() -> Text { changed(admin().get("/offers/1")) }

fn rename(firm: Firm, path: Str) {
  expect firm.client.patch(path, named("Renamed")).status() == 200
}

fn unlink(firm: Firm, shop_id: Int, resource_id: Int) {
  expect firm.client.delete("/shops/{shop_id}/resources/{resource_id}").status() == 204
}

fn put_under(firm: Firm, shop_id: Int, branch_id: Int) {
  expect firm.client.patch("/shops/{shop_id}", "\{\"branch_id\":{branch_id}}").status() == 200
}

// ## Entries

test "case 1: an offer that's up to date or completed lists nothing" {
  with_server(() => {
    (tala, zuri) = set_up()
    expect changed(usual_offer(tala, zuri)) == `{"shop_ids":[],"resource_ids":[],"branch_ids":[]}`
    expect changed(approve(tala.client, 1)) == listing()
    expect changed(zuri.accept(1, replacing: [(1, 6)])) == listing()

    rename(tala, "/shops/3")
    rename(tala, "/resources/3")
    expect told(tala) == listing()

    expect changed(approve(admin(), 1)) == listing()
    rename(tala, "/shops/2")
    expect told(tala) == listing()
  })
}

test "case 2: all three parties are told which of the offer's entries differ" {
  with_server(() => {
    (tala, zuri) = set_up()
    _ = (usual_offer(tala, zuri), approve(tala.client, 1))
    offers = tala.client.get("/offers").body
    _ = tala.client.post("/shops/2/close", "")
    rename(tala, "/resources/1")
    for list in [told(tala), told(zuri), told_staff()] {
      expect list == listing(shops: [2], resources: [1])
    }

    refusal = zuri.accept(1)
    expect refusal.status() == 409
      and refusal.body
        == `{"error":"the shops have changed, so the seller has to revise","code":"out_of_date"}`
    expect tala.client.get("/offers").body == offers and not offers.contains("changed")

    _ = tala.client.post("/shops/2/open", "")
    expect told(tala) == listing(resources: [1])
    terms = scenes.with_replacements(json.object().put("shop_ids", [1]).put("send", [1]), [(2, 3)])
    expect changed(tala.client.post("/offers/1/revise", terms)) == listing()
  })
}

test "case 3: one change may alter several entries, and a canceled offer lists nothing" {
  with_server(() => {
    (tala, zuri) = set_up()
    _ = usual_offer(tala, zuri)
    unlink(tala, 2, 2)
    expect told(tala) == listing(shops: [1, 2], resources: [2])
    expect changed(tala.client.post("/offers/1/cancel", "")) == listing()
  })
}

test "case 4: an entry that would appear is listed, until that's undone" {
  with_server(() => {
    (tala, zuri) = set_up()
    _ = usual_offer(tala, zuri)
    tala.link(3, [1])
    expect told(tala) == listing(shops: [3], resources: [1])
    unlink(tala, 3, 1)
    expect told(tala) == listing() and not is_out_of_date()
    tala.link(1, [4])
    expect told(tala) == listing(resources: [4])
  })
}

test "case 5: a branch is listed when its supervision would differ" {
  with_server(() => {
    (tala, zuri) = set_up()
    _ = (usual_offer(tala, zuri), tala.client.post("/branches", named("Coast")))
    put_under(tala, 1, 3)
    expect told(tala) == listing(branches: [1, 3])
    put_under(tala, 1, 1)
    put_under(tala, 2, 3)
    expect told(tala) == listing()
    put_under(tala, 3, 3)
    expect told(tala) == listing(branches: [1])
  })
}

test "case 8: the largest sale lists just what changed, and one that's too large lists nothing" {
  set_time_limit(5m)
  with_server(() => {
    (tala, zuri) = set_up()
    expect tala.offer(zuri, tala.add_staffed_shops(1000, per_shop: 20)).status() == 201
    rename(tala, "/shops/1003")
    rename(tala, "/shops/4")
    expect told(tala) == listing(shops: [4, 1003])

    tala.link(500, [tala.add_attendant("Dalia", 9)])
    offer = tala.client.get("/offers/1")
    expect offer.json_at("is_out_of_date") == "true" and changed(offer) == listing()
  })
}

test "the buyer isn't told of a shop, a device or a branch that the offer doesn't show" {
  with_server(() => {
    (tala, zuri) = set_up()
    _ = (usual_offer(tala, zuri), approve(tala.client, 1))
    tala.link(1, [4])
    expect is_out_of_date() and told(zuri) == listing()

    tala.link(3, [1])
    put_under(tala, 1, tala.client.post("/branches", named("Coast")).int_at("id"))
    expect told(zuri) == listing(resources: [1], branches: [1])
    for list in [told(tala), told_staff()] {
      expect list == listing(shops: [3], resources: [1, 4], branches: [1, 3])
    }
  })
}

// ## Replacements

test "case 6: the seller's replacement is listed while it's inactive or already serves its shop" {
  with_server(() => {
    (tala, zuri) = set_up()
    _ = usual_offer(tala, zuri)
    set_active(tala, 3, false)
    expect told(tala) == listing(resources: [3])
    set_active(tala, 3, true)
    expect told(tala) == listing()
    tala.link(2, [3])
    expect told(tala) == listing(resources: [3])
  })
}

test "case 6: the buyer's replacement is listed while it's inactive" {
  with_server(() => {
    (tala, zuri) = set_up()
    agree_as_usual(tala, zuri)
    set_active(zuri, 6, false)
    expect told(zuri) == listing(resources: [6])
    set_active(zuri, 6, true)
    expect approve(admin(), 1).status() == 200
  })
}

fn add_devices(firm: Firm, shop_id: Int, count: Size) {
  firm.link(shop_id, List.filled_by(count, n => firm.add_device("Spare {shop_id} {n}")))
}

test "case 7: all of a shop's replacements are listed once they would overfill it" {
  with_server(() => {
    (tala, zuri) = set_up()
    _ = tala.offer(zuri, [1], send: [1], replacing: [(2, 3), (2, 4)])
    add_devices(tala, 2, 97)
    expect told(tala) == listing()

    // The shop would still have 100 links.
    tala.link(2, [3])
    expect told(tala) == listing(resources: [3])
    unlink(tala, 2, 3)

    tala.link(2, [tala.add_device("One more")])
    expect told(tala) == listing(resources: [3, 4])

    // Now it would lose no link, and have no entry.
    unlink(tala, 2, 1)
    expect told(tala) == listing(shops: [2], resources: [1, 3, 4])
  })
}

test "what a sold shop has gained since the offer counts toward filling it" {
  with_server(() => {
    (tala, zuri) = set_up()
    add_devices(tala, 1, 97)
    _ = approve(tala.client, tala.offer(zuri, [1, 3], send: [1]).int_at("id"))
    expect zuri.accept(1, replacing: [(1, 5), (1, 6), (3, 1)]).status() == 200

    // This one would stay with Tala, since it's shared.
    shared = tala.add_device("Shared")
    for shop_id in [1, 2] { tala.link(shop_id, [shared]) }
    expect told(zuri) == listing()

    unlink(tala, 2, shared)
    expect told(zuri) == listing(resources: [5, 6]) and told(tala) == listing(resources: [shared])
    expect told_staff() == listing(resources: [5, 6, shared])
  })
}

test "a replacement that's inactive or sold is listed to its own company and to staff alone" {
  is_sold = each(false, true)
  with_server(() => {
    (tala, zuri) = set_up()
    agree_as_usual(tala, zuri)
    neema = add_company("Neema")
    if is_sold { _ = tala.sell(neema, [3]) } else { set_active(tala, 3, false) }
    expect told(tala) == listing(resources: [3]) and told(zuri) == listing()
    expect zuri.client.get("/offers/1").json_at("is_out_of_date") == "true"

    depot = zuri.add_shop("Depot")
    zuri.link(depot, [6])
    if is_sold { _ = zuri.sell(neema, [depot]) } else { set_active(zuri, 6, false) }
    expect told(tala) == listing(resources: [3]) and told(zuri) == listing(resources: [6])
    expect told_staff() == listing(resources: [3, 6])
  })
}

// Leaving it out would give it away as surely as listing it for no other reason.
test "a replacement whose own entry has changed is listed to everyone, and only once" {
  with_server(() => {
    (tala, zuri) = set_up()
    _ = tala.offer(zuri, [1, 3], send: [1], keep: [3], replacing: [(2, 3)])
    _ = approve(tala.client, 1)
    expect zuri.accept(1, replacing: [(1, 4)]).status() == 200
    tala.link(2, [3])
    rename(tala, "/resources/4")
    for list in [told(tala), told(zuri), told_staff()] { expect list == listing(resources: [3, 4]) }

    set_active(tala, 4, false)
    for list in [told(tala), told(zuri), told_staff()] {
      expect list == listing(shops: [3], resources: [3, 4])
    }
  })
}

test "the buyer's replacement is listed once it's sold, even if the offer would now send it back" {
  with_server(() => {
    (tala, zuri) = set_up()
    agree_as_usual(tala, zuri)
    depot = zuri.add_shop("Depot")
    zuri.link(depot, [6])
    _ = zuri.sell(tala, [depot])
    expect told(zuri) == listing(resources: [6]) and told(tala) == listing()

    unlink(tala, depot, 6)
    tala.link(1, [6])
    expect told(zuri) == listing(resources: [6])
  })
}
