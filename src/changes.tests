// What an offer lists as changed, through the server. The numbered cases are those of the ticket.
import server/db
import server/scenarios { Reply }
import server/test_db
import ./replacing { is_out_of_date, set_up, usual_offer }
import ./scenes { Firm, admin, approve, named, with_server }

with scenarios

fn listing(shops: [Int] = [], resources: [Int] = [], branches: [Int] = []) -> Text {
  json.object()
    .put("shop_ids", shops)
    .put("resource_ids", resources)
    .put("branch_ids", branches)
    .finish()
}

fn changed(reply: Reply) -> Text { reply.json_at("changed") }
fn told(firm: Firm) -> Text { changed(firm.client.get("/offers/1")) }
fn told_staff() -> Text { changed(admin().get("/offers/1")) }

fn rename(firm: Firm, path: Str) {
  expect firm.client.patch(path, named("Renamed")).status() == 200
}

fn unlink(firm: Firm, shop_id: Int, resource_id: Int) {
  expect firm.client.delete("/shops/{shop_id}/resources/{resource_id}").status() == 204
}

fn put_under(firm: Firm, shop_id: Int, branch_id: Int) {
  expect firm.client.patch("/shops/{shop_id}", "\{\"branch_id\":{branch_id}}").status() == 200
}

// ## Entries

test "case 1: an offer that's up to date or completed lists nothing" {
  with_server(() => {
    (tala, zuri) = set_up()
    expect changed(usual_offer(tala, zuri)) == `{"shop_ids":[],"resource_ids":[],"branch_ids":[]}`
    expect changed(approve(tala.client, 1)) == listing()
    expect changed(zuri.accept(1, replacing: [(1, 6)])) == listing()

    rename(tala, "/shops/3")
    rename(tala, "/resources/3")
    expect told(tala) == listing()

    expect changed(approve(admin(), 1)) == listing()
    rename(tala, "/shops/2")
    expect told(tala) == listing()
  })
}

test "case 2: all three parties are told which of the offer's entries differ" {
  with_server(() => {
    (tala, zuri) = set_up()
    _ = (usual_offer(tala, zuri), approve(tala.client, 1))
    offers = tala.client.get("/offers").body
    _ = tala.client.post("/shops/2/close", "")
    rename(tala, "/resources/1")
    for list in [told(tala), told(zuri), told_staff()] {
      expect list == listing(shops: [2], resources: [1])
    }

    refusal = zuri.accept(1)
    expect refusal.status() == 409
      and refusal.body
        == `{"error":"the shops have changed, so the seller has to revise","code":"out_of_date"}`
    expect tala.client.get("/offers").body == offers and not offers.contains("changed")

    _ = tala.client.post("/shops/2/open", "")
    expect told(tala) == listing(resources: [1])
    terms = scenes.with_replacements(json.object().put("shop_ids", [1]).put("send", [1]), [(2, 3)])
    expect changed(tala.client.post("/offers/1/revise", terms)) == listing()
  })
}

test "case 3: one change may alter several entries, and a canceled offer lists nothing" {
  with_server(() => {
    (tala, zuri) = set_up()
    _ = usual_offer(tala, zuri)
    unlink(tala, 2, 2)
    expect told(tala) == listing(shops: [1, 2], resources: [2])
    expect changed(tala.client.post("/offers/1/cancel", "")) == listing()
  })
}

test "case 4: an entry that would appear is listed, until that's undone" {
  with_server(() => {
    (tala, zuri) = set_up()
    _ = usual_offer(tala, zuri)
    tala.link(3, [1])
    expect told(tala) == listing(shops: [3], resources: [1])
    unlink(tala, 3, 1)
    expect told(tala) == listing() and not is_out_of_date()
    tala.link(1, [4])
    expect told(tala) == listing(resources: [4])
  })
}

test "case 5: a branch is listed when its supervision would differ" {
  with_server(() => {
    (tala, zuri) = set_up()
    _ = (usual_offer(tala, zuri), tala.client.post("/branches", named("Coast")))
    put_under(tala, 1, 3)
    expect told(tala) == listing(branches: [1, 3])
    put_under(tala, 1, 1)
    put_under(tala, 2, 3)
    expect told(tala) == listing()
    put_under(tala, 3, 3)
    expect told(tala) == listing(branches: [1])
  })
}

test "case 8: the largest sale lists just what changed, and one that's too large lists nothing" {
  set_time_limit(5m)
  with_server(() => {
    (tala, zuri) = set_up()
    with db.Pool = db.new_pool(), db.Db = test_db.of_scene() {
      _ = db.execute("""
        insert into shop (company_id, name, branch_id) select 1, 'Kiosk', 1 from generate_series(1, 1000)
        """)
      _ = db.execute("""
        insert into resource (company_id, kind, name, staff_code)
        select 1, 'attendant', 'Clerk', 100 + n from generate_series(1, 20000) n
        """)
      _ = db.execute("insert into link select 1, 4 + id % 1000, id from resource where id > 6")
    }

    expect tala.offer(zuri, List.filled_by(1000, at => 4 + at)).status() == 201
    rename(tala, "/shops/1003")
    rename(tala, "/shops/4")
    expect told(tala) == listing(shops: [4, 1003])

    tala.link(500, [tala.add_attendant("Dalia", 9)])
    offer = tala.client.get("/offers/1")
    expect offer.json_at("is_out_of_date") == "true" and changed(offer) == listing()
  })
}

test "the buyer isn't told of a shop, a device or a branch that the offer doesn't show" {
  with_server(() => {
    (tala, zuri) = set_up()
    _ = (usual_offer(tala, zuri), approve(tala.client, 1))
    tala.link(1, [4])
    expect is_out_of_date() and told(zuri) == listing()

    tala.link(3, [1])
    put_under(tala, 1, tala.client.post("/branches", named("Coast")).int_at("id"))
    expect told(zuri) == listing(resources: [1], branches: [1])
    for list in [told(tala), told_staff()] {
      expect list == listing(shops: [3], resources: [1, 4], branches: [1, 3])
    }
  })
}
