import tasks
import server/scenarios
import ./scenes { Firm, admin, approve, named, with_server }
import ./town

with scenarios

// A write by the seller, which has to succeed.
data Edit { method: Text, path: Text, body: Text = "" }

fn Firm.make(self, change: Edit) {
  expect @client.call(change.method, change.path, change.body).status() is 200 | 204
}

fn patch(path: Str, body: Str) -> Edit { Edit { method: "PATCH", path, body } }

fn renaming(path: Str, name: Str) -> (Edit, Edit) {
  (patch(path, named("Renamed")), patch(path, named(name)))
}

fn closing(shop_id: Int) -> (Edit, Edit) {
  path = "/shops/{shop_id}"
  (Edit { method: "POST", path: "{path}/close" }, Edit { method: "POST", path: "{path}/open" })
}

fn linking(shop_id: Int, resource_id: Int) -> (Edit, Edit) {
  path = "/shops/{shop_id}/resources/{resource_id}"
  (Edit { method: "PUT", path }, Edit { method: "DELETE", path })
}

fn moving(shop_id: Int, from: Int, to: Int) -> (Edit, Edit) {
  path = "/shops/{shop_id}"
  (patch(path, "\{\"branch_id\":{to}}"), patch(path, "\{\"branch_id\":{from}}"))
}

// Market is sold with Amina, so the offer shows Pier too. It doesn't show Hill, which is the only
// shop left under Market's branch.
test "any change to what an offer shows stops the handover, until it's undone" {
  with_server(() => {
    (tala, zuri) = town.set_up()
    (market, pier) = (town.market, town.pier)
    coast = tala.client.post("/branches", named("Coast")).int_at("id")
    tala.make(moving(pier, tala.branch_id, coast).0)
    spare = tala.add_attendant("Dalia", 4)
    id = tala.agree(zuri, [market], send: [town.amina])

    for (change, undoing) in [
      renaming("/shops/{market}", "Market"),
      renaming("/shops/{pier}", "Pier"),
      renaming("/resources/{town.baraka}", "Baraka"),
      renaming("/resources/{town.phone}", "Shared phone"),
      closing(market),
      closing(pier),
      linking(market, spare),
      linking(pier, spare),  // Pier would no longer need an attendant.
      linking(town.hill, town.baraka),
      linking(town.hill, town.phone),
      moving(market, tala.branch_id, coast),
      moving(town.hill, tala.branch_id, coast),  // The branch would no longer be shared.
    ] {
      tala.make(change)
      expect approve(admin(), id).text_at("code") == "out_of_date"
      tala.make(undoing)
      expect admin().get("/offers/{id}").json_at("is_out_of_date") == "false"
    }

    expect approve(admin(), id).text_at("status") == "completed"
  })
}

test "work on what an offer doesn't show leaves it current" {
  with_server(() => {
    (tala, zuri) = town.set_up()
    spare = tala.add_attendant("Dalia", 4)
    id = tala.agree(zuri, [town.market])

    // Pier shares with Market, but it loses nothing.
    for shop_id in [town.pier, town.hill] {
      tala.make(renaming("/shops/{shop_id}", "").0)
      tala.make(closing(shop_id).0)
      tala.make(linking(shop_id, spare).0)
    }

    expect approve(admin(), id).text_at("status") == "completed"
  })
}

test "a handover doesn't close a shop that has opened since it was offered" {
  with_server(() => {
    (tala, zuri) = town.set_up()
    (close, open) = closing(town.hill)
    tala.make(close)
    id = tala.agree(zuri, [town.hill])
    (approved, opened) = simulate(
      only: [],
      () => tasks.all(
        () => approve(admin(), id).status(),
        () => tala.client.post(open.path, "").status(),
      ),
    )
    expect (approved, opened) is (200, 404) | (409, 200)
    expect admin().get("/shops/{town.hill}").json_at("is_open") == "{opened == 200}"
  })
}
