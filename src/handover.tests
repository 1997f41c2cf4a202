import server/scenarios
import ./scenes { admin, approve, column, with_server }
import ./town

with scenarios

test "a handover moves the shop with what's its own, and reports what it needs" {
  with_server(() => {
    (tala, zuri) = town.set_up()
    market = town.market
    done = tala.sell(zuri, [market])
    expect done.text_at("status") == "completed"
    expect column(done, "handover.shops_in_need", "name") == ["Market"]
    expect done.json_at("handover.shops_in_need.0.needs") == `["device"]`

    expect column(tala.client.get("/shops"), "items", "name") == ["Pier", "Hill"]
    expect tala.is_open(town.pier) and tala.serving(town.pier) == ["Amina", "Shared phone"]
    expect zuri.client.get("/shops/{market}").int_at("branch_id") == zuri.branch_id
    expect not zuri.is_open(market) and zuri.serving(market) == ["Baraka"]

    expect zuri.client.post("/shops/{market}/open", "").status() == 409
    zuri.link(market, [zuri.add_device("New phone")])
    expect zuri.client.post("/shops/{market}/open", "").status() == 200
    expect approve(admin(), 1).text_at("code") == "ended"
    expect tala.client.post("/offers/1/cancel", "").text_at("code") == "ended"
  })
}

test "sending what's shared keeps the sold shop open, and closes the one left behind" {
  with_server(() => {
    (tala, zuri) = town.set_up()
    done = tala.sell(zuri, [town.market], send: [town.phone])
    expect column(done, "handover.shops_in_need", "name") == ["Pier"]
    expect zuri.is_open(town.market) and tala.is_open(town.hill)
    expect not tala.is_open(town.pier) and tala.serving(town.pier) == ["Amina"]
  })
}

test "only the codes that clash are renumbered, and the seller isn't told the new ones" {
  with_server(() => {
    (tala, zuri) = town.set_up()
    zawadi = zuri.add_attendant("Zawadi", 1)
    _ = zuri.client.patch("/resources/{zawadi}", `{"is_active":false}`)

    // Amina's 1 is taken, and Baraka keeps 2. She gets 3, which is still Chao's at the seller.
    done = tala.sell(zuri, [town.market, town.pier])
    expect done.json_at("handover.renumbered")
      == `[{"id":1,"name":"Amina","old_code":1,"new_code":3}]`
    attendants = zuri.client.get("/resources?kind=attendant")
    expect column(attendants, "items", "staff_code") == ["3", "2", "1"]

    expect zuri.client.get("/offers/1").body == done.body.replace(`"seller_replacements":[],`, "")
    expect not tala.client.get("/offers/1").contains("renumbered")
  })
}

test "network staff can't approve an offer that has gone out of date" {
  with_server(() => {
    (tala, zuri) = town.set_up()
    id = tala.agree(zuri, [town.market])
    _ = tala.client.patch("/resources/{town.baraka}", `{"is_active":false}`)
    expect approve(admin(), id).text_at("code") == "out_of_date"
    expect tala.is_open(town.market)
  })
}

test "a shop can be sold back" {
  with_server(() => {
    (tala, zuri) = town.set_up()
    _ = tala.sell(zuri, [town.hill])
    _ = tala.add_attendant("Dalia", 3)
    expect zuri.sell(tala, [town.hill]).int_at("handover.renumbered.0.new_code") == 4
    expect tala.is_open(town.hill)
  })
}
