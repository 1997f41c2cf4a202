import tasks
import server/scenarios
import ./scenes { add_company, column, with_server }

with scenarios

test "a shop opens only once it has an attendant and a device" {
  with_server(() => {
    tala = add_company("Tala")
    market = tala.add_shop("Market")
    expect tala.client.get("/shops/{market}").json_at("needs") == `["attendant","device"]`

    tala.link(market, [tala.add_attendant("Amina", 1), tala.add_attendant("Baraka", 2)])
    expect tala.client.get("/shops/{market}").json_at("needs") == `["device"]`
    expect tala.client.post("/shops/{market}/open", "").text_at("code") == "not_equipped"

    tala.link(market, [tala.add_device("Phone")])
    expect not tala.is_open(market)
    expect tala.client.post("/shops/{market}/open", "").status() == 200 and tala.is_open(market)
    expect tala.client.post("/shops/{market}/close", "").status() == 200
    expect not tala.is_open(market)
  })
}

test "a shop closes when it loses its last attendant, and not before" {
  with_server(() => {
    tala = add_company("Tala")
    (amina, baraka) = (tala.add_attendant("Amina", 1), tala.add_attendant("Baraka", 2))
    market = tala.open_shop("Market", [amina, baraka, tala.add_device("Phone")])

    expect tala.client.delete("/shops/{market}/resources/{amina}").status() == 204
    expect tala.client.delete("/shops/{market}/resources/{amina}").status() == 404
    expect tala.is_open(market)

    expect tala.client.delete("/shops/{market}/resources/{baraka}").status() == 204
    expect not tala.is_open(market)
    expect column(tala.client.get("/history?shop_id={market}"), "items", "summary").last_items(2)
      == ["Baraka stopped serving Market", "Market closed, as it has no attendant"]
  })
}

test "a device that's made inactive leaves every shop, and can't be linked again" {
  with_server(() => {
    tala = add_company("Tala")
    (amina, phone) = (tala.add_attendant("Amina", 1), tala.add_device("Phone"))
    market = tala.open_shop("Market", [amina, phone])
    pier = tala.open_shop("Pier", [amina, phone, tala.add_device("Spare")])
    expect tala.client.get("/shops?resource_id={phone}").int_at("items.size") == 2

    expect tala.client.patch("/resources/{phone}", `{"is_active":false}`).status() == 200
    expect not tala.is_open(market) and tala.is_open(pier)
    expect tala.serving(pier) == ["Amina", "Spare"]
    expect tala.client.put("/shops/{pier}/resources/{phone}", "").text_at("code") == "inactive"
  })
}

test "a link can't join two companies" {
  with_server(() => {
    (tala, zuri) = (add_company("Tala"), add_company("Zuri"))
    path = "/shops/{tala.add_shop("Market")}/resources/{zuri.add_attendant("Zawadi", 1)}"
    expect tala.client.put(path, "").status() == 404 and zuri.client.put(path, "").status() == 404
  })
}

test "a shop closes when its two attendants leave at the same time" {
  with_server(() => {
    tala = add_company("Tala")
    attendants = [tala.add_attendant("Amina", 1), tala.add_attendant("Baraka", 2)]
    market = tala.open_shop("Market", [attendants[0], attendants[1], tala.add_device("Phone")])
    statuses = simulate(only: [], () => tasks.map_index(2, at => {
      tala.client.delete("/shops/{market}/resources/{attendants[at]}").status()
    }))

    expect statuses == [204, 204] and not tala.is_open(market)
  })
}

test "a shop has room for 100 attendants and devices" {
  with_server(() => {
    tala = add_company("Tala")
    market = tala.add_shop("Market")
    ids = List.filled_by(101, at => tala.add_attendant("Clerk", at + 1))
    tala.link(market, ids[..100])
    expect tala.client.put("/shops/{market}/resources/{ids[100]}", "").text_at("code")
      == "shop_full"
    expect tala.client.put("/shops/{market}/resources/{ids[0]}", "").status() == 204
  })
}
