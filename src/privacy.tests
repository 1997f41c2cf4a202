// Each of these plays a scene twice, with different secrets, and fails if an outsider is sent
// anything different by any route. Ids come from counters that all companies share (NOTES.md), so
// both secrets add the same number of rows.
import json
import server/scenarios { Reply }
import server/two_worlds
import ./replacing
import ./scenes { Firm, add_company, admin, approve, named, with_server }
import ./town

with scenarios

// The seller sends the writes that two_worlds can't make up.
fn try_to_take_back(tala: Firm, zuri: Firm) {
  _ = tala.client.post("/offers/1/revise", "\{\"shop_ids\":[{town.market}]}")
  _ = tala.client.post("/offers/1/cancel", "")
  _ = tala.offer(zuri, [town.market])
  _ = tala.offer(zuri, [town.hill], send: [town.baraka])
}

test "the seller can't tell what the buyer does with a shop after the handover" {
  set_time_limit(5m)
  two_worlds.run(with_server, worlds => {
    (tala, zuri) = town.set_up()
    market = town.market
    _ = tala.sell(zuri, [market], send: [town.phone])
    _ = worlds.secretly_either(
      owner: zuri.client,
      outsiders: [tala.client],
      () => {
        _ = zuri.client.patch("/shops/{market}", named("Bazaar"))
        _ = zuri.client.patch("/resources/{town.phone}", named("Till"))
        zuri.client.patch("/resources/{town.baraka}", named("Baraka O"))
      },
      // This records three entries too, since Baraka leaves the shop, and it closes.
      () => zuri.client.patch("/resources/{town.baraka}", `{"is_active":false}`),
    )
    try_to_take_back(tala, zuri)
  })
}

test "the seller can't tell whose staff code clashed, or what it became" {
  set_time_limit(5m)
  two_worlds.run(with_server, worlds => {
    (tala, zuri) = town.set_up()
    _ = worlds.secretly_either(
      owner: zuri.client,
      outsiders: [tala.client],
      () => zuri.client.post("/attendants", `{"name":"Zawadi","staff_code":1}`),
      () => zuri.client.post("/attendants", `{"name":"Zawadi","staff_code":2}`),
    )
    _ = tala.sell(zuri, [town.market, town.pier])
    try_to_take_back(tala, zuri)
  })
}

test "the buyer can't tell what becomes of the shops that an offer doesn't show" {
  set_time_limit(5m)
  two_worlds.run(with_server, worlds => {
    (tala, zuri) = town.set_up()
    _ = worlds.secretly_either(
      owner: tala.client,
      outsiders: [zuri.client],
      () => {
        _ = tala.client.post("/shops/{town.pier}/close", "")
        tala.client.post("/shops/{town.hill}/close", "")
      },
      () => {
        _ = tala.client.patch("/shops/{town.pier}", named("Jetty"))
        tala.client.patch("/shops/{town.hill}", named("Hilltop"))
      },
    )

    // Pier shares with Market, but it loses nothing.
    _ = approve(tala.client, tala.offer(zuri, [town.market]).int_at("id"))
    _ = zuri.accept(1)
  })
}

test "a company can't tell that a draft is for it, or what's in it" {
  set_time_limit(5m)
  two_worlds.run(with_server, worlds => {
    (tala, zuri) = town.set_up()
    neema = add_company("Neema")
    _ = worlds.secretly_either(
      owner: tala.client,
      outsiders: [zuri.client],
      () => tala.offer(zuri, [town.market]),
      () => tala.offer(neema, [town.hill]),
    )

    // It gets the same refusal for a shop that's on offer as for one that isn't.
    _ = zuri.offer(neema, [town.market])
    _ = zuri.accept(1)
    _ = zuri.client.post("/offers/1/revise", "\{\"shop_ids\":[{town.market}]}")
  })
}

test "the buyer can't tell which attendant the seller named" {
  set_time_limit(5m)
  is_completed = each(false, true)
  two_worlds.run(with_server, worlds => {
    (tala, zuri) = replacing.set_up()
    dalia = tala.add_attendant("Dalia", 9)
    _ = worlds.secretly_either(
      owner: tala.client,
      outsiders: [zuri.client],
      () => tala.offer(zuri, [1], send: [1], replacing: [(2, 3)]),
      () => tala.offer(zuri, [1], send: [1], replacing: [(2, dalia)]),
    )
    _ = approve(tala.client, 1)

    // The buyer tries each guess as a replacement of its own.
    for guess in [(1, 3), (2, 3), (1, dalia), (2, dalia)] { _ = zuri.accept(1, replacing: [guess]) }
    _ = zuri.client.post("/offers/1/revise", `{"shop_ids":[1]}`)
    if is_completed {
      expect zuri.accept(1, replacing: [(1, 6)]).status() == 200
      expect approve(admin(), 1).status() == 200
      _ = zuri.client.post("/offers/1/cancel", "")
    }
  })
}

test "the seller can't tell which device the buyer named, even one that it sent" {
  set_time_limit(5m)
  is_completed = each(false, true)
  two_worlds.run(with_server, worlds => {
    (tala, zuri) = replacing.set_up()
    _ = approve(tala.client, tala.offer(zuri, [1, 3], send: [1]).int_at("id"))
    _ = worlds.secretly_either(
      owner: zuri.client,
      outsiders: [tala.client],
      () => zuri.accept(1, replacing: [(1, 4)]),
      () => zuri.accept(1, replacing: [(1, 6)]),
    )
    if is_completed {
      expect approve(admin(), 1).status() == 200
      _ = tala.client.post("/offers/1/cancel", "")
    }

    terms = json.object().put("shop_ids", [1, 3]).put("send", [1])
    _ = tala.client.post("/offers/1/revise", scenes.with_replacements(terms, [(2, 6)]))
  })
}

// The device that's named becomes inactive, and the other begins to serve the sold shop.
fn offer_and_spoil(tala: Firm, zuri: Firm, replacement: Int, other: Int) -> Reply {
  _ = tala.offer(zuri, [1], send: [1], replacing: [(2, replacement)])
  _ = approve(tala.client, 1)
  replacing.set_active(tala, replacement, false)
  tala.client.put("/shops/1/resources/{other}", "")
}

test "the buyer can't tell which of the seller's other devices put an offer out of date" {
  set_time_limit(5m)
  two_worlds.run(with_server, worlds => {
    (tala, zuri) = replacing.set_up()
    spare = tala.add_device("Spare")
    tala.link(3, [spare])
    _ = worlds.secretly_either(
      owner: tala.client,
      outsiders: [zuri.client],
      () => offer_and_spoil(tala, zuri, spare, 4),
      () => offer_and_spoil(tala, zuri, 4, spare),
    )
    expect zuri.accept(1).text_at("code") == "out_of_date"
  })
}
