// Each of these plays a scene twice, with different secrets, and fails if an outsider is sent
// anything different by any route. Ids come from counters that all companies share (NOTES.md), so
// both secrets add the same number of rows.
import server/scenarios { Reply }
import server/two_worlds
import ./scenes { Firm, add_company, admin, approve, named, with_server }
import ./town { amina, baraka, chao, hill, hill_phone, market, phone, pier }
import ./usual_sale { till }

with scenarios

// The seller sends the writes that two_worlds can't make up.
fn try_to_take_back(tala: Firm, zuri: Firm) {
  _ = tala.client.post("/offers/1/revise", "\{\"shop_ids\":[{market}]}")
  _ = tala.client.post("/offers/1/cancel", "")
  _ = tala.offer(zuri, [market])
  _ = tala.offer(zuri, [hill], send: [baraka])
}

test "the seller can't tell what the buyer does with a shop after the handover" {
  set_time_limit(15m)
  two_worlds.run(with_server, worlds => {
    (tala, zuri) = town.set_up()
    _ = tala.sell(zuri, [market], send: [phone])
    _ = worlds.secretly_either(
      owner: zuri.client,
      outsiders: [tala.client],
      () => {
        _ = zuri.client.patch("/shops/{market}", named("Bazaar"))
        _ = zuri.client.patch("/resources/{phone}", named("Till"))
        zuri.client.patch("/resources/{baraka}", named("Baraka O"))
      },
      // This records three entries too, since Baraka leaves the shop, and it closes.
      () => zuri.client.patch("/resources/{baraka}", `{"is_active":false}`),
    )
    try_to_take_back(tala, zuri)
  })
}

test "the seller can't tell whose staff code clashed, or what it became" {
  set_time_limit(15m)
  two_worlds.run(with_server, worlds => {
    (tala, zuri) = town.set_up()
    _ = worlds.secretly_either(
      owner: zuri.client,
      outsiders: [tala.client],
      () => zuri.client.post("/attendants", `{"name":"Zawadi","staff_code":1}`),
      () => zuri.client.post("/attendants", `{"name":"Zawadi","staff_code":2}`),
    )
    _ = tala.sell(zuri, [market, pier])
    try_to_take_back(tala, zuri)
  })
}

test "the buyer can't tell what becomes of the shops that an offer doesn't show" {
  set_time_limit(15m)
  two_worlds.run(with_server, worlds => {
    (tala, zuri) = town.set_up()
    _ = worlds.secretly_either(
      owner: tala.client,
      outsiders: [zuri.client],
      () => {
        _ = tala.client.post("/shops/{pier}/close", "")
        tala.client.post("/shops/{hill}/close", "")
      },
      () => {
        _ = tala.client.patch("/shops/{pier}", named("Jetty"))
        tala.client.patch("/shops/{hill}", named("Hilltop"))
      },
    )

    // Pier shares with Market, but it loses nothing.
    _ = approve(tala.client, tala.offer(zuri, [market]).int_at("id"))
    _ = zuri.accept(1)
  })
}

test "a company can't tell that a draft is for it, or what's in it" {
  set_time_limit(15m)
  two_worlds.run(with_server, worlds => {
    (tala, zuri) = town.set_up()
    neema = add_company("Neema")
    _ = worlds.secretly_either(
      owner: tala.client,
      outsiders: [zuri.client],
      () => tala.offer(zuri, [market]),
      () => tala.offer(neema, [hill]),
    )

    // It gets the same refusal for a shop that's on offer as for one that isn't.
    _ = zuri.offer(neema, [market])
    _ = zuri.accept(1)
    _ = zuri.client.post("/offers/1/revise", "\{\"shop_ids\":[{market}]}")
  })
}

test "the buyer can't tell which attendant the seller named" {
  set_time_limit(15m)
  is_completed = each(false, true)
  two_worlds.run(with_server, worlds => {
    (tala, zuri) = usual_sale.set_up()
    _ = worlds.secretly_either(
      owner: tala.client,
      outsiders: [zuri.client],
      () => tala.offer(zuri, [market], send: [amina], replacing: [(pier, chao)]),
      () => tala.offer(zuri, [market], send: [amina], replacing: [(pier, baraka)]),
    )
    _ = approve(tala.client, 1)

    // The buyer tries each guess as a replacement of its own.
    for guess in [(market, chao), (pier, chao), (market, baraka), (pier, baraka)] {
      _ = zuri.accept(1, replacing: [guess])
    }

    _ = zuri.revise(1, [market])
    if is_completed {
      expect zuri.accept(1, replacing: [(market, till)]).status() == 200
      expect approve(admin(), 1).status() == 200
      _ = zuri.client.post("/offers/1/cancel", "")
    }
  })
}

test "the seller can't tell which device the buyer named, even one that it sent" {
  set_time_limit(15m)
  is_completed = each(false, true)
  two_worlds.run(with_server, worlds => {
    (tala, zuri) = usual_sale.set_up()
    _ = approve(tala.client, tala.offer(zuri, [market, hill], send: [amina]).int_at("id"))
    _ = worlds.secretly_either(
      owner: zuri.client,
      outsiders: [tala.client],
      () => zuri.accept(1, replacing: [(market, hill_phone)]),
      () => zuri.accept(1, replacing: [(market, till)]),
    )
    if is_completed {
      expect approve(admin(), 1).status() == 200
      _ = tala.client.post("/offers/1/cancel", "")
    }

    _ = tala.revise(1, [market, hill], send: [amina], replacing: [(pier, till)])
  })
}

// The device that's named becomes inactive, and the other begins to serve the sold shop.
fn offer_and_spoil(tala: Firm, zuri: Firm, replacement: Int, other: Int) -> Reply {
  _ = tala.offer(zuri, [market], send: [amina], replacing: [(pier, replacement)])
  _ = approve(tala.client, 1)
  tala.set_active(replacement, false)
  tala.client.put("/shops/{market}/resources/{other}", "")
}

test "the buyer can't tell which of the seller's other devices put an offer out of date" {
  set_time_limit(15m)
  two_worlds.run(with_server, worlds => {
    (tala, zuri) = usual_sale.set_up()
    spare = tala.add_device("Spare")
    tala.link(hill, [spare])
    _ = worlds.secretly_either(
      owner: tala.client,
      outsiders: [zuri.client],
      () => offer_and_spoil(tala, zuri, spare, hill_phone),
      () => offer_and_spoil(tala, zuri, hill_phone, spare),
    )
    expect zuri.accept(1).text_at("code") == "out_of_date"
  })
}
