// Each of these plays a scene twice, with different secrets, and fails if an outsider is sent
// anything different by any route. Ids come from counters that all companies share (NOTES.md), so
// both secrets add the same number of rows.
import server/scenarios
import server/two_worlds
import ./scenes { Town, add_company, approve, named, set_up_town, with_server }

with scenarios

// The seller sends the writes that two_worlds can't make up.
fn try_to_take_back(town: Town) {
  _ = town.tala.client.post("/offers/1/revise", "\{\"shop_ids\":[{town.market}]}")
  _ = town.tala.client.post("/offers/1/cancel", "")
  _ = town.tala.offer(town.zuri, [town.market])
  _ = town.tala.offer(town.zuri, [town.hill], send: [town.baraka])
}

test "the seller can't tell what the buyer does with a shop after the handover" {
  set_time_limit(5m)
  two_worlds.run(with_server, worlds => {
    town = set_up_town()
    (zuri, market) = (town.zuri, town.market)
    _ = town.tala.sell(zuri, [market], send: [town.phone])
    _ = worlds.secretly_either(
      owner: zuri.client,
      outsiders: [town.tala.client],
      () => {
        _ = zuri.client.patch("/shops/{market}", named("Bazaar"))
        _ = zuri.client.patch("/resources/{town.phone}", named("Till"))
        zuri.client.patch("/resources/{town.baraka}", named("Baraka O"))
      },
      // This records three entries too, since Baraka leaves the shop, and it closes.
      () => zuri.client.patch("/resources/{town.baraka}", `{"is_active":false}`),
    )
    try_to_take_back(town)
  })
}

test "the seller can't tell whose staff code clashed, or what it became" {
  set_time_limit(5m)
  two_worlds.run(with_server, worlds => {
    town = set_up_town()
    _ = worlds.secretly_either(
      owner: town.zuri.client,
      outsiders: [town.tala.client],
      () => town.zuri.client.post("/attendants", `{"name":"Zawadi","staff_code":1}`),
      () => town.zuri.client.post("/attendants", `{"name":"Zawadi","staff_code":2}`),
    )
    _ = town.tala.sell(town.zuri, [town.market, town.pier])
    try_to_take_back(town)
  })
}

test "the buyer can't tell what becomes of the shops that an offer doesn't show" {
  set_time_limit(5m)
  two_worlds.run(with_server, worlds => {
    town = set_up_town()
    tala = town.tala
    _ = worlds.secretly_either(
      owner: tala.client,
      outsiders: [town.zuri.client],
      () => {
        _ = tala.client.post("/shops/{town.pier}/close", "")
        tala.client.post("/shops/{town.hill}/close", "")
      },
      () => {
        _ = tala.client.patch("/shops/{town.pier}", named("Jetty"))
        tala.client.patch("/shops/{town.hill}", named("Hilltop"))
      },
    )

    // Pier shares with Market, but it loses nothing.
    _ = approve(tala.client, tala.offer(town.zuri, [town.market]).int_at("id"))
    _ = town.zuri.accept(1)
  })
}

test "a company can't tell that a draft is for it, or what's in it" {
  set_time_limit(5m)
  two_worlds.run(with_server, worlds => {
    town = set_up_town()
    neema = add_company("Neema")
    _ = worlds.secretly_either(
      owner: town.tala.client,
      outsiders: [town.zuri.client],
      () => town.tala.offer(town.zuri, [town.market]),
      () => town.tala.offer(neema, [town.hill]),
    )

    // It gets the same refusal for a shop that's on offer as for one that isn't.
    _ = town.zuri.offer(neema, [town.market])
    _ = town.zuri.accept(1)
  })
}
