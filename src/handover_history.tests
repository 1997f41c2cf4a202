import server/scenarios { Reply }
import ./scenes { admin, column, named, with_server }
import ./town

with scenarios

fn summaries(reply: Reply) -> List<Text> { column(reply, "items", "summary") }

test "each company's history has its own side of a handover" {
  with_server(() => {
    (tala, zuri) = town.set_up()
    _ = zuri.add_attendant("Zawadi", 1)
    _ = tala.sell(zuri, [town.market], send: [town.amina])

    expect summaries(tala.client.get("/history?offer_id=1"))[3..] == [
      "The network approved revision 1",
      "Amina stopped serving Pier",
      "Amina went to Zuri",
      "Baraka went to Zuri",
      "Shared phone stopped serving Market",
      "Market was handed over to Zuri",
      "Pier closed, as it has no attendant",
    ]

    expect summaries(zuri.client.get("/history?offer_id=1"))[2..] == [
      "The network approved revision 1",
      "Market was taken over from Tala",
      "Market closed, as it has no device",
      "Amina came from Tala",
      "Amina goes on serving Market",
      "Baraka came from Tala",
      "Baraka goes on serving Market",
      "Amina's staff code changed from 1 to 3",
    ]
  })
}

test "the seller keeps its earlier history, and sees nothing recorded after the handover" {
  with_server(() => {
    (tala, zuri) = town.set_up()
    market = town.market
    path = "/history?shop_id={market}"
    earlier = summaries(tala.client.get(path))
    _ = tala.sell(zuri, [market])
    expect summaries(tala.client.get(path)).first_items(earlier.size) == earlier
    expect not summaries(zuri.client.get(path)).any(summary => earlier.has(summary))

    paths: List<Text> = [
      "/history",
      copy path,
      "/history?company_id={zuri.id}",
      "/offers/1",
      "/offers",
      "/shops",
      "/resources",
      "/resources?shop_id={market}",
      "/shops?resource_id={town.baraka}",
    ]
    seen = paths.map(each => tala.client.get(each).body)

    expect zuri.client.patch("/shops/{market}", named("Bazaar")).status() == 200
    expect zuri.client.patch("/resources/{town.baraka}", named("Baraka O")).status() == 200
    zuri.link(market, [zuri.add_device("New phone")])
    expect zuri.client.post("/shops/{market}/open", "").status() == 200
    _ = zuri.sell(scenes.add_company("Neema"), [market])

    expect paths.map(each => tala.client.get(each).body) == seen
    expect tala.client.get("/shops/{market}").status() == 404
    expect tala.client.get("/resources/{town.baraka}").status() == 404
    expect tala.client.post("/shops/{market}/close", "").status() == 404
    expect summaries(admin().get(path)).has("Market was renamed Bazaar")
  })
}

test "a company that buys a shop back doesn't see the time between" {
  with_server(() => {
    (tala, zuri) = town.set_up()
    _ = tala.sell(zuri, [town.hill])
    for name in ["Secret", "Hill"] { _ = zuri.client.patch("/shops/{town.hill}", named(name)) }

    _ = zuri.sell(tala, [town.hill])
    history = tala.client.get("/history")
    expect history.contains("Hill was added") and not history.contains("Secret")
  })
}
