import server/scenarios
import ./scenes { add_company, admin, column, named, with_server }

with scenarios

test "a shop's history says who did what, under the names of the time" {
  with_server(() => {
    (tala, zuri) = (add_company("Tala"), add_company("Zuri"))
    (market, _) = (tala.add_shop("Market"), tala.add_shop("Pier"))
    coast = tala.client.post("/branches", named("Coast")).int_at("id")
    for _ in 0..2 {  // The second time changes nothing, so it isn't recorded.
      _ = tala.client.patch("/shops/{market}", "\{\"name\":\"Bazaar\",\"branch_id\":{coast}}")
    }

    history = tala.client.get("/history?shop_id={market}")
    expect history.int_at("items.0.account_id") == 2
    expect column(history, "items", "summary") == [
      "Market was added, under Tala House",
      "Market was renamed Bazaar",
      "Bazaar came under Coast",
    ]

    expect admin().get("/history?shop_id={market}").body == history.body
    expect zuri.client.get("/history?shop_id={market}").int_at("items.size") == 0
  })
}
