import server/scenarios
import ./scenes { add_company, admin, approve, column, named, set_up_town, with_server }

with scenarios

test "the seller approves first, and then the buyer, who names a branch of its own" {
  with_server(() => {
    town = set_up_town()
    (tala, zuri) = (town.tala, town.zuri)
    id = tala.offer(zuri, [town.market]).int_at("id")
    expect zuri.accept(id).status() == 404
    expect approve(admin(), id).text_at("code") == "out_of_turn"
    expect tala.accept(id).status() == 400

    expect approve(tala.client, id).text_at("status") == "awaiting_buyer"
    expect approve(tala.client, id).text_at("code") == "out_of_turn"
    expect approve(admin(), id).text_at("code") == "out_of_turn"
    expect add_company("Neema").accept(id).status() == 404
    expect approve(zuri.client, id).status() == 400
    expect approve(zuri.client, id, branch_id: tala.branch_id).status() == 404

    accepted = zuri.accept(id)
    expect accepted.text_at("status") == "awaiting_network"
    expect accepted.int_at("seller_approved_by") == 2 and accepted.int_at("buyer_approved_by") == 3
    expect zuri.client.get("/offers?status=awaiting_network").int_at("items.size") == 1
    expect zuri.client.get("/offers?status=awaiting_buyer").int_at("items.size") == 0
  })
}

test "an offer that's out of date has to be revised, and approved again" {
  with_server(() => {
    town = set_up_town()
    (tala, zuri) = (town.tala, town.zuri)
    id = tala.offer(zuri, [town.market]).int_at("id")
    _ = approve(tala.client, id)

    _ = tala.client.patch("/shops/{town.hill}", named("Hilltop"))
    expect zuri.client.get("/offers/{id}").json_at("is_out_of_date") == "false"
    _ = tala.client.delete("/shops/{town.market}/resources/{town.baraka}")
    expect zuri.client.get("/offers/{id}").json_at("is_out_of_date") == "true"
    expect zuri.accept(id).text_at("code") == "out_of_date"

    terms = "\{\"shop_ids\":[{town.pier}]}"
    expect zuri.client.post("/offers/{id}/revise", terms).status() == 403
    expect tala.client.post("/offers/{id}/revise", terms).text_at("status") == "awaiting_seller"
    expect zuri.client.get("/offers/{id}").status() == 404
    expect tala.offer(zuri, [town.market]).status() == 201
    expect tala.offer(zuri, [town.pier]).text_at("code") == "already_offered"

    expect approve(tala.client, id).text_at("code") == "wrong_revision"
    expect approve(tala.client, id, revision: 2).status() == 200
    expect zuri.accept(id).text_at("code") == "wrong_revision"
    expect zuri.accept(id, revision: 2).status() == 200
    expect column(zuri.client.get("/history?offer_id={id}"), "items", "summary") == [
      "The seller approved revision 1",
      "The seller revised the offer",
      "The seller approved revision 2",
      "The buyer approved revision 2",
    ]
  })
}

test "any party can cancel an offer, which frees its shops" {
  with_server(() => {
    town = set_up_town()
    for party in [copy town.tala.client, copy town.zuri.client, admin()] {
      id = town.tala.offer(town.zuri, [town.market]).int_at("id")
      _ = approve(town.tala.client, id)
      expect party.post("/offers/{id}/cancel", "").text_at("status") == "canceled"
      expect town.zuri.accept(id).text_at("code") == "ended"
    }
  })
}

test "the buyer never hears of a draft" {
  with_server(() => {
    town = set_up_town()
    id = town.tala.offer(town.zuri, [town.market]).int_at("id")
    expect town.tala.client.post("/offers/{id}/revise", `{"shop_ids":[2]}`).status() == 200
    expect town.zuri.client.post("/offers/{id}/cancel", "").status() == 404
    expect town.tala.client.post("/offers/{id}/cancel", "").status() == 200
    expect town.zuri.client.get("/offers").int_at("items.size") == 0
    expect town.zuri.client.get("/history").int_at("items.size") == 0
  })
}
