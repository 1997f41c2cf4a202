import tasks
import server/scenarios { wait }
import ./scenes { add_company, add_staff, admin, approve, column, named, with_server }
import ./town

with scenarios

test "the seller approves first, and then the buyer, who names a branch of its own" {
  with_server(() => {
    (tala, zuri) = town.set_up()
    id = tala.offer(zuri, [town.market]).int_at("id")
    expect zuri.accept(id).status() == 404
    expect approve(admin(), id).text_at("code") == "out_of_turn"
    expect tala.accept(id).status() == 400

    expect approve(tala.client, id).text_at("status") == "awaiting_buyer"
    expect approve(tala.client, id).text_at("code") == "out_of_turn"
    expect approve(admin(), id).text_at("code") == "out_of_turn"
    expect add_company("Neema").accept(id).status() == 404
    expect approve(zuri.client, id).status() == 400
    expect approve(zuri.client, id, branch_id: tala.branch_id).status() == 404

    accepted = zuri.accept(id)
    expect accepted.text_at("status") == "awaiting_network"
    expect accepted.int_at("seller_approved_by") == 2 and accepted.int_at("buyer_approved_by") == 3
    expect zuri.client.get("/offers?status=awaiting_network").int_at("items.size") == 1
    expect zuri.client.get("/offers?status=awaiting_buyer").int_at("items.size") == 0
  })
}

test "an offer that's out of date has to be revised, and approved again" {
  with_server(() => {
    (tala, zuri) = town.set_up()
    id = tala.offer(zuri, [town.market]).int_at("id")
    _ = approve(tala.client, id)

    _ = tala.client.patch("/shops/{town.hill}", named("Hilltop"))
    expect zuri.client.get("/offers/{id}").json_at("is_out_of_date") == "false"
    _ = tala.client.delete("/shops/{town.market}/resources/{town.baraka}")
    expect zuri.client.get("/offers/{id}").json_at("is_out_of_date") == "true"
    expect zuri.accept(id).text_at("code") == "out_of_date"

    terms = "\{\"shop_ids\":[{town.pier}]}"
    expect zuri.client.post("/offers/{id}/revise", terms).status() == 403
    expect tala.client.post("/offers/{id}/revise", terms).text_at("status") == "awaiting_seller"
    expect zuri.client.get("/offers/{id}").status() == 404
    expect tala.offer(zuri, [town.market]).status() == 201
    expect tala.offer(zuri, [town.pier]).text_at("code") == "already_offered"

    expect approve(tala.client, id).text_at("code") == "wrong_revision"
    expect approve(tala.client, id, revision: 2).status() == 200
    expect zuri.accept(id).text_at("code") == "wrong_revision"
    expect zuri.accept(id, revision: 2).status() == 200
    expect column(zuri.client.get("/history?offer_id={id}"), "items", "summary") == [
      "The seller approved revision 1",
      "The seller revised the offer",
      "The seller approved revision 2",
      "The buyer approved revision 2",
    ]
  })
}

test "any party can cancel an offer, which frees its shops" {
  with_server(() => {
    (tala, zuri) = town.set_up()
    for party in [copy tala.client, copy zuri.client, admin()] {
      id = tala.offer(zuri, [town.market]).int_at("id")
      _ = approve(tala.client, id)
      expect party.post("/offers/{id}/cancel", "").text_at("status") == "canceled"
      expect zuri.accept(id).text_at("code") == "ended"
    }
  })
}

test "the buyer never hears of a draft" {
  with_server(() => {
    (tala, zuri) = town.set_up()
    id = tala.offer(zuri, [town.market]).int_at("id")
    expect tala.client.post("/offers/{id}/revise", `{"shop_ids":[2]}`).status() == 200
    expect zuri.client.post("/offers/{id}/cancel", "").status() == 404
    expect tala.client.post("/offers/{id}/cancel", "").status() == 200
    expect zuri.client.get("/offers").int_at("items.size") == 0
    expect column(zuri.client.get("/history"), "items", "event") == ["token_issued"]
  })
}

// ## Staff who issued a party's token

test "staff can't complete a sale that was approved with tokens which they issued" {
  with_server(() => {
    (tala, zuri) = town.set_up()
    (noor, omar) = (add_staff("Noor"), add_staff("Omar"))
    id = tala.with_token_from(noor).agree(zuri.with_token_from(noor), [town.market])
    history = admin().get("/history").body

    expect approve(noor, id, revision: 2).text_at("code") == "wrong_revision"
    refused = approve(noor, id)
    expect refused.status() == 409 and refused.text_at("code") == "issued_token"
    expect admin().get("/offers/{id}").text_at("status") == "awaiting_network"
    expect admin().get("/shops/{town.market}").int_at("company_id") == tala.id
    expect admin().get("/history").body == history

    expect approve(omar, id).text_at("status") == "completed"
  })
}

test "replacing the token doesn't lift the bar, but a revision does" {
  with_server(() => {
    (tala, zuri) = town.set_up()
    (noor, omar) = (add_staff("Noor"), add_staff("Omar"))
    id = tala.agree(zuri.with_token_from(noor), [town.market])
    renewed = zuri.with_token_from(omar)
    expect approve(noor, id).text_at("code") == "issued_token"

    _ = tala.client.post("/offers/{id}/revise", "\{\"shop_ids\":[{town.market}]}")
    _ = (approve(tala.client, id, revision: 2), renewed.accept(id, revision: 2))
    expect approve(omar, id, revision: 2).text_at("code") == "issued_token"
    expect approve(noor, id, revision: 2).text_at("status") == "completed"
  })
}

test "staff who are barred get the other refusals first, and may still cancel" {
  with_server(() => {
    (tala, zuri) = town.set_up()
    noor = add_staff("Noor")
    seller = tala.with_token_from(noor)
    id = seller.offer(zuri, [town.market]).int_at("id")
    _ = approve(seller.client, id)
    expect approve(noor, id).text_at("code") == "out_of_turn"

    _ = (zuri.accept(id), seller.client.post("/shops/{town.market}/close", ""))
    expect approve(noor, id).text_at("code") == "out_of_date"

    _ = (seller.client.post("/shops/{town.market}/open", ""), noor.delete("/accounts/2/token"))
    expect approve(noor, id).text_at("code") == "issued_token"
    expect noor.post("/offers/{id}/cancel", "").text_at("status") == "canceled"
  })
}

// The approval has signed in by the time that the token changes, and its body is still arriving.
test "an approval whose token is gone before it's saved is refused, and bars nobody" {
  (is_sellers, method) = (each(true, false), each("POST", "DELETE"))
  with_server(() => {
    (tala, zuri) = town.set_up()
    (noor, omar) = (add_staff("Noor"), add_staff("Omar"))
    id = tala.offer(zuri, [town.market]).int_at("id")
    if not is_sellers { _ = approve(tala.client, id) }

    firm = (if is_sellers { tala } else { zuri }).with_token_from(noor)
    branch_id = if is_sellers { none } else { some(firm.branch_id) }
    (approved, changed) = tasks.all(
      () => approve(firm.client.with_slow_body(2s), id, branch_id: branch_id).status(),
      () => {
        wait(1s)
        omar.call(method, "/accounts/{firm.id + 1}/token", "").status()
      },
    )
    expect approved == 401 and changed is 201 | 204

    expect approve(firm.with_token_from(omar).client, id, branch_id: branch_id).status() == 200
    if is_sellers { _ = zuri.accept(id) }
    expect approve(omar, id).text_at("code") == "issued_token"
    expect approve(noor, id).text_at("status") == "completed"
  })
}
