// Writes that are sent again under the same Idempotency-Key.
import server/scenarios
import ./scenes { Firm, add_company, admin, answer, column, with_server, with_token }

with scenarios

fn under_one_key(firm: Firm) -> Firm {
  Firm { ..copy firm, client: firm.client.with_header("idempotency-key", "once") }
}

test "a repeated write is done once, and its key is that account's, for that request alone" {
  with_server(() => {
    (tala, zuri) = (under_one_key(add_company("Tala")), under_one_key(add_company("Zuri")))
    market = `{"name":"Market","branch_id":1}`
    (first, second) = (tala.client.post("/shops", market), tala.client.post("/shops", market))
    expect first.status() == 201 and second.status() == 201 and second.body == first.body

    expect answer(tala.client.post("/shops", `{"name":"Pier","branch_id":1}`)) == "409 key_reused"
    expect column(tala.client.get("/shops"), "items", "name") == ["Market"]
    expect column(tala.client.get("/history"), "items", "event") == ["token_issued", "shop_added"]
    expect zuri.client.post("/shops", `{"name":"Depot","branch_id":2}`).status() == 201
  })
}

test "a repeated request for a token gets a new one" {
  with_server(() => {
    _ = add_company("Tala")
    staff = admin().with_header("idempotency-key", "once")
    replies = List.filled_by(2, _ => staff.post("/accounts/2/token", ""))
    expect replies.map(reply => reply.status()) == [201, 201]

    clients = replies.map(reply => with_token("Tala", reply.text_at("token")))
    expect clients.map(client => client.get("/shops").status()) == [401, 200]
  })
}

test "a repeated write whose reply was over 1 MiB is told that it's already done" {
  set_time_limit(5m)
  with_server(() => {
    (tala, zuri) = (under_one_key(add_company("Tala")), add_company("Zuri"))
    shops = tala.add_staffed_shops(1000, per_shop: 20)
    first = tala.offer(zuri, shops)
    expect first.status() == 201 and first.body.size > 1 << 20

    expect answer(tala.offer(zuri, shops)) == "409 already_done"
    expect tala.client.get("/offers").int_at("items.size") == 1
  })
}
