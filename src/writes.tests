// Every way to write to the server, for history.tests and withdrawals.tests. A new route that
// writes has to be added here.
import server/scenarios { Call, TestClient, served_routes }
import ./scenes { Firm, add_person, add_staff, admin, approve, named, with_server }
import ./town { amina, baraka, hill, market, phone, pier }

// `sender` is the caller's account, and `is_recorded` is whether the write adds to a history.
pub data Write { sender: Int, call: Call, is_recorded: Bool }

// Accounts 2 and 3 are Tala's and Zuri's, and Noor issues their tokens.
pub const noor_id: Int = 4
pub const omar_id: Int = 5

// Both companies have approved this offer.
pub const agreed_offer: Int = 1

data Sender { account_id: Int, client: TestClient }

fn Sender.recorded(self, method: Str, path: Str, body: Str = "") -> Write {
  Write { sender: @account_id, call: @client.new_request(method, path, body), is_recorded: true }
}

fn Sender.unrecorded(self, method: Str, path: Str, body: Str) -> Write {
  Write { ..@recorded(method, path, body), is_recorded: false }
}

// Returns a request to each route that writes, for each kind of caller, and readies the town so
// that any one of them would succeed. The firms' own tokens stop working.
pub fn every_write(tala: Firm, zuri: Firm) -> List<Write> {
  noor = add_staff("Noor")
  omar = Sender { account_id: omar_id, client: add_staff("Omar") }
  (clerk, _) = add_person(admin(), tala.id)
  (seller, buyer) = (tala.with_token_from(noor), zuri.with_token_from(noor))

  _ = seller.client.post("/shops/{pier}/close", "")
  expect seller.agree(buyer, [hill]) == agreed_offer
  draft = seller.offer(buyer, [seller.add_shop("Kiosk")]).int_at("id")
  sent = seller.offer(buyer, [seller.add_shop("Depot")]).int_at("id")
  _ = approve(seller.client, sent)

  tumi = Sender { account_id: 2, client: seller.client }
  zola = Sender { account_id: 3, client: buyer.client }
  [
    tumi.unrecorded("POST", "/branches", named("Coast")),
    tumi.recorded("POST", "/shops", `{"name":"Depot","branch_id":1}`),
    tumi.recorded("PATCH", "/shops/{market}", named("Bazaar")),
    tumi.recorded("POST", "/shops/{pier}/open"),
    tumi.recorded("POST", "/shops/{market}/close"),
    tumi.recorded("POST", "/attendants", `{"name":"Dalia","staff_code":4}`),
    tumi.recorded("POST", "/devices", `{"name":"Till","serial":"T"}`),
    tumi.recorded("PATCH", "/resources/{amina}", `{"is_active":false}`),
    tumi.recorded("PUT", "/shops/{pier}/resources/{baraka}"),
    tumi.recorded("DELETE", "/shops/{market}/resources/{phone}"),
    tumi.recorded("POST", "/offers", "\{\"buyer_id\":2,\"shop_ids\":[{market}]}"),
    tumi.recorded("POST", "/offers/{draft}/revise", "\{\"shop_ids\":[{pier}]}"),
    tumi.recorded("POST", "/offers/{draft}/approve", `{"revision":1}`),
    tumi.recorded("POST", "/offers/{draft}/cancel"),
    zola.recorded("POST", "/offers/{sent}/approve", `{"revision":1,"branch_id":2}`),
    zola.recorded("POST", "/offers/{sent}/cancel"),
    zola.recorded("POST", "/offers/{agreed_offer}/cancel"),
    omar.recorded("POST", "/offers/{agreed_offer}/approve", `{"revision":1}`),
    omar.recorded("POST", "/offers/{agreed_offer}/cancel"),
    omar.unrecorded("POST", "/companies", named("Neema")),
    omar.unrecorded("POST", "/accounts", `{"name":"Eve","role":"company","company_id":1}`),
    omar.recorded("POST", "/accounts/{clerk}/token"),
    omar.recorded("DELETE", "/accounts/{clerk}/token"),
    omar.recorded("DELETE", "/accounts/{noor_id}/token"),
  ]
}

// Leaves the ids out of a request's path or a route's pattern, as in "POST /shops/_/open".
fn route_of(method: Str, path: Str) -> Text {
  parts = path.split('/').map(part => {
    if part.starts_with(":") or part.to_int() is not none { "_" } else { part }
  })

  "{method} {parts.join("/")}"
}

test "there's a request to every route that writes" with scenarios {
  with_server(() => {
    (tala, zuri) = town.set_up()
    listed = every_write(tala, zuri).map(write => route_of(write.call.method, write.call.path))
    served = served_routes().filter(route => route.0 != "GET")
    expect Set.of(listed) == Set.of(served.map(((method, pattern)) => route_of(method, pattern)))
  })
}
