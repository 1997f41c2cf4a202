import json { Json }
import tasks
import server/scenarios { Call, TestClient, wait }
import ./scenes { Firm, add_company, admin, column, issue_token, named, with_server }
import ./stalls { while_stalled }
import ./town

with scenarios

test "a shop's history says who did what, under the names of the time" {
  with_server(() => {
    (tala, zuri) = (add_company("Tala"), add_company("Zuri"))
    (market, _) = (tala.add_shop("Market"), tala.add_shop("Pier"))
    coast = tala.client.post("/branches", named("Coast")).int_at("id")
    for _ in 0..2 {  // The second time changes nothing, so it isn't recorded.
      _ = tala.client.patch("/shops/{market}", "\{\"name\":\"Bazaar\",\"branch_id\":{coast}}")
    }

    history = tala.client.get("/history?shop_id={market}")
    expect history.int_at("items.0.account_id") == 2
    expect column(history, "items", "summary") == [
      "Market was added, under Tala House",
      "Market was renamed Bazaar",
      "Bazaar came under Coast",
    ]

    expect admin().get("/history?shop_id={market}").body == history.body
    expect zuri.client.get("/history?shop_id={market}").int_at("items.size") == 0
  })
}

// ## Following the history

data Listed is Json { id: Int }
data Listing is Json { items: List<Listed>, next: Text? = none }

// Someone who always goes on from the last `next` that they were given.
data Follower { client: TestClient, query: Text, after: Text = "", ids: List<Int> = [] }

fn Follower.caught_up(self, limit: Int) -> Follower {
  var reader = copy self
  loop {
    reply = @client.get("/history?{@query}&limit={limit}&after={reader.after}")
    page = json.decode<Listing>(reply.body)
    for item in page.items { reader.ids.push_unique(item.id) }
    reader.after = page.next else return reader
  }
}

// Returns a request to each route that adds to the history.
fn recorded_writes(tala: Firm, zuri: Firm) -> List<Call> {
  (market, pier) = (town.market, town.pier)
  kiosk = tala.add_shop("Kiosk")
  _ = tala.client.post("/shops/{pier}/close", "")
  agreed = tala.agree(zuri, [town.hill])
  draft = tala.offer(zuri, [kiosk]).int_at("id")
  clerk = admin().post("/accounts", `{"name":"Tumi","role":"company","company_id":1}`).int_at("id")
  _ = issue_token(admin(), clerk)
  [
    admin().new_request("POST", "/accounts/{clerk}/token", ""),
    admin().new_request("DELETE", "/accounts/{clerk}/token", ""),
    tala.client.new_request("POST", "/shops", `{"name":"Depot","branch_id":1}`),
    tala.client.new_request("PATCH", "/shops/{market}", named("Bazaar")),
    tala.client.new_request("POST", "/shops/{pier}/open", ""),
    tala.client.new_request("POST", "/shops/{market}/close", ""),
    tala.client.new_request("POST", "/attendants", `{"name":"Dalia","staff_code":4}`),
    tala.client.new_request("POST", "/devices", `{"name":"Till","serial":"T"}`),
    tala.client.new_request("PATCH", "/resources/{town.amina}", `{"is_active":false}`),
    tala.client.new_request("PUT", "/shops/{pier}/resources/{town.baraka}", ""),
    tala.client.new_request("DELETE", "/shops/{market}/resources/{town.phone}", ""),
    tala.client.new_request("POST", "/offers", "\{\"buyer_id\":2,\"shop_ids\":[{market}]}"),
    tala.client.new_request("POST", "/offers/{draft}/revise", "\{\"shop_ids\":[{pier}]}"),
    tala.client.new_request("POST", "/offers/{draft}/approve", `{"revision":1}`),
    zuri.client.new_request("POST", "/offers/{agreed}/cancel", ""),
    admin().new_request("POST", "/offers/{agreed}/approve", `{"revision":1}`),
  ]
}

test "whichever write is slow to commit, nobody who follows the history misses an entry" {
  set_time_limit(5m)
  with_server(() => {
    (tala, zuri) = town.set_up()
    firms = [tala, zuri, add_company("Neema")]
    writes = recorded_writes(tala, zuri)
    slow = writes[each(0..writes.size)]

    queries: List<Text> = ["", "company_id=1", "company_id=2", "company_id=3", "offer_id=1"]
    readers = queries.map(query => Follower { client: admin(), query })
      + firms.map(firm => Follower { client: firm.client, query: "" })
    ready = readers.map(reader => reader.caught_up(limit: 10))

    // The companies that the write has locked only get their turn once it goes on.
    (followers, _) = tasks.all(
      () => while_stalled(slow, :history, () => {
        wait(1s)
        ready.map(reader => reader.caught_up(limit: 1))
      }),
      () => {
        wait(1s)
        tasks.map_index(3, at => ["One", "Two"].map(name => firms[at].add_device(name)))
      },
    )

    for at, follower in followers {
      expect follower.caught_up(limit: 100).ids == readers[at].caught_up(limit: 100).ids
    }
  })
}
