import json { Json }
import tasks
import server/scenarios { TestClient, wait }
import ./scenes { Firm, add_company, add_person, admin, column, named, with_server }
import ./stalls { while_stalled }
import ./town
import ./writes { agreed_offer, every_write }

with scenarios

test "a shop's history says who did what, under the names of the time" {
  with_server(() => {
    (tala, zuri) = (add_company("Tala"), add_company("Zuri"))
    (market, _) = (tala.add_shop("Market"), tala.add_shop("Pier"))
    coast = tala.client.post("/branches", named("Coast")).int_at("id")
    for _ in 0..2 {  // The second time changes nothing, so it isn't recorded.
      _ = tala.client.patch("/shops/{market}", "\{\"name\":\"Bazaar\",\"branch_id\":{coast}}")
    }

    history = tala.client.get("/history?shop_id={market}")
    expect history.int_at("items.0.account_id") == 2
    expect column(history, "items", "summary") == [
      "Market was added, under Tala House",
      "Market was renamed Bazaar",
      "Bazaar came under Coast",
    ]

    expect admin().get("/history?shop_id={market}").body == history.body
    expect zuri.client.get("/history?shop_id={market}").int_at("items.size") == 0
  })
}

// ## Following the history

data Listed is Json { id: Int }
data Listing is Json { items: List<Listed>, next: Text? = none }

// Someone who always goes on from the last `next` that they were given.
data Follower { client: TestClient, query: Text, after: Text = "", ids: List<Int> = [] }

fn Follower.caught_up(self, limit: Int) -> Follower {
  var reader = copy self
  loop {
    reply = @client.get("/history?{@query}&limit={limit}&after={reader.after}")
    page = json.decode<Listing>(reply.body)
    for item in page.items { reader.ids.push_unique(item.id) }
    reader.after = page.next else return reader
  }
}

test "whichever write is slow to commit, nobody who follows the history misses an entry" {
  set_time_limit(5m)
  with_server(() => {
    (tala, zuri) = town.set_up()
    recorded = every_write(tala, zuri).filter(write => write.is_recorded)
    slow = recorded[each(0..recorded.size)].call

    // No write revokes these people's tokens.
    firms = [tala, zuri].map(firm => Firm { ..copy firm, client: add_person(admin(), firm.id).1 })
      + [add_company("Neema")]

    queries: List<Text> = [
      "",
      "company_id=1",
      "company_id=2",
      "company_id=3",
      "offer_id={agreed_offer}",
    ]
    readers = queries.map(query => Follower { client: admin(), query })
      + firms.map(firm => Follower { client: firm.client, query: "" })
    ready = readers.map(reader => reader.caught_up(limit: 10))

    // The companies that the write has locked only get their turn once it goes on.
    (followers, _) = tasks.all(
      () => while_stalled(slow, :history, () => {
        wait(1s)
        ready.map(reader => reader.caught_up(limit: 1))
      }),
      () => {
        wait(1s)
        tasks.map_index(3, at => ["One", "Two"].map(name => firms[at].add_device(name)))
      },
    )

    for at, follower in followers {
      expect follower.caught_up(limit: 100).ids == readers[at].caught_up(limit: 100).ids
    }
  })
}
