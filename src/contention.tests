// A large sale takes seconds. If other callers' work could make the server undo it and start again,
// it would never finish on a busy network. Nothing takes time in a scene, so a retry would soon win
// here, and these tests look for the retry itself.
import tasks
import server/scenarios { Reply }
import server/test_db
import ./scenes { Firm, add_company, admin, approve, named, run_sql, with_server }
import ./town

with scenarios

// An entry that's rolled back leaves a gap in the history's ids.
fn has_undone_work() -> Bool {
  test_db.rows("select max(id) - count(*) from history") != [[some("0")]]
}

// The writes whose time grows with the number of shops that they touch.
type LongWrite = offer | revise | approve | hand_over | cancel | deactivate

// Takes the town's first offer as far as the write needs it to be.
fn LongWrite.prepare(self, tala: Firm, zuri: Firm) {
  match self {
    :offer | :deactivate => {}
    :revise | :approve => _ = tala.offer(zuri, [town.market])
    :hand_over | :cancel => _ = tala.agree(zuri, [town.market])
  }
}

fn LongWrite.send(self, tala: Firm, zuri: Firm) -> Reply {
  seller = tala.client
  match self {
    :offer => tala.offer(zuri, [town.market])
    :revise => seller.post("/offers/1/revise", "\{\"shop_ids\":[{town.pier}]}")
    :approve => approve(seller, 1)
    :hand_over => approve(admin(), 1)
    :cancel => seller.post("/offers/1/cancel", "")
    :deactivate => seller.patch("/resources/{town.amina}", `{"is_active":false}`)
  }
}

test "no company's daily work makes a long write start again" {
  set_time_limit(5m)
  write = each(LongWrite.all)
  with_server(() => {
    (tala, zuri) = town.set_up()
    firms = [tala, zuri, add_company("Neema")]
    spares = firms.map(firm => firm.add_device("Spare"))
    write.prepare(tala, zuri)

    (long, daily) = simulate(
      only: [],
      () => tasks.all(
        () => write.send(tala, zuri).status(),
        () => tasks.map_index(3, at => {
          firms[at].client.patch("/resources/{spares[at]}", named("Till")).status()
        }),
      ),
    )

    expect long is 200 | 201 and daily == [200, 200, 200]
    expect not has_undone_work()
  })
}

test "changing the seller's token doesn't make a long write start again" {
  set_time_limit(5m)
  (write, method) = (each(LongWrite.all), each("POST", "DELETE"))
  with_server(() => {
    (tala, zuri) = town.set_up()
    write.prepare(tala, zuri)
    (long, changed) = simulate(
      only: [],
      () => tasks.all(
        () => write.send(tala, zuri).status(),
        () => admin().call(method, "/accounts/2/token", "").status(),
      ),
    )

    // The seller's own write may sign in too late.
    expect long is 200 | 201 or long == 401 and write is not :hand_over
    expect changed is 201 | 204 and not has_undone_work()
  })
}

// Returns the id of an offer of a new shop, which only lacks the network's approval. Its branch is
// shared already, so a shop that arrives there doesn't put the offer out of date.
fn agree_on_kiosk(seller: Firm, buyer: Firm, staff_code: Int) -> Int {
  _ = seller.add_shop("Market")
  shop = seller.add_shop("Kiosk")
  seller.link(shop, [seller.add_attendant("Amina", staff_code)])
  seller.agree(buyer, [shop])
}

test "no handover makes another start again, even if their companies sell to each other" {
  set_time_limit(5m)
  with_server(() => {
    (tala, zuri, neema) = (add_company("Tala"), add_company("Zuri"), add_company("Neema"))
    ids = [
      agree_on_kiosk(tala, zuri, 1),
      agree_on_kiosk(zuri, tala, 2),
      agree_on_kiosk(neema, tala, 3),
    ]
    statuses =
      simulate(only: [], () => tasks.map_index(3, at => approve(admin(), ids[at]).status()))

    expect statuses == [200, 200, 200]
    expect not has_undone_work()
  })
}

// ## Taking turns
// Each of these relies on a company's lock to keep what a handler has checked true until it
// commits.

test "when six attendants race for a shop's last place, only one gets it" {
  with_server(() => {
    tala = add_company("Tala")
    market = tala.add_shop("Market")

    // Sending 200 requests instead would leave time for only a few orders of the race.
    run_sql([
      """
        insert into resource (company_id, kind, name, staff_code)
        select 1, 'attendant', 'Clerk', code from generate_series(1, 105) code
        """,
      "insert into link select 1, 1, id from resource where id <= 99",
    ])

    statuses = simulate(only: [], () => tasks.map_index(6, at => {
      tala.client.put("/shops/{market}/resources/{100 + at}", "").status()
    }))

    expect statuses.sorted() == [204, 409, 409, 409, 409, 409]
  })
}

test "a shop that's renamed during its handover either stops it or is refused" {
  with_server(() => {
    (tala, zuri) = town.set_up()
    id = tala.agree(zuri, [town.market])
    statuses = simulate(
      only: [],
      () => tasks.all(
        () => approve(admin(), id).status(),
        () => tala.client.patch("/shops/{town.market}", named("Bazaar")).status(),
      ),
    )

    expect statuses is (200, 404) | (409, 200)
  })
}

test "a code that the buyer gives out during a handover is either passed over or refused" {
  with_server(() => {
    (tala, zuri) = town.set_up()
    id = tala.agree(zuri, [town.market])
    (approved, added) = simulate(
      only: [],
      () => tasks.all(
        () => approve(admin(), id).status(),
        () => zuri.client.post("/attendants", `{"name":"Zawadi","staff_code":2}`).status(),
      ),
    )

    baraka = zuri.client.get("/resources/{town.baraka}")
    expect approved == 200 and (added, baraka.int_at("staff_code")) is (201, 1) | (409, 2)
  })
}
