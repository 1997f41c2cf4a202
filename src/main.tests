// Tests of the whole server: starting it, callers who act at once, failures, and every route's
// access.
import json
import tasks
import server/access_test { Customer }
import server/scenarios { anonymous, run_command }
import ./scenes { add_company, admin, approve, column, with_server }
import ./town

with scenarios

test "anyone may ask whether the server is up" {
  with_server(() => {
    reply = anonymous().get("/healthz")
    expect reply.status() == 200 and reply.body.trim() == "ok"
  })
}

test "the server won't start without an ADMIN_TOKEN of at least 16 bytes" {
  setting = each("", "ADMIN_TOKEN={"a".repeat(15)}")
  scenarios.run(main, autostart: false, () => {
    ended = run_command(setting)
    expect ended.exit_code == 2 and ended.stderr.contains("ADMIN_TOKEN")
  })
}

test "whatever fails, a handover is done whole or not at all, and a retry does it once" {
  set_time_limit(5m)
  with_server(() => {
    (tala, zuri) = town.set_up()
    _ = zuri.add_attendant("Zawadi", 2)
    id = tala.agree(zuri, [town.market])
    staff = admin().with_header("idempotency-key", "handover")
    first = simulate(() => approve(staff, id))

    is_done = admin().get("/offers/{id}").text_at("status") == "completed"
    expect is_done or first.end is not :status(200)
    expect zuri.serving(town.market).size == if is_done { 1 } else { 0 }
    expect tala.serving(town.market).size == if is_done { 0 } else { 3 }

    expect approve(staff, id).int_at("handover.renumbered.0.new_code") == 1
    events = column(zuri.client.get("/history?shop_id={town.market}"), "items", "event")
    expect events == ["shop_arrived", "shop_closed", "linked"]
  })
}

test "when the seller cancels as network staff approve, only one of them succeeds" {
  with_server(() => {
    (tala, zuri) = town.set_up()
    id = tala.agree(zuri, [town.market])
    (approved, canceled) = simulate(
      only: [],
      () => tasks.all(
        () => approve(admin(), id).status(),
        () => tala.client.post("/offers/{id}/cancel", "").status(),
      ),
    )
    expect (approved, canceled) is (200, 409) | (409, 200)
    expect zuri.client.get("/shops").int_at("items.size") == if approved == 200 { 1 } else { 0 }
  })
}

test "when the seller revises as the buyer approves, the new terms have no approval" {
  with_server(() => {
    (tala, zuri) = town.set_up()
    id = tala.offer(zuri, [town.market]).int_at("id")
    _ = approve(tala.client, id)
    (accepted, revised) = simulate(
      only: [],
      () => tasks.all(
        () => zuri.accept(id).status(),
        () => tala.client.post("/offers/{id}/revise", "\{\"shop_ids\":[{town.hill}]}").status(),
      ),
    )
    expect accepted is 200 | 404 and revised == 200

    offer = admin().get("/offers/{id}")
    expect offer.text_at("status") == "awaiting_seller" and not offer.contains("approved_by")
  })
}

test "a link that's made during a handover either stops it or is refused" {
  with_server(() => {
    (tala, zuri) = town.set_up()
    id = tala.agree(zuri, [town.market])
    (approved, linked) = simulate(
      only: [],
      () => tasks.all(
        () => approve(admin(), id).status(),
        () => tala.client.put("/shops/{town.hill}/resources/{town.baraka}", "").status(),
      ),
    )
    expect (approved, linked) is (200, 404) | (409, 204)
  })
}

test "an attendant who's sent in two offers at once goes to only one buyer" {
  with_server(() => {
    (tala, zuri) = town.set_up()
    ids = [
      tala.agree(zuri, [town.market], send: [town.amina]),
      tala.agree(add_company("Neema"), [town.pier], send: [town.amina]),
    ]
    statuses =
      simulate(only: [], () => tasks.map_index(2, at => approve(admin(), ids[at]).status()))
    expect statuses.sorted() == [200, 409]
  })
}

test "two sellers' attendants who reach one buyer at once get different codes" {
  with_server(() => {
    zuri = add_company("Zuri")
    ids = ["Tala", "Neema"].map(name => {
      seller = add_company(name)
      shop = seller.add_shop("Kiosk")
      seller.link(shop, [seller.add_attendant("Amina", 1)])
      seller.agree(zuri, [shop])
    })

    statuses =
      simulate(only: [], () => tasks.map_index(2, at => approve(admin(), ids[at]).status()))
    expect statuses == [200, 200]
    expect column(zuri.client.get("/resources"), "items", "staff_code").sorted() == ["1", "2"]
  })
}

// Each customer trades with a partner of its own, who is nobody to the other customer.
fn set_up_company(name: Str) -> Customer {
  firm = add_company(name)
  partner = add_company("Partner {firm.id}")
  attendants = [1, 2].map(code => firm.add_attendant("{name} clerk", code))
  devices = ["phone", "till"].map(kind => firm.add_device("{name} {kind}"))
  shops =
    ["a", "b", "c", "d"].map(letter => firm.open_shop("{name} {letter}", attendants + devices))
  _ = firm.sell(partner, [shops[2]])

  draft = firm.offer(partner, shops[..2], send: attendants, keep: devices).int_at("id")
  terms = json.object().put("shop_ids", shops[..2]).put("send", devices).put("keep", attendants)
  replaced = scenes.with_replacements(terms, [(shops[3], firm.add_device("{name} tablet"))])
  _ = firm.client.post("/offers/{draft}/revise", replaced)
  _ = admin().post("/accounts", `{"name":"Noor","role":"network"}`)

  spare = firm.add_device("{name} spare")
  firm.link(shops[0], [spare])
  _ = firm.client.delete("/shops/{shops[0]}/resources/{spare}")
  Customer {
    people: [firm.client],
    staff: [admin()],
    staff_only: ["POST /companies", "/accounts/*"],
  }
}

// This finds each route by itself, and fails if one company can see or change another's data.
test "each route keeps companies apart" {
  set_time_limit(10m)
  access_test.run(with_server, set_up_company, [
    :shared_reply("GET /companies"),
    // The next test has these, since this set-up's requests to them can't be sent twice.
    :untested("POST /devices"),
    :untested("POST /offers"),
  ])
}

// With no device, and no resource in the offer, the test can make up new requests for both.
fn set_up_small_company(name: Str) -> Customer {
  firm = add_company(name)
  shops = ["a", "b"].map(letter => firm.add_shop("{name} {letter}"))
  firm.link(shops[0], [firm.add_attendant("{name} clerk", 1)])
  _ = firm.offer(add_company("Partner {firm.id}"), shops)
  Customer { people: [firm.client], staff: [admin()] }
}

test "adding a device and making an offer keep companies apart" {
  set_time_limit(10m)
  access_test.run(with_server, set_up_small_company, [
    :shared_reply("GET /companies"),
    :shared_input("POST /offers", "buyer_id"),  // Any company can be offered a shop.
    // The test above has these.
    :untested("POST /companies"),
    :untested("/accounts/*"),
    :untested("/offers/:id/*"),
    :untested("/shops/:id/*"),
  ])
}
