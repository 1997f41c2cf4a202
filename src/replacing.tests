// Replacements, through the server. The numbered cases are those of the ticket that added them.
import json { Json }
import tasks
import server/scenarios { Reply }
import ./scenes {
  Firm, add_company, admin, answer, approve, column, named, replacements_in, run_sql, with_server,
}

with scenarios

// Tala's attendant 1 and device 2 serve its shops 1 and 2, and its 3 and 4 serve shop 3. Zuri's
// attendant 5 and device 6 serve nothing.
pub fn set_up() -> (Firm, Firm) {
  (tala, zuri) = (add_company("Tala"), add_company("Zuri"))
  _ = (tala.add_attendant("Amina", 7), tala.add_device("Phone"))
  _ = (tala.add_attendant("Baraka", 8), tala.add_device("Hill phone"))
  _ = (zuri.add_attendant("Zawadi", 7), zuri.add_device("Till"))
  _ = (tala.open_shop("Market", [1, 2]), tala.open_shop("Pier", [1, 2]))
  _ = tala.open_shop("Hill", [3, 4])
  (tala, zuri)
}

pub fn usual_offer(tala: Firm, zuri: Firm) -> Reply {
  tala.offer(zuri, [1], send: [1], replacing: [(2, 3)])
}

data Outcome is Json { id: Int, stays_open: Bool, needs: List<Text> }

// Describes each shop in this list of an offer's, as in "1 open" or "2 closed, needs device".
fn outcomes(offer: Reply, list: Str = "shops") -> List<Text> {
  json.decode<List<Outcome>>(offer.json_at(list)).map(shop => {
    state = if shop.stays_open { "open" } else { "closed" }
    "{shop.id} {state}" + shop.needs.map(kind => ", needs {kind}").join("")
  })
}

fn ids_serving(firm: Firm, shop_id: Int) -> Text {
  column(firm.client.get("/resources?shop_id={shop_id}"), "items", "id").join(" ")
}

data Entry is Json { event: Text, shop_id: Int? = none, resource_id: Int? = none }

fn entries_of_offer(firm: Firm) -> List<Entry> {
  json.decode<List<Entry>>(firm.client.get("/history?offer_id=1").json_at("items"))
}

fn links_recorded(firm: Firm) -> List<(Int?, Int?)> {
  entries_of_offer(firm)
    .filter(each => each.event == "linked")
    .map(each => (each.shop_id, each.resource_id))
}

// Returns the seller's list and the buyer's.
fn lists(offer: Reply) -> (List<(Int, Int)>?, List<(Int, Int)>?) {
  (replacements_in(offer, "seller_replacements"), replacements_in(offer, "buyer_replacements"))
}

// Both companies approve the usual offer, and Zuri names its device for shop 1.
pub fn agree_as_usual(tala: Firm, zuri: Firm) {
  _ = (usual_offer(tala, zuri), approve(tala.client, 1))
  expect zuri.accept(1, replacing: [(1, 6)]).status() == 200
}

pub fn is_out_of_date() -> Bool { admin().get("/offers/1").json_at("is_out_of_date") == "true" }

pub fn set_active(firm: Firm, id: Int, is_active: Bool) {
  expect firm.client.patch("/resources/{id}", "\{\"is_active\":{is_active}}").status() == 200
}

// ## The seller's

test "the seller's replacement keeps a shop that's left behind open" {
  with_server(() => {
    (tala, zuri) = set_up()
    offer = usual_offer(tala, zuri)
    expect outcomes(offer) == ["1 closed, needs device", "2 open"]
    expect replacements_in(offer, "seller_replacements") == some([(2, 3)])

    _ = (approve(tala.client, 1), tala.client.patch("/resources/3", named("Baraka O")))
    expect replacements_in(zuri.accept(1), "seller_replacements") is none
    expect ids_serving(tala, 2) == "1 2"

    expect outcomes(approve(admin(), 1), "handover.shops_in_need") == ["1 closed, needs device"]
    expect tala.is_open(2) and ids_serving(tala, 2) == "2 3" and ids_serving(tala, 3) == "3 4"
    expect links_recorded(tala) == [(2, 3)] and links_recorded(zuri) == [(1, 1)]
    expect column(tala.client.get("/history?offer_id=1&shop_id=2"), "items", "summary")
      == ["Amina stopped serving Pier", "Baraka O began to serve Pier"]
  })
}

test "case 5: an offer or a revision with a bad replacement is refused, and changes nothing" {
  with_server(() => {
    (tala, zuri) = set_up()
    set_active(tala, tala.add_attendant("Dalia", 9), false)
    refusals: List<(List<(Int, Int)>, Text)> = [
      ([(2, 5)], "404"),
      ([(2, 999)], "404"),
      ([(2, 1)], "422 bad_replacement"),
      ([(2, 2)], "422 bad_replacement"),
      ([(1, 3)], "422 bad_replacement"),
      ([(3, 2)], "422 bad_replacement"),
      ([(999, 3)], "422 bad_replacement"),
      ([(2, 3), (2, 3)], "400"),
      (List.filled_by(2001, n => (2, n + 1)), "400"),
      ([(2, 3), (2, 7)], "409 inactive"),
    ]
    history = admin().get("/history").body
    for (replacing, why) in refusals {
      expect answer(tala.offer(zuri, [1], send: [1], replacing: replacing)) == why
    }

    expect admin().get("/history").body == history

    offer = usual_offer(tala, zuri)
    for (replacing, why) in refusals {
      terms = json.object().put("shop_ids", [1]).put("send", [1])
      body = scenes.with_replacements(terms, replacing)
      expect answer(tala.client.post("/offers/1/revise", body)) == why
    }

    expect tala.client.post("/offers/1/revise", `{"shop_ids":[1],"replacement":[]}`).status() == 400
    expect tala.client.get("/offers/1").body == offer.body
  })
}

test "a revision has just the replacements that are sent with it" {
  with_server(() => {
    (tala, zuri) = set_up()
    _ = usual_offer(tala, zuri)
    revised = tala.client.post(
      "/offers/1/revise",
      `{"shop_ids":[1],"send":[2],"replacements":[{"shop_id":2,"resource_id":4}]}`,
    )
    expect replacements_in(revised, "seller_replacements") == some([(2, 4)])
    expect outcomes(revised) == ["1 closed, needs attendant", "2 open"]

    bare = tala.client.post("/offers/1/revise", `{"shop_ids":[1],"send":[2]}`)
    expect replacements_in(bare, "seller_replacements") == some([])
    expect outcomes(bare) == ["1 closed, needs attendant", "2 closed, needs device"]
  })
}

test "an offer is out of date while the seller's replacement would be refused" {
  with_server(() => {
    (tala, zuri) = set_up()
    _ = usual_offer(tala, zuri)
    tala.link(2, [3])
    expect answer(approve(tala.client, 1)) == "409 out_of_date"
    _ = tala.client.delete("/shops/2/resources/3")
    expect not is_out_of_date()

    set_active(tala, 3, false)
    expect is_out_of_date()
    set_active(tala, 3, true)
    expect not is_out_of_date()
  })
}

test "daily work on a shop with replacements matters only once it leaves no room for them" {
  with_server(() => {
    (tala, zuri) = set_up()
    _ = tala.offer(zuri, [1], send: [1], replacing: [(2, 3), (2, 4)])
    tala.link(2, List.filled_by(97, n => tala.add_attendant("Clerk", 100 + n)))
    expect not is_out_of_date()

    tala.link(2, [tala.add_device("Spare")])
    expect is_out_of_date()
    _ = tala.client.delete("/shops/2/resources/7")
    _ = (approve(tala.client, 1), zuri.accept(1))
    expect approve(admin(), 1).status() == 200
    expect tala.is_open(2) and tala.serving(2).size == 100
  })
}

// ## The buyer's

test "case 1: with a replacement from each side, no shop closes" {
  with_server(() => {
    (tala, zuri) = set_up()
    agree_as_usual(tala, zuri)
    for client in [copy tala.client, copy zuri.client, admin()] {
      offer = client.get("/offers/1")
      expect outcomes(offer) == ["1 open", "2 open"]
      expect offer.int_at("revision") == 1 and offer.json_at("is_out_of_date") == "false"
    }

    expect ids_serving(tala, 2) == "1 2"

    expect approve(admin(), 1).json_at("handover.shops_in_need") == "[]"
    expect zuri.client.get("/resources/1").int_at("staff_code") == 1
    expect zuri.is_open(1) and ids_serving(zuri, 1) == "1 6"
    expect tala.is_open(2) and ids_serving(tala, 2) == "2 3"
    expect tala.is_open(3) and ids_serving(tala, 3) == "3 4"
    expect links_recorded(tala) == [(2, 3)] and links_recorded(zuri) == [(1, 1), (1, 6)]
    for entry in entries_of_offer(tala) + entries_of_offer(zuri) {
      expect entry.event != "shop_closed" and entry.event != "shop_opened"
    }
  })
}

// Each party reads the offer and its history.
fn expect_kept_apart(tala: Firm, zuri: Firm, buyers: List<(Int, Int)>) {
  expect lists(tala.client.get("/offers/1")) == (some([(2, 3)]), none)
  expect lists(zuri.client.get("/offers/1")) == (none, some(buyers))
  expect lists(admin().get("/offers/1")) == (some([(2, 3)]), some(buyers))
  expect column(admin().get("/offers/1"), "resources", "id") == ["1", "2"]
  for path in ["/offers", "/offers/1", "/history"] {
    (to_tala, to_zuri) = (tala.client.get(path), zuri.client.get(path))
    expect not to_zuri.contains("Baraka") and not to_zuri.contains(`"resource_id":3`)
    expect not to_tala.contains("Till") and not to_tala.contains(`"resource_id":6`)
  }
}

test "case 2: a company is shown only its own replacements" {
  with_server(() => {
    (tala, zuri) = set_up()
    expect lists(usual_offer(tala, zuri)) == (some([(2, 3)]), none)
    expect lists(approve(tala.client, 1)) == (some([(2, 3)]), none)
    expect_kept_apart(tala, zuri, [])
    expect lists(zuri.accept(1, replacing: [(1, 6)])) == (none, some([(1, 6)]))
    expect_kept_apart(tala, zuri, [(1, 6)])
    _ = approve(admin(), 1)
    expect_kept_apart(tala, zuri, [(1, 6)])

    shown = tala.client.get("/offers/1").body
    set_active(zuri, 6, false)
    expect not zuri.is_open(1) and tala.client.get("/offers/1").body == shown
  })
}

test "case 3: the seller may name what it keeps, and the buyer what it's sent" {
  with_server(() => {
    (tala, zuri) = set_up()
    expect answer(tala.offer(zuri, [1, 3], send: [1], replacing: [(2, 3)])) == "422 bad_replacement"
    offer = tala.offer(zuri, [1, 3], send: [1], keep: [3], replacing: [(2, 3)])
    expect offer.status() == 201
    expect outcomes(offer) == ["1 closed, needs device", "2 open", "3 closed, needs attendant"]

    _ = approve(tala.client, 1)
    expect lists(zuri.accept(1, replacing: [(3, 1), (1, 4)])) == (none, some([(1, 4), (3, 1)]))
    _ = approve(admin(), 1)
    for id in [1, 3] { expect zuri.is_open(id) and ids_serving(zuri, id) == "1 4" }
    expect tala.is_open(2) and ids_serving(tala, 2) == "2 3"
  })
}

test "case 4: a closed shop stays closed, and so does one that's given the wrong kind" {
  with_server(() => {
    (tala, zuri) = set_up()
    _ = (tala.client.post("/shops/2/close", ""), usual_offer(tala, zuri))
    expect outcomes(approve(tala.client, 1)) == ["1 closed, needs device", "2 closed"]
    _ = zuri.accept(1, replacing: [(1, 5)])

    expect outcomes(approve(admin(), 1), "handover.shops_in_need") == ["1 closed, needs device"]
    expect not zuri.is_open(1) and ids_serving(zuri, 1) == "1 5"
    expect not tala.is_open(2) and ids_serving(tala, 2) == "2 3"
    expect tala.client.post("/shops/2/open", "").status() == 200
  })
}

test "case 5: an approval with a bad replacement is refused, and changes nothing" {
  with_server(() => {
    (tala, zuri) = set_up()
    _ = usual_offer(tala, zuri)
    expect answer(approve(tala.client, 1, replacing: [(2, 4)])) == "400"
    expect answer(approve(tala.client, 1)) == "200"

    set_active(zuri, 6, false)
    history = admin().get("/history").body
    expect answer(zuri.accept(1, replacing: [(1, 2)])) == "404"
    expect answer(zuri.accept(1, replacing: [(2, 6)])) == "422 bad_replacement"
    expect answer(zuri.accept(1, replacing: [(1, 1)])) == "422 bad_replacement"
    expect answer(zuri.accept(1, replacing: [(1, 6)])) == "409 inactive"
    expect answer(zuri.accept(1, replacing: [(1, 5), (1, 5)])) == "400"

    baraka = zuri.accept(1, replacing: [(1, 3)])
    expect baraka.status() == 404 and baraka.body == zuri.accept(1, replacing: [(1, 999)]).body
    expect admin().get("/offers/1").text_at("status") == "awaiting_buyer"
    expect admin().get("/history").body == history

    _ = zuri.accept(1)
    expect answer(approve(admin(), 1, replacing: [(1, 5)])) == "400"
    expect admin().post("/offers/1/approve", `{"revision":1,"replacements":[]}`).status() == 200
  })
}

test "the refusals for turn, revision and being out of date come before a replacement's" {
  bad: List<(Int, Int)> = each([(1, 6), (1, 6)], List.filled_by(2001, n => (1, n)), [(9, 9)])
  with_server(() => {
    (tala, zuri) = set_up()
    _ = usual_offer(tala, zuri)
    expect answer(approve(admin(), 1, replacing: bad)) == "409 out_of_turn"
    expect answer(approve(tala.client, 1, revision: 2, replacing: bad)) == "409 wrong_revision"

    _ = approve(tala.client, 1)
    revision = scenes.with_replacements(json.object().put("shop_ids", [1]), bad)
    expect zuri.client.post("/offers/1/revise", revision).status() == 403
    expect answer(zuri.accept(1, revision: 2, replacing: bad)) == "409 wrong_revision"
    set_active(tala, 3, false)
    expect answer(zuri.accept(1, replacing: bad)) == "409 out_of_date"
  })
}

test "case 6: an offer is out of date while a replacement is inactive or sold" {
  with_server(() => {
    (tala, zuri) = set_up()
    agree_as_usual(tala, zuri)
    expect tala.client.patch("/resources/3", named("Baraka O")).status() == 200
    expect zuri.client.patch("/resources/6", named("Tablet")).status() == 200
    expect not is_out_of_date()

    set_active(zuri, 6, false)
    expect is_out_of_date() and answer(approve(admin(), 1)) == "409 out_of_date"
    expect tala.client.get("/offers/1").json_at("is_out_of_date") == "true"
    set_active(zuri, 6, true)
    expect not is_out_of_date()

    _ = tala.sell(zuri, [3])
    expect is_out_of_date()
    _ = tala.client.post("/offers/1/revise", `{"shop_ids":[1],"send":[1]}`)
    revised = admin().get("/offers/1")
    expect lists(revised) == (some([]), some([])) and not is_out_of_date()
    expect outcomes(revised) == ["1 closed, needs device", "2 closed, needs attendant"]
  })
}

test "case 7: the buyer may fill a shop, and no more" {
  with_server(() => {
    (tala, zuri) = set_up()
    tala.link(1, List.filled_by(98, n => tala.add_attendant("Clerk", 100 + n)))
    _ = (usual_offer(tala, zuri), approve(tala.client, 1))
    expect answer(zuri.accept(1, replacing: [(1, 5), (1, 6)])) == "409 shop_full"
    expect answer(zuri.accept(1, replacing: [(1, 6)])) == "200"
    _ = approve(admin(), 1)
    expect zuri.is_open(1) and zuri.serving(1).size == 100
  })
}

// ## Failures, and callers who act at once

// Unlike the database's own rules, a constraint like this is checked at every statement.
test "a shop that stays open isn't closed even for a moment" {
  with_server(() => {
    (tala, zuri) = set_up()
    agree_as_usual(tala, zuri)
    run_sql(["alter table shop add check (is_open)"])
    expect approve(admin(), 1).status() == 200
  })
}

test "whatever fails, the replacements are linked with the sale or not at all, and only once" {
  set_time_limit(5m)
  with_server(() => {
    (tala, zuri) = set_up()
    agree_as_usual(tala, zuri)
    staff = admin().with_header("idempotency-key", "handover")
    first = simulate(() => approve(staff, 1))

    is_done = admin().get("/offers/1").text_at("status") == "completed"
    expect is_done or first.end is not :status(200)
    expect (ids_serving(tala, 1), ids_serving(zuri, 1), ids_serving(tala, 2))
      == if is_done { ("", "1 6", "2 3") } else { ("1 2", "", "1 2") }

    expect approve(staff, 1).status() == 200
    expect links_recorded(tala) == [(2, 3)] and links_recorded(zuri) == [(1, 1), (1, 6)]
  })
}

test "a replacement that's made inactive during the handover either stops it or closes its shop" {
  is_sellers = each(true, false)
  with_server(() => {
    (tala, zuri) = set_up()
    agree_as_usual(tala, zuri)
    (firm, shop_id, id) = if is_sellers { (copy tala, 2, 3) } else { (copy zuri, 1, 6) }
    (approved, _) = simulate(
      only: [],
      () => tasks.all(() => answer(approve(admin(), 1)), () => set_active(firm, id, false)),
    )

    expect approved is "200" | "409 out_of_date"
    expect admin().get("/shops/{shop_id}").json_at("is_open") == "{approved != "200"}"
  })
}

test "of a handover that links a replacement and one that sells it, only one is done" {
  with_server(() => {
    (tala, zuri) = set_up()
    agree_as_usual(tala, zuri)
    depot = zuri.add_shop("Depot")
    zuri.link(depot, [6])
    ids = [1, zuri.agree(add_company("Neema"), [depot])]
    answers = simulate(only: [], () => tasks.map_index(2, at => answer(approve(admin(), ids[at]))))
    expect answers.sorted() == ["200", "409 out_of_date"]
  })
}
