import json { Json }
import tasks
import server/scenarios { Reply }
import ./scenes {
  Firm, add_company, admin, answer, approve, column, named, replacements_in, run_sql, with_server,
}
import ./town { amina, chao, hill, hill_phone, market, phone, pier }
import ./usual_sale { is_out_of_date, till, zawadi }

with scenarios

// ## What becomes of a shop

// Returns whether shop 1 stays open and what it needs, if it lacks both kinds and is given these.
fn given(kinds: [(Int, Kind)], was_open: Bool = true) -> (Bool, List<Kind>) {
  shop = Outcome {
    id: ShopId(1),
    name: "Market",
    goes_to: :buyer,
    was_open,
    stays_open: false,
    needs: [:attendant, :device],
  }

  shops = outcomes_with([shop], kinds.map(((shop_id, kind)) => {
    Replacement { shop_id: ShopId(shop_id), resource_id: ResourceId(9), kind }
  }))

  (shops[0].stays_open, copy shops[0].needs)
}

test "a shop stays open once its replacements make up all that it lacks" {
  expect given([(1, :device), (1, :attendant)]) == (true, [])
  expect given([(1, :device), (1, :device)]) == (false, [:attendant])
  expect given([]) == (false, [:attendant, :device])
}

test "another shop's replacements don't count" {
  expect given([(2, :attendant), (1, :device)]) == (false, [:attendant])
}

test "replacements don't open a closed shop" {
  expect given([(1, :attendant), (1, :device)], was_open: false) == (false, [])
}

// ## Through the server

data ShownShop is Json { name: Text, stays_open: Bool, needs: List<Text> }

// Describes each shop in this list of an offer's, as in "Market open" or "Pier closed, needs
// device".
fn outcomes(offer: Reply, list: Str = "shops") -> List<Text> {
  json.decode<List<ShownShop>>(offer.json_at(list)).map(shop => {
    state = if shop.stays_open { "open" } else { "closed" }
    "{shop.name} {state}" + shop.needs.map(kind => ", needs {kind}").join("")
  })
}

fn ids_in(reply: Reply, list: Str) -> List<Int> {
  List.filled_by(reply.int_at("{list}.size"), at => reply.int_at("{list}.{at}.id"))
}

fn ids_serving(firm: Firm, shop_id: Int) -> List<Int> {
  ids_in(firm.client.get("/resources?shop_id={shop_id}"), "items")
}

data Entry is Json { event: Text, shop_id: Int? = none, resource_id: Int? = none }

fn entries_of_offer(firm: Firm) -> List<Entry> {
  json.decode<List<Entry>>(firm.client.get("/history?offer_id=1").json_at("items"))
}

fn links_recorded(firm: Firm) -> List<(Int?, Int?)> {
  entries_of_offer(firm)
    .filter(each => each.event == "linked")
    .map(each => (each.shop_id, each.resource_id))
}

// Returns the seller's list and the buyer's.
fn lists(offer: Reply) -> (List<(Int, Int)>?, List<(Int, Int)>?) {
  (replacements_in(offer, "seller_replacements"), replacements_in(offer, "buyer_replacements"))
}

// ## The seller's replacements

test "the seller's replacement keeps a shop that's left behind open" {
  with_server(() => {
    (tala, zuri) = usual_sale.set_up()
    offer = usual_sale.offer(tala, zuri)
    expect outcomes(offer) == ["Market closed, needs device", "Pier open"]
    expect replacements_in(offer, "seller_replacements") == some([(pier, chao)])

    _ = (approve(tala.client, 1), tala.client.patch("/resources/{chao}", named("Chao O")))
    expect replacements_in(zuri.accept(1), "seller_replacements") is none
    expect ids_serving(tala, pier) == [amina, phone]

    expect outcomes(approve(admin(), 1), "handover.shops_in_need")
      == ["Market closed, needs device"]
    expect tala.is_open(pier)
      and ids_serving(tala, pier) == [phone, chao]
      and ids_serving(tala, hill) == [chao, hill_phone]
    expect links_recorded(tala) == [(pier, chao)] and links_recorded(zuri) == [(market, amina)]
    expect column(tala.client.get("/history?offer_id=1&shop_id={pier}"), "items", "summary")
      == ["Amina stopped serving Pier", "Chao O began to serve Pier"]
  })
}

test "an offer or a revision with a bad replacement is refused, and changes nothing" {
  with_server(() => {
    (tala, zuri) = usual_sale.set_up()
    dalia = tala.add_attendant("Dalia", 9)
    tala.set_active(dalia, false)
    refusals: List<(List<(Int, Int)>, Text)> = [
      ([(pier, zawadi)], "404"),
      ([(pier, 999)], "404"),
      ([(pier, amina)], "422 bad_replacement"),
      ([(pier, phone)], "422 bad_replacement"),
      ([(market, chao)], "422 bad_replacement"),
      ([(hill, phone)], "422 bad_replacement"),
      ([(999, chao)], "422 bad_replacement"),
      ([(pier, chao), (pier, chao)], "400"),
      (List.filled_by(2001, n => (pier, n + 1)), "400"),
      ([(pier, chao), (pier, dalia)], "409 inactive"),
    ]
    history = admin().get("/history").body
    for (replacing, why) in refusals {
      expect answer(tala.offer(zuri, [market], send: [amina], replacing: replacing)) == why
    }

    expect admin().get("/history").body == history

    offer = usual_sale.offer(tala, zuri)
    for (replacing, why) in refusals {
      expect answer(tala.revise(1, [market], send: [amina], replacing: replacing)) == why
    }

    expect tala.client.post("/offers/1/revise", `{"shop_ids":[1],"replacement":[]}`).status() == 400
    expect tala.client.get("/offers/1").body == offer.body
  })
}

test "a revision has just the replacements that are sent with it" {
  with_server(() => {
    (tala, zuri) = usual_sale.set_up()
    _ = usual_sale.offer(tala, zuri)
    revised = tala.revise(1, [market], send: [phone], replacing: [(pier, hill_phone)])
    expect replacements_in(revised, "seller_replacements") == some([(pier, hill_phone)])
    expect outcomes(revised) == ["Market closed, needs attendant", "Pier open"]

    bare = tala.revise(1, [market], send: [phone])
    expect replacements_in(bare, "seller_replacements") == some([])
    expect outcomes(bare) == ["Market closed, needs attendant", "Pier closed, needs device"]
  })
}

test "an offer is out of date while the seller's replacement would be refused" {
  with_server(() => {
    (tala, zuri) = usual_sale.set_up()
    _ = usual_sale.offer(tala, zuri)
    tala.link(pier, [chao])
    expect answer(approve(tala.client, 1)) == "409 out_of_date"
    tala.unlink(pier, chao)
    expect not is_out_of_date()

    tala.set_active(chao, false)
    expect is_out_of_date()
    tala.set_active(chao, true)
    expect not is_out_of_date()
  })
}

test "daily work on a shop with replacements matters only once it leaves no room for them" {
  with_server(() => {
    (tala, zuri) = usual_sale.set_up()
    _ = tala.offer(zuri, [market], send: [amina], replacing: [(pier, chao), (pier, hill_phone)])
    clerks = List.filled_by(97, n => tala.add_attendant("Clerk", 100 + n))
    tala.link(pier, clerks)
    expect not is_out_of_date()

    tala.link(pier, [tala.add_device("Spare")])
    expect is_out_of_date()
    tala.unlink(pier, clerks[0])
    _ = (approve(tala.client, 1), zuri.accept(1))
    expect approve(admin(), 1).status() == 200
    expect tala.is_open(pier) and tala.serving(pier).size == 100
  })
}

// ## The buyer's replacements

test "with a replacement from each side, no shop closes" {
  with_server(() => {
    (tala, zuri) = usual_sale.set_up()
    usual_sale.agree(tala, zuri)
    for client in [copy tala.client, copy zuri.client, admin()] {
      offer = client.get("/offers/1")
      expect outcomes(offer) == ["Market open", "Pier open"]
      expect offer.int_at("revision") == 1 and offer.json_at("is_out_of_date") == "false"
    }

    expect ids_serving(tala, pier) == [amina, phone]

    expect approve(admin(), 1).json_at("handover.shops_in_need") == "[]"
    expect zuri.client.get("/resources/{amina}").int_at("staff_code") == 2
    expect zuri.is_open(market) and ids_serving(zuri, market) == [amina, till]
    expect tala.is_open(pier) and ids_serving(tala, pier) == [phone, chao]
    expect tala.is_open(hill) and ids_serving(tala, hill) == [chao, hill_phone]
    expect links_recorded(tala) == [(pier, chao)]
      and links_recorded(zuri) == [(market, amina), (market, till)]
    for entry in entries_of_offer(tala) + entries_of_offer(zuri) {
      expect entry.event != "shop_closed" and entry.event != "shop_opened"
    }
  })
}

// Each party reads the offer and its history.
fn expect_kept_apart(tala: Firm, zuri: Firm, buyers: List<(Int, Int)>) {
  expect lists(tala.client.get("/offers/1")) == (some([(pier, chao)]), none)
  expect lists(zuri.client.get("/offers/1")) == (none, some(buyers))
  expect lists(admin().get("/offers/1")) == (some([(pier, chao)]), some(buyers))
  expect ids_in(admin().get("/offers/1"), "resources") == [amina, phone]
  for path in ["/offers", "/offers/1", "/history"] {
    (to_tala, to_zuri) = (tala.client.get(path), zuri.client.get(path))
    expect not to_zuri.contains("Chao") and not to_zuri.contains("\"resource_id\":{chao}")
    expect not to_tala.contains("Till") and not to_tala.contains("\"resource_id\":{till}")
  }
}

test "a company is shown only its own replacements" {
  with_server(() => {
    (tala, zuri) = usual_sale.set_up()
    expect lists(usual_sale.offer(tala, zuri)) == (some([(pier, chao)]), none)
    expect lists(approve(tala.client, 1)) == (some([(pier, chao)]), none)
    expect_kept_apart(tala, zuri, [])
    expect lists(zuri.accept(1, replacing: [(market, till)])) == (none, some([(market, till)]))
    expect_kept_apart(tala, zuri, [(market, till)])
    _ = approve(admin(), 1)
    expect_kept_apart(tala, zuri, [(market, till)])

    shown = tala.client.get("/offers/1").body
    zuri.set_active(till, false)
    expect not zuri.is_open(market) and tala.client.get("/offers/1").body == shown
  })
}

test "the seller may name what it keeps, and the buyer what it's sent" {
  with_server(() => {
    (tala, zuri) = usual_sale.set_up()
    expect answer(tala.offer(zuri, [market, hill], send: [amina], replacing: [(pier, chao)]))
      == "422 bad_replacement"
    offer = tala.offer(zuri, [market, hill], send: [amina], keep: [chao], replacing: [(pier, chao)])
    expect offer.status() == 201
    expect outcomes(offer)
      == ["Market closed, needs device", "Pier open", "Hill closed, needs attendant"]

    _ = approve(tala.client, 1)
    expect lists(zuri.accept(1, replacing: [(hill, amina), (market, hill_phone)]))
      == (none, some([(market, hill_phone), (hill, amina)]))
    _ = approve(admin(), 1)
    for id in [market, hill] {
      expect zuri.is_open(id) and ids_serving(zuri, id) == [amina, hill_phone]
    }

    expect tala.is_open(pier) and ids_serving(tala, pier) == [phone, chao]
  })
}

test "a closed shop stays closed, and so does one that's given the wrong kind" {
  with_server(() => {
    (tala, zuri) = usual_sale.set_up()
    _ = (tala.client.post("/shops/{pier}/close", ""), usual_sale.offer(tala, zuri))
    expect outcomes(approve(tala.client, 1)) == ["Market closed, needs device", "Pier closed"]
    _ = zuri.accept(1, replacing: [(market, zawadi)])

    expect outcomes(approve(admin(), 1), "handover.shops_in_need")
      == ["Market closed, needs device"]
    expect not zuri.is_open(market) and ids_serving(zuri, market) == [amina, zawadi]
    expect not tala.is_open(pier) and ids_serving(tala, pier) == [phone, chao]
    expect tala.client.post("/shops/{pier}/open", "").status() == 200
  })
}

test "an approval with a bad replacement is refused, and changes nothing" {
  with_server(() => {
    (tala, zuri) = usual_sale.set_up()
    _ = usual_sale.offer(tala, zuri)
    expect answer(approve(tala.client, 1, replacing: [(pier, hill_phone)])) == "400"
    expect answer(approve(tala.client, 1)) == "200"

    zuri.set_active(till, false)
    history = admin().get("/history").body
    expect answer(zuri.accept(1, replacing: [(market, phone)])) == "404"
    expect answer(zuri.accept(1, replacing: [(pier, till)])) == "422 bad_replacement"
    expect answer(zuri.accept(1, replacing: [(market, amina)])) == "422 bad_replacement"
    expect answer(zuri.accept(1, replacing: [(market, till)])) == "409 inactive"
    expect answer(zuri.accept(1, replacing: [(market, zawadi), (market, zawadi)])) == "400"

    unseen = zuri.accept(1, replacing: [(market, chao)])
    expect unseen.status() == 404 and unseen.body == zuri.accept(1, replacing: [(market, 999)]).body
    expect admin().get("/offers/1").text_at("status") == "awaiting_buyer"
    expect admin().get("/history").body == history

    _ = zuri.accept(1)
    expect answer(approve(admin(), 1, replacing: [(market, zawadi)])) == "400"
    expect admin().post("/offers/1/approve", `{"revision":1,"replacements":[]}`).status() == 200
  })
}

test "the refusals for turn, revision and being out of date come before a replacement's" {
  bad: List<(Int, Int)> =
    each([(market, till), (market, till)], List.filled_by(2001, n => (market, n)), [(9, 9)])
  with_server(() => {
    (tala, zuri) = usual_sale.set_up()
    _ = usual_sale.offer(tala, zuri)
    expect answer(approve(admin(), 1, replacing: bad)) == "409 out_of_turn"
    expect answer(approve(tala.client, 1, revision: 2, replacing: bad)) == "409 wrong_revision"

    _ = approve(tala.client, 1)
    expect zuri.revise(1, [market], replacing: bad).status() == 403
    expect answer(zuri.accept(1, revision: 2, replacing: bad)) == "409 wrong_revision"
    tala.set_active(chao, false)
    expect answer(zuri.accept(1, replacing: bad)) == "409 out_of_date"
  })
}

test "an offer is out of date while a replacement is inactive or sold" {
  with_server(() => {
    (tala, zuri) = usual_sale.set_up()
    usual_sale.agree(tala, zuri)
    expect tala.client.patch("/resources/{chao}", named("Chao O")).status() == 200
    expect zuri.client.patch("/resources/{till}", named("Tablet")).status() == 200
    expect not is_out_of_date()

    zuri.set_active(till, false)
    expect is_out_of_date() and answer(approve(admin(), 1)) == "409 out_of_date"
    expect tala.client.get("/offers/1").json_at("is_out_of_date") == "true"
    zuri.set_active(till, true)
    expect not is_out_of_date()

    _ = tala.sell(zuri, [hill])
    expect is_out_of_date()
    _ = tala.revise(1, [market], send: [amina])
    revised = admin().get("/offers/1")
    expect lists(revised) == (some([]), some([])) and not is_out_of_date()
    expect outcomes(revised) == ["Market closed, needs device", "Pier closed, needs attendant"]
  })
}

test "the buyer may fill a shop, and no more" {
  with_server(() => {
    (tala, zuri) = usual_sale.set_up()
    tala.link(market, List.filled_by(98, n => tala.add_attendant("Clerk", 100 + n)))
    _ = (usual_sale.offer(tala, zuri), approve(tala.client, 1))
    expect answer(zuri.accept(1, replacing: [(market, zawadi), (market, till)])) == "409 shop_full"
    expect answer(zuri.accept(1, replacing: [(market, till)])) == "200"
    _ = approve(admin(), 1)
    expect zuri.is_open(market) and zuri.serving(market).size == 100
  })
}

// ## Failures, and callers who act at once

// Unlike the database's own rules, a constraint like this is checked at every statement.
test "a shop that stays open isn't closed even for a moment" {
  with_server(() => {
    (tala, zuri) = usual_sale.set_up()
    usual_sale.agree(tala, zuri)
    run_sql(["alter table shop add check (is_open)"])
    expect approve(admin(), 1).status() == 200
  })
}

test "whatever fails, the replacements are linked with the sale or not at all, and only once" {
  set_time_limit(5m)
  with_server(() => {
    (tala, zuri) = usual_sale.set_up()
    usual_sale.agree(tala, zuri)
    staff = admin().with_header("idempotency-key", "handover")
    first = simulate(() => approve(staff, 1))

    is_done = admin().get("/offers/1").text_at("status") == "completed"
    expect is_done or first.end is not :status(200)
    serving = [ids_serving(tala, market), ids_serving(zuri, market), ids_serving(tala, pier)]
    expect serving
      == if is_done {
        [[], [amina, till], [phone, chao]]
      } else {
        [[amina, phone], [], [amina, phone]]
      }

    expect approve(staff, 1).status() == 200
    expect links_recorded(tala) == [(pier, chao)]
      and links_recorded(zuri) == [(market, amina), (market, till)]
  })
}

test "a replacement that's made inactive during the handover either stops it or closes its shop" {
  is_sellers = each(true, false)
  with_server(() => {
    (tala, zuri) = usual_sale.set_up()
    usual_sale.agree(tala, zuri)
    (firm, shop_id, id) = if is_sellers {
      (copy tala, pier, chao)
    } else {
      (copy zuri, market, till)
    }

    (approved, _) = simulate(
      only: [],
      () => tasks.all(() => answer(approve(admin(), 1)), () => firm.set_active(id, false)),
    )

    expect approved is "200" | "409 out_of_date"
    expect admin().get("/shops/{shop_id}").json_at("is_open") == "{approved != "200"}"
  })
}

test "of a handover that links a replacement and one that sells it, only one is done" {
  with_server(() => {
    (tala, zuri) = usual_sale.set_up()
    usual_sale.agree(tala, zuri)
    depot = zuri.add_shop("Depot")
    zuri.link(depot, [till])
    ids = [1, zuri.agree(add_company("Neema"), [depot])]
    answers = simulate(only: [], () => tasks.map_index(2, at => answer(approve(admin(), ids[at]))))
    expect answers.sorted() == ["200", "409 out_of_date"]
  })
}
