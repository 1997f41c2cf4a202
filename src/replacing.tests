// Replacements, through the server. The numbered cases are those of the ticket that added them.
import json { Json }
import server/scenarios { Reply }
import ./scenes { Firm, add_company, admin, approve, column, named, replacements_in, with_server }

with scenarios

// Tala's attendant 1 and device 2 serve its shops 1 and 2, and its 3 and 4 serve shop 3. Zuri's
// attendant 5 and device 6 serve nothing.
pub fn set_up() -> (Firm, Firm) {
  (tala, zuri) = (add_company("Tala"), add_company("Zuri"))
  _ = (tala.add_attendant("Amina", 7), tala.add_device("Phone"))
  _ = (tala.add_attendant("Baraka", 8), tala.add_device("Hill phone"))
  _ = (zuri.add_attendant("Zawadi", 7), zuri.add_device("Till"))
  _ = (tala.open_shop("Market", [1, 2]), tala.open_shop("Pier", [1, 2]))
  _ = tala.open_shop("Hill", [3, 4])
  (tala, zuri)
}

pub fn usual_offer(tala: Firm, zuri: Firm) -> Reply {
  tala.offer(zuri, [1], send: [1], replacing: [(2, 3)])
}

data Outcome is Json { id: Int, stays_open: Bool, needs: List<Text> }

// Describes each shop in this list of an offer's, as in "1 open" or "2 closed, needs device".
fn outcomes(offer: Reply, list: Str = "shops") -> List<Text> {
  json.decode<List<Outcome>>(offer.json_at(list)).map(shop => {
    state = if shop.stays_open { "open" } else { "closed" }
    "{shop.id} {state}" + shop.needs.map(kind => ", needs {kind}").join("")
  })
}

fn ids_serving(firm: Firm, shop_id: Int) -> Text {
  column(firm.client.get("/resources?shop_id={shop_id}"), "items", "id").join(" ")
}

data Entry is Json { event: Text, shop_id: Int? = none, resource_id: Int? = none }

fn entries_of_offer(firm: Firm) -> List<Entry> {
  json.decode<List<Entry>>(firm.client.get("/history?offer_id=1").json_at("items"))
}

fn links_recorded(firm: Firm) -> List<(Int?, Int?)> {
  entries_of_offer(firm)
    .filter(each => each.event == "linked")
    .map(each => (each.shop_id, each.resource_id))
}

fn answer(reply: Reply) -> Text {
  if reply.status() is 409 | 422 {
    "{reply.status()} {reply.text_at("code")}"
  } else {
    "{reply.status()}"
  }
}

fn is_out_of_date() -> Bool { admin().get("/offers/1").json_at("is_out_of_date") == "true" }

fn set_active(firm: Firm, id: Int, is_active: Bool) {
  expect firm.client.patch("/resources/{id}", "\{\"is_active\":{is_active}}").status() == 200
}

// ## The seller's

test "the seller's replacement keeps a shop that's left behind open" {
  with_server(() => {
    (tala, zuri) = set_up()
    offer = usual_offer(tala, zuri)
    expect outcomes(offer) == ["1 closed, needs device", "2 open"]
    expect replacements_in(offer, "seller_replacements") == some([(2, 3)])

    _ = (approve(tala.client, 1), tala.client.patch("/resources/3", named("Baraka O")))
    expect replacements_in(zuri.accept(1), "seller_replacements") is none
    expect ids_serving(tala, 2) == "1 2"

    expect outcomes(approve(admin(), 1), "handover.shops_in_need") == ["1 closed, needs device"]
    expect tala.is_open(2) and ids_serving(tala, 2) == "2 3" and ids_serving(tala, 3) == "3 4"
    expect links_recorded(tala) == [(2, 3)] and links_recorded(zuri) == [(1, 1)]
    expect column(tala.client.get("/history?offer_id=1&shop_id=2"), "items", "summary")
      == ["Amina stopped serving Pier", "Baraka O began to serve Pier"]
  })
}

test "case 5: an offer or a revision with a bad replacement is refused, and changes nothing" {
  with_server(() => {
    (tala, zuri) = set_up()
    set_active(tala, tala.add_attendant("Dalia", 9), false)
    refusals: List<(List<(Int, Int)>, Text)> = [
      ([(2, 5)], "404"),
      ([(2, 999)], "404"),
      ([(2, 1)], "422 bad_replacement"),
      ([(2, 2)], "422 bad_replacement"),
      ([(1, 3)], "422 bad_replacement"),
      ([(3, 2)], "422 bad_replacement"),
      ([(999, 3)], "422 bad_replacement"),
      ([(2, 3), (2, 3)], "400"),
      (List.filled_by(2001, n => (2, n + 1)), "400"),
      ([(2, 3), (2, 7)], "409 inactive"),
    ]
    history = admin().get("/history").body
    for (replacing, why) in refusals {
      expect answer(tala.offer(zuri, [1], send: [1], replacing: replacing)) == why
    }

    expect admin().get("/history").body == history

    offer = usual_offer(tala, zuri)
    for (replacing, why) in refusals {
      terms = json.object().put("shop_ids", [1]).put("send", [1])
      body = scenes.with_replacements(terms, replacing)
      expect answer(tala.client.post("/offers/1/revise", body)) == why
    }

    expect tala.client.post("/offers/1/revise", `{"shop_ids":[1],"replacement":[]}`).status() == 400
    expect tala.client.get("/offers/1").body == offer.body
  })
}

test "a revision has just the replacements that are sent with it" {
  with_server(() => {
    (tala, zuri) = set_up()
    _ = usual_offer(tala, zuri)
    revised = tala.client.post(
      "/offers/1/revise",
      `{"shop_ids":[1],"send":[2],"replacements":[{"shop_id":2,"resource_id":4}]}`,
    )
    expect replacements_in(revised, "seller_replacements") == some([(2, 4)])
    expect outcomes(revised) == ["1 closed, needs attendant", "2 open"]

    bare = tala.client.post("/offers/1/revise", `{"shop_ids":[1],"send":[2]}`)
    expect replacements_in(bare, "seller_replacements") == some([])
    expect outcomes(bare) == ["1 closed, needs attendant", "2 closed, needs device"]
  })
}

test "an offer is out of date while the seller's replacement would be refused" {
  with_server(() => {
    (tala, zuri) = set_up()
    _ = usual_offer(tala, zuri)
    tala.link(2, [3])
    expect answer(approve(tala.client, 1)) == "409 out_of_date"
    _ = tala.client.delete("/shops/2/resources/3")
    expect not is_out_of_date()

    set_active(tala, 3, false)
    expect is_out_of_date()
    set_active(tala, 3, true)
    expect not is_out_of_date()
  })
}

test "daily work on a shop with replacements matters only once it leaves no room for them" {
  with_server(() => {
    (tala, zuri) = set_up()
    _ = tala.offer(zuri, [1], send: [1], replacing: [(2, 3), (2, 4)])
    tala.link(2, List.filled_by(97, n => tala.add_attendant("Clerk", 100 + n)))
    expect not is_out_of_date()

    tala.link(2, [tala.add_device("Spare")])
    expect is_out_of_date()
    _ = tala.client.delete("/shops/2/resources/7")
    _ = (approve(tala.client, 1), zuri.accept(1))
    expect approve(admin(), 1).status() == 200
    expect tala.is_open(2) and tala.serving(2).size == 100
  })
}
