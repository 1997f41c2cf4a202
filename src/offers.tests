import json
import random
import tasks
import server/scenarios { Reply }
import ./scenes { Firm, add_company, admin, answer, column, run_sql, with_server }
import ./town

with scenarios

test "an offer shows what moves and which links are cut, and changes nothing yet" {
  with_server(() => {
    (tala, zuri) = town.set_up()
    offer = tala.offer(zuri, [town.market], send: [town.amina])
    expect offer.status() == 201

    expect column(offer, "resources", "name") == ["Amina", "Baraka", "Shared phone"]
    expect column(offer, "resources", "goes_to") == ["buyer", "buyer", "seller"]
    expect column(offer, "resources", "is_shared") == ["true", "false", "true"]
    expect offer.json_at("resources.0.cut_shop_ids") == "[{town.pier}]"
    expect offer.json_at("resources.2.cut_shop_ids") == "[{town.market}]"

    expect column(offer, "shops", "name") == ["Market", "Pier"]
    expect offer.json_at("shops.0.needs") == `["device"]`
    expect offer.json_at("shops.1.needs") == `["attendant"]`
    expect offer.json_at("supervision")
      == `[{"branch_id":1,"name":"Tala House","cut_shop_ids":[1],"is_shared":true}]`

    expect tala.is_open(town.market)
    expect tala.serving(town.market) == ["Amina", "Baraka", "Shared phone"]
    expect admin().get("/offers/1").body.replace(`,"buyer_replacements":[]`, "") == offer.body
    expect zuri.client.get("/offers/1").status() == 404
    expect zuri.client.get("/offers").int_at("items.size") == 0
  })
}

test "nothing is shared if every shop is sold" {
  with_server(() => {
    (tala, zuri) = town.set_up()
    offer = tala.offer(zuri, [town.market, town.pier, town.hill])
    expect column(offer, "resources", "goes_to").all(side => side == "buyer")
    expect column(offer, "shops", "stays_open") == ["true", "true", "true"]
    expect offer.json_at("supervision.0.is_shared") == "false"
  })
}

test "terms that make no sense are refused" {
  with_server(() => {
    (tala, zuri) = town.set_up()
    market = town.market
    expect tala.offer(tala, [market]).status() == 400
    expect tala.offer(zuri, []).status() == 400
    expect tala.offer(zuri, List.filled_by(1001, at => at + 1)).status() == 400
    expect tala.offer(zuri, [market], send: [town.amina], keep: [town.amina]).status() == 400
    expect tala.offer(zuri, [town.hill], send: [town.amina]).text_at("code") == "not_involved"
    expect tala.offer(zuri, [town.hill], keep: [town.amina]).text_at("code") == "not_involved"
    expect tala.offer(zuri, [market, zuri.add_shop("Depot")]).status() == 404
    expect tala.offer(zuri, [market], send: [zuri.add_device("Till")]).status() == 422
    expect tala.client.post("/offers", `{"buyer_id":9,"shop_ids":[1]}`).status() == 404
    expect admin().get("/offers").int_at("items.size") == 0
  })
}

test "when a shop is offered to two buyers at once, only one offer is made" {
  with_server(() => {
    (tala, zuri) = town.set_up()
    buyers = [copy zuri, add_company("Neema")]
    statuses = simulate(only: [], () => {
      tasks.map_index(2, at => tala.offer(buyers[at], [town.market]).status())
    })

    expect statuses.sorted() == [201, 409] and admin().get("/offers").int_at("items.size") == 1
  })
}

// ## What a refusal points to

// Amina serves Market and Pier. Baraka and Chao serve nothing, and Chao is inactive.
data Register { tala: Firm, zuri: Firm, market: Int, pier: Int, amina: Int, baraka: Int, chao: Int }

fn set_up_register() -> Register {
  (tala, zuri) = (add_company("Tala"), add_company("Zuri"))
  (market, pier) = (tala.add_shop("Market"), tala.add_shop("Pier"))
  (amina, baraka) = (tala.add_attendant("Amina", 1), tala.add_attendant("Baraka", 2))
  chao = tala.add_attendant("Chao", 3)
  for shop in [market, pier] { tala.link(shop, [amina]) }
  expect tala.client.patch("/resources/{chao}", `{"is_active":false}`).status() == 200
  Register { tala, zuri, market, pier, amina, baraka, chao }
}

test "a refusal of a replacement begins with its place in the list" {
  with_server(() => {
    Register { tala, zuri, market, pier, amina, baraka, chao } = set_up_register()
    refusals: List<((Int, Int), Text)> = [
      ((pier, chao), "409 inactive"),
      ((pier, baraka), "400"),
      ((pier, amina), "422 bad_replacement"),
      ((market, baraka), "422 bad_replacement"),
      ((pier, 99), "404"),
    ]
    for (second, why) in refusals {
      reply = tala.offer(zuri, [market], send: [amina], replacing: [(pier, baraka), second])
      expect answer(reply) == why and reply.text_at("error").starts_with("replacements[1]")
    }
  })
}

fn bad_field(reply: Reply) -> Text {
  expect reply.status() == 400
  reply.text_at("field")
}

test "an offer and a revision each take just their own fields, and name any that's wrong" {
  with_server(() => {
    Register { tala, zuri, market, amina, .. } = set_up_register()
    for body in [`{"shop_ids":[1]}`, `{}`] {
      expect bad_field(tala.client.post("/offers", body)) == "buyer_id"
    }

    expect bad_field(tala.offer(zuri, [market, market])) == "shop_ids[1]"

    expect tala.offer(zuri, [market], send: [amina]).status() == 201
    with_buyer = tala.client.post("/offers/1/revise", `{"buyer_id":2,"shop_ids":[1]}`)
    expect with_buyer.status() == 400 and with_buyer.text_at("code") == "unknown_name"
    expect bad_field(tala.client.post("/offers/1/revise", `{"send":[1]}`)) == "shop_ids"

    revised = tala.client.post("/offers/1/revise", `{"shop_ids":[1]}`)
    expect revised.status() == 200 and revised.int_at("revision") == 2
    expect revised.json_at("terms") == `{"shop_ids":[1],"send":[],"keep":[]}`
  })
}

// ## Sales that are too large

fn share(resource_id: Int, shop_ids: [Int]) {
  run_sql(["insert into link select 1, unnest({shop_ids}::bigint[]), {resource_id}"])
}

fn advice_in(reply: Reply) -> Text {
  expect reply.status() == 422 and reply.text_at("code") == "too_large"
  reply.text_at("error")
}

test "a single shop that's too large to offer is told what to unlink" {
  set_time_limit(5m)
  with_server(() => {
    (tala, zuri) = (add_company("Tala"), add_company("Zuri"))
    shops = tala.add_staffed_shops(201, per_shop: 99)
    rover = tala.add_attendant("Rover", 99_999)
    share(rover, shops)

    advice = advice_in(tala.offer(zuri, [1]))
    expect advice.contains("unlink") and advice.contains("Rover") and advice.contains("{rover}")
    expect not advice.contains("split")
    expect advice_in(tala.offer(zuri, [1, 2]))
      == "the sale involves over 20000 links, so split it into several offers"

    expect tala.client.delete("/shops/1/resources/{rover}").status() == 204
    expect tala.offer(zuri, [1]).status() == 201
  })
}

data Sharer { id: Int, name: Text, shop_ids: List<Int> }

// Each of the first 12 shops has a drawn few of three sharers who serve most shops, and of one who
// serves only a few. So the busiest differs from shop to shop, is often tied, and may not serve it.
test "following the advice always gets a single shop offered" {
  set_time_limit(5m)
  var rng = random.new(each(1, 2))
  with_server(() => {
    (tala, zuri) = (add_company("Tala"), add_company("Zuri"))
    _ = tala.add_staffed_shops(250, per_shop: 96)
    draft = tala.offer(zuri, [tala.add_shop("Depot")]).int_at("id")

    var sharers = List<Sharer>()
    for at, name in ["Local", `"Rover" {id}`, "Van \\ 🚐", `{name}`] {
      body = json.object().put("name", name)
      added = if rng.below(2) == 0 {
        tala.client.post("/attendants", body.put("staff_code", 90_000 + at).finish())
      } else {
        tala.client.post("/devices", body.put("serial", "{at}").finish())
      }

      reach = List.filled_by(if at == 0 { 20 } else { 250 }, n => n + 1)
      shop_ids = reach.filter(shop => shop > 12 or rng.below(3) > 0)
      share(added.int_at("id"), shop_ids)
      sharers.push(Sharer { id: added.int_at("id"), name, shop_ids })
    }

    var refusals = 0
    for shop in 1..=12 {
      loop {
        reply = if shop % 2 == 0 {
          tala.offer(zuri, [shop])
        } else {
          tala.client.post("/offers/{draft}/revise", "\{\"shop_ids\":[{shop}]}")
        }

        if reply.status() is 200 | 201 { break }

        busiest = sharers
            .filter(sharer => sharer.shop_ids.has(shop))
            .min_by(sharer => (-sharer.shop_ids.size, sharer.id))
          else panic("a shop that shares nothing is never too large")
        advice = advice_in(reply)
        expect advice.contains("unlink") and not advice.contains("split")
        expect advice.contains("{busiest.name} (id {busiest.id})")

        expect tala.client.delete("/shops/{shop}/resources/{busiest.id}").status() == 204
        for edit sharer in sharers {
          if sharer.id == busiest.id { sharer.shop_ids.retain(id => id != shop) }
        }

        refusals += 1
      }
    }

    expect refusals > 12
  })
}
