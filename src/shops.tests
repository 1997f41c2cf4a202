import server/scenarios { Reply, TestClient }
import ./scenes { add_company, admin, column, named, with_server }

with scenarios

test "a new shop is closed, and can be renamed or put under another branch" {
  with_server(() => {
    tala = add_company("Tala")
    (market, pier) = (tala.add_shop("Market"), tala.add_shop("Pier"))
    expect tala.client.get("/shops/{market}").json_at("is_open") == "false"
    expect tala.client.get("/shops?is_open=true").int_at("items.size") == 0
    expect tala.client.get("/shops").int_at("items.size") == 2

    coast = tala.client.post("/branches", named("Coast")).int_at("id")
    expect tala.client.patch("/shops/{pier}", named("Old Pier")).status() == 200
    expect tala.client.patch("/shops/{pier}", "\{\"branch_id\":{coast}}").status() == 200
    supervised = tala.client.get("/shops?branch_id={coast}")
    expect supervised.int_at("items.size") == 1 and supervised.text_at("items.0.name") == "Old Pier"
  })
}

test "a company reaches only its own shops and branches, and network staff read them all" {
  with_server(() => {
    (tala, zuri) = (add_company("Tala"), add_company("Zuri"))
    market = tala.add_shop("Market")
    expect zuri.client.get("/shops/{market}").status() == 404
    expect zuri.client.patch("/shops/{market}", named("Mine")).status() == 404
    expect zuri.client.get("/branches?company_id={tala.id}").int_at("items.size") == 0
    expect tala.client.patch("/shops/{market}", "\{\"branch_id\":{zuri.branch_id}}").status() == 404

    expect admin().get("/shops?company_id={tala.id}").int_at("items.size") == 1
    expect admin().get("/branches").int_at("items.size") == 2
    expect admin().patch("/shops/{market}", named("Ours")).status() == 403
  })
}

fn second_page(client: TestClient) -> Reply {
  first = client.get("/shops")
  expect first.int_at("items.size") == 100
  client.get("/shops?after={first.text_at("next").percent_encode()}")
}

test "a list has up to 100 of the caller's rows, or as few as its limit" {
  with_server(() => {
    (tala, zuri) = (add_company("Tala"), add_company("Zuri"))
    for _ in 0..101 { _ = tala.add_shop("Kiosk") }
    _ = zuri.add_shop("Depot")

    rest = second_page(tala.client)
    expect column(rest, "items", "id") == ["101"] and not rest.body.contains(`"next"`)
    expect column(second_page(admin()), "items", "id") == ["101", "102"]
    expect tala.client.get("/shops?company_id={zuri.id}").int_at("items.size") == 0

    expect tala.client.get("/shops?limit=2").int_at("items.size") == 2
    for limit in [0, 101] {
      expect tala.client.get("/shops?limit={limit}").status() == 400
    }
  })
}

test "a shop's name has up to 100 characters, however many bytes those take" {
  with_server(() => {
    tala = add_company("Tala")
    for (size, status) in [(100, 201), (101, 400)] {
      body = json.object().put("name", "é".repeat(size)).put("branch_id", tala.branch_id)
      expect tala.client.post("/shops", body.finish()).status() == status
    }
  })
}
