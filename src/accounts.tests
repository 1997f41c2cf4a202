import server/scenarios { anonymous }
import ./scenes { add_company, add_staff, admin, named, with_server }

with scenarios

test "a token works until it's replaced or revoked" {
  with_server(() => {
    tala = add_company("Tala").client
    expect tala.get("/companies").text_at("items.0.name") == "Tala"
    expect anonymous().get("/companies").status() == 401

    renewed = scenes.with_token("Tala", admin().post("/accounts/2/token", "").text_at("token"))
    expect tala.get("/companies").status() == 401 and renewed.get("/companies").status() == 200

    expect admin().delete("/accounts/2/token").status() == 204
    expect renewed.get("/companies").status() == 401
  })
}

test "only network staff manage companies and accounts" {
  with_server(() => {
    tala = add_company("Tala").client
    expect tala.post("/companies", named("Zuri")).status() == 403
    expect tala.post("/accounts", `{"name":"Eve","role":"network"}`).status() == 403
    expect tala.post("/accounts/1/token", "").status() == 403
    expect tala.delete("/accounts/1/token").status() == 403
    expect tala.get("/accounts").status() == 403

    id = admin().post("/accounts", `{"name":"Noor","role":"network"}`).int_at("id")
    noor = scenes.with_token("Noor", admin().post("/accounts/{id}/token", "").text_at("token"))
    expect noor.get("/accounts").int_at("items.size") == 3
  })
}

test "an account is a company's or the network's, and never both" {
  with_server(() => {
    _ = add_company("Tala")
    for (body, status) in [
      (`{"name":"Eve"}`, 400),
      (`{"name":"Eve","role":"company"}`, 400),
      (`{"name":"Eve","role":"network","company_id":1}`, 400),
      (`{"name":"Eve","role":"company","company_id":2}`, 404),
    ] {
      expect admin().post("/accounts", body).status() == status
    }
  })
}

test "only account 1 adds network staff and issues their tokens" {
  with_server(() => {
    _ = (add_company("Tala"), add_company("Zuri"))
    (noor, omar) = (add_staff("Noor"), add_staff("Omar"))
    expect noor.post("/accounts", `{"name":"Eve","role":"network"}`).status() == 403
    for id in [1, 4, 5] { expect noor.post("/accounts/{id}/token", "").status() == 403 }
    expect omar.get("/accounts").int_at("items.size") == 5

    expect noor.post("/accounts", `{"name":"Eve","role":"company","company_id":1}`).status() == 201
    expect noor.post("/accounts/999/token", "").status() == 404
    expect noor.delete("/accounts/999/token").status() == 404
    expect noor.delete("/accounts/5/token").status() == 204
    expect omar.get("/accounts").status() == 401
  })
}
