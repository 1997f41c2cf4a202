import tasks
import server/scenarios { TestClient, anonymous }
import ./scenes {
  Firm, add_company, add_person, add_staff, admin, approve, column, issue_token, named,
  with_old_database, with_server, with_token,
}
import ./town

with scenarios

test "a token works until it's replaced or revoked" {
  with_server(() => {
    tala = add_company("Tala").client
    expect tala.get("/companies").text_at("items.0.name") == "Tala"
    expect anonymous().get("/companies").status() == 401

    renewed = with_token("Tala", admin().post("/accounts/2/token", "").text_at("token"))
    expect tala.get("/companies").status() == 401 and renewed.get("/companies").status() == 200

    expect admin().delete("/accounts/2/token").status() == 204
    expect renewed.get("/companies").status() == 401
  })
}

test "only network staff manage companies and accounts" {
  with_server(() => {
    tala = add_company("Tala").client
    expect tala.post("/companies", named("Zuri")).status() == 403
    expect tala.post("/accounts", `{"name":"Eve","role":"network"}`).status() == 403
    expect tala.post("/accounts/1/token", "").status() == 403
    expect tala.delete("/accounts/1/token").status() == 403
    expect tala.get("/accounts").status() == 403

    id = admin().post("/accounts", `{"name":"Noor","role":"network"}`).int_at("id")
    noor = with_token("Noor", admin().post("/accounts/{id}/token", "").text_at("token"))
    expect noor.get("/accounts").int_at("items.size") == 3
  })
}

test "an account is a company's or the network's, and never both" {
  with_server(() => {
    _ = add_company("Tala")
    for (body, status) in [
      (`{"name":"Eve"}`, 400),
      (`{"name":"Eve","role":"company"}`, 400),
      (`{"name":"Eve","role":"network","company_id":1}`, 400),
      (`{"name":"Eve","role":"company","company_id":2}`, 404),
    ] {
      expect admin().post("/accounts", body).status() == status
    }
  })
}

test "only account 1 adds network staff and issues their tokens" {
  with_server(() => {
    _ = (add_company("Tala"), add_company("Zuri"))
    (noor, omar) = (add_staff("Noor"), add_staff("Omar"))
    expect noor.post("/accounts", `{"name":"Eve","role":"network"}`).status() == 403
    for id in [1, 4, 5] { expect noor.post("/accounts/{id}/token", "").status() == 403 }
    expect omar.get("/accounts").int_at("items.size") == 5

    expect noor.post("/accounts", `{"name":"Eve","role":"company","company_id":1}`).status() == 201
    expect noor.post("/accounts/999/token", "").status() == 404
    expect noor.delete("/accounts/999/token").status() == 404
    expect noor.delete("/accounts/5/token").status() == 204
    expect omar.get("/accounts").status() == 401
  })
}

test "a company's history says who issued and revoked its people's tokens" {
  with_server(() => {
    (tala, zuri) = (add_company("Tala"), add_company("Zuri"))
    (noor, omar) = (add_staff("Noor"), add_staff("Omar"))
    _ = issue_token(noor, 2)
    for _ in 0..2 { expect omar.delete("/accounts/2/token").status() == 204 }
    history = tala.with_token_from(admin()).client.get("/history")

    // The first entry is the set-up's.
    expect column(history, "items", "event")[1..]
      == ["token_issued", "token_revoked", "token_issued"]
    expect column(history, "items", "account_id")[1..] == ["4", "5", "1"]
    expect column(history, "items", "summary")[1..3]
      == ["A token was issued for Tala (account 2)", "The token of Tala (account 2) was revoked"]
    expect zuri.client.get("/history").int_at("items.size") == 1
    expect admin().get("/history").int_at("items.size") == 5
  })
}

test "when two members of staff revoke a token at once, that's recorded once" {
  with_server(() => {
    _ = add_company("Tala")
    staff = [add_staff("Noor"), add_staff("Omar")]
    statuses = simulate(
      only: [],
      () => tasks.map_index(2, at => staff[at].delete("/accounts/2/token").status()),
    )
    expect statuses == [204, 204]
    expect column(admin().get("/history"), "items", "event") == ["token_issued", "token_revoked"]
  })
}

// ## Revoking staff

fn sign_in_statuses(clients: [TestClient]) -> List<Int> {
  clients.map(client => client.get("/companies").status())
}

// Returns who revoked a token, and whose, for each such entry in the company's history.
fn revocations(company_id: Int) -> List<(Int, Text)> {
  history = admin().get("/history?company_id={company_id}")
  List
    .filled_by(history.int_at("items.size"), at => at)
    .filter(at => history.text_at("items.{at}.event") == "token_revoked")
    .map(at => (history.int_at("items.{at}.account_id"), history.text_at("items.{at}.summary")))
}

test "revoking a member of staff revokes the tokens that they issued" {
  with_server(() => {
    (tala, zuri) = (add_company("Tala"), add_company("Zuri"))
    (noor, omar) = (add_staff("Noor"), add_staff("Omar"))
    kept = [tala.id, zuri.id].map(id => add_person(noor, id).1)
    for _ in 0..2 {
      expect omar.delete("/accounts/4/token").status() == 204
      expect sign_in_statuses(kept + [copy noor]) == [401, 401, 401]
      expect sign_in_statuses([copy tala.client, copy zuri.client]) == [200, 200]
      expect revocations(tala.id) == [(5, "The token of Tumi (account 6) was revoked")]
      expect revocations(zuri.id) == [(5, "The token of Tumi (account 7) was revoked")]
    }
  })
}

test "revoking staff leaves approvals, and tokens that others have since replaced" {
  with_server(() => {
    (tala, zuri) = town.set_up()
    (noor, omar) = (add_staff("Noor"), add_staff("Omar"))
    (_, first) = add_person(noor, tala.id)
    second = issue_token(omar, add_person(noor, tala.id).0)
    _ = issue_token(admin(), 4)
    expect sign_in_statuses([copy first, copy second]) == [200, 200]

    id = Firm { ..copy tala, client: first }.offer(zuri, [town.market]).int_at("id")
    expect approve(first, id).status() == 200
    expect admin().delete("/accounts/4/token").status() == 204
    expect sign_in_statuses([first, second]) == [401, 200]
    expect revocations(tala.id) == [(1, "The token of Tumi (account 6) was revoked")]

    expect admin().get("/offers/{id}").int_at("seller_approved_by") == 6
    expect zuri.accept(id).status() == 200
    expect approve(omar, id).text_at("status") == "completed"
  })
}

// ## Account 1

test "account 1 can't be given a token, and revoking its token changes nothing" {
  with_server(() => {
    (tala, zuri, noor) = (add_company("Tala"), add_company("Zuri"), add_staff("Noor"))
    history = admin().get("/history").body
    for staff in [admin(), copy noor] {
      expect staff.post("/accounts/1/token", "").status() == 403
      expect staff.delete("/accounts/1/token").status() == 204
    }

    expect admin().get("/history").body == history
    for client in [admin(), noor, tala.client, zuri.client] {
      expect client.get("/companies").status() == 200
    }
  })
}

// ## Older data

// The schema from when account 1 could have a token, and staff's tokens outlasted their issuer's.
const migrations_before_withdrawals = 38

// Each token is its account's name. Noor issued Tumi's, and has been revoked.
const rows_before_withdrawals: List<Sql> = [
  "insert into company (name) values ('Tala')",
  """
    insert into account (name, role, company_id, token_hash, token_issued_by) values
      ('Noor', 'network', null, null, 1), ('Tumi', 'company', 1, sha256('Tumi'), 2)
    """,
  "update account set token_hash = sha256('admin'), token_issued_by = 1 where id = 1",
]

test "a token that account 1 had before the upgrade stops working" {
  with_old_database(migrations_before_withdrawals, rows_before_withdrawals, () => {
    expect with_token("intruder", "admin").get("/companies").status() == 401
    expect admin().get("/companies").status() == 200
  })
}

test "after the upgrade, repeating a revocation revokes the tokens that it left working" {
  with_old_database(migrations_before_withdrawals, rows_before_withdrawals, () => {
    tumi = with_token("Tumi", "Tumi")
    expect tumi.get("/companies").status() == 200
    expect admin().delete("/accounts/2/token").status() == 204
    expect tumi.get("/companies").status() == 401
    expect revocations(1) == [(1, "The token of Tumi (account 3) was revoked")]
  })
}
