// Helpers for the tests that run the real server beside an empty database.
import json { Json }
import sql
import server/db { Schema }
import server/scenarios { Reply, TestClient, as_user }
import server/test_db
import ./database
import ./main

const admin_token: Str = "the admin's token for tests"

pub fn with_server(scene: fn()) {
  test_db.run(main.main, database.Migrations.steps, settings: ["ADMIN_TOKEN={admin_token}"], scene)
}

// Starts the server on a database that has had only the first few migrations, and has these rows.
pub fn with_old_database(migrations: Size, inserts: [Sql], scene: fn()) {
  steps = database.Migrations.steps[..migrations]
  test_db.run(main.main, steps, settings: ["ADMIN_TOKEN={admin_token}"], inserts: inserts, scene)
}

// Sends the statements to the scene's database in one transaction.
pub fn run_sql(statements: [Sql]) {
  before_commit(statements, () => {})
}

// The same, but calls `meanwhile` before the commit, while the statements' locks are still held.
pub fn before_commit<T: Owned>(statements: [Sql], meanwhile: fn() -> T) -> T {
  var connection = test_db.of_scene()
  connection.idle_transaction_timeout = none
  with db.Db = connection {
    db.transaction_no_retry(tx => {
      for statement in statements { _ = tx.execute_and_count(db.unchecked(statement)) }
      meanwhile()
    })
  }
}

pub fn with_token(name: Str, token: Str) -> TestClient {
  as_user(name).with_header("authorization", "Bearer {token}")
}

pub fn admin() -> TestClient { with_token("admin", admin_token) }

// Has `staff` issue a new token for the account, and returns a client who sends it.
pub fn issue_token(staff: TestClient, account_id: Int) -> TestClient {
  token = staff.post("/accounts/{account_id}/token", "").text_at("token")
  with_token("account {account_id}", token)
}

// Adds a member of network staff.
pub fn add_staff(name: Str) -> TestClient {
  body = json.object().put("name", name).put("role", "network").finish()
  issue_token(admin(), admin().post("/accounts", body).int_at("id"))
}

// Has `staff` add an account to the company and issue its token. Returns its id and its client.
pub fn add_person(staff: TestClient, company_id: Int, name: Str = "Tumi") -> (Int, TestClient) {
  body = json.object().put("name", name).put("role", "company").put("company_id", company_id)
  id = staff.post("/accounts", body.finish()).int_at("id")
  (id, issue_token(staff, id))
}

pub fn named(name: Str) -> Text { json.object().put("name", name).finish() }

// Describes a reply by its status and any refusal's code, as in "404" or "409 out_of_date".
pub fn answer(reply: Reply) -> Text {
  status = reply.status()
  if status is 409 | 422 { "{status} {reply.text_at("code")}" } else { "{status}" }
}

// Returns one field of each item of a list in the reply.
pub fn column(reply: Reply, list: Str, field: Str) -> List<Text> {
  List.filled_by(reply.int_at("{list}.size"), at => reply.text_at("{list}.{at}.{field}"))
}

// A company, its first branch, and a client who is signed in as one of its people.
pub data Firm { id: Int, branch_id: Int, client: TestClient }

pub fn add_company(name: Str) -> Firm {
  id = admin().post("/companies", named(name)).int_at("id")
  (_, client) = add_person(admin(), id, name)
  Firm { id, branch_id: client.post("/branches", named("{name} House")).int_at("id"), client }
}

// Returns the firm with a new token from `staff`. Company n's account has to be n + 1.
pub fn Firm.with_token_from(self, staff: TestClient) -> Firm {
  Firm { ..copy self, client: issue_token(staff, @id + 1) }
}

pub fn Firm.add_shop(self, name: Str) -> Int {
  body = json.object().put("name", name).put("branch_id", @branch_id).finish()
  @client.post("/shops", body).int_at("id")
}

pub fn Firm.add_attendant(self, name: Str, staff_code: Int) -> Int {
  body = json.object().put("name", name).put("staff_code", staff_code).finish()
  @client.post("/attendants", body).int_at("id")
}

pub fn Firm.add_device(self, name: Str) -> Int {
  serial = "{@id}-{name.upper_ascii().replace(" ", "-")}"
  body = json.object().put("name", name).put("serial", serial).finish()
  @client.post("/devices", body).int_at("id")
}

pub fn Firm.link(self, shop_id: Int, resource_ids: [Int]) {
  for id in resource_ids {
    expect @client.put("/shops/{shop_id}/resources/{id}", "").status() == 204
  }
}

pub fn Firm.unlink(self, shop_id: Int, resource_id: Int) {
  expect @client.delete("/shops/{shop_id}/resources/{resource_id}").status() == 204
}

pub fn Firm.set_active(self, resource_id: Int, is_active: Bool) {
  expect @client.patch("/resources/{resource_id}", "\{\"is_active\":{is_active}}").status() == 200
}

pub fn Firm.open_shop(self, name: Str, resource_ids: [Int]) -> Int {
  id = @add_shop(name)
  @link(id, resource_ids)
  expect @client.post("/shops/{id}/open", "").status() == 200
  id
}

// Adds shops that each have this many attendants of their own, faster than the routes could, and
// returns their ids. The attendants' codes begin at 101.
pub fn Firm.add_staffed_shops(self, count: Size, per_shop: Int) -> List<Int> {
  statement: Sql = """
    with shops as (
      insert into shop (company_id, name, branch_id)
      select {@id}, 'Kiosk', {@branch_id} from generate_series(1, {count}) returning id),
    staff as (
      insert into resource (company_id, kind, name, staff_code)
      select {@id}, 'attendant', 'Clerk', 100 + n from generate_series(1, {count * per_shop}) n
      returning id)
    insert into link select {@id}, (select min(id) from shops) + id % {count}, id from staff
    """
  run_sql([statement])

  newest = test_db.rows("select id from shop order by id").last_items(count)
  newest.map(row => row[0]?.to_int() else panic("an id is a number"))
}

pub fn Firm.is_open(self, shop_id: Int) -> Bool {
  @client.get("/shops/{shop_id}").json_at("is_open") == "true"
}

// Returns the names of the shop's attendants and devices.
pub fn Firm.serving(self, shop_id: Int) -> List<Text> {
  column(@client.get("/resources?shop_id={shop_id}"), "items", "name")
}

data Pair is Json { shop_id: Int, resource_id: Int }

// Finishes a body. Each replacement is a shop's id and a resource's. With none, the field is left
// out.
pub fn with_replacements(take body: json.Writer, pairs: [(Int, Int)]) -> Text {
  if pairs.is_empty() { return body.finish() }
  body.put("replacements", pairs.map(((shop_id, resource_id)) => Pair { shop_id, resource_id }))
    .finish()
}

// Returns the replacements in this field of an offer, or none if it's left out.
pub fn replacements_in(offer: Reply, field: Str) -> List<(Int, Int)>? {
  if not offer.contains(field) { return none }
  json.decode<List<Pair>>(offer.json_at(field)).map(pair => (pair.shop_id, pair.resource_id))
}

pub fn Firm.offer(
  self,
  buyer: Firm,
  shop_ids: [Int],
  send: [Int] = [],
  keep: [Int] = [],
  replacing: [(Int, Int)] = [],
) -> Reply {
  terms = json.object().put("shop_ids", shop_ids).put("send", send).put("keep", keep)
  @client.post("/offers", with_replacements(terms.put("buyer_id", buyer.id), replacing))
}

pub fn Firm.revise(
  self,
  offer_id: Int,
  shop_ids: [Int],
  send: [Int] = [],
  replacing: [(Int, Int)] = [],
) -> Reply {
  var terms = json.object().put("shop_ids", shop_ids)
  if not send.is_empty() { terms = terms.put("send", send) }
  @client.post("/offers/{offer_id}/revise", with_replacements(terms, replacing))
}

pub fn approve(
  client: TestClient,
  offer_id: Int,
  revision: Int = 1,
  branch_id: Int? = none,
  replacing: [(Int, Int)] = [],
) -> Reply {
  body = json.object().put("revision", revision).put("branch_id", branch_id)
  client.post("/offers/{offer_id}/approve", with_replacements(body, replacing))
}

// Approves an offer as its buyer.
pub fn Firm.accept(self, offer_id: Int, revision: Int = 1, replacing: [(Int, Int)] = []) -> Reply {
  approve(@client, offer_id, revision, @branch_id, replacing)
}

// Returns the id of a new offer that only lacks the network's approval.
pub fn Firm.agree(self, buyer: Firm, shop_ids: [Int], send: [Int] = [], keep: [Int] = []) -> Int {
  id = @offer(buyer, shop_ids, send, keep).int_at("id")
  expect approve(@client, id).status() == 200 and buyer.accept(id).status() == 200
  id
}

pub fn Firm.sell(self, buyer: Firm, shop_ids: [Int], send: [Int] = [], keep: [Int] = []) -> Reply {
  done = approve(admin(), @agree(buyer, shop_ids, send, keep))
  expect done.status() == 200
  done
}
