// No route should send these statements. They show that the database would refuse one that did.
import json
import sql
import server/scenarios { wait }
import ./scenes {
  Firm, add_company, add_staff, admin, approve, column, named, run_sql, with_old_database,
  with_server, with_token,
}
import ./town

with scenarios

// Sends the statements in one transaction, and returns why the database refused it, if it did.
fn refusal(statements: [Sql]) -> Text? {
  run_sql(statements) catch e { return e.operator_message() }
  none
}

// Returns whether the database refused the statements, in the name of this rule or constraint.
fn are_refused(statements: [Sql], rule: Str) -> Bool {
  refusal(statements) is some(why) and why.contains(rule)
}

fn is_refused(statement: Sql, rule: Str) -> Bool { are_refused([statement], rule) }

test "the database keeps history as it was recorded" {
  with_server(() => {
    _ = add_company("Tala").add_shop("Market")
    _ = add_company("Zuri")
    expect is_refused("update history set company_id = 2", "history_is_final")
    expect is_refused("delete from history", "history_is_kept")
  })
}

test "the database keeps an open shop equipped by its own company" {
  with_server(() => {
    (tala, zuri) = (add_company("Tala"), add_company("Zuri"))
    _ = tala.open_shop("Market", [tala.add_attendant("Amina", 1), tala.add_device("Phone")])
    _ = (tala.add_shop("Pier"), zuri.add_attendant("Zawadi", 2))

    expect is_refused("delete from link where resource_id = 1", "open_shop_is_equipped")
    expect is_refused("delete from link where resource_id = 2", "open_shop_is_equipped")
    expect is_refused("update shop set is_open = true", "open_shop_is_equipped")
    expect is_refused("update resource set is_active = false", "only_active_resources_serve")
    expect is_refused("insert into link values (1, 1, 3)", "link_is_in_resources_company")
    expect is_refused("insert into link values (2, 1, 3)", "link_is_in_shops_company")
    expect is_refused("update shop set branch_id = 2", "shop_company_id_branch_id_fkey")
  })
}

test "the database keeps a handset registered once" {
  with_server(() => {
    _ = add_company("Tala").add_device("Phone")
    expect is_refused(
      "insert into resource (company_id, kind, name, serial) values (1, 'device', '', '1PH-ONE')",
      "handset_is_registered_once",
    )
  })
}

test "the database keeps an offer as it was approved" {
  with_server(() => {
    (tala, zuri) = town.set_up()
    _ = approve(tala.client, tala.offer(zuri, [town.market]).int_at("id"))
    expect is_refused("update offer set status = 'awaiting_network'", "status_follows_approvals")
    expect is_refused("update offer set contents = '[]'", "revision_undoes_approvals")

    _ = zuri.client.post("/offers/1/cancel", "")
    expect is_refused("update offer set status = 'awaiting_buyer'", "ended_offer_is_final")
  })
}

// In the town, account 1 is the network's, 2 is Tala's and 3 is Zuri's.
test "the database takes each approval only from its own party" {
  with_server(() => {
    (tala, zuri) = town.set_up()
    rule = "approvers_belong_to_their_parties"
    id = tala.offer(zuri, [town.market]).int_at("id")
    for account in [1, 3] {
      expect is_refused(
        "update offer set status = 'awaiting_buyer', seller_approved_by = {account}",
        rule,
      )
    }

    _ = approve(tala.client, id)
    for account in [1, 2] {
      expect is_refused(
        "update offer set status = 'awaiting_network', buyer_approved_by = {account}, buyer_branch_id = 2",
        rule,
      )
    }

    _ = zuri.accept(id)
    for account in [2, 3] {
      expect are_refused(handover_and([], approver: account), rule)
    }

    fixed = "account_stays_with_its_party"
    expect is_refused("update account set company_id = 2 where id = 2", fixed)
    expect is_refused("update account set company_id = null, role = 'network' where id = 2", fixed)
  })
}

test "the database takes the approvals one at a time, in turn" {
  with_server(() => {
    (tala, zuri) = town.set_up()
    rule = "approvals_come_in_turn"
    id = tala.offer(zuri, [town.market]).int_at("id")
    expect is_refused("update offer set buyer_approved_by = 3, buyer_branch_id = 2", rule)
    expect is_refused("update offer set network_approved_by = 1", rule)
    expect is_refused(
      """
        update offer set status = 'awaiting_network',
          seller_approved_by = 2, buyer_approved_by = 3, buyer_branch_id = 2
        """,
      rule,
    )

    _ = approve(tala.client, id)
    expect is_refused("update offer set network_approved_by = 1", rule)

    _ = zuri.accept(id)
    coast = zuri.client.post("/branches", named("Coast")).int_at("id")
    expect is_refused("update offer set buyer_branch_id = {coast}", rule)
    expect is_refused(
      "update offer set status = 'awaiting_seller', seller_approved_by = null",
      rule,
    )
    expect is_refused(
      """
        insert into offer (seller_id, buyer_id, contents, status, seller_approved_by)
        values (1, 2, '[]', 'awaiting_buyer', 2)
        """,
      "offer_begins_unapproved",
    )
  })
}

test "the database doesn't let an offer change under someone who has read it" {
  with_server(() => {
    (tala, zuri) = town.set_up()
    neema = add_company("Neema")
    _ = tala.offer(zuri, [town.market])
    expect is_refused("update offer set buyer_id = {neema.id}", "offer_keeps_its_parties")
    expect is_refused("update offer set seller_id = {neema.id}", "offer_keeps_its_parties")
    expect is_refused("update offer set contents = '[]'", "new_contents_are_a_new_revision")
    expect is_refused("update offer set revision = 0", "new_contents_are_a_new_revision")
  })
}

test "the database doesn't let a shop move before the last approval" {
  with_server(() => {
    (tala, zuri) = town.set_up()
    _ = tala.agree(zuri, [tala.add_shop("Kiosk")])
    expect is_refused(
      "update offer set status = 'completed', completed_at = now()",
      "status_follows_approvals",
    )
    expect is_refused(
      "update shop set company_id = 2, branch_id = 2 where name = 'Kiosk'",
      "shop_moves_only_in_its_handover",
    )
  })
}

test "the database refuses a later entry in the seller's history" {
  with_server(() => {
    (tala, zuri) = town.set_up()
    _ = tala.sell(zuri, [town.market])
    wait(1s)
    event = each("linked", "unlinked")
    subjects: List<(Int?, Int?)> = [(town.market, none), (none, town.baraka)]
    for (shop_id, resource_id) in subjects {
      expect is_refused(
        """
          insert into history (company_id, account_id, event, summary, offer_id, shop_id, resource_id)
          values (1, 1, {event}, '', 1, {shop_id}, {resource_id})
          """,
        "history_stops_at_the_handover",
      )
    }
  })
}

// ## A handover in plain SQL

// Market is to be sold, with Baraka. Shop 4 and attendant 6 are Tala's too, and have no links.
fn agree_on_market() -> (Firm, Firm) {
  (tala, zuri) = town.set_up()
  _ = (tala.add_shop("Kiosk"), tala.add_attendant("Dalia", 4))
  _ = tala.agree(zuri, [town.market])
  (tala, zuri)
}

fn completion(approver: Int = 1) -> Sql {
  "update offer set status = 'completed', completed_at = now(), network_approved_by = {approver}"
}

const hold_kiosk: Sql = "update shop set offer_id = 1 where id = 4"
const move_kiosk: Sql = "update shop set company_id = 2, branch_id = 2 where id = 4"
const move_dalia: Sql = "update resource set company_id = 2 where id = 6"

const kiosk_left: Sql = """
  insert into history (company_id, account_id, offer_id, summary, event, shop_id)
  values (1, 1, 1, '', 'shop_left', 4)
  """

const dalia_left: Sql = """
  insert into history (company_id, account_id, offer_id, summary, event, resource_id)
  values (1, 1, 1, '', 'resource_left', 6)
  """

// Returns the statements of a correct handover of Market, followed by these.
fn handover_and(more: [Sql], approver: Int = 1) -> List<Sql> {
  correct: List<Sql> = [
    "update resource set company_id = 2 where id = 2",
    "delete from link where shop_id = 1 and resource_id <> 2",
    "update link set company_id = 2 where shop_id = 1",
    "update shop set company_id = 2, branch_id = 2, offer_id = null, is_open = false where id = 1",
    """
      insert into history (company_id, account_id, offer_id, summary, event, shop_id, resource_id)
      values (1, 1, 1, '', 'shop_left', 1, null), (1, 1, 1, '', 'resource_left', null, 2)
      """,
    completion(approver),
  ]
  correct + more
}

test "the database doesn't let staff complete a sale on a token that they issued" {
  with_server(() => {
    var (tala, zuri) = town.set_up()
    (noor, omar, _) = (add_staff("Noor"), add_staff("Omar"), add_staff("Pendo"))
    (tala, zuri) = (tala.with_token_from(noor), zuri.with_token_from(omar))
    expect is_refused("update account set token_issued_by = null", "token_has_an_issuer")

    rule = "approval_keeps_its_issuer"
    id = tala.offer(zuri, [town.market]).int_at("id")
    expect is_refused("update offer set status = 'awaiting_buyer', seller_approved_by = 2", rule)
    _ = approve(tala.client, id)
    expect is_refused(
      "update offer set status = 'awaiting_network', buyer_approved_by = 3, buyer_branch_id = 2",
      rule,
    )

    _ = zuri.accept(id)
    expect is_refused("update offer set seller_token_issued_by = 1", rule)
    expect is_refused("update offer set buyer_token_issued_by = null", rule)
    for approver in [4, 5] {
      expect are_refused(handover_and([], approver), "issuer_does_not_complete_the_sale")
    }

    expect refusal(handover_and([], approver: 6)) is none
  })
}

test "the database takes a handover only as it was approved, and whole" {
  with_server(() => {
    (_, zuri) = agree_on_market()
    _ = zuri.client.post("/branches", named("Coast"))
    (shops, resources) =
      ("handover_moves_the_approved_shops", "handover_moves_the_approved_resources")
    expect is_refused(completion(), shops)
    expect is_refused(
      "update offer set status = 'completed', completed_at = now() + '1 day', network_approved_by = 1",
      "handover_is_dated_now",
    )

    release: List<Sql> = ["update shop set offer_id = null"]
    expect are_refused(release + handover_and([]), "shop_moves_by_completed_offer")

    expect are_refused(handover_and([hold_kiosk, move_kiosk]), "shop_moves_only_in_its_handover")
    expect are_refused(handover_and([hold_kiosk, move_kiosk, kiosk_left]), shops)
    expect are_refused(handover_and(["update shop set branch_id = 3 where id = 1"]), shops)
    expect are_refused(handover_and([move_dalia]), "resource_moves_only_in_its_handover")
    expect are_refused(handover_and([move_dalia, dalia_left]), resources)

    // The first statement is the one that moves Baraka.
    expect are_refused(handover_and(["delete from link where shop_id = 1"])[1..], resources)
    expect are_refused(
      handover_and(["delete from link where resource_id = 2"]),
      "handover_keeps_the_approved_links",
    )

    expect refusal(handover_and([])) is none
    expect zuri.serving(town.market) == ["Baraka"]
  })
}

test "the database doesn't let a handover close a shop that was to stay open" {
  with_server(() => {
    (tala, zuri) = town.set_up()
    _ = tala.agree(zuri, [town.hill])
    moves: List<Sql> = [
      "update link set company_id = 2 where shop_id = 3",
      "update resource set company_id = 2 where id in (4, 5)",
      "update shop set company_id = 2, branch_id = 2, offer_id = null where id = 3",
      """
        insert into history (company_id, account_id, offer_id, summary, event, shop_id, resource_id)
        values (1, 1, 1, '', 'shop_left', 3, null),
          (1, 1, 1, '', 'resource_left', null, 4), (1, 1, 1, '', 'resource_left', null, 5)
        """,
      completion(),
    ]
    expect are_refused(
      moves + ["update shop set is_open = false where id = 3"],
      "handover_closes_the_approved_shops",
    )
    expect refusal(moves) is none
  })
}

test "the database lets nothing change company outside its handover" {
  with_server(() => {
    _ = agree_on_market()
    expect are_refused([move_dalia], "resource_moves_only_in_its_handover")
    expect are_refused([move_dalia, dalia_left], "resource_moves_only_in_its_handover")

    // An old offer doesn't cover what it never named.
    _ = approve(admin(), 1)
    wait(1s)
    expect are_refused([move_dalia, dalia_left], "resource_moves_only_in_its_handover")
    expect are_refused([hold_kiosk, move_kiosk], "shop_moves_only_in_its_handover")
  })
}

test "the database doesn't carry out an old offer again, once its shop has been sold back" {
  with_server(() => {
    (tala, zuri) = (add_company("Tala"), add_company("Zuri"))
    (kiosk, amina) = (tala.add_shop("Kiosk"), tala.add_attendant("Amina", 1))
    tala.link(kiosk, [amina])
    _ = (tala.sell(zuri, [kiosk]), zuri.sell(tala, [kiosk]))
    _ = tala.client.delete("/shops/{kiosk}/resources/{amina}")
    wait(1s)
    expect is_refused("update resource set company_id = 2", "resource_moves_only_in_its_handover")
    expect are_refused(
      ["update shop set offer_id = 1", "update shop set company_id = 2, branch_id = 2"],
      "shop_moves_only_in_its_handover",
    )
  })
}

test "the database changes a staff code only if it clashes in a handover" {
  with_server(() => {
    (_, zuri) = agree_on_market()
    rule = "staff_code_changes_only_on_a_clash"
    expect is_refused("update resource set staff_code = 9 where id = 1", rule)

    renumbering: List<Sql> = ["update resource set company_id = 2, staff_code = 9 where id = 2"]
    expect are_refused(renumbering + handover_and([]), rule)

    _ = zuri.add_attendant("Zawadi", 2)
    expect are_refused(handover_and([]), "staff_code_is_unique")
    expect refusal(renumbering + handover_and([])) is none
  })
}

test "the database doesn't let a handover tell a company of another's shops and staff" {
  with_server(() => {
    (tala, zuri) = agree_on_market()
    neema = add_company("Neema")
    entries: List<(Int, Text, Int?, Int?)> = [
      (tala.id, "renumbered", none, town.baraka),
      (tala.id, "shop_closed", town.market, none),
      (zuri.id, "shop_closed", town.pier, none),
      (zuri.id, "unlinked", town.market, town.amina),
      (neema.id, "unlinked", town.market, none),
    ]
    for (company_id, event, shop_id, resource_id) in entries {
      entry: Sql = """
        insert into history (company_id, account_id, event, summary, offer_id, shop_id, resource_id)
        values ({company_id}, 1, {event}, '', 1, {shop_id}, {resource_id})
        """
      expect are_refused(handover_and([entry]), "history_stops_at_the_handover")
    }
  })
}

test "a handover that the database refuses is the server's fault, and changes nothing" {
  with_server(() => {
    (tala, _) = agree_on_market()
    expect refusal([dalia_left]) is none  // The offer's history now names someone who isn't sold.
    expect approve(admin(), 1).status() == 500
    expect tala.serving(town.market) == ["Amina", "Baraka", "Shared phone"]
  })
}

// ## Replacements

// Zuri approves the sale of Market in plain SQL, and names its new device 6 for it.
const approval_with_till: Sql = `
  update offer set status = 'awaiting_network', buyer_approved_by = 3, buyer_branch_id = 2,
    buyer_token_issued_by = 1,
    buyer_replacements = '[{"shop_id": 1, "resource_id": 6, "kind": "device"}]'
  `

test "the database keeps replacements as they were approved" {
  with_server(() => {
    (tala, zuri) = town.set_up()
    _ = (zuri.add_device("Till"), tala.offer(zuri, [town.market]))
    rule = "replacements_stay_as_approved"
    expect is_refused(`update offer set seller_replacements = '[{}]'`, rule)

    _ = approve(tala.client, 1)
    expect is_refused(`update offer set seller_replacements = '[{}]', revision = 2`, rule)
    expect is_refused(
      `update offer set buyer_replacements = '[{}]'`,
      "buyer_names_replacements_as_it_approves",
    )

    expect refusal([approval_with_till]) is none
    expect is_refused("update offer set buyer_replacements = '[]'", rule)
  })
}

test "the database takes a handover only with its replacements, and with their shop still open" {
  with_server(() => {
    (tala, zuri) = town.set_up()
    _ = (zuri.add_device("Till"), zuri.add_device("Spare"))
    _ = approve(tala.client, tala.offer(zuri, [town.market]).int_at("id"))
    expect refusal([approval_with_till]) is none

    link_till: Sql = "insert into link values (2, 1, 6)"
    link_spare: Sql = "insert into link values (2, 1, 7)"
    open: Sql = "update shop set is_open = true where id = 1"
    expect are_refused(handover_and([link_spare, open]), "handover_makes_the_approved_links")
    expect are_refused(
      handover_and([link_till, link_spare, open]),
      "handover_gives_sold_shops_no_other_links",
    )
    expect are_refused(handover_and([link_till]), "handover_closes_the_approved_shops")
    expect refusal(handover_and([link_till, open])) is none
  })
}

// ## Older data

// The schema from before issuers were recorded, and serials were compared without their hyphens.
const first_migrations = 30

// Both companies have approved the sale of shop 1, with two devices that duplicate Zuri's. Each
// account's token is its name.
const old_rows: List<Sql> = [
  "insert into company (name) values ('Tala'), ('Zuri')",
  """
    insert into account (name, role, company_id, token_hash) values
      ('Tumi', 'company', 1, sha256('Tumi')), ('Zola', 'company', 2, sha256('Zola')),
      ('Noor', 'network', null, sha256('Noor'))
    """,
  "insert into branch (company_id, name) values (1, 'Tala'), (2, 'Zuri')",
  """
    insert into resource (company_id, kind, name, serial) values
      (1, 'device', 'Phone', '35-2099'), (2, 'device', 'Phone', '352099'),
      (2, 'device', 'Till', '-'), (1, 'device', 'Till', '--')
    """,
  `
    insert into offer (seller_id, buyer_id, contents) values (1, 2, '{
    "terms": {"shop_ids": [1], "send": [], "keep": []},
    "shops": [{"id": 1, "name": "Market", "goes_to": "buyer",
      "was_open": false, "stays_open": false, "needs": ["attendant"]}],
    "resources": [
      {"id": 1, "kind": "device", "name": "Phone", "serial": "35-2099",
        "goes_to": "buyer", "is_shared": false, "cut_shop_ids": [], "kept_shop_ids": [1]},
      {"id": 4, "kind": "device", "name": "Till", "serial": "--",
        "goes_to": "buyer", "is_shared": false, "cut_shop_ids": [], "kept_shop_ids": [1]}],
    "supervision": [{"branch_id": 1, "name": "Tala", "cut_shop_ids": [1], "is_shared": false}]}')
    `,
  "insert into shop (company_id, name, branch_id, offer_id) values (1, 'Market', 1, 1)",
  "insert into link values (1, 1, 1), (1, 1, 4)",
  "update offer set status = 'awaiting_buyer', seller_approved_by = 2",
  "update offer set status = 'awaiting_network', buyer_approved_by = 3, buyer_branch_id = 2",
]

test "earlier approvals, tokens and duplicate serials go on working" {
  with_old_database(first_migrations, old_rows, () => {
    (tumi, zola, noor) =
      (with_token("Tumi", "Tumi"), with_token("Zola", "Zola"), with_token("Noor", "Noor"))
    expect approve(noor, 1).text_at("status") == "completed"
    expect column(zola.get("/resources"), "items", "serial") == ["35-2099", "352099", "-", "--"]
    for id in 1..=4 {
      expect zola.patch("/resources/{id}", named("Spare")).status() == 200
    }

    for serial in ["3520-99", "35-2099", "352099"] {
      device = json.object().put("name", "Phone").put("serial", serial).finish()
      expect zola.post("/devices", device).text_at("code") == "serial_taken"
    }

    // New approvals with the earlier tokens bar nobody.
    _ = zola.post("/offers", `{"buyer_id":1,"shop_ids":[1]}`)
    _ = (approve(zola, 2), approve(tumi, 2, branch_id: 1))
    expect approve(noor, 2).text_at("status") == "completed"
  })
}

// The schema from before offers had replacements.
const migrations_before_replacements = 35

// Tala has approved the sale of shop 1, with Amina, who also serves shop 2. Zuri has device 3.
const rows_before_replacements: List<Sql> = [
  "insert into company (name) values ('Tala'), ('Zuri')",
  """
    insert into account (name, role, company_id, token_hash, token_issued_by) values
      ('Tumi', 'company', 1, sha256('Tumi'), 1), ('Zola', 'company', 2, sha256('Zola'), 1)
    """,
  "insert into branch (company_id, name) values (1, 'Tala'), (2, 'Zuri')",
  """
    insert into resource (company_id, kind, name, staff_code, serial) values
      (1, 'attendant', 'Amina', 7, null), (1, 'device', 'Phone', null, '1'),
      (2, 'device', 'Till', null, '2')
    """,
  `
    insert into offer (seller_id, buyer_id, contents) values (1, 2, '{
    "terms": {"shop_ids": [1], "send": [1], "keep": []},
    "shops": [
      {"id": 1, "name": "Market", "goes_to": "buyer",
        "was_open": true, "stays_open": false, "needs": ["device"]},
      {"id": 2, "name": "Pier", "goes_to": "seller",
        "was_open": true, "stays_open": false, "needs": ["attendant"]}],
    "resources": [
      {"id": 1, "kind": "attendant", "name": "Amina", "staff_code": 7,
        "goes_to": "buyer", "is_shared": true, "cut_shop_ids": [2], "kept_shop_ids": [1]},
      {"id": 2, "kind": "device", "name": "Phone", "serial": "1",
        "goes_to": "seller", "is_shared": true, "cut_shop_ids": [1], "kept_shop_ids": [2]}],
    "supervision": [{"branch_id": 1, "name": "Tala", "cut_shop_ids": [1], "is_shared": true}]}')
    `,
  """
    insert into shop (company_id, name, branch_id, offer_id)
    values (1, 'Market', 1, 1), (1, 'Pier', 1, null)
    """,
  "insert into link values (1, 1, 1), (1, 1, 2), (1, 2, 1), (1, 2, 2)",
  "update shop set is_open = true",
  "update offer set status = 'awaiting_buyer', seller_approved_by = 2, seller_token_issued_by = 1",
]

test "an earlier offer has no replacements, and its buyer may name some" {
  with_old_database(migrations_before_replacements, rows_before_replacements, () => {
    offer = admin().get("/offers/1")
    expect offer.json_at("is_out_of_date") == "false"
    expect offer.json_at("seller_replacements") == "[]"
      and offer.json_at("buyer_replacements") == "[]"

    expect approve(with_token("Zola", "Zola"), 1, branch_id: 2, replacing: [(1, 3)]).status() == 200
    done = approve(admin(), 1)
    expect column(done, "handover.shops_in_need", "id") == ["2"]
    expect done.json_at("handover.shops_in_need.0.needs") == `["attendant"]`
    expect column(admin().get("/shops"), "items", "is_open") == ["true", "false"]
  })
}
