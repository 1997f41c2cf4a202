// No route should send these statements. They show that the database would refuse one that did.
import sql
import server/scenarios { wait }
import server/test_db
import ./scenes { add_company, approve, set_up_town, with_server }

with scenarios

// Returns whether the database refused the statement, in the name of this rule or constraint.
fn is_refused(statement: Sql, rule: Str) -> Bool {
  with db.Pool = db.new_pool(), db.Db = test_db.of_scene() {
    _ = db.execute(db.unchecked(statement)) catch e { return e.operator_message().contains(rule) }
  }

  false
}

test "the database keeps history as it was recorded" {
  with_server(() => {
    _ = add_company("Tala").add_shop("Market")
    _ = add_company("Zuri")
    expect is_refused("update history set company_id = 2", "history_is_final")
    expect is_refused("delete from history", "history_is_kept")
  })
}

test "the database keeps an open shop equipped by its own company" {
  with_server(() => {
    (tala, zuri) = (add_company("Tala"), add_company("Zuri"))
    _ = tala.open_shop("Market", [tala.add_attendant("Amina", 1), tala.add_device("Phone")])
    _ = (tala.add_shop("Pier"), zuri.add_attendant("Zawadi", 2))

    expect is_refused("delete from link where resource_id = 1", "open_shop_is_equipped")
    expect is_refused("delete from link where resource_id = 2", "open_shop_is_equipped")
    expect is_refused("update shop set is_open = true", "open_shop_is_equipped")
    expect is_refused("update resource set is_active = false", "only_active_resources_serve")
    expect is_refused("insert into link values (1, 1, 3)", "link_is_in_resources_company")
    expect is_refused("insert into link values (2, 1, 3)", "link_is_in_shops_company")
    expect is_refused("update shop set branch_id = 2", "shop_company_id_branch_id_fkey")
  })
}

test "the database keeps an offer as it was approved" {
  with_server(() => {
    town = set_up_town()
    _ = approve(town.tala.client, town.tala.offer(town.zuri, [town.market]).int_at("id"))
    expect is_refused("update offer set status = 'awaiting_network'", "status_follows_approvals")
    expect is_refused("update offer set contents = '[]'", "revision_undoes_approvals")

    _ = town.zuri.client.post("/offers/1/cancel", "")
    expect is_refused("update offer set status = 'awaiting_buyer'", "ended_offer_is_final")
  })
}

test "the database doesn't let a shop move before the last approval" {
  with_server(() => {
    town = set_up_town()
    _ = town.tala.agree(town.zuri, [town.tala.add_shop("Kiosk")])
    expect is_refused(
      "update offer set status = 'completed', completed_at = now()",
      "status_follows_approvals",
    )
    expect is_refused(
      "update shop set company_id = 2, branch_id = 2 where name = 'Kiosk'",
      "shop_moves_by_completed_offer",
    )
  })
}

test "the database refuses a later entry in the seller's history" {
  with_server(() => {
    town = set_up_town()
    _ = town.tala.sell(town.zuri, [town.market])
    wait(1s)
    subjects: List<(Int?, Int?)> = [(town.market, none), (none, town.baraka)]
    for (shop_id, resource_id) in subjects {
      expect is_refused(
        """
          insert into history (company_id, account_id, event, summary, offer_id, shop_id, resource_id)
          values (1, 1, 'linked', '', 1, {shop_id}, {resource_id})
          """,
        "history_goes_to_current_company",
      )
    }
  })
}
