// Tokens that are revoked or replaced while writes are under way.
import tasks
import server/scenarios { Reply, wait }
import server/test_db
import ./scenes { Firm, add_staff, admin, column, named, with_server, with_token }
import ./stalls { while_stalled }
import ./town
import ./writes { Write, every_write, noor_id, omar_id }

with scenarios

// Sends two requests half a second apart, while Tala's handover of Market is under way.
fn during_handover(
  tala: Firm,
  zuri: Firm,
  first: concurrent fn() -> Reply,
  second: concurrent fn() -> Reply,
) -> (Reply, Reply) {
  id = tala.agree(zuri, [town.market])
  handover = admin().new_request("POST", "/offers/{id}/approve", `{"revision":1}`)
  (_, replies) = tasks.all(
    () => while_stalled(handover, :history, () => wait(2s)),
    () => {
      wait(1s)
      tasks.all(
        () => first(),
        () => {
          wait(500ms)
          second()
        },
      )
    },
  )

  replies
}

test "a write that waits behind its token's revocation or replacement is refused" {
  (method, status, event) = each(("DELETE", 204, "token_revoked"), ("POST", 201, "token_issued"))
  with_server(() => {
    (tala, zuri) = town.set_up()
    (changed, renamed) = during_handover(
      tala,
      zuri,
      () => admin().call(method, "/accounts/2/token", ""),
      () => tala.client.patch("/shops/{town.hill}", named("Hilltop")),
    )

    expect changed.status() == status and renamed.status() == 401
    expect admin().get("/shops/{town.hill}").text_at("name") == "Hill"
    expect column(admin().get("/history?company_id=1"), "items", "event").last() == event
    expect renamed.body == tala.client.get("/companies").body
  })
}

test "staff who are revoked as they wait for a token are left with none that works" {
  with_server(() => {
    (tala, zuri) = town.set_up()
    noor = add_staff("Noor")
    (issued, revoked) = during_handover(
      tala,
      zuri,
      () => noor.post("/accounts/2/token", ""),
      () => admin().delete("/accounts/4/token"),
    )

    expect revoked.status() == 204 and noor.get("/companies").status() == 401
    expect issued.status() == 401
      or with_token("Noor as Tala", issued.text_at("token")).get("/companies").status() == 401
  })
}

// ## Every write

// All that's stored, apart from the tokens of accounts 2 to 5 and what the admin has recorded.
fn stored_rows() -> List<List<Text?>> {
  test_db.rows("""
    select company::text from company
    union all select account::text from account where id > 5
    union all select branch::text from branch
    union all select shop::text from shop
    union all select resource::text from resource
    union all select link::text from link
    union all select offer::text from offer
    union all select history::text from history where account_id <> 1
    order by 1
    """)
}

type Withdrawal = revoke | replace | revoke_issuer

// The token has been changed, but that isn't committed yet, so the write still signs in.
test "whatever the write and however its token is withdrawn, one that comes later changes nothing" {
  set_time_limit(5m)
  with_server(() => {
    (tala, zuri) = town.set_up()
    choices = every_write(tala, zuri)
    Write { sender, call, .. } = choices[each(0..choices.size)]
    withdrawal = match each(Withdrawal.all) {
      :revoke => admin().new_request("DELETE", "/accounts/{sender}/token", "")
      :replace => admin().new_request("POST", "/accounts/{sender}/token", "")
      :revoke_issuer if sender == omar_id => return  // Account 1 can't be revoked.
      :revoke_issuer => admin().new_request("DELETE", "/accounts/{noor_id}/token", "")
    }

    before = stored_rows()
    (_, status) = tasks.all(
      () => while_stalled(withdrawal, :any_change, () => wait(1s)),
      () => {
        wait(1s)
        call.send().status()
      },
    )

    expect status == 401 and stored_rows() == before
  })
}

// This also shows that each of those writes would have been accepted.
test "whatever the write, its token isn't revoked until one that came earlier has been saved" {
  set_time_limit(5m)
  with_server(() => {
    (tala, zuri) = town.set_up()
    choices = every_write(tala, zuri)
    Write { sender, call, .. } = choices[each(0..choices.size)]
    before = stored_rows()
    (_, when_revoked) = tasks.all(
      () => while_stalled(call, :any_change, () => wait(1s)),
      () => {
        wait(1s)
        expect admin().delete("/accounts/{sender}/token").status() == 204
        stored_rows()
      },
    )

    expect when_revoked != before and when_revoked == stored_rows()
  })
}

test "when two members of staff revoke each other at once, only one succeeds" {
  with_server(() => {
    staff = [add_staff("Noor"), add_staff("Omar")]
    statuses = simulate(
      only: [],
      () => tasks.map_index(2, at => staff[at].delete("/accounts/{3 - at}/token").status()),
    )

    still_in = staff.map(member => member.get("/companies").status())
    expect statuses == [204, 401] and still_in == [200, 401]
      or statuses == [401, 204] and still_in == [401, 200]
  })
}
