// Tokens that are revoked or replaced while writes are under way.
import tasks
import server/scenarios { Reply, wait }
import ./scenes { Town, add_staff, admin, column, named, set_up_town, with_server, with_token }
import ./stalls { while_stalled }

with scenarios

// Sends two requests half a second apart, while Tala's handover of Market is under way.
fn during_handover(
  town: Town,
  first: concurrent fn() -> Reply,
  second: concurrent fn() -> Reply,
) -> (Reply, Reply) {
  id = town.tala.agree(town.zuri, [town.market])
  handover = admin().new_request("POST", "/offers/{id}/approve", `{"revision":1}`)
  (_, replies) = tasks.all(
    () => while_stalled(handover, :history, () => wait(2s)),
    () => {
      wait(1s)
      tasks.all(
        () => first(),
        () => {
          wait(500ms)
          second()
        },
      )
    },
  )

  replies
}

test "a write that waits behind its token's revocation or replacement is refused" {
  (method, status, event) = each(("DELETE", 204, "token_revoked"), ("POST", 201, "token_issued"))
  with_server(() => {
    town = set_up_town()
    (changed, renamed) = during_handover(
      town,
      () => admin().call(method, "/accounts/2/token", ""),
      () => town.tala.client.patch("/shops/{town.hill}", named("Hilltop")),
    )

    expect changed.status() == status and renamed.status() == 401
    expect admin().get("/shops/{town.hill}").text_at("name") == "Hill"
    expect column(admin().get("/history?company_id=1"), "items", "event").last() == event

    // It's the reply that the token gets from now on.
    later = town.tala.client.get("/companies")
    expect renamed.body == later.body
    expect renamed.header("www-authenticate") == later.header("www-authenticate")
  })
}

test "staff who are revoked as they wait for a token are left with none that works" {
  with_server(() => {
    town = set_up_town()
    noor = add_staff("Noor")
    (issued, revoked) = during_handover(
      town,
      () => noor.post("/accounts/2/token", ""),
      () => admin().delete("/accounts/4/token"),
    )

    expect revoked.status() == 204 and noor.get("/companies").status() == 401
    expect issued.status() == 401
      or with_token("Noor as Tala", issued.text_at("token")).get("/companies").status() == 401
  })
}
