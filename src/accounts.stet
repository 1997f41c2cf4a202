// Network staff add people's accounts, and hand out and revoke their tokens.
import error
import json { Json }
import sql { Row }
import server/auth
import server/db { Page, Tx }
import server/http { Created, Staff }
import server/row
import server/verbs { Verbs }
import ./access { AccountId, Bearer, CompanyId, Manager, Role }
import ./companies
import ./fields { Name, Paging }
import ./history { Event, Happening }

pub fn add_routes(edit router: http.Router<Bearer>) {
  router.change("POST /accounts", add_account)
  router.read("GET /accounts", list_accounts)

  // A token is never stored, so a retry can't be sent the same one. It gets a new one.
  router.change("POST /accounts/:id/token", replace_token, key: :ignored)
  router.change("DELETE /accounts/:id/token", revoke_token)
}

data Account is Json, Row { id: AccountId, name: Text, role: Role, company_id: CompanyId? }

// Any other member of staff could otherwise act as a second one, and so approve a sale alone.
fn check_may_let_in(staff: Staff<Bearer>, role: Role) {
  if role is :network and staff.id.account_id != access.admin_id {
    fail error.forbidden("only account 1 may add network staff, or issue their tokens")
  }
}

// The role has to be sent, so that leaving out the company can't make someone network staff.
data NewAccount is Json { name: Name, role: Role, company_id: CompanyId? = none }

fn add_account(staff: Staff<Bearer>, edit tx: Tx, new: NewAccount) -> Created<Account> {
  if (new.role is :company) != (new.company_id is not none) {
    fail error.bad_request("send a company_id for the role company, and for no other")
  }

  check_may_let_in(staff, new.role)
  if new.company_id is some(id) { _ = companies.find(edit tx, id) }
  Created(row.required(tx.execute_one<Account>("""
    insert into {access.accounts_for_staff(staff)} (name, role, company_id)
    values ({new.name}, {new.role}, {new.company_id}) returning id, name, role, company_id
    """)))
}

fn list_accounts(staff: Staff<Bearer>, paging: Paging) -> Page<Account> {
  db.page<Account>(access.accounts_for_staff(staff), "id", paging.page())
}

// The account's last token stops working.
fn replace_token(staff: Staff<Bearer>, edit tx: Tx, id: AccountId) -> http.Response {
  (account, manager) = find_for_update(edit tx, staff, id)
  check_may_let_in(staff, account.role)
  if id == access.admin_id {
    fail error.forbidden("only ADMIN_TOKEN may act as account 1")
  }

  token = auth.new_token()
  tx.must_change("""
    update {access.accounts_for_staff(staff)}
    set token_hash = {token.hash}, token_issued_by = {staff.id.account_id} where id = {id}
    """)

  record(edit tx, manager, :token_issued, "A token was issued for {account.name} (account {id})")
  http.json_with_token(201, "token", token)
}

fn revoke_token(staff: Staff<Bearer>, edit tx: Tx, id: AccountId) {
  (account, manager) = find_for_update(edit tx, staff, id)
  revoked = tx.execute_and_count("""
    update {access.accounts_for_staff(staff)} set token_hash = null
    where id = {id} and token_hash is not null
    """)
  if revoked == 0 { return }

  record(edit tx, manager, :token_revoked, "The token of {account.name} (account {id}) was revoked")
}

// Locks the account's company, if it has one. The account's own writes lock its company and then
// its row, so changing the row first could deadlock with one.
fn find_for_update(edit tx: Tx, staff: Staff<Bearer>, id: AccountId) -> (Account, Manager?) {
  account = error.found(tx.find<Account>(access.accounts_for_staff(staff), id))
  company_id = account.company_id else return (account, none)
  (account, access.staff_acting_for(edit tx, staff, company_id))
}

// Only a company has a history, so nothing is recorded about a network account.
fn record(edit tx: Tx, manager: Manager?, event: Event, summary: Str) {
  history.record(edit tx, manager else return, [Happening { event, summary }])
}
