// Network staff add people's accounts, and hand out and revoke their tokens.
import error
import json { Json }
import sql { Row }
import server/auth
import server/db { Page, Tx }
import server/http { Created, Staff }
import server/row
import server/verbs { Verbs }
import ./access { AccountId, Bearer, CompanyId, Manager, Registrar, Role }
import ./companies
import ./fields { Name, Paging }
import ./history { Event, Happening }

pub fn add_routes(edit router: http.Router<Bearer>) {
  router.change("POST /accounts", add_account)
  router.read("GET /accounts", list_accounts)

  // A token is never stored, so a retry can't be sent the same one. It gets a new one.
  router.change("POST /accounts/:id/token", replace_token, key: :ignored)
  router.change("DELETE /accounts/:id/token", revoke_token)
}

data Account is Json, Row { id: AccountId, name: Text, role: Role, company_id: CompanyId? }

// Any other member of staff could otherwise act as a second one, and so approve a sale alone.
fn check_may_let_in(staff: Staff<Bearer>, role: Role) {
  if role is :network and staff.id.account_id != access.admin_id {
    fail error.forbidden("only account 1 may add network staff, or issue their tokens")
  }
}

// The role has to be sent, so that leaving out the company can't make someone network staff.
data NewAccount is Json { name: Name, role: Role, company_id: CompanyId? = none }

fn add_account(staff: Staff<Bearer>, edit tx: Tx, new: NewAccount) -> Created<Account> {
  if (new.role is :company) != (new.company_id is not none) {
    fail error.bad_request("send a company_id for the role company, and for no other")
  }

  check_may_let_in(staff, new.role)
  registrar = access.as_registrar(edit tx, staff)
  if new.company_id is some(id) { _ = companies.find(edit tx, id) }
  Created(row.required(tx.execute_one<Account>("""
    insert into {registrar.accounts()} (name, role, company_id)
    values ({new.name}, {new.role}, {new.company_id}) returning id, name, role, company_id
    """)))
}

fn list_accounts(staff: Staff<Bearer>, paging: Paging) -> Page<Account> {
  db.page<Account>(access.accounts_for_staff(staff), "id", paging.page())
}

// The account's last token stops working.
fn replace_token(staff: Staff<Bearer>, edit tx: Tx, id: AccountId) -> http.Response {
  account = find(edit tx, staff, id)
  check_may_let_in(staff, account.role)
  if id == access.admin_id {
    fail error.forbidden("only ADMIN_TOKEN may act as account 1")
  }

  registrar = access.as_registrar(edit tx, staff, changing: id)
  managers = lock_companies(edit tx, registrar, [account])
  token = auth.new_token()
  tx.must_change("""
    update {registrar.accounts()}
    set token_hash = {token.hash}, token_issued_by = {registrar.account_id} where id = {id}
    """)

  record(edit tx, managers, [account], :token_issued, name => "A token was issued for {name}")
  http.json_with_token(201, "token", token)
}

// The tokens that a member of staff issued go too, since they may have kept those.
fn revoke_token(staff: Staff<Bearer>, edit tx: Tx, id: AccountId) {
  _ = find(edit tx, staff, id)
  if id == access.admin_id { return }

  // They can issue no more once their own token is locked.
  registrar = access.as_registrar(edit tx, staff, changing: id)
  holders =
    registrar.accounts().where("token_hash is not null and (id = {id} or token_issued_by = {id})")
  found = tx.all<Account>("select * from {holders}")
  managers = lock_companies(edit tx, registrar, found)
  revoked = tx.execute_all<Account>("""
    update {holders} set token_hash = null returning id, name, role, company_id
    """)

  in_order = revoked.sorted_by(account => account.id)
  record(edit tx, managers, in_order, :token_revoked, name => "The token of {name} was revoked")
}

fn find(edit tx: Tx, staff: Staff<Bearer>, id: AccountId) -> Account {
  error.found(tx.find<Account>(access.accounts_for_staff(staff), id))
}

// An account's own writes lock its company and then its row, so changing the row first could
// deadlock with one. A handover locks its two companies in this order too.
fn lock_companies(
  edit tx: Tx,
  registrar: Registrar,
  accounts: [Account],
) -> Map<CompanyId, Manager> {
  var managers = Map<CompanyId, Manager>()
  for id in Set.of(accounts.filter_map(account => account.company_id)).keys().sorted() {
    managers[id] = registrar.lock_and_manage(edit tx, id)
  }

  managers
}

// Only a company has a history, so nothing is recorded about a network account.
fn record(
  edit tx: Tx,
  managers: Map<CompanyId, Manager>,
  accounts: [Account],
  event: Event,
  summary_of: fn(Str) -> Text,
) {
  history.record_across(edit tx, accounts.filter_map(account => {
    summary = summary_of("{account.name} (account {account.id})")
    (managers[try account.company_id], Happening { event, summary })
  }))
}
