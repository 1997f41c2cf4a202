// Who is calling, and which rows they may reach. A statement takes each table from one of these
// functions, so a handler can't forget whose the rows are.

import error
import json { Json }
import keys
import sql { Row }
import server/auth
import server/db { Tx }
import server/http { SignedIn, Staff }
import server/row
import server/row_ids { Id }
import server/tables
import server/verbs

// ## Callers

// In order of rank, since the library knows a role by its number.
pub type Role = company | network
pub Role is Json
pub Role is Row

// A migration adds this account, which is network staff.
pub const admin_id = AccountId(1)

// What a request's token says of whoever sent it. The issuer is read along with the token, since
// the account may have another by the time that the request is handled. ADMIN_TOKEN has no hash.
pub data Bearer { account_id: AccountId, token_issued_by: AccountId, token_hash: [u8; 32]? }

fn Bearer.id(self) -> Text { "{@account_id}" }

data TokenOwner is Row { id: AccountId, role: Role, token_issued_by: AccountId? }

// The admin's token is a setting. Every other is stored, as its hash.
pub fn sign_in(request: http.SignInRequest, admin_token: keys.Key) -> auth.SignIn<Bearer> {
  proof = auth.verify_key("ADMIN_TOKEN", request.bearer(), admin_token) catch e {
    return auth.key_unavailable(e)
  }

  if proof is not none {
    admin = Bearer { account_id: admin_id, token_issued_by: admin_id, token_hash: none }
    return auth.by_proof_lookup_with_id(proof, _ => :found(admin, Int(Role.network)), Bearer.id)
  }

  auth.by_hash_with_id(request.bearer(), hash => bearer_of(hash), Bearer.id)
}

fn bearer_of(token_hash: [u8; 32]) -> auth.LookupResult<Bearer> {
  // Whatever the database holds, only ADMIN_TOKEN acts as account 1.
  claim if succeeds and result is :found(bearer, _) { bearer.account_id != AccountId(1) }

  owner = Accounts.whole().find_by_token<TokenOwner>("token_hash", token_hash) else return :unknown
  if owner.id == admin_id { return :unknown }

  token_issued_by = owner.token_issued_by else panic("the database gives every token an issuer")
  :found(Bearer { account_id: owner.id, token_issued_by, token_hash }, Int(owner.role))
}

// Refuses a token that has been revoked or replaced since it signed in. A write calls this once it
// has a lock that those have to wait for, so the token then lasts until the commit. That's the
// company's lock for its people, and `keep_token` for network staff.
pub fn check_token(edit tx: Tx, bearer: Bearer) {
  hash = bearer.token_hash else return
  holder = tx.one<AccountId>("select id from {Accounts.rows()} where token_hash = {hash}")
  if holder is none { fail error.new(401, "sign in to do this") }
}

// The key of an account's advisory lock is its id plus this, which keeps it apart from other locks.
// A row's lock wouldn't do, since overlapping writes could share that for ever.
const token_locks = 7_300_000_000_000_000_000

// Keeps others from changing the account's token until the commit. Its own writes don't take turns.
fn keep_token(edit tx: Tx, id: AccountId) {
  _ = tx.one<Text>("select pg_advisory_xact_lock_shared({token_locks}::bigint + {id})")
}

// Waits for whoever is keeping or changing the account's token, and holds them off until the
// commit.
fn lock_token(edit tx: Tx, id: AccountId) {
  _ = tx.one<Text>("select pg_advisory_xact_lock({token_locks}::bigint + {id})")
}

// Someone who reads the register. Network staff have no company, and may read every company's.
pub check Viewer { pub account_id: AccountId, pub company_id: CompanyId? }

data Employment is Row { id: AccountId, company_id: CompanyId? }

fn viewer_of(edit tx: Tx, by: SignedIn<Bearer>) -> Viewer {
  account =
    tx.find<Employment>(Accounts.rows(), by.id.account_id) else panic("an account is never deleted")
  Viewer { account_id: account.id, company_id: account.company_id }
}

pub Viewer is verbs.Caller<Bearer> {
  checks = ["account"]
  may_write = false  // Nothing keeps their token from being revoked.
  fn admit(take by: SignedIn<Bearer>, _given: (), edit tx: Tx) -> Viewer { viewer_of(edit tx, by) }
}

// Someone who approves, revises or cancels an offer. Their token is checked once its parties are
// locked, by `offers.find_for_update`.
pub check Decider { pub viewer: Viewer, pub bearer: Bearer }

pub Decider is verbs.Caller<Bearer> {
  checks = ["account"]

  fn admit(take by: SignedIn<Bearer>, _given: (), edit tx: Tx) -> Decider {
    claim if succeeds { result.bearer == by.id }
    claim if succeeds and result.viewer.company_id is none {
      keep_token(id: by.id.account_id) returned _
    }

    viewer = viewer_of(edit tx, by)
    if viewer.company_id is none { keep_token(edit tx, by.id.account_id) }
    Decider { viewer, bearer: by.id }
  }
}

// Someone who may change one company's register. Their transaction has locked the company, so
// nobody else changes it until they commit.
pub check Manager { pub account_id: AccountId, pub company_id: CompanyId }

pub Manager is verbs.Caller<Bearer> {
  checks = ["company"]

  fn admit(take by: SignedIn<Bearer>, _given: (), edit tx: Tx) -> Manager {
    claim if succeeds { lock_company(id: result.company_id) returned _ }
    claim after lock_company(_, _) returned _ { fails or check_token(bearer: by.id) returned _ }

    viewer = viewer_of(edit tx, by)
    company_id = viewer.company_id else fail error.forbidden("only a company's people may do that")
    lock_company(edit tx, company_id)
    check_token(edit tx, by.id)
    Manager { account_id: viewer.account_id, company_id }
  }
}

pub fn Manager.as_viewer(self) -> Viewer {
  Viewer { account_id: @account_id, company_id: @company_id }
}

// Lets a party to an offer read the seller's or the buyer's register, to see whether the offer is
// up to date. This checks nothing, so package.stet limits who may call it.
pub fn Viewer.looking_at(self, company_id: CompanyId) -> Viewer {
  Viewer { account_id: @account_id, company_id }
}

// Lets a party to an offer change the seller's or the buyer's register, to do what its decision
// calls for. This checks and locks nothing, so package.stet limits who may call it.
pub fn Viewer.acting_for(self, company_id: CompanyId) -> Manager {
  Manager { account_id: @account_id, company_id }
}

// A member of network staff who may change companies and accounts. Their token works, and nobody
// else can revoke or replace it until they commit.
pub check Registrar { pub account_id: AccountId }

// To change an account's token, name it in `changing`. Call this before locking any company. Tokens
// are locked in the order of their accounts, so staff who revoke each other can't deadlock.
pub fn as_registrar(edit tx: Tx, staff: Staff<Bearer>, changing: AccountId? = none) -> Registrar {
  claim if succeeds { keep_token(id: staff.id.account_id) returned _ }
  claim if succeeds and changing is some(id) { lock_token(id: id) returned _ }
  claim after keep_token(_, _) returned _ { fails or check_token(bearer: staff.id) returned _ }

  own_id = staff.id.account_id
  if changing is some(id) and id <= own_id { lock_token(edit tx, id) }
  keep_token(edit tx, own_id)
  if changing is some(id) and id > own_id { lock_token(edit tx, id) }
  check_token(edit tx, staff.id)
  Registrar { account_id: own_id }
}

// Lets network staff add to a company's history. It would let them change its register too, so
// package.stet limits who may call it.
pub fn Registrar.acting_for(self, edit tx: Tx, company_id: CompanyId) -> Manager {
  claim if succeeds { lock_company(id: result.company_id) returned _ }

  lock_company(edit tx, company_id)
  Manager { account_id: @account_id, company_id }
}

// ## Companies

pub type Companies {}
pub type CompanyId = Id<Companies>
Companies is tables.Shared { name = "company" }

pub Companies is row_ids.Table {
  Key = Int
  fn column() -> row_ids.Column { Companies.whole().ids_in("id") }
}

// Anyone who's signed in may see the companies' names, as a seller has to name its buyer.
pub fn companies() -> sql.Rows<Companies> { Companies.rows().read_only() }

pub fn Registrar.companies(self) -> sql.Writable<Companies, sql.Everyone> { Companies.rows() }

// Waits until nobody else is changing the company's register, and keeps others out until the
// commit. What was read before the wait may have changed. In a snapshot this does nothing, and the
// library does admit a caller in one, before it reads a large body.
pub fn lock_company(edit tx: Tx, id: CompanyId) { _ = tx.one<Text>("select lock_company({id})") }

// ## Accounts

pub type Accounts {}
pub type AccountId = Id<Accounts>

Accounts is tables.Shared {
  name = "account"
  fixed = ["role", "company_id"]
}

pub Accounts is row_ids.Table {
  Key = Int
  fn column() -> row_ids.Column { Accounts.whole().ids_in("id") }
}

pub fn accounts_for_staff(_: Staff<Bearer>) -> sql.Rows<Accounts> { Accounts.rows().read_only() }

pub fn Registrar.accounts(self) -> sql.Writable<Accounts, sql.Everyone> { Accounts.rows() }

// ## Branches

pub type Branches {}
pub type BranchId = Id<Branches>

Branches is tables.Shared {
  name = "branch"
  fixed = ["company_id"]
}

pub Branches is row_ids.Table {
  Key = Int
  fn column() -> row_ids.Column { Branches.whole().ids_in("id") }
}

pub fn Viewer.branches(self) -> sql.Rows<Branches> {
  rows = Branches.rows().read_only()
  if @company_id is some(id) { rows.where("company_id = {id}") } else { rows }
}

pub fn Manager.branches(self) -> sql.Writable<Branches, sql.Everyone> {
  Branches.rows().restrict_to("company_id = {@company_id}")
}

// ## Whose a shop, a resource or a link is

type Ownership {}

// Postgres can neither estimate this nor use an index for it, so a statement goes by the ids that
// it names. Given a plain `=`, it takes a company that it hasn't analyzed to have one row, and may
// read all of that company's rows for each one that it wants. The `all_` functions do have a plain
// `=`, so they're only for going through a company's rows, as a list does.
fn belongs_to(id: CompanyId) -> sql.Fragment<Ownership> { "coalesce(company_id = {id}, false)" }

// ## Shops

pub type Shops {}
pub type ShopId = Id<Shops>
Shops is tables.Shared { name = "shop" }

pub Shops is row_ids.Table {
  Key = Int
  fn column() -> row_ids.Column { Shops.whole().ids_in("id") }
}

pub fn Viewer.shops(self) -> sql.Rows<Shops> {
  rows = Shops.rows().read_only()
  if @company_id is some(id) { rows.where("{belongs_to(id)}") } else { rows }
}

pub fn Viewer.all_shops(self) -> sql.Rows<Shops> {
  rows = Shops.rows().read_only()
  if @company_id is some(id) { rows.where("company_id = {id}") } else { rows }
}

pub fn Manager.shops(self) -> sql.Writable<Shops, sql.Everyone> {
  Shops.rows().restrict_to("{belongs_to(@company_id)}")
}

// ## Attendants and devices

pub type Resources {}
pub type ResourceId = Id<Resources>

Resources is tables.Shared {
  name = "resource"
  fixed = ["kind", "serial", "is_old_duplicate"]
}

pub Resources is row_ids.Table {
  Key = Int
  fn column() -> row_ids.Column { Resources.whole().ids_in("id") }
}

pub fn Viewer.resources(self) -> sql.Rows<Resources> {
  rows = Resources.rows().read_only()
  if @company_id is some(id) { rows.where("{belongs_to(id)}") } else { rows }
}

pub fn Viewer.all_resources(self) -> sql.Rows<Resources> {
  rows = Resources.rows().read_only()
  if @company_id is some(id) { rows.where("company_id = {id}") } else { rows }
}

pub fn Manager.resources(self) -> sql.Writable<Resources, sql.Everyone> {
  Resources.rows().restrict_to("{belongs_to(@company_id)}")
}

// ## Links between shops and resources

pub type Links {}

Links is tables.Shared {
  name = "link"
  fixed = ["shop_id", "resource_id"]
}

pub fn Viewer.links(self) -> sql.Rows<Links> {
  rows = Links.rows().read_only()
  if @company_id is some(id) { rows.where("{belongs_to(id)}") } else { rows }
}

pub fn Manager.links(self) -> sql.Writable<Links, sql.Everyone> {
  Links.rows().restrict_to("{belongs_to(@company_id)}")
}

// ## Offers

pub type Offers {}
pub type OfferId = Id<Offers>

Offers is tables.Shared {
  name = "offer"
  fixed = ["seller_id", "buyer_id"]
}

pub Offers is row_ids.Table {
  Key = Int
  fn column() -> row_ids.Column { Offers.whole().ids_in("id") }
}

// A buyer reaches an offer only while it has the seller's approval.
pub fn Viewer.offers(self) -> sql.Rows<Offers> {
  rows = Offers.rows().read_only()
  id = @company_id else return rows
  rows.where_any(["seller_id = {id}", "buyer_id = {id} and seller_approved_by is not null"])
}

pub fn Manager.offers(self) -> sql.Writable<Offers, sql.Everyone> {
  Offers.rows().restrict_to("seller_id = {@company_id}")
}

// ## History

pub type History {}
History is tables.Shared { name = "history" }

// No entry can turn up later behind one of these, so paging by id misses none. A company's entries
// are committed in order, under its lock. Staff see every company's, so theirs stop short of any
// that's still being written. Read the rows in a snapshot that begins after this call.
pub fn Viewer.history(self) -> sql.Rows<History> {
  rows = History.rows().read_only()
  if @company_id is some(id) { return rows.where("company_id = {id}") }

  settled = row.required(db.one<Int>("select last_settled_history_id()"))
  rows.where("id <= {settled}")
}

pub fn Manager.history(self) -> sql.Writable<History, sql.Everyone> {
  History.rows().restrict_to("company_id = {@company_id}")
}

pub fn histories_of(managers: [Manager]) -> sql.Writable<History, sql.Everyone> {
  History.rows().restrict_to("company_id = any({managers.map(manager => manager.company_id)})")
}

// ## Handovers
// These are the only rows that a statement can move from one company to another.

pub fn Manager.shops_going_to(self, buyer: Manager) -> sql.Writable<Shops, sql.Everyone> {
  Shops.rows()
    .restrict_to("{belongs_to(@company_id)}", after_write: "company_id = {buyer.company_id}")
}

pub fn Manager.resources_going_to(self, buyer: Manager) -> sql.Writable<Resources, sql.Everyone> {
  Resources.rows()
    .restrict_to("{belongs_to(@company_id)}", after_write: "company_id = {buyer.company_id}")
}

pub fn Manager.links_going_to(self, buyer: Manager) -> sql.Writable<Links, sql.Everyone> {
  Links.rows()
    .restrict_to("{belongs_to(@company_id)}", after_write: "company_id = {buyer.company_id}")
}
