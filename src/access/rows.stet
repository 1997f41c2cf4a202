// The tables, and which of their rows each kind of caller may reach. A statement takes each table
// from one of these functions.
part of access

// ## Companies

pub type Companies {}
pub type CompanyId = Id<Companies>
Companies is tables.Shared { name = "company" }

pub Companies is row_ids.Table {
  Key = Int
  fn column() -> row_ids.Column { Companies.whole().ids_in("id") }
}

// Anyone who's signed in may see the companies' names, as a seller has to name its buyer.
pub fn companies() -> sql.Rows<Companies> { Companies.rows().read_only() }

pub fn Registrar.companies(self) -> sql.Writable<Companies, sql.Everyone> { Companies.rows() }

// ## Accounts

pub type Accounts {}
pub type AccountId = Id<Accounts>

Accounts is tables.Shared {
  name = "account"
  fixed = ["role", "company_id"]
}

pub Accounts is row_ids.Table {
  Key = Int
  fn column() -> row_ids.Column { Accounts.whole().ids_in("id") }
}

pub fn accounts_for_staff(_: Staff<Bearer>) -> sql.Rows<Accounts> { Accounts.rows().read_only() }

pub fn Registrar.accounts(self) -> sql.Writable<Accounts, sql.Everyone> { Accounts.rows() }

// ## Branches

pub type Branches {}
pub type BranchId = Id<Branches>

Branches is tables.Shared {
  name = "branch"
  fixed = ["company_id"]
}

pub Branches is row_ids.Table {
  Key = Int
  fn column() -> row_ids.Column { Branches.whole().ids_in("id") }
}

pub fn Viewer.branches(self) -> sql.Rows<Branches> {
  rows = Branches.rows().read_only()
  if @company_id is some(id) { rows.where("company_id = {id}") } else { rows }
}

pub fn Manager.branches(self) -> sql.Writable<Branches, sql.Everyone> {
  Branches.rows().restrict_to("company_id = {@company_id}")
}

// ## Whose a shop, a resource or a link is

type Ownership {}

// Postgres can neither estimate this nor use an index for it, so a statement goes by the ids that
// it names. Given a plain `=`, it takes a company that it hasn't analyzed to have one row, and may
// read all of that company's rows for each one that it wants.
fn belongs_to(id: CompanyId) -> sql.Fragment<Ownership> { "coalesce(company_id = {id}, false)" }

// ## Shops

pub type Shops {}
pub type ShopId = Id<Shops>
Shops is tables.Shared { name = "shop" }

pub Shops is row_ids.Table {
  Key = Int
  fn column() -> row_ids.Column { Shops.whole().ids_in("id") }
}

pub fn Viewer.shops(self) -> sql.Rows<Shops> {
  rows = Shops.rows().read_only()
  if @company_id is some(id) { rows.where("{belongs_to(id)}") } else { rows }
}

// These are the same rows as `shops`, but Postgres may go by the company's index. So they're only
// for going through a company's rows, as a list does.
pub fn Viewer.shops_to_scan(self) -> sql.Rows<Shops> {
  rows = Shops.rows().read_only()
  if @company_id is some(id) { rows.where("company_id = {id}") } else { rows }
}

pub fn Manager.shops(self) -> sql.Writable<Shops, sql.Everyone> {
  Shops.rows().restrict_to("{belongs_to(@company_id)}")
}

// ## Attendants and devices

pub type Resources {}
pub type ResourceId = Id<Resources>

Resources is tables.Shared {
  name = "resource"
  fixed = ["kind", "serial", "is_old_duplicate"]
}

pub Resources is row_ids.Table {
  Key = Int
  fn column() -> row_ids.Column { Resources.whole().ids_in("id") }
}

pub fn Viewer.resources(self) -> sql.Rows<Resources> {
  rows = Resources.rows().read_only()
  if @company_id is some(id) { rows.where("{belongs_to(id)}") } else { rows }
}

// These are the same rows as `resources`, for the same use as `shops_to_scan`.
pub fn Viewer.resources_to_scan(self) -> sql.Rows<Resources> {
  rows = Resources.rows().read_only()
  if @company_id is some(id) { rows.where("company_id = {id}") } else { rows }
}

pub fn Manager.resources(self) -> sql.Writable<Resources, sql.Everyone> {
  Resources.rows().restrict_to("{belongs_to(@company_id)}")
}

// ## Links between shops and resources

pub type Links {}

Links is tables.Shared {
  name = "link"
  fixed = ["shop_id", "resource_id"]
}

pub fn Viewer.links(self) -> sql.Rows<Links> {
  rows = Links.rows().read_only()
  if @company_id is some(id) { rows.where("{belongs_to(id)}") } else { rows }
}

pub fn Manager.links(self) -> sql.Writable<Links, sql.Everyone> {
  Links.rows().restrict_to("{belongs_to(@company_id)}")
}

// ## Offers

pub type Offers {}
pub type OfferId = Id<Offers>

Offers is tables.Shared {
  name = "offer"
  fixed = ["seller_id", "buyer_id"]
}

pub Offers is row_ids.Table {
  Key = Int
  fn column() -> row_ids.Column { Offers.whole().ids_in("id") }
}

// A buyer reaches an offer only while it has the seller's approval.
pub fn Viewer.offers(self) -> sql.Rows<Offers> {
  rows = Offers.rows().read_only()
  id = @company_id else return rows
  rows.where_any(["seller_id = {id}", "buyer_id = {id} and seller_approved_by is not null"])
}

pub fn Manager.offers(self) -> sql.Writable<Offers, sql.Everyone> {
  Offers.rows().restrict_to("seller_id = {@company_id}")
}

// ## History

pub type History {}
History is tables.Shared { name = "history" }

// No entry can turn up later behind one of these, so paging by id misses none. A company's entries
// are committed in order, under its lock. Staff see every company's, so theirs stop short of any
// that's still being written. Read the rows in a snapshot that begins after this call.
pub fn Viewer.history(self) -> sql.Rows<History> {
  rows = History.rows().read_only()
  if @company_id is some(id) { return rows.where("company_id = {id}") }

  settled = row.required(db.one<Int>("select last_settled_history_id()"))
  rows.where("id <= {settled}")
}

pub fn Manager.history(self) -> sql.Writable<History, sql.Everyone> {
  History.rows().restrict_to("company_id = {@company_id}")
}

pub fn histories_of(managers: [Manager]) -> sql.Writable<History, sql.Everyone> {
  History.rows().restrict_to("company_id = any({managers.map(manager => manager.company_id)})")
}

// ## Handovers
// These are the only rows that a statement can move from one company to another.

pub fn Manager.shops_going_to(self, buyer: Manager) -> sql.Writable<Shops, sql.Everyone> {
  Shops.rows()
    .restrict_to("{belongs_to(@company_id)}", after_write: "company_id = {buyer.company_id}")
}

pub fn Manager.resources_going_to(self, buyer: Manager) -> sql.Writable<Resources, sql.Everyone> {
  Resources.rows()
    .restrict_to("{belongs_to(@company_id)}", after_write: "company_id = {buyer.company_id}")
}

pub fn Manager.links_going_to(self, buyer: Manager) -> sql.Writable<Links, sql.Everyone> {
  Links.rows()
    .restrict_to("{belongs_to(@company_id)}", after_write: "company_id = {buyer.company_id}")
}
