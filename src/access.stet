// Who is calling, and which rows they may reach. A statement takes each table from one of these
// functions, so a handler can't forget whose the rows are.

import json { Json }
import keys
import sql { Row }
import server/auth
import server/http { Staff }
import server/row_ids { Id }
import server/tables

// ## Callers

// In order of rank, since the library knows a role by its number.
pub type Role = company | network
pub Role is Json
pub Role is Row

// A migration adds this account, which is network staff.
const admin_id: Str = "1"

data TokenOwner is Row { id: Int, role: Role }

// The admin's token is a setting. Every other is stored, as its hash.
pub fn sign_in(request: http.SignInRequest, admin_token: keys.Key) -> auth.SignIn<Text> {
  proof = auth.verify_key("ADMIN_TOKEN", request.bearer(), admin_token) catch e {
    return auth.key_unavailable(e)
  }

  if proof is not none {
    return auth.by_proof_lookup(proof, _ => :found(copy admin_id, Int(Role.network)))
  }

  auth.by_hash(request.bearer(), hash => {
    owner = Accounts.whole().find_by_token<TokenOwner>("token_hash", hash) else return :unknown
    :found("{owner.id}", Int(owner.role))
  })
}

// ## Companies

pub type Companies {}
pub type CompanyId = Id<Companies>
Companies is tables.Shared { name = "company" }

pub Companies is row_ids.Table {
  Key = Int
  fn column() -> row_ids.Column { Companies.whole().ids_in("id") }
}

// Anyone who's signed in may see the companies' names, as a seller has to name its buyer.
pub fn companies() -> sql.Rows<Companies> { Companies.rows().read_only() }

pub fn companies_for_staff(_: Staff<Text>) -> sql.Writable<Companies, sql.Everyone> {
  Companies.rows()
}

// ## Accounts

pub type Accounts {}
pub type AccountId = Id<Accounts>

Accounts is tables.Shared {
  name = "account"
  fixed = ["role", "company_id"]
}

pub Accounts is row_ids.Table {
  Key = Int
  fn column() -> row_ids.Column { Accounts.whole().ids_in("id") }
}

pub fn accounts_for_staff(_: Staff<Text>) -> sql.Writable<Accounts, sql.Everyone> {
  Accounts.rows()
}
