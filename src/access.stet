// Who is calling, and which rows they may reach. A statement takes each table from one of these
// functions, so a handler can't forget whose the rows are.

import keys
import sql
import server/auth
import server/http { Staff }
import server/row_ids { Id }
import server/tables

// ## Callers

// In order of rank, since the library knows a role by its number.
pub type Role = company | network

const admin_id: Str = "1"

// The admin's token is a setting.
pub fn sign_in(request: http.SignInRequest, admin_token: keys.Key) -> auth.SignIn<Text> {
  proof = auth.verify_key("ADMIN_TOKEN", request.bearer(), admin_token) catch e {
    return auth.key_unavailable(e)
  }

  auth.by_proof_lookup(proof, _ => :found(copy admin_id, Int(Role.network)))
}

// ## Companies

pub type Companies {}
pub type CompanyId = Id<Companies>
Companies is tables.Shared { name = "company" }

pub Companies is row_ids.Table {
  Key = Int
  fn column() -> row_ids.Column { Companies.whole().ids_in("id") }
}

pub fn companies_for_staff(_: Staff<Text>) -> sql.Writable<Companies, sql.Everyone> {
  Companies.rows()
}
