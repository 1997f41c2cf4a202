// The companies that manage shops. Network staff add them.
import error
import json { Json }
import sql { Row }
import server/db { Page, Tx }
import server/http { Created, SignedIn, Staff }
import server/verbs { Verbs }
import ./access { Bearer, CompanyId }
import ./fields { Name, Paging }

pub fn add_routes(edit router: http.Router<Bearer>) {
  router.change("POST /companies", add_company)
  router.read("GET /companies", list_companies)
}

pub data Company is Json, Row { id: CompanyId, name: Text }
data NewCompany is Json { name: Name }

fn add_company(staff: Staff<Bearer>, edit tx: Tx, new: NewCompany) -> Created<Company> {
  registrar = access.as_registrar(edit tx, staff)
  added = tx.execute_one<Company>("""
    insert into {registrar.companies()} (name) values ({new.name})
    on conflict (name) do nothing returning *
    """)
  Created(added else fail error.conflict("another company has that name", code: "name_taken"))
}

fn list_companies(_: SignedIn<Bearer>, paging: Paging) -> Page<Company> {
  db.page<Company>(access.companies(), "id", paging.page())
}

pub fn find(edit tx: Tx, id: CompanyId) -> Company {
  tx.find<Company>(access.companies(), id) else fail error.not_found("there's no such company")
}
