// The companies that manage shops. Network staff add them.
import error
import json { Json }
import sql { Row }
import server/db { Tx }
import server/http { Created, Staff }
import server/verbs { Verbs }
import ./access { CompanyId }
import ./fields { Name }

pub fn add_routes(edit router: http.Router<Text>) { router.change("POST /companies", add_company) }

data Company is Json, Row { id: CompanyId, name: Text }
data NewCompany is Json { name: Name }

fn add_company(staff: Staff<Text>, edit tx: Tx, new: NewCompany) -> Created<Company> {
  added = tx.execute_one<Company>("""
    insert into {access.companies_for_staff(staff)} (name) values ({new.name})
    on conflict (name) do nothing returning *
    """)
  Created(added else fail error.conflict("another company has that name", code: "name_taken"))
}
