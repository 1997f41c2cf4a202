// A company's branches, each of which supervises some of its shops.
import error
import json { Json }
import sql { Row }
import server/db { Page, Tx }
import server/http { Created }
import server/row
import server/verbs { Verbs }
import ./access { Bearer, BranchId, CompanyId, Manager, Viewer }
import ./fields { Name, Paging }

pub fn add_routes(edit router: http.Router<Bearer>) {
  router.change("POST /branches", add_branch)
  router.query("GET /branches", list_branches)
}

pub data Branch is Json, Row { id: BranchId, company_id: CompanyId, name: Text }
data NewBranch is Json { name: Name }

fn add_branch(manager: Manager, edit tx: Tx, new: NewBranch) -> Created<Branch> {
  Created(row.required(tx.execute_one<Branch>("""
    insert into {manager.branches()} (company_id, name)
    values ({manager.company_id}, {new.name}) returning *
    """)))
}

data Filter is http.Query { company_id: CompanyId? = none }

fn list_branches(viewer: Viewer, edit tx: Tx, filter: Filter, paging: Paging) -> Page<Branch> {
  var rows = viewer.branches()
  if filter.company_id is some(id) { rows = rows.where("company_id = {id}") }
  tx.page<Branch>(rows, "id", paging.page())
}

pub fn find(edit tx: Tx, manager: Manager, id: BranchId) -> Branch {
  tx.find<Branch>(manager.branches(), id) else fail error.not_found("you have no such branch")
}
