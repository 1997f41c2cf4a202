// Assembles what an offer shows, from the seller's register as it is now.
import error
import json { Json }
import sql { Row }
import server/db { Tx }
import server/row
import ./access { BranchId, ResourceId, ShopId, Viewer }
import ./replacements { Replacement }
import ./untangling { Outcome, Outlet, Placement, Posting, Terms }

const max_shops = 1000

// This counts the links of the sold shops, and of every shop that shares a resource with one.
const max_links = 20_000

// A branch that will stop supervising these sold shops. It's shared if it has others too.
pub data Supervision is Json, Row {
  branch_id: BranchId,
  name: Text,
  cut_shop_ids: List<ShopId>,
  is_shared: Bool,
}

// What the parties approve. It's saved with the offer, and never follows a later change to the
// register, so it can't show the seller what the buyer has done since. A trigger in
// database.stet reads its `shops` and `resources` as JSON, to check a handover against them.
// As it's saved, it doesn't count the offer's replacements.
pub data Contents {
  terms: Terms,
  shops: List<Outcome>,
  resources: List<Placement>,
  supervision: List<Supervision>,
}

pub Contents is Json { is_saved = true }

pub fn Contents.counting(take self, named: [Replacement]) -> Contents {
  shops = replacements.outcomes_with(@shops, named)
  Contents { ..self, shops }
}

// Assembles a new offer or revision, and refuses terms that don't make sense.
pub fn propose(edit tx: Tx, seller: Viewer, terms: Terms) -> Contents {
  if not (1 <= terms.sold.size <= max_shops) {
    fail error.bad_request("an offer has 1 to {max_shops} shops")
  }

  if terms.send.has_any(terms.keep) { fail error.bad_request("nothing can be both sent and kept") }

  contents = assemble(edit tx, seller, terms) else fail too_large(edit tx, seller, terms)

  if contents.shops.count(shop => shop.goes_to is :buyer) != terms.sold.size {
    fail error.not_found("you have no such shop")
  }

  involved = Set.of(contents.resources.map(resource => resource.id))
  if not involved.has_all(terms.send) or not involved.has_all(terms.keep) {
    fail error.new(422, "send and keep may only name what serves a sold shop", code: "not_involved")
  }

  contents
}

data Sharer is Row { id: ResourceId, name: Text }

// A single shop can't be split, so its seller is told what to unlink instead.
fn too_large(edit tx: Tx, seller: Viewer, terms: Terms) -> error.Error {
  [shop_id] = terms.sold.keys() else return error.new(
    422,
    "the sale involves over {max_links} links, so split it into several offers",
    code: "too_large",
  )

  busiest = row.required(tx.one<Sharer>("""
    select id, name from {seller.resources()}
    where id in (select link.resource_id from {seller.links()} where link.shop_id = {shop_id})
    order by (select count(*) from {seller.links()} where link.resource_id = resource.id) desc, id
    limit 1
    """))
  refusal = error.new(
    422,
    "the sale involves over {max_links} links, so unlink what the shop shares",
    code: "too_large",
  )
  error.with_sentence(refusal, `starting with {sharer}, which serves the most shops`, [
    ("sharer", "{busiest.name} (id {busiest.id})"),
  ])
}

// Returns whether assembling the offer again would show anything different. `contents` counts the
// replacements, so a change that they make up for doesn't matter. This is only one way for an offer
// to be out of date, and `standings.is_out_of_date` asks about both.
pub fn would_differ(edit tx: Tx, seller: Viewer, contents: Contents, named: [Replacement]) -> Bool {
  claim if succeeds {
    any assemble(_, owner, terms) returned current {
      owner.company_id == seller.company_id
        and terms == contents.terms
        and result == not (current is some(assembled) and assembled.counting(named) == contents)
    }
  }

  current = assemble(edit tx, seller, contents.terms) else return true
  current.counting(named) != contents
}

// Returns none if the sale involves too many links.
pub fn assemble(edit tx: Tx, seller: Viewer, terms: Terms) -> Contents? {
  sold = terms.sold.keys()
  outlets = tx.all<Outlet>("""
    select id, name, is_open from {seller.shops()}
    where id in (
      select unnest({sold}::bigint[])
      union
      select link.shop_id from {seller.links()} where link.resource_id in (
        select link.resource_id from {seller.links()} where link.shop_id = any({sold})))
    order by id
    """)

  nearby = outlets.map(outlet => outlet.id)
  links = tx.one<Int>("select count(*) from {seller.links()} where shop_id = any({nearby})")
  if row.required(links) > max_links { return none }

  postings = tx.all<Posting>("""
    select resource.id, kind, name, staff_code, serial, served.shop_ids
    from {seller.resources()} join (
      select link.resource_id, array_agg(link.shop_id order by link.shop_id) as shop_ids
      from {seller.links()} where link.shop_id = any({nearby}) group by link.resource_id
    ) served on served.resource_id = resource.id
    order by resource.id
    """)

  plan = untangling.untangle(outlets, postings, terms)
  Contents {
    terms,
    shops: plan.shops,
    resources: plan.resources,
    supervision: supervision_of(edit tx, seller, sold),
  }
}

// This reads the branches' shops in one pass, since looking in each branch may read the whole
// table.
fn supervision_of(edit tx: Tx, seller: Viewer, sold: [ShopId]) -> List<Supervision> {
  tx.all<Supervision>("""
    select branch_id,
      (select branch.name from {seller.branches()} where branch.id = shop.branch_id) as name,
      coalesce(array_agg(id order by id) filter (where id = any({sold})), '\{}') as cut_shop_ids,
      bool_or(id <> all({sold})) as is_shared
    from {seller.shops()}
    where branch_id = any(array(
      select shop.branch_id from {seller.shops()} where shop.id = any({sold})))
    group by branch_id order by branch_id
    """)
}
