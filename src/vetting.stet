// Which replacements a company may name. Each side's are judged without the other's, so a refusal
// can't give those away.
import error
import sql { Row }
import server/db { Tx }
import ./access { ResourceId, ShopId, Viewer }
import ./assembly { Contents }
import ./fields { Kind }
import ./links { max_links_of_shop }
import ./replacements { Pair, Replacement }
import ./untangling { Side }

const max_replacements = 2000

data Candidate is Row { id: ResourceId, kind: Kind, is_active: Bool }

// The company's own attendants and devices among those that it names, and the links that the shops
// which it names have now.
data Facts { own: List<Candidate>, links: List<Pair> }

type Fault = too_many | repeated | wrong_shop | unknown | sent_away | serving | inactive | shop_full

// `at` is the pair's place in the list.
data Refusal { fault: Fault, at: Int }

// The company that names replacements. Until the handover, the shops are the seller's.
pub type Namer { side: Side, company: Viewer, seller: Viewer }

pub fn as_seller(seller: Viewer) -> Namer { Namer { side: :seller, company: seller, seller } }

pub fn as_buyer(buyer: Viewer, seller: Viewer) -> Namer {
  Namer { side: :buyer, company: buyer, seller }
}

// Returns the replacements to save, or refuses them. The contents have to be up to date.
pub fn vet(edit tx: Tx, namer: Namer, contents: Contents, wanted: [Pair]) -> List<Replacement> {
  if wanted.is_empty() { return [] }
  facts = read_facts(edit tx, namer, contents, wanted)
  judge(namer.side, contents, facts, wanted) catch refusal { fail refusal.as_error() }
}

// Returns whether these would be refused if they were named now.
pub fn would_refuse(edit tx: Tx, namer: Namer, contents: Contents, named: [Replacement]) -> Bool {
  if named.is_empty() { return false }
  wanted = named.map(each => each.pair())
  facts = read_facts(edit tx, namer, contents, wanted)
  _ = judge(namer.side, contents, facts, wanted) catch _ { return true }
  false
}

fn Refusal.as_error(self) -> error.Error {
  match @fault {
    :too_many => error.bad_request("a company may name at most {max_replacements} replacements")
    :repeated => error.bad_request("replacements[{@at}] repeats an earlier one")
    :unknown => error.not_found("replacements[{@at}]: you have no such attendant or device")
    :wrong_shop =>
      error.new(422, "replacements[{@at}]: you may not name that shop", code: "bad_replacement")
    :sent_away => error.new(422, "replacements[{@at}] goes to the buyer", code: "bad_replacement")
    :serving =>
      error.new(422, "replacements[{@at}] already serves that shop", code: "bad_replacement")
    :inactive => error.conflict("replacements[{@at}] is inactive", code: "inactive")
    :shop_full => error.conflict(
      "replacements[{@at}]: a shop has at most {max_links_of_shop} attendants and devices",
      code: "shop_full",
    )
  }
}

// This reads the links only of shops that the offer shows, so the offer's limit covers them.
fn read_facts(edit tx: Tx, namer: Namer, contents: Contents, wanted: [Pair]) -> Facts {
  named = Set.of(wanted.map(pair => pair.shop_id))
  shop_ids = contents.shops.map(shop => shop.id).filter(id => named.has(id))
  Facts {
    own: tx.all<Candidate>("""
      select id, kind, is_active from {namer.company.resources()}
      where id = any({wanted.map(pair => pair.resource_id)})
      """),
    links: tx.all<Pair>(
      "select shop_id, resource_id from {namer.seller.links()} where shop_id = any({shop_ids})"
    ),
  }
}

// Returns the pairs with their kinds, by shop and then by resource.
fn judge(side: Side, contents: Contents, facts: Facts, wanted: [Pair]) -> List<Replacement> {
  if wanted.size > max_replacements { fail Refusal { fault: :too_many, at: max_replacements } }

  shop_ids = Set.of(contents.shops.filter(shop => shop.goes_to == side).map(shop => shop.id))
  sent = sent_by(contents)
  own = Map.of(facts.own, each => (each.id, each))
  linked = Set.of(facts.links)

  // A shop keeps the links whose resources end up on its own side.
  var sizes = Map<ShopId, Int>()
  for link in facts.links {
    if sent.has(link.resource_id) == (side is :buyer) { sizes.increment(link.shop_id) }
  }

  var seen = Set<Pair>(), named = List<Replacement>()
  for at, pair in wanted {
    Pair { shop_id, resource_id } = pair
    if seen.has(pair) { fail Refusal { fault: :repeated, at } }
    if not shop_ids.has(shop_id) { fail Refusal { fault: :wrong_shop, at } }
    if side is :seller and sent.has(resource_id) { fail Refusal { fault: :sent_away, at } }

    candidate = sent.get(resource_id)
      else own.get(resource_id)
      else fail Refusal { fault: :unknown, at }
    if linked.has(pair) { fail Refusal { fault: :serving, at } }
    if not candidate.is_active { fail Refusal { fault: :inactive, at } }
    if (sizes.get(shop_id) else 0) >= max_links_of_shop { fail Refusal { fault: :shop_full, at } }

    sizes.increment(shop_id)
    seen.add(pair)
    named.push(Replacement { shop_id, resource_id, kind: candidate.kind })
  }

  named.sorted_by(each => (each.shop_id, each.resource_id))
}

// Whatever is sent serves a shop, so it's active.
fn sent_by(contents: Contents) -> Map<ResourceId, Candidate> {
  Map.of(
    contents.resources.filter(resource => resource.goes_to is :buyer),
    resource => (resource.id, Candidate { id: resource.id, kind: resource.kind, is_active: true }),
  )
}
