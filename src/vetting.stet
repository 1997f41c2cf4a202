// Which replacements a company may name. Each side's are judged without the other's, so a refusal
// can't give those away.
import sql { Row }
import ./access { ResourceId, ShopId }
import ./assembly { Contents }
import ./fields { Kind }
import ./links { max_links_of_shop }
import ./replacements { Pair, Replacement }
import ./untangling { Side }

const max_replacements = 2000

data Candidate is Row { id: ResourceId, kind: Kind, is_active: Bool }

// The company's own attendants and devices among those that it names, and the links that the shops
// which it names have now.
data Facts { own: List<Candidate>, links: List<Pair> }

type Fault = too_many | repeated | wrong_shop | unknown | sent_away | serving | inactive | shop_full

// `at` is the pair's place in the list.
data Refusal { fault: Fault, at: Int }

// Returns the pairs with their kinds, by shop and then by resource. The contents have to be up to
// date.
fn judge(side: Side, contents: Contents, facts: Facts, wanted: [Pair]) -> List<Replacement> {
  if wanted.size > max_replacements { fail Refusal { fault: :too_many, at: max_replacements } }

  shop_ids = Set.of(contents.shops.filter(shop => shop.goes_to == side).map(shop => shop.id))
  sent = sent_by(contents)
  own = Map.of(facts.own, each => (each.id, each))
  linked = Set.of(facts.links)

  // A shop keeps the links whose resources end up on its own side.
  var sizes = Map<ShopId, Int>()
  for link in facts.links {
    if sent.has(link.resource_id) == (side is :buyer) { sizes.increment(link.shop_id) }
  }

  var seen = Set<Pair>(), named = List<Replacement>()
  for at, pair in wanted {
    Pair { shop_id, resource_id } = pair
    if seen.has(pair) { fail Refusal { fault: :repeated, at } }
    if not shop_ids.has(shop_id) { fail Refusal { fault: :wrong_shop, at } }
    if side is :seller and sent.has(resource_id) { fail Refusal { fault: :sent_away, at } }

    candidate = sent.get(resource_id)
      else own.get(resource_id)
      else fail Refusal { fault: :unknown, at }
    if linked.has(pair) { fail Refusal { fault: :serving, at } }
    if not candidate.is_active { fail Refusal { fault: :inactive, at } }
    if (sizes.get(shop_id) else 0) >= max_links_of_shop { fail Refusal { fault: :shop_full, at } }

    sizes.increment(shop_id)
    seen.add(pair)
    named.push(Replacement { shop_id, resource_id, kind: candidate.kind })
  }

  named.sorted_by(each => (each.shop_id, each.resource_id))
}

// Whatever is sent serves a shop, so it's active.
fn sent_by(contents: Contents) -> Map<ResourceId, Candidate> {
  Map.of(
    contents.resources.filter(resource => resource.goes_to is :buyer),
    resource => (resource.id, Candidate { id: resource.id, kind: resource.kind, is_active: true }),
  )
}
