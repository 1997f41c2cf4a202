// Which replacements a company may name. Each side's are judged without the other's, so a refusal
// can't give those away.
import error
import sql { Row }
import server/db { Tx }
import ./access { ResourceId, ShopId, Viewer }
import ./assembly { Contents }
import ./fields { Kind }
import ./links { max_links_of_shop }
import ./replacements { Pair, Replacement }
import ./untangling { Side }

const max_replacements = 2000

data Candidate is Row { id: ResourceId, kind: Kind, is_active: Bool }

// The company's own attendants and devices among those that it names, and the links that the shops
// which it names have now.
data Facts { own: List<Candidate>, links: List<Pair> }

type Fault = too_many | repeated | wrong_shop | unknown | sent_away | serving | inactive | shop_full

// `at` is the pair's place in the list.
data Refusal { fault: Fault, at: Int }

// The company that names replacements. Until the handover, the shops are the seller's.
pub type Namer {
  pub readonly side: Side,
  pub readonly company: Viewer,
  pub readonly seller: Viewer,
}

pub fn as_seller(seller: Viewer) -> Namer { Namer { side: :seller, company: seller, seller } }

pub fn as_buyer(buyer: Viewer, seller: Viewer) -> Namer {
  Namer { side: :buyer, company: buyer, seller }
}

// Returns the replacements to save, or refuses them. The contents have to be up to date.
pub fn vet(edit tx: Tx, namer: Namer, contents: Contents, wanted: [Pair]) -> List<Replacement> {
  if wanted.is_empty() { return [] }
  facts = read_facts(edit tx, namer, contents, wanted)
  judge(namer.side, contents, facts, wanted) catch refusal { fail refusal.as_error() }
}

// Returns whether these would be refused if they were named now.
pub fn would_refuse(edit tx: Tx, namer: Namer, contents: Contents, named: [Replacement]) -> Bool {
  claim if succeeds and not result and not named.is_empty() {
    any judge(side, shown, _, wanted) returned _ {
      side == namer.side and identical(shown, contents) and wanted == named.map(each => each.pair())
    }
  }

  if named.is_empty() { return false }
  wanted = named.map(each => each.pair())
  facts = read_facts(edit tx, namer, contents, wanted)
  _ = judge(namer.side, contents, facts, wanted) catch _ { return true }
  false
}

// Returns the attendants and devices among these that can no longer be linked as they were named.
// `current` is the offer as it would be assembled now.
pub fn find_spoiled(
  edit tx: Tx,
  namer: Namer,
  offered: Contents,
  current: Contents,
  named: [Replacement],
) -> List<ResourceId> {
  claim if succeeds {
    every id in result {
      any each in named { each.resource_id == id }
    }
  }

  if named.is_empty() { return [] }
  wanted = named.map(each => each.pair())
  facts = read_facts(edit tx, namer, offered, wanted)
  spoiled(namer.side, offered, current, facts, wanted).map(pair => pair.resource_id)
}

fn Refusal.as_error(self) -> error.Error {
  match @fault {
    :too_many => error.bad_request("a company may name at most {max_replacements} replacements")
    :repeated => error.bad_request("replacements[{@at}] repeats an earlier one")
    :unknown => error.not_found("replacements[{@at}]: you have no such attendant or device")
    :wrong_shop =>
      error.new(422, "replacements[{@at}]: you may not name that shop", code: "bad_replacement")
    :sent_away => error.new(422, "replacements[{@at}] goes to the buyer", code: "bad_replacement")
    :serving =>
      error.new(422, "replacements[{@at}] already serves that shop", code: "bad_replacement")
    :inactive => error.conflict("replacements[{@at}] is inactive", code: "inactive")
    :shop_full => error.conflict(
      "replacements[{@at}]: a shop has at most {max_links_of_shop} attendants and devices",
      code: "shop_full",
    )
  }
}

// This reads the links only of shops that the offer shows. While it's up to date, its limit covers
// them.
fn read_facts(edit tx: Tx, namer: Namer, contents: Contents, wanted: [Pair]) -> Facts {
  named = Set.of(wanted.map(pair => pair.shop_id))
  shop_ids = contents.shops.map(shop => shop.id).filter(id => named.has(id))
  Facts {
    own: tx.all<Candidate>("""
      select id, kind, is_active from {namer.company.resources()}
      where id = any({wanted.map(pair => pair.resource_id)})
      """),
    links: tx.all<Pair>(
      "select shop_id, resource_id from {namer.seller.links()} where shop_id = any({shop_ids})"
    ),
  }
}

spec fn is_sent(contents: Contents, id: ResourceId) -> Bool {
  any resource in contents.resources { resource.id == id and resource.goes_to is :buyer }
}

// The shop and the resource both end up with this side, and the link is a new one.
spec fn may_name(side: Side, contents: Contents, facts: Facts, pair: Pair) -> Bool {
  (any shop in contents.shops { shop.id == pair.shop_id and shop.goes_to == side })
    and not facts.links.has(pair)
    and if is_sent(contents, pair.resource_id) {
      side is :buyer
    } else {
      any each in facts.own { each.id == pair.resource_id and each.is_active }
    }
}

spec fn has_one_row_for_each_id(facts: Facts) -> Bool {
  every a in facts.own, b in facts.own { a.id != b.id or a == b }
}

spec fn links_kept(side: Side, contents: Contents, links: [Pair], shop_id: ShopId) -> Int {
  links.count(
    link => link.shop_id == shop_id and is_sent(contents, link.resource_id) == (side is :buyer)
  )
}

spec fn links_after(
  side: Side,
  contents: Contents,
  links: [Pair],
  added: [Pair],
  shop_id: ShopId,
) -> Int {
  links_kept(side, contents, links, shop_id) + added.count(each => each.shop_id == shop_id)
}

// Returns the pairs with their kinds, by shop and then by resource.
fn judge(side: Side, contents: Contents, facts: Facts, wanted: [Pair]) -> List<Replacement> {
  claim if succeeds {
    wanted.size <= 2000 and result.size == wanted.size and every pair: Pair {
      wanted.has(pair) == any each in result { each.pair() == pair }
    }
  }

  claim if succeeds {
    every pair in wanted { may_name(side, contents, facts, pair) }
  }

  claim if succeeds {
    every i in 0..wanted.size, j in 0..i { wanted[i] != wanted[j] }
  }

  claim if succeeds {
    every pair in wanted {
      links_after(side, contents, facts.links, wanted, pair.shop_id) <= 100
    }
  }

  // It refuses for no other reason.
  claim if fails and has_one_row_for_each_id(facts) {
    wanted.size > 2000
      or (any i in 0..wanted.size, j in 0..i { wanted[i] == wanted[j] })
      or any pair in wanted {
        not may_name(side, contents, facts, pair)
          or links_after(side, contents, facts.links, wanted, pair.shop_id) > 100
      }
  }

  if wanted.size > max_replacements { fail Refusal { fault: :too_many, at: max_replacements } }
  if first_repeat(wanted) is some(at) { fail Refusal { fault: :repeated, at } }

  named = identify(side, contents, facts, wanted)
  if last_overfull(side, contents, facts.links, wanted) is some(at) {
    fail Refusal { fault: :shop_full, at }
  }

  named.sorted_by(each => (each.shop_id, each.resource_id))
}

fn first_repeat(wanted: [Pair]) -> Int? {
  claim (result is none) == every i in 0..wanted.size, j in 0..i { wanted[i] != wanted[j] }

  var seen = Set<Pair>()
  for at, pair in wanted {
    invariant every each: Pair { seen.has(each) == wanted[..at].has(each) }

    if seen.has(pair) { return at }
    seen.add(pair)
  }

  none
}

// Finds each pair's kind, and refuses any that the side may not name.
fn identify(side: Side, contents: Contents, facts: Facts, wanted: [Pair]) -> List<Replacement> {
  claim if succeeds {
    result.size == wanted.size and every at, pair in wanted {
      result[at].pair() == pair and may_name(side, contents, facts, pair)
    }
  }

  claim if fails and has_one_row_for_each_id(facts) {
    any pair in wanted { not may_name(side, contents, facts, pair) }
  }

  shop_ids = Set.of(contents.shops.filter(shop => shop.goes_to == side).map(shop => shop.id))
  sent = sent_by(contents)
  own = Map.of(facts.own, each => (each.id, each))
  linked = Set.of(facts.links)

  var named = List<Replacement>()
  for at, pair in wanted {
    Pair { shop_id, resource_id } = pair
    if not shop_ids.has(shop_id) { fail Refusal { fault: :wrong_shop, at } }
    if side is :seller and sent.has(resource_id) { fail Refusal { fault: :sent_away, at } }

    candidate = sent.get(resource_id)
      else own.get(resource_id)
      else fail Refusal { fault: :unknown, at }
    if linked.has(pair) { fail Refusal { fault: :serving, at } }
    if not candidate.is_active { fail Refusal { fault: :inactive, at } }
    named.push(Replacement { shop_id, resource_id, kind: candidate.kind })
  }

  named
}

// Finds the last pair whose shop would have too many links.
fn last_overfull(side: Side, contents: Contents, links: [Pair], wanted: [Pair]) -> Int? {
  claim (result is none) == every pair in wanted {
    links_after(side, contents, links, wanted, pair.shop_id) <= 100
  }

  sizes = count_by_shop(keeping(side, contents, links) + wanted)
  wanted.find_last_where(pair => sizes[pair.shop_id] > max_links_of_shop)
}

// Returns the pairs whose resource is inactive, sold or already serving, or whose shop would have
// too many links. If one that the offer sends is inactive or sold, its own entry shows that.
fn spoiled(
  side: Side,
  offered: Contents,
  current: Contents,
  facts: Facts,
  wanted: [Pair],
) -> List<Pair> {
  claim every pair: Pair {
    result.has(pair)
      == (wanted.has(pair)
        and (not is_sent(offered, pair.resource_id)
            and not (any each in facts.own { each.id == pair.resource_id and each.is_active })
          or facts.links.has(pair)
          or links_after(
            side,
            current,
            facts.links.filter(link => not wanted.has(link)),
            wanted,
            pair.shop_id,
          ) > 100))
  }

  sent = sent_by(offered)
  active = Set.of(facts.own.filter(each => each.is_active).map(each => each.id))
  linked = Set.of(facts.links)

  // A replacement that already serves its shop is still only one link.
  named = Set.of(wanted)
  others = facts.links.filter(link => not named.has(link))
  sizes = count_by_shop(keeping(side, current, others) + wanted)

  prove every id: ResourceId {
    active.has(id) == any each in facts.own { each.id == id and each.is_active }
  }

  prove others == facts.links.filter(link => not wanted.has(link))
  prove every pair in wanted {
    sizes[pair.shop_id] == links_after(side, current, others, wanted, pair.shop_id)
  }

  wanted.filter(pair => {
    not (sent.has(pair.resource_id) or active.has(pair.resource_id))
      or linked.has(pair)
      or sizes[pair.shop_id] > max_links_of_shop
  })
}

// A shop keeps the links whose resources end up on its own side.
fn keeping(side: Side, contents: Contents, links: [Pair]) -> List<Pair> {
  sent = sent_by(contents)
  links.filter(link => sent.has(link.resource_id) == (side is :buyer))
}

fn count_by_shop(links: [Pair]) -> Map<ShopId, Int> {
  claim every id: ShopId {
    (result.get(id) else 0) == links.count(link => link.shop_id == id)
  }

  var sizes = Map<ShopId, Int>()
  for link in links { sizes.increment(link.shop_id) }
  sizes
}

// Whatever is sent serves a shop, so it's active.
fn sent_by(contents: Contents) -> Map<ResourceId, Candidate> {
  claim every id: ResourceId { result.has(id) == is_sent(contents, id) }
  claim every _, candidate in result { candidate.is_active }

  Map.of(
    contents.resources.filter(resource => resource.goes_to is :buyer),
    resource => (resource.id, Candidate { id: resource.id, kind: resource.kind, is_active: true }),
  )
}
