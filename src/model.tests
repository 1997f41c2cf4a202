// A plain model of the register, for agreement.tests. It's written from the spec and NOTES.md, and
// calls none of the server's code.
import json { Json }
import ./model_offers { Offer }

// Company n's account is n + 1, and its branches are n and n + 3.
pub type ShopId = Int where 1 <= it <= 4
pub type ResourceId = Int where 1 <= it <= 6

// Caller n's account is n + 1. So 0 is the admin and 1 to 3 are the companies. The last two are
// other network staff.
pub type Caller = Int where 0 <= it <= 5

pub const staff: List<Caller> = [0, 4, 5]

// These have the fields of the server's replies, so that a reply can be read as one.
pub data Shop is Json {
  id: Int,
  company_id: Int,
  name: Text,
  branch_id: Int,
  is_open: Bool = true,
  offer_id: Int? = none,
}

pub data Resource is Json {
  id: Int,
  company_id: Int,
  kind: Text,
  name: Text = "a",
  staff_code: Int? = none,
  is_active: Bool = true,
}

pub data Entry is Json {
  company_id: Int,
  account_id: Int,
  event: Text,
  shop_id: Int? = none,
  resource_id: Int? = none,
  offer_id: Int? = none,
}

pub data Model {
  shops: List<Shop> = [
    Shop { id: 1, company_id: 1, name: "a", branch_id: 1 },
    Shop { id: 2, company_id: 1, name: "a", branch_id: 1 },
    Shop { id: 3, company_id: 1, name: "a", branch_id: 1 },
    Shop { id: 4, company_id: 2, name: "a", branch_id: 2, is_open: false },
  ],
  resources: List<Resource> = [
    Resource { id: 1, company_id: 1, kind: "attendant", staff_code: 1 },
    Resource { id: 2, company_id: 1, kind: "attendant", staff_code: 2 },
    Resource { id: 3, company_id: 1, kind: "device" },
    Resource { id: 4, company_id: 1, kind: "device" },
    Resource { id: 5, company_id: 2, kind: "attendant", staff_code: 1 },
    Resource { id: 6, company_id: 3, kind: "attendant", staff_code: 2 },
  ],
  links: List<(Int, Int)> = [(1, 1), (1, 3), (2, 1), (2, 4), (3, 2), (3, 4), (4, 5)],
  offers: List<Offer> = [],
  issuers: List<Int> = [0, 0, 0, 0, 0, 0],  // Who issued each caller's token.
  history: List<Entry> = [],                // This leaves out the set-up.
}

pub fn Model.shop(self, id: Int) -> read Shop { @shops[id - 1] }
pub fn Model.resource(self, id: Int) -> read Resource { @resources[id - 1] }

pub fn Model.served_by(self, resource: Int) -> List<Int> {
  @links.filter(link => link.1 == resource).map(link => link.0).sorted()
}

pub fn Model.serving(self, shop: Int) -> List<Int> {
  @links.filter(link => link.0 == shop).map(link => link.1).sorted()
}

pub fn Model.needs(self, shop: Int) -> List<Text> {
  kinds: List<Text> = ["attendant", "device"]
  kinds.filter(kind => not @serving(shop).any(id => @resource(id).kind == kind))
}

fn Model.close_short_shops(edit self) {
  for id in 1..=@shops.size {
    if not @needs(id).is_empty() { @shops[id - 1].is_open = false }
  }
}

// ## History

// Records how the register differs from `before`, for whichever company owns each row.
pub fn Model.record_changes(edit self, before: Model, account_id: Int, offer_id: Int? = none) {
  var changes = List<(Int, Text, Int?, Int?)>()
  for shop in @shops {
    was = before.shop(shop.id)
    var events = List<Text>()
    if shop.company_id != was.company_id {
      changes.push((was.company_id, "shop_left", shop.id, none))
      events.push("shop_arrived")
      for id in @serving(shop.id).filter(each => before.links.has((shop.id, each))) {
        changes.push((shop.company_id, "linked", shop.id, id))
      }
    } else if shop.branch_id != was.branch_id {
      events.push("branch_changed")
    }

    if shop.name != was.name { events.push("shop_renamed") }
    if shop.is_open and not was.is_open { events.push("shop_opened") }
    if was.is_open and not shop.is_open { events.push("shop_closed") }
    for event in events { changes.push((shop.company_id, event, shop.id, none)) }
  }

  for resource in @resources {
    was = before.resource(resource.id)
    var events = List<Text>()
    if resource.company_id != was.company_id {
      changes.push((was.company_id, "resource_left", none, resource.id))
      events.push("resource_arrived")
    }

    if resource.name != was.name { events.push("resource_renamed") }
    if resource.staff_code != was.staff_code { events.push("renumbered") }
    if resource.is_active and not was.is_active { events.push("resource_activated") }
    if was.is_active and not resource.is_active { events.push("resource_deactivated") }
    for event in events {
      changes.push((resource.company_id, event, none, resource.id))
    }
  }

  for (shop, resource) in @links.filter(link => not before.links.has(link)) {
    changes.push((@shop(shop).company_id, "linked", shop, resource))
  }

  for (shop, resource) in before.links.filter(link => not @links.has(link)) {
    changes.push((before.shop(shop).company_id, "unlinked", shop, resource))
  }

  for (company_id, event, shop_id, resource_id) in changes {
    @history.push(Entry { company_id, account_id, event, shop_id, resource_id, offer_id })
  }
}

// ## Tokens

// Returns the status of the reply.
pub fn Model.issue_token(edit self, issuer: Int, holder: Int) -> Int {
  if holder == 0 or staff.has(holder) and issuer != 0 { return 403 }
  @issuers[holder] = issuer
  @record_token(issuer, holder, "token_issued")
  201
}

// Every caller has a token. Returns those whose tokens stop working.
pub fn Model.revoke_token(edit self, revoker: Int, holder: Int) -> List<Int> {
  var stopped = List<Int>()
  for caller in 1..=5 {
    if caller == holder or holder != 0 and @issuers[caller] == holder {
      stopped.push(caller)
      @record_token(revoker, caller, "token_revoked")
    }
  }

  stopped
}

fn Model.record_token(edit self, caller: Int, holder: Int, event: Str) {
  if not staff.has(holder) {
    @history.push(Entry { company_id: holder, account_id: caller + 1, event })
  }
}

// ## Daily work

// The last four switch between two values, so that doing one twice undoes it.
pub type Work =
  | link(ShopId, ResourceId)
  | unlink(ShopId, ResourceId)
  | open(ShopId)
  | close(ShopId)
  | rename_shop(ShopId)
  | change_branch(ShopId)
  | rename_resource(ResourceId)
  | switch_active(ResourceId)

pub fn other_name(name: Str) -> Text {
  if name == "a" { "b" } else { "a" }
}

pub fn other_branch(id: Int) -> Int {
  if id <= 3 { id + 3 } else { id - 3 }
}

pub fn Model.owner(self, work: Work) -> Int {
  match work {
    :link(id, _) | :unlink(id, _) => @shop(id).company_id
    :open(id) | :close(id) | :rename_shop(id) | :change_branch(id) => @shop(id).company_id
    :rename_resource(id) | :switch_active(id) => @resource(id).company_id
  }
}

// Returns the status of the reply.
pub fn Model.work(edit self, company: Int, work: Work) -> Int {
  if company != @owner(work) { return 404 }

  before = copy self
  match work {
    :link(shop, resource) => {
      if @resource(resource).company_id != company { return 404 }
      if not @resource(resource).is_active { return 409 }
      @links.push_unique((shop, resource))
    }
    :unlink(shop, resource) => {
      if not @links.has((shop, resource)) { return 404 }
      @links.retain(link => link != (shop, resource))
    }
    :open(id) => {
      if not @needs(id).is_empty() { return 409 }
      @shops[id - 1].is_open = true
    }
    :close(id) => @shops[id - 1].is_open = false
    :rename_shop(id) => @shops[id - 1].name = other_name(@shop(id).name)
    :change_branch(id) => @shops[id - 1].branch_id = other_branch(@shop(id).branch_id)
    :rename_resource(id) => @resources[id - 1].name = other_name(@resource(id).name)
    :switch_active(id) => {
      @resources[id - 1].is_active = not @resource(id).is_active
      @links.retain(link => link.1 != id)
    }
  }

  @close_short_shops()
  @record_changes(before, company + 1)
  if work is :link(_, _) | :unlink(_, _) { 204 } else { 200 }
}

// ## Sales

pub data Pair is Json { shop_id: Int, resource_id: Int }

pub data Terms is Json {
  shop_ids: List<Int>,
  send: List<Int>,
  keep: List<Int>,
  replacements: List<Pair> = [],
}

pub fn Model.involved(self, shop_ids: [Int]) -> List<Int> {
  @resources.map(each => each.id).filter(id => @served_by(id).any(shop => shop_ids.has(shop)))
}

pub fn Model.hand_over(edit self, terms: Terms, buyer: Int, branch_id: Int, named: [Pair]) {
  moving = @involved(terms.shop_ids).filter(id => {
    is_shared = @served_by(id).any(shop => not terms.shop_ids.has(shop))
    if is_shared { terms.send.has(id) } else { not terms.keep.has(id) }
  })

  taken = @resources.filter(each => each.company_id == buyer).filter_map(each => each.staff_code)
  var in_use = taken + moving.filter_map(id => @resource(id).staff_code)
  for id in moving {
    @resources[id - 1].company_id = buyer
    if @resource(id).staff_code is some(old_code) and taken.has(old_code) {
      var code = 1
      while in_use.has(code) { code += 1 }
      @resources[id - 1].staff_code = code
      in_use.push(code)
    }
  }

  for id in terms.shop_ids {
    @shops[id - 1].company_id = buyer
    @shops[id - 1].branch_id = branch_id
  }

  @links = @links.filter(link => @shop(link.0).company_id == @resource(link.1).company_id)
  for pair in named { @links.push((pair.shop_id, pair.resource_id)) }
  @close_short_shops()
}
