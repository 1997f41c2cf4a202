// Runs generated actions on the server and on the model, and compares what each company sees.
import json { Json }
import random
import server/scenarios { Reply, TestClient }
import ./model { Caller, Entry, Model, Pair, Resource, ResourceId, Shop, ShopId, Terms, Work }
import ./model_offers { Changed, Lists, Offer, Report, Shown }
import ./scenes { Firm, add_company, add_staff, admin, approve, named, with_server }

with scenarios

// `staff` has a client for each of the model's.
data Network { firms: List<Firm>, staff: List<TestClient> }

fn Network.firm(self, id: Int) -> read Firm { @firms[id - 1] }

fn Network.client(self, caller: Int) -> TestClient {
  if model.staff.find(caller) is some(at) { @staff[at] } else { @firm(caller).client }
}

fn set_up(start: Model) -> Network {
  firms = ["Tala", "Zuri", "Neema"].map(name => add_company(name))
  network = Network { firms, staff: [admin(), add_staff("Noor"), add_staff("Omar")] }
  for firm in network.firms { _ = firm.client.post("/branches", named("Coast")) }
  for resource in start.resources {
    firm = network.firm(resource.company_id)
    body = json.object().put("name", resource.name)
    _ = if resource.staff_code is some(code) {
      firm.client.post("/attendants", body.put("staff_code", code).finish())
    } else {
      firm.client.post("/devices", body.put("serial", "{resource.id}").finish())
    }
  }

  for shop in start.shops {
    firm = network.firm(shop.company_id)
    firm.link(firm.add_shop(shop.name), start.serving(shop.id))
    if shop.is_open { _ = firm.client.post("/shops/{shop.id}/open", "") }
  }

  network
}

// ## Actions

type Wish = leave | send | keep

// A replacement is any pair at all, or one of those that the caller may name, if there are any.
type Pick = no_pair | any_pair(ShopId, ResourceId) | allowed(u8)
type Picks = [Pick; 2]

const no_picks: Picks = [:no_pair; 2]

// What a seller asks for. Apart from the picks, the terms leave out whatever wouldn't make sense.
data Wishes { first: ShopId, second: ShopId, for_resources: [Wish; 6], picks: Picks }

// Either of the two other companies.
type Other = Int where 1 <= it <= 2

// Which offer: the newest is first, and those that have ended come after those that wait.
type OfferAt = Int where 0 <= it < 3

// Which member of network staff.
type StaffAt = Int where 0 <= it < 3

type Decision =
  | approve_in_turn(is_new_branch: Bool, member: StaffAt, picks: Picks)
  | approve_as(Caller)
  | approve_last_revision
  | refresh  // The seller revises it, on the same terms, without any bad replacements.
  | revise(Wishes)
  | revise_as(Caller)
  | cancel_as(Caller)

// How many of the parties approve a new offer at once.
type Approvals = Int where 0 <= it <= 3

type Action =
  | work(Work)
  | trespass(Work, Other)
  | offer(Wishes, Other, Approvals)
  | decide(OfferAt, Decision)
  | issue_token(StaffAt, Caller)
  | revoke_token(StaffAt, Caller)

fn company_after(id: Int, other: Other) -> Int { (id - 1 + other) % 3 + 1 }

fn picked(now: Model, terms: Terms, buyer: Int, caller: Int, picks: Picks) -> List<Pair> {
  var allowed = List<Pair>(), named = List<Pair>()
  for shop in now.shops {
    for resource in now.resources {
      pair = Pair { shop_id: shop.id, resource_id: resource.id }
      if model_offers.faults_in(now, terms, buyer, caller, [pair]).is_empty() { allowed.push(pair) }
    }
  }

  for pick in picks {
    match pick {
      :no_pair => {}
      :any_pair(shop_id, resource_id) => named.push(Pair { shop_id, resource_id })
      :allowed(at) => if not allowed.is_empty() {
        named.push(allowed.remove(Int(at) % allowed.size))
      }
    }
  }

  named
}

fn as_tuples(named: [Pair]) -> List<(Int, Int)> {
  named.map(pair => (pair.shop_id, pair.resource_id))
}

fn terms_of(model: Model, wishes: Wishes, buyer: Int) -> Terms {
  var shop_ids: List<Int> = [wishes.first]
  if model.shop(wishes.second).company_id == model.shop(wishes.first).company_id {
    shop_ids.push_unique(wishes.second)
  }

  involved = model.involved(shop_ids)
  terms = Terms {
    shop_ids,
    send: involved.filter(id => wishes.for_resources[id - 1] is :send),
    keep: involved.filter(id => wishes.for_resources[id - 1] is :keep),
  }

  replacements = picked(model, terms, buyer, model.shop(wishes.first).company_id, wishes.picks)
  Terms { ..terms, replacements }
}

fn send_work(client: TestClient, now: Model, work: Work) -> Reply {
  match work {
    :link(shop, resource) => client.put("/shops/{shop}/resources/{resource}", "")
    :unlink(shop, resource) => client.delete("/shops/{shop}/resources/{resource}")
    :open(id) => client.post("/shops/{id}/open", "")
    :close(id) => client.post("/shops/{id}/close", "")
    :rename_shop(id) => client.patch("/shops/{id}", named(model.other_name(now.shop(id).name)))
    :change_branch(id) =>
      client.patch("/shops/{id}", "\{\"branch_id\":{model.other_branch(now.shop(id).branch_id)}}")
    :rename_resource(id) =>
      client.patch("/resources/{id}", named(model.other_name(now.resource(id).name)))
    :switch_active(id) =>
      client.patch("/resources/{id}", "\{\"is_active\":{not now.resource(id).is_active}}")
  }
}

fn Network.work(self, edit now: Model, company: Int, work: Work) {
  reply = send_work(@firm(company).client, now, work)
  expect reply.status() == now.work(company, work)
}

fn Network.issue_token(edit self, edit now: Model, issuer: Int, holder: Int) {
  reply = @client(issuer).post("/accounts/{holder + 1}/token", "")
  expect reply.status() == now.issue_token(issuer, holder)
  if reply.status() != 201 { return }

  client = scenes.with_token("caller {holder}", reply.text_at("token"))
  if model.staff.find(holder) is some(at) {
    @staff[at] = client
  } else {
    @firms[holder - 1].client = client
  }
}

// The admin then replaces each token that has stopped, so that every caller can go on.
fn Network.revoke_token(edit self, edit now: Model, revoker: Int, holder: Int) -> Text {
  expect @client(revoker).delete("/accounts/{holder + 1}/token").status() == 204
  stopped = now.revoke_token(revoker, holder)
  for caller in 0..=5 {
    expect @client(caller).get("/companies").status() == if stopped.has(caller) { 401 } else { 200 }
  }

  for caller in stopped { @issue_token(edit now, 0, caller) }
  "{stopped.size} revoked"
}

// Expects the model's answer, and returns it.
fn expect_answer(reply: Reply, expected: Str) -> Text {
  answer = scenes.answer(reply)
  expect expected.split_text(" or ").has(answer)
  answer
}

fn Network.approve(
  self,
  edit now: Model,
  offer: Offer,
  caller: Int,
  revision: Int,
  is_new_branch: Bool = false,
  picks: Picks = no_picks,
) -> Text {
  branch = if is_new_branch { model.other_branch(caller) } else { caller }
  branch_id = if caller == offer.buyer { some(branch) } else { none }
  is_sent = caller == offer.buyer or picks.any(pick => pick is :any_pair(_, _))
  pairs: List<Pair> = if is_sent {
    picked(now, offer.terms, offer.buyer, offer.buyer, picks)
  } else {
    []
  }

  reply = approve(@client(caller), offer.id, revision, branch_id, as_tuples(pairs))
  expect_answer(reply, model_offers.approve(edit now, offer, caller, revision, branch_id, pairs))
}

fn Network.revise(self, edit now: Model, offer: Offer, caller: Int, terms: Terms) -> Text {
  reply = @client(caller).post("/offers/{offer.id}/revise", json.encode(terms))
  expect_answer(reply, model_offers.revise(edit now, offer, caller, terms))
}

fn Network.decide(self, edit now: Model, at: OfferAt, decision: Decision) -> Text {
  if now.offers.is_empty() { return "" }
  offer = copy now.offers.sorted_by(each => (each.has_ended(), -each.id))[at % now.offers.size]
  match decision {
    :approve_in_turn(is_new_branch, member, picks) => @approve(
      edit now,
      offer,
      offer.whose_turn(model.staff[member]),
      offer.revision,
      is_new_branch,
      picks,
    )
    :approve_as(caller) => @approve(edit now, offer, caller, offer.revision)
    :approve_last_revision => @approve(edit now, offer, offer.whose_turn(0), offer.revision - 1)
    :refresh => {
      replacements = offer.terms.replacements.filter(pair => {
        model_offers.faults_in(now, offer.terms, offer.buyer, offer.seller, [pair]).is_empty()
      })

      @revise(edit now, offer, offer.seller, Terms { ..copy offer.terms, replacements })
    }
    :revise(wishes) => @revise(edit now, offer, offer.seller, terms_of(now, wishes, offer.buyer))
    :revise_as(caller) => @revise(edit now, offer, caller, offer.terms)
    :cancel_as(caller) => {
      reply = @client(caller).post("/offers/{offer.id}/cancel", "")
      expect_answer(reply, model_offers.cancel(edit now, offer, caller))
    }
  }
}

// Returns the answer, if the action is about an offer or revokes tokens.
fn Network.act(edit self, edit now: Model, action: Action) -> Text {
  match action {
    :work(work) => @work(edit now, now.owner(work), work)
    :trespass(work, other) => @work(edit now, company_after(now.owner(work), other), work)
    :decide(at, decision) => return @decide(edit now, at, decision)
    :issue_token(member, holder) => @issue_token(edit now, model.staff[member], holder)
    :revoke_token(member, holder) => return @revoke_token(edit now, model.staff[member], holder)
    :offer(wishes, other, approvals) => {
      seller = now.shop(wishes.first).company_id
      buyer = company_after(seller, other)
      terms = terms_of(now, wishes, buyer)
      reply = @firm(seller)
        .offer(@firm(buyer), terms.shop_ids, terms.send, terms.keep, as_tuples(terms.replacements))
      id = if reply.status() == 201 { reply.int_at("id") } else { 0 }
      answer = expect_answer(reply, model_offers.make(edit now, id, seller, buyer, terms))
      if answer != "201" { return answer }
      for _ in 0..approvals {
        _ = @decide(edit now, 0, :approve_in_turn(false, 0, wishes.picks))
      }
    }
  }

  ""
}

// ## Comparing

fn items<T: Json + Owned>(client: TestClient, path: Str) -> List<T> {
  json.decode<List<T>>(client.get(path).json_at("items"))
}

fn Network.expect_register(self, now: Model) {
  for firm in @firms {
    expect items<Shop>(firm.client, "/shops")
      == now.shops.filter(each => each.company_id == firm.id)
    expect items<Resource>(firm.client, "/resources")
      == now.resources.filter(each => each.company_id == firm.id)
  }

  for shop in now.shops {
    serving = items<Resource>(@firm(shop.company_id).client, "/resources?shop_id={shop.id}")
    expect serving.map(each => each.id) == now.serving(shop.id)
  }
}

data Heading is Json { id: Int, status: Text, revision: Int }
data Standing is Json { is_out_of_date: Bool, changed: Changed, handover: Report? = none }

fn Network.expect_offer(self, now: Model, offer: Offer) {
  for caller in 0..=3 {
    reply = @client(caller).get("/offers/{offer.id}")
    expect reply.status() == if offer.is_seen_by(caller) { 200 } else { 404 }
    if offer.is_seen_by(caller) {
      expect json.decode<Shown>(reply.body) == offer.shown
      expect json.decode<Lists>(reply.body) == offer.lists_for(caller)
      expect json.decode<Standing>(reply.body) == Standing {
        is_out_of_date: offer.is_out_of_date(now),
        changed: offer.changed_for(now, caller),
        handover: offer.report_for(caller),
      }
    }
  }

  // Staff are never left without a reason, since no sale here is too large.
  expect offer.is_out_of_date(now) == (offer.changed_for(now, 0) != Changed {})
}

fn Network.expect_offers(self, now: Model, before: Model) {
  for firm in @firms {
    expect items<Heading>(firm.client, "/offers")
      == now.offers
        .filter(offer => offer.is_seen_by(firm.id))
        .map(offer => Heading { id: offer.id, status: offer.status(), revision: offer.revision })
  }

  // One that had already ended is read again at the end of the run.
  for offer in now.offers {
    if not offer.has_ended() or not before.offers.has(offer) { @expect_offer(now, offer) }
  }
}

data HistoryPage is Json { items: List<Entry>, next: Text? = none }

fn history_of(client: TestClient) -> List<Entry> {
  var entries = List<Entry>(), after = ""
  loop {
    page = json.decode<HistoryPage>(client.get("/history?after={after.percent_encode()}").body)
    entries.extend(page.items)
    after = page.next else return entries
  }
}

// The order of one request's entries is left to the scenes.
fn in_any_order(entries: [Entry]) -> List<Text> { entries.map(each => json.encode(each)).sorted() }

// Adds to `answers` those that the actions got, and returns the model as it ended.
fn expect_agreement(steps: Int, edit answers: Set<Text>, next: fn(Int, Model) -> Action) -> Model {
  var now = Model {}
  var network = set_up(now)
  earlier = network.firms.map(firm => history_of(firm.client))
  for step in 0..steps {
    before = copy now
    answers.add(network.act(edit now, next(step, before)))
    network.expect_register(now)
    network.expect_offers(now, before)
  }

  for offer in now.offers { network.expect_offer(now, offer) }
  for at, firm in network.firms {
    (entries, kept) = (history_of(firm.client), earlier[at].size)
    expect entries[..kept] == earlier[at]
    expect in_any_order(entries[kept..])
      == in_any_order(now.history.filter(entry => entry.company_id == firm.id))
  }

  now
}

type Actions = List<Action> where it.size <= 12

test "the server agrees with a plain model" (actions: Actions) {
  set_time_limit(5m)
  with_server(() => {
    var answers = Set<Text>()
    _ = expect_agreement(actions.size, edit answers, (step, _) => actions[step])
  })
}

// ## Long runs
// A short list seldom takes an offer through a change to the register, a revision and a handover.

fn any_picks(edit rng: random.Rng) -> Picks {
  var picks = no_picks
  for edit pick in picks {
    pick = match rng.below(16) {
      0 => :any_pair(1 + rng.below(4), 1 + rng.below(6))
      1..=9 => :allowed(u8(rng.below(256)))
      else => :no_pair
    }
  }

  picks
}

// Moves on one of the offers that wait. If it's out of date, it's usually revised.
fn next_step(edit rng: random.Rng, now: Model) -> Action? {
  waiting = now.offers.filter(offer => not offer.has_ended()).reversed()
  if waiting.is_empty() { return none }

  at = rng.below(min(waiting.size, 3))
  is_revised = waiting[at].is_out_of_date(now) and rng.below(3) > 0
  Action.decide(
    at,
    if is_revised {
      :refresh
    } else {
      :approve_in_turn(rng.below(2) == 0, rng.below(3), any_picks(edit rng))
    },
  )
}

fn any_action(edit rng: random.Rng, now: Model) -> Action {
  (shop, resource, other) = (1 + rng.below(4), 1 + rng.below(6), 1 + rng.below(2))
  (at, caller, member) = (rng.below(3), rng.below(6), rng.below(3))
  var wishes = Wishes {
    first: shop,
    second: 1 + rng.below(4),
    for_resources: [:leave; 6],
    picks: any_picks(edit rng),
  }

  for edit wish in wishes.for_resources { wish = Wish.all[rng.below(3)] }

  works: List<Work> = [
    :link(shop, resource),
    :unlink(shop, resource),
    :open(shop),
    :open(shop),
    :close(shop),
    :rename_shop(shop),
    :change_branch(shop),
    :rename_resource(resource),
    :switch_active(resource),
  ]
  work = works[rng.below(works.size)]

  // Without this, the shops would soon have no links left to untangle.
  own = now.resources.filter(each => each.company_id == now.shop(shop).company_id)
  chosen = rng.choice(own) else now.resource(resource)
  equipping: Work = if chosen.is_active {
    :link(shop, chosen.id)
  } else {
    :switch_active(chosen.id)
  }

  match rng.below(41) {
    0..=4 => :work(equipping)
    5..=10 => :work(work)
    11 => :trespass(work, other)
    12..=14 => :offer(wishes, other, rng.below(3))
    15..=29 => next_step(edit rng, now) else :offer(wishes, other, rng.below(3))
    30 => :decide(at, :approve_in_turn(false, member, wishes.picks))
    31 => :decide(at, :revise(wishes))
    32 => :decide(at, :revise_as(caller))
    33 => :decide(at, :approve_as(caller))
    34 => :decide(at, :approve_last_revision)
    35..=38 => :issue_token(member, caller)
    39 => :revoke_token(member, caller)
    else => :decide(at, :cancel_as(caller))
  }
}

test "the server agrees with the model while offers wait, change and overlap" {
  set_time_limit(10m)
  var answers = Set<Text>(), offers = List<Offer>()
  for seed in 1..=4 {
    var rng = random.new(seed)
    with_server(() => {
      last = expect_agreement(180, edit answers, (_, now) => any_action(edit rng, now))
      offers.extend(last.offers)
    })
  }

  // Between them, the runs got as far as they're meant to.
  expect answers.has_all(Set.of<Text>([
    "400",
    "403",
    "404",
    "409 already_offered",
    "409 ended",
    "409 issued_token",
    "409 out_of_date",
    "409 out_of_turn",
    "409 wrong_revision",
    "422 bad_replacement",
  ]))
  expect offers.count(offer => offer.approvals == 3) >= 20
  expect offers.count(offer => offer.approvals == 3 and offer.revision > 1) >= 5
  expect offers.count(offer => offer.approvals == 3 and offer.issuers[..2] != [0, 0]) >= 10
  expect offers.count(offer => not offer.renumbered.is_empty()) >= 3
  expect offers.count(offer => offer.approvals == 3 and not offer.buyer_replacements.is_empty())
    >= 10
}

test "the server agrees with the model on whose tokens work, as staff come and go" {
  var answers = Set<Text>(), rng = random.new(1)
  with_server(() => {
    _ = expect_agreement(100, edit answers, (_, _) => {
      (member, caller) = (rng.below(3), rng.below(6))
      if rng.below(3) == 0 { :revoke_token(member, caller) } else { :issue_token(member, caller) }
    })
  })

  expect answers.has_all(Set.of<Text>(["0 revoked", "1 revoked", "2 revoked", "3 revoked"]))
}

// The long runs soon have little that's shared, so the seller seldom has a shop to name. These
// start with an offer that sends all it can, and go on with work on whatever has been named.
fn replacing_action(edit rng: random.Rng, step: Int, now: Model) -> Action {
  if step == 0 {
    shop = 1 + rng.below(3)
    picks: Picks = [:allowed(u8(rng.below(256))), any_picks(edit rng)[0]]
    wishes = Wishes { first: shop, second: shop, for_resources: [:send; 6], picks }
    return :offer(wishes, 1 + rng.below(2), 1 + rng.below(2))
  }

  pairs = now.offers.flat_map(offer => offer.terms.replacements + offer.buyer_replacements)
  Pair { shop_id, resource_id } = rng.choice(pairs) else return any_action(edit rng, now)
  match rng.below(10) {
    0 => :work(:link(shop_id, resource_id))
    1 => :work(:unlink(shop_id, resource_id))
    2 => :work(:switch_active(resource_id))
    3 => :work(:rename_resource(resource_id))
    4 | 5 => any_action(edit rng, now)
    else => next_step(edit rng, now) else any_action(edit rng, now)
  }
}

test "the server agrees with the model while replacements wait" {
  set_time_limit(10m)
  var answers = Set<Text>(), offers = List<Offer>(), spoiled = 0
  for seed in 1..=20 {
    var rng = random.new(seed)
    with_server(() => {
      last = expect_agreement(12, edit answers, (step, now) => {
        spoiled += now.offers.count(
          offer => not offer.has_ended() and offer.has_bad_replacement(now)
        )
        replacing_action(edit rng, step, now)
      })

      offers.extend(last.offers)
    })
  }

  expect spoiled >= 10
  expect offers.count(offer => offer.approvals == 3 and not offer.terms.replacements.is_empty())
    >= 5
}
