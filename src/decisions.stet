// The parties approve, revise and cancel an offer. The last approval hands its shops over.
import error
import json { Json }
import sql
import server/db { Tx }
import server/http
import server/verbs { Verbs }
import ./access { Bearer, BranchId, Decider, OfferId, Viewer }
import ./approvals { Action, Party, Status }
import ./branches
import ./handover { Deal }
import ./handover_history
import ./history { Event, Happening }
import ./offer_routes
import ./offer_views { OfferView, show_offer }
import ./offers { Offer }
import ./proposals { Proposal }
import ./replacements { Pair }
import ./standings
import ./vetting

pub fn add_routes(edit router: http.Router<Bearer>) {
  router.with(offer_routes.limits, group => {
    group.change("POST /offers/:id/approve", approve_offer)
    group.change("POST /offers/:id/revise", revise_offer)
    group.change("POST /offers/:id/cancel", cancel_offer)
  })
}

// An offer, the caller's part in it, and the status that the caller's action gives it.
data Turn { offer: Offer, party: Party, status: Status }

fn take_turn(edit tx: Tx, decider: Decider, id: OfferId, action: Action) -> Turn {
  offer = offers.find_for_update(edit tx, decider, id)
  if offer.heading.status.has_ended() { fail error.conflict("the offer has ended", code: "ended") }

  party = offer.party_of(decider.viewer)
  status = approvals.next(offer.heading.status, party, action) else match action {
    :revise => fail error.forbidden("only the seller may revise an offer")
    :approve | :cancel => fail error.conflict("it isn't your turn", code: "out_of_turn")
  }

  Turn { offer, party, status }
}

// The revision is the one that the caller read. The buyer also names its supervising branch, and
// any replacements.
data Approval is Json { revision: Int, branch_id: BranchId? = none, replacements: List<Pair> = [] }

fn approve_offer(decider: Decider, edit tx: Tx, id: OfferId, approval: Approval) -> OfferView {
  // Nobody approves out of turn, or a revision that they didn't name.
  claim if succeeds {
    any offers.find_for_update(_, _, found_id) returned offer {
      found_id == id
        and offer.heading.revision == approval.revision
        and match offer.heading.status {
          :awaiting_seller => decider.viewer.company_id == some(offer.heading.seller_id)
          :awaiting_buyer => decider.viewer.company_id == some(offer.heading.buyer_id)
          :awaiting_network => decider.viewer.company_id is none
          :completed | :canceled => false
        }
    }
  }

  Turn { offer, party, status } = take_turn(edit tx, decider, id, :approve)
  check_approval(edit tx, decider.viewer, offer, party, approval)

  var changes = signature_of(decider, party)
  changes.add("status = {status}")
  if approval.branch_id is some(branch_id) {
    changes.add(buyers_choices(edit tx, decider, offer, branch_id, approval.replacements))
  }

  summary = "The {party.name} approved revision {approval.revision}"
  record(edit tx, decider, offer, :offer_approved, summary)
  if status is :completed { changes.add(hand_over(edit tx, decider, offer)) }

  seller = decider.manage_locked_party(offer.heading.seller_id)
  tx.must_change("update {seller.offers()} set {changes} where id = {id}")
  show_offer(decider.viewer, edit tx, id)
}

// Refuses an approval that's in turn, but wrong in another way. Callers can rely on this order.
fn check_approval(edit tx: Tx, viewer: Viewer, offer: Offer, party: Party, approval: Approval) {
  if (party is :buyer) != (approval.branch_id is not none) {
    fail error.bad_request("the buyer has to send a branch_id, and nobody else may")
  }

  if approval.revision != offer.heading.revision {
    fail error.conflict("that isn't the offer's latest revision", code: "wrong_revision")
  }

  if standings.is_out_of_date(edit tx, viewer, offer) {
    fail error.conflict("the shops have changed, so the seller has to revise", code: "out_of_date")
  }

  if party is :network and offer.is_barred_to(viewer.account_id) {
    fail error.conflict(
      "you issued a token that this was approved with, so other staff have to complete it",
      code: "issued_token",
    )
  }

  if party is not :buyer and not approval.replacements.is_empty() {
    fail error.bad_request("only the buyer may send replacements with its approval")
  }
}

// Columns of an offer's row, with their new values. An approval sets them all in one statement.
type Columns = sql.Assign<access.Offers, sql.Everyone>

// Says who approved and, for a company, who issued the token that they sent.
fn signature_of(decider: Decider, party: Party) -> Columns {
  (account_id, issuer_id) = (decider.viewer.account_id, decider.bearer.token_issued_by)
  match party {
    :seller => "seller_approved_by = {account_id}, seller_token_issued_by = {issuer_id}"
    :buyer => "buyer_approved_by = {account_id}, buyer_token_issued_by = {issuer_id}"
    :network => "network_approved_by = {account_id}"
  }
}

// Refuses a branch or a replacement that the buyer may not name.
fn buyers_choices(
  edit tx: Tx,
  decider: Decider,
  offer: Offer,
  branch_id: BranchId,
  wanted: [Pair],
) -> Columns {
  branch = branches.find(edit tx, decider.manage_locked_party(offer.heading.buyer_id), branch_id)
  seller = decider.manage_locked_party(offer.heading.seller_id).as_viewer()
  namer = vetting.as_buyer(decider.viewer, seller)
  named = vetting.vet(edit tx, namer, offer.contents.value, wanted)
  "buyer_branch_id = {branch.id}, buyer_replacements = {json.AsText(named)}"
}

fn hand_over(edit tx: Tx, decider: Decider, offer: Offer) -> Columns {
  deal = deal_of(decider, offer)
  renumbered = handover.carry_out(edit tx, deal)
  handover_history.record(edit tx, deal, renumbered)
  "completed_at = now(), renumbered = {json.AsText(renumbered)}"
}

fn deal_of(decider: Decider, offer: Offer) -> Deal {
  Deal {
    offer_id: offer.heading.id,
    seller: decider.manage_locked_party(offer.heading.seller_id),
    buyer: decider.manage_locked_party(offer.heading.buyer_id),
    buyer_branch_id: offer.heading.buyer_branch_id
      else panic("the buyer's approval names a branch"),
    contents: offer.shown(),
    seller_replacements: offer.seller_replacements.value,
    buyer_replacements: offer.buyer_replacements.value,
  }
}

// Assembles the offer again, on these terms.
fn revise_offer(decider: Decider, edit tx: Tx, id: OfferId, proposal: Proposal) -> OfferView {
  Turn { offer, status, .. } = take_turn(edit tx, decider, id, :revise)
  (contents, named) = proposal.draw_up(edit tx, decider.viewer)
  seller = decider.manage_locked_party(offer.heading.seller_id)
  tx.must_change("""
    update {seller.offers()}
    set status = {status}, revision = revision + 1, contents = {json.AsText(contents)},
      seller_replacements = {json.AsText(named)}, buyer_replacements = '[]',
      seller_approved_by = null, buyer_approved_by = null, buyer_branch_id = null,
      seller_token_issued_by = null, buyer_token_issued_by = null
    where id = {id}
    """)

  offers.release_shops(edit tx, seller, id)
  offers.hold_shops(edit tx, seller, id, contents.terms)
  record(edit tx, decider, offer, :offer_revised, "The seller revised the offer")
  show_offer(decider.viewer, edit tx, id)
}

fn cancel_offer(decider: Decider, edit tx: Tx, id: OfferId) -> OfferView {
  Turn { offer, party, status } = take_turn(edit tx, decider, id, :cancel)
  seller = decider.manage_locked_party(offer.heading.seller_id)
  tx.must_change("update {seller.offers()} set status = {status} where id = {id}")
  offers.release_shops(edit tx, seller, id)
  record(edit tx, decider, offer, :offer_canceled, "The {party.name} canceled the offer")
  show_offer(decider.viewer, edit tx, id)
}

// `offer` is as it was before the event. The buyer hears nothing of one that it hasn't been sent.
fn record(edit tx: Tx, decider: Decider, offer: Offer, event: Event, summary: Str) {
  happening = Happening { event, summary, offer_id: offer.heading.id }
  history.record(edit tx, decider.manage_locked_party(offer.heading.seller_id), [happening])
  if event is :offer_approved or offer.heading.seller_approved_by is not none {
    history.record(edit tx, decider.manage_locked_party(offer.heading.buyer_id), [happening])
  }
}
