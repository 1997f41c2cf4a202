// An offer as it's saved, the locks that a decision on it takes, and its hold on its shops.
import error
import json { Json }
import sql { Row }
import server/db { Tx }
import ./access { AccountId, BranchId, CompanyId, Decider, Manager, OfferId, Viewer }
import ./approvals { Party, Status }
import ./assembly { Contents }
import ./handover { Renumbering }
import ./replacements { Replacement }
import ./untangling { Terms }

pub data Heading is Json, Row {
  id: OfferId,
  seller_id: CompanyId,
  buyer_id: CompanyId,
  status: Status,
  revision: Int,
  seller_approved_by: AccountId?,
  buyer_approved_by: AccountId?,
  network_approved_by: AccountId?,
  buyer_branch_id: BranchId?,
  completed_at: Moment?,
}

pub data Offer is Row {
  heading: Heading,
  contents: json.AsText<Contents>,
  renumbered: json.AsText<List<Renumbering>>,
  seller_replacements: json.AsText<List<Replacement>>,
  buyer_replacements: json.AsText<List<Replacement>>,

  // Who issued the token that was sent with each approval. One from before this was kept has none.
  seller_token_issued_by: AccountId?,
  buyer_token_issued_by: AccountId?,
}

pub fn Offer.replacements(self) -> List<Replacement> {
  @seller_replacements.value + @buyer_replacements.value
}

// What all three parties are shown, and what the handover does.
pub fn Offer.shown(self) -> Contents {
  // Both companies' replacements count, and they change nothing but the shops' outcomes.
  claim identical(result, Contents { ..@contents.value, shops: result.shops })
  claim result.shops == replacements.outcomes_with(
    @contents.value.shops,
    @seller_replacements.value + @buyer_replacements.value,
  )

  @contents.value.counting(@replacements())
}

// Whoever issued a token may have used it, so the approval that came with it may be their own.
pub fn Offer.is_barred_to(self, staff_id: AccountId) -> Bool {
  staff_id != access.admin_id
    and (@seller_token_issued_by == some(staff_id) or @buyer_token_issued_by == some(staff_id))
}

pub fn find(edit tx: Tx, viewer: Viewer, id: OfferId) -> Offer {
  tx.find<Offer>(viewer.offers(), id) else fail error.not_found("there's no such offer")
}

// Locks the seller and the buyer, and returns the offer as it is once they're locked.
pub fn find_for_update(edit tx: Tx, decider: Decider, id: OfferId) -> Offer {
  // It returns what it read last, and it reads again after each lock.
  claim if succeeds {
    last find(_, _, found_id) returned offer and found_id == id and identical(offer, result)
  }

  claim after access.lock_company(_, _) returned _ { fails or find called }

  // The caller's token still worked after each wait.
  claim after access.lock_company(_, _) returned _ {
    fails or access.check_token(bearer: decider.bearer) returned _
  }

  claim if succeeds {
    any find(_, _, _) returned offer {
      access.lock_company(id: offer.heading.seller_id) returned _
        and access.lock_company(id: offer.heading.buyer_id) returned _
    }
  }

  // Everyone locks in the same order, so companies that sell to each other can't deadlock.
  claim before access.lock_company(_, later) {
    every access.lock_company(_, earlier) returned _ { earlier <= later }
  }

  parties = find(edit tx, decider.viewer, id).heading  // An offer's parties never change.
  access.lock_company(edit tx, min(parties.seller_id, parties.buyer_id))
  access.lock_company(edit tx, max(parties.seller_id, parties.buyer_id))
  access.check_token(edit tx, decider.bearer)
  find(edit tx, decider.viewer, id)
}

pub fn Offer.party_of(self, viewer: Viewer) -> Party {
  claim match result {
    :seller => viewer.company_id == some(@heading.seller_id)
    :buyer =>
      viewer.company_id == some(@heading.buyer_id) and @heading.buyer_id != @heading.seller_id
    :network => viewer.company_id is none
  }

  company_id = viewer.company_id else return :network
  if company_id == @heading.seller_id { return :seller }
  if company_id == @heading.buyer_id { return :buyer }
  panic("a company can only find its own offers")
}

// A shop is held by one offer at a time, so it can't be promised to two buyers.
pub fn hold_shops(edit tx: Tx, seller: Manager, id: OfferId, terms: Terms) {
  held = tx.execute_and_count("""
    update {seller.shops()} set offer_id = {id}
    where id = any({terms.sold.keys()}) and offer_id is null
    """)

  if held != terms.sold.size {
    fail error.conflict("one of those shops is in another offer", code: "already_offered")
  }
}

pub fn release_shops(edit tx: Tx, seller: Manager, id: OfferId) {
  tx.execute("update {seller.shops()} set offer_id = null where offer_id = {id}")
}
