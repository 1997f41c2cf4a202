// Whether an offer is out of date, and why.
import server/db { Tx }
import ./access { ResourceId, Viewer }
import ./assembly { Contents }
import ./offers { Offer }
import ./vetting

// An offer that has ended is never compared with the register again.
pub fn is_out_of_date(edit tx: Tx, viewer: Viewer, offer: Offer) -> Bool {
  if offer.heading.status.has_ended() { return false }

  (seller, contents) = (viewer.looking_at(offer.heading.seller_id), offer.shown())
  (sellers, buyers) = (offer.seller_replacements.value, offer.buyer_replacements.value)
  if assembly.is_out_of_date(edit tx, seller, contents, offer.replacements()) { return true }
  if vetting.would_refuse(edit tx, vetting.as_seller(seller), contents, sellers) { return true }
  if buyers.is_empty() { return false }

  buyer = viewer.looking_at(offer.heading.buyer_id)
  vetting.would_refuse(edit tx, vetting.as_buyer(buyer, seller), contents, buyers)
}

// How an offer compares with the register. A sale that has grown too large can't be assembled.
pub type Standing = up_to_date | too_large | changed(Findings)

// `current` is the offer as it would be assembled now, and doesn't count the replacements.
pub data Findings {
  current: Contents,
  seller_spoiled: List<ResourceId>,  // These are replacements that can no longer be linked.
  buyer_spoiled: List<ResourceId>,
}

// `is_out_of_date` decides, just as it does for an approval. The rest only finds out why.
pub fn standing_of(edit tx: Tx, viewer: Viewer, offer: Offer) -> Standing {
  claim if succeeds {
    any is_out_of_date(_, _, judged) returned is_stale {
      identical(judged, offer) and is_stale == (result is not :up_to_date)
    }
  }

  claim if succeeds and result is :changed(found) {
    (every id in found.seller_spoiled {
      any each in offer.seller_replacements.value { each.resource_id == id }
    })
      and every id in found.buyer_spoiled {
        any each in offer.buyer_replacements.value { each.resource_id == id }
      }
  }

  if not is_out_of_date(edit tx, viewer, offer) { return :up_to_date }

  (seller, offered) = (viewer.looking_at(offer.heading.seller_id), offer.contents.value)
  (sellers, buyers) = (offer.seller_replacements.value, offer.buyer_replacements.value)
  current = assembly.assemble(edit tx, seller, offered.terms) else return :too_large
  seller_spoiled =
    vetting.find_spoiled(edit tx, vetting.as_seller(seller), offered, current, sellers)
  if buyers.is_empty() {
    return :changed(Findings { current, seller_spoiled, buyer_spoiled: [] })
  }

  buyer = vetting.as_buyer(viewer.looking_at(offer.heading.buyer_id), seller)
  buyer_spoiled = vetting.find_spoiled(edit tx, buyer, offered, current, buyers)
  :changed(Findings { current, seller_spoiled, buyer_spoiled })
}
