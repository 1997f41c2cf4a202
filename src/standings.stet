// Whether an offer is out of date, and why.
import server/db { Tx }
import ./access { ResourceId, Viewer }
import ./assembly { Contents }
import ./offers { Offer }
import ./replacements { Replacement }
import ./untangling { Side }
import ./vetting { Namer }

fn sellers_register(viewer: Viewer, offer: Offer) -> Viewer {
  viewer.looking_at(offer.heading.seller_id)
}

// One company's replacements.
data Naming { namer: Namer, named: List<Replacement> }

// Returns none if the buyer has named nothing, since its register may not be looked at until then.
fn naming_by(side: Side, viewer: Viewer, offer: Offer) -> Naming? {
  seller = sellers_register(viewer, offer)
  match side {
    :seller => Naming { namer: vetting.as_seller(seller), named: offer.seller_replacements.value }
    :buyer if offer.buyer_replacements.value.is_empty() => none
    :buyer => Naming {
      namer: vetting.as_buyer(viewer.looking_at(offer.heading.buyer_id), seller),
      named: offer.buyer_replacements.value,
    }
  }
}

fn is_refused(edit tx: Tx, naming: Naming?, shown: Contents) -> Bool {
  Naming { namer, named } = naming else return false
  vetting.would_refuse(edit tx, namer, shown, named)
}

// An offer is out of date while it would show something different, or a replacement would be
// refused. One that has ended is never compared with the register again.
pub fn is_out_of_date(edit tx: Tx, viewer: Viewer, offer: Offer) -> Bool {
  if offer.heading.status.has_ended() { return false }

  shown = offer.shown()
  assembly.would_differ(edit tx, sellers_register(viewer, offer), shown, offer.replacements())
    or is_refused(edit tx, naming_by(:seller, viewer, offer), shown)
    or is_refused(edit tx, naming_by(:buyer, viewer, offer), shown)
}

// How an offer compares with the register. A sale that has grown too large can't be assembled.
pub type Standing = up_to_date | too_large | changed(Findings)

// `current` is the offer as it would be assembled now, and doesn't count the replacements.
pub data Findings {
  current: Contents,
  seller_spoiled: List<ResourceId>,  // These are replacements that can no longer be linked.
  buyer_spoiled: List<ResourceId>,
}

// `is_out_of_date` decides, just as it does for an approval. The rest only finds out why.
pub fn standing_of(edit tx: Tx, viewer: Viewer, offer: Offer) -> Standing {
  claim if succeeds {
    any is_out_of_date(_, _, judged) returned is_stale {
      identical(judged, offer) and is_stale == (result is not :up_to_date)
    }
  }

  claim if succeeds and result is :changed(found) {
    (every id in found.seller_spoiled {
      any each in offer.seller_replacements.value { each.resource_id == id }
    })
      and every id in found.buyer_spoiled {
        any each in offer.buyer_replacements.value { each.resource_id == id }
      }
  }

  if not is_out_of_date(edit tx, viewer, offer) { return :up_to_date }

  offered = offer.contents.value
  current = assembly.assemble(edit tx, sellers_register(viewer, offer), offered.terms)
    else return :too_large

  :changed(Findings {
    seller_spoiled: spoiled_in(edit tx, naming_by(:seller, viewer, offer), offered, current),
    buyer_spoiled: spoiled_in(edit tx, naming_by(:buyer, viewer, offer), offered, current),
    current,
  })
}

fn spoiled_in(
  edit tx: Tx,
  naming: Naming?,
  offered: Contents,
  current: Contents,
) -> List<ResourceId> {
  Naming { namer, named } = naming else return []
  vetting.find_spoiled(edit tx, namer, offered, current, named)
}
