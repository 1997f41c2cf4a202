// Proofs that an offer's reply gives nothing away. Each function builds the reply twice, with
// different secrets, and claims that the two are the same. Nothing calls them.
part of offer_views

// What the seller is shown of an offer is the same whichever codes the handover changed.
pub fn hides_new_codes_from_seller(
  offer: Offer,
  viewer: Viewer,
  standing: Standing,
  others: json.AsText<List<Renumbering>>,
) -> ProofOnly<Bool> fails nothing {
  claim result

  if viewer.company_id != some(offer.heading.seller_id) { return proof_only(true) }
  shown = view(offer, viewer, standing)
  otherwise = view(Offer { ..offer, renumbered: others }, viewer, standing)
  proof_only(identical(shown, otherwise))
}

// What one company is shown of an offer is the same whichever attendants and devices the other
// named, if those give each shop the same kinds, and whichever of them can no longer be linked.
pub fn hides_replacements_from_other_company(
  offer: Offer,
  viewer: Viewer,
  standing: Standing,
  others: json.AsText<List<Replacement>>,
  others_spoiled: List<ResourceId>,
) -> ProofOnly<Bool> fails nothing {
  claim result

  (named, otherwise) = match offer.party_of(viewer) {
    :seller => (offer.buyer_replacements.value, Offer { ..offer, buyer_replacements: others })
    :buyer => (offer.seller_replacements.value, Offer { ..offer, seller_replacements: others })
    :network => return proof_only(true)
  }

  proof replacements.hides_resources(
    offer.contents.value.shops,
    offer.replacements(),
    otherwise.replacements(),
  )

  var standing_otherwise = copy standing
  if edit standing_otherwise is :changed(found) {
    proof replacements.hides_resources(
      found.current.shops,
      offer.replacements(),
      otherwise.replacements(),
    )
    if offer.party_of(viewer) is :seller {
      found.buyer_spoiled = others_spoiled
    } else {
      found.seller_spoiled = others_spoiled
    }
  }

  shown = view(offer, viewer, standing)
  shown_otherwise = view(otherwise, viewer, standing_otherwise)
  proof_only(
    not replacements.give_the_same(named, others.value) or identical(shown, shown_otherwise)
  )
}
