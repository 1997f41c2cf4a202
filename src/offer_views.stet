// What each party is shown of an offer.
part offer_privacy

import format
import json { Json }
import server/db { Tx }
import ./access { OfferId, ResourceId, Viewer }
import ./approvals { Party }
import ./assembly { Contents }
import ./changes { Changes }
import ./handover { Renumbering }
import ./offers { Heading, Offer }
import ./replacements { Pair, Replacement }
import ./standings { Standing }
import ./untangling { Outcome }

fn changes_for(offer: Offer, party: Party, standing: Standing) -> Changes {
  :changed(found) = standing else return Changes {}

  // Listing the other company's replacement would tell this one that it was named.
  spoiled = match party {
    :seller => found.seller_spoiled
    :buyer => found.buyer_spoiled
    :network => found.seller_spoiled + found.buyer_spoiled
  }

  changes.list(party, offer.shown(), found.current.counting(offer.replacements()), spoiled)
}

// The shops in need can't reopen until they're given an attendant or a device.
pub data Report is Json { shops_in_need: List<Outcome>, renumbered: List<Renumbering>? }

// The new staff codes belong to the buyer's register, so the seller isn't shown them.
fn report_for(offer: Offer, party: Party) -> Report? {
  claim if party is :seller and result is some(report) { report.renumbered is none }

  // Every shop that the sale leaves short is reported.
  claim if offer.heading.status is :completed {
    result is some(report) and every shop in offer.shown().shops {
      shop.needs.is_empty() or report.shops_in_need.has(shop)
    }
  }

  if offer.heading.status is not :completed { return none }
  Report {
    shops_in_need: offer.shown().shops.filter(shop => not shop.needs.is_empty()),
    renumbered: if party is :seller { none } else { some(offer.renumbered.value) },
  }
}

pub data OfferView is Json {
  heading: format.Flat<Heading>,
  is_out_of_date: Bool,
  changed: Changes,
  contents: format.Flat<Contents>,
  seller_replacements: List<Pair>?,  // Neither company is shown the other's.
  buyer_replacements: List<Pair>?,
  handover: Report?,
}

fn view(offer: Offer, viewer: Viewer, standing: Standing) -> OfferView {
  claim identical(result.contents.value, offer.shown())
  claim result.is_out_of_date == (standing is not :up_to_date)
  claim if standing is :up_to_date | :too_large { result.changed == Changes {} }

  party = offer.party_of(viewer)
  OfferView {
    heading: format.Flat(offer.heading),
    is_out_of_date: standing is not :up_to_date,
    changed: changes_for(offer, party, standing),
    contents: format.Flat(offer.shown()),
    seller_replacements: if party is :buyer {
      none
    } else {
      pairs(offer.seller_replacements.value)
    },
    buyer_replacements: if party is :seller { none } else { pairs(offer.buyer_replacements.value) },
    handover: report_for(offer, party),
  }
}

fn pairs(named: [Replacement]) -> List<Pair> { named.map(each => each.pair()) }

spec fn names_only(changed: Changes, shown: Contents, own: [Replacement]) -> Bool {
  (every id in changed.shop_ids {
    any shop in shown.shops { shop.id == id }
  })
    and (every id in changed.branch_ids {
      any each in shown.supervision { each.branch_id == id }
    })
    and every id in changed.resource_ids {
      (any each in shown.resources { each.id == id }) or any each in own { each.resource_id == id }
    }
}

pub fn show_offer(viewer: Viewer, edit tx: Tx, id: OfferId) -> OfferView {
  // Once an offer has ended, the reply is made from its saved row alone, and is never refused. So
  // it can't tell the seller of anything that has happened since.
  claim every offers.find(_, _, _) returned offer {
    if offer.heading.status is :completed | :canceled {
      succeeds and identical(result, view(offer, viewer, :up_to_date))
    }
  }

  // An offer that's up to date lists nothing.
  claim if succeeds and not result.is_out_of_date { result.changed == Changes {} }

  // The buyer is given no id but those of the offer's own entries and of its own replacements.
  claim if succeeds {
    every offers.find(_, _, _) returned offer {
      if offer.party_of(viewer) is :buyer {
        names_only(result.changed, result.contents.value, offer.buyer_replacements.value)
      }
    }
  }

  offer = offers.find(edit tx, viewer, id)
  view(offer, viewer, standings.standing_of(edit tx, viewer, offer))
}
