// What a seller asks for, in a new offer or in a revision.
import json { Json }
import server/db { Tx }
import ./access { ResourceId, ShopId, Viewer }
import ./assembly { Contents }
import ./replacements { Pair, Replacement }
import ./untangling { Terms }
import ./vetting

pub data Proposal is Json {
  shop_ids: Set<ShopId>,
  send: Set<ResourceId> = Set(),
  keep: Set<ResourceId> = Set(),
  replacements: List<Pair> = [],
}

// Returns the contents and the seller's replacements to save, or refuses the proposal.
pub fn Proposal.draw_up(self, edit tx: Tx, seller: Viewer) -> (Contents, List<Replacement>) {
  contents = assembly.propose(edit tx, seller, Terms { sold: @shop_ids, send: @send, keep: @keep })
  named = vetting.vet(edit tx, vetting.as_seller(seller), contents, @replacements)
  (contents, named)
}
