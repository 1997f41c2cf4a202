// Whose turn it is to act on an offer, and what each action makes of it.
import json { Json }
import sql { Row }

pub type Party = seller | buyer | network
pub type Action = approve | revise | cancel

pub type Status = awaiting_seller | awaiting_buyer | awaiting_network | completed | canceled
pub Status is Json
pub Status is Row

pub fn Status.has_ended(self) -> Bool { self is :completed | :canceled }

// Returns none if the party may not do that now.
pub table next(status: Status, party: Party, action: Action) -> Status? {
  :completed or :canceled | _        | _        => none
  :awaiting_seller        | :seller  | :approve => :awaiting_buyer
  :awaiting_buyer         | :buyer   | :approve => :awaiting_network
  :awaiting_network       | :network | :approve => :completed
  _                       | :seller  | :revise  => :awaiting_seller
  _                       | _        | :cancel  => :canceled
  _                       | _        | _        => none
}

pub data Move { party: Party, action: Action }

// Returns an offer's status after these moves, or none if one of them is refused.
spec fn status_after(moves: [Move]) -> Status? {
  last = moves.last() else return :awaiting_seller
  next(try status_after(moves[..moves.size - 1]), last.party, last.action)
}

spec fn is_approval_by(move: Move, party: Party) -> Bool {
  move.action is :approve and move.party == party
}

// Whatever came before, an offer is completed only by the three approvals in a row, with no
// revision between them.
pub proof fn needs_all_three_approvals(moves: [Move]) {
  claim if status_after(moves) == some(Status.completed) {
    moves.size >= 3
      and is_approval_by(moves[moves.size - 3], :seller)
      and is_approval_by(moves[moves.size - 2], :buyer)
      and is_approval_by(moves[moves.size - 1], :network)
  }
}

// Nothing can be done to an offer that has ended, and any party can end one that hasn't.
claim every status: Status, party: Party, action: Action {
  if status is :completed | :canceled {
    next(status, party, action) is none
  } else {
    next(status, party, :cancel) == some(Status.canceled)
  }
}

// Only the seller revises an offer, and that undoes every approval.
claim every status: Status, party: Party {
  if next(status, party, :revise) is some(revised) {
    party is :seller and revised is :awaiting_seller
  }
}

test "the three approvals complete an offer" {
  var status = Status.awaiting_seller
  for party in [Party.seller, :buyer, :network] {
    status = next(status, party, :approve) else panic("it's that party's turn")
  }

  expect status == :completed
}
