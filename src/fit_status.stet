// The stages of a fit, and who may move it from one to another.
import json { Json }
import sql { Row }

pub type Status = proposed | confirmed | rejected | withdrawn
pub Status is Json
pub Status is Row

// What the caller is to a fit.
pub type Party = officer | proposer | other
pub type Verdict = allowed | wrong_party | wrong_status

table may_move(from: Status, to: Status) -> Bool {
  :proposed               | :confirmed or :rejected => true
  :proposed or :confirmed | :withdrawn              => true
  _                       | _                       => false
}

pub fn judge(party: Party, from: Status, to: Status) -> Verdict {
  // Only an officer makes a join or undoes one.
  claim if result == :allowed and (from == :confirmed or to == :confirmed) { party == :officer }

  // This gives every case. A refusal blames the caller exactly when an officer could have done it.
  claim result == match (party, from, to) {
    (:officer, :proposed, :confirmed | :rejected | :withdrawn) => :allowed
    (:officer, :confirmed, :withdrawn) => :allowed
    (:proposer, :proposed, :withdrawn) => :allowed
    (_, :proposed, :confirmed | :rejected | :withdrawn) => :wrong_party
    (_, :confirmed, :withdrawn) => :wrong_party
    else => :wrong_status
  }

  if not may_move(from, to) { return :wrong_status }
  takes_back_own_proposal = party == :proposer and from == :proposed and to == :withdrawn
  if party == :officer or takes_back_own_proposal { :allowed } else { :wrong_party }
}
