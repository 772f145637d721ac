// The stages of a fit, and who may move it from one to another.
import json { Json }
import sql { Row }

pub type Status = proposed | confirmed | rejected | withdrawn
pub Status is Json
pub Status is Row

// What the caller is to a fit.
pub type Party = officer | proposer | other
pub type Verdict = allowed | wrong_party | wrong_status

table may_move(from: Status, to: Status) -> Bool {
  :proposed               | :confirmed or :rejected => true
  :proposed or :confirmed | :withdrawn              => true
  _                       | _                       => false
}

pub fn judge(party: Party, from: Status, to: Status) -> Verdict {
  // Only an officer makes a join or undoes one.
  claim if result == :allowed and (from == :confirmed or to == :confirmed) { party == :officer }

  // A fit is confirmed at most once, and never after it has been closed.
  claim if to == :confirmed {
    (result == :allowed) == (party == :officer and from == :proposed)
  }

  claim if from is :rejected | :withdrawn or party == :other { result != :allowed }

  // A disproved fit can always be withdrawn.
  claim if party == :officer and from == :confirmed and to == :withdrawn { result == :allowed }

  // All that a proposer may do is take back a proposal that's waiting, and they always may.
  claim if party == :proposer {
    (result == :allowed) == (from == :proposed and to == :withdrawn)
  }

  // An officer can always close a proposal. A fit that has been confirmed is never just rejected,
  // and none goes back to waiting.
  claim if party == :officer and from == :proposed and to != :proposed { result == :allowed }
  claim if to == :proposed or (from == :confirmed and to == :rejected) { result != :allowed }

  // A refusal blames the caller exactly when an officer could have done it.
  claim if result != :allowed {
    (result == :wrong_party)
      == ((from == :proposed and to != :proposed) or (from == :confirmed and to == :withdrawn))
  }

  if not may_move(from, to) { return :wrong_status }
  takes_back_own_proposal = party == :proposer and from == :proposed and to == :withdrawn
  if party == :officer or takes_back_own_proposal { :allowed } else { :wrong_party }
}
