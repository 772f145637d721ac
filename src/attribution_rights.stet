// Who may change a fragment's attribution, which can redate the whole of its object.
import sql { Row }

// The caller is a finds officer, or the searcher who holds the fragment.
pub type Party = officer | holder(account_id: Int)

// Everyone who holds a piece of the fragment's object, and the mark that an officer's change of its
// attribution leaves.
pub data HoldersAndMark is Row { holder_ids: Set<Int>, is_attributed_by_officer: Bool }

pub type Verdict = allowed | allowed_and_marked | wrong_party

pub fn judge(party: Party, fragment: HoldersAndMark) -> Verdict {
  // An officer always may, and nobody else's change leaves the mark.
  claim (result == :allowed_and_marked) == (party == :officer)

  // A holder may exactly when that can't redate anyone else's piece, or overrule an officer.
  claim if party is :holder(account_id) {
    (result == :allowed)
      == (not fragment.is_attributed_by_officer
        and every holder_id in fragment.holder_ids { holder_id == account_id })
  }

  :holder(account_id) = party else return :allowed_and_marked
  is_shared = fragment.holder_ids.any(holder_id => holder_id != account_id)
  if is_shared or fragment.is_attributed_by_officer { :wrong_party } else { :allowed }
}
