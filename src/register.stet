// Loads objects for the rules to judge, and saves what they decide.
import error
import sql { Row }
import server/db { Tx }
import ./access
import ./joints { Edge, Joint }
import ./objects { Piece }

// A joint, as the columns of a fit have it.
pub data JointRow is Row {
  first_fragment_id: Int,
  first_edge: Int,
  second_fragment_id: Int,
  second_edge: Int,
}

pub fn JointRow.joint(self) -> Joint {
  Joint {
    first: Edge { fragment_id: @first_fragment_id, number: @first_edge },
    second: Edge { fragment_id: @second_fragment_id, number: @second_edge },
  }
}

// Some objects, with all of their fragments and confirmed fits.
data Contents { object_ids: List<Int>, pieces: List<Piece>, confirmed: List<Joint> }

fn load_objects_of(edit tx: Tx, fragment_ids: [Int]) -> Contents {
  fragments = access.fragments()
  object_ids = tx.all<Int>(
    "select distinct object_id from {fragments} where id = any({fragment_ids}) order by 1"
  )
  pieces = tx.all<Piece>("""
    select id, holder_id, edge_count, materials, earliest_year, latest_year
    from {fragments} where object_id = any({object_ids}) order by id
    """)
  confirmed = tx.all<JointRow>("""
    select first_fragment_id, first_edge, second_fragment_id, second_edge
    from {access.fits()} join {fragments} on fragment.id = first_fragment_id
    where status = 'confirmed' and object_id = any({object_ids})
    """)
  Contents { object_ids, pieces, confirmed: confirmed.map(row => row.joint()) }
}

// Fails as confirming the joint would now, and changes nothing.
pub fn check_join(edit tx: Tx, joint: Joint) {
  sides = load_objects_of(edit tx, [joint.first.fragment_id, joint.second.fragment_id])
  _ = joints.join(sides.pieces, sides.confirmed, joint) catch refusal { fail refused(refusal) }
}

fn refused(refusal: joints.Refusal) -> error.Error {
  error.conflict("{refusal.message}", code: "{refusal}")
}
