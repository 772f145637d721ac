// Loads objects for the rules to judge, and saves what they decide.
import error
import sql { Row }
import server/db { Tx }
import ./access { User }
import ./attribution { Attribution }
import ./joints { Edge, Joint }
import ./objects { Object, Piece }
import ./splitting

// A joint, as the columns of a fit have it.
pub data JointRow is Row {
  first_fragment_id: Int,
  first_edge: Int,
  second_fragment_id: Int,
  second_edge: Int,
}

pub fn JointRow.joint(self) -> Joint {
  Joint {
    first: Edge { fragment_id: @first_fragment_id, number: @first_edge },
    second: Edge { fragment_id: @second_fragment_id, number: @second_edge },
  }
}

// Call this before changing any fragment or object that's already there. Writers that lock in the
// same order wait their turn. Otherwise they deadlock, which costs a second at every try.
pub fn lock_objects_of(edit tx: Tx, fragment_ids: [Int]) {
  ids = object_ids_of(edit tx, fragment_ids)
  _ = tx.all<Int>(
    "select id from {access.objects_to_regroup()} where id = any({ids}) order by id for no key update"
  )
}

fn object_ids_of(edit tx: Tx, fragment_ids: [Int]) -> List<Int> {
  tx.all<Int>(
    "select distinct object_id from {access.fragments()} where id = any({fragment_ids}) order by 1"
  )
}

// Some objects, with all of their fragments and confirmed fits.
data Contents { object_ids: List<Int>, pieces: List<Piece>, confirmed: List<Joint> }

fn load_objects_of(edit tx: Tx, fragment_ids: [Int]) -> Contents {
  fragments = access.fragments()
  object_ids = object_ids_of(edit tx, fragment_ids)
  pieces = tx.all<Piece>("""
    select id, holder_id, edge_count, materials, earliest_year, latest_year
    from {fragments} where object_id = any({object_ids}) order by id
    """)
  confirmed = tx.all<JointRow>("""
    select first_fragment_id, first_edge, second_fragment_id, second_edge
    from {access.fits()} join {fragments} on fragment.id = first_fragment_id
    where status = 'confirmed' and object_id = any({object_ids})
    """)
  Contents { object_ids, pieces, confirmed: confirmed.map(row => row.joint()) }
}

fn save_object(edit tx: Tx, object: Object, pieces: [Piece]) {
  proved require object.describes(pieces)

  Attribution { materials, earliest_year, latest_year } = object.attribution
  tx.execute("""
    insert into {access.objects_to_regroup()}
      (id, materials, earliest_year, latest_year, fragment_count, holder_ids)
    values ({object.id}, {materials}::text[], {earliest_year}, {latest_year},
      {object.fragment_count}, {object.holder_ids}::bigint[])
    on conflict (id) do update set materials = excluded.materials,
      earliest_year = excluded.earliest_year, latest_year = excluded.latest_year,
      fragment_count = excluded.fragment_count, holder_ids = excluded.holder_ids
    """)
  tx.execute("""
    update {access.fragments_to_regroup()} set object_id = {object.id}
    where id = any({pieces.map(piece => piece.id)}) and object_id <> {object.id}
    """)
}

fn refused(refusal: joints.Refusal) -> error.Error {
  error.conflict("{refusal.message}", code: "{refusal}")
}

// Returns the objects on the joint's two sides, and the one that they'd make.
fn plan_join(edit tx: Tx, joint: Joint) -> (Contents, Object) {
  sides = load_objects_of(edit tx, [joint.first.fragment_id, joint.second.fragment_id])
  joined = joints.join(sides.pieces, sides.confirmed, joint) catch refusal { fail refused(refusal) }
  (sides, joined)
}

// Fails as confirming the joint would now, and changes nothing.
pub fn check_join(edit tx: Tx, joint: Joint) { _ = plan_join(edit tx, joint) }

// Call this before the fit is marked as confirmed, or it will find that its own edges are taken.
pub fn join(edit tx: Tx, officer: User, joint: Joint) {
  proved require officer.is_officer

  lock_objects_of(edit tx, [joint.first.fragment_id, joint.second.fragment_id])
  (sides, joined) = plan_join(edit tx, joint)
  save_object(edit tx, joined, sides.pieces)
  tx.execute("""
    delete from {access.objects_to_regroup()} where id = any({sides.object_ids}) and id <> {joined.id}
    """)
}

// Call this after the fit has stopped being confirmed.
pub fn separate(edit tx: Tx, officer: User, joint: Joint) {
  proved require officer.is_officer

  lock_objects_of(edit tx, [joint.first.fragment_id])
  whole = load_objects_of(edit tx, [joint.first.fragment_id])
  for part in splitting.split(whole.pieces, whole.confirmed) {
    object = objects.assemble(part) else panic("a part allows all that its whole object did")
    save_object(edit tx, object, part)
  }
}

// Call this after a fragment's attribution has changed. It fails if the object's fragments no
// longer have a material and a year in common.
pub fn reassess(edit tx: Tx, fragment_id: Int) {
  pieces = load_objects_of(edit tx, [fragment_id]).pieces
  object = joints.object_of(pieces) catch refusal { fail refused(refusal) }
  save_object(edit tx, object, pieces)
}
