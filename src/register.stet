// Loads objects for the rules to judge, and saves what they decide.
//
// An object is always locked before it or its fragments are changed. The rules then judge the rows
// as they stand, so each route's own write has its place in the order:
// - To confirm a fit, `join` and then mark the fit, or its own edges would count as taken.
// - To withdraw a confirmed fit, mark it and then `separate`, or it would still hold its sides.
// - To correct a fragment, `lock_object_of` it, save it and then `reassess` its object.
//
// `join` and `separate` take the lock themselves. `reassess` comes too late for that, so it has to
// be given a `LockedObject`.
import error
import sql { Row }
import server/db { Tx }
import server/row
import ./access { User }
import ./attribution { Attribution }
import ./joints { Edge, Joint }
import ./objects { Object, Piece }
import ./splitting

// A joint, as the columns of a fit have it.
pub data JointRow is Row {
  first_fragment_id: Int,
  first_edge: Int,
  second_fragment_id: Int,
  second_edge: Int,
}

pub fn JointRow.joint(self) -> Joint {
  Joint {
    first: Edge { fragment_id: @first_fragment_id, number: @first_edge },
    second: Edge { fragment_id: @second_fragment_id, number: @second_edge },
  }
}

// Returns the ids of the objects that it has locked. Writers that lock in the same order wait their
// turn. Otherwise they deadlock, which costs a second at every try.
//
// The ids are still right after a wait, since the transaction is serializable. If whoever it waited
// for changed one of the objects, it's run again from the start.
fn lock_objects_of(edit tx: Tx, fragment_ids: [Int]) -> List<Int> {
  ids = object_ids_of(edit tx, fragment_ids)
  _ = tx.all<Int>(
    "select id from {access.objects_to_regroup()} where id = any({ids}) order by id for no key update"
  )
  ids
}

pub check LockedObject { id: Int }

pub fn lock_object_of(edit tx: Tx, fragment_id: Int) -> LockedObject {
  LockedObject { id: row.required(lock_objects_of(edit tx, [fragment_id]).first()) }
}

fn object_ids_of(edit tx: Tx, fragment_ids: [Int]) -> List<Int> {
  tx.all<Int>(
    "select distinct object_id from {access.fragments()} where id = any({fragment_ids}) order by 1"
  )
}

fn load_pieces(edit tx: Tx, object_ids: [Int]) -> List<Piece> {
  tx.all<Piece>("""
    select id, holder_id, edge_count, materials, earliest_year, latest_year
    from {access.fragments()} where object_id = any({object_ids}) order by id
    """)
}

fn load_confirmed_joints(edit tx: Tx, object_ids: [Int]) -> List<Joint> {
  rows = tx.all<JointRow>("""
    select first_fragment_id, first_edge, second_fragment_id, second_edge
    from {access.fits()} join {access.fragments()} on fragment.id = first_fragment_id
    where status = 'confirmed' and object_id = any({object_ids})
    """)
  rows.map(one => one.joint())
}

// Adds the object for a fragment that's being recorded, and returns its number.
pub fn add_object(edit tx: Tx, holder_id: Int, attribution: Attribution) -> Int {
  Attribution { materials, earliest_year, latest_year } = attribution
  row.required(tx.execute_one<Int>("""
    insert into {access.objects_to_regroup()}
      (materials, earliest_year, latest_year, fragment_count, holder_ids)
    values ({materials}::text[], {earliest_year}, {latest_year}, 1, array[{holder_id}::bigint])
    returning id
    """))
}

fn save_object(edit tx: Tx, object: Object, pieces: [Piece]) {
  proved require object.describes(pieces)

  Attribution { materials, earliest_year, latest_year } = object.attribution
  tx.execute("""
    insert into {access.objects_to_regroup()}
      (id, materials, earliest_year, latest_year, fragment_count, holder_ids)
    values ({object.id}, {materials}::text[], {earliest_year}, {latest_year},
      {object.fragment_count}, {object.holder_ids}::bigint[])
    on conflict (id) do update set materials = excluded.materials,
      earliest_year = excluded.earliest_year, latest_year = excluded.latest_year,
      fragment_count = excluded.fragment_count, holder_ids = excluded.holder_ids
    """)
  tx.execute("""
    update {access.fragments_to_regroup()} set object_id = {object.id}
    where id = any({pieces.map(piece => piece.id)}) and object_id <> {object.id}
    """)
}

fn refused(refusal: joints.Refusal) -> error.Error {
  error.conflict("{refusal.message}", code: "{refusal}")
}

// Returns the object that the joint would make of those on its two sides, and all of its pieces.
fn plan_join(edit tx: Tx, object_ids: [Int], joint: Joint) -> (Object, List<Piece>) {
  pieces = load_pieces(edit tx, object_ids)
  confirmed = load_confirmed_joints(edit tx, object_ids)
  joined = joints.join(pieces, confirmed, joint) catch refusal { fail refused(refusal) }
  (joined, pieces)
}

// Fails as confirming the joint would now. It changes nothing, so it takes no lock.
pub fn check_join(edit tx: Tx, joint: Joint) {
  object_ids = object_ids_of(edit tx, [joint.first.fragment_id, joint.second.fragment_id])
  _ = plan_join(edit tx, object_ids, joint)
}

pub fn join(edit tx: Tx, officer: User, joint: Joint) {
  proved require officer.is_officer

  object_ids = lock_objects_of(edit tx, [joint.first.fragment_id, joint.second.fragment_id])
  (joined, pieces) = plan_join(edit tx, object_ids, joint)
  save_object(edit tx, joined, pieces)
  tx.execute("""
    delete from {access.objects_to_regroup()} where id = any({object_ids}) and id <> {joined.id}
    """)
}

pub fn separate(edit tx: Tx, officer: User, joint: Joint) {
  proved require officer.is_officer

  whole = lock_object_of(edit tx, joint.first.fragment_id)
  pieces = load_pieces(edit tx, [whole.id])
  for part in splitting.split(pieces, load_confirmed_joints(edit tx, [whole.id])) {
    object = objects.assemble(part) else panic("a part allows all that its whole object did")
    save_object(edit tx, object, part)
  }
}

// Works out the object's attribution again. It fails if the object's fragments no longer have a
// material and a year in common.
pub fn reassess(edit tx: Tx, locked: LockedObject) {
  pieces = load_pieces(edit tx, [locked.id])
  object = joints.object_of(pieces) catch refusal { fail refused(refusal) }
  save_object(edit tx, object, pieces)
}
