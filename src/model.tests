// A slow, plain register that's written from SPEC.md and NOTES.md, and shares no code with the
// server. It keeps only what people record, and works out the rest afresh each time.
import json { Json }

pub const officer_id = 1

pub data Attribution is Json { materials: List<Text>, earliest_year: Int, latest_year: Int }
pub data Spot { place: Text = "Queenhithe", is_public: Bool = false }

pub data Find {
  holder_id: Int,
  attribution: Attribution,
  spot: Spot = Spot {},
  attributed_by: List<Int> = [],  // Whoever has changed its attribution.
}

// Each side is a fragment's id and an edge's number. A fragment has four edges.
pub data Edges { one: (Int, Int), other: (Int, Int) }
pub type Status = proposed | confirmed | rejected | withdrawn
pub Status is Json
pub data Fit { edges: Edges, proposed_by: Int, status: Status, is_disproved: Bool = false }
pub data Measurement { length_mm: Int, thickness_mm: Int }

pub data Object is Json {
  id: Int,
  attribution: Attribution,
  fragment_count: Int,
  holder_ids: List<Int>,
}

pub data Partner is Json { fragment_id: Int, edge: Int }
pub data ListedEdge is Json { edge: Int, length_mm: Int?, thickness_mm: Int?, partner: Partner? }

pub data Candidate is Json {
  fragment_id: Int,
  edge: Int,
  object_id: Int,
  holder_id: Int,
  length_mm: Int?,
  thickness_mm: Int?,
  difference_mm: Int?,
  joined_attribution: Attribution,
}

pub type Decision = confirm | reject | withdraw

pub type Action =
  | propose(Edges)
  | decide(fit_id: Int, decision: Decision)
  | correct(find_id: Int, attribution: Attribution)
  | measure(side: (Int, Int), measurement: Measurement?)

// A 403 or a 409 has the name of the server's code for it.
pub table Outcome    | status: Int {
  changed            | 200
  created            | 201
  measured           | 204
  not_licensed       | 403
  not_a_holder       | 403
  not_an_officer     | 403
  not_found          | 404
  same_fragment      | 409
  no_such_edge       | 409
  edge_taken         | 409
  no_common_material | 409
  no_common_date     | 409
  already_proposed   | 409
  wrong_status       | 409
}

// Every find's materials and years are among these.
pub const materials: List<Text> = ["bone", "antler", "ivory"]
const years: List<Int> = List.filled_by(10, year => year)

// Finds and fits are numbered from 1.
pub data Register {
  finds: List<Find>,
  fits: List<Fit> = [],
  measurements: Map<(Int, Int), Measurement> = Map(),
}

// ## What it shows

pub fn Register.fit_ids(self, status: Status) -> List<Int> {
  List.filled_by(@fits.size, at => at + 1).filter(id => @fits[id - 1].status == status)
}

fn Register.confirmed(self) -> List<Edges> {
  @fits.filter(fit => fit.status == :confirmed).map(fit => fit.edges)
}

// The finds that are in one object with this one, in order.
pub fn Register.joined_to(self, id: Int) -> List<Int> {
  var ids = Set.of([id])
  for _ in @finds {
    for Edges { one, other } in @confirmed() {
      if ids.has(one.0) or ids.has(other.0) { ids.extend([one.0, other.0]) }
    }
  }

  ids.keys().sorted()
}

fn Register.common_materials(self, ids: [Int]) -> List<Text> {
  materials.filter(material => ids.all(id => @finds[id - 1].attribution.materials.has(material)))
}

fn Register.common_years(self, ids: [Int]) -> List<Int> {
  attributions = ids.map(id => @finds[id - 1].attribution)
  years.filter(year => attributions.all(one => one.earliest_year <= year <= one.latest_year))
}

fn Register.common_attribution(self, ids: [Int]) -> Attribution {
  common = @common_years(ids)
  Attribution {
    materials: @common_materials(ids),
    earliest_year: common[0],
    latest_year: common[common.size - 1],
  }
}

pub fn Register.objects(self) -> List<Object> {
  Set.of(List.filled_by(@finds.size, at => @joined_to(at + 1))).keys().map(ids => {
    attribution = @common_attribution(ids)
    holder_ids = Set.of(ids.map(id => @finds[id - 1].holder_id)).keys().sorted()
    Object { id: ids[0], attribution, fragment_count: ids.size, holder_ids }
  })
}

pub fn Register.sides(self) -> List<(Int, Int)> {
  List.filled_by(4 * @finds.size, at => (1 + at / 4, 1 + at % 4))
}

pub fn Register.partner_of(self, side: (Int, Int)) -> Partner? {
  fit = try @confirmed().first_where(edges => edges.one == side or edges.other == side)
  (fragment_id, edge) = if fit.one == side { fit.other } else { fit.one }
  Partner { fragment_id, edge }
}

pub fn Register.edges_of(self, id: Int) -> List<ListedEdge> {
  @sides().filter(side => side.0 == id).map(side => {
    measured = @measurements.get(side)
    ListedEdge {
      edge: side.1,
      length_mm: measured?.length_mm,
      thickness_mm: measured?.thickness_mm,
      partner: @partner_of(side),
    }
  })
}

fn Register.difference(self, edges: Edges) -> Int? {
  (one, other) = (try @measurements.get(edges.one), try @measurements.get(edges.other))
  (one.length_mm - other.length_mm).abs() + (one.thickness_mm - other.thickness_mm).abs()
}

// Finds out whether the other edge is a candidate by proposing and confirming the fit on a copy.
fn Register.candidate(self, edges: Edges, within_mm: Int) -> Candidate? {
  var draft = copy self
  if draft.propose(@finds[edges.one.0 - 1].holder_id, edges) != :created { return none }
  sides = Set.of([edges.one, edges.other])
  if @fits.any(fit => fit.is_disproved and Set.of([fit.edges.one, fit.edges.other]) == sides) {
    return none
  }

  difference_mm = @difference(edges)
  if difference_mm is some(gap) and gap > within_mm { return none }

  _ = draft.decide(officer_id, draft.fits.size, :confirm)
  (fragment_id, edge) = edges.other
  measured = @measurements.get(edges.other)
  Candidate {
    fragment_id,
    edge,
    object_id: @joined_to(fragment_id)[0],
    holder_id: @finds[fragment_id - 1].holder_id,
    length_mm: measured?.length_mm,
    thickness_mm: measured?.thickness_mm,
    difference_mm,
    joined_attribution: draft.common_attribution(draft.joined_to(fragment_id)),
  }
}

pub fn Register.candidates(self, side: (Int, Int), within_mm: Int) -> List<Candidate> {
  found = @sides().filter_map(other => @candidate(Edges { one: side, other }, within_mm))
  found.sorted_by(one => (one.difference_mm else Int.max_value(), one.fragment_id, one.edge))
}

fn is_same_character(one: Char, other: Char) -> Bool {
  letters = [one, other].all(character => character is 'a'..='z' | 'A'..='Z')
  one == other or (letters and Int(one) % 32 == Int(other) % 32)
}

fn Spot.has(self, text: Str) -> Bool {
  (place, wanted) = (@place.char_list(), text.char_list())
  for start in 0..place.size - wanted.size + 1 {
    pairs = List.filled_by(wanted.size, at => (place[start + at], wanted[at]))
    if pairs.all(((one, other)) => is_same_character(one, other)) { return true }
  }

  false
}

// Whether the caller's search for the text keeps this find, and its edges.
pub fn Register.is_found_by(self, caller: Int, text: Str, id: Int) -> Bool {
  Find { holder_id, spot, .. } = @finds[id - 1]
  (spot.is_public or caller == holder_id or caller == officer_id) and spot.has(text)
}

// ## How it changes

// Tries the action on a copy, and keeps that unless it's refused.
pub fn Register.apply(edit self, caller: Int, action: Action) -> Outcome {
  var draft = copy self
  outcome = match action {
    :propose(edges) => draft.propose(caller, edges)
    :decide(id, decision) => draft.decide(caller, id, decision)
    :correct(id, attribution) => draft.correct(caller, id, attribution)
    :measure(side, measurement) => draft.measure(caller, side, measurement)
  }

  if outcome.status < 400 { self = draft }
  outcome
}

fn Register.clash_in_object_of(self, id: Int) -> Outcome? {
  if @common_materials(@joined_to(id)).is_empty() { return :no_common_material }
  if @common_years(@joined_to(id)).is_empty() { return :no_common_date }
  none
}

fn Register.obstacle_to(self, edges: Edges) -> Outcome? {
  sides = [edges.one, edges.other]
  if edges.one.0 == edges.other.0 { return :same_fragment }
  if not sides.all(side => 1 <= side.1 <= 4) { return :no_such_edge }
  if @confirmed().any(fit => sides.has(fit.one) or sides.has(fit.other)) { return :edge_taken }

  supposed = Fit { edges, proposed_by: 0, status: :confirmed }
  Register { finds: @finds, fits: @fits + [supposed] }.clash_in_object_of(edges.one.0)
}

fn Register.propose(edit self, caller: Int, edges: Edges) -> Outcome {
  if caller == officer_id { return :not_licensed }
  sides = Set.of([edges.one, edges.other])
  if not sides.any(side => @finds[side.0 - 1].holder_id == caller) { return :not_a_holder }
  if @obstacle_to(edges) is some(refusal) { return refusal }
  waiting = @fits.filter(fit => fit.status == :proposed)
  if waiting.any(fit => Set.of([fit.edges.one, fit.edges.other]) == sides) {
    return :already_proposed
  }

  @fits.push(Fit { edges, proposed_by: caller, status: :proposed })
  :created
}

fn Register.decide(edit self, caller: Int, id: Int, decision: Decision) -> Outcome {
  fit = @fits[id - 1]
  (status, is_open_to_proposer) = match (fit.status, decision) {
    (:proposed, :confirm) => (Status.confirmed, false)
    (:proposed, :reject) => (Status.rejected, false)
    (:proposed, :withdraw) => (Status.withdrawn, true)
    (:confirmed, :withdraw) => (Status.withdrawn, false)
    else => return :wrong_status
  }

  if not (caller == officer_id or (is_open_to_proposer and caller == fit.proposed_by)) {
    return :not_an_officer
  }

  if decision == :confirm and @obstacle_to(fit.edges) is some(refusal) { return refusal }
  @fits[id - 1].is_disproved = decision == :reject or fit.status == :confirmed
  @fits[id - 1].status = status
  :changed
}

fn Register.correct(edit self, caller: Int, id: Int, attribution: Attribution) -> Outcome {
  if caller != officer_id and caller != @finds[id - 1].holder_id { return :not_found }
  if attribution == @finds[id - 1].attribution { return :changed }
  is_shared = @joined_to(id).any(other => @finds[other - 1].holder_id != @finds[id - 1].holder_id)
  if caller != officer_id and (is_shared or @finds[id - 1].attributed_by.has(officer_id)) {
    return :not_an_officer
  }

  @finds[id - 1].attribution = attribution
  @finds[id - 1].attributed_by.push(caller)
  @clash_in_object_of(id) else :changed
}

fn Register.measure(
  edit self,
  caller: Int,
  side: (Int, Int),
  measurement: Measurement?,
) -> Outcome {
  if not @sides().has(side) { return :not_found }
  if caller != officer_id and caller != @finds[side.0 - 1].holder_id { return :not_found }
  @measurements.retain((measured, _) => measured != side)
  if measurement is some(new) { @measurements[side] = new }
  :measured
}
