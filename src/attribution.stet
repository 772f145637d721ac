// What a find may be made of and when it may have been made, and what several finds agree on.
import json { Json }
import sql { Row }

pub type Material =
  | earthenware
  | stoneware
  | porcelain
  | pipe_clay
  | glass
  | copper_alloy
  | lead_alloy
  | iron
  | silver
  | gold
  | stone
  | flint
  | jet
  | amber
  | bone
  | antler
  | ivory
  | horn
  | shell
  | wood
  | leather
  | textile
  | plastic

pub Material is Json
pub Material is Row

// Years BC are negative. The range goes back beyond the oldest worked flint in Britain.
pub type Year = Int where -1_000_000 <= it <= 9999

pub type Materials = Set<Material> where not it.is_empty(), "must name at least one material"

// The find is made of one of `materials`, in one of the years from the earliest to the latest.
pub data Attribution { materials: Materials, earliest_year: Year, latest_year: Year }
  where earliest_year <= latest_year, "earliest_year can't be after latest_year"

pub Attribution is Json
pub Attribution is Row

pub spec fn Attribution.allows(self, material: Material, year: Int) -> Bool {
  @materials.has(material) and @earliest_year <= year <= @latest_year
}

// Unlike `==`, this counts the order of the materials, since that's saved and shown.
pub fn Attribution.is_shown_as(self, other: Attribution) -> Bool {
  self == other and @materials.keys() == other.materials.keys()
}

// Returns what both allow, or none if they have no material or no year in common.
pub fn Attribution.narrowed_by(self, other: Attribution) -> Attribution? {
  claim every material: Material, year: Int {
    (result is some(common) and common.allows(material, year))
      == (@allows(material, year) and other.allows(material, year))
  }

  materials = @materials.intersection(other.materials)
  earliest_year = max(@earliest_year, other.earliest_year)
  latest_year = min(@latest_year, other.latest_year)
  if materials.is_empty() or earliest_year > latest_year { return none }
  Attribution { materials, earliest_year, latest_year }
}
