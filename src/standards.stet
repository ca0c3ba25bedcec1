// What a city requires of every plan: its design storm, its targets and its tables.
pub module

import json { Json }
import ./amounts { Amount, Load, Measure, Percent, Quantity }
import ./names { Name }

pub data Standards is Json {
  storm_depth_mm: Positive,
  required: Rates,
  surfaces: Map<Text, Surface>,
  feature_kinds: Map<Text, FeatureKind>,
}

// Every plan would pass a storm of no depth.
pub type Positive = Decimal(3) where it > 0

// How much of the water is retained, and how much of the sediment is removed.
pub data Rates { retention_percent: Percent, sediment_removal_percent: Percent }

pub fn Rates.percent(self, measure: Measure) -> Percent {
  match measure {
    :water => @retention_percent
    :sediment => @sediment_removal_percent
  }
}

pub data Surface { runoff_coefficient: Coefficient, sediment_mg_per_liter: Quantity }

// The share of the rain that runs off.
pub type Coefficient = Decimal(3) where 0 <= it <= 1

// A row of the removal table, such as the one for rain gardens.
pub data FeatureKind {
  credit: Rates,
  // How long a feature has to empty into the soil. It's none for a kind that doesn't rely on the
  // soil, such as a lined pond.
  drawdown_hours: Amount? = none,
  siting: List<Condition>,
}

// The range, ends included, that one of a feature's readings has to be in. One with no ends
// would let every reading through, so it's taken for a mistake.
pub data Condition { measurement: Name, min: Reading? = none, max: Reading? = none }
  where min is not none or max is not none, "needs a min, a max or both",
    is_range(min, max), "min is above max"

// A reading may be negative, as when the water table is above a feature's floor.
pub type Reading = Decimal(3)

pub fn is_range(least: Reading?, most: Reading?) -> Bool {
  not (least is some(low) and most is some(high) and low > high)
}

// An unknown field is refused, so that a misspelled condition can't go unenforced.
pub fn Standards.from_json(source: [u8]) -> Standards fails json.Error {
  json.decode_strict<Standards>(source)
}

// A millimeter of rain on a square meter is a liter. Each factor is counted in thousandths, and the
// results are rounded to the nearest unit, with halves going up.
pub spec fn Surface.runoff_liters(self, area_m2: Quantity, storm_depth_mm: Positive) -> Int {
  nanoliters = area_m2.units * (storm_depth_mm.units * @runoff_coefficient.units)
  (nanoliters + 500_000_000) / 1_000_000_000
}

pub spec fn Surface.sediment_mg_in(self, liters: Int) -> Int {
  (liters * @sediment_mg_per_liter.units + 500) / 1000
}

// Returns what a storm washes off an area of this surface, or none if that's too much to count.
pub fn Surface.runoff(self, area_m2: Quantity, storm_depth_mm: Positive) -> Load? {
  spec exact_liters = @runoff_liters(area_m2, storm_depth_mm)
  spec exact_mg = @sediment_mg_in(exact_liters)

  claim if result is some(load) {
    load.liters == exact_liters and load.sediment_mg == exact_mg
  } else {
    max(exact_liters, exact_mg) > Int.max_value()
      or storm_depth_mm.units * @runoff_coefficient.units > Int.max_value()
  }

  runoff_depth_nm = try storm_depth_mm.units.checked_mul(@runoff_coefficient.units)
  liters = try area_m2.units.mul_div(runoff_depth_nm, 1_000_000_000, :half_up)
  Load { liters, sediment_mg: try liters.mul_div(@sediment_mg_per_liter.units, 1000, :half_up) }
}
