// Decides whether a feature may be where it is, and how much water it can treat there.
pub module

import ./amounts { Amount, Quantity }
import ./plan { Feature }
import ./readings { Subject }
import ./refusals { PlanError }
import ./standards { Condition, FeatureKind, Rates, Reading, Standards }

// The soil result that says how quickly a feature empties into the ground.
pub const infiltration = "infiltration_mm_per_hour"

// A siting condition that a feature fails. `measured` is none if the plan has no such reading.
pub data Violation { condition: Condition, measured: Reading? }

pub data Rating {
  violations: List<Violation>,
  // The rates in the city's table, which apply only to the water that the feature treats.
  rates: Rates,
  storage_liters: Amount,
  // What the soil can take in the drawdown time, or none for a kind that doesn't rely on the soil.
  soil_liters: Amount?,
  // The total of the areas that drain to it, or none if its kind has no condition on that.
  drainage_area_m2: Quantity?,
  // Its two links name different places, and its kind doesn't retain 100%.
  is_split: Bool,
} where not is_split or rates.retention_percent < 100

// The most water that the feature takes in one storm before it overflows. One that's badly sited
// still fills, which matters only if it's split.
pub fn Rating.fill_liters(self) -> Amount {
  if not (@violations.is_empty() or @is_split) { return 0 }
  if @soil_liters is some(soil_liters) {
    min(@storage_liters, soil_liters)
  } else {
    @storage_liters
  }
}

// The most water that the feature is credited with treating in one storm.
pub fn Rating.capacity_liters(self) -> Amount {
  if @violations.is_empty() { @fill_liters() } else { 0 }
}

// Every condition has a reading in its range, and a kind that relies on the soil has a soil result.
pub spec fn is_well_sited(
  feature: Feature,
  drainage_area_m2: Quantity?,
  kind: FeatureKind,
) -> Bool {
  is_soil_tested = feature.site.get(infiltration) is some(speed) and speed >= 0
  (kind.drawdown_hours is none or is_soil_tested)
    and every condition in kind.siting { meets(feature, drainage_area_m2, condition) }
}

pub spec fn meets(feature: Feature, drainage_area_m2: Quantity?, condition: Condition) -> Bool {
  if condition.measurement == "footprint_m2" {
    is_within(feature.footprint_m2.units, condition)
  } else if condition.measurement == "storage_liters" {
    is_within(feature.storage_liters * 1000, condition)
  } else if condition.measurement == "storage_depth_mm" {
    is_within(depth_mm(feature) * 1000, condition)
  } else if condition.measurement == "drainage_area_m2" {
    drainage_area_m2 is some(area) and is_within(area.units, condition)
  } else {
    feature.site.get(condition.measurement) is some(reading) and is_within(reading.units, condition)
  }
}

pub spec fn is_within(thousandths: Int, condition: Condition) -> Bool {
  (if condition.min is some(least) { least.units <= thousandths })
    and (if condition.max is some(most) { thousandths <= most.units })
}

// A liter on a square meter is a millimeter. This rounds to the nearest one, with halves going up.
pub spec fn depth_mm(feature: Feature) -> Int {
  (2000 * feature.storage_liters + feature.footprint_m2.units) / (2 * feature.footprint_m2.units)
}

// The feature's own figures give this reading, and it's too large for a Reading.
pub spec fn is_uncountable(feature: Feature, measurement: Str) -> Bool {
  (measurement == "storage_liters" and feature.storage_liters * 1000 > Int.max_value())
    or (measurement == "storage_depth_mm" and depth_mm(feature) * 1000 > Int.max_value())
}

pub spec fn needs_uncountable(feature: Feature, kind: FeatureKind) -> Bool {
  any condition in kind.siting { is_uncountable(feature, condition.measurement) }
}

// How deep a column of water the soil takes in this many hours. A missing or negative result counts
// as no infiltration.
pub spec fn soak_depth_um(feature: Feature, hours: Int) -> Int {
  max((feature.site.get(infiltration) else 0).units, 0) * hours
}

// What soaks through the footprint in this many hours, rounded down.
pub spec fn soaked_liters(feature: Feature, hours: Int) -> Int {
  feature.footprint_m2.units * soak_depth_um(feature, hours) / 1_000_000
}

pub spec fn soaks_too_much_to_count(feature: Feature, kind: FeatureKind) -> Bool {
  kind.drawdown_hours is some(hours)
    and max(soak_depth_um(feature, hours), soaked_liters(feature, hours)) > Int.max_value()
}

// The feature's two links name different places, and water can take either.
pub spec fn is_split_feature(feature: Feature, kind: FeatureKind) -> Bool {
  (feature.overflows_to else feature.drains_to) != feature.drains_to
    and kind.credit.retention_percent < 100
}

// The feature's kind relies on the soil, and its site doesn't say what that takes.
pub spec fn lacks_soil_result(feature: Feature, kind: FeatureKind) -> Bool {
  kind.drawdown_hours is not none and not feature.site.has(infiltration)
}

// The rating comes from this feature's readings and size, and from this kind's row of the table.
pub spec fn Rating.is_for(self, feature: Feature, kind: FeatureKind) -> Bool {
  @violations.is_empty() == is_well_sited(feature, @drainage_area_m2, kind)
    and @rates == kind.credit
    and @is_split == is_split_feature(feature, kind)
    and @storage_liters == feature.storage_liters
    and if kind.drawdown_hours is some(hours) {
      @soil_liters is some(liters) and liters == soaked_liters(feature, hours)
    } else {
      @soil_liters is none
    }
}

// The rating is for this feature, and for the kind that the plan gives it. If it's split, the
// rating doesn't rest on a guess at what its soil takes.
pub spec fn Rating.is_fair_to(self, feature: Feature, standards: Standards) -> Bool {
  opaque

  standards.feature_kinds.get(feature.kind) is some(kind)
    and @is_for(feature, kind)
    and not (@is_split and lacks_soil_result(feature, kind))
}

// The problem is that a condition needs a reading that's too large to count, or else that what the
// soil takes is.
pub spec fn is_too_large(problem: PlanError, feature: Feature, kind: FeatureKind) -> Bool {
  match problem {
    :reading_too_large(name, measurement) => name == feature.name
      and is_uncountable(feature, measurement)
      and any condition in kind.siting { condition.measurement == measurement }
    :too_large(name) => name == feature.name
      and soaks_too_much_to_count(feature, kind)
      and not needs_uncountable(feature, kind)
    else => false
  }
}

internal fn rate(subject: Subject) -> Rating fails PlanError {
  spec feature = subject.feature
  spec kind = subject.kind

  claim if succeeds {
    result.is_for(feature, kind) and result.drainage_area_m2 == subject.drainage_area_m2
  }

  // Whatever its site says, a feature that gets any credit covers and stores no more or less than
  // the city allows, and what it stores is within half a millimeter of a depth that the city
  // allows.
  claim if succeeds and result.capacity_liters() > 0 {
    units = feature.footprint_m2.units
    every condition in kind.siting {
      (if condition.measurement == "footprint_m2" { is_within(units, condition) })
        and (if condition.measurement == "storage_liters" {
          is_within(feature.storage_liters * 1000, condition)
        })
        and if condition.measurement == "storage_depth_mm" {
          stored = result.storage_liters * 1_000_000
          (if condition.min is some(least) { stored >= (least.units - 500) * units })
            and (if condition.max is some(most) { stored < (most.units + 500) * units })
        }
    }
  }

  claim if needs_uncountable(feature, kind) { fails }
  claim if fails problem { is_too_large(problem, feature, kind) }

  Subject { feature, kind, drainage_area_m2 } = subject
  var rating = Rating {
    violations: violations(subject),
    rates: kind.credit,
    storage_liters: feature.storage_liters,
    soil_liters: none,
    drainage_area_m2,
    is_split: feature.overflows_to is some(target)
      and target != feature.drains_to
      and kind.credit.retention_percent < 100,
  }

  if kind.drawdown_hours is some(hours) {
    rating.soil_liters = soil_liters(feature, hours) else fail PlanError.too_large(feature.name)
  }

  rating
}

fn violations(subject: Subject) -> List<Violation> fails PlanError {
  claim fails == needs_uncountable(subject.feature, subject.kind)
  claim if fails problem { is_too_large(problem, subject.feature, subject.kind) }
  claim if succeeds {
    result.is_empty() == is_well_sited(subject.feature, subject.drainage_area_m2, subject.kind)
  }

  var found = subject.kind.siting.filter_map(condition => violation(subject, condition))
  if subject.kind.drawdown_hours is none { return found }

  // The soil has to have a result, even if the city has no condition on that.
  if not found.any(each => each.condition.measurement == infiltration) {
    soil_test = Condition { measurement: infiltration, min: 0 }
    if violation(subject, soil_test) is some(untested) { found.push(untested) }
  }

  found
}

fn violation(subject: Subject, condition: Condition) -> Violation? {
  claim if succeeds {
    (result is none) == meets(subject.feature, subject.drainage_area_m2, condition)
  }

  reading = subject.reading(condition.measurement)
    else return Violation { condition, measured: none }
  is_low = condition.min is some(least) and reading < least
  is_high = condition.max is some(most) and reading > most
  if is_low or is_high { Violation { condition, measured: reading } } else { none }
}

// Returns the whole liters that soak through a feature's footprint in this many hours, or none if
// that's too many to count.
fn soil_liters(feature: Feature, hours: Amount) -> Amount? {
  // Soil without a usable result is credited with nothing, and `violations` reports it.
  mm_per_hour = feature.site.get(infiltration) else return 0
  if mm_per_hour < 0 { return 0 }

  // The rate and the footprint are both counted in thousandths.
  depth_um = try mm_per_hour.units.checked_mul(hours)
  try feature.footprint_m2.units.mul_div(depth_um, 1_000_000, :floor)
}
