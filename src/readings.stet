// Finds the reading that a siting condition names. Most are in a feature's site, but four come from
// the plan's own figures, whatever the site says.
import ./amounts { Quantity }
import ./names { Name }
import ./plan { Feature }
import ./rating { depth_mm, is_uncountable }
import ./refusals { PlanError }
import ./standards { FeatureKind, Reading }

// Each case is named as a condition names it. If a reading grows with the feature, then once one
// size is over the city's limit on it, every larger size is too.
internal table PlanReading | grows: Bool {
  footprint_m2             | true
  storage_liters           | true
  storage_depth_mm         | false
  drainage_area_m2         | false
}

internal fn PlanReading.is_needed_by(self, kind: FeatureKind) -> Bool {
  kind.siting.any(condition => condition.measurement == @name)
}

// A feature, with all else that it's rated by.
internal data Subject {
  feature: read Feature,
  kind: read FeatureKind,
  // This takes the whole plan to work out, so it's none unless the kind needs it.
  drainage_area_m2: Quantity?,
}

// Returns none if the plan has no such reading, and fails if it's too large to count.
internal fn Subject.reading(self, measurement: Name) -> Reading? fails PlanError {
  claim fails == is_uncountable(@feature, measurement)
  claim if fails problem { problem == :reading_too_large(@feature.name, measurement) }

  own = PlanReading.from_name(measurement) else return @feature.site.get(measurement)
  thousandths = match own {
    :footprint_m2 => some(@feature.footprint_m2.units)
    :storage_liters => @feature.storage_liters.checked_mul(1000)
    :storage_depth_mm => depth_um(@feature)
    :drainage_area_m2 => some((try @drainage_area_m2).units)
  }

  Reading.units(thousandths else fail PlanError.reading_too_large(@feature.name, measurement))
}

// Returns the depth of a feature's storage, rounded to whole millimeters, or none if it's too large
// to count.
fn depth_um(feature: Feature) -> Int? {
  claim if result is some(depth) {
    depth == depth_mm(feature) * 1000
  } else {
    depth_mm(feature) * 1000 > Int.max_value()
  }

  // The footprint is counted in thousandths.
  millimeters = try feature.storage_liters.mul_div(1000, feature.footprint_m2.units, :half_up)
  millimeters.checked_mul(1000)
}
