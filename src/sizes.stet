// The sizes that one feature may take. They're numbered by steps: step 0 is the drawn size, step 1
// has the next footprint that's a multiple of 0.1 m2, and so on. A step at which the feature would
// be badly sited repeats the size before it, so a later step never treats less.
import ./amounts { Amount, Quantity }
import ./plan { Feature }
import ./rating { Rating, is_well_sited, rate }
import ./readings { PlanReading, Subject }
import ./standards { FeatureKind, Positive }

// 0.1 m2, in a footprint's units.
const step_units = 100

internal type Sizes {
  pub readonly drawn: Feature,
  // This is the same at any size.
  pub readonly drainage_area_m2: Quantity?,
  pub readonly kind: FeatureKind,
  // The last step that fits in the feature's room and the city's largest footprint and storage, or
  // 0 if the feature is badly sited or treats nothing at any size.
  pub readonly largest: Amount,
}
  claim @largest == 0
    or (is_well_sited(@drawn, @drainage_area_m2, @kind)
      and is_in_room(@drawn, units_at(@drawn, @largest)))

spec fn units_at(drawn: Feature, step: Int) -> Int { (drawn.footprint_m2.units / 100 + step) * 100 }

spec fn is_in_room(drawn: Feature, units: Int) -> Bool {
  if drawn.max_footprint_m2 is some(room) { units <= room.units }
}

internal fn Sizes.of(drawn: Subject) -> Sizes {
  claim identical(result.drawn, drawn.feature)
    and result.drainage_area_m2 == drawn.drainage_area_m2
    and identical(result.kind, drawn.kind)

  Subject { feature, kind, drainage_area_m2 } = drawn
  var sizes = Sizes { drawn: feature, drainage_area_m2, kind, largest: 0 }

  // A larger size might meet the conditions that this one fails, but sizing doesn't mend siting.
  if not sizes.exact_rating(0).violations.is_empty() { return sizes }

  largest = Int.max_value().partition_point(step => sizes.has_room(step + 1))

  // Slow soil may take under a liter as drawn, and still take some at a larger size.
  if sizes.exact_rating(sizes.sited_step(largest)).capacity_liters() > 0 { sizes.largest = largest }
  sizes
}

internal fn Sizes.feature_at(self, step: Amount) -> Feature {
  require step <= @largest
  claim identical(result, @drawn)
    or (is_well_sited(@drawn, @drainage_area_m2, @kind) and result.is_enlarged_from(@drawn))
  claim identical(result, @drawn) or is_well_sited(result, @drainage_area_m2, @kind)

  grown(@drawn, @sited_step(step)) else panic("a size can be counted if a larger one can")
}

internal fn Sizes.rating_at(self, step: Amount) -> Rating {
  require step <= @largest

  // The search spends its time here, so a size that's well sited is rated only once.
  rating = @exact_rating(step)
  if rating.violations.is_empty() { return rating }
  @exact_rating(@sited_step(step))
}

// Returns the smallest step that treats all of this water, or else the largest.
internal fn Sizes.step_to_treat(self, liters: Amount) -> Amount {
  @largest.partition_point(step => @rating_at(step).capacity_liters() < liters)
}

// Returns the last step up to this one at which the feature is well sited, or else 0. Rounding its
// storage down can leave it under the city's least depth. That never happens at a multiple of 2 m2,
// where any depth in half millimeters is whole liters, so this goes back at most 19 steps.
fn Sizes.sited_step(self, step: Amount) -> Amount {
  claim result <= step
  claim result == 0
    or (grown(@drawn, result) is some(feature) and is_well_sited(feature, @drainage_area_m2, @kind))

  var sited = step
  while sited > 0 and not @exact_rating(sited).violations.is_empty() { sited -= 1 }
  sited
}

// Rates the feature at just this step, even if it would be badly sited there.
fn Sizes.exact_rating(self, step: Amount) -> Rating {
  feature = grown(@drawn, step) else panic("a size can be counted if a larger one can")
  @rating_of(feature) catch _ { panic("a size can be rated if a larger one can") }
}

// A size that's too large to count, or larger than the city allows, is also beyond the room.
fn Sizes.has_room(self, step: Amount) -> Bool {
  feature = grown(@drawn, step) else return false
  if not feature.fits_room() { return false }

  rating = @rating_of(feature) catch _ { return false }
  not rating.violations.any(each => {
    PlanReading.from_name(each.condition.measurement) is some(reading) and reading.grows
  })
}

fn Sizes.rating_of(self, feature: Feature) -> Rating {
  rate(Subject { feature, kind: @kind, drainage_area_m2: @drainage_area_m2 })
}

// Returns the feature at its drawn depth, or none if its footprint or storage can't be counted.
fn grown(drawn: Feature, step: Amount) -> Feature? {
  if step == 0 { return drawn }

  tenths = try (drawn.footprint_m2.units / step_units).checked_add(step)
  units = try tenths.checked_mul(step_units)
  storage_liters = try drawn.storage_liters.mul_div(units, drawn.footprint_m2.units, :floor)
  Feature { ..drawn, footprint_m2: Positive.units(units), storage_liters }
}
