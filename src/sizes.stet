// The sizes that one feature may take. They're numbered by steps: step 0 is the drawn size, step 1
// has the next footprint that's a multiple of 0.1 m2, and so on. A step at which the feature would
// be badly sited repeats the size before it, so a later step never treats less.
import ./amounts { Amount, Quantity }
import ./plan { Feature }
import ./rating { Rating, footprint, is_well_sited, rate, storage }
import ./standards { FeatureKind, Positive }

// 0.1 m2, in a footprint's units.
const step_units = 100

internal type Sizes {
  pub readonly drawn: Feature,
  // Its drainage area, which is the same at any size.
  pub readonly drained: Quantity?,
  pub readonly kind: FeatureKind,
  // The last step that fits in the feature's room and the city's largest footprint and storage, or
  // 0 if the feature is badly sited or treats nothing at any size.
  pub readonly largest: Amount,
}
  claim @largest == 0
    or (is_well_sited(@drawn, @drained, @kind) and is_in_room(@drawn, units_at(@drawn, @largest)))

spec fn units_at(drawn: Feature, step: Int) -> Int { (drawn.footprint_m2.units / 100 + step) * 100 }

spec fn is_in_room(drawn: Feature, units: Int) -> Bool {
  if drawn.max_footprint_m2 is some(room) { units <= room.units }
}

internal fn Sizes.of(drawn: Feature, drained: Quantity?, kind: FeatureKind) -> Sizes {
  claim identical(result.drawn, drawn)
    and result.drained == drained
    and identical(result.kind, kind)

  // A larger size might meet the conditions that this one fails, but sizing doesn't mend siting.
  if not rating_of(drawn, drained, kind, 0).violations.is_empty() {
    return Sizes { drawn, drained, kind, largest: 0 }
  }

  largest = Int.max_value().partition_point(step => has_room(drawn, drained, kind, step + 1))

  // Slow soil may take under a liter as drawn, and still take some at a larger size.
  treats_any =
    rating_of(drawn, drained, kind, sited_step(drawn, drained, kind, largest)).capacity_liters() > 0
  Sizes { drawn, drained, kind, largest: if treats_any { largest } else { 0 } }
}

internal fn Sizes.feature_at(self, step: Amount) -> Feature {
  require step <= @largest
  claim identical(result, @drawn)
    or (is_well_sited(@drawn, @drained, @kind) and result.is_enlarged_from(@drawn))
  claim identical(result, @drawn) or is_well_sited(result, @drained, @kind)

  grown(@drawn, sited_step(@drawn, @drained, @kind, step))
    else panic("a size can be counted if a larger one can")
}

internal fn Sizes.rating_at(self, step: Amount) -> Rating {
  require step <= @largest

  // The search spends its time here, so a size that's well sited is rated only once.
  rating = rating_of(@drawn, @drained, @kind, step)
  if rating.violations.is_empty() { return rating }
  rating_of(@drawn, @drained, @kind, sited_step(@drawn, @drained, @kind, step))
}

// Returns the smallest step that treats all of this water, or else the largest.
internal fn Sizes.step_to_treat(self, liters: Amount) -> Amount {
  @largest.partition_point(step => @rating_at(step).capacity_liters() < liters)
}

// Returns the last step up to this one at which the feature is well sited, or else 0. Rounding its
// storage down can leave it under the city's least depth. That never happens at a multiple of 2 m2,
// where any depth in half millimeters is whole liters, so this goes back at most 19 steps.
fn sited_step(drawn: Feature, drained: Quantity?, kind: FeatureKind, step: Amount) -> Amount {
  claim result <= step
  claim result == 0
    or (grown(drawn, result) is some(feature) and is_well_sited(feature, drained, kind))

  var sited = step
  while sited > 0 and not rating_of(drawn, drained, kind, sited).violations.is_empty() {
    sited -= 1
  }

  sited
}

fn rating_of(drawn: Feature, drained: Quantity?, kind: FeatureKind, step: Amount) -> Rating {
  feature = grown(drawn, step) else panic("a size can be counted if a larger one can")
  rate(feature, drained, kind) else panic("a size can be rated if a larger one can")
}

// A size that's too large to count, or larger than the city allows, is also beyond the room.
fn has_room(drawn: Feature, drained: Quantity?, kind: FeatureKind, step: Amount) -> Bool {
  feature = grown(drawn, step) else return false
  rating = rate(feature, drained, kind) else return false
  feature.fits_room() and not rating.violations.any(each => {
    each.condition.measurement == footprint or each.condition.measurement == storage
  })
}

// Returns the feature at its drawn depth, or none if its footprint or storage can't be counted.
fn grown(drawn: Feature, step: Amount) -> Feature? {
  if step == 0 { return drawn }

  tenths = try (drawn.footprint_m2.units / step_units).checked_add(step)
  units = try tenths.checked_mul(step_units)
  storage_liters = try drawn.storage_liters.mul_div(units, drawn.footprint_m2.units, :floor)
  Feature { ..drawn, footprint_m2: Positive.units(units), storage_liters }
}
