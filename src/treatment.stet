// What one feature does to the water and sediment that reach it.
pub module

import ./amounts { Load, left_after, share }
import ./rating { Rating }
import ./standards { Rates }

pub data Treatment {
  inflow: Load,
  // The water retained and the sediment removed. This is the feature's credit.
  kept: Load,
  // The water that flows on by the main link. It was treated, unless the feature is badly sited.
  released: Load,
  // The water that takes the overflow link, which is all that's over the rating's `fill_liters`.
  bypassed: Load,
}

// What enters a feature is either kept, released or bypassed, so it can't keep more than reaches
// it.
pub spec fn Treatment.adds_up(self) -> Bool {
  @kept.liters + @released.liters + @bypassed.liters == @inflow.liters
    and @kept.sediment_mg + @released.sediment_mg + @bypassed.sediment_mg == @inflow.sediment_mg
}

// A feature takes no more than its storage and its soil allow, and keeps nothing if it's badly
// sited. The water that it doesn't take keeps its share of the sediment, to within a milligram.
pub spec fn Treatment.is_earned(self, rating: Rating) -> Bool {
  taken = @kept.liters + @released.liters
  taken <= rating.storage_liters
    and taken <= (rating.soil_liters else taken)
    and (rating.violations.is_empty() or @kept == Load {})
    and (@bypassed.sediment_mg + 1) * @inflow.liters >= @inflow.sediment_mg * @bypassed.liters
}

// Water bypasses a feature only once it's full, and takes its share of the sediment, rounded down.
// All of it bypasses one that's badly sited and isn't split.
pub spec fn Treatment.fills_first(self, rating: Rating) -> Bool {
  when_full = min(rating.storage_liters, rating.soil_liters else rating.storage_liters)
  taken = if rating.violations.is_empty() or rating.is_split {
    min(@inflow.liters, when_full)
  } else {
    0
  }

  @bypassed.liters == @inflow.liters - taken
    and if taken == 0 {
      @bypassed == @inflow
    } else {
      @bypassed.sediment_mg == @inflow.sediment_mg * @bypassed.liters / @inflow.liters
    }
}

// A feature retains the table's percentage of what it treats, rounded up to a liter. That water
// leaves its sediment behind, and the removal rate applies to the sediment in the rest.
pub spec fn Treatment.follows_table(self, rates: Rates) -> Bool {
  liters = @inflow.liters - @bypassed.liters
  sediment_mg = @inflow.sediment_mg - @bypassed.sediment_mg
  suspended_mg = if liters > 0 { sediment_mg * @released.liters / liters } else { 0 }
  @kept.liters == (liters * rates.retention_percent.units).ceil_div(10_000)
    and @released.sediment_mg
      == suspended_mg * (10_000 - rates.sediment_removal_percent.units) / 10_000
}

// Together, these leave just one possible treatment of each inflow.
pub spec fn Treatment.is_right(self, rating: Rating) -> Bool {
  opaque

  @adds_up()
    and @is_earned(rating)
    and @fills_first(rating)
    and (if rating.violations.is_empty() { @follows_table(rating.rates) })
}

pub fn treat(inflow: Load, rating: Rating) -> Treatment {
  claim result.inflow == inflow and result.is_right(rating)

  excess = max(inflow.liters - rating.fill_liters(), 0)
  bypassed = Load { liters: excess, sediment_mg: share(inflow.sediment_mg, excess, inflow.liters) }
  taken = inflow.minus(bypassed)
  if not rating.violations.is_empty() {
    return Treatment { inflow, kept: Load {}, released: taken, bypassed }
  }

  // Retained water leaves all of its sediment behind, so the removal rate applies to the rest.
  liters = left_after(taken.liters, rating.rates.retention_percent)
  suspended_mg = share(taken.sediment_mg, liters, taken.liters)
  sediment_mg = left_after(suspended_mg, rating.rates.sediment_removal_percent)
  released = Load { liters, sediment_mg }

  Treatment { inflow, kept: taken.minus(released), released, bypassed }
}

// The water that flows on from a feature is no cleaner than the city's removal rate would make it,
// apart from two milligrams of rounding.
pub proof fn removal_is_limited(treatment: Treatment, rating: Rating) {
  require treatment.is_right(rating)

  spec passing = 10_000 - rating.rates.sediment_removal_percent.units
  spec in_mg = treatment.inflow.sediment_mg
  spec in_liters = treatment.inflow.liters
  spec out_mg = treatment.released.sediment_mg
  spec out_liters = treatment.released.liters

  claim (out_mg + 2) * 10_000 * in_liters >= in_mg * out_liters * passing

  liters = in_liters - treatment.bypassed.liters
  mg = in_mg - treatment.bypassed.sediment_mg
  if liters > 0 {
    suspended = mg * out_liters / liters + 1
    ratios_chain(suspended, out_liters, mg, liters, in_mg, in_liters)
    ratios_chain((out_mg + 2) * 10_000, passing, suspended, 1, in_mg * out_liters, in_liters)
  }
}

// If a/b >= c/d and c/d >= e/f, then a/b >= e/f.
proof fn ratios_chain(a: Int, b: Int, c: Int, d: Int, e: Int, f: Int) {
  require b >= 0, d > 0, f >= 0
  require a * d >= c * b, c * f >= e * d
  claim a * f >= e * b
}
