// What one feature does to the water and sediment that reach it.
pub module

import ./amounts { Load, left_after, share }
import ./rating { Rating }

pub data Treatment {
  inflow: Load,
  // The water retained and the sediment removed. This is the feature's credit.
  kept: Load,
  // The water that was treated and flows on.
  released: Load,
  // The water that the feature had no capacity for.
  bypassed: Load,
}

// What enters a feature is either kept, released or bypassed, so it can't keep more than reaches
// it.
pub spec fn Treatment.adds_up(self) -> Bool {
  @kept.liters + @released.liters + @bypassed.liters == @inflow.liters
    and @kept.sediment_mg + @released.sediment_mg + @bypassed.sediment_mg == @inflow.sediment_mg
}

// A feature treats no more than its storage and its soil allow, and nothing if it's badly sited.
// The water that it doesn't treat keeps its share of the sediment, to within a milligram.
pub spec fn Treatment.is_earned(self, rating: Rating) -> Bool {
  treated = @kept.liters + @released.liters
  treated <= rating.storage_liters
    and treated <= (rating.soil_liters else treated)
    and (rating.violations.is_empty() or (@kept == Load {} and @bypassed == @inflow))
    and (@bypassed.sediment_mg + 1) * @inflow.liters >= @inflow.sediment_mg * @bypassed.liters
}

pub fn treat(inflow: Load, rating: Rating) -> Treatment {
  claim result.inflow == inflow and result.adds_up() and result.is_earned(rating)

  // Water bypasses a feature only once it's full.
  claim result.bypassed.liters == max(inflow.liters - rating.capacity_liters(), 0)

  // It retains the table's percentage of what it treats, rounded up to a liter.
  claim result.kept.liters
    == ((inflow.liters - result.bypassed.liters) * rating.rates.retention_percent.units).ceil_div(
      10_000
    )

  excess = max(inflow.liters - rating.capacity_liters(), 0)
  bypassed = Load { liters: excess, sediment_mg: share(inflow.sediment_mg, excess, inflow.liters) }
  treated = inflow.minus(bypassed)

  // Retained water leaves all of its sediment behind, so the removal rate applies to the rest.
  liters = left_after(treated.liters, rating.rates.retention_percent)
  suspended_mg = share(treated.sediment_mg, liters, treated.liters)
  sediment_mg = left_after(suspended_mg, rating.rates.sediment_removal_percent)
  released = Load { liters, sediment_mg }

  Treatment { inflow, kept: treated.minus(released), released, bypassed }
}
