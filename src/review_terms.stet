// The terms in which `Review.of` states its claims.
part of review

// Less than a whole liter is missing from the one percentage, and less than a whole milligram from
// the other. A percentage's units are hundredths.
pub spec fn OutletReview.meets(self, required: Rates) -> Bool {
  (@kept.liters + 1) * 10_000 > @runoff.liters * required.retention_percent.units
    and (@kept.sediment_mg + 1) * 10_000
      > @runoff.sediment_mg * required.sediment_removal_percent.units
}

pub spec fn OutletReview.adds_up(self) -> Bool {
  @kept.liters + @discharged.liters == @runoff.liters
    and @kept.sediment_mg + @discharged.sediment_mg == @runoff.sediment_mg
}

pub spec fn Review.adds_up(self) -> Bool {
  (every outlet in @outlets { outlet.adds_up() }) and every measure: Measure {
    runoff = @areas.sum(area => area.runoff.amount(measure))
    kept = @features.sum(feature => feature.treatment.kept.amount(measure))
    discharged = @outlets.sum(outlet => outlet.discharged.amount(measure))
    kept + discharged == runoff and @outlets.sum(outlet => outlet.kept.amount(measure)) == kept
  }
}

// If the feature is split, its storage and its soil decide what overflows, and its siting doesn't.
pub spec fn FeatureReview.overflows_once_full(
  self,
  feature: Feature,
  standards: Standards,
) -> Bool {
  opaque

  kind = standards.feature_kinds.get(feature.kind) else return false
  stored = feature.storage_liters
  soaked = if kind.drawdown_hours is some(hours) { soaked_liters(feature, hours) } else { stored }
  if is_split_feature(feature, kind) {
    not lacks_soil_result(feature, kind)
      and @treatment.bypassed.liters == max(@treatment.inflow.liters - min(stored, soaked), 0)
  }
}

// What the areas and features send to a feature or an outlet, along the links in the plan.
pub spec fn Review.brought_to(self, target: Name, plan: Plan, measure: Measure) -> Int {
  opaque

  @areas.sum(area => area.sent_to(target, plan, measure))
    + @features.sum(feature => feature.sent_to(target, plan, measure))
}

pub spec fn AreaReview.sent_to(self, target: Name, plan: Plan, measure: Measure) -> Int {
  if plan.drains(@name, target) { @runoff.amount(measure) } else { 0 }
}

pub spec fn FeatureReview.sent_to(self, target: Name, plan: Plan, measure: Measure) -> Int {
  released = if plan.drains(@name, target) { @treatment.released.amount(measure) } else { 0 }
  bypassed = if plan.overflows(@name, target) { @treatment.bypassed.amount(measure) } else { 0 }
  released + bypassed
}

// The outlets with these names are credited with no more than the features with these names keep,
// and their runoff is no more than that of the areas with these names.
pub spec fn Review.is_supplied_by(self, names: [Name], measure: Measure) -> Bool {
  opaque

  kept_for(@outlets, names, measure) <= kept_by(@features, names, measure)
    and runoff_for(@outlets, names, measure) <= runoff_from(@areas, names, measure)
}

pub spec fn runoff_from(areas: [AreaReview], names: [Name], measure: Measure) -> Int {
  areas.sum(area => if names.has(area.name) { area.runoff.amount(measure) } else { 0 })
}

pub spec fn kept_by(features: [FeatureReview], names: [Name], measure: Measure) -> Int {
  features.sum(each => if names.has(each.name) { each.treatment.kept.amount(measure) } else { 0 })
}

pub spec fn runoff_for(outlets: [OutletReview], names: [Name], measure: Measure) -> Int {
  outlets.sum(outlet => if names.has(outlet.name) { outlet.runoff.amount(measure) } else { 0 })
}

pub spec fn kept_for(outlets: [OutletReview], names: [Name], measure: Measure) -> Int {
  outlets.sum(outlet => if names.has(outlet.name) { outlet.kept.amount(measure) } else { 0 })
}

// An outlet has to keep each percentage of its runoff, rounded down. It has one shortfall for each
// that it misses, of exactly what's missing.
pub spec fn OutletReview.has_exact_shortfalls(self, rates: Rates) -> Bool {
  missing_liters = @required.liters - @kept.liters
  missing_mg = @required.sediment_mg - @kept.sediment_mg
  @required.liters == @runoff.liters * rates.retention_percent.units / 10_000
    and @required.sediment_mg == @runoff.sediment_mg * rates.sediment_removal_percent.units / 10_000
    and @is_short_by(:water, missing_liters)
    and @is_short_by(:sediment, missing_mg)
}

pub spec fn OutletReview.is_short_by(self, measure: Measure, missing: Int) -> Bool {
  @shortfalls.count(shortfall => shortfall.measure == measure) == (if missing > 0 { 1 } else { 0 })
    and every shortfall in @shortfalls {
      shortfall.measure != measure or shortfall.amount == missing
    }
}

// The cause lets something through, and agrees with what the review says of its area or feature.
// An area is a cause only of the outlet that it drains straight to.
pub spec fn Review.bears_out(
  self,
  cause: Cause,
  outlet: Name,
  plan: Plan,
  measure: Measure,
) -> Bool {
  opaque

  is_area = plan.drains(cause.name, outlet) and any area in @areas {
    area.name == cause.name and cause.fits_area(area.runoff, measure)
  }

  is_feature = any found in @features {
    found.name == cause.name and cause.fits_feature(found.rating, found.treatment, measure)
  }

  cause.amount > 0 and (is_area or is_feature)
}

pub spec fn Review.has_true_causes(self, plan: Plan) -> Bool {
  opaque

  every outlet in @outlets {
    every shortfall in outlet.shortfalls {
      every cause in shortfall.causes { @bears_out(cause, outlet.name, plan, shortfall.measure) }
    }
  }
}

// The outlets with these names blame only areas and features with these names.
pub spec fn Review.blames_within(self, names: [Name]) -> Bool {
  opaque

  every outlet in @outlets {
    every shortfall in outlet.shortfalls {
      every cause in shortfall.causes {
        if names.has(outlet.name) { names.has(cause.name) }
      }
    }
  }
}

// The review is what a call of `Review.of` returned for just this plan and these standards.
pub spec fn is_review_of(review: Review, plan: Plan, standards: Standards) -> Bool {
  any Review.of(reviewed, applied) returned found {
    identical(reviewed, plan) and identical(applied, standards) and identical(found, review)
  }
}
