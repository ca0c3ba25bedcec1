// What another project gets by importing this library.
pub module

import ./src/amounts
import ./src/causes
import ./src/names
import ./src/plan
import ./src/rating
import ./src/refusals
import ./src/report
import ./src/review
import ./src/sizing
import ./src/standards
import ./src/treatment

// Names and units.
pub type Name = names.Name
pub type Amount = amounts.Amount
pub type Quantity = amounts.Quantity
pub type Positive = standards.Positive
pub type Coefficient = standards.Coefficient
pub type Percent = amounts.Percent
pub type Reading = standards.Reading
pub type Room = plan.Room
pub type Load = amounts.Load
pub type Measure = amounts.Measure

// The city's standards.
pub type Standards = standards.Standards
pub type Rates = standards.Rates
pub type Surface = standards.Surface
pub type FeatureKind = standards.FeatureKind
pub type Condition = standards.Condition

// The plan.
pub type Plan = plan.Plan
pub type Area = plan.Area
pub type Feature = plan.Feature
pub type PlanError = refusals.PlanError

// What `Review.of(plan, standards)` finds.
pub type Review = review.Review
pub type AreaReview = review.AreaReview
pub type FeatureReview = review.FeatureReview
pub type Rating = rating.Rating
pub type Violation = rating.Violation
pub type Treatment = treatment.Treatment
pub type OutletReview = review.OutletReview
pub type Shortfall = review.Shortfall
pub type Cause = causes.Cause
pub type Reason = causes.Reason

// What `Sizing.of(plan, standards)` proposes.
pub type Sizing = sizing.Sizing
pub type Enlargement = sizing.Enlargement

// Returns the report that the command prints.
pub fn report_text(finished: Review) -> Text { report.text(finished) }

// Returns what `--size` adds to that report, after a blank line.
pub fn sizing_text(proposal: Sizing) -> Text { report.sizing_text(proposal) }
