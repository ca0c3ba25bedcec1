// Writes a review, or a proposal of sizes, for a person to read.
pub module

import unicode
import ./amounts { Amount, Load, Measure }
import ./causes { Reason }
import ./plan { Feature }
import ./rating { Violation }
import ./review { AreaReview, FeatureReview, OutletReview, Review, Shortfall }
import ./sizing { Sizing }
import ./standards { Reading }
import ./treatment { Treatment }

pub fn text(review: Review) -> Text {
  var sections: List<Text> = [summary(review), area_table(review.areas)]
  if not review.features.is_empty() { sections.push(feature_table(review.features)) }

  findings = review.features.flat_map(feature => findings_on(feature))
  if not findings.is_empty() { sections.push(findings.join("")) }

  for outlet in review.outlets { sections.push(outlet_section(outlet.name, outlet)) }
  sections.join("\n")
}

pub fn sizing_text(sizing: Sizing) -> Text {
  changes = sizing.enlargements.map(
    each => "  Enlarge {each.drawn.name} from {size_of(each.drawn)} to {size_of(each.proposed)}\n"
  )

  var sections: List<Text> = ["Sizing: {outcome(sizing.review)}\n{changes.join("")}"]
  for outlet in sizing.unsolved {
    sections.push(outlet_section("{outlet.name} at full size", outlet))
  }

  sections.join("\n")
}

table unit(measure: Measure) -> Str {
  :water    => "L"
  :sediment => "mg"
}

table goal(measure: Measure) -> Str {
  :water    => "Water retention"
  :sediment => "Sediment removal"
}

table fault(reason: Reason) -> Str {
  :untreated_area => "is untreated"
  :failed_siting  => "fails its siting conditions"
  :undersized     => "is undersized"
  :weak_treatment => "is of a kind that earns too little credit"
}

fn verdict(passes: Bool) -> Str {
  if passes { "PASS" } else { "FAIL" }
}

fn with_unit(amount: Amount, measure: Measure) -> Text { "{amount.with_commas()} {unit(measure)}" }
fn liters(amount: Amount) -> Text { with_unit(amount, :water) }
fn number(reading: Reading) -> Text { reading.text().without_trailing_zeros() }

// Lines up rows that each have a label and then numbers.
fn table_of(headings: List<Text>, rows: [(Text, List<Int>)]) -> Text {
  var cells: List<List<Text>> = [headings]
  for (label, amounts) in rows {
    cells.push([label] + amounts.map(each => each.with_commas()))
  }

  var alignments = List.filled(headings.size, unicode.Align.right)
  alignments[0] = :left
  unicode.format_table(cells, alignments)
}

fn size_of(feature: Feature) -> Text {
  "{number(Reading.units(feature.footprint_m2.units))} m2 and {liters(feature.storage_liters)}"
}

fn outcome(review: Review) -> Text {
  passing = review.outlets.count(outlet => outlet.passes())
  "{verdict(review.passes())} (outlets passing: {passing} of {review.outlets.size})"
}

fn summary(review: Review) -> Text {
  runoff = review.areas.sum(area => area.runoff.liters)
  retained = review.features.sum(feature => feature.treatment.kept.liters)
  discharged = review.outlets.sum(outlet => outlet.discharged.liters)
  "Plan: {outcome(review)}\n"
    + "Runoff {liters(runoff)} = retained {liters(retained)} + discharged {liters(discharged)}\n"
}

fn area_table(areas: [AreaReview]) -> Text {
  table_of(
    ["Area", "Runoff L", "Sediment mg"],
    areas.map(area => (area.name, [area.runoff.liters, area.runoff.sediment_mg])),
  )
}

fn feature_table(features: [FeatureReview]) -> Text {
  table_of(
    ["Feature", "Inflow L", "Retained L", "Released L", "Bypassed L", "Inflow mg", "Removed mg"],
    features.map(feature => (feature.name, feature_numbers(feature))),
  )
}

fn feature_numbers(feature: FeatureReview) -> List<Int> {
  Treatment { inflow, kept, released, bypassed } = feature.treatment
  [
    inflow.liters,
    kept.liters,
    released.liters,
    bypassed.liters,
    inflow.sediment_mg,
    kept.sediment_mg,
  ]
}

// Returns a line for each thing that costs a feature credit, even if its outlet passes.
fn findings_on(feature: FeatureReview) -> List<Text> {
  FeatureReview { name, kind, rating, treatment } = feature
  if not rating.violations.is_empty() {
    return rating.violations.map(each => "{name} ({kind}) earns no credit: {describe(each)}\n")
  }

  var limits = List<Text>()
  inflow = treatment.inflow.liters
  if rating.storage_liters < inflow { limits.push("it stores {liters(rating.storage_liters)}") }
  if rating.soil_liters is some(soil) and soil < inflow {
    limits.push("its soil takes {liters(soil)}")
  }

  if limits.is_empty() { return [] }
  ["{name} ({kind}) receives {liters(inflow)}, but {limits.join(" and ")}\n"]
}

fn describe(violation: Violation) -> Text {
  condition = violation.condition
  measured = violation.measured else return "{condition.measurement} wasn't measured"

  var bounds = List<Text>()
  if condition.min is some(least) { bounds.push("at least {number(least)}") }
  if condition.max is some(most) { bounds.push("at most {number(most)}") }
  "{condition.measurement} is {number(measured)}, and must be {bounds.join(" and ")}"
}

fn outlet_section(title: Str, outlet: OutletReview) -> Text {
  loads: List<Load> = [outlet.runoff, outlet.kept, outlet.discharged, outlet.required]
  balance = table_of(
    ["", "Runoff", "Kept", "Discharged", "Must keep"],
    Measure.all.map(
      measure => ("  {measure} {unit(measure)}", loads.map(load => load.amount(measure)))
    ),
  )
  shortfalls = outlet.shortfalls.map(shortfall => explain(shortfall)).join("")
  "Outlet {title}: {verdict(outlet.passes())}\n{balance}{shortfalls}"
}

fn explain(shortfall: Shortfall) -> Text {
  Shortfall { measure, amount, causes } = shortfall
  var lines = "  {goal(measure)} is {with_unit(amount, measure)} short:\n"
  for cause in causes {
    let_through = with_unit(cause.amount, measure)
    lines.add("    {cause.name} {fault(cause.reason)}, and lets {let_through} through\n")
  }

  lines
}
