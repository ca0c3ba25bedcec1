// Proposes sizes that would make a plan's failing outlets pass.
pub module

import ./amounts { Amount }
import ./network { Network, PlanError }
import ./plan { Feature, Plan }
import ./review { OutletReview, Review }
import ./search { Draft }
import ./sizes { Sizes }
import ./standards { Standards }

pub data Sizing {
  // The plan with the proposed sizes, and its review.
  plan: Plan,
  review: Review,
  // These are in the plan's order.
  enlargements: List<Enlargement>,
  // The outlets that fail in that review, as they are at full size.
  unsolved: List<OutletReview>,
}

pub data Enlargement { drawn: Feature, proposed: Feature }

// Fails just as `Review.of` does, if the plan can't be reviewed.
pub fn Sizing.of(plan: Plan, standards: Standards) -> Sizing fails PlanError {
  network = Network.of(plan, standards)
  sizes = plan.features.map(feature => Sizes.of(feature, standards.feature_kinds[feature.kind]))

  var draft = Draft.as_drawn(network, sizes, standards.required)
  passed = draft.verdicts()
  draft.enlarge()
  at_full_size = review_again(resized(plan, sizes, draft.steps), standards)

  // No outlet was harmed, so any verdict that has changed is a gain.
  var proposal = plan
  if draft.verdicts() != passed {
    draft.cut_back()
    proposal = resized(plan, sizes, draft.steps)
  }

  review = review_again(proposal, standards)
  Sizing {
    plan: proposal,
    review,
    enlargements: enlargements(plan.features, proposal.features),
    unsolved: unsolved(review, at_full_size),
  }
}

fn resized(plan: Plan, sizes: [Sizes], steps: [Amount]) -> Plan {
  Plan {
    ..plan,
    features: List.filled_by(sizes.size, index => sizes[index].feature_at(steps[index])),
  }
}

fn review_again(plan: Plan, standards: Standards) -> Review {
  Review.of(plan, standards) catch _ {
    panic("a plan that's valid stays so within its features' room")
  }
}

fn enlargements(before: [Feature], after: [Feature]) -> List<Enlargement> {
  var found = List<Enlargement>()
  for index, drawn in before {
    proposed = after[index]
    if proposed.footprint_m2 != drawn.footprint_m2 { found.push(Enlargement { drawn, proposed }) }
  }

  found
}

fn unsolved(review: Review, at_full_size: Review) -> List<OutletReview> {
  var found = List<OutletReview>()
  for index, outlet in review.outlets {
    if not outlet.passes() { found.push(at_full_size.outlets[index]) }
  }

  found
}
