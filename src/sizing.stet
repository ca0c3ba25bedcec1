// Proposes sizes that would make a plan's failing outlets pass.
pub module

import ./amounts { Amount }
import ./network { Network }
import ./plan { Feature, Plan }
import ./rating { is_well_sited }
import ./readings { Subject }
import ./refusals { PlanError }
import ./review { OutletReview, Review, is_review_of }
import ./search { Draft }
import ./sizes { Sizes }
import ./standards { Standards }

pub data Sizing {
  // The plan with the proposed sizes, and its review.
  plan: Plan,
  review: Review,
  // These are in the plan's order.
  enlargements: List<Enlargement>,
  // The outlets that fail in that review, as they are at full size.
  unsolved: List<OutletReview>,
}

pub data Enlargement { drawn: Feature, proposed: Feature }

// Well-sited features may have been enlarged, to sizes at which they're still well sited, and
// nothing else has changed. Their drainage areas are those in the review of the plan as drawn.
pub spec fn is_resized(proposal: Plan, plan: Plan, as_drawn: Review, standards: Standards) -> Bool {
  identical(proposal, Plan { ..plan, features: proposal.features })
    and proposal.features.size == plan.features.size
    and every index, drawn in plan.features {
      proposed = proposal.features[index]
      may_grow = standards.feature_kinds.get(drawn.kind) is some(kind)
        and any found in as_drawn.features {
          found.name == drawn.name
            and is_well_sited(drawn, found.rating.drainage_area_m2, kind)
            and is_well_sited(proposed, found.rating.drainage_area_m2, kind)
        }

      identical(proposed, drawn) or (may_grow and proposed.is_enlarged_from(drawn))
    }
}

// The list has just the features whose footprints differ, in their order.
pub spec fn lists_changes(listed: [Enlargement], before: [Feature], after: [Feature]) -> Bool {
  changed = range_list(0, min(before.size, after.size))
    .filter(index => after[index].footprint_m2 != before[index].footprint_m2)
  listed.size == changed.size and every place, each in listed {
    identical(each.drawn, before[changed[place]])
      and identical(each.proposed, after[changed[place]])
  }
}

// Fails just as `Review.of` does, if the plan can't be reviewed.
pub fn Sizing.of(plan: Plan, standards: Standards) -> Sizing fails PlanError {
  claim if succeeds {
    any Review.of(reviewed, applied) returned as_drawn {
      identical(reviewed, plan)
        and identical(applied, standards)
        and is_resized(result.plan, plan, as_drawn, standards)
    }
  }

  // The verdicts are those that the proposed plan gets from an ordinary review.
  claim if succeeds { is_review_of(result.review, result.plan, standards) }

  // No outlet that passed as drawn fails.
  claim if succeeds {
    any Review.of(reviewed, applied) returned as_drawn {
      identical(reviewed, plan)
        and identical(applied, standards)
        and is_harmless(as_drawn, result.review)
    }
  }

  // Each change is listed, and nothing else.
  claim if succeeds {
    lists_changes(result.enlargements, plan.features, result.plan.features)
  }

  claim if fails problem { problem.is_true_of(plan, standards) }

  drawn = Review.of(plan, standards)
  network = Network.of(plan, standards) catch _ { panic("a plan that has a review has a network") }
  totals = Map.of(drawn.features, found => (found.name, found.rating.drainage_area_m2))
  sizes = plan.features.map(feature => {
    kind = standards.feature_kinds[feature.kind]
    Sizes.of(Subject { feature, kind, drainage_area_m2: totals[feature.name] })
  })

  as_drawn = Draft.as_drawn(network, sizes, standards.required)
  sizer = Sizer { plan, standards, as_drawn }
  first = sizer.attempt(sizer.full_size(as_drawn, Set()))
  chosen = sizer.second_try(first) else first
  proposal = resized(plan, sizes, chosen.proposal.steps)

  // The search judges outlets by flows of its own, so a real review has the last word.
  review = review_again(proposal, standards)
  if not is_harmless(drawn, review) { panic("a proposal never fails an outlet that passed") }

  Sizing {
    plan: proposal,
    review,
    enlargements: enlargements(plan.features, proposal.features),
    unsolved: unsolved(review, chosen.at_full_size),
  }
}

// What every try starts from. Its methods are the five steps that README.md gives.
type Sizer { plan: read Plan, standards: read Standards, as_drawn: read Draft }

// One try: its full size, the review of that, and the sizes that it would propose.
type Attempt { full_size: Draft, at_full_size: Review, proposal: Draft }

// The features that are named in `held` stay as drawn.
fn Sizer.full_size(self, take draft: Draft, take held: Set<Text>) -> Draft {
  loop {
    // Step 1: full size.
    draft.enlarge(held)

    // Step 2: no harm. Once all that's above an outlet is held, it gets the flow that it got as
    // drawn, so each is harmed at most once.
    harmed = draft.losses_since(@as_drawn)
    if harmed.is_empty() { return draft }
    held.extend(draft.features_above(harmed))
  }
}

// Step 3: the second try. Returns none if the first stands.
fn Sizer.second_try(self, first: Attempt) -> Attempt? {
  held = weak_splits(first.at_full_size)
  if held.is_empty() { return none }

  full_size = @full_size(first.full_size, held)
  if not full_size.beats(first.full_size) { return none }

  // An outlet that failed at the first full size may have passed once that was cut back.
  second = @attempt(full_size)
  if second.proposal.losses_since(first.proposal).is_empty() { second } else { none }
}

fn Sizer.attempt(self, take full_size: Draft) -> Attempt {
  at_full_size = review_again(resized(@plan, full_size.sizes, full_size.steps), @standards)

  // Step 4: no gain.
  if not full_size.beats(@as_drawn) {
    return Attempt { full_size, at_full_size, proposal: @as_drawn }
  }

  // Step 5: cutting back.
  var proposal = copy full_size
  proposal.cut_back()
  Attempt { full_size, at_full_size, proposal }
}

// Returns the split features whose kind some shortfall blames. Enlarging one of those may take
// water from a better feature on its overflow link.
fn weak_splits(review: Review) -> Set<Text> {
  var blamed = Set<Text>()
  for outlet in review.outlets {
    for shortfall in outlet.shortfalls {
      for cause in shortfall.causes {
        if cause.reason == :weak_treatment { blamed.add(cause.name) }
      }
    }
  }

  splits =
    review.features.filter_map(each => if each.rating.is_split { Text(each.name) } else { none })
  blamed.intersection(Set.of(splits))
}

fn is_harmless(before: Review, after: Review) -> Bool {
  claim result
    == (before.outlets.size == after.outlets.size and every index, outlet in before.outlets {
      if outlet.passes() { after.outlets[index].passes() }
    })

  if before.outlets.size != after.outlets.size { return false }
  for index, outlet in before.outlets {
    if outlet.passes() and not after.outlets[index].passes() { return false }
  }

  true
}

fn resized(plan: Plan, sizes: [Sizes], steps: [Amount]) -> Plan {
  Plan {
    ..plan,
    features: List.filled_by(sizes.size, index => sizes[index].feature_at(steps[index])),
  }
}

fn review_again(plan: Plan, standards: Standards) -> Review {
  Review.of(plan, standards) catch _ {
    panic("a plan that's valid stays so within its features' room")
  }
}

fn enlargements(before: [Feature], after: [Feature]) -> List<Enlargement> {
  require before.size == after.size
  claim lists_changes(result, before, after)

  var found = List<Enlargement>()
  for index, drawn in before {
    proposed = after[index]
    if proposed.footprint_m2 != drawn.footprint_m2 { found.push(Enlargement { drawn, proposed }) }
  }

  found
}

fn unsolved(review: Review, at_full_size: Review) -> List<OutletReview> {
  var found = List<OutletReview>()
  for index, outlet in review.outlets {
    if not outlet.passes() { found.push(at_full_size.outlets[index]) }
  }

  found
}
