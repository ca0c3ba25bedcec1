// The reasons for refusing a plan, and the words for each. `Network.of` looks for them.
pub module

import ./names { Name }
import ./plan { Plan }
import ./rating {
  infiltration, is_split_feature, is_uncountable, lacks_soil_result, needs_uncountable,
  soaks_too_much_to_count,
}
import ./standards { Standards }

// Why a plan can't be reviewed at all.
pub type PlanError =
  | no_areas
  | repeated_name(Name)
  | unknown_surface(area: Name, surface: Name)
  | unknown_kind(feature: Name, kind: Name)
  | unknown_target(source: Name, target: Name)
  | circular_drainage(features: List<Name>)
  | too_large(Name)
  | reading_too_large(feature: Name, measurement: Name)
  | beyond_room(feature: Name)
  | room_in_site(feature: Name)
  | no_soil_result(feature: Name)

pub PlanError is Shown {
  fn text(self) -> Text {
    match self {
      :no_areas => "the plan has no areas"
      :repeated_name(name) => "the name \"{name}\" is used more than once"
      :unknown_surface(area, surface) => "\"{area}\": the city has no surface \"{surface}\""
      :unknown_kind(feature, kind) => "\"{feature}\": the city has no feature kind \"{kind}\""
      :unknown_target(source, target) => "\"{source}\": \"{target}\" isn't a feature or an outlet"
      :circular_drainage(features) => "water drains in a circle through {features.join(", ")}"
      :too_large(name) => "\"{name}\": the water or sediment is too much to count"
      :reading_too_large(feature, measurement) =>
        "\"{feature}\": {measurement} is too large to count"
      :beyond_room(feature) => "\"{feature}\": max_footprint_m2 is less than footprint_m2"
      :room_in_site(feature) =>
        "\"{feature}\": max_footprint_m2 is in site, but the room belongs beside footprint_m2"
      :no_soil_result(feature) =>
        "\"{feature}\": its water can't be followed without {infiltration}"
    }
  }
}

// The plan really has this fault. Circles, and whether runoff or a drainage area is too large, are
// left to tests.
pub spec fn PlanError.is_true_of(self, plan: Plan, standards: Standards) -> Bool {
  match self {
    :no_areas => plan.areas.is_empty()
    :repeated_name(name) => plan.repeats(name)
    :unknown_surface(name, surface) => not standards.surfaces.has(surface)
      and any area in plan.areas { area.name == name and area.surface == surface }
    :unknown_kind(name, kind) => not standards.feature_kinds.has(kind)
      and any feature in plan.features { feature.name == name and feature.kind == kind }
    :unknown_target(name, target) => (plan.drains(name, target) or plan.overflows(name, target))
      and not plan.outlets.has(target)
      and every feature in plan.features { feature.name != target }
    :beyond_room(name) => any feature in plan.features {
      feature.name == name
        and feature.max_footprint_m2 is some(room)
        and room.units < feature.footprint_m2.units
    }
    :room_in_site(name) => any feature in plan.features {
      feature.name == name and feature.site.has("max_footprint_m2")
    }
    :no_soil_result(name) => any feature in plan.features {
      feature.name == name
        and standards.feature_kinds.get(feature.kind) is some(kind)
        and is_split_feature(feature, kind)
        and lacks_soil_result(feature, kind)
    }
    :too_large(name) => (any area in plan.areas { area.name == name })
      or any feature in plan.features {
        feature.name == name
          and standards.feature_kinds.get(feature.kind) is some(kind)
          and soaks_too_much_to_count(feature, kind)
          and not needs_uncountable(feature, kind)
      }
    :reading_too_large(name, measurement) => any feature in plan.features {
      feature.name == name
        and standards.feature_kinds.get(feature.kind) is some(kind)
        and (measurement == "drainage_area_m2" or is_uncountable(feature, measurement))
        and any condition in kind.siting { condition.measurement == measurement }
    }
    :circular_drainage(_) => true
  }
}
