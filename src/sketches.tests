// A sketch is a few generated choices, from which a test makes a valid plan and a city to judge it.
import ./amounts { Percent, Quantity }
import ./names { Name }
import ./plan { Area, Feature, Plan }
import ./samples { example_city, rates }
import ./standards { Coefficient, Condition, FeatureKind, Positive, Reading, Standards, Surface }

const surface_names: List<Name> = ["roof", "pavement", "lawn"]
const kind_names: List<Name> = ["rain garden", "swale", "pond"]

type Choice = Int where 0 <= it <= 2
type Small = Int where 0 <= it <= 500

// The round rates often tie with each other, and include both ends.
type Rate = zero | forty | eighty | hundred | uneven(Small)

type SurfaceSketch { losses: Small, dirtiness: Small }

// `siting` chooses among the conditions of the example's kinds, and none means no conditions.
type KindSketch { retention: Rate, removal: Rate, drawdown_hours: Small?, siting: Choice? }

// A bound on one of these readings is a multiple of its step, which is in thousandths. Apart from
// depth, the features' own figures are such multiples too.
table Figure | measurement: Str   | step: Int {
  footprint  | "footprint_m2"     | 625
  depth      | "storage_depth_mm" | 500
  storage    | "storage_liters"   | 31_000
  drainage   | "drainage_area_m2" | 1370
}

// A further condition, on a reading that comes from the plan.
type LimitSketch { kind: Choice, figure: Figure, is_least: Bool, bound: Small }

// Where a part is none, the example city's is used.
type CitySketch {
  storm: Small?,
  retention: Rate,
  removal: Rate,
  surfaces: [SurfaceSketch?; 3],
  kinds: [KindSketch?; 3],
  limits: [LimitSketch?; 3],
}

type Site = good | slow_soil | negative_soil | steep_and_close | unmeasured
type AreaSketch { surface: Choice, size: Small, drains_to: Small }

// Each link is a choice among the nodes that come later, so water can't drain in a circle.
type FeatureSketch {
  kind: Choice,
  size: Small,
  footprint: Small,
  site: Site,
  drains_to: Choice,
  overflows_to: Small?,
}

pub type Sketch { city: CitySketch, areas: List<AreaSketch>, features: List<FeatureSketch> }
  where areas.size >= 1, features.size <= 8

fn Rate.percent(self) -> Percent {
  match self {
    :zero => 0
    :forty => 40
    :eighty => 80
    :hundred => 100
    :uneven(step) => Percent.units((1 + step * 3331) % 10_000)
  }
}

fn LimitSketch.condition(self) -> Condition {
  measurement = Name(@figure.measurement)
  bound = Reading.units((@bound + 1) * @figure.step)
  if @is_least {
    Condition { measurement, min: bound }
  } else {
    Condition { measurement, max: bound }
  }
}

pub fn Sketch.standards(self) -> Standards {
  example = Standards.from_json(example_city)
  var standards = Standards {
    ..example,
    required: rates(@city.retention.percent(), @city.removal.percent()),
  }

  if @city.storm is some(storm) { standards.storm_depth_mm = Positive.units((storm + 1) * 397) }

  for index, sketch in @city.surfaces {
    surface = sketch else continue
    standards.surfaces[surface_names[index]] = Surface {
      runoff_coefficient: Coefficient.units(1000 - surface.losses * 2),
      sediment_mg_per_liter: Quantity.units(surface.dirtiness * 731),
    }
  }

  for index, sketch in @city.kinds {
    kind = sketch else continue
    standards.feature_kinds[kind_names[index]] = FeatureKind {
      credit: rates(kind.retention.percent(), kind.removal.percent()),
      drawdown_hours: kind.drawdown_hours,
      siting: kind.siting.map(choice => example.feature_kinds[kind_names[choice]].siting) else [],
    }
  }

  for sketch in @city.limits {
    limit = sketch else continue
    standards.feature_kinds[kind_names[limit.kind]].siting.push(limit.condition())
  }

  standards
}

fn Sketch.node_from(self, first: Int, choice: Int) -> Name {
  "node {first + choice % (@features.size + 2 - first)}"
}

table infiltration_at(site: Site) -> Reading {
  :slow_soil     => 13
  :negative_soil => -1
  else           => 90.5
}

fn Site.readings(self) -> Map<Text, Reading> {
  if self == :unmeasured { return Map() }
  Map.of_pairs([
    ("infiltration_mm_per_hour", infiltration_at(self)),
    ("water_table_clearance_m", 1),
    ("building_setback_m", if self == :steep_and_close { 3 } else { 10 }),
    ("slope_percent", if self == :steep_and_close { 4.5 } else { 4 }),
    ("footprint_m2", 40),
    ("storage_depth_mm", 100),
    ("storage_liters", 3000),
    ("drainage_area_m2", 200),
  ])
}

pub fn Sketch.plan(self) -> Plan {
  var plan = Plan {
    areas: [],
    outlets: [@node_from(@features.size, 0), @node_from(@features.size, 1)],
  }

  for index, area in @areas {
    plan.areas.push(Area {
      name: "area {index}",
      surface: surface_names[area.surface],
      area_m2: Quantity.units(area.size * 1370),
      drains_to: @node_from(0, area.drains_to),
    })
  }

  for index, feature in @features {
    plan.features.push(Feature {
      name: "node {index}",
      kind: kind_names[feature.kind],
      storage_liters: feature.size * 31,
      footprint_m2: Positive.units((feature.footprint + 1) * 625),
      site: feature.site.readings(),
      drains_to: @node_from(index + 1, feature.drains_to),
      overflows_to: feature.overflows_to.map(choice => @node_from(index + 1, choice)),
    })
  }

  // A split feature that relies on the soil is refused without a soil result.
  kinds = @standards().feature_kinds
  for edit feature in plan.features {
    kind = kinds[feature.kind]
    is_split = (feature.overflows_to else feature.drains_to) != feature.drains_to
      and kind.credit.retention_percent < 100
    if is_split and kind.drawdown_hours is not none and feature.site.is_empty() {
      feature.site["infiltration_mm_per_hour"] = infiltration_at(:good)
    }
  }

  plan
}
