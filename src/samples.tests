// What the other tests share: the example's files, two cities and short ways to write a plan.
// `city` has round numbers, and goes with `sited` features. `town` is realistic, and goes with
// `typical` ones.
import ./amounts { Amount, Load, Percent, Quantity }
import ./names { Name }
import ./plan { Area, Feature, Plan, Room }
import ./readings { Subject }
import ./standards { Condition, FeatureKind, Positive, Rates, Reading, Standards, Surface }

pub const example_city: [u8] = embed "../examples/city.json"
pub const example_plan: [u8] = embed "../examples/plan.json"
pub const example_report: [u8] = embed "../examples/report.txt"

pub fn rates(retention_percent: Percent, sediment_removal_percent: Percent) -> Rates {
  Rates { retention_percent, sediment_removal_percent }
}

fn kind_with(credit: Rates) -> FeatureKind {
  FeatureKind { credit, siting: [Condition { measurement: "setback_m", min: 3 }] }
}

// A square meter of pavement sheds 10 liters, and each liter carries 100 mg.
pub fn city(required: Rates = rates(50, 80)) -> Standards {
  Standards {
    storm_depth_mm: 10,
    required,
    surfaces: Map.of_pairs([
      ("pavement", Surface { runoff_coefficient: 1, sediment_mg_per_liter: 100 }),
    ]),
    feature_kinds: Map.of_pairs([
      ("garden", kind_with(rates(80, 75))),
      ("swale", kind_with(rates(40, 50))),
      ("pond", kind_with(rates(0, 80))),
      ("cistern", kind_with(rates(100, 0))),
      ("leaky cistern", kind_with(rates(99.99, 0))),
      ("vault", kind_with(rates(0, 0))),
    ]),
  }
}

pub fn plan_of(
  areas: List<Area>,
  features: List<Feature> = [],
  outlets: List<Name> = ["creek", "sewer"],
) -> Plan {
  Plan { areas, features, outlets }
}

pub fn paved(name: Name, area_m2: Quantity, drains_to: Name) -> Area {
  Area { name, surface: "pavement", area_m2, drains_to }
}

pub fn roof(name: Name, area_m2: Quantity, drains_to: Name) -> Area {
  Area { name, surface: "roof", area_m2, drains_to }
}

pub fn lawn(name: Name, area_m2: Quantity, drains_to: Name) -> Area {
  Area { name, surface: "lawn", area_m2, drains_to }
}

pub fn sited(
  name: Name,
  kind: Name,
  storage_liters: Amount,
  drains_to: Name,
  overflows_to: Name? = none,
) -> Feature {
  Feature {
    name,
    kind,
    storage_liters,
    footprint_m2: 10,
    site: Map.of_pairs([("setback_m", 5)]),
    drains_to,
    overflows_to,
  }
}

pub fn badly_sited(take feature: Feature) -> Feature {
  Feature { ..feature, site: Map.of_pairs([("setback_m", 1)]) }
}

// The feature is to be rated by itself, so it has no drainage area.
pub fn alone(feature: Feature, kind: FeatureKind) -> Subject {
  Subject { feature, kind, drainage_area_m2: none }
}

pub fn load(liters: Amount, sediment_mg: Amount) -> Load { Load { liters, sediment_mg } }

// This is the example's city, with three more kinds that have no conditions. A square meter of its
// pavement sheds 22.5 liters.
pub fn town() -> Standards {
  var standards = Standards.from_json(example_city)
  edit kinds = standards.feature_kinds
  kinds["cistern"] = FeatureKind { credit: rates(100, 0), siting: [] }
  kinds["leaky cistern"] = FeatureKind { credit: rates(99.99, 0), siting: [] }
  kinds["basin"] = FeatureKind { credit: rates(100, 100), drawdown_hours: 24, siting: [] }
  standards
}

// Returns the standards, with more conditions on one kind.
pub fn with_conditions(take standards: Standards, kind: Str, more: List<Condition>) -> Standards {
  standards.feature_kinds[kind].siting += more
  standards
}

// The feature is 300 mm deep, and is well sited in the town.
pub fn typical(
  name: Name,
  kind: Name,
  storage_liters: Amount,
  drains_to: Name,
  overflows_to: Name? = none,
) -> Feature {
  Feature {
    ..sited(name, kind, storage_liters, drains_to, overflows_to),
    footprint_m2: Positive.units(storage_liters * 1000 / 300),
    site: Map.of_pairs([
      ("infiltration_mm_per_hour", 25),
      ("water_table_clearance_m", 1.2),
      ("building_setback_m", 20),
      ("slope_percent", 2),
    ]),
  }
}

pub fn with_footprint(
  take feature: Feature,
  footprint_m2: Positive,
  room: Room? = none,
) -> Feature {
  Feature { ..feature, footprint_m2, max_footprint_m2: room }
}

pub fn with_reading(take feature: Feature, measurement: Str, reading: Reading) -> Feature {
  feature.site[measurement] = reading
  feature
}

pub fn without_reading(take feature: Feature, measurement: Str) -> Feature {
  _ = feature.site.swap_remove(measurement)
  feature
}
