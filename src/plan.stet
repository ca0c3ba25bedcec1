// A development's drainage plan, as its engineer describes it. Areas, features and outlets share
// one set of names, and links refer to them by those.
pub module

import json { Json }
import ./amounts { Amount, Load, Quantity }
import ./names { Name }
import ./standards { Positive, Reading, Standards }

pub data Plan is Json { areas: List<Area>, features: List<Feature> = [], outlets: List<Name> }

// A roof, a parking lot or any other surface that rain runs off.
pub data Area { name: Name, surface: Name, area_m2: Quantity, drains_to: Name }

// A rain garden, a swale, a pond or any other kind that's in the city's table.
pub data Feature {
  name: Name,
  kind: Name,
  storage_liters: Amount,
  footprint_m2: Positive,
  // How far sizing may enlarge the footprint. If this is none, there's no limit.
  max_footprint_m2: Room? = none,
  // Soil results and other measurements, under the names that the city's conditions use.
  site: Map<Text, Reading> = Map(),
  drains_to: Name,
  // If this is none, the overflow rejoins the treated water.
  overflows_to: Name? = none,
}

// This has no range, so that a room of zero or less is refused under its feature's name, like any
// other that's too small.
pub type Room = Decimal(3)

pub fn Feature.fits_room(self) -> Bool {
  not (@max_footprint_m2 is some(room) and room.units < @footprint_m2.units)
}

pub spec fn Plan.has_usable_rooms(self) -> Bool {
  opaque

  every feature in @features {
    not feature.site.has("max_footprint_m2")
      and if feature.max_footprint_m2 is some(room) { feature.footprint_m2.units <= room.units }
  }
}

// The footprint is a larger multiple of 0.1 m2 that's within the room, the storage is in
// proportion, rounded down, and all else is as drawn.
pub spec fn Feature.is_enlarged_from(self, drawn: Feature) -> Bool {
  units = @footprint_m2.units
  units > drawn.footprint_m2.units
    and units % 100 == 0
    and (if drawn.max_footprint_m2 is some(room) { units <= room.units })
    and @storage_liters == drawn.storage_liters * units / drawn.footprint_m2.units
    and identical(self, Feature {
      ..drawn,
      footprint_m2: @footprint_m2,
      storage_liters: @storage_liters,
    })
}

pub fn Plan.from_json(source: [u8]) -> Plan fails json.Error { json.decode_strict<Plan>(source) }

// The load is what the city's storm washes off this area, given its size and its surface.
pub spec fn Area.sheds(self, load: Load, standards: Standards) -> Bool {
  opaque

  standards.surfaces.get(@surface) is some(surface)
    and load.liters == surface.runoff_liters(@area_m2, standards.storm_depth_mm)
    and load.sediment_mg == surface.sediment_mg_in(load.liters)
}

pub spec fn Plan.names(self) -> [Name] {
  @areas.map(area => area.name) + (@features.map(feature => feature.name) + @outlets)
}

pub spec fn Plan.repeats(self, name: Name) -> Bool {
  any index, later in @names() { later == name and @names()[..index].has(name) }
}

// The plan sends this area's runoff, or this feature's treated water, straight to the target.
pub spec fn Plan.drains(self, name: Name, target: Name) -> Bool {
  opaque

  (any area in @areas { area.name == name and area.drains_to == target })
    or any feature in @features { feature.name == name and feature.drains_to == target }
}

// The plan sends this feature's overflow straight to the target.
pub spec fn Plan.overflows(self, name: Name, target: Name) -> Bool {
  opaque

  any feature in @features {
    feature.name == name and (feature.overflows_to else feature.drains_to) == target
  }
}
