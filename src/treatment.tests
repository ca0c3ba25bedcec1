import ./rating { Violation }
import ./standards { Condition, Rates }

const inflow = Load { liters: 1000, sediment_mg: 100_000 }

const swale = Rating {
  violations: [],
  rates: Rates { retention_percent: 40, sediment_removal_percent: 50 },
  storage_liters: 1000,
  soil_liters: none,
  drainage_area_m2: none,
  is_split: false,
}

test "a feature that's large enough treats everything, and spare storage earns nothing" {
  expect treat(inflow, Rating { ..swale, storage_liters: each(1000, 1_000_000) }) == Treatment {
    inflow,
    kept: Load { liters: 400, sediment_mg: 70_000 },
    released: Load { liters: 600, sediment_mg: 30_000 },
    bypassed: Load {},
  }
}

test "overflow keeps its sediment, whether the storage or the soil runs out" {
  small = each(Rating { ..swale, storage_liters: 250 }, Rating { ..swale, soil_liters: 250 })
  expect treat(inflow, small) == Treatment {
    inflow,
    kept: Load { liters: 100, sediment_mg: 17_500 },
    released: Load { liters: 150, sediment_mg: 7_500 },
    bypassed: Load { liters: 750, sediment_mg: 75_000 },
  }
}

const too_steep = Violation { condition: Condition { measurement: "slope", max: 4 }, measured: 5 }

test "everything bypasses a feature that fails its siting, unless it's split" {
  expect treat(inflow, Rating { ..swale, violations: [too_steep] })
    == Treatment { inflow, kept: Load {}, released: Load {}, bypassed: inflow }
}

test "a badly sited split feature fills, and releases that water with all of its sediment" {
  small = each(Rating { ..swale, storage_liters: 250 }, Rating { ..swale, soil_liters: 250 })
  expect treat(inflow, Rating { ..small, violations: [too_steep], is_split: true }) == Treatment {
    inflow,
    kept: Load {},
    released: Load { liters: 250, sediment_mg: 25_000 },
    bypassed: Load { liters: 750, sediment_mg: 75_000 },
  }
}

test "no sediment leaves a feature that retains all of its water" {
  rates = Rates { retention_percent: 100, sediment_removal_percent: 0 }
  expect treat(inflow, Rating { ..swale, rates }).kept == inflow
}

test "a feature that nothing reaches keeps nothing" { expect treat(Load {}, swale).kept == Load {} }
