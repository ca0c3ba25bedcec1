import ./plan { Room }
import ./rating { infiltration }
import ./samples { alone, badly_sited, city, sited }
import ./standards { Condition, Reading }

fn pond(footprint_m2: Positive, storage_liters: Amount, room: Room? = none) -> Sizes {
  drawn = sited("a", "pond", storage_liters, "creek")
  Sizes.of(
    alone(Feature { ..drawn, footprint_m2, max_footprint_m2: room }, city().feature_kinds["pond"])
  )
}

// The garden has 10 m2, and stores 1,000 L.
fn garden(mm_per_hour: Reading, hours: Amount) -> Sizes {
  var drawn = sited("a", "garden", 1000, "creek")
  drawn.site[infiltration] = mm_per_hour
  Sizes.of(alone(drawn, FeatureKind { ..city().feature_kinds["garden"], drawdown_hours: hours }))
}

fn Sizes.under(self, siting: List<Condition>) -> Sizes {
  Sizes.of(alone(@drawn, FeatureKind { ..@kind, siting }))
}

fn Sizes.size_at(self, step: Amount) -> (Positive, Amount) {
  feature = @feature_at(step)
  (feature.footprint_m2, feature.storage_liters)
}

fn Sizes.size_to_treat(self, liters: Amount) -> (Positive, Amount) {
  @size_at(@step_to_treat(liters))
}

test "a feature grows to the next tenth of a square meter, at its drawn depth" {
  expect pond(1.25, 2000).size_at(0) == (1.25, 2000)
  expect pond(1.25, 2000).size_at(1) == (1.3, 2080)
  expect pond(1.2, 2400).size_at(1) == (1.3, 2600)
  expect pond(0.001, 1).size_at(1) == (0.1, 100)
}

test "storage is rounded down, once" {
  expect pond(3, 20).size_at(1) == (3.1, 20)
  expect pond(3, 20).size_at(30) == (6, 40)
}

test "the smallest size that treats the water is found, by its storage and by its soil" {
  expect pond(1.25, 2000).size_to_treat(each(0, 2000)) == (1.25, 2000)
  expect pond(1.25, 2000).size_to_treat(7200) == (4.5, 7200)
  expect pond(1.25, 2000).size_to_treat(7201) == (4.6, 7360)
  expect garden(5, 10).size_to_treat(1000) == (20, 2000)
}

test "a feature stops at the last tenth that's in its room" {
  expect pond(10, 1000, 30.05).size_to_treat(9000) == (30, 3000)
  expect pond(10, 1000, 30).size_to_treat(9000) == (30, 3000)
  expect pond(1.25, 2000, 1.299).size_to_treat(9000) == (1.25, 2000)
}

test "a feature that treats nothing at any size stays as drawn" {
  drawn = sited("a", "pond", 100, "creek")
  expect Sizes.of(alone(badly_sited(drawn), city().feature_kinds["pond"])).largest == 0
  expect pond(10, 0).largest == 0
  expect garden(0, 24).largest == 0
  expect garden(25, 0).largest == 0
}

test "soil that takes under a liter as drawn takes more at a larger size" {
  expect garden(0.05, 1).rating_at(0).capacity_liters() == 0
  expect garden(0.05, 1).size_to_treat(2) == (40, 4000)
}

test "a footprint, a storage or a soil's intake that's too large to count is beyond the room" {
  expect pond(10, 1).size_to_treat(Int.max_value())
    == (9_223_372_036_854_775.8, 922_337_203_685_477)
  expect pond(1, 4_000_000_000_000_000_000).size_to_treat(Int.max_value())
    == (2.3, 9_200_000_000_000_000_000)
  expect garden(1_000_000_000, 100_000).size_to_treat(Int.max_value()) == (92_233.7, 9_223_370)
}

test "a feature stops at the city's largest footprint, or sooner if its room is less" {
  siting: List<Condition> = [
    Condition { measurement: "footprint_m2", min: 10, max: 50 },
    Condition { measurement: "footprint_m2", max: each(30, 30.099) },
  ]

  expect pond(10, 1000).under(siting).size_to_treat(2000) == (20, 2000)
  expect pond(10, 1000).under(siting).size_to_treat(9000) == (30, 3000)
  expect pond(10, 1000, 40).under(siting).size_to_treat(9000) == (30, 3000)
  expect pond(10, 1000, 25).under(siting).size_to_treat(9000) == (25, 2500)
  expect pond(30, 1000).under(siting).largest == 0
}

test "a feature stops at the last size whose storage the city allows" {
  most: Reading = each(4980, 5009.999)
  expect pond(10, 3000)
      .under([Condition { measurement: "storage_liters", max: most }])
      .size_to_treat(9000)
    == (16.6, 4980)
}

test "a feature stops at the last size whose storage can be counted, if a condition needs that" {
  sizes =
    pond(1, 4_000_000_000_000_000).under([Condition { measurement: "storage_liters", min: 1 }])
  expect sizes.size_to_treat(Int.max_value()) == (2.3, 9_200_000_000_000_000)
}

test "a feature that's badly sited stays as drawn, even if a larger one wouldn't be" {
  expect pond(10, 1000).under([Condition { measurement: "footprint_m2", min: 10.1 }]).largest == 0

  // This is 300.5 mm deep, and its storage is rounded down to less than that at 20.1 m2.
  expect pond(20, 6010, 20.1)
      .under([Condition { measurement: "storage_depth_mm", max: 300 }]).largest
    == 0
}

// As drawn, the pond is 149.5 mm deep, and it's less at any size whose storage has to be rounded.
fn barely_deep_enough(room: Room? = none) -> Sizes {
  pond(20, 2990, room).under([Condition { measurement: "storage_depth_mm", min: 150 }])
}

test "a size that rounding leaves too shallow is passed over" {
  expect barely_deep_enough().size_to_treat(each(2991, 3289)) == (22, 3289)
  expect barely_deep_enough().size_to_treat(3290) == (24, 3588)
  expect barely_deep_enough(25.9).size_to_treat(9000) == (24, 3588)
  expect barely_deep_enough(21.9).size_to_treat(9000) == (20, 2990)
}

// This bounds the time that `sited_step` takes.
test "a feature that's deep enough as drawn is so at every multiple of 2 m2" (
  thousandths: u16,
  storage_liters: u16,
  count: u16,
) {
  sizes = pond(Positive.units(1 + Int(thousandths)), 1 + Int(storage_liters))
  units = sizes.drawn.footprint_m2.units
  depth_mm = (2000 * sizes.drawn.storage_liters + units) / (2 * units)
  depth = Reading.units(depth_mm * 1000)
  step = (units / 2000 + 1 + count) * 20 - units / 100
  expect sizes.under([Condition { measurement: "storage_depth_mm", min: depth, max: depth }])
      .size_at(step)
    == sizes.size_at(step)
}
