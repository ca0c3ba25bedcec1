import ./plan { Area, Feature, Plan }
import ./samples { city, load, paved, plan_of, sited }

test "the second feature in a series works only on what the first lets through" {
  plan = plan_of(
    [paved("lot", 100, "a")],
    [sited("a", "pond", 1000, "b"), sited("b", "pond", 1000, "creek")],
  )
  routing = route(Network.of(plan, city()))
  expect routing.passages.map(passage => passage.treatment.kept.sediment_mg) == [80_000, 16_000]
  expect routing.discharges == [Flow { load: load(1000, 4000), credit: load(0, 96_000) }, Flow {}]
}

test "overflow rejoins the treated water, and other areas, at the next feature" {
  areas: List<Area> = [paved("lot", 100, "a"), paved("drive", 20, "b")]
  plan = plan_of(areas, [sited("a", "garden", 500, "b"), sited("b", "pond", 1000, "creek")])
  routing = route(Network.of(plan, city()))
  expect routing.passages[1].treatment.inflow == load(100 + 500 + 200, 2500 + 50_000 + 20_000)
}

test "overflow with a link of its own skips the next feature" {
  garden = sited("a", "garden", 500, "b", overflows_to: "creek")
  plan = plan_of([paved("lot", 100, "a")], [garden, sited("b", "pond", 1000, "creek")])
  routing = route(Network.of(plan, city()))
  expect routing.passages[1].treatment.inflow == load(100, 2500)
  expect routing.discharges[0].load == load(600, 50_500)
}

test "credit follows the water when it divides between outlets" {
  pond = sited("b", "pond", 150, "creek", overflows_to: "sewer")
  plan = plan_of([paved("lot", 100, "a")], [sited("a", "swale", 1000, "b"), pond])
  routing = route(Network.of(plan, city()))
  expect routing.discharges == [
    Flow { load: load(150, 1500), credit: load(100, 17_500 + 6000) },
    Flow { load: load(450, 22_500), credit: load(300, 52_500) },
  ]
}

test "credit goes on down the main link when no water is left to carry it" {
  pond = sited("b", "pond", 150, "creek", overflows_to: "sewer")
  plan = plan_of([paved("step", 0.4, "a")], [sited("a", "garden", 1000, "b"), pond])
  routing = route(Network.of(plan, city()))
  expect routing.discharges == [Flow { credit: load(4, 400) }, Flow {}]
}
