# Stormwater Plan Review

A library, and a small command, that judges a development's drainage plan. It follows the runoff of a design storm through rain gardens, swales and ponds, passes or fails every outlet, and names the areas and features that cause each shortfall.

## Running it

    stet build
    tmp/main examples/city.json examples/plan.json

That prints [examples/report.txt](examples/report.txt), which includes:

    Outlet creek: FAIL
                      Runoff       Kept  Discharged  Must keep
      water L         20,700      5,760      14,940     10,350
      sediment mg  3,105,000  1,986,000   1,119,000  2,484,000
      Water retention is 4,590 L short:
        lot swale fails its siting conditions, and lets 18,000 L through
        back garden is undersized, and lets 10,800 L through
        driveway is untreated, and lets 2,700 L through

The exit code is 0 if every outlet passes, 1 if any fails, 2 if the plan can't be reviewed, and 3 if the report couldn't be written.

## The two files

[The city's file](examples/city.json) has the storm's depth, the percentages that every outlet must reach, and two tables. The example's numbers are made up.
- `surfaces` gives each surface's runoff coefficient and sediment concentration.
- `feature_kinds` gives each kind's `credit` and its `siting` conditions. A condition is a `min`, a `max` or both, on any measurement that the city names. A kind that empties into the soil also has `drawdown_hours`.

[The plan](examples/plan.json) lists areas, features and outlets. Each area or feature `drains_to` a feature or an outlet. Overflow goes the same way, unless the feature has `overflows_to`. A feature's `site` holds its soil results and other measurements, and needs `infiltration_mm_per_hour` if its kind has a drawdown time.

Liters and hours are whole numbers. Percentages may have two decimal places, and other numbers three. An unknown field is refused.

## How a plan is judged

1. An area's runoff is its size × the storm's depth × its coefficient. Its sediment is that × the concentration.
2. A feature treats water up to its storage. If its kind has a drawdown time, it's also limited to footprint × infiltration rate × that time. If a siting condition fails, or wasn't measured, it treats nothing.
3. The rest bypasses the feature, with its share of the sediment.
4. Of the treated water, the table's percentage is retained, with all of its sediment. The removal rate applies to the sediment in the remainder. So 40% retention and 50% removal take out 70% of the treated water's sediment.
5. An outlet passes if enough water and enough sediment were kept from the runoff that was headed for it.

A cause is an untreated area, or a feature that's badly sited, undersized, or of a kind that earns too little credit. Causes in a series let the same water through, so their amounts don't add up to the shortfall.

## Using the library

In your project, run `stet add FOLDER city/stormwater`, where FOLDER is this one. [stormwater.stet](stormwater.stet) lists the types. Plans and standards are plain records, so you can also build them in code.

```stet
import city/stormwater { Plan, Review, Standards }

fn print_causes(city_json: [u8], plan_json: [u8]) {
  review = Review.of(Plan.from_json(plan_json), Standards.from_json(city_json))
  for outlet in review.outlets {
    for shortfall in outlet.shortfalls {
      for cause in shortfall.causes {
        Console.print("{outlet.name}, {shortfall.measure}: {cause.name} ({cause.reason})")
      }
    }
  }
}
```

`Review.of` fails with a `PlanError` if a plan can't be reviewed, as when its water drains in a circle.

## What's proved, and what's tested

A plan is first turned into a network of areas, rated features and outlets. These are proved for every such network:
- Water retained and water discharged add up exactly to the runoff, for the site and at each outlet. So does sediment. Together, the outlets are credited with just what the features keep.
- A feature or an outlet receives exactly what its links bring. A feature keeps, releases or bypasses all of that, so it can't remove sediment that doesn't reach it.
- A feature with a siting violation keeps nothing.
- A feature treats no more than its storage and its soil allow, and overflow keeps its share of the sediment, to within a milligram.
- An outlet passes exactly when it's less than a liter short of the one requirement, and less than a milligram short of the other.

These are proved for every area or feature:
- Runoff follows its formula, to the nearest liter and milligram.
- A feature has a violation exactly when it fails a condition or lacks a reading that it needs.
- Its soil is credited with no more than its formula gives, and it retains the table's percentage of what it treats, rounded up.

That every link in the network leads downstream is checked on every run.

The rest is only tested, by examples and by generated plans that are compared with a slow model: reading the files, matching names to build the network, which plans are refused, how much of the treated sediment is removed, which outlet gets the credit, the causes, the whole plan's verdict, the report, and that no number overflows. A script reviews plans of 50,000 features.
