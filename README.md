# Stormwater Plan Review

This library, with its small command, helps a city engineer judge a development's drainage plan. It follows the runoff of a design storm from roofs and pavement, through features such as rain gardens, swales and ponds, to the outlets. It passes or fails each outlet, and names what causes each shortfall. It can also propose sizes that would make a failing plan pass.

## Reviewing a plan

You need two files. [The city's](examples/city.json) gives the storm, the requirements and the tables. In this made-up city, every outlet has to retain 50% of its water and remove 80% of its sediment. [The plan](examples/small_plan.json) says what drains where. This one sends a parking lot through a rain garden to a creek:

```json
{
  "areas": [{ "name": "lot", "surface": "pavement", "area_m2": 400, "drains_to": "garden" }],
  "features": [
    {
      "name": "garden",
      "kind": "rain garden",
      "storage_liters": 6000,
      "footprint_m2": 20,
      "site": { "infiltration_mm_per_hour": 25, "water_table_clearance_m": 1.2, "building_setback_m": 4 },
      "drains_to": "creek"
    }
  ],
  "outlets": ["creek"]
}
```

Build the command, and give it both files:

    stet build
    tmp/main examples/city.json examples/small_plan.json

The report shows that the garden is too small:

```text
Plan: FAIL (outlets passing: 0 of 1)
Runoff 9,000 L = retained 4,800 L + discharged 4,200 L

Area  Runoff L  Sediment mg
lot      9,000    1,350,000

Feature  Inflow L  Retained L  Released L  Bypassed L  Inflow mg  Removed mg
garden      9,000       4,800       1,200       3,000  1,350,000     855,000

garden (rain garden) receives 9,000 L, but it stores 6,000 L

Outlet creek: FAIL
                  Runoff     Kept  Discharged  Must keep
  water L          9,000    4,800       4,200      4,500
  sediment mg  1,350,000  855,000     495,000  1,080,000
  Sediment removal is 225,000 mg short:
    garden is undersized, and lets 450,000 mg through
```

The exit code is 0 if every outlet passes, 1 if any fails, 2 if the plan can't be reviewed, and 3 if the report couldn't be written. `--help` also exits with 0. There's also [a larger plan](examples/plan.json), with [its report](examples/report.txt).

## Sizing a plan

    tmp/main --size examples/city.json examples/small_plan.json

That prints the same report, then a blank line and a proposal:

```text
Sizing: PASS (outlets passing: 1 of 1)
  Enlarge garden from 20 m2 and 6,000 L to 25.3 m2 and 7,590 L
```

Its first line judges the plan with the proposed sizes. **The exit code is still the verdict on the plan as drawn,** so here it's 1. Each outlet that would still fail gets a section such as `Outlet creek at full size: FAIL`, which shows what enlarging leaves unsolved.

## Using the library

In your own project, run `stet add FOLDER city/stormwater`, where FOLDER is this one. Copy the two files above into your project, and save this as src/main.stet:

```stet
import io
import city/stormwater { Plan, Review, Sizing, Standards }

fn main() {
  standards = Standards.from_json(io.read("city.json"))
  plan = Plan.from_json(io.read("small_plan.json"))

  for outlet in Review.of(plan, standards).outlets {
    for shortfall in outlet.shortfalls {
      for cause in shortfall.causes {
        Console.print("{outlet.name}, {shortfall.measure}: {cause.name} ({cause.reason})")
      }
    }
  }

  for change in Sizing.of(plan, standards).enlargements {
    Console.print("{change.drawn.name} needs {change.proposed.storage_liters} L")
  }
}
```

Run `stet needs --fix` to let it read those files. Then `stet run src/main.stet` prints:

    creek, sediment: garden (undersized)
    garden needs 7590 L

Both calls fail with a `PlanError` if the plan can't be reviewed. `report_text` and `sizing_text` write their answers as the command does. Plans and standards are plain records, so you can also build them in code. [stormwater.stet](stormwater.stet) lists the types.

## What's proved, and what's only tested

The proofs begin once the files have been read, and end before the answers are written as text. They don't rule out a crash, and they rely on what Stet's own libraries claim.

**These are proved of every review,** in [src/review.stet](src/review.stet):
- Each area, feature and outlet appears once. An area sheds what its size and surface give, and a feature or an outlet receives just what the plan's links bring it.
- Water retained and water discharged add up exactly to the runoff. So does sediment, and a feature can't remove any that doesn't reach it.
- A feature that fails a siting condition, or lacks a reading that it needs, keeps nothing. Its footprint, storage and depth are judged by its own figures, whatever its `site` says.
- What a feature treats, bypasses, retains and removes is exactly what [the rules below](#how-a-plan-is-judged) give, rounded as NOTES.md says.
- Together, the outlets are credited with just what the features keep. No outlet gets more credit or runoff than what drains to it supplies.
- An outlet passes exactly when its credit meets both percentages, rounded down to a liter and a milligram. Each shortfall is exactly what's missing, and a plan passes exactly when every outlet does.
- Every shortfall names a cause, and every cause drains to that outlet. An "untreated" area drains straight there, a "badly sited" feature fails its siting, and an "undersized" one is well sited but overflows. A cause's amount is what it sheds, releases or bypasses, or the last two together.
- No feature has a `max_footprint_m2` that's inside its `site`, or less than its footprint.

It's also proved that a refused plan has the fault that's named, except where the fault is a circle, too much runoff or too large a drainage area.

**These are proved of every proposal,** in [src/sizing.stet](src/sizing.stet):
- Only well-sited features are enlarged, to a multiple of 0.1 m2 within their `max_footprint_m2`, with storage in proportion. They're still well sited, going by their `site` readings and drainage area as drawn.
- Nothing else in the plan changes, and the enlargements list just the features that grew.
- The proposal's verdicts are those of an ordinary review of the resized plan.

Every call also checks that no outlet which passed as drawn now fails, and would crash rather than propose that.

**These are proved of the command,** given a valid command line that doesn't ask for help, in [src/main.stet](src/main.stet):
- It reviews and sizes just what it read from its two files.
- It exits with 0 or 1 only after printing everything, and then with 0 exactly if the plan as drawn passes.
- It exits with 2 if the review refuses the plan, and with 3 exactly when writing fails. Otherwise it gives a verdict, unless a file can't be read or isn't valid.

**These are only tested:**
- Where a feature's two links lead to different outlets, each outlet's exact share of the credit is only tested, **and its verdict depends on that share.**
- Reading the files, writing the report, and refusing every faulty plan are only tested.
- Proposing nothing would satisfy the proofs, so which sizes are chosen is only tested. That includes the five steps below, that the second try loses no outlet, that nothing is oversized, and which outlets are shown at full size.
- Tests alone show that a feature's drainage area is right, and which failed conditions and readings are listed.
- Tests alone show that no cause is left out, repeated or out of order, which of a badly sited feature's water it's blamed for, that a blamed kind really is too weak, and that nothing is blamed above a feature that makes up for it.
- Tests alone show that moving the unused `drains_to` of a feature that retains 100%, or changing a valid `max_footprint_m2`, changes no amount, verdict or cause.

The tests compare reviews, proposals and drainage areas with slow models, on generated plans. Scripts review plans of 50,000 features, and size plans of 200 and 20,000.

## The fine points

### The city's file
- `surfaces` gives each surface's runoff coefficient and sediment concentration.
- `feature_kinds` gives each kind's `credit` and its `siting` conditions. A kind that empties into the soil also has `drawdown_hours`.
- A condition is a `min`, a `max` or both, on any measurement that the city names, and one with neither is refused. A reading that's exactly on a bound meets it.

In both files, liters and hours are whole numbers. Percentages may have two decimal places, and other numbers three. An unknown field is refused.

### The plan's file
Each area or feature `drains_to` a feature or an outlet, which is its *main link*. A feature's overflow goes the same way, unless it has `overflows_to`. Its `site` holds its soil results and other readings, and needs `infiltration_mm_per_hour` if its kind has a drawdown time.

A feature's *room* is the `max_footprint_m2` that it may grow to, which is optional. That goes beside `footprint_m2`. The plan is refused, naming the feature, if the room is inside `site` or is less than the footprint.

A condition may also name four readings that come from the plan's own figures. They're judged and reported like any other, and a `site` reading of the same name is ignored.
- `footprint_m2` and `storage_liters` are the feature's own.
- `storage_depth_mm` is its storage ÷ its footprint, to the nearest millimeter, with halves going up.
- `drainage_area_m2` totals the areas from which any chain of links leads to it, each counted once, even if no water flows that way. The main link of a feature that retains 100% doesn't count, unless its overflow goes the same way.

If a condition needs one of these and it's too large to count, which is over about 9.2 × 10^15, the plan is refused, naming the feature and the reading.

### How a plan is judged
1. An area's runoff is its size × the storm's depth × its coefficient. Its sediment is that × the concentration.
2. A feature treats water up to its storage. If its kind has a drawdown time, it's also limited to footprint × infiltration rate × that time. If a siting condition fails, or wasn't measured, it treats nothing.
3. The rest bypasses the feature, with its share of the sediment.
4. Of the treated water, the table's percentage is retained, with all of its sediment. The removal rate applies to the sediment in the remainder. So 40% retention and 50% removal take out 70% of the treated water's sediment.
5. An outlet passes if enough water and enough sediment were kept from the runoff that was headed for it.

A feature is *split* if its two links name different places and its kind doesn't retain 100%. A badly sited one still fills to the limits in step 2, and releases that water down its main link with all of its sediment. So if it lacks an infiltration rate that it needs, its water can't be followed, and the plan is refused, naming the feature and that reading. Any other feature that lacks one just earns no credit.

If a feature's kind retains exactly 100%, as a cistern might, its main link is *dry*. If it has `overflows_to`, its own credit and all that reaches it from upstream follow that link, even if it doesn't overflow in this storm. The dry link still has to name a feature or an outlet, and can't close a circle.

A cause is an untreated area, or a feature that's badly sited, undersized, or of a kind that earns too little credit. A badly sited feature is named once in a shortfall. Causes in a series let the same water through, so their amounts don't add up to the shortfall.

### How sizes are chosen
A feature grows at its drawn depth, to a multiple of 0.1 m2 that's within its room. Its storage grows in proportion, rounded down. It takes only sizes that meet the city's conditions, so the city's largest footprint or storage limits it as its room does.

1. **Full size.** From upstream down, each feature that overflows takes the smallest size that treats all that now reaches it, or else the largest that its room allows. It stays as drawn if it's badly sited, has no storage, or its soil takes nothing.
2. **No harm.** If that fails an outlet that passed as drawn, every feature that drains to the outlet is held as drawn, and full size is worked out again.
3. **Second try.** If a shortfall at full size blames the kind of a split feature, steps 1 and 2 are done once more, with all such features held as drawn. That becomes full size if it passes every outlet that the first did, and another too. It's dropped if its proposal would fail an outlet that the first one's passes.
4. **No gain.** If no failing outlet passes at full size, nothing is proposed.
5. **Cutting back.** Otherwise each enlarged feature is cut back as far as it can go while every outlet that passed at full size still passes. The one that gained the most footprint goes first, ties go in the plan's order, and that's repeated until nothing changes.

### Limits

**A verdict can mislead in these ways:**
- Amounts are whole, so roundings add up in a plan that's cut into very small parts. Areas that each shed under half a liter count as nothing, and 500 one-liter swales rated at 40% retain 500 L where one 500 L swale retains 200.
- Where water divides, its credit is rounded too, so an outlet that meets its requirement exactly can come out slightly short.
- Credit can reach an outlet that gets only untreated runoff, and pass it. Credit that comes to a split feature with no water takes its main link, even if the feature holds just a liter. A kind that retains 99.99% is credited down its main link too, even when it releases nothing.

**A report needs care in these ways:**
- Names are printed as written, and an outlet can be named `creek: PASS`. A script should trust the exit code, and not search the report.
- A split feature is called undersized when its overflow falls short, even if enlarging it would take water from a better feature and fail the outlet.
- A feature that sizing holds as drawn may still be called undersized at full size. Nothing says that it was held, or why.

**A proposal has these limits:**
- It isn't always the least total footprint. Where passing comes and goes with size, even by rounding, a feature may stop at any size whose next smaller one fails.
- Where overflow goes another way than treated water, other sizes may pass though both tries fail. There's no third try, so sizing can miss a cure below two weak features that spill one into the other.
- Sizing takes setbacks and other `site` readings to be unchanged, so check them again for a larger feature.
- Sizing doesn't mend siting. A feature that's too small, too deep or too shallow for the city stays as drawn, even if another size would be allowed.
- A size is passed over if rounding its storage down leaves it too shallow. So a city's least depth can make a proposal up to 1.9 m2 larger than the water needs.

**Some plans are slow, or make large reports:**
- Every outlet lists all of its causes, so 2,000 undersized ponds in a series, each with its own outlet, make a report of 100 MB.
- Totalling drainage areas takes longer the more features are split. A braid of 50,000 is reviewed in about half a second.
- Sizing 200 features usually takes under 0.1 s, and a series of 2,000 takes about half a second. It takes far longer if an outlet only just passes and two features each spill to where the other drains, since they're cut back by turns. Fifty such pairs took 0.1 s with lots of 1,000 m2, and 10 s with lots of 100,000 m2. Even one pair in a large plan can be slow, and a second try can double the time.
