# Stormwater Plan Review

A library, and a small command, that judges a development's drainage plan. It follows the runoff of a design storm through rain gardens, swales and ponds, passes or fails every outlet, and names the areas and features that cause each shortfall. It can also propose sizes that would make a failing plan pass.

## Running it

    stet build
    tmp/main examples/city.json examples/plan.json

That prints [examples/report.txt](examples/report.txt), which includes:

    Outlet creek: FAIL
                      Runoff       Kept  Discharged  Must keep
      water L         20,700      5,760      14,940     10,350
      sediment mg  3,105,000  1,986,000   1,119,000  2,484,000
      Water retention is 4,590 L short:
        lot swale fails its siting conditions, and lets 18,000 L through
        back garden is undersized, and lets 10,800 L through
        driveway is untreated, and lets 2,700 L through

The exit code is 0 if every outlet passes, 1 if any fails, 2 if the plan can't be reviewed, and 3 if the report couldn't be written. `--help` also exits with 0.

## The two files

[The city's file](examples/city.json) has the storm's depth, the percentages that every outlet must reach, and two tables. The example's numbers are made up.
- `surfaces` gives each surface's runoff coefficient and sediment concentration.
- `feature_kinds` gives each kind's `credit` and its `siting` conditions. A condition is a `min`, a `max` or both, on any measurement that the city names, and one with neither is refused. A kind that empties into the soil also has `drawdown_hours`.

[The plan](examples/plan.json) lists areas, features and outlets. Each area or feature `drains_to` a feature or an outlet. Overflow goes the same way, unless the feature has `overflows_to`. A feature's `site` holds its soil results and other measurements, and needs `infiltration_mm_per_hour` if its kind has a drawdown time.

A feature is *split* if its two links name different places and its kind doesn't retain 100%. If a split feature lacks an infiltration rate that it needs, its water can't be followed, and the plan is refused. Any other feature that lacks one just earns no credit.

A feature may also give `max_footprint_m2`, the room that it has to grow in. That goes beside its `footprint_m2`. The plan is refused if it's inside `site`, or if the room is less than the footprint.

Every feature also has four readings that come from the plan's own figures, and a condition may name any of them:
- `footprint_m2` is its footprint.
- `storage_liters` is its storage.
- `storage_depth_mm` is its storage ÷ its footprint, rounded to the nearest whole millimeter, with halves going up. A liter on a square meter is one millimeter.
- `drainage_area_m2` totals the areas from which any chain of links leads to it, each counted once, even if no water flows that way. The main link of a feature that retains 100% doesn't count, unless its overflow goes the same way.

The plan needn't give them, and a reading of the same name in a feature's `site` is ignored. They're judged and reported like any other, so a bound itself is allowed. Under `{ "measurement": "storage_depth_mm", "max": 300 }`, a garden that stores 9,000 L on 15 m2 gets:

    garden (rain garden) earns no credit: storage_depth_mm is 600, and must be at most 300

If a condition needs one of these and it's too large to count, which is over about 9.2 × 10^15, the plan is refused, naming the feature and the reading.

Liters and hours are whole numbers. Percentages may have two decimal places, and other numbers three. An unknown field is refused.

## How a plan is judged

1. An area's runoff is its size × the storm's depth × its coefficient. Its sediment is that × the concentration.
2. A feature treats water up to its storage. If its kind has a drawdown time, it's also limited to footprint × infiltration rate × that time. If a siting condition fails, or wasn't measured, it treats nothing. If it's split, it still fills to those limits, and releases that water down its main link with all of its sediment.
3. The rest bypasses the feature, with its share of the sediment.
4. Of the treated water, the table's percentage is retained, with all of its sediment. The removal rate applies to the sediment in the remainder. So 40% retention and 50% removal take out 70% of the treated water's sediment.
5. An outlet passes if enough water and enough sediment were kept from the runoff that was headed for it.

A feature whose kind retains exactly 100%, such as a cistern, has a dry main link. If it has `overflows_to`, it's judged as if its `drains_to` named that same place. So its own credit, and all that reaches it from upstream, follows the overflow link, whether or not it overflows in this storm. The dry link is still required, has to name a feature or an outlet, and can't close a circle. Only the kind's percentage decides this, so one that retains 99.99% is credited down its main link even when it releases nothing.

A cause is an untreated area, or a feature that's badly sited, undersized, or of a kind that earns too little credit. A badly sited feature is named once, even if both what it releases and what it bypasses are causes. Causes in a series let the same water through, so their amounts don't add up to the shortfall.

## Proposing sizes

    tmp/main --size examples/city.json examples/plan.json

That prints the same report, then a blank line and:

    Sizing: PASS (outlets passing: 2 of 2)
      Enlarge back garden from 20 m2 and 10,000 L to 40 m2 and 20,000 L

The first line judges the plan with the proposed sizes. **The exit code is still the verdict on the plan as drawn,** so here it's 1. Each outlet that would still fail then has a section such as `Outlet creek at full size: FAIL`, which shows what enlarging leaves unsolved.

A feature grows at its drawn depth, to a multiple of 0.1 m2 that's within its room. Its storage grows in proportion, rounded down, and the readings in its `site` stay. It takes only sizes that meet the city's conditions on footprint, storage and depth. So the city's largest footprint or storage limits it as its room does, and a size is passed over if rounding its storage down leaves it too shallow.

1. **Full size.** From upstream down, each feature that overflows takes the smallest size that treats all that now reaches it, or else the largest that its room allows. It stays as drawn if it's badly sited, has no storage, or its soil takes nothing.
2. **No harm.** If that fails an outlet that passed as drawn, every feature that drains to the outlet is held as drawn, and full size is worked out again.
3. **Second try.** If a shortfall at full size blames the kind of a split feature, steps 1 and 2 are done once more, with all such features held as drawn. That becomes full size if it passes every outlet that the first did, and another too. It's dropped if its proposal would fail an outlet that the first one's passes.
4. **No gain.** If no failing outlet passes at full size, nothing is proposed.
5. **Cutting back.** Otherwise each enlarged feature is cut back as far as it can go while every outlet that passed at full size still passes. The one that gained the most footprint goes first, ties go in the plan's order, and that's repeated until nothing changes.

## Limits

- Amounts are whole, so roundings add up in a plan that's cut into very small parts. Areas that each shed under half a liter count as nothing, and 500 one-liter swales rated at 40% retain 500 L where one 500 L swale retains 200.
- Where water divides, its credit is rounded too, so an outlet that meets its requirement exactly can come out slightly short.
- Credit can still reach an outlet that gets only untreated runoff, and pass it. Credit that comes to a split feature with no water takes its main link, even if the feature holds just a liter and the rest would have overflowed elsewhere. A kind that retains 99.99% is credited down its main link too, even when it releases nothing.
- Names are printed as the applicant wrote them, and an outlet can be named `creek: PASS`. A script should trust the exit code, and not search the report.
- Every outlet lists all of its causes, so a very long series with many outlets makes a very large report. 2,000 undersized ponds in a series, each with its own outlet, make 100 MB.
- Totalling drainage areas takes longer the more features are split. With 50,000 of them in one braid, it takes about a second.
- A proposal isn't always the least total footprint. Where passing comes and goes with size, even by rounding, a feature may stop at any size whose next smaller one fails.
- Where overflow goes another way than treated water, other sizes may pass though both tries at full size fail. There's no third try, so sizing can miss a cure below two weak features that spill one into the other.
- A split feature is called undersized when its overflow falls short, even if enlarging it would take water from a better feature and fail the outlet.
- A feature that sizing holds as drawn may still be called undersized at full size. Nothing says that it was held, or why.
- A larger feature's setbacks and other `site` readings need checking again. Sizing takes them to be unchanged.
- Sizing doesn't mend siting. A feature that's too small, too deep or too shallow for the city stays as drawn, even if another size would be allowed. The report says what it needs.
- Sizing never proposes a size that fails a condition, even if there's room for it. So a city's least depth can make a proposal up to 1.9 m2 larger than the water needs.
- Sizing 200 features usually takes under a second, and a series of 2,000 takes about two. It can take far longer if two features each spill to the other's outlet, or to a feature that the other drains to, and an outlet only just passes, since the two are then cut back by turns, a little at a time. With outlets that have 2 L to spare, a plan of 200 such features takes under a second if the ponds serve lots of 1,000 m2, and over 20 s if they serve 100,000 m2. One such pair of small ponds, beside a series of 196 features, takes about 15 s, and one outlet is enough for that. Plans of 200 whose overflow links were all drawn at random took up to 4 s with lots of up to 3,000 m2, and up to 50 s with lots of up to 100,000 m2. A second try can double these times.

## Using the library

In your project, run `stet add FOLDER city/stormwater`, where FOLDER is this one. [stormwater.stet](stormwater.stet) lists the types. Plans and standards are plain records, so you can also build them in code.

```stet
import city/stormwater { Plan, Review, Standards }

fn print_causes(city_json: [u8], plan_json: [u8]) {
  review = Review.of(Plan.from_json(plan_json), Standards.from_json(city_json))
  for outlet in review.outlets {
    for shortfall in outlet.shortfalls {
      for cause in shortfall.causes {
        Console.print("{outlet.name}, {shortfall.measure}: {cause.name} ({cause.reason})")
      }
    }
  }
}
```

`Review.of` fails with a `PlanError` if a plan can't be reviewed, as when its water drains in a circle.

`Sizing.of(plan, standards)` gives the answers that `--size` prints, and fails as `Review.of` does. It has the resized `plan`, that plan's `review`, the `enlargements`, and the `unsolved` outlets as they are at full size. `sizing_text` writes it as the command does.

## What's proved, and what's tested

The proofs begin with the plan and the city's standards once they've been read, and end with the answers before they're written as text. Reading the files and writing the report are only tested. The proofs don't rule out a crash, and they rely on what Stet's own libraries claim.

### A review
These are proved of every review that `Review.of` returns. The claims are in [src/review.stet](src/review.stet), and the steps are those of [How a plan is judged](#how-a-plan-is-judged).
- Each area, feature and outlet appears once. An area's runoff and sediment follow step 1, for its own size and surface.
- Water retained and water discharged add up exactly to the site's runoff. So does sediment.
- A feature or an outlet receives exactly the water and sediment that the plan's links bring it. A feature keeps, releases or bypasses all of that, so it can't remove sediment that doesn't reach it.
- A feature is rated by its own readings, size and kind. If it fails a siting condition, or lacks a reading that it needs, it keeps nothing.
- A split feature bypasses just the water that its storage or its soil can't take, whether or not it's well sited. If it needs an infiltration rate, the plan gives one.
- A condition on footprint, storage or depth is judged by the feature's own footprint and storage, whatever its `site` says. One on drainage area is judged by the total in the feature's rating. **That this total is the plan's own, and is right, is only tested.**
- No feature has a room inside its `site`, or one that's less than its footprint.
- What a feature treats, bypasses, retains and removes is exactly what steps 2 to 4 give, rounded as NOTES.md says. The treated water that flows on is no cleaner than the city's removal rate would make it, to within two milligrams.
- Together, the outlets are credited with just what the features keep. No outlet, or group of outlets, gets more credit than the features that drain to it keep, or more runoff than the areas that drain to it shed.
- An outlet passes exactly when its credit meets both percentages of its runoff, rounded down to a liter and a milligram. Each shortfall is exactly what's missing, and a plan passes exactly when every outlet does.
- Every shortfall names at least one cause, and every cause drains to that outlet.
- An "untreated" area drains straight to the outlet. A "badly sited" feature fails its siting, and an "undersized" one is well sited but overflows.
- A cause's amount is what the area sheds, or what the feature releases or bypasses. It may be the sum of both, if the feature is badly sited, or its kind can't reduce that measure at all.

In these rules, a feature drains down both of its links, even one that carries no water in this storm. One whose kind retains 100% drains only where its overflow goes.

**Where a feature's two links lead to different outlets, each outlet's exact share of the credit is only tested, and its verdict depends on that share.** The limits above are still proved, and so is the arithmetic of dividing credit at a feature that some water reaches.

It's also proved that a plan which is refused for having no areas, a repeated name, too little room, a room inside `site`, a missing infiltration rate, or an unknown surface, kind or link target really has that fault. So does one that's refused because a feature's storage or depth, or what its soil takes, is too large to count.

### A proposal
These are proved of every proposal that `Sizing.of` returns. The claims are in [src/sizing.stet](src/sizing.stet).
- Only well-sited features are enlarged, to a multiple of 0.1 m2 that's within their room, with storage in proportion.
- An enlarged feature is still well sited, going by its new footprint, storage and depth, and by its `site` readings and drainage area as drawn.
- Nothing else in the plan changes, and the enlargements list just the features that grew, in the plan's order.
- The proposal's review is what `Review.of` gives for the resized plan.

Every call also checks that no outlet which passed as drawn now fails, and would crash rather than propose that. Proposing nothing would meet all of these rules, so which sizes are chosen is only tested.

### The command
These are proved when the command line is valid, and doesn't ask for help. The claims are in [src/main.stet](src/main.stet).
- It reviews just what it read from the two files that it was given. With `--size`, it sizes that same plan.
- It exits with 0 or 1 only after printing the whole report, and with `--size` the whole proposal. It then exits with 0 exactly if the plan as drawn passes.
- It exits with 2 if the review refuses the plan, and with 3 exactly when writing the report fails.
- It gives a verdict in every other case, unless a file can't be read or isn't a valid city or plan.

### Only tested
Besides the gaps named above, these are only tested:
- That every faulty file or plan is refused, and which names are accepted.
- Which plans are refused for draining in a circle, or for amounts or readings that are too large to count.
- That pointing a dry link somewhere else changes no amount, verdict or cause.
- That no cause is left out or repeated, which parts of a badly sited feature's water it's blamed for, and the order of the causes.
- That nothing is blamed above a feature that makes up for it, and that a kind is blamed only if it really earns too little credit.
- Which conditions are listed for a badly sited feature, and the readings shown with them.
- That a feature's room changes nothing else in a review.
- That sizing follows its five steps, that the second try loses no outlet, that nothing is oversized, and which outlets are shown at full size.

Every run checks that no sum overflows, that the features are in order from upstream down, and that sizing never tries a size past a feature's largest. The program would crash if one of those checks failed.

Besides examples, the tests compare every flow, verdict, shortfall and cause with a slow model. They do that for generated plans under generated storms and tables, for pairs of features of many kinds and sizes in a series, and for every way to link three features. Proposals for small plans are compared with a model that tries every size, with and without limits on the readings that come from the plan. Drainage areas in tangled plans are compared with following each area's links. Scripts review plans of 50,000 features, and size plans of 200 and 20,000.
