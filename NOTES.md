# Notes

## Open questions
There are none.

## Rules that must always hold
1. Water retained and water discharged add up exactly to the runoff, in whole liters. Sediment adds up too, in whole milligrams. The outlets are credited just once with what the features keep.
2. A feature that fails its siting conditions earns no credit. It keeps nothing, and a split one overflows only once it's full.
3. A condition on footprint, depth, storage or drainage area is judged by the plan's own figures, whatever a `site` says.
4. Features in a series can remove only the sediment that actually reaches them.
5. A feature is credited only for the water that it can really treat. The rest flows on untreated, and keeps its sediment.
6. An outlet passes exactly when it meets both requirements, so a surplus at one doesn't help another. A plan passes only when every outlet does.
7. Every shortfall names at least one cause.
8. An outlet's credit, runoff and causes come only from the features and areas that drain to it. A feature that retains 100% drains only where its overflow goes. So if it has `overflows_to`, pointing its `drains_to` at any other valid place changes no amount, verdict or cause.
9. Typed into the plan, the proposed sizes get exactly the verdicts that sizing reports, and no outlet that passed as drawn fails.
10. Sizing only enlarges well-sited features, never beyond their room or to a size that breaks a condition. It changes nothing else in the plan.
11. Nothing is oversized. Taking any one enlarged feature down to the next smaller size that it may have, or to its drawn size if none lies between, fails an outlet that the proposal passes.
12. Sizing's second try never loses an outlet that the first proposal passes. Where it would, the first stands.
13. The exit code is the verdict on the plan as drawn, whatever sizing proposes.

## Other rules
These are the rules that neither SPEC.md nor README.md gives.

The owner has settled these:
- The storm is one volume. Peak flows aren't judged, and a feature fills only once.
- A city's table of overall removal rates has to be converted first, or it gives too much credit.
- Unless a feature retains 100%, credit from upstream divides there as the water does, whether or not it's well sited, and its own credit goes with the treated water. So an outlet that gets only its overflow fails, unless credit from upstream comes with it.
- Credit that reaches such a feature with no water goes where the first liter would. That's the overflow link if the feature can hold nothing.
- Either part of a badly sited split feature's water can be a cause. Where both are, its amount is their sum.
- Runoff and its sediment round to the nearest unit, with halves going up. What a feature lets through, what its soil can take, what an outlet must keep and the main link's share of the credit from upstream all round down.
- Neither a name nor a report has a limit on its length.
- A feature's room changes nothing in a review, unless the plan is refused for it.
- Sizing an ordinary plan of 200 features should take seconds at most. Cutting back keeps its order, with no short cut, even where that takes longer.

These are the program's own choices:
- An area may have no size, and an outlet that nothing reaches passes. So a plan that sheds no water passes.
- Soil with a negative infiltration rate takes nothing, and fails any kind that has a drawdown time.
- All the water that reaches a badly sited feature that isn't split shows as bypassed.
- In the report's rows, a feature comes before any that either of its links names, even a dry one.
- Causes are traced upstream only along flows that would miss the requirement by themselves, and not past a feature that makes up for the faults above it. That's one whose treated water and overflow together meet the requirement, and all join up again. It's still named for its own overflow. The report still notes every badly sited or overflowing feature.
- A feature that's limited by its soil is called undersized, even if the soil takes nothing and no size would help. The report says what the soil takes.
- An area is called untreated only if it drains straight to an outlet. Otherwise the features on its way are named.
- A feature's size or site isn't blamed for what its kind can't reduce, such as water for a pond, unless its overflow goes another way.
- Causes are listed largest first, and those whose kind earns too little credit come last.
- A plan is refused if it has no areas, repeats a name, names a surface or a kind that the city lacks, links to anything but a feature or an outlet, drains in a circle, or has amounts that don't fit in 64 bits. A refusal names one fault, even if there are several.
- A name is one line of text with at least one visible character and no control characters. Names are compared exactly.
- A reading is too large to count if it doesn't fit in 64 bits in thousandths. Any condition on it in the feature's kind needs it, even one with only a `min`, or where another condition fails.
- A size is beyond a feature's room if its footprint in thousandths, its storage or what its soil takes doesn't fit in 64 bits, or if a reading that a condition needs is too large to count.
- When sizing holds what drains to a harmed outlet, a link counts even if it carries nothing in this storm, unless it's dry. All the outlets that one full size harms are dealt with together.
- The second try holds only the blamed features, and not those above them. What the first try held to avoid harm may grow again, unless it still does harm.
- An outlet that fails at full size, but passes once features are cut back, counts as passing and has no section at full size.
