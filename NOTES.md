# Notes

## Open questions
- Should the second try be dropped if it loses an outlet that the first passes only once it's cut back? The owner's test compares the two full sizes, and would use it. But rule 15 says that no such outlet is lost, so the program keeps the first proposal there. It's rare, and src/sizing_model.tests has such a plan.

## Rules that must always hold
1. Water retained and water discharged add up exactly to the runoff, in whole liters. Sediment adds up too, in whole milligrams. The outlets are credited just once with what the features keep.
2. A feature that fails its siting conditions earns no credit. It keeps nothing, and a split one overflows only once it's full.
3. Features in a series can remove only the sediment that actually reaches them.
4. A feature is credited only for the water that it can really treat. The rest flows on untreated, and keeps its sediment.
5. An outlet passes exactly when it meets both requirements, and a plan passes only when every outlet does.
6. Every shortfall names at least one cause, and never blames anything that doesn't drain to that outlet.
7. An outlet's credit, runoff and causes come only from the features and areas that drain to it. The main link of a feature that retains 100% counts as draining there only if its overflow goes there too.
8. If such a feature has `overflows_to`, pointing its `drains_to` at any other valid place changes no amount, verdict or cause.
9. Typed into the plan, the proposed sizes get exactly the verdicts that sizing reports, and no outlet that passed as drawn fails.
10. Sizing only enlarges well-sited features, never beyond their room, and changes nothing else in the plan.
11. Nothing is oversized: taking any one enlarged feature down to its next smaller size, or to its drawn size if none lies between, fails an outlet that the proposal passes.
12. The exit code is the verdict on the plan as drawn, whatever sizing proposes.
13. A condition on footprint, depth, storage or drainage area is judged by the plan's own figures, whatever a `site` says, and no proposed size breaks one.
14. If the city names none of those readings, they change no answer.
15. Sizing's second try never loses an outlet that the first would pass.

## Other rules
SPEC.md gives no formulas. The owner has settled these:
- The city sets two percentages: of the runoff to retain, and of the sediment to remove. Each outlet has to meet both, and a surplus at one doesn't help another.
- The storm is one volume. Peak flows aren't judged, and a feature fills only once.
- Retained water leaves all of its sediment behind, and a removal rate applies to the treated water that flows on. A table of overall rates has to be converted first, or it gives too much credit.
- A feature whose kind retains exactly 100% has a dry main link. If it has `overflows_to`, its own credit and all that reaches it from upstream follow that link.
- At any other feature, well sited or not, credit from upstream divides as the water does, and the feature's own goes with the treated water. So an outlet that gets only its overflow fails, unless credit from upstream comes with it.
- Credit that reaches one of those other features with no water, since all of it was retained upstream, goes where the first liter would: down the main link, or by the overflow link if the feature can hold nothing.
- A feature is *split* if its two links name different places and its kind doesn't retain 100%. One that's badly sited still fills, up to its storage and what its soil takes, which is nothing at a negative rate. That water is released down the main link with all its sediment, and the rest overflows. In every rule it drains down both links.
- Either of those parts can be a cause, for failing its siting. Where both are causes of one shortfall, the feature is named once, with their sum.
- If a split feature's kind has a drawdown time and its infiltration rate is missing, the plan is refused, naming the feature and that reading.
- Amounts are whole. Runoff and its sediment round to the nearest unit, with halves going up. What a feature lets through, what its soil can take, what an outlet must keep and the main link's share of the credit from upstream all round down.
- Every feature has four readings that come from the plan: `footprint_m2`, `storage_liters`, `storage_depth_mm` and `drainage_area_m2`. They're judged and reported like any other, and a `site` reading of the same name is ignored.
- Its depth is its storage ÷ its footprint, to the nearest millimeter, with halves going up.
- Its drainage area totals the areas from which any chain of links leads to it, each counted once, even if no water flows. A dry main link doesn't count.
- If a condition needs a reading from the plan that's too large to count, the plan is refused, naming the feature and that reading.
- Names have no limits but those below, and a report's size has none.
- A feature grows at its drawn depth. Its new footprint is a multiple of 0.1 m2, above the drawn one, and its storage grows in proportion, rounded down. The readings in its `site` stay.
- A feature's sizes are only those at which it's still well sited, by that size's own footprint, storage and depth. So it stops at the city's largest footprint or storage. "Smallest", "largest" and "next smaller" all choose among those sizes.
- A badly sited feature stays as drawn, even if its only fault is being too small.
- `max_footprint_m2` is a feature's room. A plan is refused, naming the feature, if that's less than its footprint, or if its `site` has a reading of that name. The room changes nothing else in a review. A size too large to count is also beyond its room.
- Sizing first finds full size. From upstream down, each feature that overflows takes the smallest size that treats all that now reaches it, or else the largest in its room. One that treats nothing at any size stays as drawn.
- If full size fails an outlet that passed as drawn, every feature that drains to it is held as drawn, and full size is worked out again.
- If any shortfall at full size blames the kind of a split feature, full size is worked out once more, with all such features held as drawn, again doing no harm. That's used instead if every outlet that passed at the first full size still passes, and another does too. Cutting back and the sections at full size then follow from it. There's no third try.
- If no failing outlet passes at full size, nothing is proposed.
- Otherwise each enlarged feature is cut back as far as it can go while every outlet that passed at full size still passes. The one that gained the most footprint goes first, ties go in the plan's order, and that repeats until nothing changes. Where passing comes and goes with size, any size will do if the next smaller one fails.
- An outlet that fails with the proposed sizes is reported as it is at full size.
- Sizing an ordinary plan of 200 features should take seconds at most. Cutting back keeps its order, with no short cut, even where two features can only shrink by turns and it takes longer.

These are the program's own choices:
- An area may have no size, and a plan that sheds no water passes.
- A reading that's exactly on a condition's `min` or `max` meets it. A negative infiltration rate fails any kind that has a drawdown time.
- Apart from the four readings that come from the plan, siting uses only those in a feature's `site`.
- All the water that reaches a badly sited feature that isn't split shows as bypassed.
- A dry main link still decides the order of the report's rows, where a feature comes before any that either of its links names.
- An outlet that nothing reaches passes.
- Causes are traced upstream only along flows that would miss the requirement by themselves, and not past a feature that makes up for the faults above it. That's one whose treated water and overflow together meet the requirement, and all join up again. It's still named for its own overflow. The report still notes every badly sited or overflowing feature.
- A feature that's limited by its soil is called undersized, even if the soil takes nothing and no size would help. The report says what the soil takes.
- An area is called untreated only if it drains straight to an outlet. Otherwise the features on its way are named.
- A feature's size or site isn't blamed for what its kind can't reduce, such as water for a pond, unless its overflow goes another way.
- Causes are listed largest first, and those whose kind earns too little credit come last.
- A plan is refused if it has no areas, repeats a name, names a surface or a kind that the city lacks, links to anything but a feature or an outlet, drains in a circle, or has amounts that don't fit in 64 bits.
- A name is one line of text with at least one visible character and no control characters. Names are compared exactly.
- A room of zero or less is refused under the feature's name, like any other that's too small.
- A size is too large to count if its footprint in thousandths, its storage or what its soil takes doesn't fit in 64 bits, or if a reading that a condition needs is too large to count.
- A reading is too large to count if it doesn't fit in 64 bits in thousandths. Any condition on it in the feature's kind needs it, even one with only a `min`, or where another condition fails. If several are too large, the refusal names one.
- In holding features as drawn, one that retains 100% drains only where its overflow goes. Any other drains down both links, even one that carries nothing in this storm. All the outlets that one full size harms are dealt with together.
- The second try holds only the blamed features, and not those above them. What the first try held to avoid harm may grow again, unless it still does harm.
- An outlet that fails at full size, but passes once features are cut back, counts as passing and has no section at full size.
