# Notes

## Open questions
SPEC.md gives no formulas. These are the answers that the program uses, for the owner to confirm.
- **What must an outlet achieve?** The city sets two percentages: of the runoff to retain, and of the sediment to remove. Each outlet has to meet both, and a surplus at one doesn't help another.
- **Is the storm a volume or a flow over time?** One volume. Peak flows aren't judged, and a feature fills only once.
- **Does a removal rate include the sediment in retained water?** No. Retained water leaves all of its sediment behind, and the rate applies to the treated water that flows on. A table of overall rates has to be converted first, or it gives too much credit.
- **Who gets the credit when a feature overflows to a second outlet?** Credit from upstream divides as the water does, and the feature's own goes with the treated water. So an outlet that gets only overflow fails, unless credit from upstream comes with it.
- **Which way do fractions go?** To the plan, in what a feature lets through and what an outlet must keep. Otherwise ponds rated at 80% would miss an 80% requirement by a milligram. The alternative is to carry fractions, and round only in the report. That would end both of these:
  - Roundings add up in a plan that's cut into very small parts. Areas that each shed under half a liter count as nothing, so any number of them pass untreated. A 1 L swale rated at 40% retains its whole liter, so 500 of them retain 500 L where one 500 L swale retains 200.
  - Where water divides, the main link's share of the credit rounds down. Three 40% swales that each take 1,000 L, and then send 151 L to one outlet through a pond, leave it 1 L short of a 40% requirement that it meets exactly.
- **Should names be limited further?** The report prints them as they are, so a plan can name an outlet `creek: PASS`, or give an unused outlet a name that looks like a failing one's. The first line and the exit code can't be imitated. The alternative is a small alphabet, or numbering the outlets in the report.
- **Should a report's size be limited?** It isn't. Every outlet lists all of its causes, so 2,000 undersized ponds in a series, each with its own outlet, make a 100 MB report. So does one name of 50,000 letters among 2,000 areas, since it widens every row. The alternative is to list only the largest causes, and to limit a name's length.

## Rules that must always hold
1. Water retained and water discharged add up exactly to the runoff, in whole liters. Sediment adds up too, in whole milligrams. The outlets are credited just once with what the features keep.
2. A feature that fails its siting conditions earns no credit.
3. Features in a series can remove only the sediment that actually reaches them.
4. A feature is credited only for the water that it can really treat. The rest bypasses it, and keeps its sediment.
5. An outlet passes exactly when it meets both requirements, and a plan passes only when every outlet does.
6. Every shortfall names at least one cause, and never blames anything that doesn't drain to that outlet.
7. An outlet's credit, runoff and causes come only from the features and areas that drain to it. The main link of a feature that retains 100% counts as draining there only if its overflow goes there too.
8. If such a feature has `overflows_to`, pointing its `drains_to` at any other valid place changes no amount, verdict or cause.

## Other rules
- An area may have no size, and a plan that sheds no water passes.
- Runoff and its sediment round to the nearest unit, with halves going up. What a feature lets through, what its soil can take and what an outlet must keep all round down.
- A reading that's exactly on a condition's `min` or `max` meets it. A negative infiltration rate fails any kind that has a drawdown time.
- Siting uses only the readings in the plan. If a city limits something such as the area that drains to a feature, the plan has to give that as a reading.
- All the water that reaches a badly sited feature leaves by its overflow link.
- Credit that reaches a feature with no water, since all of it was retained upstream, goes where the first liter would: down the main link, or by the overflow link if the feature can treat nothing or its kind retains 100%.
- A dry main link still decides the order of the report's rows, where a feature comes before any that either of its links names.
- An outlet that nothing reaches passes.
- Causes are traced upstream only along flows that would miss the requirement by themselves, and not past a feature that makes up for the faults above it. That's one whose treated water and overflow together meet the requirement, and all join up again. It's still named for its own overflow. The report still notes every badly sited or overflowing feature.
- A feature that's limited by its soil is called undersized, even if the soil takes nothing and no size would help. The report says what the soil takes.
- An area is called untreated only if it drains straight to an outlet. Otherwise the features on its way are named.
- A feature's size or site isn't blamed for what its kind can't reduce, such as water for a pond, unless its overflow goes another way.
- Causes are listed largest first, and those whose kind earns too little credit come last.
- A plan is refused if it has no areas, repeats a name, names a surface or a kind that the city lacks, links to anything but a feature or an outlet, drains in a circle, or has amounts that don't fit in 64 bits.
- A name is one line of text with at least one visible character and no control characters. Names are compared exactly.
