# Notes

## Open questions
SPEC.md gives no formulas. These are the answers that the program uses, for the owner to confirm.
- **What must an outlet achieve?** The city sets two percentages: of the runoff to retain, and of the sediment to remove. Each outlet has to meet both, and a surplus at one doesn't help another.
- **Is the storm a volume or a flow over time?** One volume. Peak flows aren't judged, and a feature fills only once.
- **Does a removal rate include the sediment in retained water?** No. Retained water leaves all of its sediment behind, and the rate applies to the treated water that flows on. A table of overall rates has to be converted first, or it gives too much credit.
- **Which way do fractions go?** To the plan, by less than a liter or a milligram at each rounding. Otherwise ponds rated at 80% would miss an 80% requirement by a milligram.

## Rules that must always hold
1. Water retained and water discharged add up exactly to the runoff, in whole liters. Sediment adds up too, in whole milligrams.
2. A feature that fails its siting conditions earns no credit.
3. Features in a series can remove only the sediment that actually reaches them.
4. A feature is credited only for the water that it can really treat. The rest bypasses it, and keeps its sediment.
5. An outlet passes exactly when it meets both requirements, and a plan passes only when every outlet does.
6. Every shortfall names at least one cause, and never blames anything that doesn't drain to that outlet.
