# Reviews

## 2027-01-08, of 66d31be
I found no bug in the program. One sentence of README.md was misleading, which is the first item for the owner.

### What I tried
- 20,000 random plans of up to six features, with `--size`, against a model of my own that follows README.md and NOTES.md. They had split links, kinds that retain 99.99% and 100%, and limits on footprint and depth. Every flow, verdict, exit code and full-size section matched, and none of the 2,043 proposals was oversized. The model doesn't cover causes, for which I read the code and a few reports.
- About 120 odd files: readings on a bound, the largest numbers, repeated keys, names in several scripts, circles, other encodings, and a file cut short or doubled. Also odd command lines, and a closed output. Each was judged rightly or refused.
- Speed: about 24,000 random plans of 200 features, and a tree of 200,000, which is reviewed and sized in 9 s.
- The library, from another project: README.md's sample, and a proposed plan saved as JSON and reviewed again.

### For the owner to decide
The program follows its rules in each of these, but each could hurt a user. Unless it says otherwise, the city is examples/city.json, with a kind `tank` that retains 100% and has no conditions.

1. **A room that's written inside `site` is ignored without a word.** README.md read as if it belonged there: "A feature's `site` holds … It may give `max_footprint_m2`". In examples/plan.json, put `"max_footprint_m2": 21` in the back garden's `site`. `--size` then says PASS, and enlarges it to 40 m2. With the same field beside `footprint_m2`, it says FAIL. The next commit corrects README.md. Should such a plan also be refused?
2. **A surplus can still be moved to an outlet that gets only untreated runoff.** 800 m2 of pavement drains to an 18,000 L tank, and 200 m2 straight to the creek. The tank drains to a well-sited pond that stores 1 L, which drains to the creek and overflows to the sewer. The plan passes, with exit code 0. No water reaches the pond, and without the tank all but one of its liters would go to the sewer. This follows from "credit goes where the first liter would", but it's the harm that the rule on dry links was meant to stop. A kind that retains 99.99% allows the same with no pond: send 400 m2 to a 9,000 L one that drains to the creek and overflows to the sewer, and 80 m2 straight to the creek.
3. **Rounding can pass a plan that's cut into tiny parts,** as README.md warns. 120 m2 of untreated pavement passes if it's entered as 6,000 areas of 0.02 m2. 500 one-liter swales that each get a liter pass, where one 500 L swale fails.
4. **Sizing can be slow in more plans than README.md says.** It names two features that spill to each other's *outlet*, but one outlet will do. I gave two ponds a lot each, and had each drain to its own tank and spill to the other's, above a series of 196 ponds that can't grow. That takes 1 s for lots of 10,000 m2, and 12 s for 100,000 m2. Among the random plans of 200 features, the slowest took 4 s with lots of up to 3,000 m2, 10 s with up to 10,000 m2, and 40 to 50 s with up to 100,000 m2. In each of those, every feature's overflow link was drawn at random. Do such plans count as ordinary?
5. **An outlet named `creek: PASS` prints as `Outlet creek: PASS: FAIL`,** as README.md warns. The exit code is right.
