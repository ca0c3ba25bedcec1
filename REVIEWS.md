# Reviews

## 2027-01-08, of 66d31be
I found no bug in the program. One sentence of README.md was misleading, which is the first item for the owner.

### What I tried
- 20,000 random plans of up to six features, with `--size`, against a model of my own that follows README.md and NOTES.md. They had split links, kinds that retain 99.99% and 100%, and limits on footprint and depth. Every flow, verdict, exit code and full-size section matched, and none of the 2,043 proposals was oversized. The model doesn't cover causes, for which I read the code and a few reports.
- About 120 odd files: readings on a bound, the largest numbers, repeated keys, names in several scripts, circles, other encodings, and a file cut short or doubled. Also odd command lines, and a closed output. Each was judged rightly or refused.
- Speed: about 24,000 random plans of 200 features, and a tree of 200,000, which is reviewed and sized in 9 s.
- The library, from another project: README.md's sample, and a proposed plan saved as JSON and reviewed again.

### For the owner to decide
The program follows its rules in each of these, but each could hurt a user. Unless it says otherwise, the city is examples/city.json, with a kind `tank` that retains 100% and has no conditions.

1. **A room that's written inside `site` is ignored without a word.** README.md read as if it belonged there: "A feature's `site` holds … It may give `max_footprint_m2`". In examples/plan.json, put `"max_footprint_m2": 21` in the back garden's `site`. `--size` then says PASS, and enlarges it to 40 m2. With the same field beside `footprint_m2`, it says FAIL. The next commit corrects README.md. Should such a plan also be refused?
2. **A surplus can still be moved to an outlet that gets only untreated runoff.** 800 m2 of pavement drains to an 18,000 L tank, and 200 m2 straight to the creek. The tank drains to a well-sited pond that stores 1 L, which drains to the creek and overflows to the sewer. The plan passes, with exit code 0. No water reaches the pond, and without the tank all but one of its liters would go to the sewer. This follows from "credit goes where the first liter would", but it's the harm that the rule on dry links was meant to stop. A kind that retains 99.99% allows the same with no pond: send 400 m2 to a 9,000 L one that drains to the creek and overflows to the sewer, and 80 m2 straight to the creek.
3. **Rounding can pass a plan that's cut into tiny parts,** as README.md warns. 120 m2 of untreated pavement passes if it's entered as 6,000 areas of 0.02 m2. 500 one-liter swales that each get a liter pass, where one 500 L swale fails.
4. **Sizing can be slow in more plans than README.md says.** It names two features that spill to each other's *outlet*, but one outlet will do. I gave two ponds a lot each, and had each drain to its own tank and spill to the other's, above a series of 196 ponds that can't grow. That takes 1 s for lots of 10,000 m2, and 12 s for 100,000 m2. Among the random plans of 200 features, the slowest took 4 s with lots of up to 3,000 m2, 10 s with up to 10,000 m2, and 40 to 50 s with up to 100,000 m2. In each of those, every feature's overflow link was drawn at random. Do such plans count as ordinary?
5. **An outlet named `creek: PASS` prints as `Outlet creek: PASS: FAIL`,** as README.md warns. The exit code is right.

## 2027-01-08, of d5785e6
I found no bug in the program. I looked where the review above didn't, and its five cases are still open.

### What I tried
- Causes: 20,000 random plans of up to 30 features, against a model of my own that follows README.md and NOTES.md. All their shortfalls and causes matched, in name, reason, amount and order, and no kind was blamed that meets the requirement. Shuffling a plan's lists changed no figure or cause.
- The sizes that are chosen: 6,000 plans of up to eight features, against a model that tries every size in the ticket's order. All 1,463 proposals matched exactly, as did the causes at full size, and the other plans rightly got none.
- 60,000 small plans with `--size`, with numbers of every magnitude up to 64 bits. None crashed or took 5 s. I didn't check their figures.
- Speed on plans shaped like real sites: 4,000 of 200 features, with lots of up to 10,000 m2, whose overflow rejoins, skips a feature, goes to one nearby or goes to the sewer. The slowest was sized in 0.2 s. README.md's figures for a series of 2,000 hold.
- Files reached through links and pipes, a plan replaced during 1,000 runs, a full disk, a circle of 100,000 features, and odd ways to write a number. Each was judged rightly or refused.
- I ran all of this through the command, and didn't call the library from another project.

### For the owner to decide
The program follows README.md and NOTES.md in each of these, but each could hurt a user. The city is examples/city.json, and the areas are pavement. Features are 300 mm deep and well sited, on soil that takes 25 mm an hour, unless it says otherwise.

1. **Leaving out a reading can turn a failing plan into a passing one.** 400 m2 drains to a 9,000 L pond, which drains to the creek and overflows to a 9,000 L rain garden. That drains to the creek too. The pond takes the whole storm, the garden gets nothing, and the plan fails, 4,500 L short. Delete the pond's `building_setback_m`, and the plan passes, with exit code 0. The garden is then credited with retaining 7,200 L that would never reach it once the pond is built. The report does say that the pond earns no credit. This follows from "All the water that reaches a badly sited feature leaves by its overflow link", which is the program's own choice. Should such a feature still fill first, and send that water down its main link untreated?
2. **The first cause can be a feature that it's harmful to enlarge, and `--size` then misses an easy cure.** 800 m2 drains to a 1,500 L swale, which drains to the creek and overflows to a 6,000 L rain garden. That drains to the creek too. Both shortfalls begin with "swale is undersized". `--size` proposes nothing, and blames only the swale's kind, which reads as if no sizes would do. Yet the plan passes with the garden alone enlarged to 46.9 m2, and `--size` finds that if the swale is given no room. With a 55 m2 garden it passes, and fails again once the swale takes the whole storm. README.md gives this limit, but a weak feature that spills to a better one is an ordinary layout. Should the output warn of it?
3. **Other limits on a feature's own figures still rest on what the applicant types.** Add `{ "measurement": "storage_liters", "max": 5000 }` to the rain garden's conditions, and drain 400 m2 to one. A 9,000 L garden passes if its `site` says `"storage_liters": 5000`. A 3,000 L one with a true reading gets "Sizing: PASS" at 7,590 L, which is over the limit. Likewise, a `drainage_area_m2` of at most 200 is met by typing 200, though the plan drains 400 m2 there. It's the harm that the last ticket stopped for footprint and depth. Should these two come from the plan as well?
4. **A feature that's held as drawn is still called undersized at full size, with no word that it was held.** 800 m2 drains to a 300 L swale, which drains to the sewer and overflows to a 3,000 L rain garden with no room, above the creek. 100 m2 more drains to that garden, and 100 m2 to another of 3,000 L, above the sewer. The creek's section at full size begins with "swale is undersized", though the swale's room has no limit. Nothing says that enlarging it would fail the sewer.

## What the owner decided
The first review's case 1 and the second review's cases 1 to 3 have been mended. The other cases stand as built, and are among README.md's limits.
