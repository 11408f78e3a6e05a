# Reviews

## 2027-01-08, at 91de76b

**No bug found.**

Tried on the built program:
- The given cases, and 60,000 random mixed runs of `fill` with sizes and options up to their limits. None
  panicked, hung, or had a verdict, flag or exit code at odds with its own figures.
- 3,000 random one-product runs, with failed calibrations and overflows, against the build from before
  calibrations were remembered. They printed the same bytes.
- 2,000 random runs of `tune`, with the trials, checks and saved rows compared against `fill`.
- Odd CSV (a BOM, CRLF, quotes, short and long rows, a doubled header or column), and 47 odd names through
  `--save` and `--settings`. Each was read rightly or refused.
- Saving through a link, and to a folder, a pipe, standard output and an input. The largest and smallest seeds.
- A million products ordered twice (8 s, 490 MB), a bottle of 20 million (4 s, 13 MB), and README.md's
  count of wrong passes, which is right.

### For the owner to decide
1. **Two products of the same size are each learned.** With `a,7,7,3` and `b,7,7,3`, the first bottle of `b`
   holds 15 samples and takes 4.7 s, not 1.9 s. The ticket would skip that, but SPEC.md forbids sharing a
   calibration. It's the open question in NOTES.md.
2. **An unlucky calibration now lasts the whole run.** Take `a` of 16 × 16 × 5 mm with a spread of 5, and `b` of
   7 × 7 × 3 mm, and order a bottle of 28 of each in turn, 100 times. With `--seed 208`, the worst of 300, 28
   bottles of `a` pass. The median seed passes 87, and seed 208 passed 88 when each change of product
   meant learning again. The ticket asks for this, and nothing in the report points to the calibration.
   Should a long series of reviews make the counter learn again?
3. **`--save` can destroy an input.** `tune tablets.csv orders.csv --save orders.csv` replaces the orders with
   the settings, says nothing and exits with 0. NOTES.md allows it, but README.md didn't warn of it. Should it
   be refused?
4. **A file that's cut inside its last cell is taken as whole.** A settings row `aspirin 75,80,20,6,12` cut
   to `aspirin 75,80,20,6,1` is filled at a tolerance of 1. Only insisting on a final newline would catch it.
5. **A repeated option replaces the earlier one, even a list.** `tune --fast 60 --fast 80` tries only 80.
6. **A time that ends in exactly 0.05 s may be rounded either way,** so a cost can look 0.1 out. On the demo
   files, `tune --fast 39` gives calcium chew 2 reviews, 24.4 seconds and a cost of 144.3. No choice
   depends on it, and mending it could change what `fill` prints.

Already settled, and still so: chosen settings can pass a wrong bottle. The demo's choice for calcium chew
wrongly passed 3 of 10,000 bottles of 30.

## 2027-01-08, at 1d3fe7c

**No bug found.** The code is the same as in the review above, whose six points still stand.

Tried on the built program, where that review didn't look:
- The simulation's tally, which is only tested. In 96,000 bottles of flawless tablets, with the poll and the
  gate's delay at their limits and around the drop time, none passed wrongly. The count equaled `actual`
  unless there was an overflow, an unclear shadow or a gate conflict.
- The tray's throughput and the share of fragments, against figures worked out by hand. They agree.
- Whether a check's seeds just replay the same bottles. No series of three recurred among 45 seeds.
- Odd numbers and durations in options and cells (`7.005`, `"7,5"`, `1.000`, `10%`, `1.5us`), CR-only, UTF-16 and
  Latin-1 files, input from pipes, and the line numbers in refusals. Each was read rightly or refused.
- Thirty saves to one file at once, while `fill` read it. A save that can't be written, an interrupt during
  `tune`, and a closed standard output. The file was always whole, and each failed write gave 3.
- Bottles of 1, 2, 7 and 28, with tablets of 1 to 50 mm, and `tune` on bottles of 1,000.

### For the owner to decide
1. **`tune` can prefer settings because they give up early.** Take `a,17.5,8,6,2,10,0` and 20 bottles of 1,000.
   `tune --fast 60,80,100 --poll 51ms --queue 4` chooses 100, which passes 1 bottle, over 60, which passes 19,
   and exits with 0. At 100, the other 19 overflow and stop short, 17 of them less than half full. Nothing is
   charged for finishing them, and a review (60 s) costs less than a full bottle (113 s at 60). That's the cost
   that was asked for, and `--review-time 120s` chooses 60. Should a short bottle cost more?
2. **From a tolerance of about 20, a lone fragment can pass as a tablet.** README.md's limits name only touching
   halves and very uneven tablets. With `a,7,7,3,2,0,1`, which never touches, and 100,000 bottles of 28,
   the wrong passes are 0 at `--tolerance 12`, 86 at 20, 1,521 at 25 and 3,367 at 30. The report flags each one.
   Should README.md or `--help` warn of it?
