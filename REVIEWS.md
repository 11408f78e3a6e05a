# Reviews

## 2027-01-08, at 91de76b

**No bug found.**

Tried on the built program:
- The given cases, and 60,000 random mixed runs of `fill` with sizes and options up to their limits. None
  panicked, hung, or had a verdict, flag or exit code at odds with its own figures.
- 3,000 random one-product runs, with failed calibrations and overflows, against the build from before
  calibrations were remembered. They printed the same bytes.
- 2,000 random runs of `tune`, with the trials, checks and saved rows compared against `fill`.
- Odd CSV (a BOM, CRLF, quotes, short and long rows, a doubled header or column), and 47 odd names through
  `--save` and `--settings`. Each was read rightly or refused.
- Saving through a link, and to a folder, a pipe, standard output and an input. The largest and smallest seeds.
- A million products ordered twice (8 s, 490 MB), a bottle of 20 million (4 s, 13 MB), and README.md's
  count of wrong passes, which is right.

### For the owner to decide
1. **Two products of the same size are each learned.** With `a,7,7,3` and `b,7,7,3`, the first bottle of `b`
   holds 15 samples and takes 4.7 s, not 1.9 s. The ticket would skip that, but SPEC.md forbids sharing a
   calibration. It's the open question in NOTES.md.
2. **An unlucky calibration now lasts the whole run.** Take `a` of 16 × 16 × 5 mm with a spread of 5, and `b` of
   7 × 7 × 3 mm, and order a bottle of 28 of each in turn, 100 times. With `--seed 208`, the worst of 300, 28
   bottles of `a` pass. The median seed passes 87, and seed 208 passed 88 when each change of product
   meant learning again. The ticket asks for this, and nothing in the report points to the calibration.
   Should a long series of reviews make the counter learn again?
3. **`--save` can destroy an input.** `tune tablets.csv orders.csv --save orders.csv` replaces the orders with
   the settings, says nothing and exits with 0. NOTES.md allows it, but README.md didn't warn of it. Should it
   be refused?
4. **A file that's cut inside its last cell is taken as whole.** A settings row `aspirin 75,80,20,6,12` cut
   to `aspirin 75,80,20,6,1` is filled at a tolerance of 1. Only insisting on a final newline would catch it.
5. **A repeated option replaces the earlier one, even a list.** `tune --fast 60 --fast 80` tries only 80.
6. **A time that ends in exactly 0.05 s may be rounded either way,** so a cost can look 0.1 out. On the demo
   files, `tune --fast 39` gives calcium chew 2 reviews, 24.4 seconds and a cost of 144.3. No choice
   depends on it, and mending it could change what `fill` prints.

Already settled, and still so: chosen settings can pass a wrong bottle. The demo's choice for calcium chew
wrongly passed 3 of 10,000 bottles of 30.
