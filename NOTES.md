# Notes

## Rules that must always hold
1. A bottle passes only when its count equals the order and no shadow was doubtful.
2. A suspected fragment sends the bottle for review, and is never counted as a tablet.
3. An overflowed event queue sends the bottle for review. No edge is lost unnoticed.
4. Calibration from one product is never used for another.
5. A tablet is counted only if it's sure to get past the gate, and one that might go either way is a doubt.
6. The feed never speeds up as the target nears. It stays off once the order is reached, the queue overflows or a calibration fails.
7. Handling edges takes the same memory however many there are.
8. Each shadow after learning is judged just once, and the count never goes down.
9. The tablets that are learned from never reach the bottle, and no move of the gate changes where a judged piece lands.
10. A passed bottle that holds a fragment, or the wrong number of whole tablets, is flagged. It fails a run of `fill`, and counts as wrong in `tune`.
11. Settings that wrongly passed one of a product's bottles, in its trial or check, are never chosen or saved for it.
12. Each trial's figures are those that `fill` gives on just that product's orders, whatever else is tried.
13. No bottle is filled on another product's settings.
14. A failed or unfinished calibration is never used for any bottle.
15. A run that orders only one product prints exactly what it did when the counter kept just one calibration, apart from rule 18's rounding.
16. No run changes the file of sizes or the file of orders.
17. Every trial's cost is exactly its seconds, plus its reviews, plus README.md's charge for its short bottles, however large that is.
18. Every printed time or cost is the true one to the nearest tenth, with a half going up.

## Other rules
- Each product's calibration is remembered until the run ends, however many there are, and even if it's an unlucky one or the bottle that learned it goes for review. That product's later bottles skip learning, whatever came in between. Each of `tune`'s trials, and each seed of a check, is a run of its own.
- Names that differ in any way but surrounding spaces are different products, and are learned separately, whatever their sizes.
- A calibration that fails, or that an overflow cuts short, leaves nothing to remember, and the others stay. An overflow doesn't cut it short if all the samples were queued before the first edge was lost.
- Learning takes the median shadow. It fails unless two thirds of the samples match that, and its duration is within 15% of what the product's length predicts. The bottle then goes for review empty, and that product's next one tries again.
- An overflow stops the feed, so that bottle is usually short. After a doubtful shadow, filling goes on.
- A garbled edge or an overflow sends the bottle for review even if it comes during learning.
- The tolerance is a share of one tablet, however many are touching. A shadow with the area of four or more is always unclear.
- A bottle's seconds include learning, and waiting for the tray and the gate to come to rest.
- The hopper never runs out.
- The tablets that are learned from fall with the gate shut, so a fragment among them isn't held against the first bottle.
- Every shadow after the learning ones can send the bottle for review, even if the gate held it back.
- Held tablets go back to stock, and never into the next bottle.
- Shutting the gate cancels an opening that's still to come. An overflow just after learning relies on that.
- The tray runs at up to 400 mm/s, and the chance of touching goes with the square of its speed. Pieces pass the beams at 1 m/s, give or take 2%, and the gate is 60 mm below. These figures are in src/machine.stet and src/sim.
- Every file is checked before any bottle is filled. An unknown or missing column, or a product that's listed twice among the sizes or the settings, is refused. A full header with no rows is accepted, and a file needs no final newline.

### Tuning
- Each list is sorted and loses its repeats. Products are tried in the order in which they're first ordered. Fast varies slowest, then slow, slow-at and tolerance, and combinations with slow above fast are skipped.
- Costs are compared unrounded, and a tie goes to the earlier line. Checks add nothing to the printed figures.
- `tune` refuses a list with an empty or out-of-range item, lists that leave no combination, and a check that would exceed the largest seed, even if nothing is ordered.
- The table's columns are as wide as their widest cell or heading. No number has commas, in the table or in the line below it.
- `--save` replaces its file whole or not at all, with a row for each choice. With no choices, it leaves just the header.
- A `--save` path is compared with the inputs again just before saving. If it has come to lead to one, or can't be looked at, that's a failed save.
- The table is printed even if the save fails, and the file is saved even if the table is lost. Either gives 3.

### Filling with a settings file
- A product uses its row's values for learning too.
- Every row is checked, even for a product that isn't ordered. It's refused if a value is outside its option's limits, its product has no sizes, or its slow ends up above its fast.
- The command line's own `--slow` still can't be above its `--fast`, even if the file replaces them for every product.
