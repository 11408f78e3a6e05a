# Notes

## Rules that must always hold
1. A bottle passes only when its count equals the order, no shadow was doubtful and the event queue never overflowed. No edge is lost unnoticed.
2. Each shadow after learning is judged just once, and the count never goes down. A suspected fragment is a doubt, and is never counted as a tablet.
3. A tablet is counted only if it's sure to get past the gate, and one that might go either way is a doubt. No move of the gate changes where a judged piece lands, and the tablets that are learned from never reach the bottle.
4. No bottle is filled on another product's calibration or settings, or on a calibration that failed or was left unfinished.
5. The feed never speeds up as the target nears. It stays off once the order is reached, the queue overflows or a calibration fails.
6. Handling edges takes the same memory however many there are.
7. A passed bottle that holds a fragment, or the wrong number of whole tablets, is flagged. It fails a run of `fill`. In `tune`, settings that give one, in a product's trial or check, are never chosen or saved for that product.
8. Each trial's figures are those that `fill` gives on just that product's orders, whatever else is tried. Its cost is exactly its seconds, plus its reviews, plus README.md's charge for its short bottles, however large that is.
9. Every printed time or cost is the true one to the nearest tenth, with a half going up.
10. No run changes the file of sizes or the file of orders.

## Other rules

### Input
- Every file is checked before any bottle is filled. An unknown or missing column, or a product that's listed twice among the sizes or the settings, is refused. A full header with no rows is accepted, and a file needs no final newline.
- Names that differ in any way but surrounding spaces are different products.
- Every row of a settings file is checked, even for a product that isn't ordered. It's refused if a value is outside its option's limits, its product has no sizes, or its slow ends up above its fast.
- The command line's own `--slow` can't be above its `--fast`, even if a settings file replaces them for every product.

### Learning
- A product is learned on its own settings. If that fails, the bottle goes for review empty.
- The tablets that are learned from fall with the gate shut, so a fragment among them isn't held against the bottle. A garbled edge or an overflow during learning does send it for review.
- An overflow doesn't cut learning short if all the samples were queued before the first edge was lost.

### Filling
- The tolerance is a share of one tablet, however many are touching. A shadow with the area of four or more is always unclear.
- Every shadow after learning can send the bottle for review, even if the gate held it back. After a doubtful one, filling goes on. An overflow stops the feed, so that bottle is usually short.
- Shutting the gate cancels an opening that's still to come. An overflow just after learning relies on that.
- A bottle's seconds include learning, and waiting for the tray and the gate to come to rest.
- The hopper never runs out. Held tablets go back to stock, and never into the next bottle.
- The tray runs at up to 400 mm/s, and the chance of touching goes with the square of its speed. Pieces pass the beams at 1 m/s, give or take 2%, and the gate is 60 mm below. These figures are in src/machine.stet and src/sim.

### Tuning
- Each list is sorted and loses its repeats. Products are tried in the order in which they're first ordered. Fast varies slowest, then slow, slow-at and tolerance, and combinations with slow above fast are skipped.
- Costs are compared unrounded. Checks add nothing to the printed figures.
- `tune` refuses a list with an empty or out-of-range item, lists that leave no combination, and a check that would exceed the largest seed, even if nothing is ordered.
- The table's columns are as wide as their widest cell or heading. No number has commas, in the table or in the line below it.

### Saving
- With no choices, `--save` leaves just the header in its file.
- Its path is compared with the inputs again just before saving. If it has come to lead to one, or can't be looked at, that's a failed save.
- The table is printed even if the save fails, and the file is saved even if the table is lost. Either gives 3.
