# Notes

## Open questions
- **What are the real machine's figures?** The spec gives none. Here the tray runs at up to 400 mm/s, and the chance of touching goes with the square of its speed. Pieces pass the beams at 1 m/s, give or take 2%, and the gate is 60 mm below. A fragment is 20% to 80% of a tablet, so smaller chips aren't simulated. The figures are in src/machine.stet and src/sim.
- **Is an occasional wrong pass acceptable?** Here it happens even on the default settings, when touching fragments add up to a tablet's duration and area (README.md has the rate). The simulation flags it, but a real counter couldn't. Ruling it out would take a sensor that sees the notch between two pieces, or a check by weight.
- **Do overlapping tablets shade each other?** Here they don't: their lengths overlap, but their areas add up in full. If real ones lose area, more pairs would go for review than this shows.
- **Does shutting the real gate cancel an opening that's still to come?** Here it does. An overflow just after learning relies on that. A timer that made both moves would leave the gate open for the next bottle, and the firmware would have to withdraw the opening itself.
- **Should a closed pipe count as lost output?** Here `| head` gives the usual 141, and not 3.
- **Do the tablets that the counter learns from go in the first bottle?** Here they don't. They fall with the gate shut, so a fragment among them isn't held against the bottle.
- **Does a doubtful shadow matter if the gate held it back?** Here it does. The spec says "no shadow was doubtful", so every shadow after the learning ones can send the bottle for review.
- **Where do held tablets go?** Here they go back to stock, and never into the next bottle.

## Rules that must always hold
1. A bottle passes only when its count equals the order and no shadow was doubtful.
2. A suspected fragment sends the bottle for review, and is never counted as a tablet.
3. An overflowed event queue sends the bottle for review. No edge is lost unnoticed.
4. Calibration from one product is never used for another.
5. A tablet is counted only if it's sure to get past the gate, and one that might go either way is a doubt.
6. The feed never speeds up as the target nears. It stays off once the order is reached, the queue overflows or a calibration fails.
7. Handling edges takes the same memory however many there are.
8. Each shadow after learning is judged just once, and the count never goes down.
9. The tablets that are learned from never reach the bottle, and no move of the gate changes where a judged piece lands.
10. A passed bottle that holds a fragment, or the wrong number of whole tablets, is flagged and fails the run.

## Other rules
- The counter keeps one calibration, so it learns again at every change of product, even back to an earlier one. Names that differ in any way but surrounding spaces are different products.
- Learning takes the median shadow. It fails unless two thirds of the samples match that, and its duration is within 15% of what the product's length predicts. The bottle then goes for review empty, and the next one tries again.
- An overflow stops the feed, so that bottle is usually short. After a doubtful shadow, filling goes on.
- A garbled edge or an overflow sends the bottle for review even if it comes during learning.
- The tolerance is a share of one tablet, however many are touching. A shadow with the area of four or more is always unclear.
- A bottle's seconds include learning, and waiting for the tray and the gate to come to rest.
- The hopper never runs out.
- Both files are checked before any bottle is filled. An unknown or missing column, or a product that's listed twice among the sizes, is refused. A full header with no rows is accepted.
