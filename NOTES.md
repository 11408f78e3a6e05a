# Notes

## Open questions
- **Do the tablets that the counter learns from go in the first bottle?** Here they don't. They fall with the gate shut, so a fragment among them isn't held against the bottle.
- **Does a doubtful shadow matter if the gate held it back?** Here it does. The spec says "no shadow was doubtful", so every shadow after the learning ones can send the bottle for review.
- **Where do held tablets go?** Here they go back to stock, and never into the next bottle.

## Rules that must always hold
1. A bottle passes only when its count equals the order and no shadow was doubtful.
2. A suspected fragment sends the bottle for review, and is never counted as a tablet.
3. An overflowed event queue sends the bottle for review. No edge is lost unnoticed.
4. Calibration from one product is never used for another.
5. A tablet is counted only if it's sure to get past the gate, and one that might go either way is a doubt.
6. The feed never speeds up as the target nears, and is off once the order is reached.
7. Handling edges takes the same memory however many there are.
