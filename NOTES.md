# Notes

## Open questions
- **How much warmer is "sufficiently warmer"?** The spec gives no number. The board asks for 1.5 °C
  (2.7 °F) between the pole and the buds, and the adviser can set another.
- **Does a dead pole sensor count as the block's dead sensor?** The board says yes, so such a block
  is estimated and never safe, even while its bud sensors work.
- **May a fan be recommended for buds whose temperature is estimated?** The board says yes, since a
  dead sensor shouldn't cost the crop. The air above is never estimated.

## Rules that must always hold
1. I'm only sent to start a fan where a working pole sensor shows that the air above is
   sufficiently warmer. Where it does, and the buds are heading for trouble, I am sent.
2. A block with a dead sensor is marked as estimated, and is never called safe.
3. A minute below a threshold is counted once, however many sensors report it.
4. The block with the least time left is at the top, and no block is missing from the board.
5. If I leave when the board says, I reach every machine in time, even when several fall due
   together.
6. If the board is stopped and started again, it shows the same night, with all that I told it.
