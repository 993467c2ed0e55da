# Notes

## Open questions about the spec
- **Does the peddler count as something that stays still?** The spec says "anything", so she does. If
  she winters on ground that changes country, she and her pack change country free of duty.
- **How much of next spring can be known?** Bend, soil and roots can all be inspected, but the height
  of the flood can't. It's one of three, and the player can see what each of the three would do.
- **How does a game end?** The spec doesn't say. It lasts ten summers, and the score is her purse.

## Rules that must always hold
1. The river is always one unbroken channel, from the west edge of the map to the east.
2. Every dry cell is in exactly one kingdom, and I can't get from one to the other without wading.
3. I pay duty only on what I carry across, and I always pay it on that. Whatever changes country by
   staying still is free.
4. Goods that I leave stay where I left them, unless the water takes that ground. No crate appears
   or vanishes in any other way, except by my buying or selling it.
5. A bank gives way only for reasons that I can inspect: its bend, its soil and its roots. Roots
   never make it weaker, and the spring does just what its forecast showed.
6. I never owe coins or days, and something that I'm refused costs me nothing.
