# Notes

## Open questions about the spec
- The spec gives no counts. Here a leader's rally needs 5 sneezes and anyone else's needs 11. The field study found about 3 and 10, but three lumps hardly fold.
- "Keeping its area" is taken to mean the area that a lump covers on the table. The table is seen at a slant, which shortens every lump alike.

## Rules that must always hold
1. There's one lump for each sneeze, in the order of the sneezes, and it carries its sneezer's whorl.
2. Every lump covers the same area, however it's squashed, and lumps don't pass through each other or the ring.
3. The ring splits exactly when the needed count is reached. A failed rally sits half filled, and only the day's last rally succeeds.
4. A leader's rally has a smaller ring, and needs fewer sneezes, than anyone else's.
5. No two dogs of a pack have the same whorl.
6. A plotter can draw all of it: only strokes, in a few pens, on the paper, and none where clay is in front.
7. The same seed gives the same drawing.

## Other rules
- A pack has 6 to 8 dogs, of which two lead. A day has 3 or 4 rallies, and always shows both sizes of ring.
- The proposer sneezes first. A dog may sneeze more than once, and then its trails run together.
- Only the dogs that sneezed in the last rally are drawn running.
- The SVG's description tells the day in words.
- A wrong option exits with 2, and output that can't be written exits with 1.
