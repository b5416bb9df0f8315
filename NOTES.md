# Notes

## Open questions about the spec
- The spec gives no counts. Here a leader's rally needs 5 sneezes and anyone else's needs 11. The field study found about 3 and 10, but three lumps hardly fold.
- "Keeping its area" is taken to mean the area that a lump covers on the table. The table is seen at a slant, which shortens every lump alike.
- The spec doesn't say how much of a whorl has to show for it to be read. Rules 1 and 2 set the limits. The worst of some 2,000 days had 72% of a whorl's middle in view, and the worst neck of some 9,000 was 37%. A day that broke a limit would stop with 101, and nothing proves that there's none. Should it be drawn anyway?
- Should the order of the votes be readable from the clay alone? In a full ring the lumps press on each other about equally, so the order is given by red numbers beside the dogs. Numbering the lumps would be exact, but would cover part of each whorl.
- Does every day have to fit A2? One of four rallies is 760 mm wide. It could be shrunk, which would darken its hatching, or every day could have three.
- May one dog hide part of another? With eight around a small ring, an ear can be in front of a neighbor's paw or tail. Smaller dogs or a smaller pack would avoid that.

## Rules that must always hold
1. There's one lump for each sneeze, in the order of the sneezes, and it carries its sneezer's whorl, whose middle stays at least half in view.
2. Every lump covers the same area, however it's squashed, and has no neck under a third of its round width. Lumps don't pass through each other or the ring, and stay inside it, though they may slump into a split ring's gap.
3. The ring splits exactly when the needed count is reached. A failed rally sits half filled, and only the day's last rally succeeds.
4. A leader's rally has a smaller ring, and needs fewer sneezes, than anyone else's.
5. No two dogs of a pack have the same whorl or the same name.
6. A plotter can draw all of it: only strokes, in a few pens, on the paper, and none where clay is in front. Nothing is hidden by a thing that's behind it, or that's hidden itself.
7. The same seed gives the same drawing.
8. The captions, the labels, the key and the SVG's description tell the day that's drawn.

## Other rules
- A pack has 6 to 8 dogs, of which two lead. A day has 3 or 4 rallies, and always shows both sizes of ring.
- The proposer sneezes first. A dog may sneeze more than once, and then its trails run together.
- Only the dogs that sneezed in the last rally are drawn running.
- A trail hides the clay, the shadows and the trails that it passes over. A paw print hides any trail or shadow that it meets.
- A sneeze's spray and a lump's skid marks are loose lines, which hide nothing.
- A wrong option exits with 2, and output that can't be written exits with 1. A closed pipe ends it quietly with 141.
