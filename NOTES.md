# Notes

## Open questions
None.

## Rules that must always hold
1. There's one lump for each sneeze, in the order of the sneezes, and it carries its sneezer's whorl, whose middle stays at least half in view.
2. Every lump covers the same area of the table, however it's squashed, and has no neck under a third of its round width. Lumps don't pass through each other or the ring, and stay inside it, though they may slump into a split ring's gap.
3. The ring splits exactly when the needed count is reached. A failed rally sits half filled, and only the day's last rally succeeds.
4. A leader's rally has a smaller ring, and needs fewer sneezes, than anyone else's.
5. No two dogs of a pack have the same whorl or the same name. Names that differ only in their capitals are the same.
6. A plotter can draw all of it: only strokes, in a few pens, on the paper, and none where clay is in front. Nothing is hidden by a thing that's behind it, or that's hidden itself.
7. The same seed and names give the same drawing on the same paper. Paper never changes a seed's day: its dogs, its votes or its lumps' shapes. Names change no vote, rank, whorl or lump, nor the scale.
8. The captions, the labels, the key and the SVG's description tell the day that's drawn. A dog has one name throughout them, and in the plan.
9. Trimmed and joined, the sheets are the drawing that one sheet with the same area inside its border would get, with no line lost, doubled or moved.
10. The drawing never enters a sheet's 10 mm border, and is never stretched.
11. The only files written are the one that `--out` names, or its sheets.
12. At every scale, and with any names, a reader can tell whose each label, face, whorl and trail is. Edge to edge, a label is at least twice as far from every other dog as from its own. Only where there's no room for that, a short black line joins it to its dog, and crosses no other dog and no lettering.

## Other rules
- A pack has 6 to 8 dogs, of which two lead. A day has 3 or 4 rallies, and always shows both sizes of ring.
- `--leaders` takes one or two names of 2 to 8 letters from A to Z, for the leaders in the key's order. The description and the plan spell them as typed. Every other dog keeps the seed's name for it, unless a leader was given that.
- `--leaders` is refused if it's given more than once, even with the same names, and the refusal shows the form NAME,NAME. Any other option takes its last value.
- The proposer sneezes first. A dog may sneeze more than once, and then its trails run together.
- A lying dog may hide a neighbor's paw or tail, but no part of its eyes, snout or nose. One that would lays its ears back and lowers its head, no more than it has to.
- A label's line is straight, at least 2.5 mm long, and crosses only bare table and shadows. A runner's label keeps the same rule as a lying dog's. A label may sit over its own dog's tail. Chosen names can move other dogs' labels, to make room.
- Only the dogs that sneezed in the last rally are drawn running. Each has its name beside it, with nothing drawn over that, and no other dog's trail or paw prints touch it.
- A trail is unbroken until it frays, except where something that's drawn passes over it. It stays narrow below the ring until it has room to spread, or for at most 74 mm at full size.
- A trail hides the clay, the shadows and the trails that it passes over, but only under its threads and half their spacing to either side. A paw print hides any trail or shadow that it meets.
- A sneeze's spray and a lump's skid marks are loose lines, which hide nothing.
- The page is centered in the area inside the sheets' borders, at the largest whole percent that fits, from 50 to 150. Paper is never turned.
- Pens keep their widths at every scale, and hatching and the trails' threads keep about the same spacing on paper. Whorls gain or lose ridges, but stay distinct and match the key. A whorl covers all of its lump, and of its print in the key.
- No lettering is under 1.5 mm tall, or touches other lettering.
- With several sheets, a border holds only black trim marks and the sheet's row and column, at least 3 mm from the paper's edge. A single sheet's border is bare.
- Trim marks are whole lines, a pen's width outside the cut. With marks at the corners alone, nearly empty sheets would break the limit on travel.
- The pen travels at most half as far in the air, between strokes, as it draws. That's a total over all of a drawing's sheets, so one very small sheet with little on it may go over.
- A refusal exits with 2, names the option that's wrong or missing, and writes nothing. `--plan` refuses the same paper, sheets and names as drawing does.
- Output that can't be written exits with 1, and a sheet that can't be saved is named. The sheets before it stay saved, and those after it aren't tried. A closed pipe ends it quietly with 141.
