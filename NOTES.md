# Notes

## Rules that must always hold
1. There's one lump for each sneeze, in the order of the sneezes, and it carries its sneezer's whorl, whose middle stays at least half in view.
2. Every lump covers the same area of the table, however it's squashed, and has no neck under a third of its round width. Lumps don't pass through each other or the ring, and stay inside it, though they may slump into a split ring's gap.
3. The ring splits exactly when the needed count is reached. A failed rally sits half filled, and only the day's last rally succeeds.
4. A leader's rally has a smaller ring, and needs fewer sneezes, than anyone else's.
5. No two dogs of a pack have the same whorl or the same name, and names that differ only in their capitals are the same. At every scale, and with any names, a reader can tell whose each face, whorl and trail is.
6. A plotter can draw all of it: only strokes, in a few pens, on the paper, and none where clay is in front. Nothing is hidden by a thing that's behind it, or that's hidden itself.
7. The same seed and names give the same drawing on the same paper. Neither paper nor names change a day's votes, ranks, whorls or lumps. Paper changes no dog's name, and names don't change the scale.
8. The captions, the labels, the key and the SVG's description tell the day that's drawn. A dog has one name throughout them, and in the plan.
9. At every scale, and with any names, a reader can tell whose each label is. Edge to edge, a label is at least twice as far from every other dog as from its own, whether that's lying or running. Only where there's no room for that, a straight black line of at least 2.5 mm joins it to its dog, and crosses only bare table and shadows. Nothing is drawn over a label, but it may sit over its own dog's tail, and may move to make room for another dog's chosen name.
10. Trimmed and joined, the sheets are the drawing that one sheet with the same area inside its border would get, with no line lost, doubled or moved.
11. The drawing is never stretched, and never enters a sheet's 10 mm border. A single sheet's border is bare. Each of several has only its row and column there, and four whole trim lines a pen's width outside the cut, all in black and at least 3 mm from the paper's edge.
12. The only files written are the one that `--out` names, or its sheets.

## Other rules
- A pack has 6 to 8 dogs.
- A second `--leaders` is refused even if it has the same names, and the refusal shows the form NAME,NAME. Any other option that's repeated takes its last value.
- A lying dog may hide a neighbor's paw or tail, but no part of its eyes, snout or nose. One that would lays its ears back and lowers its head, no more than it has to.
- A trail is unbroken until it frays, except where something that's drawn passes over it. It stays narrow below the ring until it has room to spread, or for at most 74 mm at full size. It hides the clay, the shadows and the trails that it passes over, but only under its threads and half their spacing to either side. The trails of a dog that sneezed more than once run together, and no trail or paw print touches another runner.
- A paw print hides any trail or shadow that it meets. A sneeze's spray and a lump's skid marks hide nothing.
- Paper is never turned to make the page fit.
- Hatching and the trails' threads keep about the same spacing on paper at every scale. Whorls gain or lose ridges, but match the key. A whorl covers all of its lump, and of its print in the key.
- No lettering touches other lettering.
- The pen travels at most half as far in the air, between strokes, as it draws. That's a total over all of a drawing's sheets, so one very small sheet with little on it may go over.
- A refusal exits with 2, names the option that's wrong or missing, and writes nothing. `--plan` refuses the same paper, sheets and names as drawing does.
- Output that can't be written exits with 1, and a sheet that can't be saved is named. The sheets before it stay saved, and those after it aren't tried. A closed pipe ends it quietly with 141.
