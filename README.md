# Carried by a Sneeze

African wild dogs seem to vote on a hunt by sneezing, and need fewer sneezes when a leader proposes it. This command invents a pack's day, and draws its votes as a row of clay studies for a pen plotter.

    stet build
    tmp/main --seed 5 --out day.svg
    tmp/main > surprise.svg

A drawing takes about five seconds. Its seed is written under its title, and gives the same drawing again.

## Reading a drawing
- Each ring is one rally, in order from left to right. A leader's ring is small and needs 5 sneezes, and anyone else's is wide and needs 11.
- Each sneeze presses in one lump, which squashes the earlier ones. The key at the bottom says whose whorl it carries, and the red numbers beside each dog give its turns. Dogs that didn't sneeze are asleep.
- The last ring splits. Each lump's whorl unwinds through the gap into a trail, which frays into paw prints behind the dog that sneezed it.

## Plotting it
The SVG has only unfilled strokes, in four numbered layers from light to dark: ochre (0.3 mm), slate (0.25), sanguine (0.35) and black (0.25). The cream background is a style, and isn't plotted. A day of three rallies fills A2 (594 × 420 mm), and one of four is 760 × 420 mm.

## What's checked
**Proved,** for every day that's invented:
- Only the last rally is carried, and it has exactly the needed count. The others stop as near to half of theirs as can be.
- The count goes by the proposer's rank, and a leader's is lower.
- Pressing a rally gives one lump for each sneeze, in order, marked with the dog that sneezed, and a ring that's marked as split exactly when the count is reached.
- No two dogs have the same kind of whorl.

**Checked on every run,** which stops if one fails: every lump covers the same area, to a thousandth of a square millimeter, and every stroke is on the paper.

**Only tested,** on chosen examples: how all of that becomes a picture. That covers the right whorl landing on each lump, the kinds looking different, lumps staying out of each other and the ring, the rings' sizes, the gap in a split ring, the trails and the labels. It also covers hidden lines, which are found on a grid and can overshoot an edge by about 0.2 mm, and a seed repeating its drawing.

## The code
`votes` and `pack` invent the day. `clay` squeezes `outline`s in a `ring`, and `pillow` raises them into lumps with `whorls`. `figure` poses dogs for `sculpture` to join up, and `study` puts a rally together. `trails`, `creases`, `ribbons` and `hunt` make the chase. `page` arranges it all with `labels` and `lettering`, `engraving` turns `mesh`es into strokes with the help of `depth`, and `plot` writes the SVG.
