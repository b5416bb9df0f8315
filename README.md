# Carried by a Sneeze

African wild dogs seem to vote on a hunt by sneezing, and need fewer sneezes when a leader proposes it. This command invents a pack's day, and draws its votes as a row of clay studies for a pen plotter.

    stet build
    tmp/main --seed 5 --out day.svg
    tmp/main > surprise.svg

A drawing takes about five seconds. Its seed is written under its title, and gives the same drawing again.

## Reading a drawing
- Each ring is one rally, in order from left to right. A leader's ring is small and needs 5 sneezes, and anyone else's is wide and needs 11.
- Each sneeze presses in one lump, which squashes the earlier ones. The key at the bottom says whose whorl it carries, and the red numbers beside each dog give its turns. Dogs that didn't sneeze are asleep.
- The last ring splits. Each lump's whorl unwinds through the gap into a trail, which frays into paw prints behind the dog that sneezed it.

## Plotting it
The SVG has only unfilled strokes, in four numbered layers from light to dark: ochre (0.3 mm), slate (0.25), sanguine (0.35) and black (0.25). The cream background is a style, and isn't plotted. A day of three rallies fills A2 (594 × 420 mm), and one of four is 760 × 420 mm.

## What's checked
**Proved,** for every day that's invented:
- A day has 3 or 4 rallies, in order of time, with at least one leader's and one follower's. The proposer sneezes first.
- Only the last rally is carried, and it has exactly the needed count. The others stop as near to half of theirs as can be.
- The count goes by the proposer's rank, and a leader's is lower.
- Pressing a rally gives one lump for each sneeze, in order, marked with the dog that sneezed, and a ring that's marked as split exactly when the count is reached.
- No two dogs have the same kind of whorl, or the same name.
- The drawing and the description that go into the SVG are made from the same day.

The proofs stop at counts and marks. They say nothing of shapes, strokes or words, or that a run finishes. That the counts are 5 and 11, and that the SVG is what's printed or saved, are only tested.

**Checked on every run,** which stops before it writes anything if one fails:
- The coil's ends meet until the needed count, and are then far enough apart for a lump.
- Every lump's outline covers the same area, to a thousandth of a square millimeter.
- No outline crosses itself or another, enters the coil, leaves the ring, or has a neck under a third of a round lump's width.
- At least half of the middle of each whorl is in view, with the trails and all the clay in place.
- Every stroke is on the paper.

**Only tested:**
- The words. On generated days, the times, proposers, ranks, voters and counts are read back from the captions' text and the description. Every stroke reaches its pen's layer of the SVG.
- The page, on two whole days. The words of the captions, labels and key are read from the strokes, with nothing drawn over them. Each study is under its own caption, each lump shows its sneezer's whorl, the key has each whorl over its dog's name, and the hunt has every trail and just the dogs that sneezed.
- Hidden lines, against exact rays, on two real studies and a running dog. They're found on a grid, so a stroke can overshoot an edge by about 0.2 mm, or run 0.4 mm deep where two surfaces meet.
- What should show, against exact rays: the clay's outlines on two hunts, and each trail's middle thread on three, until it frays.
- That red strokes don't cross, on the open ground of four hunts and in generated turns.
- On chosen examples: the gap in the coil as it's drawn, the rings' sizes, a lump coming from its dog's nose and covering its outline, who's awake, the kinds of whorl differing, the trails' paths, and a seed repeating its drawing.

That letters, dogs and whorls are recognizable has only been judged by eye.

Run `stet prove --thorough` and `stet test --thorough --scripts`. After a change to the geometry, also run `slow/many_days.sh`, which takes about five minutes to look for a day that the checks would stop.

## The code
`votes` and `pack` invent the day. `clay` squeezes `outline`s in a `ring`, `inspection` checks them, and `pillow` raises them into lumps with `whorls`. `figure` poses dogs for `sculpture` to join up, and `study` puts a rally together. `trails`, `creases`, `ribbons` and `hunt` make the chase. `page` arranges it all with `labels` and `lettering`, `engraving` turns `mesh`es into strokes with the help of `depth`, and `plot` writes the SVG. The tests judge a drawing with `sight.tests`, which follows exact rays, and `reading.tests`, which finds words and lines among the strokes.
