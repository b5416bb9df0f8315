# Carried by a Sneeze

African wild dogs seem to vote on a hunt by sneezing, and need fewer sneezes when a leader proposes it. This command invents a pack's day, and draws its votes as a row of clay studies for a pen plotter.

    stet build
    tmp/main --seed 5 --out day.svg
    tmp/main > surprise.svg
    tmp/main --seed 6 --leaders Bella,Max --out gift.svg
    tmp/main --seed 6 --paper A3 --plan
    tmp/main --seed 6 --paper A4 --sheets 2x2 --out day.svg

A drawing takes about five seconds. Its seed is written under its title, and gives the same drawing again. If you named the leaders, it takes the same names as well as the seed.

## Naming the leaders
`--leaders Bella,Max` names the two leaders, in the order of the key, and `--leaders Bella` names just the first. It's the same day, at the same scale.
- A name has 2 to 8 letters from A to Z, with no spaces. The drawing letters it in capitals, and the description and `--plan` spell it as you typed it.
- No two dogs share a name, even in capitals. So the two names have to differ, and if another dog has one of them already, it takes the name that the leader gave up.
- Give both names in one `--leaders`, since a second is refused.

## Reading a drawing
- Each ring is one rally, in order from left to right. A leader's ring is small and needs 5 sneezes, and anyone else's is wide and needs 11.
- Each sneeze presses in one lump, which squashes the earlier ones. The key at the bottom says whose whorl it carries, and the red numbers beside each dog give its turns. Dogs that didn't sneeze are asleep.
- Measured edge to edge, a lying dog's label is at least twice as far from every other dog on the page as from its own. Where there's no room for that, a short black line joins it to its dog, crossing no other dog and no lettering.
- The last ring splits. Each lump's whorl unwinds through the gap into a trail, which frays into paw prints behind the dog that sneezed it. Each runner has its name beside it.

## Plotting it
The SVG has only unfilled strokes, in four numbered layers from light to dark: ochre (0.3 mm), slate (0.25), sanguine (0.35) and black (0.25). The cream background is a style, and isn't plotted. The strokes are already in an order that keeps the pen's travel short.

At full size, a day of three rallies fills A2 (594 × 420 mm), and one of four is 760 × 420 mm.
- `--paper` takes A4, A3, A2, A1 or letter, which are all wider than they're high, or `WIDTHxHEIGHT` in millimeters, each from 100 to 1200. The page is centered inside a 10 mm border, at the largest whole percent that fits, up to 150. Under 50 it's refused. The pens stay the same, so a smaller drawing has fewer lines, and no lettering is under 1.5 mm tall.
- `--sheets COLUMNSxROWS`, each from 1 to 4, spreads the page over several sheets of that paper. With `--out day.svg`, row 1, column 2 is saved as day-r1c2.svg. Cut along the inner side of each sheet's four trim lines, and join the sheets edge to edge.
- **Sheets left by an earlier, larger grid stay.** After `--sheets 3x2` and then `--sheets 2x2` with the same `--out`, column 3 still has the earlier drawing. So remove the old sheets first, or use another name, before you plot day-*.svg.
- `--plan` prints the day's story, the paper and the percent, and draws nothing.

## What's checked
**Proved,** for every day that's invented:
- A day has 3 or 4 rallies, in order of time, with at least one leader's and one follower's. The proposer sneezes first.
- Only the last rally is carried, and it has exactly the needed count. The others stop as near to half of theirs as can be.
- The count goes by the proposer's rank, and a leader's is lower.
- Pressing a rally gives one lump for each sneeze, in order, marked with the dog that sneezed, and a ring that's marked as split exactly when the count is reached.
- No two dogs have the same kind of whorl or the same name, whatever the leaders are named. Max and MAX count as the same name.
- Naming the leaders changes no rally, rank or whorl, and without `--leaders` it changes nothing. The names go to the leaders in order, and every other dog keeps its own unless a leader was given that.
- The leaders are only ever given one or two different names, of 2 to 8 letters from A to Z.
- Each sheet's drawing and description are made from the same day, with the names that were given.
- Given a page's width and the paper, the percent is the largest that fits inside the borders, up to 150. The paper is too small exactly when 50 doesn't fit.
- `--plan` draws and saves nothing. A run that exits with 2 has written no drawing or plan.
- The only files written are the one that `--out` names or, with several sheets, NAME-rRcC.svg for the rows and columns of `--sheets`. A link at one of those names is followed.

The proofs stop at counts, marks, the percent and the names of dogs and files. They say nothing of shapes, strokes, sentences or where a label goes, or that a run finishes. These steps around them are only tested:
- Reading the options, which includes refusing a bad name or a second `--leaders`, and keeping a good one as it was typed.
- That the day is the one that `--seed` asks for, on any paper, and that `--plan` tells that same day.
- That the percent is worked out for the paper and sheets that you asked for, and the drawing comes out at that size.
- That the counts are 5 and 11, and that a page is 594 or 760 mm wide.
- That the SVG is what's printed or saved, and that no sheet is left out.

**Checked on every run,** which stops before it writes anything if one fails:
- The coil's ends meet until the needed count, and are then far enough apart for a lump.
- Every lump's outline covers the same area, to a thousandth of a square millimeter.
- No outline crosses itself or another, enters the coil, leaves the ring, or has a neck under a third of a round lump's width.
- At least half of the middle of each whorl is in view, with the trails and all the clay in place.
- No lying dog is in front of the face of one that lies farther back. It ducks until it isn't.
- Each label is twice as far from every other dog's outline as from its own dog's, or has a line that's clear of them and of all lettering.
- Every stroke is on the page, and the drawing stays out of the outer border.

**Only tested:**
- The words. On generated days, the times, proposers, ranks, voters and counts are read back from the captions' text and the description. Every stroke reaches its pen's layer of the SVG.
- The page, on two whole days at full size, and again at 50% or 150%, and on one at 50% with two names of 8 letters, whose lumps have to be the same as without them. The words of the captions, labels and key are read from the strokes, at least 1.5 mm tall and with nothing touching them. Each study is under its own caption, each lump shows its sneezer's whorl, the key has each whorl over its dog's name, and the hunt has every trail and just the dogs that sneezed, each beside its name.
- That each label is twice as far from other dogs as from its own, or has its line, as read from the strokes and all of the dogs' clay, on seven crowded pages and on generated pairs of small rings, at any scale and with names of any length. That a line is only drawn where there's no room is tested on examples.
- That no dog hides any of another's eyes, snout or nose, against exact rays, on two days and on generated rallies. That ducking is always enough is tried at every minute, whoever is awake, for eight dogs at a small ring.
- The sheets. Generated strokes, trimmed and joined, are what one sheet gets, with each cut rounded to 0.01 mm, and stay out of the borders at the seams. Centering, the borders' marks and the files' names are tested on examples.
- That hatching, shadows, whorls and threads keep their spacing on paper, at a few scales, and that the kinds of whorl differ at every one.
- That a whorl has no bald patch. The ridges of every kind end only at its rim, its core and its two forks: in the key at every percent, and on one squashed lump at every fifth.
- That the pen travels at most half as far as it draws, on five days at full size, and on one at 50% and 150%. It's about 0.21 at full size, and 0.34 at 50%.
- That trails and paw prints keep clear of other runners, on four hunts and on generated courses.
- Hidden lines, against exact rays, on two real studies and a running dog. They're found on a grid, so a stroke can overshoot an edge by about 0.2 mm at full size, or run 0.4 mm deep where two surfaces meet.
- What should show, against exact rays: the clay's outlines on two hunts, and each trail's middle thread on three, until it frays.
- That a trail is unbroken until it frays: on seven hunts from 50% to 150%, and among generated neighbors, its path is never over 0.75 mm from red ink unless clay is there.
- That red strokes don't cross, on the open ground of five hunts and in generated turns.
- On chosen examples: the gap in the coil as it's drawn, the rings' sizes, a lump coming from its dog's nose and covering its outline, who's awake, the kinds of whorl differing, the trails' paths, and a seed repeating its drawing.

That letters, dogs and whorls are recognizable has only been judged by eye.

Run `stet prove --thorough` and `stet test --thorough --scripts`. After a change to the geometry, also run `slow/many_days.sh`, which takes about twelve minutes to look for a day that the checks would stop, at four scales in turn, with and without long names.

## Which files it writes
package.stet lets the program edit any file, because a limit can't name the sheets beside `--out`. So nothing stops a stray write as it runs, but a change that adds one is caught before it lands:
- `stet check` fails if any code touches a file other than by `io.save_or_print`, or runs another program.
- `stet prove` fails unless every path that's given to that call is `--out` or one of its sheets. This claim and the one before are above `main` in src/main.stet, and cover the whole program.
- `stet test --scripts` fails if the built program leaves any other file in the folders that test/run.sh, test/sheets.sh and test/leaders.sh run it in.

The claims go by names, and trust Stet's library with the saving itself. That goes through a temporary file, so that a drawing is saved whole or not at all, and follows a link that's already at the name.

## The code
`votes` and `pack` invent the day. `clay` squeezes `outline`s in a `ring`, `inspection` checks them, and `pillow` raises them into lumps with `whorls`. `figure` poses dogs for `sculpture` to join up, and `study` puts a rally together. `trails`, `creases`, `ribbons` and `hunt` make the chase. `page` arranges it all with `labels` and `lettering`, `engraving` turns `mesh`es into strokes with the help of `depth`, `paper` works out the scale, `sheets` cuts the drawing into sheets, and `plot` writes each one's SVG in the order that `travel` finds. The tests judge a drawing with `sight.tests`, which follows exact rays, `reading.tests`, which finds words and lines among the strokes, and `naming.tests`, which works out whose each label is.
