# Carried by a Sneeze

African wild dogs seem to vote on a hunt by sneezing, and they need fewer sneezes when a leader proposes it. This command invents a day in the life of a pack, and draws its votes as an SVG file for a pen plotter. The dogs are clay figures that lie around a clay ring. Each sneeze presses a lump into the ring, until the ring splits and the hunt begins.

## Drawing a day
Run `stet build`, which makes the program tmp/main. A seed is a whole number that chooses the day. With `--plan`, the program tells you that day's story and how it would fit your paper, and draws nothing.

    $ tmp/main --seed 5 --paper A3 --plan
    Day 5
    06:52 Pula, a leader, proposes. Pula, Slip. 2 of 5 sneezes: the pack dozes on.
    09:46 Tansy proposes. Tansy, Ash, Pula, Slip, Tansy, Ochre. 6 of 11 sneezes: the pack dozes on.
    13:24 Tansy proposes. Tansy, Ochre, Ash, Pula, Slip, Nettle, Ochre, Tansy, Slip, Nettle, Pula. 11 of 11 sneezes: the hunt begins.
    420x297 mm, 1x1 sheets, 65%

Each timed line is a *rally*, which is one vote, and lists the dogs in the order that they sneezed. The last line says that the drawing fits A3 at 65% of its full size. The next command draws it into day.svg, which takes about five seconds and prints nothing.

    $ tmp/main --seed 5 --paper A3 --out day.svg

Without `--out`, the SVG is printed. Without `--seed`, you get a new day, whose seed is written under its title. The same seed and options give the same drawing again.

### Naming the leaders
A pack has two leaders. `--leaders Bella,Max` names them in the order of the key at the bottom of the drawing, and `--leaders Bella` names just the first. Give both names in one `--leaders`, since a second is refused.

A name has 2 to 8 letters from A to Z. The drawing letters it in capitals, while the plan and the SVG's description spell it as you typed it. The two names have to differ by more than their capitals. If another dog has one of them already, it takes the name that the leader gave up.

## Reading the drawing
A day has three or four rallies, which are drawn as rings from left to right. A leader's ring is small and needs 5 sneezes, anyone else's is wide and needs 11, and every day has both kinds. The dog that proposes a rally sneezes first, and the dogs that don't sneeze are asleep.

Each lump squashes the earlier ones, and carries a *whorl*, which is the thumbprint of the dog that sneezed. The key shows whose each whorl is.

Each dog has a *label*, which gives its name and, in red, the numbers of its sneezes. Measured edge to edge, a label is at least twice as far from every other dog as from its own. Where there's no room for that, a short black line joins it to its dog, and crosses no other dog and no lettering.

The last ring splits, and each lump's whorl unwinds through the gap into a *trail*, which is a band of red lines. The trail frays into paw prints, which lead to the dog that sneezed. Only those dogs run, and each has its name beside it.

## Plotting it
The SVG has only unfilled strokes, in an order that keeps the pen's travel short. They're in four numbered layers, one for each pen, to be plotted from light to dark: ochre (0.3 mm), slate (0.25 mm), sanguine red (0.35 mm) and black (0.25 mm). The cream background is a style, and isn't plotted.

At full size, which you get without `--paper`, the page is 594 × 420 mm for three rallies and 760 × 420 mm for four.

`--paper` takes A4, A3, A2, A1 or letter, which all lie on their long side, or `WIDTHxHEIGHT` in millimeters, each from 100 to 1200. The page is centered inside a 10 mm border, at the largest whole percent that fits, up to 150. Paper that would need less than 50% is refused. So although three rallies are just the size of A2, `--paper A2` draws them at 95%, because of the border. Leave `--paper` out to plot them on A2 at 100%. The pens stay the same at any size, so a smaller drawing has fewer lines, and no lettering is under 1.5 mm tall.

`--sheets COLUMNSxROWS`, each from 1 to 4, spreads the page over several sheets of that paper. This command saves day-r1c1.svg, day-r1c2.svg, day-r2c1.svg and day-r2c2.svg, which are named for their rows and columns.

    $ tmp/main --seed 6 --paper A4 --sheets 2x2 --out day.svg

Cut along the inner side of each sheet's four trim lines, and join the sheets edge to edge.

**Sheets left by an earlier, larger grid stay.** After `--sheets 3x2` and then `--sheets 2x2` with the same `--out`, column 3 still has the earlier drawing. So remove the old sheets first, or use another name, before you plot day-*.svg.

## What's proved and what's tested
**These are proved,** for every day and every command line:
- A day has three or four rallies in order of time, with at least one of each kind, and each proposer sneezes first. A leader's rally needs fewer sneezes. Only the last rally reaches its count, and the others stop as near to half as can be.
- There's one lump for each sneeze, in order, marked with the dog that sneezed. A ring is marked as split exactly when its count is reached.
- No two dogs have the same kind of whorl or the same name. The leaders only get valid names, in the order given. That changes no rally, rank or whorl, and no other dog's name unless a leader was given it.
- Every sheet's drawing and description are made from the same day, with the names that were given.
- Given a page's width and the paper, the percent is the largest that fits, up to 150, and the paper is too small exactly when 50 doesn't fit.
- `--plan` draws and saves nothing, and a refusal, which exits with 2, writes no drawing or plan.
- The only files written are the one that `--out` names, or its sheets.

The proofs stop at counts, marks, the percent and the names of dogs and files. They say nothing of shapes, strokes, sentences or where a label goes, or that a run finishes. The proof about files goes by their names, so a link at one of those names is followed, and it trusts Stet's library to save each file whole or not at all. Nothing stops a stray write as the program runs, since package.stet has no way to name the sheets and so allows any file.

**These are checked on every run,** which stops before it writes anything if one fails:
- A ring stays closed until its count is reached, and then opens wide enough for a lump.
- Every lump covers the same area, has no thin neck, stays in its ring and crosses no other clay. At least half of the middle of its whorl is in view.
- No lying dog hides the face of one behind it, every label keeps the rule above, and no stroke of the drawing leaves the page or enters the outer border.

**Everything else is only tested,** on chosen days and generated inputs:
- The tests check that options are read or refused, that you get the day, the paper and every sheet that you asked for, that the counts are 5 and 11, and that the pages have the sizes above.
- They read the captions, labels, key, whorls and trails back from the strokes of finished pages, at sizes from 50% to 150%. They check that a label only gets a line where there's no room, that whorls differ and have no bald patches, and that trails are unbroken and keep clear of other runners.
- They compare what's hidden and what's shown with exact rays. The program uses a grid, so a stroke can overshoot an edge by about 0.2 mm at full size, or run 0.4 mm deep where two surfaces meet.
- They check that trimmed sheets join into what one large sheet would get, that lines keep their spacing on paper, and that the pen travels at most half as far as it draws.

That the letters, dogs and whorls are recognizable has only been judged by eye.

## Changing the program
SPEC.md is the owner's brief, and NOTES.md has the rules that a change has to keep. Run `stet prove --thorough` and `stet test --thorough --scripts` after any change. After one to the geometry, also run `slow/many_days.sh`, which takes about twelve minutes to look for a day that the checks on every run would stop.

In the code, a *page* is a day's whole drawing, and a *sheet* is one piece of paper. A *study* is one rally's ring, lumps and dogs, and the *coil* is the roll of clay that makes its ring. A *thread* is one line of a trail, a paw print or a sneeze's spray. The modules in src/ work in this order:
1. `main` reads the options, `votes` and `pack` invent the day, and `paper` works out its scale.
2. `clay` squeezes the lumps' `outline`s in a `ring`, and `inspection` checks them. `pillow` raises them into lumps with `whorls`, `figure` poses the dogs for `sculpture` to join up, and `study` puts a rally together.
3. `trails` finds each trail's path, through the `creases` between the lumps. `ribbons` lays threads along it as `profiles` directs, with the `strips` that hide what's beneath, and `hunt` adds the running dogs.
4. `page` arranges it all in the page's own `units`, with `labels` and `lettering`. `engraving` turns each `mesh` into strokes, and asks `depth` what's hidden.
5. `sheets` cuts up the page, and `plot` writes each sheet's SVG in the order that `travel` finds.

The tests judge a drawing with models of their own, which have to stay separate from the code. `sight.tests` follows exact rays, `reading.tests` finds words and lines among the strokes, `naming.tests` works out whose each label is, and `ruler.tests` measures millimeters. Their shared setups are in `samples.tests`.
