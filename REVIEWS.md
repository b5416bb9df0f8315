# Reviews

## 2027-01-07, at 4ecdf06

### Bug: at 50 to 52%, a dog's name and sneeze numbers can be written beside another dog, even at another ring
Each label should be beside its own dog. README.md says that "the red numbers beside each dog give its turns", and rule 8 of NOTES.md that the labels tell the day that's drawn and a dog has one name. README.md allows a long name at the tip of its own dog's tail, but these are away from their dogs altogether. Each run exits with 0 and no warning. Every four-rally day on A3 is at 52%. Worst first:

| Arguments | Right answer | What's drawn |
|-|-|-|
| `--seed 10645 --paper 400x230` | Nettle proposes the second rally, so NETTLE 1 is beside it there. In the first, it's asleep. | NETTLE 1 is at the first ring, right under Ochre's tail, at about (114, 75) mm. So Ochre has two names, that ring has two Nettles and two first sneezes, and the second ring's proposer has no label. |
| `--seed 73 --leaders Ash,Cinder --paper 400x297` | CINDER 1,2 is beside the third ring's proposer. | It's at the second ring, under KILN 1 and about 8 mm from its own dog. Cinder slept through that rally. With `Ash,Cooper` the label is at its own dog's tail. |
| `--seed 10003 --paper A3` | MARULA 1 is beside the third ring's proposer. | It's by Nettle's tail at the second ring, just above NETTLE 2. |
| `--seed 73 --leaders Ash,Cinder --paper A3`, and `--seed 87 --leaders Ash,Cinder --paper 1200x230` | CINDER and its numbers are beside the proposer of day 73's third rally, and of day 87's second. | They're beside a sleeping neighbor, Quill or Loam, which then has two names and seems to have sneezed first. |
| `--seed 232 --leaders Charlie,Cooper --paper A3`, and `--seed 568 --leaders Charlie,Cooper --paper 400x297` | IBIS is beside Ibis at the first ring, as it is without `--leaders`. SLIP is beside Slip at the second. | IBIS is at the tip of Ochre's tail, and SLIP at Reed's, each about five times as far from its own dog. |

It's rare, and all of these are packs of eight. At 50%, it was 3 of 314 days with `Ash,Cinder`, and 3 in some thousands without `--leaders`. The ticket's "without the option, every drawing is as today" can't hold for those last days once they're mended.

### For the owner to decide
- **A long name can seem to belong to the ring on its left.** This is the gap that README.md names. With `--seed 87 --leaders Snowball,McTavish --paper 1200x230`, MCTAVISH 1 ends at its own dog's tail, but starts under Ochre and over Reed, at the ring before. At full size, `--seed 46` with those names has it as near to Vlei, of the ring before, as to its own dog.
- **A link at a sheet's name is followed.** If day-r1c2.svg is a link to another file, `--paper A3 --sheets 2x1 --out day.svg` replaces that file's contents, though nobody typed either name. README.md says so. Should a sheet refuse?
- **Old sheets stay among new ones.** After `--seed 6 --sheets 3x2` and then `--seed 5 --sheets 2x2`, both with `--paper A4 --out day.svg`, column 3 is still day 6's. Nothing says so, and plotting day-*.svg would mix the two days.
- **`--leaders Bella --leaders Max` drops Bella without a word,** and names the first leader Max. Any repeated option takes its last value, but here it's a natural way to try for two names.
- **`--leaders Bella, Max` without quotes doesn't name `--leaders`,** as the ticket asks of a space or an empty name. It exits with 2 and writes nothing, but says "it doesn't take any operands".
- **`--out plots/` with several sheets saves plots/-r1c1.svg and so on,** whose names other commands take for options. With one sheet, a folder is refused.

### Tried, with nothing else found
- 318 random days on random paper and sheets, with and without names. None stopped, wrote another file or drew in a border. Every description matched its plan, and the pen's travel was at most 0.36 of what it drew. On 74 of them, the joined sheets had the same points and length of line as one large sheet.
- Names: empty, too long, with spaces or invalid UTF-8, the widest letters in the key at 50%, swapped between the leaders, and taken from a follower. Also the least seed, and malformed or barely large enough paper.
- Files: dangling and looping links, a linked folder, a name of 255 bytes, two runs saving one file, a run killed while drawing, a full disk, and a closed pipe.
- Labels were searched in a scratch copy that measured each one's distance to every dog, on 314 days at 50, 65 and 100% and about 500 crowded ones near 50%. Every case in the table was then seen in the committed program's drawing.

### What the claims permit
In a scratch copy, `stet prove` still passed when `--paper` changed the seed, the plan ignored `--leaders`, the paper was turned, the scale was half the percent, a bad second name was dropped and not refused, or only the first row of sheets was saved. The committed program does none of these. A stray write failed `stet prove`, and a save by another call failed `stet check`, as README.md says.

## 2027-01-07, again, at f7e9a17

This one looked at the clay, the whorls, the hunt and hidden lines. The code hasn't changed, so the bug and the questions above still stand. Each run below exits with 0 and no warning. Places are in millimeters from the sheet's top left.

### Bug 1: from about 125%, whorls have bald patches, on the lumps and in the key
A whorl should cover its lump, as it does at full size. NOTES.md lets whorls gain or lose ridges with the scale, and README.md says that they keep their spacing on paper. But here the ridges stop at the ragged edge of a bare patch, with nothing in front of it. Every three-rally day on A1 is at 136%.
- `--seed 5 --paper A1`: three lumps in the last ring have holes. One at (638, 201) is over 4 mm across, and one at (678, 143) nearly that. Without `--paper`, those lumps are whole.
- `--seed 6 --paper 1200x650`, at 150%: five of the last ring's eleven lumps have holes, and the one in Fig's at (1018, 182) is 7 mm across. In the key, Vlei's, Gourd's, Fig's and Wick's prints have bites out of their rims.

On day 6, the lumps are whole at 120%, and the first hole shows at 125%. The whorls' middles can still be told apart.

### Bug 2: at 50 to 52%, trails break off on bare paper just below the ring
Each trail should be unbroken from its lump until it frays, except where something in view passes over it (rule 6 of NOTES.md, and "Reading a drawing" in README.md). Every four-rally day on A3 is at 52%.
- `--seed 6 --paper A3`: three of the eleven trails stop, and start again 5 to 7 mm farther on. They stop at (343.1, 139.7), (347.1, 143.1) and (348.9, 143.4), and start again at about (344.5, 147), (349.2, 147.4) and (351.0, 147.9). No line is drawn across those gaps, and two stray dashes are left above them. Without `--paper`, there's no such bare patch. `--paper 400x230` has the same gaps.
- `--seed 0 --paper A3` has a hole like it at about (349, 144).

Those are the only two days with eleven trails that I looked at closely at 52%, so it's probably common.

### Bug 3: one leader's ear can hide the other's face
NOTES.md allows a lying dog to hide a neighbor's paw or tail, and that's all that the owner was asked about and agreed to. A face should stay in view.
- `--seed 214`: at the second ring, at about (256, 114), Gourd's ear covers Nettle's whole snout and nose, and part of its eye. The two look like one animal with four ears. With `--leaders Bella,Max --paper A3`, it's Max who has no face.
- `--seed 714`: the same happens to Dusk at the first ring, at about (65, 113).

On days 0 to 1999, a neighbor hid some of a face on 94, and about 40% or more of the line from brow to nose on 22. It was always a sleeper, in a pack of eight at a small ring.

### Tried, with nothing else found
The sweeps ran in scratch copies that printed measurements. The cases listed under each bug were seen in the committed program's drawings.
- The checks that stop a day. None failed on the clay of 5,291 whole days, or of 10,219 more small split rings. On those days the thinnest neck was 8.8, against a limit of 8. In those rings, at 75%, the most covered whorl had 60% of its middle in view, against a limit of half. That's day 104749, which the committed program drew at seven scales.
- The trails of those 5,291 days. Each starts on its sneezer's lump, leaves by the gap and stays above the key.
- 661 whole pages at eight scales from 50 to 150%, a third of them with two names of 8 letters. None stopped, no drawn line touched any lettering at the pens' real widths, and every label was beside its own dog, running or lying. So the misplaced labels of the review above are rare, as it says.
- `--out` as `-`, empty, a named pipe, /dev/stdout, a private file and a file in a missing folder, and signed, padded, malformed and overlarge seeds.
