# Reviews

## 2027-01-07, at 4ecdf06

### Bug: at 50 to 52%, a dog's name and sneeze numbers can be written beside another dog, even at another ring
Each label should be beside its own dog. README.md says that "the red numbers beside each dog give its turns", and rule 8 of NOTES.md that the labels tell the day that's drawn and a dog has one name. README.md allows a long name at the tip of its own dog's tail, but these are away from their dogs altogether. Each run exits with 0 and no warning. Every four-rally day on A3 is at 52%. Worst first:

| Arguments | Right answer | What's drawn |
|-|-|-|
| `--seed 10645 --paper 400x230` | Nettle proposes the second rally, so NETTLE 1 is beside it there. In the first, it's asleep. | NETTLE 1 is at the first ring, right under Ochre's tail, at about (114, 75) mm. So Ochre has two names, that ring has two Nettles and two first sneezes, and the second ring's proposer has no label. |
| `--seed 73 --leaders Ash,Cinder --paper 400x297` | CINDER 1,2 is beside the third ring's proposer. | It's at the second ring, under KILN 1 and about 8 mm from its own dog. Cinder slept through that rally. With `Ash,Cooper` the label is at its own dog's tail. |
| `--seed 10003 --paper A3` | MARULA 1 is beside the third ring's proposer. | It's by Nettle's tail at the second ring, just above NETTLE 2. |
| `--seed 73 --leaders Ash,Cinder --paper A3`, and `--seed 87 --leaders Ash,Cinder --paper 1200x230` | CINDER and its numbers are beside the proposer of day 73's third rally, and of day 87's second. | They're beside a sleeping neighbor, Quill or Loam, which then has two names and seems to have sneezed first. |
| `--seed 232 --leaders Charlie,Cooper --paper A3`, and `--seed 568 --leaders Charlie,Cooper --paper 400x297` | IBIS is beside Ibis at the first ring, as it is without `--leaders`. SLIP is beside Slip at the second. | IBIS is at the tip of Ochre's tail, and SLIP at Reed's, each about five times as far from its own dog. |

It's rare, and all of these are packs of eight. At 50%, it was 3 of 314 days with `Ash,Cinder`, and 3 in some thousands without `--leaders`. The ticket's "without the option, every drawing is as today" can't hold for those last days once they're mended.

### For the owner to decide
- **A long name can seem to belong to the ring on its left.** This is the gap that README.md names. With `--seed 87 --leaders Snowball,McTavish --paper 1200x230`, MCTAVISH 1 ends at its own dog's tail, but starts under Ochre and over Reed, at the ring before. At full size, `--seed 46` with those names has it as near to Vlei, of the ring before, as to its own dog.
- **A link at a sheet's name is followed.** If day-r1c2.svg is a link to another file, `--paper A3 --sheets 2x1 --out day.svg` replaces that file's contents, though nobody typed either name. README.md says so. Should a sheet refuse?
- **Old sheets stay among new ones.** After `--seed 6 --sheets 3x2` and then `--seed 5 --sheets 2x2`, both with `--paper A4 --out day.svg`, column 3 is still day 6's. Nothing says so, and plotting day-*.svg would mix the two days.
- **`--leaders Bella --leaders Max` drops Bella without a word,** and names the first leader Max. Any repeated option takes its last value, but here it's a natural way to try for two names.
- **`--leaders Bella, Max` without quotes doesn't name `--leaders`,** as the ticket asks of a space or an empty name. It exits with 2 and writes nothing, but says "it doesn't take any operands".
- **`--out plots/` with several sheets saves plots/-r1c1.svg and so on,** whose names other commands take for options. With one sheet, a folder is refused.

### Tried, with nothing else found
- 318 random days on random paper and sheets, with and without names. None stopped, wrote another file or drew in a border. Every description matched its plan, and the pen's travel was at most 0.36 of what it drew. On 74 of them, the joined sheets had the same points and length of line as one large sheet.
- Names: empty, too long, with spaces or invalid UTF-8, the widest letters in the key at 50%, swapped between the leaders, and taken from a follower. Also the least seed, and malformed or barely large enough paper.
- Files: dangling and looping links, a linked folder, a name of 255 bytes, two runs saving one file, a run killed while drawing, a full disk, and a closed pipe.
- Labels were searched in a scratch copy that measured each one's distance to every dog, on 314 days at 50, 65 and 100% and about 500 crowded ones near 50%. Every case in the table was then seen in the committed program's drawing.

### What the claims permit
In a scratch copy, `stet prove` still passed when `--paper` changed the seed, the plan ignored `--leaders`, the paper was turned, the scale was half the percent, a bad second name was dropped and not refused, or only the first row of sheets was saved. The committed program does none of these. A stray write failed `stet prove`, and a save by another call failed `stet check`, as README.md says.
