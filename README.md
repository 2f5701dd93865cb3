# Stadium Mosaic Cue Cards

`mosaic` turns an animated design for a football stand into a short cue card and a packet of
two-sided sheets for every seat. You describe the stand in one file and the show in another. On the
day, a leader calls the numbered cues, and each fan acts only on the cues that their card lists.

    stet build && cp tmp/main tmp/mosaic
    tmp/mosaic check   examples/norte.stand examples/final.show
    tmp/mosaic preview examples/norte.stand examples/final.show --svg > tmp/storyboard.svg
    tmp/mosaic packing examples/norte.stand examples/final.show
    tmp/mosaic cards   examples/norte.stand examples/final.show --html --lang pt > tmp/cards.html

| Command | What it prints |
|-|-|
| `check` | Warnings about details that fall into gaps, and the leader's list of cues. Start here. |
| `preview` | The stand at each cue, drawn by following the cards, in letters or with `--svg` in color. |
| `packing` | How many of each sheet to print, and a packing list for each row. |
| `cards` | Each different card, with the seats that share it. `--html` makes a page to cut up, with a slip for each seat, and `--lang pt` words the cards in Portuguese. |
| `plan` | All of `check`, `packing` and `cards`. |

    CARD 120 (7 seats)
    row 20: 95-96
    row 19: 95-97
    row 18: 95-96
    sheet 1: amarelo/branco
    sheet 2: verde/azul
      cue 3   0:02  raise    verde    sheet 2
      cue 6   0:11  swap to  amarelo  sheet 1
      cue 11  0:37  flip to  branco   sheet 1
      cue 12  0:40  flip to  amarelo  sheet 1
      cue 16  1:02  lower

A sheet such as `verde/-` is printed on one side. The exit code is 0 even with warnings, 1 for a
mistake in a file or a show that's too fast, 2 for a wrong command line or an unreadable file, and 3
if output was lost.

## The stand file
Rows go from the top, and seats from the left, as seen from the pitch. In both files, `//` starts a
comment, and a name with spaces needs double quotes.

    stand "Setor Sul"
    rows 20-11 seats 30 aisle 2 seats 30         // numbered from 1, and on across the aisle
    row walkway gap 62                           // no seats, but it takes up a row of the picture
    rows J-A gap 2 seats 28-1 aisle 2 seats 101-128  // shorter rows, with their own numbers
    unusable row 12 seats 3 7-9
    unusable rows B-A seats 101

## The show file
A scene draws its picture in layers, and then says how it's shown.

    show "Clássico"
    limit 2s                    // the least time between one fan's changes
    color P preto  #111111      // a letter for art and previews, a name, and how it looks
    color B branco #ffffff

    scene Listras
      stripes vertical 6 preto branco
      hold 5s

    scene Gol
      fill preto
      text "GOL!" branco scale 2 at 9 center
      wipe right by 16 every 0.5s
      hold 6s
      wave left down width 16 by 8 every 1s
      hold 3s

| Statement | Meaning |
|-|-|
| `fill PAINT` | The whole stand. A PAINT is a color's name, or `down` for no sheet. |
| `stripes SLANT WIDTH PAINT PAINT...` | Repeating stripes: `vertical`, `horizontal` or `diagonal`. |
| `box WIDTH HEIGHT PAINT [at X Y]` | A rectangle. There are also `oval` and `diamond`. |
| `text WORDS COLOR [scale N] [at X Y]` | Capitals 7 rows tall, with Portuguese accents, digits and `!?.,:'-+/#♥★`. |
| `art [scale N] [at X Y]` | Pixel art in the following lines, up to `end`. A pixel is a color's letter, or `.` to see through. |
| `hold TIME` | Shows the picture for that long. Times are in seconds, to a tenth. |
| `wipe WAY by N every TIME` | Uncovers the picture over the last one, N seats or rows at each cue. A WAY is `right`, `left`, `down`, `up` or `outward`. |
| `wave WAY PAINT width N by N every TIME` | Sends a band across the picture. |

`at` gives the column and the row of the top left corner, counted from 1 at the top left of the
stand, aisles included. Either may be `center`, which is the default.

## What's proved, and what's tested
These are proved of the compiled cards and packets, for every show that's accepted:
- Every usable seat has a card, and following it shows the design's color at every cue.
- Each packet has every color that its card calls for, on the fewest sheets possible.
- The count of each kind of sheet, for a row or the whole stand, equals what's in those packets.
- No seat changes twice within the limit. That's checked on every run, and the proof is that the
  check lets no rushed seat through, and objects only to a card that really is too fast.
- Seats share a card exactly if they show the same things, and each step on a card is a change.

These are only tested: reading the two files, including the cues' times; what the design's stripes,
shapes, letters, wipes and waves look like; the warnings; keeping the kinds of sheet few; and turning
the cards and totals into print. One test writes out generated shows, has imaginary fans and packers
work from the printed text alone, and compares the result with a separate model.

A stadium of 80,000 seats with 221 cues takes under a second for any command.
