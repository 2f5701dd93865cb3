# Stadium Mosaic Cue Cards

`mosaic` is for the organizers of a giant picture that football fans make by holding up colored
sheets. You describe the stand in one file and the show in another, and it works out a short cue card
and a packet of two-sided sheets for every seat. On the day, a leader calls the numbered cues, and
each fan acts only on the cues that their card lists.

## A first show
The file examples/sul.stand describes seven rows of ten seats, with an aisle down the middle.

    stand "Setor Sul"
    rows 7-1 seats 5 aisle 2 seats 5

The file examples/oi.show turns the stand green, and then writes OI in blue on yellow.

    show Boas-vindas
    limit 2s
    color V verde   #009c3b
    color A amarelo #ffdf00
    color Z azul    #1b3fa0

    scene Verde
      fill verde
      hold 3s

    scene Oi
      fill amarelo
      text OI azul fit 2 0
      hold 5s

Build the program from the top of this project, and check the show.

    stet build && cp tmp/main tmp/mosaic
    tmp/mosaic check examples/sul.stand examples/oi.show

It prints any warnings, what `fit` has moved, and the leader's list of cues. Here the `fit` on line 13
has moved the O one column to the left, out of the aisle.

    SHOW Boas-vindas, at Setor Sul
    70 usable seats, 2 different cards, at least 2s between changes

    WARNINGS: 0

    FITTED: 1
      line 13: rows 0, columns O -1 I 0, spots lost 0 (was 5)

    CUES to call
      1  0:00  Verde
      2  0:03  Oi
      3  0:08  sheets down

Then print the cards. Seats with the same instructions share one.

    tmp/mosaic cards examples/sul.stand examples/oi.show

This show needs just two.

    CARD 1 (43 seats)
    row 7: 1, 5, 9-10
    row 6: 2-4, 6, 8-10
    row 5: 2-4, 6, 8-10
    row 4: 2-4, 6, 8-10
    row 3: 2-4, 6, 8-10
    row 2: 2-4, 6, 8-10
    row 1: 1, 5, 9-10
    sheet 1: verde/amarelo
      cue 1  0:00  raise    verde    sheet 1
      cue 2  0:03  flip to  amarelo  sheet 1
      cue 3  0:08  lower

    CARD 2 (27 seats)
    row 7: 2-4, 6-8
    row 6: 1, 5, 7
    row 5: 1, 5, 7
    row 4: 1, 5, 7
    row 3: 1, 5, 7
    row 2: 1, 5, 7
    row 1: 2-4, 6-8
    sheet 1: verde/azul
      cue 1  0:00  raise    verde  sheet 1
      cue 2  0:03  flip to  azul   sheet 1
      cue 3  0:08  lower

A fan flips the sheet in hand if it has the next color. Otherwise the card tells them to swap to the
first sheet that has it. A sheet such as `verde/-` is printed on one side. A card can be of any
length, and a slip that's longer than a page may not print whole.

## The commands
Each command takes the stand file and then the show file.

| Command | What it does |
|-|-|
| `check` | It warns of details that fall into gaps or that `fit` hides, and lists what `fit` moved and the leader's cues. |
| `preview` | It draws the stand at each cue by following the cards, in letters or with `--svg` in color. |
| `packing` | It says how many of each sheet to print, and gives a packing list for each row. |
| `cards` | It prints each different card, with the seats that share it. `--html` makes a page to cut up, with a slip for each seat, and `--lang pt` words the cards in Portuguese. |
| `plan` | It prints all of `check`, `packing` and `cards`. |

The larger example has nearly 4,000 seats, with wipes, a wave and a flag. These two commands save its
storyboard, and its slips in Portuguese, for a browser to show and print.

    tmp/mosaic preview examples/norte.stand examples/final.show --svg > tmp/storyboard.svg
    tmp/mosaic cards examples/norte.stand examples/final.show --html --lang pt > tmp/cards.html

`cards` and `packing` write all of `check`'s warnings to standard error, one to a line. The second
command above gives four, and this is one of them.

    mosaic: examples/final.show:37: warning: in Campeão, C (character 3 of "É CAMPEÃO!") loses 20 of 52 spots (20 in an aisle), from row 21 column 27

A spot is one column of one row, whether or not it has a seat. Two kinds of loss get no warning, so
look at the preview:
- A shape is judged as a whole, and gets a warning if it loses half or more. So one side of a frame
  can fall in an aisle with no warning.
- Stripes end where the seats do, so a stripe that lies past the ends of the rows gets none either.

The exit code is 0 even with warnings, 1 for a mistake in a file or a show that's too fast, 2 for a
wrong command line or an unreadable file, and 3 if standard output was lost. A warning that can't be
written to standard error doesn't change it.

## The stand file
Rows go from the top, and seats from the left, as seen from the pitch. In both files, `//` starts a
comment, and a name with spaces needs double quotes. Both are read as if every invisible character,
which Unicode calls default ignorable, were deleted. Any other control character but a tab is refused.

    stand "Setor Sul"
    rows 20-11 seats 30 aisle 2 seats 30         // numbered from 1, and on across the aisle
    row walkway gap 62                           // no seats, but it takes up a row of the picture
    rows J-A gap 2 seats 28-1 aisle 2 seats 101-128  // shorter rows, with their own numbers
    unusable row 12 seats 3 7-9
    unusable rows B-A seats 101

If an end of a range of rows starts with 0, every name is padded with zeros to that end's length, or
the longer's if both do. So `rows 10-08` are 10, 09 and 08, in `unusable rows` too. `1` and `01` are
two rows, but seats are plain numbers. Only `rows` takes a range of rows, so `row 20-11` is one row
of that name.

## The show file
A scene draws its picture in layers, and then says how it's shown.

    show "Clássico"
    limit 2s                    // the least time between one fan's changes
    color P preto  #111111      // a letter for art and previews, a name, and how it looks
    color B branco #ffffff

    scene Listras
      stripes vertical 6 preto branco
      hold 5s

    scene Gol
      fill preto
      text "GOL!" branco scale 2 at 9 center
      wipe right by 16 every 0.5s
      hold 6s
      wave left down width 16 by 8 every 1s
      hold 3s

| Statement | Meaning |
|-|-|
| `fill PAINT` | Paints the whole stand. A PAINT is a color's name, or `down` for no sheet. |
| `stripes SLANT WIDTH PAINT PAINT...` | Draws repeating stripes. A SLANT is `vertical`, `horizontal` or `diagonal`. |
| `box WIDTH HEIGHT PAINT [at X Y]` | Draws a rectangle. There are also `oval` and `diamond`. |
| `text WORDS COLOR [scale N] [at X Y] [fit COLUMNS ROWS]` | Writes capitals 7 rows tall, with Portuguese accents, digits and `!?.,:'-+/#♥★`. |
| `art [scale N] [at X Y] [fit COLUMNS ROWS]` | Draws the pixel art in the following lines, up to `end`. A pixel is a color's letter, or `.` to see through. |
| `hold TIME` | Shows the picture for that long. Times are in seconds, to a tenth, with only digits and at most one point before the `s`. |
| `wipe WAY by N every TIME` | Uncovers the picture over the last one, N seats or rows at each cue. A WAY is `right`, `left`, `down`, `up` or `outward`. |
| `wave WAY PAINT width N by N every TIME` | Sends a band across the picture. |

`at` gives the column and the row of the top left corner, counted from 1 at the top left of the
stand, aisles included. Either may be `center`, which is the default.

## Choosing which colors go back to back
The program pairs colors onto sheets by itself. To choose a sheet, because flipping is quicker than
swapping or because the print shop has it ready-made, write:

    pair verde branco

A `pair` takes exactly two colors, both declared on earlier lines, and no color may be named twice.
It may stand wherever `color` may, and applies to the whole show. A show may have several.
- A seat that shows both colors has them on that sheet, and flips from one to the other.
- A seat that shows just one of them gets that sheet too, unless it would then carry more sheets
  than its colors need. So it has to show an odd number of colors, and only one such pair fits: the
  first in the file. Otherwise the color is paired with the seat's others, and a seat that shows
  only verde and azul gets `verde/azul`.
- The sheet is named as written, here `verde/branco`. A pair that no seat gets isn't printed.
- In a packet these sheets come first, in the order of their lines. The other colors are paired among
  themselves.

Cues, card numbers, warnings and previews stay the same. In examples/final.show, that line takes
the swaps from 11,644 down to 10,054.

## Fitting letters to the seats
End a `text` line, or the first line of `art`, with `fit COLUMNS ROWS` to have its letters moved out
of the gaps. Both numbers are whole, from 0 to 40.

    text "GALO DOIDO" branco scale 2 fit 4 2

A letter is any character but a space, with its accent, and art counts as one letter. Moves are
measured from where the line is drawn without `fit`, and it may always stay there.
- The whole line may move up or down by at most ROWS.
- Each letter may move left or right by at most COLUMNS. Letters keep their shapes and their order,
  and are never closer together than as written.
- A letter that moves may not cover or touch, even at a corner, a spot of an earlier `text` line of
  its scene, where that line finally stands. Other layers play no part, so a letter can move under
  later text. Write first the lines that have to stay put.

Of the layouts that keep those rules, it chooses as follows. Each step settles the ties of the one
before.
1. It loses the fewest spots. A spot is lost if it's off the stand or has no usable seat, even under a
   later layer.
2. It keeps the words evenest, with the least sum of the squares of the columns added between
   neighboring letters that have no space between them.
3. It moves the least, counting columns plus rows, summed over the letters.
4. It stands highest.
5. It has the first letter furthest left, then the second, and so on.

The fitted picture is the design from then on, for every command, for the warnings and for the limit
on changes. A line that still loses spots is accepted. `check` and `plan` list every `fit` after the
warnings, under `FITTED`, as in the first show above. Each entry gives the rows that the line moved
and the columns that each letter did, with plus for down or right. It ends with the spots that are
lost now, and those that were lost as written.

Fitting can move a letter to where it can't be made out. A spot is hidden if a later line of its scene
draws there, even with `down`, or if the earlier lines already give it that color. It needn't have a
seat, but spots off the stand's edge don't count. Other lines are taken where they finally stand. Each
letter or art that has more hidden spots than as written gets a warning, after its line's others. If
you add `box 1 7 verde at 1 1` after the `text` in examples/oi.show, the O moves under that box, and
`check` says so.

    line 13: in Oi, O (character 1 of "OI") has 5 spots hidden after fitting (was 0)

So only what has moved gets this warning. Art that stays put gets none if fitted text moves onto it.

## Limits
- A row can have at most 2,000 columns, counting all its seats, aisles and gaps.
- A stand can have at most 200 rows, counting those without seats.
- A show can have at most 10,000 cues, counting the last, which lowers the sheets.

Every command refuses the first line that goes past a limit, as it does any mistake. For cues, that's
the `hold`, `wipe` or `wave` that leaves no room for the last one. The limits are on how many there
are, so `seats 5001-5020` and `rows 1002-1001` are good, and so are huge shapes and scales.

## How long it takes
The time depends on the show as well as on the stand. These times are for a stadium of 80,000 seats.
- A plain show, with 10 scenes and 221 cues, takes a second or two for any command. Its slips come to
  380 MB of HTML.
- A show with 300 scenes of moving text takes 3 to 5 seconds.
- Ten lines of twenty letters with `fit 40 40` take under a second, at any scale.
- Sixty overlapping lines of 100 letters with `fit 4 4` take 10 to 15 seconds. Each fitted letter is
  compared with all the earlier text of its scene, so a few hundred such lines take minutes.

At all three limits, with one wave, most commands take 10 to 20 seconds, and `preview` takes a minute
or so. What's printed is first held in memory, about twice over, so that preview in letters, which
comes to 4 GB, needs 8. Filling the largest stand with lines that have `fit 40 40`, or with one piece
of fitted art, adds up to about 20 seconds.

## What's proved, and what's only tested
The compiler proves some rules for every possible input, while tests only try examples. To run both,
use `stet prove --thorough` and then `stet test --thorough --scripts`.

These rules are proved, for every stand and show that's accepted:
- No two seats have the same spot, or the same row and number.
- There are at most 200 rows and 10,000 cues, and no seat is past column 2,000.
- From left to right, the middle of the picture is the middle of the seats.
- Every usable seat has one card, and following it shows the design's color at every cue.
- Seats share a card exactly if they show the same things, and each step on a card is a change.
- Each packet has every color that its card calls for, on the fewest sheets possible.
- Each line of a card has the right cue and color, and names a sheet that has that color. It says
  to flip if the fan is holding that sheet, and to swap if they're holding another. It never says
  to swap to a color that's on the sheet in hand.
- A seat that shows both colors of a `pair` has that sheet, and no other with either color. Its card
  says to flip from one to the other, and never to swap.
- Each usable seat's packet is in its own row's bag, and in no other. For each kind of sheet, a
  bag's count equals what's in its packets, and the print order equals all the bags together.
- A line of `text` or `art` gets a warning if any of it is off the edge of the stand. It also gets one
  if any of it falls where there's no usable seat, unless a later layer covers that part.
- The layout that `fit` chooses keeps the letters in shape, within their reach, level, in order and
  no closer than as written. None moves onto or beside earlier text.
- No layout that keeps those rules loses fewer spots, so fitting never loses more than as written.
  Both counts of lost spots are exact. A letter that's hidden by a later layer, or by a background
  of its own color, doesn't count as lost.
- A line gets a warning if one of its letters, or its art, has more hidden spots than as written.

That no seat changes twice within the limit is checked on every run. It's proved that this check
refuses a show if any seat would change too fast, and only then.

The proofs take the stand and the design as given, and stop before the results are put into words.
So the rest is only tested:
- Tests check how the two files are read: which seats there are, the rows' names, the pairs, the limit
  and the cues' times, and that invisible characters change nothing.
- They check the design itself: what stripes, shapes, letters, wipes and waves look like, where `at`
  and `center` put things, which layer is on top, and which scene each cue shows. Every character and
  accent is compared with a specimen, pixel by pixel.
- For the limits on size, they check that a gap after the last seat counts, that the refusal is quick
  and names the right line, and that nothing within the limits is refused.
- For fitting, they check that each `fit` works from its own letters, its own reach and its scene's
  earlier text, that the chosen layout goes into the design with nothing else changed, and which
  layout wins among those that lose the fewest spots.
- They check the warnings about stripes and shapes, that each damaged or hidden letter of a line gets
  its own, what each warning says, their order, and that none is needless.
- For `pair`, they check which seats get the sheet for just one of its colors, the order in a packet,
  and how the other colors are paired.
- They check that a card names the first sheet with a color, when the fan isn't holding one that has
  it, and that the kinds of sheet are kept few.
- They check which seat and cues are named when a show is too fast.
- They check all that's printed: the cards and slips in both languages, the totals and packing lists,
  the leader's cues, the list of fitted lines, the previews, and the warnings that go with cards and
  packing lists.

The main test is a rehearsal, in src/rehearsal.tests. It writes out generated stands and shows, has
imaginary fans and packers work from the printed text alone, and compares what they do, the warnings
and the previews with a separate model, which fits a line by trying every layout. Each show is tried
at the longest limit that it can keep, and at a tenth of a second more. Nothing tests how a browser
lays out the slips or the storyboard.
