# Reviews

## 2027-01-09, at 3da78d6
**No bug found.**

### For the owner to decide
README.md or NOTES.md allows the first three, but each could hurt. The worst comes first.

1. **`pair` doesn't do all that its ticket asks.** The ticket says that a seat which shows either
   color gets the pair's sheet. With `pair verde branco`, a seat that shows only verde and azul gets
   `verde/azul`. In the example show, that line leaves 75 sheets of `amarelo/branco` in the print
   order. Someone who buys the pair ready-made has to get branco printed as well, and no warning
   says so. Following the ticket would cost such seats an extra sheet. This is the open question in
   NOTES.md.
2. **`fit` can hide a letter, and report that nothing is lost.** On `rows 7-1 seats 5 aisle 2 seats 7`,
   draw `fill verde`, `box 5 7 branco at 1 1` and `text I branco at 5 1 fit 3 0`. The I moves onto
   the white box, where it can't be seen, and `check` says `WARNINGS: 0` and `spots lost 0 (was 9)`.
   It says the same if the letter moves under a later box. Only `preview` shows it. Should there be
   a warning?
3. **A fan can be told to swap to a color that's on the back of the sheet in their hands.** On
   `row A seats 3`, show three scenes of art: `VVA`, `AZZ` and `..V` (verde, amarelo, azul). Seat 3
   gets `verde/amarelo` and `verde/azul`. While it holds up azul, it's told `swap to verde sheet 1`,
   where a flip would do. The picture is still right. This never happens to a `pair`, nor in the
   example show, but it's common in random shows of up to nine colors.
4. **Warnings that can't be written are lost, with exit code 0.** `cards` on the example with
   `2>/dev/full` exits with 0. Should exit code 3, for lost output, cover the warnings too?

### What I tried
- 4,000 random stands and shows against a new model, with aisles, walkways, unusable seats, pairs,
  wipes, waves and fitted text. The cards, packets, totals, fitted layouts and which lines of text
  get a warning all agreed. The model follows NOTES.md on half-shown pairs.
- README.md's examples and its counts of swaps, which are right.
- Odd times, ranges and numbers, the largest scale, empty art, accents, emoji, pasted spaces, CRLF,
  a byte-order mark, Latin-1, and markup in names, in the slips and the storyboard.
- Files that are cut short, doubled, swapped, linked or piped, and a full disk.
- 1,190 warnings of over 1,000 bytes each, which `cards` gives just as `check` does.
- Time, on 80,000 seats: 600 scenes of moving text take 6 s, 9,999 scenes 9 s, 20,000 boxes 4 s, and
  fitted art over a stand full of text 3 s. Forty whole pictures in 62 colors take 7 s, so README.md's
  "second or two" is for plainer shows. On 384,400 seats, those pictures take 52 s.
- I didn't look at the slips or the storyboard in a browser.

## 2027-01-09, second review, at 89dfd60
**One small bug.** I found no wrong card, packet or total.

### Bug: `text` refuses some invisible characters
The input has a left-to-right mark, U+200E, which can come along with pasted text:

    printf 'stand N\nrows 7-1 seats 30\n' > a.stand
    printf 'show T\nlimit 1s\ncolor B branco #ffffff\nscene S\ntext "\342\200\216GOL" branco\nhold 2s\n' > a.show
    tmp/main check a.stand a.show

- **The right answer** is the same as for `text "GOL" branco`, since NOTES.md says that `text` skips
  invisible characters. It does skip U+200B in the same place.
- **The program** exits with 1 and says `a.show:5: the line has a control character in it`. An
  organizer can see nothing on that line to delete.
- U+200F, U+061C, U+202A, U+202C, U+2066, U+2068 and U+2069 are refused too, and so is U+200E in a
  comment. Neither README.md nor NOTES.md says that any character is refused like this.

### For the owner to decide
The four points of the first review still stand. NOTES.md allows these too. The worst comes first.

1. **A whole side of a frame can fall in an aisle with no warning.** On
   `rows 5-1 seats 2 aisle 2 seats 12`, draw `fill verde`, `box 12 5 branco at 3 1` and
   `box 8 3 verde at 5 2`. The white frame has no left side, so it looks like a backward C. `check`
   says `WARNINGS: 0`, since the box loses under half of its spots.
2. **So can a whole color of a flag, beside the seats.** On `rows 2-1 gap 4 seats 8`, with
   `stripes vertical 4 verde branco azul`, no seat shows verde, and `check` says `WARNINGS: 0`. Add
   `row w gap 16` to the stand, and it says that stripes 1 and 4 are lost "in an aisle", though
   every fan shows the same as before.
3. **Two names can look the same in print.** `row A` and `row A` followed by U+200B are two rows, and
   two colors can differ in that way too. The packing list then has two of `ROW A`, and a sheet that
   reads `verde/verde`.
4. **A range drops a row's leading zero.** `rows 02-01` prints as rows 2 and 1, and
   `unusable row 01 seats 1` is then refused with `there's no row 01 above this line`.

### What I tried
- 1,000 random shows, some with markup or keywords for colors' names:
  - Without `pair`, `plan` prints just what the program did before that ticket (49164ef).
  - Adding pairs changes neither `check` nor `preview`.
  - Each seat's slip says what its card does, in English or Portuguese, and has the right swatches.
  - The storyboard is well-formed XML, and agrees with the preview in letters at every seat and cue.
- 12,000 files with extreme numbers, stray words or repeated lines, of which 1,302 were accepted.
  None caused a panic or took over 2 s.
- Twenty invisible and control characters, UTF-16, CR line ends, a folder for a file, closed output,
  and 114,000 warnings to a reader that stalls for 40 s, which got them all.
- Time, on 80,000 seats: waves in three directions take 1 to 4 s, and 40,000 `unusable` lines under
  1 s. 300 frames of art that fills the stand take 4 s and 1.4 GB. 270 fitted lines of 99 letters
  take 18 s.
- There was no browser to use, so neither review has seen the slips or the storyboard laid out.
