# Reviews

## 2027-01-09, at 3da78d6
**No bug found.**

### For the owner to decide
README.md or NOTES.md allows the first three, but each could hurt. The worst comes first.

1. **`pair` doesn't do all that its ticket asks.** The ticket says that a seat which shows either
   color gets the pair's sheet. With `pair verde branco`, a seat that shows only verde and azul gets
   `verde/azul`. In the example show, that line leaves 75 sheets of `amarelo/branco` in the print
   order. Someone who buys the pair ready-made has to get branco printed as well, and no warning
   says so. Following the ticket would cost such seats an extra sheet. This is the open question in
   NOTES.md.
2. **`fit` can hide a letter, and report that nothing is lost.** On `rows 7-1 seats 5 aisle 2 seats 7`,
   draw `fill verde`, `box 5 7 branco at 1 1` and `text I branco at 5 1 fit 3 0`. The I moves onto
   the white box, where it can't be seen, and `check` says `WARNINGS: 0` and `spots lost 0 (was 9)`.
   It says the same if the letter moves under a later box. Only `preview` shows it. Should there be
   a warning?
3. **A fan can be told to swap to a color that's on the back of the sheet in their hands.** On
   `row A seats 3`, show three scenes of art: `VVA`, `AZZ` and `..V` (verde, amarelo, azul). Seat 3
   gets `verde/amarelo` and `verde/azul`. While it holds up azul, it's told `swap to verde sheet 1`,
   where a flip would do. The picture is still right. This never happens to a `pair`, nor in the
   example show, but it's common in random shows of up to nine colors.
4. **Warnings that can't be written are lost, with exit code 0.** `cards` on the example with
   `2>/dev/full` exits with 0. Should exit code 3, for lost output, cover the warnings too?

### What I tried
- 4,000 random stands and shows against a new model, with aisles, walkways, unusable seats, pairs,
  wipes, waves and fitted text. The cards, packets, totals, fitted layouts and which lines of text
  get a warning all agreed. The model follows NOTES.md on half-shown pairs.
- README.md's examples and its counts of swaps, which are right.
- Odd times, ranges and numbers, the largest scale, empty art, accents, emoji, pasted spaces, CRLF,
  a byte-order mark, Latin-1, and markup in names, in the slips and the storyboard.
- Files that are cut short, doubled, swapped, linked or piped, and a full disk.
- 1,190 warnings of over 1,000 bytes each, which `cards` gives just as `check` does.
- Time, on 80,000 seats: 600 scenes of moving text take 6 s, 9,999 scenes 9 s, 20,000 boxes 4 s, and
  fitted art over a stand full of text 3 s. Forty whole pictures in 62 colors take 7 s, so README.md's
  "second or two" is for plainer shows. On 384,400 seats, those pictures take 52 s.
- I didn't look at the slips or the storyboard in a browser.
