# Notes

## Open questions
None.

## Rules that must always hold
1. If we all follow our cards, every usable seat shows the designed color at every cue.
2. My packet has every color that my card calls for.
3. The print totals are exactly what's in the packets: no sheet short, and none over.
4. I'm never asked to change twice in less time than the declared limit. Raising, flipping, swapping
   and lowering all count as changes.
5. Seats with identical instructions share one card, and a card lists only real changes.
6. I carry no more sheets than my colors need, at two colors to a sheet. That comes before any
   `pair`, and before keeping the kinds of sheet few.
7. I'm never told to swap to a color that's on the sheet in my hands, and if I show both colors of a
   `pair`, they're on one sheet, so I always flip between them.
8. The organizers are told if part of a letter lands where nobody can hold it up, or if fitting hides
   more of it than was hidden as written.
9. Whoever prints cards or packing lists is given every warning that `check` gives.
10. Fitted letters stay within their reach, level, in order and no closer than as written, and never
    move onto or beside earlier text.
11. Fitting never makes a line lose more spots than as written, and no allowed layout loses fewer
    than the one chosen.
12. A stand or show past a limit is refused at once, with its line, however large the number. None
    within the limits is refused for its size.
13. Adding invisible characters to either file never changes an answer.

## Other rules
These are the ones that neither SPEC.md nor README.md gives.

### Reading the files
- A number over 2,147,483,647 that doesn't take the file past a limit is a mistake of its own, except
  as a wave's width, a time or the end of a huge `unusable` range. So is a range with both ends over
  2^56, which can't be measured.
- A line is held to the limits before its rows or seats are checked for repeats.
- Extra spaces in a row's or a color's name are dropped, but capitals count: `a` and `A` are two rows.
- A color can't be named `down` or `-`, or have a `/` in its name.
- If both colors of a `pair` line are already in a pair, the mistake names the first.
- The rows of a piece of art have to be indented alike, with no blank line between them.
- In `text`, any kind of space is a space.

### The design
- Sheets are down before the first cue and wherever a scene draws nothing.
- The design is never squeezed around an aisle: what falls there is lost. Only `fit` moves anything.
- If every row of seats starts with a `gap` or an `aisle`, the picture has as much room again on the
  right, whatever the rows end with.
- What can't be centered exactly goes half a spot to the left or up, or the other way if it's larger
  than the stand.
- Accents go above or below the 7 rows that `at` and `center` place.
- A `wipe` comes before its scene's `hold` or `wave`. A `hold` after a wipe or a wave lengthens its
  last cue, which always shows the whole picture.
- A wave that moves by more than its width is refused, since it would skip seats.
- What `fit` moves keeps clear of all the spots of earlier text, even those that are off the stand,
  in an aisle or painted over. The blanks inside and between letters aren't spots.

### Warnings
- A letter or art gets a warning if it loses any spot, a stripe if it loses half or more, and a `fill`
  never. Spots under a later layer don't count.
- A shape that runs off the edge of the stand always gets a warning. An oval or a diamond is judged by
  the rectangle that it's drawn in, even where its tips are too thin to show.
- Warnings on standard error come before the output, and are in English even with `--lang pt`.

### Cards and packets
- Cards are numbered in the order in which their seats first appear, from the top left.
- A usable seat that never shows anything still gets a card, with no sheets.
- An odd color out that gets no `pair`'s sheet gets one that's printed anyway, with one side unused.
  That side never has a color from a `pair`.
