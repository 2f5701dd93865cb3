# Notes

## Open questions
None.

## Rules that must always hold
1. If we all follow our cards, every usable seat shows the designed color at every cue.
2. My packet has every color that my card calls for.
3. The print totals are exactly what's in the packets: no sheet short, and none over.
4. I'm never asked to change twice in less time than the declared limit.
5. Seats with identical instructions share one card, and a card lists only real changes.
6. I carry no more sheets than my colors need, at two colors to a sheet.
7. If part of a letter lands where nobody can hold it up, the organizers are told.
8. A stand or show past a limit is refused at once, with its line, however large the number. None
   within the limits is refused for its size.
9. Whoever prints cards or packing lists is given every warning that `check` gives.
10. Fitting never makes a line lose more spots than as written, and no allowed layout loses fewer
    than the one chosen.
11. Fitted letters stay within their reach, level, in order and no closer than as written, and never
    move onto or beside earlier text.
12. If I show both colors of a `pair`, I have them on one sheet, and I'm never told to swap from one
    to the other.
13. If fitting hides more of a letter than was hidden as written, we're told.
14. Adding invisible characters to either file never changes an answer.
15. I'm never told to swap to a color that's on the sheet in my hands.

## Decided by the owner
- A show that's too fast is refused. Raising, flipping, swapping and lowering all count as changes.
- Fewest sheets in a packet comes before fewest kinds.
- A line of the `fill` that falls in an aisle gets no warning.
- `row 20-11` is one row of that name.
- A card has no limit on its length.
- Nobody needs output of several gigabytes, so output is held in memory until it's complete.
- A `pair` never makes a fan carry an extra sheet.
- A shape is judged as a whole, so one side of a frame can fall in an aisle with no warning. So can a
  stripe that lies past the ends of the rows.
- Exit code 3 is for standard output alone.

## Other rules
- A number over 2,147,483,647 gets a limit's refusal if it takes the file past that limit. Otherwise
  it's a mistake of its own, except as a wave's width, a time or the end of a huge `unusable` range.
  So is a range with both ends over 2^56, which can't be measured.
- A line is held to the limits before its rows or seats are checked for repeats.
- Warnings on standard error come before the output, and are in English even with `--lang pt`.
- Sheets are down before the first cue and wherever a scene draws nothing. A last cue lowers them all.
- The design is never squeezed around an aisle: what falls there is lost. Only `fit` moves anything.
- The picture is centered on the seats. If every row of seats starts with a `gap` or an `aisle`, the
  picture has as much room again on the right, whatever the rows end with.
- A letter or art gets a warning if it loses any spot, and a stripe or a shape if it loses half or
  more. Spots under a later layer don't count, and nor do a stripe's past the end of a row.
- A letter, art or shape that runs off the edge of the stand always gets a warning. An oval or a
  diamond is judged by the rectangle that it's drawn in, even where its tips are too thin to show.
- A scene draws before it's shown, and a `wipe` comes before its `hold` or `wave`.
- A `hold` after a wipe or a wave lengthens its last cue, which always shows the whole picture.
- A wave that moves by more than its width is refused, since it would skip seats.
- What can't be centered exactly goes half a spot to the left or up, or the other way if it's larger
  than the stand.
- The rows of a piece of art have to be indented alike, with no blank line between them.
- In `text`, any kind of space is a space.
- Accents go above or below the 7 rows that `at` and `center` place.
- A letter that `fit` moves keeps clear of all the spots of earlier text, even those that are off the
  stand, in an aisle or painted over. The blanks inside and between letters aren't spots.
- Fitted art keeps clear of earlier text too, but nothing has to keep clear of art.
- The counts under `FITTED` are exact at any scale, however far the line runs off the stand.
- A seat that shows just one color of a `pair` gets that sheet only if it has a side to spare, which
  takes an odd number of colors. The first such `pair` line gets that side. The seat's colors from
  any others are paired with the rest of its colors.
- Otherwise a packet with an odd number of colors gets a sheet that's printed anyway, with one side
  unused. That side never has a color from a `pair`.
- If both colors of a `pair` line are already in a pair, the mistake names the first.
- A usable seat that never shows anything still gets a card, with no sheets.
- Cards are numbered in the order in which their seats first appear, from the top left.
- Extra spaces in a row's or a color's name are dropped, but capitals count: `a` and `A` are two rows.
- A color can't be named `down` or `-`, or have a `/` in its name.
