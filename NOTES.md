# Notes

## Open questions
- **What should happen when a design is faster than the limit?** Slowing it down or dropping a
  change would alter the show behind the organizers' backs, so it's refused, with the seat and the
  cues at fault.
- **What counts as changing sheets?** The safer reading is taken: raising the first sheet, turning
  one over, swapping it and lowering it at the end all count.
- **Fewer sheets, or fewer kinds of sheet?** They can conflict. Every packet gets the fewest sheets,
  and then the kinds are kept few, though not always the fewest possible.

## Rules that must always hold
1. If we all follow our cards, every usable seat shows the designed color at every cue.
2. My packet has every color that my card calls for.
3. The print totals are exactly what's in the packets: no sheet short, and none over.
4. I'm never asked to change twice in less time than the declared limit.
5. Seats with identical instructions share one card, and a card lists only real changes.
6. I carry no more sheets than my colors need, at two colors to a sheet.
7. If part of a letter lands where nobody can hold it up, the organizers are told.
