# Notes

## Open questions
There are none.

## Rules that must always hold
A *notice* is a warning or a cancellation. A cancellation *covers* every warning for its area with the
same or a lower number.

1. While faulty relays stay within the stated limit, no healthy siren accepts a notice unless the
   source has already issued it.
2. A siren accepts a notice only from the source itself, or along more routes than the limit, no two
   of which share a relay. Copies count together only if their text, area and number match exactly,
   and a warning never counts with a cancellation.
3. A siren that has enough independent routes through healthy relays accepts every notice that the
   source issues, within a second for each hop, whatever the faulty relays do.
4. Once its waits are over, a siren sounds exactly when the latest notice that it has accepted for its
   own area is a warning.
5. An accepted cancellation can't be undone by an earlier warning. Once a siren has accepted one, its
   horn neither starts nor goes on with a warning that it covers. And in any scenario that the command
   runs, while faulty relays stay within the limit, a healthy siren that has accepted one for its area
   never afterwards sounds for a warning that was issued at an earlier time.
6. In any scenario that the command runs, while faulty relays stay within the limit, no healthy siren
   ignores a notice as outdated because of one that was issued at an earlier time.
7. A scenario whose numbers agree with its times is never refused as out of order, however its
   notices' lines are arranged.
8. A delay changes nothing about which notices any siren accepts, when, or on what evidence. No siren
   sounds a warning sooner than its delay after accepting it. One with no delay, or one of `0s`, is
   reported as acting on each notice at the moment that it accepts it, in the order of acceptance.
9. When the report says that a siren had only so many routes, that's the most independent ones that
   it had.
10. The survey calls no siren strong or weak wrongly. A direct or covered siren that stays healthy
    accepts every notice that the source issues, whichever further relays fail, up to the spare, and
    whatever they do. If the faulty relays send nothing, a CUT OFF siren accepts nothing. Nor does an
    AT RISK siren, once any of its named relays, as many as stated, are silent too.
11. One new link gives a siren another route exactly when it joins a name from each of the lists that
    `--links-for` prints.

## Other rules
- An area has one warning in force at a time, so two fires there can't be cancelled separately.
- Evidence must reach back to the source, so no siren vouches for a notice in place of its routes.
- Links may reorder copies, and a relay with a lossy radio counts as faulty.
- A siren belongs to one area. Names, areas and texts are compared byte for byte.
- A run lasts until no copy is left in the air, and every wait is over.
- A cancellation ends the wait of a warning that it covers even if the cancellation is itself ignored
  as outdated, because a newer warning came first. One that's accepted at the very moment a wait ends
  comes second: the warning sounds, and then the cancellation takes effect.
- Notice numbers are whole and start from 0. The source can't issue two warnings, or two
  cancellations, with the same area and number, or a notice for an area that has no sirens.
- Times are rounded down to the microsecond, so two notices within the same one can't clash.
- A relay's faults apply in the order that they're listed, and only to what it passes on. So a silent
  relay still sends its forgeries.
- A scenario may have more faulty relays than its limit. The report then says so, and marks as FALSE
  any notice in a siren's line that the source hadn't issued when the siren accepted it, even if the
  source later issues it word for word.
- The report doesn't say whether a faulty siren sounded. Sirens themselves don't know which relays are
  faulty.
- Only the first mistake is reported, in this order: both `--survey` and `--links-for`, a scenario that
  isn't UTF-8, a mistake on a line, a missing limit, and an unknown name for `--links-for`.
- Within a line, a carriage return in its middle comes before any other mistake. A control character,
  such as a tab at the end of a quoted area, comes before an area's spaces. A second limit comes before
  its bad number, and a delay's bad time before an unknown name or a second delay. A repeated kind, area
  and number comes before being out of order.
