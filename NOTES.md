# Notes

## Open questions
- **Which warning does a cancellation end?** The spec doesn't say. Here numbers order the notices of
  one area, and a cancellation ends every warning for its area whose number is the same or lower. So
  an area has one warning in force at a time, and two fires there can't be cancelled separately.
- **Can the source be faulty?** Here it can't, so a siren that hears it directly needs no other route.
- **Do radios lose copies?** Here a link delays and reorders them, but only a faulty relay loses one.
  Nothing is sent twice, so a relay with a lossy radio has to be counted among the faulty ones.

## Rules that must always hold
A *notice* is a warning or a cancellation.

1. While faulty relays stay within the stated limit, no healthy siren accepts a notice that the
   source never issued.
2. A siren accepts a notice only from the source itself, or along more routes than the limit, no two
   of which share a relay.
3. Copies count together only if their text, area and number match exactly, and a warning never
   counts with a cancellation.
4. An accepted cancellation can't be undone by the earlier warning.
5. A siren sounds exactly when the latest notice that it has accepted for its own area is a warning.
6. A siren that has enough independent routes through healthy relays accepts every notice that the
   source issues, whatever the faulty relays do.
