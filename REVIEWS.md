# Reviews

## 2027-01-08, at 6f6b892
One bug, which is a slow run. I saw no wrong answer and no panic.

### Tried
- 3,000 random scenarios of up to nine sirens, with every kind of fault, within and over the limit,
  against a separate checker. It checked the evidence, each siren's line, the FALSE marks, waits that
  end at a cancellation or 1 ms to either side, and that delays change no acceptance. It worked out
  each survey, and 2,204 answers of `--links-for`, by trying every set of relays and every link.
- Odd times, numbers, names and texts; the largest limit, number and time; quotes, comments, CRLF and a
  byte order mark; empty input, a scenario given twice and a report fed back in; wrong options and a
  full disk.
- About 240 runs on meshes of 24 or 25 sirens, with limits of 1 to 11. Five shapes of mesh with 1,000
  sirens, each of which was surveyed within 2 seconds.

### Bug: one warning takes over eight minutes in a mesh of 24 sirens
```sh
awk -v limit=9 'BEGIN {
  print "tolerate", limit
  for (i = 0; i < 24; i++) print "area ridge s" i
  for (i = 0; i <= limit; i++) print "link source s" 2 * i
  for (i = 0; i < 24; i++) for (step = 1; step < 12; step += 2) print "link s" i, "s" (i + step) % 24
  for (i = 0; i < limit; i++) print "faulty s" (2 * i + 1), "garbles text Stay"
  print "at 0s warning ridge 1 Leave"
}' | tmp/main
```
- **Right:** a report within seconds. Two dozen sirens is the size that the owner set, and the faulty
  relays are within the limit. Without its `faulty` lines this takes under 0.1 s, and other meshes of
  24 with a limit of 9 and nine such garblers took 7 s or less.
- **Seen:** nothing for 506 s, and then the report. With `limit=8` it took 182 s, and with `limit=10` I
  stopped it after 570 s. README.md does warn of high limits, but the worst that it gives for this size
  is 85 s. `limit=7` took 53 s, and `limit=5` took 2 s.

### For the owner to decide
README.md or NOTES.md allows each of these, but they could hurt a user. The first two use
`tolerate 0`, `area ridge dam` and `link source dam`.

1. **A delayed horn goes on with a cancelled warning.** Give `delay dam 30s`, warning 1 at 0s, and then
   warning 2 and cancellation 1, both at 1m. Dam's line is `sounded warning 1 at 30.733s, ignored
   outdated cancellation 1 at 1m0.617s, sounded warning 2 at 1m30.568s`. So nothing stops warning 1 for
   30 s after its cancellation is accepted. With `--seed 2` the cancellation comes first, and stops it
   at once. Does rule 8 of NOTES.md forbid going on sounding, or only starting?
2. **Nothing points out that a delay left residents unwarned.** With `delay dam 2m`, warning 1 at 0s
   and cancellation 1 at 1m, the line is just `quiet  obeyed cancellation 1 at 1m0.568s`. This is the
   open question in NOTES.md.
3. **One fire's all clear ends another's warning.** After warning 1 "North", warning 2 "South" and
   cancellation 2, the whole area is quiet. The owner has already settled this as built.
4. **A siren that can't confirm a cancellation may start after it.** In a scenario with a limit of 1,
   dam hears only ash and birch, and birch `garbles kind warning`. With `delay dam 5m`, warning 1 at 0s
   and cancellation 1 at 1m, dam starts four minutes after the all clear, and ends SOUNDING. Its line
   does say `lacked routes for cancellation 1`.
5. **Over the limit, a `covered` siren can stay quiet through a fire.** With a limit of 1, dam hears
   four relays that each hear the source. Two of them forge cancellation 9, and dam then ignores the
   real warning 1 as outdated. The survey calls dam `covered`, under its OVER THE LIMIT heading.
6. **Evidence can show a link that doesn't exist.** That same run prints `source > c > ash (faulty) >
   dam`, though c and ash aren't linked. The report doesn't say that this part is ash's lie.
7. **Many notices are slow even with a low limit.** Take the mesh above with `limit=3` and steps of 1, 3
   and 5. In place of its faults, let s1 garble the text, s9 the number and s17 the area. One warning
   took 2 s, 20 took 27 s, and 100 took 134 s and 900 MB. With no faults, 100 took 3 s.
