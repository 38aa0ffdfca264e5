# Reviews

## 2027-01-08, at 6f6b892
One bug, which is a slow run. I saw no wrong answer and no panic.

### Tried
- 3,000 random scenarios of up to nine sirens, with every kind of fault, within and over the limit,
  against a separate checker. It checked the evidence, each siren's line, the FALSE marks, waits that
  end at a cancellation or 1 ms to either side, and that delays change no acceptance. It worked out
  each survey, and 2,204 answers of `--links-for`, by trying every set of relays and every link.
- Odd times, numbers, names and texts; the largest limit, number and time; quotes, comments, CRLF and a
  byte order mark; empty input, a scenario given twice and a report fed back in; wrong options and a
  full disk.
- About 240 runs on meshes of 24 or 25 sirens, with limits of 1 to 11. Five shapes of mesh with 1,000
  sirens, each of which was surveyed within 2 seconds.

### Bug: one warning takes over eight minutes in a mesh of 24 sirens
```sh
awk -v limit=9 'BEGIN {
  print "tolerate", limit
  for (i = 0; i < 24; i++) print "area ridge s" i
  for (i = 0; i <= limit; i++) print "link source s" 2 * i
  for (i = 0; i < 24; i++) for (step = 1; step < 12; step += 2) print "link s" i, "s" (i + step) % 24
  for (i = 0; i < limit; i++) print "faulty s" (2 * i + 1), "garbles text Stay"
  print "at 0s warning ridge 1 Leave"
}' | tmp/main
```
- **Right:** a report within seconds. Two dozen sirens is the size that the owner set, and the faulty
  relays are within the limit. Without its `faulty` lines this takes under 0.1 s, and other meshes of
  24 with a limit of 9 and nine such garblers took 7 s or less.
- **Seen:** nothing for 506 s, and then the report. With `limit=8` it took 182 s, and with `limit=10` I
  stopped it after 570 s. README.md does warn of high limits, but the worst that it gives for this size
  is 85 s. `limit=7` took 53 s, and `limit=5` took 2 s.

### For the owner to decide
README.md or NOTES.md allows each of these, but they could hurt a user. The first two use
`tolerate 0`, `area ridge dam` and `link source dam`.

1. **A delayed horn goes on with a cancelled warning.** Give `delay dam 30s`, warning 1 at 0s, and then
   warning 2 and cancellation 1, both at 1m. Dam's line is `sounded warning 1 at 30.733s, ignored
   outdated cancellation 1 at 1m0.617s, sounded warning 2 at 1m30.568s`. So nothing stops warning 1 for
   30 s after its cancellation is accepted. With `--seed 2` the cancellation comes first, and stops it
   at once. Does rule 8 of NOTES.md forbid going on sounding, or only starting?
2. **Nothing points out that a delay left residents unwarned.** With `delay dam 2m`, warning 1 at 0s
   and cancellation 1 at 1m, the line is just `quiet  obeyed cancellation 1 at 1m0.568s`. This is the
   open question in NOTES.md.
3. **One fire's all clear ends another's warning.** After warning 1 "North", warning 2 "South" and
   cancellation 2, the whole area is quiet. The owner has already settled this as built.
4. **A siren that can't confirm a cancellation may start after it.** In a scenario with a limit of 1,
   dam hears only ash and birch, and birch `garbles kind warning`. With `delay dam 5m`, warning 1 at 0s
   and cancellation 1 at 1m, dam starts four minutes after the all clear, and ends SOUNDING. Its line
   does say `lacked routes for cancellation 1`.
5. **Over the limit, a `covered` siren can stay quiet through a fire.** With a limit of 1, dam hears
   four relays that each hear the source. Two of them forge cancellation 9, and dam then ignores the
   real warning 1 as outdated. The survey calls dam `covered`, under its OVER THE LIMIT heading.
6. **Evidence can show a link that doesn't exist.** That same run prints `source > c > ash (faulty) >
   dam`, though c and ash aren't linked. The report doesn't say that this part is ash's lie.
7. **Many notices are slow even with a low limit.** Take the mesh above with `limit=3` and steps of 1, 3
   and 5. In place of its faults, let s1 garble the text, s9 the number and s17 the area. One warning
   took 2 s, 20 took 27 s, and 100 took 134 s and 900 MB. With no faults, 100 took 3 s.

## 2027-01-08, a second review, at a9ba4f2
No new bug. I saw no wrong answer and no panic. The code hasn't changed since the review above, so its
slow run is still open.

### Tried
- The five examples cut short at every byte, and 6,000 copies with words or lines changed. Each gave a
  report or a one-line refusal, and `--survey` refused the changed copies just as a run did.
- 3,000 lists of notices, with equal times and numbers spelled in different ways, against a separate
  model of the refusals for repeats and for order. Every message and line number agreed.
- A file reached through a link, a broken or looping link, a folder, a slow pipe, a file replaced
  during 300 runs, closed input and output, and UTF-16.
- Wide, combining, joining and right-to-left text, apostrophes, `#` inside words, names that look like
  options, the extreme seeds, holds past the largest time, and forgeries that the source later issues.
- For time and panics alone: surveys and `--links-for` on 13 networks of 1,000 sirens, in order and
  shuffled (2.4 s at worst). About 3,300 runs on meshes of 24 with limits of 2 to 5 and up to three
  faults on each faulty relay (most under a second, and 86 s at worst). 30,000 layered meshes of 24
  with no faults or only silent relays (0.6 s at worst). 3,650 notices (17 s), 2,000 forgeries (2 s)
  and a tree of 10,000 sirens (1 s).

### For the owner to decide
README.md or NOTES.md allows each of these, or is silent on it, but they could hurt a user. Cases 2 to
4 begin with `tolerate 0`, `area ridge dam` and `link source dam`.

1. **Listing a failure can make a survey look better.** Take `tolerate 1`, `area ridge ash birch dam
   hut`, `link source ash birch` and `link dam ash birch`. Dam is `AT RISK`, cut off by any 1 of ash
   and birch. Add `faulty hut silent`, though hut has no links. Dam becomes `covered` and Bottlenecks
   disappears, yet losing ash still keeps dam quiet. That follows the table, since the spare is now 0,
   but the only hint is `Further failures to survive: 0.`
2. **A new warning is lost if it shares an all clear's time and number.** Issue warning 1 at 0s, and
   then cancellation 2 and warning 2, both at 1h. The run exits with 0, and dam ends quiet, with
   `ignored outdated warning 2`. A warning 2 at any later time would be refused as out of order.
3. **A mistyped area leaves a siren quiet with no reason given.** Add `area "ridge " farm`, `link source
   farm` and a warning for ridge. Farm's line reads `farm  ridge  quiet`, where the space can't be
   seen, and the warning's section says that farm accepted it.
4. **A damaged file can pass for a whole one.** A last line `delay dam 500ms` that's cut to `500m`
   gives `sounded warning 1 at 8h20m0.733s`. A comment that ends in a lone carriage return swallows the
   next line, so a warning there is dropped, and dam is just `quiet`.
5. **Garblers that alter different fields make even one fire slow.** This adds to case 7 above, with
   four notices in place of 100. The run below took 85 s and 262 MB, and listed 40 notices as never
   issued. It took 28 s with `limit=3`, 10 s if all four garble the text alike, and 0.14 s with no
   faults. README.md gives such a time only for a limit of 8. I didn't count it as a second bug, since
   it stayed under two minutes and I had to search for the mesh.
   ```sh
   awk -v limit=4 'BEGIN {
     print "tolerate", limit
     for (i = 0; i < 24; i++) print "area ridge s" i
     split("2 4 9 13 19", near); split("2 8 10 11", step); split("22 16 10 7", bad)
     split("text Stay,number 7,area valley,kind cancellation", lie, ",")
     for (k = 1; k <= limit + 1; k++) print "link source s" near[k]
     for (i = 0; i < 24; i++) for (k = 1; k <= 4; k++) print "link s" i, "s" (i + step[k]) % 24
     for (k = 1; k <= limit; k++) print "faulty s" bad[k], "garbles", lie[k]
     print "at 0s warning ridge 1 Prepare\nat 1h warning ridge 2 Leave\nat 2h warning ridge 3 Shelter"
     print "at 5h cancellation ridge 3 Clear"
   }' | tmp/main
   ```
6. **One garbler slows a large network that's only two hops deep.** With a limit of 1, link three hubs
   to the source, and 997 sirens to all three hubs. If one hub garbles the text, one warning takes
   25 s. That's far over two dozen sirens, but README.md warns only of meshes and high limits.
