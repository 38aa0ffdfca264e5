# Sirens

Simulates a bushfire warning service that reaches remote sirens through other sirens' radios, some
of which garble or fabricate messages. It reports which sirens sounded, on what evidence, and which
lacked enough independent routes.

    stet build
    tmp/main examples/garbled.txt

```
Fault limit 1: a siren that can't hear the source needs 2 independent routes.
Faulty relays: 1, which is within the limit.

Sirens
  ash    valley  quiet
  birch  valley  quiet
  creek  valley  faulty
  dam    ridge   SOUNDING  sounded warning 1 at 1.02s
  farm   ridge   quiet     lacked routes for warning 1

Issued at 0s: warning 1 for ridge, "Leave now"
  ash    accepted at 733ms   source > ash
  birch  accepted at 568ms   source > birch
  dam    accepted at 1.02s   source > ash > dam
                             source > birch > dam
  farm   only 1 of 2 routes  source > ash > dam > farm

Never issued: warning 1 for ridge, "Stay home"
  ash    only 1 of 2 routes  source > creek (faulty) > dam > ash
  birch  only 1 of 2 routes  source > creek (faulty) > dam > birch
  dam    only 1 of 2 routes  source > creek (faulty) > dam
  farm   only 1 of 2 routes  source > creek (faulty) > dam > farm
```

With no file, it reads standard input. `--seed N` chooses other radio delays, and the same seed
repeats a run. It exits with 0 after any report, 1 for a mistake in the scenario, 2 for a wrong
option or an unreadable file, and 3 if the report couldn't be written, or 141 if that's because its
reader closed the pipe. To find weak sirens without a run, see [Surveys](#surveys).

## What each siren does
A *notice* is a warning or a cancellation. These rules are in [src/siren.stet](src/siren.stet).

1. When a copy arrives, add the neighbor that sent it to the copy's route. The rest of the route may
   be a lie, but a liar can't keep its own name off it.
2. Keep the route and pass the copy on, unless a route that's already kept for exactly this notice
   uses only relays that this one does too.
3. Accept the notice if it came straight from the source, or once the routes that share no relay
   outnumber the fault limit.
4. Sound while the highest-numbered notice accepted for this siren's area is a warning. If a warning
   and a cancellation have the same number, the cancellation wins. A siren with a [delay](#delays)
   waits before it sounds.

So with a limit of f, a siren needs f + 1 independent routes through healthy relays, and 2f + 1
routes make sure of that whichever relays fail.

## Surveys
A run shows only the faults that are written down. A survey says which sirens further failures could
cut off, and which relays they depend on. It simulates nothing, so notices and the seed make no
difference.

    tmp/main --survey examples/district.txt

```
Fault limit 1: a siren that can't hear the source needs 2 independent routes.
Faulty relays: 0, which is within the limit.
Further failures to survive: 1.

Sirens
  ash    valley  direct
  birch  valley  direct
  creek  valley  direct
  dam    ridge   covered
  farm   ridge   AT RISK  2 of 3 routes, cut off by any 1 of ash birch
  gully  ridge   CUT OFF  1 of 3 routes
  hut    ridge   CUT OFF  1 of 3 routes
  inn    ridge   CUT OFF  0 of 3 routes

Bottlenecks
  dam > gully hut
  ash birch > farm
```

Here a siren's *routes* are the most routes from the source that share no relay and cross no faulty
one. The *spare*, or the further failures to survive, is the limit less the faulty relays, or 0 if
they're over it. Each siren gets the first verdict that fits:

| Verdict | When |
|-|-|
| `faulty` | It's listed as faulty. |
| `direct` | It's linked to the source. |
| `CUT OFF` | Its routes don't exceed the limit. |
| `AT RISK` | It has fewer routes than limit + 1 + spare, which is the 3 in "2 of 3 routes". |
| `covered` | It has at least that many. |

A siren's *bottleneck* is the smallest set of other healthy relays whose loss would leave it no route.
Of several, it's the one whose loss leaves the fewest sirens with any route. The last section groups
the weak sirens that have a route by their bottleneck, with the largest group first.

To see which new links would help a siren:

    tmp/main --links-for farm examples/district.txt

```
A new link gives farm another route if it joins
  one of: source creek dam gully hut
  to one of: farm
```

A link straight to the source counts as another route. For a faulty or a direct siren, it only prints
`ash is faulty.` or `ash hears the source.` A name that isn't a siren's exits with 2, and so does
giving both options.

Meshes of 1,000 sirens with a dozen neighbors each took up to 1.5 seconds to survey, and one of 5,000
took 15. `--links-for` took well under a second for either.

## Scenarios
A scenario has one statement on each line, with quotes and `#` comments as in a shell. Declare a
siren before you name it. Times look like `250ms`, `5s` or `1m30s`. [examples/](examples) has five
scenarios, each with its report or its survey.

| Line | Meaning |
|-|-|
| `tolerate 1` | The fault limit, which has to be stated. |
| `area ridge dam farm` | Declares the sirens dam and farm, in the area ridge. |
| `link dam source farm` | Links dam both ways to each of the others. `source` is the warning service. |
| `at 0s warning ridge 1 "Leave now"` | The source issues warning number 1 for ridge. |
| `at 1m cancellation ridge 1 "All clear"` | It cancels ridge's warnings up to number 1. |
| `delay dam 30s` | Dam sounds each warning 30 seconds after accepting it. See [Delays](#delays). |
| `faulty dam silent` | Dam passes nothing on. |
| `faulty dam garbles text "Stay home"` | It overwrites the `text`, `area`, `number` or `kind` of what it passes on. |
| `faulty dam hides route` | It pretends that it heard each copy from the source. |
| `faulty dam holds warnings 5m` | It delays warnings, but not cancellations. |
| `faulty dam forges at 5s warning ridge 9 "Run"` | It makes a notice up, and sends it under several false routes. |

A relay may have several faults, and counts once toward the limit.

Only line feeds divide the lines. Carriage returns are allowed at a line's end, and refused anywhere
else, even in a comment or in quotes.

An `area` line is refused if its area begins or ends with a space, including any Unicode white space.
Spaces inside the name are allowed, and texts and what faulty relays forge or garble are exempt. Other
misspelled areas aren't caught: `area rigde farm` puts farm in an area of its own, where it stays quiet
through ridge's warnings. So does an unseen character that isn't white space, such as U+200B.

Sirens go by numbers alone, so the numbers have to agree with the times. Of two notices that the
source issues for one area at different times, the later must have a higher number, or be a
cancellation with the same number as the earlier warning. Otherwise the scenario is refused, with
exit code 1 and no report:

    sirens: line 7: out of order: cancellation 1 for ridge is issued after warning 5

That's the first line whose notice clashes with one above it, and the topmost one that it clashes
with. The notice that's issued later is named first. Notices may be written in any order, numbers may
skip, and each area has its own. Notices issued at the same time never clash, and their numbers order
them. What faulty relays forge or garble is exempt.

A run is meant for a small network, a mesh of about two dozen sirens. Larger ones aren't refused,
but nothing is printed until the run is over, and three things grow exponentially in a mesh:
- The routes worth keeping. Random meshes of 24 sirens took under a second, and those of 30 up to 20
  seconds. Two rows of 16, with each pair linked to the next, took 25 seconds, and a 7 by 7 grid
  hadn't finished after three minutes. A chain of 1,000 takes under a second.
- With a high limit, the combinations of routes to try. The mesh of 24 in
  [test/garblers.sh](test/garblers.sh), with as many relays garbling the text as the limit allows, took
  at most 2 seconds with any limit from 1 to 11. So did 22 of 24 random meshes of that size, with
  limits of 4 to 11 and as many garblers. But one took 8 seconds, one with a limit of 10 took 28, and
  others may be slower still.
- The false versions of a notice. Relays that garble different fields multiply the time and memory for
  each notice, even with a low limit. One mesh of 24 with a limit of 4, four such relays and four
  notices took 29 seconds and 262 MB, and about 50 seconds on a slower machine.

## Delays
Neighbors that start together drown each other out, so a siren may be given one delay. With
`delay dam 30s`, a warning that dam accepts at 1.02s is reported as `sounded warning 1 at 31.02s`.

- Only the sounding waits. The siren accepts notices, passes them on and obeys cancellations at once.
- Each warning waits the full delay, even if the horn is going or a newer warning has come.
- A horn sounds the warning that it started last, until it obeys a cancellation. It obeys one that
  *covers* that warning, by having the same or a higher number, even if a newer warning is waiting. That
  one still sounds on time. An outdated cancellation that stops no horn is `ignored outdated`.
- A warning that's cancelled while it waits never sounds, and is left out of the siren's line, as in
  [examples/staggered.report](examples/staggered.report).
- A siren's line lists its events by time, and on a tie in the order of acceptance. SOUNDING or quiet
  is how the horn ends up once every wait is over.
- A delay is no fault, and makes no difference to a faulty siren or to a survey.

## What's proved and what's tested
Here a siren is *well linked* if it's linked to the source, or has limit + 1 independent routes
through healthy relays. It's *left sounding* if its horn is going once every wait is over.

Proved of every network and seed, even if faulty relays send any message, with any route, to any
siren at any time ([src/network.stet](src/network.stet)):
- While faulty relays stay within the limit, no healthy siren accepts a notice unless the source has
  already issued it.
- However many are faulty, a well-linked siren accepts every notice that the source issues. It takes
  at most a second for each hop of the longest of those routes.
- The run has just the sirens that were declared, each with its own area and the stated limit.

Proved of a finished run that's within the limit, with any faults that a scenario can list:
- No siren is left sounding in an area for which the source issued no warning.
- A well-linked siren is left sounding exactly when the source issued a warning for its area,
  and no cancellation for that area with the same or a higher number.

Proved of a finished run in which the faulty relays, if any, are silent and forge nothing:
- A siren that isn't well linked accepts nothing.

Proved of every run that the command reports, within the limit ([src/main.stet](src/main.stet)):
- Once a siren has accepted a cancellation for its area, no warning that was issued before that
  cancellation starts its horn, or leaves it sounding.
- No siren ignores a notice as outdated because of one that was issued at an earlier time.

Proved of reading a scenario ([src/scenario_file.stet](src/scenario_file.stet)):
- If it's accepted, its numbers agree with its times, and no two of its areas differ only in the white
  space around them.
- A notice is refused as out of order only if it and those above it really break that rule. Which
  line and which notices the message names is only tested.

Proved of one siren, whatever it's sent ([src/siren.stet](src/siren.stet)):
- It accepts a notice only from the source itself, or on more routes than the limit, no two of which
  share a relay. It accepts as soon as it holds such routes, and only once.
- It ignores a copy whose route names itself, a relay twice, or a relay that doesn't exist. It keeps
  any other and hands it on unaltered, with the sender added, unless it has a route that uses only
  relays that this one does. It drops a route only for one that can take its place.
- A copy counts only toward the notice with exactly its kind, area, number and text.
- It's left sounding exactly when it has accepted a warning for its area, and no cancellation for that
  area with the same or a higher number. It forgets nothing that it has accepted, so the earlier
  warning can't undo a cancellation.

Proved of the events that a siren's line is written from ([src/horn.stet](src/horn.stet)):
- A warning for its area sounds once, exactly the delay after it's accepted, unless it was already
  outdated or is cancelled during the wait. Every other event has the time of its acceptance.
- After the siren accepts a cancellation for its area, no warning starts that has the same or a lower
  number, or that was issued before the cancellation.
- A horn never goes on with a warning after the siren accepts a cancellation that covers it, and no
  other cancellation stops it. An outdated cancellation is obeyed only if it stops the horn.
- The events are in order, and end with the horn going exactly when the siren is left sounding.
- With a delay of 0s, the siren acts on each notice for its area as it accepts it, and in that order.
  It obeys no outdated cancellation.

Proved of what the report is made from ([src/report.stet](src/report.stet)):
- A siren's row has its declared name and area, and says SOUNDING exactly when it's healthy and
  left sounding.
- A verdict of "accepted at" has the time and the routes of that acceptance. In "only 1 of 2 routes",
  the 1 is the most independent routes that the siren had, and it's too few. Writing the routes out,
  and putting each verdict beside the right siren and notice, are only tested.

A survey's search isn't proved. The routes and the bottlenecks that it finds are checked on every call
([src/witness.stet](src/witness.stet)), and the command panics if one is wrong. These are proved to
follow from that check ([src/survey.stet](src/survey.stet)):
- Each siren gets the verdict in the table. A weak siren has exactly as many routes as its bottleneck
  has relays, and every route through healthy relays crosses that bottleneck.
- A direct or covered siren accepts every notice that the source issues, whichever further relays
  fail, up to the spare, and whatever their faults.
- If the faulty relays are silent and forge nothing, a CUT OFF siren accepts nothing. Nor does an AT
  RISK siren, if its bottleneck's relays fall silent too, until no more than the limit of them work.
- A new link gives a siren no more routes unless it joins a name from each list of `--links-for`.

Where the proofs stop:
- Accepting a warning isn't the same as sounding it. Over the limit, a forged cancellation can keep
  even a well-linked, direct or covered siren quiet through a real warning.
- A printed route needn't follow real links. The part before a faulty relay may be a lie.
- The proofs take the source to be honest, and the radio to be the simulated one. That is proved to
  name each copy's true sender, to lose none, and to take from 100 ms to 1 s for a hop.
- They don't show that the scenario that was read is the one that was written, and say nothing of a
  run that panics or never ends. They rely on the claims of Stet's own libraries.

Only tested:
- That delays change nothing about what's accepted, when or on what evidence, or about a survey. The
  run and the survey never read them.
- Looking up each siren's delay, and writing out its events.
- That the evidence in a finished run with no faults follows real links.
- That every link between the two lists does add a route, and which of several smallest bottlenecks
  is named. Random networks are compared with a model that tries every link and every set of relays.
- Writing out a survey's verdicts, counts and groups, and the two lists.
- Which routes are shown, where several choices would do.
- That a run or a survey ends, and does so without a panic.
- That each listed fault does what the table says.
- The rest of reading the scenario, the rest of the report, including its FALSE marks, and the exit
  codes. Random scenarios are written out and read back, refusals of random notices are compared with
  a model's, and the reports of random runs are checked row by row.

Checked at run time: indexes, arithmetic, a survey's routes and bottlenecks, and that only a faulty
relay is made to misbehave.
