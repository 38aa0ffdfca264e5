# Sirens

A bushfire warning service reaches its remote sirens through other sirens' radios, which act as
*relays*. A faulty relay may garble a message or make one up. So a siren that can't hear the service
itself believes a message only when it has come along several routes that share no relay.

This program simulates such a network. You describe the sirens, their links, the warnings and the
faults in a text file, called a *scenario*. The program reports which sirens sounded, on what evidence,
and which lacked enough routes. It can also [survey](#surveys) a network for weak sirens.

## Running a scenario
Here is the scenario in [examples/garbled.txt](examples/garbled.txt). It has five sirens in two areas,
and `source` is the warning service. `tolerate 1` sets the *fault limit*, which is how many faulty
relays the sirens should withstand.

```
# Creek alters the warning's text. Dam still has two healthy routes, but farm
# hears everything through dam, so it can't confirm either version.
tolerate 1

area valley ash birch creek
area ridge dam farm

link source ash birch creek
link dam ash birch creek farm

at 0s warning ridge 1 "Leave now"

faulty creek garbles text "Stay home"
```

Build the program and run it, from the top of this project:

    stet build
    tmp/main examples/garbled.txt

It prints this report:

```
Fault limit 1: a siren that can't hear the source needs 2 independent routes.
Faulty relays: 1, which is within the limit.

Sirens
  ash    valley  quiet
  birch  valley  quiet
  creek  valley  faulty
  dam    ridge   SOUNDING  sounded warning 1 at 1.02s
  farm   ridge   quiet     lacked routes for warning 1

Issued at 0s: warning 1 for ridge, "Leave now"
  ash    accepted at 733ms   source > ash
  birch  accepted at 568ms   source > birch
  dam    accepted at 1.02s   source > ash > dam
                             source > birch > dam
  farm   only 1 of 2 routes  source > ash > dam > farm

Never issued: warning 1 for ridge, "Stay home"
  ash    only 1 of 2 routes  source > creek (faulty) > dam > ash
  birch  only 1 of 2 routes  source > creek (faulty) > dam > birch
  dam    only 1 of 2 routes  source > creek (faulty) > dam
  farm   only 1 of 2 routes  source > creek (faulty) > dam > farm
```

The warning is for the ridge, so the valley's sirens pass it on and stay quiet. Dam heard it through
both ash and birch, and sounded. Farm hears everything through dam, so it couldn't confirm the warning.
Creek's version, "Stay home", reached every other siren, but none of them believed it.

With no file, the program reads standard input. The radio's delays are random, and `--seed N` chooses
other ones. The same seed always gives the same run.

The exit code is 0 after any report, 1 for a mistake in the scenario, and 2 for a wrong option or an
unreadable file. It's 3 if the report couldn't be written, or 141 if that's because its reader closed
the pipe.

## What each siren does
A *notice* is a warning or a cancellation, and has an area, a number and a text. A cancellation *covers*
every warning for its area with the same or a lower number. Each copy of a notice carries a *route*,
which lists the relays that it has crossed. Routes are *independent* if they share no relay.

1. When a copy arrives, the siren adds the neighbor that sent it to the copy's route. The rest of the
   route may be a lie, but a liar can't keep its own name off it. The siren ignores the copy if its
   route names this siren, a relay twice, or a relay that doesn't exist.
2. It keeps the route and passes the copy on, even if the notice is outdated or for another area. It
   does neither if a route that it has kept for exactly this notice uses only relays that this one does.
3. It accepts the notice if it came straight from the source, or once its independent routes outnumber
   the fault limit.
4. It sounds while the highest-numbered notice that it has accepted for its own area is a warning. If a
   warning and a cancellation have the same number, the cancellation wins. A siren with a
   [delay](#delays) waits before it sounds.

So with a limit of f, a siren needs f + 1 independent routes through healthy relays, and 2f + 1
routes make sure of that whichever relays fail. These rules are in [src/siren.stet](src/siren.stet).

## What's proved and what's tested
Stet proves these five promises for every network and every seed. A siren is *well linked* if it's
linked to the source, or has more independent routes through healthy relays than the limit.

1. **Faulty relays can't invent or alter a notice.** While they stay within the limit, no healthy siren
   accepts a notice unless the source has already issued it, whatever they send.
2. **A well-linked siren gets every notice.** It accepts each one within a second for each hop of the
   longest of those routes, however many other relays are faulty. Within the limit, it ends the run
   sounding exactly when the source issued a warning for its area that no cancellation covers.
3. **An accepted cancellation isn't undone.** Once a siren has accepted one, its horn neither starts nor
   goes on with a warning that it covers. Within the limit, no warning that was issued before the
   cancellation starts that horn either, or leaves it sounding.
4. **A horn sounds on time, and isn't stopped early.** A siren sounds each warning for its area once,
   exactly its delay after accepting it, unless the warning was already outdated or is cancelled during
   the wait. Only a cancellation that covers the warning stops the horn.
5. **A survey's verdicts hold in a run.** A direct or covered siren accepts every notice, whichever
   further relays fail, up to the spare. If the faulty relays send nothing, a CUT OFF siren accepts
   nothing, and nor does an AT RISK one once the stated number of its named relays fall silent too. The
   survey's search isn't proved. Its answer is checked on every call, and the program panics if that's
   wrong, so the promise is proved of any answer that passes the check.

### Also proved
- A siren follows the four rules above, whatever it's sent. It accepts a notice only once, and as soon
  as it has enough independent routes. A copy counts only toward the notice with exactly its kind, area,
  number and text.
- If the faulty relays send nothing, a siren that isn't well linked accepts nothing.
- Within the limit, no siren ends a run sounding in an area for which the source issued no warning.
  Nor does one ignore a notice as outdated because of one that was issued at an earlier time.
- A siren's events are in order, and its row says SOUNDING exactly when it's healthy and they leave its
  horn going. With no delay, it acts on each notice for its area at the moment that it accepts it.
- "Accepted at" has the time and the routes of that acceptance. In "only 1 of 2 routes", the 1 is the
  most independent routes that the siren had.
- In a scenario that's accepted, the numbers agree with the times, and no two areas differ only in the
  white space around them. A notice is refused as out of order only if it and those above it really are.
- Given the same check of the search, each siren gets the verdict in the survey's table, and a weak one
  has as many routes as its bottleneck has relays, and none that avoids it. A new link gives a siren no
  more routes unless it joins a name from each list of `--links-for`.

### Only tested
- Apart from the points above, reading a scenario is only tested, including which mistake is reported
  and on which line. So is that each listed fault does what its table says.
- Writing out a report or a survey is only tested. That includes the FALSE marks, looking up each
  siren's delay, and putting each verdict beside the right siren and notice.
- Tests show that delays change nothing about what's accepted, when or on what evidence, or about a
  survey. They also show that the evidence in a run with no faults follows real links.
- Tests show that every link between the two lists of `--links-for` does add a route. They also cover
  which bottleneck and which routes are shown, where several would do.
- The exit codes are only tested, and so is that a run or a survey ends without a panic. Indexes and
  arithmetic are checked as the program runs.

Many of the tests compare random scenarios with slow, plain models. To check everything, run
`stet prove --thorough` and then `stet test --thorough --scripts`.

### Where the proofs stop
- Accepting a warning isn't the same as sounding it. Over the limit, a forged cancellation can keep
  even a well-linked, direct or covered siren quiet through a real warning.
- A printed route needn't follow real links. The part before a faulty relay may be a lie.
- The proofs take the source to be honest, and the radio to be the simulated one. That radio is proved
  to name each copy's true sender, to lose no copy, and to take from 100 ms to 1 s for a hop.
- They say nothing of a run that panics or never ends, and they rely on the claims of Stet's own
  libraries.

## What may surprise you
- **A siren that can't confirm a cancellation keeps sounding.** If it has a delay, it may even start
  after the cancellation was issued. Its line then says `lacked routes for cancellation 1`.
- **A new warning that shares a cancellation's time and number is cancelled by it.** If cancellation 2
  and warning 2 are both issued at `1h`, the scenario isn't refused, and the sirens end up quiet. Give
  the new warning a higher number.
- **Listing a faulty relay can make a survey look better.** Each one uses up a spare failure, even if it
  has no links. So a siren can turn from AT RISK to `covered`, though it's no safer.

## Writing a scenario
A scenario has one statement on each line, with quotes and `#` comments as in a shell. Declare a
siren before you name it. Times look like `250ms`, `5s` or `1m30s`. [examples/](examples) has five
scenarios, each with its report or its survey.

| Line | Meaning |
|-|-|
| `tolerate 1` | The fault limit, which has to be stated. |
| `area ridge dam farm` | Declares the sirens dam and farm, in the area ridge. |
| `link dam source farm` | Links dam both ways to each of the others. `source` is the warning service. |
| `at 0s warning ridge 1 "Leave now"` | The source issues warning number 1 for ridge. |
| `at 1m cancellation ridge 1 "All clear"` | It cancels ridge's warnings up to number 1. |
| `delay dam 30s` | Dam sounds each warning 30 seconds after accepting it. See [Delays](#delays). |
| `faulty dam silent` | Dam passes nothing on. |
| `faulty dam garbles text "Stay home"` | It overwrites the `text`, `area`, `number` or `kind` of what it passes on. |
| `faulty dam hides route` | It pretends that it heard each copy from the source. |
| `faulty dam holds warnings 5m` | It delays warnings, but not cancellations. |
| `faulty dam forges at 5s warning ridge 9 "Run"` | It makes a notice up, and sends it under several false routes. |

A relay may have several faults, and counts once toward the limit. The source is trusted, so it can't
be faulty.

Only line feeds divide the lines. Carriage returns are allowed at a line's end, and refused anywhere
else, even in a comment or in quotes. A comment runs to the line feed. Unicode's other line breaks, such
as U+0085 and U+2028, are allowed in it, so whatever follows one is still part of the comment.

An `area` line is refused if its area begins or ends with a space, including any Unicode white space.
Spaces inside the name are allowed, and texts and what faulty relays forge or garble are exempt. Other
misspelled areas aren't caught: `area rigde farm` puts farm in an area of its own, where it stays quiet
through ridge's warnings. So does an unseen character that isn't white space, such as U+200B.

Sirens go by numbers alone, so the numbers have to agree with the times. Of two notices that the
source issues for one area at different times, the later must have a higher number, or be a
cancellation with the same number as the earlier warning. Otherwise the scenario is refused, with
exit code 1 and no report:

    sirens: line 7: out of order: cancellation 1 for ridge is issued after warning 5

That's the first line whose notice clashes with one above it, and the topmost one that it clashes
with. The notice that's issued later is named first. Notices may be written in any order, numbers may
skip, and each area has its own. Notices issued at the same time never clash, and their numbers order
them. What faulty relays forge or garble is exempt.

## Delays
Neighbors that start together drown each other out, so a siren may be given one delay. With
`delay dam 30s`, a warning that dam accepts at 1.02s is reported as `sounded warning 1 at 31.02s`.

- Only the sounding waits. The siren accepts notices, passes them on and obeys cancellations at once.
- Each warning waits the full delay, even if the horn is going or a newer warning has come.
- A horn sounds the warning that it started last, until it obeys a cancellation. It obeys one that
  covers that warning even if a newer warning is waiting, and the newer one still sounds on time. An
  outdated cancellation that stops no horn is `ignored outdated`.
- A warning that's cancelled while it waits never sounds, and is left out of the siren's line, as in
  [examples/staggered.report](examples/staggered.report).
- A siren's line lists its events by time, and on a tie in the order of acceptance. SOUNDING or quiet
  is how the horn ends up once every wait is over.
- A delay is no fault, and makes no difference to a faulty siren or to a survey.

## Surveys
A run shows only the faults that are written down. A survey says which sirens further failures could
cut off, and which relays they depend on. It simulates nothing, so notices and the seed make no
difference. This one is of [examples/district.txt](examples/district.txt):

    tmp/main --survey examples/district.txt

```
Fault limit 1: a siren that can't hear the source needs 2 independent routes.
Faulty relays: 0, which is within the limit.
Further failures to survive: 1.

Sirens
  ash    valley  direct
  birch  valley  direct
  creek  valley  direct
  dam    ridge   covered
  farm   ridge   AT RISK  2 of 3 routes, cut off by any 1 of ash birch
  gully  ridge   CUT OFF  1 of 3 routes
  hut    ridge   CUT OFF  1 of 3 routes
  inn    ridge   CUT OFF  0 of 3 routes

Bottlenecks
  dam > gully hut
  ash birch > farm
```

Here a siren's *routes* are the most routes from the source that share no relay and cross no faulty
one. The *spare*, or the further failures to survive, is the limit less the faulty relays, or 0 if
they're over it. Each siren gets the first verdict that fits:

| Verdict | When |
|-|-|
| `faulty` | It's listed as faulty. |
| `direct` | It's linked to the source. |
| `CUT OFF` | Its routes don't exceed the limit. |
| `AT RISK` | It has fewer routes than limit + 1 + spare, which is the 3 in "2 of 3 routes". |
| `covered` | It has at least that many. |

A siren's *bottleneck* is the smallest set of other healthy relays whose loss would leave it no route.
Of several, it's the one whose loss leaves the fewest sirens with any route. The last section groups
the weak sirens that have a route by their bottleneck, with the largest group first.

You can also ask which new links would help one siren:

    tmp/main --links-for farm examples/district.txt

```
A new link gives farm another route if it joins
  one of: source creek dam gully hut
  to one of: farm
```

A link straight to the source counts as another route. For a faulty or a direct siren, it only prints
`ash is faulty.` or `ash hears the source.` A name that isn't a siren's exits with 2, and so does
giving both options.

## Measured limits
A run is meant for a small network, a mesh of about two dozen sirens. Larger ones aren't refused,
but nothing is printed until the run is over. Four things make a run slow:

- **The routes worth keeping grow exponentially in a mesh.** Random meshes of 24 sirens took under a
  second, and those of 30 up to 20 seconds. Two rows of 16, with each pair linked to the next, took 25
  seconds, and a 7 by 7 grid hadn't finished after three minutes. A chain of 1,000 takes under a second.
- **A high limit multiplies the combinations of routes to try.** The mesh of 24 in
  [test/garblers.sh](test/garblers.sh), with as many relays garbling the text as the limit allows, took
  at most 2 seconds with any limit from 1 to 11. So did 22 of 24 random meshes of that size, with
  limits of 4 to 11 and as many garblers. But one took 8 seconds, one with a limit of 10 took 28, and
  others may be slower still.
- **Relays that garble different fields multiply the false versions of each notice.** That costs time
  and memory, even with a low limit. One mesh of 24 with a limit of 4, four such relays and four
  notices took 29 seconds and 262 MB, and about 50 seconds on a slower machine.
- **One garbler slows even a shallow network, if it's large.** With a limit of 1, three hubs that hear
  the source, and 997 sirens linked to all three, one warning took 12 seconds, and over 20 on a slower
  machine.

Surveys can be larger. Meshes of 1,000 sirens with a dozen neighbors each took up to 1.5 seconds to
survey, and one of 5,000 took 15. `--links-for` took well under a second for either.
