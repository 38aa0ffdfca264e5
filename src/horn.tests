import random
import ./notice { Notice }
import ./samples { cancellation, warning }
import ./siren { Message, Siren }

// A siren in ridge that has heard these notices from the source.
fn siren_after(heard: [(Duration, Notice)]) -> Siren {
  var dam = Siren(0, "ridge", 0, 1)
  for (at, notice) in heard { _ = dam.hear(:source, Message { notice, crossed: [] }, at) }
  dam
}

// Which notices it acts on, and when.
fn deeds(delay: Duration, heard: [(Duration, Notice)]) -> List<(Duration, Notice)> {
  dam = siren_after(heard)
  timeline(dam, delay).map(event => (event.micros * 1us, copy dam.accepted[event.cause].notice))
}

test "a warning that's cancelled while it waits never sounds" {
  all_clear = (each(1s, 20s, 31s - 1us), cancellation(each(1, 2)))
  expect deeds(30s, [(1s, warning(1)), all_clear]) == [all_clear]
}

test "a cancellation at the very end of a wait comes after the sounding" {
  delay = each(0s, 30s)
  all_clear = (1s + delay, cancellation(1))
  expect deeds(delay, [(1s, warning(1)), all_clear]) == [(1s + delay, warning(1)), all_clear]
}

test "a cancellation ends every wait that it covers, and a new warning revives none" {
  expect deeds(30s, [(1s, warning(1)), (2s, warning(2)), (3s, cancellation(2)), (4s, warning(3))])
    == [(3s, cancellation(2)), (34s, warning(3))]
}

test "an outdated cancellation still ends the wait of the warning that it covers" {
  expect deeds(30s, [(1s, warning(1)), (2s, warning(2)), (3s, cancellation(1))])
    == [(3s, cancellation(1)), (32s, warning(2))]
}

test "a wait goes on past a cancellation for another area, or with a lower number" {
  elsewhere = Notice { ..cancellation(9), area: "valley" }
  expect deeds(30s, [(1s, warning(2)), (2s, elsewhere), (3s, cancellation(1))])
    == [(3s, cancellation(1)), (31s, warning(2))]
}

// A model of a horn, which lives through each second in turn. It ends the waits that are due, and
// then takes the notices that arrive.
fn live_through(delay: Duration, heard: [(Duration, Notice)]) -> List<Event> {
  var events = List<Event>(), waiting = List<Size>(), sounding: Int? = none
  for second in 0..20 {
    now = second * 1s
    for cause, (at, notice) in heard {
      if at == now {
        is_outdated = heard[..cause].any(((_, earlier)) => earlier.supersedes(notice))
        is_all_clear = notice.kind == :cancellation
        if is_all_clear {
          waiting.retain(other => heard[other].1.number > notice.number)
        }

        covers_horn = sounding is some(number) and number <= notice.number
        if is_all_clear and (covers_horn or not is_outdated) {
          sounding = none
          events.push(Event { micros: now.micros(), cause, deed: :obeyed })
        } else if is_outdated {
          events.push(Event { micros: now.micros(), cause, deed: :ignored })
        } else {
          waiting.push(cause)
        }
      }

      if at + delay == now and waiting.has(cause) {
        sounding = notice.number
        events.push(Event { micros: now.micros(), cause, deed: :sounded })
      }
    }
  }

  events
}

// Times are whole seconds, so ties are common, and notices often overtake those just before them.
test "the events are those of a horn that lives through its waits" (seed: Int) {
  var rng = random.new(seed), heard = List<(Duration, Notice)>()
  for number in 0..5 {
    for notice in [warning(number), cancellation(number)] {
      if rng.chance(0.7) { heard.push(((2 * number + rng.below(7)) * 1s, notice)) }
    }
  }

  rng.shuffle(edit heard)
  heard.sort_by(((at, _)) => at)
  delay = each(0..5) * 1s
  expect timeline(siren_after(heard), delay) == live_through(delay, heard)
}
