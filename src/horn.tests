import ./notice { Notice }
import ./samples { cancellation, warning }
import ./siren { Message, Siren }

// What a siren in ridge does, and when, if it hears these notices from the source.
fn deeds(delay: Duration, heard: [(Duration, Notice)]) -> List<(Duration, Notice)> {
  var dam = Siren(0, "ridge", 0, 1)
  for (at, notice) in heard { _ = dam.hear(:source, Message { notice, crossed: [] }, at) }
  timeline(dam, delay).map(event => (event.micros * 1us, copy dam.accepted[event.cause].notice))
}

test "a warning that's cancelled while it waits never sounds" {
  all_clear = (each(1s, 20s, 31s - 1us), cancellation(each(1, 2)))
  expect deeds(30s, [(1s, warning(1)), all_clear]) == [all_clear]
}

test "a cancellation at the very end of a wait comes after the sounding" {
  delay = each(0s, 30s)
  all_clear = (1s + delay, cancellation(1))
  expect deeds(delay, [(1s, warning(1)), all_clear]) == [(1s + delay, warning(1)), all_clear]
}

test "a cancellation ends every wait that it covers, and a new warning revives none" {
  expect deeds(30s, [(1s, warning(1)), (2s, warning(2)), (3s, cancellation(2)), (4s, warning(3))])
    == [(3s, cancellation(2)), (34s, warning(3))]
}

test "an outdated cancellation still ends the wait of the warning that it covers" {
  expect deeds(30s, [(1s, warning(1)), (2s, warning(2)), (3s, cancellation(1))])
    == [(3s, cancellation(1)), (32s, warning(2))]
}

test "a wait goes on past a cancellation for another area, or with a lower number" {
  elsewhere = Notice { ..cancellation(9), area: "valley" }
  expect deeds(30s, [(1s, warning(2)), (2s, elsewhere), (3s, cancellation(1))])
    == [(3s, cancellation(1)), (31s, warning(2))]
}
