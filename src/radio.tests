import ./samples { warning }

fn sample() -> Message { Message { notice: warning(1), crossed: [] } }

test "each receiver gets one copy, in order of time, and within a hop's limits" (seed: Int) {
  var air = Air(seed), receivers = List<RelayId>(), latest = 0s
  air.broadcast(1m, :source, [0, 1, 2], sample())
  air.broadcast(5s, :relay(7), [3, 4], sample())
  while air.next() is some(arrival) {
    (start, sender) = if arrival.receiver < 3 { (1m, Sender.source) } else { (5s, Sender.relay(7)) }
    expect arrival.sender == sender and arrival.message == sample()
    expect 100ms <= arrival.arrives - start <= 1s and arrival.arrives >= latest
    latest = arrival.arrives
    receivers.push(arrival.receiver)
  }

  expect receivers.sorted() == [0, 1, 2, 3, 4]
}

test "nothing can be sent into the past" {
  var air = Air(1)
  air.broadcast(1m, :source, [0], sample())
  first = air.next() else panic("a copy was sent")
  air.broadcast(each(-1h, 0s, 1m), :relay(0), [1], sample())
  expect air.next() is some(second) and second.arrives >= first.arrives + 100ms
}
