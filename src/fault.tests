import ./samples { cancellation, warning }

fn outgoing(at: Duration, notice: Notice, crossed: [RelayId]) -> Outgoing {
  Outgoing { at, message: Message { notice, crossed } }
}

test "each fault changes just its own part of a copy" {
  real = warning(1)
  honest = outgoing(1s, real, [4])
  expect distort([:silent], honest) is none
  expect distort([:garbles_text("Stay")], honest)
    == outgoing(1s, Notice { ..real, text: "Stay" }, [4])
  expect distort([:garbles_area("bay")], honest)
    == outgoing(1s, Notice { ..real, area: "bay" }, [4])
  expect distort([:garbles_number(7)], honest) == outgoing(1s, warning(7), [4])
  expect distort([:garbles_kind(:cancellation)], honest)
    == outgoing(1s, Notice { ..real, kind: :cancellation }, [4])
  expect distort([:hides_route, :holds_warnings(1m)], honest) == outgoing(61s, real, [])
  expect distort([:forges(0s, warning(9))], honest) == honest
}

test "a relay that holds warnings lets cancellations through" {
  honest = outgoing(1s, cancellation(1), [4])
  expect distort([:holds_warnings(1m)], honest) == honest
}

test "a forgery is sent under several false records" {
  expect forgeries([:silent, :forges(5s, warning(9))], [1, 2])
    == [outgoing(5s, warning(9), [1]), outgoing(5s, warning(9), [2]), outgoing(5s, warning(9), [])]
}
