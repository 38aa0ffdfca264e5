import ./scenario_file

// The sirens are numbered from a, which is 0, to far, which is 5.
const town = """
  tolerate 1
  area ridge a b c d e far
  link source a b c
  link d a b
  link e a
  link far c d e
  faulty c silent
  """

fn confirms(routes: List<List<RelayId>>) -> Bool {
  confirms_routes(scenario_file.parse(town), routes.map(relays => Route(relays)), 5)
}

test "routes have to follow links through healthy relays, and cross none twice" {
  expect confirms([[0, 4], [1, 3]])
  expect not confirms([[0, 3], [1, 3]])
  expect not confirms([[2]])
  expect not confirms([[]]) and not confirms([[3]]) and not confirms([[1, 4]])
  expect not confirms([[0, 3, 0, 4]]) and not confirms([[0, 4, 5, 3]])
}
