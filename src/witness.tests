import ./scenario_file

// The sirens are numbered from a, which is 0, to far, which is 5.
const town = """
  tolerate 1
  area ridge a b c d e far
  link source a b c
  link d a b
  link e a
  link far c d e
  faulty c silent
  """

fn confirms(routes: List<List<RelayId>>) -> Bool {
  confirms_routes(scenario_file.parse(town), routes.map(relays => Route(relays)), 5)
}

test "routes have to follow links through healthy relays, and cross none twice" {
  expect confirms([[0, 4], [1, 3]])
  expect not confirms([[0, 3], [1, 3]])
  expect not confirms([[2]])
  expect not confirms([[]]) and not confirms([[3]]) and not confirms([[1, 4]])
  expect not confirms([[0, 3, 0, 4]]) and not confirms([[0, 4, 5, 3]])
}

fn separates(relays: List<RelayId>, beyond: List<Int>) -> Bool {
  cut = Cut { relays, is_beyond: List.filled_by(6, id => beyond.has(id)) }
  cut.separates(scenario_file.parse(town), 5)
}

test "a cut has to leave no healthy way to the sirens beyond it" {
  expect separates([0, 1], [3, 4, 5]) and separates([3, 4], [5])
  expect not separates([3], [5]) and not separates([3], [4, 5]) and not separates([3], [0, 4, 5])
  expect not separates([], [])
}
