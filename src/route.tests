import ./samples { FewRelays, route_of }

test "a repeat, a reordering or a detour of a kept route isn't kept" {
  var kept: List<Route> = [Route([1, 2])]
  expect not keep_if_useful(edit kept, each(Route([1, 2]), Route([2, 1]), Route([1, 70, 2])))
  expect kept.size == 1 and kept[0].relays == [1, 2]
}

test "a shortcut replaces its detours and leaves the other routes" {
  var kept: List<Route> = [Route([1, 2, 3]), Route([1, 4]), Route([1, 5, 3])]
  expect keep_if_useful(edit kept, Route([1, 3]))
  expect kept.size == 2 and kept[0].relays == [1, 4] and kept[1].relays == [1, 3]
}

test "every route that was heard has a kept one that can stand in for it" (heard: [FewRelays]) {
  routes = heard.map(relays => route_of(relays))
  var kept = List<Route>()
  for route in routes { _ = keep_if_useful(edit kept, route) }
  for route in routes {
    expect kept.any(stand_in => stand_in.relays.all(relay => route.relays.has(relay)))
  }
}
