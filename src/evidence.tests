import random
import ./samples { FewRelays, most_by_brute_force, route_of }

fn sorted_relays(routes: [Route]) -> List<List<RelayId>> {
  routes.map(route => copy route.relays).sorted()
}

test "a direct copy is enough, whatever the limit" {
  expect completed_by(Route([]), [], each(0, 1, 1000)) is some([only]) and only.is_direct()
}

test "it takes one more route than the limit" {
  kept = [Route([1]), Route([2, 3])]
  expect completed_by(Route([4]), kept, 2) is some(found) and found.size == 3
  expect completed_by(Route([4]), kept, 3) is none
}

test "routes that share their first, a middle or their last relay don't count together" {
  other = each(Route([1, 5, 6]), Route([4, 2, 6]), Route([4, 5, 3]))
  expect completed_by(other, [Route([1, 2, 3]), other], 1) is none
}

test "a route that blocks two others is passed over" {
  routes = [Route([1, 2]), Route([1, 3, 4]), Route([5, 6, 2])]
  expect sorted_relays(most_independent(routes)) == [[1, 3, 4], [5, 6, 2]]
}

type FewRoutes = List<FewRelays> where it.size <= 10

test "the search finds as many routes as trying every subset does" (heard: FewRoutes) {
  expect most_independent(heard.map(relays => route_of(relays))).size == most_by_brute_force(heard)
}

test "many routes through too few relays are ruled out without trying every combination" {
  var routes = List<Route>()
  for liar in 0..12 {
    for neighbor in 12..40 { routes.push(Route([liar, neighbor])) }
  }

  expect most_independent(routes).size == 12
}

// The links are few at one end of the routes, and the relays that are crossed most are elsewhere.
test "too few links at the source or at the siren are always seen from the ends" (seed: Int) {
  var rng = random.new(seed), routes = List<Route>()
  links = rng.between(1, 10)
  is_at_source = each(true, false)
  mesh = List.filled_by(12, index => Size(links + index))
  for _ in 0..rng.between(1, 200) {
    var relays = rng.sample(mesh, rng.between(0, 5))
    relays.push(Size(rng.below(links)))
    if is_at_source { relays.reverse() }
    routes.push(Route(relays))
  }

  which: Ends = if is_at_source { :first } else { :last }
  expect have_too_few_ends(routes, every_index(routes), links + 1, which)
}

// Any of the ends may come first or last, so it takes nearly all of them to block every route.
test "routes that compete for the same ends are counted without trying every combination" (
  seed: Int,
) {
  var rng = random.new(seed), routes = List<Route>()
  ends = each(2..26)
  for one in 0..ends {
    for other in 0..one {
      middle = List.filled_by(rng.below(3), hop => Size(ends + 2 * routes.size + hop))
      var relays: List<RelayId> = [one] + middle + [other]
      if rng.chance(0.5) { relays.reverse() }
      routes.push(Route(relays))
    }
  }

  rng.shuffle(edit routes)
  expect most_independent(routes).size == ends / 2
}

// A model of the search, which takes no shortcuts.
fn first_choice(routes: [Route], count: Int) -> List<Route>? {
  if count == 0 { return [] }
  for at, first in routes {
    rest = routes[at + 1..].filter(route => not route.relays.any(relay => first.relays.has(relay)))
    if first_choice(rest, count - 1) is some(found) { return found + [first] }
  }

  none
}

test "no shortcut changes which routes are shown" (heard: FewRoutes) {
  routes = heard.map(relays => route_of(relays))
  best = most_independent(routes)
  expect first_choice(routes, best.size) is some(found)
    and sorted_relays(found) == sorted_relays(best)
}
