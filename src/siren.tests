import ./notice { Kind }
import ./samples { FewRelays, cancellation, most_by_brute_force, warning }

fn new_siren() -> Siren { Siren(0, "ridge", fault_limit: 1, relay_count: 9) }

// Delivers a copy from the last of `relays`, or from the source if there are none.
fn Siren.hear_along(edit self, relays: [RelayId], notice: Notice) -> ignorable Message? {
  neighbor = relays.last() else return @hear(:source, Message { notice, crossed: [] }, 0s)
  @hear(:relay(neighbor), Message { notice, crossed: relays[..relays.size - 1] }, 0s)
}

test "a copy from the source is accepted at once, and only once" {
  var siren = new_siren()
  expect siren.hear_along([], warning(1)) == Message { notice: warning(1), crossed: [] }
  expect siren.hear_along([], warning(1)) is none
  expect siren.accepted.size == 1
}

test "a distant warning is accepted when its second independent route arrives" {
  var siren = new_siren()
  siren.hear_along([1, 2], warning(1))
  siren.hear_along([1, 3], warning(1))
  expect siren.accepted.is_empty()

  siren.hear_along([4, 2], warning(1))
  expect siren.acceptance_of(warning(1)) is some(acceptance)
    and acceptance.evidence.map(route => copy route.relays) == [[1, 3], [4, 2]]
}

test "one neighbor can't pass for the source, or for several routes" {
  var siren = new_siren()
  for invented in 2..9 { siren.hear_along([invented, 1], warning(1)) }
  siren.hear_along([1], warning(1))
  expect siren.accepted.is_empty()
}

test "copies that differ in any way don't count together" {
  altered = each(
    Notice { ..warning(1), text: "leave now" },
    Notice { ..warning(1), text: "Leave now " },
    Notice { ..warning(1), area: "Ridge" },
    Notice { ..warning(1), number: 2 },
    Notice { ..warning(1), kind: :cancellation },
  )
  var siren = new_siren()
  siren.hear_along([1], altered)
  siren.hear_along([2], warning(1))
  expect siren.accepted.is_empty()

  // Nor does the altered copy get in the way of the real one.
  siren.hear_along([1], warning(1))
  expect siren.accepted.map(acceptance => copy acceptance.notice) == [warning(1)]
}

test "useful copies are passed on before and after the warning is accepted" {
  var siren = new_siren()
  for neighbor in 1..5 {
    expect siren.hear_along([neighbor], warning(1))
      == Message { notice: warning(1), crossed: [neighbor] }
    expect siren.hear_along([neighbor, 8], warning(1)) is none
  }

  expect siren.accepted.size == 1
}

test "a copy that has looped, or names a relay that doesn't exist, is ignored" {
  var siren = new_siren()
  expect siren.hear_along([each(0, 1, 9, 1 << 50), 2, 1], warning(1)) is none
  expect siren.heard.is_empty()
}

type SmallLimit = Int where 0 <= it <= 3
type FewCopies = List<FewRelays> where it.size <= 10

// The model remembers every copy, where the siren drops detours and searches only from the newest.
test "it accepts as soon as any of the copies so far are enough" (
  limit: SmallLimit,
  copies: FewCopies,
) {
  var siren = Siren(0, "ridge", fault_limit: limit, relay_count: 9), plausible = List<FewRelays>()
  for relays in copies {
    is_plausible = not relays.has(0) and Set.of(relays).size == relays.size
    is_news = not plausible.any(earlier => earlier.all(relay => relays.has(relay)))
    if is_plausible { plausible.push(relays) }

    onward = siren.hear_along(relays.map(relay => Size(relay)), warning(1))
    expect (onward is not none) == (is_plausible and is_news)
    expect siren.is_left_sounding() == (most_by_brute_force(plausible) > limit)
  }
}

fn Siren.confirm(edit self, notice: Notice) {
  @hear_along([1], notice)
  @hear_along([2], notice)
}

fn Siren.standings(self) -> List<(Standing, Kind)> {
  @accepted.map(acceptance => (acceptance.standing, acceptance.notice.kind))
}

test "a warning sounds the siren, a cancellation silences it, and a new warning sounds it again" {
  var siren = new_siren()
  for (notice, is_sounding) in [(warning(1), true), (cancellation(2), false), (warning(3), true)] {
    siren.confirm(notice)
    expect siren.is_left_sounding() == is_sounding
  }

  expect siren.standings()
    == [(:current, :warning), (:current, :cancellation), (:current, :warning)]
}

test "a warning that arrives after its cancellation doesn't sound" {
  var siren = new_siren()
  siren.confirm(cancellation(each(1, 2)))
  siren.confirm(warning(1))
  expect not siren.is_left_sounding()
  expect siren.standings() == [(:current, :cancellation), (:outdated, :warning)]
}

test "a cancelled warning that's replayed doesn't sound again, even from the source" {
  var siren = new_siren()
  siren.confirm(warning(1))
  siren.confirm(cancellation(1))
  siren.hear_along([3], warning(1))
  siren.hear_along([], warning(1))
  expect not siren.is_left_sounding()
  expect siren.standings() == [(:current, :warning), (:current, :cancellation)]
}

test "an old, an unconfirmed or another area's cancellation doesn't silence the siren" {
  var siren = new_siren()
  siren.hear_along([1], cancellation(Int.max_value()))
  siren.confirm(warning(3))
  siren.confirm(cancellation(2))
  siren.confirm(Notice { ..cancellation(4), area: "valley" })
  expect siren.is_left_sounding()
  expect siren.standings()
    == [(:current, :warning), (:outdated, :cancellation), (:other_area, :cancellation)]
}

test "another area's warning is passed on, but doesn't sound" {
  var siren = new_siren()
  expect siren.hear_along([], Notice { ..warning(1), area: "valley" }) is not none
  expect not siren.is_left_sounding()
}
