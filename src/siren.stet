// The rules that one siren follows. It knows nothing of the network but how many relays there are.
import ./evidence { are_among, are_too_few, has_stand_in, is_sufficient }
import ./notice { Notice }
import ./route { RelayId, Route, keep_if_useful }

// The neighbor that a message came from, which is the only thing that a receiver can trust.
pub type Sender = source | relay(RelayId)

// One copy of a notice. `crossed` lists the relays before its sender, if the sender is honest.
pub data Message { notice: Notice, crossed: List<RelayId> }

// How a notice stood at the moment that it was accepted. A current one was for the siren's own
// area, and nothing that had been accepted superseded it. horn.stet works out what the horn did
// about it.
pub type Standing = current | outdated | other_area

pub data Acceptance { notice: Notice, at: Duration, evidence: List<Route>, standing: Standing }

pub spec fn Acceptance.is_current_warning(self) -> Bool {
  @standing == :current and @notice.kind == :warning
}

pub type Siren {
  pub readonly id: RelayId,
  pub readonly area: Text,
  pub readonly fault_limit: Size,
  pub readonly relay_count: Size,
  pub readonly heard: Map<Notice, List<Route>> = Map(),
  pub readonly accepted: List<Acceptance> = [],
  pub readonly in_force: Notice? = none,
}
  claim every acceptance in @accepted { is_sufficient(acceptance.evidence, @fault_limit) }
  claim @accepted.all_distinct(acceptance => acceptance.notice)

  // It holds a notice back only while it has no direct copy, and too few independent routes.
  claim every notice, routes in @heard {
    @has_accepted(notice) or are_too_few(routes, @fault_limit)
  }

  // The notice in force is the latest that was accepted for this area, in whatever order they came.
  claim if @in_force is some(latest) {
    latest.area == @area and any acceptance in @accepted {
      acceptance.notice == latest and acceptance.standing == :current
    }
  }
  claim every acceptance in @accepted {
    if acceptance.notice.area == @area {
      @in_force is some(latest) and not acceptance.notice.supersedes(latest)
    }
  }

  // A notice is current only if nothing that was accepted before supersedes it, and is outdated
  // only if one that came into force does.
  claim every at, acceptance in @accepted {
    is_outdated = any earlier in @accepted[..at] { earlier.notice.supersedes(acceptance.notice) }
    match acceptance.standing {
      :current => acceptance.notice.area == @area and not is_outdated
      :outdated => any earlier in @accepted[..at] {
        earlier.standing == :current and earlier.notice.supersedes(acceptance.notice)
      }
      :other_area => acceptance.notice.area != @area
    }
  }

pub fn Siren.new(id: RelayId, area: Str, fault_limit: Size, relay_count: Size) -> Siren {
  Siren { id, area, fault_limit, relay_count }
}

// Once it holds enough routes for a notice, or ones that can stand in for them, it has accepted it.
pub proof fn enough_routes_convince(siren: Siren, notice: Notice, routes: List<Route>) {
  require is_sufficient(routes, siren.fault_limit)
  require every route in routes { siren.knows(notice, route.relays) }
  claim siren.has_accepted(notice)
}

// Whether the horn is going once every wait is over, given what's been accepted so far. A siren
// with a delay may not have started yet.
pub fn Siren.is_left_sounding(self) -> Bool {
  // That's so if, and only if, it has accepted a warning for its area that isn't cancelled.
  claim result == any acceptance in @accepted {
    acceptance.notice.kind == :warning
      and acceptance.notice.area == @area
      and not @has_cancelled(acceptance.notice.number)
  }

  @in_force is some(latest) and latest.kind == :warning
}

pub spec fn Siren.has_cancelled(self, number: Int) -> Bool {
  any acceptance in @accepted {
    acceptance.notice.kind == :cancellation
      and acceptance.notice.area == @area
      and acceptance.notice.number >= number
  }
}

pub spec fn Siren.has_accepted(self, notice: Notice) -> Bool {
  any acceptance in @accepted { acceptance.notice == notice }
}

pub spec fn Siren.accepted_in_time_order(self) -> Bool {
  every at, later in @accepted {
    every earlier in 0..at { @accepted[earlier].at <= later.at }
  }
}

// It has a route for the notice that uses only these relays.
pub spec fn Siren.knows(self, notice: Notice, relays: [RelayId]) -> Bool {
  has_stand_in(@routes_for(notice), relays)
}

// A real copy could reach this siren with such a record.
pub spec fn Siren.is_plausible(self, relays: [RelayId]) -> Bool {
  relays.all_distinct(relay => relay)
    and every relay in relays { relay != @id and relay < @relay_count }
}

pub spec fn Siren.routes_for(self, notice: Notice) -> [Route] { @heard.get(notice) else [] }

pub fn Siren.acceptance_of(self, notice: Notice) -> read Acceptance? {
  claim (result is not none) == @has_accepted(notice)
  claim if result is some(found) {
    found.notice == notice and any acceptance in @accepted { identical(acceptance, found) }
  }

  @accepted.first_where(acceptance => acceptance.notice == notice)
}

// The receiver adds the sender to the record, so a relay can't leave itself out.
pub spec fn recorded(sender: Sender, message: Message) -> [RelayId] {
  match sender {
    :source => []
    :relay(neighbor) => message.crossed + [neighbor]
  }
}

// Takes in one copy, and returns the copy to pass on, unless it told this siren nothing new.
pub fn Siren.hear(edit self, sender: Sender, message: Message, now: Duration) -> Message? {
  claim @id == old @id and @area == old @area
  claim @fault_limit == old @fault_limit and @relay_count == old @relay_count

  // Nothing that was accepted is forgotten, and no copy undoes a cancellation.
  claim every earlier in old @accepted {
    any acceptance in @accepted { identical(acceptance, earlier) }
  }

  claim every number: Int {
    if (old self).has_cancelled(number) { @has_cancelled(number) }
  }

  // The copy counts toward exactly the notice that it carries, by the route that it came along.
  claim every notice, routes in @heard {
    every route in routes {
      (notice == message.notice and route.relays == recorded(sender, message))
        or any earlier in (old self).routes_for(notice) { identical(earlier, route) }
    }
  }

  // Only that notice can be accepted, at this time, and only on routes that it was heard along.
  claim every acceptance in @accepted {
    (any earlier in old @accepted { identical(earlier, acceptance) })
      or (acceptance.notice == message.notice
        and acceptance.at == now
        and are_among(acceptance.evidence, @routes_for(message.notice)))
  }

  claim if (old self).accepted_in_time_order()
      and every earlier in old @accepted { earlier.at <= now } {
    @accepted_in_time_order()
  }

  // Only accepting a current notice changes how the horn will be left, and its kind says which way.
  claim if @accepted.size == old @accepted.size {
    @is_left_sounding() == (old self).is_left_sounding()
  } else {
    @accepted.last() is some(newest) and match newest.standing {
      :current => @is_left_sounding() == (newest.notice.kind == :warning)
      :outdated | :other_area => @is_left_sounding() == (old self).is_left_sounding()
    }
  }

  // It keeps and passes on exactly the plausible copies that it had no route as good as, whether or
  // not it believes them, and it never loses the use of a route.
  spec relays = recorded(sender, message)
  claim (result is not none)
    == (@is_plausible(relays) and not (old self).knows(message.notice, relays))
  claim if @is_plausible(relays) { @knows(message.notice, relays) }
  claim every notice, routes in old @heard {
    every route in routes { @knows(notice, route.relays) }
  }

  claim if result is none { identical(self, old self) }
  claim if result is some(onward) {
    onward.notice == message.notice and onward.crossed == recorded(sender, message)
  }

  notice = message.notice
  route = try @route_of(sender, message)
  edit kept = @heard.get_or_insert(notice, [])
  spec earlier_routes = kept
  if not keep_if_useful(edit kept, route) { return none }

  is_pending = not @accepted.any(acceptance => acceptance.notice == notice)
  prove if is_pending { are_too_few(earlier_routes, @fault_limit) }
  proof evidence.only_the_newest_can_complete(earlier_routes, kept, route, @fault_limit)
  if is_pending and evidence.completed_by(route, kept, @fault_limit) is some(found) {
    standing = standing_of(notice, @area, @in_force)
    @accepted.push(Acceptance { notice, at: now, evidence: found, standing })
    if standing == :current { @in_force = notice }
  }

  // Sirens further on may need this route, whether or not this one believes the notice.
  Message { notice, crossed: route.relays }
}

fn standing_of(notice: Notice, area: Str, in_force: Notice?) -> Standing {
  if notice.area != area { return :other_area }
  if in_force is some(latest) and latest.supersedes(notice) { return :outdated }
  :current
}

// Returns none for a copy that has been here already, or whose record no real copy could have.
fn Siren.route_of(self, sender: Sender, message: Message) -> Route? {
  claim (result is not none) == @is_plausible(recorded(sender, message))
  claim if result is some(route) { route.relays == recorded(sender, message) }

  :relay(neighbor) = sender else return Route([])
  relays = message.crossed + [neighbor]
  for at, relay in relays {
    if relay == @id or relay >= @relay_count or relays[..at].has(relay) { return none }
  }

  Route(relays)
}
