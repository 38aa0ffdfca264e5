// The rules that one siren follows. It knows nothing of the network but how many relays there are.
import ./evidence { are_among, is_sufficient }
import ./notice { Notice }
import ./route { RelayId, Route, keep_if_useful }

// The neighbor that a message came from, which is the only thing that a receiver can trust.
pub type Sender = source | relay(RelayId)

// One copy of a notice. `crossed` lists the relays before its sender, if the sender is honest.
pub data Message { notice: Notice, crossed: List<RelayId> }

// What accepting a notice did to the horn. The last two leave it as it was.
pub type Effect = sounded | silenced | superseded | other_area

pub data Acceptance { notice: Notice, at: Duration, evidence: List<Route>, effect: Effect }

pub type Siren {
  pub readonly id: RelayId,
  pub readonly area: Text,
  pub readonly fault_limit: Size,
  relay_count: Size,
  pub readonly heard: Map<Notice, List<Route>> = Map(),
  pub readonly accepted: List<Acceptance> = [],
  pub readonly in_force: Notice? = none,
}
  claim every acceptance in @accepted { is_sufficient(acceptance.evidence, @fault_limit) }

  // The notice in force is the latest that was accepted for this area, in whatever order they came.
  claim if @in_force is some(latest) {
    latest.area == @area and any acceptance in @accepted { acceptance.notice == latest }
  }
  claim every acceptance in @accepted {
    if acceptance.notice.area == @area {
      @in_force is some(latest) and not acceptance.notice.supersedes(latest)
    }
  }

pub fn Siren.new(id: RelayId, area: Str, fault_limit: Size, relay_count: Size) -> Siren {
  Siren { id, area, fault_limit, relay_count }
}

pub fn Siren.is_sounding(self) -> Bool {
  // It sounds if, and only if, it has accepted a warning for its area that isn't cancelled.
  claim result == any acceptance in @accepted {
    acceptance.notice.kind == :warning
      and acceptance.notice.area == @area
      and not @has_cancelled(acceptance.notice.number)
  }

  @in_force is some(latest) and latest.kind == :warning
}

pub spec fn Siren.has_cancelled(self, number: Int) -> Bool {
  any acceptance in @accepted {
    acceptance.notice.kind == :cancellation
      and acceptance.notice.area == @area
      and acceptance.notice.number >= number
  }
}

pub spec fn Siren.routes_for(self, notice: Notice) -> [Route] { @heard.get(notice) else [] }

pub fn Siren.acceptance_of(self, notice: Notice) -> read Acceptance? {
  @accepted.first_where(acceptance => acceptance.notice == notice)
}

// The receiver adds the sender to the record, so a relay can't leave itself out.
pub spec fn recorded(sender: Sender, message: Message) -> [RelayId] {
  match sender {
    :source => []
    :relay(neighbor) => message.crossed + [neighbor]
  }
}

// Takes in one copy, and returns the copy to pass on, unless it told this siren nothing new.
pub fn Siren.hear(edit self, sender: Sender, message: Message, now: Duration) -> Message? {
  claim @fault_limit == old @fault_limit and @area == old @area

  // Nothing that was accepted is forgotten, and no copy undoes a cancellation.
  claim every earlier in old @accepted {
    any acceptance in @accepted { identical(acceptance, earlier) }
  }

  claim every number: Int {
    if (old self).has_cancelled(number) { @has_cancelled(number) }
  }

  // The copy counts toward exactly the notice that it carries, by the route that it came along.
  claim every notice, routes in @heard {
    every route in routes {
      (notice == message.notice and route.relays == recorded(sender, message))
        or any earlier in (old self).routes_for(notice) { identical(earlier, route) }
    }
  }

  // Only that notice can be accepted, and only on routes that it was heard along.
  claim every acceptance in @accepted {
    (any earlier in old @accepted { identical(earlier, acceptance) })
      or (acceptance.notice == message.notice
        and are_among(acceptance.evidence, @routes_for(message.notice)))
  }

  claim if result is some(onward) {
    onward.notice == message.notice and onward.crossed == recorded(sender, message)
  }

  notice = message.notice
  route = try @route_of(sender, message)
  edit kept = @heard.get_or_insert(notice, [])
  if not keep_if_useful(edit kept, route) { return none }

  is_pending = not @accepted.any(acceptance => acceptance.notice == notice)
  if is_pending and evidence.completed_by(route, kept, @fault_limit) is some(found) {
    effect = @effect_of(notice)
    @accepted.push(Acceptance { notice, at: now, evidence: found, effect })
    if effect is :sounded | :silenced { @in_force = notice }
  }

  // Sirens further on may need this route, whether or not this one believes the notice.
  Message { notice, crossed: route.relays }
}

fn Siren.effect_of(self, notice: Notice) -> Effect {
  if notice.area != @area { return :other_area }
  if @in_force is some(latest) and latest.supersedes(notice) { return :superseded }
  match notice.kind {
    :warning => :sounded
    :cancellation => :silenced
  }
}

// Returns none for a copy that has been here already, or whose record no real copy could have.
fn Siren.route_of(self, sender: Sender, message: Message) -> Route? {
  claim if result is some(route) { route.relays == recorded(sender, message) }

  :relay(neighbor) = sender else return Route([])
  relays = message.crossed + [neighbor]
  for at, relay in relays {
    if relay == @id or relay >= @relay_count or relays[..at].has(relay) { return none }
  }

  Route(relays)
}
